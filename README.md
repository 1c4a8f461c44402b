# Guild Treaty Cascade

An HTTP service on Postgres that follows the treaties among an online game's guilds, to show who gets drawn into a feud, and on which side.
