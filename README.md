# Guild Treaty Cascade

An HTTP service on Postgres that follows the treaties among an online game's guilds, to show who gets drawn into a feud, and on which side. Leaders sign treaties, preview a feud, declare it and end it. Anyone can read its chronicle, and see how well each guild keeps its word.

## How a feud spreads

| Treaty, strongest first | What it promises |
|-|-|
| `oath` | The proposer fights for the recipient, which has to be a larger guild |
| `neutrality` | Neither guild joins a side that's fighting the other |
| `pact` | Each guild fights for the other |

In round 0, the attacker and the defender take their sides. In each later round, every other guild weighs its promises to those who are already in. It answers its strongest call for help, unless a stronger promise of neutrality stands in the way. Between equally strong promises, the one that was signed first wins. A guild that has joined never changes sides, and the cascade ends when a round brings nobody in.

A feud stays open until its two original parties both offer peace, one of them surrenders, or the game rules on it. Meanwhile its guilds are comrades if they're on the same side, and enemies if not. A guild is barred from a side of a new feud if joining would put it beside an enemy or against a comrade. That outranks even an oath, so it answers the strongest call that it's free to, and still breaks the treaty that it couldn't honor. A round's calls are weighed one at a time, from the strongest, and a guild that has just joined bars others at once.

A preview uses the public treaties and the caller's own secret ones. A declaration uses all that are in force at its `declared_at`. The treaties that it breaks end, and the secret ones that its chronicle names become public. The other secret ones leave no trace in the feud. The defender is never blamed for a treaty, so a liege that joins the attack on its vassal is the one that breaks the oath. NOTES.md has the finer rules.

## Running it

It needs Postgres 14 or later. `stet build` writes tmp/main, which runs on the database that `DATABASE_URL` names, and listens on `HOST` and `PORT` (127.0.0.1:8080). `ADMIN_TOKEN` is the game's own token, of at least 16 bytes. This starts it on a development database:

    export ADMIN_TOKEN=$(openssl rand -hex 16)
    kit/bin/with-database tmp/main &

Once it's listening, register three guilds, sign a secret pact, and start a feud:

    api() { curl -s "127.0.0.1:8080$2" -X POST -H "Authorization: Bearer $1" --json "${3:-}"; echo; }
    first_text() { cut -d'"' -f4; }
    for name in Ravens Wolves Otters; do api $ADMIN_TOKEN /guilds "{\"name\":\"$name\",\"members\":20}"; done
    ravens=$(api $ADMIN_TOKEN /guilds/1/token | first_text)
    wolves=$(api $ADMIN_TOKEN /guilds/2/token | first_text)
    otters=$(api $ADMIN_TOKEN /guilds/3/token | first_text)

    pact=$(api $wolves /treaties '{"kind":"pact","recipient_id":3,"is_secret":true}' | first_text)
    api $otters /treaties/$pact/sign

    curl -s '127.0.0.1:8080/preview?defender_id=2' -H "Authorization: Bearer $ravens"
    api $ravens /feuds '{"defender_id":2}'
    curl -s 127.0.0.1:8080/feuds/1/chronicle

The preview shows the Wolves alone, but the chronicle ends with "Otters joined the defenders, honoring their secret defense pact with Wolves."

To upgrade, stop the old copies first. The server reads the saved names as it starts, which takes up to 0.2 s for 10,000 guilds. A name that an older build saves after that could be copied until the next start.

## Routes

| Route | Caller | What it does |
|-|-|-|
| `POST /guilds` | The game | Registers `{name, members}` |
| `PATCH /guilds/:id` | The game | Sets `{members}` |
| `POST /guilds/:id/token` | The game | Issues the leader's token, and ends the last one |
| `GET /guilds`, `GET /guilds/:id` | Anyone | Shows guilds |
| `GET /guilds/:id/record` | Anyone | Counts the guild's treaties in force, and how often it has honored, broken or renounced one |
| `GET /my-guild` | A leader | Shows the caller's guild |
| `POST /treaties` | A leader | Proposes `{kind, recipient_id, is_secret}` |
| `POST /treaties/:id/sign` | The recipient | Puts a proposal in force |
| `DELETE /treaties/:id` | Either party | Withdraws or declines a proposal |
| `POST /treaties/:id/renounce` | Either party | Ends a treaty, which then has the caller's guild in `renounced_by` |
| `GET /treaties?guild_id=&status=`, `GET /treaties/:id` | Anyone | Shows public treaties, and a leader's own. A status is `proposed`, `active`, `renounced` or `broken` |
| `GET /preview?defender_id=` | A leader | Returns the `attackers`, `defenders` and `chronicle` to expect |
| `POST /feuds` | A leader | Declares a feud on `{defender_id}`, and returns its sides |
| `POST /feuds/:id/peace` | Either original party | Offers peace, and ends the feud if the other is offering it too |
| `DELETE /feuds/:id/peace` | Either original party | Withdraws the caller's own offer, if any |
| `POST /feuds/:id/surrender` | Either original party | Ends the feud, and the other side wins |
| `POST /feuds/:id/end` | The game | Rules that `{winner}` is `attackers`, `defenders` or null |
| `GET /feuds?guild_id=&status=`, `GET /feuds/:id` | Anyone | Lists feuds, newest first, or shows the sides of one. A status is `open` or `ended` |
| `GET /feuds/:id/chronicle` | Anyone | Tells who joined or broke a treaty, and why |
| `GET /healthz` | Anyone | Says whether the server is ready |

A guild's name has 1 to 60 characters, and is saved and shown exactly as it was sent. Its only space is the plain one, and not at either end. It can't have an invisible character, apart from these marks, which count toward the 60:
- One U+200C or U+200D between two characters from U+0600 to U+1CFF, as in Persian and Indic words.
- One U+FE0F directly after a symbol, which is a visible character from U+2300 to U+2BFF or from U+1F000 to U+1FAFF.
- One U+200D between two symbols, after the first one's U+FE0F if it has one.

So "⚔️ Iron Fist" and "🏴‍☠️ Corsairs" are accepted, but some emoji still get 400: keycaps such as "1️⃣", those that put U+FE0F after any other character, such as "©️" and "↔️", and flags that are spelled with tags, such as Scotland's. A name that's otherwise allowed, but differs from a saved one only in case or by invisible characters, gets 409 `name_taken`.

A record has `guild_id` and four counts: the guild's treaties that are `in_force`, the times that it `honored` a call by joining a feud, the treaties that a chronicle blames it for having `broken`, and those that it `renounced` itself. Until a chronicle names it, a secret treaty is counted only for a reader who sends the token of one of its parties. A treaty that was renounced under an earlier build has no `renounced_by`, and counts against neither party.

The two routes that show treaties, and the one that shows a record, give 401 if there's an `Authorization` header that holds neither the game's token nor a leader's current one. The other routes for anyone ignore that header.

A feud has its `status`, and `ended_at`, `ending` (`peace`, `surrender` or `ruling`), `winner` and `peace_offered_by`, which are null where they don't apply. The routes that offer peace or end a feud return it with its sides, or 409 `feud_ended`. Another leader gets 403 `not_a_party`. A declaration can get 409 `already_in_feud`, `feud_still_open` or `recently_surrendered`, and a preview the first of those.

A chronicle's entry has its `round`, `guild_id`, `deed` (`declared`, `was_attacked`, `joined` or `broke`), `partner_id` and a sentence in `text`. Where they apply, it also has the guild's `side`, the `treaty_id` that it honored or broke, and either the `kept_treaty_id` that it preferred or the `kept_feud_id` in which it kept its side.

A list is `{items, next}`. Pass `next` as `after` for the following page, and `limit` for a shorter one. An error is `{error, code}`, though not all have a code. To retry a write safely, send it with an `Idempotency-Key` header.

## What's proved, and what's tested

The proofs cover the step that every preview and declaration shares: from any list of treaties and any open feuds, it works out the sides and the chronicle's entries. What comes before and after is only tested: loading the right treaties in order of age, finding the open feuds, wording each entry, saving and showing the result, and counting a record.

**Proved** (src/rules.stet has the exact terms):
- Working out who joins and what's broken always finishes, and never panics. A request can still run out of time or memory.
- No guild is on both sides.
- Each guild in a feud has a chain of treaties, all on its own side, back to that side's original party.
- A guild that's called joins in the first round in which it's free to answer. It answers the strongest call that it can in that round, and the older wins a tie.
- No guild ends up beside an enemy, or against a comrade, from an open feud. An open feud keeps a guild from a call for no other reason.
- A pact is broken just when one party is in the feud and the other isn't on its side. An oath is broken just when the liege is in the feud and its vassal isn't on its side. A neutrality is broken just when its parties are on opposite sides.
- Each broken treaty is blamed on just the party or parties that NOTES.md says, once each, with the round and the reason that it gives.
- A guild is only blamed for a treaty of its own, and only if its partner is in the feud and it isn't on that partner's side.
- The guild that a feud is declared on is never blamed for a treaty in it.
- A liege is only blamed for an oath if the feud was declared on its vassal, and it declared it or joined the attackers. Otherwise the vassal is.
- If a guild is said to have broken one promise to keep another, the kept one is its own, is stronger or else as strong and older, and wasn't broken too. Its partner in that promise had joined in an earlier round.
- A chronicle has one entry for each guild in the feud, one for each time that a guild is blamed, and no others. Each has the right guild, round, side, partner, treaties and kept feud. The rounds are in order, and in each, those who joined come first.
- Of the treaties that were loaded, a preview uses just the public ones and the caller's own, so a secret treaty between other guilds makes no difference to it. If there's no such secret, a declaration on the same treaties and open feuds has the same outcome.
- A treaty that the chronicle doesn't name makes no difference to who joins which side or who breaks what, or to when or why.

The proofs assume that the attacker isn't the defender, and the one about comrades and enemies assumes that the two aren't comrades. The routes refuse both cases, which is only tested. Wording a chronicle would panic if the name of a guild in it hadn't been loaded. It's proved that the right names are asked for, and loading them is only tested.

**Checked by the database on every write:**
- No guild joins a saved feud twice, so none is on both sides.
- A feud's parties, date and sides never change. It and its chronicle's entries are never deleted, the entries are never edited, and only the transaction that saves a feud can add entries to it.
- A feud that has ended never changes, so it ends at most once. Only an original party of an open feud can be offering peace.
- A guild has at most one open feud that it declared.
- A signed treaty is never deleted, and its kind, its parties and its age never change. An ended treaty never comes back, and a public one never turns secret.
- Only one of its parties can be saved as having renounced a treaty, and that never changes.
- A guild's name never changes.

**Only tested:**
- Against a plain model, on drawn histories: that a treaty binds only from when its recipient signs it until it ends, that a route loads the right treaties in the order that they were signed, that it shows and saves what was worked out, that a feud ends the treaties that it breaks and reveals just those that it names, that a route goes by just the feuds that are open, which declarations are refused, how each offer, surrender and ruling ends, and what a record counts for each reader, so that a guild is charged only with the treaties that it renounced or that a chronicle blames it for.
- On drawn histories: that a record's `honored`, `broken` and `renounced` never go down.
- On every short name from ten kinds of character, and on every character beside an emoji's marks: which names are accepted.
- On drawn names: that a name is taken just when it looks like a saved one apart from case and invisible characters, whichever build saved that.
- By playing a scene with and without the secret: that no reply tells an outsider of a secret treaty of any kind, a proposal, a renounced secret treaty, or one that a declared feud doesn't name. How long a reply takes isn't compared.
- On drawn worlds: the rest of the order within a round, the order of the sides' lists, and that the wording and the order are the same without unnamed secret treaties.
- By examples and simulations: the wording, saving a feud whole under races and faults, endings and renunciations that are sent at once, feuds and records from earlier builds, the quotas and rate limits, who may call each route, that nothing is saved with a replaced token, that a bad token gets 401 wherever a good one would show more, that other writes don't set a declaration back, and that a burst of writes or previews doesn't keep others from reading.
- By holding a real write just before it commits: that a feud goes by just the signings and endings that are dated before it, and, on two copies, that another guild's declaration keeps nobody from reading, from ending a feud or from having a token replaced, whichever kind of write is waiting. An ousted leader's waiting write then gets 401.
- On the built server: races between two copies for quotas, feuds, surrenders, renounced treaties and names, treaties that are signed as a feud is declared, starting on 10,000 old names, how much memory a burst of previews takes, and how many rows a public read searches.

test/large_world.py runs the built server on 10,000 guilds with 100,000 treaties. slow/largest_world.py has a million treaties, which is as many as those guilds may have, and a chronicle of 770,000 entries. Other declarations and renunciations wait for a declaration, and so do the declaring guild's own writes and the game's writes to it. slow/long_declaration.py checks that the rest are answered within a second among 950,000 treaties, with 1,000 of the game's updates waiting.

A declaration keeps one core busy while it works out the cascade, since code in a transaction can't pause for other requests. That took 0.4 s in that script, 2 s with a large feud open, and 6 s with 10,000 of them. The other cores take new requests meanwhile, but one that had already begun on that core waits. So give each copy more than one core.

Each preview and declaration reads the sides of every open feud. These times were measured on four cores, with the open feuds put straight into the database. A slower machine has taken twice as long.

| Open feuds | Treaties | Preview | Declaration | Script |
|-|-|-|-|-|
| None | 100,000 | 0.25 s | 3 s | test/large_world.py |
| 5,000, of two guilds each | 100,000 | 0.25 s | 3 s | test/many_feuds.py |
| 500, of 5,000 guilds each | 100,000 | 0.45 s | 2.3 s | test/many_feuds.py |
| None | A million | 2.5 s | 37 s | slow/largest_world.py |
| 10,000, of 10,000 guilds each | A million | 13 s | 39 s | slow/most_feuds.py |

A declaration's time is mostly that of saving its chronicle, and those differ in length. Ten thousand guilds couldn't have more open among themselves than the last row has, and one preview there takes the server to 3 GB. Offering peace or surrendering takes about 0.01 s even then.

A record is counted each time that it's read. That takes 0.01 s among a million treaties, and up to 0.25 s for a guild whose own counts add up to 1.2 million.
