# Guild Treaty Cascade

This is an HTTP service for an online game. It follows the treaties among the game's guilds, to show who gets drawn into a feud, and on which side. The game registers each guild and hands its leader a token. Leaders sign treaties, preview a feud, declare it and end it. Anyone can read its chronicle, and see how well each guild keeps its word.

## How a feud spreads

| Treaty, strongest first | What it promises |
|-|-|
| `oath` | The proposer fights for the recipient, which has to be a larger guild |
| `neutrality` | Neither guild joins a side that's fighting the other |
| `pact` | Each guild fights for the other |

In round 0, the attacker and the defender take their sides. In each later round, every other guild weighs its promises to those who are already in. It answers its strongest call for help, unless a stronger promise of neutrality stands in the way. Between equally strong promises, the one that was signed first wins. A guild that has joined never changes sides, and the cascade ends when a round brings nobody in.

A feud stays open until its two original parties both offer peace, one of them surrenders, or the game rules on it. Meanwhile its guilds are comrades if they're on the same side, and enemies if not. A guild is barred from a side of a new feud if joining would put it beside an enemy or against a comrade. That outranks even an oath, so it answers the strongest call that it's free to, and still breaks the treaty that it couldn't honor. A round's calls are weighed one at a time, from the strongest, and a guild that has just joined bars others at once.

A preview uses the public treaties and the caller's own secret ones. A declaration uses all that are in force at its `declared_at`. The treaties that it breaks end, and the secret ones that its chronicle names become public. The other secret ones leave no trace in the feud. The defender is never blamed for a treaty, so a liege that joins the attack on its vassal is the one that breaks the oath.

NOTES.md has the finer rules, such as which names a guild may have, who is blamed for a broken treaty, and the quotas.

## Running it

It needs Postgres 14 or later. `stet build` writes tmp/main, which runs on the database that `DATABASE_URL` names, and listens on `HOST` and `PORT` (127.0.0.1:8080). `ADMIN_TOKEN` is the game's own token, of at least 16 bytes. This starts it on a development database:

    export ADMIN_TOKEN=$(openssl rand -hex 16)
    kit/bin/with-database tmp/main &

Once it's listening, register three guilds, sign a secret pact, and start a feud:

    api() { curl -s "127.0.0.1:8080$2" -X POST -H "Authorization: Bearer $1" --json "${3:-}"; echo; }
    first_text() { cut -d'"' -f4; }
    for name in Ravens Wolves Otters; do api $ADMIN_TOKEN /guilds "{\"name\":\"$name\",\"members\":20}"; done
    ravens=$(api $ADMIN_TOKEN /guilds/1/token | first_text)
    wolves=$(api $ADMIN_TOKEN /guilds/2/token | first_text)
    otters=$(api $ADMIN_TOKEN /guilds/3/token | first_text)

    pact=$(api $wolves /treaties '{"kind":"pact","recipient_id":3,"is_secret":true}' | first_text)
    api $otters /treaties/$pact/sign

    curl -s '127.0.0.1:8080/preview?defender_id=2' -H "Authorization: Bearer $ravens"
    api $ravens /feuds '{"defender_id":2}'
    curl -s 127.0.0.1:8080/feuds/1/chronicle

The preview shows the Wolves alone, but the chronicle ends with "Otters joined the defenders, honoring their secret defense pact with Wolves."

Several copies of the server can share one database. To upgrade, stop the old copies first, because a name that an older build saves after the new one has started could be copied until the next start.

## Routes

| Route | Caller | What it does |
|-|-|-|
| `POST /guilds` | The game | Registers `{name, members}` |
| `PATCH /guilds/:id` | The game | Sets `{members}` |
| `POST /guilds/:id/token` | The game | Issues the leader's token, and ends the last one |
| `GET /guilds`, `GET /guilds/:id` | Anyone | Shows guilds |
| `GET /guilds/:id/record` | Anyone | Counts the guild's treaties in force, and how often it has honored, broken or renounced one |
| `GET /my-guild` | A leader | Shows the caller's guild |
| `POST /treaties` | A leader | Proposes `{kind, recipient_id, is_secret}` |
| `POST /treaties/:id/sign` | The recipient | Puts a proposal in force |
| `DELETE /treaties/:id` | Either party | Withdraws or declines a proposal |
| `POST /treaties/:id/renounce` | Either party | Ends a treaty, which then has the caller's guild in `renounced_by` |
| `GET /treaties?guild_id=&status=`, `GET /treaties/:id` | Anyone | Shows public treaties, and a leader's own. A status is `proposed`, `active`, `renounced` or `broken` |
| `GET /preview?defender_id=` | A leader | Returns the `attackers`, `defenders` and `chronicle` to expect |
| `POST /feuds` | A leader | Declares a feud on `{defender_id}`, and returns its sides |
| `POST /feuds/:id/peace` | Either original party | Offers peace, and ends the feud if the other is offering it too |
| `DELETE /feuds/:id/peace` | Either original party | Withdraws the caller's own offer, if any |
| `POST /feuds/:id/surrender` | Either original party | Ends the feud, and the other side wins |
| `POST /feuds/:id/end` | The game | Rules that `{winner}` is `attackers`, `defenders` or null |
| `GET /feuds?guild_id=&status=`, `GET /feuds/:id` | Anyone | Lists feuds, newest first, or shows the sides of one. A status is `open` or `ended` |
| `GET /feuds/:id/chronicle` | Anyone | Tells who joined or broke a treaty, and why |
| `GET /healthz` | Anyone | Says whether the server is ready |

A caller sends their token as `Authorization: Bearer TOKEN`. To retry a write safely, send it with an `Idempotency-Key` header.

### Replies

- **A list** is `{items, next}`. Pass `next` as `after` for the following page, and `limit` for a shorter one.
- **An error** is `{error, code}`, though not all have a code.
- **A feud** has its two original parties, its `declared_at` and its `status`. It also has `ended_at`, `ending` (`peace`, `surrender` or `ruling`), `winner` and `peace_offered_by`, which are null where they don't apply. Except in a list, it has its `attackers` and `defenders` too.
- **A chronicle's entry** has its `round`, `guild_id`, `deed` (`declared`, `was_attacked`, `joined` or `broke`), `partner_id` and a sentence in `text`. Where they apply, it also has the guild's `side`, the `treaty_id` that it honored or broke, and either the `kept_treaty_id` that it preferred or the `kept_feud_id` in which it kept its side.
- **A record** has `guild_id` and four counts. They are the guild's treaties that are `in_force`, the times that it `honored` a call by joining a feud, the treaties that a chronicle blames it for having `broken`, and those that it `renounced` itself.

## What's proved, and what's tested

The proofs cover the step that every preview and declaration shares. From any list of treaties and any open feuds, it works out the sides and the chronicle's entries. What comes before and after that step is only tested. `stet prove` checks the proofs, and `stet test --scripts` runs the tests.

### Proved

The exact terms are in src/rules.stet.

- Working out who joins and what's broken always finishes, and never panics. A request can still run out of time or memory.
- No guild is on both sides.
- Each guild in a feud has a chain of treaties, all on its own side, back to that side's original party.
- A guild that's called joins in the first round in which it's free to answer. It answers the strongest call that it can in that round, and the older wins a tie.
- No guild ends up beside an enemy, or against a comrade, from an open feud. An open feud keeps a guild from a call for no other reason.
- A pact is broken just when one party is in the feud and the other isn't on its side. An oath is broken just when the liege is in the feud and its vassal isn't on its side. A neutrality is broken just when its parties are on opposite sides.
- Each broken treaty is blamed on just the party or parties that NOTES.md says, once each, with the round and the reason that it gives.
- A guild is only blamed for a treaty of its own, and only if its partner is in the feud and it isn't on that partner's side.
- The guild that a feud is declared on is never blamed for a treaty in it.
- A liege is only blamed for an oath if the feud was declared on its vassal, and it declared it or joined the attackers. Otherwise the vassal is.
- If a guild is said to have broken one promise to keep another, the kept one is its own, is stronger or else as strong and older, and wasn't broken too. Its partner in that promise had joined in an earlier round.
- A chronicle has one entry for each guild in the feud, one for each time that a guild is blamed, and no others. Each has the right guild, round, side, partner, treaties and kept feud. The rounds are in order, and in each, those who joined come first.
- Of the treaties that were loaded, a preview uses just the public ones and the caller's own, so a secret treaty between other guilds makes no difference to it. If there's no such secret, a declaration on the same treaties and open feuds has the same outcome.
- A treaty that the chronicle doesn't name makes no difference to who joins which side or who breaks what, or to when or why.

The proofs assume that the attacker isn't the defender, and the one about comrades and enemies assumes that the two aren't comrades. The routes refuse both cases, which is only tested. Wording a chronicle would panic if the name of a guild in it hadn't been loaded. It's proved that the right names are asked for, and loading them is only tested.

### Checked by the database on every write

- No guild joins a saved feud twice, so none is on both sides.
- A feud's parties, date and sides never change. It and its chronicle's entries are never deleted, the entries are never edited, and only the transaction that saves a feud can add entries to it.
- A feud that has ended never changes, so it ends at most once. Only an original party of an open feud can be offering peace.
- A guild has at most one open feud that it declared.
- A signed treaty is never deleted, and its kind, its parties and its age never change. An ended treaty never comes back, and a public one never turns secret.
- Only one of its parties can be saved as having renounced a treaty, and that never changes.
- A guild's name never changes.

### Only tested

Most tests are in src/scenes/, and run the real server and Postgres on a simulated network and clock.

- **Loading, saving and showing.** Random histories are compared with a plain model. That checks which treaties and open feuds a route goes by, what a feud breaks and reveals, who may declare, how feuds end, and what a record counts. Others check that a record never goes down.
- **Wording and order.** A chronicle's sentences are checked by examples. The rest of the order within a round, and the order of the sides, are checked on random worlds.
- **Secrecy.** Scenes are played with and without a secret treaty or a proposal, and an outsider has to get the same replies in both. Random worlds check that a chronicle reads the same without the secret treaties that it doesn't name.
- **Names.** Every short name that's made of ten kinds of character is tried, and so is every character beside an emoji's marks. Random names check which are taken.
- **Access.** Scenes check who may call each route, the quotas and the rate limits. They also check that a bad token is refused, and that nothing is saved with a replaced one.
- **Races and faults.** Simulations check that a feud is saved whole, that a retry doesn't repeat a write, and that only one of several endings is saved.
- **Waiting.** Scenes hold up a write and send other requests meanwhile. They check what a feud's date takes in, which requests wait for a declaration, and that none sets it back.
- **Upgrades.** Scenes start the server on guilds, treaties and feuds as earlier builds saved them.
- **The built server.** The scripts in test/ race two copies, play feuds among 10,000 guilds, and check the cost of previews and public reads. Those in slow/ play the largest worlds, and are run by hand.

## Known limits

- **A declaration keeps one core busy** while it works out the cascade, since code in a transaction can't pause for other requests. Among a million treaties that takes about 0.4 s, or 2 s with a large feud open, and 6 s with 10,000 of them. A request that had already begun on that core waits, and on a one-core server every request does. So give each copy more than one core.
- **Large worlds are slow.** On four cores, a preview among 100,000 treaties takes about 0.25 s, and a declaration 3 s. Among a million, which is as many as 10,000 guilds may have, they take about 2.5 s and 40 s. If those guilds also have 10,000 feuds open, a preview takes about 14 s and 3 GB.
- **A very large preview is refused.** One of about 2 million entries, with 60-character Chinese names, gets 507.
- **Previews that are read slowly stay in memory.** One leader took the server to 6.6 GB that way.
- **Some names can still pass for others.** A few rare invisible characters make a new name, such as U+13430 to U+13440, U+1D159 and U+16FE4. Turkish names that differ only in case can too, such as "Işık" and "IŞIK". So do letters that only look alike, such as a Cyrillic "а" and a Latin "a", and doubled spaces. Refusing those is left to the game.
- **Timing may hint at secret treaties.** Replies aren't padded, and no test compares how long they take.
