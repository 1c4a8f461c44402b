# Guild Treaty Cascade

An HTTP service on Postgres that follows the treaties among an online game's guilds, to show who gets drawn into a feud, and on which side. Leaders sign treaties, preview a feud and declare it. Anyone can read its chronicle.

## How a feud spreads

| Treaty, strongest first | What it promises |
|-|-|
| `oath` | The proposer fights for the recipient, which has to be a larger guild |
| `neutrality` | Neither guild joins a side that's fighting the other |
| `pact` | Each guild fights for the other |

In round 0, the attacker and the defender take their sides. In each later round, every other guild weighs its promises to those who are already in. It answers its strongest call for help, unless a stronger promise of neutrality stands in the way. Between equally strong promises, the one that was signed first wins. A guild that has joined never changes sides, and the cascade ends when a round brings nobody in.

A preview uses the public treaties and the caller's own secret ones. A declaration uses them all. The treaties that it breaks end, and the secret ones that its chronicle names become public. The other secret ones leave no trace in the feud. NOTES.md has the finer rules.

## Running it

It needs Postgres 14 or later. `stet build` writes tmp/main, which runs on the database that `DATABASE_URL` names, and listens on `HOST` and `PORT` (127.0.0.1:8080). `ADMIN_TOKEN` is the game's own token, of at least 16 bytes. This starts it on a development database:

    export ADMIN_TOKEN=$(openssl rand -hex 16)
    kit/bin/with-database tmp/main &

Once it's listening, register three guilds, sign a secret pact, and start a feud:

    api() { curl -s "127.0.0.1:8080$2" -X POST -H "Authorization: Bearer $1" --json "${3:-}"; echo; }
    first_text() { cut -d'"' -f4; }
    for name in Ravens Wolves Otters; do api $ADMIN_TOKEN /guilds "{\"name\":\"$name\",\"members\":20}"; done
    ravens=$(api $ADMIN_TOKEN /guilds/1/token | first_text)
    wolves=$(api $ADMIN_TOKEN /guilds/2/token | first_text)
    otters=$(api $ADMIN_TOKEN /guilds/3/token | first_text)

    pact=$(api $wolves /treaties '{"kind":"pact","recipient_id":3,"is_secret":true}' | first_text)
    api $otters /treaties/$pact/sign

    curl -s '127.0.0.1:8080/preview?defender_id=2' -H "Authorization: Bearer $ravens"
    api $ravens /feuds '{"defender_id":2}'
    curl -s 127.0.0.1:8080/feuds/1/chronicle

The preview shows the Wolves alone, but the chronicle ends with "Otters joined the defenders, honoring their secret defense pact with Wolves."

## Routes

| Route | Caller | What it does |
|-|-|-|
| `POST /guilds` | The game | Registers `{name, members}` |
| `PATCH /guilds/:id` | The game | Sets `{members}` |
| `POST /guilds/:id/token` | The game | Issues the leader's token, and ends the last one |
| `GET /guilds`, `GET /guilds/:id` | Anyone | Shows guilds |
| `GET /my-guild` | A leader | Shows the caller's guild |
| `POST /treaties` | A leader | Proposes `{kind, recipient_id, is_secret}` |
| `POST /treaties/:id/sign` | The recipient | Puts a proposal in force |
| `DELETE /treaties/:id` | Either party | Withdraws or declines a proposal |
| `POST /treaties/:id/renounce` | Either party | Ends a treaty |
| `GET /treaties?guild_id=&status=`, `GET /treaties/:id` | Anyone | Shows public treaties, and a leader's own. A status is `proposed`, `active`, `renounced` or `broken` |
| `GET /preview?defender_id=` | A leader | Returns the `attackers`, `defenders` and `chronicle` to expect |
| `POST /feuds` | A leader | Declares a feud on `{defender_id}`, and returns its sides |
| `GET /feuds?guild_id=`, `GET /feuds/:id` | Anyone | Lists feuds, newest first, or shows the sides of one |
| `GET /feuds/:id/chronicle` | Anyone | Tells who joined or broke a treaty, and why |
| `GET /healthz` | Anyone | Says whether the server is ready |

A chronicle's entry has its `round`, `guild_id`, `deed` (`declared`, `was_attacked`, `joined` or `broke`), `partner_id` and a sentence in `text`. Where they apply, it also has the guild's `side`, the `treaty_id` that it honored or broke, and the `kept_treaty_id` that it preferred.

A list is `{items, next}`. Pass `next` as `after` for the following page, and `limit` for a shorter one. An error is `{error, code}`, though not all have a code. To retry a write safely, send it with an `Idempotency-Key` header.

## What's proved, and what's tested

**Proved,** for any list of treaties and any cascade that finishes (src/rules.stet has the exact terms):
- No guild is listed on both sides.
- Each guild in a feud has a chain of treaties, all on its own side, back to that side's original party.
- Each guild joins for the strongest call that it could honor in that round, the older winning a tie, and sits out no round in which it had one.
- A treaty is found to be broken just when one of its parties was let down.
- A guild that's found to have broken a treaty whose call it sat out broke it in the round of that call, to keep the oldest neutrality that held it back then.
- A promise that a guild is found to have kept is its own, to a partner that joined before the round of the breach.
- A secret treaty between other guilds makes no difference to who a preview says will join, or to which treaties it says will break.

**Checked by the database on every write:** a saved feud has each guild on at most one side, a chronicle's entries are never edited or deleted, and an ended treaty never comes back.

**Only tested:** that the cascade finishes, loading the treaties in force in the order that they were signed, whom a chronicle blames, turning what was found into its entries, their wording and order, that a feud reads the same without the secret treaties that it doesn't name, saving a feud whole under races and faults, who may call each route, and that no other reply gives a secret treaty away.

test/large_world.py runs the built server on 10,000 guilds with 100,000 treaties, where a preview takes up to half a second and a declaration about 3 s. With a million treaties, which is as many as those guilds may have, and a chronicle of 770,000 entries, they took about 6 s and 90 s.
