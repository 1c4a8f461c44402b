# Reviews

## 2027-01-08, of 6fb0f3d

Three bugs were found. None is in the cascade, and the first two need two copies of the server.

### What was tried
All of it was on the built server and Postgres.
- 300 drawn realms on two copies, against a separate model of NOTES.md's rules: 6,136 previews and
  3,919 feuds, with secret treaties, ties, renunciations and open feuds. Every chronicle's entries,
  every record and every paged list of a guild's treaties or feuds agreed.
- Strangers, replaced tokens, repeated and reused idempotency keys, odd names, numbers, ids and
  cursors, the two quotas, and README.md's example. Nothing panicked.
- A declaration among about 950,000 treaties, with reads, writes and a retry meanwhile. It took 53 s,
  and the retry got the same feud.
- A copy that was killed during a declaration. Nothing was saved, and the retry succeeded.

### Bugs
Bugs 1 and 2 start alike. Copies A and B share a database with 10,000 guilds and about 400,000
treaties (`add_guilds(10000)` and `crowd(10000, 40)` from test/harness.py). The named guilds are
registered after those, and have no treaty with any of them. Guild 1 declares on guild 2 through A,
which takes about 20 s.

1. **An ousted leader's waiting declaration is saved, if it's waiting on another copy.**
   - Input: a second into guild 1's declaration, the Ravens send `POST /feuds` on the Wolves to B. A
     second later, the game sends `POST /guilds/:id/token` for the Ravens to B.
   - Right: the token is replaced at once, and the Ravens' declaration gets 401, since its turn hadn't
     come. NOTES.md says of a leader's writes when their token is replaced, "Those that are still
     waiting get 401." That's what another guild got in the same run, by sending to A.
   - Seen: the game's reply took 18.5 s, and the old token still read `GET /my-guild` 5 s into that.
     The ousted leader got 201, for a feud that's dated 18 s after the game asked to oust them. Rule 9
     holds only because the game was kept waiting.

2. **A surrender waits for another guild's declaration.**
   - Input: the Bears have an open feud on the Wolves, who have a pact with the Hares. A second into
     guild 1's declaration, the Wolves renounce that pact through B. A second later, they send
     `POST /feuds/:id/surrender` to B.
   - Right: only the renunciation waits. NOTES.md says, "Ending a feud doesn't wait for other guilds'
     declarations." When both are sent to A, the surrender takes 0.01 s.
   - Seen: the surrender took 21.6 s, until guild 1's declaration was saved. Among 950,000 treaties it
     took 51 s.

3. **A few invisible characters still make a taken name a new one.** This is minor: they're rare, and
   a font that lacks them shows a box.
   - Input: with "Ravens" registered, `POST /guilds` with "Ravens" followed by one of U+13430 and
     U+13437 (Egyptian format controls), U+1D159 (a null notehead) and U+16FE4 (a Khitan filler). For
     example, `{"name":"Ravens\ud80d\udc30","members":1}`.
   - Right: 400, by rule 13, and since README.md's list of the invisible characters that a name may
     have doesn't include them. The Hangul filler, U+3164, does get 400.
   - Seen: 201 for each.

### For the owner to decide
Each of these was seen, and is or may be deliberate, but could hurt a player.
- **A vassal is charged when its liege turns on it.** The Wolves swear an oath to the Bears, who have
  a secret pact with the Ravens. The Ravens declare on the Wolves, and the Bears join the attack. The
  Wolves, who did nothing, get `broken` 1 for good, and the Bears get `honored` 1 and `broken` 0. That
  follows NOTES.md's rule of blame, but a player would read rule 17 as forbidding it.
- **A guild can keep a pact and break an oath.** The Otters have a pact with the attacker, and an oath
  to a liege that has a pact with the defender. Both join in round 1, on opposite sides, and the Otters
  have broken their oath. NOTES.md allows that, though SPEC.md says that the strongest promise wins.
- **Walking out of a secret treaty leaves a clean record.** A stranger sees `renounced` 0, and the
  partner sees 1. This is NOTES.md's open question.
- **`honored` can be farmed.** Two friendly guilds declared and made peace 50 times, the day's limit,
  and a third with one pact got `honored` 50 at no cost.
- **The game's own writes can hold up readers.** While guild 1's 53 s declaration ran, the game sent 14
  `PATCH /guilds/1` to the same copy. Reading an unrelated chronicle there then got 504 after 30 s.
  Rule 11 covers only leaders' writes.
- **Timing hints at secret treaties.** A stranger's read of a record took a median of 496 µs for a guild
  with 200 secret pacts, and 471 µs for one with none (about 2,000 reads each, on the same machine).
  One secret pact couldn't be told from none.
- **A guild can still pass for another.** "Rаvens" with a Cyrillic "а" and "Iron  Fist" with two
  spaces are accepted beside the originals, as NOTES.md says. So are the Turkish "IŞIK" beside "Işık",
  and "ipek" beside "İpek", which to their readers differ only in case.

## 2027-01-08, a second review, of 7b7b105

Three more bugs were found, each on one copy of the server. The code is the same as in the review
above, whose bugs weren't tried again.

### What was tried
All of it was on the built server and Postgres. The helpers that are named are test/harness.py's.
- Upgrades from databases that the builds of 227d991, a31f6ec and 7920232 had filled, directly and
  through each in turn. Guilds, treaties, feuds, chronicles, tokens and retried declarations all
  carried over, and the records agreed with them. A dump and restore lost nothing either.
- 10,000 open feuds of 10,000 guilds each, with three previews and a declaration at once. All took
  under 14 s, and reading a chronicle meanwhile took under 1 s.
- A million treaties with 60-character Chinese and emoji names, and a chronicle of 1.96 million entries.
- Signing, proposing and surrendering partway through a declaration.
- A declaration whose database connection was cut, and one whose client hung up. The first saved
  nothing, and a retry left just one feud.
- Reads about a guild with 300,000 renounced treaties and 150,000 feuds. Each took under 0.1 s.
- Rewriting history in plain SQL, against README.md's list of what the database checks. It was refused.

### Bugs
1. **A treaty that's signed after a feud's `declared_at` can be called, broken and revealed by it.**
   - Input: `add_guilds(10500)` and `add_outsiders_feuds(10000, 500)`, and then register the Ravens,
     Wolves and Otters. The Wolves propose a secret pact to the Otters, and the Ravens propose a
     neutrality to the Wolves. The Ravens send `POST /feuds` on the Wolves, with no other declaration
     ahead of them. 50 ms later, the Otters and the Wolves sign.
   - Right: the Wolves stand alone, both treaties are in force, and the pact stays secret. NOTES.md
     says, "A feud is dated when its turn comes, and goes by the treaties in force and the feuds that
     are open then. A treaty that's signed while it's being saved plays no part".
   - Seen: `declared_at` was 00:06:04.603, and the pact's `signed_at` was 00:06:04.653, with the
     neutrality signed after it. Yet the chronicle has "Ravens broke their promise of neutrality with
     Wolves, by declaring the feud." and "Otters joined the defenders, honoring their secret defense
     pact with Wolves." So the Ravens are blamed for good for a treaty that wasn't in force when they
     declared, and a stranger can read the pact.
   - With 10,000 such feuds open, it happened to treaties that were signed 2 s after `declared_at`. It
     needs no large world, though. In a realm built through the routes alone, with the pact's signing
     sent within 4 ms of the declaration, it happened in 2 of the first 50 tries. After another 1,000
     feuds of two guilds were opened, it happened in 19 of 50.

2. **A surrender waits for another guild's declaration, even on one copy.** Unlike the last review's
   bug 2, the guild that surrenders has nothing else waiting.
   - Input: `add_guilds(10000)` and `crowd(10000, 95)`. Then register the Bears and the Wolves, and
     have the Bears declare on the Wolves. Guild 1 declares on guild 2, which takes 38 s. Ten other
     guilds each have a treaty that guild 1's preview shows them breaking, and each proposes that
     treaty again once a second, to renew it. About 31 s in, five of those proposals are hanging. The
     Wolves then send `POST /feuds/:id/surrender`.
   - Right: 200 at once. NOTES.md says, "Ending a feud doesn't wait for other guilds' declarations."
   - Seen: it took 7.2 s, until guild 1's declaration was saved. With `crowd(10000, 40)` it took 2.8 s.

3. **A preview runs out of memory in a world that's within the quotas.** This is minor: the world is
   extreme, the server carries on, and README.md warns that a request can run out of memory.
   - Input: 10,000 guilds, each named `lpad(n::text, 60, '龍')`, and `replace_treaties` of the query
     below. That's two blocs with neutralities between them: 984,899 treaties, and at most 200 for
     each guild. Guild 1 sends `GET /preview?defender_id=2`.

         select 'pact' as kind, n as one,
           case when n <= 202 then 2 - n % 2 else 3 + (n - 3) % 200 end as other
         from generate_series(3, 10000) n
         union all select 'neutrality', 203 + 2 * i, 204 + 2 * ((i + s) % 4899)
         from generate_series(0, 4898) i, generate_series(1, 199) s

   - Right: 200, since README.md gives 2.5 s for a preview among a million treaties. With names of 60
     ASCII characters, this one gets 200 and 656 MB.
   - Seen: 507 each time, with "ask for less at a time", which a leader has no way to do. The
     declaration itself succeeded, but took 86 s, where README.md's table has 37 s.

### For the owner to decide
Each of these was seen, and is or may be deliberate, but could hurt a player.
- **A forgotten proposal can be used to blacken a record.** The Ravens have proposed a pact to the
  Wolves. Their preview on the Wolves shows nothing broken. The Wolves sign just before the Ravens
  declare, and the Ravens have `broken` 1 for good. Proposals never expire.
- **Two leaders can keep everyone in their feud from declaring on each other.** A guild that was drawn
  in gets 409 `already_in_feud` against its enemies and its comrades, and 403 if it tries to surrender.
  A feud has no time limit and can take in most of a realm, so only the game can free them.
- **One leader can tie up gigabytes.** Among a million treaties, a leader asked for a preview every 2 s,
  which is within the rate limit, and read the replies slowly. The server grew to 6.6 GB in 82 s, on a
  machine with 24 GB, and then no further. Other players were still served.
