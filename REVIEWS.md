# Reviews

## 2027-01-08, of 6fb0f3d

Three bugs were found. None is in the cascade, and the first two need two copies of the server.

### What was tried
All of it was on the built server and Postgres.
- 300 drawn realms on two copies, against a separate model of NOTES.md's rules: 6,136 previews and
  3,919 feuds, with secret treaties, ties, renunciations and open feuds. Every chronicle's entries,
  every record and every paged list of a guild's treaties or feuds agreed.
- Strangers, replaced tokens, repeated and reused idempotency keys, odd names, numbers, ids and
  cursors, the two quotas, and README.md's example. Nothing panicked.
- A declaration among about 950,000 treaties, with reads, writes and a retry meanwhile. It took 53 s,
  and the retry got the same feud.
- A copy that was killed during a declaration. Nothing was saved, and the retry succeeded.

### Bugs
Bugs 1 and 2 start alike. Copies A and B share a database with 10,000 guilds and about 400,000
treaties (`add_guilds(10000)` and `crowd(10000, 40)` from test/harness.py). The named guilds are
registered after those, and have no treaty with any of them. Guild 1 declares on guild 2 through A,
which takes about 20 s.

1. **An ousted leader's waiting declaration is saved, if it's waiting on another copy.**
   - Input: a second into guild 1's declaration, the Ravens send `POST /feuds` on the Wolves to B. A
     second later, the game sends `POST /guilds/:id/token` for the Ravens to B.
   - Right: the token is replaced at once, and the Ravens' declaration gets 401, since its turn hadn't
     come. NOTES.md says of a leader's writes when their token is replaced, "Those that are still
     waiting get 401." That's what another guild got in the same run, by sending to A.
   - Seen: the game's reply took 18.5 s, and the old token still read `GET /my-guild` 5 s into that.
     The ousted leader got 201, for a feud that's dated 18 s after the game asked to oust them. Rule 9
     holds only because the game was kept waiting.

2. **A surrender waits for another guild's declaration.**
   - Input: the Bears have an open feud on the Wolves, who have a pact with the Hares. A second into
     guild 1's declaration, the Wolves renounce that pact through B. A second later, they send
     `POST /feuds/:id/surrender` to B.
   - Right: only the renunciation waits. NOTES.md says, "Ending a feud doesn't wait for other guilds'
     declarations." When both are sent to A, the surrender takes 0.01 s.
   - Seen: the surrender took 21.6 s, until guild 1's declaration was saved. Among 950,000 treaties it
     took 51 s.

3. **A few invisible characters still make a taken name a new one.** This is minor: they're rare, and
   a font that lacks them shows a box.
   - Input: with "Ravens" registered, `POST /guilds` with "Ravens" followed by one of U+13430 and
     U+13437 (Egyptian format controls), U+1D159 (a null notehead) and U+16FE4 (a Khitan filler). For
     example, `{"name":"Ravens\ud80d\udc30","members":1}`.
   - Right: 400, by rule 13, and since README.md's list of the invisible characters that a name may
     have doesn't include them. The Hangul filler, U+3164, does get 400.
   - Seen: 201 for each.

### For the owner to decide
Each of these was seen, and is or may be deliberate, but could hurt a player.
- **A vassal is charged when its liege turns on it.** The Wolves swear an oath to the Bears, who have
  a secret pact with the Ravens. The Ravens declare on the Wolves, and the Bears join the attack. The
  Wolves, who did nothing, get `broken` 1 for good, and the Bears get `honored` 1 and `broken` 0. That
  follows NOTES.md's rule of blame, but a player would read rule 17 as forbidding it.
- **A guild can keep a pact and break an oath.** The Otters have a pact with the attacker, and an oath
  to a liege that has a pact with the defender. Both join in round 1, on opposite sides, and the Otters
  have broken their oath. NOTES.md allows that, though SPEC.md says that the strongest promise wins.
- **Walking out of a secret treaty leaves a clean record.** A stranger sees `renounced` 0, and the
  partner sees 1. This is NOTES.md's open question.
- **`honored` can be farmed.** Two friendly guilds declared and made peace 50 times, the day's limit,
  and a third with one pact got `honored` 50 at no cost.
- **The game's own writes can hold up readers.** While guild 1's 53 s declaration ran, the game sent 14
  `PATCH /guilds/1` to the same copy. Reading an unrelated chronicle there then got 504 after 30 s.
  Rule 11 covers only leaders' writes.
- **Timing hints at secret treaties.** A stranger's read of a record took a median of 496 µs for a guild
  with 200 secret pacts, and 471 µs for one with none (about 2,000 reads each, on the same machine).
  One secret pact couldn't be told from none.
- **A guild can still pass for another.** "Rаvens" with a Cyrillic "а" and "Iron  Fist" with two
  spaces are accepted beside the originals, as NOTES.md says. So are the Turkish "IŞIK" beside "Işık",
  and "ipek" beside "İpek", which to their readers differ only in case.
