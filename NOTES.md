# Notes

## Rules that must always hold
README.md's known limits say where rules 5, 12 and 14 fall short.

1. No guild is on both sides of a feud.
2. Everyone in a feud has a chain of treaties back to the guild that started their side.
3. A guild that's called by both sides honors the strongest promise that it's free to honor, and
   breaks the other. Between equally strong promises, the older one wins.
4. No two guilds are ever comrades in one open feud and enemies in another. An open feud keeps my
   guild from a call only if answering would put it beside an enemy or against a comrade.
5. Nothing gives away a secret treaty until a chronicle names it. My preview never depends on one
   that I can't see. A feud's sides and chronicle read the same, word for word and in the same order,
   with or without those that it doesn't name.
6. No treaty binds my guild unless I agreed to it, or after it has ended, and a feud goes by just
   those that were in force at its `declared_at`. Once a treaty is signed, its terms never change and
   it's never deleted.
7. A feud is saved whole or not at all, and ends at most once. Its parties, its chronicle and how it
   ended never change.
8. A promise that a guild is said to have kept was already binding it in the round that the entry
   gives: its partner in that promise had joined in an earlier round.
9. My guild is never charged with a treaty that only its partner broke or renounced, or blamed for
   one in a feud that was declared on it.
10. A guild can't clean its record: for any one reader, `honored`, `broken` and `renounced` never go
    down.
11. Once the game is told that a guild's token is replaced, nothing more is saved with the old one. If
    I send a token for treaties or a record, I'm shown all that it lets me see, or told it's no good.
12. No new guild gets a name that differs from another's only by invisible characters.
13. A declaration never has to begin again because of other guilds' writes.
14. Other guilds never keep me from reading, by a declaration or by a burst of writes or previews. Nor
    does their declaration keep me from ending my feud, or the game from replacing my token. The
    game's writes to a declaring guild may wait for it, but however many there are, they hold up no
    read, no ending of a feud, and no write to another guild.

## Other rules

### Names
- A name has 1 to 60 characters, and is saved and shown exactly as it was sent. Its only space is the
  plain one, and not at either end. It can't have an invisible character, apart from the marks below,
  which count toward the 60. So "⚔️ Iron Fist" and "🏴‍☠️ Corsairs" are accepted, but "1️⃣", "©️", "↔️" and
  Scotland's flag get 400.
  - One U+200C or U+200D may stand between two characters from U+0600 to U+1CFF, as in Persian and
    Indic words.
  - One U+FE0F may follow a symbol, which is a visible character from U+2300 to U+2BFF or from U+1F000
    to U+1FAFF.
  - One U+200D may stand between two symbols, after the first one's U+FE0F if it has one.
- A name that's otherwise allowed gets 409 `name_taken` if it differs from a saved one only in case,
  in how an accent is encoded, or by invisible characters. That includes any that an earlier build let
  in, such as U+200B, but a no-break space in an old name makes it a different one.

### Treaties
- A pact calls for help whichever side its partner is on, even if that partner declared the feud. A
  liege owes its vassal no help, unless the two sign a pact as well.
- A liege has to have more members than its vassal when the oath is proposed and when it's signed.
  The oath outlasts any later change in size, and a guild may have several lieges.
- Any two guilds, even enemies, can have one treaty or proposal of each kind, whichever of them
  proposed it. Another gets 409 `treaty_exists` at once, even if a declaration that isn't saved yet is
  breaking the first. Either party can renounce a treaty at any time, with no notice.
- Only its two parties see a proposal or a secret treaty, even after it's renounced. The game's own
  token doesn't. A record's `in_force` and `renounced` count just the treaties that its reader can see.
  `honored` and `broken` come from all feuds, open or ended, and are the same for everyone.

### Who is blamed
A guild that refuses a call, and later joins that side after all, hasn't broken that promise. Being
barred doesn't save a treaty, though.
- **Who.** Declaring a feud on a partner is allowed, and breaks every treaty between the two. If a
  liege is in a feud and its vassal isn't on its side, the vassal has broken its oath, even if a pact
  brought it in first. The exception is the defender's oath, which a liege among the attackers breaks
  alone. A broken pact or neutrality is blamed on the guild that stayed out or joined later. Calls and
  neutrality count only those who joined in earlier rounds, so two guilds can join opposite sides in
  the same round, and then both have broken it.
- **When.** The attacker breaks its treaties with the defender in round 0. A liege breaks the
  defender's oath in the round in which it joins the attack, and so does a guild that joins against a
  neutrality that was binding it. Any other treaty breaks in the round after the partner joined,
  whether the guild had already taken a side, joins the other side then, or sits that round out.
- **Why.** The attacker, such a liege and a guild that had already taken a side are said to have kept
  nothing. Any other guild kept the first of these that fits:
  1. The promise that it joined for in that round, if that outranks the broken one.
  2. The oldest neutrality that stood in the way of its partner's call in that round. A neutrality is
     never the reason for a broken oath.
  3. Its side in the oldest feud that barred the call when it was first weighed.

### Chronicles
- Each round tells first of those who joined, from the lowest guild id up, whichever side they join.
  Round 0 has the attacker first. Those who broke a treaty follow, from the oldest treaty, and its
  proposer first. The lists of attackers and defenders are in the chronicle's order.
- An entry says "stayed out and broke" only of a guild that never joins. If it joins in a later round,
  the entry has that side, and says "broke".

### Declaring and ending a feud
- After its other checks, a declaration gets 409 with the first code that fits: `already_in_feud` if
  the two are enemies or comrades, `feud_still_open` if the last feud that the attacker declared is
  open, and `recently_surrendered` if the attacker surrendered less than 24 hours ago, on either side.
  A preview is refused only for the first, and goes by the feuds that are open now. An enemy's enemy
  isn't a comrade.
- A feud's sides are settled when it's declared. Ending it clears any offer of peace, and leaves its
  sides, its chronicle and the treaties as they are.
- A leader who isn't an original party gets 403 `not_a_party` from the routes for peace and surrender,
  even if the feud has ended. Otherwise those routes and a ruling then get 409 `feud_ended`. A ruling
  that leaves out `winner` gets 400.

### Waiting
- Declarations and renunciations are carried out one at a time, and aren't checked until their turn
  comes, so even one that's refused may have waited. Once a declaration's turn has come, that guild's
  own writes and the game's writes to it wait too. No other request waits for a declaration.
- A feud is dated when its turn comes. A treaty whose `signed_at` is later plays no part in it, and a
  feud whose `ended_at` is later still counts as open.
- A leader's write that has begun when their token is replaced is saved first, and the game's reply
  waits for it. Those that are still waiting, on any copy, get 401 when their wait ends.
- A leader's write, or the game's to a guild, may wait and run for five minutes in all, and a preview
  for two. Each copy of the server works on one preview at a time for each guild, and three in all.

### Tokens and quotas
- The routes that show treaties or a record give 401 if there's an `Authorization` header that holds
  neither the game's token nor a leader's current one. The other routes for anyone ignore that header.
- A guild's idempotency keys pass to its next leader. A request for a token ignores its key, and
  always issues a new one.
- A guild can have 200 treaties in force and proposals of its own, and declare 50 feuds in 24 hours.
- On each copy of the server, a leader gets 300 requests a minute on the routes that are only for
  leaders, and ten previews at once and then one a second.
- A public address that has sent 30 wrong tokens of under 16 bytes, or 64 Basic passwords, gets 429 in
  place of 401 for more of those. A replaced token is longer, so it always gets 401.

### What earlier builds saved
- Their names stay, even if two now count as the same. Their feuds from before feuds could end show
  as ended at their `declared_at`, with no `ending`. A treaty that they renounced may have no
  `renounced_by`, and then counts against neither party. Their chronicles may blame a defender whose
  liege joined the attack, and that still counts in its record.
