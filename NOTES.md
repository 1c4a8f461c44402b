# Notes

## Open questions
None.

## Rules that must always hold
1. No guild is on both sides of a feud.
2. Everyone in a feud has a chain of treaties back to the guild that started their side.
3. A guild that's called by both sides honors the strongest promise that it's free to honor, and
   breaks the other. Between equally strong promises, the older one wins.
4. My preview never depends on a secret treaty that I can't see, and nothing else gives one away
   until a chronicle names it.
5. No treaty binds my guild unless I agreed to it, or after it has ended. Once it's signed, its terms
   never change and it's never deleted.
6. A feud is saved whole or not at all, and its parties and its chronicle never change.
7. A feud's sides and chronicle read the same, word for word and in the same order, with or without
   any secret treaties that the chronicle doesn't name.
8. A promise that a guild is said to have kept was already binding it in the round that the entry
   gives: its partner in that promise had joined in an earlier round.
9. Once the game is told that a guild's token is replaced, nothing more is saved with the old one.
10. A declaration never has to begin again because of other guilds' writes.
11. No burst of leaders' writes or previews keeps other players from reading.
12. If I send a token for treaties or a guild's record, I'm either shown all that my token lets me
    see, or told that it's no good.
13. No new guild gets a name that differs from another's only by invisible characters.
14. No two guilds are ever comrades in one open feud and enemies in another.
15. A feud ends at most once, and how it ended never changes.
16. An open feud keeps my guild from a call only if answering would put it beside an enemy or against
    a comrade.
17. My guild is never charged with a treaty that only its partner broke or renounced.
18. A guild can't clean its record: for any one reader, `honored`, `broken` and `renounced` never go
    down.
19. My guild is never blamed for a treaty in a feud that was declared on it.
20. A feud goes by just the treaties that were in force at its `declared_at`.
21. Another guild's declaration never keeps me from reading or from ending my feud, or the game from
    replacing my token.
22. The game's writes to a guild that's declaring may wait for it, but however many there are, they
    hold up no read, no ending of a feud, and no write to another guild.

## Other rules
- An oath is the strongest promise, then neutrality, then a defense pact.
- A guild weighs the promises that it owes to the guilds already in the feud, and once it has joined,
  its side is final. So it can break an oath because a pact had already put it on the other side.
- A defense pact calls for help whichever side its partner is on, even if that partner declared the
  feud.
- A liege owes its vassal no help. For that, the two sign a pact as well.
- A preview uses the caller's own secret treaties, as well as the public ones.
- Every treaty that a real feud's chronicle names becomes public. The other secret ones stay secret.
- A guild's name never changes. README.md says which characters it may have.
- Two names are the same if they differ only in case, in how an accent is encoded, or by U+200C,
  U+200D or U+FE0F. The later one gets 409 `name_taken`.
- Names that an earlier build saved stay as they are, even if two now count as the same. When a new
  name is compared with one, any invisible character in it is ignored, such as U+200B.
- Letters that only look alike, such as a Cyrillic "а" and a Latin "a", and doubled spaces make
  different names. So does a no-break space in an old name, which only looks like a plain one.
  Refusing those is left to the game.
- A liege has to have more members than its vassal when the oath is proposed and when it's signed.
  The oath outlasts any later change in size, and a guild may have several lieges.
- Two guilds can have one open treaty or proposal of each kind, whichever of them proposed it.
- Only its two parties see a proposal or a secret treaty, even after it's renounced. The game's own
  token doesn't.
- Replies aren't padded, so their timing isn't promised to hide secret treaties.
- A treaty can be renounced at any time, with no notice. It then shows who did that, in
  `renounced_by`. One that was renounced under an earlier build doesn't, and counts against neither
  party.
- A record's `in_force` and `renounced` count just the treaties that its reader can see. So a secret
  treaty counts only in the records that its two parties read, until a chronicle names it. `honored`
  and `broken` come from the chronicles of all feuds, open or ended, so they're the same for everyone.
- Declarations and renunciations are carried out one at a time. A feud is dated when its turn comes,
  and goes by the treaties in force and the feuds that are open then. A treaty whose `signed_at` is
  later plays no part, and a feud whose `ended_at` is later still counts as open in it. Signing doesn't
  wait for another guild's feud to be saved.
- A renunciation waits for the declarations ahead of it, since they may break that treaty. Neither is
  checked until its turn comes, so even one that's refused may have waited.
- The database needn't refuse a feud with no chronicle, since no route can save one.
- A leader's write whose turn has come when their token is replaced is saved first, and the game's
  reply waits for it. Those that are still waiting, on any copy, get 401 when their turn comes.
- A leader's write, or the game's to a guild, may wait and run for five minutes in all, and a preview
  for two. Each copy of the server works on one preview at a time for each guild, and three in all.
- Declaring a feud on a partner is allowed, and breaks every treaty between the two.
- Calls and neutrality count only those who joined in earlier rounds. So two guilds that have a pact
  or neutrality can join opposite sides at once, and then both have broken it. Otherwise the later one
  has.
- If a liege is in a feud and its vassal isn't on its side, the vassal has broken its oath, even if
  it joined first. But if the feud was declared on the vassal, a liege that declared it or joins the
  attackers breaks the oath alone, in the round in which it joins, and is said to have kept nothing.
  A chronicle that an earlier build saved may blame that vassal, and still counts in its record.
- A guild that's to blame though it had already taken a side broke the treaty in the round after its
  partner joined.
- A guild that breaks any other treaty by joining the other side does so in the round in which it
  joins. It kept the promise that it joined for, if that outranks the broken one, and otherwise the
  oldest neutrality that stood in the way of its partner's call.
- A guild that refuses a call, and later joins that side after all, hasn't broken that promise.
- A guild that sits out the round in which a pact calls it, and never joins that side, broke the pact
  in that round. It kept the neutrality that held it back then, the oldest if there were several. If
  it joins the other side later, the entry has that side, and says "broke", not "stayed out and broke".
- Two guilds in an open feud are comrades if they're on the same side, and enemies if not. A guild is
  barred from a side if joining would put it beside an enemy or against a comrade. That outranks every
  promise, so it may honor a weaker call from the other side. An enemy's enemy isn't a comrade.
- A round's calls are weighed one at a time, from the strongest to the weakest, and the older first
  between equals. A guild that has just joined counts at once for the bar.
- Being barred doesn't save a treaty, which breaks in the round of its call. If the guild joined in
  that round for a promise that outranks it, or a neutrality that outranks it stood in the way, that's
  the reason. Otherwise the guild kept its side in the oldest feud that barred the call when it was
  first weighed. So a neutrality is never the reason for a broken oath.
- Each round tells first of those who joined, from the lowest guild id up, whichever side they join.
  Round 0 has the attacker first. Those who broke a treaty follow, from the oldest treaty, and its
  proposer first. The lists of attackers and defenders are in the chronicle's order.
- A feud's sides are settled when it's declared. It's then open until both original parties offer
  peace, one of them surrenders, or the game rules on it. Ending it clears any offer, and leaves its
  sides, its chronicle and the treaties as they are.
- A leader who isn't an original party gets 403 `not_a_party`, even if the feud has ended.
- A ruling has to have a `winner`, even if that's null. One that leaves it out gets 400.
- Surrendering, offering peace, withdrawing an offer and the game's ruling never wait for another
  guild's declaration, whatever else is waiting. A guild's writes do wait for its own, once its turn
  has come.
- A treaty that a declaration is breaking is in force until that's saved. Proposing it again
  meanwhile gets 409 `treaty_exists` at once.
- Feuds from earlier builds ended at their `declared_at`, with no `ending`.
- After its other checks, a declaration gets 409 with the first code that fits: `already_in_feud` if
  the two are enemies or comrades, `feud_still_open` if the last feud that the attacker declared is
  open, and `recently_surrendered` if the attacker surrendered less than 24 hours ago, on either side.
  A preview is refused only for the first, and goes by the feuds that are open now.
- Enemies can sign and renounce treaties with each other.
- A guild can have 200 treaties in force and proposals of its own, and declare 50 feuds in 24 hours.
- On each copy of the server, a leader gets 300 requests a minute on the routes that are only for
  leaders, and ten previews at once and then one a second.
- A public address that has sent 30 wrong tokens of under 16 bytes, or 64 Basic passwords, gets 429 in
  place of 401 for more of those. A replaced token is longer, so it always gets 401.
