# Notes

## Open questions
The spec is silent on each of these. The program does what follows the question.

1. **Which promise is strongest?** An oath, then neutrality, then a defense pact. Neutrality is in
   the middle because, as the weakest, it could never keep a guild out of anything.
2. **Can a stronger call that comes in a later round turn a guild around?** No. A guild weighs the
   promises that it owes to the guilds already in the feud, and once it has joined, its side is
   final. Otherwise those who followed it in would lose their chain to an original party. So a guild
   can break an oath because a pact had already put it on the other side.
3. **Does a defense pact also help the attackers?** Yes. It calls for help whichever side its
   partner is on, even if that partner declared the feud.
4. **Does a liege owe anything to its vassal?** No. For that, the two sign a pact as well.
5. **Does a preview use the caller's own secret treaties?** Yes, since the caller can see them. The
   spec says both "through the public treaties" and "a secret treaty that its caller can't see".
6. **Does a secret treaty stay secret once it's triggered?** No. The chronicle has to say why each
   guild acted, so every treaty that it names becomes public. The others stay secret.

## Rules that must always hold
1. No guild is on both sides of a feud.
2. Everyone in a feud has a chain of treaties back to the guild that started their side.
3. A guild that's called by both sides honors its strongest promise and breaks the other. Between
   equally strong promises, the older one wins.
4. My preview never depends on a secret treaty that I can't see, and nothing else gives one away
   until a chronicle names it.
5. No treaty binds my guild unless I agreed to it, or after it has ended.
6. A feud is saved whole or not at all, and its chronicle never changes.
