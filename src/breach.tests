import ./cascade { Side }
import ./worlds { World, attacker, defender, letter }

fn play(world: World) -> (Roll, List<Breach>) {
  (ledger, open) = (Ledger.new(world.pledges), worlds.allegiances(world.feuds))
  (roll, lineup) = cascade.spread(ledger, open, attacker, defender)
  breaches = find_all(ledger, open, roll, lineup)
  (roll, breaches)
}

// Each breach, as the guild and the round, the pledge and the reason.
fn broken(words: Str) -> Text { broken_during("", words) }

fn broken_during(feuds: Str, words: Str) -> Text {
  ledger = worlds.ledger(words)
  (_, breaches) = play(World { pledges: ledger.pledges, feuds: worlds.feuds(feuds) })
  breaches
    .map(breach => {
      reason: Text = match breach.reason {
        :declared_feud => "by declaring"
        :joined_attack => "by joining"
        :already_committed => "too late"
        :kept(at) => "for {ledger.pledges[at].id}"
        :kept_side(feud) => "for feud {feud}"
      }

      "{letter(breach.guild)}{breach.round} broke {ledger.pledges[breach.broken].id} {reason}"
    })
    .join(", ")
}

test "a promise that's kept or never called on isn't broken" {
  expect broken("B=C C>B C~B A>D D~A E=F") == ""
}

test "a guild called by both sides breaks the promise that it doesn't honor" {
  expect broken("C=A C>B") == "C1 broke C=A for C>B"
  expect broken("C=A C=B") == "C1 broke C=B for C=A"
  expect broken("C~A C>B") == "C1 broke C~A for C>B"
}

test "a guild that neutrality holds back breaks its pact" {
  expect broken("C=B C~A") == "C1 broke C=B for C~A"
  expect broken("C=B C=A C~A") == "C1 broke C=B for C~A"
  expect broken("C=B C=A C~A C~B") == "C1 broke C=B for C~A, C1 broke C=A for C~B"
}

test "a guild that refuses a call and then joins that side has kept its pact" {
  expect broken("C=B C~A D=B C>D") == "C2 broke C~A for C>D"
}

test "a call that's sat out is broken for the oldest neutrality that was in the way in its round" {
  expect broken("C=B C~A D=A C>D") == "C1 broke C=B for C~A"
  expect broken("C~F C~D C~A C=E D=A E=B F=D C>F") == "C2 broke C=E for C~D"
}

test "declaring a feud on a partner breaks every pledge between the two" {
  expect broken("B=A B>A") == "A0 broke B=A by declaring, A0 broke B>A by declaring"
  expect broken("A~B") == "A0 broke A~B by declaring"
}

test "partners who join opposite sides at once both break their pledge" {
  expect broken("C~D C=A D=B") == "C2 broke C~D too late, D2 broke C~D too late"
}

test "a vassal that has already taken a side can't answer its liege" {
  expect broken("C>D C=A D=B") == "C2 broke C>D too late"
  expect broken("A>C C=B") == "A2 broke A>C too late"
}

test "in any world, just the pledges that were let down are broken, each for a better one" {
  for world in List.filled_by(2000, seed => seed).flat_map(seed => worlds.from_seed(seed)) {
    ledger = Ledger.new(world.pledges)
    (roll, breaches) = play(world)
    for at, pledge in ledger.pledges {
      (first, second) = (roll.get(pledge.proposer_id)?.side, roll.get(pledge.recipient_id)?.side)
      was_let_down = match pledge.kind {
        :oath => second is not none and first != second
        :neutrality => first is not none and second is not none and first != second
        :pact => first != second
      }

      expect breaches.any(breach => breach.broken == at) == was_let_down
    }

    for breach in breaches {
      expect ledger.pledges[breach.broken].has_party(breach.guild)
      :kept(kept) = breach.reason else continue
      expect ledger.pledges[kept].has_party(breach.guild) and ledger.outranks(kept, breach.broken)
      expect not breaches.any(other => other.broken == kept)
    }
  }
}

test "of two partners on opposite sides, the later one is blamed" {
  expect broken("C=D C=A E=B D>E") == "D2 broke C=D for D>E"
  expect broken("C~D C=A E=B D>E") == "D2 broke C~D for D>E"
}

test "a liege is only blamed for attacking its own vassal" {
  expect broken("B>A") == "A0 broke B>A by declaring"
  expect broken("B>C C=A") == "C1 broke B>C by joining"
  expect broken("B>C B>D D=A C>D") == "C2 broke B>C by joining, D1 broke B>D by joining"
  expect broken("A>B") == "A0 broke A>B by declaring"
  expect broken("C>D C=A E=B D=E") == "C3 broke C>D too late"
  expect broken("A>C") == ""
}

test "a liege that joins the attack on its vassal has no excuse for the oath, whatever its others are" {
  expect broken("B>C C=A C=B") == "C1 broke B>C by joining, C1 broke C=B for C=A"
  expect broken("C>A B>C") == "C1 broke B>C by joining"
  expect broken_during("C/B", "B>C C=B C=A") == "C1 broke B>C by joining, C1 broke C=B for feud 1"
}

test "a barred call's treaty breaks in the round of that call, whatever the guild does then or later" {
  expect broken_during("C/B", "C>B") == "C1 broke C>B for feud 1"
  expect broken_during("C/B", "C>B C=A") == "C1 broke C>B for feud 1"
  expect broken_during("C/B", "C=B D=A C>D") == "C1 broke C=B for feud 1"
}

test "a feud is only the reason if no other is true" {
  expect broken_during("C/B", "C=B C~A") == "C1 broke C=B for C~A"
  expect broken_during("C/B", "C=A C=B") == "C1 broke C=B for C=A"
  expect broken_during("C/B", "C=A D=B C>D") == "C2 broke C>D too late"

  // Neutrality wouldn't have kept it from an oath.
  expect broken_during("C/B", "C>B C~A") == "C1 broke C>B for feud 1"
}

test "the feud that's named is the oldest that barred the call when it was first weighed" {
  expect broken_during("C/X C/B CA/X", "C=B") == "C1 broke C=B for feud 2"
  expect broken_during("C/D C/B", "D=B C=B") == "C1 broke C=B for feud 1"
  expect broken_during("C/D C/B", "C=B D=B") == "C1 broke C=B for feud 2"
  expect broken_during("C/D C/B", "C>B D=B C=B")
    == "C1 broke C>B for feud 2, C1 broke C=B for feud 1"
}

// ## A plain model
// It's written from NOTES.md, and shares no code with find_all. It replays the rounds as one party
// to a pledge saw them, until that party does something that its partner can hold against it.

fn model_breach(world: World, roll: Roll, broken: Size, guild: Int, partner: Int) -> Breach? {
  pledges = world.pledges[..]
  kind = pledges[broken].kind
  if (guild, partner) == (attacker, defender) {
    return Breach { guild, broken, round: 0, reason: :declared_feud }
  }

  if guild == defender { return none }
  (own, theirs) = (roll.get(guild), try roll.get(partner))
  if own?.side == theirs.side { return none }
  if kind == :oath and guild == pledges[broken].recipient_id {
    if partner != defender { return none }
    return Breach { guild, broken, round: (try own).round, reason: :joined_attack }
  }

  for round in theirs.round + 1..=roll.size {
    if own is some(place) and place.round < round {
      if kind != :oath and place.round != theirs.round { return none }
      return Breach { guild, broken, round, reason: :already_committed }
    }

    joins_for = if own?.round == round { own?.honored } else { none }
    if kind == :neutrality and joins_for is none { continue }
    if model_excuse(pledges, roll, broken, guild, joins_for, theirs.side, round) is some(kept) {
      return Breach { guild, broken, round, reason: :kept(kept) }
    }

    var ahead = copy roll
    ahead.retain((_, place) => {
      place.round < round or (place.round == round and is_better(pledges, place.honored, broken))
    })

    feud = world.bar(ahead, guild, theirs.side) else panic("the guild had no excuse")
    return Breach { guild, broken, round, reason: :kept_side(feud) }
  }

  none
}

fn is_better(pledges: [Pledge], honored: Size?, broken: Size) -> Bool {
  at = honored else return false
  if pledges[at].kind == pledges[broken].kind { at < broken } else { pledges[at].kind == :oath }
}

// The promise that the guild joins for, if that's the better one. Otherwise it's the guild's oldest
// neutrality with someone who is fighting the caller, which only excuses a pact.
fn model_excuse(
  pledges: [Pledge],
  roll: Roll,
  broken: Size,
  guild: Int,
  joins_for: Size?,
  caller: Side,
  round: Int,
) -> Size? {
  if is_better(pledges, joins_for, broken) { return joins_for }
  if pledges[broken].kind != :pact { return none }
  pledges.find_where(pledge => {
    parties = [pledge.proposer_id, pledge.recipient_id]
    pledge.kind == :neutrality and parties.has(guild) and parties.any(other => {
      roll.get(other) is some(place) and place.side != caller and place.round < round
    })
  })
}

test "who is blamed, in which round and why, agrees with a plain model" {
  for seed in 0..1000 {
    for world in worlds.from_seed(seed) {
      (roll, breaches) = play(world)
      var expected = List<Breach>()
      for at, pledge in world.pledges {
        (one, other) = (pledge.proposer_id, pledge.recipient_id)
        for (guild, partner) in [(one, other), (other, one)] {
          if model_breach(world, roll, at, guild, partner) is some(found) { expected.push(found) }
        }
      }

      expect breaches == expected
    }
  }
}
