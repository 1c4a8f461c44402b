import ./worlds { attacker, defender, letter }

// Each breach, as the guild and the round, the pledge and the reason.
fn broken(words: Str) -> Text {
  ledger = worlds.ledger(words)
  find_all(ledger, cascade.spread(ledger, attacker, defender))
    .map(breach => {
      reason: Text = match breach.reason {
        :declared_feud => "by declaring"
        :already_committed => "too late"
        :kept(at) => "for {ledger.pledges[at].id}"
      }

      "{letter(breach.guild)}{breach.round} broke {ledger.pledges[breach.broken].id} {reason}"
    })
    .join(", ")
}

test "a promise that's kept or never called on isn't broken" {
  expect broken("B=C C>B C~B A>D D~A E=F") == ""
}

test "a guild called by both sides breaks the promise that it doesn't honor" {
  expect broken("C=A C>B") == "C1 broke C=A for C>B"
  expect broken("C=A C=B") == "C1 broke C=B for C=A"
  expect broken("C~A C>B") == "C1 broke C~A for C>B"
}

test "a guild that neutrality holds back breaks its pact" {
  expect broken("C=B C~A") == "C1 broke C=B for C~A"
  expect broken("C=B C=A C~A") == "C1 broke C=B for C~A"
  expect broken("C=B C=A C~A C~B") == "C1 broke C=B for C~A, C1 broke C=A for C~B"
}

test "a guild that refuses a call and then joins that side has kept its pact" {
  expect broken("C=B C~A D=B C>D") == "C2 broke C~A for C>D"
}

test "a call that's sat out is broken for the oldest neutrality that was in the way in its round" {
  expect broken("C=B C~A D=A C>D") == "C1 broke C=B for C~A"
  expect broken("C~F C~D C~A C=E D=A E=B F=D C>F") == "C2 broke C=E for C~D"
}

test "declaring a feud on a partner breaks every pledge between the two" {
  expect broken("B=A B>A") == "A0 broke B=A by declaring, A0 broke B>A by declaring"
  expect broken("A~B") == "A0 broke A~B by declaring"
}

test "partners who join opposite sides at once both break their pledge" {
  expect broken("C~D C=A D=B") == "C2 broke C~D too late, D2 broke C~D too late"
}

test "a vassal that has already taken a side can't answer its liege" {
  expect broken("C>D C=A D=B") == "C2 broke C>D too late"
  expect broken("B>C C=A") == "B2 broke B>C too late"
}

test "in any world, just the pledges that were let down are broken, each for a better one" {
  for seed in 0..2000 {
    ledger = Ledger.new(worlds.random_pledges(seed))
    roll = cascade.spread(ledger, attacker, defender)
    breaches = find_all(ledger, roll)
    for at, pledge in ledger.pledges {
      (first, second) = (roll.get(pledge.proposer_id)?.side, roll.get(pledge.recipient_id)?.side)
      was_let_down = match pledge.kind {
        :oath => second is not none and first != second
        :neutrality => first is not none and second is not none and first != second
        :pact => first != second
      }

      expect breaches.any(breach => breach.broken == at) == was_let_down
    }

    for breach in breaches {
      expect ledger.pledges[breach.broken].has_party(breach.guild)
      :kept(kept) = breach.reason else continue
      expect ledger.pledges[kept].has_party(breach.guild) and ledger.outranks(kept, breach.broken)
      expect not breaches.any(other => other.broken == kept)
    }
  }
}

test "of two partners on opposite sides, the later one is blamed" {
  expect broken("C=D C=A E=B D>E") == "D2 broke C=D for D>E"
  expect broken("C~D C=A E=B D>E") == "D2 broke C~D for D>E"
}

test "a liege is only blamed for attacking its own vassal" {
  expect broken("B>A") == "A0 broke B>A by declaring"
  expect broken("A>B") == "A0 broke A>B by declaring"
  expect broken("C>D C=A E=B D=E") == "C3 broke C>D too late"
  expect broken("A>C") == ""
}

// ## A plain model
// It's written from NOTES.md, and shares no code with find_all. It replays the rounds as one party
// to a pledge saw them, until that party does something that its partner can hold against it.

fn model_breach(pledges: [Pledge], roll: Roll, broken: Size, guild: Int, partner: Int) -> Breach? {
  kind = pledges[broken].kind
  if (guild, partner) == (attacker, defender) {
    return Breach { guild, broken, round: 0, reason: :declared_feud }
  }

  if (guild, partner) == (defender, attacker) { return none }
  if kind == :oath and guild == pledges[broken].recipient_id { return none }
  (own, theirs) = (roll.get(guild), try roll.get(partner))
  if own?.side == theirs.side { return none }

  for round in theirs.round + 1..=roll.size {
    if own is some(place) and place.round < round {
      if kind != :oath and place.round != theirs.round { return none }
      return Breach { guild, broken, round, reason: :already_committed }
    }

    joins_for = if own?.round == round { own?.honored } else { none }
    if kind == :neutrality and joins_for is none { continue }
    kept = model_excuse(pledges, roll, broken, guild, joins_for, theirs.side, round)
    return Breach { guild, broken, round, reason: :kept(kept) }
  }

  none
}

// The promise that the guild joins for, if that's the better one. Otherwise it's the guild's oldest
// neutrality with someone who is fighting the caller.
fn model_excuse(
  pledges: [Pledge],
  roll: Roll,
  broken: Size,
  guild: Int,
  joins_for: Size?,
  caller: Side,
  round: Int,
) -> Size {
  if joins_for is some(at) {
    if pledges[at].kind == pledges[broken].kind and at < broken { return at }
    if pledges[at].kind == :oath and pledges[broken].kind != :oath { return at }
  }

  pledges.find_where(pledge => {
    parties = [pledge.proposer_id, pledge.recipient_id]
    pledge.kind == :neutrality and parties.has(guild) and parties.any(other => {
      roll.get(other) is some(place) and place.side != caller and place.round < round
    })
  }) else panic("the guild had no excuse")
}

test "who is blamed, in which round and why, agrees with a plain model" {
  for seed in 0..1000 {
    for pledges in [worlds.random_pledges(seed), worlds.random_realm(seed)] {
      ledger = Ledger.new(pledges)
      roll = cascade.spread(ledger, attacker, defender)
      var expected = List<Breach>()
      for at, pledge in pledges {
        (one, other) = (pledge.proposer_id, pledge.recipient_id)
        for (guild, partner) in [(one, other), (other, one)] {
          if model_breach(pledges, roll, at, guild, partner) is some(found) { expected.push(found) }
        }
      }

      expect find_all(ledger, roll) == expected
    }
  }
}
