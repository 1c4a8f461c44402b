import ./pledge { Kind, Pledge }
import ./worlds { attacker, defender, letter }

// Each side's guilds, with the round in which they joined.
fn sides(words: Str) -> Text {
  roll = spread(worlds.ledger(words), attacker, defender)
  Side.all
    .map(side => {
      own = roll.entry_list().filter(entry => entry.value.side == side)
      own.map(entry => "{letter(entry.key)}{entry.value.round}").sorted().join(" ")
    })
    .join(" vs ")
}

// Calls spread along pacts in either direction, and from a liege to its vassals.
test sides {
  ""                => "A0 vs B0"
  "B=C D=C E>D"     => "A0 vs B0 C1 D2 E3"
  "A=C D>A"         => "A0 C1 D1 vs B0"
  "B>C"             => "A0 vs B0"
  "C=D B~C"         => "A0 vs B0"
  "C>B D>C E>D C>E" => "A0 vs B0 C1 D2 E3"
  "A=B B>A"         => "A0 vs B0"
}

test "a guild called by both sides honors its strongest promise" {
  expect sides("C=A C>B") == "A0 vs B0 C1"
  expect sides("C=B C>A") == "A0 C1 vs B0"
}

test "between equally strong promises, the older one wins" {
  expect sides("C=A C=B") == "A0 C1 vs B0" and sides("C=B C=A") == "A0 vs B0 C1"
  expect sides("C>A C>B") == "A0 C1 vs B0" and sides("C>B C>A") == "A0 vs B0 C1"
}

test "neutrality outweighs a pact, but not an oath" {
  expect sides("C=B C~A C=D") == "A0 vs B0"
  expect sides("C~A C>B") == "A0 vs B0 C1"
  expect sides("C=B C=A C~A") == "A0 C1 vs B0"
  expect sides("C=B C=A C~A C~B") == "A0 vs B0"
}

test "a guild that stayed out can still be called by its liege" {
  expect sides("C=B C~A D=B C>D") == "A0 vs B0 C2 D1"
}

test "a guild knows nothing of the same round, and never changes sides" {
  expect sides("C~D C=A D=B") == "A0 C1 vs B0 D1"
  expect sides("C>D C=A D=B E=C") == "A0 C1 E2 vs B0 D1"
}

// ## A plain model
// It's written from NOTES.md, and shares no code with the cascade. In each round, every guild in
// order of id goes through its promises from the strongest down, and keeps each that it still can.

fn model_choice(pledges: [Pledge], roll: Roll, guild: Int, round: Int) -> Place? {
  var open_sides: List<Side> = [:attackers, :defenders]
  for kind in [Kind.oath, :neutrality, :pact] {
    for at, pledge in pledges {
      if pledge.kind != kind { continue }
      other = if pledge.proposer_id == guild {
        pledge.recipient_id
      } else if pledge.recipient_id == guild and kind != :oath {
        pledge.proposer_id
      } else {
        continue
      }

      theirs = roll.get(other) else continue
      if kind == :neutrality {
        open_sides.retain(side => side == theirs.side)
      } else if open_sides.has(theirs.side) {
        return Place { side: theirs.side, round, honored: at }
      }
    }
  }

  none
}

fn model_roll(pledges: [Pledge]) -> Roll {
  var roll = Roll()
  roll[attacker] = Place { side: :attackers, round: 0, honored: none }
  roll[defender] = Place { side: :defenders, round: 0, honored: none }
  for round in 1..=9 {
    before = copy roll
    for guild in attacker..attacker + 9 {
      if before.has(guild) { continue }
      if model_choice(pledges, before, guild, round) is some(place) { roll[guild] = place }
    }
  }

  roll
}

test "the cascade agrees with a plain model" {
  for seed in 0..2000 {
    pledges = worlds.random_pledges(seed)
    roll = spread(Ledger.new(pledges), attacker, defender)
    expect roll.entry_list() == model_roll(pledges).entry_list()
  }
}
