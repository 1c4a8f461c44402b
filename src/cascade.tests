import ./pledge { Kind, Pledge }
import ./worlds { World, attacker, defender, letter }

fn roll_of(world: World) -> Roll {
  spread(Ledger.new(world.pledges), worlds.allegiances(world.feuds), attacker, defender).0
}

// Each side's guilds, with the round in which they joined.
fn sides(words: Str) -> Text { sides_during("", words) }

fn sides_during(feuds: Str, words: Str) -> Text {
  roll = roll_of(World { pledges: worlds.pledges(words), feuds: worlds.feuds(feuds) })
  Side.all
    .map(side => {
      own = roll.entry_list().filter(entry => entry.value.side == side)
      own.map(entry => "{letter(entry.key)}{entry.value.round}").sorted().join(" ")
    })
    .join(" vs ")
}

// Calls spread along pacts in either direction, and from a liege to its vassals.
test sides {
  ""                => "A0 vs B0"
  "B=C D=C E>D"     => "A0 vs B0 C1 D2 E3"
  "A=C D>A"         => "A0 C1 D1 vs B0"
  "B>C"             => "A0 vs B0"
  "C=D B~C"         => "A0 vs B0"
  "C>B D>C E>D C>E" => "A0 vs B0 C1 D2 E3"
  "A=B B>A"         => "A0 vs B0"
}

test "a guild called by both sides honors its strongest promise" {
  expect sides("C=A C>B") == "A0 vs B0 C1"
  expect sides("C=B C>A") == "A0 C1 vs B0"
}

test "between equally strong promises, the older one wins" {
  expect sides("C=A C=B") == "A0 C1 vs B0" and sides("C=B C=A") == "A0 vs B0 C1"
  expect sides("C>A C>B") == "A0 C1 vs B0" and sides("C>B C>A") == "A0 vs B0 C1"
}

test "neutrality outweighs a pact, but not an oath" {
  expect sides("C=B C~A C=D") == "A0 vs B0"
  expect sides("C~A C>B") == "A0 vs B0 C1"
  expect sides("C=B C=A C~A") == "A0 C1 vs B0"
  expect sides("C=B C=A C~A C~B") == "A0 vs B0"
}

test "a guild that stayed out can still be called by its liege" {
  expect sides("C=B C~A D=B C>D") == "A0 vs B0 C2 D1"
}

test "a guild knows nothing of the same round, and never changes sides" {
  expect sides("C~D C=A D=B") == "A0 C1 vs B0 D1"
  expect sides("C>D C=A D=B E=C") == "A0 C1 E2 vs B0 D1"
}

test "not even an oath puts a guild beside an enemy or against a comrade" {
  expect sides_during("C/B", "C>B") == "A0 vs B0" and sides_during("CA/X", "C>B") == "A0 vs B0"
  expect sides_during("C/A", "C>B") == "A0 vs B0 C1"
    and sides_during("X/BC", "C>B") == "A0 vs B0 C1"
}

test "a barred guild honors a weaker call from the other side, if it's free to" {
  expect sides_during("C/B", "C>B C=A") == "A0 C1 vs B0"
  expect sides_during("C/B", "C>B C=A C~B") == "A0 vs B0"
  expect sides_during("C/B C/A", "C>B C=A") == "A0 vs B0"
}

test "a guild that has just joined bars those whose calls are weaker or newer" {
  expect sides_during("C/D", "D=B C=B") == "A0 vs B0 D1"
  expect sides_during("C/D", "D=B C>B") == "A0 vs B0 C1"
  expect sides_during("CD/X", "C=A D>B C=B") == "A0 vs B0 C1 D1"
}

test "an enemy's enemy isn't a comrade, and a guild that stays out bars nobody" {
  expect sides_during("C/X D/X", "C=A D=B") == "A0 C1 vs B0 D1"
  expect sides_during("C/D", "C=B C~A D=B") == "A0 vs B0 D1"
}

// ## A plain model
// It's written from README.md, and shares no code with the cascade. In each round it goes through
// every promise from the strongest down, and each guild keeps each of its own that it still can.

fn model_round(world: World, before: Roll, round: Int) -> Roll {
  var joined = copy before, sworn_off = Set<(Int, Side)>()
  for kind in [Kind.oath, :neutrality, :pact] {
    for at, pledge in world.pledges {
      (one, other) = (pledge.proposer_id, pledge.recipient_id)
      for (guild, partner) in [(one, other), (other, one)] {
        if pledge.kind != kind or (kind == :oath and guild != one) or joined.has(guild) { continue }
        side = before.get(partner)?.side else continue
        if kind == :neutrality {
          sworn_off.add((guild, if side == :attackers { :defenders } else { :attackers }))
        } else if not sworn_off.has((guild, side)) and world.bar(joined, guild, side) is none {
          joined[guild] = Place { side, round, honored: at }
        }
      }
    }
  }

  joined
}

fn model_roll(world: World) -> Roll {
  var roll = Roll()
  roll[attacker] = Place { side: :attackers, round: 0, honored: none }
  roll[defender] = Place { side: :defenders, round: 0, honored: none }
  for round in 1..=20 {
    joined = model_round(world, roll, round)
    for guild in attacker..attacker + 20 {
      if joined.get(guild) is some(place) { roll[guild] = place }
    }
  }

  roll
}

test "the cascade agrees with a plain model" {
  for seed in 0..2000 {
    for world in worlds.from_seed(seed) {
      expect roll_of(world).entry_list() == model_roll(world).entry_list()
    }
  }
}
