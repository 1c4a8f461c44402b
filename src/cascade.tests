import ./worlds { attacker, defender, letter }

// Each side's guilds, with the round in which they joined.
fn sides(words: Str) -> Text {
  roll = spread(worlds.ledger(words), attacker, defender)
  Side.all
    .map(side => {
      own = roll.entry_list().filter(entry => entry.value.side == side)
      own.map(entry => "{letter(entry.key)}{entry.value.round}").sorted().join(" ")
    })
    .join(" vs ")
}

// Calls spread along pacts in either direction, and from a liege to its vassals.
test sides {
  ""                => "A0 vs B0"
  "B=C D=C E>D"     => "A0 vs B0 C1 D2 E3"
  "A=C D>A"         => "A0 C1 D1 vs B0"
  "B>C"             => "A0 vs B0"
  "C=D B~C"         => "A0 vs B0"
  "C>B D>C E>D C>E" => "A0 vs B0 C1 D2 E3"
  "A=B B>A"         => "A0 vs B0"
}

test "a guild called by both sides honors its strongest promise" {
  expect sides("C=A C>B") == "A0 vs B0 C1"
  expect sides("C=B C>A") == "A0 C1 vs B0"
}

test "between equally strong promises, the older one wins" {
  expect sides("C=A C=B") == "A0 C1 vs B0" and sides("C=B C=A") == "A0 vs B0 C1"
  expect sides("C>A C>B") == "A0 C1 vs B0" and sides("C>B C>A") == "A0 vs B0 C1"
}

test "neutrality outweighs a pact, but not an oath" {
  expect sides("C=B C~A C=D") == "A0 vs B0"
  expect sides("C~A C>B") == "A0 vs B0 C1"
  expect sides("C=B C=A C~A") == "A0 C1 vs B0"
  expect sides("C=B C=A C~A C~B") == "A0 vs B0"
}

test "a guild that stayed out can still be called by its liege" {
  expect sides("C=B C~A D=B C>D") == "A0 vs B0 C2 D1"
}

test "a guild knows nothing of the same round, and never changes sides" {
  expect sides("C~D C=A D=B") == "A0 C1 vs B0 D1"
  expect sides("C>D C=A D=B E=C") == "A0 C1 E2 vs B0 D1"
}
