import ./worlds { attacker, defender, letter }

// Each breach, as the guild and the round, the pledge and the reason.
fn broken(words: Str) -> Text {
  ledger = worlds.ledger(words)
  find_all(ledger, cascade.spread(ledger, attacker, defender))
    .map(breach => {
      reason: Text = match breach.reason {
        :declared_feud => "by declaring"
        :already_committed => "too late"
        :kept(at) => "for {ledger.pledges[at].id}"
      }

      "{letter(breach.guild)}{breach.round} broke {ledger.pledges[breach.broken].id} {reason}"
    })
    .join(", ")
}

test "a promise that's kept or never called on isn't broken" {
  expect broken("B=C C>B C~B A>D D~A E=F") == ""
}

test "a guild called by both sides breaks the promise that it doesn't honor" {
  expect broken("C=A C>B") == "C1 broke C=A for C>B"
  expect broken("C=A C=B") == "C1 broke C=B for C=A"
  expect broken("C~A C>B") == "C1 broke C~A for C>B"
}

test "a guild that neutrality holds back breaks its pact" {
  expect broken("C=B C~A") == "C1 broke C=B for C~A"
  expect broken("C=B C=A C~A") == "C1 broke C=B for C~A"
  expect broken("C=B C=A C~A C~B") == "C1 broke C=B for C~A, C1 broke C=A for C~B"
}

test "a guild that refuses a call and then joins that side has kept its pact" {
  expect broken("C=B C~A D=B C>D") == "C2 broke C~A for C>D"
}

test "declaring a feud on a partner breaks every pledge between the two" {
  expect broken("B=A B>A") == "A0 broke B=A by declaring, A0 broke B>A by declaring"
  expect broken("A~B") == "A0 broke A~B by declaring"
}

test "partners who join opposite sides at once both break their pledge" {
  expect broken("C~D C=A D=B") == "C2 broke C~D too late, D2 broke C~D too late"
}

test "a vassal that has already taken a side can't answer its liege" {
  expect broken("C>D C=A D=B") == "C2 broke C>D too late"
  expect broken("B>C C=A") == "B2 broke B>C too late"
}
