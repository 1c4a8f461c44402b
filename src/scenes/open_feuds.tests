// How guilds keep their sides in the open feuds when a new one calls them.
import tasks
import server/scenarios
import ./helpers/players { found, rule_on, with_realm }
import ./helpers/replies { chronicle_of, last_entry, public_status, sides_in, story_of }

with scenarios

test "a guild stays out sooner than join an enemy, and its treaty is broken all the same" {
  with_realm(realm => {
    _ = realm.start_feud()
    _ = realm.wolves.agree(:pact, realm.otters)
    pact = realm.ravens.agree(:pact, realm.otters)

    feud = realm.moles.declare(realm.otters)
    expect sides_in(feud) == "[4] vs [3,2]" and public_status(pact) == "broken"
    expect story_of(feud) == """
      1: Wolves joined the defenders, honoring their defense pact with Otters.
      1: Ravens stayed out and broke their defense pact with Otters, to keep their side in feud 1.
      """
    told = chronicle_of(feud)
    expect told.int_at("items.3.kept_feud_id") == 1 and not told.contains("kept_treaty_id")
  })
}

test "a barred guild that neutrality holds back too is said to have kept its neutrality" {
  with_realm(realm => {
    _ = realm.start_feud()
    for party in [realm.wolves, realm.ravens] { _ = party.agree(:pact, realm.otters) }
    neutrality = realm.ravens.agree(:neutrality, realm.moles)

    told = chronicle_of(realm.moles.declare(realm.otters))
    expect last_entry(told, "items", "text")
      .ends_with("to keep their stronger promise of neutrality with Moles.")
    expect last_entry(told, "items", "kept_treaty_id") == neutrality
      and not told.contains("kept_feud_id")
  })
}

test "of two enemies that are called to one side, the one with the stronger promise joins" {
  with_realm(realm => {
    _ = realm.start_feud()
    _ = realm.wolves.agree(:pact, realm.bears)
    _ = realm.ravens.agree(:oath, realm.bears)

    feud = realm.moles.declare(realm.bears)
    expect sides_in(feud) == "[4] vs [5,1]"
    expect story_of(feud) == """
      1: Ravens joined the defenders, honoring their oath of loyalty to Bears.
      1: Wolves stayed out and broke their defense pact with Bears, to keep their side in feud 1.
      """
  })
}

test "an enemy's secret oath bars a guild in the declaration, and not in its preview" {
  with_realm(realm => {
    _ = realm.start_feud()
    secret = realm.wolves.agree(:oath, realm.bears, is_secret: true)
    _ = realm.ravens.agree(:oath, realm.bears)
    _ = realm.ravens.agree(:pact, realm.moles)

    foreseen = realm.moles.preview(realm.bears)
    expect sides_in(foreseen) == "[4] vs [5,1]" and public_status(secret) == "hidden"
    expect last_entry(foreseen, "chronicle", "text")
      == "Ravens broke their defense pact with Moles, to keep their stronger oath of loyalty to Bears."

    feud = realm.moles.declare(realm.bears)
    expect sides_in(feud) == "[4,1] vs [5,2]" and public_status(secret) == "active"
    expect story_of(feud) == """
      1: Ravens joined the attackers, honoring their defense pact with Moles.
      1: Wolves joined the defenders, honoring their secret oath of loyalty to Bears.
      1: Ravens broke their oath of loyalty to Bears, to keep their side in feud 1.
      """
  })
}

test "a guild won't fight a comrade, until their feud has ended" {
  with_realm(realm => {
    _ = realm.wolves.agree(:pact, realm.otters)
    _ = realm.start_feud()
    _ = realm.otters.agree(:oath, realm.bears)

    during = realm.bears.preview(realm.wolves)
    expect sides_in(during) == "[5] vs [2,3]"
      and last_entry(during, "chronicle", "kept_feud_id") == "1"
    expect last_entry(during, "chronicle", "text")
      == "Otters broke their oath of loyalty to Bears, to keep their side in feud 1."

    expect realm.ravens.client.post("/feuds/1/end", `{"winner":"attackers"}`).status() == 403
    expect rule_on(1, `"attackers"`).text_at("ending") == "ruling"
    after = realm.bears.preview(realm.wolves)
    expect sides_in(after) == "[5,3] vs [2]"
    expect last_entry(after, "chronicle", "text")
      == "Otters broke their defense pact with Wolves, to keep their stronger oath of loyalty to Bears."
  })
}

test "two feuds that are declared at once don't make two guilds both comrades and enemies" {
  with_realm(realm => {
    // By itself, the Moles' feud has the Ravens beside the Wolves, and the Bears' has them apart.
    hares = found("Hares")
    _ = realm.ravens.agree(:pact, realm.otters)
    _ = realm.wolves.agree(:pact, realm.otters)
    _ = realm.ravens.agree(:oath, realm.bears)
    _ = realm.wolves.agree(:pact, hares)
    rivals = [(realm.moles, realm.otters), (realm.bears, hares)]
    declared = simulate(only: [], () => tasks.map_index(2, i => rivals[i].0.declare(rivals[i].1)))

    expect declared.map(feud => sides_in(feud))
      == if declared[0].int_at("id") == 1 {
        ["[4] vs [3,1,2,6]", "[5] vs [6,2,3,1]"]
      } else {
        ["[4] vs [3,1]", "[5,1,3] vs [6,2]"]
      }
  })
}
