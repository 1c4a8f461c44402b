// What a chronicle tells, whom it blames, and what it keeps secret.
import server/scenarios
import ./helpers/players { with_realm }
import ./helpers/replies { chronicle_of, public_status, sides_in, story_of }

with scenarios

test "a guild that sits out a call and later joins the enemy broke its pact when it was called" {
  with_realm(realm => {
    refused = realm.otters.agree(:pact, realm.wolves)
    kept = realm.otters.agree(:neutrality, realm.ravens, is_secret: true)
    _ = realm.bears.agree(:pact, realm.ravens)
    _ = realm.otters.agree(:oath, realm.bears)
    expect realm.ravens.preview(realm.wolves).contains(kept) and public_status(kept) == "hidden"

    feud = realm.start_feud()
    expect sides_in(feud) == "[1,5,3] vs [2]"
    expect story_of(feud) == """
      1: Bears joined the attackers, honoring their defense pact with Ravens.
      1: Otters broke their defense pact with Wolves, to keep their stronger secret promise of neutrality with Ravens.
      2: Otters joined the attackers, honoring their oath of loyalty to Bears.
      """

    told = chronicle_of(feud)
    expect told.text_at("items.3.side") == "attackers"
    expect told.text_at("items.3.kept_treaty_id") == kept
    expect public_status(kept) == "active" and public_status(refused) == "broken"
  })
}

test "a neutrality with a guild that wasn't in the feud yet isn't why a call was refused" {
  with_realm(realm => {
    _ = realm.otters.agree(:neutrality, realm.bears)
    _ = realm.otters.agree(:pact, realm.wolves)
    _ = realm.otters.agree(:neutrality, realm.ravens, is_secret: true)
    _ = realm.bears.agree(:pact, realm.ravens)
    _ = realm.otters.agree(:pact, realm.bears)
    expect story_of(realm.start_feud()) == """
      1: Bears joined the attackers, honoring their defense pact with Ravens.
      1: Otters broke their defense pact with Wolves, to keep their stronger secret promise of neutrality with Ravens.
      2: Otters joined the attackers, honoring their defense pact with Bears.
      """
  })
}

test "a guild that sits out a call and later joins the caller breaks its neutrality, not its pact" {
  with_realm(realm => {
    pact = realm.otters.agree(:pact, realm.wolves)
    _ = realm.otters.agree(:neutrality, realm.ravens, is_secret: true)
    _ = realm.bears.agree(:pact, realm.wolves)
    _ = realm.otters.agree(:oath, realm.bears)

    feud = realm.start_feud()
    expect sides_in(feud) == "[1] vs [2,5,3]" and public_status(pact) == "active"
    expect story_of(feud) == """
      1: Bears joined the defenders, honoring their defense pact with Wolves.
      2: Otters joined the defenders, honoring their oath of loyalty to Bears.
      2: Otters broke their secret promise of neutrality with Ravens, to keep their stronger oath of loyalty to Bears.
      """
  })
}

test "a neutrality stays secret if an older pact would have had the guild refuse anyway" {
  with_realm(realm => {
    for partner in [realm.ravens, realm.wolves] { _ = realm.otters.agree(:pact, partner) }
    neutrality = realm.otters.agree(:neutrality, realm.ravens, is_secret: true)
    expect story_of(realm.start_feud()) == """
      1: Otters joined the attackers, honoring their defense pact with Ravens.
      1: Otters broke their defense pact with Wolves, to keep their older defense pact with Ravens.
      """
    expect public_status(neutrality) == "hidden"
  })
}

test "a secret treaty that plays no part doesn't change the order of a round" {
  with_realm(realm => {
    neutrality = realm.moles.agree(:neutrality, realm.wolves, is_secret: true)
    for party in [realm.otters, realm.moles] { _ = party.agree(:pact, realm.wolves) }

    feud = realm.start_feud()
    expect sides_in(feud) == "[1] vs [2,3,4]" and public_status(neutrality) == "hidden"
    expect story_of(feud) == """
      1: Otters joined the defenders, honoring their defense pact with Wolves.
      1: Moles joined the defenders, honoring their defense pact with Wolves.
      """
  })
}

test "those who join in one round are told in order of id, whichever side they join" {
  with_realm(realm => {
    _ = realm.bears.agree(:pact, realm.ravens)
    _ = realm.moles.agree(:pact, realm.wolves)
    _ = realm.otters.agree(:pact, realm.ravens)

    feud = realm.start_feud()
    expect sides_in(feud) == "[1,3,5] vs [2,4]"
    expect story_of(feud) == """
      1: Otters joined the attackers, honoring their defense pact with Ravens.
      1: Moles joined the defenders, honoring their defense pact with Wolves.
      1: Bears joined the attackers, honoring their defense pact with Ravens.
      """
  })
}

// ## A liege that turns on its vassal

test "a liege that joins an attack on its vassal breaks the oath, and the vassal doesn't" {
  with_realm(realm => {
    oath = realm.wolves.agree(:oath, realm.bears)
    _ = realm.bears.agree(:pact, realm.ravens, is_secret: true)

    feud = realm.start_feud()
    expect story_of(feud) == """
      1: Bears joined the attackers, honoring their secret defense pact with Ravens.
      1: Bears broke their oath of loyalty from Wolves, by joining the attack.
      """
    told = chronicle_of(feud)
    expect told.text_at("items.3.side") == "attackers" and told.int_at("items.3.partner_id") == 2
    expect told.text_at("items.3.treaty_id") == oath and not told.contains("kept_")
    expect public_status(oath) == "broken"
    expect realm.wolves.record() == (0, 0, 0, 0) and realm.bears.record() == (1, 1, 1, 0)
  })
}

test "a liege that joins the attack later breaks the defender's oath then, and no other vassal's" {
  with_realm(realm => {
    _ = realm.otters.agree(:oath, realm.bears)
    secret = realm.wolves.agree(:oath, realm.bears, is_secret: true)
    _ = realm.otters.agree(:pact, realm.wolves)
    _ = realm.moles.agree(:pact, realm.ravens)
    _ = realm.bears.agree(:pact, realm.moles)
    foreseen = realm.ravens.preview(realm.wolves)
    expect foreseen.int_at("chronicle.size") == 6 and not foreseen.contains(secret)

    expect story_of(realm.ravens.declare(realm.wolves)) == """
      1: Otters joined the defenders, honoring their defense pact with Wolves.
      1: Moles joined the attackers, honoring their defense pact with Ravens.
      2: Bears joined the attackers, honoring their defense pact with Moles.
      2: Bears broke their secret oath of loyalty from Wolves, by joining the attack.
      3: Otters broke their oath of loyalty to Bears, having already taken the other side.
      """
    expect public_status(secret) == "broken" and realm.wolves.record() == (1, 0, 0, 0)
    expect realm.otters.record() == (1, 1, 1, 0) and realm.bears.record() == (1, 1, 1, 0)
  })
}

test "a vassal that declares a feud breaks its oath if its liege joins the defenders" {
  with_realm(realm => {
    _ = realm.ravens.agree(:oath, realm.bears)
    _ = realm.bears.agree(:pact, realm.wolves)
    expect story_of(realm.start_feud()) == """
      1: Bears joined the defenders, honoring their defense pact with Wolves.
      2: Ravens broke their oath of loyalty to Bears, having already taken the other side.
      """
  })
}
