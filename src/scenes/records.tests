// What a guild's record counts, for each reader.
import tasks
import server/scenarios { anonymous }
import /src/pledge { Kind }
import ./helpers/players { outsiders, rule_on, with_realm }
import ./helpers/replies { status_and_code }

with scenarios

test "a record counts the treaties in force, whoever proposed them, and no proposals" {
  with_realm(realm => {
    pact = realm.ravens.propose(:pact, realm.wolves).text_at("id")
    expect anonymous().get("/guilds/1/record").body
      == `{"guild_id":1,"in_force":0,"honored":0,"broken":0,"renounced":0}`
    expect realm.ravens.record(realm.ravens.client) == (0, 0, 0, 0)
    expect anonymous().get("/guilds/99/record").status() == 404

    expect realm.wolves.sign(pact).status() == 200
    _ = realm.ravens.agree(:oath, realm.bears)
    expect realm.ravens.record() == (2, 0, 0, 0)
    expect realm.wolves.record() == (1, 0, 0, 0) and realm.bears.record() == (1, 0, 0, 0)
  })
}

test "a renunciation counts against one party, even if both send it at once" {
  with_realm(realm => {
    expect realm.wolves.renounce(realm.ravens.agree(:pact, realm.wolves)).status() == 200
    expect realm.wolves.record() == (0, 0, 0, 1) and realm.ravens.record() == (0, 0, 0, 0)

    pact = realm.ravens.agree(:pact, realm.wolves)
    parties = [realm.ravens, realm.wolves]
    replies = simulate(only: [], () => tasks.map_index(2, i => parties[i].renounce(pact)))
    first = if replies[0].status() == 200 { 0 } else { 1 }
    expect replies[first].status() == 200
      and status_and_code(replies[1 - first]) == "409 not_active"
    expect replies[first].int_at("renounced_by") == parties[first].id
    expect anonymous().get("/treaties/{pact}").body == replies[first].body
    expect realm.ravens.record() == (0, 0, 0, 1 - first)
    expect realm.wolves.record() == (0, 0, 0, 1 + first)
  })
}

test "a treaty is honored in each feud that it's answered in, ended or not, and in no preview" {
  with_realm(realm => {
    _ = realm.wolves.agree(:pact, realm.otters)
    expect realm.ravens.preview(realm.wolves).status() == 200
    expect realm.otters.record() == (1, 0, 0, 0)

    _ = realm.start_feud()
    expect realm.otters.record() == (1, 1, 0, 0) and realm.wolves.record() == (1, 0, 0, 0)

    expect rule_on(1).status() == 200 and realm.moles.declare(realm.wolves).status() == 201
    expect realm.otters.record() == (1, 2, 0, 0)
  })
}

test "a guild that's called by both sides has honored one treaty and broken the other" {
  with_realm(realm => {
    for partner in [realm.wolves, realm.ravens] { _ = realm.otters.agree(:pact, partner) }
    _ = realm.start_feud()
    expect realm.otters.record() == (1, 1, 1, 0)
    expect realm.wolves.record() == (1, 0, 0, 0) and realm.ravens.record() == (0, 0, 0, 0)
  })
}

test "a guild that attacks its partner has broken each treaty between them, and the partner none" {
  with_realm(realm => {
    for kind in [Kind.pact, :neutrality] { _ = realm.ravens.agree(kind, realm.wolves) }
    _ = realm.start_feud()
    expect realm.ravens.record() == (0, 0, 2, 0) and realm.wolves.record() == (0, 0, 0, 0)
  })
}

test "a treaty that both parties broke counts for each" {
  with_realm(realm => {
    _ = realm.otters.agree(:pact, realm.ravens)
    _ = realm.moles.agree(:pact, realm.wolves)
    _ = realm.otters.agree(:neutrality, realm.moles)
    _ = realm.start_feud()
    expect realm.otters.record() == (1, 1, 1, 0) and realm.moles.record() == (1, 1, 1, 0)
  })
}

test "a guild that stays out to keep its side has broken its treaty" {
  with_realm(realm => {
    _ = realm.start_feud()
    for party in [realm.wolves, realm.ravens] { _ = party.agree(:pact, realm.otters) }
    expect realm.moles.declare(realm.otters).status() == 201
    expect realm.ravens.record() == (0, 0, 1, 0) and realm.wolves.record() == (1, 1, 0, 0)
    expect realm.otters.record() == (1, 0, 0, 0)
  })
}

test "a secret treaty counts only for its two parties, until a chronicle names it" {
  with_realm(realm => {
    (wolves, otters) = (realm.wolves, realm.otters)
    expect otters.renounce(otters.agree(:pact, wolves, is_secret: true)).status() == 200
    pact = otters.agree(:pact, wolves, is_secret: true)
    _ = otters.agree(:neutrality, realm.moles, is_secret: true)
    expect otters.record(otters.client) == (2, 0, 0, 1)
    expect otters.record(wolves.client) == (1, 0, 0, 1)
    expect otters.record(realm.moles.client) == (1, 0, 0, 0)
    for outsider in outsiders(realm.ravens) { expect otters.record(outsider) == (0, 0, 0, 0) }

    expect realm.ravens.declare(wolves).status() == 201
    for outsider in outsiders(realm.ravens) { expect otters.record(outsider) == (1, 1, 0, 0) }
    expect otters.renounce(pact).status() == 200
    expect otters.record() == (0, 1, 0, 1) and otters.record(otters.client) == (1, 1, 0, 2)
  })
}
