// Proposing, signing and renouncing treaties, and who sees them.
import sql
import tasks
import server/scenarios { anonymous }
import ./helpers/players { Party, found, game, new_leader, with_realm }
import ./helpers/replies {
  chronicle_of, public_status, renouncer_in, sides_in, status_and_code, story_of,
}
import ./helpers/stage { with_rows, with_server }

with scenarios

// ## Proposals

test "only its two parties see a proposal, and either can drop it" {
  with_server(() => {
    (ravens, wolves, otters) = (found("Ravens"), found("Wolves"), found("Otters"))
    for party in [ravens, wolves] {
      path = "/treaties/{ravens.propose(:pact, wolves).text_at("id")}"
      expect party.client.get(path).text_at("status") == "proposed"
      expect party.client.get("/treaties?status=proposed").int_at("items.size") == 1
      for outsider in [otters.client, game(), anonymous()] {
        expect outsider.get(path).status() == 404
        expect outsider.get("/treaties").int_at("items.size") == 0
      }

      expect otters.client.delete(path).status() == 404
      expect party.client.delete(path).status() == 204
      expect ravens.client.get(path).status() == 404
    }
  })
}

test "a proposal is to another guild, and says whether it's secret" {
  with_server(() => {
    (ravens, wolves) = (found("Ravens"), found("Wolves"))
    expect ravens.propose(:pact, ravens).text_at("code") == "same_guild"
    expect ravens.propose(:pact, Party { ..wolves, id: 9 }).status() == 404
    expect ravens.client.post("/treaties", `{"kind":"pact","recipient_id":2}`).status() == 400
  })
}

test "two guilds have one open treaty of each kind, even if both propose it at once" {
  with_server(() => {
    parties = [found("Ravens"), found("Wolves")]
    statuses = tasks.map_index(2, i => parties[i].propose(:pact, parties[1 - i]).status())
    expect statuses.sorted() == [201, 409]
    expect parties[0].propose(:pact, parties[1], is_secret: true).text_at("code") == "treaty_exists"
    expect parties[0].propose(:neutrality, parties[1]).status() == 201
  })
}

test "only the recipient signs a treaty, and either party can renounce it" {
  with_server(() => {
    (ravens, wolves, otters) = (found("Ravens"), found("Wolves"), found("Otters"))
    for party in [ravens, wolves] {
      id = ravens.propose(:pact, wolves).text_at("id")
      expect party.renounce(id).text_at("code") == "not_active"
      expect ravens.sign(id).status() == 403 and otters.sign(id).status() == 404
      expect wolves.sign(id).text_at("status") == "active"
      expect wolves.sign(id).text_at("code") == "already_signed"
      expect party.client.delete("/treaties/{id}").text_at("code") == "already_signed"

      expect otters.renounce(id).status() == 404
      expect party.renounce(id).text_at("status") == "renounced"
      expect wolves.sign(id).text_at("code") == "already_signed"
    }
  })
}

test "a proposal that's signed and withdrawn at once is one or the other" {
  with_server(() => {
    (ravens, wolves) = (found("Ravens"), found("Wolves"))
    id = ravens.propose(:pact, wolves).text_at("id")
    statuses = simulate(only: [], () => tasks.map_index(2, i => {
      if i == 0 {
        wolves.sign(id).status()
      } else {
        ravens.client.delete("/treaties/{id}").status()
      }
    }))

    is_kept = ravens.client.get("/treaties/{id}").status() == 200
    expect statuses == if is_kept { [200, 409] } else { [404, 204] }
  })
}

const nearly_full_quota: Sql = """
  insert into guild (name, name_key, members) select n, n, 1 from generate_series(1, 200) n;
  insert into treaty (id, kind, proposer_id, recipient_id, is_secret)
  select n, 'pact', 1, n, true from generate_series(2, 200) n
  """

test "a full quota stops its own guild, and tells others nothing" {
  with_rows([nearly_full_quota], () => {
    (busy, wolves) = (new_leader(1), found("Wolves"))
    offer = wolves.propose(:neutrality, busy).text_at("id")
    last = busy.propose(:pact, wolves).text_at("id")
    expect busy.propose(:oath, wolves).text_at("code") == "too_many_treaties"
    expect busy.sign(offer).text_at("code") == "too_many_treaties"

    expect wolves.sign(last).status() == 200
    expect busy.renounce(last).status() == 200 and busy.sign(offer).status() == 200
    expect wolves.propose(:pact, busy).status() == 201
  })
}

// ## Oaths

test "an oath is only sworn to a larger guild" {
  with_server(() => {
    (ravens, wolves, otters) = (found("Ravens", 10), found("Wolves", 11), found("Otters", 10))
    expect wolves.propose(:oath, ravens).text_at("code") == "liege_not_larger"
    expect ravens.propose(:oath, otters).text_at("code") == "liege_not_larger"
    expect ravens.propose(:oath, wolves).status() == 201
  })
}

test "a liege still has to be larger when it signs" {
  with_server(() => {
    (ravens, wolves) = (found("Ravens", 10), found("Wolves", 11))
    id = ravens.propose(:oath, wolves).text_at("id")
    expect game().patch("/guilds/{ravens.id}", `{"members":11}`).status() == 200
    expect wolves.sign(id).text_at("code") == "liege_not_larger"
  })
}

test "an oath outlasts a change in size, and its liege can't swear one back" {
  with_realm(realm => {
    _ = realm.wolves.agree(:oath, realm.bears)
    expect game().patch("/guilds/{realm.bears.id}", `{"members":5}`).status() == 200
    expect status_and_code(realm.bears.propose(:oath, realm.wolves)) == "409 treaty_exists"
    expect story_of(realm.ravens.declare(realm.bears))
      == "1: Wolves joined the defenders, honoring their oath of loyalty to Bears."
  })
}

// ## When a treaty binds

test "a treaty binds from when it's signed until it's renounced, and its age runs from its signing" {
  with_server(() => {
    (ravens, wolves, otters) = (found("Ravens"), found("Wolves"), found("Otters"))
    proposed_first = ravens.propose(:pact, otters).text_at("id")
    expect sides_in(ravens.preview(wolves)) == "[1] vs [2]"

    signed_first = wolves.agree(:pact, otters)
    expect otters.sign(proposed_first).status() == 200
    expect sides_in(ravens.preview(wolves)) == "[1] vs [2,3]"

    expect otters.renounce(signed_first).status() == 200
    expect sides_in(ravens.preview(wolves)) == "[1,3] vs [2]"
  })
}

test "a pact that's renounced and signed again is as young as its new signing" {
  with_realm(realm => {
    first = realm.otters.agree(:pact, realm.wolves)
    _ = realm.otters.agree(:pact, realm.ravens)
    expect realm.otters.renounce(first).status() == 200
    _ = realm.otters.agree(:pact, realm.wolves)
    expect story_of(realm.start_feud()) == """
      1: Otters joined the attackers, honoring their defense pact with Ravens.
      1: Otters broke their defense pact with Wolves, to keep their older defense pact with Ravens.
      """
    expect realm.otters.record() == (1, 1, 1, 1)
  })
}

test "a feud leaves proposals as they are, and signing one afterward doesn't change the feud" {
  with_realm(realm => {
    neutrality = realm.ravens.propose(:neutrality, realm.wolves).text_at("id")
    pact = realm.wolves.propose(:pact, realm.otters).text_at("id")
    feud = realm.start_feud()
    told = chronicle_of(feud)
    expect told.int_at("items.size") == 2 and told.int_at("items.1.round") == 0
    for id in [neutrality, pact] {
      expect realm.wolves.client.get("/treaties/{id}").text_at("status") == "proposed"
    }

    expect realm.otters.sign(pact).status() == 200
    expect anonymous().get("/feuds/1").body == feud.body and chronicle_of(feud).body == told.body
    expect realm.otters.record() == (1, 0, 0, 0)
  })
}

// ## What's shown

test "anyone sees a public treaty, and only its parties a secret one" {
  with_server(() => {
    (ravens, wolves, otters) = (found("Ravens"), found("Wolves"), found("Otters"))
    public = ravens.agree(:pact, otters)
    secret = ravens.agree(:pact, wolves, is_secret: true)
    expect wolves.client.get("/treaties?status=active").int_at("items.size") == 2
    expect wolves.client.get("/treaties?guild_id={otters.id}").int_at("items.size") == 1

    expect wolves.renounce(secret).status() == 200
    for outsider in [otters.client, game(), anonymous()] {
      listed = outsider.get("/treaties")
      expect listed.contains(public) and not listed.contains(secret)
      expect outsider.get("/treaties/{secret}").status() == 404
    }
  })
}

test "a leader's pages have each treaty once and in order, though a public one is also their own" {
  with_server(() => {
    (ravens, wolves, otters) = (found("Ravens"), found("Wolves"), found("Otters"))
    ids = [
      ravens.agree(:pact, wolves),
      otters.agree(:pact, ravens, is_secret: true),
      wolves.renounce(wolves.agree(:pact, otters)).text_at("id"),
      wolves.agree(:neutrality, ravens),
      ravens.propose(:neutrality, otters).text_at("id"),
    ]

    var after = ""
    for at, id in ids {
      page = ravens.client.get("/treaties?limit=1&after={after}")
      expect page.text_at("items.0.id") == id
      expect page.contains(`"next"`) == (at < ids.size - 1)
      if at < ids.size - 1 { after = page.text_at("next") }
    }
  })
}

test "a renounced treaty shows who renounced it, and no other treaty has that field" {
  with_realm(realm => {
    pact = realm.ravens.agree(:pact, realm.wolves)
    expect renouncer_in(realm.wolves.renounce(pact)) == "2"
    expect renouncer_in(anonymous().get("/treaties/{pact}")) == "2"
    expect anonymous().get("/treaties").int_at("items.0.renounced_by") == 2

    proposal = realm.ravens.propose(:pact, realm.wolves)
    id = proposal.text_at("id")
    expect renouncer_in(proposal) == "" and renouncer_in(realm.wolves.sign(id)) == ""
    _ = realm.start_feud()
    expect public_status(id) == "broken" and renouncer_in(anonymous().get("/treaties/{id}")) == ""
  })
}
