// Declaring a feud, finding it afterward, and who may declare one.
import tasks
import server/scenarios { anonymous, kill, start, wait }
import ./helpers/players { Party, found, game, rule_on, with_realm }
import ./helpers/replies {
  chronicle_of, feuds_listed, public_status, sides_in, state_of, status_and_code, story_of,
}
import ./helpers/stage { with_server }

with scenarios

test "a declaration triggers secret treaties, and reveals only those that its chronicle names" {
  with_server(() => {
    (ravens, wolves) = (found("Ravens"), found("Wolves", 20))
    (otters, moles) = (found("Otters"), found("Moles"))
    broken = otters.agree(:pact, ravens)
    honored = otters.agree(:oath, wolves, is_secret: true)
    not_needed = otters.agree(:pact, wolves, is_secret: true)
    refused = moles.agree(:pact, otters, is_secret: true)
    kept = moles.agree(:neutrality, ravens, is_secret: true)
    expect sides_in(ravens.preview(wolves)) == "[1,3] vs [2]"

    feud = ravens.declare(wolves)
    expect feud.status() == 201 and sides_in(feud) == "[1] vs [2,3]"
    told = chronicle_of(feud)
    expect told.int_at("items.size") == 5
    expect told.text_at("items.2.treaty_id") == honored
    expect told.text_at("items.4.kept_treaty_id") == kept

    statuses = [broken, honored, not_needed, refused, kept].map(id => public_status(id))
    expect statuses == ["broken", "active", "hidden", "broken", "active"]
    expect rule_on(1).status() == 200
    expect sides_in(ravens.preview(wolves)) == "[1] vs [2,3]"
  })
}

test "with no secrets, the chronicle is just what the preview said" {
  with_server(() => {
    (ravens, wolves, otters) = (found("Ravens"), found("Wolves"), found("Otters"))
    for partner in [wolves, ravens] { _ = otters.agree(:pact, partner) }
    foreseen = ravens.preview(wolves)
    expect chronicle_of(ravens.declare(wolves)).json_at("items") == foreseen.json_at("chronicle")

    next = anonymous().get("/feuds/1/chronicle?limit=3").text_at("next")
    rest = anonymous().get("/feuds/1/chronicle?after={next}")
    expect rest.json_at("items.0") == foreseen.json_at("chronicle.3")
    expect anonymous().get("/feuds/2/chronicle").status() == 404
  })
}

test "players can find the feuds that their guild fought in, and see the sides" {
  with_server(() => {
    (ravens, wolves, otters) = (found("Ravens"), found("Wolves"), found("Otters"))
    _ = rule_on(ravens.declare(wolves).int_at("id"))
    for partner in [wolves, ravens] { _ = otters.agree(:pact, partner) }
    second = ravens.declare(wolves)

    expect anonymous().get("/feuds/2").body == second.body
    expect anonymous().get("/feuds/3").status() == 404
    all = anonymous().get("/feuds")
    expect all.int_at("items.size") == 2 and all.int_at("items.0.id") == 2
    theirs = anonymous().get("/feuds?guild_id={otters.id}")
    expect theirs.int_at("items.size") == 1 and theirs.int_at("items.0.id") == 2
  })
}

test "a new feud is open, and is listed as such" {
  with_realm(realm => {
    _ = realm.wolves.agree(:pact, realm.otters)
    expect state_of(realm.start_feud()) == "open null null null"
    expect feuds_listed("status=open") == [1] and feuds_listed("guild_id=3&status=open") == [1]
    expect feuds_listed("status=ended") == [] and feuds_listed("guild_id=4&status=open") == []
    expect anonymous().get("/feuds").json_at("items.0.ending") == "null"
    expect anonymous().get("/feuds?status=over").status() == 400
  })
}

// ## Who may declare

test "a guild declares feuds only on other guilds, and only so many in a day" {
  with_server(() => {
    (ravens, wolves) = (found("Ravens"), found("Wolves"))
    expect ravens.declare(ravens).text_at("code") == "same_guild"
    expect ravens.declare(Party { ..wolves, id: 9 }).status() == 404
    expect game().post("/feuds", `{"defender_id":1}`).status() == 403

    for _ in 0..50 {
      expect rule_on(ravens.declare(wolves).int_at("id")).status() == 200
    }

    expect ravens.declare(wolves).text_at("code") == "too_many_feuds"
    expect wolves.declare(ravens).status() == 201
    expect ravens.declare(wolves).text_at("code") == "too_many_feuds"
    expect rule_on(51).status() == 200
    kill()
    wait(24h)
    start([])
    expect ravens.declare(wolves).status() == 201
  })
}

test "a guild can't declare on an enemy or a comrade, with a feud of its own open, or after surrendering" {
  with_realm(realm => {
    (ravens, wolves, otters, moles) = (realm.ravens, realm.wolves, realm.otters, realm.moles)
    _ = wolves.agree(:pact, otters)
    _ = realm.start_feud()
    for (by, against) in [(wolves, ravens), (ravens, otters), (otters, wolves)] {
      expect status_and_code(by.declare(against)) == "409 already_in_feud"
      expect status_and_code(by.preview(against)) == "409 already_in_feud"
    }

    expect status_and_code(ravens.declare(moles)) == "409 feud_still_open"
    expect ravens.preview(moles).status() == 200
    expect ravens.surrender(1).text_at("winner") == "defenders"
    expect status_and_code(ravens.declare(moles)) == "409 recently_surrendered"
    expect ravens.preview(moles).status() == 200
    expect otters.declare(wolves).int_at("id") == 2

    scenarios.move_clock(24h - 1m)
    expect status_and_code(ravens.declare(moles)) == "409 recently_surrendered"
    scenarios.move_clock(1m)
    expect ravens.declare(moles).status() == 201
  })
}

test "a defender's surrender counts too, and a defeat by a ruling doesn't" {
  with_realm(realm => {
    _ = realm.start_feud()
    expect realm.wolves.declare(realm.otters).status() == 201
    expect realm.wolves.surrender(1).status() == 200
    expect status_and_code(realm.wolves.declare(realm.moles)) == "409 feud_still_open"
    expect rule_on(2, `"attackers"`).status() == 200
    expect status_and_code(realm.wolves.declare(realm.moles)) == "409 recently_surrendered"
    expect realm.otters.declare(realm.wolves).status() == 201
    expect realm.ravens.declare(realm.wolves).status() == 201
  })
}

test "a guild that stayed out of a feud is nobody's enemy, and enemies can still make treaties" {
  with_realm(realm => {
    _ = realm.otters.agree(:pact, realm.wolves)
    _ = realm.otters.agree(:neutrality, realm.ravens)
    expect story_of(realm.start_feud()).contains("Otters stayed out")
    expect realm.ravens.renounce(realm.ravens.agree(:pact, realm.wolves)).status() == 200
    expect realm.otters.declare(realm.wolves).status() == 201
  })
}

test "of two guilds that declare on each other at once, and then surrender at once, one does each" {
  with_realm(realm => {
    rivals = [realm.ravens, realm.wolves]
    (declarations, surrenders) = simulate(
      only: [],
      () => (
        tasks.map_index(2, i => rivals[i].declare(rivals[1 - i])),
        tasks.map_index(2, i => rivals[i].surrender(1)),
      ),
    )

    first = declarations.find_where(reply => reply.status() == 201) else panic("both were refused")
    expect status_and_code(declarations[1 - first]) == "409 already_in_feud"
    loser = surrenders.find_where(reply => reply.status() == 200) else panic("both were refused")
    expect status_and_code(surrenders[1 - loser]) == "409 feud_ended"
    expect surrenders[loser].text_at("winner")
      == if loser == first { "defenders" } else { "attackers" }
    expect status_and_code(rivals[loser].declare(realm.moles)) == "409 recently_surrendered"
    expect rivals[1 - loser].declare(realm.moles).status() == 201
  })
}
