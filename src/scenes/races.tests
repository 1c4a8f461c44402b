// Declarations that race with other requests or meet a fault, and writes that are sent again.
import tasks
import server/scenarios { anonymous, becomes_true }
import server/test_db
import ./helpers/players { found, new_leader, triangle, with_realm }
import ./helpers/replies { chronicle_of, feuds_listed, public_status, status_and_code }
import ./helpers/stage { with_server }

with scenarios

test "of two feuds declared at once, only one breaks a treaty" {
  with_server(() => {
    world = triangle()
    attackers = [found("Moles"), found("Hares")]

    // In each feud, neutrality with its attacker keeps the Otters from their secret pact.
    for attacker in attackers { _ = world.otters.agree(:neutrality, attacker) }
    declared = simulate(only: [], () => tasks.map_index(2, i => attackers[i].declare(world.wolves)))
    expect declared.count(feud => chronicle_of(feud).contains(world.older)) == 1
  })
}

test "a treaty that's renounced during a declaration is either renounced or broken" {
  with_server(() => {
    world = triangle()
    replies = simulate(only: [], () => tasks.map_index(2, i => {
      if i == 0 { world.ravens.declare(world.wolves) } else { world.otters.renounce(world.newer) }
    }))

    ending = (replies[1].status(), public_status(world.newer))
    was_broken = chronicle_of(replies[0]).contains(world.newer)
    expect ending == if was_broken { (409, "broken") } else { (200, "renounced") }
    expect world.otters.record() == if was_broken { (1, 1, 1, 0) } else { (1, 1, 0, 1) }
    expect world.ravens.record() == (0, 0, 0, 0)
  })
}

test "a record that's read during a declaration has all of that feud or none of it" {
  with_server(() => {
    world = triangle()
    (feud, records) = simulate(
      only: [],
      () => tasks.all(
        () => world.ravens.declare(world.wolves),
        () => List.filled_by(12, _ => world.otters.record()),
      ),
    )

    expect feud.status() == 201
    expect records.all(record => record == (1, 0, 0, 0) or record == (1, 1, 1, 0))
  })
}

test "whatever fails, a feud is saved whole or not at all, and a retry doesn't declare twice" {
  set_time_limit(120s)
  with_server(() => {
    world = triangle()
    ravens = world.ravens.with_key("k")
    _ = simulate(() => ravens.declare(world.wolves))
    expect becomes_true(5m, () => anonymous().get("/feuds").end is :status(200))

    saved = test_db.rows("""
      select (select count(*) from feud) || ' ' || (select count(*) from chronicle_entry) || ' '
        || (select count(*) from treaty where status = 'broken') || ' '
        || (select count(*) from treaty where is_secret)
      """)
    expect saved[0][0] == "1 4 1 0" or saved[0][0] == "0 0 0 1"
    expect chronicle_of(ravens.declare(world.wolves)).int_at("items.size") == 4
    expect anonymous().get("/feuds").int_at("items.size") == 1
  })
}

// ## Retries

test "a surrender that's sent again gets the same reply with its key, and is refused without it" {
  with_realm(realm => {
    _ = realm.start_feud()
    first = realm.wolves.with_key("k").surrender(1)
    again = realm.wolves.with_key("k").surrender(1)
    expect first.status() == 200 and again.status() == 200 and again.body == first.body
    expect status_and_code(realm.wolves.surrender(1)) == "409 feud_ended"
  })
}

test "a declaration's key passes to the guild's next leader, and is no good for another feud" {
  with_realm(realm => {
    ousted = realm.ravens.with_key("k")
    feud = ousted.declare(realm.wolves)
    heir = new_leader(ousted.id).with_key("k")
    expect ousted.declare(realm.wolves).status() == 401

    again = heir.declare(realm.wolves)
    expect feud.status() == 201 and again.status() == 201 and again.body == feud.body
    expect feuds_listed("guild_id={heir.id}") == [1]
    expect status_and_code(heir.declare(realm.otters)) == "409 key_reused"
  })
}
