// These tests run the real server beside an empty database, on a simulated network and clock.
import net
import tasks
import server/access_test { Customer }
import server/db { Schema }
import server/scenarios { Reply, TestClient, anonymous, becomes_true, kill, set_peer, start, wait }
import server/test_db
import server/two_worlds
import ./pledge { Kind }
import ./turns
import ./scenes/helpers/holds {
  hold_declaration, slow_the_database, while_held, with_gates, with_locks_of, with_two_copies,
}
import ./scenes/helpers/players {
  Party, Realm, copy_a, copy_b, found, game, hasty, issue_token, new_leader, outsiders, rule_on,
  triangle, with_realm,
}
import ./scenes/helpers/replies {
  chronicle_of, feuds_listed, last_entry, public_status, sides_in, status_and_code,
}
import ./scenes/helpers/stage { with_server }
import ./scenes/helpers/writes { LeaderWrite, Writer, game_writes, treaties_and_feuds, writer }

with scenarios

// ## Starting up

fn check_refuses_to_start(settings: Str, why: Str) {
  test_db.run(main, database.Migrations.steps, autostart: false, () => {
    ended = scenarios.run_command(settings)
    expect ended.exit_code == 2 and ended.stderr.contains(why)
  })
}

test "the server doesn't start without the game's token" {
  check_refuses_to_start("", "ADMIN_TOKEN: it isn't set")
}

test "the server doesn't start with a token of 15 bytes" {
  check_refuses_to_start(
    "ADMIN_TOKEN=123456789012345",
    "ADMIN_TOKEN: it's under 16 bytes, so it could be guessed",
  )
}

// ## What an outsider can tell
// Each scene is played with and without the secret, and the outsiders then try every route.

test "an outsider can't tell that two guilds have a secret treaty, of any kind" {
  set_time_limit(5m)
  kind = each(Kind.all)

  // A real declaration is meant to trigger secret treaties, and tell of them.
  two_worlds.run(with_server, except: ["POST /feuds"], worlds => {
    (ravens, wolves, otters) = (found("Ravens"), found("Wolves", 20), found("Otters"))
    _ = worlds.secretly(owner: otters.client, outsiders: outsiders(ravens), () => {
      wolves.sign(otters.propose(kind, wolves, is_secret: true).text_at("id"))
    })

    // Whatever its kind, the secret treaty would keep the Otters from honoring this one.
    _ = ravens.agree(:pact, otters)
    expect ravens.client.delete("/treaties/{ravens.propose(:pact, wolves).text_at("id")}").status()
      == 204
    worlds.also_get(["/preview?defender_id={wolves.id}", "/treaties?limit=1"])
    worlds.also_get(record_paths([wolves, otters]))
  })
}

fn record_paths(parties: [Party]) -> List<Text> {
  parties.map(party => "/guilds/{party.id}/record")
}

type NotInForce = public_proposal | secret_proposal | renounced

test "an outsider can't tell of a proposal or a renounced secret treaty, even by declaring a feud" {
  set_time_limit(5m)
  stage = each(NotInForce.all)
  two_worlds.run(with_server, worlds => {
    (ravens, wolves, otters) = (found("Ravens"), found("Wolves", 20), found("Otters"))
    _ = worlds.secretly(owner: otters.client, outsiders: outsiders(ravens), () => {
      for kind in Kind.all {
        declined = otters.propose(kind, wolves).text_at("id")
        expect wolves.client.delete("/treaties/{declined}").status() == 204
        id = otters.propose(kind, wolves, is_secret: stage != :public_proposal).text_at("id")
        if stage == :renounced {
          expect wolves.sign(id).status() == 200 and otters.renounce(id).status() == 200
        }
      }

      otters.client.get("/treaties")
    })

    _ = ravens.agree(:pact, otters)
    expect sides_in(ravens.declare(wolves)) == "[1,3] vs [2]"
    worlds.also_get([
      "/preview?defender_id={wolves.id}",
      "/treaties?limit=1",
      "/treaties?status=proposed",
      "/treaties?status=renounced&guild_id={otters.id}",
    ])
    worlds.also_get(record_paths([wolves, otters]))
  })
}

test "an outsider can't tell of secret treaties that a feud's chronicle doesn't name" {
  set_time_limit(5m)

  // A feud on another guild could trigger them.
  two_worlds.run(with_server, except: ["POST /feuds"], worlds => {
    (ravens, wolves) = (found("Ravens"), found("Wolves", 20))
    (otters, moles) = (found("Otters"), found("Moles", 15))
    _ = otters.agree(:oath, wolves)
    _ = moles.agree(:pact, wolves)
    _ = worlds.secretly(owner: otters.client, outsiders: outsiders(ravens), () => {
      _ = otters.agree(:pact, wolves, is_secret: true)
      _ = moles.agree(:neutrality, wolves, is_secret: true)
      moles.sign(otters.propose(:oath, moles, is_secret: true).text_at("id"))
    })

    expect sides_in(ravens.declare(wolves)) == "[1] vs [2,3,4]"
    expect ravens.client.delete("/treaties/{ravens.propose(:pact, wolves).text_at("id")}").status()
      == 204
    worlds.also_get(["/preview?defender_id={wolves.id}", "/treaties?limit=1"])
    worlds.also_get(record_paths([wolves, otters]))
  })
}

// ## Races and faults

test "of two feuds declared at once, only one breaks a treaty" {
  with_server(() => {
    world = triangle()
    attackers = [found("Moles"), found("Hares")]

    // In each feud, neutrality with its attacker keeps the Otters from their secret pact.
    for attacker in attackers { _ = world.otters.agree(:neutrality, attacker) }
    declared = simulate(only: [], () => tasks.map_index(2, i => attackers[i].declare(world.wolves)))
    expect declared.count(feud => chronicle_of(feud).contains(world.older)) == 1
  })
}

test "a treaty that's renounced during a declaration is either renounced or broken" {
  with_server(() => {
    world = triangle()
    replies = simulate(only: [], () => tasks.map_index(2, i => {
      if i == 0 { world.ravens.declare(world.wolves) } else { world.otters.renounce(world.newer) }
    }))

    ending = (replies[1].status(), public_status(world.newer))
    was_broken = chronicle_of(replies[0]).contains(world.newer)
    expect ending == if was_broken { (409, "broken") } else { (200, "renounced") }
    expect world.otters.record() == if was_broken { (1, 1, 1, 0) } else { (1, 1, 0, 1) }
    expect world.ravens.record() == (0, 0, 0, 0)
  })
}

test "a record that's read during a declaration has all of that feud or none of it" {
  with_server(() => {
    world = triangle()
    (feud, records) = simulate(
      only: [],
      () => tasks.all(
        () => world.ravens.declare(world.wolves),
        () => List.filled_by(12, _ => world.otters.record()),
      ),
    )

    expect feud.status() == 201
    expect records.all(record => record == (1, 0, 0, 0) or record == (1, 1, 1, 0))
  })
}

test "whatever fails, a feud is saved whole or not at all, and a retry doesn't declare twice" {
  set_time_limit(120s)
  with_server(() => {
    world = triangle()
    ravens = world.ravens.with_key("k")
    _ = simulate(() => ravens.declare(world.wolves))
    expect becomes_true(5m, () => anonymous().get("/feuds").end is :status(200))

    saved = test_db.rows("""
      select (select count(*) from feud) || ' ' || (select count(*) from chronicle_entry) || ' '
        || (select count(*) from treaty where status = 'broken') || ' '
        || (select count(*) from treaty where is_secret)
      """)
    expect saved[0][0] == "1 4 1 0" or saved[0][0] == "0 0 0 1"
    expect chronicle_of(ravens.declare(world.wolves)).int_at("items.size") == 4
    expect anonymous().get("/feuds").int_at("items.size") == 1
  })
}

// ## Retries

test "a surrender that's sent again gets the same reply with its key, and is refused without it" {
  with_realm(realm => {
    _ = realm.start_feud()
    first = realm.wolves.with_key("k").surrender(1)
    again = realm.wolves.with_key("k").surrender(1)
    expect first.status() == 200 and again.status() == 200 and again.body == first.body
    expect status_and_code(realm.wolves.surrender(1)) == "409 feud_ended"
  })
}

test "a declaration's key passes to the guild's next leader, and is no good for another feud" {
  with_realm(realm => {
    ousted = realm.ravens.with_key("k")
    feud = ousted.declare(realm.wolves)
    heir = new_leader(ousted.id).with_key("k")
    expect ousted.declare(realm.wolves).status() == 401

    again = heir.declare(realm.wolves)
    expect feud.status() == 201 and again.status() == 201 and again.body == feud.body
    expect feuds_listed("guild_id={heir.id}") == [1]
    expect status_and_code(heir.declare(realm.otters)) == "409 key_reused"
  })
}

// ## A busy realm

test "a slow declaration is saved, though guilds keep renouncing pacts that it would break" {
  set_time_limit(120s)
  with_server(() => {
    (ravens, wolves) = (found("Ravens"), found("Wolves"))
    allies = List.filled_by(12, at => found("Ally {at}"))
    pacts = allies.map(ally => [wolves, ravens].map(partner => ally.agree(:pact, partner))[1])

    slow_the_database()
    (feud, _) = tasks.all(
      () => ravens.patient().declare(wolves),
      () => tasks.map_index(allies.size, at => {
        wait(10s * at)
        allies[at].patient().renounce(pacts[at]).status()
      }),
    )

    expect feud.status() == 201
  })
}

fn time_to_declare(by: Party, against: Party) -> Duration {
  began = Clock.monotonic()
  expect by.patient().declare(against).status() == 201
  Clock.monotonic() - began
}

test "no kind of write by the guilds in a feud sets its declaration back, or fails because of it" {
  set_time_limit(120s)
  write = each(LeaderWrite.all)
  with_server(() => {
    (ravens, wolves) = (found("Ravens"), found("Wolves"))
    (otters, moles) = (found("Otters"), found("Moles"))
    allies = List.filled_by(4, at => writer("Ally {at}"))
    for ally in allies {
      for partner in [wolves, ravens] { _ = ally.party.agree(:pact, partner) }
    }

    // A connection that the set-up has declared a feud on would be quicker the second time.
    kill()
    start([])
    slow_the_database()
    alone = time_to_declare(otters, moles)
    (among_others, statuses) = tasks.all(
      () => time_to_declare(ravens, wolves),
      () => tasks.map_index(allies.size, at => {
        wait(5s * (at + 1))
        allies[at].send(write).status()
      }),
    )

    expect among_others < alone * 3 / 2
    expect statuses.all(status => 200 <= status < 300)
  })
}

// A chronicle has to be read at once, even while these requests are held up. Returns their
// statuses.
fn read_during(count: Int, request: concurrent fn(Int) -> Reply) -> List<Int> {
  expect found("Hares").declare(found("Stoats")).status() == 201
  (statuses, _) = tasks.all(
    () => {
      wait(1s)
      tasks.map_index(count, i => request(i).status())
    },
    () => with_locks_of("lock table treaty in access exclusive mode", () => {
      wait(5s)
      expect hasty(anonymous()).get("/feuds/1/chronicle").end is :status(200)
    }),
  )

  statuses
}

test "one leader's burst of declarations doesn't keep players from reading a chronicle" {
  set_time_limit(120s)
  with_server(() => {
    (ravens, wolves) = (found("Ravens"), found("Wolves"))
    statuses = read_during(30, _ => ravens.patient().declare(wolves))
    expect statuses.sorted() == [201] + List.filled(29, 409)
  })
}

test "no kind of write keeps players from reading, even if more guilds send it than there are connections" {
  set_time_limit(120s)
  write = each(LeaderWrite.all)
  with_server(() => {
    writers = List.filled_by(18, at => writer("Guild {at}"))
    expect read_during(writers.size, at => writers[at].send(write))
      .all(status => 200 <= status < 300)
  })
}

test "previews don't keep players from reading, even if several leaders send all that they may" {
  set_time_limit(120s)
  with_server(() => {
    parties = List.filled_by(4, at => found("Guild {at}"))
    statuses = read_during(40, i => parties[i % 4].patient().preview(parties[(i + 1) % 4]))
    expect statuses.all(status => status == 200)
  })
}

test "a write that can't end a treaty doesn't wait for declarations or renunciations" {
  set_time_limit(120s)
  with_server(() => {
    (ravens, wolves) = (found("Ravens"), found("Wolves"))
    writers = List.filled_by(12, at => writer("Guild {at}"))
    set_peer("sql", :slow(200ms))
    _ = tasks.all(
      () => tasks.map_index(
        writers.size,
        at => writers[at].send(if at < 6 { :declare } else { :renounce }).status(),
      ),
      () => {
        wait(3s)
        expect ravens.hasty(limit: 5s).propose(:pact, wolves).end is :status(201)
      },
    )
  })
}

test "a feud can be ended while another guild's declaration is held up" {
  with_realm(realm => {
    _ = realm.start_feud()
    expect realm.bears.declare(realm.wolves).status() == 201
    _ = tasks.all(
      () => {
        wait(1s)
        expect realm.otters.patient().declare(realm.moles).status() == 201
      },
      () => with_locks_of("lock table treaty in access exclusive mode", () => {
        wait(5s)
        expect realm.wolves.hasty().try_to_end(1).all(reply => reply.end is :status(200))
        expect rule_on(2, by: hasty(game())).end is :status(200)
      }),
    )
  })
}

test "none of the game's writes waits for a feud that only names the guild" {
  with_server(() => {
    for name in ["Ravens", "Wolves"] { _ = found(name) }
    with_locks_of("insert into feud (attacker_id, defender_id) values (1, 2)", () => {
      expect hasty(game()).post("/guilds", `{"name":"Otters","members":1}`).end is :status(201)
      expect hasty(game()).patch("/guilds/2", `{"members":2}`).end is :status(200)
      expect issue_token(2, by: hasty(game())).end is :status(201)
    })
  })
}

// ## During another guild's declaration

fn Party.oust_without_delay(self, port: net.Port = copy_a) {
  expect issue_token(@id, by: hasty(game(), port)).end is :status(201)
  expect hasty(@client, port).get("/my-guild").end is :status(401)
}

test "an ousted leader's declaration or renunciation that's waiting on another copy gets 401" {
  is_declaration = each(true, false)
  with_two_copies(realm => {
    ravens = realm.ravens.through(copy_b)
    pact = ravens.agree(:pact, realm.bears)
    statuses = hold_declaration(
      realm.otters,
      realm.moles,
      1,
      _ => if is_declaration { ravens.declare(realm.wolves) } else { ravens.renounce(pact) },
      () => ravens.oust_without_delay(copy_b),
    )

    expect statuses == [401]
    expect feuds_listed("guild_id={ravens.id}") == [] and public_status(pact) == "active"
  })
}

test "whatever a leader has sent to whichever copy, their token is replaced at once" {
  set_time_limit(120s)
  (write, sent_to, ousted_on) = (each(LeaderWrite.all), each(copy_a, copy_b), each(copy_a, copy_b))
  with_two_copies(realm => {
    hares = writer("Hares").through(sent_to)
    var when_ousted = List<scenarios.StoredRow>()
    statuses = hold_declaration(
      realm.otters,
      realm.moles,
      1,
      _ => hares.send(write),
      () => {
        hares.party.oust_without_delay(ousted_on)
        when_ousted = treaties_and_feuds()
      },
    )

    // All that's been saved since is the Otters' feud.
    expect treaties_and_feuds().count(row => not when_ousted.has(row)) == 1
    expect if write is :declare | :renounce { statuses == [401] } else { 200 <= statuses[0] < 300 }
  })
}

test "a guild surrenders at once, though its renunciation is waiting for a declaration" {
  with_two_copies(realm => {
    expect realm.bears.declare(realm.wolves).status() == 201
    pact = realm.wolves.agree(:pact, realm.otters)
    statuses = hold_declaration(
      realm.ravens,
      realm.moles,
      1,
      _ => realm.wolves.through(copy_b).renounce(pact),
      () => {
        expect realm.wolves.hasty(copy_b).surrender(1).end is :status(200)
        expect public_status(pact) == "active"
      },
    )

    expect statuses == [200]
  })
}

test "feuds end at once, though guilds are proposing again the treaties that a declaration breaks" {
  with_gates(realm => {
    expect realm.bears.declare(realm.wolves).status() == 201
    expect realm.ravens.declare(realm.moles).status() == 201
    (attacker, defender) = (realm.otters, found("Hares"))
    allies = List.filled_by(10, at => found("Ally {at}"))
    for ally in allies {
      for partner in [defender, attacker] { _ = ally.agree(:pact, partner) }
    }

    _ = hold_declaration(
      attacker,
      defender,
      10,
      at => allies[at].propose(:pact, attacker),
      () => {
        expect realm.wolves.hasty().surrender(1).end is :status(200)
        expect realm.ravens.hasty().offer_peace(2).end is :status(200)
      },
    )

    for ally in allies { expect ally.record() == (1, 1, 1, 0) }
  })
}

// What the declaration is doing to the treaty that a write is about.
type Fate = untouched | broken | revealed

// The Otters' feud on the Moles calls this guild to both sides. Its writes are about a treaty that
// has this fate.
fn Realm.drawn_in(self, name: Str, fate: Fate) -> Writer {
  guild = writer(name)
  revealed = guild.party.agree(:oath, @moles, is_secret: true)
  broken = guild.party.agree(:oath, @otters)
  match fate {
    :untouched => guild
    :broken => Writer { ..guild, partner: @otters, offer: broken, pact: broken }
    :revealed => Writer { ..guild, partner: @moles, offer: revealed, pact: revealed }
  }
}

// The guild reads and ends two feuds, and the game rules on one and replaces the guild's token.
// None of that may wait.
fn Party.carry_on(self, feuds: [Int], port: net.Port) {
  leader = @hasty(port)
  for path in ["/my-guild", "/treaties", "/feuds/{feuds[0]}", "/feuds/{feuds[0]}/chronicle"] {
    expect leader.client.get(path).end is :status(200)
  }

  expect leader.try_to_end(feuds[0]).all(reply => reply.end is :status(200))
  expect rule_on(feuds[1], by: hasty(game(), port)).end is :status(200)
  @oust_without_delay(port)
}

test "whatever the guilds in a declaration have sent, they can still read and end their feuds" {
  set_time_limit(120s)
  (write, fate, port) = (each(LeaderWrite.all), each(Fate.all), each(copy_a, copy_b))
  if fate != :untouched and write is not (:propose | :drop | :sign | :renounce) { return }
  with_two_copies(realm => {
    // There are more of them than any line has places.
    most = turns.Line.all.map(line => line.at_once).max() else panic("there are lines")
    guilds = List.filled_by(most + 1, at => realm.drawn_in("Guild {at}", fate).through(port))
    statuses = hold_declaration(
      realm.otters,
      realm.moles,
      guilds.size,
      at => guilds[at].send(write),
      () => guilds[0].party.carry_on([guilds[0].feuds[0], guilds[1].feuds[0]], port),
    )

    is_refused = fate == :broken or (fate == :revealed and write != :renounce)
    refused = if write == :sign { 403 } else { 409 }  // The guilds proposed these treaties.
    for status in statuses[1..] {
      expect if is_refused { status == refused } else { 200 <= status < 300 }
    }
  })
}

test "a feud ends at once, though a declaration is saying that a guild kept its side in it" {
  with_gates(realm => {
    _ = realm.start_feud()
    for party in [realm.wolves, realm.ravens] { _ = party.agree(:pact, realm.otters) }
    _ = hold_declaration(
      realm.moles,
      realm.otters,
      1,
      _ => anonymous().get("/feuds/1"),
      () => {
        expect realm.ravens.hasty().try_to_end(1).all(reply => reply.end is :status(200))
      },
    )

    expect last_entry(anonymous().get("/feuds/2/chronicle"), "items", "kept_feud_id") == "1"
  })
}

test "a feud ends at once, though a declaration is waiting for a signing to commit" {
  with_gates(realm => {
    _ = realm.start_feud()
    proposal = realm.otters.propose(:pact, realm.bears).text_at("id")
    (_, _, feud) = tasks.all(
      () => while_held(:signing, () => {
        wait(5s)
        expect realm.ravens.hasty().try_to_end(1).all(reply => reply.end is :status(200))
      }),
      () => {
        wait(1s)
        realm.bears.sign(proposal)
      },
      () => {
        wait(2s)
        realm.moles.declare(realm.otters)
      },
    )

    expect sides_in(feud) == "[4] vs [3,5]"
  })
}

test "twenty updates to a guild that's declaring shut nobody else out" {
  with_gates(realm => {
    expect realm.bears.declare(realm.wolves).status() == 201
    statuses = hold_declaration(
      realm.ravens,
      realm.moles,
      20,
      _ => game().patch("/guilds/{realm.ravens.id}", `{"members":21}`),
      () => {
        for path in ["/feuds/1", "/feuds/1/chronicle"] {
          expect hasty(anonymous()).get(path).end is :status(200)
        }

        expect realm.wolves.hasty().surrender(1).end is :status(200)
        realm.otters.oust_without_delay()
      },
    )

    expect statuses.all(status => status == 200)
  })
}

// Sends one of `game_writes` that's about a guild. `id` is spelled as it is in the path.
fn write_to_guild(client: TestClient, route: Str, id: Str) -> Reply {
  (method, path) = route.cut(' ')
  client.call(method, (path else panic("it has a path")).replace(":id", id), `{"members":21}`)
}

test "however much is sent to a guild that's declaring, everyone else carries on" {
  set_time_limit(120s)
  route = each(game_writes.filter(route => route.contains("/guilds/:id")))
  port = each(copy_a, copy_b)
  with_two_copies(realm => {
    (hares, stoats) = (writer("Hares").through(port), writer("Stoats"))
    own = LeaderWrite.all
    statuses = hold_declaration(
      hares.party.through(copy_a),
      realm.moles,
      own.size + 60,
      at => {
        if at < own.size { return hares.send(own[at]) }
        write_to_guild(game().with_port(port), route, hares.party.id.zero_pad(at % 20))
      },
      () => {
        staff = hasty(game(), port)
        expect write_to_guild(staff, "PATCH /guilds/:id", "{realm.moles.id}").end is :status(200)
        expect stoats.party.hasty(port).propose(:pact, hares.party).end is :status(201)
        stoats.party.carry_on([stoats.feuds[0], hares.feuds[1]], port)
      },
    )

    expect statuses[own.size..].all(status => 200 <= status < 300)
  })
}

// ## Access

fn set_up_guilds(name: Str) -> Customer {
  (first, second) = (found("{name} first"), found("{name} second", 20))
  _ = first.agree(:pact, second, is_secret: true)
  _ = first.renounce(first.agree(:neutrality, second, is_secret: true))
  _ = second.propose(:neutrality, first, is_secret: true)
  _ = first.client.delete("/treaties/{first.propose(:oath, second).text_at("id")}")
  _ = first.propose(:oath, second)
  _ = first.client.get("/treaties?after={first.client.get("/treaties?limit=1").text_at("next")}")
  Customer { people: [first.client, second.client], staff: [game()], staff_only: game_writes }
}

// This finds each route by itself, and fails if a leader can see or change others' treaties.
test "each route keeps a guild's treaties from other guilds" {
  set_time_limit(5m)
  access_test.run(with_server, set_up_guilds, [
    :shared("GET /guilds"),
    :shared("GET /guilds/:id"),
    :shared("GET /guilds/:id/record"),
    :shared("/feuds/*"),
    :shared_input("GET /preview", "defender_id"),
    :shared_input("POST /treaties", "recipient_id"),
  ])
}
