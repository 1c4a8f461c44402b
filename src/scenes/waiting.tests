// Which requests wait for a declaration or a burst of others, and which mustn't.
import net
import tasks
import server/scenarios { Reply, TestClient, anonymous, kill, set_peer, start, wait }
import /src/waiting
import ./helpers/holds {
  hold_declaration, slow_the_database, while_held, with_gates, with_locks_of, with_two_copies,
}
import ./helpers/players {
  Party, Realm, copy_a, copy_b, found, game, hasty, issue_token, rule_on, with_realm,
}
import ./helpers/replies { feuds_listed, last_entry, public_status, sides_in }
import ./helpers/stage { with_server }
import ./helpers/writes { LeaderWrite, Writer, game_writes, treaties_and_feuds, writer }

with scenarios

// ## A busy realm

test "a slow declaration is saved, though guilds keep renouncing pacts that it would break" {
  set_time_limit(120s)
  with_server(() => {
    (ravens, wolves) = (found("Ravens"), found("Wolves"))
    allies = List.filled_by(12, at => found("Ally {at}"))
    pacts = allies.map(ally => [wolves, ravens].map(partner => ally.agree(:pact, partner))[1])

    slow_the_database()
    (feud, _) = tasks.all(
      () => ravens.patient().declare(wolves),
      () => tasks.map_index(allies.size, at => {
        wait(10s * at)
        allies[at].patient().renounce(pacts[at]).status()
      }),
    )

    expect feud.status() == 201
  })
}

fn time_to_declare(by: Party, against: Party) -> Duration {
  began = Clock.monotonic()
  expect by.patient().declare(against).status() == 201
  Clock.monotonic() - began
}

test "no kind of write by the guilds in a feud sets its declaration back, or fails because of it" {
  set_time_limit(120s)
  write = each(LeaderWrite.all)
  with_server(() => {
    (ravens, wolves) = (found("Ravens"), found("Wolves"))
    (otters, moles) = (found("Otters"), found("Moles"))
    allies = List.filled_by(4, at => writer("Ally {at}"))
    for ally in allies {
      for partner in [wolves, ravens] { _ = ally.party.agree(:pact, partner) }
    }

    // A connection that the set-up has declared a feud on would be quicker the second time.
    kill()
    start([])
    slow_the_database()
    alone = time_to_declare(otters, moles)
    (among_others, statuses) = tasks.all(
      () => time_to_declare(ravens, wolves),
      () => tasks.map_index(allies.size, at => {
        wait(5s * (at + 1))
        allies[at].send(write).status()
      }),
    )

    expect among_others < alone * 3 / 2
    expect statuses.all(status => 200 <= status < 300)
  })
}

// A chronicle has to be read at once, even while these requests are held up. Returns their
// statuses.
fn read_during(count: Int, request: concurrent fn(Int) -> Reply) -> List<Int> {
  expect found("Hares").declare(found("Stoats")).status() == 201
  (statuses, _) = tasks.all(
    () => {
      wait(1s)
      tasks.map_index(count, i => request(i).status())
    },
    () => with_locks_of("lock table treaty in access exclusive mode", () => {
      wait(5s)
      expect hasty(anonymous()).get("/feuds/1/chronicle").end is :status(200)
    }),
  )

  statuses
}

test "one leader's burst of declarations doesn't keep players from reading a chronicle" {
  set_time_limit(120s)
  with_server(() => {
    (ravens, wolves) = (found("Ravens"), found("Wolves"))
    statuses = read_during(30, _ => ravens.patient().declare(wolves))
    expect statuses.sorted() == [201] + List.filled(29, 409)
  })
}

test "no kind of write keeps players from reading, even if more guilds send it than there are connections" {
  set_time_limit(120s)
  write = each(LeaderWrite.all)
  with_server(() => {
    writers = List.filled_by(18, at => writer("Guild {at}"))
    expect read_during(writers.size, at => writers[at].send(write))
      .all(status => 200 <= status < 300)
  })
}

test "previews don't keep players from reading, even if several leaders send all that they may" {
  set_time_limit(120s)
  with_server(() => {
    parties = List.filled_by(4, at => found("Guild {at}"))
    statuses = read_during(40, i => parties[i % 4].patient().preview(parties[(i + 1) % 4]))
    expect statuses.all(status => status == 200)
  })
}

test "a write that can't end a treaty doesn't wait for declarations or renunciations" {
  set_time_limit(120s)
  with_server(() => {
    (ravens, wolves) = (found("Ravens"), found("Wolves"))
    writers = List.filled_by(12, at => writer("Guild {at}"))
    set_peer("sql", :slow(200ms))
    _ = tasks.all(
      () => tasks.map_index(
        writers.size,
        at => writers[at].send(if at < 6 { :declare } else { :renounce }).status(),
      ),
      () => {
        wait(3s)
        expect ravens.hasty(limit: 5s).propose(:pact, wolves).end is :status(201)
      },
    )
  })
}

test "a feud can be ended while another guild's declaration is held up" {
  with_realm(realm => {
    _ = realm.start_feud()
    expect realm.bears.declare(realm.wolves).status() == 201
    _ = tasks.all(
      () => {
        wait(1s)
        expect realm.otters.patient().declare(realm.moles).status() == 201
      },
      () => with_locks_of("lock table treaty in access exclusive mode", () => {
        wait(5s)
        expect realm.wolves.hasty().try_to_end(1).all(reply => reply.end is :status(200))
        expect rule_on(2, by: hasty(game())).end is :status(200)
      }),
    )
  })
}

test "none of the game's writes waits for a feud that only names the guild" {
  with_server(() => {
    for name in ["Ravens", "Wolves"] { _ = found(name) }
    with_locks_of("insert into feud (attacker_id, defender_id) values (1, 2)", () => {
      expect hasty(game()).post("/guilds", `{"name":"Otters","members":1}`).end is :status(201)
      expect hasty(game()).patch("/guilds/2", `{"members":2}`).end is :status(200)
      expect issue_token(2, by: hasty(game())).end is :status(201)
    })
  })
}

// ## During another guild's declaration

fn Party.oust_without_delay(self, port: net.Port = copy_a) {
  expect issue_token(@id, by: hasty(game(), port)).end is :status(201)
  expect hasty(@client, port).get("/my-guild").end is :status(401)
}

test "an ousted leader's declaration or renunciation that's waiting on another copy gets 401" {
  is_declaration = each(true, false)
  with_two_copies(realm => {
    ravens = realm.ravens.through(copy_b)
    pact = ravens.agree(:pact, realm.bears)
    statuses = hold_declaration(
      realm.otters,
      realm.moles,
      1,
      _ => if is_declaration { ravens.declare(realm.wolves) } else { ravens.renounce(pact) },
      () => ravens.oust_without_delay(copy_b),
    )

    expect statuses == [401]
    expect feuds_listed("guild_id={ravens.id}") == [] and public_status(pact) == "active"
  })
}

test "whatever a leader has sent to whichever copy, their token is replaced at once" {
  set_time_limit(120s)
  (write, sent_to, ousted_on) = (each(LeaderWrite.all), each(copy_a, copy_b), each(copy_a, copy_b))
  with_two_copies(realm => {
    hares = writer("Hares").through(sent_to)
    var when_ousted = List<scenarios.StoredRow>()
    statuses = hold_declaration(
      realm.otters,
      realm.moles,
      1,
      _ => hares.send(write),
      () => {
        hares.party.oust_without_delay(ousted_on)
        when_ousted = treaties_and_feuds()
      },
    )

    // All that's been saved since is the Otters' feud.
    expect treaties_and_feuds().count(row => not when_ousted.has(row)) == 1
    expect if write is :declare | :renounce { statuses == [401] } else { 200 <= statuses[0] < 300 }
  })
}

test "a guild surrenders at once, though its renunciation is waiting for a declaration" {
  with_two_copies(realm => {
    expect realm.bears.declare(realm.wolves).status() == 201
    pact = realm.wolves.agree(:pact, realm.otters)
    statuses = hold_declaration(
      realm.ravens,
      realm.moles,
      1,
      _ => realm.wolves.through(copy_b).renounce(pact),
      () => {
        expect realm.wolves.hasty(copy_b).surrender(1).end is :status(200)
        expect public_status(pact) == "active"
      },
    )

    expect statuses == [200]
  })
}

test "feuds end at once, though guilds are proposing again the treaties that a declaration breaks" {
  with_gates(realm => {
    expect realm.bears.declare(realm.wolves).status() == 201
    expect realm.ravens.declare(realm.moles).status() == 201
    (attacker, defender) = (realm.otters, found("Hares"))
    allies = List.filled_by(10, at => found("Ally {at}"))
    for ally in allies {
      for partner in [defender, attacker] { _ = ally.agree(:pact, partner) }
    }

    _ = hold_declaration(
      attacker,
      defender,
      10,
      at => allies[at].propose(:pact, attacker),
      () => {
        expect realm.wolves.hasty().surrender(1).end is :status(200)
        expect realm.ravens.hasty().offer_peace(2).end is :status(200)
      },
    )

    for ally in allies { expect ally.record() == (1, 1, 1, 0) }
  })
}

// What the declaration is doing to the treaty that a write is about.
type Fate = untouched | broken | revealed

// The Otters' feud on the Moles calls this guild to both sides. Its writes are about a treaty that
// has this fate.
fn Realm.drawn_in(self, name: Str, fate: Fate) -> Writer {
  guild = writer(name)
  revealed = guild.party.agree(:oath, @moles, is_secret: true)
  broken = guild.party.agree(:oath, @otters)
  match fate {
    :untouched => guild
    :broken => Writer { ..guild, partner: @otters, offer: broken, pact: broken }
    :revealed => Writer { ..guild, partner: @moles, offer: revealed, pact: revealed }
  }
}

// The guild reads and ends two feuds, and the game rules on one and replaces the guild's token.
// None of that may wait.
fn Party.carry_on(self, feuds: [Int], port: net.Port) {
  leader = @hasty(port)
  for path in ["/my-guild", "/treaties", "/feuds/{feuds[0]}", "/feuds/{feuds[0]}/chronicle"] {
    expect leader.client.get(path).end is :status(200)
  }

  expect leader.try_to_end(feuds[0]).all(reply => reply.end is :status(200))
  expect rule_on(feuds[1], by: hasty(game(), port)).end is :status(200)
  @oust_without_delay(port)
}

test "whatever the guilds in a declaration have sent, they can still read and end their feuds" {
  set_time_limit(120s)
  (write, fate, port) = (each(LeaderWrite.all), each(Fate.all), each(copy_a, copy_b))
  if fate != :untouched and write is not (:propose | :drop | :sign | :renounce) { return }
  with_two_copies(realm => {
    // There are more of them than any line has places.
    most = waiting.Line.all.map(line => line.places).max() else panic("there are lines")
    guilds = List.filled_by(most + 1, at => realm.drawn_in("Guild {at}", fate).through(port))
    statuses = hold_declaration(
      realm.otters,
      realm.moles,
      guilds.size,
      at => guilds[at].send(write),
      () => guilds[0].party.carry_on([guilds[0].feuds[0], guilds[1].feuds[0]], port),
    )

    is_refused = fate == :broken or (fate == :revealed and write != :renounce)
    refused = if write == :sign { 403 } else { 409 }  // The guilds proposed these treaties.
    for status in statuses[1..] {
      expect if is_refused { status == refused } else { 200 <= status < 300 }
    }
  })
}

test "a feud ends at once, though a declaration is saying that a guild kept its side in it" {
  with_gates(realm => {
    _ = realm.start_feud()
    for party in [realm.wolves, realm.ravens] { _ = party.agree(:pact, realm.otters) }
    _ = hold_declaration(
      realm.moles,
      realm.otters,
      1,
      _ => anonymous().get("/feuds/1"),
      () => {
        expect realm.ravens.hasty().try_to_end(1).all(reply => reply.end is :status(200))
      },
    )

    expect last_entry(anonymous().get("/feuds/2/chronicle"), "items", "kept_feud_id") == "1"
  })
}

test "a feud ends at once, though a declaration is waiting for a signing to commit" {
  with_gates(realm => {
    _ = realm.start_feud()
    proposal = realm.otters.propose(:pact, realm.bears).text_at("id")
    (_, _, feud) = tasks.all(
      () => while_held(:signing, () => {
        wait(5s)
        expect realm.ravens.hasty().try_to_end(1).all(reply => reply.end is :status(200))
      }),
      () => {
        wait(1s)
        realm.bears.sign(proposal)
      },
      () => {
        wait(2s)
        realm.moles.declare(realm.otters)
      },
    )

    expect sides_in(feud) == "[4] vs [3,5]"
  })
}

test "twenty updates to a guild that's declaring shut nobody else out" {
  with_gates(realm => {
    expect realm.bears.declare(realm.wolves).status() == 201
    statuses = hold_declaration(
      realm.ravens,
      realm.moles,
      20,
      _ => game().patch("/guilds/{realm.ravens.id}", `{"members":21}`),
      () => {
        for path in ["/feuds/1", "/feuds/1/chronicle"] {
          expect hasty(anonymous()).get(path).end is :status(200)
        }

        expect realm.wolves.hasty().surrender(1).end is :status(200)
        realm.otters.oust_without_delay()
      },
    )

    expect statuses.all(status => status == 200)
  })
}

// Sends one of `game_writes` that's about a guild. `id` is spelled as it is in the path.
fn write_to_guild(client: TestClient, route: Str, id: Str) -> Reply {
  (method, path) = route.cut(' ')
  client.call(method, (path else panic("it has a path")).replace(":id", id), `{"members":21}`)
}

test "however much is sent to a guild that's declaring, everyone else carries on" {
  set_time_limit(120s)
  route = each(game_writes.filter(route => route.contains("/guilds/:id")))
  port = each(copy_a, copy_b)
  with_two_copies(realm => {
    (hares, stoats) = (writer("Hares").through(port), writer("Stoats"))
    own = LeaderWrite.all
    statuses = hold_declaration(
      hares.party.through(copy_a),
      realm.moles,
      own.size + 60,
      at => {
        if at < own.size { return hares.send(own[at]) }
        write_to_guild(game().with_port(port), route, hares.party.id.zero_pad(at % 20))
      },
      () => {
        staff = hasty(game(), port)
        expect write_to_guild(staff, "PATCH /guilds/:id", "{realm.moles.id}").end is :status(200)
        expect stoats.party.hasty(port).propose(:pact, hares.party).end is :status(201)
        stoats.party.carry_on([stoats.feuds[0], hares.feuds[1]], port)
      },
    )

    expect statuses[own.size..].all(status => 200 <= status < 300)
  })
}
