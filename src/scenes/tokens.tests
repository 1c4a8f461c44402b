// Issuing and replacing leaders' tokens. waiting.tests replaces them during a declaration.
import tasks
import server/scenarios { Reply, TestClient, anonymous, set_peer, wait }
import ./helpers/players { Party, found, game, issue_token, new_leader, with_realm, with_token }
import ./helpers/stage { admin_token, with_server }
import ./helpers/writes { LeaderWrite, treaties_and_feuds, writer }

with scenarios

test "only the game hands out tokens, and a new token ends the last one" {
  with_server(() => {
    ravens = found("Ravens")
    expect ravens.client.get("/my-guild").text_at("name") == "Ravens"
    expect game().get("/my-guild").status() == 403
    expect issue_token(1, by: ravens.client).status() == 403
    expect ravens.client.patch("/guilds/1", `{"members":99}`).status() == 403

    expect issue_token(2).status() == 404
    expect issue_token(1).status() == 201
    expect ravens.client.get("/my-guild").status() == 401
  })
}

test "asking for a token again with the same key issues a new one, and ends the first" {
  with_realm(_ => {
    asker = game().with_header("idempotency-key", "k")
    replies = List.filled_by(2, _ => issue_token(1, by: asker))
    expect replies.map(reply => reply.status()) == [201, 201]
    leaders = replies.map(reply => with_token("Ravens", reply.text_at("token")))
    expect leaders.map(leader => leader.get("/my-guild").status()) == [401, 200]
  })
}

// ## Writing with a token that's replaced

// The game replaces the guild's token `delay` after the requests are sent, on a slow database.
// Once it has been told that that's done, no treaty or feud may change. Returns their statuses.
fn oust_during(
  guild: Party,
  delay: Duration,
  count: Int,
  request: concurrent fn(Int) -> Reply,
) -> List<Int> {
  set_peer("sql", :slow(100ms))
  (statuses, when_ousted) = tasks.all(
    () => tasks.map_index(count, i => request(i).status()),
    () => {
      wait(delay)
      expect issue_token(guild.id).status() == 201
      treaties_and_feuds()
    },
  )

  expect treaties_and_feuds() == when_ousted
  statuses
}

test "an ousted leader's waiting declarations aren't saved after the token is replaced" {
  with_server(() => {
    (ravens, wolves) = (found("Ravens"), found("Wolves"))
    statuses = oust_during(ravens, 1s, 8, _ => ravens.declare(wolves))
    expect statuses.sorted() == [201, 401, 401, 401, 401, 401, 401, 401]
  })
}

test "whenever a token is replaced, a write with it is saved before that or refused" {
  set_time_limit(120s)
  (write, delay) = (each(LeaderWrite.all), 100ms * each(0..6))
  with_server(() => {
    ravens = writer("Ravens")
    before = treaties_and_feuds()
    status = oust_during(ravens.party, delay, 1, _ => ravens.send(write))[0]
    expect if treaties_and_feuds() == before { status == 401 } else { 200 <= status < 300 }
  })
}

test "a write whose body comes slowly is saved, unless its token is replaced meanwhile" {
  with_server(() => {
    (ravens, wolves) = (found("Ravens"), found("Wolves"))
    slow = Party { ..ravens, client: ravens.client.with_slow_body(5s) }
    expect slow.declare(wolves).status() == 201

    // The library looks the caller up again after a slow body, and this is how it refuses.
    expect oust_during(slow, 1s, 1, _ => slow.declare(wolves)) == [503]
  })
}

// ## Reading with a token that's no good

// The Ravens have a secret pact and a public neutrality with the Wolves, and a new token.
type Succession { ousted: TestClient, ravens: Party, pact: Text, neutrality: Text }

fn succession() -> Succession {
  (first, wolves) = (found("Ravens"), found("Wolves"))
  pact = first.agree(:pact, wolves, is_secret: true)
  neutrality = first.agree(:neutrality, wolves)
  Succession { ousted: first.client, ravens: new_leader(first.id), pact, neutrality }
}

fn with_authorization(value: Str) -> TestClient { anonymous().with_header("authorization", value) }

fn ids_in(page: Reply) -> List<Text> {
  List.filled_by(page.int_at("items.size"), at => page.text_at("items.{at}.id"))
}

test "a token that's no good gets 401 from the list of treaties, and not just the public ones" {
  with_server(() => {
    (world, path) = (succession(), "/treaties?guild_id=1")
    expect world.ousted.get(path).status() == 401
    for value in ["Bearer nonsense", "Bearer", "Basic YTpi"] {
      expect with_authorization(value).get(path).status() == 401
    }

    expect ids_in(world.ravens.client.get(path)) == [world.pact, world.neutrality]
    for outsider in [game(), anonymous()] {
      expect ids_in(outsider.get(path)) == [world.neutrality]
    }
  })
}

test "a replaced token gets the same 401 for a secret, a public and a missing treaty" {
  with_server(() => {
    world = succession()
    paths = [world.pact, world.neutrality, "0".repeat(32)].map(id => "/treaties/{id}")
    refusals = paths.map(path => world.ousted.get(path))
    expect refusals.map(reply => reply.status()) == [401, 401, 401]
    expect refusals.all(reply => reply.body == refusals[0].body)
    expect paths.map(path => anonymous().get(path).status()) == [404, 200, 404]

    for path in ["/guilds/1", "/feuds", "/healthz"] {
      expect world.ousted.get(path).status() == 200
    }
  })
}

// Authorization headers that sign nobody in, though some have a good token in them.
fn Succession.bad_authorizations(self) -> List<Text> {
  (replaced, current) = (token_of(@ousted), token_of(@ravens.client))
  var values = List<Text>()
  for token in ["", "x", "é", replaced, current[1..], "{current} x", "{admin_token}x"] {
    for scheme in ["", "Bearer", "bearer", "Basic", "Key"] { values.push("{scheme} {token}") }
  }

  values + ["Basic {current}", "Key {current}", "Key {admin_token}", current]
}

fn token_of(client: TestClient) -> Text { client.headers[0].1.trim_prefix("Bearer ") }

// This finds each route by itself, so it covers those that are added later.
test "a route that shows a leader more than a stranger refuses a bad token, and others ignore it" {
  with_server(() => {
    world = succession()
    expect found("Otters").declare(found("Moles")).status() == 201
    repeated = TestClient { headers: world.ravens.client.headers + world.ousted.headers }
    senders = world.bad_authorizations().map(value => with_authorization(value)) + [repeated]

    for (method, route) in scenarios.served_routes() {
      if method != "GET" { continue }
      path = route.replace("/treaties/:id", "/treaties/{world.pact}").replace(":id", "1")
      public = anonymous().get(path)
      needs_token = world.ravens.client.get(path).body != public.body
      expect needs_token or not (route.starts_with("/treaties") or route.ends_with("/record"))
      for sender in senders {
        reply = sender.get(path)
        if needs_token {
          expect reply.status() == 401
        } else {
          expect reply.status() == 200 and reply.body == public.body
        }
      }
    }
  })
}

test "whatever fails, a leader is never shown only some of their treaties" {
  set_time_limit(120s)
  with_server(() => {
    world = succession()
    reply = simulate(() => world.ravens.client.get("/treaties"))
    if reply.end is :status(status) and status < 500 {
      expect ids_in(reply) == [world.pact, world.neutrality]
    }
  })
}

test "a leader who reads while their token is replaced gets all of their treaties, or 401" {
  with_server(() => {
    world = succession()
    set_peer("sql", :slow(100ms))
    (replies, _) = tasks.all(
      () => tasks.map_index(10, at => {
        wait(200ms * at)
        world.ravens.client.get("/treaties")
      }),
      () => issue_token(1).status(),
    )

    expect replies[0].status() == 200 and replies[9].status() == 401
    for reply in replies {
      expect reply.status() == 401 or ids_in(reply) == [world.pact, world.neutrality]
    }
  })
}
