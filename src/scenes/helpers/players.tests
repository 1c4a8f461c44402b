// The game and the guilds' leaders, as clients of the server, and the requests that they send.
import json
import net
import server/scenarios { Reply, TestClient, anonymous, as_user }
import /src/pledge { Kind }
import ./replies { chronicle_of, sides_in }
import ./stage { admin_token, with_server }

// ## The game

pub fn with_token(name: Str, token: Str) -> TestClient {
  as_user(name).with_header("authorization", "Bearer {token}")
}

pub fn game() -> TestClient { with_token("game", admin_token) }

pub fn register(name: Str, members: Int = 10) -> Reply {
  game().post("/guilds", json.object().put("name", name).put("members", members).finish())
}

pub fn issue_token(id: Int, by: TestClient = game()) -> Reply { by.post("/guilds/{id}/token", "") }

pub fn rule_on(feud: Int, winner: Str = "null", by: TestClient = game()) -> Reply {
  by.post("/feuds/{feud}/end", "\{\"winner\":{winner}}")
}

// ## Leaders

// A guild, and a client who is its leader.
pub data Party { id: Int, client: TestClient }

// The guild gets a new token, so any earlier leader is ousted.
pub fn new_leader(id: Int) -> Party {
  Party { id, client: with_token("leader {id}", issue_token(id).text_at("token")) }
}

pub fn found(name: Str, members: Int = 10) -> Party {
  new_leader(register(name, members).int_at("id"))
}

pub fn outsiders(leader: Party) -> List<TestClient> { [leader.client, game(), anonymous()] }

pub fn Party.with_key(self, key: Str) -> Party {
  Party { ..self, client: @client.with_header("idempotency-key", key) }
}

pub fn Party.propose(self, kind: Kind, to: Party, is_secret: Bool = false) -> Reply {
  body = json.object().put("kind", kind).put("recipient_id", to.id).put("is_secret", is_secret)
  @client.post("/treaties", body.finish())
}

pub fn Party.sign(self, id: Str) -> Reply { @client.post("/treaties/{id}/sign", "") }

pub fn Party.renounce(self, id: Str) -> Reply { @client.post("/treaties/{id}/renounce", "") }

// Proposes a treaty, has it signed, and returns its id.
pub fn Party.agree(self, kind: Kind, to: Party, is_secret: Bool = false) -> Text {
  to.sign(@propose(kind, to, is_secret).text_at("id")).text_at("id")
}

pub fn Party.preview(self, defender: Party) -> Reply {
  @client.get("/preview?defender_id={defender.id}")
}

pub fn Party.declare(self, defender: Party) -> Reply {
  @client.post("/feuds", json.object().put("defender_id", defender.id).finish())
}

pub fn Party.offer_peace(self, feud: Int) -> Reply { @client.post("/feuds/{feud}/peace", "") }

pub fn Party.withdraw_offer(self, feud: Int) -> Reply { @client.delete("/feuds/{feud}/peace") }

pub fn Party.surrender(self, feud: Int) -> Reply { @client.post("/feuds/{feud}/surrender", "") }

pub fn Party.try_to_end(self, feud: Int) -> List<Reply> {
  [@offer_peace(feud), @withdraw_offer(feud), @surrender(feud)]
}

// In force, honored, broken and renounced.
pub type Counts = (Int, Int, Int, Int)

pub fn Party.record(self, reader: TestClient = anonymous()) -> Counts {
  reply = reader.get("/guilds/{@id}/record")
  expect reply.int_at("guild_id") == @id
  (
    reply.int_at("in_force"),
    reply.int_at("honored"),
    reply.int_at("broken"),
    reply.int_at("renounced"),
  )
}

// ## Where a request goes, and how long it waits

// The ports of two copies of the server, which share the database.
pub const copy_a: net.Port = 8090
pub const copy_b: net.Port = 8200

pub fn Party.through(self, port: net.Port) -> Party {
  Party { ..self, client: @client.with_port(port) }
}

// A client for requests that mustn't wait. It gives up if one does, so test a reply's `end`.
pub fn hasty(client: TestClient, port: net.Port = copy_a, limit: Duration = 1s) -> TestClient {
  client.with_port(port).with_timeout(limit)
}

pub fn Party.hasty(self, port: net.Port = copy_a, limit: Duration = 1s) -> Party {
  Party { ..self, client: hasty(@client, port, limit) }
}

// A leader whose requests may wait for a declaration.
pub fn Party.patient(self) -> Party { Party { ..self, client: @client.with_timeout(10m) } }

// ## Guilds that scenes start from

// The guilds' ids are 1 to 5, in this order.
pub data Realm { ravens: Party, wolves: Party, otters: Party, moles: Party, bears: Party }

pub fn with_realm(scene: fn(Realm)) { with_server(() => scene(found_realm())) }

pub fn found_realm() -> Realm {
  Realm {
    ravens: found("Ravens", 20),
    wolves: found("Wolves", 20),
    otters: found("Otters", 20),
    moles: found("Moles", 20),
    bears: found("Bears", 50),
  }
}

// The Ravens declare a feud on the Wolves. Their preview and the saved feud have to agree with it.
pub fn Realm.start_feud(self) -> Reply {
  foreseen = @ravens.preview(@wolves)
  feud = @ravens.declare(@wolves)
  expect sides_in(feud) == sides_in(foreseen)
  expect chronicle_of(feud).json_at("items") == foreseen.json_at("chronicle")
  expect anonymous().get("/feuds/{feud.int_at("id")}").body == feud.body
  feud
}

// Otters have a pact with each of the other two, so a feud between those breaks the newer one.
pub data Triangle { ravens: Party, wolves: Party, otters: Party, older: Text, newer: Text }

pub fn triangle() -> Triangle {
  (ravens, wolves, otters) = (found("Ravens"), found("Wolves"), found("Otters"))
  older = otters.agree(:pact, wolves, is_secret: true)
  newer = otters.agree(:pact, ravens)
  Triangle { ravens, wolves, otters, older, newer }
}
