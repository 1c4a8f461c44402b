// Who is calling, and which rows they may reach. A statement takes each table from one of these
// functions, so a handler can't forget the rule.

import error
import json { Json }
import keys
import sql { Row }
import server/auth
import server/http { IfSignedIn, SignedIn, Staff }
import server/rate
import server/row_ids { Id }
import server/tables
import server/verbs

// ## Callers

// In order of rank, since the library knows a role by its number. The game itself is the staff.
pub type Role = leader | game

data TokenOwner is Row { id: Int }

// The game's token is a setting. A leader's is stored as its hash, and signs in as the guild's id.
pub fn sign_in(request: http.SignInRequest, admin_token: keys.Key) -> auth.SignIn<Text> {
  proof = auth.verify_key("ADMIN_TOKEN", request.bearer(), admin_token) catch e {
    return auth.key_unavailable(e)
  }

  if proof is not none {
    return auth.by_proof_lookup(proof, _ => :found("game", Int(Role.game)))
  }

  auth.by_hash(request.bearer(), hash => {
    guild = Guilds.whole().find_by_token<TokenOwner>("token_hash", hash) else return :unknown
    :found("{guild.id}", Int(Role.leader))
  })
}

// The guild that a caller leads. The game leads none.
fn guild_led_by(id: Str, role: Int) -> Int? {
  if role != Int(Role.leader) { return none }
  id.to_int() else panic("a leader signs in as a guild's id")
}

// A caller who acts for a guild.
pub check Leader { pub readonly guild_id: Int }

const leader_requests = rate.Rate { name: "leader_requests", n: 300, per: 1m }

pub Leader is verbs.Caller<Text> {
  checks = ["leader"]

  fn enter(by: SignedIn<Text>, _request: http.Request) { rate.enforce(leader_requests, by.id) }

  fn admit(take by: SignedIn<Text>, _given: (), edit _tx: verbs.NoDatabase) -> Leader {
    Leader { guild_id: guild_led_by(by.id, by.role) else fail error.forbidden() }
  }
}

// ## Guilds

pub type Guilds {}
Guilds is tables.Shared { name = "guild" }

pub Guilds is row_ids.Table {
  Key = Int
  fn column() -> row_ids.Column { Guilds.whole().ids_in("id") }
}

// Anyone may see these columns of any guild.
pub data Guild is Json, Row { id: Id<Guilds>, name: Text, members: Int }

pub fn guilds() -> sql.Rows<Guild> { "select id, name, members from {Guilds.rows()}" }

pub fn guilds_for_game(_: Staff<Text>) -> sql.Writable<Guilds, sql.Everyone> { Guilds.rows() }

// ## Treaties

pub type Treaties {}

Treaties is tables.Shared {
  name = "treaty"
  fixed = ["kind", "proposer_id", "recipient_id"]
}

pub Treaties is row_ids.Table {
  fn column() -> row_ids.Column { Treaties.whole().ids_in("id") }
}

// The treaties and proposals that the leader's guild is a party to.
pub fn own_treaties(leader: Leader) -> sql.Writable<Treaties, sql.Everyone> {
  Treaties.rows().restrict_to("{leader.guild_id} in (proposer_id, recipient_id)")
}

// A proposal or a secret treaty is seen only by its two parties.
fn treaties_seen_by(guild_id: Int?) -> sql.Rows<Treaties> {
  Treaties.rows()
    .where("(status <> 'proposed' and not is_secret) or {guild_id} in (proposer_id, recipient_id)")
    .read_only()
}

pub fn treaties_known_to(leader: Leader) -> sql.Rows<Treaties> { treaties_seen_by(leader.guild_id) }

pub fn visible_treaties(viewer: IfSignedIn<Text>) -> sql.Rows<Treaties> {
  caller = viewer.caller else return treaties_seen_by(none)
  treaties_seen_by(guild_led_by(caller.id, caller.role))
}

// Secret ones too. package.stet lets only the declaration of a feud call this.
pub fn every_treaty() -> sql.Writable<Treaties, sql.Everyone> { Treaties.rows() }

// ## Feuds
// Anyone may read them and their chronicles.

pub type Feuds {}
Feuds is tables.Shared { name = "feud" }

pub type Chronicles {}
Chronicles is tables.Shared { name = "chronicle_entry" }

pub fn feuds() -> sql.Rows<Feuds> { Feuds.rows().read_only() }

pub fn own_feuds(leader: Leader) -> sql.Writable<Feuds, sql.Everyone> {
  Feuds.rows().restrict_to("attacker_id = {leader.guild_id}")
}

pub fn chronicles() -> sql.Rows<Chronicles> { Chronicles.rows().read_only() }

pub fn chronicles_to_write(_: Leader) -> sql.Writable<Chronicles, sql.Everyone> {
  Chronicles.rows()
}
