// Who is calling, and which rows they may reach. A statement takes each table from one of these
// functions, so a handler can't forget the rule.

import error
import json { Json }
import keys
import sql { Row }
import server/auth
import server/db { Tx }
import server/http { IfSignedIn, SignedIn, Staff }
import server/rate
import server/row_ids { Id }
import server/tables
import server/verbs
import ./waiting { Turn }

// ## Callers

// In order of rank, since the library knows a role by its number. The game itself is the staff.
pub type Role = leader | game

// A leader's token, by its hash, and the guild whose token it was when the request arrived.
pub data Bearer { guild_id: Int, token_hash: [u8; 32] }

pub type Caller = game | leader(Bearer)

// Rate limits and idempotency keys go by this, so they pass to a guild's next leader.
fn Caller.account(self) -> Text {
  if self is :leader(bearer) { "{bearer.guild_id}" } else { "game" }
}

data TokenOwner is Row { id: Int }

// The game's token is a setting. A leader's is stored as its hash.
pub fn sign_in(request: http.SignInRequest, admin_token: keys.Key) -> auth.SignIn<Caller> {
  proof = auth.verify_key("ADMIN_TOKEN", request.bearer(), admin_token) catch e {
    return auth.key_unavailable(e)
  }

  if proof is not none {
    return auth.by_proof_lookup_with_id(
      proof,
      _ => :found(Caller.game, Int(Role.game)),
      caller => caller.account(),
    )
  }

  found = auth.by_hash_with_id(
    request.bearer(),
    token_hash => {
      guild =
        Guilds.whole().find_by_token<TokenOwner>("token_hash", token_hash) else return :unknown
      :found(Caller.leader(Bearer { guild_id: guild.id, token_hash }), Int(Role.leader))
    },
    caller => caller.account(),
  )

  // A route that anyone may call would take :unknown for a stranger, and quietly show less.
  if found is :unknown and has_authorization(request) { :bad } else { found }
}

// Reading the header fails if it's repeated or isn't UTF-8.
fn has_authorization(request: http.SignInRequest) -> Bool {
  (request.credential("authorization") catch _ { return true }) is not none
}

// The game leads no guild.
pub fn bearer_of(by: SignedIn<Caller>) -> Bearer {
  :leader(bearer) = by.id else fail error.forbidden()
  bearer
}

const leader_requests = rate.Rate { name: "leader_requests", n: 300, per: 1m }

// A leader who only looks. A route that writes can't take one.
pub check ReadingLeader { pub readonly guild_id: Int }

pub ReadingLeader is verbs.Caller<Caller> {
  checks = ["leader"]
  may_write = false

  fn enter(by: SignedIn<Caller>, _request: http.Request) {
    rate.enforce(leader_requests, by.id.account())
  }

  fn admit(take by: SignedIn<Caller>, _given: (), edit _tx: verbs.NoDatabase) -> ReadingLeader {
    ReadingLeader { guild_id: bearer_of(by).guild_id }
  }
}

// A leader who acts for a guild. A write may have waited since it arrived, so its token is looked
// up again. The guild's row stays locked until the commit, so the token can't be replaced
// meanwhile, and the guild's writes count its quotas one at a time. waiting.stet has the order of
// the locks.
pub check Leader { pub readonly guild_id: Int }

pub Leader is verbs.Caller<Caller> {
  checks = ["leader"]

  fn enter(by: SignedIn<Caller>, _request: http.Request) {
    rate.enforce(leader_requests, by.id.account())
  }

  fn admit(take by: SignedIn<Caller>, _given: (), edit tx: Tx) -> Leader {
    bearer = bearer_of(by)
    guild = tx.one<TokenOwner>("""
      select id from {Guilds.rows()} where id = {bearer.guild_id} and token_hash = {bearer.token_hash}
      for no key update
      """)
      else fail error.new(401, "That token has been replaced.")
    Leader { guild_id: guild.id }
  }
}

// ## Guilds

pub type Guilds {}
Guilds is tables.Shared { name = "guild" }

pub Guilds is row_ids.Table {
  Key = Int
  fn column() -> row_ids.Column { Guilds.whole().ids_in("id") }
}

// Anyone may see these columns of any guild.
pub data Guild is Json, Row { id: Id<Guilds>, name: Text, members: Int }

pub fn guilds() -> sql.Rows<Guild> { "select id, name, members from {Guilds.rows()}" }

pub fn guilds_for_game(_: Staff<Caller>) -> sql.Writable<Guilds, sql.Everyone> { Guilds.rows() }

// No route shows a name's key. They're only for telling whether a name is taken.
pub data SavedName is Row { name: Text, name_key: Text }

pub fn saved_names() -> sql.Rows<SavedName> { "select name, name_key from {Guilds.rows()}" }

pub type ReservedNames {}
ReservedNames is tables.Shared { name = "reserved_name" }

// These are written at startup, when there's no caller. package.stet keeps them to guilds.stet.
pub fn reserved_names() -> sql.Writable<ReservedNames, sql.Everyone> { ReservedNames.rows() }

// ## Treaties

pub type Treaties {}

Treaties is tables.Shared {
  name = "treaty"
  fixed = ["kind", "proposer_id", "recipient_id"]
}

pub Treaties is row_ids.Table {
  fn column() -> row_ids.Column { Treaties.whole().ids_in("id") }
}

// The treaties and proposals that the leader's guild is a party to.
pub fn own_treaties(leader: Leader) -> sql.Writable<Treaties, sql.Everyone> {
  Treaties.rows().restrict_to("{leader.guild_id} in (proposer_id, recipient_id)")
}

// A proposal or a secret treaty is seen only by its two parties. A page searches an index for each
// condition, so it never has to pass over the treaties of another status.
fn treaties_seen_by(guild_id: Int?) -> sql.Rows<Treaties> {
  Treaties.rows().read_only().where_any([
    "status = 'active' and not is_secret",
    "status = 'renounced' and not is_secret",
    "status = 'broken' and not is_secret",
    "proposer_id = {guild_id}",
    "recipient_id = {guild_id}",
  ])
}

pub fn treaties_known_to(leader: ReadingLeader) -> sql.Rows<Treaties> {
  treaties_seen_by(leader.guild_id)
}

pub fn visible_treaties(viewer: IfSignedIn<Caller>) -> sql.Rows<Treaties> {
  treaties_seen_by(if viewer.caller?.id is some(:leader(bearer)) { bearer.guild_id } else { none })
}

// Secret ones too. package.stet lets only the declaration of a feud call this.
pub fn every_treaty(_: Turn) -> sql.Writable<Treaties, sql.Everyone> { Treaties.rows() }

// ## Feuds
// Anyone may read them and their chronicles.

pub type Feuds {}
Feuds is tables.Shared { name = "feud" }

pub type Chronicles {}
Chronicles is tables.Shared { name = "chronicle_entry" }

pub fn feuds() -> sql.Rows<Feuds> { Feuds.rows().read_only() }

pub fn own_feuds(leader: Leader) -> sql.Writable<Feuds, sql.Everyone> {
  Feuds.rows().restrict_to("attacker_id = {leader.guild_id}")
}

// The feuds that the leader's guild declared, or that were declared on it.
pub fn feuds_to_settle(leader: Leader) -> sql.Writable<Feuds, sql.Everyone> {
  Feuds.rows().restrict_to("{leader.guild_id} in (attacker_id, defender_id)")
}

pub fn feuds_for_game(_: Staff<Caller>) -> sql.Writable<Feuds, sql.Everyone> { Feuds.rows() }

pub fn chronicles() -> sql.Rows<Chronicles> { Chronicles.rows().read_only() }

pub fn chronicles_to_write(_: Leader) -> sql.Writable<Chronicles, sql.Everyone> {
  Chronicles.rows()
}
