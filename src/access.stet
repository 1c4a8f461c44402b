// Who is calling, and which rows they may reach. A statement takes each table from one of these
// functions, so a handler can't forget the rule.

import json { Json }
import keys
import sql { Row }
import server/auth
import server/http { Staff }
import server/row_ids { Id }
import server/tables

// ## Callers

// In order of rank, since the library knows a role by its number. The game itself is the staff.
pub type Role = leader | game

pub fn sign_in(request: http.SignInRequest, admin_token: keys.Key) -> auth.SignIn<Text> {
  proof = auth.verify_key("ADMIN_TOKEN", request.bearer(), admin_token) catch e {
    return auth.key_unavailable(e)
  }

  auth.by_proof_lookup(proof, _ => :found("game", Int(Role.game)))
}

// ## Guilds

pub type Guilds {}
Guilds is tables.Shared { name = "guild" }

pub Guilds is row_ids.Table {
  Key = Int
  fn column() -> row_ids.Column { Guilds.whole().ids_in("id") }
}

// Anyone may see these columns of any guild.
pub data Guild is Json, Row { id: Id<Guilds>, name: Text, members: Int }

pub fn guilds() -> sql.Rows<Guild> { "select id, name, members from {Guilds.rows()}" }

pub fn guilds_for_game(_: Staff<Text>) -> sql.Writable<Guilds, sql.Everyone> { Guilds.rows() }
