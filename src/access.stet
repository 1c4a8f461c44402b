// Who is calling, and which rows they may reach. A statement takes each table from one of these
// functions, so a handler can't forget the rule.

import keys
import sql
import server/auth
import server/http { Staff }
import server/row_ids
import server/tables

// ## Callers

// In order of rank, since the library knows a role by its number. The game itself is the staff.
pub type Role = leader | game

pub fn sign_in(request: http.SignInRequest, admin_token: keys.Key) -> auth.SignIn<Text> {
  proof = auth.verify_key("ADMIN_TOKEN", request.bearer(), admin_token) catch e {
    return auth.key_unavailable(e)
  }

  auth.by_proof_lookup(proof, _ => :found("game", Int(Role.game)))
}

// ## Guilds

pub type Guilds {}
Guilds is tables.Shared { name = "guild" }

pub Guilds is row_ids.Table {
  Key = Int
  fn column() -> row_ids.Column { Guilds.whole().ids_in("id") }
}

pub fn guilds_for_game(_: Staff<Text>) -> sql.Writable<Guilds, sql.Everyone> { Guilds.rows() }
