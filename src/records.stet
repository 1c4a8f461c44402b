// How well a guild keeps its word. Nothing is stored for this. It's counted from the treaties and
// the chronicles, whose history the database never lets change.
import error
import json { Json }
import sql { Row }
import server/db
import server/http { IfSignedIn }
import server/verbs { Verbs }
import ./access { Caller }

pub fn add_routes(edit router: http.Router<Caller>) { router.read("GET /guilds/:id/record", show) }

data Record is Json, Row { guild_id: Int, in_force: Int, honored: Int, broken: Int, renounced: Int }

// Only the treaties that the viewer can see are counted, or a count would give a secret one away.
// A treaty ends when it's broken, and that chronicle blames each party at most once, so a guild's
// `broke` entries are all of different treaties. One statement takes all four counts at one moment.
fn show(viewer: IfSignedIn<Caller>, id: Int) -> Record {
  (treaties, entries) = (access.visible_treaties(viewer), access.chronicles())
  error.found(db.one<Record>("""
    select id as guild_id,
      (select count(*) from {treaties}
        where status = 'active' and {id} in (proposer_id, recipient_id)) as in_force,
      (select count(*) from {entries} where guild_id = {id} and deed = 'joined') as honored,
      (select count(*) from {entries} where guild_id = {id} and deed = 'broke') as broken,
      (select count(*) from {treaties} where renounced_by = {id}) as renounced
    from {access.guilds()} guild where id = {id}
    """))
}
