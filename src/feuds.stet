// Saved feuds and their chronicles, which anyone may read. declarations.stet opens a feud, and
// endings.stet ends it.
import error
import format
import json { Json }
import sql { Row }
import server/db { Page, Tx }
import server/http { Anyone }
import server/owned
import server/verbs { Verbs }
import ./access { Caller }
import ./cascade { Side }
import ./chronicle { Entry }
import ./sides

pub fn add_routes(edit router: http.Router<Caller>) {
  router.read("GET /feuds", list)
  router.query("GET /feuds/:id", show)
  router.query("GET /feuds/:id/chronicle", read_chronicle)
}

pub type Status = open | ended
pub Status is Json
pub Status is Row

pub type Ending = peace | surrender | ruling
pub Ending is Json
pub Ending is Row

pub data Feud is Row {
  id: Int,
  attacker_id: Int,
  defender_id: Int,
  declared_at: Moment,
  status: Status,
  ended_at: Moment?,
  ending: Ending?,
  winner: Side?,
  peace_offered_by: Int?,
}

Feud is Json { writes_null = true }

// A feud from an earlier build was saved with no `ended_at`, since it ended as it was declared.
pub fn all_feuds() -> sql.Rows<Feud> {
  """
    select id, attacker_id, defender_id, declared_at, status, ending, winner, peace_offered_by,
      case status when 'ended' then coalesce(ended_at, declared_at) end as ended_at
    from {access.feuds()}
    """
}

pub data FeudAndSides is Json {
  feud: format.Flat<Feud>,
  attackers: List<Int>,
  defenders: List<Int>,
}

pub data StoredEntry is Row { feud_id: Int, position: Int, entry: Entry }

data Filter is http.Query { guild_id: Int? = none, status: Status? = none }

// The newest come first. A guild's feuds are those that it fought in.
fn list(_: Anyone, filter: Filter, paging: owned.Wanted<200>) -> Page<Feud> {
  var rows = all_feuds()

  // Each status has an index of its own, which Postgres can only count on if that's written out.
  if filter.status == :open { rows = rows.where("status = 'open'") }
  if filter.status == :ended { rows = rows.where("status = 'ended'") }
  if filter.guild_id is some(id) { rows = sides.fought_by(rows, id) }
  db.page<Feud>(rows, "id desc", paging.page())
}

fn show(_: Anyone, edit tx: Tx, id: Int) -> FeudAndSides {
  feud = error.found(tx.find<Feud>(all_feuds(), id))
  with_sides(edit tx, feud)
}

pub fn with_sides(edit tx: Tx, feud: Feud) -> FeudAndSides {
  FeudAndSides {
    feud: format.Flat(feud),
    attackers: sides.guilds_on(edit tx, feud.id, :attackers),
    defenders: sides.guilds_on(edit tx, feud.id, :defenders),
  }
}

fn read_chronicle(_: Anyone, edit tx: Tx, id: Int, paging: owned.Wanted<1000>) -> Page<Entry> {
  feud = error.found(tx.find<Feud>(all_feuds(), id))
  rows = access.chronicles().where("feud_id = {feud.id}")
  page = tx.page<StoredEntry>(rows, "position", paging.page())
  Page { items: page.items.map(stored => copy stored.entry), next: page.next }
}
