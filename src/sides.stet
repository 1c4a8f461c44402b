// Reads who is on which side of a saved feud. A declaration saves that in two shapes, and neither
// ever changes:
// - The chronicle has an entry for each guild that took a side. Every feud has those, and they're
//   indexed by guild, so they're what routes show and search.
// - The feud's row has each side as an array. Every cascade needs the sides of all the open feuds,
//   and this way it reads a row for each feud, and not for each guild in each feud. A feud from
//   before the migration `add_feud_sides` has empty arrays. But it has ended, so only use these for
//   open feuds.
import sql { Row }
import server/db { Tx }
import server/row
import ./access { Chronicles }
import ./allegiance { Allegiances, OpenFeud }
import ./cascade { Side }
import ./feuds { Feud }

// ## Any feud, from its chronicle

// The entries in which a guild took its side. One for a broken treaty may have a side too, but it
// only repeats that. The indexes have this same condition, so it has to be written just so.
fn sides_taken() -> sql.Rows<Chronicles> { access.chronicles().where("deed <> 'broke'") }

// In the chronicle's order.
pub fn guilds_on(edit tx: Tx, feud_id: Int, side: Side) -> List<Int> {
  tx.all<Int>("""
    select guild_id from {sides_taken()} where feud_id = {feud_id} and side = {side} order by position
    """)
}

// Those of `rows` in which the guild is on either side.
pub fn fought_by(rows: sql.Rows<Feud>, guild_id: Int) -> sql.Rows<Feud> {
  rows.where(
    "id in (select entry.feud_id from {sides_taken()} entry where entry.guild_id = {guild_id})"
  )
}

// ## Open feuds, from their rows

// The feuds that hadn't been seen to end at a given time.
pub data OpenList is Row { listed_at: Moment, ids: List<Int> }

// One statement reads both the clock and the feuds, so one that's left out ended before that time.
pub fn list_open(edit tx: Tx) -> OpenList {
  row.required(tx.one<OpenList>("""
    select clock_timestamp() as listed_at,
      array(select id from {access.feuds()} where status = 'open' order by id) as ids
    """))
}

// The sides of the listed feuds, apart from any that turn out to have ended by `listed_at`. They're
// read in batches, since each feud may have every guild in it.
pub fn load_open(edit tx: Tx, list: OpenList) -> Allegiances {
  var open = Allegiances()
  for ids in list.ids.chunks(100) {
    batch = tx.all<OpenFeud>("""
      select id, attackers, defenders from {access.feuds()}
      where id = any({ids}) and (status = 'open' or ended_at > {list.listed_at}) order by id
      """)
    for feud in batch { open.add(feud) }
  }

  open
}

pub fn open_now(edit tx: Tx) -> Allegiances {
  list = list_open(edit tx)
  load_open(edit tx, list)
}
