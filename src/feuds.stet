// Real feuds. A declaration is played out at once through every treaty in force, secret or not.
import error
import format
import json { Json }
import sql { Row }
import server/db { Page, Tx }
import server/http { Anyone, Created }
import server/owned
import server/row
import server/verbs { Verbs }
import ./access { Caller, Leader }
import ./cascade { Side }
import ./chronicle { Entry }
import ./guilds
import ./outcome
import ./sides
import ./treaties
import ./waiting { Turn }

pub fn add_routes(edit router: http.Router<Caller>) {
  // A cascade can reach every guild in the game, and so can each open feud. So it gets more room
  // than other requests.
  roomy = http.Options { cpu: 60s, memory: 3 << 30 }
  router.with(roomy, group => waiting.change(edit group, "POST /feuds", :declarations, declare))

  router.read("GET /feuds", list)
  router.query("GET /feuds/:id", show)
  router.query("GET /feuds/:id/chronicle", read_chronicle)
}

pub type Status = open | ended
pub Status is Json
pub Status is Row

pub type Ending = peace | surrender | ruling
pub Ending is Json
pub Ending is Row

pub data Feud is Row {
  id: Int,
  attacker_id: Int,
  defender_id: Int,
  declared_at: Moment,
  status: Status,
  ended_at: Moment?,
  ending: Ending?,
  winner: Side?,
  peace_offered_by: Int?,
}

Feud is Json { writes_null = true }

// A feud from an earlier build was saved with no `ended_at`, since it ended as it was declared.
fn all_feuds() -> sql.Rows<Feud> {
  """
    select id, attacker_id, defender_id, declared_at, status, ending, winner, peace_offered_by,
      case status when 'ended' then coalesce(ended_at, declared_at) end as ended_at
    from {access.feuds()}
    """
}

pub data FeudAndSides is Json {
  feud: format.Flat<Feud>,
  attackers: List<Int>,
  defenders: List<Int>,
}

data StoredEntry is Row { feud_id: Int, position: Int, entry: Entry }
data Declaration is Json { defender_id: Int }

fn declare(turn: Turn, edit tx: Tx, declaration: Declaration) -> Created<FeudAndSides> {
  leader = turn.leader
  (attacker, defender) = (leader.guild_id, declaration.defender_id)
  guilds.check_defender(edit tx, attacker, defender)
  check_quota(edit tx, leader)

  // No other feud can open during this turn, so what's checked next stays true.
  check_apart(edit tx, attacker, defender)
  check_free_to_declare(edit tx, leader)

  // Postgres would otherwise end the transaction if the cascade took over 3 s.
  tx.execute("set local idle_in_transaction_session_timeout = '60s'")

  // A feud is dated when its turn comes, since it goes by the feuds and the treaties as they are
  // then. So it waits to see what's dated earlier, and leaves out what's dated later.
  listed = sides.list_open(edit tx)
  declared_at = listed.listed_at
  waiting.wait_for_dated_changes(edit tx)
  open = sides.load_open(edit tx, listed)
  signed = access.every_treaty(turn).read_only().where("signed_at <= {declared_at}")
  pledges = treaties.in_force(edit tx, signed)
  resolved = outcome.resolve(pledges, open, attacker, defender)
  entries = chronicle.write(resolved, guilds.names(edit tx, resolved.guilds_involved()))
  (attackers, defenders) = (resolved.guilds_on(:attackers), resolved.guilds_on(:defenders))
  feud = row.required(tx.execute_one<Feud>("""
    insert into {access.own_feuds(leader)}
      (attacker_id, defender_id, declared_at, status, attackers, defenders)
    values ({attacker}, {defender}, {declared_at}, 'open', {attackers}::int8[], {defenders}::int8[])
    returning *
    """))

  save_chronicle(edit tx, leader, feud, entries)
  update_treaties(edit tx, turn, entries)
  Created(FeudAndSides { feud: format.Flat(feud), attackers, defenders })
}

const max_feuds_a_day = 50

// Chronicles are kept for ever, and each may have an entry for every guild.
fn check_quota(edit tx: Tx, leader: Leader) {
  recent = row.required(
    tx.one<Int>("select count(*) from {access.own_feuds(leader)} where declared_at > now() - {24h}")
  )
  if recent >= max_feuds_a_day {
    fail error.new(
      429,
      "A guild can declare at most {max_feuds_a_day} feuds in 24 hours.",
      code: "too_many_feuds",
    )
  }
}

// The two mustn't be enemies or comrades.
pub fn check_apart(edit tx: Tx, attacker: Int, defender: Int) {
  shared_feuds = sides.fought_by(sides.fought_by(all_feuds(), attacker), defender)
  if tx.one<Int>("select 1 from {shared_feuds} feud where status = 'open' limit 1") is not none {
    fail error.conflict("These guilds are already in a feud.", code: "already_in_feud")
  }
}

fn check_free_to_declare(edit tx: Tx, leader: Leader) {
  if tx.one<Int>("select 1 from {access.own_feuds(leader)} where status = 'open'") is not none {
    fail error.conflict("The last feud that you declared is still open.", code: "feud_still_open")
  }

  // now() is when the transaction began, which may have been long before its turn.
  surrender = tx.one<Int>("""
    select id from {access.feuds()}
    where ending = 'surrender' and ended_at > statement_timestamp() - {24h}
      and {leader.guild_id} = case winner when 'attackers' then defender_id else attacker_id end
    limit 1
    """)
  if surrender is not none {
    fail error.conflict(
      "A guild can't declare a feud for 24 hours after it surrenders.",
      code: "recently_surrendered",
    )
  }
}

// It goes in batches, since a long chronicle takes several times its own size to send at once.
fn save_chronicle(edit tx: Tx, leader: Leader, feud: Feud, entries: [Entry]) {
  var saved = 0
  for batch in entries.chunks(2000) {
    stored = List.filled_by(batch.size, at => {
      StoredEntry { feud_id: feud.id, position: saved + at, entry: batch[at] }
    })

    saved += tx.insert_all(access.chronicles_to_write(leader), stored)
  }
}

// Broken treaties end, and every treaty that the chronicle names becomes public.
fn update_treaties(edit tx: Tx, turn: Turn, entries: [Entry]) {
  var broken = List<Text>(), named = List<Text>()
  for entry in entries {
    if entry.kept_treaty_id is some(kept) { named.push(kept) }
    id = entry.treaty_id else continue
    named.push(id)
    if entry.deed == :broke { broken.push(id) }
  }

  rows = access.every_treaty(turn)
  tx.execute("update {rows} set status = 'broken' where id = any({broken})")
  tx.execute("update {rows} set is_secret = false where is_secret and id = any({named})")
}

data Filter is http.Query { guild_id: Int? = none, status: Status? = none }

// The newest come first. A guild's feuds are those that it fought in.
fn list(_: Anyone, filter: Filter, paging: owned.Wanted<200>) -> Page<Feud> {
  var rows = all_feuds()

  // Each status has an index of its own, which Postgres can only count on if that's written out.
  if filter.status == :open { rows = rows.where("status = 'open'") }
  if filter.status == :ended { rows = rows.where("status = 'ended'") }
  if filter.guild_id is some(id) { rows = sides.fought_by(rows, id) }
  db.page<Feud>(rows, "id desc", paging.page())
}

fn show(_: Anyone, edit tx: Tx, id: Int) -> FeudAndSides {
  feud = error.found(tx.find<Feud>(all_feuds(), id))
  with_sides(edit tx, feud)
}

pub fn with_sides(edit tx: Tx, feud: Feud) -> FeudAndSides {
  FeudAndSides {
    feud: format.Flat(feud),
    attackers: sides.guilds_on(edit tx, feud.id, :attackers),
    defenders: sides.guilds_on(edit tx, feud.id, :defenders),
  }
}

fn read_chronicle(_: Anyone, edit tx: Tx, id: Int, paging: owned.Wanted<1000>) -> Page<Entry> {
  feud = error.found(tx.find<Feud>(all_feuds(), id))
  rows = access.chronicles().where("feud_id = {feud.id}")
  page = tx.page<StoredEntry>(rows, "position", paging.page())
  Page { items: page.items.map(stored => copy stored.entry), next: page.next }
}
