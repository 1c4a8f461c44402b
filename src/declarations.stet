// Declaring a real feud. It's played out at once through every treaty in force, secret or not.
import error
import format
import json { Json }
import server/db { Tx }
import server/http { Created }
import server/row
import ./access { Caller, Leader }
import ./allegiance { Allegiances }
import ./chronicle { Entry }
import ./feuds { Feud, FeudAndSides, StoredEntry }
import ./guilds
import ./outcome { Outcome }
import ./pledge { Pledge }
import ./sides
import ./treaties
import ./waiting { Turn }

// A cascade can reach every guild in the game, and so can each open feud. So it gets more room than
// other requests.
pub fn add_routes(edit router: http.Router<Caller>) {
  roomy = http.Options { cpu: 60s, memory: 3 << 30 }
  router.with(roomy, group => waiting.change(edit group, "POST /feuds", :declarations, declare))
}

data Declaration is Json { defender_id: Int }

fn declare(turn: Turn, edit tx: Tx, declaration: Declaration) -> Created<FeudAndSides> {
  leader = turn.leader
  (attacker, defender) = (leader.guild_id, declaration.defender_id)
  guilds.check_defender(edit tx, attacker, defender)
  check_quota(edit tx, leader)

  // No other feud can open during this turn, so what's checked next stays true.
  check_apart(edit tx, attacker, defender)
  check_free_to_declare(edit tx, leader)

  // Postgres would otherwise end the transaction if the cascade took over 3 s.
  tx.execute("set local idle_in_transaction_session_timeout = '60s'")

  (declared_at, open, pledges) = date_feud(edit tx, turn)
  resolved = outcome.resolve(pledges, open, attacker, defender)
  entries = chronicle.write(resolved, guilds.names(edit tx, resolved.guilds_involved()))
  saved = save_feud(edit tx, leader, resolved, declared_at)
  save_chronicle(edit tx, leader, saved.feud.value, entries)
  update_treaties(edit tx, turn, entries)
  Created(saved)
}

// Returns the feud's date, with the open feuds and the treaties as they were at that moment.
// Signings and endings go on meanwhile, so the order of these steps matters.
fn date_feud(edit tx: Tx, turn: Turn) -> (Moment, Allegiances, List<Pledge>) {
  // First take the date, along with the feuds that may be open at it.
  listed = sides.list_open(edit tx)
  declared_at = listed.listed_at

  // Then wait for any change that has an earlier date and hasn't committed yet.
  waiting.wait_for_dated_changes(edit tx)

  // Only then read. That also finds changes with later dates, which are left out.
  open = sides.load_open(edit tx, listed)
  signed = access.every_treaty(turn).read_only().where("signed_at <= {declared_at}")
  (declared_at, open, treaties.in_force(edit tx, signed))
}

// ## Who may declare

const max_feuds_a_day = 50

// Chronicles are kept for ever, and each may have an entry for every guild.
fn check_quota(edit tx: Tx, leader: Leader) {
  recent = row.required(
    tx.one<Int>("select count(*) from {access.own_feuds(leader)} where declared_at > now() - {24h}")
  )
  if recent >= max_feuds_a_day {
    fail error.new(
      429,
      "A guild can declare at most {max_feuds_a_day} feuds in 24 hours.",
      code: "too_many_feuds",
    )
  }
}

// The two mustn't be enemies or comrades.
pub fn check_apart(edit tx: Tx, attacker: Int, defender: Int) {
  shared_feuds = sides.fought_by(sides.fought_by(feuds.all_feuds(), attacker), defender)
  if tx.one<Int>("select 1 from {shared_feuds} feud where status = 'open' limit 1") is not none {
    fail error.conflict("These guilds are already in a feud.", code: "already_in_feud")
  }
}

fn check_free_to_declare(edit tx: Tx, leader: Leader) {
  if tx.one<Int>("select 1 from {access.own_feuds(leader)} where status = 'open'") is not none {
    fail error.conflict("The last feud that you declared is still open.", code: "feud_still_open")
  }

  // now() is when the transaction began, which may have been long before its turn.
  surrender = tx.one<Int>("""
    select id from {access.feuds()}
    where ending = 'surrender' and ended_at > statement_timestamp() - {24h}
      and {leader.guild_id} = case winner when 'attackers' then defender_id else attacker_id end
    limit 1
    """)
  if surrender is not none {
    fail error.conflict(
      "A guild can't declare a feud for 24 hours after it surrenders.",
      code: "recently_surrendered",
    )
  }
}

// ## Saving

// The sides are saved here and in the chronicle. sides.stet says why.
fn save_feud(edit tx: Tx, leader: Leader, resolved: Outcome, declared_at: Moment) -> FeudAndSides {
  (attackers, defenders) = (resolved.guilds_on(:attackers), resolved.guilds_on(:defenders))
  feud = row.required(tx.execute_one<Feud>("""
    insert into {access.own_feuds(leader)}
      (attacker_id, defender_id, declared_at, status, attackers, defenders)
    values ({resolved.attacker}, {resolved.defender}, {declared_at}, 'open',
      {attackers}::int8[], {defenders}::int8[])
    returning *
    """))

  FeudAndSides { feud: format.Flat(feud), attackers, defenders }
}

// It goes in batches, since a long chronicle takes several times its own size to send at once.
fn save_chronicle(edit tx: Tx, leader: Leader, feud: Feud, entries: [Entry]) {
  var saved = 0
  for batch in entries.chunks(2000) {
    stored = List.filled_by(batch.size, at => {
      StoredEntry { feud_id: feud.id, position: saved + at, entry: batch[at] }
    })

    saved += tx.insert_all(access.chronicles_to_write(leader), stored)
  }
}

// Broken treaties end, and every treaty that the chronicle names becomes public.
fn update_treaties(edit tx: Tx, turn: Turn, entries: [Entry]) {
  var broken = List<Text>(), named = List<Text>()
  for entry in entries {
    if entry.kept_treaty_id is some(kept) { named.push(kept) }
    id = entry.treaty_id else continue
    named.push(id)
    if entry.deed == :broke { broken.push(id) }
  }

  rows = access.every_treaty(turn)
  tx.execute("update {rows} set status = 'broken' where id = any({broken})")
  tx.execute("update {rows} set is_secret = false where is_secret and id = any({named})")
}
