// How a feud ends. Its two original parties can make peace or surrender, and rulings.stet has the
// game's way. None of them waits for other guilds' declarations.
import error
import sql
import server/db { Tx }
import server/http
import server/row
import ./access { Caller, Feuds, Leader }
import ./cascade { Side }
import ./feuds { Ending, Feud, FeudAndSides }
import ./waiting

pub fn add_routes(edit router: http.Router<Caller>) {
  waiting.change(edit router, "POST /feuds/:id/peace", :feud_endings, offer_peace)
  waiting.change(edit router, "DELETE /feuds/:id/peace", :feud_endings, withdraw_offer)
  waiting.change(edit router, "POST /feuds/:id/surrender", :feud_endings, surrender)
}

// A feud that stays open until the commit, unless this transaction ends it.
pub check LockedFeud { feud: Feud }

// It's none if the feud isn't among `rows`.
pub fn lock_open(edit tx: Tx, rows: sql.Writable<Feuds, sql.Everyone>, id: Int) -> LockedFeud? {
  feud = try tx.find_for_update<Feud>(rows, id)
  if feud.status == :ended {
    fail error.conflict("That feud has already ended.", code: "feud_ended")
  }

  LockedFeud { feud }
}

pub fn end(
  edit tx: Tx,
  rows: sql.Writable<Feuds, sql.Everyone>,
  locked: LockedFeud,
  ending: Ending,
  winner: Side?,
) -> FeudAndSides {
  waiting.begin_dated_change(edit tx)
  ended = row.required(tx.execute_one<Feud>("""
    update {rows} set status = 'ended', ended_at = clock_timestamp(), ending = {ending},
      winner = {winner}, peace_offered_by = null
    where id = {locked.feud.id} returning *
    """))
  feuds.with_sides(edit tx, ended)
}

fn lock_own(edit tx: Tx, leader: Leader, id: Int) -> LockedFeud {
  _ = error.found(tx.find<Feud>(access.feuds(), id))
  lock_open(edit tx, access.feuds_to_settle(leader), id)
    else fail error.new(403, "Only a feud's two original parties can end it.", code: "not_a_party")
}

fn set_offer(edit tx: Tx, leader: Leader, locked: LockedFeud, by: Int?) -> FeudAndSides {
  changed = Feud { ..locked.feud, peace_offered_by: by }
  tx.save(access.feuds_to_settle(leader), locked.feud, changed)
  feuds.with_sides(edit tx, changed)
}

fn offer_peace(leader: Leader, edit tx: Tx, id: Int) -> FeudAndSides {
  locked = lock_own(edit tx, leader, id)
  if locked.feud.peace_offered_by is some(guild) and guild != leader.guild_id {
    return end(edit tx, access.feuds_to_settle(leader), locked, :peace, winner: none)
  }

  set_offer(edit tx, leader, locked, by: leader.guild_id)
}

fn withdraw_offer(leader: Leader, edit tx: Tx, id: Int) -> FeudAndSides {
  locked = lock_own(edit tx, leader, id)
  if locked.feud.peace_offered_by != leader.guild_id {
    return feuds.with_sides(edit tx, locked.feud)
  }

  set_offer(edit tx, leader, locked, by: none)
}

fn surrender(leader: Leader, edit tx: Tx, id: Int) -> FeudAndSides {
  locked = lock_own(edit tx, leader, id)
  winner: Side = if locked.feud.attacker_id == leader.guild_id { :defenders } else { :attackers }
  end(edit tx, access.feuds_to_settle(leader), locked, :surrender, winner)
}
