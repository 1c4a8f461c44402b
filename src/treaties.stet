// A treaty begins as one leader's proposal to another guild. It binds both once the other leader
// has signed it, until one of them renounces it or a feud breaks it.
import codec
import error
import json { Json }
import sql { Row }
import server/db { Page, Tx }
import server/http { Created, IfSignedIn }
import server/owned
import server/row
import server/row_ids { Id }
import server/verbs { Verbs }
import ./access { Caller, Guild, Leader, Treaties }
import ./pledge { Kind, Pledge }
import ./waiting { Turn }

pub fn add_routes(edit router: http.Router<Caller>) {
  router.read("GET /treaties", list)
  router.read("GET /treaties/:id", show)
  waiting.change(edit router, "POST /treaties", :other_writes, propose)
  waiting.change(edit router, "DELETE /treaties/:id", :other_writes, drop_proposal)
  waiting.change(edit router, "POST /treaties/:id/sign", :other_writes, sign)
  waiting.change(edit router, "POST /treaties/:id/renounce", :declarations, renounce)
}

type Status = proposed | active | renounced | broken
Status is Json
Status is Row

data Treaty is Json, Row {
  id: Id<Treaties>,
  kind: Kind,
  proposer_id: Int,
  recipient_id: Int,
  is_secret: Bool,
  status: Status,
  proposed_at: Moment,
  signed_at: Moment?,
  renounced_by: Int?,
}

// Those of `rows` that bind their parties now, from the oldest to the newest.
pub fn in_force(edit tx: Tx, rows: sql.Rows<Treaties>) -> List<Pledge> {
  tx.all<Pledge>("""
    select id, kind, proposer_id, recipient_id, is_secret from {rows}
    where status = 'active' order by seniority
    """)
}

data Filter is http.Query { guild_id: Int? = none, status: Status? = none }

fn list(viewer: IfSignedIn<Caller>, filter: Filter, paging: owned.Wanted<200>) -> Page<Treaty> {
  var rows = access.visible_treaties(viewer)
  if filter.guild_id is some(id) { rows = rows.where("{id} in (proposer_id, recipient_id)") }
  if filter.status is some(status) { rows = rows.where("status = {status}") }
  db.page<Treaty>(rows, "proposed_at, id", paging.page())
}

fn show(viewer: IfSignedIn<Caller>, id: Str) -> Treaty {
  error.found(db.find<Treaty>(access.visible_treaties(viewer), id))
}

// `is_secret` has no default, so that nobody publishes a treaty by leaving it out.
data Proposal is Json { kind: Kind, recipient_id: Int, is_secret: Bool }

fn propose(leader: Leader, edit tx: Tx, proposal: Proposal) -> Created<Treaty> {
  if proposal.recipient_id == leader.guild_id {
    fail error.bad_request("A guild can't make a treaty with itself.", code: "same_guild")
  }

  check_parties(edit tx, proposal.kind, leader.guild_id, proposal.recipient_id)
  check_quota(edit tx, leader)
  check_is_new(edit tx, leader, proposal)
  Created(
    tx.execute_one<Treaty>("""
      insert into {access.own_treaties(leader)} (id, kind, proposer_id, recipient_id, is_secret)
      values ({codec.hex(Random.bytes(16))}, {proposal.kind}, {leader.guild_id},
        {proposal.recipient_id}, {proposal.is_secret})
      on conflict do nothing returning *
      """)
      else fail treaty_exists()
  )
}

// The insert would find such a treaty too, but only after waiting for a declaration that's ending
// it. After this it can only meet a new proposal, which this guild would have to sign.
fn check_is_new(edit tx: Tx, leader: Leader, proposal: Proposal) {
  (one, other) = (leader.guild_id, proposal.recipient_id)
  existing = tx.one<Int>("""
    select 1 from {access.own_treaties(leader)}
    where least(proposer_id, recipient_id) = {min(one, other)}
      and greatest(proposer_id, recipient_id) = {max(one, other)}
      and kind = {proposal.kind} and status in ('proposed', 'active')
    """)
  if existing is not none { fail treaty_exists() }
}

fn treaty_exists() -> error.Error {
  error.conflict(
    "These guilds already have such a treaty, or a proposal for one.",
    code: "treaty_exists",
  )
}

// Both guilds have to exist, and an oath is only sworn to a larger one.
fn check_parties(edit tx: Tx, kind: Kind, proposer_id: Int, recipient_id: Int) {
  proposer = error.found(tx.find<Guild>(access.guilds(), proposer_id))
  recipient = error.found(tx.find<Guild>(access.guilds(), recipient_id))
  if kind == :oath and recipient.members <= proposer.members {
    fail error.conflict("An oath can only be sworn to a larger guild.", code: "liege_not_larger")
  }
}

const max_open_treaties = 200

// This counts only what the guild has agreed to, so that others can't fill its quota with
// proposals. It never looks at the other party's count, which would give away that guild's secret
// treaties.
fn check_quota(edit tx: Tx, leader: Leader) {
  open = row.required(tx.one<Int>("""
    select count(*) from {access.own_treaties(leader)}
    where status = 'active' or (status = 'proposed' and proposer_id = {leader.guild_id})
    """))
  if open >= max_open_treaties {
    fail error.conflict(
      "A guild can have at most {max_open_treaties} treaties and proposals.",
      code: "too_many_treaties",
    )
  }
}

// A proposal is locked, since the other party may be acting on it too. A signed treaty isn't, since
// it only changes during a Turn, and a declaration may have it locked for a long time.
fn find_own(edit tx: Tx, leader: Leader, id: Str) -> Treaty {
  rows = access.own_treaties(leader)
  if tx.find_for_update<Treaty>(rows.where("status = 'proposed'"), id) is some(proposal) {
    return proposal
  }

  error.found(tx.find<Treaty>(rows, id))
}

// The proposer withdraws it, or the recipient declines it.
fn drop_proposal(leader: Leader, edit tx: Tx, id: Str) {
  treaty = find_own(edit tx, leader, id)
  check_is_proposal(treaty)
  tx.delete(access.own_treaties(leader), treaty)
}

fn check_is_proposal(treaty: Treaty) {
  if treaty.status != :proposed {
    fail error.conflict("That treaty has already been signed.", code: "already_signed")
  }
}

// A treaty's age runs from here, and not from before any wait for a lock. The guilds' sizes may
// have changed since it was proposed.
fn sign(leader: Leader, edit tx: Tx, id: Str) -> Treaty {
  treaty = find_own(edit tx, leader, id)
  if treaty.recipient_id != leader.guild_id {
    fail error.new(403, "Only the other guild can sign your proposal.", code: "not_recipient")
  }

  check_is_proposal(treaty)
  check_parties(edit tx, treaty.kind, treaty.proposer_id, treaty.recipient_id)
  check_quota(edit tx, leader)
  waiting.begin_dated_change(edit tx)
  row.required(tx.execute_one<Treaty>("""
    update {access.own_treaties(leader)}
    set status = 'active', signed_at = clock_timestamp(), seniority = nextval('treaty_seniority')
    where id = {id} returning *
    """))
}

fn renounce(turn: Turn, edit tx: Tx, id: Str) -> Treaty {
  leader = turn.leader
  treaty = find_own(edit tx, leader, id)
  if treaty.status != :active {
    fail error.conflict("That treaty isn't in force.", code: "not_active")
  }

  renounced = Treaty { ..copy treaty, status: :renounced, renounced_by: leader.guild_id }
  tx.save(access.own_treaties(leader), treaty, renounced)
  renounced
}
