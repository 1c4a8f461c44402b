// A treaty begins as one leader's proposal to another guild.
import codec
import error
import json { Json }
import sql { Row }
import server/db { Page, Tx }
import server/http { Created, IfSignedIn }
import server/owned
import server/row_ids { Id }
import server/verbs { Verbs }
import ./access { Guild, Leader, Treaties }
import ./pledge { Kind }

pub fn add_routes(edit router: http.Router<Text>) {
  router.read("GET /treaties", list)
  router.read("GET /treaties/:id", show)
  router.change("POST /treaties", propose)
  router.change("DELETE /treaties/:id", drop_proposal)
}

type Status = proposed | active | renounced | broken
Status is Json
Status is Row

data Treaty is Json, Row {
  id: Id<Treaties>,
  kind: Kind,
  proposer_id: Int,
  recipient_id: Int,
  is_secret: Bool,
  status: Status,
  proposed_at: Moment,
  signed_at: Moment?,
}

data Filter is http.Query { guild_id: Int? = none, status: Status? = none }

fn list(viewer: IfSignedIn<Text>, filter: Filter, paging: owned.Wanted<200>) -> Page<Treaty> {
  var rows = access.visible_treaties(viewer)
  if filter.guild_id is some(id) { rows = rows.where("{id} in (proposer_id, recipient_id)") }
  if filter.status is some(status) { rows = rows.where("status = {status}") }
  db.page<Treaty>(rows, "proposed_at, id", paging.page())
}

fn show(viewer: IfSignedIn<Text>, id: Str) -> Treaty {
  error.found(db.find<Treaty>(access.visible_treaties(viewer), id))
}

// `is_secret` has no default, so that nobody publishes a treaty by leaving it out.
data Proposal is Json { kind: Kind, recipient_id: Int, is_secret: Bool }

fn propose(leader: Leader, edit tx: Tx, proposal: Proposal) -> Created<Treaty> {
  if proposal.recipient_id == leader.guild_id {
    fail error.bad_request("A guild can't make a treaty with itself.", code: "same_guild")
  }

  check_parties(edit tx, proposal.kind, leader.guild_id, proposal.recipient_id)
  Created(
    tx.execute_one<Treaty>("""
      insert into {access.own_treaties(leader)} (id, kind, proposer_id, recipient_id, is_secret)
      values ({codec.hex(Random.bytes(16))}, {proposal.kind}, {leader.guild_id},
        {proposal.recipient_id}, {proposal.is_secret})
      on conflict do nothing returning *
      """)
      else fail error.conflict(
        "These guilds already have such a treaty, or a proposal for one.",
        code: "treaty_exists",
      )
  )
}

// Both guilds have to exist, and an oath is only sworn to a larger one.
fn check_parties(edit tx: Tx, kind: Kind, proposer_id: Int, recipient_id: Int) {
  proposer = error.found(tx.find<Guild>(access.guilds(), proposer_id))
  recipient = error.found(tx.find<Guild>(access.guilds(), recipient_id))
  if kind == :oath and recipient.members <= proposer.members {
    fail error.conflict("An oath can only be sworn to a larger guild.", code: "liege_not_larger")
  }
}

// The proposer withdraws it, or the recipient declines it.
fn drop_proposal(leader: Leader, edit tx: Tx, id: Str) {
  treaty = error.found(tx.find<Treaty>(access.own_treaties(leader), id))
  check_is_proposal(treaty)
  tx.delete(access.own_treaties(leader), treaty)
}

fn check_is_proposal(treaty: Treaty) {
  if treaty.status != :proposed {
    fail error.conflict("That treaty has already been signed.", code: "already_signed")
  }
}
