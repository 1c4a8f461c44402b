// The treaties that are in force, and how they rank against each other. This is all that a cascade
// knows of them.
import json { Json }
import sql { Row }

pub table Kind | strength: Int | title: Str {
  oath         | 3             | "oath of loyalty"
  neutrality   | 2             | "promise of neutrality"
  pact         | 1             | "defense pact"
}

pub Kind is Json
pub Kind is Row

// In an oath, the proposer is the vassal and the recipient is its liege. The other kinds bind both
// guilds alike.
pub data Pledge { id: Text, kind: Kind, proposer_id: Int, recipient_id: Int, is_secret: Bool }
pub Pledge is Row

pub fn Pledge.has_party(self, guild: Int) -> Bool {
  guild == @proposer_id or guild == @recipient_id
}

// The other guild, given one of the two.
pub fn Pledge.partner_of(self, guild: Int) -> Int {
  if guild == @proposer_id { @recipient_id } else { @proposer_id }
}

// Whether this party has promised to fight beside its partner.
pub fn Pledge.owes_help(self, guild: Int) -> Bool {
  match @kind {
    :oath => guild == @proposer_id
    :neutrality => false
    :pact => true
  }
}

// Pledges from the oldest to the newest. A pledge is known by its position, so no two are the same
// age. `positions` lists each guild's own.
pub type Ledger { pub readonly pledges: List<Pledge>, positions: Map<Int, List<Size>> }

pub fn Ledger.new(take oldest_first: List<Pledge>) -> Ledger {
  var positions = Map<Int, List<Size>>()
  for at, pledge in oldest_first {
    positions.get_or_insert(pledge.proposer_id, []).push(at)
    positions.get_or_insert(pledge.recipient_id, []).push(at)
  }

  Ledger { pledges: oldest_first, positions }
}

pub fn Ledger.positions_of(self, guild: Int) -> [Size] {
  if @positions.get(guild) is some(own) { own[..] } else { [] }
}

// The stronger promise wins, and between equally strong ones, the older.
pub fn Ledger.outranks(self, one: Size, other: Size) -> Bool {
  (mine, theirs) = (@pledges[one].kind.strength, @pledges[other].kind.strength)
  mine > theirs or (mine == theirs and one < other)
}

// The position of the guild's pledge that outranks all its others, among those that apply.
pub fn Ledger.strongest(self, guild: Int, applies: fn(Pledge) -> Bool) -> Size? {
  var best: Size? = none
  for at in @positions_of(guild) {
    if not applies(@pledges[at]) { continue }
    if not (best is some(held) and @outranks(held, at)) { best = at }
  }

  best
}
