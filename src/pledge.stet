// The treaties that are in force, and how they rank against each other. This is all that a cascade
// knows of them.
import json { Json }
import sql { Row }
import ./rules

pub table Kind | strength: Int | title: Str {
  oath         | 3             | "oath of loyalty"
  neutrality   | 2             | "promise of neutrality"
  pact         | 1             | "defense pact"
}

pub Kind is Json
pub Kind is Row

// In an oath, the proposer is the vassal and the recipient is its liege. The other kinds bind both
// guilds alike.
pub data Pledge { id: Text, kind: Kind, proposer_id: Int, recipient_id: Int, is_secret: Bool }
pub Pledge is Row

pub fn Pledge.has_party(self, guild: Int) -> Bool {
  guild == @proposer_id or guild == @recipient_id
}

// The other guild, given one of the two.
pub fn Pledge.partner_of(self, guild: Int) -> Int {
  if guild == @proposer_id { @recipient_id } else { @proposer_id }
}

// Whether this party has promised to fight beside its partner.
pub fn Pledge.owes_help(self, guild: Int) -> Bool {
  match @kind {
    :oath => guild == @proposer_id
    :neutrality => false
    :pact => true
  }
}

// Pledges from the oldest to the newest. A pledge is known by its position, so no two are the same
// age. `positions` lists each guild's own.
pub type Ledger { pub readonly pledges: List<Pledge>, positions: Map<Int, List<Size>> }
  claim is_index_of(@positions, @pledges)

spec fn is_index_of(positions: Map<Int, List<Size>>, pledges: [Pledge]) -> Bool {
  every guild: Int {
    every at: Size {
      (positions.get(guild) is some(own) and own.has(at))
        == (at < pledges.size and pledges[at].has_party(guild))
    }
  }
}

pub fn Ledger.new(take oldest_first: List<Pledge>) -> Ledger {
  claim result.pledges == old oldest_first

  var positions = Map<Int, List<Size>>()
  for at, pledge in oldest_first {
    invariant is_index_of(positions, oldest_first[..at])

    positions.get_or_insert(pledge.proposer_id, []).push(at)
    positions.get_or_insert(pledge.recipient_id, []).push(at)
  }

  Ledger { pledges: oldest_first, positions }
}

pub fn Ledger.positions_of(self, guild: Int) -> [Size] {
  claim every at in result { at < @pledges.size and @pledges[at].has_party(guild) }
  claim every at in 0..@pledges.size {
    if @pledges[at].has_party(guild) { result.has(at) }
  }

  if @positions.get(guild) is some(own) { own[..] } else { [] }
}

// The stronger promise wins, and between equally strong ones, the older.
pub fn Ledger.outranks(self, one: Size, other: Size) -> Bool {
  require one < @pledges.size and other < @pledges.size
  claim result == rules.beats(@pledges, one, other)

  (mine, theirs) = (@pledges[one].kind.strength, @pledges[other].kind.strength)
  mine > theirs or (mine == theirs and one < other)
}

// The position of the guild's pledge that outranks all its others, among those that apply.
pub fn Ledger.strongest(self, guild: Int, applies: fn(Pledge) -> Bool) -> Size? {
  claim if result is some(best) {
    best < @pledges.size and @pledges[best].has_party(guild) and applies(@pledges[best])
  }

  claim every at in 0..@pledges.size {
    if @pledges[at].has_party(guild) and applies(@pledges[at]) {
      result is some(best) and (best == at or rules.beats(@pledges, best, at))
    }
  }

  var best: Size? = none
  own = @positions_of(guild)
  for done, at in own {
    invariant every seen in own[..done] {
      if applies(@pledges[seen]) {
        best is some(held) and (held == seen or rules.beats(@pledges, held, seen))
      }
    }

    if not applies(@pledges[at]) { continue }
    if not (best is some(held) and @outranks(held, at)) { best = at }
  }

  best
}
