// The sides that guilds have taken in the open feuds, and how those bar them from a side in a new
// one.
part allegiance_proofs

import sql { Row }
import ./cascade { Call, Place, Roll, Side }
import ./pledge { Ledger, Pledge }
import ./rules { bars, beats }

pub data OpenFeud { id: Int, attackers: List<Int>, defenders: List<Int> }
pub OpenFeud is Row

// For a guild and a side, the open feuds in which it's on that side. An older feud has a lower id.
pub type Allegiances { feud_ids: Map<(Int, Side), List<Int>> }

pub spec fn Allegiances.has(self, feud: Int, guild: Int, side: Side) -> Bool {
  @feud_ids.get((guild, side)) is some(ids) and ids.has(feud)
}

pub fn Allegiances.new() -> Allegiances {
  claim every feud: Int {
    every guild: Int {
      every side: Side { not result.has(feud, guild, side) }
    }
  }

  Allegiances { feud_ids: Map() }
}

pub fn Allegiances.add(edit self, feud: OpenFeud) {
  claim every id: Int {
    every guild: Int {
      every side: Side {
        members = if side == :attackers { feud.attackers } else { feud.defenders }
        @has(id, guild, side)
          == ((old self).has(id, guild, side) or (id == feud.id and members.has(guild)))
      }
    }
  }

  @add_side(feud.id, :attackers, feud.attackers)
  @add_side(feud.id, :defenders, feud.defenders)
}

fn Allegiances.add_side(edit self, feud: Int, side: Side, members: [Int]) {
  claim is_grown(old self, self, feud, side, members)

  for done, guild in members {
    invariant is_grown(old self, self, feud, side, members[..done])

    @feud_ids.get_or_insert((guild, side), []).push(feud)
  }
}

fn Allegiances.feuds_of(self, guild: Int, side: Side) -> [Int] {
  claim every feud: Int { result.has(feud) == @has(feud, guild, side) }

  if @feud_ids.get((guild, side)) is some(ids) { ids[..] } else { [] }
}

// How an open feud's guilds have lined up in the new one. Each has either stayed an attacker or a
// defender, or swapped the one for the other. Two of them are beside an enemy or against a comrade
// just if one swapped and the other didn't. So for each feud's id, and whether it swapped, it's
// enough to know the first guild that joined.
pub type Lineup { first: Map<(Int, Bool), Int> }

pub fn Lineup.new() -> Lineup { Lineup { first: Map() } }

// Adds a guild to the roll that this is the lineup of.
pub fn Lineup.enroll(
  edit self,
  ledger: Ledger,
  open: Allegiances,
  edit roll: Roll,
  guild: Int,
  place: Place,
) {
  proved require @is_of(ledger.pledges, open, roll) and not roll.has(guild)
  proved require place.honored is none or (place.honored is some(at) and at < ledger.pledges.size)
  proved require every _, earlier in roll { is_no_later(ledger.pledges, earlier, place) }
  claim @is_of(ledger.pledges, open, roll)
  claim every other: Int {
    roll.get(other) == if other == guild { some(place) } else { (old roll).get(other) }
  }

  roll[guild] = place
  for former in [Side.attackers, :defenders] {
    @note(open.feuds_of(guild, former), former != place.side, guild)
  }
}

fn Lineup.note(edit self, feuds: [Int], has_swapped: Bool, guild: Int) {
  claim is_noted(old self, self, feuds, has_swapped, guild)

  for done, feud in feuds {
    invariant is_noted(old self, self, feuds[..done], has_swapped, guild)

    _ = @first.get_or_insert((feud, has_swapped), guild)
  }
}

// The oldest feud that bars a guild from answering a call, at the time that the call is weighed.
pub fn Lineup.oldest_bar(self, ledger: Ledger, open: Allegiances, roll: Roll, call: Call) -> Int? {
  proved require @is_of(ledger.pledges, open, roll) and call.at < ledger.pledges.size
  claim never panics
  claim if result is some(feud) {
    bars(ledger.pledges, open, roll, feud, call.guild, call.side, call.round, call.at)
  }

  claim every feud: Int {
    if bars(ledger.pledges, open, roll, feud, call.guild, call.side, call.round, call.at) {
      result is some(oldest) and oldest <= feud
    }
  }

  var oldest: Int? = none
  for former in [Side.attackers, :defenders] {
    spec before = oldest
    feuds = open.feuds_of(call.guild, former)
    for done, feud in feuds {
      invariant if before is some(earlier) { oldest is some(held) and held <= earlier }
      invariant oldest == before
        or (oldest is some(held)
          and feuds.has(held)
          and @is_at_odds(ledger, roll, call, held, former))
      invariant every seen in feuds[..done] {
        if @is_at_odds(ledger, roll, call, seen, former) { oldest is some(held) and held <= seen }
      }

      if oldest is some(held) and held <= feud { continue }
      if @is_at_odds(ledger, roll, call, feud, former) { oldest = feud }
    }
  }

  oldest
}

// Whether a guild that lined up the other way had joined by the time that the call was weighed.
fn Lineup.is_at_odds(
  self,
  ledger: Ledger,
  roll: Roll,
  call: Call,
  feud: Int,
  former: Side,
) -> Bool {
  other = @first.get((feud, former == call.side)) else return false
  place = roll.get(other) else panic("a lineup's guilds are on its roll")
  place.round < call.round
    or (place.round == call.round and place.honored is some(at) and ledger.outranks(at, call.at))
}
