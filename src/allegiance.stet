// The sides that guilds have taken in the open feuds, and how those bar them from a side in a new
// one.
import sql { Row }
import ./cascade { Call, Place, Roll, Side }
import ./pledge { Ledger }

pub data OpenFeud { id: Int, attackers: List<Int>, defenders: List<Int> }
pub OpenFeud is Row

// For a guild and a side, the open feuds in which it's on that side. An older feud has a lower id.
pub type Allegiances { feud_ids: Map<(Int, Side), List<Int>> }

pub fn Allegiances.new() -> Allegiances { Allegiances { feud_ids: Map() } }

pub fn Allegiances.add(edit self, feud: OpenFeud) {
  for guild in feud.attackers {
    @feud_ids.get_or_insert((guild, :attackers), []).push(feud.id)
  }

  for guild in feud.defenders {
    @feud_ids.get_or_insert((guild, :defenders), []).push(feud.id)
  }
}

fn Allegiances.feuds_of(self, guild: Int, side: Side) -> [Int] {
  if @feud_ids.get((guild, side)) is some(ids) { ids[..] } else { [] }
}

// How an open feud's guilds have lined up in the new one. Each has either stayed an attacker or a
// defender, or swapped the one for the other. Two of them are beside an enemy or against a comrade
// just if one swapped and the other didn't. So for each feud's id, and whether it swapped, it's
// enough to know the first guild that joined.
pub type Lineup { first: Map<(Int, Bool), Int> }

pub fn Lineup.new() -> Lineup { Lineup { first: Map() } }

// Guilds have to be noted in the order that they join.
pub fn Lineup.note(edit self, open: Allegiances, guild: Int, side: Side) {
  for former in Side.all {
    for feud in open.feuds_of(guild, former) {
      _ = @first.get_or_insert((feud, former != side), guild)
    }
  }
}

// The oldest feud that bars a guild from answering a call, at the time that it is weighed.
pub fn Lineup.oldest_bar(self, ledger: Ledger, open: Allegiances, roll: Roll, call: Call) -> Int? {
  var oldest: Int? = none
  for former in Side.all {
    for feud in open.feuds_of(call.guild, former) {
      if oldest is some(held) and held <= feud { continue }
      other = @first.get((feud, former == call.side)) else continue
      if roll.get(other) is some(place) and is_ahead_of(ledger, place, call) { oldest = feud }
    }
  }

  oldest
}

// The guild in this place had joined by the time that the call was weighed.
fn is_ahead_of(ledger: Ledger, place: Place, call: Call) -> Bool {
  place.round < call.round
    or (place.round == call.round and place.honored is some(at) and ledger.outranks(at, call.at))
}
