// The terms of the claims in allegiance.stet. Nothing here runs.
part of allegiance

// `after` is `before` with `members` on this side of this feud.
spec fn is_grown(
  before: Allegiances,
  after: Allegiances,
  feud: Int,
  side: Side,
  members: [Int],
) -> Bool {
  every id: Int {
    every guild: Int {
      every own: Side {
        after.has(id, guild, own)
          == (before.has(id, guild, own) or (id == feud and own == side and members.has(guild)))
      }
    }
  }
}

// Each guild in the lineup is on the roll, and lined up as it says. Each guild on the roll is in it
// for all of its open feuds, or else one that lined up the same way and joined no later is.
pub spec fn Lineup.is_of(self, pledges: [Pledge], open: Allegiances, roll: Roll) -> Bool {
  (every _, place in roll {
    place.honored is none or (place.honored is some(at) and at < pledges.size)
  })
    and (every feud: Int {
      every has_swapped: Bool {
        if @first.get((feud, has_swapped)) is some(guild) {
          roll.get(guild) is some(place)
            and open.has(feud, guild, former_side(place.side, has_swapped))
        }
      }
    })
    and every guild, place in roll {
      every feud: Int {
        every former: Side {
          if open.has(feud, guild, former) {
            @first.get((feud, former != place.side)) is some(other)
              and roll.get(other) is some(earlier)
              and is_no_later(pledges, earlier, place)
          }
        }
      }
    }
}

spec fn former_side(side: Side, has_swapped: Bool) -> Side {
  if has_swapped == (side == :attackers) { :defenders } else { :attackers }
}

pub spec fn is_no_later(pledges: [Pledge], one: Place, other: Place) -> Bool {
  if one.round != other.round { return one.round < other.round }
  theirs = other.honored else return true
  one.honored is some(own) and (own == theirs or beats(pledges, own, theirs))
}

// `after` is `before` with this guild, for each of `feuds` that had nobody lined up this way.
spec fn is_noted(
  before: Lineup,
  after: Lineup,
  feuds: [Int],
  has_swapped: Bool,
  guild: Int,
) -> Bool {
  every feud: Int {
    every way: Bool {
      is_new = way == has_swapped and feuds.has(feud) and not before.first.has((feud, way))
      after.first.get((feud, way))
        == if is_new { some(guild) } else { before.first.get((feud, way)) }
    }
  }
}
