// Why the claims in cascade.stet hold. A guild's choice depends only on those who had joined when
// its calls were weighed, so those who join later can't make it wrong.
part of cascade

// Each of the newcomer's partners is in the feud, or else among `partners`.
spec fn covers_partners(pledges: [Pledge], roll: Roll, partners: Set<Int>, newcomer: Int) -> Bool {
  every pledge in pledges {
    if pledge.has_party(newcomer) {
      roll.has(pledge.partner_of(newcomer)) or partners.has(pledge.partner_of(newcomer))
    }
  }
}

// The rules hold for each round up to `last`, and for the guilds that joined in those.
spec fn is_right_until(
  pledges: [Pledge],
  open: Allegiances,
  roll: Roll,
  attacker: Int,
  defender: Int,
  last: Int,
) -> Bool {
  (every guild, place in roll {
    guild == attacker
      or guild == defender
      or place.round > last
      or (place.round > 0 and honors_strongest(pledges, open, roll, guild, place))
  })
    and every guild: Int {
      every round: Int { round > last or is_prompt(pledges, open, roll, guild, round) }
    }
}

// `after` is `before` with the guilds that joined in `round`.
spec fn grows_by(before: Roll, newcomers: Roll, after: Roll, round: Int) -> Bool {
  (every guild, place in newcomers { not before.has(guild) and place.round == round })
    and every guild: Int {
      after.get(guild) == (newcomers.get(guild) else before.get(guild))
    }
}

// ## Within a round

spec fn is_open(pledges: [Pledge], roll: Roll, round: Int, call: Call) -> Bool {
  call.round == round and is_unrestrained(pledges, roll, call.guild, call.side, round, call.at)
}

// The guild's strongest open call to this side is among `calls`, if it has one.
spec fn has_best(
  pledges: [Pledge],
  roll: Roll,
  calls: [Call],
  guild: Int,
  side: Side,
  round: Int,
) -> Bool {
  every at in 0..pledges.size {
    if is_unrestrained(pledges, roll, guild, side, round, at) {
      any call in calls {
        call.guild == guild and call.side == side and (call.at == at or beats(pledges, call.at, at))
      }
    }
  }
}

spec fn is_strongest_first(pledges: [Pledge], calls: [Call]) -> Bool {
  every later, second in calls {
    every first in calls[..later] { not beats(pledges, second.at, first.at) }
  }
}

// Each of the guild's open calls was open in the round before.
spec fn hears_nothing_new(pledges: [Pledge], roll: Roll, guild: Int, round: Int) -> Bool {
  every side: Side {
    every at in 0..pledges.size {
      if is_unrestrained(pledges, roll, guild, side, round, at) {
        is_unrestrained(pledges, roll, guild, side, round - 1, at)
      }
    }
  }
}

// The guild in this place joined for the pledge at `at`, or for a better one.
spec fn is_as_good(pledges: [Pledge], place: Place, at: Int) -> Bool {
  place.honored is some(honored) and (honored == at or beats(pledges, honored, at))
}

// The guild joined for a call that was open as its round began, and that nobody ahead of it barred.
spec fn was_free(
  pledges: [Pledge],
  open: Allegiances,
  before: Roll,
  now: Roll,
  guild: Int,
  place: Place,
) -> Bool {
  place.honored is some(at)
    and is_unrestrained(pledges, before, guild, place.side, place.round, at)
    and not is_barred(pledges, open, now, guild, place.side, place.round, at)
}

// The call is barred, or its guild has joined for it or for a better one.
spec fn is_settled(pledges: [Pledge], open: Allegiances, roll: Roll, call: Call) -> Bool {
  (roll.get(call.guild) is some(place) and is_as_good(pledges, place, call.at))
    or is_barred(pledges, open, roll, call.guild, call.side, call.round, call.at)
}

spec fn chose_well(
  pledges: [Pledge],
  open: Allegiances,
  roll: Roll,
  guild: Int,
  round: Int,
) -> Bool {
  if roll.get(guild) is some(place) {
    honors_strongest(pledges, open, roll, guild, place)
  } else {
    may_stay_out(pledges, open, roll, guild, round)
  }
}

// A bar holds for every call to that side that's weighed later, whoever joins meanwhile.
proof fn bar_lasts(
  pledges: [Pledge],
  open: Allegiances,
  before: Roll,
  after: Roll,
  guild: Int,
  side: Side,
  round: Int,
  at: Int,
  later: Int,
  weaker: Int,
) {
  require every member, place in before { after.get(member) == place }
  require round < later or (round == later and (at == weaker or beats(pledges, at, weaker)))
  claim if is_barred(pledges, open, before, guild, side, round, at) {
    is_barred(pledges, open, after, guild, side, later, weaker)
  }
}

// `after` is `now` with the guild that answered `call`.
proof fn stays_free(
  pledges: [Pledge],
  open: Allegiances,
  before: Roll,
  now: Roll,
  after: Roll,
  call: Call,
  guild: Int,
  place: Place,
) {
  require every member, own in after {
    now.get(member) == own or (own.round == place.round and own.honored == call.at)
  }

  require is_as_good(pledges, place, call.at) and was_free(pledges, open, before, now, guild, place)
  claim was_free(pledges, open, before, after, guild, place)
}

proof fn stays_settled(
  pledges: [Pledge],
  open: Allegiances,
  before: Roll,
  after: Roll,
  call: Call,
) {
  require every member, place in before { after.get(member) == place }
  require is_settled(pledges, open, before, call)
  claim is_settled(pledges, open, after, call)
}

// Once every call is settled, a guild that was outside has done as it should.
proof fn weighed_well(
  pledges: [Pledge],
  open: Allegiances,
  before: Roll,
  joining: Roll,
  after: Roll,
  calls: [Call],
  guild: Int,
  round: Int,
) {
  require grows_by(before, joining, after, round) and not before.has(guild)
  require may_stay_out(pledges, open, before, guild, round - 1)
  require hears_nothing_new(pledges, before, guild, round)
    or every side: Side { has_best(pledges, before, calls, guild, side, round) }
  require every call in calls {
    call.round == round and is_settled(pledges, open, after, call)
  }

  require if joining.get(guild) is some(place) {
    was_free(pledges, open, before, after, guild, place)
  }

  claim chose_well(pledges, open, after, guild, round)

  prove every side: Side {
    every at in 0..pledges.size {
      is_unrestrained(pledges, after, guild, side, round, at)
        == is_unrestrained(pledges, before, guild, side, round, at)
    }
  }

  prove every side: Side {
    every at in 0..pledges.size {
      if can_honor(pledges, open, after, guild, side, round, at) {
        after.get(guild) is some(place) and is_as_good(pledges, place, at)
      }
    }
  } by {
    bar_lasts(pledges, open, before, after, guild, side, round - 1, at, round, at)
  }
}

// ## From round to round

// The same guilds joined in the same places, in each round up to `last`.
spec fn agree_until(one: Roll, other: Roll, last: Int) -> Bool {
  (every guild, place in one { place.round > last or other.get(guild) == place })
    and every guild, place in other { place.round > last or one.get(guild) == place }
}

// The guild had the same calls to honor in this round.
spec fn has_same_calls(
  pledges: [Pledge],
  open: Allegiances,
  one: Roll,
  other: Roll,
  guild: Int,
  round: Int,
) -> Bool {
  every side: Side {
    every at in 0..pledges.size {
      can_honor(pledges, open, one, guild, side, round, at)
        == can_honor(pledges, open, other, guild, side, round, at)
    }
  }
}

proof fn calls_stand(
  pledges: [Pledge],
  open: Allegiances,
  before: Roll,
  after: Roll,
  guild: Int,
  round: Int,
) {
  require agree_until(before, after, round)
  claim has_same_calls(pledges, open, before, after, guild, round)
}

proof fn stays_right(
  pledges: [Pledge],
  open: Allegiances,
  before: Roll,
  after: Roll,
  attacker: Int,
  defender: Int,
  last: Int,
) {
  require agree_until(before, after, last)
  require is_right_until(pledges, open, before, attacker, defender, last)
  claim is_right_until(pledges, open, after, attacker, defender, last)

  prove every guild, place in after {
    if guild != attacker and guild != defender and place.round <= last {
      place.round > 0 and honors_strongest(pledges, open, after, guild, place)
    }
  } by {
    calls_stand(pledges, open, before, after, guild, place.round)
  }

  prove every guild: Int {
    every round: Int {
      if round <= last { is_prompt(pledges, open, after, guild, round) }
    }
  } by {
    calls_stand(pledges, open, before, after, guild, round)
  }
}

// Once a round has brought nobody in, no later one would.
proof fn stays_quiet(
  pledges: [Pledge],
  open: Allegiances,
  roll: Roll,
  attacker: Int,
  defender: Int,
  last: Int,
) {
  require is_right_until(pledges, open, roll, attacker, defender, last)
  require every _, place in roll { place.round < last }
  claim every guild: Int {
    every round: Int { is_prompt(pledges, open, roll, guild, round) }
  }

  prove every guild: Int {
    every round: Int {
      if round > last { is_prompt(pledges, open, roll, guild, round) }
    }
  } by {
    prove is_prompt(pledges, open, roll, guild, last)
  }
}

// How many pledges could still bring a guild in, since one of their parties is outside the feud.
spec fn unused(pledges: [Pledge], roll: Roll) -> Int {
  pledges.count(pledge => not (roll.has(pledge.proposer_id) and roll.has(pledge.recipient_id)))
}

// The pledge that a newcomer honored now has both of its parties in the feud.
proof fn uses_a_pledge(
  pledges: [Pledge],
  open: Allegiances,
  before: Roll,
  newcomers: Roll,
  after: Roll,
  round: Int,
) {
  require grows_by(before, newcomers, after, round)
  require every guild, place in newcomers { honors_strongest(pledges, open, after, guild, place) }
  claim unused(pledges, after) <= unused(pledges, before)
  claim newcomers.is_empty() or unused(pledges, after) < unused(pledges, before)
}
