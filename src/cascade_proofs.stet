// Why the claims in cascade.stet hold. A guild's choice depends only on where its partners stood
// before its round, so later rounds can't make it wrong.
part of cascade

// Each of the newcomer's partners is in the feud, or else among `partners`.
spec fn covers_partners(pledges: [Pledge], roll: Roll, partners: Set<Int>, newcomer: Int) -> Bool {
  every pledge in pledges {
    if pledge.has_party(newcomer) {
      roll.has(pledge.partner_of(newcomer)) or partners.has(pledge.partner_of(newcomer))
    }
  }
}

// The rules hold for the guilds on the roll, and for each round up to `last`.
spec fn is_right_until(
  pledges: [Pledge],
  roll: Roll,
  attacker: Int,
  defender: Int,
  last: Int,
) -> Bool {
  (every guild, place in roll {
    guild == attacker
      or guild == defender
      or (place.round > 0 and honors_strongest(pledges, roll, guild, place))
  })
    and every guild: Int {
      every round: Int { round > last or is_prompt(pledges, roll, guild, round) }
    }
}

// `after` is `before` with the guilds that joined in `round`.
spec fn grows_by(before: Roll, newcomers: Roll, after: Roll, round: Int) -> Bool {
  (every guild, place in newcomers { not before.has(guild) and place.round == round })
    and every guild: Int {
      after.get(guild) == (newcomers.get(guild) else before.get(guild))
    }
}

proof fn choice_stands(
  pledges: [Pledge],
  before: Roll,
  newcomers: Roll,
  after: Roll,
  round: Int,
  guild: Int,
  place: Place,
) {
  require grows_by(before, newcomers, after, round) and place.round <= round
  require honors_strongest(pledges, before, guild, place)
  claim honors_strongest(pledges, after, guild, place)
}

proof fn staying_out_stands(
  pledges: [Pledge],
  before: Roll,
  newcomers: Roll,
  after: Roll,
  round: Int,
  guild: Int,
  earlier: Int,
) {
  require grows_by(before, newcomers, after, round) and earlier <= round
  claim may_stay_out(pledges, after, guild, earlier)
    == may_stay_out(pledges, before, guild, earlier)
}

proof fn stays_right(
  pledges: [Pledge],
  before: Roll,
  newcomers: Roll,
  after: Roll,
  attacker: Int,
  defender: Int,
  round: Int,
) {
  require round >= 1 and grows_by(before, newcomers, after, round)
  require every _, place in before { place.round < round }
  require is_right_until(pledges, before, attacker, defender, round - 1)
  require every guild, place in newcomers { honors_strongest(pledges, before, guild, place) }
  require every guild: Int {
    before.has(guild) or newcomers.has(guild) or may_stay_out(pledges, before, guild, round)
  }

  claim is_right_until(pledges, after, attacker, defender, round)

  prove every guild, place in after {
    if guild != attacker and guild != defender {
      place.round > 0 and honors_strongest(pledges, after, guild, place)
    }
  } by {
    choice_stands(pledges, before, newcomers, after, round, guild, place)
  }

  prove every guild: Int {
    every earlier: Int {
      if earlier <= round { is_prompt(pledges, after, guild, earlier) }
    }
  } by {
    staying_out_stands(pledges, before, newcomers, after, round, guild, earlier)
  }
}

// Once a round has brought nobody in, no later one would.
proof fn stays_quiet(pledges: [Pledge], roll: Roll, attacker: Int, defender: Int, last: Int) {
  require is_right_until(pledges, roll, attacker, defender, last)
  require every _, place in roll { place.round < last }
  claim every guild: Int {
    every round: Int { is_prompt(pledges, roll, guild, round) }
  }

  prove every guild: Int {
    every round: Int {
      if round > last { is_prompt(pledges, roll, guild, round) }
    }
  } by {
    prove is_prompt(pledges, roll, guild, last)
  }
}

// How many pledges could still bring a guild in, since one of their parties is outside the feud.
spec fn unused(pledges: [Pledge], roll: Roll) -> Int {
  pledges.count(pledge => not (roll.has(pledge.proposer_id) and roll.has(pledge.recipient_id)))
}

// The pledge that a newcomer honored now has both of its parties in the feud.
proof fn uses_a_pledge(pledges: [Pledge], before: Roll, newcomers: Roll, after: Roll, round: Int) {
  require grows_by(before, newcomers, after, round)
  require every guild, place in newcomers { honors_strongest(pledges, before, guild, place) }
  claim unused(pledges, after) <= unused(pledges, before)
  claim newcomers.is_empty() or unused(pledges, after) < unused(pledges, before)
}
