// Why a feud gives away no treaty that its chronicle doesn't name: it would have gone the same way
// without that treaty. Nothing here runs.
//
// In each lemma, `whole` is a feud in which the pledge at `gone` isn't named, and `rest` is the
// same declaration without that pledge.
part of outcome

// No guild honored the pledge, broke it or is said to have kept it.
spec fn is_unnamed(outcome: Outcome, at: Int) -> Bool {
  (every _, place in outcome.roll { place.honored != at }) and every breach in outcome.breaches {
    breach.broken != at and not (breach.reason is :kept(kept) and kept == at)
  }
}

spec fn differ_by_unnamed(whole: Outcome, rest: Outcome, gone: Int) -> Bool {
  whole.attacker == rest.attacker
    and whole.defender == rest.defender
    and identical(whole.open, rest.open)
    and 0 <= gone < whole.ledger.pledges.size
    and rest.ledger.pledges == whole.ledger.pledges.without(gone)
    and is_unnamed(whole, gone)
}

// Where one of the remaining pledges is in the whole list.
spec fn in_whole(at: Int, gone: Int) -> Int {
  if at < gone { at } else { at + 1 }
}

spec fn in_rest(at: Int, gone: Int) -> Int {
  if at < gone { at } else { at - 1 }
}

spec fn is_same_place(whole: Place?, rest: Place?, gone: Int) -> Bool {
  one = whole else return rest is none
  other = rest else return false
  one.side == other.side
    and one.round == other.round
    and if other.honored is some(at) {
      one.honored == in_whole(at, gone)
    } else {
      one.honored is none
    }
}

spec fn is_same_breach(whole: Breach, rest: Breach, gone: Int) -> Bool {
  is_same_reason = if rest.reason is :kept(at) {
    whole.reason is :kept(kept) and kept == in_whole(at, gone)
  } else {
    whole.reason == rest.reason
  }

  is_same_reason
    and whole.guild == rest.guild
    and whole.broken == in_whole(rest.broken, gone)
    and whole.round == rest.round
}

// Each guild joins the same side in the same round, to honor the same treaty.
pub proof fn same_guilds_join(whole: Outcome, rest: Outcome, gone: Size, guild: Int) {
  require differ_by_unnamed(whole, rest, gone)
  claim is_same_place(whole.roll.get(guild), rest.roll.get(guild), gone)

  if whole.roll.get(guild) is some(place) { same_until(whole, rest, gone, place.round + 1) }
  if rest.roll.get(guild) is some(place) { same_until(whole, rest, gone, place.round + 1) }
}

// The same guilds break the same treaties, in the same rounds and for the same reasons.
pub proof fn same_treaties_break(whole: Outcome, rest: Outcome, gone: Size) {
  require differ_by_unnamed(whole, rest, gone)
  claim every one in whole.breaches {
    any other in rest.breaches { is_same_breach(one, other, gone) }
  }

  claim every other in rest.breaches {
    any one in whole.breaches { is_same_breach(one, other, gone) }
  }

  prove every guild: Int {
    is_same_place(whole.roll.get(guild), rest.roll.get(guild), gone)
  } by {
    same_guilds_join(whole, rest, gone, guild)
  }

  prove every one in whole.breaches {
    any other in rest.breaches { is_same_breach(one, other, gone) }
  } by {
    broken = in_rest(one.broken, gone)
    prove rules.is_to_blame(rest.ledger.pledges[broken], rest.roll, one.guild)
    if rest.breaches.first_where(other => other.broken == broken and other.guild == one.guild)
        is some(other) {
      same_reason(whole, rest, gone, one, other)
    }
  }

  prove every other in rest.breaches {
    any one in whole.breaches { is_same_breach(one, other, gone) }
  } by {
    broken = in_whole(other.broken, gone)
    prove rules.is_to_blame(whole.ledger.pledges[broken], whole.roll, other.guild)
    if whole.breaches.first_where(one => one.broken == broken and one.guild == other.guild)
        is some(one) {
      same_reason(whole, rest, gone, one, other)
    }
  }
}

// ## Steps

spec fn joined_before(roll: Roll, guild: Int, round: Int) -> Bool {
  roll.get(guild) is some(place) and place.round < round
}

spec fn agree_before(whole: Roll, rest: Roll, gone: Int, round: Int) -> Bool {
  every guild: Int {
    if joined_before(whole, guild, round) or joined_before(rest, guild, round) {
      is_same_place(whole.get(guild), rest.get(guild), gone)
    }
  }
}

proof fn same_until(whole: Outcome, rest: Outcome, gone: Size, round: Int) {
  require differ_by_unnamed(whole, rest, gone)
  claim agree_before(whole.roll, rest.roll, gone, round)
  decreases round

  if round > 1 {
    same_until(whole, rest, gone, round - 1)
    prove every guild: Int {
      if joined_before(whole.roll, guild, round) or joined_before(rest.roll, guild, round) {
        is_same_place(whole.roll.get(guild), rest.roll.get(guild), gone)
      }
    } by {
      if whole.roll.get(guild) is some(place)
          and place.round == round - 1
          and place.honored is some(at) {
        same_choice(whole, rest, gone, round - 1, guild, at)
      }

      if rest.roll.get(guild) is some(place)
          and place.round == round - 1
          and place.honored is some(at) {
        same_choice(whole, rest, gone, round - 1, guild, in_whole(at, gone))
      }
    }
  }
}

// Where a pledge comes in the order that a round's calls are weighed in.
spec fn turn_of(pledges: [Pledge], at: Int) -> Int {
  match pledges.get(at)?.kind {
    some(:oath) => at
    some(:neutrality) => pledges.size + at
    else => 2 * pledges.size + at
  }
}

spec fn joins_for(roll: Roll, guild: Int, round: Int, call: Int) -> Bool {
  roll.get(guild) is some(place)
    and place.round == round
    and place.honored is some(at)
    and at == call
}

// Those who had joined either feud when this call was weighed have the same place in both.
spec fn agree_ahead(whole: Outcome, rest: Outcome, gone: Int, round: Int, call: Int) -> Bool {
  (every guild, place in whole.roll {
    if is_ahead(whole.ledger.pledges, place, round, call) {
      is_same_place(place, rest.roll.get(guild), gone)
    }
  })
    and every guild, place in rest.roll {
      if is_ahead(rest.ledger.pledges, place, round, in_rest(call, gone)) {
        is_same_place(whole.roll.get(guild), place, gone)
      }
    }
}

// A guild that answers a call in either feud does so in both, since those ahead of it did.
proof fn same_choice(whole: Outcome, rest: Outcome, gone: Size, round: Int, guild: Int, call: Int) {
  require differ_by_unnamed(whole, rest, gone) and round >= 1
  require agree_before(whole.roll, rest.roll, gone, round)
  require 0 <= call < whole.ledger.pledges.size and call != gone
  require joins_for(whole.roll, guild, round, call)
    or joins_for(rest.roll, guild, round, in_rest(call, gone))
  claim is_same_place(whole.roll.get(guild), rest.roll.get(guild), gone)
  decreases turn_of(whole.ledger.pledges, call)

  prove every other, place in whole.roll {
    if is_ahead(whole.ledger.pledges, place, round, call) {
      is_same_place(place, rest.roll.get(other), gone)
    }
  } by {
    if place.round == round and place.honored is some(at) {
      same_choice(whole, rest, gone, round, other, at)
    }
  }

  prove every other, place in rest.roll {
    if is_ahead(rest.ledger.pledges, place, round, in_rest(call, gone)) {
      is_same_place(whole.roll.get(other), place, gone)
    }
  } by {
    if place.round == round and place.honored is some(at) {
      prove beats(whole.ledger.pledges, in_whole(at, gone), call)
      same_choice(whole, rest, gone, round, other, in_whole(at, gone))
    }
  }

  if whole.roll.get(guild) is some(place) and joins_for(whole.roll, guild, round, call) {
    still_can_honor(whole, rest, gone, round, guild, place.side, call)
    takes_the_best(rest, round, guild, place.side, in_rest(call, gone))
  }

  if rest.roll.get(guild) is some(place)
      and joins_for(rest.roll, guild, round, in_rest(call, gone)) {
    no_better_call(whole, rest, gone, round, guild, place.side, in_rest(call, gone))
  }
}

// A guild doesn't sit out a call that it can honor.
proof fn takes_the_best(outcome: Outcome, round: Int, guild: Int, side: Side, call: Int) {
  require round >= 1 and not joined_before(outcome.roll, guild, round)
  require can_honor(outcome.ledger.pledges, outcome.open, outcome.roll, guild, side, round, call)
  claim joins_for_as_good(outcome, guild, round, call)

  prove is_prompt(outcome.ledger.pledges, outcome.open, outcome.roll, guild, round)
}

// The same feuds bar a call in both.
proof fn same_bars(
  whole: Outcome,
  rest: Outcome,
  gone: Size,
  round: Int,
  guild: Int,
  side: Side,
  call: Int,
) {
  require differ_by_unnamed(whole, rest, gone) and agree_ahead(whole, rest, gone, round, call)
  require 0 <= call < whole.ledger.pledges.size and call != gone
  claim every feud: Int {
    bars(whole.ledger.pledges, whole.open, whole.roll, feud, guild, side, round, call) == bars(
      rest.ledger.pledges,
      rest.open,
      rest.roll,
      feud,
      guild,
      side,
      round,
      in_rest(call, gone),
    )
  }

  prove every other, place in whole.roll {
    if is_ahead(whole.ledger.pledges, place, round, call) {
      rest.roll.get(other) is some(same)
        and same.side == place.side
        and is_ahead(rest.ledger.pledges, same, round, in_rest(call, gone))
    }
  }
}

// Taking a pledge away closes no other call.
proof fn still_can_honor(
  whole: Outcome,
  rest: Outcome,
  gone: Size,
  round: Int,
  guild: Int,
  side: Side,
  at: Int,
) {
  require differ_by_unnamed(whole, rest, gone) and agree_before(whole.roll, rest.roll, gone, round)
  require at != gone
    and can_honor(whole.ledger.pledges, whole.open, whole.roll, guild, side, round, at)
  require agree_ahead(whole, rest, gone, round, at)
  claim can_honor(rest.ledger.pledges, rest.open, rest.roll, guild, side, round, in_rest(at, gone))

  same_bars(whole, rest, gone, round, guild, side, at)
  prove is_unrestrained(rest.ledger.pledges, rest.roll, guild, side, round, in_rest(at, gone))
}

// Nor does it open a better one than the guild chose, or the chronicle would have named it.
proof fn no_better_call(
  whole: Outcome,
  rest: Outcome,
  gone: Size,
  round: Int,
  guild: Int,
  side: Side,
  at: Int,
) {
  require differ_by_unnamed(whole, rest, gone) and agree_before(whole.roll, rest.roll, gone, round)
  require round >= 1 and not joined_before(whole.roll, guild, round)
  require can_honor(rest.ledger.pledges, rest.open, rest.roll, guild, side, round, at)
  require agree_ahead(whole, rest, gone, round, in_whole(at, gone))
  claim joins_for_as_good(whole, guild, round, in_whole(at, gone))

  pledges = whole.ledger.pledges
  call = in_whole(at, gone)
  prove calls(pledges[call], whole.roll, guild, side, round)
  prove every other in 0..pledges.size {
    if other != gone and restrains(pledges[other], whole.roll, guild, side, round) {
      beats(pledges, call, other)
    }
  } by {
    prove restrains(rest.ledger.pledges[in_rest(other, gone)], rest.roll, guild, side, round)
  }

  same_bars(whole, rest, gone, round, guild, side, call)
  if is_unrestrained(pledges, whole.roll, guild, side, round, call) {
    takes_the_best(whole, round, guild, side, call)
  } else {
    lone_restraint_is_named(whole, gone, round, guild, side, call)
  }
}

spec fn joins_for_as_good(outcome: Outcome, guild: Int, round: Int, call: Int) -> Bool {
  outcome.roll.get(guild) is some(place)
    and place.round == round
    and place.honored is some(honored)
    and (honored == call or beats(outcome.ledger.pledges, honored, call))
}

// A neutrality that alone holds a guild back from a pact is either broken later or given as the
// reason, unless the guild had a better call anyway.
proof fn lone_restraint_is_named(
  outcome: Outcome,
  held: Size,
  round: Int,
  guild: Int,
  side: Side,
  call: Int,
) {
  require held < outcome.ledger.pledges.size and 0 <= call < outcome.ledger.pledges.size
  require not joined_before(outcome.roll, guild, round)
  require outcome.ledger.pledges[call].kind == :pact
  require calls(outcome.ledger.pledges[call], outcome.roll, guild, side, round)
  require every at, pledge in outcome.ledger.pledges {
    restrains(pledge, outcome.roll, guild, side, round) == (at == held)
  }

  require not rules.is_barred(
    outcome.ledger.pledges, outcome.open, outcome.roll, guild, side, round, call,
  )
  require is_unnamed(outcome, held)
  claim joins_for_as_good(outcome, guild, round, call)

  pledges = outcome.ledger.pledges
  prove not rules.was_let_down(pledges[held], outcome.roll)
  prove rules.is_to_blame(pledges[call], outcome.roll, guild)
  if outcome.breaches.first_where(breach => breach.broken == call and breach.guild == guild)
      is some(breach) {
    prove rules.is_explained(pledges, outcome.open, outcome.roll, breach)
    prove breach.round <= round
    prove if breach.reason is :kept_side(feud) {
      bars(pledges, outcome.open, outcome.roll, feud, guild, side, round, call)
    }
  }
}

proof fn same_reason(whole: Outcome, rest: Outcome, gone: Size, one: Breach, other: Breach) {
  require differ_by_unnamed(whole, rest, gone)
  require every guild: Int {
    is_same_place(whole.roll.get(guild), rest.roll.get(guild), gone)
  }

  require whole.breaches.has(one) and rest.breaches.has(other)
  require one.guild == other.guild and one.broken == in_whole(other.broken, gone)
  claim is_same_breach(one, other, gone)

  prove rules.is_explained(whole.ledger.pledges, whole.open, whole.roll, one)
  prove rules.is_explained(rest.ledger.pledges, rest.open, rest.roll, other)
  prove one.round == other.round

  if whole.roll.get(whole.ledger.pledges[one.broken].partner_of(one.guild)) is some(partner) {
    same_bars(whole, rest, gone, one.round, one.guild, partner.side, one.broken)
  }

  if one.reason is :kept(kept) {
    prove whole.ledger.pledges[kept] == rest.ledger.pledges[in_rest(kept, gone)]
  }

  if other.reason is :kept(at) {
    prove whole.ledger.pledges[in_whole(at, gone)] == rest.ledger.pledges[at]
  }
}
