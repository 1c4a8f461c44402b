// How calls for help spread from the two original parties of a feud, round by round.
part cascade_proofs

import json { Json }
import sql { Row }
import ./pledge { Ledger, Pledge }
import ./rules { beats, can_honor, honors_strongest, is_prompt, may_stay_out, restrains, stands }

pub type Side = attackers | defenders
pub Side is Json
pub Side is Row

pub fn Side.enemy(self) -> Side {
  if self == :attackers { :defenders } else { :attackers }
}

// Where a guild stands. `honored` is the position of the pledge that brought it in. The original
// parties have none, and their round is 0.
pub data Place { side: Side, round: Int, honored: Size? }

// The guilds in a feud, by id. The attacker and the defender come first, and then each round's
// guilds from the lowest id up.
pub type Roll = Map<Int, Place>

// All guilds in a round decide at once, so they only know of those who joined in earlier rounds.
fn is_on_side(roll: Roll, guild: Int, side: Side, round: Int) -> Bool {
  roll.get(guild) is some(place) and place.side == side and place.round < round
}

// The guild's strongest promise not to fight someone that `side` is fighting in this round.
pub fn restraint(ledger: Ledger, roll: Roll, guild: Int, side: Side, round: Int) -> Size? {
  claim if result is some(held) {
    held < ledger.pledges.size and restrains(ledger.pledges[held], roll, guild, side, round)
  }

  claim every at in 0..ledger.pledges.size {
    if restrains(ledger.pledges[at], roll, guild, side, round) {
      result is some(held) and (held == at or beats(ledger.pledges, held, at))
    }
  }

  ledger.strongest(guild, pledge => {
    pledge.kind == :neutrality and is_on_side(roll, pledge.partner_of(guild), side.enemy(), round)
  })
}

// The guild's strongest promise to help `side`, unless a stronger promise restrains it.
fn open_call(ledger: Ledger, roll: Roll, guild: Int, side: Side, round: Int) -> Size? {
  claim if result is some(call) { can_honor(ledger.pledges, roll, guild, side, round, call) }
  claim every at in 0..ledger.pledges.size {
    if can_honor(ledger.pledges, roll, guild, side, round, at) {
      result is some(call) and (call == at or beats(ledger.pledges, call, at))
    }
  }

  call = try ledger.strongest(guild, pledge => {
    pledge.owes_help(guild) and is_on_side(roll, pledge.partner_of(guild), side, round)
  })

  if restraint(ledger, roll, guild, side, round) is some(held) and ledger.outranks(held, call) {
    return none
  }

  call
}

// Where a guild that's still outside the feud goes in this round. It's none if the guild stays out.
fn decide(ledger: Ledger, roll: Roll, guild: Int, round: Int) -> Place? {
  claim if result is some(place) {
    place.round == round and honors_strongest(ledger.pledges, roll, guild, place)
  } else {
    may_stay_out(ledger.pledges, roll, guild, round)
  }

  to_attack = open_call(ledger, roll, guild, :attackers, round)
  to_defend = open_call(ledger, roll, guild, :defenders, round)
  if to_attack is some(call) and not (to_defend is some(rival) and ledger.outranks(rival, call)) {
    return Place { side: :attackers, round, honored: call }
  }

  Place { side: :defenders, round, honored: try to_defend }
}

// The guilds outside the feud that have a pledge with a newcomer. Nobody else has anything new to
// decide.
fn outside_partners(ledger: Ledger, roll: Roll, newcomers: Roll) -> Set<Int> {
  claim every guild in result { not roll.has(guild) }
  claim every newcomer, _ in newcomers { covers_partners(ledger.pledges, roll, result, newcomer) }

  var partners = Set<Int>()
  for newcomer, _ in newcomers {
    invariant every guild in partners { not roll.has(guild) }
    invariant every guild, _ in newcomers {
      _rest.has(guild) or covers_partners(ledger.pledges, roll, partners, guild)
    }

    spec before = partners
    own = ledger.positions_of(newcomer)
    for done, at in own {
      invariant every guild in before { partners.has(guild) }
      invariant every guild in partners { not roll.has(guild) }
      invariant every seen in own[..done] {
        roll.has(ledger.pledges[seen].partner_of(newcomer))
          or partners.has(ledger.pledges[seen].partner_of(newcomer))
      }

      partner = ledger.pledges[at].partner_of(newcomer)
      if not roll.has(partner) { partners.add(partner) }
    }
  }

  partners
}

// The guilds that join in `round`, after `newcomers` joined in the one before.
fn play_round(ledger: Ledger, roll: Roll, newcomers: Roll, round: Int) -> Roll {
  proved require round >= 1
  proved require every guild, place in roll { place.round < round - 1 or newcomers.has(guild) }
  proved require every guild: Int {
    roll.has(guild) or may_stay_out(ledger.pledges, roll, guild, round - 1)
  }

  claim every guild, place in result {
    not roll.has(guild)
      and place.round == round
      and honors_strongest(ledger.pledges, roll, guild, place)
  }

  claim every guild: Int {
    roll.has(guild) or result.has(guild) or may_stay_out(ledger.pledges, roll, guild, round)
  }

  var joining = Roll()
  partners = outside_partners(ledger, roll, newcomers)

  // The order in which they were found depends on treaties that may be secret, so it mustn't show.
  by_id = partners.keys().sorted()
  for done, guild in by_id {
    invariant every asked in by_id[..done] {
      joining.has(asked) or may_stay_out(ledger.pledges, roll, asked, round)
    }

    if decide(ledger, roll, guild, round) is some(place) { joining[guild] = place }
  }

  // The others have heard nothing new since the last round.
  prove every guild: Int {
    if not roll.has(guild) and not partners.has(guild) {
      may_stay_out(ledger.pledges, roll, guild, round)
    }
  }

  joining
}

// Plays rounds until one brings nobody in.
pub fn spread(ledger: Ledger, attacker: Int, defender: Int) -> Roll {
  require attacker != defender
  claim never panics
  claim terminates
  claim every _, place in result { place.round <= ledger.pledges.size }
  claim result.get(attacker) == Place { side: :attackers, round: 0, honored: none }
  claim result.get(defender) == Place { side: :defenders, round: 0, honored: none }

  // Everyone else joined for its strongest promise, to a guild that was already on its side.
  claim every guild, place in result {
    guild == attacker
      or guild == defender
      or (place.round > 0 and honors_strongest(ledger.pledges, result, guild, place))
  }

  // Nobody sat out a round in which it had a call to honor.
  claim every guild: Int {
    every round: Int { is_prompt(ledger.pledges, result, guild, round) }
  }

  var roll = Roll(), round = 0
  roll[attacker] = Place { side: :attackers, round, honored: none }
  roll[defender] = Place { side: :defenders, round, honored: none }
  var newcomers = copy roll
  while not newcomers.is_empty() {
    decreases ledger.pledges.size + 1 - round
    invariant round >= 0

    // Each round but the last uses up a pledge.
    invariant round + unused(ledger.pledges, roll)
      <= ledger.pledges.size + if newcomers.is_empty() { 1 } else { 0 }
    invariant roll.get(attacker) == Place { side: :attackers, round: 0, honored: none }
    invariant roll.get(defender) == Place { side: :defenders, round: 0, honored: none }
    invariant every guild, place in roll {
      0 <= place.round <= round and (place.round < round or newcomers.has(guild))
    }

    invariant is_right_until(ledger.pledges, roll, attacker, defender, round)

    spec before = roll
    round += 1
    prove every guild: Int { is_prompt(ledger.pledges, roll, guild, round - 1) }
    newcomers = play_round(ledger, roll, newcomers, round)
    enroll(edit roll, newcomers)
    proof uses_a_pledge(ledger.pledges, before, newcomers, roll, round)
    proof stays_right(ledger.pledges, before, newcomers, roll, attacker, defender, round)
  }

  proof stays_quiet(ledger.pledges, roll, attacker, defender, round)
  roll
}

fn enroll(edit roll: Roll, newcomers: Roll) {
  claim every guild: Int {
    roll.get(guild) == (newcomers.get(guild) else (old roll).get(guild))
  }

  for guild, place in newcomers { roll[guild] = place }
}
