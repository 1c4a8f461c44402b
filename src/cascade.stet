// How calls for help spread from the two original parties of a feud, round by round.
part cascade_proofs

import json { Json }
import sql { Row }
import ./allegiance { Allegiances, Lineup }
import ./pledge { Ledger, Pledge }
import ./rules {
  bars, beats, can_honor, honors_strongest, is_ahead, is_barred, is_prompt, is_unrestrained,
  may_stay_out, restrains, stands,
}

pub type Side = attackers | defenders
pub Side is Json
pub Side is Row

pub fn Side.enemy(self) -> Side {
  if self == :attackers { :defenders } else { :attackers }
}

// Where a guild stands. `honored` is the position of the pledge that brought it in. The original
// parties have none, and their round is 0.
pub data Place { side: Side, round: Int, honored: Size? }

// The guilds in a feud, by id. The attacker and the defender come first, and then each round's
// guilds from the lowest id up.
pub type Roll = Map<Int, Place>

// In this round, the pledge at `at` asks a guild to join a side.
pub data Call { guild: Int, side: Side, round: Int, at: Size }

// Calls and neutrality count only those who joined in earlier rounds.
fn is_on_side(roll: Roll, guild: Int, side: Side, round: Int) -> Bool {
  roll.get(guild) is some(place) and place.side == side and place.round < round
}

// The guild's strongest promise not to fight someone that `side` is fighting in this round.
pub fn restraint(ledger: Ledger, roll: Roll, guild: Int, side: Side, round: Int) -> Size? {
  claim if result is some(held) {
    held < ledger.pledges.size and restrains(ledger.pledges[held], roll, guild, side, round)
  }

  claim every at in 0..ledger.pledges.size {
    if restrains(ledger.pledges[at], roll, guild, side, round) {
      result is some(held) and (held == at or beats(ledger.pledges, held, at))
    }
  }

  ledger.strongest(guild, pledge => {
    pledge.kind == :neutrality and is_on_side(roll, pledge.partner_of(guild), side.enemy(), round)
  })
}

// The guild's strongest promise to help `side`, unless a stronger promise restrains it.
fn open_call(ledger: Ledger, roll: Roll, guild: Int, side: Side, round: Int) -> Size? {
  claim if result is some(call) {
    is_unrestrained(ledger.pledges, roll, guild, side, round, call)
  }

  claim every at in 0..ledger.pledges.size {
    if is_unrestrained(ledger.pledges, roll, guild, side, round, at) {
      result is some(call) and (call == at or beats(ledger.pledges, call, at))
    }
  }

  call = try ledger.strongest(guild, pledge => {
    pledge.owes_help(guild) and is_on_side(roll, pledge.partner_of(guild), side, round)
  })

  if restraint(ledger, roll, guild, side, round) is some(held) and ledger.outranks(held, call) {
    return none
  }

  call
}

// The guilds outside the feud that have a pledge with a newcomer. Nobody else has anything new to
// decide.
fn outside_partners(ledger: Ledger, roll: Roll, newcomers: Roll) -> Set<Int> {
  claim every guild in result { not roll.has(guild) }
  claim every newcomer, _ in newcomers { covers_partners(ledger.pledges, roll, result, newcomer) }

  var partners = Set<Int>()
  for newcomer, _ in newcomers {
    invariant every guild in partners { not roll.has(guild) }
    invariant every guild, _ in newcomers {
      _rest.has(guild) or covers_partners(ledger.pledges, roll, partners, guild)
    }

    spec before = partners
    own = ledger.positions_of(newcomer)
    for done, at in own {
      invariant every guild in before { partners.has(guild) }
      invariant every guild in partners { not roll.has(guild) }
      invariant every seen in own[..done] {
        roll.has(ledger.pledges[seen].partner_of(newcomer))
          or partners.has(ledger.pledges[seen].partner_of(newcomer))
      }

      partner = ledger.pledges[at].partner_of(newcomer)
      if not roll.has(partner) { partners.add(partner) }
    }
  }

  partners
}

// Each guild's open call to each side, from the strongest to the weakest. Its other calls to that
// side needn't be weighed, since whatever bars this one bars them too.
fn calls_to_weigh(ledger: Ledger, roll: Roll, guilds: [Int], round: Int) -> List<Call> {
  claim never panics
  claim every call in result {
    guilds.has(call.guild) and is_open(ledger.pledges, roll, round, call)
  }

  claim every guild in guilds {
    every side: Side { has_best(ledger.pledges, roll, result, guild, side, round) }
  }

  claim is_strongest_first(ledger.pledges, result)

  var calls = List<Call>()
  for guild in guilds {
    for side in [Side.attackers, :defenders] {
      if open_call(ledger, roll, guild, side, round) is some(at) {
        calls.push(Call { guild, side, round, at })
      }
    }
  }

  calls.sort_with((one, other) => ledger.outranks(one.at, other.at))
  calls
}

// Adds the guilds that join in `round`, after `newcomers` joined in the one before, and returns
// them.
fn play_round(
  ledger: Ledger,
  open: Allegiances,
  edit roll: Roll,
  edit lineup: Lineup,
  newcomers: Roll,
  round: Int,
) -> Roll {
  proved require round >= 1 and lineup.is_of(ledger.pledges, open, roll)
  proved require every guild, place in roll {
    place.round < round and (place.round < round - 1 or newcomers.has(guild))
  }

  proved require every guild: Int {
    roll.has(guild) or may_stay_out(ledger.pledges, open, roll, guild, round - 1)
  }

  claim lineup.is_of(ledger.pledges, open, roll) and grows_by(old roll, result, roll, round)
  claim every guild, place in result { honors_strongest(ledger.pledges, open, roll, guild, place) }
  claim every guild: Int {
    roll.has(guild) or may_stay_out(ledger.pledges, open, roll, guild, round)
  }

  spec before = roll
  partners = outside_partners(ledger, roll, newcomers).keys()
  calls = calls_to_weigh(ledger, roll, partners, round)

  // The others have heard nothing new since the last round.
  prove every guild: Int {
    if not roll.has(guild) and not partners.has(guild) {
      hears_nothing_new(ledger.pledges, roll, guild, round)
    }
  }

  var joining = Roll()
  for done, call in calls {
    invariant lineup.is_of(ledger.pledges, open, roll) and grows_by(before, joining, roll, round)
    invariant every guild, place in joining {
      was_free(ledger.pledges, open, before, roll, guild, place)
    }

    invariant every _, place in joining {
      every later in calls[done..] { is_as_good(ledger.pledges, place, later.at) }
    }

    invariant every weighed in calls[..done] { is_settled(ledger.pledges, open, roll, weighed) }

    if roll.has(call.guild) or lineup.oldest_bar(ledger, open, roll, call) is not none { continue }
    spec until_now = roll
    spec joined = joining
    place = Place { side: call.side, round, honored: call.at }
    lineup.enroll(ledger, open, edit roll, call.guild, place)
    joining[call.guild] = place
    prove every guild, earlier in joining {
      was_free(ledger.pledges, open, before, roll, guild, earlier)
    } by {
      stays_free(ledger.pledges, open, before, until_now, roll, call, guild, earlier)
    }

    prove every weighed in calls[..done] { is_settled(ledger.pledges, open, roll, weighed) } by {
      stays_settled(ledger.pledges, open, until_now, roll, weighed)
    }
  }

  prove every guild: Int {
    before.has(guild) or chose_well(ledger.pledges, open, roll, guild, round)
  } by {
    if not before.has(guild) {
      weighed_well(ledger.pledges, open, before, joining, roll, calls, guild, round)
    }
  }

  joining
}

// Plays rounds until one brings nobody in.
pub fn spread(ledger: Ledger, open: Allegiances, attacker: Int, defender: Int) -> (Roll, Lineup) {
  require attacker != defender
  claim never panics
  claim terminates
  claim result.1.is_of(ledger.pledges, open, result.0)
  claim every _, place in result.0 { place.round <= ledger.pledges.size }
  claim result.0.get(attacker) == Place { side: :attackers, round: 0, honored: none }
  claim result.0.get(defender) == Place { side: :defenders, round: 0, honored: none }

  // Everyone else joined for its strongest promise, to a guild that was already on its side.
  claim every guild, place in result.0 {
    guild == attacker
      or guild == defender
      or (place.round > 0 and honors_strongest(ledger.pledges, open, result.0, guild, place))
  }

  // Nobody sat out a round in which it had a call to honor.
  claim every guild: Int {
    every round: Int { is_prompt(ledger.pledges, open, result.0, guild, round) }
  }

  var roll = Roll(), lineup = Lineup(), round = 0
  lineup.enroll(ledger, open, edit roll, attacker, Place { side: :attackers, round, honored: none })
  lineup.enroll(ledger, open, edit roll, defender, Place { side: :defenders, round, honored: none })
  var newcomers = copy roll
  while not newcomers.is_empty() {
    decreases ledger.pledges.size + 1 - round
    invariant round >= 0 and lineup.is_of(ledger.pledges, open, roll)

    // Each round but the last uses up a pledge.
    invariant round + unused(ledger.pledges, roll)
      <= ledger.pledges.size + if newcomers.is_empty() { 1 } else { 0 }
    invariant roll.get(attacker) == Place { side: :attackers, round: 0, honored: none }
    invariant roll.get(defender) == Place { side: :defenders, round: 0, honored: none }
    invariant every guild, place in roll {
      0 <= place.round <= round and (place.round < round or newcomers.has(guild))
    }

    invariant is_right_until(ledger.pledges, open, roll, attacker, defender, round)

    spec before = roll
    round += 1
    prove every guild: Int { is_prompt(ledger.pledges, open, roll, guild, round - 1) }
    newcomers = play_round(ledger, open, edit roll, edit lineup, newcomers, round)
    proof uses_a_pledge(ledger.pledges, open, before, newcomers, roll, round)
    proof stays_right(ledger.pledges, open, before, roll, attacker, defender, round - 1)
  }

  told = in_order_of_telling(roll)
  proof stays_right(ledger.pledges, open, roll, told, attacker, defender, round)
  proof stays_quiet(ledger.pledges, open, told, attacker, defender, round)
  (told, lineup)
}

// Guilds join in the order that their calls are weighed, but each round is told by id.
fn in_order_of_telling(roll: Roll) -> Roll {
  claim every guild: Int { result.get(guild) == roll.get(guild) }

  var entries = roll.entry_list()
  entries.sort_by(entry => (entry.value.round, if entry.value.round == 0 { 0 } else { entry.key }))
  Map.of(entries, entry => (entry.key, entry.value))
}
