// How calls for help spread from the two original parties of a feud, round by round.
import json { Json }
import sql { Row }
import ./pledge { Ledger }

pub type Side = attackers | defenders
pub Side is Json
pub Side is Row

pub fn Side.enemy(self) -> Side {
  if self == :attackers { :defenders } else { :attackers }
}

// Where a guild stands. `honored` is the position of the pledge that brought it in. The original
// parties have none, and their round is 0.
pub data Place { side: Side, round: Int, honored: Size? }

// The guilds in a feud, by id, in the order that they joined.
pub type Roll = Map<Int, Place>

// All guilds in a round decide at once, so they only know of those who joined in earlier rounds.
fn is_on_side(roll: Roll, guild: Int, side: Side, round: Int) -> Bool {
  roll.get(guild) is some(place) and place.side == side and place.round < round
}

// The guild's strongest promise not to fight someone that `side` is fighting in this round.
pub fn restraint(ledger: Ledger, roll: Roll, guild: Int, side: Side, round: Int) -> Size? {
  ledger.strongest(guild, pledge => {
    pledge.kind == :neutrality and is_on_side(roll, pledge.partner_of(guild), side.enemy(), round)
  })
}

// The guild's strongest promise to help `side`, unless a stronger promise restrains it.
fn open_call(ledger: Ledger, roll: Roll, guild: Int, side: Side, round: Int) -> Size? {
  call = try ledger.strongest(guild, pledge => {
    pledge.owes_help(guild) and is_on_side(roll, pledge.partner_of(guild), side, round)
  })

  if restraint(ledger, roll, guild, side, round) is some(held) and ledger.outranks(held, call) {
    return none
  }

  call
}

// Where a guild that's still outside the feud goes in this round. It's none if the guild stays out.
fn decide(ledger: Ledger, roll: Roll, guild: Int, round: Int) -> Place? {
  to_attack = open_call(ledger, roll, guild, :attackers, round)
  to_defend = open_call(ledger, roll, guild, :defenders, round)
  if to_attack is some(call) and not (to_defend is some(rival) and ledger.outranks(rival, call)) {
    return Place { side: :attackers, round, honored: call }
  }

  Place { side: :defenders, round, honored: try to_defend }
}

// The guilds outside the feud that have a pledge with a newcomer. Nobody else has anything new to
// decide.
fn outside_partners(ledger: Ledger, roll: Roll, newcomers: Roll) -> Set<Int> {
  var partners = Set<Int>()
  for newcomer, _ in newcomers {
    for at in ledger.positions_of(newcomer) {
      partner = ledger.pledges[at].partner_of(newcomer)
      if not roll.has(partner) { partners.add(partner) }
    }
  }

  partners
}

// The guilds that join in `round`, after `newcomers` joined in the one before.
fn play_round(ledger: Ledger, roll: Roll, newcomers: Roll, round: Int) -> Roll {
  var joining = Roll()
  for guild in outside_partners(ledger, roll, newcomers) {
    if decide(ledger, roll, guild, round) is some(place) { joining[guild] = place }
  }

  joining
}

// Plays rounds until one brings nobody in.
pub fn spread(ledger: Ledger, attacker: Int, defender: Int) -> Roll {
  require attacker != defender

  var roll = Roll(), newcomers = Roll(), round = 0
  newcomers[attacker] = Place { side: :attackers, round, honored: none }
  newcomers[defender] = Place { side: :defenders, round, honored: none }
  while not newcomers.is_empty() {
    for guild, place in newcomers { roll[guild] = place }
    round += 1
    newcomers = play_round(ledger, roll, newcomers, round)
  }

  roll
}
