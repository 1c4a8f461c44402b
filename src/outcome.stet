// All that follows from one declaration, whether it's real or only previewed.
import ./breach { Breach }
import ./cascade { Roll, Side }
import ./pledge { Ledger, Pledge }

pub type Outcome {
  pub readonly attacker: Int,
  pub readonly defender: Int,
  pub readonly ledger: Ledger,
  pub readonly roll: Roll,
  pub readonly breaches: List<Breach>,
}

pub fn resolve(take oldest_first: List<Pledge>, attacker: Int, defender: Int) -> Outcome {
  require attacker != defender

  ledger = Ledger.new(oldest_first)
  roll = cascade.spread(ledger, attacker, defender)
  breaches = breach.find_all(ledger, roll)
  Outcome { attacker, defender, ledger, roll, breaches }
}

// What the attacker expects. It's given no others' secrets, but doesn't rely on that.
pub fn foresee(oldest_first: [Pledge], attacker: Int, defender: Int) -> Outcome {
  require attacker != defender

  known = oldest_first.filter(pledge => not pledge.is_secret or pledge.has_party(attacker))
  resolve(known, attacker, defender)
}

// The guilds on one side, in the order that they joined.
pub fn Outcome.guilds_on(self, side: Side) -> List<Int> {
  @roll.filter_map((guild, place) => if place.side == side { some(guild) } else { none })
}

// The guilds that joined, and those that broke a pledge by staying out.
pub fn Outcome.guilds_involved(self) -> List<Int> {
  var guilds = Set.of(@roll.keys())
  for breach in @breaches { guilds.add(breach.guild) }
  guilds.keys()
}
