// Which pledges a feud broke, who broke each, and why. That's judged from where the guilds ended
// up, so one that refused a call and later joined the caller's side has broken nothing.
import ./allegiance { Allegiances, Lineup }
import ./cascade { Call, Place, Roll }
import ./pledge { Ledger, Pledge }
import ./rules

pub type Reason =
  | declared_feud      // It attacked its own partner.
  | joined_attack      // It joined the attack on its own vassal.
  | already_committed  // It had taken a side by the time it knew its partner's.
  | kept(Size)         // It honored the pledge at this position, which outranks the broken one.
  | kept_side(Int)     // The open feud with this id barred it from answering.

// `broken` is the position of the pledge that `guild` broke.
pub data Breach { guild: Int, broken: Size, round: Int, reason: Reason }

fn was_attacked(place: Place) -> Bool { place.round == 0 and place.side == :defenders }

// Whether this party answers for breaking the pledge.
fn is_at_fault(pledge: Pledge, roll: Roll, guild: Int) -> Bool {
  claim if pledge.has_party(guild) { result == rules.is_to_blame(pledge, roll, guild) }

  partner = roll.get(pledge.partner_of(guild)) else return false
  own = roll.get(guild) else return pledge.owes_help(guild)
  if own.side == partner.side { return false }
  if own.round == 0 and partner.round == 0 { return own.side == :attackers }
  if pledge.kind == :oath {
    // A vassal can't choose to be attacked, so then it's the liege that has turned on it.
    return if pledge.owes_help(guild) { not was_attacked(own) } else { was_attacked(partner) }
  }

  // It bound both, so the fault lies with whichever took the field against the other.
  own.round >= partner.round
}

// Why a guild refused a call, if it had no better one: a stronger promise of neutrality, or else a
// feud that barred it.
fn hindrance(ledger: Ledger, open: Allegiances, roll: Roll, lineup: Lineup, call: Call) -> Reason {
  proved require lineup.is_of(ledger.pledges, open, roll) and call.at < ledger.pledges.size
  proved require rules.calls(ledger.pledges[call.at], roll, call.guild, call.side, call.round)
  proved require not rules.can_honor(
    ledger.pledges, open, roll, call.guild, call.side, call.round, call.at,
  )
  claim never panics

  restraint = cascade.restraint(ledger, roll, call.guild, call.side, call.round)
  if restraint is some(held) and ledger.outranks(held, call.at) { return :kept(held) }
  :kept_side(
    lineup.oldest_bar(ledger, open, roll, call)
      else panic("a guild only refuses its strongest call if it's restrained or barred")
  )
}

// When and why a guild that's at fault broke the pledge.
fn explain(
  ledger: Ledger,
  open: Allegiances,
  roll: Roll,
  lineup: Lineup,
  guild: Int,
  broken: Size,
) -> (Int, Reason) {
  proved require rules.is_played_out(ledger.pledges, open, roll)
  proved require lineup.is_of(ledger.pledges, open, roll)
  proved require every _, place in roll { place.round <= ledger.pledges.size }
  proved require broken < ledger.pledges.size
  proved require rules.is_to_blame(ledger.pledges[broken], roll, guild)
  claim never panics
  claim rules.is_explained(ledger.pledges, open, roll, Breach {
    guild,
    broken,
    round: result.0,
    reason: result.1,
  })

  pledge = ledger.pledges[broken]
  partner = roll.get(pledge.partner_of(guild))
    else panic("a pledge is only broken if the partner is in the feud")
  called_in = partner.round + 1
  if roll.get(guild) is some(own) {
    if own.round == 0 and partner.round == 0 { return (0, :declared_feud) }
    if pledge.kind == :oath and not pledge.owes_help(guild) { return (own.round, :joined_attack) }
    if own.round < called_in { return (called_in, :already_committed) }

    // The promise that a guild joins for can't explain a call that it has already sat out.
    sat_out = pledge.owes_help(guild) and own.round > called_in
    if not sat_out and own.honored is some(honored) and ledger.outranks(honored, broken) {
      return (own.round, :kept(honored))
    }
  }

  call = Call { guild, side: partner.side, round: called_in, at: broken }
  (called_in, hindrance(ledger, open, roll, lineup, call))
}

// `roll` and `lineup` are what `cascade.spread` made of this ledger and these open feuds.
pub fn find_all(ledger: Ledger, open: Allegiances, roll: Roll, lineup: Lineup) -> List<Breach> {
  proved require rules.is_played_out(ledger.pledges, open, roll)
  proved require lineup.is_of(ledger.pledges, open, roll)
  proved require every _, place in roll { place.round <= ledger.pledges.size }
  claim every breach in result { rules.is_true_breach(ledger.pledges, open, roll, breach) }
  claim rules.misses_none(ledger.pledges, roll, result)
  claim rules.is_in_order(ledger.pledges, result)

  // The two `prove` steps are only for speed. They settle the cases of blame for one pledge at a
  // time, which the prover is slow to do within the claims about the whole list.
  var breaches = List<Breach>()
  for broken, pledge in ledger.pledges {
    prove if rules.was_let_down(pledge, roll) {
      rules.is_to_blame(pledge, roll, pledge.proposer_id)
        or rules.is_to_blame(pledge, roll, pledge.recipient_id)
    }

    for guild in [pledge.proposer_id, pledge.recipient_id] {
      if not is_at_fault(pledge, roll, guild) { continue }
      (round, reason) = explain(ledger, open, roll, lineup, guild, broken)
      breach = Breach { guild, broken, round, reason }
      prove rules.is_true_breach(ledger.pledges, open, roll, breach)
      breaches.push(breach)
    }
  }

  breaches
}

// Whatever the rules of blame say, they wrong no guild.
pub proof fn blame_does_no_harm(pledges: [Pledge], open: Allegiances, roll: Roll, breach: Breach) {
  require rules.is_played_out(pledges, open, roll)
    and rules.is_true_breach(pledges, open, roll, breach)
  claim rules.is_fair(pledges, roll, breach)
  claim rules.dates_refusal(pledges, roll, breach)
  claim rules.kept_a_better_promise(pledges, roll, breach)
  claim rules.kept_a_real_side(pledges, open, roll, breach)
}
