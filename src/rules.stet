// The rules of a feud, as README.md and NOTES.md word them. They're for the claims in pledge.stet,
// allegiance.stet, cascade.stet, breach.stet, outcome.stet and chronicle.stet, and for the proofs
// of those. Nothing here runs, and nothing here calls the code that it judges.
import ./allegiance { Allegiances }
import ./breach { Breach }
import ./cascade { Place, Roll, Side }
import ./chronicle { Entry }
import ./pledge { Pledge }

// ## Who joins

// The guild joined this side before this round.
pub spec fn stands(roll: Roll, guild: Int, side: Side, round: Int) -> Bool {
  roll.get(guild) is some(place) and place.side == side and place.round < round
}

// The pledge is the guild's oath to someone on this side, or its pact with someone on it.
pub spec fn calls(pledge: Pledge, roll: Roll, guild: Int, side: Side, round: Int) -> Bool {
  as_proposer = pledge.proposer_id == guild and stands(roll, pledge.recipient_id, side, round)
  as_recipient = pledge.recipient_id == guild and stands(roll, pledge.proposer_id, side, round)
  (pledge.kind == :oath and as_proposer) or (pledge.kind == :pact and (as_proposer or as_recipient))
}

// The pledge is the guild's neutrality with someone that this side is fighting.
pub spec fn restrains(pledge: Pledge, roll: Roll, guild: Int, side: Side, round: Int) -> Bool {
  other: Side = if side == :attackers { :defenders } else { :attackers }
  as_proposer = pledge.proposer_id == guild and stands(roll, pledge.recipient_id, other, round)
  as_recipient = pledge.recipient_id == guild and stands(roll, pledge.proposer_id, other, round)
  pledge.kind == :neutrality and (as_proposer or as_recipient)
}

// An oath beats neutrality, which beats a pact. Between two of a kind, the older wins.
pub spec fn beats(pledges: [Pledge], one: Int, other: Int) -> Bool {
  if not (0 <= one < pledges.size and 0 <= other < pledges.size) { return false }
  if pledges[one].kind == pledges[other].kind { return one < other }
  pledges[one].kind == :oath or pledges[other].kind == :pact
}

// The pledge at `at` calls the guild to this side, and beats any neutrality that's in the way.
pub spec fn is_unrestrained(
  pledges: [Pledge],
  roll: Roll,
  guild: Int,
  side: Side,
  round: Int,
  at: Int,
) -> Bool {
  0 <= at < pledges.size
    and calls(pledges[at], roll, guild, side, round)
    and every other in 0..pledges.size {
      if restrains(pledges[other], roll, guild, side, round) { beats(pledges, at, other) }
    }
}

// The guild in this place had joined when the call at `at` was weighed in this round.
pub spec fn is_ahead(pledges: [Pledge], place: Place, round: Int, at: Int) -> Bool {
  place.round < round
    or (place.round == round and place.honored is some(honored) and beats(pledges, honored, at))
}

// On these sides, two guilds would be beside an enemy or against a comrade from this open feud.
pub spec fn clash(
  open: Allegiances,
  feud: Int,
  one: Int,
  side: Side,
  other: Int,
  their_side: Side,
) -> Bool {
  (attacks, defends) = (open.has(feud, one, :attackers), open.has(feud, one, :defenders))
  if side == their_side {
    (attacks and open.has(feud, other, :defenders))
      or (defends and open.has(feud, other, :attackers))
  } else {
    (attacks and open.has(feud, other, :attackers))
      or (defends and open.has(feud, other, :defenders))
  }
}

// This open feud keeps the guild from this side, when the call at `at` is weighed in this round.
pub spec fn bars(
  pledges: [Pledge],
  open: Allegiances,
  roll: Roll,
  feud: Int,
  guild: Int,
  side: Side,
  round: Int,
  at: Int,
) -> Bool {
  any other, place in roll {
    is_ahead(pledges, place, round, at) and clash(open, feud, guild, side, other, place.side)
  }
}

pub spec fn is_barred(
  pledges: [Pledge],
  open: Allegiances,
  roll: Roll,
  guild: Int,
  side: Side,
  round: Int,
  at: Int,
) -> Bool {
  any feud: Int { bars(pledges, open, roll, feud, guild, side, round, at) }
}

// The pledge at `at` calls the guild to this side, and the guild is free to answer.
pub spec fn can_honor(
  pledges: [Pledge],
  open: Allegiances,
  roll: Roll,
  guild: Int,
  side: Side,
  round: Int,
  at: Int,
) -> Bool {
  is_unrestrained(pledges, roll, guild, side, round, at)
    and not is_barred(pledges, open, roll, guild, side, round, at)
}

// The guild joined for a promise that beats every other that it could have honored, on either side.
pub spec fn honors_strongest(
  pledges: [Pledge],
  open: Allegiances,
  roll: Roll,
  guild: Int,
  place: Place,
) -> Bool {
  place.honored is some(honored)
    and can_honor(pledges, open, roll, guild, place.side, place.round, honored)
    and every at in 0..pledges.size {
      if can_honor(pledges, open, roll, guild, :attackers, place.round, at)
          or can_honor(pledges, open, roll, guild, :defenders, place.round, at) {
        at == honored or beats(pledges, honored, at)
      }
    }
}

// In this round, the guild has no call that it can honor.
pub spec fn may_stay_out(
  pledges: [Pledge],
  open: Allegiances,
  roll: Roll,
  guild: Int,
  round: Int,
) -> Bool {
  every at in 0..pledges.size {
    not can_honor(pledges, open, roll, guild, :attackers, round, at)
      and not can_honor(pledges, open, roll, guild, :defenders, round, at)
  }
}

// By the end of this round the guild had joined, or else it had no call to honor in it.
pub spec fn is_prompt(
  pledges: [Pledge],
  open: Allegiances,
  roll: Roll,
  guild: Int,
  round: Int,
) -> Bool {
  (roll.get(guild) is some(place) and place.round <= round)
    or may_stay_out(pledges, open, roll, guild, round)
}

// After round 0, each guild joined for its strongest promise, and none sat out a call that it could
// honor.
pub spec fn is_played_out(pledges: [Pledge], open: Allegiances, roll: Roll) -> Bool {
  (every guild, place in roll {
    if place.honored is none {
      place.round == 0
    } else {
      place.round > 0 and honors_strongest(pledges, open, roll, guild, place)
    }
  })
    and every guild: Int {
      every round: Int { is_prompt(pledges, open, roll, guild, round) }
    }
}

// ## Who is blamed, when and why

// The pledge is the original defender's oath, and its liege has joined the attackers.
spec fn liege_joined_attack(pledge: Pledge, roll: Roll) -> Bool {
  (vassal, liege) = (roll.get(pledge.proposer_id), roll.get(pledge.recipient_id))
  pledge.kind == :oath
    and vassal?.round == 0
    and vassal?.side == :defenders
    and liege?.side == :attackers
}

// The attacker answers for every pledge with the defender, a liege for joining the attack on its
// vassal, and a vassal for any other oath. For a pact or neutrality it's whichever party stayed out
// or joined later, and both if they joined at once.
pub spec fn is_to_blame(pledge: Pledge, roll: Roll, guild: Int) -> Bool {
  if not (is_party(pledge, guild) and was_let_down(pledge, roll)) { return false }
  (own, theirs) = (roll.get(guild), roll.get(other_party(pledge, guild)))
  if own?.round == 0 and theirs?.round == 0 { return own?.side == :attackers }
  if liege_joined_attack(pledge, roll) { return guild == pledge.recipient_id }
  if pledge.kind == :oath { return guild == pledge.proposer_id }
  place = own else return true
  theirs is some(partner) and partner.round <= place.round
}

// Each reason is given only where it's true, and with its own round. No two fit the same breach.
pub spec fn is_explained(pledges: [Pledge], open: Allegiances, roll: Roll, breach: Breach) -> Bool {
  broken = pledges.get(breach.broken) else return false
  partner = roll.get(other_party(broken, breach.guild)) else return false
  own = roll.get(breach.guild)
  match breach.reason {
    :declared_feud => own?.round == 0 and partner.round == 0 and breach.round == 0
    :joined_attack => {
      liege_joined_attack(broken, roll) and own?.round == breach.round and breach.round != 0
    }
    :already_committed => {
      own is some(place)
        and place.round <= partner.round
        and partner.round > 0
        and breach.round == partner.round + 1
    }
    :kept_side(feud) => {
      breach.round == partner.round + 1
        and not (own is some(place) and place.round < breach.round)
        and is_only_excuse(pledges, open, roll, breach, partner.side, feud)
    }
    :kept(kept) => {
      // A call is refused as soon as it's heard, but neutrality is only broken by joining.
      is_dated = if broken.kind == :neutrality {
        own?.round == breach.round and breach.round > partner.round
      } else {
        breach.round == partner.round + 1
          and not (own is some(place) and place.round < breach.round)
      }

      // No other promise excuses a liege for joining the attack.
      is_dated
        and not liege_joined_attack(broken, roll)
        and is_excuse(pledges, roll, breach, partner.side, kept)
    }
  }
}

// It's the promise that the guild joined for in the round of the breach, if that beats the broken
// one. Otherwise it's the oldest neutrality that kept the guild from its partner's side then, if
// that does.
spec fn is_excuse(pledges: [Pledge], roll: Roll, breach: Breach, side: Side, kept: Int) -> Bool {
  (guild, round) = (breach.guild, breach.round)
  if roll.get(guild) is some(own) and own.round == round and own.honored is some(honored) {
    if beats(pledges, honored, breach.broken) { return kept == honored }
  }

  beats(pledges, kept, breach.broken)
    and restrains(pledges[kept], roll, guild, side, round)
    and every older in 0..kept { not restrains(pledges[older], roll, guild, side, round) }
}

// Neither a better call nor a stronger neutrality accounts for the breach, and this is the oldest
// feud that barred the broken pledge's call in its round.
spec fn is_only_excuse(
  pledges: [Pledge],
  open: Allegiances,
  roll: Roll,
  breach: Breach,
  side: Side,
  feud: Int,
) -> Bool {
  (guild, round, at) = (breach.guild, breach.round, breach.broken)
  not (roll.get(guild) is some(own) and is_ahead(pledges, own, round, at))
    and is_unrestrained(pledges, roll, guild, side, round, at)
    and bars(pledges, open, roll, feud, guild, side, round, at)
    and every older: Int {
      older >= feud or not bars(pledges, open, roll, older, guild, side, round, at)
    }
}

// This guild is to blame, and the round and the reason are true.
pub spec fn is_true_breach(
  pledges: [Pledge],
  open: Allegiances,
  roll: Roll,
  breach: Breach,
) -> Bool {
  broken = pledges.get(breach.broken) else return false
  is_to_blame(broken, roll, breach.guild)
    and is_explained(pledges, open, roll, breach)
    and kept_what_bound_it(pledges, roll, breach)
}

// Each pledge whose party was let down is among the breaches, with each guild that's to blame.
pub spec fn misses_none(pledges: [Pledge], roll: Roll, breaches: [Breach]) -> Bool {
  every at, pledge in pledges {
    (not was_let_down(pledge, roll) or breaches.any(breach => breach.broken == at))
      and every guild: Int {
        if is_to_blame(pledge, roll, guild) {
          breaches.any(breach => breach.broken == at and breach.guild == guild)
        }
      }
  }
}

// The oldest pledge comes first, and its proposer before its recipient. So nothing is told twice.
pub spec fn is_in_order(pledges: [Pledge], breaches: [Breach]) -> Bool {
  every later, second in breaches {
    every first in breaches[..later] {
      proposer = pledges.get(first.broken)?.proposer_id
      first.broken < second.broken
        or (first.broken == second.broken and first.guild == proposer and second.guild != proposer)
    }
  }
}

// ## What's told

// The entry says how the guild came to take this place. `rival` is the other original party.
pub spec fn tells_of_joining(
  entry: Entry,
  pledges: [Pledge],
  guild: Int,
  place: Place,
  rival: Int,
) -> Bool {
  is_right_deed = if place.honored is some(at) {
    entry.deed == :joined and cites(entry, pledges, at)
  } else {
    entry.deed == (if place.side == :attackers { :declared } else { :was_attacked })
      and entry.partner_id == rival
      and entry.treaty_id is none
  }

  is_right_deed
    and entry.guild_id == guild
    and entry.round == place.round
    and entry.side == place.side
    and entry.kept_treaty_id is none
    and entry.kept_feud_id is none
}

pub spec fn tells_of_breach(entry: Entry, pledges: [Pledge], roll: Roll, breach: Breach) -> Bool {
  is_right_excuse = if breach.reason is :kept(at) {
    at < pledges.size and entry.kept_treaty_id == pledges[at].id
  } else {
    entry.kept_treaty_id is none
  }

  is_right_excuse
    and entry.kept_feud_id == (if breach.reason is :kept_side(feud) { some(feud) } else { none })
    and entry.deed == :broke
    and entry.guild_id == breach.guild
    and entry.round == breach.round
    and entry.side == roll.get(breach.guild)?.side
    and cites(entry, pledges, breach.broken)
}

spec fn cites(entry: Entry, pledges: [Pledge], at: Int) -> Bool {
  pledge = pledges.get(at) else return false
  entry.treaty_id == pledge.id and entry.partner_id == other_party(pledge, entry.guild_id)
}

// A guild knows of the public pledges, and of its own secret ones.
pub spec fn is_known_to(pledge: Pledge, guild: Int) -> Bool {
  not pledge.is_secret or is_party(pledge, guild)
}

spec fn is_party(pledge: Pledge, guild: Int) -> Bool {
  pledge.proposer_id == guild or pledge.recipient_id == guild
}

spec fn other_party(pledge: Pledge, guild: Int) -> Int {
  if pledge.proposer_id == guild { pledge.recipient_id } else { pledge.proposer_id }
}

// ## Harm
// These say what must never happen to a player, whatever the rules above are.

// Following the treaty that each guild honored leads back to `origin`, without leaving this side.
// Each link is to an earlier round, so a chain can't go in a circle.
pub spec fn leads_back(
  pledges: [Pledge],
  roll: Roll,
  guild: Int,
  side: Side,
  origin: Int,
  round: Int,
) -> Bool {
  decreases round

  if round <= 0 or not stands(roll, guild, side, round) { return false }
  if guild == origin { return true }
  place = roll.get(guild) else return false
  honored = place.honored else return false
  pledge = pledges.get(honored) else return false
  if place.round < 0 or pledge.kind == :neutrality { return false }
  (pledge.proposer_id == guild
      and leads_back(pledges, roll, pledge.recipient_id, side, origin, place.round))
    or (pledge.recipient_id == guild
      and leads_back(pledges, roll, pledge.proposer_id, side, origin, place.round))
}

// One party is in the feud and didn't get what the pledge promised it.
pub spec fn was_let_down(pledge: Pledge, roll: Roll) -> Bool {
  (proposer, recipient) = (roll.get(pledge.proposer_id)?.side, roll.get(pledge.recipient_id)?.side)
  match pledge.kind {
    :oath => recipient is not none and proposer != recipient
    :neutrality => proposer is not none and recipient is not none and proposer != recipient
    :pact => proposer != recipient
  }
}

// A promise that the guild is said to have kept is its own, and was already binding it in the round
// of the breach: its partner had joined in an earlier one.
pub spec fn kept_what_bound_it(pledges: [Pledge], roll: Roll, breach: Breach) -> Bool {
  :kept(at) = breach.reason else return true
  kept = pledges.get(at) else return false
  (kept.proposer_id == breach.guild or kept.recipient_id == breach.guild)
    and roll.get(other_party(kept, breach.guild)) is some(partner)
    and partner.round < breach.round
}

// If the guild sat out the round in which the broken pledge first called it, the breach is in that
// round. What it kept is the oldest neutrality that held it back then, or else its side in a feud.
//
// This overlaps `is_explained` on purpose. That starts from the reason that's given, and this from
// what the guild did. `breach.blame_does_no_harm` proves this from that, to catch a slip there.
pub spec fn dates_refusal(pledges: [Pledge], roll: Roll, breach: Breach) -> Bool {
  broken = pledges.get(breach.broken) else return false
  caller = roll.get(other_party(broken, breach.guild)) else return false
  (guild, side, round) = (breach.guild, caller.side, caller.round + 1)
  had_joined = roll.get(guild) is some(own) and own.round <= round
  if had_joined or not calls(broken, roll, guild, side, round) { return true }

  if is_unrestrained(pledges, roll, guild, side, round, breach.broken) {
    return breach.round == round and breach.reason is :kept_side(_)
  }

  :kept(kept) = breach.reason else return false
  breach.round == round
    and kept < pledges.size
    and restrains(pledges[kept], roll, guild, side, round)
    and every older in 0..kept { not restrains(pledges[older], roll, guild, side, round) }
}

// A guild is only blamed for going back on its own word to a guild that's in the feud, and never by
// one that it fought beside. A liege gave no word, unless the feud was declared on its vassal, and
// it's among the attackers.
pub spec fn is_fair(pledges: [Pledge], roll: Roll, breach: Breach) -> Bool {
  broken = pledges.get(breach.broken) else return false
  partner = roll.get(other_party(broken, breach.guild)) else return false
  is_liege = broken.kind == :oath and breach.guild != broken.proposer_id
  is_party(broken, breach.guild)
    and roll.get(breach.guild)?.side != partner.side
    and (not is_liege or (partner.round == 0 and roll.get(breach.guild)?.side == :attackers))
}

// A promise that the guild is said to have kept beats the one that it broke, and really was kept.
pub spec fn kept_a_better_promise(pledges: [Pledge], roll: Roll, breach: Breach) -> Bool {
  :kept(at) = breach.reason else return true
  beats(pledges, at, breach.broken) and not was_let_down(pledges[at], roll)
}

// No two guilds in the feud are comrades in it and enemies in an open one, or the other way round.
pub spec fn keeps_every_side(open: Allegiances, roll: Roll) -> Bool {
  every one, own in roll {
    every other, theirs in roll {
      every feud: Int {
        one == other or not clash(open, feud, one, own.side, other, theirs.side)
      }
    }
  }
}

// Had the guild taken this side, it would have been beside an enemy or against a comrade.
pub spec fn would_clash(open: Allegiances, roll: Roll, feud: Int, guild: Int, side: Side) -> Bool {
  any other, place in roll {
    other != guild and clash(open, feud, guild, side, other, place.side)
  }
}

// A guild is only said to have kept its side in a feud if answering its partner would have cost it
// that.
pub spec fn kept_a_real_side(
  pledges: [Pledge],
  open: Allegiances,
  roll: Roll,
  breach: Breach,
) -> Bool {
  :kept_side(feud) = breach.reason else return true
  broken = pledges.get(breach.broken) else return false
  partner = roll.get(other_party(broken, breach.guild)) else return false
  would_clash(open, roll, feud, breach.guild, partner.side)
}
