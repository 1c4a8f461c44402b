// Tells players who joined a feud and why, and who broke their word.
import json { Json }
import sql { Row }
import ./breach { Breach }
import ./cascade { Place, Side }
import ./outcome { Outcome }
import ./pledge { Pledge }
import ./rules

pub type Deed = declared | was_attacked | joined | broke
pub Deed is Json
pub Deed is Row

// What one guild did. `treaty_id` is the treaty with `partner_id` that it honored or broke, and
// `kept_treaty_id` is one that it chose over a broken one. `kept_feud_id` is an open feud that
// barred it. A guild that stayed out has no side.
pub data Entry {
  round: Int,
  guild_id: Int,
  deed: Deed,
  side: Side?,
  partner_id: Int,
  treaty_id: Text? = none,
  kept_treaty_id: Text? = none,
  kept_feud_id: Int? = none,
  text: Text,
}

pub Entry is Json
pub Entry is Row

// The names of all of an outcome's `guilds_involved`, by id.
pub type Names = Map<Int, Text>

// In each round, those who joined come before those who broke a treaty.
pub fn write(outcome: Outcome, names: Names) -> List<Entry> {
  claim never panics except [name_of]
  claim before name_of(_, guild) { outcome.involves(guild) }
  claim result.size == outcome.roll.size + outcome.breaches.size

  // It leaves nothing out, and makes nothing up.
  claim every guild, place in outcome.roll {
    any entry in result { is_joining(entry, outcome, guild, place) }
  }

  claim every breach in outcome.breaches {
    any entry in result { is_breaking(entry, outcome, breach) }
  }

  claim every entry in result {
    (any guild, place in outcome.roll { is_joining(entry, outcome, guild, place) })
      or any breach in outcome.breaches { is_breaking(entry, outcome, breach) }
  }

  claim every later, second in result {
    every first in result[..later] {
      first.round < second.round
        or (first.round == second.round and (first.deed != :broke or second.deed == :broke))
    }
  }

  var entries = outcome.roll.map((guild, place) => joining(outcome, names, guild, place))
  prove every entry in entries { entry.deed != :broke }
  for breach in outcome.breaches {
    invariant entries.size >= outcome.roll.size
    invariant every at, entry in entries { (entry.deed == :broke) == (at >= outcome.roll.size) }

    entries.push(breaking(outcome, names, breach))
  }

  entries.sort_by_int(entry => entry.round)
  entries
}

spec fn is_joining(entry: Entry, outcome: Outcome, guild: Int, place: Place) -> Bool {
  rival = if guild == outcome.attacker { outcome.defender } else { outcome.attacker }
  rules.tells_of_joining(entry, outcome.ledger.pledges, guild, place, rival)
}

spec fn is_breaking(entry: Entry, outcome: Outcome, breach: Breach) -> Bool {
  rules.tells_of_breach(entry, outcome.ledger.pledges, outcome.roll, breach)
}

fn name_of(names: Names, guild: Int) -> Text {
  names.get(guild) else panic("every guild in an outcome has a name")
}

// As in "secret defense pact with Wolves".
fn describe(pledge: Pledge, names: Names, guild: Int) -> Text {
  secrecy = if pledge.is_secret { "secret " } else { "" }
  link = if pledge.kind != :oath { "with" } else if pledge.owes_help(guild) { "to" } else { "from" }
  "{secrecy}{pledge.kind.title} {link} {name_of(names, pledge.partner_of(guild))}"
}

fn opening(outcome: Outcome, names: Names, side: Side) -> Entry {
  (guild_id, partner_id, deed, verb) = match side {
    :attackers => (outcome.attacker, outcome.defender, Deed.declared, "declared a feud on")
    :defenders => (outcome.defender, outcome.attacker, Deed.was_attacked, "took up arms against")
  }

  text = "{name_of(names, guild_id)} {verb} {name_of(names, partner_id)}."
  Entry { round: 0, guild_id, deed, side, partner_id, text }
}

fn joining(outcome: Outcome, names: Names, guild: Int, place: Place) -> Entry {
  proved require outcome.roll.get(guild) == place
  claim never panics except [name_of]
  claim is_joining(result, outcome, guild, place)

  honored = place.honored else return opening(outcome, names, place.side)
  pledge = outcome.ledger.pledges[honored]
  promise = describe(pledge, names, guild)
  Entry {
    round: place.round,
    guild_id: guild,
    deed: :joined,
    side: place.side,
    partner_id: pledge.partner_of(guild),
    treaty_id: pledge.id,
    text: "{name_of(names, guild)} joined the {place.side.name}, honoring their {promise}.",
  }
}

fn breaking(outcome: Outcome, names: Names, breach: Breach) -> Entry {
  proved require rules.is_true_breach(outcome.ledger.pledges, outcome.open, outcome.roll, breach)
  claim never panics except [name_of]
  claim is_breaking(result, outcome, breach)

  (guild, pledges) = (breach.guild, outcome.ledger.pledges[..])
  broken = pledges[breach.broken]
  side = outcome.roll.get(guild)?.side
  verb = if side is none { "stayed out and broke" } else { "broke" }
  why: Text = match breach.reason {
    :declared_feud => "by declaring the feud"
    :joined_attack => "by joining the attack"
    :already_committed => "having already taken the other side"
    :kept_side(feud) => "to keep their side in feud {feud}"
    :kept(at) => {
      merit = if pledges[at].kind == broken.kind { "older" } else { "stronger" }
      "to keep their {merit} {describe(pledges[at], names, guild)}"
    }
  }

  Entry {
    round: breach.round,
    guild_id: guild,
    deed: :broke,
    side,
    partner_id: broken.partner_of(guild),
    treaty_id: broken.id,
    kept_treaty_id: if breach.reason is :kept(at) { pledges[at].id } else { none },
    kept_feud_id: if breach.reason is :kept_side(feud) { feud } else { none },
    text: "{name_of(names, guild)} {verb} their {describe(broken, names, guild)}, {why}.",
  }
}
