// All that follows from one declaration, whether it's real or only previewed.
part unnamed_proofs

import ./allegiance { Allegiances }
import ./breach { Breach }
import ./cascade { Place, Roll, Side }
import ./pledge { Ledger, Pledge }
import ./rules { bars, beats, calls, can_honor, is_ahead, is_prompt, is_unrestrained, restrains }

// The claims are on the type, so they hold of whatever a route shows or saves.
pub type Outcome {
  pub readonly attacker: Int,
  pub readonly defender: Int,
  pub readonly ledger: Ledger,
  pub readonly open: Allegiances,
  pub readonly roll: Roll,
  pub readonly breaches: List<Breach>,
}
  claim @roll.get(@attacker) == Place { side: :attackers, round: 0, honored: none }
  claim @roll.get(@defender) == Place { side: :defenders, round: 0, honored: none }
  claim every guild, place in @roll { guild == @attacker or guild == @defender or place.round > 0 }
  claim rules.is_played_out(@ledger.pledges, @open, @roll)

  // Each guild has a chain of treaties back to the original party on its side.
  claim every guild, place in @roll {
    origin = if place.side == :attackers { @attacker } else { @defender }
    rules.leads_back(@ledger.pledges, @roll, guild, place.side, origin, place.round + 1)
  }

  claim every breach in @breaches { rules.is_true_breach(@ledger.pledges, @open, @roll, breach) }
  claim rules.misses_none(@ledger.pledges, @roll, @breaches)
  claim rules.is_in_order(@ledger.pledges, @breaches)

pub fn resolve(
  take oldest_first: List<Pledge>,
  take open: Allegiances,
  attacker: Int,
  defender: Int,
) -> Outcome {
  require attacker != defender
  claim never panics
  claim terminates
  claim result.ledger.pledges == old oldest_first
  claim result.attacker == attacker and result.defender == defender
  claim identical(result.open, old open)

  ledger = Ledger.new(oldest_first)
  (roll, lineup) = cascade.spread(ledger, open, attacker, defender)
  prove every guild, place in roll {
    origin = if place.side == :attackers { attacker } else { defender }
    rules.leads_back(ledger.pledges, roll, guild, place.side, origin, place.round + 1)
  } by {
    has_chain(ledger.pledges, open, roll, attacker, defender, guild, place.side, place.round + 1)
  }

  breaches = breach.find_all(ledger, open, roll, lineup)
  Outcome { attacker, defender, ledger, open, roll, breaches }
}

// What the attacker can expect. The query that loads a preview's pledges already leaves out other
// guilds' secrets. They're left out here as well, since a proof can't see what a query does.
pub fn foresee(
  oldest_first: [Pledge],
  take open: Allegiances,
  attacker: Int,
  defender: Int,
) -> Outcome {
  require attacker != defender
  claim never panics
  claim terminates
  claim result.attacker == attacker and result.defender == defender
  claim identical(result.open, old open)

  // It uses all that the attacker knows of, in their order of age, and nothing else.
  claim result.ledger.pledges == oldest_first.filter(pledge => rules.is_known_to(pledge, attacker))

  known = oldest_first.filter(pledge => not pledge.is_secret or pledge.has_party(attacker))
  resolve(known, open, attacker, defender)
}

// The guilds on one side, in the order that the chronicle tells of their joining.
pub fn Outcome.guilds_on(self, side: Side) -> List<Int> {
  claim every guild: Int { result.has(guild) == (@roll.get(guild)?.side == side) }

  @roll.filter_map((guild, place) => if place.side == side { some(guild) } else { none })
}

// The guild joined, or broke a pledge by staying out.
pub spec fn Outcome.involves(self, guild: Int) -> Bool {
  @roll.has(guild) or any breach in @breaches { breach.guild == guild }
}

pub fn Outcome.guilds_involved(self) -> List<Int> {
  claim every guild: Int { result.has(guild) == @involves(guild) }

  var guilds = Set.of(@roll.keys())
  for done, breach in @breaches {
    invariant every guild: Int {
      guilds.has(guild)
        == (@roll.has(guild) or any seen in @breaches[..done] { seen.guild == guild })
    }

    guilds.add(breach.guild)
  }

  guilds.keys()
}

// ## Proofs

pub proof fn nobody_is_on_both_sides(outcome: Outcome, guild: Int) {
  claim not (outcome.guilds_on(:attackers).has(guild) and outcome.guilds_on(:defenders).has(guild))
}

// Whatever its treaties are, and whatever its partners do.
pub proof fn defender_is_never_blamed(outcome: Outcome) {
  claim every breach in outcome.breaches { breach.guild != outcome.defender }
}

// Unless the original parties are comrades, no two guilds become both comrades and enemies.
pub proof fn nobody_changes_sides(outcome: Outcome) {
  require every feud: Int {
    not rules.clash(outcome.open, feud, outcome.attacker, :attackers, outcome.defender, :defenders)
  }

  claim rules.keeps_every_side(outcome.open, outcome.roll)
}

// A call that no neutrality stands in the way of is answered, or a better one is, unless answering
// would have put the guild beside an enemy or against a comrade.
pub proof fn only_a_clash_bars(outcome: Outcome, guild: Int, side: Side, round: Int, at: Int) {
  require rules.is_unrestrained(outcome.ledger.pledges, outcome.roll, guild, side, round, at)
  require every feud: Int {
    not rules.would_clash(outcome.open, outcome.roll, feud, guild, side)
  }

  claim outcome.roll.get(guild) is some(place)
    and (place.honored == at or rules.is_ahead(outcome.ledger.pledges, place, round, at))

  prove is_prompt(outcome.ledger.pledges, outcome.open, outcome.roll, guild, round)
}

// A secret treaty between other guilds makes no difference to a preview, whatever its age.
pub proof fn preview_ignores_hidden_treaty(
  pledges: [Pledge],
  open: Allegiances,
  at: Size,
  attacker: Int,
  defender: Int,
) {
  require attacker != defender and at < pledges.size
  require pledges[at].is_secret
  require pledges[at].proposer_id != attacker and pledges[at].recipient_id != attacker
  claim identical(
    foresee(pledges, open, attacker, defender),
    foresee(pledges.without(at), open, attacker, defender),
  )

  prove pledges.filter(pledge => not pledge.is_secret or pledge.has_party(attacker))
    == pledges.without(at).filter(pledge => not pledge.is_secret or pledge.has_party(attacker))
}

// If nothing is hidden from the attacker, a declaration does just what its preview said.
pub proof fn preview_comes_true(
  pledges: [Pledge],
  open: Allegiances,
  attacker: Int,
  defender: Int,
) {
  require attacker != defender
  require every pledge in pledges { rules.is_known_to(pledge, attacker) }
  claim identical(
    foresee(pledges, open, attacker, defender),
    resolve(pledges, open, attacker, defender),
  )

  filter_all(pledges, pledge => not pledge.is_secret or pledge.has_party(attacker))
}

proof fn has_chain(
  pledges: [Pledge],
  open: Allegiances,
  roll: Roll,
  attacker: Int,
  defender: Int,
  guild: Int,
  side: Side,
  round: Int,
) {
  require roll.get(attacker) == Place { side: :attackers, round: 0, honored: none }
  require roll.get(defender) == Place { side: :defenders, round: 0, honored: none }
  require every member, place in roll {
    member == attacker
      or member == defender
      or (place.round > 0 and rules.honors_strongest(pledges, open, roll, member, place))
  }

  require rules.stands(roll, guild, side, round)
  claim rules.leads_back(
    pledges,
    roll,
    guild,
    side,
    if side == :attackers { attacker } else { defender },
    round,
  )
  decreases round

  if roll.get(guild) is some(place) and place.honored is some(honored) {
    has_chain(
      pledges,
      open,
      roll,
      attacker,
      defender,
      pledges[honored].partner_of(guild),
      side,
      place.round,
    )
  }
}
