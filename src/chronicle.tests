import ./worlds { World, attacker, defender, letter }

// All that players are told of a feud.
data Account { attackers: List<Int>, defenders: List<Int>, entries: List<Entry> }

fn account_of(world: World, by: Int = attacker, against: Int = defender) -> Account {
  resolved = outcome.resolve(world.pledges, worlds.allegiances(world.feuds), by, against)
  Account {
    attackers: resolved.guilds_on(:attackers),
    defenders: resolved.guilds_on(:defenders),
    entries: write(resolved, Map.of(resolved.guilds_involved(), guild => (guild, letter(guild)))),
  }
}

fn entries_of(pledges: [Pledge]) -> List<Entry> { account_of(World { pledges }).entries }

test "a chronicle tells each round in turn" {
  entries = entries_of(worlds.pledges("B>A C=A C>B? D=B D=A E=C E~A D=C F=D"))
  expect entries.map(entry => "{entry.round}: {entry.text}").join("\n") == """
    0: A declared a feud on B.
    0: B took up arms against A.
    0: A broke their oath of loyalty from B, by declaring the feud.
    1: C joined the defenders, honoring their secret oath of loyalty to B.
    1: D joined the defenders, honoring their defense pact with B.
    1: C broke their defense pact with A, to keep their stronger secret oath of loyalty to B.
    1: D broke their defense pact with A, to keep their older defense pact with B.
    2: F joined the defenders, honoring their defense pact with D.
    2: E stayed out and broke their defense pact with C, to keep their stronger promise of neutrality with A.
    """
}

test "an entry names the partner and the treaties that it's about" {
  entries = entries_of(worlds.pledges("C=A C>B"))
  expect entries[2].partner_id == defender and entries[2].treaty_id == "C>B"
  expect entries[3].partner_id == attacker and entries[3].treaty_id == "C=A"
  expect entries[3].kept_treaty_id == "C>B" and entries[3].side == :defenders
}

test "a call that comes too late is told as such" {
  last = entries_of(worlds.pledges("C>D C=A D=B")).last()?.text
  expect last == "C broke their oath of loyalty to D, having already taken the other side."
}

test "a barred guild's entry names the feud in which it kept its side" {
  last =
    account_of(World { pledges: worlds.pledges("C=B"), feuds: worlds.feuds("X/Y C/B") }).entries[2]
  expect last.text
    == "C stayed out and broke their defense pact with B, to keep their side in feud 2."
  expect last.kept_feud_id == 2 and last.kept_treaty_id is none
}

test "in any world, a guild joins once, after the partner that called it" {
  for seed in 0..500 {
    var sides = Map<Int, Side?>()
    for entry in entries_of(worlds.random_pledges(seed)) {
      if entry.deed == :broke { continue }
      expect not sides.has(entry.guild_id)
      if entry.deed == :joined { expect sides.get(entry.partner_id) == some(entry.side) }
      sides[entry.guild_id] = entry.side
    }
  }
}

fn is_named(pledge: Pledge, entries: [Entry]) -> Bool {
  entries.any(entry => entry.treaty_id == pledge.id or entry.kept_treaty_id == pledge.id)
}

test "in any world, a feud reads the same without the secret treaties that it doesn't name" {
  for seed in 0..1000 {
    for world in worlds.from_seed(seed) {
      (pledges, told) = (world.pledges[..], account_of(world))
      hidden = pledges.filter(pledge => pledge.is_secret and not is_named(pledge, told.entries))
      expect account_of(World {
        ..world,
        pledges: pledges.filter(pledge => not hidden.has(pledge)),
      }) == told

      for secret in hidden {
        expect account_of(World { ..world, pledges: pledges.filter(pledge => pledge != secret) })
          == told
      }
    }
  }
}

test "in any world, a kept promise is to a guild that joined before the entry's round" {
  for seed in 0..1000 {
    for world in worlds.from_seed(seed) {
      (pledges, told) = (world.pledges[..], account_of(world).entries)
      for entry in told {
        id = entry.kept_treaty_id else continue
        kept = pledges.first_where(pledge => pledge.id == id) else panic("no such treaty")
        expect kept.has_party(entry.guild_id)
        expect told.any(earlier => {
          earlier.deed != :broke
            and earlier.guild_id == kept.partner_of(entry.guild_id)
            and earlier.round < entry.round
        })
      }
    }
  }
}

test "in any world, a round tells who joined by id, and then what was broken from the oldest" {
  for world in List.filled_by(500, seed => seed).flat_map(seed => worlds.from_seed(seed)) {
    pledges = world.pledges[..]

    // The attacker comes first, whichever of the two has the lower id.
    for (by, against) in [(attacker, defender), (defender, attacker)] {
      told = account_of(world, by, against)
      ranks = told.entries.map(entry => match entry.deed {
        :declared => (entry.round, 0, 0)
        :was_attacked => (entry.round, 0, 1)
        :joined => (entry.round, 0, entry.guild_id)
        :broke => {
          age = pledges.find_where(pledge => entry.treaty_id == pledge.id)
          (entry.round, 1, age else panic("no such treaty"))
        }
      })

      expect ranks.is_sorted()
      for (side, listed) in [(Side.attackers, told.attackers), (Side.defenders, told.defenders)] {
        joinings = told.entries.filter(entry => entry.deed != :broke and entry.side == side)
        expect listed == joinings.map(entry => entry.guild_id)
      }
    }
  }
}
