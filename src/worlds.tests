// Small worlds for tests, in which each guild is a letter.
import random
import ./allegiance { Allegiances, OpenFeud }
import ./cascade { Roll, Side }
import ./pledge { Kind, Ledger, Pledge }

// Reads pledges from the oldest to the newest. "A=B" is a pact, "A~B" is neutrality, and in "A>B",
// A is sworn to B. A "?" after one makes it secret. Each pledge's id is its own word.
pub fn pledges(words: Str) -> List<Pledge> {
  words.words().map(word => Pledge {
    id: word,
    kind: match word[1] {
      '>' => Kind.oath
      '~' => Kind.neutrality
      else => Kind.pact
    },
    proposer_id: word[0],
    recipient_id: word[2],
    is_secret: word.ends_with("?"),
  })
}

pub fn ledger(words: Str) -> Ledger { Ledger.new(pledges(words)) }

// Reads open feuds, whose ids count from 1. In "CD/E", C and D are attacking E.
pub fn feuds(words: Str) -> List<OpenFeud> {
  sides =
    words.words().map(word => word.split('/').map(side => side.bytes.map(guild => Int(guild))))
  List.filled_by(sides.size, at => OpenFeud {
    id: at + 1,
    attackers: sides[at][0],
    defenders: sides[at][1],
  })
}

pub fn allegiances(open: [OpenFeud]) -> Allegiances {
  var made = Allegiances()
  for feud in open { made.add(feud) }
  made
}

pub fn letter(guild: Int) -> Text { "{Char(u8(guild))}" }

// In each world, A declares a feud on B.
pub const attacker: Int = 'A'
pub const defender: Int = 'B'

// ## Generated worlds

// Worlds from a seed, of every density from nearly empty to crowded, and with up to nine guilds.
pub fn random_pledges(seed: Int) -> List<Pledge> {
  var rng = random.new(seed)
  guilds = 3 + rng.below(7)
  treaties = rng.below(25)
  draw(edit rng, guilds, treaties)
}

// A larger world, whose feuds run for more rounds.
pub fn random_realm(seed: Int) -> List<Pledge> {
  var rng = random.new(seed)
  draw(edit rng, guilds: 20, treaties: 36)
}

fn draw(edit rng: random.Rng, guilds: Int, treaties: Int) -> List<Pledge> {
  var made = List<Pledge>()
  for at in 0..treaties {
    first = rng.below(guilds)
    second = (first + 1 + rng.below(guilds - 1)) % guilds
    made.push(Pledge {
      id: "{at}",
      kind: Kind.all[rng.below(3)],
      proposer_id: attacker + first,
      recipient_id: attacker + second,
      is_secret: rng.below(3) == 0,
    })
  }

  made
}

pub data World { pledges: List<Pledge>, feuds: List<OpenFeud> = [] }

// A small world and a larger one, each in peace and with some feuds open.
pub fn from_seed(seed: Int) -> List<World> {
  var rng = random.new(-1 - seed)
  [
    World { pledges: random_pledges(seed) },
    World { pledges: random_realm(seed) },
    World { pledges: random_pledges(seed), feuds: draw_feuds(edit rng, guilds: 9) },
    World { pledges: random_realm(seed), feuds: draw_feuds(edit rng, guilds: 20) },
  ]
}

// They come in any order. None has both the attacker and the defender, who couldn't feud if it did.
fn draw_feuds(edit rng: random.Rng, guilds: Int) -> List<OpenFeud> {
  var made = List<OpenFeud>()
  for id in 1..=1 + rng.below(5) {
    var members = List.filled_by(guilds, at => attacker + at)
    members.remove(rng.below(2))
    rng.shuffle(edit members)
    size = 2 + rng.below(guilds / 2)
    split = 1 + rng.below(size - 1)
    made.push(OpenFeud { id, attackers: members[..split], defenders: members[split..size] })
  }

  rng.shuffle(edit made)
  made
}

// ## A plain model of the bar
// It's written from README.md, and compares a guild with each of the others.

// The oldest feud in which joining this side would put the guild beside an enemy or against a
// comrade.
pub fn World.bar(self, joined: Roll, guild: Int, side: Side) -> Int? {
  barring = @feuds.filter(feud => joined.any((other, place) => {
    members = feud.attackers + feud.defenders
    are_comrades = feud.attackers.has(guild) == feud.attackers.has(other)
    members.has(guild) and members.has(other) and are_comrades != (place.side == side)
  }))

  barring.map(feud => feud.id).min()
}
