// Small worlds for tests, in which each guild is a letter.
import random
import ./pledge { Kind, Ledger, Pledge }

// Reads pledges from the oldest to the newest. "A=B" is a pact, "A~B" is neutrality, and in "A>B",
// A is sworn to B. A "?" after one makes it secret. Each pledge's id is its own word.
pub fn pledges(words: Str) -> List<Pledge> {
  words.words().map(word => Pledge {
    id: word,
    kind: match word[1] {
      '>' => Kind.oath
      '~' => Kind.neutrality
      else => Kind.pact
    },
    proposer_id: word[0],
    recipient_id: word[2],
    is_secret: word.ends_with("?"),
  })
}

pub fn ledger(words: Str) -> Ledger { Ledger.new(pledges(words)) }

pub fn letter(guild: Int) -> Text { "{Char(u8(guild))}" }

// In each world, A declares a feud on B.
pub const attacker: Int = 'A'
pub const defender: Int = 'B'

// ## Generated worlds

// Worlds from a seed, of every density from nearly empty to crowded, and with up to nine guilds.
pub fn random_pledges(seed: Int) -> List<Pledge> {
  var rng = random.new(seed)
  guilds = 3 + rng.below(7)
  treaties = rng.below(25)
  draw(edit rng, guilds, treaties)
}

// A larger world, whose feuds run for more rounds.
pub fn random_realm(seed: Int) -> List<Pledge> {
  var rng = random.new(seed)
  draw(edit rng, guilds: 20, treaties: 36)
}

fn draw(edit rng: random.Rng, guilds: Int, treaties: Int) -> List<Pledge> {
  var made = List<Pledge>()
  for at in 0..treaties {
    first = rng.below(guilds)
    second = (first + 1 + rng.below(guilds - 1)) % guilds
    made.push(Pledge {
      id: "{at}",
      kind: Kind.all[rng.below(3)],
      proposer_id: attacker + first,
      recipient_id: attacker + second,
      is_secret: rng.below(3) == 0,
    })
  }

  made
}
