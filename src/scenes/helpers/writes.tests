// Every route that writes, for scenes that try each in turn.
import net
import server/scenarios { Reply }
import server/test_db
import ./players { Party, found }
import ./stage { with_server }

with scenarios

pub table LeaderWrite | route: Str {
  propose             | "POST /treaties"
  drop                | "DELETE /treaties/:id"
  sign                | "POST /treaties/:id/sign"
  renounce            | "POST /treaties/:id/renounce"
  declare             | "POST /feuds"
  offer_peace         | "POST /feuds/:id/peace"
  withdraw_offer      | "DELETE /feuds/:id/peace"
  surrender           | "POST /feuds/:id/surrender"
}

pub const game_writes: List<Text> = [
  "POST /guilds",
  "PATCH /guilds/:id",
  "POST /guilds/:id/token",
  "POST /feuds/:id/end",
]

test "every route that writes is the game's, or is in the table of a leader's writes" {
  with_server(() => {
    served = scenarios.served_routes().map(((method, path)) => "{method} {path}")
    listed = game_writes + LeaderWrite.all.map(write => "{write.route}")
    expect served.filter(route => not route.starts_with("GET ")).sorted() == listed.sorted()
  })
}

// A guild that can make any of those writes. It's offering peace in one of the feuds on it.
pub data Writer {
  party: Party,
  partner: Party,
  stranger: Party,
  offer: Text,
  pact: Text,
  feuds: List<Int>,
}

pub fn writer(name: Str) -> Writer {
  (party, partner) = (found(name).patient(), found("{name}' partners", 20))
  stranger = found("{name}' stranger")
  attacks = List.filled_by(2, at => found("{name}' enemy {at}").declare(party).int_at("id"))
  expect party.offer_peace(attacks[0]).status() == 200
  offer = partner.propose(:neutrality, party).text_at("id")
  Writer { offer, pact: party.agree(:pact, partner), feuds: attacks, party, partner, stranger }
}

pub fn Writer.send(self, write: LeaderWrite) -> Reply {
  match write {
    :propose => @party.propose(:oath, @partner)
    :drop => @party.client.delete("/treaties/{@offer}")
    :sign => @party.sign(@offer)
    :renounce => @party.renounce(@pact)
    :declare => @party.declare(@stranger)
    :offer_peace => @party.offer_peace(@feuds[1])
    :withdraw_offer => @party.withdraw_offer(@feuds[0])
    :surrender => @party.surrender(@feuds[1])
  }
}

pub fn Writer.through(self, port: net.Port) -> Writer {
  Writer { ..self, party: @party.through(port) }
}

pub fn treaties_and_feuds() -> List<scenarios.StoredRow> {
  test_db.read_rows().filter(row => row.table == "treaty" or row.table == "feud")
}
