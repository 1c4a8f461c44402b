// What an outsider can tell of other guilds' treaties.
import server/access_test { Customer }
import server/scenarios
import server/two_worlds
import /src/pledge { Kind }
import ./helpers/players { Party, found, game, outsiders }
import ./helpers/replies { sides_in }
import ./helpers/stage { with_server }
import ./helpers/writes { game_writes }

with scenarios

// ## With and without a secret
// Each scene is played both ways, and the outsiders then try every route.

fn record_paths(parties: [Party]) -> List<Text> {
  parties.map(party => "/guilds/{party.id}/record")
}

test "an outsider can't tell that two guilds have a secret treaty, of any kind" {
  set_time_limit(5m)
  kind = each(Kind.all)

  // A real declaration is meant to trigger secret treaties, and tell of them.
  two_worlds.run(with_server, except: ["POST /feuds"], worlds => {
    (ravens, wolves, otters) = (found("Ravens"), found("Wolves", 20), found("Otters"))
    _ = worlds.secretly(owner: otters.client, outsiders: outsiders(ravens), () => {
      wolves.sign(otters.propose(kind, wolves, is_secret: true).text_at("id"))
    })

    // Whatever its kind, the secret treaty would keep the Otters from honoring this one.
    _ = ravens.agree(:pact, otters)
    expect ravens.client.delete("/treaties/{ravens.propose(:pact, wolves).text_at("id")}").status()
      == 204
    worlds.also_get(["/preview?defender_id={wolves.id}", "/treaties?limit=1"])
    worlds.also_get(record_paths([wolves, otters]))
  })
}

type NotInForce = public_proposal | secret_proposal | renounced

test "an outsider can't tell of a proposal or a renounced secret treaty, even by declaring a feud" {
  set_time_limit(5m)
  stage = each(NotInForce.all)
  two_worlds.run(with_server, worlds => {
    (ravens, wolves, otters) = (found("Ravens"), found("Wolves", 20), found("Otters"))
    _ = worlds.secretly(owner: otters.client, outsiders: outsiders(ravens), () => {
      for kind in Kind.all {
        declined = otters.propose(kind, wolves).text_at("id")
        expect wolves.client.delete("/treaties/{declined}").status() == 204
        id = otters.propose(kind, wolves, is_secret: stage != :public_proposal).text_at("id")
        if stage == :renounced {
          expect wolves.sign(id).status() == 200 and otters.renounce(id).status() == 200
        }
      }

      otters.client.get("/treaties")
    })

    _ = ravens.agree(:pact, otters)
    expect sides_in(ravens.declare(wolves)) == "[1,3] vs [2]"
    worlds.also_get([
      "/preview?defender_id={wolves.id}",
      "/treaties?limit=1",
      "/treaties?status=proposed",
      "/treaties?status=renounced&guild_id={otters.id}",
    ])
    worlds.also_get(record_paths([wolves, otters]))
  })
}

test "an outsider can't tell of secret treaties that a feud's chronicle doesn't name" {
  set_time_limit(5m)

  // A feud on another guild could trigger them.
  two_worlds.run(with_server, except: ["POST /feuds"], worlds => {
    (ravens, wolves) = (found("Ravens"), found("Wolves", 20))
    (otters, moles) = (found("Otters"), found("Moles", 15))
    _ = otters.agree(:oath, wolves)
    _ = moles.agree(:pact, wolves)
    _ = worlds.secretly(owner: otters.client, outsiders: outsiders(ravens), () => {
      _ = otters.agree(:pact, wolves, is_secret: true)
      _ = moles.agree(:neutrality, wolves, is_secret: true)
      moles.sign(otters.propose(:oath, moles, is_secret: true).text_at("id"))
    })

    expect sides_in(ravens.declare(wolves)) == "[1] vs [2,3,4]"
    expect ravens.client.delete("/treaties/{ravens.propose(:pact, wolves).text_at("id")}").status()
      == 204
    worlds.also_get(["/preview?defender_id={wolves.id}", "/treaties?limit=1"])
    worlds.also_get(record_paths([wolves, otters]))
  })
}

// ## Other guilds' leaders

fn set_up_guilds(name: Str) -> Customer {
  (first, second) = (found("{name} first"), found("{name} second", 20))
  _ = first.agree(:pact, second, is_secret: true)
  _ = first.renounce(first.agree(:neutrality, second, is_secret: true))
  _ = second.propose(:neutrality, first, is_secret: true)
  _ = first.client.delete("/treaties/{first.propose(:oath, second).text_at("id")}")
  _ = first.propose(:oath, second)
  _ = first.client.get("/treaties?after={first.client.get("/treaties?limit=1").text_at("next")}")
  Customer { people: [first.client, second.client], staff: [game()], staff_only: game_writes }
}

// This finds each route by itself, and fails if a leader can see or change others' treaties.
test "each route keeps a guild's treaties from other guilds" {
  set_time_limit(5m)
  access_test.run(with_server, set_up_guilds, [
    :shared("GET /guilds"),
    :shared("GET /guilds/:id"),
    :shared("GET /guilds/:id/record"),
    :shared("/feuds/*"),
    :shared_input("GET /preview", "defender_id"),
    :shared_input("POST /treaties", "recipient_id"),
  ])
}
