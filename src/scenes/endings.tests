// Ending a feud by peace, surrender or the game's ruling.
import tasks
import server/scenarios { anonymous }
import ./helpers/players { Party, game, rule_on, with_realm }
import ./helpers/replies {
  chronicle_of, feuds_listed, public_status, sides_in, state_after, state_of, status_and_code,
}

with scenarios

test "a feud ends in peace when both original parties are offering it" {
  with_realm(realm => {
    (ravens, wolves) = (realm.ravens, realm.wolves)
    pact = wolves.agree(:pact, realm.otters)
    feud = realm.start_feud()
    told = chronicle_of(feud).body
    expect status_and_code(realm.otters.offer_peace(1)) == "403 not_a_party"

    for _ in 0..2 {
      expect state_after(ravens.offer_peace(1)) == "open null null 1"
    }

    expect state_after(wolves.withdraw_offer(1)) == "open null null 1"
    for _ in 0..2 {
      expect state_after(ravens.withdraw_offer(1)) == "open null null null"
    }

    expect state_after(wolves.offer_peace(1)) == "open null null 2"

    ended = ravens.offer_peace(1)
    expect state_after(ended) == "ended peace null null"
    expect feuds_listed("guild_id=3&status=open") == []
    expect feuds_listed("guild_id=3&status=ended") == [1]
    expect sides_in(ended) == "[1] vs [2,3]" and chronicle_of(feud).body == told
    expect public_status(pact) == "active"
    expect status_and_code(wolves.surrender(1)) == "409 feud_ended"
  })
}

test "when an original party surrenders, the other side wins and any offer is cleared" {
  is_attacker = each(true, false)
  with_realm(realm => {
    _ = realm.start_feud()
    _ = realm.ravens.offer_peace(1)
    (loser, winner) = if is_attacker {
      (realm.ravens, "defenders")
    } else {
      (realm.wolves, "attackers")
    }

    expect state_after(loser.surrender(1)) == "ended surrender {winner} null"
  })
}

test "only the game rules on a feud, and it has to say who won, if anyone" {
  winner = each(`"attackers"`, `"defenders"`, "null")
  with_realm(realm => {
    _ = realm.start_feud()
    _ = realm.wolves.offer_peace(1)
    expect realm.ravens.client.post("/feuds/1/end", `{"winner":null}`).status() == 403
    expect anonymous().post("/feuds/1/end", `{"winner":null}`).status() == 401
    expect game().post("/feuds/1/end", `{}`).status() == 400
    expect rule_on(1, `"Ravens"`).status() == 400 and rule_on(2).status() == 404
    expect state_after(rule_on(1, winner)) == "ended ruling {winner.replace(`"`, "")} null"
  })
}

test "nobody but its original parties can make peace in a feud, or surrender" {
  with_realm(realm => {
    _ = realm.wolves.agree(:pact, realm.otters)
    feud = realm.start_feud()
    for other in [realm.otters, realm.moles] {
      expect other.try_to_end(1).all(reply => status_and_code(reply) == "403 not_a_party")
    }

    expect Party { id: 0, client: game() }.try_to_end(1).all(reply => reply.status() == 403)
    expect Party { id: 0, client: anonymous() }.try_to_end(1).all(reply => reply.status() == 401)
    expect realm.ravens.try_to_end(2).all(reply => reply.status() == 404)
    expect anonymous().get("/feuds/1").body == feud.body

    ended = rule_on(1)
    expect realm.otters.try_to_end(1).all(reply => status_and_code(reply) == "403 not_a_party")
    for reply in realm.ravens.try_to_end(1) + realm.wolves.try_to_end(1) + [rule_on(1)] {
      expect status_and_code(reply) == "409 feud_ended"
    }

    expect anonymous().get("/feuds/1").body == ended.body
  })
}

test "of several endings that are sent at once, one is saved and the others are refused" {
  with_realm(realm => {
    _ = realm.start_feud()
    _ = realm.ravens.offer_peace(1)
    replies = simulate(only: [], () => tasks.map_index(3, i => match i {
      0 => realm.ravens.surrender(1)
      1 => realm.wolves.offer_peace(1)
      else => rule_on(1, `"attackers"`)
    }))

    expect replies.map(reply => reply.status()).sorted() == [200, 409, 409]
    expect replies.any(reply => reply.body == anonymous().get("/feuds/1").body)
  })
}

test "two offers of peace that are sent at once end the feud" {
  with_realm(realm => {
    _ = realm.start_feud()
    parties = [realm.ravens, realm.wolves]
    replies = simulate(only: [], () => tasks.map_index(2, i => parties[i].offer_peace(1)))
    expect replies.map(reply => reply.text_at("status")).sorted() == ["ended", "open"]
    expect state_of(anonymous().get("/feuds/1")) == "ended peace null null"
  })
}
