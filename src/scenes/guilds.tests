// Registering guilds, looking them up and changing their size.
import server/scenarios { anonymous }
import ./helpers/players { found, game, register }
import ./helpers/stage { with_server }

with scenarios

test "the game registers guilds, each under a name of its own" {
  with_server(() => {
    expect register("Ravens", 40).body == `{"id":1,"name":"Ravens","members":40}`
    expect register("RAVENS").text_at("code") == "name_taken"
    expect anonymous().post("/guilds", `{"name":"Wolves","members":1}`).status() == 401
  })
}

test "anyone can look guilds up, and only the game changes their size" {
  with_server(() => {
    for name in ["Ravens", "Wolves", "Otters"] { _ = register(name) }
    expect anonymous().patch("/guilds/2", `{"members":99}`).status() == 401
    expect game().patch("/guilds/2", `{"members":25}`).int_at("members") == 25
    expect game().patch("/guilds/4", `{"members":25}`).status() == 404

    expect anonymous().get("/guilds/2").body == `{"id":2,"name":"Wolves","members":25}`
    expect anonymous().get("/guilds/4").status() == 404
    next = anonymous().get("/guilds?limit=2").text_at("next")
    expect anonymous().get("/guilds?after={next}").text_at("items.0.name") == "Otters"
  })
}

test "a leader who floods the server is slowed down, and others aren't" {
  with_server(() => {
    (ravens, wolves) = (found("Ravens"), found("Wolves"))
    for _ in 0..300 { expect ravens.client.get("/my-guild").status() == 200 }
    expect ravens.client.get("/my-guild").status() == 429
    expect wolves.client.get("/my-guild").status() == 200
  })
}
