// What a preview shows, who may ask for one, and how often.
import server/scenarios { anonymous, wait }
import ./helpers/players { found, game }
import ./helpers/replies { sides_in }
import ./helpers/stage { with_server }

with scenarios

test "a preview follows public treaties and the caller's own secret ones, and changes nothing" {
  with_server(() => {
    (ravens, wolves) = (found("Ravens", 20), found("Wolves"))
    (otters, moles, hares) = (found("Otters"), found("Moles"), found("Hares"))
    _ = otters.agree(:pact, wolves)
    _ = moles.agree(:oath, ravens, is_secret: true)
    _ = hares.agree(:pact, otters, is_secret: true)
    pact = ravens.agree(:pact, wolves)

    reply = ravens.preview(wolves)
    expect sides_in(reply) == "[1,4] vs [2,3]"
    expect reply.contains("Otters joined the defenders, honoring their defense pact with Wolves.")
    expect anonymous().get("/treaties/{pact}").text_at("status") == "active"
    expect sides_in(wolves.preview(ravens)) == "[2,3] vs [1]"
  })
}

test "only a leader previews, and only a feud with another guild" {
  with_server(() => {
    ravens = found("Ravens")
    expect ravens.preview(ravens).text_at("code") == "same_guild"
    expect ravens.client.get("/preview?defender_id=2").status() == 404
    expect game().get("/preview?defender_id=1").status() == 403
    expect anonymous().get("/preview?defender_id=1").status() == 401
  })
}

test "a leader gets ten previews at once, and then one a second" {
  with_server(() => {
    (ravens, wolves) = (found("Ravens"), found("Wolves"))
    for _ in 0..10 { expect ravens.preview(wolves).status() == 200 }
    expect ravens.preview(wolves).status() == 429 and wolves.preview(ravens).status() == 200
    wait(1s)
    expect ravens.preview(wolves).status() == 200
  })
}
