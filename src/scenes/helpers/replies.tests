// Reads what the server has replied, and what it shows to anyone.
import server/scenarios { Reply, anonymous }

pub fn status_and_code(reply: Reply) -> Text { "{reply.status()} {reply.text_at("code")}" }

// ## Treaties

// What anyone can see of a treaty.
pub fn public_status(id: Str) -> Text {
  reply = anonymous().get("/treaties/{id}")
  if reply.status() == 404 { "hidden" } else { reply.text_at("status") }
}

// The treaty's `renounced_by` as JSON, or "" if that's left out.
pub fn renouncer_in(treaty: Reply) -> Text {
  if treaty.contains("renounced_by") { treaty.json_at("renounced_by") } else { "" }
}

// ## Feuds

pub fn sides_in(reply: Reply) -> Text {
  "{reply.json_at("attackers")} vs {reply.json_at("defenders")}"
}

// A feud's status, ending, winner and offer of peace. It has an `ended_at` just if it has ended.
pub fn state_of(feud: Reply) -> Text {
  expect (feud.json_at("ended_at") != "null") == (feud.text_at("status") == "ended")
  fields = ["status", "ending", "winner", "peace_offered_by"]
  fields.map(field => feud.json_at(field).replace(`"`, "")).join(" ")
}

// The state that a write replied with, which has to be what anyone is now shown.
pub fn state_after(write: Reply) -> Text {
  expect write.status() == 200
  expect anonymous().get("/feuds/{write.int_at("id")}").body == write.body
  state_of(write)
}

pub fn feuds_listed(query: Str) -> List<Int> {
  page = anonymous().get("/feuds?{query}")
  List.filled_by(page.int_at("items.size"), at => page.int_at("items.{at}.id"))
}

pub fn chronicle_of(feud: Reply) -> Reply {
  anonymous().get("/feuds/{feud.int_at("id")}/chronicle")
}

// The chronicle after its two opening entries, each with its round.
pub fn story_of(feud: Reply) -> Text {
  told = chronicle_of(feud)
  List
    .filled_by(told.int_at("items.size") - 2, at => {
      "{told.int_at("items.{at + 2}.round")}: {told.text_at("items.{at + 2}.text")}"
    })
    .join("\n")
}

// The last of the entries at this path, which is "items" in a chronicle and "chronicle" in a
// preview.
pub fn last_entry(reply: Reply, path: Str, field: Str) -> Text {
  reply.json_at("{path}.{reply.int_at("{path}.size") - 1}.{field}").replace(`"`, "")
}
