// A feud goes by the treaties and the open feuds as they were at its `declared_at`.
import sql
import tasks
import time
import server/scenarios { Reply, anonymous, set_peer, wait }
import ./helpers/holds { while_held, with_gates, with_locks_of }
import ./helpers/players { Realm, rule_on, with_realm }
import ./helpers/replies { sides_in, story_of }

with scenarios

test "a declaration goes by the feuds that are open when its turn comes" {
  with_realm(realm => {
    _ = realm.start_feud()
    for party in [realm.wolves, realm.ravens] { _ = party.agree(:pact, realm.otters) }
    turn: sql.Statement = "select pg_advisory_xact_lock(hashtext(current_schema() || '.treaty'))"
    (feud, _) = tasks.all(
      () => {
        wait(1s)
        realm.moles.declare(realm.otters)
      },
      () => with_locks_of(turn, () => {
        wait(5s)
        expect realm.ravens.surrender(1).status() == 200
      }),
    )

    expect sides_in(feud) == "[4] vs [3,1,2]"
    expect feud.text_at("declared_at") > anonymous().get("/feuds/1").text_at("ended_at")
  })
}

fn date_in(reply: Reply, field: Str) -> Moment {
  time.parse(reply.text_at(field)) else panic("it isn't a date")
}

// Each has a date that players can compare with a feud's.
type DatedChange = signing | peace | surrender | ruling

// Makes the change, and returns its date.
fn Realm.make(self, change: DatedChange, proposal: Str) -> Moment {
  match change {
    :signing => date_in(@bears.sign(proposal), "signed_at")
    :peace => date_in(@wolves.offer_peace(1), "ended_at")
    :surrender => date_in(@wolves.surrender(1), "ended_at")
    :ruling => date_in(rule_on(1), "ended_at")
  }
}

test "a feud goes by just the changes that are dated before it, however late they commit" {
  set_time_limit(120s)
  (change, held_for, step) = (each(DatedChange.all), each(0s, 10s), each(0..=12))
  with_gates(realm => {
    expect realm.ravens.offer_peace(realm.start_feud().int_at("id")).status() == 200
    for party in [realm.ravens, realm.wolves] { _ = party.agree(:pact, realm.otters) }
    proposal = realm.otters.propose(:pact, realm.bears).text_at("id")

    set_peer("sql", :slow(100ms))
    (_, feud, changed_at) = tasks.all(
      () => while_held(if change == :signing { :signing } else { :ending }, () => wait(held_for)),
      () => {
        wait(2s)
        realm.moles.declare(realm.otters)
      },
      () => {
        wait(1.5s + 150ms * step)
        realm.make(change, proposal)
      },
    )

    // The Bears come once they've signed, and the Wolves once they're no longer the Ravens'
    // enemies.
    helper = if change == :signing { "Bears" } else { "Wolves" }
    is_earlier = changed_at < date_in(feud, "declared_at")
    expect story_of(feud).contains("{helper} joined") == is_earlier
    if step is 0 | 12 { expect is_earlier == (step == 0) }
  })
}
