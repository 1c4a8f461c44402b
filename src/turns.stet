// Requests that can be slow wait for each other here, where they hold none of the database's
// connections. This only shares out one copy of the server. The locks in access.stet are what keep
// the data right.
import error
import json
import type_parts
import server/db { Tx }
import server/http { Input }
import server/marks
import server/repeats
import server/row_ids
import server/slots
import server/verbs
import ./access { Caller }

// Writes that wait for an access.TurnToEnd are `treaty_endings`, so that other writes don't wait
// for them. The game's writes to a guild wait for that guild's declaration, so each guild has its
// own lines for those, and a new token is never stuck behind updates. Only one guild can be
// declaring, so together the lines leave several of the 16 connections free, for reads and for the
// game.
pub table Line   | at_once: Int | is_per_guild: Bool {
  treaty_endings | 1            | false
  feud_endings   | 3            | false
  other_writes   | 5            | false
  previews       | 3            | false  // Each holds every treaty and open feud in memory.
  guild_updates  | 1            | true
  new_tokens     | 1            | true
}

// A caller has one place in a line. So a leader can't fill it, or put a burst of writes ahead of
// the one that replaces their token.
pub fn wait_in<R, E>(line: Line, of_guild: Int? = none, f: fn() -> R fails E) -> R {
  slots.run_when_free(
    if of_guild is some(id) { "{line.name} {id}" } else { "{line.name}" },
    () => line.at_once,
    access.time_to_outlast_a_feud,
    max_per_tenant: 1,
    f,
  ) else fail error.unavailable("the request's turn didn't come")
}

data GuildInPath { id: Int }

// Like `router.change`, for a write that waits in `line` before its transaction begins. If that's
// per guild, the path's `:id` says which.
pub inline fn change<W: verbs.Caller<Caller>, A: record of Input, O: row_ids.Searchable + verbs.Outcome of db.Recorded>(
  edit router: http.Router<Caller>,
  route: Route<W, A>,
  line: Line,
  handler: pure fn(W, edit Tx, ..A) -> O fails error.Error | json.Error allowing marks.InTx,
  key: repeats.Use = :optional,
) {
  from handler

  router.with(
    http.Options { time_limit: access.time_to_outlast_a_feud },
    group => group.writes(route.planned, call => {
      W.enter(call.by, call.request)
      sent_key = repeats.key_sent(call, key)
      of_guild: Int? = if line.is_per_guild { call.inputs<GuildInPath>().id } else { none }
      wait_in(
        line,
        of_guild,
        () => verbs.change_once<http.Router<Caller>, W, A, O>(
          call,
          sent_key,
          key,
          (caller, tx) => handler(caller, edit tx, ..call.inputs<A>()),
        ),
      )
    }),
  )
}

// A method and a path, as in "POST /feuds", which are checked against the handler's inputs.
pub type Route<W: verbs.Caller<Caller>, A> { planned: read http.Planned<http.Writes, W.By> }

pub Route<W: verbs.Caller<Caller>, A: record of Input> is FromLiteral<()> {
  fn plan(pieces: [Str], _known: [type_parts.Nothing?]) -> http.Planned<http.Writes, W.By>
      fails type_parts.Refused {
    http.plan<http.Writes, Caller, W.By>(pieces[0], W.checks, http.taken_by<A>, role: W.role)
  }

  fn fill(plan: http.Planned<http.Writes, W.By>, .._holes: ()) -> Route<W, A> {
    Route { planned: plan }
  }
}
