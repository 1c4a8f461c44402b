// Requests that would wait for each other in the database wait here first, where they hold none of
// its connections. This only shares out one copy of the server. The locks in access.stet are what
// keep the data right.
import error
import server/http
import server/slots
import ./access { Caller }

// The usual order of a request's steps, except that a leader's write waits for its turn.
pub data InTurn { max_body: Size }

pub InTurn is http.Order<Caller> {
  fn answer(
    self,
    edit arrived: http.Arrived<Caller>,
    steps: http.OrderSteps<Caller>,
  ) -> http.Response {
    arrived.require_path()
    route = arrived.require_route()
    if not route.writes { return arrived.run(steps, route) }
    some(:leader(bearer)) = arrived.caller() else return arrived.run(steps, route)

    // A client that's slow to send its body mustn't have a turn meanwhile.
    arrived.read_body(steps, @max_body)

    // Otherwise an ousted leader's writes would all be ahead of the one that replaces the token.
    in_turn("guild {bearer.guild_id}", 1, () => arrived.run(steps, route))
  }
}

fn in_turn<R>(line: Str, at_once: Int, f: fn() -> R fails error.Error) -> R {
  slots.run_when_free(line, () => at_once, access.time_to_outlast_a_feud, f)
    else fail error.unavailable("the request's turn didn't come")
}
