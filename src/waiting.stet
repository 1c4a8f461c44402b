// What waits for what. A request may first wait in a line, which shares out one copy of the server.
// Its transaction then takes locks, which hold across all copies, and are what keep the data right.
//
// A write takes the locks that it needs in this order, and keeps them until it commits:
// 1. The `Turn`, to declare a feud or renounce a treaty.
// 2. Its guild's row, which `access.Leader` locks. So do the game's writes to that guild.
// 3. The row of the feud or the proposal that it's about, by `endings.lock_open` or
//    `treaties.find_own`. Only a write that has the Turn locks a signed treaty's row.
// 4. Its own lock from `begin_dated_change`, to sign a treaty or end a feud.
//
// A declaration can keep the Turn, its guild's row and the signed treaties' rows for over a minute.
// Nothing may wait for those while it has another guild's row locked, or that guild couldn't end a
// feud or have its token replaced.
import error
import json
import type_parts
import server/db { Tx }
import server/http { Input, SignedIn }
import server/marks
import server/repeats
import server/row_ids
import server/slots
import server/verbs
import ./access { Caller, Leader }

// How long a write may wait and run in all. It has to outlast a declaration in the largest world.
const longest_wait = 5m

// ## Lines
// A request that's waiting in a line holds none of the database's connections.

// A copy has 16 connections, which is server/db's default unless SQL_POOL is set. The shared lines
// have 12 places. The game's writes only wait for long if their guild is declaring, and one guild
// declares at a time, so its lines add 2. That leaves 2 connections for everything else.
//
// `declarations` has all the writes that need the Turn, so that no others are stuck behind them. In
// the same way, a new token is never stuck behind updates, or behind another guild's writes.
pub table Line  | places: Int | is_per_guild: Bool {
  declarations  | 1           | false  // Renunciations too.
  feud_endings  | 3           | false  // Surrenders and offers of peace.
  other_writes  | 5           | false
  previews      | 3           | false  // Each holds every treaty and open feud in memory.
  guild_updates | 1           | true
  new_tokens    | 1           | true
}

// A caller has one place in a line. So a leader can't fill it, or put a burst of writes ahead of
// the one that replaces their token.
pub fn wait_in<R, E>(line: Line, of_guild: Int? = none, f: fn() -> R fails E) -> R {
  slots.run_when_free(
    if of_guild is some(id) { "{line.name} {id}" } else { "{line.name}" },
    () => line.places,
    longest_wait,
    max_per_tenant: 1,
    f,
  ) else fail error.unavailable("no place came free in the request's line")
}

data GuildInPath { id: Int }

// Like `router.change`, for a write that waits in `line` before its transaction begins. If that's
// per guild, the path's `:id` says which.
pub inline fn change<W: verbs.Caller<Caller>, A: record of Input, O: row_ids.Searchable + verbs.Outcome of db.Recorded>(
  edit router: http.Router<Caller>,
  route: Route<W, A>,
  line: Line,
  handler: pure fn(W, edit Tx, ..A) -> O fails error.Error | json.Error allowing marks.InTx,
  key: repeats.Use = :optional,
) {
  from handler

  router.with(
    http.Options { time_limit: longest_wait },
    group => group.writes(route.planned, call => {
      W.enter(call.by, call.request)
      sent_key = repeats.key_sent(call, key)
      of_guild: Int? = if line.is_per_guild { call.inputs<GuildInPath>().id } else { none }
      wait_in(
        line,
        of_guild,
        () => verbs.change_once<http.Router<Caller>, W, A, O>(
          call,
          sent_key,
          key,
          (caller, tx) => handler(caller, edit tx, ..call.inputs<A>()),
        ),
      )
    }),
  )
}

// A method and a path, as in "POST /feuds", which are checked against the handler's inputs.
pub type Route<W: verbs.Caller<Caller>, A> { planned: read http.Planned<http.Writes, W.By> }

pub Route<W: verbs.Caller<Caller>, A: record of Input> is FromLiteral<()> {
  fn plan(pieces: [Str], _known: [type_parts.Nothing?]) -> http.Planned<http.Writes, W.By>
      fails type_parts.Refused {
    http.plan<http.Writes, Caller, W.By>(pieces[0], W.checks, http.taken_by<A>, role: W.role)
  }

  fn fill(plan: http.Planned<http.Writes, W.By>, .._holes: ()) -> Route<W, A> {
    Route { planned: plan }
  }
}

// ## The turn

// A leader whose turn it is to declare a feud or renounce a treaty. Only those writes can end a
// treaty, and they go one at a time across all copies. So the treaties that a declaration has read
// stay in force until it commits, though more may be signed. No other feud opens meanwhile.
//
// The turn comes before the leader is admitted, and there's no other way to take it. So a write
// that's waiting for it has nothing locked, and gets 401 if its token is replaced meanwhile.
pub check Turn { pub readonly leader: Leader }

pub Turn is verbs.Caller<Caller> {
  checks = Leader.checks

  fn enter(by: SignedIn<Caller>, request: http.Request) { Leader.enter(by, request) }

  fn admit(take by: SignedIn<Caller>, _given: (), edit tx: Tx) -> Turn {
    _ = access.bearer_of(by)  // The game is refused before it waits.
    _ = tx.one<Int>("select 1 from pg_advisory_xact_lock(hashtext(current_schema() || '.treaty'))")
    Turn { leader: Leader.admit(by, (), edit tx) }
  }
}

// ## Dated changes
// A feud goes by the dates of signings and of other feuds' endings, which don't wait for the Turn.
// Each is dated a moment before it commits, so a declaration waits for them instead.

// Call this just before reading the clock for such a date. It takes a lock that's named after this
// transaction, for `wait_for_dated_changes` to find.
//
// A lock's second key is a 32-bit `int`, and a transaction's id has 64 bits. Postgres only converts
// the id to a number by way of `text`. `bit(32)` then keeps its low half, where a plain cast to
// `int` would fail once the ids grew. Transactions that run at the same time differ in that half.
pub fn begin_dated_change(edit tx: Tx) {
  tx.execute("""
    select pg_advisory_xact_lock(
      hashtext(current_schema() || '.dated'), pg_current_xact_id()::text::bigint::bit(32)::int)
    """)
}

// Once this returns, all changes that were dated before it was called can be seen. It holds up no
// other write, since none will ask for those locks again. pg_locks shows a lock's keys as `oid`s.
pub fn wait_for_dated_changes(edit tx: Tx) {
  _ = tx.all<Text?>("""
    select pg_advisory_xact_lock_shared(classid::int, objid::int)::text from pg_locks
    where locktype = 'advisory' and classid = hashtext(current_schema() || '.dated')::oid
    """)
}
