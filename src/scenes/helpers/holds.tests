// A statement takes none of a scene's time, so a scene has to hold a declaration up to see what
// waits for it. There are three ways:
// - `hold_declaration` stops a real one just before it commits, when it has all of its locks. Use
//   this unless you need one of the others. `while_held` does the same to a signing or an ending.
// - `slow_the_database` stretches out every request. Use it to have other requests come between a
//   declaration's statements, or to time one.
// - `with_locks_of` takes a lock that you choose. Use it to stop requests at an earlier step, or to
//   stop all that use a table, including previews.
import sql
import tasks
import server/db
import server/scenarios { Reply, set_peer, wait }
import server/test_db
import ./players { Party, Realm, copy_b, found_realm }
import ./stage { with_rows }

// Lets a test hold a real write just before it commits, when it has taken its date and all its
// locks. See `while_held`.
const gates: Sql = """
  create function wait_at_gate() returns trigger language plpgsql as $$
  begin
    perform pg_advisory_xact_lock_shared(hashtext(tg_argv[0]));
    return null;
  end $$;
  create constraint trigger declaration after insert on feud initially deferred
    for each row execute function wait_at_gate('declaration');
  create constraint trigger ending after update on feud initially deferred
    for each row execute function wait_at_gate('ending');
  create constraint trigger signing after update on treaty initially deferred
    for each row when (old.status = 'proposed') execute function wait_at_gate('signing')
  """

pub type Gate = declaration | ending | signing

pub fn with_gates(scene: fn(Realm)) { with_rows([gates], () => scene(found_realm())) }

// The same, with a second copy of the server.
pub fn with_two_copies(scene: fn(Realm)) {
  with_gates(realm => {
    scenarios.main_host().start_service("PORT={copy_b} DATABASE_URL={test_db.url}")
    scene(realm)
  })
}

// No write of this kind can commit while `f` runs. The scene has to begin `with_gates`.
pub fn while_held(gate: Gate, f: fn()) {
  with_locks_of("select pg_advisory_xact_lock(hashtext({gate.name}))", f)
}

// The attacker declares a feud through copy A, which is held just before it commits. Meanwhile the
// requests are sent, and a little later `meanwhile` runs. Returns the requests' statuses.
pub fn hold_declaration(
  attacker: Party,
  defender: Party,
  count: Int,
  request: concurrent fn(Int) -> Reply,
  meanwhile: fn(),
) -> List<Int> {
  (_, feud, statuses) = tasks.all(
    () => while_held(:declaration, () => {
      wait(10s)
      meanwhile()
    }),
    () => {
      wait(1s)
      attacker.declare(defender)
    },
    () => {
      wait(3s)
      tasks.map_index(count, i => request(i).status())
    },
  )

  expect feud.status() == 201
  statuses
}

// A declaration takes about a quarter of a minute on this database, as it does in a large world.
pub fn slow_the_database() { set_peer("sql", :slow(1.5s)) }

// Keeps the statement's locks while `f` runs.
pub fn with_locks_of(statement: sql.Statement, f: fn()) {
  var connection = test_db.of_scene()
  connection.idle_transaction_timeout = none
  with db.Pool = db.new_pool(), db.Db = connection {
    db.transaction_no_retry(tx => {
      _ = tx.execute_and_count(statement)
      f()
    })
  }
}
