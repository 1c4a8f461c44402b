// Starts the real server beside a database of its own, on a simulated network and clock.
import sql
import server/db { Schema }
import server/test_db
import /src/database
import /src/main

pub const admin_token: Str = "the game's token for tests"

pub fn with_server(scene: fn()) { with_rows([], scene) }

// The server starts on a database that's up to date, and that these statements have filled.
pub fn with_rows(inserts: [Sql], scene: fn()) { run(database.Migrations.steps, inserts, scene) }

// Some of the migrations in database.stet, by name, each with how many come before it.
pub table Migration    | position: Size {
  feud_is_never_edited | 8
  create_reserved_name | 18
  add_feud_status      | 19
  add_renounced_by     | 30
}

// The server starts on rows that were saved by the last build without this migration.
pub fn with_rows_before(migration: Migration, inserts: [Sql], scene: fn()) {
  run(database.Migrations.steps[..migration.position], inserts, scene)
}

fn run(steps: [db.Step], inserts: [Sql], scene: fn()) {
  test_db.run(main.main, steps, settings: ["ADMIN_TOKEN={admin_token}"], inserts: inserts, scene)
}

// Why the database refuses a statement, or "" if it doesn't. The tests look for a rule's name in
// it, so that a mistake in the statement, or some other rule, can't pass for that one.
pub fn database_error(statement: sql.Statement) -> Text {
  with db.Pool = db.new_pool(), db.Db = test_db.of_scene() {
    db.transaction(tx => tx.execute(statement)) catch e { return "{e.detail()}" }
  }

  ""
}
