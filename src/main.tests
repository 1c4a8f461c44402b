// How the server starts. The tests of its routes are in scenes/, with a file for each subject, and
// what those share is in scenes/helpers/.
import server/db { Schema }
import server/scenarios
import server/test_db

with scenarios

fn check_refuses_to_start(settings: Str, why: Str) {
  test_db.run(main, database.Migrations.steps, autostart: false, () => {
    ended = scenarios.run_command(settings)
    expect ended.exit_code == 2 and ended.stderr.contains(why)
  })
}

test "the server doesn't start without the game's token" {
  check_refuses_to_start("", "ADMIN_TOKEN: it isn't set")
}

test "the server doesn't start with a token of 15 bytes" {
  check_refuses_to_start(
    "ADMIN_TOKEN=123456789012345",
    "ADMIN_TOKEN: it's under 16 bytes, so it could be guessed",
  )
}
