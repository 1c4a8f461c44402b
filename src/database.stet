// The tables.
import server/db
import server/idempotency_sql

pub type Migrations {}

// At startup the server runs any of these that it hasn't run before. To change a table, add a step
// at the end, and never edit one that has run.
pub Migrations is db.Schema {
  steps = [
    // Another app has another id, so neither starts on the other's database.
    db.app_id("4df5e42070cbe1e6"),
    idempotency_sql.create_table,
    db.step(
      "create_guild",
      """
        create table guild (
          id bigserial primary key,
          name text not null,
          name_key text not null unique,
          members bigint not null check (members >= 1),
          token_hash bytea unique)
        """,
    ),
  ]
}
