// The tables. `stet test` checks every statement in the program against them.
import server/db
import server/idempotency_sql

pub type Migrations {}

// At startup the server runs any of these that it hasn't run before. To change a table, add a step
// at the end, and never edit one that has run.
pub Migrations is db.Schema {
  steps = [
    // Another app has another id, so neither starts on the other's database.
    db.app_id("ec641a5fa346d1e9"),
    idempotency_sql.create_table,
    db.step(
      "create_gathering",
      "create table gathering (id bigserial primary key, name text not null)",
    ),
    db.step(
      "create_relative",
      """
        create table relative (
          id bigserial primary key,
          gathering_id bigint not null references gathering,
          name text not null,
          role text not null check (role in ('host', 'relative')),
          token_hash bytea not null unique,
          unique (gathering_id, id),
          unique (gathering_id, name))
        """,
    ),
  ]
}
