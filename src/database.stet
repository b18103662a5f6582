// The tables. `stet test` checks every statement in the program against them.
import server/db
import server/db_rules
import server/idempotency_sql

pub type Migrations {}

// At startup the server runs any of these that it hasn't run before. To change a table, add a step
// at the end, and never edit one that has run.
pub Migrations is db.Schema {
  steps = [
    // Another app has another id, so neither starts on the other's database.
    db.app_id("ec641a5fa346d1e9"),
    idempotency_sql.create_table,
    db.step(
      "create_gathering",
      "create table gathering (id bigserial primary key, name text not null)",
    ),
    db.step(
      "create_relative",
      """
        create table relative (
          id bigserial primary key,
          gathering_id bigint not null references gathering,
          name text not null,
          role text not null check (role in ('host', 'relative')),
          token_hash bytea not null unique,
          unique (gathering_id, id),
          unique (gathering_id, name))
        """,
    ),
    db.step(
      "create_batch",
      """
        create table ingredient (
          id bigserial primary key,
          gathering_id bigint not null references gathering,
          key text not null,
          name text not null,
          unique (gathering_id, id),
          unique (gathering_id, key));
        create table batch (
          id bigserial primary key,
          gathering_id bigint not null references gathering,
          household text not null,
          filling text not null,
          status text not null check (status in ('live', 'canceled', 'combined')),
          tamales bigint not null check (tamales > 0),
          recipe_tamales bigint not null check (recipe_tamales > 0),
          unique (gathering_id, id));
        create table recipe_entry (
          id bigserial primary key,
          gathering_id bigint not null,
          batch_id bigint not null,
          ingredient_id bigint not null,
          kind text not null,
          thousandths bigint not null check (thousandths > 0),
          foreign key (gathering_id, batch_id) references batch (gathering_id, id),
          foreign key (gathering_id, ingredient_id) references ingredient (gathering_id, id));
        create index recipe_entry_by_batch on recipe_entry (gathering_id, batch_id)
        """,
    ),
    db.step(
      "create_promise",
      """
        create table promise (
          id bigserial primary key,
          gathering_id bigint not null,
          relative_id bigint not null,
          ingredient_id bigint not null,
          asked_kind text not null,
          asked_amount bigint not null check (asked_amount > 0),
          kind text not null,
          amount bigint not null check (amount >= 0),
          is_trimmed boolean not null,
          foreign key (gathering_id, relative_id) references relative (gathering_id, id),
          foreign key (gathering_id, ingredient_id) references ingredient (gathering_id, id));
        create index promise_by_ingredient on promise (gathering_id, ingredient_id)
        """,
    ),
    db.step(
      "create_purchase",
      """
        create table purchase (
          id bigserial primary key,
          gathering_id bigint not null,
          relative_id bigint not null,
          ingredient_id bigint not null,
          kind text not null,
          amount bigint not null check (amount > 0),
          foreign key (gathering_id, relative_id) references relative (gathering_id, id),
          foreign key (gathering_id, ingredient_id) references ingredient (gathering_id, id));
        create index purchase_by_ingredient on purchase (gathering_id, ingredient_id)
        """,
    ),
    db_rules.on_update("purchase_is_never_changed", "purchase", "false"),
    db_rules.on_delete("purchase_is_never_erased", "purchase", "false"),
    db.step(
      "create_conversion",
      """
        create table conversion (
          gathering_id bigint not null,
          ingredient_id bigint not null,
          kind text not null check (kind in ('volume', 'count')),
          measured bigint not null check (measured > 0),
          weight bigint not null check (weight > 0),
          primary key (gathering_id, ingredient_id, kind),
          foreign key (gathering_id, ingredient_id) references ingredient (gathering_id, id))
        """,
    ),
    db.step(
      "add_synonyms",
      """
        alter table ingredient
          add column same_as bigint check (same_as <> id),
          add foreign key (gathering_id, same_as) references ingredient (gathering_id, id)
        """,
    ),
  ]
}
