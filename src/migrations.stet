// The database's history. To see what it comes to, read tables.sql and database.stet instead.
import server/db
import server/db_rules
import server/idempotency_sql
import ./database
import ./retired_sql

// At startup the server runs any of these that it hasn't run before. To change a table, add a step
// at the end, and never edit or move one that has run. A rule that's in force is named from
// database.stet, and one that's written out here is dropped by a later step.
pub const steps: List<db.Step> = [
  // Another app has another id, so neither starts on the other's database.
  db.app_id("ec641a5fa346d1e9"),
  idempotency_sql.create_table,
  db.step(
    "create_gathering",
    "create table gathering (id bigserial primary key, name text not null)",
  ),
  db.step(
    "create_relative",
    """
      create table relative (
        id bigserial primary key,
        gathering_id bigint not null references gathering,
        name text not null,
        role text not null check (role in ('host', 'relative')),
        token_hash bytea not null unique,
        unique (gathering_id, id),
        unique (gathering_id, name))
      """,
  ),
  db.step(
    "create_batch",
    """
      create table ingredient (
        id bigserial primary key,
        gathering_id bigint not null references gathering,
        key text not null,
        name text not null,
        unique (gathering_id, id),
        unique (gathering_id, key));
      create table batch (
        id bigserial primary key,
        gathering_id bigint not null references gathering,
        household text not null,
        filling text not null,
        status text not null check (status in ('live', 'canceled', 'combined')),
        tamales bigint not null check (tamales > 0),
        recipe_tamales bigint not null check (recipe_tamales > 0),
        unique (gathering_id, id));
      create table recipe_entry (
        id bigserial primary key,
        gathering_id bigint not null,
        batch_id bigint not null,
        ingredient_id bigint not null,
        kind text not null,
        thousandths bigint not null check (thousandths > 0),
        foreign key (gathering_id, batch_id) references batch (gathering_id, id),
        foreign key (gathering_id, ingredient_id) references ingredient (gathering_id, id));
      create index recipe_entry_by_batch on recipe_entry (gathering_id, batch_id)
      """,
  ),
  db.step(
    "create_promise",
    """
      create table promise (
        id bigserial primary key,
        gathering_id bigint not null,
        relative_id bigint not null,
        ingredient_id bigint not null,
        asked_kind text not null,
        asked_amount bigint not null check (asked_amount > 0),
        kind text not null,
        amount bigint not null check (amount >= 0),
        is_trimmed boolean not null,
        foreign key (gathering_id, relative_id) references relative (gathering_id, id),
        foreign key (gathering_id, ingredient_id) references ingredient (gathering_id, id));
      create index promise_by_ingredient on promise (gathering_id, ingredient_id)
      """,
  ),
  db.step(
    "create_purchase",
    """
      create table purchase (
        id bigserial primary key,
        gathering_id bigint not null,
        relative_id bigint not null,
        ingredient_id bigint not null,
        kind text not null,
        amount bigint not null check (amount > 0),
        foreign key (gathering_id, relative_id) references relative (gathering_id, id),
        foreign key (gathering_id, ingredient_id) references ingredient (gathering_id, id));
      create index purchase_by_ingredient on purchase (gathering_id, ingredient_id)
      """,
  ),
  db_rules.on_update("purchase_is_never_changed", "purchase", "false"),
  database.purchase_is_never_erased,
  db.step(
    "create_conversion",
    """
      create table conversion (
        gathering_id bigint not null,
        ingredient_id bigint not null,
        kind text not null check (kind in ('volume', 'count')),
        measured bigint not null check (measured > 0),
        weight bigint not null check (weight > 0),
        primary key (gathering_id, ingredient_id, kind),
        foreign key (gathering_id, ingredient_id) references ingredient (gathering_id, id))
      """,
  ),
  db.step(
    "add_synonyms",
    """
      alter table ingredient
        add column same_as bigint check (same_as <> id),
        add foreign key (gathering_id, same_as) references ingredient (gathering_id, id)
      """,
  ),
  db_rules.always("promises_fit", "gathering", retired_sql.promises_fit).ignorable(),
  database.promise_never_grows.ignorable(),
  database.only_live_batch_changes.ignorable(),

  db.step(
    "index_synonyms",
    "create index concurrently if not exists ingredient_by_same_as on ingredient (same_as)",
  ),

  database.synonym_is_of_main_name.ignorable(),
  database.conversion_is_of_main_name.ignorable(),

  // An older build can't read a recipe that's written for over 100,000 tamales.
  db.step("larger_combined_recipes", "select 1 as larger_combined_recipes"),

  // Postgres may find a promise by any index that starts with its gathering, so that has its id.
  db.step(
    "index_promises_by_id",
    "create index concurrently if not exists promise_by_id on promise (gathering_id, id)",
  ),
  db.step("drop_promise_by_ingredient", "drop index concurrently if exists promise_by_ingredient")
    .ignorable(),

  // An older build would count voided purchases, so it must not start.
  db.step(
    "add_voided_by",
    """
      alter table purchase
        add column voided_by bigint,
        add foreign key (gathering_id, voided_by) references relative (gathering_id, id)
      """,
  ).block_rollback(),
  database.purchase_stays_as_recorded,
  database.voiding_is_final,
  db_rules.drop("purchase_is_never_changed"),

  // An older build would leave these as they were when it changed an amount.
  db.step(
    "add_promise_rounding",
    """
      alter table promise
        add column numerator numeric not null default 0,
        add column denominator numeric not null default 1,
        add check (abs(numerator) < denominator and (amount > 0 or numerator = 0))
      """,
  ).block_rollback(),
  database.exact_promise_never_grows,
  db.step("trim_rounded_promises", retired_sql.trim_rounded_promises),
  db_rules.always("promises_fit_the_need", "gathering", retired_sql.promises_fit_the_need),
  db_rules.drop("promises_fit"),

  // The purchases that are already there have nothing unspent, so they go toward no more claims.
  db.step(
    "add_purchase_credit",
    """
      alter table purchase
        add column last_promise_id bigint not null default 0,
        add column unspent_numerator numeric not null default 0 check (unspent_numerator >= 0),
        add column unspent_denominator numeric not null default 1 check (unspent_denominator > 0)
      """,
  ),
  database.spent_purchase_stays_spent,

  // Purchases are now found one at a time, as promises are.
  db.step(
    "index_purchases_by_id",
    "create index concurrently if not exists purchase_by_id on purchase (gathering_id, id)",
  ),
  db.step("drop_purchase_by_ingredient", "drop index concurrently if exists purchase_by_ingredient")
    .ignorable(),

  // A pack is kept under the main name, as a conversion is.
  db.step(
    "add_ingredient_pack",
    """
      alter table ingredient
        add column pack_kind text check (pack_kind in ('weight', 'volume', 'count')),
        add column pack_amount bigint check (pack_amount > 0),
        add check ((pack_kind is null) = (pack_amount is null)),
        add constraint pack_is_of_main_name check (same_as is null or pack_kind is null)
      """,
  ),

  // An older build would split packs, so it must not start.
  db.step(
    "add_promise_pack",
    """
      alter table promise
        add column pack_amount bigint check (pack_amount > 0 and mod(asked_amount, pack_amount) = 0)
      """,
  ).block_rollback(),
  db_rules.always("promises_fit_by_the_pack", "gathering", retired_sql.promises_fit_by_the_pack),
  db_rules.drop("promises_fit_the_need"),

  // A removed relative keeps their row, since their purchases refer to it. An older build would
  // still list them, so it must not start.
  db.step(
    "add_relative_removal",
    """
      alter table relative
        add column is_removed boolean not null default false,
        alter column token_hash drop not null,
        add check (is_removed = (token_hash is null)),
        add check (not is_removed or role <> 'host'),
        drop constraint relative_gathering_id_name_key;
      create unique index relative_gathering_id_name_key on relative (gathering_id, name)
        where not is_removed
      """,
  ).block_rollback(),
  database.removal_is_final,
  database.removal_leaves_no_promise,
  database.promise_maker_is_not_removed,

  // An older build would round each scaled entry by itself, so it must not start.
  db.step(
    "add_scaled_recipes",
    "alter table batch add column is_recipe_scaled boolean not null default false",
  ).block_rollback(),
  db.step("trim_to_the_scaled_need", retired_sql.trim_to_the_scaled_need),
  database.promises_fit_the_scaled_need,
  db_rules.drop("promises_fit_by_the_pack"),
]
