// The tables. `stet test` checks every statement in the program against them.
import sql
import server/db
import server/db_rules
import server/idempotency_sql

pub type Migrations {}

// At startup the server runs any of these that it hasn't run before. To change a table, add a step
// at the end, and never edit one that has run.
pub Migrations is db.Schema {
  steps = [
    // Another app has another id, so neither starts on the other's database.
    db.app_id("ec641a5fa346d1e9"),
    idempotency_sql.create_table,
    db.step(
      "create_gathering",
      "create table gathering (id bigserial primary key, name text not null)",
    ),
    db.step(
      "create_relative",
      """
        create table relative (
          id bigserial primary key,
          gathering_id bigint not null references gathering,
          name text not null,
          role text not null check (role in ('host', 'relative')),
          token_hash bytea not null unique,
          unique (gathering_id, id),
          unique (gathering_id, name))
        """,
    ),
    db.step(
      "create_batch",
      """
        create table ingredient (
          id bigserial primary key,
          gathering_id bigint not null references gathering,
          key text not null,
          name text not null,
          unique (gathering_id, id),
          unique (gathering_id, key));
        create table batch (
          id bigserial primary key,
          gathering_id bigint not null references gathering,
          household text not null,
          filling text not null,
          status text not null check (status in ('live', 'canceled', 'combined')),
          tamales bigint not null check (tamales > 0),
          recipe_tamales bigint not null check (recipe_tamales > 0),
          unique (gathering_id, id));
        create table recipe_entry (
          id bigserial primary key,
          gathering_id bigint not null,
          batch_id bigint not null,
          ingredient_id bigint not null,
          kind text not null,
          thousandths bigint not null check (thousandths > 0),
          foreign key (gathering_id, batch_id) references batch (gathering_id, id),
          foreign key (gathering_id, ingredient_id) references ingredient (gathering_id, id));
        create index recipe_entry_by_batch on recipe_entry (gathering_id, batch_id)
        """,
    ),
    db.step(
      "create_promise",
      """
        create table promise (
          id bigserial primary key,
          gathering_id bigint not null,
          relative_id bigint not null,
          ingredient_id bigint not null,
          asked_kind text not null,
          asked_amount bigint not null check (asked_amount > 0),
          kind text not null,
          amount bigint not null check (amount >= 0),
          is_trimmed boolean not null,
          foreign key (gathering_id, relative_id) references relative (gathering_id, id),
          foreign key (gathering_id, ingredient_id) references ingredient (gathering_id, id));
        create index promise_by_ingredient on promise (gathering_id, ingredient_id)
        """,
    ),
    db.step(
      "create_purchase",
      """
        create table purchase (
          id bigserial primary key,
          gathering_id bigint not null,
          relative_id bigint not null,
          ingredient_id bigint not null,
          kind text not null,
          amount bigint not null check (amount > 0),
          foreign key (gathering_id, relative_id) references relative (gathering_id, id),
          foreign key (gathering_id, ingredient_id) references ingredient (gathering_id, id));
        create index purchase_by_ingredient on purchase (gathering_id, ingredient_id)
        """,
    ),
    db_rules.on_update("purchase_is_never_changed", "purchase", "false"),
    db_rules.on_delete("purchase_is_never_erased", "purchase", "false"),
    db.step(
      "create_conversion",
      """
        create table conversion (
          gathering_id bigint not null,
          ingredient_id bigint not null,
          kind text not null check (kind in ('volume', 'count')),
          measured bigint not null check (measured > 0),
          weight bigint not null check (weight > 0),
          primary key (gathering_id, ingredient_id, kind),
          foreign key (gathering_id, ingredient_id) references ingredient (gathering_id, id))
        """,
    ),
    db.step(
      "add_synonyms",
      """
        alter table ingredient
          add column same_as bigint check (same_as <> id),
          add foreign key (gathering_id, same_as) references ingredient (gathering_id, id)
        """,
    ),
    db_rules.always("promises_fit", "gathering", promises_fit).ignorable(),
    db_rules.on_update(
      "promise_never_grows",
      "promise",
      "new.kind <> old.kind or new.amount <= old.amount",
    ).ignorable(),
    db_rules.on_update("only_live_batch_changes", "batch", "old.status = 'live'").ignorable(),

    db.step(
      "index_synonyms",
      "create index concurrently if not exists ingredient_by_same_as on ingredient (same_as)",
    ),

    // Loading follows `same_as` just once, and finds conversions under the main name.
    db_rules.always(
      "synonym_is_of_main_name",
      "ingredient",
      """
        same_as is null or exists (
          select 1 from ingredient main where main.id = ingredient.same_as and main.same_as is null)
        """,
    ).ignorable(),
    db_rules.always(
      "conversion_is_of_main_name",
      "conversion",
      """
        exists (
          select 1 from ingredient
          where ingredient.gathering_id = conversion.gathering_id
            and ingredient.id = conversion.ingredient_id and ingredient.same_as is null)
        """,
    ).ignorable(),

    // An older build can't read a recipe that's written for over 100,000 tamales.
    db.step("larger_combined_recipes", "select 1 as larger_combined_recipes"),

    // Postgres may find a promise by any index that starts with its gathering, so that has its id.
    db.step(
      "index_promises_by_id",
      "create index concurrently if not exists promise_by_id on promise (gathering_id, id)",
    ),
    db.step("drop_promise_by_ingredient", "drop index concurrently if exists promise_by_ingredient")
      .ignorable(),

    // An older build would count voided purchases, so it must not start.
    db.step(
      "add_voided_by",
      """
        alter table purchase
          add column voided_by bigint,
          add foreign key (gathering_id, voided_by) references relative (gathering_id, id)
        """,
    ).block_rollback(),
    db_rules.on_update(
      "purchase_stays_as_recorded",
      "purchase",
      """
        (new.id, new.gathering_id, new.relative_id, new.ingredient_id, new.kind, new.amount)
          = (old.id, old.gathering_id, old.relative_id, old.ingredient_id, old.kind, old.amount)
        """,
    ),
    db_rules.on_update("voiding_is_final", "purchase", "old.voided_by is null"),
    db_rules.drop("purchase_is_never_changed"),

    // An older build would leave these as they were when it changed an amount.
    db.step(
      "add_promise_rounding",
      """
        alter table promise
          add column numerator numeric not null default 0,
          add column denominator numeric not null default 1,
          add check (abs(numerator) < denominator and (amount > 0 or numerator = 0))
        """,
    ).block_rollback(),
    db_rules.on_update(
      "exact_promise_never_grows",
      "promise",
      """
        new.kind <> old.kind
          or (new.amount * new.denominator + new.numerator) * old.denominator
            <= (old.amount * old.denominator + old.numerator) * new.denominator
        """,
    ),
    db.step("trim_rounded_promises", trim_rounded_promises),
    db_rules.always("promises_fit_the_need", "gathering", promises_fit_the_need),
    db_rules.drop("promises_fit"),

    // The purchases that are already there have nothing unspent, so they go toward no more claims.
    db.step(
      "add_purchase_credit",
      """
        alter table purchase
          add column last_promise_id bigint not null default 0,
          add column unspent_numerator numeric not null default 0 check (unspent_numerator >= 0),
          add column unspent_denominator numeric not null default 1 check (unspent_denominator > 0)
        """,
    ),
    db_rules.on_update(
      "spent_purchase_stays_spent",
      "purchase",
      """
        new.last_promise_id = old.last_promise_id
          and new.unspent_numerator * old.unspent_denominator
            <= old.unspent_numerator * new.unspent_denominator
        """,
    ),

    // Purchases are now found one at a time, as promises are.
    db.step(
      "index_purchases_by_id",
      "create index concurrently if not exists purchase_by_id on purchase (gathering_id, id)",
    ),
    db.step(
      "drop_purchase_by_ingredient",
      "drop index concurrently if exists purchase_by_ingredient",
    ).ignorable(),

    // A pack is kept under the main name, as a conversion is.
    db.step(
      "add_ingredient_pack",
      """
        alter table ingredient
          add column pack_kind text check (pack_kind in ('weight', 'volume', 'count')),
          add column pack_amount bigint check (pack_amount > 0),
          add check ((pack_kind is null) = (pack_amount is null)),
          add constraint pack_is_of_main_name check (same_as is null or pack_kind is null)
        """,
    ),

    // An older build would split packs, so it must not start.
    db.step(
      "add_promise_pack",
      """
        alter table promise
          add column pack_amount bigint check (pack_amount > 0 and mod(asked_amount, pack_amount) = 0)
        """,
    ).block_rollback(),
    db_rules.always("promises_fit_by_the_pack", "gathering", promises_fit_by_the_pack),
    db_rules.drop("promises_fit_the_need"),

    // A removed relative keeps their row, since their purchases refer to it. An older build would
    // still list them, so it must not start.
    db.step(
      "add_relative_removal",
      """
        alter table relative
          add column is_removed boolean not null default false,
          alter column token_hash drop not null,
          add check (is_removed = (token_hash is null)),
          add check (not is_removed or role <> 'host'),
          drop constraint relative_gathering_id_name_key;
        create unique index relative_gathering_id_name_key on relative (gathering_id, name)
          where not is_removed
        """,
    ).block_rollback(),
    db_rules.on_update("removal_is_final", "relative", "not old.is_removed"),

    // A promise never changes hands, so these needn't be checked when one is trimmed.
    db_rules.on_update(
      "removal_leaves_no_promise",
      "relative",
      """
        not new.is_removed or not exists (
          select 1 from promise where gathering_id = new.gathering_id and relative_id = new.id)
        """,
    ),
    db_rules.on_insert(
      "promise_maker_is_not_removed",
      "promise",
      "not exists (select 1 from relative where id = new.relative_id and is_removed)",
    ),

    // An older build would round each scaled entry by itself, so it must not start.
    db.step(
      "add_scaled_recipes",
      "alter table batch add column is_recipe_scaled boolean not null default false",
    ).block_rollback(),
    db.step("trim_to_the_scaled_need", trim_to_the_scaled_need),
    db_rules.always("promises_fit_the_scaled_need", "gathering", promises_fit_the_scaled_need),
    db_rules.drop("promises_fit_by_the_pack"),
  ]
}

// On each line, no more is promised than is still to be bought, once the need is rounded up to a
// whole base unit. If the newest promise that has anything left is for whole packs, it may instead
// pass the need by less than one of them. Entries are added up in slivers, as in needs.stet, and
// amounts are in grains, as in conversions.stet. This works the lines out again from the saved
// rows, so it also catches a slip in loading or saving them. It's part of a migration, so to change
// it, drop the rule and add another.
//
// The joins are full because Postgres never runs those as nested loops. It would choose such loops
// after seeing many small gatherings, and a large one then couldn't commit in time. A row that has
// no match gets a null amount, which the sums skip.
const promises_fit_the_scaled_need: Literal = """
  not exists (
    select 1
    from (
      select entry_name.main_id as ingredient_id, entry.kind, 'needed' as side,
        div(999000000 + sum(
          case when entry.kind = 'count'
              or (live.tamales = live.recipe_tamales and not live.is_recipe_scaled)
            then (div(entry.thousandths::numeric * live.tamales - 1, live.recipe_tamales * 1000) + 1)
              * 1000000000
            else div(entry.thousandths::numeric * live.tamales * 1000000 - 1, live.recipe_tamales) + 1
          end), 1000000000) as amount,
        0 as numerator, 1 as denominator, 0 as promise_id, 0 as pack
      from (
        select batch_id, ingredient_id, kind, thousandths
        from recipe_entry where gathering_id = gathering.id
      ) entry
      full join (
        select id, tamales, recipe_tamales, is_recipe_scaled
        from batch where gathering_id = gathering.id and status = 'live'
      ) live on live.id = entry.batch_id
      full join (
        select id, coalesce(same_as, id) as main_id from ingredient where gathering_id = gathering.id
      ) entry_name on entry_name.id = entry.ingredient_id
      group by entry_name.main_id, entry.kind
      union all
      select ingredient_id, kind, 'bought', amount, 0, 1, 0, 0
      from purchase where gathering_id = gathering.id and voided_by is null
      union all
      select ingredient_id, kind, 'promised', amount, numerator, denominator, id,
        case when kind = asked_kind and numerator = 0 and mod(amount, pack_amount) = 0
          then pack_amount else 0 end
      from promise where gathering_id = gathering.id
    ) part
    full join (
      select id, coalesce(same_as, id) as main_id from ingredient where gathering_id = gathering.id
    ) name on name.id = part.ingredient_id
    full join (
      select ingredient_id, kind, measured, weight from conversion where gathering_id = gathering.id
    ) ratio on ratio.ingredient_id = name.main_id and ratio.kind = part.kind
    full join (
      select ingredient_id,
        720720::numeric * min(measured) * case count(*) when 2 then max(measured) else 1 end as size
      from conversion where gathering_id = gathering.id group by ingredient_id
    ) converted on converted.ingredient_id = name.main_id
    cross join lateral (select coalesce(converted.size, 1) as size) unit
    cross join lateral (
      select div(
        (part.amount * part.denominator + part.numerator) * unit.size * coalesce(ratio.weight, 1),
        part.denominator * coalesce(ratio.measured, 1)) as grains,
        case when part.pack = 0 then 0 else
          div(part.pack * unit.size * coalesce(ratio.weight, 1), coalesce(ratio.measured, 1)) end as pack
    ) on_line
    group by name.main_id, case when ratio.kind is null then part.kind else 'weight' end, unit.size
    having sum(on_line.grains) filter (where part.side = 'promised') > 0
      and sum(on_line.grains) filter (where part.side <> 'needed') > unit.size * div(
        coalesce(sum(on_line.grains) filter (where part.side = 'needed'), 0) + unit.size - 1,
        unit.size)
      and sum(case part.side when 'needed' then -on_line.grains else on_line.grains end) >= (
        max(array[part.promise_id, on_line.pack])
          filter (where part.side = 'promised' and on_line.grains > 0))[2])
  """

// Older builds rounded each scaled entry up, so a need may now be a little lower. This trims every
// line as `repair.run` would. `room` and `enough` are as in `tallies.keep`, and the first promise
// that's cut leaves nothing for those after it.
const trim_to_the_scaled_need: Sql = """
  with converted as (
    select ingredient_id as main_id,
      min(measured)::numeric * case count(*) when 2 then max(measured) else 1 end as product
    from conversion group by ingredient_id
  ), sized as (
    select name.ingredient_id, kinds.kind, name.main_id, unit,
      case when ratio.kind is null then kinds.kind else 'weight' end as line,
      div(unit * coalesce(ratio.weight, 1), coalesce(ratio.measured, 1)) as size
    from (select id as ingredient_id, coalesce(same_as, id) as main_id from ingredient) name
    cross join (values ('weight'), ('volume'), ('count')) kinds (kind)
    left join converted using (main_id)
    left join conversion ratio on ratio.ingredient_id = name.main_id and ratio.kind = kinds.kind
    cross join lateral (select 720720 * coalesce(product, 1) as unit) base
  ), taken as (
    select main_id, line, size * div(999000000 + sum(
      case when kind = 'count' or (tamales = recipe_tamales and not is_recipe_scaled)
        then (div(thousandths::numeric * tamales - 1, recipe_tamales * 1000) + 1) * 1000000000
        else div(thousandths::numeric * tamales * 1000000 - 1, recipe_tamales) + 1
      end), 1000000000) as grains
    from recipe_entry join batch on batch.id = batch_id join sized using (ingredient_id, kind)
    where status = 'live' group by main_id, line, kind, size
  ), needed as (
    select main_id, line, sum(grains) as grains from taken group by main_id, line
  ), bought as (
    select main_id, line, sum(amount * size) as grains
    from purchase join sized using (ingredient_id, kind)
    where voided_by is null group by main_id, line
  ), promised as (
    select id, ingredient_id, kind, amount, asked_kind, asked_amount, main_id, line, unit, had,
      case when kind = asked_kind and numerator = 0 and mod(amount, pack_amount) = 0
        then pack_amount * size end as pack,
      coalesce(needed.grains, 0) as need,
      coalesce(bought.grains, 0) - had
        + sum(had) over (partition by main_id, line order by id) as older
    from promise join sized using (ingredient_id, kind)
    left join needed using (main_id, line) left join bought using (main_id, line)
    cross join lateral (select div((amount * denominator + numerator) * size, denominator) as had) exact
  ), fitted as (
    select promised.*, case
      when pack < unit then least(had, div(room + pack - 1, pack) * pack)
      when pack >= unit then least(had, div(greatest(room + slack + 1 - unit, 0) + pack - 1, pack) * pack)
      when room > 0 and had <= room + slack then had
      else room end as fits
    from promised cross join lateral (
      select greatest(need - older, 0) as room, div(need + unit - 1, unit) * unit - need as slack
    ) left_over
  ), trimmed as (
    select *, case when bool_or(fits < had) over (
      partition by main_id, line order by id rows between unbounded preceding and 1 preceding)
      then 0 else fits end as kept
    from fitted
  ), cut as (
    select id, trimmed.line, trimmed.unit, kept, shown, case
      when mod(kept, asked.size) = 0 and kept <= asked_amount * asked.size then div(kept, asked.size)
      when shown = 0 then 0 end as as_asked
    from trimmed
    join sized asked on asked.ingredient_id = trimmed.ingredient_id and asked.kind = asked_kind
    cross join lateral (
      select least(
        div(older + kept + trimmed.unit - 1, trimmed.unit) - div(older + trimmed.unit - 1, trimmed.unit),
        case when trimmed.kind = trimmed.line then amount end) as shown
    ) rounded
    where kept < had
  )
  update promise set
    is_trimmed = true,
    kind = case when as_asked is null then line else asked_kind end,
    amount = coalesce(as_asked, shown),
    numerator = case when as_asked is null then kept - shown * unit else 0 end,
    denominator = case when as_asked is null then unit else 1 end
  from cut where cut.id = promise.id
  """

// The rule that `promises_fit_the_scaled_need` replaced. Its migration has run, so it can't be
// edited.
const promises_fit_by_the_pack: Literal = """
  not exists (
    select 1
    from (
      select entry.ingredient_id, entry.kind, 'needed' as side,
        div(entry.thousandths::numeric * live.tamales - 1, live.recipe_tamales * 1000) + 1 as amount,
        0 as numerator, 1 as denominator, 0 as promise_id, 0 as pack
      from (
        select batch_id, ingredient_id, kind, thousandths
        from recipe_entry where gathering_id = gathering.id
      ) entry
      full join (
        select id, tamales, recipe_tamales
        from batch where gathering_id = gathering.id and status = 'live'
      ) live on live.id = entry.batch_id
      union all
      select ingredient_id, kind, 'bought', amount, 0, 1, 0, 0
      from purchase where gathering_id = gathering.id and voided_by is null
      union all
      select ingredient_id, kind, 'promised', amount, numerator, denominator, id,
        case when kind = asked_kind and numerator = 0 and mod(amount, pack_amount) = 0
          then pack_amount else 0 end
      from promise where gathering_id = gathering.id
    ) part
    full join (
      select id, coalesce(same_as, id) as main_id from ingredient where gathering_id = gathering.id
    ) name on name.id = part.ingredient_id
    full join (
      select ingredient_id, kind, measured, weight from conversion where gathering_id = gathering.id
    ) ratio on ratio.ingredient_id = name.main_id and ratio.kind = part.kind
    full join (
      select ingredient_id,
        720720::numeric * min(measured) * case count(*) when 2 then max(measured) else 1 end as size
      from conversion where gathering_id = gathering.id group by ingredient_id
    ) converted on converted.ingredient_id = name.main_id
    cross join lateral (select coalesce(converted.size, 1) as size) unit
    cross join lateral (
      select div(
        (part.amount * part.denominator + part.numerator) * unit.size * coalesce(ratio.weight, 1),
        part.denominator * coalesce(ratio.measured, 1)) as grains,
        case when part.pack = 0 then 0 else
          div(part.pack * unit.size * coalesce(ratio.weight, 1), coalesce(ratio.measured, 1)) end as pack
    ) on_line
    group by name.main_id, case when ratio.kind is null then part.kind else 'weight' end, unit.size
    having sum(on_line.grains) filter (where part.side = 'promised') > 0
      and sum(on_line.grains) filter (where part.side <> 'needed') > unit.size * div(
        coalesce(sum(on_line.grains) filter (where part.side = 'needed'), 0) + unit.size - 1,
        unit.size)
      and sum(case part.side when 'needed' then -on_line.grains else on_line.grains end) >= (
        max(array[part.promise_id, on_line.pack])
          filter (where part.side = 'promised' and on_line.grains > 0))[2])
  """

// The rule that `promises_fit_by_the_pack` replaced. Its migration has run, so it can't be edited.
const promises_fit_the_need: Literal = """
  not exists (
    select 1
    from (
      select entry.ingredient_id, entry.kind, 'needed' as side,
        div(entry.thousandths::numeric * live.tamales - 1, live.recipe_tamales * 1000) + 1 as amount,
        0 as numerator, 1 as denominator
      from (
        select batch_id, ingredient_id, kind, thousandths
        from recipe_entry where gathering_id = gathering.id
      ) entry
      full join (
        select id, tamales, recipe_tamales
        from batch where gathering_id = gathering.id and status = 'live'
      ) live on live.id = entry.batch_id
      union all
      select ingredient_id, kind, 'bought', amount, 0, 1
      from purchase where gathering_id = gathering.id and voided_by is null
      union all
      select ingredient_id, kind, 'promised', amount, numerator, denominator
      from promise where gathering_id = gathering.id
    ) part
    full join (
      select id, coalesce(same_as, id) as main_id from ingredient where gathering_id = gathering.id
    ) name on name.id = part.ingredient_id
    full join (
      select ingredient_id, kind, measured, weight from conversion where gathering_id = gathering.id
    ) ratio on ratio.ingredient_id = name.main_id and ratio.kind = part.kind
    full join (
      select ingredient_id,
        720720::numeric * min(measured) * case count(*) when 2 then max(measured) else 1 end as size
      from conversion where gathering_id = gathering.id group by ingredient_id
    ) converted on converted.ingredient_id = name.main_id
    cross join lateral (select coalesce(converted.size, 1) as size) unit
    cross join lateral (
      select div(
        (part.amount * part.denominator + part.numerator) * unit.size * coalesce(ratio.weight, 1),
        part.denominator * coalesce(ratio.measured, 1)) as grains
    ) on_line
    group by name.main_id, case when ratio.kind is null then part.kind else 'weight' end, unit.size
    having sum(on_line.grains) filter (where part.side = 'promised') > 0
      and sum(on_line.grains) filter (where part.side <> 'needed') > unit.size * div(
        coalesce(sum(on_line.grains) filter (where part.side = 'needed'), 0) + unit.size - 1,
        unit.size))
  """

// Older builds rounded each converted share up, so what they let relatives promise can be a few
// milligrams more than is needed. This trims it as `Tally.repair` and `Conversions.restate` would.
const trim_rounded_promises: Sql = """
  with converted as (
    select ingredient_id as main_id,
      min(measured)::numeric * case count(*) when 2 then max(measured) else 1 end as unit
    from conversion group by ingredient_id
  ), sized as (
    select name.id as ingredient_id, ratio.kind, main_id, unit, div(unit * weight, measured) as size
    from converted
    join ingredient name on coalesce(name.same_as, name.id) = main_id
    join (
      select ingredient_id, kind, measured, weight from conversion
      union select ingredient_id, 'weight', 1, 1 from conversion
    ) ratio on ratio.ingredient_id = main_id
  ), needed as (
    select main_id,
      sum((div(thousandths::numeric * tamales - 1, recipe_tamales * 1000) + 1) * size) as grains
    from recipe_entry join batch on batch.id = batch_id join sized using (ingredient_id, kind)
    where status = 'live' group by main_id
  ), bought as (
    select main_id, sum(amount * size) as grains
    from purchase join sized using (ingredient_id, kind) group by main_id
  ), promised as (
    select id, ingredient_id, asked_kind, asked_amount, unit, amount * size as grains,
      coalesce(needed.grains, 0) as need,
      coalesce(bought.grains, 0) - amount * size
        + sum(amount * size) over (partition by main_id order by id) as older
    from promise join sized using (ingredient_id, kind)
    left join needed using (main_id) left join bought using (main_id)
  ), cut as (
    select id, promised.unit, kept, shown, case
      when mod(kept, asked.size) = 0 and kept <= asked_amount * asked.size then div(kept, asked.size)
      when shown <= 0 then 0 end as as_asked
    from promised
    join sized asked on asked.ingredient_id = promised.ingredient_id and asked.kind = asked_kind
    cross join lateral (
      select greatest(need - older, 0) as kept,
        div(need + promised.unit - 1, promised.unit)
          - div(older + promised.unit - 1, promised.unit) as shown,
        div(need + promised.unit - 1, promised.unit) * promised.unit as most
    ) room
    where grains > 0 and (older >= need or older + grains > most)
  )
  update promise set
    is_trimmed = true,
    kind = case when as_asked is null then 'weight' else asked_kind end,
    amount = coalesce(as_asked, shown),
    numerator = case when as_asked is null then kept - shown * unit else 0 end,
    denominator = unit
  from cut where cut.id = promise.id
  """

// The rule that `promises_fit_the_need` replaced. Its migration has run, so it can't be edited.
const promises_fit: Literal = """
  not exists (
    select 1
    from (
      select entry.ingredient_id, entry.kind, 'needed' as side,
        div(entry.thousandths::numeric * live.tamales - 1, live.recipe_tamales * 1000) + 1 as amount
      from (
        select batch_id, ingredient_id, kind, thousandths
        from recipe_entry where gathering_id = gathering.id
      ) entry
      full join (
        select id, tamales, recipe_tamales
        from batch where gathering_id = gathering.id and status = 'live'
      ) live on live.id = entry.batch_id
      union all
      select ingredient_id, kind, 'bought', amount from purchase where gathering_id = gathering.id
      union all
      select ingredient_id, kind, 'promised', amount from promise where gathering_id = gathering.id
    ) part
    full join (
      select id, coalesce(same_as, id) as main_id from ingredient where gathering_id = gathering.id
    ) name on name.id = part.ingredient_id
    full join (
      select ingredient_id, kind, measured, weight from conversion where gathering_id = gathering.id
    ) ratio on ratio.ingredient_id = name.main_id and ratio.kind = part.kind
    cross join lateral (
      select coalesce(
        div(part.amount * ratio.weight + ratio.measured - 1, ratio.measured), part.amount) as amount
    ) on_line
    group by name.main_id, case when ratio.kind is null then part.kind else 'weight' end
    having sum(on_line.amount) filter (where part.side = 'promised') > greatest(
      sum(case part.side when 'needed' then on_line.amount when 'bought' then -on_line.amount end), 0))
  """
