// The rules that the database keeps today, whichever route or program writes to it. tables.sql has
// today's tables, and migrations.stet has the steps that lead to both.
//
// Each rule here is also one of those steps, so it can't be edited. To change one, move it to
// migrations.stet, drop it in a new step, and add another here under a new name.
import server/db
import server/db_rules
import ./migrations

pub type Migrations {}
pub Migrations is db.Schema { steps = migrations.steps }

// ## Relatives

pub const removal_is_final =
  db_rules.on_update("removal_is_final", "relative", "not old.is_removed")

// A promise never changes hands, so these two needn't be checked when one is trimmed.
pub const removal_leaves_no_promise = db_rules.on_update(
  "removal_leaves_no_promise",
  "relative",
  """
    not new.is_removed or not exists (
      select 1 from promise where gathering_id = new.gathering_id and relative_id = new.id)
    """,
)

pub const promise_maker_is_not_removed = db_rules.on_insert(
  "promise_maker_is_not_removed",
  "promise",
  "not exists (select 1 from relative where id = new.relative_id and is_removed)",
)

// ## The menu

pub const only_live_batch_changes =
  db_rules.on_update("only_live_batch_changes", "batch", "old.status = 'live'")

// Loading follows `same_as` just once, and finds conversions under the main name.
pub const synonym_is_of_main_name = db_rules.always(
  "synonym_is_of_main_name",
  "ingredient",
  """
    same_as is null or exists (
      select 1 from ingredient main where main.id = ingredient.same_as and main.same_as is null)
    """,
)

pub const conversion_is_of_main_name = db_rules.always(
  "conversion_is_of_main_name",
  "conversion",
  """
    exists (
      select 1 from ingredient
      where ingredient.gathering_id = conversion.gathering_id
        and ingredient.id = conversion.ingredient_id and ingredient.same_as is null)
    """,
)

// ## Purchases

pub const purchase_is_never_erased =
  db_rules.on_delete("purchase_is_never_erased", "purchase", "false")

pub const purchase_stays_as_recorded = db_rules.on_update(
  "purchase_stays_as_recorded",
  "purchase",
  """
    (new.id, new.gathering_id, new.relative_id, new.ingredient_id, new.kind, new.amount)
      = (old.id, old.gathering_id, old.relative_id, old.ingredient_id, old.kind, old.amount)
    """,
)

pub const voiding_is_final =
  db_rules.on_update("voiding_is_final", "purchase", "old.voided_by is null")

pub const spent_purchase_stays_spent = db_rules.on_update(
  "spent_purchase_stays_spent",
  "purchase",
  """
    new.last_promise_id = old.last_promise_id
      and new.unspent_numerator * old.unspent_denominator
        <= old.unspent_numerator * new.unspent_denominator
    """,
)

// ## Promises

// The first is about the amount that its maker is told, and the second counts its fraction too.
pub const promise_never_grows = db_rules.on_update(
  "promise_never_grows",
  "promise",
  "new.kind <> old.kind or new.amount <= old.amount",
)

pub const exact_promise_never_grows = db_rules.on_update(
  "exact_promise_never_grows",
  "promise",
  """
    new.kind <> old.kind
      or (new.amount * new.denominator + new.numerator) * old.denominator
        <= (old.amount * old.denominator + old.numerator) * new.denominator
    """,
)

// On each line, no more is promised than is still to be bought, once the need is rounded up to a
// whole base unit. If the newest promise that has anything left is for whole packs, it may instead
// pass the need by less than one of them. This works the lines out again from the saved rows, and
// shares no code with the server, so it also catches a slip in loading or saving them.
pub const promises_fit_the_scaled_need =
  db_rules.always("promises_fit_the_scaled_need", "gathering", no_line_is_overpromised)

// units.stet explains thousandths, slivers and grains. `div(a - 1, b) + 1` is a / b, rounded up.
// - `part` has a row for each ingredient's need in each kind of unit, and for each purchase and
//   promise, in base units. A promise's `pack` is 0 unless it has whole packs left.
// - A need is added up in slivers, of which a thousandth has 1000000 and a base unit 1000000000.
//   Pieces, and the entries of a batch that isn't scaled, are first rounded up to base units.
// - 999000000 is a base unit less a thousandth, in slivers. Adding it before dividing rounds the
//   total up, but overlooks less than a thousandth, as `Need.amount` does.
// - `unit.size` is how many grains a line's base unit has, where 720720 is `conversions.fineness`.
//   `on_line` is each part, and its pack, in those grains.
// - `having` finds a line that breaks the rule. Something is promised, what's bought or promised
//   passes the need that's shown, and it passes the exact need by at least the pack of the newest
//   promise that has anything left. The largest `array[promise_id, pack]` is that promise's.
//
// The joins are full because Postgres never runs those as nested loops. It would choose such loops
// after seeing many small gatherings, and a large one then couldn't commit in time. A row that has
// no match gets a null amount, which the sums skip.
const no_line_is_overpromised: Literal = """
  not exists (
    select 1
    from (
      select entry_name.main_id as ingredient_id, entry.kind, 'needed' as side,
        div(999000000 + sum(
          case when entry.kind = 'count'
              or (live.tamales = live.recipe_tamales and not live.is_recipe_scaled)
            then (div(entry.thousandths::numeric * live.tamales - 1, live.recipe_tamales * 1000) + 1)
              * 1000000000
            else div(entry.thousandths::numeric * live.tamales * 1000000 - 1, live.recipe_tamales) + 1
          end), 1000000000) as amount,
        0 as numerator, 1 as denominator, 0 as promise_id, 0 as pack
      from (
        select batch_id, ingredient_id, kind, thousandths
        from recipe_entry where gathering_id = gathering.id
      ) entry
      full join (
        select id, tamales, recipe_tamales, is_recipe_scaled
        from batch where gathering_id = gathering.id and status = 'live'
      ) live on live.id = entry.batch_id
      full join (
        select id, coalesce(same_as, id) as main_id from ingredient where gathering_id = gathering.id
      ) entry_name on entry_name.id = entry.ingredient_id
      group by entry_name.main_id, entry.kind
      union all
      select ingredient_id, kind, 'bought', amount, 0, 1, 0, 0
      from purchase where gathering_id = gathering.id and voided_by is null
      union all
      select ingredient_id, kind, 'promised', amount, numerator, denominator, id,
        case when kind = asked_kind and numerator = 0 and mod(amount, pack_amount) = 0
          then pack_amount else 0 end
      from promise where gathering_id = gathering.id
    ) part
    full join (
      select id, coalesce(same_as, id) as main_id from ingredient where gathering_id = gathering.id
    ) name on name.id = part.ingredient_id
    full join (
      select ingredient_id, kind, measured, weight from conversion where gathering_id = gathering.id
    ) ratio on ratio.ingredient_id = name.main_id and ratio.kind = part.kind
    full join (
      select ingredient_id,
        720720::numeric * min(measured) * case count(*) when 2 then max(measured) else 1 end as size
      from conversion where gathering_id = gathering.id group by ingredient_id
    ) converted on converted.ingredient_id = name.main_id
    cross join lateral (select coalesce(converted.size, 1) as size) unit
    cross join lateral (
      select div(
        (part.amount * part.denominator + part.numerator) * unit.size * coalesce(ratio.weight, 1),
        part.denominator * coalesce(ratio.measured, 1)) as grains,
        case when part.pack = 0 then 0 else
          div(part.pack * unit.size * coalesce(ratio.weight, 1), coalesce(ratio.measured, 1)) end as pack
    ) on_line
    group by name.main_id, case when ratio.kind is null then part.kind else 'weight' end, unit.size
    having sum(on_line.grains) filter (where part.side = 'promised') > 0
      and sum(on_line.grains) filter (where part.side <> 'needed') > unit.size * div(
        coalesce(sum(on_line.grains) filter (where part.side = 'needed'), 0) + unit.size - 1,
        unit.size)
      and sum(case part.side when 'needed' then -on_line.grains else on_line.grains end) >= (
        max(array[part.promise_id, on_line.pack])
          filter (where part.side = 'promised' and on_line.grains > 0))[2])
  """
