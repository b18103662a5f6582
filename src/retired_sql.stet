// The long SQL of migrations that are only history, oldest first: three rules that have been
// dropped, and two trims that ran once. None of it is in force, and none of it can be edited.

import sql

// The rule that `promises_fit_the_need` replaced.
pub const promises_fit: Literal = """
  not exists (
    select 1
    from (
      select entry.ingredient_id, entry.kind, 'needed' as side,
        div(entry.thousandths::numeric * live.tamales - 1, live.recipe_tamales * 1000) + 1 as amount
      from (
        select batch_id, ingredient_id, kind, thousandths
        from recipe_entry where gathering_id = gathering.id
      ) entry
      full join (
        select id, tamales, recipe_tamales
        from batch where gathering_id = gathering.id and status = 'live'
      ) live on live.id = entry.batch_id
      union all
      select ingredient_id, kind, 'bought', amount from purchase where gathering_id = gathering.id
      union all
      select ingredient_id, kind, 'promised', amount from promise where gathering_id = gathering.id
    ) part
    full join (
      select id, coalesce(same_as, id) as main_id from ingredient where gathering_id = gathering.id
    ) name on name.id = part.ingredient_id
    full join (
      select ingredient_id, kind, measured, weight from conversion where gathering_id = gathering.id
    ) ratio on ratio.ingredient_id = name.main_id and ratio.kind = part.kind
    cross join lateral (
      select coalesce(
        div(part.amount * ratio.weight + ratio.measured - 1, ratio.measured), part.amount) as amount
    ) on_line
    group by name.main_id, case when ratio.kind is null then part.kind else 'weight' end
    having sum(on_line.amount) filter (where part.side = 'promised') > greatest(
      sum(case part.side when 'needed' then on_line.amount when 'bought' then -on_line.amount end), 0))
  """

// Older builds rounded each converted share up, so what they let relatives promise can be a few
// milligrams more than is needed. This trims it as `Tally.repair` and `Conversions.restate` would.
pub const trim_rounded_promises: Sql = """
  with converted as (
    select ingredient_id as main_id,
      min(measured)::numeric * case count(*) when 2 then max(measured) else 1 end as unit
    from conversion group by ingredient_id
  ), sized as (
    select name.id as ingredient_id, ratio.kind, main_id, unit, div(unit * weight, measured) as size
    from converted
    join ingredient name on coalesce(name.same_as, name.id) = main_id
    join (
      select ingredient_id, kind, measured, weight from conversion
      union select ingredient_id, 'weight', 1, 1 from conversion
    ) ratio on ratio.ingredient_id = main_id
  ), needed as (
    select main_id,
      sum((div(thousandths::numeric * tamales - 1, recipe_tamales * 1000) + 1) * size) as grains
    from recipe_entry join batch on batch.id = batch_id join sized using (ingredient_id, kind)
    where status = 'live' group by main_id
  ), bought as (
    select main_id, sum(amount * size) as grains
    from purchase join sized using (ingredient_id, kind) group by main_id
  ), promised as (
    select id, ingredient_id, asked_kind, asked_amount, unit, amount * size as grains,
      coalesce(needed.grains, 0) as need,
      coalesce(bought.grains, 0) - amount * size
        + sum(amount * size) over (partition by main_id order by id) as older
    from promise join sized using (ingredient_id, kind)
    left join needed using (main_id) left join bought using (main_id)
  ), cut as (
    select id, promised.unit, kept, shown, case
      when mod(kept, asked.size) = 0 and kept <= asked_amount * asked.size then div(kept, asked.size)
      when shown <= 0 then 0 end as as_asked
    from promised
    join sized asked on asked.ingredient_id = promised.ingredient_id and asked.kind = asked_kind
    cross join lateral (
      select greatest(need - older, 0) as kept,
        div(need + promised.unit - 1, promised.unit)
          - div(older + promised.unit - 1, promised.unit) as shown,
        div(need + promised.unit - 1, promised.unit) * promised.unit as most
    ) room
    where grains > 0 and (older >= need or older + grains > most)
  )
  update promise set
    is_trimmed = true,
    kind = case when as_asked is null then 'weight' else asked_kind end,
    amount = coalesce(as_asked, shown),
    numerator = case when as_asked is null then kept - shown * unit else 0 end,
    denominator = unit
  from cut where cut.id = promise.id
  """

// The rule that `promises_fit_by_the_pack` replaced.
pub const promises_fit_the_need: Literal = """
  not exists (
    select 1
    from (
      select entry.ingredient_id, entry.kind, 'needed' as side,
        div(entry.thousandths::numeric * live.tamales - 1, live.recipe_tamales * 1000) + 1 as amount,
        0 as numerator, 1 as denominator
      from (
        select batch_id, ingredient_id, kind, thousandths
        from recipe_entry where gathering_id = gathering.id
      ) entry
      full join (
        select id, tamales, recipe_tamales
        from batch where gathering_id = gathering.id and status = 'live'
      ) live on live.id = entry.batch_id
      union all
      select ingredient_id, kind, 'bought', amount, 0, 1
      from purchase where gathering_id = gathering.id and voided_by is null
      union all
      select ingredient_id, kind, 'promised', amount, numerator, denominator
      from promise where gathering_id = gathering.id
    ) part
    full join (
      select id, coalesce(same_as, id) as main_id from ingredient where gathering_id = gathering.id
    ) name on name.id = part.ingredient_id
    full join (
      select ingredient_id, kind, measured, weight from conversion where gathering_id = gathering.id
    ) ratio on ratio.ingredient_id = name.main_id and ratio.kind = part.kind
    full join (
      select ingredient_id,
        720720::numeric * min(measured) * case count(*) when 2 then max(measured) else 1 end as size
      from conversion where gathering_id = gathering.id group by ingredient_id
    ) converted on converted.ingredient_id = name.main_id
    cross join lateral (select coalesce(converted.size, 1) as size) unit
    cross join lateral (
      select div(
        (part.amount * part.denominator + part.numerator) * unit.size * coalesce(ratio.weight, 1),
        part.denominator * coalesce(ratio.measured, 1)) as grains
    ) on_line
    group by name.main_id, case when ratio.kind is null then part.kind else 'weight' end, unit.size
    having sum(on_line.grains) filter (where part.side = 'promised') > 0
      and sum(on_line.grains) filter (where part.side <> 'needed') > unit.size * div(
        coalesce(sum(on_line.grains) filter (where part.side = 'needed'), 0) + unit.size - 1,
        unit.size))
  """

// The rule that `promises_fit_the_scaled_need` replaced.
pub const promises_fit_by_the_pack: Literal = """
  not exists (
    select 1
    from (
      select entry.ingredient_id, entry.kind, 'needed' as side,
        div(entry.thousandths::numeric * live.tamales - 1, live.recipe_tamales * 1000) + 1 as amount,
        0 as numerator, 1 as denominator, 0 as promise_id, 0 as pack
      from (
        select batch_id, ingredient_id, kind, thousandths
        from recipe_entry where gathering_id = gathering.id
      ) entry
      full join (
        select id, tamales, recipe_tamales
        from batch where gathering_id = gathering.id and status = 'live'
      ) live on live.id = entry.batch_id
      union all
      select ingredient_id, kind, 'bought', amount, 0, 1, 0, 0
      from purchase where gathering_id = gathering.id and voided_by is null
      union all
      select ingredient_id, kind, 'promised', amount, numerator, denominator, id,
        case when kind = asked_kind and numerator = 0 and mod(amount, pack_amount) = 0
          then pack_amount else 0 end
      from promise where gathering_id = gathering.id
    ) part
    full join (
      select id, coalesce(same_as, id) as main_id from ingredient where gathering_id = gathering.id
    ) name on name.id = part.ingredient_id
    full join (
      select ingredient_id, kind, measured, weight from conversion where gathering_id = gathering.id
    ) ratio on ratio.ingredient_id = name.main_id and ratio.kind = part.kind
    full join (
      select ingredient_id,
        720720::numeric * min(measured) * case count(*) when 2 then max(measured) else 1 end as size
      from conversion where gathering_id = gathering.id group by ingredient_id
    ) converted on converted.ingredient_id = name.main_id
    cross join lateral (select coalesce(converted.size, 1) as size) unit
    cross join lateral (
      select div(
        (part.amount * part.denominator + part.numerator) * unit.size * coalesce(ratio.weight, 1),
        part.denominator * coalesce(ratio.measured, 1)) as grains,
        case when part.pack = 0 then 0 else
          div(part.pack * unit.size * coalesce(ratio.weight, 1), coalesce(ratio.measured, 1)) end as pack
    ) on_line
    group by name.main_id, case when ratio.kind is null then part.kind else 'weight' end, unit.size
    having sum(on_line.grains) filter (where part.side = 'promised') > 0
      and sum(on_line.grains) filter (where part.side <> 'needed') > unit.size * div(
        coalesce(sum(on_line.grains) filter (where part.side = 'needed'), 0) + unit.size - 1,
        unit.size)
      and sum(case part.side when 'needed' then -on_line.grains else on_line.grains end) >= (
        max(array[part.promise_id, on_line.pack])
          filter (where part.side = 'promised' and on_line.grains > 0))[2])
  """

// Older builds rounded each scaled entry up, so a need may now be a little lower. This trims every
// line as `repair.run` would. `room` and `enough` are as in `tallies.keep`, and the first promise
// that's cut leaves nothing for those after it.
pub const trim_to_the_scaled_need: Sql = """
  with converted as (
    select ingredient_id as main_id,
      min(measured)::numeric * case count(*) when 2 then max(measured) else 1 end as product
    from conversion group by ingredient_id
  ), sized as (
    select name.ingredient_id, kinds.kind, name.main_id, unit,
      case when ratio.kind is null then kinds.kind else 'weight' end as line,
      div(unit * coalesce(ratio.weight, 1), coalesce(ratio.measured, 1)) as size
    from (select id as ingredient_id, coalesce(same_as, id) as main_id from ingredient) name
    cross join (values ('weight'), ('volume'), ('count')) kinds (kind)
    left join converted using (main_id)
    left join conversion ratio on ratio.ingredient_id = name.main_id and ratio.kind = kinds.kind
    cross join lateral (select 720720 * coalesce(product, 1) as unit) base
  ), taken as (
    select main_id, line, size * div(999000000 + sum(
      case when kind = 'count' or (tamales = recipe_tamales and not is_recipe_scaled)
        then (div(thousandths::numeric * tamales - 1, recipe_tamales * 1000) + 1) * 1000000000
        else div(thousandths::numeric * tamales * 1000000 - 1, recipe_tamales) + 1
      end), 1000000000) as grains
    from recipe_entry join batch on batch.id = batch_id join sized using (ingredient_id, kind)
    where status = 'live' group by main_id, line, kind, size
  ), needed as (
    select main_id, line, sum(grains) as grains from taken group by main_id, line
  ), bought as (
    select main_id, line, sum(amount * size) as grains
    from purchase join sized using (ingredient_id, kind)
    where voided_by is null group by main_id, line
  ), promised as (
    select id, ingredient_id, kind, amount, asked_kind, asked_amount, main_id, line, unit, had,
      case when kind = asked_kind and numerator = 0 and mod(amount, pack_amount) = 0
        then pack_amount * size end as pack,
      coalesce(needed.grains, 0) as need,
      coalesce(bought.grains, 0) - had
        + sum(had) over (partition by main_id, line order by id) as older
    from promise join sized using (ingredient_id, kind)
    left join needed using (main_id, line) left join bought using (main_id, line)
    cross join lateral (select div((amount * denominator + numerator) * size, denominator) as had) exact
  ), fitted as (
    select promised.*, case
      when pack < unit then least(had, div(room + pack - 1, pack) * pack)
      when pack >= unit then least(had, div(greatest(room + slack + 1 - unit, 0) + pack - 1, pack) * pack)
      when room > 0 and had <= room + slack then had
      else room end as fits
    from promised cross join lateral (
      select greatest(need - older, 0) as room, div(need + unit - 1, unit) * unit - need as slack
    ) left_over
  ), trimmed as (
    select *, case when bool_or(fits < had) over (
      partition by main_id, line order by id rows between unbounded preceding and 1 preceding)
      then 0 else fits end as kept
    from fitted
  ), cut as (
    select id, trimmed.line, trimmed.unit, kept, shown, case
      when mod(kept, asked.size) = 0 and kept <= asked_amount * asked.size then div(kept, asked.size)
      when shown = 0 then 0 end as as_asked
    from trimmed
    join sized asked on asked.ingredient_id = trimmed.ingredient_id and asked.kind = asked_kind
    cross join lateral (
      select least(
        div(older + kept + trimmed.unit - 1, trimmed.unit) - div(older + trimmed.unit - 1, trimmed.unit),
        case when trimmed.kind = trimmed.line then amount end) as shown
    ) rounded
    where kept < had
  )
  update promise set
    is_trimmed = true,
    kind = case when as_asked is null then line else asked_kind end,
    amount = coalesce(as_asked, shown),
    numerator = case when as_asked is null then kept - shown * unit else 0 end,
    denominator = case when as_asked is null then unit else 1 end
  from cut where cut.id = promise.id
  """
