// Which batches could use what was bought beyond the need.
import ./conversions { Conversions, exact_on_line }
import ./grains { Grains }
import ./needs { Need }
import ./recipes { Tamales, Use, max_tamales }
import ./shopping { Ingredient }
import ./tallies { Tally }
import ./units { Kind }

// `extra_tamales` is none if the batch takes any of the ingredient on another line, which the
// surplus can't stretch to until there's a conversion.
pub data Taker { batch_id: Int, extra_tamales: Int? }

// Returns each live batch that has the ingredient, and how far the line's surplus would stretch if
// that batch got all of it.
pub fn takers(ingredient: Ingredient, tally: Tally) -> List<Taker> {
  known = ingredient.conversions

  // The need can grow to what's shown as bought, before anything is shown as short.
  bought = grains.of(grains.round_up(tally.bought(), tally.unit_size), tally.unit_size)
  live = ingredient.uses.filter(use => use.status is :live)
  everyone = need_of(live)

  live.group_by(use => use.batch_id).map((batch_id, uses) => {
    if uses.any(use => known.line_kind(use.kind) != tally.kind) {
      return Taker { batch_id, extra_tamales: none }
    }

    (size, others) = (uses[0].tamales, everyone.without(need_of(uses)))
    largest = largest_size(known, others, uses, tally.kind, size, bought)
    Taker { batch_id, extra_tamales: largest - size }
  })
}

fn need_of(uses: [Use]) -> Need {
  var need = Need {}
  for use in uses { _ = need.add(use, use.tamales) }
  need
}

spec fn slivers_at(uses: [Use], kind: Kind, tamales: Int) -> Int {
  uses.sum(use => if use.kind == kind { needs.exact_slivers(use, tamales) } else { 0 })
}

spec fn exact_need_at(
  known: Conversions,
  others: Need,
  uses: [Use],
  kind: Kind,
  tamales: Int,
) -> Int {
  needs.exact_need(
    known,
    others.weight + slivers_at(uses, :weight, tamales),
    others.volume + slivers_at(uses, :volume, tamales),
    others.count + slivers_at(uses, :count, tamales),
    kind,
  )
}

spec fn passes_limit_at(known: Conversions, uses: [Use], tamales: Int) -> Bool {
  any use in uses {
    amount = recipes.exact_amount(use, tamales)
    line = known.line_kind(use.kind)
    amount > units.max_amount
      or conversions.is_too_large(known, exact_on_line(known, use.kind, amount, line))
  }
}

// Returns what a line would need if one batch had some size, or none if that's too large.
fn need_at(known: Conversions, others: Need, uses: [Use], kind: Kind, tamales: Tamales) -> Grains? {
  claim if result is some(total) {
    total.value() == exact_need_at(known, others, uses, kind, tamales)
  }

  claim if result is none { passes_limit_at(known, uses, tamales) }

  var need = copy others
  for at, use in uses {
    invariant every each: Kind {
      need.of(each) == others.of(each) + slivers_at(uses[..at], each, tamales)
    }

    if not needs.is_within_limit(known, use, tamales) { return none }
    _ = need.add(use, tamales)
  }

  need.on_line(known, kind)
}

// With the rounding there's no formula for this, so it's a binary search.
fn largest_size(
  known: Conversions,
  others: Need,
  uses: [Use],
  kind: Kind,
  size: Tamales,
  available: Grains,
) -> Tamales {
  claim result >= size
  claim result == size or exact_need_at(known, others, uses, kind, result) <= available.value()

  // One more tamal would take more than there is, or pass a limit.
  claim result == max_tamales
    or exact_need_at(known, others, uses, kind, result + 1) > available.value()
    or passes_limit_at(known, uses, result + 1)

  var fits: Tamales = size, too_many = max_tamales + 1
  while too_many - fits > 1 {
    middle = (fits + too_many) / 2
    if need_at(known, others, uses, kind, middle) is some(total) and total.compare(available) <= 0 {
      fits = middle
    } else {
      too_many = middle
    }
  }

  fits
}
