// Which batches could use what was bought beyond the need.
import ./conversions { Conversions, exact_on_line }
import ./grains { Grains }
import ./recipes { Tamales, Use, max_tamales }
import ./shopping { Ingredient }
import ./tallies { Tally }
import ./units { Kind }

// `extra_tamales` is none if the batch measures the ingredient in a way that has no conversion yet.
pub data Taker { batch_id: Int, extra_tamales: Int? }

// Returns each live batch that has the ingredient, and how far the line's surplus would stretch if
// that batch got all of it.
pub fn takers(ingredient: Ingredient, tally: Tally) -> List<Taker> {
  known = ingredient.conversions

  // The need can grow to what's shown as bought, before anything is shown as short.
  bought = grains.of(grains.round_up(tally.bought(), tally.unit_size), tally.unit_size)
  surplus = grains.excess(bought, tally.need())
  live = ingredient.uses.filter(use => use.status is :live)

  live.group_by(use => use.batch_id).map((batch_id, uses) => {
    if not uses.any(use => known.line_kind(use.kind) == tally.kind) {
      return Taker { batch_id, extra_tamales: none }
    }

    size = uses[0].tamales
    now = taken(known, uses, tally.kind, size) else panic("the line was worked out at this size")
    largest = largest_size(known, uses, tally.kind, size, now.add(surplus))
    Taker { batch_id, extra_tamales: largest - size }
  })
}

spec fn exact_taken(known: Conversions, uses: [Use], kind: Kind, tamales: Int) -> Int {
  uses.sum(use => exact_on_line(known, use.kind, recipes.exact_amount(use, tamales), kind))
}

spec fn is_too_large(known: Conversions, uses: [Use], kind: Kind, tamales: Int) -> Bool {
  any use in uses {
    amount = recipes.exact_amount(use, tamales)
    amount > units.max_amount
      or conversions.is_too_large(known, exact_on_line(known, use.kind, amount, kind))
  }
}

// Returns what one batch would take from a line at some size, or none if that's too large.
fn taken(known: Conversions, uses: [Use], kind: Kind, tamales: Tamales) -> Grains? {
  claim if result is some(total) { total.value() == exact_taken(known, uses, kind, tamales) }
  claim if result is none { is_too_large(known, uses, kind, tamales) }

  var total: Grains = grains.zero()
  for use in uses {
    if known.line_kind(use.kind) != kind { continue }
    total = total.add(try known.try_convert(use.kind, try use.amount_for(tamales)))
  }

  total
}

// Each entry is rounded up by itself, so there's no formula for this, and it's a binary search.
fn largest_size(
  known: Conversions,
  uses: [Use],
  kind: Kind,
  size: Tamales,
  available: Grains,
) -> Tamales {
  claim result >= size
  claim result == size or exact_taken(known, uses, kind, result) <= available.value()

  // One more tamal would take more than there is, or pass a limit.
  claim result == max_tamales
    or exact_taken(known, uses, kind, result + 1) > available.value()
    or is_too_large(known, uses, kind, result + 1)

  var fits: Tamales = size, too_many = max_tamales + 1
  while too_many - fits > 1 {
    middle = (fits + too_many) / 2
    if taken(known, uses, kind, middle) is some(total) and total.compare(available) <= 0 {
      fits = middle
    } else {
      too_many = middle
    }
  }

  fits
}
