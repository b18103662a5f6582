// What a batch takes of each ingredient. A recipe is kept as it was given, and is scaled afresh for
// the batch's size, so resizing back and forth never drifts.
import json { Json }
import sql { Row }
import ./units { Amount, Kind, Measure, Thousandths }

pub const max_tamales = 100_000
pub type Tamales = Int where 1 <= it <= max_tamales

// A combined recipe is written for a multiple of its batch, so it may be for more than a batch
// makes.
const max_recipe_tamales = 100_000_000
pub type RecipeTamales = Int where 1 <= it <= max_recipe_tamales

pub type Status = live | canceled | combined
pub Status is Json
pub Status is Row

// A batch is scaled unless it takes just the amounts that people wrote. A recipe is itself scaled
// if it was combined from a batch that was.
fn is_scaled(tamales: Tamales, recipe_tamales: RecipeTamales, is_recipe_scaled: Bool) -> Bool {
  is_recipe_scaled or tamales != recipe_tamales
}

// One entry of a recipe, with its batch. `thousandths` is what it takes to make `recipe_tamales`.
pub data Use is Row {
  batch_id: Int,
  status: Status,
  tamales: Tamales,
  recipe_tamales: RecipeTamales,
  is_recipe_scaled: Bool,
  ingredient_id: Int,
  kind: Kind,
  thousandths: Thousandths,
}

pub fn Use.is_scaled_at(self, tamales: Tamales) -> Bool {
  is_scaled(tamales, @recipe_tamales, @is_recipe_scaled)
}

pub spec fn exact_amount(use: Use, tamales: Int) -> Int {
  (use.thousandths * tamales).ceil_div(use.recipe_tamales * 1000)
}

// Returns what the batch would take at this size, or none if that's too large.
pub fn Use.amount_for(self, tamales: Tamales) -> Amount? {
  claim (result is none) == (exact_amount(self, tamales) > units.max_amount)
  claim if result is some(amount) { amount == exact_amount(self, tamales) }

  // The cook is never short, and never has a whole base unit too many.
  claim if result is some(amount) {
    (amount - 1) * 1000 * @recipe_tamales
      < @thousandths * tamales
      <= amount * 1000 * @recipe_tamales
  }

  units.scale(@thousandths, tamales, @recipe_tamales * 1000)
}

pub fn Use.measure(self) -> Measure {
  Measure { kind: @kind, amount: @amount_for(@tamales) else fail units.too_large() }
}

pub data Entry is Row { ingredient_id: Int, kind: Kind, thousandths: Thousandths }

// The entries are what it takes to make `recipe_tamales`, and the batch makes `tamales`.
pub data Recipe {
  tamales: Tamales,
  recipe_tamales: RecipeTamales,
  is_recipe_scaled: Bool,
  entries: List<Entry>,
}

fn Recipe.is_scaled(self) -> Bool { is_scaled(@tamales, @recipe_tamales, @is_recipe_scaled) }

spec fn held(entries: [Entry], ingredient_id: Int, kind: Kind) -> Int {
  entries.sum(entry => {
    if entry.ingredient_id == ingredient_id and entry.kind == kind { entry.thousandths } else { 0 }
  })
}

// What two batches take of an ingredient at their present sizes, in thousandths, is exactly this
// over the product of their `recipe_tamales`.
spec fn together(first: Recipe, second: Recipe, ingredient_id: Int, kind: Kind) -> Int {
  held(first.entries, ingredient_id, kind) * (first.tamales * second.recipe_tamales)
    + held(second.entries, ingredient_id, kind) * (second.tamales * first.recipe_tamales)
}

// The combined recipe could be written for the product of the three sizes, within the limits.
spec fn has_room_to_be_exact(first: Recipe, second: Recipe) -> Bool {
  first.recipe_tamales * second.recipe_tamales * (first.tamales + second.tamales)
      <= max_recipe_tamales
    and every ingredient_id: Int {
      every kind: Kind {
        together(first, second, ingredient_id, kind) <= units.max_amount * 1000
      }
    }
}

spec fn has_no_like_entries(entries: [Entry]) -> Bool {
  every at in 0..entries.size {
    every earlier in 0..at {
      entries[earlier].ingredient_id != entries[at].ingredient_id
        or entries[earlier].kind != entries[at].kind
    }
  }
}

// Returns one recipe that makes both batches at their present sizes. A third of an onion isn't a
// whole number of thousandths, so a batch that takes one is written as three that take an onion.
pub fn combine(first: Recipe, second: Recipe, new_size: Tamales? = none) -> Recipe {
  claim if succeeds {
    result.tamales == (new_size else (first.tamales + second.tamales))
      and result.recipe_tamales % (first.tamales + second.tamales) == 0
  }

  // It counts as written by people only if both batches are just as they were written.
  claim if succeeds {
    result.is_recipe_scaled
      == (first.is_recipe_scaled
        or second.is_recipe_scaled
        or first.tamales != first.recipe_tamales
        or second.tamales != second.recipe_tamales)
  }

  // Nothing is lost or added, and no amount moves to another ingredient or kind.
  claim if succeeds {
    every ingredient_id: Int {
      every kind: Kind {
        held(result.entries, ingredient_id, kind)
          == (
            together(first, second, ingredient_id, kind)
              * (result.recipe_tamales / (first.tamales + second.tamales))
          ).ceil_div(first.recipe_tamales * second.recipe_tamales)
      }
    }
  }

  // A tamal takes just what it did, so there's no error for a resize or another combine to enlarge.
  claim if succeeds and has_room_to_be_exact(first, second) {
    every ingredient_id: Int {
      every kind: Kind {
        held(result.entries, ingredient_id, kind)
            * (first.recipe_tamales * second.recipe_tamales * (first.tamales + second.tamales))
          == together(first, second, ingredient_id, kind) * result.recipe_tamales
      }
    }
  }

  // Like entries become one, so they're rounded to base units just once.
  claim if succeeds { has_no_like_entries(result.entries) }

  // At the size of both, the cook is never short, and never has a whole base unit too many.
  claim if succeeds {
    every ingredient_id: Int {
      every kind: Kind {
        amount = (
          held(result.entries, ingredient_id, kind) * (first.tamales + second.tamales)
        ).ceil_div(result.recipe_tamales * 1000)
        unit = 1000 * first.recipe_tamales * second.recipe_tamales
        (amount - 1) * unit < together(first, second, ingredient_id, kind) <= amount * unit
      }
    }
  }

  // It refuses only what would pass a limit.
  claim if fails {
    (new_size is none and first.tamales + second.tamales > max_tamales) or any ingredient_id: Int {
      any kind: Kind {
        together(first, second, ingredient_id, kind)
          > units.max_amount * 1000 * first.recipe_tamales * second.recipe_tamales
      }
    }
  }

  both = first.tamales + second.tamales
  tamales = Tamales.of(new_size else both) else fail units.too_large()

  var totals = Totals()
  add_entries(edit totals, first.entries, first.tamales * second.recipe_tamales)
  add_entries(edit totals, second.entries, second.tamales * first.recipe_tamales)

  prove every key, total in totals { total == together(first, second, key.0, key.1) }

  over = first.recipe_tamales * second.recipe_tamales
  copies = copies_to_write(totals, over, max_recipe_tamales / both)
  entries = rounded_entries(totals, copies, over)

  prove every ingredient_id: Int {
    every kind: Kind {
      (held(entries, ingredient_id, kind) * both).ceil_div(copies * both * 1000)
        == together(first, second, ingredient_id, kind).ceil_div(1000 * over)
    }
  } by {
    rounds_once(together(first, second, ingredient_id, kind), over, copies, both)
  }

  prove every ingredient_id: Int {
    every kind: Kind {
      exact = together(first, second, ingredient_id, kind)
      exact * copies % over != 0
        or held(entries, ingredient_id, kind) * (over * both) == exact * (copies * both)
    }
  } by {
    rounds_nothing(together(first, second, ingredient_id, kind), over, copies, both)
  }

  is_recipe_scaled = first.is_scaled() or second.is_scaled()
  Recipe { tamales, recipe_tamales: copies * both, is_recipe_scaled, entries }
}

// By ingredient and kind. They're exact, so they can be far larger than any amount.
type Totals = Map<(Int, Kind), i128>

fn add_entries(edit totals: Totals, entries: [Entry], times: Size) {
  proved require times > 0 and every _, total in totals { total > 0 }
  claim every _, total in totals { total > 0 }
  claim every key: (Int, Kind) {
    (totals.get(key) else 0) == ((old totals).get(key) else 0) + held(entries, key.0, key.1) * times
  }

  for at, entry in entries {
    invariant every key: (Int, Kind) {
      (totals.get(key) else 0)
        == ((old totals).get(key) else 0) + held(entries[..at], key.0, key.1) * times
    }

    totals.get_or_insert((entry.ingredient_id, entry.kind), 0) += i128(entry.thousandths)
      * i128(times)
  }
}

// Returns the fewest copies of the batch that make each `total / over` whole. If those would pass a
// limit, it's as many as fit, which leaves the least to round.
fn copies_to_write(totals: Totals, over: Size, most: Size) -> Size {
  require over > 0, most > 0
  proved require every _, total in totals { total > 0 }
  claim 1 <= result <= most
  claim result == 1 or every _, total in totals { total * result <= units.max_amount * 1000 * over }
  claim if over <= most and every _, total in totals { total <= units.max_amount * 1000 } {
    every _, total in totals { total * result % over == 0 }
  }

  var common = over, room = most
  for _, total in totals {
    invariant common > 0 and over % common == 0 and 0 <= room <= most
    invariant every key, done in totals { _rest.has(key) or done % common == 0 }
    invariant every key, done in totals {
      _rest.has(key) or done * room <= units.max_amount * 1000 * over
    }

    invariant if over <= most and every _, each in totals { each <= units.max_amount * 1000 } {
      room >= over
    }

    common = common.gcd(Int(total % i128(common)))
    room = Int(min(i128(room), i128(units.max_amount * 1000) * i128(over) / total))
  }

  max(min(over / common, room), 1)
}

proof fn rounds_nothing(exact: Int, over: Int, copies: Int, tamales: Int) {
  require over > 0
  claim exact * copies % over != 0
    or (exact * copies).ceil_div(over) * (over * tamales) == exact * (copies * tamales)
}

// Rounding to a thousandth of `copies` batches first doesn't change what one batch rounds to.
proof fn rounds_once(exact: Int, over: Int, copies: Int, tamales: Int) {
  require over > 0, copies > 0, tamales > 0
  claim ((exact * copies).ceil_div(over) * tamales).ceil_div(copies * tamales * 1000)
    == exact.ceil_div(1000 * over)

  amount = exact.ceil_div(1000 * over)
  written = (exact * copies).ceil_div(over)
  prove (amount - 1) * 1000 * copies * over < exact * copies <= amount * 1000 * copies * over
  prove (amount - 1) * 1000 * copies < written <= amount * 1000 * copies
}

fn rounded_entries(totals: Totals, copies: Size, over: Size) -> List<Entry> {
  require copies > 0, over > 0
  proved require copies == 1
    or every _, total in totals { total * copies <= units.max_amount * 1000 * over }
  proved require every _, total in totals { total > 0 }
  claim if succeeds {
    every key: (Int, Kind) {
      held(result, key.0, key.1) == (Int(totals.get(key) else 0) * copies).ceil_div(over)
    }
  }

  claim if succeeds { has_no_like_entries(result) }
  claim if fails {
    any _, total in totals { total > units.max_amount * 1000 * over }
  }

  var entries = List<Entry>()
  for key, total in totals {
    invariant every done: (Int, Kind) {
      held(entries, done.0, done.1)
        == if _rest.has(done) { 0 } else { (Int(totals.get(done) else 0) * copies).ceil_div(over) }
    }

    invariant has_no_like_entries(entries)
    invariant every entry in entries { not _rest.has((entry.ingredient_id, entry.kind)) }

    rounded = (total * i128(copies) + i128(over) - 1) / i128(over)
    if rounded > units.max_amount * 1000 { fail units.too_large() }
    entries.push(Entry { ingredient_id: key.0, kind: key.1, thousandths: Int(rounded) })
  }

  entries
}
