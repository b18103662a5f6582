// What a batch takes of each ingredient. A recipe is kept as it was given, and is scaled afresh for
// the batch's size, so resizing back and forth never drifts.
import json { Json }
import sql { Row }
import ./units { Amount, Kind, Measure, Thousandths }

pub const max_tamales = 100_000
pub type Tamales = Int where 1 <= it <= max_tamales

pub type Status = live | canceled | combined
pub Status is Json
pub Status is Row

// One entry of a recipe, with its batch. `thousandths` is what it takes to make `recipe_tamales`.
pub data Use is Row {
  batch_id: Int,
  status: Status,
  tamales: Tamales,
  recipe_tamales: Tamales,
  ingredient_id: Int,
  kind: Kind,
  thousandths: Thousandths,
}

pub spec fn exact_amount(use: Use, tamales: Int) -> Int {
  (use.thousandths * tamales).ceil_div(use.recipe_tamales * 1000)
}

// Returns what the batch would take at this size, or none if that's too large.
pub fn Use.amount_for(self, tamales: Tamales) -> Amount? {
  claim (result is none) == (exact_amount(self, tamales) > units.max_amount)
  claim if result is some(amount) { amount == exact_amount(self, tamales) }

  // The cook is never short, and never has a whole base unit too many.
  claim if result is some(amount) {
    (amount - 1) * 1000 * @recipe_tamales
      < @thousandths * tamales
      <= amount * 1000 * @recipe_tamales
  }

  units.scale(@thousandths, tamales, @recipe_tamales * 1000)
}

pub fn Use.measure(self) -> Measure {
  Measure { kind: @kind, amount: @amount_for(@tamales) else fail units.too_large() }
}

pub data Entry is Row { ingredient_id: Int, kind: Kind, thousandths: Thousandths }

// Returns one recipe that makes all of these batches at their present sizes. Like entries are added
// before they're rounded to base units, so two half onions become one.
pub fn combine(uses: [Use]) -> List<Entry> {
  var totals = Map<(Int, Kind), Thousandths>()
  for use in uses {
    scaled =
      use.thousandths.mul_div(use.tamales, use.recipe_tamales, :ceiling) else fail units.too_large()
    key = (use.ingredient_id, use.kind)
    total = scaled.checked_add(totals.get(key) else 0) else fail units.too_large()
    totals[key] = Thousandths.of(total) else fail units.too_large()
  }

  totals.map((key, thousandths) => Entry { ingredient_id: key.0, kind: key.1, thousandths })
}
