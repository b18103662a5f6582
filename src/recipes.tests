// An entry of a live batch of a dozen tamales.
pub fn use(batch_id: Int, kind: Kind, thousandths: Thousandths) -> Use {
  Use {
    batch_id,
    status: :live,
    tamales: 12,
    recipe_tamales: 12,
    is_recipe_scaled: false,
    ingredient_id: 1,
    kind,
    thousandths,
  }
}

test "a recipe is scaled before it's rounded" {
  half_an_onion = use(1, :count, 500)
  expect half_an_onion.amount_for(1) == 1
  expect half_an_onion.amount_for(24) == 1
  expect half_an_onion.amount_for(25) == 2
}

type Small = Int where 1 <= it <= 5_000

data Onions { tamales: Small, recipe_tamales: Small, amounts: List<Small> }

fn Onions.uses(self) -> List<Use> {
  @amounts.map(amount => Use {
    ..use(1, :count, amount),
    tamales: @tamales,
    recipe_tamales: @recipe_tamales,
  })
}

fn Onions.recipe(self) -> Recipe {
  entries = @amounts.map(thousandths => Entry { ingredient_id: 1, kind: :count, thousandths })
  Recipe { tamales: @tamales, recipe_tamales: @recipe_tamales, is_recipe_scaled: false, entries }
}

test "a combined recipe is never short, and never takes more than its parts did" (
  first: Onions,
  second: Onions,
) {
  uses = first.uses() + second.uses()
  both = combine(first.recipe(), second.recipe())
  written = both.entries.sum(entry => entry.thousandths)
  copies = both.recipe_tamales / both.tamales

  expect written >= copies * uses.sum(each => each.thousandths * each.tamales / each.recipe_tamales)
  expect written.ceil_div(copies * 1000) <= uses.sum(each => each.measure().amount)
}

type Size48 = Int where 1 <= it <= 48
type Halves = Int where 1 <= it <= 8

// A recipe of so many half onions, in a batch that may have been resized.
data Potful { halves: Halves, recipe_tamales: Size48, tamales: Size48 }

fn Potful.recipe(self) -> Recipe {
  entry = Entry { ingredient_id: 1, kind: :count, thousandths: @halves * 500 }
  Recipe {
    tamales: @tamales,
    recipe_tamales: @recipe_tamales,
    is_recipe_scaled: false,
    entries: [entry],
  }
}

test "three combined batches need just what their recipes call for, at every size" (
  a: Potful,
  b: Potful,
  c: Potful,
) {
  all = combine(combine(a.recipe(), b.recipe()), c.recipe())
  combined = Use {
    ..use(1, :count, all.entries[0].thousandths),
    recipe_tamales: all.recipe_tamales,
  }

  // In slices this fine, each batch takes a whole number.
  per_onion = 2 * a.recipe_tamales * b.recipe_tamales * c.recipe_tamales
  slices = [a, b, c].sum(pot => pot.halves * pot.tamales * per_onion / (2 * pot.recipe_tamales))
  for size in 1..=1_000 {
    expect combined.amount_for(size)
      == (slices * size).ceil_div(per_onion * (a.tamales + b.tamales + c.tamales))
  }
}

test "a recipe that has no room to be exact is written for as many copies as fit" {
  awkward = Onions { tamales: 1, recipe_tamales: 4_999, amounts: [1_000] }
  both =
    combine(awkward.recipe(), Onions { ..awkward, tamales: 99, recipe_tamales: 4_993 }.recipe())
  expect both.recipe_tamales == max_recipe_tamales and both.entries[0].thousandths == 20_027_799

  // Three copies would be exact, but they'd have too much of the second ingredient.
  third = Onions { tamales: 1, recipe_tamales: 3, amounts: [1_000] }
  half_the_limit = Entry { ingredient_id: 2, kind: :weight, thousandths: units.max_amount * 500 }
  large = Recipe {
    tamales: 1,
    recipe_tamales: 1,
    is_recipe_scaled: false,
    entries: [half_the_limit],
  }

  heavy = combine(third.recipe(), large)
  expect heavy.recipe_tamales == 4 and heavy.entries[0].thousandths == 667
}
