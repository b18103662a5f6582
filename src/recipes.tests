// An entry of a live batch of a dozen tamales.
pub fn use(batch_id: Int, kind: Kind, thousandths: Thousandths) -> Use {
  Use {
    batch_id,
    status: :live,
    tamales: 12,
    recipe_tamales: 12,
    ingredient_id: 1,
    kind,
    thousandths,
  }
}

test "a recipe is scaled before it's rounded" {
  half_an_onion = use(1, :count, 500)
  expect half_an_onion.amount_for(1) == 1
  expect half_an_onion.amount_for(24) == 1
  expect half_an_onion.amount_for(25) == 2
}
