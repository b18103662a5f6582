import ./shopping { Purchase }

type Few = Int where 1 <= it <= 3_000

test "the extra tamales are the most that leave nothing to buy" (
  first: Few,
  second: Few,
  bought: Few,
) {
  var onion = Ingredient {
    id: 1,
    name: "onion",
    uses: [
      recipes.use(1, :count, first),
      recipes.use(1, :count, second),
      recipes.use(2, :count, 1),
    ],
    purchases: [
      Purchase { id: 1, relative_id: 1, ingredient_id: 1, kind: :count, amount: bought + 7 },
    ],
  }

  largest =
    12 + (takers(onion, onion.tally(:count))[0].extra_tamales else panic("they're all counts"))

  for at in 0..2 { onion.uses[at].tamales = largest }
  expect onion.tally(:count).line().unclaimed() == 0

  if largest < max_tamales {
    for at in 0..2 { onion.uses[at].tamales = largest + 1 }
    expect onion.tally(:count).line().unclaimed() > 0
  }
}
