import ./conversions { Ratio }
import ./shopping { Purchase }

type Few = Int where 1 <= it <= 3_000

test "the extra tamales are the most that leave nothing to buy" (
  first: Few,
  second: Few,
  bought: Few,
  kind: Kind,
) {
  var onion = Ingredient {
    id: 1,
    name: "onion",
    uses: [
      recipes.use(1, kind, first),
      recipes.use(1, kind, second),
      Use { ..recipes.use(2, kind, 1_000), tamales: 5 },
    ],
    purchases: [Purchase { id: 1, relative_id: 1, ingredient_id: 1, kind, amount: bought + 7 }],
  }

  largest = 12 + (takers(onion, onion.tally(kind))[0].extra_tamales else panic("there's one line"))

  for at in 0..2 { onion.uses[at].tamales = largest }
  expect onion.tally(kind).line().unclaimed() == 0

  if largest < max_tamales {
    for at in 0..2 { onion.uses[at].tamales = largest + 1 }
    expect onion.tally(kind).line().unclaimed() > 0
  }
}

data Taken { batch: Bool, kind: Kind, thousandths: Few }
type Menu = List<Taken> where it.size <= 5

fn is_no_shorter(before: Ingredient, after: Ingredient) -> Bool {
  Kind.all.all(
    kind => after.tally(kind).line().unclaimed() <= before.tally(kind).line().unclaimed()
  )
}

test "making the extra tamales leaves no more of the ingredient to buy, on any of its lines" (
  menu: Menu,
  sizes: (Few, Few),
  bought: List<(Kind, Few)>,
  weighs: (Few?, Few?),
) {
  var onion = Ingredient { id: 1, name: "onion" }
  for Taken { batch, kind, thousandths } in menu {
    (id, tamales) = if batch { (1, sizes.0) } else { (2, sizes.1) }
    onion.uses.push(Use { ..recipes.use(id, kind, thousandths), tamales })
  }

  for id, (kind, amount) in bought {
    onion.purchases.push(Purchase { id, relative_id: 1, ingredient_id: 1, kind, amount })
  }

  if weighs.0 is some(weight) { onion.conversions.set(:count, Ratio { measured: 7, weight }) }
  if weighs.1 is some(weight) {
    onion.conversions.set(:volume, Ratio { measured: 7, weight })
  }

  for tally in onion.tallies().filter(each => each.line().surplus() > 0) {
    for taker in takers(onion, tally) {
      extra = taker.extra_tamales else continue
      var grown = copy onion
      for edit use in grown.uses {
        if use.batch_id == taker.batch_id { use.tamales += extra }
      }

      expect is_no_shorter(onion, grown)
    }
  }
}
