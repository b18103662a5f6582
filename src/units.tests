test "units agree with the kitchen's tables" {
  expect Unit.lb.measure(1) == Unit.oz.measure(16)
  expect Unit.lb.measure(1) == Unit.g.measure(453.6)
  expect Unit.kg.measure(1) == Unit.mg.measure(1_000_000)
  expect Unit.l.measure(1) == Unit.ul.measure(1_000_000)
  expect Unit.cup.measure(1) == Unit.ml.measure(240)
  expect Unit.cup.measure(1) == Unit.tsp.measure(48)
  expect Unit.cup.measure(1) == Unit.tbsp.measure(16)
  expect Unit.cup.measure(1) == Unit.fl_oz.measure(8)
  expect Unit.gallon.measure(1) == Unit.cup.measure(16)
  expect Unit.gallon.measure(1) == Unit.pint.measure(8)
  expect Unit.gallon.measure(1) == Unit.quart.measure(4)
  expect Unit.dozen.measure(1.5) == Unit.piece.measure(18)
}

test "a base unit is one of its own kind" {
  kind = each(Kind.all)
  expect kind.base_unit.measure(1) == Measure { kind, amount: 1 }
}

test "part of a base unit is rounded up" {
  expect Unit.piece.measure(0.001).amount == 1
  expect scale(10, 1, 3) == 4 and scale(9, 1, 3) == 3
}

test "an amount past the limit is refused" {
  expect Unit.kg.measure(1_000_000).amount == max_amount
  expect Unit.kg.measure(1_000_000.001) fails error.Error { status: 422, .. }
  expect Unit.gallon.measure(9_000_000_000_000_000) fails error.Error { status: 422, .. }
  expect scale(1 << 50, 1 << 50, 1) is none
}
