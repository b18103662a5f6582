import error

const onion = Conversions { count: Ratio { measured: 1_000, weight: 150_000_000 } }

expect onion.line_kind(:count) == :weight
  and onion.convert(:count, 3) == onion.convert(:weight, 450_000)

expect onion.line_kind(:volume) == :volume
  and onion.convert(:volume, 3) == grains.of(3, onion.size(:volume))

expect onion.convert(:count, units.max_amount) fails error.Error { status: 422, .. }
expect onion.is_within_limit(:count, 6_666_666) and not onion.is_within_limit(:count, 6_666_667)

fn restated(grams: Int, asked: Measure) -> (Kind, Int) {
  shown = grams * 1000
  left = onion.restate(OnLine { kind: :weight, exact: onion.convert(:weight, shown), shown }, asked)
  (left.kind, left.amount)
}

fn pieces(amount: Amount) -> Measure { Measure { kind: :count, amount } }

expect restated(300, pieces(3)) == (:count, 2)
expect restated(350, pieces(3)) == (:weight, 350_000)
expect restated(300, pieces(1)) == (:weight, 300_000)

expect restated(300, Measure { kind: each(Kind.weight, :volume), amount: 900_000 })
  == (:weight, 300_000)
