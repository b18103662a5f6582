const onion = Conversions { count: Ratio { measured: 1_000, weight: 150_000_000 } }

fn grams(count: Int) -> Measure { Measure { kind: :weight, amount: count * 1000 } }

expect onion.line_kind(:count) == :weight and onion.convert(:count, 3) == 450_000
expect onion.line_kind(:volume) == :volume and onion.convert(:volume, 3) == 3
expect onion.try_convert(:count, units.max_amount) is none

fn pieces(amount: Amount) -> Measure { Measure { kind: :count, amount } }

expect onion.restate(grams(300), pieces(3)) == pieces(2)
expect onion.restate(grams(350), pieces(3)) == grams(350)
expect onion.restate(grams(300), pieces(1)) == grams(300)

expect onion.restate(grams(300), Measure { kind: each(Kind.weight, :volume), amount: 900_000 })
  == grams(300)
