test "thirds are shown so that they add up" {
  third = of(1_000_000, 1)
  shown = [0, 1, 2].map(done => Int(added_to(third.mul_int(done), third, 3)))
  expect shown == [333_334, 333_333, 333_333]
}

expect whole(of(4, 3), 3) == 4 and whole(of(4, 3), 5) is none

test "a fraction is exact in any grains that can hold it, and is otherwise rounded down" {
  third = Fraction { numerator: Integer.from_int(-2), denominator: 6 }
  expect [3, 30, 10].map(size => third.grains(size).to_int()) == [-1, -10, -4]
}
