// Exact amounts. A sixth of a kilogram isn't a whole number of milligrams, so an ingredient is
// counted in grains, which are fine enough that each of its base units is a whole number of them.
// units.stet says how grains relate to the other measures.
import big { Integer }
import sql { Row }
import ./units { Amount }

pub type Grains = Integer where not it.negative

// How many grains there are in one base unit.
pub type UnitSize = i128 where it > 0

// How many there are in one pack.
pub type PackGrains = Grains where not it.is_zero()

pub fn of(amount: Size, size: UnitSize) -> Grains {
  claim result.value() == amount * size

  Integer.from_i128(size).mul_int(amount)
}

pub fn zero() -> Grains {
  claim result.value() == 0

  Integer.from_int(0)
}

// Returns how much more `a` is than `b`, if it's more.
pub fn excess(a: Grains, b: Grains) -> Grains {
  claim result.value() == max(a.value() - b.value(), 0)

  if a.compare(b) <= 0 { zero() } else { a.sub(b) }
}

fn divide(number: Integer, size: UnitSize) -> big.Division {
  claim result.quotient.value() == number.value().floor_div(size)
  claim result.remainder.value() == number.value().floor_mod(size)

  number.div_rem_floor(Integer.from_i128(size)) else panic("a size isn't 0")
}

// Returns how many base units it takes to cover a total.
pub fn round_up(total: Grains, size: UnitSize) -> Size {
  claim result == total.value().ceil_div(size)

  division = divide(total, size)
  whole = division.quotient.to_int() else panic("the quotas bound a total")
  if division.remainder.is_zero() { whole } else { whole + 1 }
}

// Returns how many packs it takes to cover a total. A tiny pack can take more than an Int holds.
pub fn in_packs(total: Grains, pack: PackGrains) -> Integer {
  claim result.value() == total.value().ceil_div(pack.value())

  total.div_rounded(pack, :ceiling) else panic("a pack isn't empty")
}

// Returns what a part adds to a total that's rounded up. Parts that are shown in this way add up to
// their total, where rounding each by itself would leave crumbs.
pub fn added_to(total: Grains, part: Grains, size: UnitSize) -> Amount {
  claim result == (total.value() + part.value()).ceil_div(size) - total.value().ceil_div(size)
  claim is_near(result, part.value(), size)

  round_up(total.add(part), size) - round_up(total, size)
}

// The same, for a total that already has the part in it.
pub fn part_of(total: Grains, part: Grains, size: UnitSize) -> Amount {
  claim is_near(result, part.value(), size)

  added_to(excess(total, part), part, size)
}

// They're less than one base unit apart, so a whole amount is only near itself.
pub spec fn is_near(amount: Int, exact: Int, size: Int) -> Bool {
  (amount - 1) * size < exact < (amount + 1) * size
}

// Returns the amount that comes to just these grains, if there is one.
pub fn whole(exact: Grains, size: UnitSize) -> Amount? {
  claim every amount: Amount { (result == some(amount)) == (amount * size == exact.value()) }

  division = divide(exact, size)
  if not division.remainder.is_zero() { return none }
  Amount.of(try division.quotient.to_int())
}

// So much of a base unit. Grains are saved as one of these, since their size changes with the
// conversions.
pub data Fraction is Row { numerator: Integer = Integer.from_int(0), denominator: UnitSize = 1 }

pub spec fn Fraction.exact_grains(self, size: Int) -> Int {
  (@numerator.value() * size).floor_div(@denominator)
}

pub fn Fraction.of(take count: Integer, size: UnitSize) -> Fraction {
  claim result.exact_grains(size) == (old count).value()

  Fraction { numerator: count, denominator: size }
}

// It's only rounded if the conversion that it came from has been corrected since.
pub fn Fraction.grains(self, size: UnitSize) -> Integer {
  claim result.value() == @exact_grains(size)

  divide(@numerator.mul(Integer.from_i128(size)), @denominator).quotient
}
