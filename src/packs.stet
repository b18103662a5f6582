// What a shop sells an ingredient by, such as a bag of masa or a tub of lard.
import ./conversions { Conversions, Left }
import ./grains { PackGrains }
import ./units { Amount, Kind, Measure, Quantity }
import ./wording { Sized }

pub type PackSize = Amount where it > 0

// It's in the kind of unit that the host gave, so a pack of pieces follows a conversion.
pub data Pack { kind: Kind, amount: PackSize }

pub fn Pack.sized(self) -> Sized { wording.sized(@kind, @amount) }

pub fn is_whole(quantity: Quantity) -> Bool { quantity.units % 1000 == 0 }

// Returns what so many of these packs hold.
pub fn Pack.contents(self, quantity: Quantity) -> Measure {
  require is_whole(quantity)
  claim fails == (quantity.units * @amount > units.max_amount * 1000)
  claim if succeeds {
    result.kind == @kind and result.amount * 1000 == quantity.units * @amount
  }

  amount = (quantity.units / 1000).checked_mul(@amount) else fail units.too_large()
  Measure { kind: @kind, amount: Amount.of(amount) else fail units.too_large() }
}

// Returns how many of these packs are left of a promise, or none if it has part of one.
pub fn Pack.count_in(self, left: Left) -> Amount? {
  claim every count: Amount {
    (result == some(count))
      == (left.kind == @kind
        and left.amount == count * @amount
        and left.rounding.numerator.value() == 0)
  }

  if left.kind != @kind or not left.rounding.numerator.is_zero() { return none }
  if left.amount % @amount == 0 { left.amount / @amount } else { none }
}

// Returns what one pack comes to on its line.
pub fn Pack.grains(self, known: Conversions) -> PackGrains {
  claim result.value() == @amount * conversions.exact_size(known, @kind)

  grains.of(@amount, known.size(@kind))
}
