// Kitchen units, and amounts in whole base units. The base units are small enough that every other
// unit is a whole number of them, so three purchases of a pound exactly meet a need of three
// pounds.
//
// The program counts in base units, and in three finer measures:
// - A base unit is a milligram, a microliter or a piece. Replies, and saved claims, purchases and
//   packs, are in whole ones.
// - A thousandth is 1/1,000 of a base unit. It holds just what a person typed, so recipes and
//   conversions are saved in these.
// - A sliver is 1/1,000,000 of a thousandth. A recipe's entries are scaled to slivers and added up,
//   and each kind's total is then rounded up to base units (needs.stet).
// - A grain is a part of a line's base unit, whose size depends on the ingredient's conversions. A
//   piece or a microliter weighs a whole number of grains, so needs, claims and purchases go from
//   base units to grains with nothing lost, and are compared there (grains.stet, conversions.stet).
//
// So a need goes from thousandths to slivers, to base units of each kind, to grains on its line,
// and last to that line's base units, to be shown (tallies.stet).
import error
import json { Json }
import sql { Row }

pub table Kind | base_unit: Unit {
  weight       | :mg
  volume       | :ul
  count        | :piece
}

pub Kind is Row

// `size` is in base units. The US units have their usual kitchen values.
pub table Unit | kind: Kind | size: Int {
  mg           | :weight    | 1
  g            | :weight    | 1_000
  kg           | :weight    | 1_000_000
  oz           | :weight    | 28_350
  lb           | :weight    | 453_600
  ul           | :volume    | 1
  ml           | :volume    | 1_000
  l            | :volume    | 1_000_000
  tsp          | :volume    | 5_000
  tbsp         | :volume    | 15_000
  fl_oz        | :volume    | 30_000
  cup          | :volume    | 240_000
  pint         | :volume    | 480_000
  quart        | :volume    | 960_000
  gallon       | :volume    | 3_840_000
  piece        | :count     | 1
  dozen        | :count     | 12
}

pub Unit is Json

// A thousand tonnes, in milligrams. It keeps every total far from overflowing.
pub const max_amount = 1_000_000_000_000

pub type Amount = Int where 0 <= it <= max_amount
pub data Measure is Row { kind: Kind, amount: Amount }

// A number as people write it, such as the 1.5 of "1.5 lb".
pub type Quantity = Decimal(3) where it > 0

// Thousandths of a base unit. They hold any Quantity of any Unit exactly, such as half an onion.
pub type Thousandths = Int where 1 <= it <= max_amount * 1000

pub fn too_large() -> error.Error {
  error.new(422, "That amount is too large.", code: "too_large")
}

pub fn Unit.thousandths(self, quantity: Quantity) -> Thousandths {
  claim fails == (quantity.units * @size > max_amount * 1000)
  claim if succeeds { result == quantity.units * @size }

  product = quantity.units.checked_mul(@size) else fail too_large()
  Thousandths.of(product) else fail too_large()
}

pub fn Unit.measure(self, quantity: Quantity) -> Measure {
  claim if succeeds {
    result.kind == @kind and result.amount == (quantity.units * @size).ceil_div(1000)
  }

  Measure { kind: @kind, amount: @thousandths(quantity).ceil_div(1000) }
}

pub fn Unit.measure_bought(self, quantity: Quantity) -> Measure {
  spec stated = quantity.units * @size

  // A purchase counts for just the pieces that the buyer has, and never a whole base unit more.
  claim if succeeds and @kind is :count { result.amount * 1000 == stated }
  claim if succeeds {
    result.kind == @kind and result.amount == stated.ceil_div(1000)
  }

  claim if fails {
    stated > max_amount * 1000 or (@kind is :count and stated % 1000 != 0)
  }

  if @kind is :count and @thousandths(quantity) % 1000 != 0 {
    fail error.bad_request(
      "That isn't a whole number of pieces. Give its weight instead.",
      code: "part_of_a_piece",
    )
  }

  @measure(quantity)
}

// Returns `amount * times / over`, rounded up so that nobody comes up short, or none if that's too
// large.
pub fn scale(amount: Size, times: Size, over: Size) -> Amount? {
  require over > 0
  claim (result is none) == ((amount * times).ceil_div(over) > max_amount)
  claim if result is some(scaled) { scaled == (amount * times).ceil_div(over) }

  Amount.of(try amount.mul_div(times, over, :ceiling))
}
