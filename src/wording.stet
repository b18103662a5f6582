// Amounts as a shopper would read them. They're rounded up, so that buying what's shown is enough.
import json { Json }
import ./units { Kind, Unit }

// An amount for programs, and the same in words for people.
pub data Sized is Json { amount: Int, unit: Unit, text: Text }

pub fn sized(kind: Kind, amount: Int) -> Sized {
  Sized { amount, unit: kind.base_unit, text: describe(kind, amount) }
}

// Such as "3 pieces" or "1.361 kg (3 lb)".
fn describe(kind: Kind, amount: Int) -> Text {
  if amount == 0 { return "none" }

  match kind {
    :count => amount.with_noun("piece", "pieces")
    :weight => "{in_largest(amount, [Unit.g, :kg])} ({in_largest(amount, [Unit.oz, :lb])})"
    :volume => "{in_largest(amount, [Unit.ml, :l])} ({in_largest(amount, [Unit.tsp, :tbsp, :cup])})"
  }
}

type Rounded = Decimal(3)

// Uses the largest unit that there's at least one of. `choices` go from small to large.
fn in_largest(amount: Int, choices: [Unit]) -> Text {
  unit = choices.last_where(choice => choice.size <= amount) else choices[0]
  quantity = Rounded.from_ratio(amount, unit.size, :ceiling) else panic("the quotas bound a total")
  "{quantity.text().without_trailing_zeros()} {unit.name}"
}

expect describe(:count, 1) == "1 piece" and describe(:weight, 0) == "none"
expect describe(:weight, 1_360_800) == "1.361 kg (3 lb)"
expect describe(:weight, 1) == "0.001 g (0.001 oz)"
expect describe(:volume, 30_000) == "30 ml (2 tbsp)"
expect describe(:volume, 1_200_000) == "1.2 l (5 cup)"
