// What an ingredient weighs by the piece or by volume. Once that's known, those amounts join its
// line of weights.
import sql { Row }
import ./units { Amount, Kind, Measure, Thousandths }

// So many thousandths of a piece or a microliter weigh so many thousandths of a milligram.
pub data Ratio is Row { measured: Thousandths, weight: Thousandths }

pub fn Ratio.agrees_with(self, other: Ratio) -> Bool {
  i128(@weight) * i128(other.measured) == i128(other.weight) * i128(@measured)
}

pub data Conversions { volume: Ratio? = none, count: Ratio? = none }

pub fn Conversions.of(self, kind: Kind) -> Ratio? {
  match kind {
    :weight => none
    :volume => @volume
    :count => @count
  }
}

pub fn Conversions.set(edit self, kind: Kind, ratio: Ratio) {
  match kind {
    :weight => panic("a weight needs no conversion")
    :volume => @volume = ratio
    :count => @count = ratio
  }
}

// What an amount of `kind` adds to the line of `line_kind`.
pub spec fn exact_on_line(known: Conversions, kind: Kind, amount: Int, line_kind: Kind) -> Int {
  if kind is :count and known.count is some(ratio) {
    if line_kind is :weight { (amount * ratio.weight).ceil_div(ratio.measured) } else { 0 }
  } else if kind is :volume and known.volume is some(ratio) {
    if line_kind is :weight { (amount * ratio.weight).ceil_div(ratio.measured) } else { 0 }
  } else if kind == line_kind {
    amount
  } else {
    0
  }
}

// Whether amounts of `kind` are listed on the line of `line_kind`, even if they come to nothing.
pub spec fn goes_on(known: Conversions, kind: Kind, line_kind: Kind) -> Bool {
  is_converted =
    (kind is :count and known.count is not none) or (kind is :volume and known.volume is not none)
  if is_converted { line_kind is :weight } else { line_kind == kind }
}

// Returns the line that amounts of this kind go on.
pub fn Conversions.line_kind(self, kind: Kind) -> Kind {
  claim every line_kind: Kind { goes_on(self, kind, line_kind) == (line_kind == result) }

  if @of(kind) is none { kind } else { :weight }
}

// Returns what a measure comes to in its line's base unit, or none if that's too large.
pub fn Conversions.try_convert(self, kind: Kind, amount: Amount) -> Amount? {
  claim (result is none) == (exact_on_line(self, kind, amount, @line_kind(kind)) > units.max_amount)
  claim if result is some(converted) {
    converted == exact_on_line(self, kind, amount, @line_kind(kind))
  }

  // Rounding never makes something into nothing.
  claim if amount > 0 { result != some(0) }

  ratio = @of(kind) else return amount
  units.scale(amount, ratio.weight, ratio.measured)
}

pub fn Conversions.convert(self, kind: Kind, amount: Amount) -> Amount {
  claim fails == (exact_on_line(self, kind, amount, @line_kind(kind)) > units.max_amount)
  claim if succeeds {
    result == exact_on_line(self, kind, amount, @line_kind(kind))
  }

  @try_convert(kind, amount) else fail units.too_large()
}

// Puts an amount from a line back in the kind that a relative used, if that loses nothing. So three
// onions are trimmed to two, and not to 300 g.
pub fn Conversions.restate(self, on_line: Measure, preferred: Kind) -> Measure {
  claim exact_on_line(self, result.kind, result.amount, on_line.kind)
    == exact_on_line(self, on_line.kind, on_line.amount, on_line.kind)

  if on_line.kind is not :weight { return on_line }
  ratio = @of(preferred) else return on_line
  rounded = on_line.amount.mul_div(ratio.measured, ratio.weight, :floor) else return on_line
  amount = Amount.of(rounded) else return on_line
  if @try_convert(preferred, amount) != some(on_line.amount) { return on_line }
  Measure { kind: preferred, amount }
}
