// What an ingredient weighs by the piece or by volume. Once that's known, those amounts join its
// line of weights.
import sql { Row }
import ./units { Amount, Kind, Measure, Thousandths }

// So many thousandths of a piece or a microliter weigh so many thousandths of a milligram.
pub data Ratio is Row { measured: Thousandths, weight: Thousandths }

fn Ratio.agrees_with(self, other: Ratio) -> Bool {
  i128(@weight) * i128(other.measured) == i128(other.weight) * i128(@measured)
}

pub data Conversions { volume: Ratio? = none, count: Ratio? = none }

pub fn Conversions.of(self, kind: Kind) -> Ratio? {
  match kind {
    :weight => none
    :volume => @volume
    :count => @count
  }
}

pub fn Conversions.set(edit self, kind: Kind, ratio: Ratio) {
  match kind {
    :weight => panic("a weight needs no conversion")
    :volume => @volume = ratio
    :count => @count = ratio
  }
}

// What an amount of `kind` adds to the line of `line_kind`.
pub spec fn exact_on_line(known: Conversions, kind: Kind, amount: Int, line_kind: Kind) -> Int {
  if kind is :count and known.count is some(ratio) {
    if line_kind is :weight { (amount * ratio.weight).ceil_div(ratio.measured) } else { 0 }
  } else if kind is :volume and known.volume is some(ratio) {
    if line_kind is :weight { (amount * ratio.weight).ceil_div(ratio.measured) } else { 0 }
  } else if kind == line_kind {
    amount
  } else {
    0
  }
}

spec fn differ(ours: Ratio?, theirs: Ratio?) -> Bool {
  ours is some(a) and theirs is some(b) and a.weight * b.measured != b.weight * a.measured
}

// Whatever `before` could weigh, `after` gives the same weight.
spec fn keeps_weights(before: Conversions, after: Conversions) -> Bool {
  every kind: Kind {
    every amount: Amount {
      not goes_on(before, kind, :weight)
        or exact_on_line(after, kind, amount, :weight)
          == exact_on_line(before, kind, amount, :weight)
    }
  }
}

// Returns the conversions that two names have once they're the same ingredient, or none if theirs
// disagree.
pub fn Conversions.join(self, other: Conversions) -> Conversions? {
  claim (result is none) == (differ(@count, other.count) or differ(@volume, other.volume))

  // No conversion is lost, and none is made up.
  claim if result is some(both) {
    every kind: Kind {
      goes_on(both, kind, :weight)
        == (goes_on(self, kind, :weight) or goes_on(other, kind, :weight))
    }
  }

  // Nothing that was needed, promised or bought under either name changes its weight.
  claim if result is some(both) { keeps_weights(self, both) and keeps_weights(other, both) }

  for kind in Kind.all {
    if @of(kind) is some(ours) and other.of(kind) is some(theirs) and not ours.agrees_with(theirs) {
      return none
    }
  }

  proof agreeing_ratios(@volume, other.volume)
  proof agreeing_ratios(@count, other.count)
  Conversions { volume: @volume else other.volume, count: @count else other.count }
}

proof fn agreeing_ratios(ours: Ratio?, theirs: Ratio?) {
  require not differ(ours, theirs)
  claim if ours is some(a) and theirs is some(b) {
    every amount: Amount {
      (amount * a.weight).ceil_div(a.measured) == (amount * b.weight).ceil_div(b.measured)
    }
  }

  if ours is some(a) and theirs is some(b) {
    prove every amount: Amount {
      (amount * a.weight).ceil_div(a.measured) == (amount * b.weight).ceil_div(b.measured)
    } by {
      equal_fractions(amount * a.weight, a.measured, amount * b.weight, b.measured)
    }
  }
}

proof fn equal_fractions(a: Int, b: Int, c: Int, d: Int) {
  require b > 0, d > 0, a * d == c * b
  claim a.ceil_div(b) == c.ceil_div(d)

  rounded = a.ceil_div(b)
  prove (rounded - 1) * b * d < c * b <= rounded * b * d
}

// Whether amounts of `kind` are listed on the line of `line_kind`, even if they come to nothing.
pub spec fn goes_on(known: Conversions, kind: Kind, line_kind: Kind) -> Bool {
  is_converted =
    (kind is :count and known.count is not none) or (kind is :volume and known.volume is not none)
  if is_converted { line_kind is :weight } else { line_kind == kind }
}

// Returns the line that amounts of this kind go on.
pub fn Conversions.line_kind(self, kind: Kind) -> Kind {
  claim every line_kind: Kind { goes_on(self, kind, line_kind) == (line_kind == result) }

  if @of(kind) is none { kind } else { :weight }
}

// Returns what a measure comes to in its line's base unit, or none if that's too large.
pub fn Conversions.try_convert(self, kind: Kind, amount: Amount) -> Amount? {
  claim (result is none) == (exact_on_line(self, kind, amount, @line_kind(kind)) > units.max_amount)
  claim if result is some(converted) {
    converted == exact_on_line(self, kind, amount, @line_kind(kind))
  }

  // Rounding never makes something into nothing.
  claim if amount > 0 { result != some(0) }

  ratio = @of(kind) else return amount
  units.scale(amount, ratio.weight, ratio.measured)
}

pub fn Conversions.convert(self, kind: Kind, amount: Amount) -> Amount {
  claim fails == (exact_on_line(self, kind, amount, @line_kind(kind)) > units.max_amount)
  claim if succeeds {
    result == exact_on_line(self, kind, amount, @line_kind(kind))
  }

  @try_convert(kind, amount) else fail units.too_large()
}

// `saved` comes to just `on_line`, and adds to no other line. It's in the kind that was asked for
// if some whole amount of that would do, and that's no more than was asked for.
pub spec fn restates(known: Conversions, saved: Measure, on_line: Measure, asked: Measure) -> Bool {
  is_as_asked = saved.kind == asked.kind and saved.amount <= asked.amount
  goes_on(known, saved.kind, on_line.kind)
    and exact_on_line(known, saved.kind, saved.amount, on_line.kind) == on_line.amount
    and (saved == on_line or is_as_asked)
    and every amount in 0..=asked.amount {
      is_as_asked
        or not goes_on(known, asked.kind, on_line.kind)
        or exact_on_line(known, asked.kind, amount, on_line.kind) != on_line.amount
    }
}

// Puts an amount from a line back in the kind that a relative used, if that loses nothing. So three
// onions are trimmed to two, and not to 300 g. They never become more than three, as they could
// once a conversion has been corrected.
pub fn Conversions.restate(self, on_line: Measure, asked: Measure) -> Measure {
  claim if goes_on(self, on_line.kind, on_line.kind) { restates(self, result, on_line, asked) }
  claim exact_on_line(self, result.kind, result.amount, on_line.kind)
    == exact_on_line(self, on_line.kind, on_line.amount, on_line.kind)

  if on_line.kind is not :weight { return on_line }
  ratio = @of(asked.kind) else return on_line
  most = i128(on_line.amount) * i128(ratio.measured) / i128(ratio.weight)
  amount: Amount = Int(min(most, i128(asked.amount)))
  if @try_convert(asked.kind, amount) != some(on_line.amount) { return on_line }
  Measure { kind: asked.kind, amount }
}
