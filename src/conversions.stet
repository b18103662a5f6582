// What an ingredient weighs by the piece or by volume. Once that's known, those amounts join its
// line of weights.
import sql { Row }
import ./grains { Fraction, Grains, UnitSize }
import ./units { Amount, Kind, Measure, Thousandths }

// So many thousandths of a piece or a microliter weigh so many thousandths of a milligram.
pub data Ratio is Row { measured: Thousandths, weight: Thousandths }

fn Ratio.agrees_with(self, other: Ratio) -> Bool {
  i128(@weight) * i128(other.measured) == i128(other.weight) * i128(@measured)
}

pub data Conversions { volume: Ratio? = none, count: Ratio? = none }

pub fn Conversions.of(self, kind: Kind) -> Ratio? {
  match kind {
    :weight => none
    :volume => @volume
    :count => @count
  }
}

pub fn Conversions.set(edit self, kind: Kind, ratio: Ratio) {
  match kind {
    :weight => panic("a weight needs no conversion")
    :volume => @volume = ratio
    :count => @count = ratio
  }
}

// A fraction that's left from a conversion that has been corrected is rounded down to a grain. With
// this many, a gathering's claims can't lose a milligram between them, and halves to sixteenths
// lose nothing.
const fineness = 720_720

const one_to_one = Ratio { measured: 1, weight: 1 }

pub spec fn exact_size(known: Conversions, kind: Kind) -> Int {
  (volume, count) = (known.volume else one_to_one, known.count else one_to_one)
  fineness
    * (if kind is :volume and known.volume is not none { volume.weight } else { volume.measured })
    * (if kind is :count and known.count is not none { count.weight } else { count.measured })
}

// Returns how many grains one base unit of this kind adds to its line.
pub fn Conversions.size(self, kind: Kind) -> UnitSize {
  claim result == exact_size(self, kind)

  // Pieces or microliters weigh just what their conversion says, with nothing rounded.
  claim if @of(kind) is some(ratio) {
    result * ratio.measured == exact_size(self, :weight) * ratio.weight
  } else {
    result == exact_size(self, :weight)
  }

  var product = i128(fineness)
  for each in [Kind.volume, :count] {
    ratio = @of(each) else continue
    product *= if each == kind { ratio.weight } else { ratio.measured }
  }

  product
}

// How many grains an amount of `kind` adds to the line of `line_kind`.
pub spec fn exact_on_line(known: Conversions, kind: Kind, amount: Int, line_kind: Kind) -> Int {
  if goes_on(known, kind, line_kind) { amount * exact_size(known, kind) } else { 0 }
}

pub spec fn is_too_large(known: Conversions, exact: Int) -> Bool {
  exact > units.max_amount * exact_size(known, :weight)
}

spec fn differ(ours: Ratio?, theirs: Ratio?) -> Bool {
  ours is some(a) and theirs is some(b) and a.weight * b.measured != b.weight * a.measured
}

// Whatever `before` could weigh, `after` gives the same weight.
spec fn keeps_weights(before: Conversions, after: Conversions) -> Bool {
  every kind: Kind {
    before.of(kind) is none
      or (after.of(kind) is not none and not differ(before.of(kind), after.of(kind)))
  }
}

// Returns the conversions that two names have once they're the same ingredient, or none if theirs
// disagree.
pub fn Conversions.join(self, other: Conversions) -> Conversions? {
  claim (result is none) == (differ(@count, other.count) or differ(@volume, other.volume))

  // No conversion is lost, and none is made up.
  claim if result is some(both) {
    every kind: Kind {
      goes_on(both, kind, :weight)
        == (goes_on(self, kind, :weight) or goes_on(other, kind, :weight))
    }
  }

  // Nothing that was needed, promised or bought under either name changes its weight.
  claim if result is some(both) { keeps_weights(self, both) and keeps_weights(other, both) }

  for kind in Kind.all {
    if @of(kind) is some(ours) and other.of(kind) is some(theirs) and not ours.agrees_with(theirs) {
      return none
    }
  }

  Conversions { volume: @volume else other.volume, count: @count else other.count }
}

// Whether amounts of `kind` are listed on the line of `line_kind`, even if they come to nothing.
pub spec fn goes_on(known: Conversions, kind: Kind, line_kind: Kind) -> Bool {
  is_converted =
    (kind is :count and known.count is not none) or (kind is :volume and known.volume is not none)
  if is_converted { line_kind is :weight } else { line_kind == kind }
}

// Returns the line that amounts of this kind go on.
pub fn Conversions.line_kind(self, kind: Kind) -> Kind {
  claim every line_kind: Kind { goes_on(self, kind, line_kind) == (line_kind == result) }

  if @of(kind) is none { kind } else { :weight }
}

// Returns whether a measure is still within the limit on an amount once it's on its line.
pub fn Conversions.is_within_limit(self, kind: Kind, amount: Amount) -> Bool {
  claim result == not is_too_large(self, exact_on_line(self, kind, amount, @line_kind(kind)))

  ratio = @of(kind) else return true
  i128(amount) * i128(ratio.weight) <= i128(units.max_amount) * i128(ratio.measured)
}

// Returns what a measure comes to on its line.
pub fn Conversions.convert(self, kind: Kind, amount: Amount) -> Grains {
  claim fails == is_too_large(self, exact_on_line(self, kind, amount, @line_kind(kind)))
  claim if succeeds {
    result.value() == exact_on_line(self, kind, amount, @line_kind(kind))
  }

  // Converting never makes something into nothing.
  claim if succeeds and amount > 0 { result.value() > 0 }

  if not @is_within_limit(kind, amount) { fail units.too_large() }
  grains.of(amount, @size(kind))
}

// What's left of a promise. `amount` is what its maker is told, and adding `rounding`, which may be
// negative, makes it exact.
pub data Left is Row { kind: Kind, amount: Amount, rounding: Fraction = Fraction {} }

pub spec fn exact_left(known: Conversions, left: Left, line_kind: Kind) -> Int {
  if not goes_on(known, left.kind, line_kind) { return 0 }
  size = exact_size(known, left.kind)
  left.amount * size + left.rounding.exact_grains(size)
}

// An amount on a line, exactly and in whole base units.
pub data OnLine { kind: Kind, exact: Grains, shown: Amount }

// `saved` comes to just `on_line`, unless that's a fraction which shows as nothing. It's in the
// kind that was asked for if some whole amount of that would do, and that's no more than was asked
// for.
pub spec fn restates(known: Conversions, saved: Left, on_line: OnLine, asked: Measure) -> Bool {
  is_as_asked = saved.kind == asked.kind
    and saved.amount <= asked.amount
    and saved.rounding.numerator.value() == 0
  is_exact = exact_left(known, saved, on_line.kind) == on_line.exact.value()

  (is_exact or (on_line.shown == 0 and is_as_asked and saved.amount == 0))
    and (is_as_asked or (saved.kind == on_line.kind and saved.amount == on_line.shown))
    and every amount in 0..=asked.amount {
      (is_as_asked and is_exact)
        or not goes_on(known, asked.kind, on_line.kind)
        or exact_on_line(known, asked.kind, amount, on_line.kind) != on_line.exact.value()
    }
}

// Puts an amount from a line back in the kind that a relative used, if that loses nothing. So three
// onions are trimmed to two, and not to 300 g. They never become more than three, as they could
// once a conversion has been corrected.
pub fn Conversions.restate(self, on_line: OnLine, asked: Measure) -> Left {
  claim if goes_on(self, on_line.kind, on_line.kind) { restates(self, result, on_line, asked) }

  if @as_asked(on_line, asked) is some(amount) { return Left { kind: asked.kind, amount } }
  if on_line.shown == 0 { return Left { kind: asked.kind, amount: 0 } }

  size = @size(on_line.kind)
  rounding = Fraction.of(on_line.exact.sub(grains.of(on_line.shown, size)), size)
  Left { kind: on_line.kind, amount: on_line.shown, rounding }
}

// Returns how much of the kind that was asked for comes to just `on_line`, if it's no more than
// that.
fn Conversions.as_asked(self, on_line: OnLine, asked: Measure) -> Amount? {
  claim every amount: Amount {
    (result == some(amount))
      == (amount <= asked.amount
        and goes_on(self, asked.kind, on_line.kind)
        and exact_on_line(self, asked.kind, amount, on_line.kind) == on_line.exact.value())
  }

  if @line_kind(asked.kind) != on_line.kind { return none }
  amount = try grains.whole(on_line.exact, @size(asked.kind))
  if amount <= asked.amount { amount } else { none }
}
