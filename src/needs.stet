// What an ingredient's recipe entries take together. Scaled weights are added up before they're
// rounded, and so are scaled volumes, so a third of a kilogram and two thirds are just a kilogram.
// units.stet says how slivers relate to the other measures.
import ./conversions { Conversions, exact_on_line }
import ./grains { Grains }
import ./recipes { Tamales, Use }
import ./units { Kind }

// Recipes are written for too many sizes to share a denominator, so each entry is rounded up to a
// sliver. A full gathering's entries gain far less than a thousandth of a base unit from that, and
// a total overlooks less than a thousandth, so the slivers never add a base unit.
const per_thousandth = 1_000_000
const per_unit = 1_000 * per_thousandth

type Slivers = i128 where it >= 0

fn divide_up(number: i128, by: i128) -> i128 { (number + by - 1) / by }

pub spec fn exact_slivers(use: Use, tamales: Int) -> Int {
  if use.kind is :count or (tamales == use.recipe_tamales and not use.is_recipe_scaled) {
    recipes.exact_amount(use, tamales) * per_unit
  } else {
    (use.thousandths * tamales * per_thousandth).ceil_div(use.recipe_tamales)
  }
}

// Returns what an entry takes at some size. Pieces are whole, and so is an amount that's as it was
// entered, since buying that amount has to meet it.
fn slivers(use: Use, tamales: Tamales) -> Slivers {
  claim result == exact_slivers(use, tamales)

  scaled = i128(use.thousandths) * i128(tamales)
  if use.kind is :count or not use.is_scaled_at(tamales) {
    divide_up(scaled, use.recipe_tamales * 1_000) * per_unit
  } else {
    divide_up(scaled * per_thousandth, use.recipe_tamales)
  }
}

// Returns whether an entry at some size is within the limit on an amount, both as it's written and
// on its line. The limit isn't on its share, which may round the other way when another batch
// changes.
pub fn is_within_limit(known: Conversions, use: Use, tamales: Tamales) -> Bool {
  use.amount_for(tamales) is some(amount) and known.is_within_limit(use.kind, amount)
}

pub spec fn rounded(total: Int) -> Int { total.floor_div(per_thousandth).ceil_div(1_000) }

// An entry's share is what it takes, rounded one way or the other to a whole base unit.
pub spec fn is_share(use: Use, tamales: Int, share: Int, unit_size: Int) -> Bool {
  share == exact_slivers(use, tamales).floor_div(per_unit) * unit_size
    or share == exact_slivers(use, tamales).ceil_div(per_unit) * unit_size
}

// How many grains go on a line, if each kind of unit comes to so many slivers.
pub spec fn exact_need(
  known: Conversions,
  weight: Int,
  volume: Int,
  count: Int,
  line: Kind,
) -> Int {
  exact_on_line(known, :weight, rounded(weight), line)
    + exact_on_line(known, :volume, rounded(volume), line)
    + exact_on_line(known, :count, rounded(count), line)
}

pub data Need { weight: Slivers = 0, volume: Slivers = 0, count: Slivers = 0 }

pub fn Need.of(self, kind: Kind) -> Slivers {
  match kind {
    :weight => @weight
    :volume => @volume
    :count => @count
  }
}

// Returns the total of one kind in whole base units.
pub fn Need.amount(self, kind: Kind) -> Size {
  claim result == rounded(@of(kind))

  // The cooks are never short by a thousandth of a base unit, and never have a whole one too many.
  claim (result - 1) * per_unit < @of(kind) < result * per_unit + per_thousandth

  Size(divide_up(@of(kind) / per_thousandth, 1_000))
}

// Returns the entry's share, which is what it adds to the rounded total.
pub fn Need.add(edit self, use: Use, tamales: Tamales) -> Size {
  claim every kind: Kind {
    @of(kind)
      == (old self).of(kind) + if kind == use.kind { exact_slivers(use, tamales) } else { 0 }
  }

  claim result == rounded(@of(use.kind)) - rounded((old self).of(use.kind))
  claim is_share(use, tamales, result, 1)

  before = @amount(use.kind)
  match use.kind {
    :weight => @weight += slivers(use, tamales)
    :volume => @volume += slivers(use, tamales)
    :count => @count += slivers(use, tamales)
  }

  @amount(use.kind) - before
}

pub fn Need.without(self, part: Need) -> Need {
  Need { weight: @weight - part.weight, volume: @volume - part.volume, count: @count - part.count }
}

pub fn Need.on_line(self, known: Conversions, line: Kind) -> Grains {
  claim result.value() == exact_need(known, @weight, @volume, @count, line)

  var total: Grains = grains.zero()
  for kind in Kind.all {
    if known.line_kind(kind) == line {
      total = total.add(grains.of(@amount(kind), known.size(kind)))
    }
  }

  total
}
