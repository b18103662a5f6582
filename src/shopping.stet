// All that's known about one ingredient, and the lines that follow from it. No need is ever stored,
// so none can be stale.
import big { Integer }
import sql { Row }
import ./conversions {
  Conversions, Left, OnLine, exact_left, exact_on_line, goes_on, is_too_large, restates,
}
import ./credits { Credit }
import ./grains { Fraction, Grains, UnitSize }
import ./lines { Line }
import ./needs { Need }
import ./packs { Pack, PackSize }
import ./recipes { Use }
import ./tallies { ExactPart, ExactShare, Tally }
import ./units { Amount, Kind, Measure }

// `left` is what's still to be bought, which may be less than was asked for. One that was made by
// the pack keeps that pack's size, in the kind that was asked for.
pub data Promise is Row {
  id: Int,
  relative_id: Int,
  ingredient_id: Int,
  asked_kind: Kind,
  asked_amount: Amount,
  pack_amount: PackSize? = none,
  left: Left,
  is_trimmed: Bool,
}

fn Promise.asked(self) -> Measure { Measure { kind: @asked_kind, amount: @asked_amount } }

// Returns its pack, unless a purchase has left part of one. It's an ordinary promise while that
// lasts.
pub fn Promise.pack(self) -> Pack? {
  pack = Pack { kind: @asked_kind, amount: try @pack_amount }
  if pack.count_in(@left) is none { none } else { pack }
}

// A promise that loses less than a base unit may now round up where it rounded down. Its maker
// mustn't be told that it has grown.
fn Promise.at_most(self, on_line: OnLine) -> OnLine {
  claim result.kind == on_line.kind and result.exact == on_line.exact
  claim result.shown == on_line.shown
    or (result.shown == @left.amount and @left.amount < on_line.shown)
  claim @left.kind != on_line.kind or result.shown <= @left.amount

  if @left.kind != on_line.kind { return on_line }
  OnLine { ..on_line, shown: min(on_line.shown, @left.amount) }
}

// One that's voided is kept, but is on no line. What hasn't gone toward a promise is a fraction of
// its own base units, so that a corrected conversion doesn't bring back any that has. Older builds
// didn't record that, so their purchases have none.
pub data Purchase is Row {
  id: Int,
  relative_id: Int,
  ingredient_id: Int,
  kind: Kind,
  amount: Amount,
  voided_by: Int? = none,
  last_promise_id: Int = 0,
  unspent_numerator: Integer = Integer.from_int(0),
  unspent_denominator: UnitSize = 1,
}

fn Purchase.unspent(self) -> Fraction {
  Fraction { numerator: @unspent_numerator, denominator: @unspent_denominator }
}

// Its promises are in the order of their ids.
pub data Ingredient {
  id: Int,
  name: Text,
  synonyms: List<Text> = [],
  conversions: Conversions = Conversions {},
  pack: Pack? = none,
  uses: List<Use> = [],
  promises: List<Promise> = [],
  purchases: List<Purchase> = [],
}

// Returns whether a relative still has to bring a pack that isn't this one.
pub fn Ingredient.has_other_packs(self, relative_id: Int, pack: Pack) -> Bool {
  claim result == any promise in @promises {
    promise.relative_id == relative_id
      and promise.left.amount > 0
      and exact_pack(@conversions, promise) > 0
      and (promise.pack_amount != some(pack.amount) or promise.asked_kind != pack.kind)
  }

  @promises.any(promise => {
    is_to_bring = promise.relative_id == relative_id and promise.left.amount > 0
    is_to_bring and promise.pack() is some(promised) and promised != pack
  })
}

// What a live batch's entry would add to a line if it were rounded up by itself.
spec fn largest_share(known: Conversions, use: Use, kind: Kind) -> Int {
  if use.status is not :live { return 0 }
  exact_on_line(known, use.kind, recipes.exact_amount(use, use.tamales), kind)
}

spec fn live_slivers(uses: [Use], kind: Kind) -> Int {
  uses.sum(use => {
    if use.status is :live and use.kind == kind { needs.exact_slivers(use, use.tamales) } else { 0 }
  })
}

spec fn are_shares_of(shares: [ExactShare], known: Conversions, uses: [Use]) -> Bool {
  shares.size == uses.size and every at in 0..uses.size {
    size = conversions.exact_size(known, uses[at].kind)
    shares[at].batch_id == uses[at].batch_id
      and needs.is_share(uses[at], uses[at].tamales, shares[at].grains.value(), size)
  }
}

// There's a share for each entry of a live batch that belongs on the line. They add up to the need,
// in which each kind of unit is rounded just once.
spec fn has_shares(shares: [ExactShare], known: Conversions, uses: [Use], kind: Kind) -> Bool {
  tallies.needed(shares) == needs.exact_need(
    known,
    live_slivers(uses, :weight),
    live_slivers(uses, :volume),
    live_slivers(uses, :count),
    kind,
  )
    and are_shares_of(
      shares,
      known,
      uses.filter(use => use.status is :live and goes_on(known, use.kind, kind)),
    )
}

spec fn listed(parts: [ExactPart]) -> [(Int, Int, Int)] {
  parts.map(part => (part.id, part.relative_id, part.grains.value()))
}

// It has just the promises that belong on it, in their order, each with its id and its maker.
spec fn has_promises(tally: Tally, known: Conversions, promises: [Promise]) -> Bool {
  tallies.total(tally.promises) == promises.sum(each => exact_left(known, each.left, tally.kind))
    and listed(tally.promises)
      == promises
        .filter(each => goes_on(known, each.left.kind, tally.kind))
        .map(each => (each.id, each.relative_id, exact_left(known, each.left, tally.kind)))
}

// A promise is by the pack if it was made that way, and has just a whole number of them left.
spec fn exact_pack(known: Conversions, promise: Promise) -> Int {
  size = promise.pack_amount else return 0
  Left { kind, amount, rounding } = promise.left
  is_whole = kind == promise.asked_kind and amount % size == 0 and rounding.numerator.value() == 0
  if is_whole { size * conversions.exact_size(known, kind) } else { 0 }
}

spec fn has_pack_sizes(tally: Tally, known: Conversions, promises: [Promise]) -> Bool {
  tally.promises.map(part => tallies.pack_size(part.pack))
    == promises
      .filter(each => goes_on(known, each.left.kind, tally.kind))
      .map(each => exact_pack(known, each))
}

spec fn exact_bought(known: Conversions, purchase: Purchase, kind: Kind) -> Int {
  if purchase.voided_by is not none { return 0 }
  exact_on_line(known, purchase.kind, purchase.amount, kind)
}

// The same goes for the purchases that aren't void, whatever has become of the batches.
spec fn has_purchases(tally: Tally, known: Conversions, purchases: [Purchase]) -> Bool {
  tallies.total(tally.purchases) == purchases.sum(each => exact_bought(known, each, tally.kind))
    and listed(tally.purchases)
      == purchases
        .filter(each => each.voided_by is none and goes_on(known, each.kind, tally.kind))
        .map(each => (each.id, each.relative_id, exact_bought(known, each, tally.kind)))
}

spec fn is_tally_of(ingredient: Ingredient, tally: Tally) -> Bool {
  tally.unit_size == conversions.exact_size(ingredient.conversions, :weight)
    and has_shares(tally.shares, ingredient.conversions, ingredient.uses, tally.kind)
    and has_promises(tally, ingredient.conversions, ingredient.promises)
    and has_pack_sizes(tally, ingredient.conversions, ingredient.promises)
    and has_purchases(tally, ingredient.conversions, ingredient.purchases)
}

spec fn has_too_much(ingredient: Ingredient, kind: Kind) -> Bool {
  known = ingredient.conversions
  ingredient.uses.any(
    use => use.status is :live and recipes.exact_amount(use, use.tamales) > units.max_amount
  )
    or ingredient.uses.any(use => is_too_large(known, largest_share(known, use, kind)))
    or ingredient.promises.any(
      each => is_too_large(known, exact_on_line(known, each.left.kind, each.left.amount, kind))
    )
    or ingredient.purchases.any(each => is_too_large(known, exact_bought(known, each, kind)))
}

fn Ingredient.shares(self, kind: Kind) -> List<ExactShare> {
  claim if succeeds { has_shares(result, @conversions, @uses, kind) }
  claim if fails { has_too_much(self, kind) }

  var shares = List<ExactShare>(), need = Need {}
  for at, use in @uses {
    invariant every each: Kind {
      need.of(each)
        == if goes_on(@conversions, each, kind) { live_slivers(@uses[..at], each) } else { 0 }
    }

    invariant tallies.needed(shares)
      == needs.exact_need(@conversions, need.weight, need.volume, need.count, kind)
    invariant are_shares_of(
      shares,
      @conversions,
      @uses[..at].filter(each => each.status is :live and goes_on(@conversions, each.kind, kind)),
    )

    if use.status is not :live or @conversions.line_kind(use.kind) != kind { continue }
    if not needs.is_within_limit(@conversions, use, use.tamales) { fail units.too_large() }

    exact = grains.of(need.add(use, use.tamales), @conversions.size(use.kind))
    shares.push(ExactShare { batch_id: use.batch_id, grains: exact })
  }

  shares
}

pub fn Ingredient.tally(self, kind: Kind) -> Tally {
  claim if succeeds {
    result.kind == kind and result.unit_size == @conversions.size(:weight)
  }

  claim if succeeds { has_shares(result.shares, @conversions, @uses, kind) }
  claim if succeeds { has_promises(result, @conversions, @promises) }
  claim if succeeds { has_pack_sizes(result, @conversions, @promises) }
  claim if succeeds { has_purchases(result, @conversions, @purchases) }

  // It refuses only an amount that's past the limit.
  claim if fails { has_too_much(self, kind) }

  var tally = Tally { kind, unit_size: @conversions.size(:weight), shares: @shares(kind) }
  for promise in @promises {
    left = promise.left
    if @conversions.line_kind(left.kind) != kind { continue }
    rounding = left.rounding.grains(@conversions.size(left.kind))
    exact = @conversions.convert(left.kind, left.amount).add(rounding)
    tally.promises.push(ExactPart {
      id: promise.id,
      relative_id: promise.relative_id,
      grains: exact,
      pack: promise.pack().map(pack => pack.grains(@conversions)),
    })
  }

  for purchase in @purchases {
    if purchase.voided_by is not none or @conversions.line_kind(purchase.kind) != kind { continue }
    exact = @conversions.convert(purchase.kind, purchase.amount)
    tally.purchases.push(ExactPart {
      id: purchase.id,
      relative_id: purchase.relative_id,
      grains: exact,
    })
  }

  tally
}

// Returns what's unspent of each purchase on a line, in their order.
pub fn Ingredient.credits(self, kind: Kind) -> List<Credit> {
  claim result.map(each => (each.id, each.relative_id, each.last_promise_id, each.grains.value()))
    == @purchases
      .filter(each => each.voided_by is none and goes_on(@conversions, each.kind, kind))
      .map(
        each => (
          each.id,
          each.relative_id,
          each.last_promise_id,
          each.unspent().exact_grains(conversions.exact_size(@conversions, each.kind)),
        )
      )

  var found = List<Credit>()
  for purchase in @purchases {
    if purchase.voided_by is not none or @conversions.line_kind(purchase.kind) != kind { continue }
    Purchase { id, relative_id, last_promise_id, .. } = purchase
    unit_size = @conversions.size(purchase.kind)
    unspent = purchase.unspent().grains(unit_size)
    found.push(Credit { id, relative_id, last_promise_id, unit_size, grains: unspent })
  }

  found
}

// Returns the line that a measure belongs on, and what it comes to there.
pub fn Ingredient.place(self, measure: Measure) -> (Tally, Grains) {
  claim if succeeds {
    is_tally_of(self, result.0)
      and goes_on(@conversions, measure.kind, result.0.kind)
      and result.1.value()
        == exact_on_line(@conversions, measure.kind, measure.amount, result.0.kind)
  }

  (@tally(@conversions.line_kind(measure.kind)), @conversions.convert(measure.kind, measure.amount))
}

spec fn is_oldest_first(promises: [Promise]) -> Bool {
  every at in 0..promises.size {
    every earlier in 0..at { promises[earlier].id < promises[at].id }
  }
}

// Returns what to store for a promise that has shrunk.
pub fn Ingredient.restate(self, promise_id: Int, take on_line: OnLine) -> Left {
  claim if is_oldest_first(@promises) and goes_on(@conversions, on_line.kind, on_line.kind) {
    every promise in @promises {
      promise.id != promise_id
        or restates(@conversions, result, promise.at_most(old on_line), promise.asked())
    }
  }

  promise = @promises[@promises.partition_point(each => each.id < promise_id)]
  @conversions.restate(promise.at_most(on_line), promise.asked())
}

pub fn Ingredient.tallies(self) -> List<Tally> {
  claim if succeeds {
    every tally in result { is_tally_of(self, tally) }
  }

  claim if fails {
    any kind in Kind.all { has_too_much(self, kind) }
  }

  // Nothing is listed twice.
  claim if succeeds {
    every kind: Kind { result.count(tally => tally.kind == kind) <= 1 }
  }

  // No line is left out that has something needed, bought or promised.
  claim if succeeds {
    every use in @uses {
      use.status is not :live or any tally in result { goes_on(@conversions, use.kind, tally.kind) }
    }
  }

  claim if succeeds {
    every purchase in @purchases {
      purchase.voided_by is not none
        or any tally in result { goes_on(@conversions, purchase.kind, tally.kind) }
    }
  }

  claim if succeeds {
    every kind: Kind {
      @promises.sum(each => exact_left(@conversions, each.left, kind)) == 0
        or any tally in result { tally.kind == kind }
    }
  }

  Kind.all.map(kind => @tally(kind)).filter(tally => not tally.is_empty())
}

pub fn Ingredient.lines(self) -> List<Line> { @tallies().map(tally => tally.line()) }
