// All that's known about one ingredient, and the lines that follow from it. No need is ever stored,
// so none can be stale.
import sql { Row }
import ./conversions { Conversions, exact_on_line, goes_on, restates }
import ./lines { Line, Part, Share }
import ./recipes { Use }
import ./units { Amount, Kind, Measure }

// `kind` and `amount` are what's still to be bought, which may be less than was asked for.
pub data Promise is Row {
  id: Int,
  relative_id: Int,
  ingredient_id: Int,
  asked_kind: Kind,
  asked_amount: Amount,
  kind: Kind,
  amount: Amount,
  is_trimmed: Bool,
}

fn Promise.asked(self) -> Measure { Measure { kind: @asked_kind, amount: @asked_amount } }

// One that's voided is kept, but is on no line.
pub data Purchase is Row {
  id: Int,
  relative_id: Int,
  ingredient_id: Int,
  kind: Kind,
  amount: Amount,
  voided_by: Int? = none,
}

// Its promises are in the order of their ids.
pub data Ingredient {
  id: Int,
  name: Text,
  synonyms: List<Text> = [],
  conversions: Conversions = Conversions {},
  uses: List<Use> = [],
  promises: List<Promise> = [],
  purchases: List<Purchase> = [],
}

spec fn exact_share(known: Conversions, use: Use, kind: Kind) -> Int {
  if use.status is not :live { return 0 }
  exact_on_line(known, use.kind, recipes.exact_amount(use, use.tamales), kind)
}

// The line has a share for each entry of a live batch that belongs on it, and they add up to the
// need.
spec fn has_shares(line: Line, known: Conversions, uses: [Use]) -> Bool {
  line.shares.sum(share => share.amount) == uses.sum(use => exact_share(known, use, line.kind))
    and line.shares.map(share => (share.batch_id, Int(share.amount)))
      == uses
        .filter(use => use.status is :live and goes_on(known, use.kind, line.kind))
        .map(use => (use.batch_id, exact_share(known, use, line.kind)))
}

spec fn listed(parts: [Part]) -> [(Int, Int, Int)] {
  parts.map(part => (part.id, part.relative_id, Int(part.amount)))
}

// The line has just the promises that belong on it, in their order, each with its id and its maker.
spec fn has_promises(line: Line, known: Conversions, promises: [Promise]) -> Bool {
  line.promises.sum(part => part.amount)
      == promises.sum(each => exact_on_line(known, each.kind, each.amount, line.kind))
    and listed(line.promises) == promises
      .filter(each => goes_on(known, each.kind, line.kind))
      .map(
        each => (each.id, each.relative_id, exact_on_line(known, each.kind, each.amount, line.kind))
      )
}

spec fn exact_bought(known: Conversions, purchase: Purchase, kind: Kind) -> Int {
  if purchase.voided_by is not none { return 0 }
  exact_on_line(known, purchase.kind, purchase.amount, kind)
}

// The same goes for the purchases that aren't void, whatever has become of the batches.
spec fn has_purchases(line: Line, known: Conversions, purchases: [Purchase]) -> Bool {
  line.purchases.sum(part => part.amount)
      == purchases.sum(each => exact_bought(known, each, line.kind))
    and listed(line.purchases)
      == purchases
        .filter(each => each.voided_by is none and goes_on(known, each.kind, line.kind))
        .map(each => (each.id, each.relative_id, exact_bought(known, each, line.kind)))
}

spec fn is_line_of(ingredient: Ingredient, line: Line) -> Bool {
  has_shares(line, ingredient.conversions, ingredient.uses)
    and has_promises(line, ingredient.conversions, ingredient.promises)
    and has_purchases(line, ingredient.conversions, ingredient.purchases)
}

spec fn has_too_much(ingredient: Ingredient, kind: Kind) -> Bool {
  known = ingredient.conversions
  ingredient.uses.any(
    use => use.status is :live and recipes.exact_amount(use, use.tamales) > units.max_amount
  )
    or ingredient.uses.any(use => exact_share(known, use, kind) > units.max_amount)
    or ingredient.promises.any(
      each => exact_on_line(known, each.kind, each.amount, kind) > units.max_amount
    )
    or ingredient.purchases.any(each => exact_bought(known, each, kind) > units.max_amount)
}

pub fn Ingredient.line(self, kind: Kind) -> Line {
  claim if succeeds { result.kind == kind }
  claim if succeeds { has_shares(result, @conversions, @uses) }
  claim if succeeds { has_promises(result, @conversions, @promises) }
  claim if succeeds { has_purchases(result, @conversions, @purchases) }

  // It refuses only an amount that's past the limit.
  claim if fails { has_too_much(self, kind) }

  var line = Line { kind }
  for use in @uses {
    if use.status is not :live or @conversions.line_kind(use.kind) != kind { continue }
    amount = @conversions.convert(use.kind, use.measure().amount)
    line.shares.push(Share { batch_id: use.batch_id, amount })
  }

  for promise in @promises {
    if @conversions.line_kind(promise.kind) != kind { continue }
    amount = @conversions.convert(promise.kind, promise.amount)
    line.promises.push(Part { id: promise.id, relative_id: promise.relative_id, amount })
  }

  for purchase in @purchases {
    if purchase.voided_by is not none or @conversions.line_kind(purchase.kind) != kind { continue }
    amount = @conversions.convert(purchase.kind, purchase.amount)
    line.purchases.push(Part { id: purchase.id, relative_id: purchase.relative_id, amount })
  }

  line
}

// Returns the line that a measure belongs on, and what it comes to there.
pub fn Ingredient.place(self, measure: Measure) -> (Line, Amount) {
  claim if succeeds {
    is_line_of(self, result.0)
      and goes_on(@conversions, measure.kind, result.0.kind)
      and result.1 == exact_on_line(@conversions, measure.kind, measure.amount, result.0.kind)
  }

  (@line(@conversions.line_kind(measure.kind)), @conversions.convert(measure.kind, measure.amount))
}

spec fn is_oldest_first(promises: [Promise]) -> Bool {
  every at in 0..promises.size {
    every earlier in 0..at { promises[earlier].id < promises[at].id }
  }
}

// Returns what to store for a promise whose part of a line has changed.
pub fn Ingredient.restate(self, line_kind: Kind, part: Part) -> Measure {
  claim if is_oldest_first(@promises) and goes_on(@conversions, line_kind, line_kind) {
    every promise in @promises {
      promise.id != part.id
        or restates(
          @conversions,
          result,
          Measure { kind: line_kind, amount: part.amount },
          Measure { kind: promise.asked_kind, amount: promise.asked_amount },
        )
    }
  }

  at = @promises.partition_point(promise => promise.id < part.id)
  @conversions.restate(Measure { kind: line_kind, amount: part.amount }, @promises[at].asked())
}

pub fn Ingredient.lines(self) -> List<Line> {
  claim if succeeds {
    every line in result { is_line_of(self, line) }
  }

  claim if fails {
    any kind in Kind.all { has_too_much(self, kind) }
  }

  // Nothing is listed twice.
  claim if succeeds {
    every kind: Kind { result.count(line => line.kind == kind) <= 1 }
  }

  // No line is left out that has something needed, bought or promised.
  claim if succeeds {
    every use in @uses {
      use.status is not :live or any line in result { goes_on(@conversions, use.kind, line.kind) }
    }
  }

  claim if succeeds {
    every purchase in @purchases {
      purchase.voided_by is not none
        or any line in result { goes_on(@conversions, purchase.kind, line.kind) }
    }
  }

  claim if succeeds {
    every promise in @promises {
      promise.amount == 0 or any line in result { goes_on(@conversions, promise.kind, line.kind) }
    }
  }

  prove every promise in @promises {
    promise.amount == 0 or promised(self, @conversions.line_kind(promise.kind)) > 0
  } by {
    promise_adds_to_line(self, promise, @conversions.line_kind(promise.kind))
  }

  Kind.all.map(kind => @line(kind)).filter(line => not line.is_empty())
}

spec fn promised(ingredient: Ingredient, kind: Kind) -> Int {
  ingredient.promises.sum(
    each => exact_on_line(ingredient.conversions, each.kind, each.amount, kind)
  )
}

proof fn promise_adds_to_line(ingredient: Ingredient, promise: Promise, kind: Kind) {
  require ingredient.promises.has(promise), goes_on(ingredient.conversions, promise.kind, kind)
  claim promise.amount == 0 or promised(ingredient, kind) > 0
}
