// All that's known about one ingredient, and the lines that follow from it. No need is ever stored,
// so none can be stale.
import sql { Row }
import ./conversions { Conversions, exact_on_line }
import ./lines { Line, Part, Share }
import ./recipes { Use }
import ./units { Amount, Kind, Measure }

// `kind` and `amount` are what's still to be bought, which may be less than was asked for.
pub data Promise is Row {
  id: Int,
  relative_id: Int,
  ingredient_id: Int,
  asked_kind: Kind,
  asked_amount: Amount,
  kind: Kind,
  amount: Amount,
  is_trimmed: Bool,
}

pub data Purchase is Row {
  id: Int,
  relative_id: Int,
  ingredient_id: Int,
  kind: Kind,
  amount: Amount,
}

// Its promises are in the order of their ids.
pub data Ingredient {
  id: Int,
  name: Text,
  synonyms: List<Text> = [],
  conversions: Conversions = Conversions {},
  uses: List<Use> = [],
  promises: List<Promise> = [],
  purchases: List<Purchase> = [],
}

spec fn exact_share(known: Conversions, use: Use, kind: Kind) -> Int {
  if use.status is not :live { return 0 }
  exact_on_line(known, use.kind, recipes.exact_amount(use, use.tamales), kind)
}

pub fn Ingredient.line(self, kind: Kind) -> Line {
  claim if succeeds { result.kind == kind }
  claim if succeeds {
    result.shares.sum(share => share.amount)
      == @uses.sum(use => exact_share(@conversions, use, kind))
  }

  // Every promise and purchase is counted, whatever has become of the batches.
  claim if succeeds {
    result.promises.sum(part => part.amount)
      == @promises.sum(each => exact_on_line(@conversions, each.kind, each.amount, kind))
  }

  claim if succeeds {
    result.purchases.sum(part => part.amount)
      == @purchases.sum(each => exact_on_line(@conversions, each.kind, each.amount, kind))
  }

  var line = Line { kind }
  for use in @uses {
    if use.status is not :live or @conversions.line_kind(use.kind) != kind { continue }
    amount = @conversions.convert(use.kind, use.measure().amount)
    line.shares.push(Share { batch_id: use.batch_id, amount })
  }

  for promise in @promises {
    if @conversions.line_kind(promise.kind) != kind { continue }
    amount = @conversions.convert(promise.kind, promise.amount)
    line.promises.push(Part { id: promise.id, relative_id: promise.relative_id, amount })
  }

  for purchase in @purchases {
    if @conversions.line_kind(purchase.kind) != kind { continue }
    amount = @conversions.convert(purchase.kind, purchase.amount)
    line.purchases.push(Part { id: purchase.id, relative_id: purchase.relative_id, amount })
  }

  line
}

// Returns the line that a measure belongs on, and what it comes to there.
pub fn Ingredient.place(self, measure: Measure) -> (Line, Amount) {
  (@line(@conversions.line_kind(measure.kind)), @conversions.convert(measure.kind, measure.amount))
}

// Returns what to store for a promise whose part of a line has changed.
pub fn Ingredient.restate(self, line_kind: Kind, part: Part) -> Measure {
  at = @promises.partition_point(promise => promise.id < part.id)
  @conversions.restate(Measure { kind: line_kind, amount: part.amount }, @promises[at].asked_kind)
}

pub fn Ingredient.lines(self) -> List<Line> {
  Kind.all.map(kind => @line(kind)).filter(line => not line.is_empty())
}
