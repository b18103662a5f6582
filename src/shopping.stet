// All that's known about one ingredient, and the lines that follow from it. No need is ever stored,
// so none can be stale.
import sql { Row }
import ./lines { Line, Part, Share }
import ./recipes { Use }
import ./units { Amount, Kind }

// `kind` and `amount` are what's still to be bought, which may be less than was asked for.
pub data Promise is Row {
  id: Int,
  relative_id: Int,
  ingredient_id: Int,
  asked_kind: Kind,
  asked_amount: Amount,
  kind: Kind,
  amount: Amount,
  is_trimmed: Bool,
}

pub data Purchase is Row {
  id: Int,
  relative_id: Int,
  ingredient_id: Int,
  kind: Kind,
  amount: Amount,
}

pub data Ingredient {
  id: Int,
  name: Text,
  uses: List<Use> = [],
  promises: List<Promise> = [],
  purchases: List<Purchase> = [],
}

spec fn exact_share(use: Use, kind: Kind) -> Int {
  if use.status is :live and use.kind == kind { recipes.exact_amount(use, use.tamales) } else { 0 }
}

pub fn Ingredient.line(self, kind: Kind) -> Line {
  claim if succeeds {
    result.kind == kind
      and result.shares.sum(share => share.amount) == @uses.sum(use => exact_share(use, kind))
  }

  var shares = List<Share>()
  for use in @uses {
    if use.status is :live and use.kind == kind {
      shares.push(Share { batch_id: use.batch_id, amount: use.measure().amount })
    }
  }

  promises = @promises.filter(promise => promise.kind == kind).map(promise => {
    Part { id: promise.id, relative_id: promise.relative_id, amount: promise.amount }
  })

  purchases = @purchases.filter(purchase => purchase.kind == kind).map(purchase => {
    Part { id: purchase.id, relative_id: purchase.relative_id, amount: purchase.amount }
  })

  Line { kind, shares, promises, purchases }
}

pub fn Ingredient.lines(self) -> List<Line> {
  Kind.all.map(kind => @line(kind)).filter(line => not line.is_empty())
}
