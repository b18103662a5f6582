// All that's known about one ingredient, and the lines that follow from it. No need is ever stored,
// so none can be stale.
import ./lines { Line, Share }
import ./recipes { Use }
import ./units { Kind }

pub data Ingredient { id: Int, name: Text, uses: List<Use> = [] }

spec fn exact_share(use: Use, kind: Kind) -> Int {
  if use.status is :live and use.kind == kind { recipes.exact_amount(use, use.tamales) } else { 0 }
}

pub fn Ingredient.line(self, kind: Kind) -> Line {
  claim if succeeds {
    result.kind == kind
      and result.shares.sum(share => share.amount) == @uses.sum(use => exact_share(use, kind))
  }

  var shares = List<Share>()
  for use in @uses {
    if use.status is :live and use.kind == kind {
      shares.push(Share { batch_id: use.batch_id, amount: use.measure().amount })
    }
  }

  Line { kind, shares }
}

pub fn Ingredient.lines(self) -> List<Line> {
  Kind.all.map(kind => @line(kind)).filter(line => not line.is_empty())
}
