// What everyone in a gathering can see of its shopping list.
import json { Json }
import server/db { Tx }
import server/http
import server/verbs { Verbs }
import ./access { Relative }
import ./lines { Part, Share }
import ./loading
import ./units { Unit }

pub fn add_routes(edit router: http.Router<Text>) {
  router.query("GET /gatherings/:gathering/list", whole_list)
}

// Each amount is a whole number of `unit`.
data LineView is Json {
  ingredient: Text,
  unit: Unit,
  need: Int,
  bought: Int,
  claimed: Int,
  unclaimed: Int,
  surplus: Int,
  shares: List<Share>,
  claims: List<Part>,
  purchases: List<Part>,
}

data WholeList is Json { lines: List<LineView> }

fn whole_list(me: Relative, edit tx: Tx) -> WholeList {
  var views = List<LineView>()
  for _, ingredient in loading.ingredients(edit tx, me) {
    for line in ingredient.lines() {
      views.push(LineView {
        ingredient: ingredient.name,
        unit: line.kind.base_unit,
        need: line.need(),
        bought: line.bought(),
        claimed: line.claimed(),
        unclaimed: line.unclaimed(),
        surplus: line.surplus(),
        shares: line.shares,
        claims: line.promises.filter(part => part.amount > 0),
        purchases: line.purchases,
      })
    }
  }

  WholeList { lines: views }
}
