// What everyone in a gathering can see of its shopping list.
import format { Flat }
import json { Json }
import sql { Row }
import server/db { Tx }
import server/http
import server/verbs { Verbs }
import ./access { Bearer, Relative }
import ./lines { Part, Share }
import ./loading
import ./surplus
import ./units { Unit }
import ./wording { Sized, sized }

pub fn add_routes(edit router: http.Router<Bearer>) {
  router.query("GET /gatherings/:gathering/list", whole_list)
  router.query("GET /gatherings/:gathering/bring", what_to_bring)
  router.query("GET /gatherings/:gathering/unclaimed", unclaimed)
  router.query("GET /gatherings/:gathering/surplus", surpluses)
}

// Each amount is a whole number of `unit`.
data LineView is Json {
  ingredient: Text,
  unit: Unit,
  need: Int,
  bought: Int,
  claimed: Int,
  unclaimed: Int,
  surplus: Int,
  shares: List<Share>,
  claims: List<Part>,
  purchases: List<Part>,
}

data WholeList is Json { lines: List<LineView> }

fn whole_list(me: Relative, edit tx: Tx) -> WholeList {
  var views = List<LineView>()
  for _, ingredient in loading.ingredients(edit tx, me) {
    for line in ingredient.lines() {
      views.push(LineView {
        ingredient: ingredient.name,
        unit: line.kind.base_unit,
        need: line.need(),
        bought: line.bought(),
        claimed: line.claimed(),
        unclaimed: line.unclaimed(),
        surplus: line.surplus(),
        shares: line.shares,
        claims: line.promises.filter(part => part.amount > 0),
        purchases: line.purchases,
      })
    }
  }

  WholeList { lines: views }
}

data ToBuy is Json {
  claim_id: Int,
  ingredient: Text,
  left: Sized,
  asked: Sized,
  is_trimmed: Bool,
  packs: Int?,
  pack: Sized?,
}

data Bought is Json { purchase_id: Int, ingredient: Text, bought: Sized, voided_by: Int? }
data Bringer is Json { id: Int, name: Text, to_buy: List<ToBuy> = [], bought: List<Bought> = [] }

// A purchase whose buyer has been removed.
data LeftBehind is Json { relative_id: Int, purchase: Flat<Bought> }

data Bringers is Json { relatives: List<Bringer>, left_behind: List<LeftBehind>? }
data RelativeRow is Row { id: Int, name: Text }

// A claim that was trimmed to nothing is still shown, so that its maker finds out.
fn what_to_bring(me: Relative, edit tx: Tx) -> Bringers {
  relatives = tx.all<RelativeRow>("select id, name from {access.relatives(me)} order by id")
  var bringers = Map.of(relatives, row => (row.id, Bringer { id: row.id, name: row.name }))
  var left_behind = List<LeftBehind>()

  for _, ingredient in loading.ingredients(edit tx, me) {
    for promise in ingredient.promises {
      pack = promise.pack()
      bringers[promise.relative_id].to_buy.push(ToBuy {
        claim_id: promise.id,
        ingredient: ingredient.name,
        left: sized(promise.left.kind, promise.left.amount),
        asked: sized(promise.asked_kind, promise.asked_amount),
        is_trimmed: promise.is_trimmed,
        packs: pack?.count_in(promise.left),
        pack: pack?.sized(),
      })
    }

    for purchase in ingredient.purchases {
      bought = Bought {
        purchase_id: purchase.id,
        ingredient: ingredient.name,
        bought: sized(purchase.kind, purchase.amount),
        voided_by: purchase.voided_by,
      }

      if edit bringers.get(purchase.relative_id) is some(buyer) {
        buyer.bought.push(bought)
      } else {
        left_behind.push(LeftBehind { relative_id: purchase.relative_id, purchase: Flat(bought) })
      }
    }
  }

  Bringers {
    relatives: bringers.values(),
    left_behind: if left_behind.is_empty() { none } else { left_behind },
  }
}

// `packs` is a whole number, which may be too large for an Int.
data UnclaimedLine is Json {
  ingredient: Text,
  unclaimed: Sized,
  pack: Sized? = none,
  packs: json.RawJson? = none,
}

data Unclaimed is Json { lines: List<UnclaimedLine> }

fn unclaimed(me: Relative, edit tx: Tx) -> Unclaimed {
  var views = List<UnclaimedLine>()
  for _, ingredient in loading.ingredients(edit tx, me) {
    known = ingredient.conversions
    for tally in ingredient.tallies() {
      amount = tally.line().unclaimed()
      if amount == 0 { continue }

      var view = UnclaimedLine { ingredient: ingredient.name, unclaimed: sized(tally.kind, amount) }
      if ingredient.pack is some(pack) and known.line_kind(pack.kind) == tally.kind {
        count = tally.unclaimed_packs(pack.grains(known))
        view.pack = pack.sized()
        view.packs = json.RawJson.read_json(count.decimal()) else panic("a number is JSON")
      }

      views.push(view)
    }
  }

  Unclaimed { lines: views }
}

data TakerView is Json {
  batch_id: Int,
  household: Text,
  filling: Text,
  extra_tamales: Int?,
  needs_conversion: Bool,
}

data SurplusLine is Json { ingredient: Text, surplus: Sized, could_use: List<TakerView> }
data Surpluses is Json { lines: List<SurplusLine> }
data BatchRow is Row { id: Int, household: Text, filling: Text }

fn surpluses(me: Relative, edit tx: Tx) -> Surpluses {
  rows = tx.all<BatchRow>("select id, household, filling from {access.batches(me)}")
  batches = Map.of(rows, row => (row.id, row))

  var views = List<SurplusLine>()
  for _, ingredient in loading.ingredients(edit tx, me) {
    for tally in ingredient.tallies() {
      line = tally.line()
      if line.surplus() == 0 { continue }

      could_use = surplus.takers(ingredient, tally).map(taker => TakerView {
        batch_id: taker.batch_id,
        household: batches[taker.batch_id].household,
        filling: batches[taker.batch_id].filling,
        extra_tamales: taker.extra_tamales,
        needs_conversion: taker.extra_tamales is none,
      })

      views.push(SurplusLine {
        ingredient: ingredient.name,
        surplus: sized(line.kind, line.surplus()),
        could_use,
      })
    }
  }

  Surpluses { lines: views }
}
