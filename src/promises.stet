// Relatives claim amounts to buy, and can give them up.
import error
import json { Json }
import server/db { Tx }
import server/http { Created }
import server/row
import server/verbs { Verbs }
import ./access { Bearer, Relative }
import ./conversions { OnLine }
import ./grains
import ./ingredients { Stated }
import ./loading
import ./quotas { Quota }
import ./units { Unit }

pub fn add_routes(edit router: http.Router<Bearer>) {
  router.change("POST /gatherings/:gathering/claims", promise)
  router.change("DELETE /gatherings/:gathering/claims/:id", release)
}

// `amount` is less than `asked` if that's all that was unclaimed.
data Promised is Json { id: Int, asked: Int, amount: Int, unit: Unit }

fn promise(me: Relative, edit tx: Tx, stated: Stated) -> Created<Promised> {
  promises = access.promises(me)
  Quota.promises.check_room(row.required(tx.one<Int>("select count(*) from {promises}")))

  id = ingredients.find(edit tx, me, stated.ingredient)
  asked = stated.measure()
  ingredient = loading.ingredient(edit tx, me, id)
  (tally, wanted) = ingredient.place(asked)
  (covered, granted) = (tally.covered(), tally.grant(wanted, none))
  shown = grains.added_to(covered, granted, tally.unit_size)
  left = ingredient.conversions.restate(OnLine { kind: tally.kind, exact: granted, shown }, asked)
  if left.amount == 0 {
    fail error.conflict(
      "None of that is unclaimed in this kind of unit.",
      code: "nothing_unclaimed",
    )
  }

  promise_id = row.required(tx.execute_one<Int>("""
    insert into {promises} (relative_id, ingredient_id, asked_kind, asked_amount,
      kind, amount, numerator, denominator, is_trimmed)
    values ({me.id}, {id}, {asked.kind}, {asked.amount}, {left.kind}, {left.amount},
      {left.rounding.numerator}, {left.rounding.denominator}, {granted != wanted})
    returning id
    """))

  Created(Promised {
    id: promise_id,
    asked: grains.added_to(covered, wanted, tally.unit_size),
    amount: shown,
    unit: tally.kind.base_unit,
  })
}

fn release(me: Relative, edit tx: Tx, id: Int) {
  promises = access.promises(me)
  maker_id = error.found(tx.one<Int>("select relative_id from {promises} where id = {id}"))
  if not me.may_act_for(maker_id) { fail error.forbidden("That's someone else's claim.") }
  tx.must_change("delete from {promises} where id = {id}")
}
