// Relatives claim amounts to buy, and can give them up.
import error
import json { Json }
import server/db { Tx }
import server/http { Created }
import server/row
import server/row_ids
import server/verbs { Verbs }
import ./access { Bearer, Relative }
import ./amounts { Shopped }
import ./conversions { OnLine }
import ./grains
import ./matching
import ./quotas { Quota }
import ./units { Unit }
import ./wording { Sized }

pub fn add_routes(edit router: http.Router<Bearer>) {
  router.change("POST /gatherings/:gathering/claims", promise)
  router.change("DELETE /gatherings/:gathering/claims/:id", release)
}

// `amount` is less than `asked` if that's all that was unclaimed, or fewer packs cover it.
data Promised is Json { id: Int, asked: Int, amount: Int, unit: Unit, packs: Int?, pack: Sized? }

// A pack's text only words its amount, so a repeat of this reply shows no row's.
Promised is row_ids.Searchable { skip pack }

fn promise(me: Relative, edit tx: Tx, stated: Shopped) -> Created<Promised> {
  promises = access.promises(me)
  Quota.promises.check_room(row.required(tx.one<Int>("select count(*) from {promises}")))

  ingredient = matching.load(edit tx, me, stated.ingredient)
  (asked, pack) = stated.as_claimed(ingredient)
  (tally, wanted) = ingredient.place(asked)
  granted = tally.grant(wanted, pack.map(each => each.grains(ingredient.conversions)))
  covered = tally.covered()
  shown = grains.added_to(covered, granted, tally.unit_size)
  left = ingredient.conversions.restate(OnLine { kind: tally.kind, exact: granted, shown }, asked)
  if left.amount == 0 {
    fail error.conflict(
      "None of that is unclaimed in this kind of unit.",
      code: "nothing_unclaimed",
    )
  }

  promise_id = row.required(tx.execute_one<Int>("""
    insert into {promises} (relative_id, ingredient_id, asked_kind, asked_amount, pack_amount,
      kind, amount, numerator, denominator, is_trimmed)
    values ({me.id}, {ingredient.id}, {asked.kind}, {asked.amount}, {pack?.amount},
      {left.kind}, {left.amount}, {left.rounding.numerator}, {left.rounding.denominator},
      {granted != wanted})
    returning id
    """))

  Created(Promised {
    id: promise_id,
    asked: grains.added_to(covered, wanted, tally.unit_size),
    amount: shown,
    unit: tally.kind.base_unit,
    packs: pack?.count_in(left),
    pack: pack?.sized(),
  })
}

fn release(me: Relative, edit tx: Tx, id: Int) {
  promises = access.promises(me)
  maker_id = error.found(tx.one<Int>("select relative_id from {promises} where id = {id}"))
  if not me.may_act_for(maker_id) { fail error.forbidden("That's someone else's claim.") }
  tx.must_change("delete from {promises} where id = {id}")
}
