// Relatives record what they've bought. A mistaken purchase can be voided, but the database refuses
// to rewrite or delete one.
import error
import format { Flat }
import json { Json }
import server/db { Tx }
import server/http { Created }
import server/row
import server/verbs { Verbs }
import ./access { Bearer, Relative }
import ./amounts { Shopped }
import ./grains
import ./matching
import ./quotas { Quota }
import ./repair { Repaired, Trim }
import ./shopping { Ingredient, Purchase }
import ./units { Measure, Unit }

// Voiding a purchase that was recorded twice wouldn't restore the claims that it had trimmed, so
// each needs an idempotency key.
pub fn add_routes(edit router: http.Router<Bearer>) {
  router.change("POST /gatherings/:gathering/purchases", record, key: :required)
  router.change("POST /gatherings/:gathering/purchases/:id/void", void)
}

// The buyer is the caller, unless `relative_id` says otherwise.
data NewPurchase is Json { stated: Flat<Shopped>, relative_id: Int? = none }

data Recorded is Json { id: Int, amount: Int, unit: Unit, trimmed: List<Trim> }

// Returns the id of the relative whose purchase it is.
fn find_buyer(edit tx: Tx, me: Relative, named: Int?) -> Int {
  claim if succeeds { result == (named else me.id) and me.may_act_for(result) }

  id = named else return me.id
  if not me.may_act_for(id) {
    fail error.forbidden("Only the host can record a purchase for someone else.")
  }

  _ = error.found(tx.one<Int>("select id from {access.relatives(me)} where id = {id}"))
  id
}

fn check_room(edit tx: Tx, me: Relative) {
  count = row.required(tx.one<Int>("select count(*) from {access.purchases(me)}"))
  Quota.purchases.check_room(count)
}

// Returns what was bought, unless it can't be recorded. A bad amount is refused before a full quota
// is. One in a unit can be judged without its ingredient, so it's also refused before a bad name.
fn accept(edit tx: Tx, me: Relative, buyer_id: Int, stated: Shopped) -> (Ingredient, Measure) {
  if stated.unit is :unit(unit) {
    bought = unit.measure_bought(stated.quantity)
    check_room(edit tx, me)
    return (matching.load(edit tx, me, stated.ingredient), bought)
  }

  ingredient = matching.load(edit tx, me, stated.ingredient)
  (bought, pack) = stated.in_packs(ingredient)
  check_room(edit tx, me)
  if ingredient.has_other_packs(buyer_id, pack) {
    fail error.conflict(
      "The pack has changed since it was claimed. Give the amount itself instead.",
      code: "pack_changed",
    )
  }

  (ingredient, bought)
}

// It needs no claim and no need, since the menu may have changed while the buyer was in the store.
fn record(me: Relative, edit tx: Tx, new: NewPurchase) -> Created<Recorded> {
  buyer_id = find_buyer(edit tx, me, new.relative_id)
  var (ingredient, bought) = accept(edit tx, me, buyer_id, new.stated.value)
  (purchases, promises) = (access.purchases(me), access.promises(me))

  // Ids only rise, so any promise that's made after this will have a higher one.
  last_promise_id = row.required(tx.one<Int>("select coalesce(max(id), 0) from {promises}"))
  purchase = row.required(tx.execute_one<Purchase>("""
    insert into {purchases}
      (relative_id, ingredient_id, kind, amount, last_promise_id, unspent_numerator)
    values ({buyer_id}, {ingredient.id}, {bought.kind}, {bought.amount},
      {last_promise_id}, {bought.amount})
    returning *
    """))

  ingredient.purchases.push(purchase)
  (tally, exact) = ingredient.place(bought)
  repair.credit(edit tx, me, ingredient)

  Created(Recorded {
    id: purchase.id,
    amount: grains.part_of(tally.bought(), exact, tally.unit_size),
    unit: tally.kind.base_unit,
    trimmed: repair.run(edit tx, me).trimmed,
  })
}

fn void(me: Relative, edit tx: Tx, id: Int) -> Repaired {
  purchases = access.purchases(me)
  purchase = error.found(tx.find<Purchase>(purchases, id))
  if not me.may_act_for(purchase.relative_id) {
    fail error.forbidden("That's someone else's purchase.")
  }

  if purchase.voided_by is not none {
    fail error.conflict("That purchase is already void.", code: "already_void")
  }

  tx.must_change("update {purchases} set voided_by = {me.id} where id = {id}")
  repair.run(edit tx, me)
}
