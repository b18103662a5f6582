// The menu. Any relative may plan a batch, and the host changes those that are planned.
import error
import json { Json }
import sql { Row }
import server/db { Tx }
import server/http { Created }
import server/row
import server/verbs { Verbs }
import ./access { Bearer, Host, NewEntry, Relative }
import ./amounts { Stated }
import ./loading
import ./matching
import ./names { Name }
import ./quotas { Quota }
import ./recipes { Entry, Recipe, RecipeTamales, Status, Tamales }
import ./repair { Repaired }
import ./units { Unit }

pub fn add_routes(edit router: http.Router<Bearer>) {
  router.change("POST /gatherings/:gathering/batches", plan)
  router.query("GET /gatherings/:gathering/batches", list)
  router.change("POST /gatherings/:gathering/batches/:id/cancel", cancel)
  router.change("POST /gatherings/:gathering/batches/:id/resize", resize)
  router.change("POST /gatherings/:gathering/batches/:id/combine", combine)
}

type NewRecipe = List<Stated> where 1 <= it.size <= 50
data NewBatch is Json { household: Name, filling: Name, tamales: Tamales, recipe: NewRecipe }
data Planned is Json { id: Int }

fn plan(me: Relative, edit tx: Tx, new: NewBatch) -> Created<Planned> {
  Quota.batches.check_room(row.required(tx.one<Int>("select count(*) from {access.batches(me)}")))

  ids = matching.find_or_add_all(edit tx, me, new.recipe.map(stated => stated.ingredient[..]))
  recipe = List.filled_by(ids.size, at => {
    Stated { quantity, unit, .. } = new.recipe[at]
    Entry { ingredient_id: ids[at], kind: unit.kind, thousandths: unit.thousandths(quantity) }
  })

  batch_id = access.add_batch(me, edit tx, new.household, new.filling, new.tamales, recipe)

  // A new batch trims nothing, but a conversion can make one of its amounts too large for the list.
  _ = repair.run(edit tx, me)
  Created(Planned { id: batch_id })
}

data Batch is Row {
  id: Int,
  household: Text,
  filling: Text,
  status: Status,
  tamales: Tamales,
  recipe_tamales: RecipeTamales,
  is_recipe_scaled: Bool,
}

data EntryView is Json { ingredient: Text, amount: Int, unit: Unit }

data BatchView is Json {
  id: Int,
  household: Text,
  filling: Text,
  status: Status,
  tamales: Int,
  recipe: List<EntryView> = [],
}

data Menu is Json { batches: List<BatchView> }

// Each recipe is shown at its batch's present size.
fn list(me: Relative, edit tx: Tx) -> Menu {
  batches = tx.all<Batch>("select * from {access.batches(me)} order by id")
  var views = Map.of(batches, batch => {
    Batch { id, household, filling, status, tamales, .. } = batch
    (id, BatchView { id, household, filling, status, tamales })
  })

  known = loading.names(edit tx, me)
  for use in loading.all_uses(edit tx, me) {
    edit view = views.get(use.batch_id) else panic("an entry has a batch")
    measure = use.measure()
    view.recipe.push(EntryView {
      ingredient: known[use.ingredient_id].name,
      amount: measure.amount,
      unit: measure.kind.base_unit,
    })
  }

  Menu { batches: views.values() }
}

// Fails unless the batch can still be changed.
fn find_live(edit tx: Tx, me: Relative, id: Int) -> Batch {
  batch = error.found(tx.find<Batch>(access.batches(me), id))
  if batch.status is not :live {
    fail error.conflict("That batch has been canceled or combined.", code: "not_live")
  }

  batch
}

fn cancel(host: Host, edit tx: Tx, id: Int) -> Repaired {
  me = host.relative
  batch = find_live(edit tx, me, id)
  tx.save(access.batches_for_host(host), batch, Batch { ..copy batch, status: :canceled })
  repair.run(edit tx, me)
}

data NewSize is Json { tamales: Tamales }

fn resize(host: Host, edit tx: Tx, id: Int, new: NewSize) -> Repaired {
  me = host.relative
  batch = find_live(edit tx, me, id)
  tx.save(access.batches_for_host(host), batch, Batch { ..copy batch, tamales: new.tamales })
  repair.run(edit tx, me)
}

// Its entries go by their ingredients' main names, so that synonyms are added together.
fn load_recipe(edit tx: Tx, me: Relative, batch: Batch) -> Recipe {
  known = loading.names(edit tx, me)
  saved = tx.all<Entry>("""
    select ingredient_id, kind, thousandths from {access.recipe_entries(me)}
    where batch_id = {batch.id} order by id
    """)
  entries = saved.map(entry => Entry { ..entry, ingredient_id: known[entry.ingredient_id].main_id })
  Batch { tamales, recipe_tamales, is_recipe_scaled, .. } = batch
  Recipe { tamales, recipe_tamales, is_recipe_scaled, entries }
}

// The combined batch makes as many as both did, unless `tamales` says otherwise.
data Combining is Json { batch_id: Int, filling: Name? = none, tamales: Tamales? = none }

// The batch in the path takes in the one in the body.
fn combine(host: Host, edit tx: Tx, id: Int, wanted: Combining) -> Repaired {
  me = host.relative
  if wanted.batch_id == id {
    fail error.bad_request("A batch can't be combined with itself.")
  }

  (kept, other) = (find_live(edit tx, me, id), find_live(edit tx, me, wanted.batch_id))
  both =
    recipes.combine(load_recipe(edit tx, me, kept), load_recipe(edit tx, me, other), wanted.tamales)

  (batches, entries) = (access.batches_for_host(host), access.recipe_entries_for_host(host))
  tx.execute("delete from {entries} where batch_id in ({kept.id}, {other.id})")
  _ = tx.insert_all(entries, both.entries.map(entry => NewEntry { batch_id: id, entry }))

  tx.must_change("""
    update {batches}
    set recipe_tamales = {both.recipe_tamales}, tamales = {both.tamales},
      is_recipe_scaled = {both.is_recipe_scaled}, filling = coalesce({wanted.filling}, filling)
    where id = {id}
    """)
  tx.save(batches, other, Batch { ..copy other, status: :combined })
  repair.run(edit tx, me)
}
