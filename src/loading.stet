// Reads a gathering's rows into the plain values that the rules work on.
import sql { Row }
import server/db { Tx }
import ./access { Relative }
import ./conversions { Ratio }
import ./recipes { Use }
import ./shopping { Ingredient, Promise, Purchase }
import ./units { Kind }

// Returns every ingredient by its id, in order of name.
pub fn ingredients(edit tx: Tx, me: Relative) -> Map<Int, Ingredient> { load(edit tx, me, none) }

pub fn ingredient(edit tx: Tx, me: Relative, id: Int) -> Ingredient {
  load(edit tx, me, id).get(id) else panic("the caller has found this ingredient")
}

data NameRow is Row { id: Int, name: Text, main_id: Int }
data ConversionRow is Row { ingredient_id: Int, kind: Kind, ratio: Ratio }

fn load(edit tx: Tx, me: Relative, only: Int?) -> Map<Int, Ingredient> {
  names = tx.all<NameRow>("""
    select id, name, coalesce(same_as, id) as main_id from {access.ingredients(me)}
    where {only}::bigint is null or coalesce(same_as, id) = {only}
    order by same_as is not null, key
    """)

  var found = Map<Int, Ingredient>()
  for row in names {
    if row.id == row.main_id {
      found[row.id] = Ingredient { id: row.id, name: row.name }
    } else {
      found[row.main_id].synonyms.push(row.name)
    }
  }

  // A recipe, a promise or a purchase may refer to any of an ingredient's names.
  main_ids = Map.of(names, row => (row.id, row.main_id))
  ids = main_ids.keys()

  for row in tx.all<ConversionRow>("""
    select * from {access.conversions(me)} where ingredient_id = any({ids})
    """) {
    found[row.ingredient_id].conversions.set(row.kind, row.ratio)
  }

  for use in tx.all<Use>("""
    select batch_id, status, tamales, recipe_tamales, ingredient_id, kind, thousandths
    from {access.recipe_entries(me)} join {access.batches(me)} on batch.id = batch_id
    where ingredient_id = any({ids}) order by batch_id, recipe_entry.id
    """) {
    found[main_ids[use.ingredient_id]].uses.push(use)
  }

  for promise in tx.all<Promise>("""
    select * from {access.promises(me)} where ingredient_id = any({ids}) order by id
    """) {
    found[main_ids[promise.ingredient_id]].promises.push(promise)
  }

  for purchase in tx.all<Purchase>("""
    select * from {access.purchases(me)} where ingredient_id = any({ids}) order by id
    """) {
    found[main_ids[purchase.ingredient_id]].purchases.push(purchase)
  }

  found
}
