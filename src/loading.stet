// Reads a gathering's rows into the plain values that the rules work on.
import sql { Row }
import server/db { Tx }
import ./access { Relative }
import ./recipes { Use }
import ./shopping { Ingredient }

data NameRow is Row { id: Int, name: Text }

// Returns every ingredient by its id, in order of name.
pub fn ingredients(edit tx: Tx, me: Relative) -> Map<Int, Ingredient> {
  names = tx.all<NameRow>("select id, name from {access.ingredients(me)} order by key")
  var found = Map.of(names, row => (row.id, Ingredient { id: row.id, name: row.name }))

  for use in tx.all<Use>("""
    select batch_id, status, tamales, recipe_tamales, ingredient_id, kind, thousandths
    from {access.recipe_entries(me)} join {access.batches(me)} on batch.id = batch_id
    order by batch_id, recipe_entry.id
    """) {
    edit ingredient = found.get(use.ingredient_id) else panic("an entry has an ingredient")
    ingredient.uses.push(use)
  }

  found
}
