// Reads a gathering's rows into the plain values that the rules work on.
import sql
import server/db { Tx }
import ./access { Relative }
import ./recipes { Use }
import ./shopping { Ingredient, Promise, Purchase }
import ./synonyms { ConversionRow, NameRow, Rows }

// Returns every ingredient by its id, in order of name.
pub fn ingredients(edit tx: Tx, me: Relative) -> Map<Int, Ingredient> { load(edit tx, me, none) }

pub fn ingredient(edit tx: Tx, me: Relative, id: Int) -> Ingredient {
  load(edit tx, me, id).get(id) else panic("the caller has found this ingredient")
}

// Returns every name by its id, or just those of one ingredient. Look names up in this, and don't
// join them to entries in SQL, where Postgres may compare every pair (test/full-gathering.py).
pub fn names(edit tx: Tx, me: Relative, only: Int? = none) -> Map<Int, NameRow> {
  rows = tx.all<NameRow>("""
    select id, name, coalesce(same_as, id) as main_id, pack_kind, pack_amount
    from {access.ingredients(me)}
    where {only}::bigint is null or coalesce(same_as, id) = {only}
    order by same_as is not null, key
    """)
  Map.of(rows, row => (row.id, row))
}

// Returns the entries of every batch's recipe, live or not.
pub fn all_uses(edit tx: Tx, me: Relative) -> List<Use> { uses_where(edit tx, me, "true") }

fn uses_where(edit tx: Tx, me: Relative, condition: sql.Fragment<Use>) -> List<Use> {
  tx.all<Use>("""
    select batch_id, status, tamales, recipe_tamales, is_recipe_scaled,
      ingredient_id, kind, thousandths
    from {access.recipe_entries(me)} join {access.batches(me)} on batch.id = batch_id
    where {condition} order by batch_id, recipe_entry.id
    """)
}

fn load(edit tx: Tx, me: Relative, only: Int?) -> Map<Int, Ingredient> {
  found = names(edit tx, me, only)
  ids = found.keys()

  synonyms.join(Rows {
    names: found,
    conversions: tx.all<ConversionRow>("""
      select * from {access.conversions(me)} where ingredient_id = any({ids})
      """),
    uses: uses_where(edit tx, me, "ingredient_id = any({ids})"),
    promises: tx.all<Promise>("""
      select * from {access.promises(me)} where ingredient_id = any({ids}) order by id
      """),
    purchases: tx.all<Purchase>("""
      select * from {access.purchases(me)} where ingredient_id = any({ids}) order by id
      """),
  })
}
