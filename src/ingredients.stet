// The names of a gathering's ingredients. A recipe brings in each one.
import unicode
import server/db { Tx }
import server/row
import ./access { Relative }

// Returns the id of this name, which is added if it's new.
pub fn find_or_add(edit tx: Tx, me: Relative, name: Str) -> Int {
  (ingredients, key) = (access.ingredients(me), unicode.name_key(name))
  if tx.one<Int>("select id from {ingredients} where key = {key}") is some(id) { return id }

  row.required(
    tx.execute_one<Int>(
      "insert into {ingredients} (key, name) values ({key}, {unicode.trim(name)}) returning id"
    )
  )
}
