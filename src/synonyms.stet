// Gathers what's saved under each of an ingredient's names into one ingredient.
import sql { Row }
import ./conversions { Conversions, Ratio }
import ./packs { Pack, PackSize }
import ./recipes { Use }
import ./shopping { Ingredient, Promise, Purchase }
import ./units { Kind }

pub data NameRow is Row {
  id: Int,
  name: Text,
  main_id: Int,
  pack_kind: Kind?,
  pack_amount: PackSize?,
}

pub fn NameRow.pack(self) -> Pack? { Pack { kind: try @pack_kind, amount: try @pack_amount } }

pub data ConversionRow is Row { ingredient_id: Int, kind: Kind, ratio: Ratio }

// `names` is by id, and has the main names first. A conversion refers to a main name, and the other
// rows may refer to any.
pub data Rows {
  names: Map<Int, NameRow>,
  conversions: List<ConversionRow>,
  uses: List<Use>,
  promises: List<Promise>,
  purchases: List<Purchase>,
}

spec fn is_name_of(rows: Rows, name_id: Int, main_id: Int) -> Bool {
  rows.names.get(name_id) is some(name) and name.main_id == main_id
}

spec fn has_its_rows(ingredient: Ingredient, rows: Rows, id: Int) -> Bool {
  ingredient.id == id
    and ingredient.uses == rows.uses.filter(each => is_name_of(rows, each.ingredient_id, id))
    and ingredient.promises
      == rows.promises.filter(each => is_name_of(rows, each.ingredient_id, id))
    and ingredient.purchases
      == rows.purchases.filter(each => is_name_of(rows, each.ingredient_id, id))
}

spec fn is_listed(rows: Rows, name_id: Int, found: Map<Int, Ingredient>) -> Bool {
  rows.names.get(name_id) is some(name) and found.has(name.main_id)
}

// Returns the ingredients by their main names' ids, in the order of `rows.names`.
pub fn join(rows: Rows) -> Map<Int, Ingredient> {
  // An ingredient has all that's under its names and nothing else, in the order that it came in.
  claim every id, ingredient in result { has_its_rows(ingredient, rows, id) }

  // No row is left without an ingredient.
  claim every each in rows.uses { is_listed(rows, each.ingredient_id, result) }
  claim every each in rows.promises { is_listed(rows, each.ingredient_id, result) }
  claim every each in rows.purchases { is_listed(rows, each.ingredient_id, result) }

  // It has a conversion just if one was supplied for it.
  claim every id, ingredient in result {
    is_as_supplied(ingredient.conversions, rows.conversions, id)
  }

  known = conversions_by_id(rows.conversions)
  uses = by_main_id(rows, rows.uses, each => each.ingredient_id)
  promises = by_main_id(rows, rows.promises, each => each.ingredient_id)
  purchases = by_main_id(rows, rows.purchases, each => each.ingredient_id)

  var found = Map<Int, Ingredient>()
  for id, row in rows.names {
    invariant every main_id, ingredient in found { has_its_rows(ingredient, rows, main_id) }
    invariant every name_id, name in rows.names { _rest.has(name_id) or found.has(name.main_id) }

    if id != row.main_id {
      found[row.main_id].synonyms.push(row.name)
      continue
    }

    found[id] = Ingredient {
      id,
      name: row.name,
      conversions: known.get(id) else Conversions {},
      pack: row.pack(),
      uses: uses.get(id) else [],
      promises: promises.get(id) else [],
      purchases: purchases.get(id) else [],
    }
  }

  found
}

fn by_main_id<T: Copy>(rows: Rows, items: [T], name_id: pure fn(T) -> Int) -> Map<Int, List<T>> {
  claim every item in items { rows.names.has(name_id(item)) }
  claim every id: Int {
    identical(result.get(id) else [], items.filter(item => is_name_of(rows, name_id(item), id)))
  }

  var groups = Map<Int, List<T>>()
  for at, item in items {
    invariant every done in items[..at] { rows.names.has(name_id(done)) }

    groups.get_or_insert(rows.names[name_id(item)].main_id, []).push(item)
  }

  groups
}

spec fn is_as_supplied(known: Conversions, rows: [ConversionRow], id: Int) -> Bool {
  known.volume == supplied(rows, id, :volume) and known.count == supplied(rows, id, :count)
}

spec fn supplied(rows: [ConversionRow], id: Int, kind: Kind) -> Ratio? {
  last = rows.last() else return none
  if last.ingredient_id == id and last.kind == kind {
    last.ratio
  } else {
    supplied(rows[..rows.size - 1], id, kind)
  }
}

fn conversions_by_id(rows: [ConversionRow]) -> Map<Int, Conversions> {
  claim every id: Int { is_as_supplied(result.get(id) else Conversions {}, rows, id) }

  var known = Map<Int, Conversions>()
  for at, row in rows {
    invariant every id: Int {
      is_as_supplied(known.get(id) else Conversions {}, rows[..at], id)
    }

    known.get_or_insert(row.ingredient_id, Conversions {}).set(row.kind, row.ratio)
  }

  known
}
