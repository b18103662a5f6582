// Finds the ingredient that a typed name means. Each id that's returned is of its main name.
import error
import unicode
import server/db { Tx }
import ./access { Relative }
import ./loading
import ./names
import ./shopping { Ingredient }

pub fn find(edit tx: Tx, me: Relative, name: Str) -> Int {
  var finder = Finder {}
  finder.find(edit tx, me, name)
    else fail error.new(422, "No recipe has that ingredient.", code: "unknown_ingredient")
}

pub fn load(edit tx: Tx, me: Relative, name: Str) -> Ingredient {
  loading.ingredient(edit tx, me, find(edit tx, me, name))
}

// It takes all of a recipe's names, so as to read the saved ones just once.
pub fn find_or_add_all(edit tx: Tx, me: Relative, typed: [Str]) -> List<Int> {
  var finder = Finder {}
  typed.map(name => finder.find(edit tx, me, name) else finder.add(edit tx, me, name))
}

// Filling `by_likeness` takes every saved name, so that waits for a name that needs it.
type Finder { by_likeness: Map<Text, Int> = Map() }

// A name means the one that's spelled like it, or else the oldest that looks like it. Spelling goes
// first, since older builds saved names that look alike as separate ingredients.
fn Finder.find(edit self, edit tx: Tx, me: Relative, name: Str) -> Int? {
  if by_spelling(edit tx, me, name) is some(id) { return id }

  likeness = names.likeness(name)
  if likeness.is_empty() {
    fail error.bad_request("An ingredient's name can't be blank.")
  }

  if @by_likeness.is_empty() { @by_likeness = oldest_by_likeness(edit tx, me) }
  @by_likeness.get(likeness)
}

// For a name that `find` has just missed.
fn Finder.add(edit self, edit tx: Tx, me: Relative, name: Str) -> Int {
  id = access.add_ingredient(me, edit tx, unicode.name_key(name), unicode.trim(name))
  @by_likeness[names.likeness(name)] = id
  id
}

// It overlooks only case, and the spaces around the name.
fn by_spelling(edit tx: Tx, me: Relative, name: Str) -> Int? {
  tx.one<Int>("""
    select coalesce(same_as, id) from {access.ingredients(me)} where key = {unicode.name_key(name)}
    """)
}

// Returns the ingredient of the oldest name of each likeness.
fn oldest_by_likeness(edit tx: Tx, me: Relative) -> Map<Text, Int> {
  var oldest = Map<Text, Int>()
  for row in loading.names(edit tx, me).values().sorted_by(row => row.id) {
    _ = oldest.get_or_insert(names.likeness(row.name), row.main_id)
  }

  oldest
}
