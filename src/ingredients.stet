// The names of a gathering's ingredients. A recipe brings in each one.
import error
import json { Json }
import unicode
import server/db { Tx }
import server/row
import ./access { Relative }
import ./names { Name }
import ./units { Measure, Quantity, Unit }

// An amount of an ingredient, as a request states it.
pub data Stated is Json { ingredient: Name, quantity: Quantity, unit: Unit }

pub fn Stated.measure(self) -> Measure { @unit.measure(@quantity) }

fn look_up(edit tx: Tx, me: Relative, name: Str) -> Int? {
  tx.one<Int>("select id from {access.ingredients(me)} where key = {unicode.name_key(name)}")
}

pub fn find(edit tx: Tx, me: Relative, name: Str) -> Int {
  look_up(edit tx, me, name)
    else fail error.new(422, "No recipe has that ingredient.", code: "unknown_ingredient")
}

// Returns the id of this name, which is added if it's new.
pub fn find_or_add(edit tx: Tx, me: Relative, name: Str) -> Int {
  if look_up(edit tx, me, name) is some(id) { return id }

  row.required(tx.execute_one<Int>("""
    insert into {access.ingredients(me)} (key, name)
    values ({unicode.name_key(name)}, {unicode.trim(name)}) returning id
    """))
}
