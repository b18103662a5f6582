// A gathering's ingredients. A recipe brings in each one, and the host says what they weigh.
import error
import json { Json }
import unicode
import server/db { Tx }
import server/http
import server/row
import server/verbs { Verbs }
import ./access { Host, Relative }
import ./conversions { Ratio }
import ./loading
import ./names { Name }
import ./repair { Repaired }
import ./units { Kind, Measure, Quantity, Unit }

pub fn add_routes(edit router: http.Router<Text>) {
  router.query("GET /gatherings/:gathering/ingredients", list)
  router.change("POST /gatherings/:gathering/conversions", supply_conversion)
}

// An amount of an ingredient, as a request states it.
pub data Stated is Json { ingredient: Name, quantity: Quantity, unit: Unit }

pub fn Stated.measure(self) -> Measure { @unit.measure(@quantity) }

fn look_up(edit tx: Tx, me: Relative, name: Str) -> Int? {
  tx.one<Int>("select id from {access.ingredients(me)} where key = {unicode.name_key(name)}")
}

pub fn find(edit tx: Tx, me: Relative, name: Str) -> Int {
  look_up(edit tx, me, name)
    else fail error.new(422, "No recipe has that ingredient.", code: "unknown_ingredient")
}

// Returns the id of this name, which is added if it's new.
pub fn find_or_add(edit tx: Tx, me: Relative, name: Str) -> Int {
  if look_up(edit tx, me, name) is some(id) { return id }

  row.required(tx.execute_one<Int>("""
    insert into {access.ingredients(me)} (key, name)
    values ({unicode.name_key(name)}, {unicode.trim(name)}) returning id
    """))
}

data Weight is Json { quantity: Quantity, unit: Unit }
data NewConversion is Json { ingredient: Name, quantity: Quantity, unit: Unit, weighs: Weight }

// It replaces the ingredient's last conversion for that kind of unit.
fn supply_conversion(host: Host, edit tx: Tx, new: NewConversion) -> Repaired {
  if new.unit.kind is :weight or new.weighs.unit.kind is not :weight {
    fail error.bad_request("A conversion gives the weight of a count or a volume.")
  }

  ratio = Ratio {
    measured: new.unit.thousandths(new.quantity),
    weight: new.weighs.unit.thousandths(new.weighs.quantity),
  }

  save_conversion(edit tx, host, find(edit tx, host.relative, new.ingredient), new.unit.kind, ratio)
  repair.run(edit tx, host.relative)
}

fn save_conversion(edit tx: Tx, host: Host, id: Int, kind: Kind, ratio: Ratio) {
  tx.execute("""
    insert into {access.conversions_for_host(host)} (ingredient_id, kind, measured, weight)
    values ({id}, {kind}, {ratio.measured}, {ratio.weight})
    on conflict (gathering_id, ingredient_id, kind)
    do update set measured = excluded.measured, weight = excluded.weight
    """)
}

data ConversionView is Json { quantity: Quantity, unit: Unit, weighs: Weight }
data IngredientView is Json { name: Text, conversions: List<ConversionView> }
data Pantry is Json { ingredients: List<IngredientView> }

fn conversion_view(kind: Kind, ratio: Ratio) -> ConversionView {
  ConversionView {
    quantity: Quantity.units(ratio.measured),
    unit: kind.base_unit,
    weighs: Weight { quantity: Quantity.units(ratio.weight), unit: :mg },
  }
}

fn list(me: Relative, edit tx: Tx) -> Pantry {
  Pantry {
    ingredients: loading.ingredients(edit tx, me).map((_, ingredient) => IngredientView {
      name: ingredient.name,
      conversions: Kind.all.filter_map(
        kind => conversion_view(kind, try ingredient.conversions.of(kind))
      ),
    }),
  }
}
