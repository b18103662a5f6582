// A gathering's ingredients. A recipe brings in each one, and the host says what they weigh,
// what a pack of each is, and which names mean the same.
import error
import json { Json }
import server/db { Tx }
import server/http
import server/verbs { Verbs }
import ./access { Bearer, Host, Relative }
import ./amounts { Stated }
import ./conversions { Ratio }
import ./loading
import ./matching
import ./names { Name }
import ./packs { Pack }
import ./repair { Repaired }
import ./units { Kind, Measure, Quantity, Unit }
import ./wording { Sized }

pub fn add_routes(edit router: http.Router<Bearer>) {
  router.query("GET /gatherings/:gathering/ingredients", list)
  router.change("POST /gatherings/:gathering/conversions", supply_conversion)
  router.change("POST /gatherings/:gathering/packs", supply_pack)
  router.change("POST /gatherings/:gathering/synonyms", declare_same)
}

data Weight is Json { quantity: Quantity, unit: Unit }
data NewConversion is Json { ingredient: Name, quantity: Quantity, unit: Unit, weighs: Weight }

// It replaces the ingredient's last conversion for that kind of unit.
fn supply_conversion(host: Host, edit tx: Tx, new: NewConversion) -> Repaired {
  if new.unit.kind is :weight or new.weighs.unit.kind is not :weight {
    fail error.bad_request("A conversion gives the weight of a count or a volume.")
  }

  ratio = Ratio {
    measured: new.unit.thousandths(new.quantity),
    weight: new.weighs.unit.thousandths(new.weighs.quantity),
  }

  me = host.relative
  id = matching.find(edit tx, me, new.ingredient)
  save_conversion(edit tx, host, id, new.unit.kind, ratio)

  // A correction joins no lines, so this finds nothing to credit after one.
  repair.credit(edit tx, me, loading.ingredient(edit tx, me, id))
  repair.run(edit tx, me)
}

fn save_conversion(edit tx: Tx, host: Host, id: Int, kind: Kind, ratio: Ratio) {
  tx.execute("""
    insert into {access.conversions_for_host(host)} (ingredient_id, kind, measured, weight)
    values ({id}, {kind}, {ratio.measured}, {ratio.weight})
    on conflict (gathering_id, ingredient_id, kind)
    do update set measured = excluded.measured, weight = excluded.weight
    """)
}

// It replaces the ingredient's last pack.
fn supply_pack(host: Host, edit tx: Tx, stated: Stated) -> Repaired {
  Measure { kind, amount } = stated.unit.measure_bought(stated.quantity)
  save_pack(edit tx, host, matching.find(edit tx, host.relative, stated.ingredient), Pack {
    kind,
    amount,
  })

  repair.nothing_trimmed()
}

fn save_pack(edit tx: Tx, host: Host, id: Int, pack: Pack) {
  tx.must_change("""
    update {access.ingredients_for_host(host)}
    set pack_kind = {pack.kind}, pack_amount = {pack.amount} where id = {id}
    """)
}

data Synonym is Json { name: Name, same_as: Name }

// Only names, conversions and packs move, so a purchase keeps the name that it was bought under.
// Each synonym points straight at the main name, which has the pack and all of the conversions.
fn declare_same(host: Host, edit tx: Tx, synonym: Synonym) -> Repaired {
  me = host.relative
  joining = matching.load(edit tx, me, synonym.name)
  kept = matching.load(edit tx, me, synonym.same_as)
  if joining.id == kept.id { return repair.run(edit tx, me) }

  both = kept.conversions.join(joining.conversions) else fail error.conflict(
    "Their conversions differ. Correct one first.",
    code: "conversions_disagree",
  )

  for kind in Kind.all {
    if both.of(kind) is some(ratio) { save_conversion(edit tx, host, kept.id, kind, ratio) }
  }

  if kept.pack is none and joining.pack is some(pack) { save_pack(edit tx, host, kept.id, pack) }

  tx.execute("delete from {access.conversions_for_host(host)} where ingredient_id = {joining.id}")
  tx.must_change("""
    update {access.ingredients_for_host(host)}
    set same_as = {kept.id}, pack_kind = null, pack_amount = null
    where coalesce(same_as, id) = {joining.id}
    """)
  repair.credit(edit tx, me, loading.ingredient(edit tx, me, kept.id))
  repair.run(edit tx, me)
}

data ConversionView is Json { quantity: Quantity, unit: Unit, weighs: Weight }

data IngredientView is Json {
  name: Text,
  synonyms: List<Text>,
  conversions: List<ConversionView>,
  pack: Sized?,
}

data Pantry is Json { ingredients: List<IngredientView> }

fn conversion_view(kind: Kind, ratio: Ratio) -> ConversionView {
  ConversionView {
    quantity: Quantity.units(ratio.measured),
    unit: kind.base_unit,
    weighs: Weight { quantity: Quantity.units(ratio.weight), unit: :mg },
  }
}

fn list(me: Relative, edit tx: Tx) -> Pantry {
  Pantry {
    ingredients: loading.ingredients(edit tx, me).map((_, ingredient) => IngredientView {
      name: ingredient.name,
      synonyms: ingredient.synonyms,
      conversions: Kind.all.filter_map(
        kind => conversion_view(kind, try ingredient.conversions.of(kind))
      ),
      pack: ingredient.pack?.sized(),
    }),
  }
}
