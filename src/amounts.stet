// An amount of an ingredient, as a request states it.
import error
import json { Json }
import ./names { Name }
import ./packs { Pack }
import ./shopping { Ingredient }
import ./units { Measure, Quantity, Unit }

// For a recipe or a pack.
pub data Stated is Json { ingredient: Name, quantity: Quantity, unit: Unit }

// For a claim or a purchase.
pub data Shopped is Json { ingredient: Name, quantity: Quantity, unit: UnitOrPack }
  where unit is not :pack or packs.is_whole(quantity), "must be a whole number of packs"

// Returns what it comes to as a claim, and its pack if it's stated in those.
pub fn Shopped.as_claimed(self, ingredient: Ingredient) -> (Measure, Pack?) {
  if @unit is :unit(unit) { return (unit.measure(@quantity), none) }
  (contents, pack) = @in_packs(ingredient)
  (contents, pack)
}

// Returns what so many of the ingredient's present pack hold, and that pack.
pub fn Shopped.in_packs(self, ingredient: Ingredient) -> (Measure, Pack) {
  require @unit is :pack

  pack = ingredient.pack
    else fail error.new(422, "The host hasn't said what a pack of that is.", code: "no_pack")
  (pack.contents(@quantity), pack)
}

// A claim or a purchase may be in packs. All other amounts have a Unit, and so refuse them.
pub type UnitOrPack = unit(Unit) | pack

pub UnitOrPack is Shown {
  fn text(self) -> Text {
    match self {
      :unit(unit) => unit.name
      :pack => "pack"
    }
  }
}

pub UnitOrPack is FromText {
  misfit = "must be a unit, such as g, lb, cup or piece, or else pack"
  fn read(text: Str) -> UnitOrPack? {
    if text == "pack" { :pack } else { :unit(try Unit.from_name(text)) }
  }
}
