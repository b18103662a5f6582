// Scaled weights and volumes add up exactly, however they're split among batches.
import keys
import server/scenarios
import ./scenes {
  Family, Person, expect_no_crumbs, start_family, start_gathering, trims, with_server,
}

with scenarios, Keys, keys.KeyChecks = scenes.fake_keys()

// Plans the recipe once for each size, and resizes it to that. Returns the batches' ids.
fn Person.plan_resized(self, tamales: Int, recipe: [Str], sizes: [Int]) -> List<Int> {
  sizes.map(size => {
    id = @plan("pork", tamales, recipe)
    _ = @resize(id, size)
    id
  })
}

test "a third and two thirds of a kilogram call for one bag" {
  with_server(() => {
    Family { host, ana, beto, .. } = start_family()
    ids = host.plan_resized(36, ["1 kg masa"], [12, 24])
    _ = host.set_pack("1 kg masa")

    list = host.get("/list")
    expect list.int_at("lines.0.need") == 1_000_000
    expect [0, 1].sum(at => list.int_at("lines.0.shares.{at}.amount")) == 1_000_000
    expect host.get("/unclaimed").int_at("lines.0.packs") == 1

    expect trims(ana.buy("1 pack masa")) == []
    expect_no_crumbs(host)
    expect beto.promise("1 pack masa").status() == 409

    _ = host.cancel(ids[1])
    expect host.column("need") == ["masa 333334 mg"]
  })
}

test "scaled volumes are rounded once too, before they're converted" {
  with_server(() => {
    host = start_gathering()
    ids = host.plan_resized(17, ["1 l broth"], [7, 10])
    expect host.column("need") == ["broth 1000000 ul"]

    _ = host.weigh("1 ul broth", "3", "mg")
    expect host.column("need") == ["broth 3000000 mg"]
    _ = host.cancel(ids[1])
    expect host.column("need") == ["broth {411_765 * 3} mg"]
  })
}

test "pieces, and a batch that isn't scaled, are still rounded up in each entry" {
  with_server(() => {
    host = start_gathering()
    for _ in 0..2 {
      _ = host.plan("pork", 12, ["0.5 piece onion", "0.25 oz salt"])
    }

    _ = host.plan_resized(12, ["1 piece leek"], [6, 6])
    expect host.column("need") == ["leek 2 piece", "onion 2 piece", "salt 14176 mg"]
  })
}

test "a scaled batch that's been combined still shares its fraction" {
  with_server(() => {
    host = start_gathering()
    ids = host.plan_resized(24, ["1 oz salt"], [6, 18])
    for _ in 0..2 {
      _ = host.combine(ids[0], host.plan("sweet", 12, ["1 kg masa"]))
      expect host.column("need")[1] == "salt 28350 mg"
    }
  })
}

test "batches that aren't scaled are rounded up as before once they're combined" {
  with_server(() => {
    host = start_gathering()
    for _ in 0..2 {
      _ = host.combine(host.plan("pork", 12, ["0.25 oz salt"]), host.plan("sweet", 6, ["1 g masa"]))
    }

    expect host.column("need") == ["masa 2000 mg", "salt 14176 mg"]
  })
}

test "what a long chain of combines has to round doesn't add a milligram" {
  with_server(() => {
    host = start_gathering()
    pairs = [97, 89, 83, 79].map(size => host.plan_resized(size, ["1 kg masa"], [20, size - 20]))
    for pair in pairs[1..] { _ = host.combine(pairs[0][0], pair[0]) }
    expect host.column("need") == ["masa 4000000 mg"]
  })
}

test "a thousandth of a base unit isn't overlooked" {
  with_server(() => {
    host = start_gathering()
    _ = host.plan_resized(3, ["5.001 mg salt"], [1, 2])
    expect host.column("need") == ["salt 6 mg"]
  })
}

type Size60 = Int where 1 <= it <= 60
type Little = Int where 1 <= it <= 100_000
type Sizes = List<Size60> where 1 <= it.size <= 4

// Several batches are resized from one recipe, and one more makes up a whole number of it.
data Shared { recipe_tamales: Size60, amount: Little, sizes: Sizes }
type Menu = List<Shared> where 1 <= it.size <= 3
type Merges = List<(u8, u8)> where it.size <= 4

test "batches that make whole recipes need just those, however they're sized and combined" (
  menu: Menu,
  merges: Merges,
) {
  set_time_limit(5m)
  with_server(() => {
    host = start_gathering()
    var ids = List<Int>(), exact = 0
    for Shared { recipe_tamales, amount, sizes } in menu {
      rest = recipe_tamales - sizes.sum() % recipe_tamales
      recipe = ["{amount} mg masa", "{amount} ul broth"]
      all_sizes = sizes.map(size => Int(size)) + [rest]
      ids += host.plan_resized(recipe_tamales, recipe.map(text => text[..]), all_sizes)
      exact += all_sizes.sum() / recipe_tamales * amount
    }

    needs: List<Text> = ["broth {exact} ul", "masa {exact} mg"]
    expect host.column("need") == needs
    for (kept, other) in merges {
      if ids.size == 1 { break }
      taken_in = ids.remove(Int(other) % ids.size)
      expect host.combine(ids[Int(kept) % ids.size], taken_in).status() == 200
      expect host.column("need") == needs
    }

    for amount in ["{exact} ul broth", "{exact} mg masa"] { _ = host.buy(amount) }
    expect_no_crumbs(host)
  })
}

fn first_shares(person: Person) -> List<Int> {
  list = person.get("/list")
  List.filled_by(
    list.int_at("lines.0.shares.size"),
    at => list.int_at("lines.0.shares.{at}.amount"),
  )
}

test "the menu rounds each third of a kilogram up, and the list's shares add up to the kilogram" {
  with_server(() => {
    host = start_gathering()
    ids = host.plan_resized(36, ["1 kg masa"], [12, 12, 12])
    menu = host.get("/batches")
    for at in 0..3 {
      expect menu.int_at("batches.{at}.recipe.0.amount") == 333_334
    }

    expect host.column("need") == ["masa 1000000 mg"]
    expect first_shares(host) == [333_334, 333_333, 333_333]

    _ = host.combine(ids[0], ids[1])
    expect host.get("/batches").int_at("batches.0.recipe.0.amount") == 666_667
    expect host.column("need") == ["masa 1000000 mg"] and first_shares(host) == [666_667, 333_333]
  })
}

test "a batch that's resized back isn't scaled any more" {
  with_server(() => {
    host = start_gathering()
    ids = ["red", "green"].map(filling => host.plan(filling, 12, ["0.25 oz salt"]))
    expect host.column("need") == ["salt 14176 mg"]

    for (size, need) in [(36, 42_525), (12, 14_176)] {
      for id in ids { _ = host.resize(id, size) }
      expect host.column("need") == ["salt {need} mg"]
    }

    _ = host.combine(ids[0], ids[1])
    expect host.column("need") == ["salt 14175 mg"]
  })
}
