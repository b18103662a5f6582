// Scaled weights and volumes add up exactly, however they're split among batches.
import keys
import server/scenarios
import ./scenes { Person, start_gathering, trims, with_server }

with scenarios, Keys, keys.KeyChecks = scenes.fake_keys()

// Plans the recipe once for each size, and resizes it to that. Returns the batches' ids.
fn Person.plan_resized(self, tamales: Int, recipe: [Str], sizes: [Int]) -> List<Int> {
  sizes.map(size => {
    id = @plan("pork", tamales, recipe)
    _ = @resize(id, size)
    id
  })
}

test "a third and two thirds of a kilogram call for one bag" {
  with_server(() => {
    host = start_gathering()
    (ana, beto) = (host.invite("Ana"), host.invite("Beto"))
    ids = host.plan_resized(36, ["1 kg masa"], [12, 24])
    _ = host.set_pack("1 kg masa")

    list = host.get("/list")
    expect list.int_at("lines.0.need") == 1_000_000
    expect [0, 1].sum(at => list.int_at("lines.0.shares.{at}.amount")) == 1_000_000
    expect host.get("/unclaimed").int_at("lines.0.packs") == 1

    expect trims(ana.buy("1 pack masa")) == []
    for path in ["/unclaimed", "/surplus"] { expect host.get(path).json_at("lines") == "[]" }
    expect beto.promise("1 pack masa").status() == 409

    _ = host.post("/batches/{ids[1]}/cancel")
    expect host.column("need") == ["masa 333334 mg"]
  })
}

test "scaled volumes are rounded once too, before they're converted" {
  with_server(() => {
    host = start_gathering()
    ids = host.plan_resized(17, ["1 l broth"], [7, 10])
    expect host.column("need") == ["broth 1000000 ul"]

    _ = host.weigh("1 ul broth", "3", "mg")
    expect host.column("need") == ["broth 3000000 mg"]
    _ = host.post("/batches/{ids[1]}/cancel")
    expect host.column("need") == ["broth {411_765 * 3} mg"]
  })
}

test "pieces, and a batch that isn't scaled, are still rounded up in each entry" {
  with_server(() => {
    host = start_gathering()
    for _ in 0..2 {
      _ = host.plan("pork", 12, ["0.5 piece onion", "0.25 oz salt"])
    }

    _ = host.plan_resized(12, ["1 piece leek"], [6, 6])
    expect host.column("need") == ["leek 2 piece", "onion 2 piece", "salt 14176 mg"]
  })
}
