import json
import keys
import server/scenarios
import ./scenes { Person, start_gathering, trims, with_server }

with scenarios, Keys, keys.KeyChecks = scenes.fake_keys()

// Returns the ingredients that have a pack, as in "husk: 50 piece".
fn packs_listed(person: Person) -> List<Text> {
  var found = List<Text>()
  pantry = json.parse(person.get("/ingredients").body)
  for ingredient in pantry.at("ingredients").items() {
    amount = ingredient.at("pack").at("amount").opt_int() else continue
    found.push("{ingredient.at("name").text()}: {amount} {ingredient.at("pack").at("unit").text()}")
  }

  found
}

fn shopping_views(person: Person) -> List<Text> {
  ["/list", "/bring", "/surplus"].map(path => person.get(path).body)
}

test "the host says what a pack is, and a new one replaces it" {
  with_server(() => {
    host = start_gathering()
    _ = host.plan("pork", 60, ["10 lb masa", "1 lb lard"])
    _ = host.promise("5 lb masa")
    _ = host.buy("1 lb masa")
    before = shopping_views(host)

    reply = host.set_pack("4.4 lb Masa")
    expect reply.status() == 200 and trims(reply) == []
    pantry = host.get("/ingredients")
    expect pantry.json_at("ingredients.0") == `{"name":"lard","synonyms":[],"conversions":[]}`
    expect pantry.json_at("ingredients.1.pack")
      == `{"amount":1995840,"unit":"mg","text":"1.996 kg (4.4 lb)"}`

    for (pack, listed) in [
      ("0.25 oz masa", "masa: 7088 mg"),
      ("0.5 dozen masa", "masa: 6 piece"),
      ("1 cup masa", "masa: 240000 ul"),
    ] {
      _ = host.set_pack(pack)
      expect packs_listed(host) == [listed] and shopping_views(host) == before
    }
  })
}

test "a request that's refused over a pack changes nothing" {
  with_server(() => {
    host = start_gathering()
    ana = host.invite("Ana")
    _ = host.plan("pork", 12, ["2 lb masa", "10 piece husks"])
    _ = host.set_pack("1 lb masa")
    paths = ["/list", "/bring", "/unclaimed", "/ingredients", "/batches"]
    before = paths.map(path => host.get(path).body)

    expect ana.set_pack("2 lb masa").status() == 403
    expect host.set_pack("2.5 piece husks").status() == 400
    expect host.set_pack("2 pack masa").status() == 400
    expect host.set_pack("1 lb saffron").status() == 422
    expect host.set_pack("1000000.001 kg masa").text_at("code") == "too_large"
    expect ana.buy("1.5 pack masa").status() == 400
    expect ana.buy("1 pack husks").status() == 422
    expect ana.buy("1 pack saffron").text_at("code") == "unknown_ingredient"
    expect ana.buy("1 bag masa").status() == 400
    expect ana.try_plan("rajas", 12, ["1 pack masa"]).status() == 400
    expect host.convert("1 pack masa", 500).status() == 400
    expect host.weigh("1 piece masa", "1", "pack").status() == 400
    expect paths.map(path => host.get(path).body) == before
  })
}

test "joined names have the pack of same_as, or else the other's" {
  with_server(() => {
    host = start_gathering()
    _ = host.plan("pork", 12, ["1 lb fat", "1 lb grasa", "1 lb lard", "1 lb manteca"])
    _ = host.set_pack("2 lb lard")
    _ = host.set_pack("1 cup manteca")

    _ = host.declare_same("manteca", "lard")
    _ = host.declare_same("grasa", "manteca")
    expect packs_listed(host) == ["lard: 907200 mg"]
    _ = host.declare_same("manteca", "fat")
    expect packs_listed(host) == ["fat: 907200 mg"]

    // Any of its names still works.
    _ = host.set_pack("1 lb grasa")
    expect packs_listed(host) == ["fat: 453600 mg"]
  })
}

test "a purchase by the pack is recorded as what the packs held then" {
  with_server(() => {
    host = start_gathering()
    _ = host.plan("pork", 12, ["900 g onion"])
    _ = host.promise("900 g onion")
    _ = host.set_pack("3 piece onion")
    bought = host.buy("2 pack onion")
    expect bought.int_at("amount") == 6 and bought.text_at("unit") == "piece"

    // They're still six pieces, which follow a conversion.
    _ = host.set_pack("1 kg onion")
    expect trims(host.convert("1 piece onion", 100)) == []
    expect host.get("/bring").text_at("relatives.0.bought.0.bought.text") == "6 pieces"
    expect host.to_buy() == ["Abuela: 300000 mg onion"]
  })
}

test "the limit on an amount applies to the contents of packs" {
  with_server(() => {
    host = start_gathering()
    _ = host.plan("pork", 12, ["1 kg masa", "1 kg onion"])
    _ = host.set_pack("1000 kg masa")
    _ = host.set_pack("1000 piece onion")
    _ = host.convert("1 piece onion", 1_000)

    for name in ["masa", "onion"] {
      for count in [1_001, 9_000_000_000_000_000] {
        expect host.buy("{count} pack {name}").text_at("code") == "too_large"
      }

      expect host.buy("1000 pack {name}").int_at("amount") == units.max_amount
    }
  })
}
