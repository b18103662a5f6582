import keys
import server/scenarios
import ./scenes { Family, start_family, start_gathering, trims, with_server }

with scenarios, Keys, keys.KeyChecks = scenes.fake_keys()

test "a conversion joins that ingredient's lines, and no other's" {
  with_server(() => {
    Family { host, ana, .. } = start_family()
    _ = host.plan("pork", 12, [
      "2 piece onion", "300 g onion", "1 cup onion", "2 piece tomato", "9 g tomato",
    ])

    expect ana.convert("1 piece onion", 150).status() == 403
    expect trims(host.convert("0.5 piece onion", 75)) == []
    expect host.column("need")
      == ["onion 600000 mg", "onion 240000 ul", "tomato 9000 mg", "tomato 2 piece"]

    _ = host.convert("2 cup onion", 320)
    expect host.column("need") == ["onion 760000 mg", "tomato 9000 mg", "tomato 2 piece"]
    expect host.promise("1 piece onion").int_at("amount") == 150_000
    expect host.get("/ingredients").json_at("ingredients.0.conversions.1")
      == `{"quantity":0.500,"unit":"piece","weighs":{"quantity":75000.000,"unit":"mg"}}`
  })
}

test "a conversion counts what was already bought, and can be corrected" {
  with_server(() => {
    Family { host, ana, .. } = start_family()
    _ = host.plan("pork", 12, ["600 g onion"])
    id = host.promise("600 g onion").int_at("id")
    expect trims(ana.buy("2 piece onion")) == []
    expect host.column("surplus") == ["onion 0 mg", "onion 2 piece"]

    expect trims(host.convert("1 piece onion", 100)) == [(id, 400_000)]
    expect trims(host.convert("1 piece onion", 150)) == [(id, 300_000)]
    expect host.column("bought") == ["onion 300000 mg"]
  })
}

test "a conversion has to be from a count or a volume to a weight that fits" {
  with_server(() => {
    host = start_gathering()
    _ = host.plan("pork", 12, ["2000 piece onion"])
    expect host.convert("1 lb onion", 150).status() == 400
    expect host.convert("1 piece leek", 150).text_at("code") == "unknown_ingredient"
    expect host.convert("1 piece onion", 1_000_000).text_at("code") == "too_large"

    body = `{"ingredient":"onion","quantity":1,"unit":"piece","weighs":{"quantity":1,"unit":"cup"}}`
    expect host.post("/conversions", body).status() == 400
    expect host.column("need") == ["onion 2000 piece"]
  })
}

test "two names become one line, on which one's surplus trims the other's claims" {
  with_server(() => {
    Family { host, ana, .. } = start_family()
    _ = host.plan("pork", 12, ["1 kg lard"])
    _ = ana.plan("sweet", 12, ["1 kg manteca"])
    id = host.promise("1 kg lard").int_at("id")
    _ = ana.buy("1.5 kg manteca")

    expect ana.declare_same("manteca", "lard").status() == 403
    expect host.declare_same("mantecca", "lard").text_at("code") == "unknown_ingredient"
    expect trims(host.declare_same("manteca", "lard")) == [(id, 500_000)]
    expect host.column("need") == ["lard 2000000 mg"]
    expect host.column("bought") == ["lard 1500000 mg"]

    // Either name still works.
    _ = ana.plan("bean", 12, ["1 kg Manteca"])
    expect ana.promise("2 kg manteca").int_at("amount") == 1_000_000
  })
}

test "names can be joined in a chain, or twice, without making a loop" {
  with_server(() => {
    host = start_gathering()
    _ = host.plan("pork", 12, ["1 piece husk", "2 piece hoja", "4 piece totomoxtle", "5 g hoja"])
    _ = host.declare_same("husk", "hoja")
    _ = host.declare_same("husk", "totomoxtle")
    expect trims(host.declare_same("totomoxtle", "husk")) == []

    expect host.column("need") == ["totomoxtle 5000 mg", "totomoxtle 7 piece"]
    expect host.get("/ingredients").json_at("ingredients.0.synonyms") == `["hoja","husk"]`
  })
}

test "joined names share their conversions, which have to agree" {
  with_server(() => {
    host = start_gathering()
    _ = host.plan("pork", 12, ["1 piece onion", "1 cup onion", "1 piece cebolla"])
    _ = host.convert("1 piece onion", 150)
    _ = host.convert("1 piece cebolla", 200)
    _ = host.convert("1 cup cebolla", 160)
    expect host.declare_same("cebolla", "onion").text_at("code") == "conversions_disagree"

    _ = host.convert("2 piece cebolla", 300)
    expect host.declare_same("cebolla", "onion").status() == 200
    expect host.column("need") == ["onion 460000 mg"]
  })
}

test "a claim stays in pieces until what's left of it isn't a whole number of them" {
  with_server(() => {
    Family { host, ana, beto, .. } = start_family()
    _ = host.plan("pork", 12, ["1 kg onion"])
    _ = host.convert("1 piece onion", 100)
    for person in [ana, beto] { _ = person.promise("3 piece onion") }
    _ = host.convert("1 piece onion", 150)
    expect host.get("/bring").text_at("relatives.2.to_buy.0.left.text") == "3 pieces"

    _ = host.buy("200 g onion")
    _ = ana.buy("50 g onion")
    expect host.get("/bring").text_at("relatives.1.to_buy.0.left.text") == "400 g (14.11 oz)"
    expect host.get("/bring").text_at("relatives.2.to_buy.0.left.text") == "350 g (12.346 oz)"
  })
}

test "a trim never leaves more pieces to buy than were claimed" {
  with_server(() => {
    Family { host, ana, .. } = start_family()
    _ = host.plan("pork", 12, ["450 g onion"])
    _ = host.convert("1 piece onion", 150)
    _ = ana.promise("3 piece onion")
    _ = host.buy("50 g onion")

    // The 350 g that are left would be 7 of these.
    _ = host.convert("1 piece onion", 50)
    _ = host.buy("50 g onion")
    expect host.get("/bring").text_at("relatives.1.to_buy.0.left.text") == "350 g (12.346 oz)"

    _ = host.buy("200 g onion")
    expect host.get("/bring").text_at("relatives.1.to_buy.0.left.text") == "3 pieces"
  })
}
