// Converted amounts add up exactly, however they're split.
import keys
import server/scenarios
import ./scenes { Person, start_gathering, trims, with_server }

with scenarios, Keys, keys.KeyChecks = scenes.fake_keys()

fn expect_no_crumbs(person: Person) {
  expect person.get("/unclaimed").json_at("lines") == "[]"
  expect person.get("/surplus").json_at("lines") == "[]"
}

test "six onions for three batches of two leave nothing short and nothing spare" {
  (amount, times) = each(("6 piece onion", 1), ("1 kg onion", 1), ("2 piece onion", 3))
  with_server(() => {
    host = start_gathering()
    ana = host.invite("Ana")
    for _ in 0..3 { _ = host.plan("pork", 12, ["2 piece onion"]) }
    _ = host.convert("6 piece onion", 1_000)

    list = host.get("/list")
    expect list.int_at("lines.0.need") == 1_000_000
    expect [0, 1, 2].sum(at => list.int_at("lines.0.shares.{at}.amount")) == 1_000_000

    for _ in 0..times { _ = ana.buy(amount) }
    expect_no_crumbs(host)
  })
}

test "a conversion trims none of three claims that share six onions" {
  with_server(() => {
    host = start_gathering()
    family = ["Ana", "Beto", "Cruz"].map(name => host.invite(name))
    _ = host.plan("pork", 12, ["6 piece onion"])
    for person in family { _ = person.promise("2 piece onion") }

    expect trims(host.convert("6 piece onion", 1_000)) == []
    expect trims(family[0].buy("2 piece onion")) == []
    expect trims(family[1].buy("1 piece onion")) == []
    expect host.to_buy() == ["Beto: 1 piece onion", "Cruz: 2 piece onion"]
    expect_no_crumbs(host)
  })
}

test "four tablespoons meet three batches of a tablespoon and a teaspoon" {
  with_server(() => {
    host = start_gathering()
    for _ in 0..3 { _ = host.plan("pork", 12, ["1 tbsp lard", "1 tsp lard"]) }
    _ = host.convert("1 cup lard", 205)
    expect host.column("need") == ["lard 51250 mg"]

    _ = host.invite("Ana").buy("4 tbsp lard")
    expect_no_crumbs(host)
  })
}
