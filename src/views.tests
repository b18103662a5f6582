import keys
import server/scenarios
import ./scenes { Family, start_family, start_gathering, with_server }

with scenarios, Keys, keys.KeyChecks = scenes.fake_keys()

test "the list adds up the batches, and converts compatible units" {
  with_server(() => {
    Family { host, ana, .. } = start_family()
    pork = host.plan("pork", 24, ["1 kg masa", "1 lb lard", "1 cup broth"])
    _ = ana.plan("rajas", 12, ["500 g Masa", "8 oz lard", "1 l broth"])

    expect host.column("need") == ["broth 1240000 ul", "lard 680400 mg", "masa 1500000 mg"]
    expect host.get("/list").int_at("lines.2.shares.0.batch_id") == pork
  })
}

test "a weight, a volume and a count of one ingredient are separate lines" {
  with_server(() => {
    host = start_gathering()
    _ = host.plan("pork", 12, ["2 piece onion", "300 g onion", "1 cup onion"])
    expect host.column("need") == ["onion 300000 mg", "onion 240000 ul", "onion 2 piece"]
  })
}

test "everyone sees what each relative brings, and which claims were trimmed" {
  with_server(() => {
    Family { host, ana, beto, .. } = start_family()
    pork = host.plan("pork", 12, ["900 g onion", "3 lb lard"])
    _ = host.convert("1 piece onion", 150)
    _ = ana.promise("3 lb lard")
    _ = ana.promise("5 piece onion")
    _ = beto.promise("1 piece onion")
    _ = ana.buy("3 lb lard")
    _ = host.resize(pork, 6)

    bring = beto.get("/bring")
    expect bring.text_at("relatives.1.bought.0.bought.text") == "1.361 kg (3 lb)"
    expect bring.int_at("relatives.1.to_buy.size") == 1
    expect bring.text_at("relatives.1.to_buy.0.asked.text") == "5 pieces"
    expect bring.text_at("relatives.1.to_buy.0.left.text") == "3 pieces"
    expect bring.text_at("relatives.2.to_buy.0.left.text") == "none"
    expect bring.json_at("relatives.2.to_buy.0.is_trimmed") == "true"
  })
}

test "what's unclaimed leaves out what's been claimed or bought" {
  with_server(() => {
    host = start_gathering()
    _ = host.plan("pork", 12, ["10 piece onion", "1 kg masa"])
    _ = host.buy("3 piece onion")
    _ = host.promise("5 piece onion")
    _ = host.promise("1 kg masa")

    expect host.get("/unclaimed").json_at("lines")
      == `[{"ingredient":"onion","unclaimed":{"amount":2,"unit":"piece","text":"2 pieces"}}]`
  })
}

test "a surplus lists the live batches that could use it" {
  with_server(() => {
    host = start_gathering()
    pork = host.plan("pork", 12, ["4 piece onion", "1 kg masa"])
    _ = host.plan("rajas", 12, ["300 g onion"])
    _ = host.plan("sweet", 12, ["1 kg masa"])
    bean = host.plan("bean", 12, ["2 piece onion"])
    _ = host.buy("6 piece onion")
    expect host.get("/surplus").int_at("lines.size") == 0

    _ = host.cancel(bean)
    reply = host.get("/surplus")
    expect reply.text_at("lines.0.surplus.text") == "2 pieces"
    expect reply.int_at("lines.0.could_use.size") == 2
    expect reply.int_at("lines.0.could_use.0.batch_id") == pork
    expect reply.int_at("lines.0.could_use.0.extra_tamales") == 6
    expect reply.text_at("lines.0.could_use.1.filling") == "rajas"
    expect reply.json_at("lines.0.could_use.1.needs_conversion") == "true"
  })
}

test "spare onion by weight offers no tamales that would take whole onions too" {
  with_server(() => {
    Family { host, ana, .. } = start_family()
    _ = host.plan("pork", 12, ["100 g onion", "3 piece onion"])
    _ = host.plan("rajas", 12, ["100 g onion"])
    _ = ana.buy("1 kg onion")

    before = host.get("/surplus")
    expect before.int_at("lines.0.surplus.amount") == 800_000
    expect before.json_at("lines.0.could_use.0")
      == `{"batch_id":1,"household":"Abuela's","filling":"pork","needs_conversion":true}`
    expect before.int_at("lines.0.could_use.1.extra_tamales") == 96

    _ = host.convert("1 piece onion", 100)
    after = host.get("/surplus")
    expect after.int_at("lines.0.surplus.amount") == 500_000
    expect [0, 1].map(at => after.int_at("lines.0.could_use.{at}.extra_tamales")) == [12, 60]
  })
}
