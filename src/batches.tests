import keys
import tasks
import server/scenarios
import ./scenes { Family, Person, start_family, start_gathering, trims, with_server }

with scenarios, Keys, keys.KeyChecks = scenes.fake_keys()

test "any relative plans a batch, and everyone sees its recipe in base units" {
  with_server(() => {
    Family { host, ana, .. } = start_family()
    _ = host.plan("pork", 24, ["2 lb Masa"])
    id = ana.plan("rajas", 12, ["0.5 piece onion", "1 cup  MASA "])

    menu = host.get("/batches")
    expect menu.int_at("batches.1.id") == id and menu.text_at("batches.1.status") == "live"
    expect menu.json_at("batches.1.recipe.0") == `{"ingredient":"onion","amount":1,"unit":"piece"}`
    expect menu.json_at("batches.1.recipe.1") == `{"ingredient":"Masa","amount":240000,"unit":"ul"}`
  })
}

test "a batch with a bad recipe isn't saved" {
  with_server(() => {
    host = start_gathering()
    for bad in ["0 g salt", "-1 g salt", "0.0001 g salt", "1 pinch salt", "1 g  "] {
      expect host.try_plan("pork", 12, ["1 kg masa", bad]).status() == 400
    }

    expect host.try_plan("pork", 12, []).status() == 400
    expect host.try_plan("pork", 0, ["1 kg masa"]).status() == 400
    expect host.try_plan("pork", 12, ["1 kg masa", "2000000 kg salt"]).status() == 422
    expect host.get("/batches").int_at("batches.size") == 0
  })
}

test "canceling a batch trims the newest claims first" {
  with_server(() => {
    Family { host, ana, beto, .. } = start_family()
    _ = host.plan("pork", 12, ["5 piece onion"])
    rajas = ana.plan("rajas", 12, ["5 piece onion"])
    ids = [beto, ana, beto].map(person => person.promise("3 piece onion").int_at("id"))

    expect ana.cancel(rajas).status() == 403
    expect trims(host.cancel(rajas)) == [(ids[1], 2), (ids[2], 0)]
    expect host.column("need") == ["onion 5 piece"] and host.column("claimed") == ["onion 5 piece"]

    expect host.cancel(rajas).text_at("code") == "not_live"
    expect host.resize(rajas, 24).text_at("code") == "not_live"
    expect host.cancel(999).status() == 404
  })
}

test "resizing back restores the need, but not the claims" {
  with_server(() => {
    Family { host, ana, .. } = start_family()
    pork = host.plan("pork", 36, ["10 piece onion"])
    id = ana.promise("10 piece onion").int_at("id")

    expect ana.resize(pork, 12).status() == 403
    expect trims(host.resize(pork, 12)) == [(id, 4)]
    expect trims(host.resize(pork, 36)) == []
    expect host.column("need") == ["onion 10 piece"]
      and host.column("unclaimed") == ["onion 6 piece"]
  })
}

test "a size that makes an amount too large is refused" {
  with_server(() => {
    host = start_gathering()
    pork = host.plan("pork", 1, ["11 kg masa"])
    expect host.resize(pork, 100_000).text_at("code") == "too_large"
    expect host.column("need") == ["masa 11000000 mg"]
  })
}

test "a claim that races with a cancellation doesn't outlive it" {
  set_time_limit(5m)
  with_server(() => {
    // The set-up is short, which lets the simulation try more.
    host = start_gathering()
    ana = host.invite("Ana")
    pork = host.plan("pork", 12, ["5 piece onion"])
    _ = simulate(only: [:slow], () => tasks.map_index(2, at => {
      if at == 0 { ana.promise("5 piece onion") } else { host.cancel(pork) }
    }))

    // A slow database can roll the cancellation back. If it didn't, this is refused and trims
    // nothing.
    _ = host.cancel(pork)
    expect host.column("claimed") == []
  })
}

test "combined batches share their half onions, and are then resized as one" {
  with_server(() => {
    Family { host, ana, .. } = start_family()
    pork = host.plan("pork", 12, ["0.5 piece onion", "1 kg masa"])
    rajas = ana.plan("rajas", 24, ["1 piece cebolla", "2 piece poblano"])
    _ = host.resize(rajas, 12)
    _ = host.declare_same("cebolla", "onion")
    id = ana.promise("2 piece onion").int_at("id")

    expect ana.combine(pork, rajas).status() == 403
    expect trims(host.combine(pork, rajas)) == [(id, 1)]
    expect host.column("need") == ["masa 1000000 mg", "onion 1 piece", "poblano 1 piece"]
    expect host.get("/batches").int_at("batches.0.tamales") == 24
    expect host.get("/batches").text_at("batches.1.status") == "combined"

    _ = host.resize(pork, 48)
    expect host.column("need") == ["masa 2000000 mg", "onion 2 piece", "poblano 2 piece"]
  })
}

test "a third of an onion and two thirds combine into one" {
  with_server(() => {
    host = start_gathering()
    (red, green) =
      (host.plan("red", 36, ["1 piece onion"]), host.plan("green", 36, ["2 piece onion"]))
    for id in [red, green] { _ = host.resize(id, 12) }
    _ = host.combine(red, green)
    expect host.column("need") == ["onion 1 piece"]
  })
}

test "only two live batches combine, and they can take a new size and name" {
  with_server(() => {
    host = start_gathering()
    (red, green) = (host.plan("red", 10, ["1 kg masa"]), host.plan("green", 30, ["3 kg masa"]))
    expect host.combine(red, red).status() == 400
    expect host.combine(red, 999).status() == 404

    body = "\{\"batch_id\":{green},\"filling\":\"Christmas\",\"tamales\":20}"
    expect host.post("/batches/{red}/combine", body).status() == 200
    expect host.column("need") == ["masa 2000000 mg"]
    expect host.get("/batches").text_at("batches.0.filling") == "Christmas"
    expect host.combine(red, green).text_at("code") == "not_live"
    expect host.combine(green, red).text_at("code") == "not_live"
  })
}

test "a batch whose amount is too large once it's converted is refused" {
  with_server(() => {
    host = start_gathering()
    _ = host.plan("pork", 12, ["1 piece onion"])
    _ = host.convert("1 piece onion", 150)
    expect host.try_plan("rajas", 12, ["9000000 piece onion"]).status() == 422
    expect host.column("need") == ["onion 150000 mg"]
  })
}

test "three thirds of an onion combine into one" {
  with_server(() => {
    host = start_gathering()
    ids = ["red", "green", "bean"].map(filling => host.plan(filling, 36, ["1 piece onion"]))
    for id in ids { _ = host.resize(id, 12) }
    for other in ids[1..] { _ = host.combine(ids[0], other) }
    expect host.column("need") == ["onion 1 piece"]
  })
}

test "a combined batch that's enlarged needs no more than its recipes did" {
  with_server(() => {
    host = start_gathering()
    ids = ["red", "green"].map(filling => host.plan(filling, 36, ["1 piece onion"]))
    _ = host.resize(ids[0], 12)
    _ = host.combine(ids[0], ids[1], 72)
    expect host.column("need") == ["onion 2 piece"]
  })
}

test "a combined recipe that's written for millions of tamales is saved, claimed and shown" {
  with_server(() => {
    host = start_gathering()
    ids = [997, 991].map(size => host.plan("pork", size, ["1 piece onion"]))
    for id in ids { _ = host.resize(id, 1) }
    _ = host.combine(ids[0], ids[1], 100_000)

    // That's 50,000 of each recipe, which take 100.6 onions.
    expect host.promise("200 piece onion").int_at("amount") == 101
    expect host.get("/batches").int_at("batches.0.recipe.0.amount") == 101
  })
}

test "two large batches can be combined into one that's within the limit" {
  with_server(() => {
    host = start_gathering()
    ids = ["red", "green"].map(filling => host.plan(filling, 60_000, ["600 kg masa"]))
    expect host.combine(ids[0], ids[1], 100_000).status() == 200
    expect host.column("need") == ["masa 1000000000 mg"]
  })
}

test "combining is refused just if the batch that it would leave is too large" {
  set_time_limit(5m)
  wanted = each(none, some(1), some(100_000))
  (first, second) = (each(1, 50_000, 100_000), each(50_000, 100_000))
  with_server(() => {
    host = start_gathering()
    ids = [first, second].map(size => host.plan("pork", size, ["{size} piece husk"]))
    reply = host.combine(ids[0], ids[1], wanted)

    size = wanted else (first + second)
    expect reply.status() == if size <= 100_000 { 200 } else { 422 }
    expect host.column("need") == ["husk {size} piece"]
  })
}

test "a batch that's sent twice is planned once only if it has a key" {
  with_server(() => {
    Family { host, ana, .. } = start_family()
    with_key = Person { ..ana, client: ana.client.with_header("idempotency-key", "pork") }
    replies = List.filled_by(2, _ => with_key.try_plan("pork", 12, ["4 lb masa"]))
    expect replies.map(reply => (reply.status(), reply.int_at("id"))) == [(201, 1), (201, 1)]
    expect host.column("need") == ["masa 1814400 mg"]

    for _ in 0..2 { _ = ana.plan("pork", 12, ["4 lb masa"]) }
    expect host.column("need") == ["masa 5443200 mg"]
  })
}
