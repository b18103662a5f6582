import keys
import tasks
import server/scenarios { move_clock }
import ./scenes { Family, amount_json, start_family, start_gathering, trims, with_server }

with scenarios, Keys, keys.KeyChecks = scenes.fake_keys()

test "a purchase counts toward the buyer's own claim, and any more trims the others" {
  with_server(() => {
    Family { host, ana, beto, .. } = start_family()
    _ = host.plan("pork", 12, ["10 piece onion"])
    _ = ana.promise("5 piece onion")
    betos = beto.promise("5 piece onion").int_at("id")

    expect trims(ana.buy("2 piece onion")) == []
    expect host.column("claimed") == ["onion 8 piece"]
    expect trims(ana.buy("6 piece onion")) == [(betos, 2)]
    expect host.column("bought") == ["onion 8 piece"]
      and host.column("claimed") == ["onion 2 piece"]
  })
}

test "what was bought stays, however new it is, when the need goes" {
  with_server(() => {
    Family { host, ana, beto, .. } = start_family()
    pork = host.plan("pork", 12, ["12 piece onion"])
    anas = ana.promise("6 piece onion").int_at("id")
    _ = beto.promise("6 piece onion")
    _ = beto.buy("6 piece onion")

    expect trims(host.resize(pork, 8)) == [(anas, 2)]
    expect trims(host.cancel(pork)) == [(anas, 0)]
    expect host.column("bought") == ["onion 6 piece"]

    // Ana was already at the till.
    expect ana.buy("6 piece onion").status() == 201
    expect host.column("surplus") == ["onion 12 piece"]
  })
}

test "three pounds bought one at a time meet a need of three pounds" {
  with_server(() => {
    host = start_gathering()
    _ = host.plan("pork", 12, ["3 lb lard"])
    for _ in 0..3 { _ = host.buy("1 lb lard") }
    expect host.column("unclaimed") == ["lard 0 mg"] and host.column("surplus") == ["lard 0 mg"]
  })
}

test "a retry records a purchase once, whatever fails" {
  set_time_limit(5m)
  with_server(() => {
    host = start_gathering()
    _ = host.plan("pork", 12, ["10 piece onion"])
    _ = host.promise("10 piece onion")
    expect host.post("/purchases", amount_json("4 piece onion")).status() == 400

    _ = simulate(only: [:lost_reply, :crash], () => host.buy("4 piece onion", key: "receipt"))
    expect host.buy("4 piece onion", key: "receipt").status() == 201
    expect host.column("bought") == ["onion 4 piece"]
      and host.column("claimed") == ["onion 6 piece"]
  })
}

test "purchases, a claim and a resize at once all count, and leave just enough claimed" {
  set_time_limit(5m)
  with_server(() => {
    Family { host, ana, beto, cruz } = start_family()
    pork = host.plan("pork", 12, ["12 piece onion"])
    oldest = ana.promise("5 piece onion").int_at("id")
    _ = beto.promise("5 piece onion")

    replies = simulate(only: [], () => tasks.map_index(4, at => match at {
      0 => ana.buy("1 piece onion")
      1 => cruz.buy("2 piece onion")
      2 => cruz.promise("2 piece onion")
      else => host.resize(pork, 7)
    }))

    // Cruz's claim is refused if it comes too late. In any order, only Ana's is left.
    expect [0, 1, 3].map(at => replies[at].status()) == [201, 201, 200]
    expect replies[2].status() == 201 or replies[2].text_at("code") == "nothing_unclaimed"
    expect host.column("bought") == ["onion 3 piece"]
    expect host.get("/list").json_at("lines.0.claims")
      == "[\{\"id\":{oldest},\"relative_id\":{ana.id},\"amount\":4}]"
  })
}

test "a purchase's key is remembered for a day, and across a new token" {
  with_server(() => {
    Family { host, ana, .. } = start_family()
    _ = host.plan("pork", 12, ["10 piece onion"])
    _ = ana.buy("4 piece onion", key: "receipt")

    token = host.post("/relatives/{ana.id}/token").text_at("token")
    ana_again = scenes.Person { ..ana, client: scenes.with_token("Ana", token) }
    move_clock(23h)
    expect ana_again.buy("4 piece onion", key: "receipt").status() == 201
    expect host.column("bought") == ["onion 4 piece"]

    move_clock(2h)
    expect ana_again.buy("4 piece onion", key: "receipt").status() == 201
    expect host.column("bought") == ["onion 8 piece"]
  })
}

test "a quarter of a squash is refused, and half a dozen are six" {
  with_server(() => {
    Family { host, ana, beto, .. } = start_family()
    _ = host.plan("squash", 12, ["2 kg squash"])
    _ = host.convert("1 piece squash", 2_000)
    _ = beto.promise("1.5 kg squash")
    before = host.every_view()

    refused = ana.buy("0.25 piece squash")
    expect refused.status() == 400 and refused.text_at("error").contains("weight")
    expect host.every_view() == before

    expect ana.buy("0.5 dozen squash").status() == 201
    expect host.get("/bring").text_at("relatives.1.bought.0.bought.text") == "6 pieces"
  })
}

test "a mistyped purchase is voided, and what it had covered is unclaimed" {
  with_server(() => {
    Family { host, ana, beto, .. } = start_family()
    _ = host.plan("pork", 12, ["10 lb masa"])
    anas = ana.promise("5 lb masa").int_at("id")
    _ = beto.promise("5 lb masa")
    typo = beto.buy("50 lb masa")
    id = typo.int_at("id")
    expect trims(typo) == [(anas, 0)]

    expect ana.void(id).status() == 403
    voided = beto.void(id)
    expect voided.status() == 200 and trims(voided) == []
    expect ["bought", "claimed", "unclaimed"].flat_map(field => host.column(field))
      == ["masa 0 mg", "masa 0 mg", "masa 4536000 mg"]
    expect host.get("/surplus").int_at("lines.size") == 0

    bring = ana.get("/bring")
    expect bring.text_at("relatives.2.bought.0.bought.text") == "22.68 kg (50 lb)"
    expect bring.int_at("relatives.2.bought.0.voided_by") == beto.id

    expect [beto, host, ana].map(person => person.void(id).status()) == [409, 409, 403]
    expect host.void(id + 1).status() == 404
      and start_gathering("Neighbor").void(id).status() == 404
    _ = beto.buy("5 lb masa")
    expect host.column("unclaimed") == ["masa 2268000 mg"]
  })
}

test "a wild purchase that the host has voided doesn't stand in a conversion's way" {
  with_server(() => {
    Family { host, ana, .. } = start_family()
    _ = host.plan("pork", 12, ["2 piece onion"])
    id = ana.buy("9999999 piece onion").int_at("id")
    expect host.convert("1 piece onion", 150).text_at("code") == "too_large"

    expect host.void(id).status() == 200
    expect host.convert("1 piece onion", 150).status() == 200
    expect host.column("need") == ["onion 300000 mg"] and host.column("bought") == ["onion 0 mg"]

    bring = host.get("/bring")
    expect bring.int_at("relatives.1.bought.0.bought.amount") == 9_999_999
    expect bring.int_at("relatives.1.bought.0.voided_by") == host.id
  })
}

test "a purchase that the buyer and the host void at once is voided by one of them" {
  set_time_limit(5m)
  with_server(() => {
    // The set-up is short, which lets the simulation try more.
    host = start_gathering()
    family = [host, host.invite("Ana")]
    _ = host.plan("pork", 12, ["10 piece onion"])
    id = family[1].buy("4 piece onion").int_at("id")

    statuses = simulate(only: [], () => tasks.map(family, person => person.void(id).status()))
    expect statuses.sorted() == [200, 409]
    expect host.get("/bring").int_at("relatives.1.bought.0.voided_by")
      == family[if statuses[0] == 200 { 0 } else { 1 }].id
  })
}

test "what the host records for Ana is Ana's, and leaves Beto's claim alone" {
  with_server(() => {
    Family { host, ana, beto, .. } = start_family()
    _ = host.plan("pork", 12, ["10 lb masa"])
    for person in [ana, beto] { _ = person.promise("5 lb masa") }

    reply = host.buy_for(ana.id, "5 lb masa", key: "receipt")
    expect reply.status() == 201 and trims(reply) == []
    id = reply.int_at("id")
    expect host.get("/bring").int_at("relatives.1.bought.0.purchase_id") == id
    expect host.to_buy() == ["Beto: 2268000 mg masa"]

    expect host.buy_for(ana.id, "5 lb masa", key: "receipt").body == reply.body
    expect host.get("/list").json_at("lines.0.purchases")
      == "[\{\"id\":{id},\"relative_id\":{ana.id},\"amount\":2268000}]"
    expect [beto, ana].map(person => person.void(id).status()) == [403, 200]
  })
}

test "only the host names another buyer, who has to be in the gathering" {
  with_server(() => {
    Family { host, ana, beto, cruz } = start_family()
    stranger = start_gathering("Neighbor").invite("Dora")
    _ = host.plan("pork", 12, ["10 lb masa"])
    _ = host.remove(cruz.id)
    before = host.every_view()

    for id in [ana.id, host.id, 999, cruz.id, stranger.id] {
      expect beto.buy_for(id, "1 lb masa").status() == 403
    }

    for id in [cruz.id, 999, stranger.id, 0, -1] {
      expect host.buy_for(id, "1 lb masa").status() == 404
    }

    expect host.every_view() == before
    for person in [beto, host] {
      expect person.buy_for(person.id, "1 lb masa").status() == 201
    }
  })
}

test "a key is its sender's, so Ana's purchase is another one if the host has recorded it too" {
  with_server(() => {
    Family { host, ana, beto, .. } = start_family()
    _ = host.plan("pork", 12, ["10 lb masa"])
    claim_ids = [ana, beto].map(person => person.promise("5 lb masa").int_at("id"))

    first = host.buy_for(ana.id, "5 lb masa", key: "receipt")
    second = ana.buy("5 lb masa", key: "receipt")
    expect trims(first) == [] and trims(second) == [(claim_ids[1], 0)]
    expect first.int_at("id") != second.int_at("id")
    expect host.get("/bring").int_at("relatives.1.bought.size") == 2
  })
}
