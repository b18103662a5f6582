// The host takes a relative off the gathering.
import keys
import tasks
import server/scenarios
import ./scenes { Family, Person, start_family, start_gathering, trims, with_server }

with scenarios, Keys, keys.KeyChecks = scenes.fake_keys()

fn names_in(viewer: Person, path: Str) -> List<Text> {
  reply = viewer.get(path)
  List.filled_by(reply.int_at("relatives.size"), at => reply.text_at("relatives.{at}.name"))
}

test "a removed relative is on no list, and what they had claimed is unclaimed" {
  with_server(() => {
    Family { host, ana, beto, cruz } = start_family()
    _ = host.plan("pork", 60, ["10 lb masa"])
    _ = ana.promise("4 lb masa")
    _ = beto.promise("6 lb masa")

    expect host.remove(beto.id).status() == 204
    for path in ["", "/bring"] { expect names_in(ana, path) == ["Abuela", "Ana", "Cruz"] }
    expect host.column("claimed") == ["masa 1814400 mg"]
    expect host.column("unclaimed") == ["masa 2721600 mg"]
    expect cruz.promise("6 lb masa").int_at("amount") == 2_721_600
  })
}

test "a removed relative's token ends, and their name goes to someone new" {
  with_server(() => {
    Family { host, ana, beto, .. } = start_family()
    _ = host.plan("pork", 60, ["10 lb masa"])
    _ = ana.promise("4 lb masa")
    _ = beto.promise("6 lb masa")
    _ = host.remove(beto.id)

    expect beto.get("/list").status() == 401 and beto.promise("1 lb masa").status() == 401
    expect host.remove(beto.id).status() == 404
    expect host.post("/relatives/{beto.id}/token").status() == 404

    added = host.post("/relatives", `{"name":"Beto"}`)
    expect added.status() == 201 and added.int_at("id") != beto.id
    expect names_in(host, "/bring") == ["Abuela", "Ana", "Cruz", "Beto"]
    expect host.to_buy() == ["Ana: 1814400 mg masa"]
    expect beto.get("/list").status() == 401

    // The name is taken again, until that Beto is removed too.
    expect host.post("/relatives", `{"name":"Beto"}`).text_at("code") == "name_taken"
    expect host.remove(added.int_at("id")).status() == 204
    expect host.invite("Beto").get("").status() == 200
  })
}

test "packs are released with their relative, and nobody else gets more" {
  with_server(() => {
    Family { host, ana, beto, .. } = start_family()
    _ = host.plan("pork", 60, ["10 lb masa"])
    _ = host.set_pack("4.4 lb masa")
    expect [ana, beto].map(person => person.promise("2 pack masa").int_at("packs")) == [2, 1]

    _ = host.remove(ana.id)
    expect host.to_buy() == ["Beto: 1 x 1995840 = 1995840 mg masa"]
    unclaimed = host.get("/unclaimed")
    expect unclaimed.int_at("lines.0.unclaimed.amount") == 2_540_160
    expect unclaimed.int_at("lines.0.packs") == 2
  })
}

test "trimmed claims don't grow back, and one that's trimmed to nothing is released too" {
  with_server(() => {
    Family { host, ana, beto, cruz } = start_family()
    pork = host.plan("pork", 60, ["12 piece onion"])
    ids = [ana, beto, cruz].map(person => person.promise("4 piece onion").int_at("id"))
    expect trims(host.resize(pork, 30)) == [(ids[1], 2), (ids[2], 0)]

    _ = host.remove(ana.id)
    expect host.to_buy() == ["Beto: 2 piece onion", "Cruz: 0 piece onion"]
    expect host.column("unclaimed") == ["onion 4 piece"]

    before = host.get("/list").body
    expect host.remove(cruz.id).status() == 204
    expect host.get("/list").body == before
    expect host.delete("/claims/{ids[2]}").status() == 404
  })
}

test "a removed relative's batch stays on the menu until the host cancels it" {
  with_server(() => {
    Family { host, ana, beto, .. } = start_family()
    beans = beto.plan("beans", 12, ["2 lb lard"])
    anas = ana.promise("2 lb lard").int_at("id")

    _ = host.remove(beto.id)
    expect host.get("/batches").text_at("batches.0.status") == "live"
    expect host.column("need") == ["lard 907200 mg"] and host.to_buy() == ["Ana: 907200 mg lard"]
    expect trims(host.cancel(beans)) == [(anas, 0)]
  })
}

test "a removal that's refused changes nothing" {
  with_server(() => {
    Family { host, ana, beto, .. } = start_family()
    neighbor = start_gathering("Neighbor")
    stranger = neighbor.invite("Dora")
    _ = host.plan("pork", 12, ["2 lb masa"])
    _ = beto.promise("1 lb masa")
    _ = host.promise("1 oz masa")
    before = [beto, stranger].map(viewer => viewer.every_view())

    expect [beto.id, ana.id, host.id].map(id => ana.remove(id).status()) == [403, 403, 403]
    expect [host.id, 999, stranger.id].map(id => host.remove(id).status()) == [409, 404, 404]
    expect neighbor.remove(beto.id).status() == 404
    expect Person { ..neighbor, gathering: host.gathering }.remove(beto.id).status() == 404
    expect [beto, stranger].map(viewer => viewer.every_view()) == before
  })
}

test "a removal frees one place in a full gathering" {
  set_time_limit(5m)
  with_server(() => {
    Family { host, cruz, .. } = start_family()
    for at in 4..500 { _ = host.invite("Cousin {at}") }
    expect host.post("/relatives", `{"name":"Dora"}`).text_at("code") == "over_quota"

    _ = host.remove(cruz.id)
    expect host.post("/relatives", `{"name":"Dora"}`).status() == 201
    expect host.post("/relatives", `{"name":"Eva"}`).text_at("code") == "over_quota"
  })
}

test "what a removed relative had bought still counts, and is still shown once it's void" {
  with_server(() => {
    Family { host, ana, beto, .. } = start_family()
    _ = host.plan("pork", 12, ["10 piece onion"])
    _ = ana.promise("4 piece onion")
    _ = beto.void(beto.buy("1 piece onion").int_at("id"))
    id = beto.buy("6 piece onion").int_at("id")
    expect not host.get("/bring").contains("left_behind")

    before = host.get("/list").body
    expect host.remove(beto.id).status() == 204
    expect host.get("/list").body == before

    new_beto = host.invite("Beto")
    bring = ana.get("/bring")
    expect names_in(ana, "/bring") == ["Abuela", "Ana", "Cruz", "Beto"]
    expect bring.int_at("relatives.3.bought.size") == 0 and bring.int_at("left_behind.size") == 2
    expect bring.int_at("left_behind.0.voided_by") == beto.id
    expect bring.json_at("left_behind.1")
      == `{"relative_id":3,"purchase_id":2,"ingredient":"onion","bought":{"amount":6,"unit":"piece","text":"6 pieces"}}`

    expect [beto, new_beto, host].map(person => person.void(id).status()) == [401, 403, 200]
    expect host.column("unclaimed") == ["onion 6 piece"]
    expect ana.get("/bring").int_at("left_behind.1.voided_by") == host.id
  })
}

test "a relative who claims and buys while they're being removed is left with no claim" {
  set_time_limit(5m)
  with_server(() => {
    Family { host, ana, beto, .. } = start_family()
    _ = host.plan("pork", 12, ["12 piece onion"])
    _ = beto.promise("3 piece onion")

    statuses = simulate(only: [], () => tasks.map_index(4, at => match at {
      0 => beto.promise("2 piece onion").status()
      1 => host.remove(beto.id).status()
      2 => beto.buy("1 piece onion").status()
      else => ana.promise("4 piece onion").status()
    }))

    // Each of Beto's writes is saved just if it came before his removal.
    expect statuses is [201 | 401, 204, 201 | 401, 201]
    bought = if statuses[2] == 201 { 1 } else { 0 }
    expect host.to_buy() == ["Ana: 4 piece onion"]
    expect host.column("bought") == ["onion {bought} piece"]
    expect host.column("unclaimed") == ["onion {8 - bought} piece"]
  })
}

test "two removals and a new token at once remove a relative once, and leave them no token" {
  set_time_limit(5m)
  with_server(() => {
    Family { host, beto, .. } = start_family()
    replies = simulate(only: [], () => tasks.map_index(3, at => {
      if at == 1 { host.post("/relatives/{beto.id}/token") } else { host.remove(beto.id) }
    }))

    expect [replies[0].status(), replies[2].status()].sorted() == [204, 404]
    if replies[1].status() != 404 {
      renewed = scenes.with_token("Beto", replies[1].text_at("token"))
      expect renewed.get(host.gathering).status() == 401
    }
  })
}

test "a purchase that the host records for Beto as he's removed is his, or isn't saved" {
  set_time_limit(5m)
  with_server(() => {
    Family { host, ana, beto, .. } = start_family()
    _ = host.plan("pork", 12, ["12 piece onion"])
    for person in [beto, ana] { _ = person.promise("6 piece onion") }

    statuses = simulate(only: [], () => tasks.map_index(3, at => match at {
      0 => host.buy_for(beto.id, "6 piece onion").status()
      1 => host.remove(beto.id).status()
      else => host.buy_for(ana.id, "2 piece onion").status()
    }))

    expect statuses is [201 | 404, 204, 201]
    expect host.to_buy() == ["Ana: 4 piece onion"]
    expect host.column("bought") == ["onion {if statuses[0] == 201 { 8 } else { 2 }} piece"]
    expect host.get("/bring").contains("left_behind") == (statuses[0] == 201)
  })
}
