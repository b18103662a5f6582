import keys
import tasks
import server/scenarios { Reply, anonymous, set_peer, wait }
import ./scenes { Family, admin, start_family, start_gathering, with_server, with_token }

with scenarios, Keys, keys.KeyChecks = scenes.fake_keys()

test "only the admin starts a gathering" {
  with_server(() => {
    body = `{"name":"Nochebuena","host":"Abuela"}`
    expect anonymous().post("/gatherings", body).status() == 401
    expect start_gathering().client.post("/gatherings", body).status() == 403
    expect admin().post("/gatherings", `{"name":" ","host":"Abuela"}`).status() == 400
    expect admin().post("/gatherings", body).status() == 201
  })
}

test "only the host adds relatives, and outsiders can't see them" {
  with_server(() => {
    host = start_gathering()
    ana = host.invite("Ana")
    expect ana.get("").text_at("relatives.1.name") == "Ana"
    expect ana.get("").int_at("your_id") == ana.id
    expect ana.post("/relatives", `{"name":"Beto"}`).status() == 403
    expect host.post("/relatives", `{"name":"Ana"}`).text_at("code") == "name_taken"
    expect start_gathering("Neighbor").client.get(host.gathering).status() == 404
    expect admin().get(host.gathering).status() == 404
  })
}

test "a new token ends the last one" {
  with_server(() => {
    Family { host, ana, .. } = start_family()
    expect ana.post("/relatives/{host.id}/token").status() == 403
    ana_again = with_token("Ana", host.post("/relatives/{ana.id}/token").text_at("token"))
    expect ana.get("").status() == 401

    expect host.post("/host-token").status() == 403
    host_again =
      with_token("Abuela", admin().post("{host.gathering}/host-token", "").text_at("token"))
    expect host.get("").status() == 401
    expect host_again.get(host.gathering).int_at("your_id") == host.id
    expect ana_again.get(host.gathering).int_at("your_id") == ana.id
  })
}

test "a stolen token can't undo its own replacement" {
  with_server(() => {
    host = start_gathering()

    // The thief signs in, and holds the request open until the admin has replaced the token.
    thief = host.slowly(1s)
    (stolen, replaced) = tasks.all(
      () => thief.post("/relatives/{host.id}/token", "\{    }"),
      () => {
        wait(500ms)
        admin().post("{host.gathering}/host-token", "")
      },
    )

    expect stolen.status() == 401
    expect with_token("Abuela", replaced.text_at("token")).get(host.gathering).status() == 200
  })
}

// One request that works for each route that a host can write with. The spaces are there to be
// slow.
table Write    | method: Str | path: Str            | body: Str {
  invite       | "POST"      | "/relatives"         | `{"name":"Dora"}`
  new_token    | "POST"      | "/relatives/2/token" | "    "
  remove       | "DELETE"    | "/relatives/2"       | "    "
  plan         | "POST"      | "/batches"           | `{"household":"a","filling":"b","tamales":1,"recipe":[{"ingredient":"c","quantity":1,"unit":"g"}]}`
  cancel       | "POST"      | "/batches/1/cancel"  | "    "
  resize       | "POST"      | "/batches/1/resize"  | `{"tamales":1}`
  combine      | "POST"      | "/batches/1/combine" | `{"batch_id":2}`
  declare_same | "POST"      | "/synonyms"          | `{"name":"cebolla","same_as":"onion"}`
  convert      | "POST"      | "/conversions"       | `{"ingredient":"onion","quantity":1,"unit":"piece","weighs":{"quantity":1,"unit":"g"}}`
  set_pack     | "POST"      | "/packs"             | `{"ingredient":"onion","quantity":1,"unit":"piece"}`
  promise      | "POST"      | "/claims"            | `{"ingredient":"onion","quantity":1,"unit":"piece"}`
  release      | "DELETE"    | "/claims/1"          | "    "
  buy          | "POST"      | "/purchases"         | `{"ingredient":"onion","quantity":1,"unit":"piece"}`
  void         | "POST"      | "/purchases/1/void"  | "    "
}

fn Write.send(self, sender: scenes.Person) -> Reply {
  sender.client.with_header("idempotency-key", @name)
    .call(@method, "{sender.gathering}{@path}", @body)
}

test "a write that's under way is saved just if its own token hasn't been replaced" {
  set_time_limit(5m)
  (write, is_replaced) = (each(Write.all), each(true, false))
  with_server(() => {
    Family { host, ana, .. } = start_family()
    for name in ["onion", "cebolla"] { _ = host.plan("pork", 12, ["4 piece {name}"]) }
    _ = ana.promise("1 piece onion")
    _ = ana.buy("1 piece cebolla")

    (reply, _) = tasks.all(
      () => write.send(host.slowly(1s)),
      () => {
        wait(500ms)
        if is_replaced {
          admin().post("{host.gathering}/host-token", "")
        } else {
          host.post("/relatives/{ana.id}/token")
        }
      },
    )

    expect if is_replaced { reply.status() == 401 } else { reply.status() < 300 }
  })
}

// The writes that don't need the host.
const anyones_writes: List<Write> = [:plan, :promise, :release, :buy, :void]

test "a write that's under way is saved just if its own relative hasn't been removed" {
  set_time_limit(5m)
  (write, is_removed) = (each(anyones_writes), each(true, false))
  with_server(() => {
    Family { host, ana, beto, .. } = start_family()
    _ = host.plan("pork", 12, ["4 piece onion"])
    _ = ana.promise("2 piece onion")
    _ = ana.buy("1 piece onion")

    (reply, after_removal) = tasks.all(
      () => write.send(ana.slowly(1s)),
      () => {
        wait(500ms)
        expect host.remove(if is_removed { ana.id } else { beto.id }).status() == 204
        host.get("/list").body
      },
    )

    expect if is_removed { reply.status() == 401 } else { reply.status() < 300 }
    expect (host.get("/list").body == after_removal) == is_removed
  })
}

test "nothing is bought with a token once its replacement has been answered" {
  set_time_limit(5m)
  with_server(() => {
    Family { host, ana, .. } = start_family()
    _ = host.plan("pork", 12, ["4 piece onion"])

    // Some of the purchases wait for the gathering's lock behind the replacement.
    (_, bought_by_then) = simulate(
      only: [],
      () => tasks.all(
        () => tasks.map_index(3, _ => ana.buy("1 piece onion")),
        () => {
          expect host.post("/relatives/{ana.id}/token").status() == 201
          host.column("bought")
        },
      ),
    )

    expect host.column("bought") == bought_by_then
  })
}

test "a crowd in one gathering doesn't keep another family waiting" {
  set_time_limit(5m)
  with_server(() => {
    (host, neighbor) = (start_gathering(), start_gathering("Neighbor"))
    _ = host.plan("pork", 12, ["100 piece onion"])
    crowd = List.filled_by(100, at => host.invite("Cousin {at}"))

    // The claims take turns, so they last for some 20 s.
    set_peer("sql", :slow(10ms))
    (replies, waited) = tasks.all(
      () => tasks.map(crowd, cousin => cousin.promise("1 piece onion")),
      () => {
        wait(1s)
        began = Clock.monotonic()
        expect neighbor.try_plan("pork", 12, ["1 kg masa"]).status() == 201
        Clock.monotonic() - began
      },
    )

    // The neighbor still waits for one claim to finish whenever it needs a connection.
    expect waited < 3s
    expect replies.all(reply => reply.status() == 201)
  })
}
