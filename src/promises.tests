import keys
import tasks
import server/scenarios
import ./scenes { Family, start_family, start_gathering, with_server }

with scenarios, Keys, keys.KeyChecks = scenes.fake_keys()

test "a claim gets no more than is unclaimed" {
  with_server(() => {
    Family { host, ana, .. } = start_family()
    _ = host.plan("pork", 24, ["3 lb lard"])

    expect ana.promise("16 oz Lard").int_at("amount") == 453_600
    expect host.column("unclaimed") == ["lard 907200 mg"]

    rest = host.promise("5 kg lard")
    expect rest.int_at("asked") == 5_000_000 and rest.int_at("amount") == 907_200
    expect ana.promise("1 g lard").text_at("code") == "nothing_unclaimed"
    expect host.column("claimed") == ["lard 1360800 mg"]
  })
}

test "a claim has to be for something on the list" {
  with_server(() => {
    host = start_gathering()
    _ = host.plan("pork", 24, ["300 g onion"])
    expect host.promise("2 piece onion").text_at("code") == "nothing_unclaimed"
    expect host.promise("2 g saffron").text_at("code") == "unknown_ingredient"
  })
}

test "a claim is released by its maker or the host" {
  with_server(() => {
    Family { host, ana, beto, .. } = start_family()
    _ = host.plan("pork", 24, ["2 kg masa"])
    (first, second) = (ana.promise("1 kg masa").int_at("id"), ana.promise("1 kg masa").int_at("id"))

    expect beto.delete("/claims/{first}").status() == 403
    expect ana.delete("/claims/{first}").status() == 204
    expect ana.delete("/claims/{first}").status() == 404
    expect host.delete("/claims/{second}").status() == 204
    expect host.column("unclaimed") == ["masa 2000000 mg"]
  })
}

test "relatives who claim at once don't get more than is needed" {
  with_server(() => {
    Family { host, ana, beto, cruz } = start_family()
    family = [ana, beto, cruz, host.invite("Dora")]
    _ = host.plan("pork", 24, ["10 piece onion"])

    replies = tasks.map_index(4, at => family[at].promise("4 piece onion"))
    granted = replies.filter(reply => reply.status() == 201).map(reply => reply.int_at("amount"))
    expect granted.sorted() == [2, 4, 4]
    expect host.column("claimed") == ["onion 10 piece"]
  })
}
