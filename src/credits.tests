import keys
import tasks
import server/scenarios
import ./scenes { Family, start_family, start_gathering, trims, with_server }

with scenarios, Keys, keys.KeyChecks = scenes.fake_keys()

test "a purchase goes toward the oldest promise first" {
  (bought, left) = each((5, [0, 3, 4]), (13, [0, 0, 0]))
  var promises = List.filled_by(3, id => ExactPart { id, relative_id: 1, grains: grains.of(4, 1) })
  var credits: List<Credit> = [
    Credit {
      id: 1,
      relative_id: 1,
      last_promise_id: 2,
      unit_size: 1,
      grains: grains.of(bought, 1),
    },
  ]

  spend_all(edit credits, edit promises)
  expect promises.map(part => part.grains) == left.map(amount => grains.of(amount, 1))
}

test "a conversion puts a purchase toward the claim that its buyer had made, and no later one" {
  claims_first = each(true, false)
  with_server(() => {
    Family { host, ana, beto, .. } = start_family()
    _ = host.plan("pork", 12, ["600 g onion"])
    if not claims_first { _ = ana.buy("2 piece onion") }
    _ = ana.promise("300 g onion")
    betos = beto.promise("300 g onion").int_at("id")
    if claims_first { _ = ana.buy("2 piece onion") }

    trimmed = trims(host.convert("2 piece onion", 300))
    if claims_first {
      expect trimmed == [] and host.to_buy() == ["Beto: 300000 mg onion"]
    } else {
      expect trimmed == [(betos, 0)]
      expect host.to_buy() == ["Ana: 300000 mg onion", "Beto: 0 mg onion"]
    }
  })
}

test "joining names puts what's left of a purchase toward its buyer's other claim" {
  with_server(() => {
    Family { host, ana, beto, .. } = start_family()
    _ = host.plan("pork", 12, ["3 lb lard"])
    _ = host.plan("sweet", 12, ["1 lb manteca"])
    _ = ana.promise("2 lb lard")
    _ = ana.promise("1 lb manteca")
    _ = beto.promise("1 lb lard")
    _ = ana.buy("2 lb manteca")

    expect trims(host.declare_same("manteca", "lard")) == []
    expect host.to_buy() == ["Ana: 453600 mg lard", "Beto: 453600 mg lard"]
    expect host.column("unclaimed") == ["lard 0 mg"]
  })
}

test "the oldest purchase goes first, so a newer one is left for a newer claim" {
  with_server(() => {
    host = start_gathering()
    _ = host.plan("pork", 12, ["900 g onion"])
    _ = host.promise("300 g onion")
    _ = host.buy("2 piece onion")
    _ = host.promise("450 g onion")
    _ = host.buy("2 piece onion")

    expect trims(host.convert("1 piece onion", 150)) == []
    expect host.to_buy() == ["Abuela: 150000 mg onion"]
  })
}

test "correcting a conversion credits nothing, and brings back nothing that was credited" {
  with_server(() => {
    host = start_gathering()
    _ = host.plan("pork", 12, ["9 kg onion", "9 kg cebolla", "9 kg leek"])
    for amount in ["100 g onion", "1 kg cebolla", "1 kg leek"] { _ = host.promise(amount) }
    for amount in ["2 piece onion", "2 piece leek"] { _ = host.buy(amount) }
    for grams in [150, 300] {
      for name in ["onion", "leek"] { _ = host.convert("1 piece {name}", grams) }
      expect host.to_buy() == ["Abuela: 1000000 mg cebolla", "Abuela: 700000 mg leek"]
    }

    // Two thirds of an onion met the first claim. The other four thirds now weigh 400 g.
    _ = host.declare_same("cebolla", "onion")
    _ = host.declare_same("leek", "onion")
    expect host.to_buy() == ["Abuela: 600000 mg onion", "Abuela: 700000 mg onion"]
  })
}

test "a voided purchase goes toward no claim" {
  with_server(() => {
    host = start_gathering()
    _ = host.plan("pork", 12, ["600 g onion"])
    _ = host.promise("300 g onion")
    _ = host.void(host.buy("2 piece onion").int_at("id"))
    _ = host.convert("1 piece onion", 150)
    expect host.to_buy() == ["Abuela: 300000 mg onion"]
  })
}

test "a purchase and a conversion at once meet the buyer's claim once, in either order" {
  set_time_limit(5m)
  with_server(() => {
    // The set-up is short, which lets the simulation try more.
    host = start_gathering()
    (ana, beto) = (host.invite("Ana"), host.invite("Beto"))
    _ = host.plan("pork", 12, ["900 g onion"])
    for person in [ana, beto] { _ = person.promise("450 g onion") }

    (bought, converted) = simulate(
      only: [],
      () => tasks.all(() => ana.buy("2 piece onion"), () => host.convert("1 piece onion", 150)),
    )

    expect trims(bought) == [] and trims(converted) == []
    expect host.to_buy() == ["Ana: 150000 mg onion", "Beto: 450000 mg onion"]
  })
}
