import keys
import server/scenarios
import ./scenes { start_gathering, trims, with_server }

with scenarios, Keys, keys.KeyChecks = scenes.fake_keys()

test "a conversion puts a purchase toward the claim that its buyer had made, and no later one" {
  claims_first = each(true, false)
  with_server(() => {
    host = start_gathering()
    (ana, beto) = (host.invite("Ana"), host.invite("Beto"))
    _ = host.plan("pork", 12, ["600 g onion"])
    if not claims_first { _ = ana.buy("2 piece onion") }
    _ = ana.promise("300 g onion")
    betos = beto.promise("300 g onion").int_at("id")
    if claims_first { _ = ana.buy("2 piece onion") }

    trimmed = trims(host.convert("2 piece onion", 300))
    if claims_first {
      expect trimmed == [] and host.to_buy() == ["Beto: 300000 mg onion"]
    } else {
      expect trimmed == [(betos, 0)]
      expect host.to_buy() == ["Ana: 300000 mg onion", "Beto: 0 mg onion"]
    }
  })
}

test "joining names puts what's left of a purchase toward its buyer's other claim" {
  with_server(() => {
    host = start_gathering()
    (ana, beto) = (host.invite("Ana"), host.invite("Beto"))
    _ = host.plan("pork", 12, ["3 lb lard"])
    _ = host.plan("sweet", 12, ["1 lb manteca"])
    _ = ana.promise("2 lb lard")
    _ = ana.promise("1 lb manteca")
    _ = beto.promise("1 lb lard")
    _ = ana.buy("2 lb manteca")

    expect trims(host.declare_same("manteca", "lard")) == []
    expect host.to_buy() == ["Ana: 453600 mg lard", "Beto: 453600 mg lard"]
    expect host.column("unclaimed") == ["lard 0 mg"]
  })
}
