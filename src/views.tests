import keys
import server/scenarios
import ./scenes { start_gathering, with_server }

with scenarios, Keys, keys.KeyChecks = scenes.fake_keys()

test "the list adds up the batches, and converts compatible units" {
  with_server(() => {
    host = start_gathering()
    pork = host.plan("pork", 24, ["1 kg masa", "1 lb lard", "1 cup broth"])
    _ = host.invite("Ana").plan("rajas", 12, ["500 g Masa", "8 oz lard", "1 l broth"])

    expect host.column("need") == ["broth 1240000 ul", "lard 680400 mg", "masa 1500000 mg"]
    expect host.get("/list").int_at("lines.2.shares.0.batch_id") == pork
  })
}

test "a weight, a volume and a count of one ingredient are separate lines" {
  with_server(() => {
    host = start_gathering()
    _ = host.plan("pork", 12, ["2 piece onion", "300 g onion", "1 cup onion"])
    expect host.column("need") == ["onion 300000 mg", "onion 240000 ul", "onion 2 piece"]
  })
}
