import keys
import server/scenarios
import ./scenes { start_gathering, with_server }

with scenarios, Keys, keys.KeyChecks = scenes.fake_keys()

test "any relative plans a batch, and everyone sees its recipe in base units" {
  with_server(() => {
    host = start_gathering()
    ana = host.invite("Ana")
    _ = host.plan("pork", 24, ["2 lb Masa"])
    id = ana.plan("rajas", 12, ["0.5 piece onion", "1 cup  MASA "])

    menu = host.get("/batches")
    expect menu.int_at("batches.1.id") == id and menu.text_at("batches.1.status") == "live"
    expect menu.json_at("batches.1.recipe.0") == `{"ingredient":"onion","amount":1,"unit":"piece"}`
    expect menu.json_at("batches.1.recipe.1") == `{"ingredient":"Masa","amount":240000,"unit":"ul"}`
  })
}

test "a batch with a bad recipe isn't saved" {
  with_server(() => {
    host = start_gathering()
    for bad in ["0 g salt", "-1 g salt", "0.0001 g salt", "1 pinch salt", "1 g  "] {
      expect host.try_plan("pork", 12, ["1 kg masa", bad]).status() == 400
    }

    expect host.try_plan("pork", 12, []).status() == 400
    expect host.try_plan("pork", 0, ["1 kg masa"]).status() == 400
    expect host.try_plan("pork", 12, ["1 kg masa", "2000000 kg salt"]).status() == 422
    expect host.get("/batches").int_at("batches.size") == 0
  })
}
