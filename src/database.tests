// These write as a route with a bug would, to see that the database refuses it.
import keys
import sql
import server/scenarios
import ./scenes { Family, run_sql, start_family, start_gathering, with_server }

with scenarios, Keys, keys.KeyChecks = scenes.fake_keys()

// A mistyped statement would fail too, so each test says just why the database should refuse it.
fn refusal_of(statement: sql.Statement) -> Text {
  run_sql(statement) catch e { return "{e.status}: {e}" }
  panic("the database accepted it")
}

fn expect_refused(statement: sql.Statement, rule: Str) {
  expect refusal_of(statement) == "500: it broke the rule {rule}"
}

fn expect_too_much_claimed(statement: sql.Statement) {
  expect_refused(statement, "promises_fit_the_scaled_need")
}

// For a table's `check`, whose failure doesn't give its name.
fn expect_check_fails(statement: sql.Statement) {
  expect refusal_of(statement) == "400: a value is invalid"
}

// The ingredients' ids are 1 to 4, in the order of the recipe. Every line is fully claimed, apart
// from manteca, which has a surplus.
fn claim_everything() {
  host = start_gathering()
  pork = host.plan("pork", 36, ["10 piece onion", "1 kg lard", "1 kg manteca", "1 piece cebolla"])
  _ = host.resize(pork, 18)
  _ = host.declare_same("cebolla", "onion")
  _ = host.buy("1 kg manteca")
  _ = host.buy("1 piece cebolla")
  expect host.promise("5 piece onion").int_at("amount") == 5
  expect host.promise("500 g lard").int_at("amount") == 500_000
}

test "the database refuses any change that leaves too much claimed" {
  with_server(() => {
    claim_everything()
    expect_too_much_claimed("update batch set status = 'canceled'")
    expect_too_much_claimed("update batch set tamales = 17")
    expect_too_much_claimed("delete from recipe_entry where ingredient_id = 4")
    expect_too_much_claimed("update ingredient set same_as = 2 where id = 3")
    expect_too_much_claimed("""
      insert into purchase (gathering_id, relative_id, ingredient_id, kind, amount)
      values (1, 1, 4, 'count', 1)
      """)
  })
}

fn add_promise(ingredient_id: Int, kind: Str, amount: Int, maker_id: Int = 1) -> sql.Statement {
  """
    insert into promise (gathering_id, relative_id, ingredient_id,
      asked_kind, asked_amount, kind, amount, is_trimmed)
    values (1, {maker_id}, {ingredient_id}, {kind}, {amount}, {kind}, {amount}, false)
    """
}

test "the database lets a claim take the last base unit, and no more" {
  with_server(() => {
    host = start_gathering()
    _ = host.plan("pork", 12, ["1 piece onion", "1 g onion", "1 g lard"])
    _ = start_gathering("Neighbor").plan("pork", 12, ["9 kg onion"])
    expect_too_much_claimed(add_promise(1, "weight", 1_001))
    expect_too_much_claimed(add_promise(1, "volume", 1))
    expect_too_much_claimed(add_promise(1, "count", 2))

    // The onion weighs 33,333.3 mg, which is rounded up.
    _ = host.convert("3 piece onion", 100)
    expect_too_much_claimed(add_promise(1, "weight", 34_335))
    run_sql(add_promise(1, "weight", 1_000))
    run_sql(add_promise(1, "count", 1))
    expect_too_much_claimed(add_promise(1, "weight", 1))
  })
}

test "the database refuses a conversion that leaves too much claimed" {
  with_server(() => {
    host = start_gathering()
    _ = host.plan("pork", 12, ["300 g onion"])
    _ = host.convert("1 piece onion", 150)
    _ = host.promise("2 piece onion")
    expect_too_much_claimed("update conversion set weight = weight + 1")
    expect_too_much_claimed("delete from conversion")
    run_sql("update conversion set weight = weight - 1")
  })
}

test "the database doesn't let a claim grow" {
  with_server(() => {
    host = start_gathering()
    _ = host.plan("pork", 12, ["9 piece onion"])
    _ = host.promise("5 piece onion")
    run_sql("update promise set amount = 3")
    expect_refused("update promise set amount = 4", "promise_never_grows")
    expect_refused("update promise set numerator = 1, denominator = 2", "exact_promise_never_grows")
  })
}

test "the database doesn't let a canceled batch come back" {
  with_server(() => {
    host = start_gathering()
    _ = host.cancel(host.plan("pork", 12, ["9 piece onion"]))
    expect_refused("update batch set status = 'live'", "only_live_batch_changes")
  })
}

test "the database refuses a chain of synonyms, or a conversion that's left on one" {
  with_server(() => {
    host = start_gathering()
    _ = host.plan("pork", 12, ["1 piece husk", "1 piece hoja", "1 piece totomoxtle"])
    _ = host.declare_same("husk", "hoja")
    _ = host.convert("1 piece totomoxtle", 2)
    expect_refused("update ingredient set same_as = 3 where id = 2", "synonym_is_of_main_name")
    expect_refused("update ingredient set same_as = 2 where id = 3", "conversion_is_of_main_name")
  })
}

test "the database refuses to change or delete a purchase" {
  with_server(() => {
    host = start_gathering()
    _ = host.plan("pork", 12, ["10 piece onion"])
    _ = host.buy("4 piece onion")
    expect_refused("update purchase set amount = 1", "purchase_stays_as_recorded")
    expect_refused("delete from purchase", "purchase_is_never_erased")
    expect host.column("bought") == ["onion 4 piece"]
  })
}

test "the database doesn't count a voided purchase, or let it come back or go" {
  with_server(() => {
    host = start_gathering()
    _ = host.plan("pork", 12, ["9 piece onion"])
    id = host.buy("9 piece onion").int_at("id")
    expect_refused("update purchase set voided_by = 1, amount = 1", "purchase_stays_as_recorded")

    _ = host.void(id)
    expect_refused("update purchase set voided_by = null", "voiding_is_final")
    expect_refused("delete from purchase", "purchase_is_never_erased")
    run_sql(add_promise(1, "count", 9))
  })
}

test "the database doesn't let a purchase be spent again" {
  with_server(() => {
    host = start_gathering()
    _ = host.plan("pork", 12, ["9 piece onion"])
    _ = host.promise("2 piece onion")
    _ = host.buy("3 piece onion")
    rule = "spent_purchase_stays_spent"
    expect_refused("update purchase set unspent_numerator = 2, unspent_denominator = 1", rule)
    expect_refused("update purchase set last_promise_id = 2", rule)
  })
}

fn add_packs(kind: Str, count: Int, size: Int) -> sql.Statement {
  """
    insert into promise (gathering_id, relative_id, ingredient_id,
      asked_kind, asked_amount, pack_amount, kind, amount, is_trimmed)
    values (1, 1, 1, {kind}, {count * size}, {size}, {kind}, {count * size}, false)
    """
}

test "the database lets only the newest claim pass the need, by less than one of its whole packs" {
  with_server(() => {
    host = start_gathering()
    _ = host.plan("pork", 12, ["101 piece husk"])
    expect_too_much_claimed(add_packs("count", 4, 50))
    expect_too_much_claimed(add_packs("count", 2, 101))
    expect_too_much_claimed(add_packs("weight", 1, 50))
    run_sql(add_packs("count", 3, 50))

    expect_too_much_claimed(add_promise(1, "count", 1))
    expect_too_much_claimed(add_packs("count", 1, 50))
    expect_too_much_claimed("update promise set amount = 149")
    expect_too_much_claimed("update recipe_entry set thousandths = 100000")
    expect_too_much_claimed("update batch set status = 'canceled'")
  })
}

test "the database weighs a pack by its conversion" {
  with_server(() => {
    host = start_gathering()
    _ = host.plan("pork", 12, ["640 g onion"])
    _ = host.convert("1 piece onion", 170)
    run_sql(add_packs("count", 4, 1))

    // Three onions would then be all that's needed.
    expect_too_much_claimed("update conversion set weight = 213333334")
    run_sql("update conversion set weight = 213333333")
  })
}

test "the database refuses a pack that's left on a synonym" {
  with_server(() => {
    host = start_gathering()
    _ = host.plan("pork", 12, ["1 piece husk", "1 piece hoja"])
    _ = host.set_pack("50 piece husk")

    expect_check_fails("update ingredient set same_as = 2 where id = 1")
    run_sql("update ingredient set same_as = 2, pack_kind = null, pack_amount = null where id = 1")
  })
}

fn mark_removed(id: Int) -> sql.Statement {
  "update relative set is_removed = true, token_hash = null where id = {id}"
}

test "the database leaves a removed relative no token, no claim and no way back" {
  with_server(() => {
    Family { host, beto, .. } = start_family()
    _ = host.plan("pork", 12, ["9 piece onion"])
    _ = beto.promise("2 piece onion")
    expect_refused(mark_removed(beto.id), "removal_leaves_no_promise")

    run_sql("delete from promise")
    expect_check_fails(mark_removed(host.id))
    expect_check_fails("update relative set is_removed = true where id = {beto.id}")
    run_sql(mark_removed(beto.id))
    expect beto.get("").status() == 401 and host.get("").int_at("relatives.size") == 3

    expect_refused(add_promise(1, "count", 1, beto.id), "promise_maker_is_not_removed")
    expect_refused(
      "update relative set is_removed = false, token_hash = '' where id = {beto.id}",
      "removal_is_final",
    )
  })
}

test "the database adds up scaled weights under all of an ingredient's names" {
  with_server(() => {
    host = start_gathering()
    _ = host.resize(host.plan("pork", 36, ["1 kg masa", "0.25 oz salt"]), 12)
    _ = host.resize(host.plan("pork", 36, ["1 kg harina"]), 24)
    _ = host.plan("pork", 12, ["0.25 oz salt", "0.25 oz salt"])
    _ = host.declare_same("harina", "masa")

    for (ingredient_id, need) in [(1, 1_000_000), (2, 2_363 + 7_088 * 2)] {
      expect_too_much_claimed(add_promise(ingredient_id, "weight", need + 1))
      run_sql(add_promise(ingredient_id, "weight", need))
    }
  })
}
