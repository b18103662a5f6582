// These write as a route with a bug would, to see that the database refuses it.
import keys
import sql
import server/scenarios
import server/test_db
import ./main
import ./retired_sql
import ./scenes { Family, Person, run_sql, start_family, start_gathering, with_server }

with scenarios, Keys, keys.KeyChecks = scenes.fake_keys()

// A mistyped statement would fail too, so this looks for the rule's name.
fn expect_refused(statement: sql.Statement, rule: Str = "promises_fit") {
  run_sql(statement) catch e {
    expect "{e}".contains(rule)
    return
  }

  panic("the database accepted it")
}

// The ingredients' ids are 1 to 4, in the order of the recipe. Every line is fully claimed, apart
// from manteca, which has a surplus.
fn claim_everything() {
  host = start_gathering()
  pork = host.plan("pork", 36, ["10 piece onion", "1 kg lard", "1 kg manteca", "1 piece cebolla"])
  _ = host.resize(pork, 18)
  _ = host.declare_same("cebolla", "onion")
  _ = host.buy("1 kg manteca")
  _ = host.buy("1 piece cebolla")
  expect host.promise("5 piece onion").int_at("amount") == 5
  expect host.promise("500 g lard").int_at("amount") == 500_000
}

test "the database refuses any change that leaves too much claimed" {
  with_server(() => {
    claim_everything()
    expect_refused("update batch set status = 'canceled'")
    expect_refused("update batch set tamales = 17")
    expect_refused("delete from recipe_entry where ingredient_id = 4")
    expect_refused("update ingredient set same_as = 2 where id = 3")
    expect_refused("""
      insert into purchase (gathering_id, relative_id, ingredient_id, kind, amount)
      values (1, 1, 4, 'count', 1)
      """)
  })
}

fn add_promise(ingredient_id: Int, kind: Str, amount: Int, maker_id: Int = 1) -> sql.Statement {
  """
    insert into promise (gathering_id, relative_id, ingredient_id,
      asked_kind, asked_amount, kind, amount, is_trimmed)
    values (1, {maker_id}, {ingredient_id}, {kind}, {amount}, {kind}, {amount}, false)
    """
}

test "the database lets a claim take the last base unit, and no more" {
  with_server(() => {
    host = start_gathering()
    _ = host.plan("pork", 12, ["1 piece onion", "1 g onion", "1 g lard"])
    _ = start_gathering("Neighbor").plan("pork", 12, ["9 kg onion"])
    expect_refused(add_promise(1, "weight", 1_001))
    expect_refused(add_promise(1, "volume", 1))
    expect_refused(add_promise(1, "count", 2))

    // The onion weighs 33,333.3 mg, which is rounded up.
    _ = host.convert("3 piece onion", 100)
    expect_refused(add_promise(1, "weight", 34_335))
    run_sql(add_promise(1, "weight", 1_000))
    run_sql(add_promise(1, "count", 1))
    expect_refused(add_promise(1, "weight", 1))
  })
}

test "the database refuses a conversion that leaves too much claimed" {
  with_server(() => {
    host = start_gathering()
    _ = host.plan("pork", 12, ["300 g onion"])
    _ = host.convert("1 piece onion", 150)
    _ = host.promise("2 piece onion")
    expect_refused("update conversion set weight = weight + 1")
    expect_refused("delete from conversion")
    run_sql("update conversion set weight = weight - 1")
  })
}

test "the database doesn't let a claim grow" {
  with_server(() => {
    host = start_gathering()
    _ = host.plan("pork", 12, ["9 piece onion"])
    _ = host.promise("5 piece onion")
    run_sql("update promise set amount = 3")
    expect_refused("update promise set amount = 4", "promise_never_grows")
    expect_refused("update promise set numerator = 1, denominator = 2", "exact_promise_never_grows")
  })
}

test "the database doesn't let a canceled batch come back" {
  with_server(() => {
    host = start_gathering()
    _ = host.cancel(host.plan("pork", 12, ["9 piece onion"]))
    expect_refused("update batch set status = 'live'", "only_live_batch_changes")
  })
}

test "the database refuses a chain of synonyms, or a conversion that's left on one" {
  with_server(() => {
    host = start_gathering()
    _ = host.plan("pork", 12, ["1 piece husk", "1 piece hoja", "1 piece totomoxtle"])
    _ = host.declare_same("husk", "hoja")
    _ = host.convert("1 piece totomoxtle", 2)
    expect_refused("update ingredient set same_as = 3 where id = 2", "synonym_is_of_main_name")
    expect_refused("update ingredient set same_as = 2 where id = 3", "conversion_is_of_main_name")
  })
}

test "the database doesn't count a voided purchase, or let it come back or go" {
  with_server(() => {
    host = start_gathering()
    _ = host.plan("pork", 12, ["9 piece onion"])
    id = host.buy("9 piece onion").int_at("id")
    expect_refused("update purchase set voided_by = 1, amount = 1", "purchase_stays_as_recorded")

    _ = host.void(id)
    expect_refused("update purchase set voided_by = null", "voiding_is_final")
    expect_refused("delete from purchase", "purchase_is_never_erased")
    run_sql(add_promise(1, "count", 9))
  })
}

const older_family: Sql = """
  insert into gathering (name) values ('Nochebuena');
  insert into relative (gathering_id, name, role, token_hash) values (1, 'Abuela', 'host', '')
  """

// Three batches each take 2 onions, 2 leeks and a tablespoon and a teaspoon of lard. The last
// release showed those as 1,000,002 mg of onion and of leek and 51,252 mg of lard, and they were
// all claimed.
const older_crumbs: Sql = """
  insert into ingredient (gathering_id, key, name, same_as) values
    (1, 'onion', 'onion', null), (1, 'lard', 'lard', null), (1, 'leek', 'leek', null),
    (1, 'cebolla', 'cebolla', 1);
  insert into conversion values
    (1, 1, 'count', 6000, 1000000000), (1, 2, 'volume', 240000000, 205000000),
    (1, 3, 'count', 6000, 1000000000);
  insert into batch (gathering_id, household, filling, status, tamales, recipe_tamales)
    select 1, 'García', 'pork', 'live', 12, 12 from generate_series(1, 3);
  insert into recipe_entry (gathering_id, batch_id, ingredient_id, kind, thousandths)
    select 1, batch.id, entry.* from batch, (values
      (1, 'count', 2000), (2, 'volume', 15000000), (2, 'volume', 5000000), (3, 'count', 2000)) entry;
  insert into purchase (gathering_id, relative_id, ingredient_id, kind, amount)
    values (1, 1, 3, 'count', 2);
  insert into promise (gathering_id, relative_id, ingredient_id,
      asked_kind, asked_amount, kind, amount, is_trimmed)
    values
      (1, 1, 1, 'count', 3, 'count', 3, false), (1, 1, 4, 'count', 3, 'count', 3, false),
      (1, 1, 1, 'weight', 2, 'weight', 2, false),
      (1, 1, 2, 'volume', 240000, 'volume', 60002, true),
      (1, 1, 3, 'weight', 666668, 'weight', 666668, false)
  """

// That release had only the first migrations, and the server runs the rest as it starts. The scene
// is given the host.
fn with_older_rows(rows: Sql, migrations: Size = 20, scene: fn(Person)) {
  test_db.run(main.main, Migrations.steps[..migrations], inserts: [older_family, rows], () => {
    token = scenes.admin().post("/gatherings/1/host-token", "").text_at("token")
    scene(Person { id: 1, client: scenes.with_token("Abuela", token), gathering: "/gatherings/1" })
  })
}

test "the crumbs that an older build let relatives claim are trimmed, newest first" {
  with_older_rows(older_crumbs, host => {
    expect host.to_buy() == [
      "Abuela: 60000 ul lard",
      "Abuela: 666666 mg leek",
      "Abuela: 3 piece onion",
      "Abuela: 3 piece onion",
      "Abuela: 0 mg onion",
    ]
    expect host.column("claimed") == ["lard 51250 mg", "leek 666666 mg", "onion 1000000 mg"]
    expect scenes.trims(host.buy("4 piece leek")) == []
    expect host.column("unclaimed") == ["lard 0 mg", "leek 0 mg", "onion 0 mg"]
  })
}

// Abuela claimed 300 g of onion, and then bought 2 pieces.
const older_purchase: Sql = """
  insert into ingredient (gathering_id, key, name) values (1, 'onion', 'onion');
  insert into batch (gathering_id, household, filling, status, tamales, recipe_tamales)
    values (1, 'García', 'pork', 'live', 12, 12);
  insert into recipe_entry (gathering_id, batch_id, ingredient_id, kind, thousandths)
    values (1, 1, 1, 'weight', 900000000);
  insert into promise (gathering_id, relative_id, ingredient_id,
      asked_kind, asked_amount, kind, amount, is_trimmed)
    values (1, 1, 1, 'weight', 300000, 'weight', 300000, false);
  insert into purchase (gathering_id, relative_id, ingredient_id, kind, amount)
    values (1, 1, 1, 'count', 2)
  """

test "an older build's purchase can be voided, but only a new one goes toward its claims" {
  with_older_rows(older_purchase, host => {
    _ = host.buy("1 piece onion")
    _ = host.convert("1 piece onion", 150)
    expect host.to_buy() == ["Abuela: 150000 mg onion"]
    expect host.void(1).status() == 200 and host.column("bought") == ["onion 150000 mg"]
  })
}

test "the database doesn't let a purchase be spent again" {
  with_server(() => {
    host = start_gathering()
    _ = host.plan("pork", 12, ["9 piece onion"])
    _ = host.promise("2 piece onion")
    _ = host.buy("3 piece onion")
    rule = "spent_purchase_stays_spent"
    expect_refused("update purchase set unspent_numerator = 2, unspent_denominator = 1", rule)
    expect_refused("update purchase set last_promise_id = 2", rule)
  })
}

fn add_packs(kind: Str, count: Int, size: Int) -> sql.Statement {
  """
    insert into promise (gathering_id, relative_id, ingredient_id,
      asked_kind, asked_amount, pack_amount, kind, amount, is_trimmed)
    values (1, 1, 1, {kind}, {count * size}, {size}, {kind}, {count * size}, false)
    """
}

test "the database lets only the newest claim pass the need, by less than one of its whole packs" {
  with_server(() => {
    host = start_gathering()
    _ = host.plan("pork", 12, ["101 piece husk"])
    expect_refused(add_packs("count", 4, 50))
    expect_refused(add_packs("count", 2, 101))
    expect_refused(add_packs("weight", 1, 50))
    run_sql(add_packs("count", 3, 50))

    expect_refused(add_promise(1, "count", 1))
    expect_refused(add_packs("count", 1, 50))
    expect_refused("update promise set amount = 149")
    expect_refused("update recipe_entry set thousandths = 100000")
    expect_refused("update batch set status = 'canceled'")
  })
}

test "the database weighs a pack by its conversion" {
  with_server(() => {
    host = start_gathering()
    _ = host.plan("pork", 12, ["640 g onion"])
    _ = host.convert("1 piece onion", 170)
    run_sql(add_packs("count", 4, 1))

    // Three onions would then be all that's needed.
    expect_refused("update conversion set weight = 213333334")
    run_sql("update conversion set weight = 213333333")
  })
}

test "the database refuses a pack that's left on a synonym" {
  with_server(() => {
    host = start_gathering()
    _ = host.plan("pork", 12, ["1 piece husk", "1 piece hoja"])
    _ = host.set_pack("50 piece husk")

    // The failure of a check doesn't give its name.
    expect_refused("update ingredient set same_as = 2 where id = 1", "a value is invalid")
    run_sql("update ingredient set same_as = 2, pack_kind = null, pack_amount = null where id = 1")
  })
}

test "an older build's gathering can be given a pack, and its claims stay ordinary" {
  with_older_rows(older_purchase, host => {
    _ = host.set_pack("100 g onion")
    _ = host.promise("9 pack onion")
    expect host.to_buy() == ["Abuela: 300000 mg onion", "Abuela: 6 x 100000 = 600000 mg onion"]
  })
}

fn mark_removed(id: Int) -> sql.Statement {
  "update relative set is_removed = true, token_hash = null where id = {id}"
}

test "the database leaves a removed relative no token, no claim and no way back" {
  with_server(() => {
    Family { host, beto, .. } = start_family()
    _ = host.plan("pork", 12, ["9 piece onion"])
    _ = beto.promise("2 piece onion")
    expect_refused(mark_removed(beto.id), "removal_leaves_no_promise")

    run_sql("delete from promise")
    expect_refused(mark_removed(host.id), "a value is invalid")
    expect_refused(
      "update relative set is_removed = true where id = {beto.id}",
      "a value is invalid",
    )
    run_sql(mark_removed(beto.id))
    expect beto.get("").status() == 401 and host.get("").int_at("relatives.size") == 3

    expect_refused(add_promise(1, "count", 1, beto.id), "promise_maker_is_not_removed")
    expect_refused(
      "update relative set is_removed = false, token_hash = '' where id = {beto.id}",
      "removal_is_final",
    )
  })
}

const older_names: Sql = """
  insert into ingredient (gathering_id, key, name) values
    (1, 'masa  harina', 'masa  harina'), (1, 'masa harina', 'masa harina'),
    (1, 'pig’s lard', 'pig’s lard');
  insert into batch (gathering_id, household, filling, status, tamales, recipe_tamales)
    values (1, 'García', 'pork', 'live', 12, 12);
  insert into recipe_entry (gathering_id, batch_id, ingredient_id, kind, thousandths)
    select 1, 1, id, 'weight', 453600000 from ingredient
  """

test "saved names that look alike stay apart until the host joins them" {
  with_older_rows(older_names, host => {
    for amount in ["1 g masa harina", "2 g masa   harina", "4 g pig's lard"] {
      _ = host.buy(amount)
    }

    expect host.column("bought")
      == ["masa  harina 2000 mg", "masa harina 1000 mg", "pig’s lard 4000 mg"]

    expect host.declare_same("masa  harina", "masa harina").status() == 200
    _ = host.plan("rajas", 12, ["1 lb masa   harina"])
    expect host.column("need") == ["masa harina 1360800 mg", "pig’s lard 453600 mg"]
  })
}

const older_invisible_name: Sql = """
  insert into ingredient (gathering_id, key, name) values
    (1, '\u{200b}', '\u{200b}'), (1, 'salt', 'salt')
  """

test "a saved name that has nothing to see can still be bought, and joined to one that has" {
  with_older_rows(older_invisible_name, host => {
    expect host.buy("1 g \u{200b}").status() == 201 and host.buy("1 g \u{feff}").status() == 400
    expect host.declare_same("\u{200b}", "salt").status() == 200
    expect host.column("bought") == ["salt 1000 mg"]
  })
}

// Two batches of 36 each take 1 kg of masa, and were resized to 12 and 24. An older build needed
// 1,000,001 mg, so it let Ana and Beto each claim a pack of 1 kg.
const older_thirds: Sql = """
  insert into relative (gathering_id, name, role, token_hash)
    values (1, 'Ana', 'relative', 'a'), (1, 'Beto', 'relative', 'b');
  insert into ingredient (gathering_id, key, name, pack_kind, pack_amount)
    values (1, 'masa', 'masa', 'weight', 1000000);
  insert into batch (gathering_id, household, filling, status, tamales, recipe_tamales)
    values (1, 'García', 'pork', 'live', 12, 36), (1, 'García', 'pork', 'live', 24, 36);
  insert into recipe_entry (gathering_id, batch_id, ingredient_id, kind, thousandths)
    select 1, id, 1, 'weight', 1000000000 from batch;
  insert into promise (gathering_id, relative_id, ingredient_id,
      asked_kind, asked_amount, pack_amount, kind, amount, is_trimmed)
    select 1, maker, 1, 'weight', 1000000, 1000000, 'weight', 1000000, false
    from generate_series(2, 3) maker
  """

test "the pack that an older build granted for a milligram is trimmed" {
  with_older_rows(older_thirds, migrations: 41, host => {
    expect host.column("need") == ["masa 1000000 mg"]
    expect host.to_buy() == ["Ana: 1 x 1000000 = 1000000 mg masa", "Beto: 0 x 1000000 = 0 mg masa"]
    expect [1, 2].map(at => host.get("/bring").json_at("relatives.{at}.to_buy.0.is_trimmed"))
      == ["false", "true"]
  })
}

test "the database adds up scaled weights under all of an ingredient's names" {
  with_server(() => {
    host = start_gathering()
    _ = host.resize(host.plan("pork", 36, ["1 kg masa", "0.25 oz salt"]), 12)
    _ = host.resize(host.plan("pork", 36, ["1 kg harina"]), 24)
    _ = host.plan("pork", 12, ["0.25 oz salt", "0.25 oz salt"])
    _ = host.declare_same("harina", "masa")

    for (ingredient_id, need) in [(1, 1_000_000), (2, 2_363 + 7_088 * 2)] {
      expect_refused(add_promise(ingredient_id, "weight", need + 1))
      run_sql(add_promise(ingredient_id, "weight", need))
    }
  })
}

// Changes a need behind the server's back, and leaves the trimming to the migration.
pub fn resize_and_migrate(batch_id: Int, tamales: Int) {
  with db.Pool = db.new_pool(), db.Db = test_db.of_scene() {
    db.transaction(tx => {
      tx.execute("update batch set tamales = {tamales} where id = {batch_id} and status = 'live'")
      tx.execute("{retired_sql.trim_to_the_scaled_need}")
    })
  }
}
