// The migrations lead to today's tables and rules, and what older builds saved still opens.
import keys
import sql
import server/scenarios
import server/test_db
import ./main
import ./scenes { Person, with_server }

with scenarios, Keys, keys.KeyChecks = scenes.fake_keys()

const tables: Sql = embed "tables.sql"

// Returns a line for each column, constraint and index of a schema, apart from the library's.
fn described(schema: Str) -> List<Text> {
  rows = test_db.rows("""
    select replace(relname || ': ' || part, {schema} || '.', '')
    from pg_class join pg_namespace on pg_namespace.oid = relnamespace
    cross join lateral (
      select concat_ws(' ', column_name, data_type, is_nullable, column_default)
      from information_schema.columns where table_schema = nspname and table_name = relname
      union all
      select pg_get_constraintdef(oid) from pg_constraint
      where conrelid = pg_class.oid and contype <> 't'
      union all
      select pg_get_indexdef(indexrelid) from pg_index where indrelid = pg_class.oid
    ) parts (part)
    where nspname = {schema} and relkind = 'r' and relname !~ '^(st_|acted_once)'
    order by 1
    """)
  rows.map(row => row[0] else panic("no part is null"))
}

test "the migrations build the tables of tables.sql" {
  beside_them =
    db.step("written", "create schema written; set local search_path = written; {tables}")
  test_db.run(main.main, steps + [beside_them], autostart: false, () => {
    expect described("public").size > 0 and described("public") == described("written")
  })
}

const rules_file: Str = embed "database.stet"

test "the migrations leave in force just the rules of database.stet" {
  with_server(() => {
    in_force =
      test_db.rows("select proname::text from pg_proc where proname ~ '^st_rule_' order by 1")
    names = rules_file.lines().filter_map(line => (try line.strip_prefix("pub const ")).cut(' ').0)
    expect in_force.filter_map(row => row[0]) == names.sorted().map(name => "st_rule_{name}")
  })
}

// ## Upgrades

// How many of the migrations an older build had. The first that it lacked is `add_voided_by` for
// one, and `add_scaled_recipes` for the other.
table OlderBuild      | step_count: Size {
  before_voids        | 20
  before_scaled_needs | 41
}

const older_family: Sql = """
  insert into gathering (name) values ('Nochebuena');
  insert into relative (gathering_id, name, role, token_hash) values (1, 'Abuela', 'host', '')
  """

// The rows are saved in that build's tables, and the server runs the other migrations as it starts.
// The scene is given the host.
fn with_older_rows(build: OlderBuild, rows: Sql, scene: fn(Person)) {
  test_db.run(main.main, steps[..build.step_count], inserts: [older_family, rows], () => {
    token = scenes.admin().post("/gatherings/1/host-token", "").text_at("token")
    scene(Person { id: 1, client: scenes.with_token("Abuela", token), gathering: "/gatherings/1" })
  })
}

// Three batches each take 2 onions, 2 leeks and a tablespoon and a teaspoon of lard. A build from
// before voids showed those as 1,000,002 mg of onion and of leek and 51,252 mg of lard, and they
// were all claimed.
const older_crumbs: Sql = """
  insert into ingredient (gathering_id, key, name, same_as) values
    (1, 'onion', 'onion', null), (1, 'lard', 'lard', null), (1, 'leek', 'leek', null),
    (1, 'cebolla', 'cebolla', 1);
  insert into conversion values
    (1, 1, 'count', 6000, 1000000000), (1, 2, 'volume', 240000000, 205000000),
    (1, 3, 'count', 6000, 1000000000);
  insert into batch (gathering_id, household, filling, status, tamales, recipe_tamales)
    select 1, 'García', 'pork', 'live', 12, 12 from generate_series(1, 3);
  insert into recipe_entry (gathering_id, batch_id, ingredient_id, kind, thousandths)
    select 1, batch.id, entry.* from batch, (values
      (1, 'count', 2000), (2, 'volume', 15000000), (2, 'volume', 5000000), (3, 'count', 2000)) entry;
  insert into purchase (gathering_id, relative_id, ingredient_id, kind, amount)
    values (1, 1, 3, 'count', 2);
  insert into promise (gathering_id, relative_id, ingredient_id,
      asked_kind, asked_amount, kind, amount, is_trimmed)
    values
      (1, 1, 1, 'count', 3, 'count', 3, false), (1, 1, 4, 'count', 3, 'count', 3, false),
      (1, 1, 1, 'weight', 2, 'weight', 2, false),
      (1, 1, 2, 'volume', 240000, 'volume', 60002, true),
      (1, 1, 3, 'weight', 666668, 'weight', 666668, false)
  """

test "the crumbs that an older build let relatives claim are trimmed, newest first" {
  with_older_rows(:before_voids, older_crumbs, host => {
    expect host.to_buy() == [
      "Abuela: 60000 ul lard",
      "Abuela: 666666 mg leek",
      "Abuela: 3 piece onion",
      "Abuela: 3 piece onion",
      "Abuela: 0 mg onion",
    ]
    expect host.column("claimed") == ["lard 51250 mg", "leek 666666 mg", "onion 1000000 mg"]
    expect scenes.trims(host.buy("4 piece leek")) == []
    expect host.column("unclaimed") == ["lard 0 mg", "leek 0 mg", "onion 0 mg"]
  })
}

// Abuela claimed 300 g of onion, and then bought 2 pieces.
const older_purchase: Sql = """
  insert into ingredient (gathering_id, key, name) values (1, 'onion', 'onion');
  insert into batch (gathering_id, household, filling, status, tamales, recipe_tamales)
    values (1, 'García', 'pork', 'live', 12, 12);
  insert into recipe_entry (gathering_id, batch_id, ingredient_id, kind, thousandths)
    values (1, 1, 1, 'weight', 900000000);
  insert into promise (gathering_id, relative_id, ingredient_id,
      asked_kind, asked_amount, kind, amount, is_trimmed)
    values (1, 1, 1, 'weight', 300000, 'weight', 300000, false);
  insert into purchase (gathering_id, relative_id, ingredient_id, kind, amount)
    values (1, 1, 1, 'count', 2)
  """

test "an older build's purchase can be voided, but only a new one goes toward its claims" {
  with_older_rows(:before_voids, older_purchase, host => {
    _ = host.buy("1 piece onion")
    _ = host.convert("1 piece onion", 150)
    expect host.to_buy() == ["Abuela: 150000 mg onion"]
    expect host.void(1).status() == 200 and host.column("bought") == ["onion 150000 mg"]
  })
}

test "an older build's gathering can be given a pack, and its claims stay ordinary" {
  with_older_rows(:before_voids, older_purchase, host => {
    _ = host.set_pack("100 g onion")
    _ = host.promise("9 pack onion")
    expect host.to_buy() == ["Abuela: 300000 mg onion", "Abuela: 6 x 100000 = 600000 mg onion"]
  })
}

const older_names: Sql = """
  insert into ingredient (gathering_id, key, name) values
    (1, 'masa  harina', 'masa  harina'), (1, 'masa harina', 'masa harina'),
    (1, 'pig’s lard', 'pig’s lard');
  insert into batch (gathering_id, household, filling, status, tamales, recipe_tamales)
    values (1, 'García', 'pork', 'live', 12, 12);
  insert into recipe_entry (gathering_id, batch_id, ingredient_id, kind, thousandths)
    select 1, 1, id, 'weight', 453600000 from ingredient
  """

test "saved names that look alike stay apart until the host joins them" {
  with_older_rows(:before_voids, older_names, host => {
    for amount in ["1 g masa harina", "2 g masa   harina", "4 g pig's lard"] {
      _ = host.buy(amount)
    }

    expect host.column("bought")
      == ["masa  harina 2000 mg", "masa harina 1000 mg", "pig’s lard 4000 mg"]

    expect host.declare_same("masa  harina", "masa harina").status() == 200
    _ = host.plan("rajas", 12, ["1 lb masa   harina"])
    expect host.column("need") == ["masa harina 1360800 mg", "pig’s lard 453600 mg"]
  })
}

const older_invisible_name: Sql = """
  insert into ingredient (gathering_id, key, name) values
    (1, '\u{200b}', '\u{200b}'), (1, 'salt', 'salt')
  """

test "a saved name that has nothing to see can still be bought, and joined to one that has" {
  with_older_rows(:before_voids, older_invisible_name, host => {
    expect host.buy("1 g \u{200b}").status() == 201 and host.buy("1 g \u{feff}").status() == 400
    expect host.declare_same("\u{200b}", "salt").status() == 200
    expect host.column("bought") == ["salt 1000 mg"]
  })
}

// Two batches of 36 each take 1 kg of masa, and were resized to 12 and 24. A build from before
// scaled needs wanted 1,000,001 mg, so it let Ana and Beto each claim a pack of 1 kg.
const older_thirds: Sql = """
  insert into relative (gathering_id, name, role, token_hash)
    values (1, 'Ana', 'relative', 'a'), (1, 'Beto', 'relative', 'b');
  insert into ingredient (gathering_id, key, name, pack_kind, pack_amount)
    values (1, 'masa', 'masa', 'weight', 1000000);
  insert into batch (gathering_id, household, filling, status, tamales, recipe_tamales)
    values (1, 'García', 'pork', 'live', 12, 36), (1, 'García', 'pork', 'live', 24, 36);
  insert into recipe_entry (gathering_id, batch_id, ingredient_id, kind, thousandths)
    select 1, id, 1, 'weight', 1000000000 from batch;
  insert into promise (gathering_id, relative_id, ingredient_id,
      asked_kind, asked_amount, pack_amount, kind, amount, is_trimmed)
    select 1, maker, 1, 'weight', 1000000, 1000000, 'weight', 1000000, false
    from generate_series(2, 3) maker
  """

test "the pack that an older build granted for a milligram is trimmed" {
  with_older_rows(:before_scaled_needs, older_thirds, host => {
    expect host.column("need") == ["masa 1000000 mg"]
    expect host.to_buy() == ["Ana: 1 x 1000000 = 1000000 mg masa", "Beto: 0 x 1000000 = 0 mg masa"]
    expect [1, 2].map(at => host.get("/bring").json_at("relatives.{at}.to_buy.0.is_trimmed"))
      == ["false", "true"]
  })
}
