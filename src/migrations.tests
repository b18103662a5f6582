// The migrations lead to today's tables and rules.
import keys
import sql
import server/scenarios
import server/test_db
import ./main
import ./scenes { with_server }

with scenarios, Keys, keys.KeyChecks = scenes.fake_keys()

const tables: Sql = embed "tables.sql"

// Returns a line for each column, constraint and index of a schema, apart from the library's.
fn described(schema: Str) -> List<Text> {
  rows = test_db.rows("""
    select replace(relname || ': ' || part, {schema} || '.', '')
    from pg_class join pg_namespace on pg_namespace.oid = relnamespace
    cross join lateral (
      select concat_ws(' ', column_name, data_type, is_nullable, column_default)
      from information_schema.columns where table_schema = nspname and table_name = relname
      union all
      select pg_get_constraintdef(oid) from pg_constraint
      where conrelid = pg_class.oid and contype <> 't'
      union all
      select pg_get_indexdef(indexrelid) from pg_index where indrelid = pg_class.oid
    ) parts (part)
    where nspname = {schema} and relkind = 'r' and relname !~ '^(st_|acted_once)'
    order by 1
    """)
  rows.map(row => row[0] else panic("no part is null"))
}

test "the migrations build the tables of tables.sql" {
  beside_them =
    db.step("written", "create schema written; set local search_path = written; {tables}")
  test_db.run(main.main, steps + [beside_them], autostart: false, () => {
    expect described("public").size > 0 and described("public") == described("written")
  })
}

const rules_file: Str = embed "database.stet"

test "the migrations leave in force just the rules of database.stet" {
  with_server(() => {
    in_force =
      test_db.rows("select proname::text from pg_proc where proname ~ '^st_rule_' order by 1")
    names = rules_file.lines().filter_map(line => (try line.strip_prefix("pub const ")).cut(' ').0)
    expect in_force.filter_map(row => row[0]) == names.sorted().map(name => "st_rule_{name}")
  })
}
