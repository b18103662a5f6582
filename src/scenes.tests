// Helpers for tests that run the real server beside an empty database, on a simulated network and
// clock.
import json
import keys { FakeKeys }
import sql
import server/db { Schema }
import server/scenarios { Reply, TestClient, as_user }
import server/test_db
import ./database
import ./main as server

const admin_token: Str = "the admin's token for tests"

// The test database accepts any client, so its password is empty.
pub fn fake_keys() -> FakeKeys {
  FakeKeys.with_keys([("DATABASE_URL", "".bytes), ("ADMIN_TOKEN", admin_token.bytes)])
}

pub fn with_server(scene: fn()) { test_db.run(server.main, database.Migrations.steps, scene) }

// Writes to the scene's database behind the server's back.
pub fn run_sql(statement: sql.Statement) {
  with db.Pool = db.new_pool(), db.Db = test_db.of_scene() { _ = db.execute(statement) }
}

pub fn with_token(name: Str, token: Str) -> TestClient {
  as_user(name).with_header("authorization", "Bearer {token}")
}

pub fn admin() -> TestClient { with_token("admin", admin_token) }

// A relative who is signed in. The paths that their methods take are inside their gathering.
pub data Person { id: Int, client: TestClient, gathering: Text }

pub fn Person.get(self, path: Str) -> Reply { @client.get("{@gathering}{path}") }

pub fn Person.delete(self, path: Str) -> Reply { @client.delete("{@gathering}{path}") }

pub fn Person.post(self, path: Str, body: Str = "") -> Reply {
  @client.post("{@gathering}{path}", body)
}

// The same person, whose requests are signed in at once but take this long to finish arriving.
pub fn Person.slowly(self, over: Duration) -> Person {
  Person { ..self, client: @client.with_slow_body(over) }
}

// Returns the host.
pub fn start_gathering(name: Str = "Abuela") -> Person {
  body = json.object().put("name", "{name}'s party").put("host", name).finish()
  reply = admin().post("/gatherings", body)
  Person {
    id: reply.int_at("host_id"),
    client: with_token(name, reply.text_at("token")),
    gathering: "/gatherings/{reply.int_at("id")}",
  }
}

pub fn Person.invite(self, name: Str) -> Person {
  reply = @post("/relatives", json.object().put("name", name).finish())
  Person {
    id: reply.int_at("id"),
    client: with_token(name, reply.text_at("token")),
    gathering: @gathering,
  }
}

pub data Family { host: Person, ana: Person, beto: Person, cruz: Person }

// Starts a gathering whose host is Abuela. Replies list them in the order of Family's fields.
pub fn start_family() -> Family {
  host = start_gathering()
  Family { host, ana: host.invite("Ana"), beto: host.invite("Beto"), cruz: host.invite("Cruz") }
}

pub fn Person.remove(self, relative_id: Int) -> Reply { @delete("/relatives/{relative_id}") }

// Turns "1.5 lb lard" into the JSON that a request has for it.
pub fn amount_json(words: Str) -> Text {
  (quantity, rest) = words.cut(' ')
  (unit, ingredient) = (rest else panic("there's no unit")).cut(' ')
  name = json.quote(ingredient else panic("there's no ingredient"))
  "\{\"ingredient\":{name},\"quantity\":{quantity},\"unit\":\"{unit}\"}"
}

pub fn Person.try_plan(self, filling: Str, tamales: Int, recipe: [Str]) -> Reply {
  @post(
    "/batches",
    """
      \{"household": "{@client.name}'s", "filling": "{filling}", "tamales": {tamales},
       "recipe": [{recipe.map(entry => amount_json(entry)).join(",")}]}
      """,
  )
}

// Returns the batch's id.
pub fn Person.plan(self, filling: Str, tamales: Int, recipe: [Str]) -> Int {
  @try_plan(filling, tamales, recipe).int_at("id")
}

// Returns one field of each line of the list, as in "lard 453600 mg".
pub fn Person.column(self, field: Str) -> List<Text> {
  list = @get("/list")
  List.filled_by(list.int_at("lines.size"), at => {
    line = "lines.{at}"
    "{list.text_at("{line}.ingredient")} {list.int_at("{line}.{field}")} {list.text_at("{line}.unit")}"
  })
}

// Returns what's left of each claim in /bring, as in "Ana: 2 piece onion". One by the pack also
// says how many, as in "Ana: 2 x 50 = 100 piece husks".
pub fn Person.to_buy(self) -> List<Text> {
  var found = List<Text>()
  bring = json.parse(@get("/bring").body)
  for relative in bring.at("relatives").items() {
    for entry in relative.at("to_buy").items() {
      var left = "{entry.at("left").at("amount").int()} {entry.at("left").at("unit").text()}"
      if entry.at("packs").opt_int() is some(packs) {
        left = "{packs} x {entry.at("pack").at("amount").int()} = {left}"
      }

      found.push("{relative.at("name").text()}: {left} {entry.at("ingredient").text()}")
    }
  }

  found
}

// Returns the reply of each route that reads, for a test to see that nothing has changed.
pub fn Person.every_view(self, except: [Str] = []) -> List<Text> {
  ["", "/batches", "/ingredients", "/list", "/bring", "/unclaimed", "/surplus"]
    .filter(path => not except.has(path))
    .map(path => @get(path).body)
}

// Nothing is short, and nothing is spare.
pub fn expect_no_crumbs(person: Person) {
  expect person.get("/unclaimed").json_at("lines") == "[]"
  expect person.get("/surplus").json_at("lines") == "[]"
}

pub fn Person.promise(self, amount: Str) -> Reply { @post("/claims", amount_json(amount)) }

pub fn Person.cancel(self, batch_id: Int) -> Reply { @post("/batches/{batch_id}/cancel") }

pub fn Person.resize(self, batch_id: Int, tamales: Int) -> Reply {
  @post("/batches/{batch_id}/resize", json.object().put("tamales", tamales).finish())
}

// Returns what a change left of each claim that it trimmed.
pub fn trims(reply: Reply) -> List<(Int, Int)> {
  List.filled_by(reply.int_at("trimmed.size"), at => {
    (reply.int_at("trimmed.{at}.claim_id"), reply.int_at("trimmed.{at}.amount"))
  })
}

pub fn Person.buy(self, amount: Str, key: Str? = none) -> Reply {
  @record(amount_json(amount), key)
}

pub fn Person.buy_for(self, buyer_id: Int, amount: Str, key: Str? = none) -> Reply {
  @record("{amount_json(amount).trim_suffix("}")},\"relative_id\":{buyer_id}}", key)
}

fn Person.record(self, body: Str, key: Str?) -> Reply {
  fresh_key = "{Random.below(1 << 50)}"
  @client.with_header("idempotency-key", key else fresh_key).post("{@gathering}/purchases", body)
}

pub fn Person.void(self, purchase_id: Int) -> Reply { @post("/purchases/{purchase_id}/void") }

// Says that an amount, such as "1 piece onion", weighs so many grams.
pub fn Person.convert(self, amount: Str, grams: Int) -> Reply { @weigh(amount, "{grams}", "g") }

pub fn Person.weigh(self, amount: Str, quantity: Str, unit: Str) -> Reply {
  weighs = "\{\"quantity\":{quantity},\"unit\":\"{unit}\"}"
  @post("/conversions", "{amount_json(amount).trim_suffix("}")},\"weighs\":{weighs}}")
}

pub fn Person.set_pack(self, amount: Str) -> Reply { @post("/packs", amount_json(amount)) }

pub fn Person.declare_same(self, name: Str, same_as: Str) -> Reply {
  @post("/synonyms", json.object().put("name", name).put("same_as", same_as).finish())
}

pub fn Person.combine(self, kept_id: Int, other_id: Int, tamales: Int? = none) -> Reply {
  body = json.object().put("batch_id", other_id).put("tamales", tamales).finish()
  @post("/batches/{kept_id}/combine", body)
}
