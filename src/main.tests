// Tests of the whole service.
import keys
import server/access_test { Customer }
import server/scenarios { Reply }
import server/test_db
import ./model { Model, Pledge, Pot, Stuff, Way, Word }
import ./scenes { Person, start_gathering, with_server }

with scenarios, Keys, keys.KeyChecks = scenes.fake_keys()

// Small numbers make the steps meet on the same rows.
type Few = Int where 1 <= it <= 6
type Pick = Int where 0 <= it <= 2
data Some { word: Word, way: Way, count: Few }

type Action =
  | plan(Few, Some)
  | cancel(Pick)
  | resize(Pick, Few)
  | combine(Pick, Pick)
  | promise(Pick, Some)
  | release(Pick)
  | buy(Pick, Some)
  | convert(Word, Few)
  | declare_same(Word, Word)

type Actions = List<Action> where it.size <= 16

fn Some.words(self) -> Text { "{@count} {@way.unit} {@word.name}" }
fn Some.stuff(self) -> Stuff { Stuff { word: @word, way: @way, amount: @count * @way.size } }

fn plan(edit model: Model, planner: Person, size: Int, recipe: [Some]) {
  words = recipe.map(entry => entry.words())
  model.pots.push(Pot {
    id: planner.plan("pork", size, words.map(text => text[..])),
    size,
    recipe_size: size,
    recipe: recipe.map(entry => Stuff { ..entry.stuff(), amount: entry.stuff().amount * 1000 }),
  })
}

fn expect_status(reply: Reply, is_allowed: Bool, success: Int = 200) {
  expect reply.status() == if is_allowed { success } else { 409 }
}

// Takes one step on both the server and the model.
fn act(edit model: Model, family: [Person], action: Action) {
  host = family[0]
  match action {
    :plan(size, entry) => plan(edit model, family[1], size, [entry])
    :cancel(at) => {
      expect_status(host.post("/batches/{model.pots[at].id}/cancel"), model.pots[at].is_live)
      model.pots[at].is_live = false
    }
    :resize(at, size) => {
      expect_status(host.resize(model.pots[at].id, size), model.pots[at].is_live)
      model.pots[at].size = size
    }
    :combine(kept, other) => if kept != other {
      are_live = model.pots[kept].is_live and model.pots[other].is_live
      expect_status(host.combine(model.pots[kept].id, model.pots[other].id), are_live)
      if are_live { model.combine(kept, other) }
    }
    :promise(who, asked) => {
      reply = family[who].promise(asked.words())
      has_room = model.spare(model.on_list(asked.stuff())) > 0
      expect_status(reply, has_room, 201)
      if has_room {
        model.pledges.push(Pledge {
          id: reply.int_at("id"),
          who: family[who].id,
          asked: asked.stuff(),
          left: asked.stuff(),
        })
      }
    }
    :release(at) => if model.pledges.get(at) is some(pledge) and pledge.left.amount > 0 {
      expect host.delete("/claims/{pledge.id}").status() == 204
      _ = model.pledges.remove(at)
    }
    :buy(who, bought) => {
      expect family[who].buy(bought.words()).status() == 201
      model.buy(family[who].id, bought.stuff())
    }
    :convert(word, grams) => {
      expect host.convert("1 piece {word.name}", grams).status() == 200
      model.piece_weights[model.main_word(word)] = grams * 1000
    }
    :declare_same(name, same_as) => {
      expect_status(host.declare_same(name.name, same_as.name), model.declare_same(name, same_as))
    }
  }

  model.trim()
}

fn expect_same_list(model: Model, list: Reply) {
  var at = 0
  for word in Word.all.sorted_by(word => word.name) {
    for way in Way.all {
      line = Stuff { word, way, amount: 0 }
      (need, bought) = (model.need(line), model.total(model.bought, line))
      if need == 0 and bought == 0 { continue }

      path = "lines.{at}"
      at += 1
      expect list.text_at("{path}.ingredient") == word.name
        and list.text_at("{path}.unit") == way.base_unit
      expect list.int_at("{path}.need") == need and list.int_at("{path}.bought") == bought
      expect list.int_at("{path}.unclaimed") - list.int_at("{path}.surplus") == model.spare(line)

      claims = List.filled_by(list.int_at("{path}.claims.size"), index => {
        (list.int_at("{path}.claims.{index}.id"), list.int_at("{path}.claims.{index}.amount"))
      })

      pledges = model.pledges.map(pledge => (pledge.id, model.total([pledge.left], line)))
      expect claims == pledges.filter(((_, amount)) => amount > 0)
    }
  }

  expect list.int_at("lines.size") == at
}

test "the server agrees with a plain model" (actions: Actions) {
  set_time_limit(10m)
  with_server(() => {
    host = start_gathering()
    family = [host, host.invite("Ana"), host.invite("Beto")]

    // It starts with every line fully claimed, so that most steps have something to trim.
    var model = Model {}
    everything = Word.all.flat_map(word => Way.all.map(way => Some { word, way, count: 3 }))
    for size in 3..=5 { plan(edit model, host, size, everything) }
    for who in 1..=2 {
      for entry in everything {
        act(edit model, family, :promise(who, Some { ..entry, count: 5 }))
      }
    }

    for action in actions {
      act(edit model, family, action)
      expect_same_list(model, host.get("/list"))
    }
  })
}

fn set_up_family(name: Str) -> Customer {
  host = start_gathering(name)
  cousin = host.invite("{name}'s cousin")
  _ = host.post("/relatives/{host.invite("{name}'s uncle").id}/token")

  (onion, cebolla) = ("{name}'s onion", "{name}'s cebolla")
  recipe = ["4 piece {onion}", "900 g {cebolla}", "1 kg {name}'s masa"]
  batches = List.filled_by(5, _ => cousin.plan("{name}'s pork", 12, recipe.map(text => text[..])))
  _ = host.convert("1 piece {onion}", 150)
  _ = host.declare_same(cebolla, onion)
  _ = host.combine(batches[0], batches[1])
  _ = host.resize(batches[0], 12)
  _ = host.post("/batches/{batches[2]}/cancel")
  _ = host.convert("1 cup {onion}", 160)
  _ = host.promise("1 tsp {onion}")
  _ = cousin.promise("1 piece {onion}")
  _ = cousin.buy("9 kg {name}'s masa")

  Customer {
    people: [host.client, cousin.client],
    refused: [
      (cousin.client, "POST /gatherings/:gathering/batches/:id/*"),
      (cousin.client, "POST /gatherings/:gathering/conversions"),
      (cousin.client, "POST /gatherings/:gathering/synonyms"),
      (cousin.client, "POST /gatherings/:gathering/relatives"),
    ],
    never_changes: [
      ([cousin.client], "select id, name, role, token_hash::text from relative"),
      ([cousin.client], "select * from conversion"),
      ([cousin.client], "select * from batch where id = any({batches})"),
      ([cousin.client], "select * from recipe_entry where batch_id = any({batches})"),
      ([cousin.client], "select * from ingredient where same_as is not null"),
    ],
  }
}

// This finds each route by itself, and fails if one family can see or change another's data.
test "each route keeps families apart" {
  set_time_limit(10m)
  access_test.run(
    with_server,
    set_up_family,
    // Only the admin can call these, which gatherings.tests tries.
    [:untested("POST /gatherings"), :untested("POST /gatherings/:gathering/host-token")],
    read_rows: test_db.rows,
  )
}
