// Takes the same steps on the server and on the plain model of model.tests, and compares them after
// each.
import keys
import server/db
import server/scenarios { Reply }
import server/test_db
import ./model { Model, Pledge, Pot, Rate, Stuff, Way, Word }
import ./model_views {
  expect_same_amount, expect_same_packs_granted, expect_same_trims, expect_same_views,
}
import ./retired_sql
import ./scenes { Family, Person, start_family, with_server }

with scenarios, Keys, keys.KeyChecks = scenes.fake_keys()

// Small numbers make the steps meet on the same rows.
type Few = Int where 1 <= it <= 6
type Member = Int where 0 <= it <= 2

// A position in a list, which wraps around.
type Pick = Int where 0 <= it <= 23

// The sizes are from NOTES.md.
table Scoop | way: Way | size: Int {
  g         | :weighed | 1_000
  oz        | :weighed | 28_350
  tsp       | :poured  | 5_000
  cup       | :poured  | 240_000
  piece     | :counted | 1
  dozen     | :counted | 12
}

table Portion | digits: Str | thousandths: Int {
  one         | "1"         | 1_000
  two         | "2"         | 2_000
  three       | "3"         | 3_000
  five        | "5"         | 5_000
  half        | "0.5"       | 500
  third       | "0.333"     | 333
  generous    | "1.25"      | 1_250
}

type Heft = Scoop where it.way is :weighed

data Some { portion: Portion, scoop: Scoop, word: Word }

type Action =
  | plan(Few, Some)
  | cancel(Pick)
  | resize(Pick, Few)
  | resize_and_migrate(Pick, Few)
  | combine(Pick, Pick, Few?)
  | promise(Member, Some)
  | promise_packs(Member, Few, Word)
  | release(Member, Pick)
  | buy(Member, Some)
  | buy_packs(Member, Few, Word)
  | buy_for(recorder: Member, buyer: Member, Some)
  | buy_packs_for(recorder: Member, buyer: Member, Few, Word)
  | void(Member, Pick)
  | convert(Some, Portion, Heft)
  | set_pack(Some)
  | declare_same(Word, Word)
  | remove(Member)

type Actions = List<Action> where it.size <= 16

fn some_of(portion: Portion, scoop: Scoop, word: Word) -> Some { Some { portion, scoop, word } }
fn Some.words(self) -> Text { "{@portion.digits} {@scoop.name} {@word.name}" }

fn Some.thousandths(self) -> Stuff {
  Stuff { word: @word, way: @scoop.way, amount: @portion.thousandths * @scoop.size }
}

fn Some.stuff(self) -> Stuff { @thousandths().whole() }

fn Some.can_be_bought(self) -> Bool {
  @scoop.way is not :counted or @thousandths().amount % 1000 == 0
}

fn plan(edit model: Model, planner: Person, size: Int, recipe: [Some]) {
  words = recipe.map(entry => entry.words())
  model.pots.push(Pot {
    id: planner.plan("pork", size, words.map(text => text[..])),
    size,
    recipe_size: size,
    unscaled_size: size,
    recipe: recipe.map(entry => entry.thousandths()),
  })
}

fn expect_status(reply: Reply, is_allowed: Bool, success: Int = 200, refusal: Int = 409) {
  expect reply.status() == if is_allowed { success } else { refusal }
}

// Trims the model, as the server should have if it made the change.
fn expect_trims(edit model: Model, reply: Reply) {
  trimmed = model.trim()
  if reply.status() < 300 { expect_same_trims(model, trimmed, reply) } else { expect trimmed == [] }
}

// It's the newest claim, so it's trimmed at once, and refused if that leaves nothing.
fn expect_promise(edit model: Model, maker: Person, asked: Stuff, pack: Stuff?, reply: Reply) {
  line = model.line_of(asked)
  id = if reply.status() == 201 { reply.int_at("id") } else { -1 }
  model.pledges.push(Pledge { id, who: maker.id, asked, left: asked, pack })
  expect model.trim().all(pledge => pledge.id == id)
  made = model.pledges[model.pledges.size - 1]
  expect_status(reply, made.left.amount > 0, 201)
  if made.left.amount == 0 {
    _ = model.pledges.pop()
  } else {
    expect_same_amount(model, model.left_of(made), line, reply)
    expect_same_packs_granted(made, reply)
    expect model.is_near(reply.int_at("asked"), model.exact(asked), line)
    expect (reply.int_at("amount") < reply.int_at("asked")) == made.is_trimmed
  }
}

fn expect_purchase(edit model: Model, buyer: Person, bought: Stuff, reply: Reply) {
  model.buy(reply.int_at("id"), buyer.id, bought)
  expect_same_amount(model, model.exact(bought), model.line_of(bought), reply)
  expect_trims(edit model, reply)
}

fn expect_bought(edit model: Model, buyer: Person, bought: Some, reply: Reply) {
  expect_status(reply, bought.can_be_bought(), 201, 400)
  if bought.can_be_bought() { expect_purchase(edit model, buyer, bought.stuff(), reply) }
}

fn expect_packs_bought(edit model: Model, buyer: Person, count: Int, word: Word, reply: Reply) {
  pack =
    model.packs.get(model.main_word(word)) else return expect_status(reply, false, refusal: 422)
  is_clear = model.packs_to_bring(buyer.id, word)
    .all(shown => shown.amount == pack.amount and shown.way == pack.way)
  expect_status(reply, is_clear, 201)
  if is_clear {
    expect_purchase(edit model, buyer, Stuff { ..pack, amount: pack.amount * count }, reply)
  }
}

// Changes a need behind the server's back, and leaves the trimming to the migration.
fn resize_and_migrate(batch_id: Int, tamales: Int) {
  with db.Pool = db.new_pool(), db.Db = test_db.of_scene() {
    db.transaction(tx => {
      tx.execute("update batch set tamales = {tamales} where id = {batch_id} and status = 'live'")
      tx.execute("{retired_sql.trim_to_the_scaled_need}")
    })
  }
}

// Takes one step on both the server and the model.
fn act(edit model: Model, edit family: List<Person>, action: Action) {
  (host, before) = (family[0], copy model)
  match action {
    :plan(size, entry) => plan(edit model, family[1], size, [entry])
    :cancel(pick) => {
      edit pot = model.pots[pick % model.pots.size]
      reply = host.cancel(pot.id)
      expect_status(reply, pot.is_live)
      pot.is_live = false
      expect_trims(edit model, reply)
    }
    :resize(pick, size) => {
      edit pot = model.pots[pick % model.pots.size]
      reply = host.resize(pot.id, size)
      expect_status(reply, pot.is_live)
      pot.size = size
      expect_trims(edit model, reply)
    }
    :resize_and_migrate(pick, size) => {
      edit pot = model.pots[pick % model.pots.size]
      resize_and_migrate(pot.id, size)
      pot.size = size
      _ = model.trim()
    }
    :combine(first, second, size) => {
      (kept, other) = (first % model.pots.size, second % model.pots.size)
      reply = host.combine(model.pots[kept].id, model.pots[other].id, size)
      is_allowed = kept != other and model.pots[kept].is_live and model.pots[other].is_live
      expect_status(reply, is_allowed, refusal: if kept == other { 400 } else { 409 })
      if is_allowed {
        model.combine(kept, other)
        if size is some(tamales) { model.pots[kept].size = tamales }
      }

      expect_trims(edit model, reply)
    }
    :promise(who, wanted) => expect_promise(
      edit model,
      family[who],
      wanted.stuff(),
      none,
      family[who].promise(wanted.words()),
    )
    :promise_packs(who, count, word) => {
      reply = family[who].promise("{count} pack {word.name}")
      pack =
        model.packs.get(model.main_word(word)) else return expect_status(reply, false, refusal: 422)
      expect_promise(
        edit model,
        family[who],
        Stuff { ..pack, amount: pack.amount * count },
        pack,
        reply,
      )
    }
    :release(who, pick) => if not model.pledges.is_empty() {
      at = pick % model.pledges.size
      is_allowed = who == 0 or family[who].id == model.pledges[at].who
      expect_status(family[who].delete("/claims/{model.pledges[at].id}"), is_allowed, 204, 403)
      if is_allowed { _ = model.pledges.remove(at) }
    }
    :buy(who, bought) =>
      expect_bought(edit model, family[who], bought, family[who].buy(bought.words()))
    :buy_packs(who, count, word) => {
      reply = family[who].buy("{count} pack {word.name}")
      expect_packs_bought(edit model, family[who], count, word, reply)
    }
    :buy_for(who, buyer, bought) => {
      reply = family[who].buy_for(family[buyer].id, bought.words())
      if who != 0 and who != buyer { return expect_status(reply, false, refusal: 403) }
      expect_bought(edit model, family[buyer], bought, reply)
    }
    :buy_packs_for(who, buyer, count, word) => {
      reply = family[who].buy_for(family[buyer].id, "{count} pack {word.name}")
      if who != 0 and who != buyer { return expect_status(reply, false, refusal: 403) }
      expect_packs_bought(edit model, family[buyer], count, word, reply)
    }
    :void(who, pick) => if not model.receipts.is_empty() {
      edit receipt = model.receipts[pick % model.receipts.size]
      may_void = who == 0 or family[who].id == receipt.who
      is_allowed = may_void and receipt.voided_by is none
      reply = family[who].void(receipt.id)
      expect_status(reply, is_allowed, refusal: if may_void { 409 } else { 403 })
      if is_allowed { receipt.voided_by = family[who].id }
      expect_trims(edit model, reply)
    }
    :convert(measured, portion, heft) => {
      weight = some_of(portion, heft, measured.word)
      is_allowed = measured.scoop.way is not :weighed
      reply = host.weigh(measured.words(), portion.digits, heft.name)
      expect_status(reply, is_allowed, refusal: 400)
      if is_allowed {
        model.rates[(model.main_word(measured.word), measured.scoop.way)] = Rate {
          measured: measured.thousandths().amount,
          weight: weight.thousandths().amount,
        }
      }

      model.credit(before)
      expect_trims(edit model, reply)
    }
    :set_pack(pack) => {
      reply = host.set_pack(pack.words())
      expect_status(reply, pack.can_be_bought(), refusal: 400)
      if pack.can_be_bought() { model.packs[model.main_word(pack.word)] = pack.stuff() }
      expect_trims(edit model, reply)
    }
    :declare_same(name, same_as) => {
      reply = host.declare_same(name.name, same_as.name)
      expect_status(reply, model.declare_same(name, same_as))
      model.credit(before)
      expect_trims(edit model, reply)
    }
    :remove(who) => {
      expect_status(host.remove(family[who].id), who != 0, 204)
      if who == 0 { return }

      // Someone new takes their name, and their part in the later steps.
      model.remove(family[who].id)
      family[who] = host.invite(family[who].client.name)
    }
  }
}

// The first claims of the relatives in `by_the_pack` are made that way.
fn compare_with_model(actions: [Action], by_the_pack: [Int] = []) {
  with_server(() => {
    Family { host, ana, beto, cruz } = start_family()
    var family: List<Person> = [host, ana, beto, cruz]

    // It starts with every line fully claimed, so that most steps have something to trim.
    var model = Model {}
    everything =
      Word.all.flat_map(word => [Scoop.oz, :cup, :piece].map(scoop => some_of(:five, scoop, word)))
    for size, portion in [Portion.three, :two, :generous] {
      plan(edit model, host, size + 3, everything.map(entry => Some { ..entry, portion }))
    }

    for who in 1..=2 {
      for entry in everything {
        if by_the_pack.has(who) {
          act(edit model, edit family, :set_pack(Some {
            ..entry,
            portion: if who == 1 { :two } else { :three },
          }))

          act(edit model, edit family, :promise_packs(who, 2, entry.word))
        } else {
          act(edit model, edit family, :promise(who, entry))
        }
      }
    }

    for at, action in actions {
      act(edit model, edit family, action)
      expect_same_views(model, family, family[at % 3])
    }
  })
}

test "the server agrees with a plain model" (actions: Actions) {
  set_time_limit(10m)
  compare_with_model(actions)
}

table Shoppers | members: [Int] {
  ana          | [1]
  beto         | [2]
  both         | [1, 2]
}

test "the server agrees with the model when claims start out by the pack" (
  shoppers: Shoppers,
  actions: Actions,
) {
  set_time_limit(10m)
  compare_with_model(actions, shoppers.members)
}

// A quick run draws few lists, so this one takes every kind of step each time.
test "the server agrees with the model through a busy day" {
  set_time_limit(5m)
  compare_with_model([
    :buy(1, some_of(:half, :piece, :onion)),
    :buy(1, some_of(:one, :piece, :onion)),
    :convert(some_of(:three, :piece, :onion), :generous, :oz),
    :convert(some_of(:third, :cup, :cebolla), :two, :oz),
    :buy(2, some_of(:third, :oz, :onion)),
    :convert(some_of(:half, :piece, :onion), :one, :g),
    :buy(0, some_of(:five, :g, :onion)),
    :convert(some_of(:one, :dozen, :cebolla), :five, :oz),
    :declare_same(:cebolla, :onion),
    :convert(some_of(:two, :dozen, :onion), :third, :oz),
    :convert(some_of(:two, :dozen, :cebolla), :third, :oz),
    :declare_same(:cebolla, :onion),
    :resize(0, 1),
    :resize(1, 3),
    :combine(1, 0, none),
    :plan(3, some_of(:third, :tsp, :lard)),
    :release(1, 12),
    :release(0, 1),
    :promise(0, some_of(:five, :dozen, :cebolla)),
    :buy(1, some_of(:five, :cup, :lard)),
    :void(2, 3),
    :void(1, 3),
    :void(0, 3),
    :promise(2, some_of(:five, :cup, :lard)),
    :void(0, 0),
    :combine(2, 1, 5),
    :buy(2, some_of(:one, :dozen, :lard)),
    :cancel(2),
    :resize(2, 1),
  ])
}

// Ana buys more than she claimed of each kind under one name, and the lines join one at a time.
test "the server agrees with the model as lines join under earlier purchases" {
  set_time_limit(5m)
  compare_with_model([
    :buy(1, some_of(:half, :dozen, :onion)),
    :buy(1, some_of(:two, :piece, :onion)),
    :buy(2, some_of(:one, :dozen, :onion)),
    :buy(1, some_of(:five, :cup, :onion)),
    :buy(1, some_of(:generous, :cup, :onion)),
    :void(2, 2),
    :plan(1, some_of(:five, :dozen, :onion)),
    :promise(1, some_of(:three, :piece, :onion)),
    :convert(some_of(:three, :piece, :onion), :five, :oz),
    :convert(some_of(:third, :piece, :onion), :two, :oz),
    :convert(some_of(:three, :cup, :onion), :five, :g),
    :declare_same(:cebolla, :onion),
    :convert(some_of(:one, :piece, :onion), :five, :oz),
    :void(0, 0),
    :declare_same(:onion, :lard),
  ])
}

test "the server agrees with the model through a day of packs" {
  set_time_limit(5m)
  compare_with_model(
    [
      :buy(0, some_of(:one, :piece, :onion)),
      :buy(1, some_of(:one, :piece, :onion)),
      :buy(1, some_of(:one, :piece, :onion)),
      :set_pack(some_of(:half, :piece, :onion)),
      :set_pack(some_of(:generous, :oz, :cebolla)),
      :buy_packs(1, 1, :cebolla),
      :buy(1, some_of(:generous, :oz, :cebolla)),
      :convert(some_of(:three, :piece, :onion), :five, :oz),
      :convert(some_of(:three, :cup, :onion), :five, :g),
      :buy(1, some_of(:third, :g, :onion)),
      :resize(0, 6),
      :promise_packs(0, 6, :onion),
      :promise(2, some_of(:one, :g, :onion)),
      :buy_packs(2, 1, :onion),
      :buy(2, some_of(:three, :piece, :onion)),
      :convert(some_of(:one, :piece, :onion), :three, :oz),
      :void(0, 3),
      :declare_same(:cebolla, :onion),
      :release(1, 0),
      :promise_packs(2, 3, :cebolla),
      :set_pack(some_of(:third, :cup, :lard)),
      :declare_same(:onion, :lard),
      :cancel(1),
      :resize(0, 1),
    ],
    each(Shoppers.all).members,
  )
}

// The first Ana leaves purchases that have gone toward no claim, and the lines then join.
test "the server agrees with the model as relatives are removed" {
  set_time_limit(5m)
  compare_with_model(
    [
      :buy(1, some_of(:one, :dozen, :onion)),
      :buy(1, some_of(:third, :cup, :lard)),
      :buy(2, some_of(:one, :piece, :cebolla)),
      :void(1, 1),
      :convert(some_of(:three, :piece, :cebolla), :five, :oz),
      :resize(0, 1),
      :remove(0),
      :remove(1),
      :promise(1, some_of(:two, :oz, :onion)),
      :promise_packs(1, 2, :cebolla),
      :convert(some_of(:three, :piece, :onion), :five, :oz),
      :declare_same(:cebolla, :onion),
      :void(1, 0),
      :void(0, 0),
      :remove(2),
      :promise(2, some_of(:five, :dozen, :onion)),
      :remove(1),
      :cancel(1),
    ],
    each(Shoppers.all).members,
  )
}

// Grams and teaspoons don't divide by three, and nor does an ounce by four.
test "the server agrees with the model as scaled batches share their fractions" {
  set_time_limit(5m)
  compare_with_model(
    [
      :plan(3, some_of(:one, :g, :onion)),
      :plan(6, some_of(:one, :g, :onion)),
      :plan(3, some_of(:one, :tsp, :onion)),
      :plan(3, some_of(:two, :tsp, :cebolla)),
      :plan(4, some_of(:one, :oz, :onion)),
      :resize(3, 1),
      :resize(4, 1),
      :resize(5, 2),
      :resize(6, 2),
      :resize(7, 1),
      :resize(2, 1),
      :declare_same(:cebolla, :onion),
      :convert(some_of(:third, :tsp, :onion), :five, :g),
      :combine(7, 0, none),
      :combine(5, 3, 4),
      :cancel(7),
      :cancel(1),
      :buy(0, some_of(:five, :cup, :onion)),
      :convert(some_of(:three, :piece, :onion), :one, :g),
      :resize(2, 5),
    ],
    each(Shoppers.all).members,
  )
}

test "the migration to scaled needs trims claims just as the model does" {
  set_time_limit(5m)
  compare_with_model(
    [
      :resize_and_migrate(2, 4),
      :buy(0, some_of(:one, :g, :lard)),
      :void(0, 0),
      :convert(some_of(:three, :piece, :onion), :five, :oz),
      :convert(some_of(:third, :cup, :onion), :two, :oz),
      :declare_same(:cebolla, :onion),
      :buy(1, some_of(:one, :piece, :onion)),
      :promise(0, some_of(:five, :cup, :onion)),
      :resize_and_migrate(2, 1),
      :resize_and_migrate(1, 1),
      :resize_and_migrate(0, 2),
      :resize_and_migrate(0, 1),
    ],
    each(Shoppers.all).members,
  )
}

// The host's purchases for others have to be credited later too, as their lines join.
test "the server agrees with the model whoever records a purchase" {
  set_time_limit(5m)
  compare_with_model(
    [
      :buy_for(0, 1, some_of(:one, :dozen, :onion)),
      :buy_for(0, 2, some_of(:one, :oz, :lard)),
      :buy_for(1, 2, some_of(:one, :oz, :lard)),
      :buy_for(2, 0, some_of(:half, :piece, :lard)),
      :buy_for(2, 2, some_of(:third, :cup, :lard)),
      :set_pack(some_of(:one, :oz, :lard)),
      :buy_packs_for(0, 1, 1, :lard),
      :buy_packs_for(0, 2, 1, :lard),
      :buy_packs_for(1, 0, 1, :lard),
      :convert(some_of(:three, :piece, :onion), :five, :oz),
      :void(2, 0),
      :void(1, 0),
      :remove(2),
    ],
    each(Shoppers.all).members,
  )
}
