// Compares what the server shows with what the model says that it should. Each record here has the
// fields of a reply that are compared.
import format { Flat }
import json { Json }
import server/scenarios { Reply }
import ./model { Model, Pledge, Pot, Receipt, Stuff, Way, Word, least }
import ./scenes { Person }

data Lines<T> { lines: List<T> }
Lines<T: Json> is Json

data Sized is Json { amount: Int, unit: Text }

fn sized(stuff: Stuff) -> Sized { Sized { amount: stuff.amount, unit: stuff.way.base_unit } }

fn words_by_name() -> List<Word> { Word.all.sorted_by(word => word.name) }

fn shown_lines(model: Model) -> List<Stuff> {
  words_by_name()
    .flat_map(word => Way.all.map(way => Stuff { word, way, amount: 0 }))
    .filter(line => model.need(line) > 0 or model.bought(line) > 0)
}

pub fn expect_same_views(model: Model, family: [Person], viewer: Person) {
  expect_same_list(model, viewer.get("/list"))
  expect_same_bring(model, family, viewer.get("/bring"))
  expect_same_unclaimed(model, viewer.get("/unclaimed"))
  expect_same_surplus(model, viewer.get("/surplus"))
  expect_same_packs(model, viewer.get("/ingredients"))
}

data Named is Json { name: Text, pack: Sized? }
data Pantry is Json { ingredients: List<Named> }

fn expect_same_packs(model: Model, reply: Reply) {
  expect json.decode<Pantry>(reply.body).ingredients
    == words_by_name()
      .filter(word => model.main_word(word) == word)
      .map(word => Named { name: word.name, pack: model.packs.get(word).map(pack => sized(pack)) })
}

data InPacks is Json { packs: Int?, pack: Sized? }

fn in_packs(pledge: Pledge) -> InPacks {
  packs = pledge.packs() else return InPacks { packs: none, pack: none }
  InPacks { packs, pack: pledge.pack.map(pack => sized(pack)) }
}

// For the reply to a claim.
pub fn expect_same_packs_granted(pledge: Pledge, reply: Reply) {
  expect json.decode<InPacks>(reply.body) == in_packs(pledge)
}

data Share is Json { batch_id: Int, amount: Int }
data Part is Json { id: Int, relative_id: Int, amount: Int }

data Listed is Json {
  ingredient: Text,
  unit: Text,
  need: Int,
  bought: Int,
  claimed: Int,
  unclaimed: Int,
  surplus: Int,
  shares: List<Share>,
  claims: List<Part>,
  purchases: List<Part>,
}

fn expect_same_list(model: Model, reply: Reply) {
  (all_listed, lines) = (json.decode<Lines<Listed>>(reply.body).lines, shown_lines(model))
  expect all_listed.map(each => (each.ingredient[..], each.unit[..]))
    == lines.map(line => (line.word.name, line.way.base_unit))

  for at, line in lines {
    listed = all_listed[at]
    expect listed.need == model.shown(model.need(line), line)
    expect listed.bought == model.shown(model.bought(line), line)
    expect listed.bought + listed.claimed == model.shown(model.covered(line), line)
    expect listed.unclaimed == max(model.spare(line), 0)
    expect listed.surplus == model.surplus(line)

    expect_shares(model, line, listed)
    expect_parts(
      model,
      line,
      listed.claimed,
      listed.claims,
      model.pledges
        .filter(each => model.is_on(each.left, line))
        .map(each => (each.id, each.who, model.left_of(each))),
    )
    expect_parts(
      model,
      line,
      listed.bought,
      listed.purchases,
      model.standing()
        .filter(each => model.is_on(each.stuff, line))
        .map(each => (each.id, each.who, model.exact(each.stuff))),
    )

    // A claim that comes to nothing isn't listed, but every purchase is.
    expect listed.claims.all(part => part.amount > 0)
    expect listed.purchases.size == model.standing().count(each => model.is_on(each.stuff, line))
  }
}

// Nothing says what order one batch's shares come in.
fn expect_shares(model: Model, line: Stuff, listed: Listed) {
  shares = listed.shares.sorted_by(share => (share.batch_id, share.amount))
  exact = model.pots.flat_map(
    pot => model.shares(pot, line).sorted().map(each => (pot.id, each, model.leeway(pot, line)))
  )
  expect shares.map(share => share.batch_id) == exact.map(each => each.0)
  expect shares.sum(share => share.amount) == listed.need
  for at, (_, slices, leeway) in exact {
    expect (model.per_unit(line) * shares[at].amount - slices).abs() < leeway
  }
}

// `exact` has the id, the owner and the amount of each part. One that's left out counts as nothing.
fn expect_parts(model: Model, line: Stuff, total: Int, parts: [Part], exact: [(Int, Int, i128)]) {
  expect parts.sum(part => part.amount) == total
  expect parts.map(part => (part.id, part.relative_id))
    == exact.filter(each => parts.any(part => part.id == each.0)).map(each => (each.0, each.1))

  for (id, _, slices) in exact {
    expect model.is_near(parts.first_where(part => part.id == id)?.amount else 0, slices, line)
  }
}

data ToBuy is Json {
  claim_id: Int,
  ingredient: Text,
  left: Sized,
  asked: Sized,
  is_trimmed: Bool,
  packs: Int?,
  pack: Sized?,
}

data Bought is Json { purchase_id: Int, ingredient: Text, bought: Sized, voided_by: Int? }
data Bringer is Json { id: Int, to_buy: List<ToBuy>, bought: List<Bought> }
data LeftBehind is Json { relative_id: Int, purchase: Flat<Bought> }
data Bringers is Json { relatives: List<Bringer>, left_behind: List<LeftBehind>? }

fn bought(model: Model, receipt: Receipt) -> Bought {
  Bought {
    purchase_id: receipt.id,
    ingredient: model.main_word(receipt.stuff.word).name,
    bought: sized(receipt.stuff),
    voided_by: receipt.voided_by,
  }
}

fn expect_same_bring(model: Model, family: [Person], reply: Reply) {
  bring = json.decode<Bringers>(reply.body)
  receipts = model.receipts.sorted_by(each => model.main_word(each.stuff.word).name)
  expect bring.relatives == family.sorted_by(person => person.id).map(person => Bringer {
    id: person.id,
    to_buy: model.pledges
      .filter(each => each.who == person.id)
      .map(each => ToBuy {
        claim_id: each.id,
        ingredient: model.main_word(each.asked.word).name,
        left: sized(each.left),
        asked: sized(each.asked),
        is_trimmed: each.is_trimmed,
        packs: in_packs(each).packs,
        pack: in_packs(each).pack,
      })
      .sorted_by(each => each.ingredient[..]),
    bought: receipts.filter(each => each.who == person.id).map(each => bought(model, each)),
  })

  left_behind = receipts
    .filter(each => not family.any(person => person.id == each.who))
    .map(each => LeftBehind { relative_id: each.who, purchase: Flat(bought(model, each)) })
  expect bring.left_behind == if left_behind.is_empty() { none } else { some(left_behind) }
}

data Unclaimed is Json { ingredient: Text, unclaimed: Sized, pack: Sized?, packs: Int? }

fn expect_same_unclaimed(model: Model, reply: Reply) {
  expected = shown_lines(model).filter(line => model.spare(line) > 0).map(line => {
    offered: Stuff? = if model.packs.get(line.word) is some(pack) and model.is_on(pack, line) {
      pack
    } else {
      none
    }

    Unclaimed {
      ingredient: line.word.name,
      unclaimed: sized(Stuff { ..line, amount: model.spare(line) }),
      pack: offered.map(pack => sized(pack)),
      packs: offered.map(pack => model.packs_for(pack, model.covered(line))),
    }
  })

  expect json.decode<Lines<Unclaimed>>(reply.body).lines == expected
}

data Taker is Json { batch_id: Int, extra_tamales: Int?, needs_conversion: Bool }
data Surplus is Json { ingredient: Text, surplus: Sized, could_use: List<Taker> }

fn expect_same_surplus(model: Model, reply: Reply) {
  expected = shown_lines(model).filter(line => model.surplus(line) > 0).map(line => Surplus {
    ingredient: line.word.name,
    surplus: sized(Stuff { ..line, amount: model.surplus(line) }),
    could_use: model.pots
      .filter(
        pot => pot.is_live and pot.recipe.any(stuff => model.main_word(stuff.word) == line.word)
      )
      .map(pot => taker(model, pot, line)),
  })

  expect json.decode<Lines<Surplus>>(reply.body).lines == expected
}

// The pot can grow until there would be something to buy, or it would pass the largest size.
fn taker(model: Model, pot: Pot, line: Stuff) -> Taker {
  lines = pot.recipe.map(stuff => model.line_of(stuff)).filter(each => each.word == line.word)
  if lines.any(each => each != line) {
    return Taker { batch_id: pot.id, extra_tamales: none, needs_conversion: true }
  }

  (others, bought) =
    (model.pots.filter(each => each.id != pot.id), model.shown(model.bought(line), line))
  too_many = least(
    size => size > 100_000
      or model.shown(model.need_of(others + [Pot { ..pot, size }], line), line) > bought
  )
  Taker { batch_id: pot.id, extra_tamales: too_many - 1 - pot.size, needs_conversion: false }
}

data Trim is Json { claim_id: Int, relative_id: Int, amount: Int, unit: Text }
data Trims is Json { trimmed: List<Trim> }

pub fn expect_same_trims(model: Model, trimmed: [Pledge], reply: Reply) {
  trims = json.decode<Trims>(reply.body).trimmed.sorted_by(trim => trim.claim_id)
  expect trims.map(trim => (trim.claim_id, trim.relative_id))
    == trimmed.map(pledge => (pledge.id, pledge.who))

  for at, pledge in trimmed {
    line = model.line_of(pledge.left)
    expect trims[at].unit == line.way.base_unit
    expect model.is_near(trims[at].amount, model.left_of(pledge), line)
  }
}

// For the reply to a claim or a purchase.
pub fn expect_same_amount(model: Model, slices: i128, line: Stuff, reply: Reply) {
  shown = json.decode<Sized>(reply.body)
  expect shown.unit == line.way.base_unit and model.is_near(shown.amount, slices, line)
}
