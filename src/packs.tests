import json
import keys
import tasks
import server/scenarios
import ./scenes {
  Family, Person, expect_no_crumbs, start_family, start_gathering, trims, with_server,
}

with scenarios, Keys, keys.KeyChecks = scenes.fake_keys()

// Returns the ingredients that have a pack, as in "husk: 50 piece".
fn packs_listed(person: Person) -> List<Text> {
  var found = List<Text>()
  pantry = json.parse(person.get("/ingredients").body)
  for ingredient in pantry.at("ingredients").items() {
    amount = ingredient.at("pack").at("amount").opt_int() else continue
    found.push("{ingredient.at("name").text()}: {amount} {ingredient.at("pack").at("unit").text()}")
  }

  found
}

// Returns the lines of /unclaimed, as in "140 piece husks: 3 x 50 piece".
fn unclaimed(person: Person) -> List<Text> {
  var found = List<Text>()
  reply = json.parse(person.get("/unclaimed").body)
  for line in reply.at("lines").items() {
    var text = "{in_words(line.at("unclaimed"))} {line.at("ingredient").text()}"
    if line.at("packs").opt_int() is some(packs) {
      text.add(": {packs} x {in_words(line.at("pack"))}")
    }

    found.push(text)
  }

  found
}

fn in_words(sized: json.Node) -> Text { "{sized.at("amount").int()} {sized.at("unit").text()}" }

test "the host says what a pack is, and a new one replaces it" {
  with_server(() => {
    host = start_gathering()
    _ = host.plan("pork", 60, ["10 lb masa", "1 lb lard"])
    _ = host.promise("5 lb masa")
    _ = host.buy("1 lb masa")
    showing_the_pack = ["/ingredients", "/unclaimed"]
    before = host.every_view(except: showing_the_pack)

    reply = host.set_pack("4.4 lb Masa")
    expect reply.status() == 200 and trims(reply) == []
    pantry = host.get("/ingredients")
    expect pantry.json_at("ingredients.0") == `{"name":"lard","synonyms":[],"conversions":[]}`
    expect pantry.json_at("ingredients.1.pack")
      == `{"amount":1995840,"unit":"mg","text":"1.996 kg (4.4 lb)"}`

    for (pack, listed) in [
      ("0.25 oz masa", "masa: 7088 mg"),
      ("0.5 dozen masa", "masa: 6 piece"),
      ("1 cup masa", "masa: 240000 ul"),
    ] {
      _ = host.set_pack(pack)
      expect packs_listed(host) == [listed] and host.every_view(except: showing_the_pack) == before
    }
  })
}

test "a request that's refused over a pack changes nothing" {
  with_server(() => {
    Family { host, ana, .. } = start_family()
    _ = host.plan("pork", 12, ["2 lb masa", "10 piece husks"])
    _ = host.set_pack("1 lb masa")
    before = host.every_view()

    expect ana.set_pack("2 lb masa").status() == 403
    expect host.set_pack("2.5 piece husks").status() == 400
    expect host.set_pack("2 pack masa").status() == 400
    expect host.set_pack("1 lb saffron").status() == 422
    expect host.set_pack("1000000.001 kg masa").text_at("code") == "too_large"
    expect ana.promise("1.5 pack masa").status() == 400
    expect ana.promise("1 pack husks").status() == 422
    expect ana.buy("1.5 pack masa").status() == 400
    expect ana.buy("1 pack husks").status() == 422
    expect ana.buy("1 pack saffron").text_at("code") == "unknown_ingredient"
    expect ana.buy("1 bag masa").status() == 400
    expect ana.try_plan("rajas", 12, ["1 pack masa"]).status() == 400
    expect host.convert("1 pack masa", 500).status() == 400
    expect host.weigh("1 piece masa", "1", "pack").status() == 400
    expect host.every_view() == before
  })
}

test "joined names have the pack of same_as, or else the other's" {
  with_server(() => {
    host = start_gathering()
    _ = host.plan("pork", 12, ["1 lb fat", "1 lb grasa", "1 lb lard", "1 lb manteca"])
    _ = host.set_pack("2 lb lard")
    _ = host.set_pack("1 cup manteca")

    _ = host.declare_same("manteca", "lard")
    _ = host.declare_same("grasa", "manteca")
    expect packs_listed(host) == ["lard: 907200 mg"]
    _ = host.declare_same("manteca", "fat")
    expect packs_listed(host) == ["fat: 907200 mg"]

    // Any of its names still works.
    _ = host.set_pack("1 lb grasa")
    expect packs_listed(host) == ["fat: 453600 mg"]
  })
}

test "a purchase by the pack is recorded as what the packs held then" {
  with_server(() => {
    host = start_gathering()
    _ = host.plan("pork", 12, ["900 g onion"])
    _ = host.promise("900 g onion")
    _ = host.set_pack("3 piece onion")
    bought = host.buy("2 pack onion")
    expect bought.int_at("amount") == 6 and bought.text_at("unit") == "piece"

    // They're still six pieces, which follow a conversion.
    _ = host.set_pack("1 kg onion")
    expect trims(host.convert("1 piece onion", 100)) == []
    expect host.get("/bring").text_at("relatives.0.bought.0.bought.text") == "6 pieces"
    expect host.to_buy() == ["Abuela: 300000 mg onion"]
  })
}

test "the limit on an amount applies to the contents of packs" {
  with_server(() => {
    host = start_gathering()
    _ = host.plan("pork", 12, ["1 kg masa", "1 kg onion"])
    _ = host.set_pack("1000 kg masa")
    _ = host.set_pack("1000 piece onion")
    _ = host.convert("1 piece onion", 1_000)

    for name in ["masa", "onion"] {
      for count in [1_001, 9_000_000_000_000_000] {
        expect host.promise("{count} pack {name}").text_at("code") == "too_large"
        expect host.buy("{count} pack {name}").text_at("code") == "too_large"
      }

      expect host.promise("1000 pack {name}").int_at("packs") == 1
      expect host.buy("1000 pack {name}").int_at("amount") == units.max_amount
    }
  })
}

// Ana and Beto each ask for two bags, where three would do. It returns the batch's id.
fn Family.claim_masa(self) -> Int {
  pork = @host.plan("pork", 60, ["10 lb masa"])
  _ = @host.set_pack("4.4 lb masa")
  expect unclaimed(@host) == ["4536000 mg masa: 3 x 1995840 mg"]

  expect @ana.promise("2 pack masa").int_at("packs") == 2
  expect @beto.promise("2 pack masa").body == """
    \{"id":2,"asked":3991680,"amount":1995840,"unit":"mg","packs":1,"pack":\{"amount":1995840,"unit":"mg","text":"1.996 kg (4.4 lb)"}}
    """
  pork
}

test "a claim gets the fewest packs that cover what's unclaimed" {
  with_server(() => {
    family = start_family()
    _ = family.claim_masa()
    expect ["claimed", "unclaimed", "surplus"].flat_map(field => family.host.column(field))
      == ["masa 5987520 mg", "masa 0 mg", "masa 0 mg"]
    expect family.cruz.promise("1 lb masa").status() == 409
    expect family.cruz.promise("1 pack masa").text_at("code") == "nothing_unclaimed"
  })
}

test "the newest claim is trimmed first, by whole packs, and doesn't grow back" {
  with_server(() => {
    family = start_family()
    (host, pork) = (family.host, family.claim_masa())

    expect trims(host.resize(pork, 54)) == []
    expect trims(host.resize(pork, 48)) == [(2, 0)]
    expect host.to_buy() == ["Ana: 2 x 1995840 = 3991680 mg masa", "Beto: 0 x 1995840 = 0 mg masa"]
    expect trims(host.resize(pork, 24)) == [(1, 1_995_840)]
    expect trims(host.resize(pork, 60)) == []
    expect unclaimed(host) == ["2540160 mg masa: 2 x 1995840 mg"]
    expect host.to_buy() == ["Ana: 1 x 1995840 = 1995840 mg masa", "Beto: 0 x 1995840 = 0 mg masa"]
  })
}

test "buying the packs that were claimed trims nobody, and the rest of the last one is surplus" {
  with_server(() => {
    family = start_family()
    Family { host, ana, beto, .. } = family
    _ = family.claim_masa()

    expect trims(beto.buy("1 pack masa")) == [] and trims(ana.buy("2 pack masa")) == []
    expect host.to_buy() == []
    expect host.get("/surplus").int_at("lines.0.surplus.amount") == 1_451_520
    _ = host.set_pack("2 lb masa")
    expect host.column("bought") == ["masa 5987520 mg"]
  })
}

test "a claim that has part of a pack left is an ordinary one, while that lasts" {
  with_server(() => {
    Family { host, ana, beto, cruz } = start_family()
    _ = host.plan("pork", 12, ["140 piece husks"])
    _ = host.set_pack("50 piece husks")
    expect ana.promise("30 piece husks").body == `{"id":1,"asked":30,"amount":30,"unit":"piece"}`
    expect beto.promise("3 pack husks").int_at("packs") == 3

    expect trims(cruz.buy("10 piece husks")) == [(2, 100)]
    expect host.to_buy() == ["Ana: 30 piece husks", "Beto: 2 x 50 = 100 piece husks"]
    expect trims(beto.buy("20 piece husks")) == []
    expect host.to_buy() == ["Ana: 30 piece husks", "Beto: 80 piece husks"]
    expect not host.get("/bring").body.contains("pack")
    expect trims(cruz.buy("5 piece husks")) == [(2, 75)]
    expect host.to_buy() == ["Ana: 30 piece husks", "Beto: 75 piece husks"]

    _ = beto.buy("25 piece husks")
    expect trims(cruz.buy("5 piece husks")) == []
    expect host.to_buy() == ["Ana: 30 piece husks", "Beto: 1 x 50 = 50 piece husks"]
  })
}

test "packs of pieces follow a conversion" {
  with_server(() => {
    Family { host, ana, .. } = start_family()
    _ = host.plan("pork", 12, ["640 g onion"])
    _ = host.set_pack("1 piece onion")
    expect not host.get("/unclaimed").body.contains("pack")
    expect ana.promise("4 pack onion").status() == 409

    _ = host.convert("1 piece onion", 170)
    expect unclaimed(host) == ["640000 mg onion: 4 x 1 piece"]
    expect ana.promise("5 pack onion").int_at("packs") == 4
    expect trims(host.convert("1 piece onion", 220)) == [(1, 660_000)]
    expect host.to_buy() == ["Ana: 3 x 1 = 3 piece onion"]

    // Part of a pack is gone, so the claim no longer passes the need.
    expect trims(ana.buy("10 g onion")) == [(1, 630_000)]
    expect host.to_buy() == ["Ana: 630000 mg onion"]
  })
}

test "claims keep their own packs when their names are joined" {
  with_server(() => {
    Family { host, ana, beto, .. } = start_family()
    _ = host.plan("pork", 12, ["3 lb lard"])
    _ = host.plan("sweet", 12, ["2 lb manteca"])
    for pack in ["2 lb lard", "1 lb manteca"] { _ = host.set_pack(pack) }
    _ = ana.promise("2 pack lard")
    _ = beto.promise("2 pack manteca")

    expect trims(host.declare_same("manteca", "lard")) == [(2, 453_600)]
    expect host.to_buy()
      == ["Ana: 2 x 907200 = 1814400 mg lard", "Beto: 1 x 453600 = 453600 mg lard"]
    expect packs_listed(host) == ["lard: 907200 mg"]
  })
}

test "a claim keeps its pack when the host replaces it" {
  with_server(() => {
    Family { host, ana, .. } = start_family()
    _ = host.plan("pork", 12, ["6 lb lard"])
    _ = host.set_pack("2 lb lard")
    _ = ana.promise("2 pack lard")
    _ = host.set_pack("1 lb lard")
    expect host.to_buy() == ["Ana: 2 x 907200 = 1814400 mg lard"]
    expect unclaimed(host) == ["907200 mg lard: 2 x 453600 mg"]

    expect ana.buy("2 pack lard").status() == 409
    bought = ana.buy("2 lb lard")
    expect bought.int_at("amount") == 907_200
    expect host.to_buy() == ["Ana: 1 x 907200 = 907200 mg lard"]
    _ = ana.void(bought.int_at("id"))
    expect unclaimed(host) == ["1814400 mg lard: 4 x 453600 mg"]
    expect host.to_buy() == ["Ana: 1 x 907200 = 907200 mg lard"]
  })
}

test "nobody gets or keeps a pack for a fraction of a milligram that the list doesn't show" {
  with_server(() => {
    Family { host, ana, beto, .. } = start_family()
    _ = host.plan("pork", 12, ["1 kg onion"])
    _ = host.convert("6 piece onion", 1_000)
    _ = host.set_pack("833333 mg onion")

    // That leaves 833,333.3 mg.
    _ = ana.promise("1 piece onion")
    expect unclaimed(host) == ["833333 mg onion: 1 x 833333 mg"]
    expect beto.promise("2 pack onion").int_at("packs") == 1
    expect ana.promise("1 pack onion").text_at("code") == "nothing_unclaimed"
    expect trims(host.buy("833333 mg onion")) == [(2, 0)]
    expect host.column("unclaimed") == ["onion 0 mg"]
  })
}

test "packs are offered only on their own line, and not for what rounding adds to it" {
  with_server(() => {
    host = start_gathering()
    _ = host.plan("pork", 12, ["2 piece onion", "1 cup onion"])
    _ = host.set_pack("1 piece onion")
    expect unclaimed(host) == ["240000 ul onion", "2 piece onion: 2 x 1 piece"]

    _ = host.convert("6 piece onion", 1_000)
    expect unclaimed(host) == ["333334 mg onion: 2 x 1 piece", "240000 ul onion"]
    expect host.promise("3 pack onion").int_at("packs") == 2
    expect unclaimed(host) == ["240000 ul onion"]
  })
}

test "the list can be read with the lightest pack, or one that's too heavy to claim" {
  with_server(() => {
    host = start_gathering()
    _ = host.plan("pork", 12, ["1000000 kg salt"])
    _ = host.set_pack("1 piece salt")
    _ = host.weigh("1000000000000 piece salt", "0.001", "mg")
    expect host.get("/unclaimed").body.contains(`"packs":1000000000000000000000000000}`)

    _ = host.set_pack("1000000000000 piece salt")
    expect host.weigh("0.001 piece salt", "1000000", "kg").status() == 200
    expect unclaimed(host) == ["1000000000000 mg salt: 1 x 1000000000000 piece"]
    expect host.promise("1 pack salt").text_at("code") == "too_large"
  })
}

test "packs that weigh less than a milligram are counted exactly" {
  with_server(() => {
    host = start_gathering()
    pork = host.plan("pork", 14, ["140 piece seeds"])
    _ = host.set_pack("50 piece seeds")
    _ = host.weigh("1000 piece seeds", "1", "mg")

    expect unclaimed(host) == ["1 mg seeds: 3 x 50 piece"]
    expect host.promise("5 pack seeds").int_at("packs") == 3
    _ = host.resize(pork, 10)
    expect host.to_buy() == ["Abuela: 2 x 50 = 100 piece seeds"]
  })
}

test "claims that race each other and a new pack pass the need by less than one pack" {
  set_time_limit(5m)
  with_server(() => {
    Family { host, ana, beto, .. } = start_family()
    _ = host.plan("pork", 12, ["140 piece husks"])
    _ = host.set_pack("50 piece husks")

    (first, second, _) = simulate(
      only: [],
      () => tasks.all(
        () => ana.promise("2 pack husks"),
        () => beto.promise("2 pack husks"),
        () => host.set_pack("60 piece husks"),
      ),
    )

    // Whoever comes first gets two packs, and the other gets one.
    replies = [first, second].sorted_by(reply => reply.int_at("id"))
    expect replies.map(reply => reply.int_at("packs")) == [2, 1]
    claimed = replies.sum(reply => reply.int_at("packs") * reply.int_at("pack.amount"))
    expect host.column("claimed") == ["husks {claimed} piece"]
  })
}

// Ana claims two bags of 4.4 lb and Beto 5 lb, and then the host makes a pack 10 lb.
fn Family.change_claimed_pack(self) {
  _ = @host.plan("pork", 60, ["15 lb masa"])
  _ = @host.set_pack("4.4 lb masa")
  _ = @ana.promise("2 pack masa")
  _ = @beto.promise("5 lb masa")
  _ = @host.set_pack("10 lb masa")
}

test "a buyer who was told to bring another size of pack has to give the amount itself" {
  with_server(() => {
    family = start_family()
    Family { host, ana, .. } = family
    family.change_claimed_pack()
    before = host.every_view()

    refused = ana.buy("2 pack masa")
    expect refused.status() == 409 and refused.text_at("error").contains("the amount itself")
    expect host.every_view() == before

    expect trims(ana.buy("8.8 lb masa")) == []
    expect host.to_buy() == ["Beto: 2268000 mg masa"]
    expect host.column("unclaimed") == ["masa 544320 mg"]
    expect ana.buy("1 pack masa").int_at("amount") == 4_536_000
  })
}

test "others can still buy by the pack, and so can she once it's changed back" {
  with_server(() => {
    family = start_family()
    Family { host, ana, cruz, .. } = family
    family.change_claimed_pack()
    expect host.buy_for(ana.id, "1 pack masa").status() == 409

    bought = cruz.buy("1 pack masa")
    expect bought.int_at("amount") == 4_536_000 and trims(bought) == [(2, 0)]
    _ = host.set_pack("4.4 lb masa")
    expect ana.buy("2 pack masa").int_at("amount") == 3_991_680
  })
}

type Few = Int where 1 <= it <= 3
type Base = mg | piece
type Fat = lard | manteca

type Change =
  | set_pack(Few, Base, Fat)
  | ana_claims(Few, Fat)
  | ana_buys(Few, Base, Fat)
  | beto_buys(Few, Base, Fat)
  | join(Fat, Fat)

type Changes = List<Change> where it.size <= 6

test "the packs that /bring shows are recorded as what it shows, or not at all" (changes: Changes) {
  set_time_limit(5m)
  with_server(() => {
    Family { host, ana, beto, .. } = start_family()
    _ = host.plan("pork", 12, ["9 mg lard", "9 piece lard", "9 mg manteca", "9 piece manteca"])
    for pack in ["2 mg lard", "2 piece manteca"] { _ = host.set_pack(pack) }
    for fat in Fat.all { _ = ana.promise("2 pack {fat.name}") }

    for change in changes {
      _ = match change {
        :set_pack(size, base, fat) => host.set_pack("{size} {base.name} {fat.name}")
        :ana_claims(count, fat) => ana.promise("{count} pack {fat.name}")
        :ana_buys(amount, base, fat) => ana.buy("{amount} {base.name} {fat.name}")
        :beto_buys(amount, base, fat) => beto.buy("{amount * 3} {base.name} {fat.name}")
        :join(name, same_as) => host.declare_same(name.name, same_as.name)
      }
    }

    bring = json.parse(ana.get("/bring").body)
    for told in bring.at("relatives").items().list()[1].at("to_buy").items() {
      count = told.at("packs").opt_int() else continue
      if count == 0 { continue }

      (name, left) = (told.at("ingredient").text(), in_words(told.at("left")))
      before = host.every_view()
      var reply = ana.buy("{count} pack {name}")
      if reply.status() == 409 {
        expect host.every_view() == before
        reply = ana.buy("{left} {name}")
      }

      expect "{reply.int_at("amount")} {reply.text_at("unit")}" == left
    }
  })
}

test "only whole packs that are still to bring put the pack in doubt" {
  with_server(() => {
    Family { host, ana, beto, cruz } = start_family()
    pork = host.plan("pork", 12, ["300 piece husks", "9 lb masa"])
    for pack in ["50 piece husks", "1 lb masa"] { _ = host.set_pack(pack) }
    for person in [ana, beto, cruz] { _ = person.promise("2 pack husks") }
    _ = beto.buy("1 piece husks")
    _ = host.resize(pork, 8)

    // The amount is the same, and only the unit differs.
    _ = host.set_pack("50 mg husks")
    expect [ana, beto, cruz].map(person => person.buy("1 pack husks").status()) == [409, 201, 201]
    expect ana.buy("1 pack masa").status() == 201
  })
}

test "buying just the packs that were claimed trims an older claim by the rest of the last one" {
  with_server(() => {
    Family { host, ana, beto, .. } = start_family()
    _ = host.plan("pork", 12, ["10 lb masa"])
    _ = host.set_pack("4.4 lb masa")
    anas = ana.promise("5 lb masa").int_at("id")
    expect beto.promise("2 pack masa").int_at("packs") == 2

    expect trims(beto.buy("2 pack masa")) == [(anas, 544_320)]
    expect host.to_buy() == ["Ana: 544320 mg masa"]
    expect_no_crumbs(host)
  })
}

test "recording a pack by its rounded weight leaves an ordinary claim" {
  with_server(() => {
    Family { host, ana, .. } = start_family()
    _ = host.plan("pork", 12, ["10 lb masa"])
    _ = host.set_pack("4.4 lb masa")
    anas = ana.promise("3 pack masa").int_at("id")

    expect trims(ana.buy("1.996 kg masa")) == [(anas, 2_540_000)]
    expect host.to_buy() == ["Ana: 2540000 mg masa"]
    expect_no_crumbs(host)
  })
}
