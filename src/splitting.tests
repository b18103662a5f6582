// Converted amounts add up exactly, however they're split.
import keys
import server/scenarios
import ./scenes { Family, expect_no_crumbs, start_family, start_gathering, trims, with_server }

with scenarios, Keys, keys.KeyChecks = scenes.fake_keys()

test "six onions for three batches of two leave nothing short and nothing spare" {
  (amount, times) = each(("6 piece onion", 1), ("1 kg onion", 1), ("2 piece onion", 3))
  with_server(() => {
    Family { host, ana, .. } = start_family()
    for _ in 0..3 { _ = host.plan("pork", 12, ["2 piece onion"]) }
    _ = host.convert("6 piece onion", 1_000)

    list = host.get("/list")
    expect list.int_at("lines.0.need") == 1_000_000
    expect [0, 1, 2].sum(at => list.int_at("lines.0.shares.{at}.amount")) == 1_000_000

    for _ in 0..times { _ = ana.buy(amount) }
    expect_no_crumbs(host)
  })
}

test "a conversion trims none of three claims that share six onions" {
  with_server(() => {
    Family { host, ana, beto, cruz } = start_family()
    family = [ana, beto, cruz]
    _ = host.plan("pork", 12, ["6 piece onion"])
    for person in family { _ = person.promise("2 piece onion") }

    expect trims(host.convert("6 piece onion", 1_000)) == []
    expect trims(family[0].buy("2 piece onion")) == []
    expect trims(family[1].buy("1 piece onion")) == []
    expect host.to_buy() == ["Beto: 1 piece onion", "Cruz: 2 piece onion"]
    expect_no_crumbs(host)
  })
}

test "four tablespoons meet three batches of a tablespoon and a teaspoon" {
  with_server(() => {
    Family { host, ana, .. } = start_family()
    for _ in 0..3 { _ = host.plan("pork", 12, ["1 tbsp lard", "1 tsp lard"]) }
    _ = host.convert("1 cup lard", 205)
    expect host.column("need") == ["lard 51250 mg"]

    _ = ana.buy("4 tbsp lard")
    expect_no_crumbs(host)
  })
}

table Base | unit: Str {
  weight   | "mg"
  volume   | "ul"
  count    | "piece"
}

type Third = Int where 0 <= it <= 2
type Little = Int where 1 <= it <= 100

// Some onion, the batch that takes it, and the relative who claims and buys it.
data Lot { base: Base, amount: Little, batch: Third, relative: Third }
type Lots = List<Lot> where 1 <= it.size <= 8

// At the heaviest, all of the lots together are within the limit on an amount.
type Measured = Int where 1 <= it <= 1_000_000_000_000
type Milligrams = Int where 1 <= it <= 1_000_000_000
data Weighing { measured: Measured, milligrams: Milligrams }

// Returns the total of each kind that the lots have, as a request would state it.
fn totals(lots: [Lot]) -> List<Text> {
  lots
    .group_by(lot => lot.base.unit)
    .map((unit, same) => "{same.sum(lot => lot.amount)} {unit} onion")
}

// The batches and the claims each group the lots in their own way, and each lot is bought by
// itself.
fn shop_for(lots: Lots, count: Weighing, volume: Weighing, claims_first: Bool) {
  with_server(() => {
    Family { host, ana, beto, .. } = start_family()
    family = [host, ana, beto]
    for _, taken in lots.group_by(lot => lot.batch) {
      _ = host.plan("pork", 12, totals(taken).map(text => text[..]))
    }

    for is_claiming in [claims_first, not claims_first] {
      if is_claiming {
        for who, own in lots.group_by(lot => lot.relative) {
          for amount in totals(own) {
            reply = family[who].promise(amount)
            expect reply.int_at("amount") == reply.int_at("asked")
          }
        }
      } else {
        for (unit, given) in [("piece", count), ("ul", volume)] {
          expect trims(host.weigh("{given.measured} {unit} onion", "{given.milligrams}", "mg"))
            == []
        }
      }
    }

    expect_no_crumbs(host)
    for lot in lots {
      expect trims(family[lot.relative].buy("{lot.amount} {lot.base.unit} onion")) == []
      expect_no_crumbs(host)
    }

    expect host.to_buy() == [] and host.column("bought") == host.column("need")
  })
}

test "claiming and buying just what's needed trims nobody and leaves nothing, however it's split" (
  lots: Lots,
  count: Weighing,
  volume: Weighing,
  claims_first: Bool,
) {
  set_time_limit(5m)
  shop_for(lots, count, volume, claims_first)
}

test "the same goes for the largest conversions, which have no factor in common" {
  lots = List.filled_by(8, at => Lot {
    base: Base.all[at % 3],
    amount: 100 - at,
    batch: at / 3,
    relative: at % 2,
  })

  shop_for(
    lots,
    Weighing { measured: 999_999_999_989, milligrams: 999_999_937 },
    Weighing { measured: 999_999_999_959, milligrams: 999_999_929 },
    each(true, false),
  )
}

test "a claim by weight that's bought by the piece is met exactly, whoever buys in between" {
  with_server(() => {
    Family { host, ana, beto, cruz } = start_family()
    family = [ana, beto, cruz]
    _ = host.plan("pork", 12, ["3 kg onion", "1 cup onion"])
    _ = host.convert("6 piece onion", 1_000)
    _ = host.convert("1 cup onion", 1)
    for person in family { _ = person.promise("1 kg onion") }

    // Correcting the other conversion changes the size of a grain, and loses nothing.
    for round in 0..3 {
      for person in family { expect trims(person.buy("2 piece onion")) == [] }
      expect trims(host.convert("{7 + round} cup onion", 7 + round)) == []
      expect host.column("unclaimed") == ["onion 1000 mg"]
    }

    expect host.to_buy() == []
  })
}

test "buying the weight that's shown meets a claim, and costs nobody else theirs" {
  (need, claimed, bought) = each(
    ("1 kg onion", "1 kg onion", "2 piece onion"),
    ("2 piece onion", "2 piece onion", "100 g onion"),
  )

  with_server(() => {
    Family { host, ana, .. } = start_family()
    _ = host.plan("pork", 12, [need, "3 piece onion"])
    _ = host.convert("6 piece onion", 1_000)
    _ = ana.promise(claimed)
    _ = host.promise("3 piece onion")
    _ = ana.buy(bought)

    left = host.get("/bring").int_at("relatives.1.to_buy.0.left.amount")
    expect trims(ana.buy("{left} mg onion")) == []
    expect host.to_buy() == ["Abuela: 3 piece onion"]
    expect_no_crumbs(host)
  })
}

test "a claim for the weight that's shown is granted whole, and met by the piece" {
  with_server(() => {
    host = start_gathering()
    _ = host.plan("pork", 12, ["2 piece onion"])
    _ = host.convert("6 piece onion", 1_000)
    expect host.column("unclaimed") == ["onion 333334 mg"]

    expect host.promise("333334 mg onion").int_at("amount") == 333_334
    expect host.get("/bring").json_at("relatives.0.to_buy.0.is_trimmed") == "false"
    expect trims(host.buy("2 piece onion")) == [] and host.to_buy() == []
    expect_no_crumbs(host)
  })
}

test "a claim that loses a fraction of a milligram isn't shown to have grown" {
  with_server(() => {
    Family { host, ana, .. } = start_family()
    _ = host.plan("pork", 12, ["2 kg onion"])
    _ = host.convert("6 piece onion", 1_000)
    _ = host.convert("1 l onion", 100)
    _ = ana.promise("1 kg onion")
    _ = ana.buy("2 piece onion")
    _ = host.promise("2 piece onion")
    before = host.to_buy()

    expect trims(ana.buy("1 ul onion")) == [] and host.to_buy() == before
  })
}

test "the fractions that a corrected conversion leaves in claims still add up" {
  with_server(() => {
    Family { host, ana, beto, cruz } = start_family()
    family = [ana, beto, cruz]
    _ = host.plan("pork", 12, ["1 kg onion"])
    _ = host.convert("51 piece onion", 1_000)
    for person in family {
      _ = person.promise("17 piece onion")
      _ = person.buy("100 g onion")
    }

    expect trims(host.convert("1 piece onion", 20)) == []
    expect_no_crumbs(host)
  })
}
