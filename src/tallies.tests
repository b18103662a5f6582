// A base unit is three grains. The promises' ids are their positions, and relatives 0 and 1 take
// turns to make them.
fn tally_of(need: Amount, promised: [Amount]) -> Tally {
  Tally {
    kind: :weight,
    unit_size: 3,
    shares: [ExactShare { batch_id: 1, grains: grains.of(need, 1) }],
    promises: List.filled_by(promised.size, at => ExactPart {
      id: at,
      relative_id: at % 2,
      grains: grains.of(promised[at], 1),
    }),
  }
}

fn amounts(parts: [ExactPart]) -> List<Int> {
  parts.map(part => part.grains.to_int() else panic("they're small"))
}

fn repaired(take tally: Tally) -> List<Int> {
  tally.repair()
  amounts(tally.promises)
}

expect repaired(tally_of(36, [12, 12, 12])) == [12, 12, 12]
expect repaired(tally_of(33, [12, 12, 12])) == [12, 12, 9]
expect repaired(tally_of(15, [12, 0, 12, 12])) == [12, 0, 3, 0]
expect repaired(tally_of(0, [12, 12])) == [0, 0]
expect repaired(tally_of(9, [])) == []

// A need of 10 grains is shown as 12. A promise may run to that, but isn't trimmed to it.
expect repaired(tally_of(10, [6, 6])) == [6, 6]
expect repaired(tally_of(10, [6, 7])) == [6, 4]
expect repaired(tally_of(10, [10, 1])) == [10, 0]

expect tally_of(10, [4, 4, 2]).line().promises.map(part => Int(part.amount)) == [2, 1, 1]

// Each promise is so many packs of so many grains, or an ordinary one if that's 0.
fn in_packs(need: Amount, promised: [(Amount, Amount)]) -> Tally {
  var tally = tally_of(need, promised.map(((count, pack)) => count * max(pack, 1)))
  for at, (_, pack) in promised {
    if pack > 0 { tally.promises[at].pack = grains.of(pack, 1) }
  }

  tally
}

expect repaired(in_packs(30, [(2, 12), (2, 12)])) == [24, 12]
expect repaired(in_packs(24, [(2, 12), (2, 12)])) == [24, 0]
expect repaired(in_packs(3, [(2, 12), (2, 12)])) == [12, 0]
expect repaired(in_packs(0, [(2, 12)])) == [0]

// The end of a pack stands in for newer promises, and never for older ones.
expect repaired(in_packs(21, [(2, 12), (3, 0)])) == [24, 0]
expect repaired(in_packs(21, [(3, 0), (2, 12)])) == [3, 24]
expect repaired(in_packs(27, [(2, 12), (6, 0)])) == [24, 3]

// 10 grains are shown as 12, so the 2 that are left keep no pack, and go to no newer promise.
expect repaired(in_packs(12, [(10, 0), (1, 30), (2, 0)])) == [10, 0, 0]
expect repaired(in_packs(12, [(9, 0), (1, 30), (2, 0)])) == [9, 30, 0]

type Small = Int where 0 <= it <= 12
type Promised = List<(Small, Small)> where it.size <= 5

test "a second trim finds nothing to cut" (need: u8, promised: Promised) {
  var tally = in_packs(need, promised.map(((count, pack)) => (Amount(count), Amount(pack))))
  tally.repair()
  expect repaired(copy tally) == amounts(tally.promises)
}
