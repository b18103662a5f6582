// A base unit is three grains. The promises' ids are their positions, and relatives 0 and 1 take
// turns to make them.
fn tally_of(need: Amount, promised: [Amount]) -> Tally {
  Tally {
    kind: :weight,
    unit_size: 3,
    shares: [ExactShare { batch_id: 1, grains: grains.of(need, 1) }],
    promises: List.filled_by(promised.size, at => ExactPart {
      id: at,
      relative_id: at % 2,
      grains: grains.of(promised[at], 1),
    }),
  }
}

fn amounts(parts: [ExactPart]) -> List<Int> {
  parts.map(part => part.grains.to_int() else panic("they're small"))
}

fn repaired(take tally: Tally) -> List<Int> {
  tally.repair()
  amounts(tally.promises)
}

expect repaired(tally_of(36, [12, 12, 12])) == [12, 12, 12]
expect repaired(tally_of(33, [12, 12, 12])) == [12, 12, 9]
expect repaired(tally_of(15, [12, 0, 12, 12])) == [12, 0, 3, 0]
expect repaired(tally_of(0, [12, 12])) == [0, 0]
expect repaired(tally_of(9, [])) == []

// A need of 10 grains is shown as 12. A promise may run to that, but isn't trimmed to it.
expect repaired(tally_of(10, [6, 6])) == [6, 6]
expect repaired(tally_of(10, [6, 7])) == [6, 4]
expect repaired(tally_of(10, [10, 1])) == [10, 0]

expect tally_of(10, [4, 4, 2]).line().promises.map(part => Int(part.amount)) == [2, 1, 1]
