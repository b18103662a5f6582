// The promises' ids are their positions, and relatives 0 and 1 take turns to make them.
fn line_of(need: Amount, promised: [Amount]) -> Line {
  Line {
    kind: :count,
    shares: [Share { batch_id: 1, amount: need }],
    promises: List.filled_by(promised.size, at => Part {
      id: at,
      relative_id: at % 2,
      amount: promised[at],
    }),
  }
}

fn repaired(take line: Line) -> List<Int> {
  line.repair()
  line.promises.map(part => Int(part.amount))
}

expect repaired(line_of(12, [4, 4, 4])) == [4, 4, 4]
expect repaired(line_of(11, [4, 4, 4])) == [4, 4, 3]
expect repaired(line_of(5, [4, 0, 4, 4])) == [4, 0, 1, 0]
expect repaired(line_of(0, [4, 4])) == [0, 0]
expect repaired(line_of(3, [])) == []

test "a purchase goes toward the oldest promise first" {
  promises = line_of(12, [4, 4, 4]).promises
  expect left_after_buying(promises, 5).map(part => Int(part.amount)) == [0, 3, 4]
  expect left_after_buying(promises, 13).map(part => Int(part.amount)) == [0, 0, 0]
}
