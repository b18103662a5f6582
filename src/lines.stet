// A line of the shopping list: one ingredient, in one base unit. What the API calls a claim is a
// promise in the code, where `claim` is a keyword.
import json { Json }
import ./units { Amount, Kind }

// What one entry of a live batch's recipe adds to the need.
pub data Share is Json { batch_id: Int, amount: Amount }

// What one relative has promised or bought. Later ones have higher ids.
pub data Part is Json { id: Int, relative_id: Int, amount: Amount }

pub data Line {
  kind: Kind,
  shares: List<Share> = [],
  promises: List<Part> = [],
  purchases: List<Part> = [],
}

pub fn Line.is_empty(self) -> Bool {
  @shares.is_empty() and @purchases.is_empty() and @claimed() == 0
}

pub fn Line.need(self) -> Int { @shares.sum(share => share.amount) }
pub fn Line.bought(self) -> Int { @purchases.sum(part => part.amount) }
pub fn Line.claimed(self) -> Int { @promises.sum(part => part.amount) }

fn Line.unbought(self) -> Int { max(@need() - @bought(), 0) }

pub fn Line.unclaimed(self) -> Int {
  claim result == max(shortfall(self) - total(@promises), 0)

  max(@unbought() - @claimed(), 0)
}

pub fn Line.surplus(self) -> Int {
  claim result == max(-shortfall(self), 0)

  max(@bought() - @need(), 0)
}

pub spec fn total(parts: [Part]) -> Int { parts.sum(part => part.amount) }

// It's negative if there's a surplus.
spec fn shortfall(line: Line) -> Int {
  line.shares.sum(share => share.amount) - total(line.purchases)
}

// Returns how much a new promise gets of what it asks for.
pub fn Line.grant(self, asked: Amount) -> Amount {
  claim result <= asked
  claim result == asked or total(@promises) + result >= shortfall(self)
  claim result == 0 or total(@promises) + result <= shortfall(self)

  min(asked, @unclaimed())
}

// Trims the newest promises until they fit what's still to be bought.
pub fn Line.repair(edit self) {
  require @promises.map(part => part.id).is_sorted()

  claim identical(self, Line { ..old self, promises: @promises })
  claim only_shrank(old @promises, @promises)

  // Nobody is left promising what isn't needed, and no more is trimmed than that takes.
  claim total(@promises) == min(total(old @promises), max(shortfall(self), 0))

  // A promise loses nothing while a newer one has anything left.
  claim every at in 0..@promises.size {
    every other in @promises {
      if @promises[at].amount < (old @promises)[at].amount and other.id > @promises[at].id {
        other.amount == 0
      }
    }
  }

  @promises = fit(@promises, @unbought())
}

// Returns what's left of a buyer's promises. A purchase goes toward the oldest first.
pub fn left_after_buying(promises: [Part], bought: Amount) -> List<Part> {
  claim only_shrank(promises, result)
  claim total(result) == max(total(promises) - bought, 0)

  // A promise loses nothing while an earlier one has anything left.
  claim every at in 0..promises.size {
    every earlier in 0..at {
      result[at].amount == promises[at].amount or result[earlier].amount == 0
    }
  }

  var left = List<Part>(), unspent: Amount = bought
  for at, part in promises {
    invariant unspent == max(bought - total(promises[..at]), 0)
    invariant total(left) == max(total(promises[..at]) - bought, 0)

    spent = min(part.amount, unspent)
    left.push(Part { ..part, amount: part.amount - spent })
    unspent -= spent
  }

  left
}

// Returns the parts of `after` that differ from those of `before`, and so have to be saved.
pub fn changed(before: [Part], after: [Part]) -> List<Part> {
  require before.size == after.size
  claim result
    == range_list(0, after.size).filter(at => after[at] != before[at]).map(at => after[at])

  var parts = List<Part>()
  for at, part in after {
    if part != before[at] { parts.push(part) }
  }

  parts
}

// Each part keeps what it can of the room that those before it have left.
fn fit(parts: [Part], room: Int) -> List<Part> {
  require room >= 0
  claim only_shrank(parts, result)
  claim total(result) == min(total(parts), room)
  claim every at in 0..parts.size {
    every later in at + 1..parts.size {
      result[at].amount == parts[at].amount or result[later].amount == 0
    }
  }

  var kept = List<Part>(), left = room
  for at, part in parts {
    invariant total(kept) == room - left

    // Once a part has been cut, there's no room for any after it.
    invariant every done in 0..at { kept[done].amount == parts[done].amount or left == 0 }

    amount = min(part.amount, left)
    kept.push(Part { ..part, amount })
    left -= amount
  }

  kept
}

// They're the same people's promises, and none has grown.
spec fn only_shrank(before: [Part], after: [Part]) -> Bool {
  after.size == before.size and every at in 0..before.size {
    after[at].id == before[at].id
      and after[at].relative_id == before[at].relative_id
      and after[at].amount <= before[at].amount
  }
}
