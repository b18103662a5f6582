// A line of the shopping list: one ingredient, in whole base units, as replies show it. What the
// API calls a claim is a promise in the code, where `claim` is a keyword.
import json { Json }
import ./units { Amount, Kind }

// What one entry of a live batch's recipe adds to the need.
pub data Share is Json { batch_id: Int, amount: Amount }

// What one relative has promised or bought. Later ones have higher ids.
pub data Part is Json { id: Int, relative_id: Int, amount: Amount }

pub data Line {
  kind: Kind,
  shares: List<Share> = [],
  promises: List<Part> = [],
  purchases: List<Part> = [],
}

pub fn Line.need(self) -> Int { @shares.sum(share => share.amount) }
pub fn Line.bought(self) -> Int { @purchases.sum(part => part.amount) }
pub fn Line.claimed(self) -> Int { @promises.sum(part => part.amount) }

fn Line.unbought(self) -> Int { max(@need() - @bought(), 0) }

pub fn Line.unclaimed(self) -> Int {
  claim result == max(shortfall(self) - total(@promises), 0)

  max(@unbought() - @claimed(), 0)
}

pub fn Line.surplus(self) -> Int {
  claim result == max(-shortfall(self), 0)

  max(@bought() - @need(), 0)
}

pub spec fn total(parts: [Part]) -> Int { parts.sum(part => part.amount) }

// It's negative if there's a surplus.
spec fn shortfall(line: Line) -> Int {
  line.shares.sum(share => share.amount) - total(line.purchases)
}
