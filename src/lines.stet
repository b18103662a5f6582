// A line of the shopping list: one ingredient, in one base unit. What the API calls a claim is a
// promise in the code, where `claim` is a keyword.
import json { Json }
import ./units { Amount, Kind }

// What one entry of a live batch's recipe adds to the need.
pub data Share is Json { batch_id: Int, amount: Amount }

// What one relative has promised. Later ones have higher ids.
pub data Part is Json { id: Int, relative_id: Int, amount: Amount }

pub data Line { kind: Kind, shares: List<Share> = [], promises: List<Part> = [] }

pub fn Line.is_empty(self) -> Bool { @shares.is_empty() and @claimed() == 0 }

pub fn Line.need(self) -> Int { @shares.sum(share => share.amount) }
pub fn Line.claimed(self) -> Int { @promises.sum(part => part.amount) }
pub fn Line.unclaimed(self) -> Int { max(@need() - @claimed(), 0) }

// Returns how much a new promise gets of what it asks for.
pub fn Line.grant(self, asked: Amount) -> Amount {
  claim result == asked or @claimed() + result >= @need()
  claim result <= asked
  claim result == 0 or @claimed() + result <= @need()

  min(asked, @unclaimed())
}
