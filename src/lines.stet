// A line of the shopping list: one ingredient, in one base unit.
import json { Json }
import ./units { Amount, Kind }

// What one entry of a live batch's recipe adds to the need.
pub data Share is Json { batch_id: Int, amount: Amount }

pub data Line { kind: Kind, shares: List<Share> = [] }

pub fn Line.need(self) -> Int { @shares.sum(share => share.amount) }

pub fn Line.is_empty(self) -> Bool { @shares.is_empty() }
