// Every change that can leave too much promised ends by calling `run`, in its own transaction.
import json { Json }
import server/db { Tx }
import ./access { Relative }
import ./loading
import ./units { Unit }

data Trim is Json { claim_id: Int, relative_id: Int, was: Int, amount: Int, unit: Unit }
pub type Repaired { trimmed: List<Trim> }
pub Repaired is Json

// Recalculates the whole list, and trims the promises that no longer fit. It fails if the change
// has made an amount too large, so a list that was saved can always be read.
pub fn run(edit tx: Tx, me: Relative) -> Repaired {
  var trimmed = List<Trim>()
  for _, ingredient in loading.ingredients(edit tx, me) {
    for before in ingredient.lines() {
      var after = copy before
      after.repair()

      for at, part in after.promises {
        was = before.promises[at].amount
        if part.amount == was { continue }

        tx.must_change("""
          update {access.promises(me)} set amount = {part.amount}, is_trimmed = true
          where id = {part.id}
          """)
        trimmed.push(Trim {
          claim_id: part.id,
          relative_id: part.relative_id,
          was,
          amount: part.amount,
          unit: after.kind.base_unit,
        })
      }
    }
  }

  Repaired { trimmed }
}
