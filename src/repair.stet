// Every change that can leave too much promised ends by calling `run`, in its own transaction.
import json { Json }
import server/db { Tx }
import ./access { Relative }
import ./lines
import ./loading
import ./units { Unit }

// `amount` is what's left of the claim.
pub data Trim is Json { claim_id: Int, relative_id: Int, amount: Int, unit: Unit }
pub type Repaired { pub readonly trimmed: List<Trim> }
pub Repaired is Json

// Recalculates the whole list, and trims the promises that no longer fit. It fails if the change
// has made an amount too large, so a list that was saved can always be read.
pub fn run(edit tx: Tx, me: Relative) -> Repaired {
  var trimmed = List<Trim>()
  for _, ingredient in loading.ingredients(edit tx, me) {
    for before in ingredient.lines() {
      var after = copy before

      // allow(slow-guard): The order comes from SQL, and checking it costs no more than the repair.
      after.repair()

      for part in lines.changed(before.promises, after.promises) {
        left = ingredient.restate(after.kind, part)
        tx.must_change("""
          update {access.promises(me)} set kind = {left.kind}, amount = {left.amount}, is_trimmed = true
          where id = {part.id}
          """)
        trimmed.push(Trim {
          claim_id: part.id,
          relative_id: part.relative_id,
          amount: part.amount,
          unit: after.kind.base_unit,
        })
      }
    }
  }

  Repaired { trimmed }
}
