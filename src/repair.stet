// Every change that can leave too much promised ends by calling `run`, in its own transaction.
// One that can put a purchase on a line with its buyer's promises calls `credit` first.
import json { Json }
import server/db { Tx }
import ./access { Relative }
import ./conversions { Left, OnLine }
import ./credits
import ./grains
import ./loading
import ./shopping { Ingredient }
import ./tallies { Tally }
import ./units { Unit }

// `amount` is what's left of the claim.
pub data Trim is Json { claim_id: Int, relative_id: Int, amount: Int, unit: Unit }
pub type Repaired { pub readonly trimmed: List<Trim> }
pub Repaired is Json

// For a change that touches no need, promise or purchase.
pub fn nothing_trimmed() -> Repaired { Repaired { trimmed: [] } }

// Recalculates the whole list, and trims the promises that no longer fit. It fails if the change
// has made an amount too large, so a list that was saved can always be read.
pub fn run(edit tx: Tx, me: Relative) -> Repaired {
  var trimmed = List<Trim>(), emptied = List<Shrunk>()
  for _, ingredient in loading.ingredients(edit tx, me) {
    for before in ingredient.tallies() {
      var after = copy before

      // allow(slow-guard): The order comes from SQL, and checking it costs no more than the repair.
      after.repair()

      for each in shrunk(ingredient, before, after) {
        if each.left.amount == 0 {
          emptied.push(each)
        } else {
          save(edit tx, me, each, is_trim: true)
        }

        trimmed.push(Trim {
          claim_id: each.id,
          relative_id: each.relative_id,
          amount: each.shown,
          unit: after.kind.base_unit,
        })
      }
    }
  }

  // There may be thousands of these, and a statement for each would hold the lock for seconds.
  for kind, alike in emptied.group_by(each => each.left.kind) {
    tx.must_change("""
      update {access.promises(me)}
      set kind = {kind}, amount = 0, numerator = 0, denominator = 1, is_trimmed = true
      where id = any({alike.map(each => each.id)})
      """)
  }

  Repaired { trimmed }
}

// Puts an ingredient's purchases toward their buyers' own promises, so that they cost nobody else
// theirs. A promise that's met is removed.
pub fn credit(edit tx: Tx, me: Relative, ingredient: Ingredient) {
  for before in ingredient.tallies() {
    had = ingredient.credits(before.kind)
    var after = copy before, left = copy had
    credits.spend_all(edit left, edit after.promises)

    var used_up = List<Int>()
    for at, each in left {
      if each == had[at] { continue }
      if each.grains.is_zero() {
        used_up.push(each.id)
        continue
      }

      tx.must_change("""
        update {access.purchases(me)}
        set unspent_numerator = {each.grains}, unspent_denominator = {each.unit_size}
        where id = {each.id}
        """)
    }

    if not used_up.is_empty() {
      tx.must_change(
        "update {access.purchases(me)} set unspent_numerator = 0 where id = any({used_up})"
      )
    }

    var met = List<Int>()
    for each in shrunk(ingredient, before, after) {
      if each.left.amount == 0 {
        met.push(each.id)
      } else {
        save(edit tx, me, each, is_trim: false)
      }
    }

    if not met.is_empty() {
      tx.execute("delete from {access.promises(me)} where id = any({met})")
    }
  }
}

// `shown` is in the line's base unit.
data Shrunk { id: Int, relative_id: Int, shown: Int, left: Left }

// Returns the promises that have less left in `after`. Each is rounded as the last part of its
// line, so that buying what its maker is told leaves the line's total as it was.
fn shrunk(ingredient: Ingredient, before: Tally, after: Tally) -> List<Shrunk> {
  covered = after.covered()
  tallies.changed(before.promises, after.promises).map(part => {
    shown = grains.part_of(covered, part.grains, after.unit_size)
    left = ingredient.restate(part.id, OnLine { kind: after.kind, exact: part.grains, shown })
    Shrunk { id: part.id, relative_id: part.relative_id, shown, left }
  })
}

fn save(edit tx: Tx, me: Relative, promise: Shrunk, is_trim: Bool) {
  Left { kind, amount, rounding } = promise.left
  tx.must_change("""
    update {access.promises(me)}
    set kind = {kind}, amount = {amount}, is_trimmed = is_trimmed or {is_trim},
      numerator = {rounding.numerator}, denominator = {rounding.denominator}
    where id = {promise.id}
    """)
}
