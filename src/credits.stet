// A purchase goes toward the promises that its buyer had made by then, as soon as they're on one
// line. That's when it's recorded, or when a conversion or a synonym joins their lines.
import ./grains { Grains, UnitSize }
import ./tallies { ExactPart, only_shrank }

// What hasn't yet gone toward a promise, of the purchase with this id. `unit_size` is that of the
// kind that it was bought in.
pub data Credit {
  id: Int,
  relative_id: Int,
  last_promise_id: Int,
  unit_size: UnitSize,
  grains: Grains,
}

spec fn may_meet(credit: Credit, promise: ExactPart) -> Bool {
  promise.relative_id == credit.relative_id and promise.id <= credit.last_promise_id
}

// The buyer isn't left to buy what they've already bought.
spec fn is_used_up(credit: Credit, promises: [ExactPart]) -> Bool {
  credit.grains.value() == 0 or every at in 0..promises.size {
    not may_meet(credit, promises[at]) or promises[at].grains.value() == 0
  }
}

spec fn only_spent(before: Credit, after: Credit) -> Bool {
  after == Credit { ..before, grains: after.grains }
    and after.grains.value() <= before.grains.value()
}

spec fn unspent_by(credits: [Credit], who: Int) -> Int {
  credits.sum(credit => if credit.relative_id == who { credit.grains.value() } else { 0 })
}

spec fn promised_by(promises: [ExactPart], who: Int) -> Int {
  promises.sum(promise => if promise.relative_id == who { promise.grains.value() } else { 0 })
}

// A promise loses nothing while an older one of its maker's has anything left.
spec fn met_oldest_first(before: [ExactPart], after: [ExactPart]) -> Bool {
  after.size == before.size and every at in 0..before.size {
    every earlier in 0..at {
      after[at].grains.value() == before[at].grains.value()
        or before[earlier].relative_id != before[at].relative_id
        or before[earlier].id > before[at].id
        or after[earlier].grains.value() == 0
    }
  }
}

// Spends each credit in turn. Afterward none has a promise left that it may meet, and no promise
// ever grows back, so doing this again spends nothing until another line joins this one.
pub fn spend_all(edit credits: List<Credit>, edit promises: List<ExactPart>) {
  claim only_shrank(old promises, promises) and met_oldest_first(old promises, promises)
  claim credits.size == (old credits).size
    and every at in 0..credits.size { only_spent((old credits)[at], credits[at]) }

  // What comes off a relative's promises comes off their own credits, so it can't be used again.
  claim every who: Int {
    promised_by(old promises, who) - promised_by(promises, who)
      == unspent_by(old credits, who) - unspent_by(credits, who)
  }

  claim every at in 0..credits.size { is_used_up(credits[at], promises) }

  // A promise is left alone unless its maker has bought something since they made it.
  claim every at in 0..promises.size {
    promises[at].grains.value() == (old promises)[at].grains.value()
      or any credit in old credits { may_meet(credit, promises[at]) }
  }

  oldest = oldest_unmet(promises)
  for turn in 0..credits.size {
    invariant only_shrank(old promises, promises) and met_oldest_first(old promises, promises)

    invariant every done in 0..turn { is_used_up(credits[done], promises) }

    // Most credits are left over from earlier calls. Searching again for each would be slow.
    if oldest.get(credits[turn].relative_id) is some(id) and id <= credits[turn].last_promise_id {
      credits[turn].spend(edit promises)
    }
  }
}

// Returns the id of each relative's oldest promise that has something left.
fn oldest_unmet(promises: [ExactPart]) -> Map<Int, Int> {
  claim every promise in promises {
    promise.grains.value() == 0
      or (result.get(promise.relative_id) is some(id) and id <= promise.id)
  }

  var oldest = Map<Int, Int>()
  for promise in promises {
    if promise.grains.is_zero() { continue }
    oldest[promise.relative_id] = min(oldest.get(promise.relative_id) else promise.id, promise.id)
  }

  oldest
}

fn Credit.spend(edit self, edit promises: List<ExactPart>) {
  claim only_shrank(old promises, promises) and met_oldest_first(old promises, promises)
  claim only_spent(old self, self) and is_used_up(self, promises)
  claim every who: Int {
    promised_by(old promises, who) - promised_by(promises, who)
      == if who == @relative_id { (old @grains).value() - @grains.value() } else { 0 }
  }

  claim every at in 0..promises.size {
    may_meet(self, promises[at]) or promises[at] == (old promises)[at]
  }

  for at in 0..promises.size {
    invariant only_spent(old self, self) and is_used_up(self, promises[..at])

    if @grains.is_zero() { return }
    edit promise = promises[at]
    if promise.relative_id != @relative_id or promise.id > @last_promise_id { continue }
    if promise.grains.is_zero() { continue }

    left = grains.excess(promise.grains, @grains)
    @grains = grains.excess(@grains, promise.grains)
    promise.grains = left
  }
}
