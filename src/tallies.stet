// A line of the list before it's rounded. What's granted, trimmed or bought is worked out here, so
// that it doesn't depend on how an amount was split.
import big { Integer }
import ./grains { Grains, PackGrains, UnitSize, is_near }
import ./lines { Line, Part, Share }
import ./units { Amount, Kind }

pub data ExactShare { batch_id: Int, grains: Grains }

// What one relative has promised or bought. Later ones have higher ids. A promise has a `pack`
// while it's for a whole number of those.
pub data ExactPart { id: Int, relative_id: Int, grains: Grains, pack: PackGrains? = none }

pub data Tally {
  kind: Kind,
  unit_size: UnitSize,
  shares: List<ExactShare> = [],
  promises: List<ExactPart> = [],
  purchases: List<ExactPart> = [],
}

pub spec fn needed(shares: [ExactShare]) -> Int { shares.sum(share => share.grains.value()) }
pub spec fn total(parts: [ExactPart]) -> Int { parts.sum(part => part.grains.value()) }

// It's negative if there's a surplus.
spec fn shortfall(tally: Tally) -> Int { needed(tally.shares) - total(tally.purchases) }

// What's bought and these promises come to, as the list shows it.
spec fn shown_with(tally: Tally, promised: Int) -> Int {
  (total(tally.purchases) + promised).ceil_div(tally.unit_size)
}

spec fn shown_need(tally: Tally) -> Int { needed(tally.shares).ceil_div(tally.unit_size) }

// It's 0 for a promise that isn't by the pack.
pub spec fn pack_size(pack: PackGrains?) -> Int {
  if pack is some(one) { one.value() } else { 0 }
}

// Promises that come to this much leave no call for another pack.
spec fn is_covered(tally: Tally, promised: Int, pack: Int) -> Bool {
  promised >= shortfall(tally)
    or (pack >= tally.unit_size and shown_with(tally, promised) >= shown_need(tally))
}

// The same, if they leave `room` still needed.
spec fn is_filled(room: Int, slack: Int, pack: Int, size: Int) -> Bool {
  room <= 0 or (pack >= size and room + slack < size)
}

fn sum(parts: [ExactPart]) -> Grains {
  claim result.value() == total(parts)

  var so_far: Grains = grains.zero()
  for part in parts { so_far = so_far.add(part.grains) }

  so_far
}

pub fn Tally.need(self) -> Grains {
  claim result.value() == needed(@shares)

  var so_far: Grains = grains.zero()
  for share in @shares { so_far = so_far.add(share.grains) }

  so_far
}

pub fn Tally.bought(self) -> Grains { sum(@purchases) }
pub fn Tally.covered(self) -> Grains { @bought().add(sum(@promises)) }

pub fn Tally.is_empty(self) -> Bool {
  claim result == (@shares.is_empty() and @purchases.is_empty() and total(@promises) == 0)

  @shares.is_empty() and @purchases.is_empty() and sum(@promises).is_zero()
}

// Returns the line in whole base units. Promises are rounded on top of the purchases, so that
// buying what was promised leaves the rest of the line as it was.
pub fn Tally.line(self) -> Line {
  claim result.kind == @kind

  // Each total is rounded up once, however it's split.
  claim result.shares.sum(share => share.amount) == shown_need(self)
  claim lines.total(result.purchases) == shown_with(self, 0)
  claim lines.total(result.purchases) + lines.total(result.promises)
    == shown_with(self, total(@promises))

  claim shows_shares(result.shares, @shares, @unit_size)
  claim shows_parts(result.promises, @promises, @unit_size)
  claim shows_parts(result.purchases, @purchases, @unit_size)

  Line {
    kind: @kind,
    shares: round_shares(@shares, @unit_size),
    promises: round_parts(@promises, @bought(), @unit_size),
    purchases: round_parts(@purchases, grains.zero(), @unit_size),
  }
}

spec fn shows_shares(shown: [Share], exact: [ExactShare], size: Int) -> Bool {
  shown.size == exact.size and every at in 0..exact.size {
    shown[at].batch_id == exact[at].batch_id
      and is_near(shown[at].amount, exact[at].grains.value(), size)
  }
}

spec fn shows_parts(shown: [Part], exact: [ExactPart], size: Int) -> Bool {
  shown.size == exact.size and every at in 0..exact.size {
    shown[at].id == exact[at].id
      and shown[at].relative_id == exact[at].relative_id
      and is_near(shown[at].amount, exact[at].grains.value(), size)
  }
}

fn round_shares(shares: [ExactShare], size: UnitSize) -> List<Share> {
  claim shows_shares(result, shares, size)
  claim result.sum(share => share.amount) == needed(shares).ceil_div(size)

  var shown = List<Share>(), so_far: Grains = grains.zero()
  for at, share in shares {
    invariant so_far.value() == needed(shares[..at]) and shows_shares(shown, shares[..at], size)
    invariant shown.sum(each => each.amount) == so_far.value().ceil_div(size)

    amount = grains.added_to(so_far, share.grains, size)
    shown.push(Share { batch_id: share.batch_id, amount })
    so_far = so_far.add(share.grains)
  }

  shown
}

fn round_parts(parts: [ExactPart], start: Grains, size: UnitSize) -> List<Part> {
  claim shows_parts(result, parts, size)
  claim lines.total(result)
    == (start.value() + total(parts)).ceil_div(size) - start.value().ceil_div(size)

  var shown = List<Part>(), so_far: Grains = copy start
  for at, part in parts {
    invariant so_far.value() == start.value() + total(parts[..at])
    invariant lines.total(shown) == so_far.value().ceil_div(size) - start.value().ceil_div(size)

    amount = grains.added_to(so_far, part.grains, size)
    shown.push(Part { id: part.id, relative_id: part.relative_id, amount })
    so_far = so_far.add(part.grains)
  }

  shown
}

// How much more the list shows as needed than is needed exactly. A promise may take that too, so
// that nobody is trimmed for claiming or buying what's shown.
fn Tally.slack(self) -> Grains {
  claim result.value() == shown_need(self) * @unit_size - needed(@shares)
  claim result.value() < @unit_size

  need = @need()
  grains.of(grains.round_up(need, @unit_size), @unit_size).sub(need)
}

// Returns the fewest packs that cover `room`. A fraction of a base unit that the list doesn't show
// isn't worth another pack, unless packs are themselves that small.
fn fewest_packs(pack: PackGrains, room: Grains, slack: Grains, size: UnitSize) -> Integer {
  proved require slack.value() < size
  claim result.value() >= 0
  claim is_filled(room.value() - result.value() * pack.value(), slack.value(), pack.value(), size)
  claim result.value() == 0
    or not is_filled(
      room.value() - (result.value() - 1) * pack.value(),
      slack.value(),
      pack.value(),
      size,
    )

  base_unit = grains.of(1, size)
  if pack.compare(base_unit) < 0 { return grains.in_packs(room, pack) }
  grains.in_packs(grains.excess(room.add(slack).add_int(1), base_unit), pack)
}

// Returns what a promise keeps, if `room` is still needed after the older ones.
fn keep(
  promised: Grains,
  pack: PackGrains?,
  room: Grains,
  slack: Grains,
  size: UnitSize,
) -> Grains {
  proved require slack.value() < size
  claim result.value() <= promised.value()
  claim pack is not none
    or result.value()
      == if room.value() > 0 and promised.value() <= room.value() + slack.value() {
        promised.value()
      } else {
        room.value()
      }

  claim if pack is some(one) and result.value() < promised.value() {
    result.value() % one.value() == 0
      and is_filled(room.value() - result.value(), slack.value(), one.value(), size)
  }

  claim if pack is some(one) and result.value() > 0 {
    room.value() > 0
      and not is_filled(
        room.value() - result.value() + one.value(),
        slack.value(),
        one.value(),
        size,
      )
  }

  if pack is some(one_pack) {
    enough = one_pack.mul(fewest_packs(one_pack, room, slack, size))
    return if promised.compare(enough) <= 0 { promised } else { enough }
  }

  if not room.is_zero() and promised.compare(room.add(slack)) <= 0 { promised } else { room }
}

// Returns how much a new promise gets of what it asks for.
pub fn Tally.grant(self, asked: Grains, pack: PackGrains?) -> Grains {
  spec unclaimed = shortfall(self) - total(@promises)
  spec fits =
    unclaimed > 0 and shown_with(self, total(@promises) + asked.value()) <= shown_need(self)

  claim result.value() <= asked.value()
  claim pack is not none or result.value() == if fits { asked.value() } else { max(unclaimed, 0) }

  // By the pack, it gets all that it asks for or whole packs that cover the line, and no spare one.
  claim if pack is some(one) and result.value() < asked.value() {
    result.value() % one.value() == 0
      and is_covered(self, total(@promises) + result.value(), one.value())
  }

  claim if pack is some(one) and result.value() > 0 {
    unclaimed > 0
      and not is_covered(self, total(@promises) + result.value() - one.value(), one.value())
  }

  keep(asked, pack, grains.excess(@need(), @covered()), @slack(), @unit_size)
}

// Returns the fewest packs that cover what's unclaimed.
pub fn Tally.unclaimed_packs(self, pack: PackGrains) -> Integer {
  claim result.value() >= 0
    and is_covered(self, total(@promises) + result.value() * pack.value(), pack.value())
  claim result.value() == 0
    or not is_covered(self, total(@promises) + (result.value() - 1) * pack.value(), pack.value())

  fewest_packs(pack, grains.excess(@need(), @covered()), @slack(), @unit_size)
}

// `older` is what the promises before it come to.
spec fn is_needed(tally: Tally, older: Int, promise: ExactPart) -> Bool {
  with_it = older + promise.grains.value()
  older < shortfall(tally)
    and if promise.pack is some(pack) {
      not is_covered(tally, with_it - pack.value(), pack.value())
    } else {
      shown_with(tally, with_it) <= shown_need(tally)
    }
}

spec fn cuts_a_pack(before: [ExactPart], after: [ExactPart]) -> Bool {
  after.size == before.size and any at in 0..before.size {
    before[at].pack is not none and after[at].grains.value() < before[at].grains.value()
  }
}

spec fn splits_no_pack(before: [ExactPart], after: [ExactPart]) -> Bool {
  after.size == before.size and every at in 0..before.size {
    if before[at].pack is some(pack) and after[at].grains.value() < before[at].grains.value() {
      after[at].grains.value() % pack.value() == 0
    }
  }
}

// Trims the newest promises until they fit what's still to be bought.
pub fn Tally.repair(edit self) {
  require @promises.map(part => part.id).is_sorted()

  claim identical(self, Tally { ..old self, promises: @promises })
  claim only_shrank(old @promises, @promises)

  // Nobody is left promising what isn't needed, apart from the rest of a pack. A promise keeps
  // something only if the older ones fall short, so only the last of them can pass the need. It has
  // to be by the pack to pass what's shown, and then it has no pack to spare.
  claim every at in 0..@promises.size {
    @promises[at].grains.value() == 0 or is_needed(self, total(@promises[..at]), @promises[at])
  }

  // No more is trimmed than that takes, so the list shows nothing short that was covered. Unless a
  // pack was cut, what's needed stays promised to the last grain.
  claim total(@promises) == total(old @promises)
    or shown_with(self, total(@promises)) >= shown_need(self)
  claim cuts_a_pack(old @promises, @promises)
    or total(@promises) >= min(total(old @promises), shortfall(self))

  claim splits_no_pack(old @promises, @promises)

  // A promise loses nothing while a newer one has anything left.
  claim every at in 0..@promises.size {
    every other in @promises {
      if @promises[at].grains.value() < (old @promises)[at].grains.value()
          and other.id > @promises[at].id {
        other.grains.value() == 0
      }
    }
  }

  @promises = fit(@promises, grains.excess(@need(), @bought()), @slack(), @unit_size)
}

// Returns the parts of `after` that differ from those of `before`, and so have to be saved.
pub fn changed(before: [ExactPart], after: [ExactPart]) -> List<ExactPart> {
  require before.size == after.size
  claim result
    == range_list(0, after.size).filter(at => after[at] != before[at]).map(at => after[at])

  var parts = List<ExactPart>()
  for at, part in after {
    if part != before[at] { parts.push(part) }
  }

  parts
}

spec fn has_a_pack_left(promises: [ExactPart]) -> Bool {
  any at in 0..promises.size {
    promises[at].pack is not none and promises[at].grains.value() > 0
  }
}

// As `is_needed`, if the older promises leave `room`.
spec fn has_room(part: ExactPart, room: Int, slack: Int, size: Int) -> Bool {
  room > 0
    and if part.pack is some(pack) {
      not is_filled(room - part.grains.value() + pack.value(), slack, pack.value(), size)
    } else {
      part.grains.value() <= room + slack
    }
}

// Each part keeps what it can of the room that those before it have left.
fn fit(parts: [ExactPart], room: Grains, slack: Grains, size: UnitSize) -> List<ExactPart> {
  proved require slack.value() < size
  claim only_shrank(parts, result) and splits_no_pack(parts, result)
  claim has_a_pack_left(result) or total(result) <= room.value() + slack.value()
  claim every at in 0..result.size {
    result[at].grains.value() == 0
      or has_room(result[at], room.value() - total(result[..at]), slack.value(), size)
  }

  claim total(result) == total(parts) or room.value() - total(result) + slack.value() < size
  claim cuts_a_pack(parts, result) or total(result) >= min(total(parts), room.value())
  claim room.value() > 0 or total(result) == 0
  claim every at in 0..parts.size {
    every later in at + 1..parts.size {
      result[at].grains.value() == parts[at].grains.value() or result[later].grains.value() == 0
    }
  }

  var kept = List<ExactPart>(), left: Grains = copy room
  for at, part in parts {
    invariant if total(kept) == total(parts[..at]) {
      left.value() == max(room.value() - total(kept), 0)
    } else {
      left.value() == 0 and room.value() - total(kept) + slack.value() < size
    }

    // Once a part has been cut, there's no room for any after it.
    invariant every done in 0..at {
      kept[done].grains.value() == parts[done].grains.value() or left.value() == 0
    }

    amount = keep(part.grains, part.pack, left, slack, size)
    left = if amount.compare(part.grains) < 0 { grains.zero() } else { grains.excess(left, amount) }
    kept.push(ExactPart { ..part, grains: amount })
  }

  kept
}

// They're the same people's promises, with the same packs, and none has grown.
pub spec fn only_shrank(before: [ExactPart], after: [ExactPart]) -> Bool {
  after.size == before.size and every at in 0..before.size {
    after[at].id == before[at].id
      and after[at].relative_id == before[at].relative_id
      and after[at].pack == before[at].pack
      and after[at].grains.value() <= before[at].grains.value()
  }
}
