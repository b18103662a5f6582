// A plain version of the service, written from SPEC.md and NOTES.md. It calls none of the server's
// code. Where the server has a formula for rounding, this searches for the number that's described.

pub type Word = onion | cebolla | lard

pub table Way | base_unit: Str {
  weighed     | "mg"
  poured      | "ul"
  counted     | "piece"
}

pub data Stuff { word: Word, way: Way, amount: Int }

// The recipe's amounts are in thousandths, and make `recipe_size`. At `unscaled_size`, if it has
// one, it takes just what people wrote.
pub data Pot {
  id: Int,
  is_live: Bool = true,
  size: Int,
  recipe_size: Int,
  unscaled_size: Int?,
  recipe: List<Stuff>,
}

fn Pot.is_unscaled(self) -> Bool { @unscaled_size == some(@size) }

// Returns what an entry takes, in thousandths of a base unit.
fn Pot.takes(self, stuff: Stuff) -> Sliced {
  if stuff.way is not :counted and not @is_unscaled() {
    return Sliced { slices: stuff.amount * @size, per_unit: @recipe_size }
  }

  whole = least(n => n * 1000 * @recipe_size >= stuff.amount * @size)
  Sliced { slices: whole * 1000, per_unit: 1 }
}

// So many of a base unit's `per_unit` equal slices.
pub data Sliced { slices: i128, per_unit: i128 }

fn Sliced.plus(self, other: Sliced) -> Sliced {
  var per_unit = @per_unit
  if per_unit % other.per_unit != 0 { per_unit *= other.per_unit }
  Sliced {
    slices: @slices * (per_unit / @per_unit) + other.slices * (per_unit / other.per_unit),
    per_unit,
  }
}

// `left` is what its maker is shown. If that's rounded, `exactly` has what it really is.
pub data Pledge {
  id: Int,
  who: Int,
  asked: Stuff,
  left: Stuff,
  exactly: Sliced? = none,
  is_trimmed: Bool = false,
  pack: Stuff? = none,
}

// Returns how many packs are left, unless it wasn't made by the pack or has part of one.
pub fn Pledge.packs(self) -> Int? {
  pack = try @pack
  count = least(n => n * pack.amount >= @left.amount)
  is_rounded = @exactly is some(exact) and exact.slices != exact.per_unit * @left.amount
  if @left.way == pack.way and count * pack.amount == @left.amount and not is_rounded {
    count
  } else {
    none
  }
}

// `pledge_ids` are those that there were when it was bought. `unused` is in its own base unit.
pub data Receipt {
  id: Int,
  who: Int,
  stuff: Stuff,
  pledge_ids: List<Int>,
  unused: Sliced,
  voided_by: Int? = none,
}

// So many thousandths of a piece or a microliter weigh so many thousandths of a milligram.
pub data Rate { measured: Int, weight: Int }

pub data Model {
  pots: List<Pot> = [],
  pledges: List<Pledge> = [],
  receipts: List<Receipt> = [],
  main_words: List<Word> = [:onion, :cebolla, :lard],
  rates: Map<(Word, Way), Rate> = Map(),
  packs: Map<Word, Stuff> = Map(),
}

// Returns the first number from 0 on that passes. All after it have to pass too.
pub fn least(passes: fn(Int) -> Bool) -> Int {
  var low = 0, high = 1
  while not passes(high) { high *= 2 }
  while low < high {
    middle = (low + high) / 2
    if passes(middle) { high = middle } else { low = middle + 1 }
  }

  low
}

// Returns an amount in thousandths as enough whole base units.
pub fn Stuff.whole(self) -> Stuff { Stuff { ..self, amount: least(n => n * 1000 >= @amount) } }

pub fn Model.main_word(self, word: Word) -> Word { @main_words[Int(word)] }

// A line is named by a Stuff that has no amount.
pub fn Model.line_of(self, stuff: Stuff) -> Stuff {
  word = @main_word(stuff.word)
  Stuff { word, way: if @rates.has((word, stuff.way)) { :weighed } else { stuff.way }, amount: 0 }
}

pub fn Model.is_on(self, stuff: Stuff, line: Stuff) -> Bool { @line_of(stuff) == line }

// Amounts on a line are in slices, as fine as NOTES.md says.
pub fn Model.per_unit(self, line: Stuff) -> i128 {
  var slices = i128(720_720)
  for way in Way.all { slices *= @rates.get((line.word, way))?.measured else 1 }
  slices
}

pub fn Model.exact(self, stuff: Stuff) -> i128 {
  line = @line_of(stuff)
  rate = @rates.get((line.word, stuff.way)) else Rate { measured: 1, weight: 1 }
  @per_unit(line) / rate.measured * rate.weight * stuff.amount
}

fn Model.reslice(self, sliced: Sliced, per_unit: i128) -> i128 {
  sliced.slices.mul_div(per_unit, sliced.per_unit, :floor)
    else panic("the tests' amounts are small")
}

pub fn Model.left_of(self, pledge: Pledge) -> i128 {
  exactly = pledge.exactly else return @exact(pledge.left)
  @reslice(exactly, @per_unit(@line_of(pledge.left)))
}

pub fn Model.shown(self, slices: i128, line: Stuff) -> Int {
  per_unit = @per_unit(line)
  least(n => per_unit * n >= slices)
}

// Whether a reply may show an exact amount in this way. A whole one can only be shown as itself.
pub fn Model.is_near(self, shown: Int, slices: i128, line: Stuff) -> Bool {
  (@per_unit(line) * shown - slices).abs() < @per_unit(line)
}

// Returns what each of a pot's entries adds to a line, before their total is rounded.
pub fn Model.shares(self, pot: Pot, line: Stuff) -> List<i128> {
  pot.recipe.filter(stuff => pot.is_live and @is_on(stuff, line)).map(stuff => {
    taken = pot.takes(stuff)
    @reslice(Sliced { ..taken, per_unit: taken.per_unit * 1000 }, @exact(Stuff {
      ..stuff,
      amount: 1,
    }))
  })
}

// Returns how far a pot's shares may be from those. Volumes are rounded before they're converted,
// and then again as they're shown.
pub fn Model.leeway(self, pot: Pot, line: Stuff) -> i128 {
  is_rounded_twice = line.way is :weighed
    and not pot.is_unscaled()
    and pot.recipe.any(stuff => stuff.way is :poured and @is_on(stuff, line))
  microliter = Stuff { ..line, way: :poured, amount: 1 }
  @per_unit(line) + if is_rounded_twice { @exact(microliter) } else { 0 }
}

// Each kind of unit is added up exactly, and rounded up once, overlooking less than a thousandth.
pub fn Model.need_of(self, pots: [Pot], line: Stuff) -> i128 {
  Way.all.sum(way => {
    var total = Sliced { slices: 0, per_unit: 1 }
    for pot in pots {
      for stuff in pot.recipe {
        if pot.is_live and stuff.way == way and @is_on(stuff, line) {
          total = total.plus(pot.takes(stuff))
        }
      }
    }

    amount = least(n => total.per_unit * (n * 1000 + 1) > total.slices)
    @exact(Stuff { word: line.word, way, amount })
  })
}

pub fn Model.need(self, line: Stuff) -> i128 { @need_of(@pots, line) }
pub fn Model.standing(self) -> List<Receipt> { @receipts.filter(each => each.voided_by is none) }

pub fn Model.bought(self, line: Stuff) -> i128 {
  @standing().filter(each => @is_on(each.stuff, line)).sum(each => @exact(each.stuff))
}

// What's bought, and what the first pledges would add if they had `lefts` left.
fn Model.covered_by(self, lefts: [i128], line: Stuff) -> i128 {
  var total = @bought(line)
  for at, left in lefts {
    if @is_on(@pledges[at].left, line) { total += left }
  }

  total
}

fn Model.lefts(self) -> List<i128> { @pledges.map(pledge => @left_of(pledge)) }
pub fn Model.covered(self, line: Stuff) -> i128 { @covered_by(@lefts(), line) }

// It's in whole base units, and negative if more than the need is bought or claimed.
pub fn Model.spare(self, line: Stuff) -> Int {
  @shown(@need(line), line) - @shown(@covered(line), line)
}

// The end of a pack isn't surplus until it's bought.
pub fn Model.surplus(self, line: Stuff) -> Int {
  max(@shown(@bought(line), line) - @shown(@need(line), line), 0)
}

// Returns the fewest packs that cover their line, on top of what's `covered`.
pub fn Model.packs_for(self, pack: Stuff, covered: i128) -> Int {
  line = @line_of(pack)
  (need, each) = (@need(line), @exact(pack))
  if each < @per_unit(line) { return least(n => covered + each * n >= need) }
  least(n => @shown(covered + each * n, line) >= @shown(need, line))
}

// Returns the size of each pack that someone is told to bring one or more of.
pub fn Model.packs_to_bring(self, who: Int, word: Word) -> List<Stuff> {
  @pledges
    .filter(each => each.who == who and @main_word(each.asked.word) == @main_word(word))
    .filter(each => each.packs() is some(count) and count >= 1)
    .filter_map(each => each.pack)
}

// Leaves each pledge with what `lefts` has for it, and returns the positions of those that shrank.
fn Model.shrink(edit self, lefts: [i128]) -> List<Int> {
  var shrunk = List<Int>()
  for at, left in lefts {
    Pledge { asked, left: had, .. } = @pledges[at]
    if left == @left_of(@pledges[at]) { continue }

    line = @line_of(had)
    covered = @covered_by(lefts, line)
    var shown = @shown(covered, line) - @shown(covered - left, line)
    if had.way == line.way { shown = min(shown, had.amount) }

    too_many = least(n => n > asked.amount or @exact(Stuff { ..asked, amount: n }) > left)
    as_asked = Stuff { ..asked, amount: too_many - 1 }
    (is_whole, per_unit) = (@exact(as_asked) == left, @per_unit(line))

    edit pledge = @pledges[at]
    pledge.exactly = none
    if is_whole {
      pledge.left = as_asked
    } else if shown == 0 {
      pledge.left = Stuff { ..asked, amount: 0 }
    } else {
      pledge.left = Stuff { ..line, amount: shown }
      pledge.exactly = Sliced { slices: left, per_unit }
    }

    shrunk.push(at)
  }

  shrunk
}

// Returns the pledges that it trimmed, oldest first.
pub fn Model.trim(edit self) -> List<Pledge> {
  var lefts = @lefts(), cut_lines = List<Stuff>()
  for at in 0..lefts.size {
    line = @line_of(@pledges[at].left)
    (need, older) = (@need(line), @covered_by(lefts[..at], line))
    if older >= need or cut_lines.has(line) {
      lefts[at] = 0
    } else if @pledges[at].packs() is some(had) and @pledges[at].pack is some(pack) {
      lefts[at] = @exact(pack) * min(had, @packs_for(pack, older))
    } else if @shown(older + lefts[at], line) > @shown(need, line) {
      lefts[at] = need - older
    }

    // The newest shrink first.
    if lefts[at] < @left_of(@pledges[at]) { cut_lines.push(line) }
  }

  trimmed = @shrink(lefts)
  for at in trimmed { @pledges[at].is_trimmed = true }
  trimmed.map(at => @pledges[at])
}

pub fn Model.buy(edit self, id: Int, who: Int, stuff: Stuff) {
  before = copy self
  pledge_ids = @pledges.map(pledge => pledge.id)
  unused = Sliced { slices: stuff.amount, per_unit: 1 }
  @receipts.push(Receipt { id, who, stuff, pledge_ids, unused })
  @credit(before)
}

fn Model.has_on_one_line(self, receipt: Receipt, pledge: Pledge) -> Bool {
  @standing().any(each => each.id == receipt.id) and @is_on(pledge.left, @line_of(receipt.stuff))
}

// Each purchase goes toward its buyer's earlier pledges that it wasn't on one line with `before`.
pub fn Model.credit(edit self, before: Model) {
  var lefts = @lefts()
  for position in 0..@receipts.size {
    receipt = @receipts[position]
    per_unit = @exact(Stuff { ..receipt.stuff, amount: 1 })
    var unused = @reslice(receipt.unused, per_unit)
    for at, pledge in @pledges {
      is_own = pledge.who == receipt.who and receipt.pledge_ids.has(pledge.id)
      is_new = @has_on_one_line(receipt, pledge) and not before.has_on_one_line(receipt, pledge)
      used = min(lefts[at], unused)
      if not is_own or not is_new or used == 0 { continue }

      lefts[at] -= used
      unused -= used
      @receipts[position].unused = Sliced { slices: unused, per_unit }
    }
  }

  for at in reverse @shrink(lefts) {
    if @pledges[at].left.amount == 0 { _ = @pledges.remove(at) }
  }
}

// Their pledges go, and nothing else changes.
pub fn Model.remove(edit self, who: Int) { @pledges.retain(pledge => pledge.who != who) }

// The new recipe is just what both pots take, with nothing rounded.
pub fn Model.combine(edit self, kept: Int, other: Int) {
  // Each thousandth is cut into slices, so that what either pot takes is a whole number of them.
  slices = @pots[kept].recipe_size * @pots[other].recipe_size

  var recipe = List<Stuff>()
  for word in Word.all {
    for way in Way.all {
      var taken = 0
      for pot in [@pots[kept], @pots[other]] {
        for stuff in pot.recipe.filter(each => @main_word(each.word) == word and each.way == way) {
          taken += stuff.amount * (slices / pot.recipe_size) * pot.size
        }
      }

      if taken > 0 { recipe.push(Stuff { word, way, amount: taken }) }
    }
  }

  // As thousandths, those slices make so many times both pots. Lowest terms keep the numbers small.
  size = @pots[kept].size + @pots[other].size
  var common = size * slices
  for stuff in recipe { common = common.gcd(stuff.amount) }
  for edit stuff in recipe { stuff.amount /= common }

  is_unscaled = @pots[kept].is_unscaled() and @pots[other].is_unscaled()
  @pots[kept] = Pot {
    id: @pots[kept].id,
    size,
    recipe_size: size * slices / common,
    unscaled_size: if is_unscaled { size } else { none },
    recipe,
  }

  @pots[other].is_live = false
}

// Returns false if their conversions disagree.
pub fn Model.declare_same(edit self, name: Word, same_as: Word) -> Bool {
  (joining, kept) = (@main_word(name), @main_word(same_as))
  var rates = copy @rates
  for way in Way.all {
    theirs = @rates.get((joining, way)) else continue
    ours = rates.get_or_insert((kept, way), theirs)
    if ours.weight * theirs.measured != theirs.weight * ours.measured { return false }
  }

  @rates = rates
  if not @packs.has(kept) and @packs.get(joining) is some(pack) { @packs[kept] = pack }
  @main_words = @main_words.map(word => if word == joining { kept } else { word })
  true
}
