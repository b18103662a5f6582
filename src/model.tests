// A plain version of the service, written from SPEC.md and NOTES.md. It calls none of the server's
// code. Where the server has a formula for rounding, this searches for the number that's described.

pub type Word = onion | cebolla | lard

pub table Way | base_unit: Str {
  weighed     | "mg"
  poured      | "ul"
  counted     | "piece"
}

pub data Stuff { word: Word, way: Way, amount: Int }

// The recipe's amounts are in thousandths.
pub data Pot { id: Int, is_live: Bool = true, size: Int, recipe_size: Int, recipe: List<Stuff> }
pub data Pledge { id: Int, who: Int, asked: Stuff, left: Stuff, is_trimmed: Bool = false }
pub data Receipt { id: Int, who: Int, stuff: Stuff, voided_by: Int? = none }

// So many thousandths of a piece or a microliter weigh so many thousandths of a milligram.
pub data Rate { measured: Int, weight: Int }

pub data Model {
  pots: List<Pot> = [],
  pledges: List<Pledge> = [],
  receipts: List<Receipt> = [],
  main_words: List<Word> = [:onion, :cebolla, :lard],
  rates: Map<(Word, Way), Rate> = Map(),
}

// Returns the first number from 0 on that passes. All after it have to pass too.
pub fn least(passes: fn(Int) -> Bool) -> Int {
  var low = 0, high = 1
  while not passes(high) { high *= 2 }
  while low < high {
    middle = (low + high) / 2
    if passes(middle) { high = middle } else { low = middle + 1 }
  }

  low
}

// Returns an amount in thousandths as enough whole base units.
pub fn Stuff.whole(self) -> Stuff { Stuff { ..self, amount: least(n => n * 1000 >= @amount) } }

pub fn Model.main_word(self, word: Word) -> Word { @main_words[Int(word)] }

pub fn Model.on_list(self, stuff: Stuff) -> Stuff {
  word = @main_word(stuff.word)
  rate = @rates.get((word, stuff.way)) else return Stuff { ..stuff, word }
  Stuff {
    word,
    way: :weighed,
    amount: least(mg => mg * rate.measured >= stuff.amount * rate.weight),
  }
}

// A line is named by any Stuff that's on it.
pub fn Model.is_on(self, stuff: Stuff, line: Stuff) -> Bool {
  @on_list(Stuff { ..stuff, amount: 0 }) == Stuff { ..line, amount: 0 }
}

fn Model.total(self, stuffs: [Stuff], line: Stuff) -> Int {
  stuffs.filter(stuff => @is_on(stuff, line)).sum(stuff => @on_list(stuff).amount)
}

// Returns what each of a pot's entries adds to a line.
pub fn Model.shares(self, pot: Pot, line: Stuff) -> List<Int> {
  pot.recipe.filter(stuff => pot.is_live and @is_on(stuff, line)).map(stuff => {
    amount = least(n => n * 1000 * pot.recipe_size >= stuff.amount * pot.size)
    @on_list(Stuff { ..stuff, amount }).amount
  })
}

pub fn Model.need(self, line: Stuff) -> Int { @pots.sum(pot => @shares(pot, line).sum()) }
pub fn Model.standing(self) -> List<Receipt> { @receipts.filter(each => each.voided_by is none) }
pub fn Model.bought(self, line: Stuff) -> Int { @total(@standing().map(each => each.stuff), line) }
pub fn Model.claimed(self, line: Stuff) -> Int { @total(@pledges.map(each => each.left), line) }
pub fn Model.spare(self, line: Stuff) -> Int { @need(line) - @bought(line) - @claimed(line) }

// Takes up to `most` off a pledge, and returns how much it took.
fn Model.shrink(edit self, at: Int, most: Int) -> Int {
  had = @on_list(@pledges[at].left)
  cut = min(had.amount, most)
  if cut <= 0 { return 0 }

  left = Stuff { ..had, amount: had.amount - cut }
  asked = @pledges[at].asked
  too_many =
    least(n => n > asked.amount or @on_list(Stuff { ..asked, amount: n }).amount > left.amount)
  as_asked = Stuff { ..asked, amount: too_many - 1 }
  @pledges[at].left = if @on_list(as_asked) == left { as_asked } else { left }
  cut
}

// Returns the pledges that it trimmed, oldest first.
pub fn Model.trim(edit self) -> List<Pledge> {
  var trimmed = List<Pledge>()
  for at in reverse 0..@pledges.size {
    if @shrink(at, -@spare(@on_list(@pledges[at].left))) > 0 {
      @pledges[at].is_trimmed = true
      trimmed.push(@pledges[at])
    }
  }

  trimmed.reversed()
}

pub fn Model.buy(edit self, receipt: Receipt) {
  @receipts.push(receipt)
  var rest = @on_list(receipt.stuff), fully_bought = List<Int>()
  for at in 0..@pledges.size {
    if @pledges[at].who != receipt.who or not @is_on(@pledges[at].left, rest) { continue }
    cut = @shrink(at, rest.amount)
    rest.amount -= cut
    if cut > 0 and @pledges[at].left.amount == 0 { fully_bought.push(@pledges[at].id) }
  }

  @pledges.retain(pledge => not fully_bought.has(pledge.id))
}

// The new recipe is just what both pots take, with nothing rounded.
pub fn Model.combine(edit self, kept: Int, other: Int) {
  // Each thousandth is cut into slices, so that what either pot takes is a whole number of them.
  slices = @pots[kept].recipe_size * @pots[other].recipe_size

  var recipe = List<Stuff>()
  for word in Word.all {
    for way in Way.all {
      var taken = 0
      for pot in [@pots[kept], @pots[other]] {
        for stuff in pot.recipe.filter(each => @main_word(each.word) == word and each.way == way) {
          taken += stuff.amount * (slices / pot.recipe_size) * pot.size
        }
      }

      if taken > 0 { recipe.push(Stuff { word, way, amount: taken }) }
    }
  }

  // As thousandths, those slices make so many times both pots. Lowest terms keep the numbers small.
  size = @pots[kept].size + @pots[other].size
  var common = size * slices
  for stuff in recipe { common = common.gcd(stuff.amount) }
  for edit stuff in recipe { stuff.amount /= common }

  @pots[kept] = Pot { id: @pots[kept].id, size, recipe_size: size * slices / common, recipe }
  @pots[other].is_live = false
}

// Returns false if their conversions disagree.
pub fn Model.declare_same(edit self, name: Word, same_as: Word) -> Bool {
  (joining, kept) = (@main_word(name), @main_word(same_as))
  var rates = copy @rates
  for way in Way.all {
    theirs = @rates.get((joining, way)) else continue
    ours = rates.get_or_insert((kept, way), theirs)
    if ours.weight * theirs.measured != theirs.weight * ours.measured { return false }
  }

  @rates = rates
  @main_words = @main_words.map(word => if word == joining { kept } else { word })
  true
}
