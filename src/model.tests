// A plain version of the service, written from SPEC.md and NOTES.md. It calls none of the server's
// code. Amounts are in pieces or milligrams.

pub type Word = onion | cebolla | lard

pub table Way | unit: Str | base_unit: Str | size: Int {
  weighed     | "g"       | "mg"           | 1_000
  counted     | "piece"   | "piece"        | 1
}

pub data Stuff { word: Word, way: Way, amount: Int }

// The recipe's amounts are in thousandths.
pub data Pot { id: Int, is_live: Bool = true, size: Int, recipe_size: Int, recipe: List<Stuff> }
pub data Pledge { id: Int, who: Int, asked: Stuff, left: Stuff }

pub data Model {
  pots: List<Pot> = [],
  pledges: List<Pledge> = [],
  bought: List<Stuff> = [],
  main_words: List<Word> = [:onion, :cebolla, :lard],
  piece_weights: Map<Word, Int> = Map(),
}

pub fn Model.main_word(self, word: Word) -> Word { @main_words[Int(word)] }

pub fn Model.on_list(self, stuff: Stuff) -> Stuff {
  word = @main_word(stuff.word)
  if stuff.way is :counted and @piece_weights.get(word) is some(weight) {
    return Stuff { word, way: :weighed, amount: stuff.amount * weight }
  }

  Stuff { ..stuff, word }
}

pub fn Model.total(self, stuffs: [Stuff], line: Stuff) -> Int {
  stuffs
    .map(stuff => @on_list(stuff))
    .filter(stuff => (stuff.word, stuff.way) == (line.word, line.way))
    .sum(stuff => stuff.amount)
}

pub fn Model.need(self, line: Stuff) -> Int {
  @pots.filter(pot => pot.is_live).sum(pot => {
    @total(
      pot.recipe.map(stuff => {
        Stuff { ..stuff, amount: (stuff.amount * pot.size).ceil_div(pot.recipe_size * 1000) }
      }),
      line,
    )
  })
}

pub fn Model.spare(self, line: Stuff) -> Int {
  @need(line) - @total(@bought, line) - @total(@pledges.map(pledge => pledge.left), line)
}

// Takes up to `most` off a pledge, and returns how much it took.
fn Model.shrink(edit self, at: Int, most: Int) -> Int {
  had = @on_list(@pledges[at].left)
  cut = min(had.amount, most)
  if cut <= 0 { return 0 }

  var left = Stuff { ..had, amount: had.amount - cut }
  if @pledges[at].asked.way is :counted
      and @piece_weights.get(had.word) is some(weight)
      and left.amount % weight == 0
      and left.amount / weight <= @pledges[at].asked.amount {
    left = Stuff { word: had.word, way: :counted, amount: left.amount / weight }
  }

  @pledges[at].left = left
  cut
}

pub fn Model.trim(edit self) {
  for at in reverse 0..@pledges.size { _ = @shrink(at, -@spare(@on_list(@pledges[at].left))) }
}

pub fn Model.buy(edit self, who: Int, stuff: Stuff) {
  @bought.push(stuff)
  var rest = @on_list(stuff)
  for at in 0..@pledges.size {
    if @pledges[at].who == who and @total([@pledges[at].left], rest) > 0 {
      rest.amount -= @shrink(at, rest.amount)
    }
  }
}

pub fn Model.combine(edit self, kept: Int, other: Int) {
  (first, second) = (@pots[kept], @pots[other])
  var recipe = List<Stuff>()
  for word in Word.all {
    for way in Way.all {
      [a, b] = [first, second].map(pot => {
        pot.recipe
            .filter(stuff => @main_word(stuff.word) == word and stuff.way == way)
            .sum(stuff => stuff.amount)
          * pot.size
      }) else panic("there are two")

      amount = (a * second.recipe_size + b * first.recipe_size).ceil_div(
        first.recipe_size * second.recipe_size
      )
      if amount > 0 { recipe.push(Stuff { word, way, amount }) }
    }
  }

  size = @pots[kept].size + @pots[other].size
  @pots[kept] = Pot { id: @pots[kept].id, size, recipe_size: size, recipe }
  @pots[other].is_live = false
}

// Returns false if their conversions disagree.
pub fn Model.declare_same(edit self, name: Word, same_as: Word) -> Bool {
  (joining, kept) = (@main_word(name), @main_word(same_as))
  if @piece_weights.get(joining) is some(theirs) {
    if @piece_weights.get(kept) is some(ours) and ours != theirs { return false }
    @piece_weights[kept] = theirs
  }

  @main_words = @main_words.map(word => if word == joining { kept } else { word })
  true
}
