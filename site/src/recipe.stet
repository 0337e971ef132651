// A recipe says which way the strip is folded in each round, and so which creases it's left with.

// Twelve folds make 4,096 segments, which is about as fine as a screen can show.
pub const max_folds = 12

pub table Side | letter: Str {
  left         | "L"
  right        | "R"
}

pub fn Side.opposite(self) -> Side {
  if self == :left { :right } else { :left }
}

pub data Recipe { folds: List<Side> } where 1 <= folds.size <= max_folds

// `round` is the fold that made the crease, counting from 0. `side` is the way that you'd turn
// there, if you walked along the opened strip from its start.
pub data Crease { round: Size, side: Side }

// Reads letters such as "LLRL".
pub fn Recipe.parse(letters: Str) -> Recipe? {
  var folds = List<Side>()
  for letter in letters.chars {
    match letter {
      'L' | 'l' => folds.push(:left)
      'R' | 'r' => folds.push(:right)
      else => return none
    }
  }

  if 1 <= folds.size <= max_folds { Recipe { folds } } else { none }
}

pub fn Recipe.letters(self) -> Text { @folds.map(side => side.letter).join("") }

pub fn Recipe.flip(edit self, round: Int) {
  require 0 <= round < @folds.size

  @folds[round] = @folds[round].opposite()
}

// Folds once more, the same way as last time, unless the strip is as thick as it can get.
pub fn Recipe.lengthen(edit self) {
  if @folds.size < max_folds { @folds.push(@folds[@folds.size - 1]) }
}

pub fn Recipe.shorten(edit self) {
  if @folds.size > 1 { @folds.truncate(@folds.size - 1) }
}

// The creases in order along the strip.
pub fn Recipe.creases(self) -> List<Crease> {
  claim result.size + 1 == 2.pow(@folds.size)
  claim every crease in result { crease.round < @folds.size }

  // The last fold is the first to be opened. Opening one shows its own crease, and beyond that the
  // creases that were already showing, backward and from the other side.
  var creases = List<Crease>()
  for opened in 0..@folds.size {
    // Each fold that is opened doubles the segments, which number one more than the creases.
    invariant creases.size + 1 == 2.pow(opened)

    round = @folds.size - 1 - opened
    far_half = creases.reversed().map(crease => Crease { ..crease, side: crease.side.opposite() })
    creases.push(Crease { round, side: @folds[round] })
    creases.append(far_half)
  }

  creases
}

// Recipes that are worth a look. Each repeats its pattern for as many folds as there are.
pub table Preset | label: Str | pattern: Str {
  classic        | "Classic"  | "L"
  seahorse       | "Seahorse" | "LRRRRRRRRRRR"
  coral          | "Coral"    | "LRLLLLLLLLLL"
  thorns         | "Thorns"   | "LLLRRR"
  fern           | "Fern"     | "LLR"
  icicles        | "Icicles"  | "LLRR"
  triangle       | "Triangle" | "LR"
}

pub fn Recipe.follow(edit self, preset: Preset) {
  pattern = (Recipe.parse(preset.pattern) else panic("not a pattern")).folds
  @folds = List.filled_by(@folds.size, round => pattern[round % pattern.size])
}
