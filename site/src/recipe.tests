import ./helpers { recipe_of }

fn turns(letters: Str) -> Text {
  recipe_of(letters).creases().map(crease => crease.side.letter).join("")
}

test "folding one way gives the regular paperfolding sequence" {
  expect turns("L") == "L"
  expect turns("LL") == "LLR"
  expect turns("LLLL") == "LLRLLRRLLLRRLRR"
}

test "the first fold makes the middle crease" {
  expect turns("RLL") == "LLRRLRR"
  expect recipe_of("RLL").creases().map(crease => crease.round) == [2, 1, 2, 0, 2, 1, 2]
}

// The code works by opening the strip, and this works by folding it. A fold goes through the middle
// of every layer, and the layers lie face up and face down by turns.
test "the creases are those of a strip that's folded layer by layer" (recipe: Recipe) {
  var creases = List<Crease>()
  for round, side in recipe.folds {
    var next = List<Crease>()
    for layer in 0..=creases.size {
      next.push(Crease { round, side: if layer % 2 == 0 { side } else { side.opposite() } })
      if creases.get(layer) is some(crease) { next.push(crease) }
    }

    creases = next
  }

  expect recipe.creases() == creases
}

test "a recipe reads back from its letters" (recipe: Recipe) {
  expect Recipe.parse(recipe.letters()) == recipe
}

test "only one to twelve Ls and Rs make a recipe" {
  expect Recipe.parse("lR")?.letters() == "LR"
  expect Recipe.parse(each("", "LXR", "L R", "LLLLLLLLLLLLL")) is none
}

test "a recipe grows by its last fold, and stops at its limits" {
  var recipe = recipe_of("LL")
  recipe.flip(1)
  for _ in 0..20 { recipe.lengthen() }
  expect recipe.letters() == "LRRRRRRRRRRR"
  for _ in 0..20 { recipe.shorten() }
  expect recipe.letters() == "L"
}

test "a preset repeats its pattern, and keeps the number of folds" {
  preset = each(Preset.all)
  var recipe = recipe_of("RRRRRRR")
  recipe.follow(preset)
  expect recipe.letters() == preset.pattern.repeat(7).first_bytes(7)
}
