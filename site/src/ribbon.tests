import ./dragon { Dragon }
import ./helpers { pose_at, recipe_of }
import ./recipe { Recipe }

fn bands_of(recipe: Recipe, rounding: F64) -> List<Text> {
  bands(Dragon(recipe).points.map(Vector.of), rounding)
}

test "a corner is sharp, partly rounded or fully rounded" {
  expect bands_of(recipe_of("L"), 0.0) == ["M0 0L1000 0L1000 -1000"]
  expect bands_of(recipe_of("L"), 0.5) == ["M0 0L750 0Q1000 0 1000 -250L1000 -1000"]
  expect bands_of(recipe_of("R"), 1.0) == ["M0 0L500 0Q1000 0 1000 500L1000 1000"]
}

test "each band starts where the last one ended, and every crease is drawn once" (recipe: Recipe) {
  paths = bands_of(recipe, 0.6)
  expect paths.sum(text => text.bytes.count(byte => byte == 'Q')) == (1 << recipe.folds.size) - 1
  for i in 1..paths.size {
    end = paths[i - 1].cut_last('L').1 else panic("no line")
    expect paths[i].starts_with("M{end}L")
  }
}

expect transform(pose_at(:three_quarters, 2, -3)) == "translate(2000 -3000) rotate(270)"
