import ./helpers { numbered_recipe, recipe_of }
import ./model
import ./recipe { max_folds }

fn points_of(letters: Str) -> List<(Int, Int)> {
  Dragon(recipe_of(letters)).points.map(point => (point.x, point.y))
}

test "a left fold turns left on the screen, and a right fold turns right" {
  expect points_of("L") == [(0, 0), (1, 0), (1, -1)]
  expect points_of("R") == [(0, 0), (1, 0), (1, 1)]
}

test "three left folds make the start of Heighway's dragon" {
  expect points_of("LLL")
    == [(0, 0), (1, 0), (1, -1), (0, -1), (0, -2), (-1, -2), (-1, -1), (-2, -1), (-2, -2)]
}

test "every recipe there is opens into the model's strip, which has no edge twice" {
  folds = each(1..=max_folds)
  for number in 0..(1 << folds) {
    recipe = numbered_recipe(folds, number)
    points = Dragon(recipe).points
    expect points == model.strip(recipe)
    expect Set.of(model.edges(points)).size == 1 << folds
  }
}
