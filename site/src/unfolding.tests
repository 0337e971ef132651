import ./dragon { Dragon }
import ./helpers { recipe_of }

fn distance(a: Vector, b: Vector) -> F64 { (a.x - b.x).hypot(a.y - b.y) }

test "a strip starts folded flat, and ends as its dragon" (recipe: Recipe, motion: Motion) {
  (folded, opened) = (strip(recipe, motion, 0.0), strip(recipe, motion, 1.0))
  for i, point in Dragon(recipe).points {
    expect distance(folded[i], Vector { x: F64(i % 2) }) < 1e-6
    expect distance(opened[i], Vector.of(point)) < 1e-6
  }
}

test "the paper never stretches or loses a segment" (recipe: Recipe, motion: Motion, step: u8) {
  points = strip(recipe, motion, F64(step) / 255.0)
  expect points.size - 1 == 1 << recipe.folds.size
  for i in 1..points.size { expect distance(points[i - 1], points[i]).is_near(1.0, 1e-9) }
}

test "the last fold opens first, while the strip is still doubled" {
  points = strip(recipe_of("LR"), :by_fold, 0.5)
  for i, (x, y) in [(0.0, 0.0), (1.0, 0.0), (1.0, 1.0), (1.0, 0.0), (0.0, 0.0)] {
    expect distance(points[i], Vector { x, y }) < 1e-9
  }
}

test "dragons open in order, and all are open and in view at the end" {
  timeline = Timeline { folds: each(1, 5, 12), companions: each(1, 2, 15) }
  expect timeline.pull_back(0.0) == 0.0 and timeline.pull_back(1.0).is_near(1.0, 1e-9)
  expect timeline.progress(timeline.companions, 0.99) < 1.0
  for dragon in 1..=timeline.companions {
    expect timeline.progress(dragon, 0.0) == 0.0
    expect timeline.progress(dragon, 1.0).is_near(1.0, 1e-9)
    expect timeline.progress(dragon, 0.8) <= timeline.progress(dragon - 1, 0.8)
  }
}

test "no segment slants by more than it's said to" (recipe: Recipe, motion: Motion, step: u8) {
  progress = F64(step) / 255.0
  (points, opened) = (strip(recipe, motion, progress), strip(recipe, motion, 1.0))
  most = slant(recipe.folds.size, motion, progress)
  for i in 1..points.size {
    expect distance(points[i] - points[i - 1], opened[i] - opened[i - 1]) <= most + 1e-9
  }
}

type Folds = Int where 1 <= it <= 12
type Companions = Int where 0 <= it <= 15

// A field has at most 400 edges for each segment of a strip.
type Fillers = Int where 0 <= it <= 400

test "fillers open after the companions, in order, and all within 30 seconds" (
  folds: Folds,
  companions: Companions,
  fillers: Fillers,
  step: u8,
) {
  timeline = Timeline { folds, companions, has_field: true, fillers }
  expect timeline.seconds() <= 30.0

  position = F64(step) / 255.0
  for dragon in companions + 1..=companions + fillers {
    expect timeline.progress(dragon, 1.0) == 1.0
    progress = timeline.progress(dragon, position)
    if progress == 0.0 { continue }

    before = timeline.progress(dragon - 1, position)
    expect timeline.progress(companions, position) == 1.0 and (before > progress or before == 1.0)
    expect timeline.draw_back(position) == 1.0
    if progress < 1.0 { expect timeline.settle(position) < 1e-9 }
  }
}
