import ./helpers { nest_of, numbered_recipe, pose_at, recipe_of }
import ./model { slow_score }
import ./plan { Plan }

// The numbers here are README.md's, and are written out so that they don't follow the code's.

// The recipes lie on both sides of five folds. The copy that's put far away stands for one that was
// fitted by hand, whose creases line up with nothing.
fn each_nest() -> Nest {
  recipe = recipe_of(each("L", "LRRL", "LLRLR", "RLLRLL", "LRRLRLLR"))
  var nest = Plan { recipe, companions: each(0, 3, 6), reach: each(Reach.all) }.arrange().nest
  if each(false, true) { _ = nest.add_companion([pose_at(:quarter, 101, -70)]) }

  nest
}

fn fits(nest: Nest, pose: Pose) -> Bool { slow_score(nest.dragon, nest.poses, pose) is not none }

fn ends(dragon: Dragon) -> List<Point> { [Point {}, dragon.points[dragon.points.size - 1]] }

test "all around, every way to line up an end or a crease of the first five folds is tried once" {
  nest = each_nest()
  var marks = ends(nest.dragon)
  for i, crease in nest.dragon.recipe.creases() {
    if crease.round < 5 { marks.push(nest.dragon.points[i + 1]) }
  }

  var lined_up = Set<Pose>()
  for target in nest.poses.flat_map(placed => marks.map(mark => placed.apply(mark))) {
    for mark in marks {
      lined_up.extend(Turn.all.map(turn => Pose.pinning(turn, mark, target)))
    }
  }

  tried = candidates(nest, :anywhere)
  expect tried.size == lined_up.size and Set.of(tried) == lined_up
}

test "those places are tried from the middle of the first dragon outward" {
  nest = each_nest()
  points = nest.dragon.points
  (x, y) = (points.sum(point => point.x) / points.size, points.sum(point => point.y) / points.size)
  distances = candidates(nest, :anywhere).map(pose => {
    middle = pose.apply(Point { x, y })
    (middle.x - x).pow(2) + (middle.y - y).pow(2)
  })

  expect distances == distances.sorted()
}

test "nearby goes through the same places, and stops at the eighth that's accepted" {
  nest = each_nest()
  tried = candidates(nest, :nearby)
  expect tried == candidates(nest, :anywhere)[..tried.size]
  expect tried.count(pose => fits(nest, pose)) == 8
  expect fits(nest, tried[tried.size - 1])
}

test "tip to tip tries the four turns about the earliest tip that has room" {
  nest = each_nest()
  pinwheels = nest.poses.flat_map(placed => {
    ends(nest.dragon).map(tip => Turn.all.map(turn => Pose.pinning(turn, tip, placed.apply(tip))))
  })

  expect pinwheels.first_where(turns => turns.any(pose => fits(nest, pose)))
    == candidates(nest, :tips)
}

test "if no tip has room, tip to tip tries the places nearby" {
  var nest = nest_of("LLL")
  for pose in [pose_at(:quarter, -2, 1), pose_at(:three_quarters, -1, -2), pose_at(:half, -3, -1)] {
    expect nest.add_companion([pose]) is not none
  }

  expect candidates(nest, :tips) == candidates(nest, :nearby)
}

type Strewn = List<(Turn, i8, i8)> where it.size <= 15

test "however the copies are strewn, there's room alongside them" (number: u8, copies: Strewn) {
  var nest = Nest(Dragon(numbered_recipe(each(1, 3, 6), number)))
  for (turn, x, y) in copies { _ = nest.add_companion([pose_at(turn, x % 12, y % 12)]) }

  expect slow_score(nest.dragon, nest.poses, alongside(nest)) == 1
}

// A link has only the plan, so a change in the order of equally distant places would break ties
// differently, and change prints that people have shared. These are what the page first gave.
test "a plan goes on giving the same print" {
  (reach, expected) = each(
    (Reach.nearby, "180@8,-8 270@16,0 180@12,0 0@4,8 90@-4,0 180@16,-16 0@-8,-8"),
    (:anywhere, "180@8,-8 270@16,0 180@16,-16 90@-8,-8 0@-8,8 180@16,0 0@8,8"),
    (:tips, "90@0,0 180@0,0 270@0,0 90@0,-16 180@16,-16 270@16,0 180@16,0"),
  )

  choices = Plan { recipe: recipe_of("LRRLRLL"), companions: 7, reach }.arrange().choices
  poses = choices.map(choice => choice.pose)
  expect poses.map(pose => "{pose.turn.degrees}@{pose.shift.x},{pose.shift.y}").join(" ")
    == expected
}
