import ./helpers { blocked_tips, nest_of, numbered_recipe, place_text, plan_in, pose_at, recipe_of }
import ./model { slow_score }
import ./plan { Plan }

// The numbers here are README.md's, and are written out so that they don't follow the code's.

// The recipes lie on both sides of five folds. The copy that's put far away stands for one that was
// fitted by hand, whose creases line up with nothing.
fn each_nest() -> Nest {
  recipe = recipe_of(each("L", "LRRL", "LLRLR", "RLLRLL", "LRRLRLLR"))
  var nest = Plan { recipe, companions: each(0, 3, 6), reach: each(Reach.all) }.arrange().nest
  if each(false, true) { _ = nest.add_companion([pose_at(:quarter, 101, -70)]) }

  nest
}

fn fits(nest: Nest, pose: Pose) -> Bool { slow_score(nest.dragon, nest.poses, pose) is not none }

fn ends(dragon: Dragon) -> List<Point> { [Point {}, dragon.points[dragon.points.size - 1]] }

test "all around, every way to line up an end or a crease of the first five folds is tried once" {
  nest = each_nest()
  var marks = ends(nest.dragon)
  for i, crease in nest.dragon.recipe.creases() {
    if crease.round < 5 { marks.push(nest.dragon.points[i + 1]) }
  }

  var lined_up = Set<Pose>()
  for target in nest.poses.flat_map(placed => marks.map(mark => placed.apply(mark))) {
    for mark in marks {
      lined_up.extend(Turn.all.map(turn => Pose.pinning(turn, mark, target)))
    }
  }

  tried = candidates(nest, :anywhere, [])
  expect tried.size == lined_up.size and Set.of(tried) == lined_up
}

test "those places are tried from the middle of the first dragon outward" {
  nest = each_nest()
  points = nest.dragon.points
  (x, y) = (points.sum(point => point.x) / points.size, points.sum(point => point.y) / points.size)
  distances = candidates(nest, :anywhere, []).map(pose => {
    middle = pose.apply(Point { x, y })
    (middle.x - x).pow(2) + (middle.y - y).pow(2)
  })

  expect distances == distances.sorted()
}

test "nearby goes through the same places, and stops at the eighth that's accepted" {
  nest = each_nest()
  tried = candidates(nest, :nearby, [])
  expect tried == candidates(nest, :anywhere, [])[..tried.size]
  expect tried.count(pose => fits(nest, pose)) == 8
  expect fits(nest, tried[tried.size - 1])
}

test "tip to tip tries the four turns about the earliest tip that has room" {
  nest = each_nest()
  pinwheels = nest.poses.flat_map(placed => {
    ends(nest.dragon).map(tip => Turn.all.map(turn => Pose.pinning(turn, tip, placed.apply(tip))))
  })

  expect pinwheels.first_where(turns => turns.any(pose => fits(nest, pose)))
    == candidates(nest, :tips, [])
}

test "if no tip has room, tip to tip tries the places nearby" {
  var nest = nest_of("LLL")
  for _, place in plan_in(blocked_tips).kept { expect nest.add_companion([place]) is not none }

  expect candidates(nest, :tips, []) == candidates(nest, :nearby, [])
}

type Strewn = List<(Turn, i8, i8)> where it.size <= 15

test "however the copies are strewn, there's room alongside them" (number: u8, copies: Strewn) {
  var nest = Nest(Dragon(numbered_recipe(each(1, 3, 6), number)))
  for (turn, x, y) in copies { _ = nest.add_companion([pose_at(turn, x % 12, y % 12)]) }

  // There's still room once ten of those places have been ruled out.
  var ruled_out = List<Pose>()
  for _ in 0..=10 {
    pose = alongside(nest, ruled_out) else panic("no room")
    expect slow_score(nest.dragon, nest.poses, pose) == 1 and not ruled_out.has(pose)
    ruled_out.push(pose)
  }
}

test "a place that's ruled out is left out, whether or not it fits, and no other takes its turn" {
  nest = each_nest()
  reach = each(Reach.nearby, :anywhere)
  usual = candidates(nest, reach, [])
  (fitting, refused) =
    (usual.filter(pose => nest.accepts(pose)), usual.filter(pose => not nest.accepts(pose)))
  ruled_out = fitting[..7] + refused[..2] + [pose_at(:half, 999, 999)]
  expect candidates(nest, reach, ruled_out) == usual.filter(pose => not ruled_out.has(pose))
}

// The hook goes through (0, 0), (1, 0) and (1, -1).
test "tip to tip stays at a tip until all its free places are ruled out, and then goes on" {
  nest = nest_of("L")
  at_start = Turn.all.map(turn => Pose { turn })
  at_end: List<Pose> = [
    pose_at(:quarter, 0, -2), pose_at(:half, 2, -2), pose_at(:three_quarters, 2, 0),
  ]
  expect candidates(nest, :tips, at_start[1..3]) == [at_start[0], at_start[3]]
  expect candidates(nest, :tips, at_start[1..]) == [Pose {}] + at_end

  both = at_start[1..] + at_end
  expect candidates(nest, :tips, both) == candidates(nest, :nearby, both)
}

// This strip goes through (0, 0), (1, 0), (1, -1), (0, -1), (0, -2), (-1, -2), (-1, -1), (-2, -1)
// and (-2, -2). Its right side ends at (1, 0).
test "once nearby's eight are ruled out, it tries the right side, and then the next turn there" {
  nest = nest_of("LLL")
  usual = candidates(nest, :nearby, [])
  refused = usual.filter(pose => not fits(nest, pose))
  var ruled_out = usual.filter(pose => fits(nest, pose))
  for pose in [pose_at(:unturned, 3, 2), pose_at(:quarter, 1, 0), pose_at(:half, 2, 0)] {
    expect candidates(nest, :nearby, ruled_out) == refused + [pose]
    ruled_out.push(pose)
  }
}

// A link has only the plan, so a change in the order of equally distant places would break ties
// differently, and change prints that people have shared. These are what the page first gave.
test "a seven-fold nest keeps its places with each search" {
  (reach, expected) = each(
    (Reach.nearby, "2.8.-8 3.16.0 2.12.0 0.4.8 1.-4.0 2.16.-16 0.-8.-8"),
    (:anywhere, "2.8.-8 3.16.0 2.16.-16 1.-8.-8 0.-8.8 2.16.0 0.8.8"),
    (:tips, "1.0.0 2.0.0 3.0.0 1.0.-16 2.16.-16 3.16.0 2.16.0"),
  )

  choices = Plan { recipe: recipe_of("LRRLRLL"), companions: 7, reach }.arrange().choices
  expect choices.map(choice => place_text(choice.pose)).join(" ") == expected
}
