import ./helpers { nest_of, recipe_of }
import ./plan { Place, Plan }
import ./search

fn held_in(nest: Nest, pose: Pose) -> Trial {
  var trial = Trial(nest)
  for _ in 0..pose.turn.degrees / 90 { trial.rotate() }
  trial.move_to(Vector.of(pose.apply(trial.grip)))
  trial
}

test "a hand can reach every pose that the search can" {
  nest = nest_of(each("L", "LLL", "LRRLR"))
  for pose in search.candidates(nest, :anywhere, []) { expect held_in(nest, pose).pose() == pose }
}

test "a copy can't be dragged off the sheet" {
  var trial = Trial(nest_of("L"))
  trial.move_to(Vector { x: 500.0, y: -500.0 })
  expect trial.at == Point { x: 2, y: -2 }
}

test "a copy that's let go near a close fit snaps into it, and one that's far away stays" {
  nest = nest_of("LLLLLLLL")
  best = nest.choose(search.candidates(nest, :anywhere, [])) else panic("no fit")
  var trial = held_in(nest, best.pose)
  trial.move_to(Vector.of(trial.at) + Vector { x: 2.0, y: -1.0 })
  trial.snap(nest)
  expect trial.pose() == best.pose

  trial.move_to(trial.area.high)
  trial.snap(nest)
  expect Vector.of(trial.at) == trial.area.high
}

test "in a crowded nest, a hand can reach every pose that touches a dragon" {
  recipe = recipe_of(each("L", "LLL", "LRRL"))
  nest = Plan { recipe, companions: 14, reach: each(search.Reach.all) }.arrange().nest
  points = nest.dragon.points
  for target in Set.of(nest.poses.flat_map(placed => points.map(point => placed.apply(point)))) {
    for pose in points.flat_map(point => Turn.all.map(turn => Pose.pinning(turn, point, target))) {
      expect held_in(nest, pose).pose() == pose
    }
  }
}

test "a plan can hold a copy from the far corners of the largest workbench" {
  nest = Plan { recipe: recipe_of("LLLLLLLLLLLL"), companions: 14, reach: :anywhere }.arrange().nest
  var trial = Trial(nest)
  for corner in [trial.area.low, trial.area.high] {
    trial.move_to(corner)
    for _ in Turn.all {
      trial.rotate()
      expect Place.of(trial.pose()) is not none
    }
  }
}
