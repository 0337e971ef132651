// A plain model of dragons for the tests to compare with. Of the page's code, it calls only
// Pose.apply, and the rest is written again so that one slip can't change both.
import math { pi }
import ./dragon { Dragon }
import ./grid { Point, Pose, Turn }
import ./plane { Vector }
import ./recipe { Recipe }

// The closed form of a paperfolding sequence. Crease k, counting from 1, was made by the last fold
// if k is odd, by the one before if k is twice an odd number, and so on. Each fold's creases turn
// its way and the other way by turns.
pub fn strip(recipe: Recipe) -> List<Point> {
  var points: List<Point> = [Point {}, Point { x: 1 }]
  for crease in 1..(1 << recipe.folds.size) {
    later_folds = crease.trailing_zeros()
    is_left = (recipe.folds[recipe.folds.size - 1 - later_folds] == :left)
      == ((crease >> later_folds) % 4 == 1)

    (from, at) = (points[crease - 1], points[crease])
    sign = if is_left { 1 } else { -1 }
    points.push(Point { x: at.x + sign * (at.y - from.y), y: at.y - sign * (at.x - from.x) })
  }

  points
}

// An edge is known by its middle, which is doubled here to keep it whole.
pub fn edges(points: [Point]) -> List<Point> {
  List.filled_by(points.size - 1, i => Point {
    x: points[i].x + points[i + 1].x,
    y: points[i].y + points[i + 1].y,
  })
}

// Counts the corners that a copy touches, or gives none if it shares an edge. It compares every
// segment with every other, and so has none of the nest's sets.
pub fn slow_score(dragon: Dragon, placed: [Pose], pose: Pose) -> Int? {
  mine = dragon.points.map(point => pose.apply(point))
  var touched = List<Point>()
  for other in placed {
    theirs = dragon.points.map(point => other.apply(point))
    for i, point in mine {
      for j in 0..theirs.size {
        if theirs[j] != point { continue }
        if not touched.has(point) { touched.push(point) }
        next = mine.get(i + 1) else continue
        if theirs.get(j + 1) == next or theirs.get(j - 1) == next { return none }
      }
    }
  }

  touched.size
}

// Turns and shifts points that may be off the grid.
pub fn placed(points: [Vector], pose: Pose) -> List<Vector> {
  angle = F64(pose.turn.degrees) * pi / 180.0
  (cos, sin) = (angle.cos(), angle.sin())
  points.map(point => Vector {
    x: F64(pose.shift.x) + point.x * cos - point.y * sin,
    y: F64(pose.shift.y) + point.x * sin + point.y * cos,
  })
}

// The fillers for the dragons that are there `first`, in the words of the rule. Every copy that
// starts from `low` to `high` is tried afresh for each one.
pub fn slow_fill(recipe: Recipe, first: [Pose], low: Point, high: Point) -> List<Pose> {
  shape = strip(recipe)
  var copies = List<(Pose, List<Point>)>()
  for y in low.y..=high.y {
    for x in low.x..=high.x {
      for turn in Turn.all {
        pose = Pose { turn, shift: Point { x, y } }
        points = shape.map(point => pose.apply(point))
        if points.all(at => low.x <= at.x <= high.x and low.y <= at.y <= high.y) {
          copies.push((pose, points))
        }
      }
    }
  }

  var poses: List<Pose> = first
  loop {
    strips = poses.map(pose => shape.map(point => pose.apply(point)))
    (corners, taken) = (Set.of(strips.flat_map(it => it)), Set.of(strips.flat_map(it => edges(it))))
    copies.retain(((_, points)) => not edges(points).any(edge => taken.has(edge)))

    var winner: Pose? = none, most = 0
    for (pose, points) in copies {
      touched = Set.of(points.filter(point => corners.has(point))).size
      if touched > most { (winner, most) = (pose, touched) }
    }

    poses.push(winner else return poses[first.size..])
  }
}
