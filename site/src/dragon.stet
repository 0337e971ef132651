// A dragon is a folded strip that's been opened to a right angle at each crease.
import ./grid { Edge, Point, Pose, Turn }
import ./recipe { Recipe }

spec fn are_neighbors(a: Point, b: Point) -> Bool { (a.x - b.x).abs() + (a.y - b.y).abs() == 1 }

spec fn are_diagonal(a: Point, b: Point) -> Bool {
  (a.x - b.x).abs() == 1 and (a.y - b.y).abs() == 1
}

// `points` has the strip's start, each of its creases and its end. A segment joins each to the
// next.
pub type Dragon { pub readonly recipe: Recipe, pub readonly points: List<Point> }
  // After n folds, the strip has exactly two to the power n segments.
  claim @points.size - 1 == 2.pow(@recipe.folds.size)
  // Each segment is one edge of the grid, and each crease is a right angle.
  claim every i in 1..@points.size { are_neighbors(@points[i - 1], @points[i]) }
  claim every i in 2..@points.size { are_diagonal(@points[i - 2], @points[i]) }

pub fn Dragon.new(recipe: Recipe) -> Dragon {
  var heading = Point { x: 1 }
  var points: List<Point> = [Point {}, heading]
  for crease in recipe.creases() {
    turn = if crease.side == :left { Turn.three_quarters } else { Turn.quarter }
    heading = turn.apply(heading)
    last = points[points.size - 1]
    points.push(Point { x: last.x + heading.x, y: last.y + heading.y })
  }

  Dragon { recipe, points }
}

pub fn Dragon.segment_count(self) -> Int {
  claim result == 2.pow(@recipe.folds.size)

  @points.size - 1
}

// The edge that one segment of a copy lies on.
pub fn Dragon.edge(self, pose: Pose, segment: Int) -> Edge {
  spec ends = (pose.apply(@points[segment]), pose.apply(@points[segment + 1]))
  claim (result.from, result.to) == ends or (result.to, result.from) == ends

  Edge(pose.apply(@points[segment]), pose.apply(@points[segment + 1]))
}
