// A dragon is a folded strip that's been opened to a right angle at each crease.
import ./grid { Edge, Point, Pose, Span, Turn }
import ./recipe { Recipe }

spec fn are_neighbors(a: Point, b: Point) -> Bool { (a.x - b.x).abs() + (a.y - b.y).abs() == 1 }

spec fn are_diagonal(a: Point, b: Point) -> Bool {
  (a.x - b.x).abs() == 1 and (a.y - b.y).abs() == 1
}

// `points` has the strip's start, each of its creases and its end. A segment joins each to the
// next. A strip comes to many corners twice, and `corners` has each of them once.
pub type Dragon {
  pub readonly recipe: Recipe,
  pub readonly points: List<Point>,
  pub readonly corners: List<Point>,
}
  // After n folds, the strip has exactly two to the power n segments.
  claim @points.size - 1 == 2.pow(@recipe.folds.size)
  // Each segment is one edge of the grid, and each crease is a right angle.
  claim every i in 1..@points.size { are_neighbors(@points[i - 1], @points[i]) }
  claim every i in 2..@points.size { are_diagonal(@points[i - 2], @points[i]) }
  claim @corners == Set.of(@points).keys()
  claim @corners.all_distinct(corner => corner)
  claim every corner: Point { @corners.has(corner) == @points.has(corner) }

pub fn Dragon.new(recipe: Recipe) -> Dragon {
  var heading = Point { x: 1 }
  var points: List<Point> = [Point {}, heading]
  for crease in recipe.creases() {
    turn = if crease.side == :left { Turn.three_quarters } else { Turn.quarter }
    heading = turn.apply(heading)
    last = points[points.size - 1]
    points.push(Point { x: last.x + heading.x, y: last.y + heading.y })
  }

  Dragon { recipe, corners: Set.of(points).keys(), points }
}

pub fn Dragon.segment_count(self) -> Int {
  claim result == 2.pow(@recipe.folds.size)

  @points.size - 1
}

// The edge that one segment of a copy lies on.
pub fn Dragon.edge(self, pose: Pose, segment: Int) -> Edge {
  spec ends = (pose.apply(@points[segment]), pose.apply(@points[segment + 1]))
  claim (result.from, result.to) == ends or (result.to, result.from) == ends

  Edge(pose.apply(@points[segment]), pose.apply(@points[segment + 1]))
}

// Whether all of a copy is in `span`.
pub spec fn Dragon.lies_in(self, span: Span, pose: Pose) -> Bool {
  every point in @points {
    (x, y) = pose.exactly(point)
    span.low.x <= x <= span.high.x and span.low.y <= y <= span.high.y
  }
}
