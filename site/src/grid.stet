// The square grid that dragons lie on. As on a screen, x grows to the right and y grows downward.

pub data Point { x: Int = 0, y: Int = 0 }

// A side of a square of the grid. Its ends are in a fixed order, so that it's the same edge
// whichever way a strip runs along it.
pub type Edge { pub readonly from: Point, pub readonly to: Point }
  claim @from.x < @to.x or (@from.x == @to.x and @from.y <= @to.y)

pub fn Edge.new(a: Point, b: Point) -> Edge {
  if a.x < b.x or (a.x == b.x and a.y < b.y) {
    Edge { from: a, to: b }
  } else {
    Edge { from: b, to: a }
  }
}

pub proof fn an_edge_is_known_by_its_ends(a: Point, b: Point, c: Point, d: Point) {
  claim (Edge(a, b) == Edge(c, d)) == ((a == c and b == d) or (a == d and b == c))
}

// The turns that keep a dragon on the grid, clockwise.
pub table Turn   | degrees: Int {
  unturned       | 0
  quarter        | 90
  half           | 180
  three_quarters | 270
}

pub fn Turn.apply(self, point: Point) -> Point {
  match self {
    :unturned => point
    :quarter => Point { x: -point.y, y: point.x }
    :half => Point { x: -point.x, y: -point.y }
    :three_quarters => Point { x: point.y, y: -point.x }
  }
}

// Where a copy of a dragon lies. It's turned about its start, and then shifted.
pub data Pose { turn: Turn = :unturned, shift: Point = Point {} }

// Where a pose puts a point, for proofs about every shift, however large. `apply` is checked
// against this, so it has its own copy of the turns.
pub spec fn Pose.exactly(self, point: Point) -> (Int, Int) {
  (x, y) = match @turn {
    :unturned => (point.x, point.y)
    :quarter => (-point.y, point.x)
    :half => (-point.x, -point.y)
    :three_quarters => (point.y, -point.x)
  }

  (x + @shift.x, y + @shift.y)
}

pub fn Pose.apply(self, point: Point) -> Point {
  claim (result.x, result.y) == @exactly(point)

  turned = @turn.apply(point)
  Point { x: turned.x + @shift.x, y: turned.y + @shift.y }
}

// A copy is never stretched or mirrored: any two arms from a point keep their dot and cross
// products.
pub proof fn a_pose_keeps_shapes(pose: Pose, from: Point, a: Point, b: Point) {
  claim products(pose.apply(from), pose.apply(a), pose.apply(b)) == products(from, a, b)
}

spec fn products(from: Point, a: Point, b: Point) -> (Int, Int) {
  (ax, ay, bx, by) = (a.x - from.x, a.y - from.y, b.x - from.x, b.y - from.y)
  (ax * bx + ay * by, ax * by - ay * bx)
}

// The pose with this turn that puts `point` on `target`.
pub fn Pose.pinning(turn: Turn, point: Point, target: Point) -> Pose {
  claim result.turn == turn and result.apply(point) == target

  turned = turn.apply(point)
  Pose { turn, shift: Point { x: target.x - turned.x, y: target.y - turned.y } }
}

// The points of a rectangle, from its top left corner to its bottom right.
pub data Span { low: Point, high: Point }

pub fn Span.around(points: [Point]) -> Span {
  require not points.is_empty()
  claim every point in points { result.has(point) }
  claim points.any(point => point.x == result.low.x)
    and points.any(point => point.x == result.high.x)
  claim points.any(point => point.y == result.low.y)
    and points.any(point => point.y == result.high.y)

  var low = points[0], high = points[0]
  for point in points {
    low = Point { x: min(low.x, point.x), y: min(low.y, point.y) }
    high = Point { x: max(high.x, point.x), y: max(high.y, point.y) }
  }

  Span { low, high }
}

pub fn Span.has(self, point: Point) -> Bool {
  @low.x <= point.x <= @high.x and @low.y <= point.y <= @high.y
}

pub fn Span.columns(self) -> Int { @high.x - @low.x + 1 }

pub fn Span.rows(self) -> Int { @high.y - @low.y + 1 }

expect Pose { turn: :quarter, shift: Point { x: 10, y: 20 } }.apply(Point { x: 3, y: 1 })
  == Point { x: 9, y: 23 }
