// Positions and boxes for drawing, which aren't tied to the grid's whole numbers.
import ./grid { Point, Pose }

pub data Vector { x: F64 = 0.0, y: F64 = 0.0 }
pub Vector is vector

pub fn Vector.of(point: Point) -> Vector { Vector { x: F64(point.x), y: F64(point.y) } }

pub fn Vector.nearest_point(self) -> Point { Point { x: nearest(@x), y: nearest(@y) } }

fn nearest(length: F64) -> Int { length.round().to_int() else panic("not a length") }

pub fn Vector.toward(self, other: Vector, share: F64) -> Vector { self + (other - self) * share }

pub data Bounds { low: Vector, high: Vector }

pub fn Bounds.around(points: [Vector]) -> Bounds {
  require not points.is_empty()

  var low = points[0], high = points[0]
  for point in points {
    low = Vector { x: min(low.x, point.x), y: min(low.y, point.y) }
    high = Vector { x: max(high.x, point.x), y: max(high.y, point.y) }
  }

  Bounds { low, high }
}

// The box round a copy of `points` in each of `poses`.
pub fn Bounds.around_copies(points: [Point], poses: [Pose]) -> Bounds {
  Bounds.around(poses.flat_map(pose => points.map(point => Vector.of(pose.apply(point)))))
}

pub fn Bounds.grown(self, margin: F64) -> Bounds {
  each_way = Vector { x: margin, y: margin }
  Bounds { low: @low - each_way, high: @high + each_way }
}

pub fn Bounds.joined(self, other: Bounds) -> Bounds {
  Bounds.around([@low, @high, other.low, other.high])
}

pub fn Bounds.in_pose(self, pose: Pose) -> Bounds {
  across = Vector.of(pose.turn.apply(Point { x: 1 }))
  down = Vector.of(pose.turn.apply(Point { y: 1 }))
  Bounds.around([@low, @high].map(at => Vector.of(pose.shift) + across * at.x + down * at.y))
}

pub fn Bounds.toward(self, other: Bounds, share: F64) -> Bounds {
  Bounds { low: @low.toward(other.low, share), high: @high.toward(other.high, share) }
}

pub fn Bounds.middle(self) -> Vector { @low.toward(@high, 0.5) }

pub fn Bounds.diagonal(self) -> F64 { @extent().x.hypot(@extent().y) }

pub fn Bounds.extent(self) -> Vector { @high - @low }
