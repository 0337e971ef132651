// A copy that someone is fitting by hand. It has to meet the same rules as any other companion.
import ./grid { Point, Pose, Turn }
import ./nest { Nest }
import ./plane { Bounds, Vector }
import ./sheet

// The copy is held by its middle, `grip`, which is over `at`. That stays inside `area`, and so the
// whole copy stays on a sheet that's framed round `scene`.
pub type Trial {
  area: Bounds,
  pub readonly scene: Bounds,
  grip: Point,
  pub readonly at: Point,
  turn: Turn = :unturned,
}

pub fn Trial.new(nest: Nest) -> Trial {
  own = Bounds.around(nest.dragon.points.map(Vector.of))
  placed = Bounds.around_copies(nest.dragon.points, nest.poses)

  // From any further out, a copy couldn't touch the nest.
  radius = (max(own.extent().x, own.extent().y) / 2.0).ceil()
  area = placed.grown(radius)
  Trial {
    area,
    scene: sheet.screen.widened(area, area.grown(radius + sheet.corner_reach)),
    grip: own.middle().nearest_point(),
    at: placed.low.nearest_point(),
  }
}

pub fn Trial.pose(self) -> Pose { Pose.pinning(@turn, @grip, @at) }

pub fn Trial.move_to(edit self, target: Vector) {
  (low, high) = (@area.low, @area.high)
  @at = Vector {
    x: target.x.clamp(low.x, high.x),
    y: target.y.clamp(low.y, high.y),
  }.nearest_point()
}

pub fn Trial.rotate(edit self) { @turn = Turn.all[(Int(@turn) + 1) % Turn.all.size] }

// Jumps to the best fit that's close by.
pub fn Trial.snap(edit self, nest: Nest) {
  // The more squares there are on the sheet, the more of them a hand will miss by.
  snap_distance = (@scene.diagonal() / 40.0).to_int_clamped(2, 6)

  // Where it lies is tried first, so that it only moves for a better fit.
  var poses: List<Pose> = [@pose()]
  for dx in -snap_distance..=snap_distance {
    for dy in -snap_distance..=snap_distance {
      poses.push(Pose.pinning(@turn, @grip, Point { x: @at.x + dx, y: @at.y + dy }))
    }
  }

  if nest.choose(poses) is some(best) { @move_to(Vector.of(best.pose.apply(@grip))) }
}
