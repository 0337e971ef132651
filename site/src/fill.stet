// Fills a field with copies of a nest's dragon.
import ./grid { Pose, Span, Turn }
import ./nest { Nest }
import ./tally { Tally }

// The nest, with fillers after its own dragons.
pub fn fill(start: Nest, field: Span) -> Nest {
  var nest = copy start
  var tallies = Turn.all.map(turn => Tally(nest.dragon, turn, field))
  var counted = 0
  loop {
    for pose in nest.poses[counted..] {
      for edit tally in tallies {
        for point in nest.dragon.points { tally.reach(pose.apply(point)) }
      }
    }

    counted = nest.poses.size
    var finalists = List<(Pose, Int)>()
    for edit tally in tallies {
      if tally.best(nest) is some(found) { finalists.push(found) }
    }

    (winner, _) =
      finalists.min_by(((pose, corners)) => (-corners, pose.shift.y, pose.shift.x)) else return nest
    _ = nest.add_companion([winner])
  }
}
