// Finds the best filler among the copies that have one turn.
import ./dragon { Dragon }
import ./fill_rule { is_open, touched }
import ./grid { Point, Pose, Span, Turn }
import ./nest { Nest, fits, is_reached }
import ./scores { Scores, count_at, is_among }

spec fn are_among(corners: Set<Point>, points: [Point], pose: Pose) -> Bool {
  every point in points {
    is_among(corners, pose.exactly(point).0, pose.exactly(point).1)
  }
}

// Whether there's a mark for each start, and a copy is only marked if it does share an edge.
spec fn are_refused(
  marks: [List<Bool>],
  starts: Span,
  dragon: Dragon,
  placed: [Pose],
  turn: Turn,
) -> Bool {
  marks.size == max(starts.rows(), 0)
    and (every row in marks { row.size == max(starts.columns(), 0) })
    and every shift: Point {
      if starts.has(shift) and marks[shift.y - starts.low.y][shift.x - starts.low.x] {
        not fits(dragon, placed, Pose { turn, shift })
      }
    }
}

// It scores every copy with its turn that lies wholly in `field`, against the `placed` dragons.
pub type Tally {
  pub readonly dragon: Dragon,
  pub readonly turn: Turn,
  pub readonly field: Span,
  pub readonly placed: List<Pose>,
  scores: Scores,
  // A nest only grows, so a copy that it has once refused needn't be tried again.
  is_refused: List<List<Bool>>,
}
  // The scores are of the turned dragon, for just the starts that keep it in the field.
  claim @scores.shape.size == @dragon.corners.size
  claim every i, own in @scores.shape {
    (own.x, own.y) == Pose { turn: @turn }.exactly(@dragon.corners[i])
  }
  claim every shift: Point {
    @scores.starts.has(shift) == @dragon.lies_in(@field, Pose { turn: @turn, shift })
  }
  // They count just the corners that the placed dragons reach.
  claim every corner in @scores.reached { is_reached(@dragon, @placed, (corner.x, corner.y)) }
  claim every pose in @placed { are_among(@scores.reached, @dragon.points, pose) }
  claim are_refused(@is_refused, @scores.starts, @dragon, @placed, @turn)

pub fn Tally.new(dragon: Dragon, turn: Turn, field: Span) -> Tally {
  claim result.dragon == dragon and result.turn == turn and result.field == field
  claim result.placed.is_empty()

  shape = dragon.corners.map(corner => turn.apply(corner))
  own = Span.around(dragon.points.map(point => turn.apply(point)))
  starts = Span {
    low: Point { x: field.low.x - own.low.x, y: field.low.y - own.low.y },
    high: Point { x: field.high.x - own.high.x, y: field.high.y - own.high.y },
  }

  is_refused = List.filled(max(starts.rows(), 0), List.filled(max(starts.columns(), 0), false))
  Tally { dragon, turn, field, placed: [], scores: Scores(shape, starts), is_refused }
}

pub fn Tally.add(edit self, pose: Pose) {
  claim @dragon == old @dragon and @turn == old @turn and @field == old @field
  claim @placed == old @placed + [pose]

  for done, point in @dragon.points {
    invariant every corner in old @scores.reached { @scores.reached.has(corner) }
    invariant are_among(@scores.reached, @dragon.points[..done], pose)

    @scores.reach(pose.apply(point))
  }

  @placed.push(pose)
}

// A copy that could be the next filler.
pub data Candidate { pose: Pose, corners: Int }

// Whether `best` is at least as good as a copy with the same turn that starts at `shift`. This is
// a step toward `goes_first`, in terms of a tally's running scores.
spec fn is_no_worse(best: Candidate, corners: Int, shift: Point) -> Bool {
  (-best.corners, best.pose.shift.y, best.pose.shift.x) <= (-corners, shift.y, shift.x)
}

// The running score of a copy is the number of corners that the rule would count.
proof fn scores_are_corners(tally: Tally, shift: Point) {
  require tally.scores.starts.has(shift)
  claim tally.scores.at(shift)
    == touched(tally.dragon, tally.placed, Pose { turn: tally.turn, shift })

  counts_agree(tally.dragon.corners, tally.scores.shape, tally, Pose { turn: tally.turn, shift })
}

proof fn counts_agree(corners: [Point], shape: [Point], tally: Tally, pose: Pose) {
  require shape.size == corners.size
  require every i, own in shape {
    (own.x + pose.shift.x, own.y + pose.shift.y) == pose.exactly(corners[i])
  }

  claim count_at(shape, tally.scores.reached, pose.shift.x, pose.shift.y)
    == corners.count(point => is_reached(tally.dragon, tally.placed, pose.exactly(point)))

  if corners.size > 0 {
    last = corners.size - 1
    counts_agree(corners[..last], shape[..last], tally, pose)
  }
}

// Of the copies that are open, the one that touches the most corners, if there is one.
pub fn Tally.best(edit self, nest: Nest) -> Candidate? {
  proved require nest.dragon == @dragon and nest.poses == @placed
  claim @dragon == old @dragon
    and @turn == old @turn
    and @field == old @field
    and @placed == old @placed
  claim if result is some(best) {
    best.pose.turn == @turn
      and is_open(@dragon, @placed, @field, best.pose)
      and best.corners == touched(@dragon, @placed, best.pose)
  }

  claim every pose: Pose {
    if pose.turn == @turn and is_open(@dragon, @placed, @field, pose) {
      result is some(best) and is_no_worse(best, touched(@dragon, @placed, pose), pose.shift)
    }
  }

  prove every shift: Point {
    if @scores.starts.has(shift) {
      @scores.at(shift) == touched(@dragon, @placed, Pose { turn: @turn, shift })
    }
  } by {
    if @scores.starts.has(shift) { scores_are_corners(self, shift) }
  }

  highest(@scores, edit @is_refused, nest, @turn)
}

// Whether `best` is the accepted copy with the highest score, of those that start before `row` and
// `column`.
spec fn leads(
  best: Candidate?,
  scores: Scores,
  nest: Nest,
  turn: Turn,
  row: Int,
  column: Int,
) -> Bool {
  (y, x) = (scores.starts.low.y + row, scores.starts.low.x + column)
  is_sound = if best is some(it) {
    it.pose.turn == turn
      and scores.starts.has(it.pose.shift)
      and fits(nest.dragon, nest.poses, it.pose)
      and it.corners == scores.at(it.pose.shift)
      and it.corners > 0
      and (it.pose.shift.y, it.pose.shift.x) < (y, x)
  }

  is_sound and every shift: Point {
    if scores.starts.has(shift)
        and (shift.y, shift.x) < (y, x)
        and scores.at(shift) > 0
        and fits(nest.dragon, nest.poses, Pose { turn, shift }) {
      best is some(it) and is_no_worse(it, scores.at(shift), shift)
    }
  }
}

// Only a copy that would take the lead is checked for shared edges.
fn highest(
  scores: Scores,
  edit is_refused: List<List<Bool>>,
  nest: Nest,
  turn: Turn,
) -> Candidate? {
  proved require are_refused(is_refused, scores.starts, nest.dragon, nest.poses, turn)
  claim are_refused(is_refused, scores.starts, nest.dragon, nest.poses, turn)
  claim leads(result, scores, nest, turn, scores.rows.size, 0)

  var best: Candidate? = none
  var most = 0
  low = scores.starts.low
  for row, counts in scores.rows {
    invariant are_refused(is_refused, scores.starts, nest.dragon, nest.poses, turn)
    invariant leads(best, scores, nest, turn, row, 0) and most == (best?.corners else 0)

    for column, corners in counts {
      invariant are_refused(is_refused, scores.starts, nest.dragon, nest.poses, turn)
      invariant leads(best, scores, nest, turn, row, column) and most == (best?.corners else 0)

      if corners <= most or is_refused[row][column] { continue }

      pose = Pose { turn, shift: Point { x: low.x + column, y: low.y + row } }
      if nest.accepts(pose) {
        (best, most) = (Candidate { pose, corners }, corners)
      } else {
        is_refused[row][column] = true
      }
    }
  }

  best
}
