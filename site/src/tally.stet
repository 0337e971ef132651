// Keeps score for every copy with one turn that lies wholly in a field. Counting each copy's
// corners afresh for each filler would take minutes, so each corner that's reached adds one to the
// copies that have it.
import ./dragon { Dragon }
import ./grid { Point, Pose, Span, Turn }
import ./nest { Nest }

pub type Tally {
  pub readonly turn: Turn,
  // Where such a copy can start.
  starts: Span,
  // The corners of one that starts at the origin, each once.
  own_corners: List<Point>,
  reached: Set<Point>,
  // These have a row for each row of `starts`.
  scores: List<List<Int>>,
  is_refused: List<List<Bool>>,
}

pub fn Tally.new(dragon: Dragon, turn: Turn, field: Span) -> Tally {
  own_corners = Set.of(dragon.points).keys().map(corner => turn.apply(corner))
  own = Span.around(own_corners)
  starts = Span {
    low: Point { x: field.low.x - own.low.x, y: field.low.y - own.low.y },
    high: Point { x: field.high.x - own.high.x, y: field.high.y - own.high.y },
  }

  // Turned this way, the dragon may be too wide or too tall for the field.
  (columns, rows) = (max(starts.columns(), 0), max(starts.rows(), 0))
  Tally {
    turn,
    starts,
    own_corners,
    reached: Set(),
    scores: List.filled(rows, List.filled(columns, 0)),
    is_refused: List.filled(rows, List.filled(columns, false)),
  }
}

pub fn Tally.reach(edit self, corner: Point) {
  if @reached.has(corner) { return }

  (columns, rows) = (@starts.columns(), @starts.rows())
  (across, down) = (corner.x - @starts.low.x, corner.y - @starts.low.y)
  for own in @own_corners {
    (column, row) = (across - own.x, down - own.y)
    if 0 <= column < columns and 0 <= row < rows { @scores[row][column] += 1 }
  }

  @reached.add(corner)
}

// The accepted copy that touches the most corners, with their number. Of those that tie, it's the
// one that starts highest, and then leftmost.
pub fn Tally.best(edit self, nest: Nest) -> (Pose, Int)? {
  var best: Pose? = none
  var most = 0
  for row, scores in @scores {
    for column, score in scores {
      if score <= most or @is_refused[row][column] { continue }

      pose = Pose {
        turn: @turn,
        shift: Point { x: @starts.low.x + column, y: @starts.low.y + row },
      }

      if nest.accepts(pose) {
        (best, most) = (pose, score)
      } else {
        // A nest only grows, so it will never accept this one.
        @is_refused[row][column] = true
      }
    }
  }

  (try best, most)
}
