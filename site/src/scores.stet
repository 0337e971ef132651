// Counts how many corners a shape touches, wherever it starts. Counting afresh for each filler
// would take minutes, so each corner that's reached adds one to every start that would touch it.
import ./grid { Point, Span }

pub spec fn is_among(corners: Set<Point>, x: Int, y: Int) -> Bool {
  any corner in corners { corner.x == x and corner.y == y }
}

// How many points of `shape` are on reached corners, when it starts at `x` and `y`.
pub spec fn count_at(shape: [Point], reached: Set<Point>, x: Int, y: Int) -> Int {
  shape.count(own => is_among(reached, own.x + x, own.y + y))
}

// A new corner adds just the points that land on it.
proof fn one_more_corner(
  shape: [Point],
  before: Set<Point>,
  after: Set<Point>,
  corner: Point,
  x: Int,
  y: Int,
) {
  require not before.has(corner)
  require every other: Point { after.has(other) == (other == corner or before.has(other)) }
  claim count_at(shape, after, x, y)
    == count_at(shape, before, x, y) + landing(shape, corner.x - x, corner.y - y)

  if shape.size > 0 {
    one_more_corner(shape[..shape.size - 1], before, after, corner, x, y)
  }
}

spec fn landing(shape: [Point], x: Int, y: Int) -> Int {
  shape.count(own => own.x == x and own.y == y)
}

// `rows` has that count for each point of `starts`, from its top left.
pub type Scores {
  pub readonly shape: List<Point>,
  pub readonly starts: Span,
  pub readonly reached: Set<Point>,
  pub readonly rows: List<List<Int>>,
}
  claim @rows.size == max(@starts.rows(), 0)
  claim every row in @rows { row.size == max(@starts.columns(), 0) }
  claim every row in 0..@rows.size {
    every column in 0..@rows[row].size {
      @rows[row][column] == count_at(@shape, @reached, @starts.low.x + column, @starts.low.y + row)
    }
  }

pub spec fn Scores.at(self, shift: Point) -> Int {
  @rows[shift.y - @starts.low.y][shift.x - @starts.low.x]
}

// `starts` may have no points at all.
pub fn Scores.new(shape: [Point], starts: Span) -> Scores {
  claim result.shape == shape and result.starts == starts and result.reached.is_empty()

  rows = List.filled(max(starts.rows(), 0), List.filled(max(starts.columns(), 0), 0))
  Scores { shape, starts, reached: Set(), rows }
}

pub fn Scores.reach(edit self, corner: Point) {
  claim @shape == old @shape and @starts == old @starts
  claim every other: Point {
    @reached.has(other) == (other == corner or (old @reached).has(other))
  }

  if @reached.has(corner) { return }

  (columns, rows) = (@starts.columns(), @starts.rows())
  (across, down) = (corner.x - @starts.low.x, corner.y - @starts.low.y)
  for done, own in @shape {
    invariant @rows.size == max(rows, 0)
    invariant every row in @rows { row.size == max(columns, 0) }
    invariant every row in 0..rows {
      every column in 0..columns {
        @rows[row][column]
          == (old @rows)[row][column] + landing(@shape[..done], across - column, down - row)
      }
    }

    (column, row) = (across - own.x, down - own.y)
    if 0 <= column < columns and 0 <= row < rows { @rows[row][column] += 1 }
  }

  @reached.add(corner)
  prove every row in 0..rows {
    every column in 0..columns {
      @rows[row][column] == count_at(@shape, @reached, @starts.low.x + column, @starts.low.y + row)
    }
  } by {
    one_more_corner(
      @shape,
      old @reached,
      @reached,
      corner,
      @starts.low.x + column,
      @starts.low.y + row,
    )
  }
}
