// The field is the part of the grid that's filled. This file chooses its segment's length, and lays
// it round the nest.
import ./grid { Point, Span }
import ./nest { Nest }
import ./sheet { Layout, units_per_mm }

pub const shortest = 2
pub const longest = 20

// In millimeters.
pub type SegmentLength = Int where shortest <= it <= longest

pub const squares_per_segment = 200

pub data Field { length: SegmentLength, points: Span }

// What a field is chosen by. `across` and `down` are the picture's size, in the sheet's units, and
// a strip has `segments`.
pub data Measurements { across: Size, down: Size, nest: Span, segments: Int }

pub fn Measurements.new(nest: Nest, layout: Layout) -> Measurements {
  room = layout.picture.extent().nearest_point()
  Measurements {
    across: room.x,
    down: room.y,
    nest: nest.span(),
    segments: nest.dragon.segment_count(),
  }
}

// The claims here spell out their numbers on purpose: 10 units to the millimeter, 200 squares for
// each segment, and lengths of 2 to 20. If they used the constants, a slip in one would still be
// proved. For the same reason, they count the squares for themselves.

// Whether the nest fits the field of this length, and that doesn't have too many squares.
spec fn Measurements.suits(self, length: Int) -> Bool {
  (columns, rows) = (@across / (length * 10), @down / (length * 10))
  @nest.columns() <= columns and @nest.rows() <= rows and columns * rows <= 200 * @segments
}

// Whether `chosen` is as many whole squares as fit in the picture, with the nest in their middle.
spec fn Measurements.is_laid_out(self, chosen: Field) -> Bool {
  (side, points) = (chosen.length * 10, chosen.points)
  (left, right) = (@nest.low.x - points.low.x, points.high.x - @nest.high.x)
  (above, below) = (@nest.low.y - points.low.y, points.high.y - @nest.high.y)
  0 <= @across - points.columns() * side < side
    and 0 <= @down - points.rows() * side < side
    and 0 <= left <= right <= left + 1
    and 0 <= above <= below <= above + 1
}

// Why a length doesn't suit.
pub type Misfit = nest_too_large | too_many_squares

// How many whole squares fit across the picture, and how many down it.
fn Measurements.squares(self, length: SegmentLength) -> (Int, Int) {
  (@across / (length * units_per_mm), @down / (length * units_per_mm))
}

pub fn Measurements.misfit(self, length: SegmentLength) -> Misfit? {
  claim (result is none) == @suits(length)

  (columns, rows) = @squares(length)
  if @nest.columns() > columns or @nest.rows() > rows { return :nest_too_large }
  if columns * rows > squares_per_segment * @segments { :too_many_squares } else { none }
}

// The field for the nearest length to `wanted` that suits, if any does.
pub fn Measurements.field(self, wanted: SegmentLength) -> Field? {
  claim (result is none) == every length in 2..=20 { not @suits(length) }
  claim if result is some(chosen) {
    @suits(chosen.length) and @is_laid_out(chosen) and every length in 2..=20 {
      if @suits(length) { (length - wanted).abs() >= (chosen.length - wanted).abs() }
    }
  }

  var nearest: SegmentLength? = none
  for length in shortest..=longest {
    if @misfit(length) is not none { continue }
    if nearest is some(best) and (best - wanted).abs() <= (length - wanted).abs() { continue }
    nearest = length
  }

  length = try nearest
  (columns, rows) = @squares(length)
  low = Point {
    x: @nest.low.x - (columns - @nest.columns()) / 2,
    y: @nest.low.y - (rows - @nest.rows()) / 2,
  }

  Field {
    length,
    points: Span { low, high: Point { x: low.x + columns - 1, y: low.y + rows - 1 } },
  }
}
