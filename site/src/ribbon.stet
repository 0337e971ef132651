// Turns a strip's points into SVG paths.
import ./grid { Edge, Point, Pose }
import ./plane { Vector }

// A segment's length in a path's coordinates, which are whole numbers to keep the text short.
pub const unit = 1000

// SVG has no gradient that follows a path, so a strip is cut into bands that each have one color.
const max_bands = 64

// The paths of a strip's bands, from its start to its end. They're cut in the middle of a segment,
// so that no corner is split. At a `rounding` of 1, each curve runs into the next.
pub fn bands(points: [Vector], rounding: F64) -> List<Text> {
  require points.size >= 3

  corners = points.size - 2
  count = min(max_bands, corners)
  List.filled_by(
    count,
    band => path(points, band * corners / count, (band + 1) * corners / count, rounding),
  )
}

// The path from the middle of one segment to the middle of a later one, or on to the strip's end.
fn path(points: [Vector], first: Int, last: Int, rounding: F64) -> Text {
  start = points[first].toward(points[first + 1], if first == 0 { 0.0 } else { 0.5 })
  end = points[last].toward(points[last + 1], if last == points.size - 2 { 1.0 } else { 0.5 })

  var text = "M{pair(start)}"
  for i in first + 1..=last {
    text.add(corner(points[i - 1], points[i], points[i + 1], rounding))
  }

  text + "L{pair(end)}"
}

fn corner(before: Vector, at: Vector, after: Vector, rounding: F64) -> Text {
  if rounding == 0.0 { return "L{pair(at)}" }

  reach = rounding / 2.0
  "L{pair(at.toward(before, reach))}Q{pair(at)} {pair(at.toward(after, reach))}"
}

// A path of lines that have no length, which a round pen draws as dots.
pub fn dots(points: [Point]) -> Text { points.map(point => "M{pair(Vector.of(point))}h0").join("") }

pub fn lines(edges: [Edge]) -> Text {
  edges.map(edge => "M{pair(Vector.of(edge.from))}L{pair(Vector.of(edge.to))}").join("")
}

pub fn pair(point: Vector) -> Text {
  scaled = (point * F64(unit)).nearest_point()
  "{scaled.x} {scaled.y}"
}

pub fn stroke_width(percent: Int) -> Int { percent * unit / 100 }

// The SVG transform that puts a path in a pose.
pub fn transform(pose: Pose) -> Text {
  "translate({pair(Vector.of(pose.shift))}) rotate({pose.turn.degrees})"
}
