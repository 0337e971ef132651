// Reads dragons back from the screen and from a saved file, as an SVG viewer would see them. It
// uses none of the code that draws them.
import colors
import math { pi }
import test_tabs { BrowserTab, css }
import ./grid { Point, Pose, Turn }
import ./helpers { place_text }
import ./plane { Bounds, Vector }

// The side of a grid square, in a path's coordinates.
const square = 1000

const screen_size = Vector { x: 1200.0, y: 1000.0 }

pub data Band { path: Text, color: Text }
pub data DrawnDragon { transform: Text, bands: List<Band> }

pub fn on_screen(tab: BrowserTab, inside: Str = ".print") -> List<DrawnDragon> {
  List.filled_by(tab.count(css("{inside} .dragon")), i => {
    group = "{inside} .dragon:nth-child({i + 1})"
    bands = List.filled_by(tab.count(css("{group} > *")), j => {
      path = "{group} > :nth-child({j + 1})"
      band(attribute(tab, path, "d"), attribute(tab, path, "stroke"))
    })

    DrawnDragon { transform: attribute(tab, group, "transform"), bands }
  })
}

pub fn in_file(svg: Str) -> List<DrawnDragon> {
  // The first group is the frame, and the others are inside it.
  svg.split_text("<g").list()[2..].map(group => DrawnDragon {
    transform: first_attribute(group, "transform"),
    bands: group.split_text("<path").list()[1..].map(path => {
      band(first_attribute(path, "d"), first_attribute(path, "stroke"))
    }),
  })
}

// The page spells a color with its opacity, and the file without.
fn band(path: Str, stroke: Str) -> Band {
  color = colors.parse(stroke) else panic("not a color")
  Band { path, color: "{color}" }
}

pub fn attribute(tab: BrowserTab, selector: Str, name: Str) -> Text {
  tab.attribute(css(selector), name) else panic("an attribute is missing")
}

pub fn first_attribute(svg: Str, name: Str) -> Text {
  (svg.cut_text(" {name}=\"").1 else panic("an attribute is missing")).cut('"').0
}

pub fn DrawnDragon.corners(self) -> List<Point> {
  corners_along(@bands.map(part => part.path).join(""), @transform)
}

// Where a dragon lies, as a link would give it.
pub fn place(tab: BrowserTab, dragon: Int) -> Text {
  (shift, degrees) = read_transform(attribute(tab, ".dragon:nth-child({dragon + 1})", "transform"))
  place_text(Pose {
    turn: Turn.all.first_where(turn => turn.degrees == degrees) else panic("not a turn"),
    shift: grid_point(shift) else panic("a dragon is off the grid"),
  })
}

// The corners along each place that's outlined for a copy to unfold into.
pub fn destinations(tab: BrowserTab) -> List<List<Point>> {
  List.filled_by(tab.count(css(".destination")), i => {
    path = ".destination:nth-child({i + 1})"
    corners_along(attribute(tab, path, "d"), attribute(tab, path, "transform"))
  })
}

// The corners that have a dot.
pub fn touches(tab: BrowserTab) -> List<Point> {
  dots = marks(tab, ".touches path:last-child")
  if marks(tab, ".touches path:first-child") != dots { panic("the dots and their rims differ") }
  dots.map(dot => dot[0])
}

// The ends of each edge that's marked as shared.
pub fn clashes(tab: BrowserTab) -> List<List<Point>> { marks(tab, ".clashes") }

fn marks(tab: BrowserTab, selector: Str) -> List<List<Point>> {
  if tab.count(css(selector)) == 0 { return [] }

  strokes(attribute(tab, selector, "d").replace("h0", "")).map(stroke => {
    stroke.map(point => grid_point(point) else panic("a mark is off the grid"))
  })
}

// The grid points that a strip goes through, or curves round. It panics unless the strip is
// unbroken and keeps to the edges between them.
pub fn corners_along(path: Str, transform: Str) -> List<Point> {
  var corners = List<Point>(), length = 0
  var pen: Point? = none
  for stroke in strokes(path) {
    if pen is not none and pen != stroke[0] { panic("the strip has a gap") }
    for point in stroke {
      length += distance(pen else point, point)
      pen = point
      corner = grid_point(transformed(point, transform)) else continue
      last = corners.last()
      if last is some(before) and distance(before, corner) > 1 { panic("the strip skips a corner") }
      if last != corner { corners.push(corner) }
    }
  }

  if length != square * (corners.size - 1) { panic("the strip strays from its edges") }
  corners
}

// The points in each run of a path from one `M` to the next, with its curves' control points.
fn strokes(path: Str) -> List<List<Point>> {
  path.split('M').list()[1..].map(stroke => {
    values = numbers(stroke.replace("L", " ").replace("Q", " "))
    List.filled_by(values.size / 2, i => Point { x: values[2 * i], y: values[2 * i + 1] })
  })
}

// A dragon's shift, in a path's coordinates, and its turn in degrees.
fn read_transform(transform: Str) -> (Point, Int) {
  ["translate", shift, " rotate", degrees, ""] =
    transform.replace(")", "(").split('(').list() else panic("not a shift and a turn")
  [x, y] = numbers(shift) else panic("not a shift")
  (Point { x, y }, numbers(degrees)[0])
}

fn transformed(point: Point, transform: Str) -> Point {
  (shift, degrees) = read_transform(transform)
  angle = F64(degrees) * pi / 180.0
  (across, down) = (F64(point.x), F64(point.y))
  Point {
    x: shift.x + rounded(across * angle.cos() - down * angle.sin()),
    y: shift.y + rounded(across * angle.sin() + down * angle.cos()),
  }
}

// Where a frame's transform puts a corner on the sheet.
pub fn on_sheet(corner: Point, framing: Str) -> (F64, F64) {
  (origin, side) = read_framing(framing)
  (origin.x + F64(corner.x) * side, origin.y + F64(corner.y) * side)
}

// Where the grid's origin is on the sheet, and how long a square's side is there.
pub fn read_framing(framing: Str) -> (Vector, F64) {
  ["translate", shift, " scale", scale, ""] =
    framing.replace(")", "(").split('(').list() else panic("not a shift and a scale")
  [x, y, size] = "{shift} {scale}".words().list().filter_map(word => word.to_float())
    else panic("not three numbers")
  (Vector { x, y }, size * F64(square))
}

// The size of a file's real paper, in millimeters.
pub fn paper_size(svg: Str) -> Vector {
  [x, y] = ["width", "height"].filter_map(name => {
    (try first_attribute(svg, name).strip_suffix("mm")).to_float()
  }) else panic("not in millimeters")

  Vector { x, y }
}

// Where a corner is on a file's real paper, in millimeters from its top left.
pub fn on_paper(corner: Vector, svg: Str) -> Vector {
  (size, box) = (paper_size(svg), numbers(first_attribute(svg, "viewBox")))
  (origin, side) = read_framing(first_attribute(svg, "transform"))
  at = origin + corner * side
  Vector { x: at.x * size.x / F64(box[2]), y: at.y * size.y / F64(box[3]) }
}

// The part of that paper which the file's strips would reach at their full width.
pub fn widest_ink(svg: Str) -> Bounds {
  corners = in_file(svg).flat_map(dragon => dragon.corners())
  box = Bounds.around(corners.map(Vector.of)).grown(0.5)
  Bounds { low: on_paper(box.low, svg), high: on_paper(box.high, svg) }
}

// Whether a strip through `points` is wholly on the sheet, even at full width with sharp corners.
pub fn fits_sheet(points: [Vector], framing: Str, size: Vector = screen_size) -> Bool {
  (origin, side) = read_framing(framing)
  inked(points).all(point => {
    at = origin + point * side
    0.0 <= at.x <= size.x and 0.0 <= at.y <= size.y
  })
}

// The points that such a strip's ink reaches furthest to.
fn inked(points: [Vector]) -> List<Vector> {
  half_width = Vector { x: 0.5, y: 0.5 }
  var furthest = points.flat_map(point => [point - half_width, point + half_width])
  for i in 1..points.size - 1 {
    outward = points[i] * 2.0 - points[i - 1] - points[i + 1]
    length = outward.x.hypot(outward.y)

    // A corner that would be sharper than the pen's miter limit is cut short.
    sine = (1.0 - length * length / 4.0).sqrt()
    if sine >= 1.0 / 1.5 { furthest.push(points[i] + outward * (0.5 / sine / length)) }
  }

  furthest
}

fn grid_point(point: Point) -> Point? {
  if point.x % square != 0 or point.y % square != 0 { return none }
  Point { x: point.x / square, y: point.y / square }
}

fn distance(a: Point, b: Point) -> Int { (a.x - b.x).abs() + (a.y - b.y).abs() }

fn rounded(number: F64) -> Int { number.round().to_int() else panic("not a number") }

fn numbers(text: Str) -> List<Int> {
  text.words().list().map(word => word.to_int() else panic("not a number"))
}

test "a path is turned clockwise, and then shifted" {
  expect corners_along(
    "M0 0L500 0M500 0Q1000 0 1000 -500L1000 -1000",
    "translate(2000 3000) rotate(90)",
  ) == [Point { x: 2, y: 3 }, Point { x: 2, y: 4 }, Point { x: 3, y: 4 }]
}
