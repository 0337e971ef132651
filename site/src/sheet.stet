// The layout of the print, which is the same on the screen and in a downloaded file.
import ./plane { Bounds, Vector }
import ./ribbon

pub const caption_font = "Georgia, serif"

// On real paper, a unit of the sheet is a tenth of a millimeter.
pub const units_per_mm = 10

pub data Caption { baseline: Int, size: Int }

// `picture` is the part of the sheet that's inside the margins and above the caption. While the
// dragons unfold, their ink stays `clearance` from the sheet's edge.
pub data Layout {
  width: Int,
  height: Int,
  is_real: Bool,
  picture: Bounds,
  clearance: F64,
  caption: Caption?,
}

pub const screen = Layout {
  width: 1200,
  height: 1000,
  is_real: false,
  picture: Bounds { low: Vector { x: 50.0, y: 50.0 }, high: Vector { x: 1150.0, y: 910.0 } },
  clearance: 4.0,
  caption: Caption { baseline: 966, size: 24 },
}

// A length on the sheet, as a file gives it.
pub fn Layout.measure(self, units: Int) -> Text {
  if @is_real { "{F64(units) / F64(units_per_mm)}mm" } else { "{units}" }
}

// The picture never shows fewer grid squares than this, or a short strip would fill the sheet.
const least_span = 4.0

// The size of a grid square on a sheet that shows `bounds`.
pub fn Layout.square_size(self, bounds: Bounds) -> F64 {
  // The widest strip reaches half a square beyond its points on each side.
  needed = bounds.extent() + Vector { x: 1.0, y: 1.0 }
  room = @picture.extent()
  min(room.x / max(needed.x, least_span), room.y / max(needed.y, least_span))
}

// The same in pixels, when the sheet is fitted into a box on the screen.
pub fn Layout.square_pixels(self, bounds: Bounds, box_width: F64, box_height: F64) -> F64 {
  @square_size(bounds) * min(box_width / F64(@width), box_height / F64(@height))
}

// How many squares the widest strip reaches beyond a square corner that points at an edge.
pub const corner_reach = 0.71

// How far it reaches beyond its points, if no segment is more than `slant` radians from its place
// on the grid. That's down to half a square for a finished print, which is therefore never widened.
pub fn ink_reach(slant: F64) -> F64 { min(0.5 + slant, corner_reach) }

// `bounds`, widened about its middle if that's what it takes to get all of `inked` on the sheet.
// The margins are used up first, so that the view seldom has to move.
pub fn Layout.widened(self, bounds: Bounds, inked: Bounds) -> Bounds {
  (middle, center) = (bounds.middle(), @picture.middle())
  var square = @square_size(bounds)
  for (squares, room) in [
    (middle.x - inked.low.x, center.x),
    (middle.y - inked.low.y, center.y),
    (inked.high.x - middle.x, F64(@width) - center.x),
    (inked.high.y - middle.y, F64(@height) - center.y),
  ] {
    if squares > 0.0 { square = min(square, (room - @clearance) / squares) }
  }

  if square == @square_size(bounds) { return bounds }

  @showing(middle, square)
}

// The bounds that put `middle` in the middle of the picture, with grid squares of this size.
pub fn Layout.showing(self, middle: Vector, square: F64) -> Bounds {
  half = (@picture.extent() / square - Vector { x: 1.0, y: 1.0 }) / 2.0
  Bounds { low: middle - half, high: middle + half }
}

// The SVG transform that fits `bounds` in the middle of the picture.
pub fn Layout.framing(self, bounds: Bounds) -> Text {
  square = @square_size(bounds)
  origin = @picture.middle() - bounds.middle() * square
  "translate({origin.x.to_fixed(2)} {origin.y.to_fixed(2)}) scale({(square / F64(ribbon.unit)).to_fixed(7)})"
}

// Twenty-two squares fill the 1,100 across, and the middle of the box lands at (600, 480).
expect screen.framing(Bounds { low: Vector { x: -1.0 }, high: Vector { x: 20.0, y: 4.0 } })
  == "translate(125.00 380.00) scale(0.0500000)"
