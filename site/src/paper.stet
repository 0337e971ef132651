// The paper that a print is for. Real paper is laid out in tenths of a millimeter.
import ./field { SegmentLength }
import ./plane { Bounds, Vector }
import ./sheet { Caption, Layout, units_per_mm }

pub table Format | label: Str {
  screen         | "Screen"
  a4             | "A4"
  a3             | "A3"
  letter         | "Letter"
}

table portrait_size(format: Format) -> (Int, Int)? {
  :screen => none
  :a4     => (2100, 2970)
  :a3     => (2970, 4200)
  :letter => (2159, 2794)
}

pub table Orientation | label: Str {
  portrait            | "Portrait"
  landscape           | "Landscape"
}

const margin = 10 * units_per_mm
const caption_height = 10 * units_per_mm

// Screen ignores the other settings.
pub data Paper {
  format: Format = :screen,
  orientation: Orientation = :portrait,
  has_caption: Bool = true,
  has_fill: Bool = false,
  segment: SegmentLength = 3,
}

pub fn Paper.layout(self) -> Layout {
  (short, long) = portrait_size(@format) else return sheet.screen
  (width, height) = if @orientation == :portrait { (short, long) } else { (long, short) }
  foot = margin + if @has_caption { caption_height } else { 0 }
  Layout {
    width,
    height,
    is_real: true,
    picture: Bounds {
      low: Vector { x: F64(margin), y: F64(margin) },
      high: Vector { x: F64(width - margin), y: F64(height - foot) },
    },
    clearance: 20.0,
    caption: if @has_caption { Caption { baseline: height - margin - 20, size: 45 } } else { none },
  }
}
