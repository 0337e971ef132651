// How a print is inked.
import colors { Color }
import ./grid { Point }
import ./nest { Nest }

pub table Theme | label: Str  | paper_color: Literal | lettering: Literal {
  lantern       | "Lantern"   | "#14132b"            | "#c9c4e8"
  woodblock     | "Woodblock" | "#f6eedc"            | "#5b4a38"
  lagoon        | "Lagoon"    | "#06242b"            | "#a8d5d0"
  sorbet        | "Sorbet"    | "#fffaf7"            | "#6d5263"
}

// An ink is the colors that a strip passes through on the way from its start to its end.
pub const inks_per_theme = 6

fn inks(theme: Theme) -> List<Text> {
  match theme {
    :lantern => [
      "#ffe680 #ff9d2e #ff4f38",
      "#a6fff0 #22c8e6 #2f74ff",
      "#ffc2e2 #ff5fae #c92bd1",
      "#f0ff9e #7ee05a #10ad7e",
      "#e6dcff #a68bff #6a4cf5",
      "#ffffff #ffe0c2 #d99a78",
    ]
    :woodblock => [
      "#f0903a #d9402a #861626",
      "#6aaed1 #2a66a3 #14264f",
      "#e0b02c #b97c14 #6e4410",
      "#8db85c #38875f #12473f",
      "#de85a0 #a84577 #552050",
      "#9c9184 #574f4a #1d1a1c",
    ]
    :lagoon => [
      "#e0fff4 #58efc4 #0aa396",
      "#ffe2c4 #ff9f7d #f2546b",
      "#bfe9ff #55b0ff #3a62e0",
      "#fff9c4 #f2d95c #c9992b",
      "#f1e0ff #bfa0f5 #8468d6",
      "#dbf7a1 #94d158 #3d9144",
    ]
    :sorbet => [
      "#ff9db8 #ff4785 #b3126b",
      "#ffc93d #ff9419 #e8541e",
      "#4fdcc0 #10b0b3 #08708f",
      "#c7a1ff #9160f2 #5430b8",
      "#b5dc46 #62ba3f #1f8547",
      "#7cc6ff #3f8cf5 #2748c2",
    ]
  }
}

pub table Coloring | label: Str | note: Str {
  shaded           | "Shaded"   | "Each dragon has its own ink, which deepens along the strip."
  rainbow          | "Rainbow"  | "On every dragon, the same color is the same distance along the strip."
  flat             | "Flat"     | "Each dragon has one color from end to end."
}

pub const sharpest = 0
pub const roundest = 100
pub type Rounding = Int where sharpest <= it <= roundest

pub const thinnest = 10
pub const widest = 100
pub type Width = Int where thinnest <= it <= widest

// `rounding` is a percentage of the widest curve that fits, and `width` of a segment's length.
pub data Style {
  theme: Theme = :lantern,
  coloring: Coloring = :shaded,
  rounding: Rounding = 100,
  width: Width = 30,
}

pub fn Style.curve(self) -> F64 { F64(@rounding) / 100.0 }

// The colors of a strip's bands, which are of about equal length.
pub fn Style.band_colors(self, ink: Int, bands: Int) -> List<Color> {
  stops = @stops(ink)
  List.filled_by(bands, band => blend(stops, (F64(band) + 0.5) / F64(bands)))
}

pub fn Theme.main_color(self, ink: Int) -> Color { @stops(ink)[1] }

fn Theme.stops(self, ink: Int) -> List<Color> {
  inks(self)[ink].words().list().map(word => colors.parse(word) else panic("not a color"))
}

fn Style.stops(self, ink: Int) -> List<Color> {
  match @coloring {
    :shaded => @theme.stops(ink)
    :rainbow => rainbow_order(@theme).map(other => @theme.main_color(other))
    :flat => [@theme.main_color(ink)]
  }
}

// A theme's inks in order of hue, so that each blends cleanly into the next.
table rainbow_order(theme: Theme) -> List<Int> {
  :lantern   => [0, 2, 4, 1, 3]
  :woodblock => [2, 0, 4, 1, 3]
  :lagoon    => [1, 3, 0, 2, 4]
  :sorbet    => [1, 0, 3, 5, 2]
}

// The color that's `share` of the way through `stops`. They're mixed in Oklab, which looks even.
fn blend(stops: [Color], share: F64) -> Color {
  if stops.size == 1 { return stops[0] }

  position = share * F64(stops.size - 1)
  before = position.floor().to_int_clamped(0, stops.size - 2)
  (from, to) = (stops[before].to_oklab(), stops[before + 1].to_oklab())
  part = position - F64(before)
  colors.oklab(mix(from.0, to.0, part), mix(from.1, to.1, part), mix(from.2, to.2, part))
}

fn mix(from: F64, to: F64, part: F64) -> F64 { from + (to - from) * part }

// Gives each dragon the ink that it touches least, so that neighbors can be told apart. Among
// those, it gets the one that's been used least.
pub fn assign_inks(nest: Nest) -> List<Int> {
  var inks_at = Map<Point, List<Int>>()
  var assigned = List<Int>()
  for pose in nest.poses {
    corners = nest.dragon.corners.map(corner => pose.apply(corner))
    var touches = List.filled(inks_per_theme, 0)
    for corner in corners {
      met = inks_at.get(corner) else continue
      for ink in met { touches[ink] += 1 }
    }

    ranked = List
      .filled_by(inks_per_theme, ink => ink)
      .sorted_by(ink => (touches[ink], assigned.count(used => used == ink)))
    for corner in corners {
      edit here = inks_at.get_or_insert(corner, [])
      if not here.has(ranked[0]) { here.push(ranked[0]) }
    }

    assigned.push(ranked[0])
  }

  assigned
}
