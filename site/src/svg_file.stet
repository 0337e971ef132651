// Writes the print as an SVG file that stands by itself.
import markup
import ./nest { Nest }
import ./plane { Bounds, Vector }
import ./ribbon
import ./sheet
import ./style { Style, assign_inks }

pub fn name(nest: Nest) -> Text { "dragon-{nest.dragon.recipe.letters()}.svg" }

pub fn write(nest: Nest, look: Style) -> Text {
  framing = sheet.framing(Bounds.around_copies(nest.dragon.points, nest.poses))
  file: Html = """
    <svg xmlns="http://www.w3.org/2000/svg" width="{sheet.width}" height="{sheet.height}"
      viewBox="0 0 {sheet.width} {sheet.height}">
    <rect width="{sheet.width}" height="{sheet.height}" fill="{look.theme.paper}"/>
    <g transform="{framing}" fill="none" stroke-width="{ribbon.stroke_width(look.width)}"
      stroke-linecap="round" stroke-miterlimit="1.5">
    {strips(nest, look)}</g>
    <text x="{sheet.width / 2}" y="{sheet.caption_baseline}" text-anchor="middle" letter-spacing="2"
      font-family="{sheet.caption_font}" font-size="{sheet.caption_size}"
      fill="{look.theme.lettering}">{sheet.caption(nest)}</text>
    </svg>
    """
  file.xml()
}

fn strips(nest: Nest, look: Style) -> List<Html> {
  bands = ribbon.bands(nest.dragon.points.map(Vector.of), look.curve())
  var groups = List<Html>()
  for i, ink in assign_inks(nest) {
    var paths = List<Html>()
    for band, color in look.band_colors(ink, bands.size) {
      stroke = "{color}"
      paths.push("<path d=\"{bands[band]}\" stroke=\"{stroke}\"/>\n")
    }

    groups.push("<g transform=\"{ribbon.transform(nest.poses[i])}\">\n{paths}</g>\n")
  }

  groups
}
