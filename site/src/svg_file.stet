// Writes the print as an SVG file that stands by itself.
import markup
import ./artwork { Artwork }
import ./plane { Vector }
import ./ribbon
import ./sheet
import ./style { Style }

pub fn name(art: Artwork) -> Text { "dragon-{art.dragon.recipe.letters()}.svg" }

pub fn write(art: Artwork, style: Style) -> Text {
  (layout, framing) = (art.layout, art.layout.framing(art.bounds))
  (width, height) = (layout.measure(layout.width), layout.measure(layout.height))
  file: Html = """
    <svg xmlns="http://www.w3.org/2000/svg" width="{width}" height="{height}"
      viewBox="0 0 {layout.width} {layout.height}">
    <rect width="{layout.width}" height="{layout.height}" fill="{style.theme.paper_color}"/>
    <g transform="{framing}" fill="none" stroke-width="{ribbon.stroke_width(style.width)}"
      stroke-linecap="round" stroke-miterlimit="1.5">
    {strips(art, style)}</g>
    {caption(art, style)}
    </svg>
    """
  file.xml()
}

fn caption(art: Artwork, style: Style) -> Html {
  line = art.layout.caption else return ""
  """
    <text x="{art.layout.width / 2}" y="{line.baseline}" text-anchor="middle" letter-spacing="2"
      font-family="{sheet.caption_font}" font-size="{line.size}"
      fill="{style.theme.lettering}">{art.caption()}</text>
    """
}

fn strips(art: Artwork, style: Style) -> List<Html> {
  bands = ribbon.bands(art.dragon.points.map(Vector.of), style.curve())
  var groups = List<Html>()
  for i, ink in art.inks {
    var paths = List<Html>()
    for band, color in style.band_colors(ink, bands.size) {
      stroke = "{color}"
      paths.push("<path d=\"{bands[band]}\" stroke=\"{stroke}\"/>\n")
    }

    groups.push("<g transform=\"{ribbon.transform(art.poses[i])}\">\n{paths}</g>\n")
  }

  groups
}
