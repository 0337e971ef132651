// Draws the print.
import ./grid { Point, Pose }
import ./plane { Bounds, Vector }
import ./ribbon
import ./sheet
import ./studio

live nest = studio.arrangement.nest
live rounding = studio.look.curve()
live open_bands = ribbon.bands(@nest.dragon.points.map(Vector.of), @rounding)

pub view Print() {
  <svg
    class="print"
    viewBox="0 0 {sheet.width} {sheet.height}"
    role="img"
    aria-label={sheet.caption(@nest)}
  >
    <rect width={sheet.width} height={sheet.height} fill={studio.look.theme.paper}/>
    <Finished/>
    <text
      x={sheet.width / 2}
      y={sheet.caption_baseline}
      text-anchor="middle"
      letter-spacing="2"
      font-family={sheet.caption_font}
      font-size={sheet.caption_size}
      fill={studio.look.theme.lettering}
    >
      {sheet.caption(@nest)}
    </text>
  </svg>
}

view Finished() {
  <Framed bounds={Bounds.around_copies(@nest.dragon.points, @nest.poses)}>
    for i, pose in @nest.poses key i {
      picked = studio.spotlight else i
      <Strip
        bands={@open_bands}
        pose={pose}
        ink={studio.inks[i]}
        class.earlier={i < picked}
        class.later={i > picked}
      />
    }
    if studio.spotlight is some(picked) {
      <Touches corners={@nest.first(picked).touches(@nest.poses[picked])}/>
    }
  </Framed>
}

view Touches(corners: [Point]) {
  live dots = ribbon.dots(corners)

  <g class="touches">
    <path d={@dots} stroke="black" stroke-width={ribbon.stroke_width(70)}/>
    <path d={@dots} stroke="white" stroke-width={ribbon.stroke_width(48)}/>
  </g>
}

// Fits `bounds` to the sheet, and sets the pen for the strips inside it.
view Framed(bounds: Bounds, children: view()) {
  <g
    class="framed"
    transform={sheet.framing(bounds)}
    fill="none"
    stroke-width={ribbon.stroke_width(studio.look.width)}
    stroke-linecap="round"
    stroke-miterlimit="1.5"
  >
    children()
  </g>
}

view Strip(bands: [Text], pose: Pose, ink: Int, ...g) {
  live shades = studio.look.band_colors(ink, bands.size)

  <g class="dragon" transform={ribbon.transform(pose)} ...>
    for i, band in bands key i { <path d={band} stroke="{@shades[i]}"/> }
  </g>
}
