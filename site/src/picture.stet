// Draws the print.
import ./camera { Camera }
import ./grid { Point, Pose }
import ./pick
import ./plane { Bounds, Vector }
import ./player
import ./ribbon
import ./searching
import ./sheet { Layout }
import ./shown
import ./studio
import ./unfolding

live nest = searching.arrangement.nest
live art = shown.art
live rounding = studio.style.curve()
pub live open_bands = ribbon.bands(@nest.dragon.points.map(Vector.of), @rounding)
live open_path = @open_bands.join("")
pub live is_finished = player.position == 1.0

live words = if @is_finished {
  @art.caption()
} else {
  player.timeline.caption(studio.motion, player.position)
}

pub view Print() {
  <Sheet layout={@art.layout} label={@words}>
    if @is_finished { <Finished picked={pick.companion}/> } else { <Unfolding/> }
    <Caption words={@words}/>
  </Sheet>
}

// The finished print, with no marks on it.
pub view Clean() {
  <Sheet layout={@art.layout} label={@art.caption()}>
    <Finished picked={none}/>
    <Caption words={@art.caption()}/>
  </Sheet>
}

pub view Sheet(layout: Layout, label: Str, children: view()) {
  <svg class="print" viewBox="0 0 {layout.width} {layout.height}" role="img" aria-label={label}>
    <rect width={layout.width} height={layout.height} fill={studio.style.theme.paper_color}/>
    children()
  </svg>
}

view Caption(words: Str) {
  line = @art.layout.caption else return

  <text
    x={@art.layout.width / 2}
    y={line.baseline}
    text-anchor="middle"
    letter-spacing="2"
    font-family={sheet.caption_font}
    font-size={line.size}
    fill={studio.style.theme.lettering}
  >
    {words}
  </text>
}

view Finished(picked: Int?) {
  <Framed layout={@art.layout} bounds={@art.bounds}>
    for i, pose in @art.poses key i {
      brightest = picked else i
      <Strip
        bands={@open_bands}
        pose={pose}
        ink={@art.inks[i]}
        class.earlier={i < brightest}
        class.later={i > brightest}
      />
    }
    if picked is some(number) {
      <Touches corners={@nest.first(number).touches(@nest.poses[number])}/>
    }
  </Framed>
}

view Unfolding() {
  live first = Bounds.around(
    unfolding.strip(
      @nest.dragon.recipe,
      studio.motion,
      player.timeline.progress(0, player.position),
    )
  )
  live camera = Camera(@art, studio.motion)
  live opened = Bounds.around(@nest.dragon.points.map(Vector.of))

  // From close up, a strip at its full width would hide its own folds.
  live thickness = min((@first.diagonal() / @opened.diagonal()).pow(0.4), 1.0)

  <Framed layout={@art.layout} bounds={@camera.shot(player.position)} thickness={@thickness}>
    <g stroke-opacity="0.2">
      for i in 1..@art.poses.size {
        if 0.0 < player.timeline.progress(i, player.position) < 1.0 {
          <Outline class="destination" pose={@art.poses[i]}/>
        }
      }
    </g>
    <g>
      for i, pose in @art.poses key i {
        progress = player.timeline.progress(i, player.position)
        if i == 0 or progress > 0.0 {
          <OpeningStrip progress={progress} pose={pose} ink={@art.inks[i]}/>
        }
      }
    </g>
  </Framed>
}

view OpeningStrip(progress: F64, pose: Pose, ink: Int) {
  live bands = if progress == 1.0 {
    @open_bands
  } else {
    ribbon.bands(unfolding.strip(@nest.dragon.recipe, studio.motion, progress), @rounding)
  }

  <Strip bands={@bands} pose={pose} ink={ink}/>
}

// A copy that has no ink yet.
pub view Outline(pose: Pose, ...path) {
  <path
    d={@open_path}
    transform={ribbon.transform(pose)}
    stroke={studio.style.theme.lettering}
    ...
  />
}

pub view Touches(corners: [Point]) {
  live dots = ribbon.dots(corners)

  <g class="touches">
    <path d={@dots} stroke="black" stroke-width={ribbon.stroke_width(70)}/>
    <path d={@dots} stroke="white" stroke-width={ribbon.stroke_width(48)}/>
  </g>
}

// Fits `bounds` to the sheet, and sets the pen for the strips inside it.
pub view Framed(layout: Layout, bounds: Bounds, children: view(), thickness: F64 = 1.0) {
  <g
    class="framed"
    transform={layout.framing(bounds)}
    fill="none"
    stroke-width={F64(ribbon.stroke_width(studio.style.width)) * thickness}
    stroke-linecap="round"
    stroke-miterlimit="1.5"
  >
    children()
  </g>
}

pub view Strip(bands: [Text], pose: Pose, ink: Int, ...g) {
  // The bands change at every frame, but their number doesn't, and so nor do their colors.
  live count = bands.size
  live shades = studio.style.band_colors(ink, @count)

  <g class="dragon" transform={ribbon.transform(pose)} ...>
    for i, band in bands key i { <path d={band} stroke="{@shades[i]}"/> }
  </g>
}
