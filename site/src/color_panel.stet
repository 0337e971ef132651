// The controls for how the print is inked.
import ./searching
import ./shown
import ./studio
import ./style { Coloring, Theme, inks_per_theme }

pub view ColorPanel() {
  live style = studio.style

  <div class="themes" role="group" aria-label="Paper and inks">
    for theme in Theme.all { <ThemeButton theme={theme}/> }
  </div>
  <div class="setting">
    <h2 id="coloring">"Color along the strip"</h2>
    <div class="segmented" role="group" aria-labelledby="coloring">
      for coloring in Coloring.all {
        <button
          aria-pressed={@style.coloring == coloring}
          on.click={studio.change_style(it => it.coloring = coloring)}
        >
          {coloring.label}
        </button>
      }
    </div>
    <Legend/>
    <p class="hint">{@style.coloring.note}</p>
  </div>
  <div class="setting">
    <h2>"Rounded corners" <output>"{@style.rounding}%"</output></h2>
    <input
      type="range"
      aria-label="Rounded corners"
      min="0"
      max="100"
      value={@style.rounding}
      on.input={studio.change_style(it => it.rounding = value)}
    />
  </div>
  <div class="setting">
    <h2>"Strip width" <output>"{@style.width}%"</output></h2>
    <input
      type="range"
      aria-label="Strip width"
      min="10"
      max="100"
      value={@style.width}
      on.input={studio.change_style(it => it.width = value)}
    />
  </div>
}

view ThemeButton(theme: Theme) {
  <button
    class="plain theme"
    aria-pressed={studio.style.theme == theme}
    style.background-color={theme.paper_color}
    style.color={theme.lettering}
    on.click={studio.change_style(it => it.theme = theme)}
  >
    <span class="inks">
      for ink in 0..inks_per_theme { <i style.background-color="{theme.main_color(ink)}"></i> }
    </span>
    {theme.label}
  </button>
}

// The first dragon's strip, laid out straight.
view Legend() {
  <figure class="legend">
    <div>
      for i, color in studio.style.band_colors(shown.art.inks[0], 32) key i {
        <i style.background-color="{color}"></i>
      }
    </div>
    <figcaption>
      <span>"Segment 1"</span>
      <span>"Segment {searching.arrangement.nest.dragon.segment_count().with_commas()}"</span>
    </figcaption>
  </figure>
}
