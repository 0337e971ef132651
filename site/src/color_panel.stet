// The controls for how the print is inked.
import ./searching
import ./setting { Options, Slider }
import ./shown
import ./studio
import ./style { Coloring, Theme, inks_per_theme, roundest, sharpest, thinnest, widest }

pub view ColorPanel() {
  live style = studio.style

  <div class="themes" role="group" aria-label="Paper and inks">
    for theme in Theme.all { <ThemeButton theme={theme}/> }
  </div>
  <div class="setting">
    <Options
      id="coloring"
      heading="Color along the strip"
      items={Coloring.all}
      label={it => it.label}
      chosen={@style.coloring}
      on.choose={studio.change_style(it => it.coloring = value)}
    />
    <Legend/>
    <p class="hint">{@style.coloring.note}</p>
  </div>
  <div class="setting">
    <Slider
      heading="Rounded corners"
      least={sharpest}
      most={roundest}
      amount={@style.rounding}
      unit="%"
      on.slide={studio.change_style(it => it.rounding = value)}
    />
  </div>
  <div class="setting">
    <Slider
      heading="Strip width"
      least={thinnest}
      most={widest}
      amount={@style.width}
      unit="%"
      on.slide={studio.change_style(it => it.width = value)}
    />
  </div>
}

view ThemeButton(theme: Theme) {
  <button
    class="plain theme"
    aria-pressed={studio.style.theme == theme}
    style.background-color={theme.paper_color}
    style.color={theme.lettering}
    on.click={studio.change_style(it => it.theme = theme)}
  >
    <span class="inks">
      for ink in 0..inks_per_theme { <i style.background-color="{theme.main_color(ink)}"></i> }
    </span>
    {theme.label}
  </button>
}

// The first dragon's strip, laid out straight.
view Legend() {
  <figure class="legend">
    <div>
      for i, color in studio.style.band_colors(shown.art.inks[0], 32) key i {
        <i style.background-color="{color}"></i>
      }
    </div>
    <figcaption>
      <span>"Segment 1"</span>
      <span>"Segment {searching.arrangement.nest.dragon.segment_count().with_commas()}"</span>
    </figcaption>
  </figure>
}
