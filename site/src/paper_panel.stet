// The controls for the paper.
import ./paper { Format, Orientation }
import ./sheet { units_per_mm }
import ./studio

live stock = studio.stock
live is_screen = @stock.format == :screen

pub view PaperPanel() {
  <div class="setting">
    <h2 id="format">"Size"</h2>
    <div class="segmented" role="group" aria-labelledby="format">
      for format in Format.all {
        <button
          aria-pressed={@stock.format == format}
          on.click={studio.change_paper(it => it.format = format)}
        >
          {format.label}
        </button>
      }
    </div>
  </div>
  <div class="setting">
    <h2 id="orientation">"Orientation"</h2>
    <div class="segmented" role="group" aria-labelledby="orientation">
      for orientation in Orientation.all {
        <button
          aria-pressed={@stock.orientation == orientation}
          disabled={@is_screen}
          on.click={studio.change_paper(it => it.orientation = orientation)}
        >
          {orientation.label}
        </button>
      }
    </div>
  </div>
  <Switch
    label="Caption"
    is_on={@stock.has_caption}
    on.change={studio.change_paper(it => it.has_caption = value)}
  />
  <Report/>
}

view Switch(label: Str, is_on: Bool, on.change: Bool) {
  <label>
    <input
      type="checkbox"
      role="switch"
      checked={is_on}
      disabled={@is_screen}
      on.change={on.change(checked)}
    />
    {label}
  </label>
}

view Report() {
  live length = studio.art.layout.square_size(studio.art.bounds).round() / F64(units_per_mm)

  <div class="report" role="status">
    if @is_screen {
      <p class="muted">"Screen ignores the other settings. Choose real paper to use them."</p>
    } else {
      <p>"A segment is {@length.to_fixed(1)} mm long."</p>
    }
  </div>
}
