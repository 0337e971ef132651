// The controls for the paper.
import ./field { Misfit, Measurements, longest, shortest, squares_per_segment }
import ./filling
import ./paper { Format, Orientation }
import ./sheet { units_per_mm }
import ./shown
import ./studio

live paper = studio.paper
live is_screen = @paper.format == :screen

pub view PaperPanel() {
  <div class="setting">
    <h2 id="format">"Size"</h2>
    <div class="segmented" role="group" aria-labelledby="format">
      for format in Format.all {
        <button
          aria-pressed={@paper.format == format}
          on.click={studio.change_paper(it => it.format = format)}
        >
          {format.label}
        </button>
      }
    </div>
  </div>
  <div class="setting">
    <h2 id="orientation">"Orientation"</h2>
    <div class="segmented" role="group" aria-labelledby="orientation">
      for orientation in Orientation.all {
        <button
          aria-pressed={@paper.orientation == orientation}
          disabled={@is_screen}
          on.click={studio.change_paper(it => it.orientation = orientation)}
        >
          {orientation.label}
        </button>
      }
    </div>
  </div>
  <Switch
    label="Caption"
    is_on={@paper.has_caption}
    on.change={studio.change_paper(it => it.has_caption = value)}
  />
  <Switch
    label="Fill the sheet"
    is_on={@paper.has_fill}
    on.change={studio.change_paper(it => it.has_fill = value)}
  />
  <div class="setting">
    <h2>"Segment length" <output>"{@paper.segment} mm"</output></h2>
    <input
      type="range"
      aria-label="Segment length"
      min={shortest}
      max={longest}
      value={@paper.segment}
      disabled={@is_screen}
      on.input={studio.change_paper(it => it.segment = value)}
    />
    <p class="hint">"Filling draws the nest at this length, and adds copies until no more fit."</p>
  </div>
  <Report/>
}

view Switch(label: Str, is_on: Bool, on.change: Bool) {
  <label>
    <input
      type="checkbox"
      role="switch"
      checked={is_on}
      disabled={@is_screen}
      on.change={on.change(checked)}
    />
    {label}
  </label>
}

view Report() {
  live length = shown.art.layout.square_size(shown.art.bounds).round() / F64(units_per_mm)

  <div class="report" role="status">
    if @is_screen {
      <p class="muted">"Screen ignores the other settings. Choose real paper to use them."</p>
    } else {
      <p>"A segment is {@length.to_fixed(1)} mm long."</p>
      if filling.measurements is some(measured) { <FillReport measured={measured}/> }
    }
  </div>
}

view FillReport(measured: Measurements) {
  if filling.field is some(chosen) {
    if measured.misfit(@paper.segment) is some(misfit) {
      reason = match misfit {
        :nest_too_large => "The nest doesn't fit at {@paper.segment} mm"
        :too_many_squares => "At {@paper.segment} mm {too_many_squares(measured)}"
      }

      <p class="warning">"{reason}, so {chosen.length} mm is used."</p>
    }
    if not shown.is_busy and shown.art.has_field {
      <p>"The sheet is full: {shown.art.fillers.with_noun("filler", "fillers")}."</p>
    } else {
      <p class="muted">"Filling…"</p>
    }
  } else {
    reason = if measured.misfit(shortest) == Misfit.nest_too_large {
      "The nest doesn't fit this paper, even at {shortest} mm"
    } else {
      "At every length that the nest fits, {too_many_squares(measured)}"
    }

    <p class="warning">"{reason}, so the print is left unfilled."</p>
  }
}

fn too_many_squares(measured: Measurements) -> Text {
  most = (squares_per_segment * measured.segments).with_commas()
  "the field would have over {most} squares, which is too many for this strip"
}
