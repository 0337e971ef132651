// The controls for the paper.
import ./field { Misfit, Measurements, longest, shortest, squares_per_segment }
import ./filling
import ./paper { Format, Orientation }
import ./setting { Options, Slider }
import ./sheet { units_per_mm }
import ./shown
import ./studio

live paper = studio.paper
live is_screen = @paper.format == :screen

pub view PaperPanel() {
  <div class="setting">
    <Options
      id="format"
      heading="Size"
      items={Format.all}
      label={it => it.label}
      chosen={@paper.format}
      on.choose={studio.change_paper(it => it.format = value)}
    />
  </div>
  <div class="setting">
    <Options
      id="orientation"
      heading="Orientation"
      items={Orientation.all}
      label={it => it.label}
      chosen={@paper.orientation}
      disabled={@is_screen}
      on.choose={studio.change_paper(it => it.orientation = value)}
    />
  </div>
  <Switch
    label="Caption"
    is_on={@paper.has_caption}
    on.change={studio.change_paper(it => it.has_caption = value)}
  />
  <Switch
    label="Fill the sheet"
    is_on={@paper.has_fill}
    on.change={studio.change_paper(it => it.has_fill = value)}
  />
  <div class="setting">
    <Slider
      heading="Segment length"
      least={shortest}
      most={longest}
      amount={@paper.segment}
      unit=" mm"
      on.slide={studio.change_paper(it => it.segment = value)}
      disabled={@is_screen}
    />
    <p class="hint">"Filling draws the nest at this length, and adds copies until no more fit."</p>
  </div>
  <Report/>
}

view Switch(label: Str, is_on: Bool, on.change: Bool) {
  <label>
    <input
      type="checkbox"
      role="switch"
      checked={is_on}
      disabled={@is_screen}
      on.change={on.change(checked)}
    />
    {label}
  </label>
}

view Report() {
  live length = shown.art.layout.square_size(shown.art.bounds).round() / F64(units_per_mm)

  <div class="report" role="status">
    if @is_screen {
      <p class="muted">"Screen ignores the other settings. Choose real paper to use them."</p>
    } else {
      <p>"A segment is {@length.to_fixed(1)} mm long."</p>
      if filling.measurements is some(measured) { <FillReport measured={measured}/> }
    }
  </div>
}

view FillReport(measured: Measurements) {
  if filling.field is some(chosen) {
    if measured.misfit(@paper.segment) is some(misfit) {
      reason = match misfit {
        :nest_too_large => "The nest doesn't fit at {@paper.segment} mm"
        :too_many_squares => "At {@paper.segment} mm {too_many_squares(measured)}"
      }

      <p class="warning">"{reason}, so {chosen.length} mm is used."</p>
    }
    if not shown.is_busy and shown.art.has_field {
      <p>"The sheet is full: {shown.art.fillers.with_noun("filler", "fillers")}."</p>
    } else {
      <p class="muted">"Filling…"</p>
    }
  } else {
    reason = if measured.misfit(shortest) == Misfit.nest_too_large {
      "The nest doesn't fit this paper, even at {shortest} mm"
    } else {
      "At every length that the nest fits, {too_many_squares(measured)}"
    }

    <p class="warning">"{reason}, so the print is left unfilled."</p>
  }
}

fn too_many_squares(measured: Measurements) -> Text {
  most = (squares_per_segment * measured.segments).with_commas()
  "the field would have over {most} squares, which is too many for this strip"
}
