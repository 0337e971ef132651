// The part of the page that shows the print.
import browser
import icons { Icon }
import extra/zoomable { Zoom, Zoomable }
import widgets/toasts
import ./address
import ./filling
import ./hand
import ./picture
import ./player { Player }
import ./printout
import ./searching
import ./shown
import ./studio
import ./svg_file
import ./workbench { Workbench, WorkbenchBar }

fn save_print() {
  art = shown.art
  Files.download(
    Files.from_bytes(svg_file.name(art), "image/svg+xml", svg_file.write(art, studio.style))
  )
}

action copy_link() {
  skip if running

  address.update()
  if await Clipboard.write(window.location.href) {
    toasts.show("The link to this print is copied.", kind: :success)
  } else {
    toasts.show(
      "The browser wouldn't copy it, but the same link is in the address bar.",
      kind: :warning,
    )
  }
}

pub view Stage() {
  var zoom = Zoom.new()

  // The workbench is always on the Screen's sheet, which has no edges to show.
  live shows_edges = shown.art.layout.is_real and hand.held is none

  // A new dragon or sheet, or a strip that's folded up, could be nowhere near the part that was
  // zoomed in on.
  task show_everything {
    restart on studio.wanted.recipe, shown.art.layout, picture.is_finished

    @zoom = Zoom.new()
  }

  <section class="stage" aria-label="The print">
    <div
      class="paper"
      class.desk={@shows_edges}
      style.--paper={studio.style.theme.paper_color}
      style.color={studio.style.theme.lettering}
    >
      if hand.held is some(held) {
        <Workbench held={held}/>
      } else {
        <Zoomable label="The print" fills={true} most={16.0} zoom={edit @zoom}>
          <picture.Print/>
        </Zoomable>
      }
      if searching.is_running {
        <p class="searching">"Finding companions…"</p>
      } else if filling.is_running and hand.held is none {
        <p class="searching">"Filling the sheet…"</p>
      }
    </div>
    if hand.held is some(held) { <WorkbenchBar held={held}/> } else { <PrintBar/> }
  </section>
}

view PrintBar() {
  <div class="stage-bar">
    <Player/>
    <div class="buttons">
      <button on.click={copy_link()}><Icon name={icons.link}/>"Copy link"</button>
      <button disabled={shown.is_busy} on.click={save_print()}>
        <Icon name={icons.download}/>"Save SVG"
      </button>
      <button disabled={shown.is_busy} on.click={printout.print()}>
        <Icon name={icons.printer}/>"Print"
      </button>
    </div>
  </div>
}
