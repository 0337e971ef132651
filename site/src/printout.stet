// What goes to the printer: the finished print, whatever is on the screen.
import browser
import ./picture
import ./sheet { units_per_mm }
import ./shown
import ./studio

// A print can have thousands of paths, so its copy is only drawn while it's needed. Print styles
// come and go while a preview is open, and can also be turned on without one.
var is_printing = false
var has_print_styles = false

task follow_the_browser {
  window.on_beforeprint(_ => prepare())
  window.on_afterprint(_ => @is_printing = false)
  styles = window.match_media("print")
  loop {
    @has_print_styles = styles.matches
    _ = await styles.next_change()
  }
}

fn prepare() {
  shown.catch_up()
  @is_printing = true
}

// The page isn't redrawn in the middle of its own call to print, so that's done first.
pub action print() {
  skip if running

  prepare()
  await next_draw()
  Window.print()
}

pub view Printout() {
  live layout = shown.art.layout

  if @is_printing or @has_print_styles {
    <div
      class="printout"
      data-page={
        if @layout.is_real {
          "{studio.paper.format.name}-{studio.paper.orientation.name}"
        } else {
          "any"
        }
      }
      style.--width="{F64(@layout.width) / F64(units_per_mm)}mm"
      style.--height="{F64(@layout.height) / F64(units_per_mm)}mm"
    >
      <picture.Clean/>
    </div>
  }
}
