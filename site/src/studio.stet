// What's being made: the plan, the arrangement that was found for it, the style, motion and paper.
import router
import worker
import extra/undo
import ./artwork { Artwork }
import ./dropped_notice
import ./field { Field, Measurements }
import ./link
import ./nest { Nest }
import ./paper { Paper }
import ./plan { Arrangement, CompanionCount, Place, Plan, max_ruled_out }
import ./recipe { Recipe }
import ./sheet { Layout }
import ./style { Style }
import ./unfolding { Motion }

pub var wanted = link.read_plan(name => router.query(name) else "")
pub var style = link.read_style(name => router.query(name) else "")
pub var motion = link.read_motion(name => router.query(name) else "")
pub var paper = link.read_paper(name => router.query(name) else "")
pub var history = undo.History<Plan>.new()

// This lags behind `wanted` while a search is running.
pub var arrangement = @wanted.arrange()

// The companion whose corners are marked. The first companion is 1.
pub var spotlight: Int? = none

// The plan that came of turning that companion down. Any other's arrangement ends the spotlight.
var keeps_spotlight: Plan? = none
pub live has_turned_down = @keeps_spotlight is not none

// A slide of the companions' slider is one drag or one run of keys.
pub type Means = pointer | keys
data SlideStart { means: Means, plan: Plan, history: undo.History<Plan> }

// How the slide that's going on began, if there is one.
var slide_start: SlideStart? = none

pub live is_searching = @arrangement.plan != @wanted

// While a search is running, the winners that are shown are those of an earlier plan.
pub live can_turn_down = not @is_searching and @wanted.ruled_out.size < max_ruled_out

live layout = @paper.layout()

// These are none unless real paper is to be filled. The field is also none if no length suits.
pub live measurements = if @paper.has_fill and @layout.is_real {
  Measurements(@arrangement.nest, @layout)
} else {
  none
}

pub live fill_field = @measurements?.field(@paper.segment)

// All that a fill depends on. One is only shown while that's still so.
data Order { plan: Plan, layout: Layout, chosen: Field }

fn Order.fill(self, nest: Nest) -> Artwork { Artwork.filled(nest, @layout, @chosen) }

live order = @fill_field.map(chosen => Order { plan: @arrangement.plan, layout: @layout, chosen })
var last_fill: (Order, Artwork)? = none

pub live is_filling = @order is not none and @order != @last_fill.map(done => done.0)
pub live is_busy = @is_searching or @is_filling

pub live art = match @fill_field {
  none => Artwork(@arrangement.nest, @layout)
  some(chosen) => if not @is_filling and @last_fill is some((_, full)) {
    full
  } else {
    Artwork.in_field(@arrangement.nest, @layout, chosen)
  }
}

// The largest plans take about a second, so a worker keeps the controls responsive.
task search {
  restart on @wanted

  if not @is_searching { return }
  asked = @wanted
  show(await worker.run(() => asked.arrange()) else asked.arrange())
}

task fill {
  run while @is_filling and not @is_searching
  restart on @order

  asked = @order else return
  nest = @arrangement.nest
  @last_fill = (asked, await worker.run(() => asked.fill(nest)) else asked.fill(nest))
}

// The browser's own Print can't wait for a worker.
pub fn catch_up() {
  if @is_searching { show(@wanted.arrange()) }
  if @is_filling and @order is some(asked) { @last_fill = (asked, asked.fill(@arrangement.nest)) }
}

fn show(found: Arrangement) {
  @arrangement = found
  if @keeps_spotlight != found.plan { (@spotlight, @keeps_spotlight) = (none, none) }
}

pub fn change_style(change: fn(edit Style)) { change(edit @style) }

pub fn change_paper(change: fn(edit Paper)) { change(edit @paper) }

pub fn set_motion(chosen: Motion) { @motion = chosen }

pub fn set_spotlight(companion: Int?) { @spotlight = companion }

pub fn change_plan(change: fn(edit Plan)) {
  @history.change(edit @wanted, change)
  end_slide()
}

pub fn change_recipe(change: fn(edit Recipe)) {
  kept_before = @wanted.kept.size
  change_plan(it => {
    before = it.recipe
    change(edit it.recipe)

    // Copies that were fitted by hand, and places that were ruled out, were for the old dragon.
    if it.recipe != before {
      it.kept.clear()
      it.ruled_out = []
    }
  })

  if @wanted.kept.size < kept_before { dropped_notice.show(kept_before) }
}

pub fn turn_down(companion: Int) {
  if not @can_turn_down { return }

  place = Place.of(@arrangement.nest.poses[companion]) else panic("the companion is out of reach")
  change_plan(it => it.ruled_out = it.ruled_out + [place])
  @keeps_spotlight = @wanted
}

pub fn allow_all_places() { change_plan(it => it.ruled_out = []) }

// A slider passes through every number on its way, so each replaces the one before it.
pub fn slide_companions(count: CompanionCount, means: Means) {
  if @slide_start?.means != means { end_slide() }
  start = @slide_start else SlideStart { means, plan: @wanted, history: @history }
  (@wanted, @history) = (start.plan, start.history)
  @history.change(edit @wanted, it => it.companions = count)
  @slide_start = start
}

pub fn end_slide() { @slide_start = none }

pub fn go_back() {
  @history.undo(edit @wanted)
  dropped_notice.take_down()
  end_slide()
}

pub fn go_forward() {
  @history.redo(edit @wanted)
  end_slide()
}
