// The design that's been asked for: the plan, with its Undo, and the style, motion and paper.
import router
import extra/undo
import ./dropped_notice
import ./link
import ./paper { Paper }
import ./plan { CompanionCount, Plan }
import ./recipe { Recipe }
import ./style { Style }
import ./unfolding { Motion }

pub var wanted = link.read_plan(name => router.query(name) else "")
pub var style = link.read_style(name => router.query(name) else "")
pub var motion = link.read_motion(name => router.query(name) else "")
pub var paper = link.read_paper(name => router.query(name) else "")
pub var history = undo.History<Plan>.new()

pub live layout = @paper.layout()

// A slide of the companions' slider is one drag or one run of keys.
pub type Means = pointer | keys
data SlideStart { means: Means, plan: Plan, history: undo.History<Plan> }

// How the slide that's going on began, if there is one.
var slide_start: SlideStart? = none

pub fn change_style(change: fn(edit Style)) { change(edit @style) }

pub fn change_paper(change: fn(edit Paper)) { change(edit @paper) }

pub fn set_motion(chosen: Motion) { @motion = chosen }

pub fn change_plan(change: fn(edit Plan)) {
  @history.change(edit @wanted, change)
  end_slide()
}

pub fn change_recipe(change: fn(edit Recipe)) {
  kept_before = @wanted.kept.size
  change_plan(it => {
    before = it.recipe
    change(edit it.recipe)

    // Copies that were fitted by hand, and places that were ruled out, were for the old dragon.
    if it.recipe != before {
      it.kept.clear()
      it.ruled_out = []
    }
  })

  if @wanted.kept.size < kept_before { dropped_notice.show(kept_before) }
}

// A slider passes through every number on its way, so each replaces the one before it.
pub fn slide_companions(count: CompanionCount, means: Means) {
  if @slide_start?.means != means { end_slide() }
  start = @slide_start else SlideStart { means, plan: @wanted, history: @history }
  (@wanted, @history) = (start.plan, start.history)
  @history.change(edit @wanted, it => it.companions = count)
  @slide_start = start
}

pub fn end_slide() { @slide_start = none }

pub fn go_back() {
  @history.undo(edit @wanted)
  dropped_notice.take_down()
  end_slide()
}

pub fn go_forward() {
  @history.redo(edit @wanted)
  end_slide()
}
