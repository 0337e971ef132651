// The design that's been asked for: the plan, with its Undo, and the style, motion and paper.
import router
import extra/undo
import ./dropped_notice
import ./link
import ./paper { Paper }
import ./plan { Plan }
import ./recipe { Recipe }
import ./style { Style }
import ./unfolding { Motion }

pub var style = link.read_style(name => router.query(name) else "")
pub var motion = link.read_motion(name => router.query(name) else "")
pub var paper = link.read_paper(name => router.query(name) else "")
pub live layout = @paper.layout()

pub fn change_style(change: fn(edit Style)) { change(edit @style) }

pub fn set_motion(chosen: Motion) { @motion = chosen }

pub fn change_paper(change: fn(edit Paper)) { change(edit @paper) }

pub var wanted = link.read_plan(name => router.query(name) else "")
pub var history = undo.History<Plan>.new()

// This counts each change of plan, Undo and Redo, even one that has no effect.
pub var edits = 0

pub fn change_plan(change: fn(edit Plan)) {
  @history.change(edit @wanted, change)
  @edits += 1
}

pub fn change_recipe(change: fn(edit Recipe)) {
  kept_before = @wanted.kept.size
  change_plan(it => {
    before = it.recipe
    change(edit it.recipe)

    // Copies that were fitted by hand, and places that were ruled out, were for the old dragon.
    if it.recipe != before {
      it.kept.clear()
      it.ruled_out = []
    }
  })

  if @wanted.kept.size < kept_before { dropped_notice.show(kept_before) }
}

pub fn go_back() {
  @history.undo(edit @wanted)
  @edits += 1
  dropped_notice.take_down()
}

pub fn go_forward() {
  @history.redo(edit @wanted)
  @edits += 1
}

pub type Checkpoint { plan: Plan, history: undo.History<Plan> }

pub fn checkpoint() -> Checkpoint { Checkpoint { plan: @wanted, history: @history } }

// Makes a change in place of all that were made since `start`, and leaves no trace of those.
pub fn change_plan_from(start: Checkpoint, change: fn(edit Plan)) {
  (@wanted, @history) = (start.plan, start.history)
  change_plan(change)
}
