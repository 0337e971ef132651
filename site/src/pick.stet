// The pick is the companion whose row is pressed in the Winners table, and whose corners are marked
// on the print. A new nest ends it, unless that came of Not this one.
import ./plan { Place, Plan }
import ./studio

// The first companion is 1.
pub var companion: Int? = none

// The plan that Not this one last asked for, until the nest of any other plan is shown.
var runner_up_plan: Plan? = none

// This tells how the nest was reached, and not whether any place is ruled out. It outlasts the
// pick, but not a reload, or an Undo and a Redo.
pub live nest_came_of_not_this_one = @runner_up_plan is not none

pub fn toggle(number: Int) {
  @companion = if @companion == number { none } else { number }
}

pub fn end() { @companion = none }

// Rules out the picked companion's place. Its row stays picked for the runner-up.
pub fn turn_down(place: Place) {
  studio.change_plan(it => it.ruled_out = it.ruled_out + [place])
  @runner_up_plan = studio.wanted
}

// Call this as the nest of `found` is shown, so that the pick is never of a row that has gone.
pub fn follow(found: Plan) {
  if @runner_up_plan != found { (@companion, @runner_up_plan) = (none, none) }
}
