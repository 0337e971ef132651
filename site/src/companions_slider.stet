// The companions' slider, and all that decides where its steps of Undo end.
//
// A slide is one drag or one run of keys, and is one step. It ends when the slider is pressed or
// let go with the pointer, or loses the focus. It also ends when the slider passes from the pointer
// to the keys or back, or when anything else edits the plan.
import ./plan { CompanionCount, max_companions }
import ./setting { Slider }
import ./studio { Checkpoint }

type Means = pointer | keys

// `edits` is the studio's count just after the slide's latest move.
data Slide { means: Means, start: Checkpoint, edits: Int }

var slide: Slide? = none

// A slider passes through every number on its way, so each replaces the one before it.
fn move_to(count: CompanionCount, means: Means) {
  start = match @slide {
    some(last) if last.means == means and last.edits == studio.edits => last.start
    else => studio.checkpoint()
  }

  studio.change_plan_from(start, it => it.companions = count)
  @slide = Slide { means, start, edits: studio.edits }
}

pub view CompanionsSlider() {
  // An input doesn't say what made it, but it comes straight after the event that did.
  var means = Means.pointer

  // On the slider itself, on.pointermove would capture the pointer, and could upset its dragging.
  <div class="setting" on.pointermove={@means = :pointer}>
    <Slider
      heading="Companions"
      least={0}
      most={max_companions}
      amount={studio.wanted.companions}
      on.slide={move_to(value, @means)}
      on.keydown={@means = :keys}
      on.pointerdown={(@means, @slide) = (:pointer, none)}
      on.pointerup={@slide = none}
      on.blur={@slide = none}
    />
    <p class="hint">
      "Each is a turned and shifted copy. It's refused if it shares a grid edge with a dragon that's already there. Of the rest, the one that touches the most corners wins."
    </p>
  </div>
}
