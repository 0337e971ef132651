// Takes the print's place while a copy is being fitted by hand.
import icons { Icon }
import widgets/shortcuts { Command }
import ./hand
import ./picture { Framed, Outline, Sheet, Strip, Touches }
import ./plane { Vector }
import ./ribbon
import ./searching
import ./sheet
import ./shown
import ./studio
import ./trial { Trial }

pub view Workbench(held: Trial) {
  // The pointer that's dragging, and where it has taken the copy before that's rounded to the grid.
  var drag: (Int, Vector)? = none

  fn follow(event: PointerEvent) {
    (pointer, from) = @drag else return
    if pointer != event.id { return }

    to = from
      + Vector { x: event.dx, y: event.dy } / sheet.screen.square_pixels(
        held.scene, event.width, event.height,
      )
    @drag = (pointer, to)
    hand.adjust(it => it.move_to(to))
  }

  fn let_go(event: PointerEvent) {
    (pointer, _) = @drag else return
    if pointer != event.id { return }

    @drag = none
    nest = searching.arrangement.nest
    hand.adjust(it => it.snap(nest))
  }

  <div
    id="workbench"
    class="workbench"
    role="application"
    aria-label="Your copy. The arrow keys move it, and R turns it."
    tabindex="0"
    on.keydown={press(event)}
    on.pointerdown={
      if event.button == 0 and @drag is none { @drag = (event.id, Vector.of(held.at)) }
    }
    on.pointermove={follow(event)}
    on.pointerup={let_go(event)}
    on.pointercancel={@drag = none}
  >
    <Sheet layout={sheet.screen} label="The nest and your copy"><Fit held={held}/></Sheet>
  </div>
}

type Move = left | right | up | down | turn | give_up

const commands: List<Command<Move>> = [
  Command { id: Move.left, label: "Move left", keys: "left" },
  Command { id: Move.right, label: "Move right", keys: "right" },
  Command { id: Move.up, label: "Move up", keys: "up" },
  Command { id: Move.down, label: "Move down", keys: "down" },
  Command { id: Move.turn, label: "Turn it", keys: "r" },
  Command { id: Move.turn, label: "Turn it", keys: "shift+r" },
  Command { id: Move.give_up, label: "Give up", keys: "escape" },
]

var listener = shortcuts.Listener()

fn press(event: KeyEvent) {
  move = @listener.press(event, commands) else return
  match move {
    :left => hand.nudge(-1.0, 0.0)
    :right => hand.nudge(1.0, 0.0)
    :up => hand.nudge(0.0, -1.0)
    :down => hand.nudge(0.0, 1.0)
    :turn => hand.adjust(it => it.rotate())
    :give_up => hand.give_up()
  }
}

view Fit(held: Trial) {
  live nest = searching.arrangement.nest

  <Framed layout={sheet.screen} bounds={held.scene}>
    if hand.hint is some(pose) { <Outline class="rival" pose={pose} opacity="0.3"/> }
    <g opacity="0.85">
      for i, pose in @nest.poses key i {
        <Strip bands={picture.open_bands} pose={pose} ink={shown.art.inks[i]}/>
      }
    </g>
    <Outline class="held" pose={held.pose()}/>
    if @nest.accepts(held.pose()) {
      <Touches corners={@nest.touches(held.pose())}/>
    } else {
      <path
        class="clashes"
        d={ribbon.lines(@nest.shared_edges(held.pose()))}
        stroke="#ff1f3d"
        stroke-width={ribbon.stroke_width(60)}
      />
    }
  </Framed>
}

pub view WorkbenchBar(held: Trial) {
  live shared = searching.arrangement.nest.shared_edges(held.pose()).size
  live corners = searching.arrangement.nest.corners_touched(held.pose())
  live wins = @shared == 0 and @corners >= hand.corners_to_match

  <div class="stage-bar" on.keydown={press(event)}>
    <p class="instructions">"Drag your copy, or use the arrow keys. R turns it."</p>
    <p class="verdict" role="status">
      if @shared > 0 {
        <strong class="danger">"Refused: it shares {@shared.with_noun("edge", "edges")}"</strong>
      } else if @wins {
        <strong class="success">
          "It wins, touching {@corners.with_noun("corner", "corners")}"
        </strong>
      } else {
        <strong>"It fits, touching {@corners.with_noun("corner", "corners")}"</strong>
      }
      <small>
        "Match the search's {hand.corners_to_match.with_noun("corner", "corners")} to win."
      </small>
      if hand.replaces is some(number) {
        <small class="warning">"Keeping it replaces your earlier copy {number}."</small>
      }
    </p>
    <div class="buttons">
      <button on.click={hand.adjust(it => it.rotate())}>
        <Icon name={icons.rotate_cw}/>"Turn it"
      </button>
      <button aria-pressed={hand.hint is not none} on.click={hand.toggle_hint()}>"Hint"</button>
      <button class="primary" disabled={not @wins} on.click={hand.keep()}>"Keep it"</button>
      <button class="ghost" on.click={hand.give_up()}>"Give up"</button>
    </div>
  </div>
}
