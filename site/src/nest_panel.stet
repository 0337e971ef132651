// The controls for companions, and the record of how each was chosen.
import fields
import icons { Icon }
import extra/data_table
import ./companions_slider { CompanionsSlider }
import ./hand
import ./pick
import ./plan { Place, max_ruled_out }
import ./search { Reach }
import ./searching
import ./setting { Options }
import ./shown
import ./studio

fn open_workbench() {
  hand.begin()
  Window.focus("workbench")

  // On a phone, the workbench's buttons may have scrolled out of sight under the print.
  Window.scroll_into_view("top")
}

pub view NestPanel() {
  live wanted = studio.wanted

  <CompanionsSlider/>
  <div class="setting">
    <Options
      id="reach"
      heading="Places to try"
      items={Reach.all}
      label={it => it.label}
      chosen={@wanted.reach}
      on.choose={studio.change_plan(it => it.reach = value)}
    />
    <p class="hint">{@wanted.reach.note}</p>
  </div>
  <button disabled={not hand.can_begin} on.click={open_workbench()}>
    <Icon name={icons.hand}/>"Fit the next one by hand"
  </button>
  <Winners/>
  <RuledOutPlaces/>
}

// This is drawn even when it's empty, so that a screen reader announces the first line.
view LostPlaces() {
  <div class="lost" class.below={pick.nest_came_of_not_this_one} role="status">
    for i, fate in searching.arrangement.fates key i {
      reason = match fate {
        :none_kept | :won => continue
        :shares_an_edge => "it shares an edge with an earlier dragon"
        :touches_fewer(corners) => {
          most = searching.arrangement.choices[i].corners
          "it touches {corners.with_noun("corner", "corners")}, and the winner touches {most.with_commas()}"
        }
      }

      <p class="warning">"Your copy {i + 1} lost its place: {reason}."</p>
    }
  </div>
}

data Winner { number: Int, degrees: Int, tried: Int, refused: Int, corners: Int }
Winner is fields.Fields

live winners = List.filled_by(searching.arrangement.choices.size, i => {
  choice = searching.arrangement.choices[i]
  Winner {
    number: i + 1,
    degrees: choice.pose.turn.degrees,
    tried: choice.tried,
    refused: choice.refused,
    corners: choice.corners,
  }
})

// A winner's marks go on the print, which the workbench hides.
live can_pick = hand.held is none

view Winners() {
  live columns = [
    data_table.column("number", "Copy", sortable: false),
    data_table.column("degrees", "Turn", sortable: false, numeric: true),
    data_table.column("tried", "Tried", sortable: false, numeric: true),
    data_table.column("refused", "Refused", sortable: false, numeric: true),
    data_table.column("corners", "Corners", sortable: false, numeric: true),
  ]
  live table = data_table.table(@winners, winner => "{winner.number}", @columns)

  <div class="setting winners">
    <div class="heading">
      if pick.companion is some(number) and not searching.arrangement.is_by_hand(number) {
        <h2>"Winners"</h2>
        <TurnDown number={number}/>
      } else {
        <h2>
          "Winners" if @can_pick { <span>"Pick one to see where it touches"</span> }
        </h2>
      }
    </div>
    <LostPlaces/>
    <data_table.Table
      table={@table}
      label="Winners"
      cards={false}
      empty="The dragon is on its own."
    >
      view cell(winner, field) {
        match field {
          "number" => <Pick number={winner.number}/>
          "degrees" => "{winner.degrees}°"
          else => "{@table.cell_text(winner, field)}"
        }
      }
    </data_table.Table>
  </div>
}

// During a search it's only marked as disabled, so that it keeps the focus for the next press.
view TurnDown(number: Int) {
  live is_spent = studio.wanted.ruled_out.size == max_ruled_out

  // While a search is running, the winners that are shown are those of an earlier plan.
  live can_turn_down = not searching.is_running and not @is_spent

  fn turn_down() {
    if not @can_turn_down { return }

    pose = searching.arrangement.nest.poses[number]
    pick.turn_down(Place.of(pose) else panic("the companion is out of reach"))
    if @is_spent { Window.focus("turn-down") }
  }

  <div id="turn-down" class="turn-down" tabindex="-1">
    <button disabled={@is_spent} aria-disabled={not @can_turn_down} on.click={turn_down()}>
      <Icon name={icons.ban}/>"Not this one"
    </button>
  </div>
}

// The status is drawn even when it's empty, like that of the lost places.
view RuledOutPlaces() {
  live count = studio.wanted.ruled_out.size

  <div class="ruled-out">
    <p role="status">
      if @count > 0 { "{@count.with_noun("place is", "places are")} ruled out." }
    </p>
    if @count > 0 {
      <button on.click={studio.change_plan(it => it.ruled_out = [])}>"Allow them again"</button>
    }
  </div>
}

view Pick(number: Int) {
  live is_picked = pick.companion == number

  // A row that's only partly in view moves by less than its height, and so stays under the pointer.
  fn toggle() {
    pick.toggle(number)
    Window.scroll_into_view("copy-{number}")
  }

  <button
    id="copy-{number}"
    class="plain row-link"
    aria-label="Copy {number}"
    aria-pressed={@is_picked}
    disabled={not @can_pick}
    on.click={toggle()}
  >
    // With the rainbow, no dragon has an ink of its own.
    if studio.style.coloring != :rainbow and shown.art.inks.get(number) is some(ink) {
      <i style.background-color="{studio.style.theme.main_color(ink)}"></i>
    }
    "{number}"
    if searching.arrangement.is_by_hand(number) { <span class="badge">"yours"</span> }
  </button>
}
