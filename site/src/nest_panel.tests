import test_tabs { BrowserTab, css, open_tab, wait }
import ./browsing { in_address, open_on, press, rows, saved }
import ./drawing
import ./grid { Turn }
import ./helpers { blocked_tips, place_text, pose_at, recipe_of }
import ./model
import ./plan { Plan }

with test_tabs

// One fold makes a hook through (0, 0), (1, 0) and (1, -1). Turned about its start, each copy
// touches the others only there, and each search is refused one more of the four turns.
test "the table says how each companion won" {
  tab = open_on("Nest", "folds=L&companions=0")
  expect tab.is_visible("The dragon is on its own.")
  tab.click("Tip to tip")
  tab.type("Companions", "3")
  wait(1s)

  expect tab.texts(css("tbody td")).join(" ") == "1 90° 4 1 1 2 180° 4 2 1 3 270° 4 3 1"
  expect tab.attribute(css(".dragon:nth-child(2)"), "transform") == "translate(0 0) rotate(90)"
  expect tab.texts(css(".print text")) == ["L · 4 dragons of 2 segments"]
}

test "picking a winner marks the corners that it won with, and picking it again stops that" {
  tab = open_on("Nest", "folds=LLRLRL&companions=4")
  for i, corners in tab.texts(css("tbody td:last-child")) {
    tab.click("Copy {i + 1}")
    dots = tab.attribute(css(".touches path:last-child"), "d") else ""
    expect "{dots.bytes.count(byte => byte == 'M')}" == corners
    expect (tab.count(css(".dragon.earlier")), tab.count(css(".dragon.later"))) == (i + 1, 3 - i)
  }

  tab.click("Copy 4")
  expect tab.count(css(".touches, .earlier")) == 0
}

test "the marks go when their companion does, or when another tab is opened" {
  tab = open_on("Nest", "folds=L&companions=3&reach=tips")
  tab.click("Copy 3")
  expect tab.attribute(css(".touches path:last-child"), "d") == "M0 0h0"
  tab.type("Companions", "1")
  wait(1s)
  expect tab.count(css(".touches")) == 0 and tab.count(css(".dragon")) == 2

  tab.click("Copy 1")
  tab.click("Color")
  expect tab.count(css(".touches")) == 0
}

test "one undo takes back a whole slide" {
  tab = open_on("Nest", "folds=LLL&companions=2")
  for count in 3..=9 { tab.type("Companions", "{count}") }
  tab.click("Undo")
  expect tab.value("Companions") == "2" and tab.is_disabled("Undo")
  tab.type("Companions", "5")
  expect tab.is_disabled("Redo") and not tab.is_disabled("Undo")
}

test "each row, and its marks, agree with the dragons that are drawn" {
  set_time_limit(120s)
  reach = each(Reach.all)
  tab = open_on("Nest", "folds=LLRLR&companions=15&reach={reach.name}")
  strips = drawing.on_screen(tab).map(dragon => dragon.corners())
  for i, choice in Plan { recipe: recipe_of("LLRLR"), companions: 15, reach }.arrange().choices {
    number = i + 1
    met = Set.of(strips[number].filter(corner => strips[..number].any(strip => strip.has(corner))))
    expect tab.texts(css("tbody tr:nth-child({number}) td")).join(" ")
      == "{number} {90 * Int(choice.pose.turn)}° {choice.tried} {choice.refused} {met.size}"

    tab.click("Copy {number}")
    dots = drawing.touches(tab)
    expect dots.size == met.size and Set.of(dots) == met
  }
}

test "a print gets all its companions, even if copies fitted by hand block every tip" {
  tab = open_on("Nest", "reach=tips&{blocked_tips}&companions=15")
  expect [1, 2, 3].all(number => tab.has_text("Copy {number}", "yours"))
  expect tab.texts(css(".print text")) == ["LLL · 16 dragons of 8 segments"]
}

test "a copy that touches nothing doesn't win, even if every tip is blocked" {
  tab = open_on(
    "Nest",
    "reach=tips&{blocked_tips}_4.0.{each("-5.-4", "-69632.-69632")}&companions=4",
  )
  expect [3, 4].map(number => tab.has_text("Copy {number}", "yours")) == [true, false]
}

test "a slide that ends where it began leaves nothing to undo, and keeps what there is to redo" {
  tab = open_tab("/?folds=LLL&companions=2")
  for control in ["Nest", "Tip to tip", "Undo"] { tab.click(control) }
  for count in [3, 2] { tab.type("Companions", "{count}") }
  expect tab.is_disabled("Undo") and tab.is_enabled("Redo")
}

test "two drags of the slider are two steps to undo" {
  tab = open_on("Nest", "folds=L&companions=2")
  slider = tab.bounding_box("Companions")
  for end in [slider.width - 2.0, 2.0] {
    tab.point_at("Companions", slider.width / 2.0, slider.height / 2.0)
    tab.pointer_down()
    tab.point_at("Companions", end, slider.height / 2.0)
    tab.pointer_up()
  }

  for count in ["15", "2"] {
    tab.click("Undo")
    expect tab.value("Companions") == count
  }
}

// Where the slider's thumb is for this many companions. It's 16 pixels across.
fn thumb(tab: BrowserTab, count: Int) -> (F64, F64) {
  slider = tab.bounding_box("Companions")
  (8.0 + (slider.width - 16.0) * F64(count) / 15.0, slider.height / 2.0)
}

fn point_at_count(tab: BrowserTab, count: Int) {
  (x, y) = thumb(tab, count)
  tab.point_at("Companions", x, y)
}

fn companions(tab: BrowserTab) -> Int { tab.value("Companions").to_int() else panic("no number") }

fn drag_to(tab: BrowserTab, count: Int) {
  from = companions(tab)
  point_at_count(tab, from)
  tab.pointer_down()
  for passed in [(from + count) / 2, count] { point_at_count(tab, passed) }
  tab.pointer_up()
}

// Presses Undo or Redo for as long as it can be, and gives the companions after each press.
fn retrace(tab: BrowserTab, button: Str) -> List<Int> {
  var counts = List<Int>()
  while tab.is_enabled(button) {
    tab.click(button)
    counts.push(companions(tab))
  }

  counts
}

test "keys that are pressed after a drag are a step of their own" {
  (key, presses, last) = each(("right", 1, 9), ("left", 5, 3))
  tab = open_on("Nest", "folds=LLLL")
  drag_to(tab, 8)
  for _ in 0..presses { tab.press(key) }
  expect companions(tab) == last
  expect retrace(tab, "Undo") == [8, 3]
  expect retrace(tab, "Redo") == [8, last]
}

test "a drag that comes after keys is a step of its own" {
  tab = open_on("Nest", "folds=LLLL")
  for _ in 0..2 { tab.press_in("Companions", "right") }
  drag_to(tab, 8)
  expect companions(tab) == 8 and retrace(tab, "Undo") == [5, 3]
}

test "a change with no key, such as a screen reader's, doesn't join the drag before it" {
  tab = open_on("Nest", "folds=LLLL")
  drag_to(tab, 8)
  tab.type("Companions", "9")
  expect retrace(tab, "Undo") == [8, 3]
}

type Gesture = drag | click | swipe | canceled_swipe | keys | held_key | key_in_drag

// Adds two companions, and gives the number that each of its steps began with.
fn Gesture.make(self, tab: BrowserTab) -> List<Int> {
  from = companions(tab)
  match self {
    :drag => drag_to(tab, from + 2)
    :click => {
      point_at_count(tab, from + 2)
      tab.pointer_down()
      tab.pointer_up()
    }
    :swipe | :canceled_swipe => {
      ((start, y), (end, _)) = (thumb(tab, from), thumb(tab, from + 2))
      tab.finger_down("Companions", start, y)
      tab.finger_move("Companions", end, y)
      if self == :swipe { tab.finger_up() } else { tab.cancel_touch() }
    }

    // A mouse that only passes over the slider doesn't end a run of keys.
    :keys => for key in ["right", "up"] {
      tab.press_in("Companions", key)
      point_at_count(tab, companions(tab))
    }
    :held_key => {
      tab.focus("Companions")
      tab.key_down("right")
      tab.key_repeat("right")
      tab.key_up("right")
    }
    :key_in_drag => {
      point_at_count(tab, from + 3)
      tab.pointer_down()
      tab.press("right")
      point_at_count(tab, from + 2)
      tab.pointer_up()
    }
  }

  expect companions(tab) == from + 2
  if self == :key_in_drag { [from, from + 3, from + 4] } else { [from] }
}

test "however the slider is moved and then moved again, Undo takes back one drag or run of keys" {
  set_time_limit(2m)
  first = each(Gesture.all)
  tab = open_on("Nest", "folds=L")
  for second in Gesture.all {
    var steps = first.make(tab)
    later = second.make(tab)
    is_one_run = [first, second].all(gesture => gesture is :keys | :held_key)
    if not is_one_run { steps.append(later) }
    expect (second, retrace(tab, "Undo")) == (second, steps.reversed())
  }
}

fn lost_lines(tab: BrowserTab) -> List<Text> { tab.texts(css(".lost p")) }

test "a line says why each kept copy lost its place, for as long as it's true of the print" {
  tab = open_on("Nest", "reach=tips&{blocked_tips}&companions=3")
  expect lost_lines(tab).is_empty()

  lines: List<Text> = [
    "Your copy 1 lost its place: it touches 3 corners, and the winner touches 5.",
    "Your copy 2 lost its place: it shares an edge with an earlier dragon.",
    "Your copy 3 lost its place: it shares an edge with an earlier dragon.",
  ]

  // Until the search ends, the print is still the one that has them all.
  tab.click("Nearby")
  expect lost_lines(tab).is_empty() and tab.has_text("Copy 1", "yours")
  wait(1s)
  expect lost_lines(tab) == lines
  expect not saved(tab).contains("lost") and not tab.has_text(css(".print"), "lost")

  tab.reload()
  tab.click("Nest")
  expect lost_lines(tab) == lines
  tab.type("Companions", "1")
  wait(1s)
  expect lost_lines(tab) == lines[..1]
  tab.click("Tip to tip")
  wait(1s)
  expect lost_lines(tab).is_empty() and tab.has_text("Copy 1", "yours")
}

test "the lines are in order of number, whatever the link's order, and one corner isn't plural" {
  tab = open_on("Nest", "folds=L&companions=15&reach=anywhere&hand=15.0.0.0_1.0.-1.0")
  expect lost_lines(tab) == [
    "Your copy 1 lost its place: it touches 1 corner, and the winner touches 2.",
    "Your copy 15 lost its place: it shares an edge with an earlier dragon.",
  ]
}

type Shift = Int where -2 <= it <= 2
type Kept = List<(Turn, Shift, Shift)?> where it.size <= 4

test "each kept copy is yours or has a line, never both, and the line agrees with what's drawn" (
  kept: Kept,
  reach: Reach,
) {
  var hand = ""
  for i, place in kept {
    if place is some((turn, x, y)) { hand = "{i + 1}.{place_text(pose_at(turn, x, y))}_{hand}" }
  }

  tab = open_on("Nest", "folds=L&companions=3&reach={reach.name}&hand={hand}")
  strips = drawing.on_screen(tab).map(dragon => dragon.corners())
  var lines = List<Text>(), yours = List<Int>()
  for number in 1..=min(kept.size, 3) {
    (turn, x, y) = kept[number - 1] else continue
    mine = strips[0].map(corner => pose_at(turn, x, y).apply(corner))
    earlier = strips[..number]
    [touched, most] = [mine, strips[number]].map(strip => {
      strip.count(corner => earlier.any(other => other.has(corner)))
    }) else panic("not two counts")

    start = "Your copy {number} lost its place: it"
    if mine == strips[number] {
      yours.push(number)
    } else if earlier.any(other => model.edges(other).any(edge => model.edges(mine).has(edge))) {
      lines.push("{start} shares an edge with an earlier dragon.")
    } else {
      expect touched < most
      corners = touched.with_noun("corner", "corners")
      lines.push("{start} touches {corners}, and the winner touches {most}.")
    }
  }

  expect lost_lines(tab) == lines
  expect [1, 2, 3].filter(number => tab.has_text("Copy {number}", "yours")) == yours
}

fn places(tab: BrowserTab) -> List<Text> {
  List.filled_by(rows(tab).size, i => drawing.place(tab, i + 1))
}

test "Not this one shows the runner-up and leaves its row picked, and each press is a step" {
  set_time_limit(120s)
  tab = open_on("Nest", "")
  usual = saved(tab)
  expect not tab.is_visible("Not this one")
  for control in ["Copy 1", "Not this one"] { press(tab, control) }
  expect in_address(tab, "out") == "2.32.0" and tab.is_visible("1 place is ruled out.")
  expect tab.attribute("Copy 1", "aria-pressed") == "true" and drawing.touches(tab).size == 92
  after_one: List<Text> = ["90° 200 193 92", "270° 240 232 92", "180° 327 319 183"]
  expect rows(tab) == after_one

  press(tab, "Not this one")
  expect in_address(tab, "out") == "2.32.0_1.32.-32"
    and places(tab) == ["3.32.32", "2.32.32", "1.0.0"]
  press(tab, "Undo")
  expect rows(tab) == after_one
  press(tab, "Undo")
  expect saved(tab) == usual and in_address(tab, "out") == "" and tab.is_disabled("Undo")
}

test "a place stays ruled out through a reload, and with other places to try or more companions" {
  tab = open_on("Nest", "folds=LLLL")
  first = rows(tab)[0]
  expect places(tab)[1] == "0.2.2"
  for control in ["Copy 2", "Not this one"] { press(tab, control) }
  for _ in 0..2 {
    expect rows(tab) == [first, "90° 99 92 4", "180° 171 163 6"]
    expect places(tab)[1..] == ["1.0.0", "2.0.0"]
    tab.reload()
    tab.click("Nest")
  }

  press(tab, "All around")
  expect in_address(tab, "out") == "0.2.2" and rows(tab)[0] == "180° 246 173 7"
  expect places(tab) == ["2.-4.0", "2.-6.-2", "0.-2.-2"]
  tab.type("Companions", "15")
  wait(1s)
  expect in_address(tab, "out") == "0.2.2"
    and places(tab).size == 15
    and not places(tab).has("0.2.2")
}

test "Allow them again and a new recipe both clear the places, and Undo brings them back" {
  usual = saved(open_on("Nest", "folds=LLLL"))
  tab = open_on("Nest", "folds=LLLL&out=0.2.2_1.0.0")
  line = "2 places are ruled out."
  expect tab.is_visible(line) and places(tab) == ["2.-4.0", "2.0.0", "3.-4.0"]
  press(tab, "Allow them again")
  expect not tab.screen().contains("ruled out") and not tab.is_visible("Allow them again")
  expect saved(tab) == usual
  press(tab, "Undo")
  expect tab.is_visible(line) and in_address(tab, "out") == "0.2.2_1.0.0"

  // This preset is the recipe that's already there.
  for control in ["Fold", "Classic"] { press(tab, control) }
  expect in_address(tab, "out") == "0.2.2_1.0.0"
  for control in ["Fold 1: left", "Nest"] { press(tab, control) }
  expect in_address(tab, "out") == "" and not tab.screen().contains("ruled out")
  expect not tab.screen().contains("dropped") and not tab.is_visible("OK")
  press(tab, "Undo")
  expect tab.is_visible(line) and in_address(tab, "out") == "0.2.2_1.0.0"
}

test "a copy can be kept in a place that's ruled out, and then can't be turned down" {
  tab = open_on("Nest", "folds=LLLL&companions=1&out=0.2.2")
  for control in ["Fit the next one by hand", "Hint"] { tab.click(control) }
  expect tab.is_visible("Match the search's 4 corners to win.")
  expect tab.attribute(css(".rival"), "transform") == "translate(0 0) rotate(90)"

  for (key, times) in [("right", 5), ("down", 3)] {
    for _ in 0..times { tab.press_in(css(".workbench"), key) }
  }

  expect tab.attribute(css(".held"), "transform") == "translate(2000 2000) rotate(0)"
  for control in ["Keep it", "Copy 2"] { press(tab, control) }
  expect rows(tab)[1] == "0° 100 92 6" and tab.has_text("Copy 2", "yours")
  expect not tab.is_visible("Not this one")
  tab.click("Copy 1")
  expect tab.is_visible("Not this one")
}

test "ten places can be ruled out, and no more" {
  query = "folds=LLLLL&companions=1&reach=anywhere"
  tab = open_on("Nest", query)
  tab.click("Copy 1")
  for _ in 0..10 { press(tab, "Not this one") }
  ten = "2.-4.4_1.0.0_3.0.0_2.-6.-2_2.-8.4_2.-8.0_2.-1.0_2.-1.2_2.0.-1_0.4.-4"
  expect in_address(tab, "out") == ten and tab.is_visible("10 places are ruled out.")
  expect rows(tab) == ["0° 516 409 4"] and places(tab) == ["0.-4.4"]
  expect tab.is_disabled("Not this one")
  file = saved(tab)
  expect saved(open_on("Nest", "{query}&out={ten}_0.-4.4")) == file
}

test "the fill follows the places that are ruled out" {
  tab = open_on("Nest", "folds=LLLL&out=0.2.2&paper=a4&fill=on&segment=12")
  expect tab.count(css(".dragon")) == 4 + 24 and drawing.place(tab, 4) == "2.-4.-4"
  press(tab, "Allow them again")
  expect tab.count(css(".dragon")) == 4 + 22 and drawing.place(tab, 4) == "2.-6.-2"
}

test "a link's senseless places are skipped, and one that's never tried changes nothing" {
  tab = open_on("Nest", "folds=LLLL&out=4.0.0_0.2.2_x_0.2_0.2.2")
  tab.click("Copy link")
  expect (tab.copied() else "").contains("&out=0.2.2&")
  file = saved(tab)
  expect saved(open_on("Nest", "folds=LLLL&out=0.2.2")) == file

  far = open_on("Nest", "folds=LLLL&out=0.99.99")
  expect far.is_visible("1 place is ruled out.")
  far_file = saved(far)
  expect saved(open_on("Nest", "folds=LLLL")) == far_file and far_file != file
}

test "a search that runs out of places still gives a new winner at each press of a key" {
  tab = open_on("Nest", "folds=LLL&companions=3&reach={each(Reach.all).name}")
  tab.click("Copy 1")
  tab.focus("Not this one")
  var turned_down = List<Text>()
  for _ in 0..10 {
    expect tab.is_focused("Not this one")
    turned_down.push(places(tab)[0])
    tab.press("enter")
    wait(1s)
    expect in_address(tab, "out") == turned_down.join("_")
    expect places(tab).size == 3 and not places(tab).any(place => turned_down.has(place))
  }
}

test "a winner that's about to be replaced can't be turned down" {
  tab = open_on("Nest", "folds=LLLL")
  (control, expected) = each(("Not this one", "0.2.2"), ("All around", ""))
  for pressed in ["Copy 2", control] { tab.click(pressed) }
  expect tab.is_disabled("Not this one")
  tab.fire_event("Not this one", "click")
  wait(1s)
  expect in_address(tab, "out") == expected
}

test "after Not this one, any other change to the nest ends the pick" {
  tab = open_on("Nest", "folds=LLLL")
  for control in ["Copy 3", "Not this one"] { press(tab, control) }
  tab.type("Companions", "15")
  wait(1s)
  expect tab.count(css(".touches")) == 0

  // This goes back to the plan that kept its pick, which has no such row.
  tab.click("Copy 15")
  press(tab, each("Undo", "Allow them again"))
  expect tab.count(css(".touches")) == 0 and not tab.is_visible("Not this one")
}

test "Allow them again puts a held copy down" {
  tab = open_on("Nest", "folds=LLLL&out=0.2.2")
  press(tab, "Fit the next one by hand")
  expect tab.count(css(".held")) == 1
  press(tab, "Allow them again")
  expect tab.count(css(".held")) == 0
}

test "a tip whose free places are ruled out has no room, even if a kept copy then loses its place" {
  tab = open_on("Nest", "folds=LLLL&companions=7&reach=tips&hand=6.0.0.-3")
  expect tab.has_text("Copy 6", "yours")
  for control in ["Copy 7", "Not this one"] { press(tab, control) }
  expect in_address(tab, "out") == "3.-4.-4"
  expect lost_lines(tab)
    == ["Your copy 6 lost its place: it touches 5 corners, and the winner touches 6."]
}

fn is_line_below_table(tab: BrowserTab) -> Bool {
  expect tab.has_text(css(".lost p"), "Your copy 6 lost its place")
  tab.bounding_box(css(".lost p")).y > tab.bounding_box(css("table")).y
}

test "the lines are below the table just for a nest that came of Not this one" {
  tab = open_on("Nest", "folds=LLLL&companions=7&reach=tips&hand=6.0.0.-3")
  for control in ["Copy 7", "Not this one"] { press(tab, control) }
  expect is_line_below_table(tab) and tab.count(css(".touches")) == 1
  press(tab, "Copy 7")
  expect is_line_below_table(tab) and tab.count(css(".touches")) == 0

  for control in ["Copy 7", "Undo", "Redo"] { press(tab, control) }
  expect not is_line_below_table(tab) and tab.count(css(`.row-link[aria-pressed="true"]`)) == 0
  tab.reload()
  tab.click("Nest")
  expect not is_line_below_table(tab)
}

test "on a full sheet, a pick marks no corner that only a filler touches, and dims the fillers" {
  tab = open_on("Nest", "folds=LLL&companions=1&paper=a4&fill=on&segment=20")
  tab.click("Copy 1")
  expect drawing.touches(tab).map(corner => (corner.x, corner.y)).sorted()
    == [(-2, -2), (-2, -1), (-1, -1), (0, -1), (0, 0)]
  expect [".dragon", ".earlier", ".later"].map(part => tab.count(css(part))) == [20, 1, 18]
}

test "a filler may lie in a place that's ruled out" {
  tab = open_on("Nest", "folds=LLLL&companions=1&out=2.-4.0&paper=a4&fill=on&segment=12")
  expect places(tab) == ["1.0.0"] and drawing.place(tab, 2) == "2.-4.0"
}
