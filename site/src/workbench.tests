import test_tabs { BrowserTab, css, open_tab, wait }
import ./browsing { open_on, open_workbench }
import ./drawing
import ./grid { Point }
import ./helpers { numbered_recipe }
import ./model
import ./search { Reach }

with test_tabs

// The dragon is a hook through (0, 0), (1, 0) and (1, -1), and the copy starts one square to its
// left. A copy that's turned halfway round can close the square, and so touch at two corners.
const hook = "folds=L&companions=0&reach=anywhere"

fn held_pose(tab: BrowserTab) -> Text? { tab.attribute(css(".held"), "transform") }

test "a copy can be kept only if it shares no edge and matches the search" {
  tab = open_workbench(hook)
  expect tab.is_visible("Match the search's 2 corners to win.")
  expect tab.is_visible("It fits, touching 1 corner") and tab.is_disabled("Keep it")

  // Right on top of the dragon, it has more corners than it needs.
  tab.press("right")
  expect tab.is_visible("Refused: it shares 2 edges") and tab.is_disabled("Keep it")
  expect tab.attribute(css(".clashes"), "d") == "M0 0L1000 0M1000 -1000L1000 0"

  for key in ["r", "r", "left", "down"] { tab.press(key) }
  expect tab.is_visible("It wins, touching 2 corners")
  expect tab.attribute(css(".touches path:last-child"), "d") == "M1000 -1000h0M0 0h0"
  tab.click("Keep it")
  wait(1s)
  expect tab.attribute(css(".dragon:nth-child(2)"), "transform")
    == "translate(1000 -1000) rotate(180)"
}

test "a kept copy outlasts a reload, goes with a new recipe, and comes back with Undo" {
  tab = open_workbench(hook)
  tab.click("Turn it")
  for key in ["r", "down"] { tab.press(key) }
  tab.click("Keep it")
  wait(1s)
  tab.reload()
  tab.click("Fold 1: left")
  tab.click("Fold 1: right")
  tab.click("Nest")
  wait(1s)
  expect not tab.is_visible("yours")

  tab.click("Undo")
  tab.click("Undo")
  wait(1s)
  expect tab.is_visible("yours")
}

test "a dragged copy stays under the pointer, and snaps into place when it's let go" {
  tab = open_workbench(hook)
  tab.press("r")
  tab.press("r")

  // The sheet is 1,200 by 1,000 units.
  bench = tab.bounding_box(css(".workbench"))
  (_, side) = drawing.read_framing(drawing.attribute(tab, ".framed", "transform"))
  square = side * min(bench.width / 1200.0, bench.height / 1000.0)
  tab.point_at(css(".workbench"), 50.0, 50.0)
  tab.pointer_down()
  tab.point_at(css(".workbench"), 50.0 + 1.4 * square, 50.0)
  expect held_pose(tab) == "translate(2000 -2000) rotate(180)"
  tab.point_at(css(".workbench"), 50.0 + 1.6 * square, 50.0)
  expect held_pose(tab) == "translate(3000 -2000) rotate(180)"

  tab.pointer_up()
  tab.point_at(css(".workbench"), 50.0, 300.0)
  expect held_pose(tab) == "translate(1000 -1000) rotate(180)"
}

test "giving up, from any tab, or a new search puts the copy down, and leaves the nest alone" {
  tab = open_workbench(hook)
  (step, control) =
    each(("Fold", "Give up"), ("Nest", "Give up"), ("Color", "Give up"), ("Nest", "Tip to tip"))
  tab.click(step)
  expect tab.count(css(".held")) == 1
  tab.click(control)
  wait(1s)
  expect tab.count(css(".held")) == 0 and tab.is_visible("L · 1 dragon of 2 segments")
}

test "a new recipe or a reload puts the copy down, but a preset that changes nothing doesn't" {
  tab = open_workbench(hook)
  for control in ["Fold", "Classic"] { tab.click(control) }
  wait(1s)
  expect tab.count(css(".held")) == 1
  if each(true, false) { tab.click("Fold 1: left") } else { tab.reload() }
  wait(1s)
  expect tab.count(css(".held")) == 0 and tab.address().contains("&hand=&")
}

test "a held copy and its hint outlast a look at another tab, and can be kept from there" {
  tab = open_workbench(hook)
  for key in ["r", "r", "down"] { tab.press(key) }
  expect tab.is_visible("It wins, touching 2 corners")
  expect not tab.has_text(css(".verdict"), "replaces")
  tab.click("Hint")
  places = (outline(tab, ".held"), outline(tab, ".rival"))

  for control in ["Color", "Sorbet", "Flat", each("Color", "Fold", "Nest")] { tab.click(control) }
  wait(1s)
  expect (outline(tab, ".held"), outline(tab, ".rival")) == places
  expect tab.attribute("Hint", "aria-pressed") == "true"
  expect tab.attribute(css(".print rect"), "fill") == "#fffaf7"
  expect tab.attribute(css(".held"), "stroke") == "#6d5263"
  expect tab.attribute(css(".dragon path"), "stroke") == "#ff4785ff"

  tab.click("Keep it")
  wait(1s)
  expect tab.address().contains("&companions=1&") and tab.address().contains("&hand=1.2.1.-1&")
}

test "the held copy follows the rounding and the width" {
  tab = open_workbench(hook)
  tab.click("Color")
  tab.type("Rounded corners", "0")
  tab.type("Strip width", "65")
  expect tab.attribute(css(".held"), "d") == "M0 0L1000 0L1000 -1000"
  expect tab.attribute(css(".framed"), "stroke-width") == "650"
}

test "the hint shows where the search would put the next companion" {
  tab = open_workbench(hook)
  expect tab.count(css(".rival")) == 0
  tab.click("Hint")
  hinted = tab.attribute(css(".rival"), "transform")
  tab.press("escape")
  expect tab.count(css(".held, .rival")) == 0

  tab.type("Companions", "1")
  wait(1s)
  expect tab.attribute(css(".dragon:nth-child(2)"), "transform") == hinted
}

test "a full nest takes no more" {
  tab = open_on("Nest", "folds=L&companions=15")
  expect tab.is_disabled("Fit the next one by hand")
  tab.type("Companions", "14")
  wait(1s)
  expect tab.is_enabled("Fit the next one by hand")
}

test "a second finger doesn't take over a drag, and an interrupted one can be picked up again" {
  tab = open_workbench(hook)
  bench = css(".workbench")
  start = held_pose(tab)
  tab.finger_down(bench, 20.0, 20.0)
  tab.finger_down(bench, 40.0, 40.0, finger: 2)
  tab.finger_move(bench, 400.0, 400.0, finger: 2)
  expect held_pose(tab) == start

  tab.cancel_touch()
  tab.finger_down(bench, 20.0, 20.0, finger: 3)
  tab.finger_move(bench, 400.0, 20.0, finger: 3)
  expect held_pose(tab) != start
}

test "on a phone, the verdict isn't left under the print" {
  tab = open_tab("/?folds=LLL&companions=12")
  tab.resize(390, 700)
  tab.click("Nest")
  tab.scroll_by(css(".toolbar"), 0.0, 300.0)
  tab.click("Fit the next one by hand")
  wait(1s)
  paper = tab.bounding_box(css(".paper"))
  expect tab.bounding_box(css(".verdict")).y >= paper.y + paper.height
}

// Tip to tip, the search asks for one corner. So each copy wins by carrying on a staircase, which
// climbs to the right from the end of the first hook.
test "copies can be fitted one after another, after those that the search found" {
  tab = open_on("Nest", "folds=L&companions=1&reach=tips")
  for keys in ["up right right", "up right right right"] {
    tab.click("Fit the next one by hand")
    for key in keys.words() { tab.press(key) }
    expect tab.is_visible("It wins, touching 1 corner")
    tab.click("Keep it")
    wait(1s)
  }

  tab.reload()
  tab.click("Nest")
  expect [1, 2, 3].map(number => tab.has_text("Copy {number}", "yours")) == [false, true, true]
  expect [2, 3, 4].map(nth => tab.attribute(css(".dragon:nth-child({nth})"), "transform") else "")
    == [
      "translate(0 0) rotate(90)",
      "translate(1000 -1000) rotate(0)",
      "translate(2000 -2000) rotate(0)",
    ]
}

fn outline(tab: BrowserTab, selector: Str) -> List<Point> {
  drawing.corners_along(
    drawing.attribute(tab, selector, "d"),
    drawing.attribute(tab, selector, "transform"),
  )
}

test "wherever the copy is moved, its marks and verdict agree with what's drawn" {
  tab = open_tab("/?folds=LLRL&companions=3&reach=tips")
  printed = drawing.on_screen(tab)
  for control in ["Nest", "Fit the next one by hand", "Hint"] { tab.click(control) }
  expect drawing.on_screen(tab) == printed

  corners = Set.of(printed.flat_map(dragon => dragon.corners()))
  edges = Set.of(printed.flat_map(dragon => model.edges(dragon.corners())))
  hinted = outline(tab, ".rival")
  to_match = Set.of(hinted).count(corner => corners.has(corner))
  expect tab.is_visible("Match the search's {to_match.with_noun("corner", "corners")} to win.")

  // The copy goes right through the nest, and then back round its side.
  through = "right down right down r right down right down right right down down"
  back = "r up up right up up left r left left up up"
  var verdicts = Set<Text>()
  for key in "{through} {back}".words() {
    tab.press(key)
    held = outline(tab, ".held")
    shared = model.edges(held).filter(edge => edges.has(edge))
    met = Set.of(held.filter(corner => shared.is_empty() and corners.has(corner)))
    expect drawing.clashes(tab).flat_map(ends => model.edges(ends)) == shared
    expect Set.of(drawing.touches(tab)) == met

    (verdict, figure) = if shared.is_empty() {
      verb = if met.size >= to_match { "wins" } else { "fits" }
      ("It {verb}, touching", met.size.with_noun("corner", "corners"))
    } else {
      ("Refused: it shares", shared.size.with_noun("edge", "edges"))
    }

    expect tab.texts(css(".verdict strong")) == ["{verdict} {figure}"]
    expect tab.is_enabled("Keep it") == verdict.contains("wins")
    verdicts.add(verdict)
  }

  expect verdicts.size == 3
  tab.type("Companions", "4")
  wait(1s)
  expect drawing.on_screen(tab)[4].corners() == hinted
}

test "asking again to fit one by hand goes back to the copy that's held" {
  tab = open_workbench(hook)
  for key in ["r", "r"] { tab.press(key) }
  tab.click("Fit the next one by hand")
  tab.press("down")
  expect tab.texts(css(".verdict strong")) == ["It wins, touching 2 corners"]
}

// Moves and turns a copy in a nest of three, and then gives the focus to a control beside it.
// They're reached with Tab, so that one that's added later is tried too.
fn at_each_control() -> BrowserTab {
  tab = open_workbench("folds=LLR&companions=2")
  for key in ["r", "down", "right"] { tab.press(key) }
  wait(1s)

  tab.focus("Nest")
  for _ in 0..each(0..20) {
    tab.press("tab")
    if tab.count(css(".controls :focus")) == 0 { tab.focus("Nest") }
  }

  tab
}

test "a control that leaves the plan as it is leaves the held copy where it is" {
  tab = at_each_control()
  (address, pose) = (tab.address(), held_pose(tab))
  tab.press("enter")
  wait(1s)
  if tab.address() == address { expect held_pose(tab) == pose }
}

test "a winner can't be picked while the workbench hides its marks" {
  tab = open_workbench("folds=LLR&companions=2")
  expect tab.is_disabled("Copy 1") and not tab.has_text(css(".winners h2"), "Pick one")
  tab.click("Give up")
  expect tab.is_enabled("Copy 1") and tab.has_text(css(".winners h2"), "Pick one")
}

test "whichever control is pressed, a row that looks picked has its own corners marked" {
  tab = at_each_control()
  tab.press("enter")
  wait(1s)
  if tab.is_enabled("Copy 1") { tab.click("Copy 1") }

  for corners in tab.texts(css(`tr:has([aria-pressed="true"]) td:last-child`)) {
    expect "{drawing.touches(tab).size}" == corners and tab.count(css(".earlier")) > 0
  }
}

fn is_on_the_sheet(tab: BrowserTab, selector: Str) -> Bool {
  framing = drawing.attribute(tab, ".framed", "transform")
  drawing.fits_sheet(outline(tab, selector).map(Vector.of), framing)
}

test "the hint, and a copy that's pushed to the top, aren't cut off by the sheet's edge" {
  tab = open_workbench("folds=LLRLRL&companions=0")
  tab.click("Hint")
  for _ in 0..10 { tab.press("up") }
  expect is_on_the_sheet(tab, each(".rival", ".held"))
}

type Folds = Int where 1 <= it <= 4
type FewCompanions = Int where 0 <= it <= 3

test "however a copy is pushed and turned, all of it is on a sheet that stays put" (
  folds: Folds,
  number: u8,
  companions: FewCompanions,
  reach: Reach,
  is_upward: Bool,
) {
  letters = numbered_recipe(folds, number).letters()
  tab = open_workbench("folds={letters}&companions={companions}&reach={reach.name}")
  tab.click("Hint")
  framing = drawing.attribute(tab, ".framed", "transform")
  expect is_on_the_sheet(tab, ".rival")

  for key in if is_upward { ["up", "left"] } else { ["down", "right"] } {
    loop {
      before = held_pose(tab)
      tab.press(key)
      if held_pose(tab) == before { break }
    }
  }

  for _ in 0..4 {
    tab.press("r")
    expect is_on_the_sheet(tab, ".held")
  }

  expect drawing.attribute(tab, ".framed", "transform") == framing
}

test "a weaker copy replaces the earlier one, after a warning, and Undo brings that back" {
  tab = open_on("Nest", "folds=L&companions=1&reach=tips&hand=1.2.1.-1")
  corners = css("tbody td:last-child")
  expect tab.has_text("Copy 1", "yours") and tab.texts(corners) == ["2"]

  tab.type("Companions", "0")
  wait(1s)
  tab.click("Fit the next one by hand")
  expect tab.is_visible("It wins, touching 1 corner")
  expect tab.is_visible("Keeping it replaces your earlier copy 1.")

  tab.click("Keep it")
  wait(1s)
  expect tab.texts(corners) == ["1"] and tab.address().contains("&hand=1.0.-1.0&")
  tab.click("Undo")
  wait(1s)
  expect tab.address().contains("&hand=1.2.1.-1&")
}

// Copy 2 would lose its place, and the held copy is both accepted and refused on its way.
test "the warning is there just when this companion has a kept copy, whatever the verdict" {
  (companions, replaced) = each((0, "1"), (1, "2"), (2, ""), (13, ""), (14, "15"))
  tab = open_workbench("folds=L&companions={companions}&reach=tips&hand=1.2.1.-1_2.0.0.0_15.0.9.9")
  for key in ["right", "down", "right"] {
    tab.press(key)
    expect tab.texts(css(".verdict small"))[1..].join("")
      == if replaced == "" { "" } else { "Keeping it replaces your earlier copy {replaced}." }
  }
}

test "on a phone, the instructions are ordinary text, in sight and off the sheet" {
  tab = open_workbench(hook)
  tab.resize(340, 700)
  wait(1s)
  expect tab.texts(css("p.instructions")) == ["Drag your copy, or use the arrow keys. R turns it."]
  expect tab.count(css(".print text")) == 0

  box = tab.bounding_box(css(".instructions"))
  expect not box.overlaps(tab.bounding_box(css(".paper"))) and box.y + box.height < 700.0
  expect box.height >= tab.bounding_box(css(".verdict strong")).height
}

// The held copy and its verdict, after these keys on a workbench that's just been opened.
fn after_keys(keys: [Str]) -> (Text?, List<Text>) {
  tab = open_workbench("folds=LLLL&companions=1")
  for key in keys { tab.press(key) }
  (held_pose(tab), tab.texts(css(".verdict")))
}

test "Shift+R turns the copy just as r does" {
  turned = after_keys(["r"])
  expect turned != after_keys([]) and after_keys(["shift+r"]) == turned
}
