// The lines on the Nest tab that say why a kept copy lost its place.
import test_tabs { BrowserTab, css, wait }
import ./browsing { in_address, open_on, press, saved }
import ./drawing
import ./grid { Turn }
import ./helpers { blocked_tips, place_text, pose_at }
import ./model
import ./search { Reach }

with test_tabs

fn lost_lines(tab: BrowserTab) -> List<Text> { tab.texts(css(".lost p")) }

test "a line says why each kept copy lost its place, for as long as it's true of the print" {
  tab = open_on("Nest", "reach=tips&{blocked_tips}&companions=3")
  expect lost_lines(tab).is_empty()

  lines: List<Text> = [
    "Your copy 1 lost its place: it touches 3 corners, and the winner touches 5.",
    "Your copy 2 lost its place: it shares an edge with an earlier dragon.",
    "Your copy 3 lost its place: it shares an edge with an earlier dragon.",
  ]

  // Until the search ends, the print is still the one that has them all.
  tab.click("Nearby")
  expect lost_lines(tab).is_empty() and tab.has_text("Copy 1", "yours")
  wait(1s)
  expect lost_lines(tab) == lines
  expect not saved(tab).contains("lost") and not tab.has_text(css(".print"), "lost")

  tab.reload()
  tab.click("Nest")
  expect lost_lines(tab) == lines
  tab.type("Companions", "1")
  wait(1s)
  expect lost_lines(tab) == lines[..1]
  tab.click("Tip to tip")
  wait(1s)
  expect lost_lines(tab).is_empty() and tab.has_text("Copy 1", "yours")
}

test "the lines are in order of number, whatever the link's order, and one corner isn't plural" {
  tab = open_on("Nest", "folds=L&companions=15&reach=anywhere&hand=15.0.0.0_1.0.-1.0")
  expect lost_lines(tab) == [
    "Your copy 1 lost its place: it touches 1 corner, and the winner touches 2.",
    "Your copy 15 lost its place: it shares an edge with an earlier dragon.",
  ]
}

type Shift = Int where -2 <= it <= 2
type Kept = List<(Turn, Shift, Shift)?> where it.size <= 4

test "each kept copy is yours or has a line, never both, and the line agrees with what's drawn" (
  kept: Kept,
  reach: Reach,
) {
  var hand = ""
  for i, place in kept {
    if place is some((turn, x, y)) { hand = "{i + 1}.{place_text(pose_at(turn, x, y))}_{hand}" }
  }

  tab = open_on("Nest", "folds=L&companions=3&reach={reach.name}&hand={hand}")
  strips = drawing.on_screen(tab).map(dragon => dragon.corners())
  var lines = List<Text>(), yours = List<Int>()
  for number in 1..=min(kept.size, 3) {
    (turn, x, y) = kept[number - 1] else continue
    mine = strips[0].map(corner => pose_at(turn, x, y).apply(corner))
    earlier = strips[..number]
    [touched, most] = [mine, strips[number]].map(strip => {
      strip.count(corner => earlier.any(other => other.has(corner)))
    }) else panic("not two counts")

    start = "Your copy {number} lost its place: it"
    if mine == strips[number] {
      yours.push(number)
    } else if earlier.any(other => model.edges(other).any(edge => model.edges(mine).has(edge))) {
      lines.push("{start} shares an edge with an earlier dragon.")
    } else {
      expect touched < most
      corners = touched.with_noun("corner", "corners")
      lines.push("{start} touches {corners}, and the winner touches {most}.")
    }
  }

  expect lost_lines(tab) == lines
  expect [1, 2, 3].filter(number => tab.has_text("Copy {number}", "yours")) == yours
}

test "a tip whose free places are ruled out has no room, even if a kept copy then loses its place" {
  tab = open_on("Nest", "folds=LLLL&companions=7&reach=tips&hand=6.0.0.-3")
  expect tab.has_text("Copy 6", "yours")
  for control in ["Copy 7", "Not this one"] { press(tab, control) }
  expect in_address(tab, "out") == "3.-4.-4"
  expect lost_lines(tab)
    == ["Your copy 6 lost its place: it touches 5 corners, and the winner touches 6."]
}

fn is_line_below_table(tab: BrowserTab) -> Bool {
  expect tab.has_text(css(".lost p"), "Your copy 6 lost its place")
  tab.bounding_box(css(".lost p")).y > tab.bounding_box(css("table")).y
}

test "the lines are below the table just for a nest that came of Not this one" {
  tab = open_on("Nest", "folds=LLLL&companions=7&reach=tips&hand=6.0.0.-3")
  for control in ["Copy 7", "Not this one"] { press(tab, control) }
  expect is_line_below_table(tab) and tab.count(css(".touches")) == 1
  press(tab, "Copy 7")
  expect is_line_below_table(tab) and tab.count(css(".touches")) == 0

  for control in ["Copy 7", "Undo", "Redo"] { press(tab, control) }
  expect not is_line_below_table(tab) and tab.count(css(`.row-link[aria-pressed="true"]`)) == 0
  tab.reload()
  tab.click("Nest")
  expect not is_line_below_table(tab)
}
