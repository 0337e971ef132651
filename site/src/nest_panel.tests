import test_tabs { BrowserTab, css, open_tab, wait }
import ./drawing
import ./grid { Turn }
import ./helpers { pose_at, recipe_of }
import ./model
import ./plan { Plan }

with test_tabs

// One fold makes a hook through (0, 0), (1, 0) and (1, -1). Turned about its start, each copy
// touches the others only there, and each search is refused one more of the four turns.
test "the table says how each companion won" {
  tab = open_tab("/?folds=L&companions=0")
  tab.click("Nest")
  expect tab.is_visible("The dragon is on its own.")
  tab.click("Tip to tip")
  tab.type("Companions", "3")
  wait(1s)

  expect tab.texts(css("tbody td")).join(" ") == "1 90° 4 1 1 2 180° 4 2 1 3 270° 4 3 1"
  expect tab.attribute(css(".dragon:nth-child(2)"), "transform") == "translate(0 0) rotate(90)"
  expect tab.texts(css(".print text")) == ["L · 4 dragons of 2 segments"]
}

test "picking a winner marks the corners that it won with, and picking it again stops that" {
  tab = open_tab("/?folds=LLRLRL&companions=4")
  tab.click("Nest")
  for i, corners in tab.texts(css("tbody td:last-child")) {
    tab.click("Copy {i + 1}")
    dots = tab.attribute(css(".touches path:last-child"), "d") else ""
    expect "{dots.bytes.count(byte => byte == 'M')}" == corners
    expect (tab.count(css(".dragon.earlier")), tab.count(css(".dragon.later"))) == (i + 1, 3 - i)
  }

  tab.click("Copy 4")
  expect tab.count(css(".touches, .earlier")) == 0
}

test "the marks go when their companion does, or when another tab is opened" {
  tab = open_tab("/?folds=L&companions=3&reach=tips")
  tab.click("Nest")
  tab.click("Copy 3")
  expect tab.attribute(css(".touches path:last-child"), "d") == "M0 0h0"
  tab.type("Companions", "1")
  wait(1s)
  expect tab.count(css(".touches")) == 0 and tab.count(css(".dragon")) == 2

  tab.click("Copy 1")
  tab.click("Color")
  expect tab.count(css(".touches")) == 0
}

test "one undo takes back a whole slide" {
  tab = open_tab("/?folds=LLL&companions=2")
  tab.click("Nest")
  for count in 3..=9 { tab.type("Companions", "{count}") }
  tab.click("Undo")
  expect tab.value("Companions") == "2" and tab.is_disabled("Undo")
  tab.type("Companions", "5")
  expect tab.is_disabled("Redo") and not tab.is_disabled("Undo")
}

test "each row, and its marks, agree with the dragons that are drawn" {
  set_time_limit(120s)
  reach = each(Reach.all)
  tab = open_tab("/?folds=LLRLR&companions=15&reach={reach.name}")
  tab.click("Nest")
  strips = drawing.on_screen(tab).map(dragon => dragon.corners())
  for i, choice in Plan { recipe: recipe_of("LLRLR"), companions: 15, reach }.arrange().choices {
    number = i + 1
    met = Set.of(strips[number].filter(corner => strips[..number].any(strip => strip.has(corner))))
    expect tab.texts(css("tbody tr:nth-child({number}) td")).join(" ")
      == "{number} {90 * Int(choice.pose.turn)}° {choice.tried} {choice.refused} {met.size}"

    tab.click("Copy {number}")
    dots = drawing.touches(tab)
    expect dots.size == met.size and Set.of(dots) == met
  }
}

// Each of these three wins its place fairly, and together they leave no room at any tip.
const blocked_tips = "/?folds=LLL&reach=tips&hand=1.1.-2.1_2.3.-1.-2_3.2.-3.-1"

test "a print gets all its companions, even if copies fitted by hand block every tip" {
  tab = open_tab("{blocked_tips}&companions=15")
  tab.click("Nest")
  expect [1, 2, 3].all(number => tab.has_text("Copy {number}", "yours"))
  expect tab.texts(css(".print text")) == ["LLL · 16 dragons of 8 segments"]
}

test "a copy that touches nothing doesn't win, even if every tip is blocked" {
  tab = open_tab("{blocked_tips}_4.0.{each("-5.-4", "-69632.-69632")}&companions=4")
  tab.click("Nest")
  expect [3, 4].map(number => tab.has_text("Copy {number}", "yours")) == [true, false]
}

test "a slide that ends where it began leaves nothing to undo, and keeps what there is to redo" {
  tab = open_tab("/?folds=LLL&companions=2")
  for control in ["Nest", "Tip to tip", "Undo"] { tab.click(control) }
  for count in [3, 2] { tab.type("Companions", "{count}") }
  expect tab.is_disabled("Undo") and tab.is_enabled("Redo")
}

test "two drags of the slider are two steps to undo" {
  tab = open_tab("/?folds=L&companions=2")
  tab.click("Nest")
  slider = tab.bounding_box("Companions")
  for end in [slider.width - 2.0, 2.0] {
    tab.point_at("Companions", slider.width / 2.0, slider.height / 2.0)
    tab.pointer_down()
    tab.point_at("Companions", end, slider.height / 2.0)
    tab.pointer_up()
  }

  for count in ["15", "2"] {
    tab.click("Undo")
    expect tab.value("Companions") == count
  }
}

fn lost_lines(tab: BrowserTab) -> List<Text> { tab.texts(css(".lost p")) }

test "a line says why each kept copy lost its place, for as long as it's true of the print" {
  tab = open_tab("{blocked_tips}&companions=3")
  tab.click("Nest")
  expect lost_lines(tab).is_empty()

  lines: List<Text> = [
    "Your copy 1 lost its place: it touches 3 corners, and the winner touches 5.",
    "Your copy 2 lost its place: it shares an edge with an earlier dragon.",
    "Your copy 3 lost its place: it shares an edge with an earlier dragon.",
  ]

  // Until the search ends, the print is still the one that has them all.
  tab.click("Nearby")
  expect lost_lines(tab).is_empty() and tab.has_text("Copy 1", "yours")
  wait(1s)
  expect lost_lines(tab) == lines
  tab.click("Save SVG")
  expect not tab.downloads()[0].text().contains("lost") and not tab.has_text(css(".print"), "lost")

  tab.reload()
  tab.click("Nest")
  expect lost_lines(tab) == lines
  tab.type("Companions", "1")
  wait(1s)
  expect lost_lines(tab) == lines[..1]
  tab.click("Tip to tip")
  wait(1s)
  expect lost_lines(tab).is_empty() and tab.has_text("Copy 1", "yours")
}

test "the lines are in order of number, whatever the link's order, and one corner isn't plural" {
  tab = open_tab("/?folds=L&companions=15&reach=anywhere&hand=15.0.0.0_1.0.-1.0")
  tab.click("Nest")
  expect lost_lines(tab) == [
    "Your copy 1 lost its place: it touches 1 corner, and the winner touches 2.",
    "Your copy 15 lost its place: it shares an edge with an earlier dragon.",
  ]
}

type Shift = Int where -2 <= it <= 2
type Kept = List<(Turn, Shift, Shift)?> where it.size <= 4

test "each kept copy is yours or has a line, never both, and the line agrees with what's drawn" (
  kept: Kept,
  reach: Reach,
) {
  var hand = ""
  for i, entry in kept {
    if entry is some((turn, x, y)) { hand = "{i + 1}.{Int(turn)}.{x}.{y}_{hand}" }
  }

  tab = open_tab("/?folds=L&companions=3&reach={reach.name}&hand={hand}")
  tab.click("Nest")
  strips = drawing.on_screen(tab).map(dragon => dragon.corners())
  var lines = List<Text>(), yours = List<Int>()
  for number in 1..=min(kept.size, 3) {
    (turn, x, y) = kept[number - 1] else continue
    mine = strips[0].map(corner => pose_at(turn, x, y).apply(corner))
    earlier = strips[..number]
    [touched, most] = [mine, strips[number]].map(strip => {
      strip.count(corner => earlier.any(other => other.has(corner)))
    }) else panic("not two counts")

    start = "Your copy {number} lost its place: it"
    if mine == strips[number] {
      yours.push(number)
    } else if earlier.any(other => model.edges(other).any(edge => model.edges(mine).has(edge))) {
      lines.push("{start} shares an edge with an earlier dragon.")
    } else {
      expect touched < most
      corners = touched.with_noun("corner", "corners")
      lines.push("{start} touches {corners}, and the winner touches {most}.")
    }
  }

  expect lost_lines(tab) == lines
  expect [1, 2, 3].filter(number => tab.has_text("Copy {number}", "yours")) == yours
}
