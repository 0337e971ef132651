// Not this one, Allow them again, and what the page does with the places that are ruled out.
import test_tabs { BrowserTab, css, open_tab, wait }
import ./browsing { in_address, open_on, press, rows, saved }
import ./drawing
import ./search { Reach }

with test_tabs

fn places(tab: BrowserTab) -> List<Text> {
  List.filled_by(rows(tab).size, i => drawing.place(tab, i + 1))
}

test "Not this one shows the runner-up and leaves its row picked, and each press is a step" {
  set_time_limit(120s)
  tab = open_on("Nest", "")
  usual = saved(tab)
  expect not tab.is_visible("Not this one")
  for control in ["Copy 1", "Not this one"] { press(tab, control) }
  expect in_address(tab, "out") == "2.32.0" and tab.is_visible("1 place is ruled out.")
  expect tab.attribute("Copy 1", "aria-pressed") == "true" and drawing.touches(tab).size == 92
  after_one: List<Text> = ["90° 200 193 92", "270° 240 232 92", "180° 327 319 183"]
  expect rows(tab) == after_one

  press(tab, "Not this one")
  expect in_address(tab, "out") == "2.32.0_1.32.-32"
    and places(tab) == ["3.32.32", "2.32.32", "1.0.0"]
  press(tab, "Undo")
  expect rows(tab) == after_one
  press(tab, "Undo")
  expect saved(tab) == usual and in_address(tab, "out") == "" and tab.is_disabled("Undo")
}

test "a place stays ruled out through a reload, and with other places to try or more companions" {
  tab = open_on("Nest", "folds=LLLL")
  first = rows(tab)[0]
  expect places(tab)[1] == "0.2.2"
  for control in ["Copy 2", "Not this one"] { press(tab, control) }
  for _ in 0..2 {
    expect rows(tab) == [first, "90° 99 92 4", "180° 171 163 6"]
    expect places(tab)[1..] == ["1.0.0", "2.0.0"]
    tab.reload()
    tab.click("Nest")
  }

  press(tab, "All around")
  expect in_address(tab, "out") == "0.2.2" and rows(tab)[0] == "180° 246 173 7"
  expect places(tab) == ["2.-4.0", "2.-6.-2", "0.-2.-2"]
  tab.type("Companions", "15")
  wait(1s)
  expect in_address(tab, "out") == "0.2.2"
    and places(tab).size == 15
    and not places(tab).has("0.2.2")
}

test "Allow them again and a new recipe both clear the places, and Undo brings them back" {
  usual = saved(open_on("Nest", "folds=LLLL"))
  tab = open_on("Nest", "folds=LLLL&out=0.2.2_1.0.0")
  line = "2 places are ruled out."
  expect tab.is_visible(line) and places(tab) == ["2.-4.0", "2.0.0", "3.-4.0"]
  press(tab, "Allow them again")
  expect not tab.screen().contains("ruled out") and not tab.is_visible("Allow them again")
  expect saved(tab) == usual
  press(tab, "Undo")
  expect tab.is_visible(line) and in_address(tab, "out") == "0.2.2_1.0.0"

  // This preset is the recipe that's already there.
  for control in ["Fold", "Classic"] { press(tab, control) }
  expect in_address(tab, "out") == "0.2.2_1.0.0"
  for control in ["Fold 1: left", "Nest"] { press(tab, control) }
  expect in_address(tab, "out") == "" and not tab.screen().contains("ruled out")
  expect not tab.screen().contains("dropped") and not tab.is_visible("OK")
  press(tab, "Undo")
  expect tab.is_visible(line) and in_address(tab, "out") == "0.2.2_1.0.0"
}

test "a copy can be kept in a place that's ruled out, and then can't be turned down" {
  tab = open_on("Nest", "folds=LLLL&companions=1&out=0.2.2")
  for control in ["Fit the next one by hand", "Hint"] { tab.click(control) }
  expect tab.is_visible("Match the search's 4 corners to win.")
  expect tab.attribute(css(".rival"), "transform") == "translate(0 0) rotate(90)"

  for (key, times) in [("right", 5), ("down", 3)] {
    for _ in 0..times { tab.press_in(css(".workbench"), key) }
  }

  expect tab.attribute(css(".held"), "transform") == "translate(2000 2000) rotate(0)"
  for control in ["Keep it", "Copy 2"] { press(tab, control) }
  expect rows(tab)[1] == "0° 100 92 6" and tab.has_text("Copy 2", "yours")
  expect not tab.is_visible("Not this one")
  tab.click("Copy 1")
  expect tab.is_visible("Not this one")
}

test "ten places can be ruled out, and no more" {
  query = "folds=LLLLL&companions=1&reach=anywhere"
  tab = open_on("Nest", query)
  tab.click("Copy 1")
  for _ in 0..10 { press(tab, "Not this one") }
  ten = "2.-4.4_1.0.0_3.0.0_2.-6.-2_2.-8.4_2.-8.0_2.-1.0_2.-1.2_2.0.-1_0.4.-4"
  expect in_address(tab, "out") == ten and tab.is_visible("10 places are ruled out.")
  expect rows(tab) == ["0° 516 409 4"] and places(tab) == ["0.-4.4"]
  expect tab.is_disabled("Not this one")
  file = saved(tab)
  expect saved(open_on("Nest", "{query}&out={ten}_0.-4.4")) == file
}

test "the fill follows the places that are ruled out" {
  tab = open_on("Nest", "folds=LLLL&out=0.2.2&paper=a4&fill=on&segment=12")
  expect tab.count(css(".dragon")) == 4 + 24 and drawing.place(tab, 4) == "2.-4.-4"
  press(tab, "Allow them again")
  expect tab.count(css(".dragon")) == 4 + 22 and drawing.place(tab, 4) == "2.-6.-2"
}

test "a link's senseless places are skipped, and one that's never tried changes nothing" {
  tab = open_on("Nest", "folds=LLLL&out=4.0.0_0.2.2_x_0.2_0.2.2")
  tab.click("Copy link")
  expect (tab.copied() else "").contains("&out=0.2.2&")
  file = saved(tab)
  expect saved(open_on("Nest", "folds=LLLL&out=0.2.2")) == file

  far = open_on("Nest", "folds=LLLL&out=0.99.99")
  expect far.is_visible("1 place is ruled out.")
  far_file = saved(far)
  expect saved(open_on("Nest", "folds=LLLL")) == far_file and far_file != file
}

test "a search that runs out of places still gives a new winner at each press of a key" {
  tab = open_on("Nest", "folds=LLL&companions=3&reach={each(Reach.all).name}")
  tab.click("Copy 1")
  tab.focus("Not this one")
  var turned_down = List<Text>()
  for _ in 0..10 {
    expect tab.is_focused("Not this one")
    turned_down.push(places(tab)[0])
    tab.press("enter")
    wait(1s)
    expect in_address(tab, "out") == turned_down.join("_")
    expect places(tab).size == 3 and not places(tab).any(place => turned_down.has(place))
  }
}

test "a winner that's about to be replaced can't be turned down" {
  tab = open_on("Nest", "folds=LLLL")
  (control, expected) = each(("Not this one", "0.2.2"), ("All around", ""))
  for pressed in ["Copy 2", control] { tab.click(pressed) }
  expect tab.is_disabled("Not this one")
  tab.fire_event("Not this one", "click")
  wait(1s)
  expect in_address(tab, "out") == expected
}

test "Allow them again puts a held copy down" {
  tab = open_on("Nest", "folds=LLLL&out=0.2.2")
  press(tab, "Fit the next one by hand")
  expect tab.count(css(".held")) == 1
  press(tab, "Allow them again")
  expect tab.count(css(".held")) == 0
}

test "a filler may lie in a place that's ruled out" {
  tab = open_on("Nest", "folds=LLLL&companions=1&out=2.-4.0&paper=a4&fill=on&segment=12")
  expect places(tab) == ["1.0.0"] and drawing.place(tab, 2) == "2.-4.0"
}

test "the focus stays in the tab when its button goes or is disabled" {
  nine = List.filled_by(9, i => "0.9.{i}").join("_")
  tab = open_tab("/?folds=LLL&out={nine}")
  tab.resize(1280, 720)
  for control in ["Nest", "Copy 1"] { tab.click(control) }
  tab.press_in(each("Not this one", "Allow them again"), "enter")
  wait(1s)
  expect tab.count(css(".controls :focus")) == 1
}
