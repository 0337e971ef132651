import test_tabs { css, open_tab, wait }
import ./browsing { open_on, saved }

with test_tabs

test "the page opens on a finished print" {
  tab = open_tab("/")
  expect tab.texts(css(".print text")) == ["LRRRRRRRRR · 4 dragons of 1,024 segments"]
  expect tab.count(css(".print .dragon")) == 4
}

test "README.md's example gives the print and the file that it says" {
  tab = open_on("Nest", "folds=LLLLLL&companions=3&reach=tips&theme=woodblock&paper=a4")
  expect tab.texts(css(".print text")) == ["LLLLLL · 4 dragons of 64 segments"]
  expect tab.texts(css("tbody td:last-child")) == ["12", "12", "23"]
  expect saved(tab).lines()[0]
    == `<svg xmlns="http://www.w3.org/2000/svg" width="210mm" height="297mm"`
  expect tab.downloads()[0].name == "dragon-LLLLLL.svg"
}

test "every tab fits a small phone" {
  tab = open_tab("/?folds=LLRLL&companions=12")
  tab.resize(340, 700)
  for name in ["Fold", "Color", "Paper", "Nest", "Fit the next one by hand"] {
    tab.click(name)
    expect not tab.overflows_horizontally(css("html"))
  }
}

test "no run of clicks, keys and reloads breaks the page" {
  set_time_limit(5m)
  tab = open_tab("/?folds=LRL&companions={each(0, 4, 15)}")
  tab.set_frame_rate(4)
  tab.click(each("Fold", "Nest"))
  tab.run_random_steps(80)
}

test "nor does one that starts on a full sheet" {
  set_time_limit(5m)
  tab = open_tab("/?folds=LRL&companions=2&paper=a4&fill=on&segment=20")
  tab.set_frame_rate(4)
  tab.click("Paper")
  tab.run_random_steps(80)
}

test "in a narrow window, a row that's reached with Shift+Tab isn't left under the print" {
  tab = open_tab("/?folds=LLL&companions=15")
  tab.resize(390, 700)
  tab.click("Nest")
  tab.focus("Copy 15")
  for _ in 0..10 { tab.press("shift+tab") }
  wait(1s)
  expect tab.is_focused("Copy 5")
  expect not tab.bounding_box("Copy 5").overlaps(tab.bounding_box(css(".paper")))
}

test "whichever way Tab goes, the print never covers the control that it reaches" {
  set_time_limit(2m)
  tab = open_tab("/?folds=LLRLRLLRL&companions=6")
  (width, height) = each((340, 610), (500, 610))
  tab.resize(width, height)
  for control in each("Fold", "Nest", "Color", "Paper A4").words() { tab.click(control) }

  control = css(":is(.controls, .stage-bar) :is(button, input, select):focus")
  for key in ["tab", "shift+tab"] {
    for _ in 0..25 {
      tab.press(key)
      if tab.count(control) == 0 { continue }
      box = tab.bounding_box(control)
      expect not box.overlaps(tab.bounding_box(css(".paper"))) and 0.0 < box.y < F64(height)
    }
  }
}
