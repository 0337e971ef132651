import test_tabs { BoundingBox, BrowserTab, css, open_tab, wait }
import ./browsing { Device, in_address, open_on }

with test_tabs

test "the page opens on a finished print" {
  tab = open_tab("/")
  expect tab.texts(css(".print text")) == ["LRRRRRRRRR · 4 dragons of 1,024 segments"]
  expect tab.count(css(".print .dragon")) == 4
}

test "every tab fits a small phone" {
  tab = open_tab("/?folds=LLRLL&companions=12")
  tab.resize(340, 700)
  for name in ["Fold", "Color", "Paper", "Nest", "Fit the next one by hand"] {
    tab.click(name)
    expect not tab.overflows_horizontally(css("html"))
  }
}

test "no run of clicks, keys and reloads breaks the page" {
  set_time_limit(5m)
  tab = open_tab("/?folds=LRL&companions={each(0, 4, 15)}")
  tab.set_frame_rate(4)
  tab.click(each("Fold", "Nest"))
  tab.run_random_steps(80)
}

test "nor does one that starts on a full sheet" {
  set_time_limit(5m)
  tab = open_tab("/?folds=LRL&companions=2&paper=a4&fill=on&segment=20")
  tab.set_frame_rate(4)
  tab.click("Paper")
  tab.run_random_steps(80)
}

test "in a narrow window, a row that's reached with Shift+Tab isn't left under the print" {
  tab = open_tab("/?folds=LLL&companions=15")
  tab.resize(390, 700)
  tab.click("Nest")
  tab.focus("Copy 15")
  for _ in 0..10 { tab.press("shift+tab") }
  wait(1s)
  expect tab.is_focused("Copy 5")
  expect not tab.bounding_box("Copy 5").overlaps(tab.bounding_box(css(".paper")))
}

test "whichever way Tab goes, the print never covers the control that it reaches" {
  set_time_limit(2m)
  tab = open_tab("/?folds=LLRLRLLRL&companions=6")
  (width, height) = each((340, 610), (500, 610))
  tab.resize(width, height)
  for control in each("Fold", "Nest", "Color", "Paper A4").words() { tab.click(control) }

  control = css(":is(.controls, .stage-bar) :is(button, input, select):focus")
  for key in ["tab", "shift+tab"] {
    for _ in 0..25 {
      tab.press(key)
      if tab.count(control) == 0 { continue }
      box = tab.bounding_box(control)
      expect not box.overlaps(tab.bounding_box(css(".paper"))) and 0.0 < box.y < F64(height)
    }
  }
}

test "in a long table, Not this one stays in view, and covers no row that Tab reaches" {
  tab = open_tab("/?folds=LLL&companions=15&out=0.9.9")
  (width, height) = each((340, 700), (1280, 720))
  tab.resize(width, height)
  for control in ["Nest", "Copy 1"] { tab.click(control) }
  for number in 2..=15 {
    tab.press("tab")
    (row, button) = (tab.bounding_box("Copy {number}"), tab.bounding_box("Not this one"))
    expect tab.is_focused("Copy {number}") and not row.overlaps(button)
    expect 0.0 <= button.y and bottom(button) <= F64(height) and bottom(row) <= F64(height)
  }

  expect not tab.overflows_horizontally(css("html"))
}

test "the focus stays in the tab when its button goes or is disabled" {
  nine = List.filled_by(9, i => "0.9.{i}").join("_")
  tab = open_tab("/?folds=LLL&out={nine}")
  tab.resize(1280, 720)
  for control in ["Nest", "Copy 1"] { tab.click(control) }
  tab.press_in(each("Not this one", "Allow them again"), "enter")
  wait(1s)
  expect tab.count(css(".controls :focus")) == 1
}

// The Nest tab, in a window of some size.
data Visit { tab: BrowserTab, height: F64, has_touch: Bool }

fn Visit.new(query: Str, width: Int, height: Int, has_touch: Bool = false) -> Visit {
  tab = open_on("Nest", query, device: Device { width, height, has_touch })
  Visit { tab, height: F64(height), has_touch }
}

// Presses whatever is at this point of the window, and waits a second.
fn Visit.press(self, x: F64, y: F64) {
  page = @tab.bounding_box(css(".studio"))
  if @has_touch {
    @tab.finger_down(css(".studio"), x - page.x, y - page.y)
    @tab.finger_up()
  } else {
    @tab.point_at(css(".studio"), x - page.x, y - page.y)
    @tab.pointer_down()
    @tab.pointer_up()
  }

  wait(1s)
}

fn Visit.scroll(self, pixels: F64) {
  @tab.point_at(css(".studio"), 8.0, @height - 8.0 - @tab.bounding_box(css(".studio")).y)
  @tab.scroll_by(css(".panel"), 0.0, pixels)
  wait(1s)
}

const picked_row = `.row-link[aria-pressed="true"]`

fn Visit.picked(self) -> List<Text> { @tab.texts(css(picked_row)) }

fn bottom(box: BoundingBox) -> F64 { box.y + box.height }

// Whether the target is in the window, with nothing that's pinned there lying over it.
fn Visit.shows(self, target: Str) -> Bool {
  box = @tab.bounding_box(target)
  covers = [css(".paper"), css(".toolbar"), css(".winners h2"), "Not this one"].filter(cover => {
    cover != target and @tab.is_visible(cover)
  })

  max(@tab.bounding_box(css(".panel")).y, 0.0) <= box.y + 1.0
    and bottom(box) - 1.0 <= @height
    and not covers.any(cover => @tab.bounding_box(cover).overlaps(box))
}

test "the lowest row in view stays in sight when it's picked, and the same spot ends the pick" {
  (companions, width, height, has_touch, number) =
    each((15, 1920, 950, false, 11), (8, 1366, 650, false, 4), (15, 390, 844, true, 4))
  visit = Visit("companions={companions}", width, height, has_touch)
  row = css("tbody tr:nth-child({number})")
  if has_touch {
    visit.scroll(bottom(visit.tab.bounding_box(row)) - visit.height)
  }

  box = visit.tab.bounding_box(row)
  expect box.y < visit.height < bottom(box) + 2.0

  (x, y) = (box.x + box.width / 2.0, box.y + box.height / 2.0)
  visit.press(x, y)
  expect visit.picked() == ["{number}"] and visit.shows(css(picked_row))
  visit.press(x, y)
  expect visit.picked().is_empty()
    and in_address(visit.tab, "out") == ""
    and visit.tab.is_disabled("Undo")
}

test "beside a long table, the same spot presses Not this one again" {
  visit = Visit("companions=15", 1920, 950)
  visit.tab.click("Copy 1")
  box = visit.tab.bounding_box("Not this one")
  for _ in 0..2 {
    visit.press(box.x + box.width / 2.0, box.y + box.height / 2.0)
  }

  expect in_address(visit.tab, "out") == "2.32.0_1.32.-32" and visit.picked() == ["1"]
}

// Between them, these have each layout: two columns, one with the print pinned, and one without.
fn each_visit(query: Str) -> Visit {
  (width, height, has_touch) = each(
    (1920, 950, false),
    (900, 420, false),
    (500, 610, false),
    (390, 844, true),
    (844, 390, true),
  )
  Visit(query, width, height, has_touch)
}

// The top and bottom of the part of the window that has rows in it.
fn Visit.rows_in_view(self) -> (F64, F64) {
  body = @tab.bounding_box(css("tbody"))
  var top = max(body.y, 0.0)
  for pinned in [".paper", ".toolbar", ".winners > :first-child"] {
    box = @tab.bounding_box(css(pinned))
    if box.x < body.x + body.width { top = max(top, bottom(box)) }
  }

  (top, min(bottom(body), @height))
}

test "wherever a row is pressed, it's in sight with its button, and that spot only ends the pick" {
  set_time_limit(3m)
  visit = each_visit("folds=LLL&companions=15")
  tab = visit.tab

  // These bring the table's first rows into view, then its middle, and then its last rows.
  visit.scroll(tab.bounding_box(css("tbody")).y + 60.0 - visit.height)
  for distance in [0.0, 410.0, 2000.0] {
    visit.scroll(distance)
    for part in [0.0, 0.5, 1.0] {
      (body, (top, foot)) = (tab.bounding_box(css("tbody")), visit.rows_in_view())
      (x, y) = (body.x + 20.0 + part * (body.width - 40.0), top + 3.0 + part * (foot - top - 6.0))
      for across in [x, body.x + body.width / 3.0] {
        visit.press(across, y)
        expect visit.picked().size == 1
        expect visit.shows(css(picked_row)) and visit.shows("Not this one")
        visit.press(across, y)
        expect visit.picked().is_empty()
          and in_address(visit.tab, "out") == ""
          and tab.is_disabled("Undo")
      }
    }
  }
}

test "a row that's picked by a key is in sight with its button, even if it was scrolled away" {
  set_time_limit(2m)
  visit = each_visit("folds=LLL&companions=15")
  for (number, distance) in [(1, 2000.0), (9, 0.0), (15, -2000.0)] {
    visit.tab.focus("Copy {number}")
    visit.scroll(distance)
    visit.tab.press("enter")
    expect visit.picked() == ["{number}"]
    expect visit.shows(css(picked_row)) and visit.shows("Not this one")
    visit.tab.press("enter")
    expect visit.picked().is_empty() and visit.tab.is_disabled("Undo")
  }
}

// In the last of these nests, the first press adds a line about a copy that lost its place.
test "however often Not this one is pressed, it stays put, and the picked row stays in sight" {
  set_time_limit(3m)
  (query, number) = each(
    ("folds=LLL&companions=1", 1),
    ("folds=LLL&companions=15", 12),
    ("folds=LLLL&companions=7&reach=tips&hand=6.0.0.-3", 7),
  )
  visit = each_visit(query)
  row = visit.tab.bounding_box("Copy {number}")
  visit.scroll(bottom(row) + 10.0 - visit.height)
  visit.tab.click("Copy {number}")
  box = visit.tab.bounding_box("Not this one")
  for presses in 1..=3 {
    visit.press(box.x + box.width / 2.0, box.y + box.height / 2.0)
    expect in_address(visit.tab, "out").split('_').list().size == presses
      and visit.picked() == ["{number}"]
    expect visit.tab.bounding_box("Not this one") == box and visit.shows(css(picked_row))
  }
}
