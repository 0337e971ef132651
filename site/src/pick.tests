import test_tabs { BoundingBox, BrowserTab, css, open_tab, wait }
import ./browsing { Device, in_address, open_on, press }
import ./drawing

with test_tabs

test "picking a winner marks the corners that it won with, and picking it again stops that" {
  tab = open_on("Nest", "folds=LLRLRL&companions=4")
  for i, corners in tab.texts(css("tbody td:last-child")) {
    tab.click("Copy {i + 1}")
    dots = tab.attribute(css(".touches path:last-child"), "d") else ""
    expect "{dots.bytes.count(byte => byte == 'M')}" == corners
    expect (tab.count(css(".dragon.earlier")), tab.count(css(".dragon.later"))) == (i + 1, 3 - i)
  }

  tab.click("Copy 4")
  expect tab.count(css(".touches, .earlier")) == 0
}

test "the marks go when their companion does, or when another tab is opened" {
  tab = open_on("Nest", "folds=L&companions=3&reach=tips")
  tab.click("Copy 3")
  expect tab.attribute(css(".touches path:last-child"), "d") == "M0 0h0"
  tab.type("Companions", "1")
  wait(1s)
  expect tab.count(css(".touches")) == 0 and tab.count(css(".dragon")) == 2

  tab.click("Copy 1")
  tab.click("Color")
  expect tab.count(css(".touches")) == 0
}

test "after Not this one, any other change to the nest ends the pick" {
  tab = open_on("Nest", "folds=LLLL")
  for control in ["Copy 3", "Not this one"] { press(tab, control) }
  tab.type("Companions", "15")
  wait(1s)
  expect tab.count(css(".touches")) == 0

  // This goes back to the plan that kept its pick, which has no such row.
  tab.click("Copy 15")
  press(tab, each("Undo", "Allow them again"))
  expect tab.count(css(".touches")) == 0 and not tab.is_visible("Not this one")
}

test "on a full sheet, a pick marks no corner that only a filler touches, and dims the fillers" {
  tab = open_on("Nest", "folds=LLL&companions=1&paper=a4&fill=on&segment=20")
  tab.click("Copy 1")
  expect drawing.touches(tab).map(corner => (corner.x, corner.y)).sorted()
    == [(-2, -2), (-2, -1), (-1, -1), (0, -1), (0, 0)]
  expect [".dragon", ".earlier", ".later"].map(part => tab.count(css(part))) == [20, 1, 18]
}

fn bottom(box: BoundingBox) -> F64 { box.y + box.height }

test "in a long table, Not this one stays in view, and covers no row that Tab reaches" {
  tab = open_tab("/?folds=LLL&companions=15&out=0.9.9")
  (width, height) = each((340, 700), (1280, 720))
  tab.resize(width, height)
  for control in ["Nest", "Copy 1"] { tab.click(control) }
  for number in 2..=15 {
    tab.press("tab")
    (row, button) = (tab.bounding_box("Copy {number}"), tab.bounding_box("Not this one"))
    expect tab.is_focused("Copy {number}") and not row.overlaps(button)
    expect 0.0 <= button.y and bottom(button) <= F64(height) and bottom(row) <= F64(height)
  }

  expect not tab.overflows_horizontally(css("html"))
}

// The Nest tab, in a window of some size.
data Visit { tab: BrowserTab, height: F64, has_touch: Bool }

fn Visit.new(query: Str, width: Int, height: Int, has_touch: Bool = false) -> Visit {
  tab = open_on("Nest", query, device: Device { width, height, has_touch })
  Visit { tab, height: F64(height), has_touch }
}

// Presses whatever is at this point of the window, and waits a second.
fn Visit.press(self, x: F64, y: F64) {
  page = @tab.bounding_box(css(".studio"))
  if @has_touch {
    @tab.finger_down(css(".studio"), x - page.x, y - page.y)
    @tab.finger_up()
  } else {
    @tab.point_at(css(".studio"), x - page.x, y - page.y)
    @tab.pointer_down()
    @tab.pointer_up()
  }

  wait(1s)
}

fn Visit.scroll(self, pixels: F64) {
  @tab.point_at(css(".studio"), 8.0, @height - 8.0 - @tab.bounding_box(css(".studio")).y)
  @tab.scroll_by(css(".panel"), 0.0, pixels)
  wait(1s)
}

const picked_row = `.row-link[aria-pressed="true"]`

fn Visit.picked(self) -> List<Text> { @tab.texts(css(picked_row)) }

// Whether the target is in the window, with nothing that's pinned there lying over it.
fn Visit.shows(self, target: Str) -> Bool {
  box = @tab.bounding_box(target)
  covers = [css(".paper"), css(".toolbar"), css(".winners h2"), "Not this one"].filter(cover => {
    cover != target and @tab.is_visible(cover)
  })

  max(@tab.bounding_box(css(".panel")).y, 0.0) <= box.y + 1.0
    and bottom(box) - 1.0 <= @height
    and not covers.any(cover => @tab.bounding_box(cover).overlaps(box))
}

test "the lowest row in view stays in sight when it's picked, and the same spot ends the pick" {
  (companions, width, height, has_touch, number) =
    each((15, 1920, 950, false, 11), (8, 1366, 650, false, 4), (15, 390, 844, true, 4))
  visit = Visit("companions={companions}", width, height, has_touch)
  row = css("tbody tr:nth-child({number})")
  if has_touch {
    visit.scroll(bottom(visit.tab.bounding_box(row)) - visit.height)
  }

  box = visit.tab.bounding_box(row)
  expect box.y < visit.height < bottom(box) + 2.0

  (x, y) = (box.x + box.width / 2.0, box.y + box.height / 2.0)
  visit.press(x, y)
  expect visit.picked() == ["{number}"] and visit.shows(css(picked_row))
  visit.press(x, y)
  expect visit.picked().is_empty()
    and in_address(visit.tab, "out") == ""
    and visit.tab.is_disabled("Undo")
}

test "beside a long table, the same spot presses Not this one again" {
  visit = Visit("companions=15", 1920, 950)
  visit.tab.click("Copy 1")
  box = visit.tab.bounding_box("Not this one")
  for _ in 0..2 {
    visit.press(box.x + box.width / 2.0, box.y + box.height / 2.0)
  }

  expect in_address(visit.tab, "out") == "2.32.0_1.32.-32" and visit.picked() == ["1"]
}

// Between them, these have each layout: two columns, one with the print pinned, and one without.
fn each_visit(query: Str) -> Visit {
  (width, height, has_touch) = each(
    (1920, 950, false),
    (900, 420, false),
    (500, 610, false),
    (390, 844, true),
    (844, 390, true),
  )
  Visit(query, width, height, has_touch)
}

// The top and bottom of the part of the window that has rows in it.
fn Visit.rows_in_view(self) -> (F64, F64) {
  body = @tab.bounding_box(css("tbody"))
  var top = max(body.y, 0.0)
  for pinned in [".paper", ".toolbar", ".winners > :first-child"] {
    box = @tab.bounding_box(css(pinned))
    if box.x < body.x + body.width { top = max(top, bottom(box)) }
  }

  (top, min(bottom(body), @height))
}

test "wherever a row is pressed, it's in sight with its button, and that spot only ends the pick" {
  set_time_limit(3m)
  visit = each_visit("folds=LLL&companions=15")
  tab = visit.tab

  // These bring the table's first rows into view, then its middle, and then its last rows.
  visit.scroll(tab.bounding_box(css("tbody")).y + 60.0 - visit.height)
  for distance in [0.0, 410.0, 2000.0] {
    visit.scroll(distance)
    for part in [0.0, 0.5, 1.0] {
      (body, (top, foot)) = (tab.bounding_box(css("tbody")), visit.rows_in_view())
      (x, y) = (body.x + 20.0 + part * (body.width - 40.0), top + 3.0 + part * (foot - top - 6.0))
      for across in [x, body.x + body.width / 3.0] {
        visit.press(across, y)
        expect visit.picked().size == 1
        expect visit.shows(css(picked_row)) and visit.shows("Not this one")
        visit.press(across, y)
        expect visit.picked().is_empty()
          and in_address(visit.tab, "out") == ""
          and tab.is_disabled("Undo")
      }
    }
  }
}

test "a row that's picked by a key is in sight with its button, even if it was scrolled away" {
  set_time_limit(2m)
  visit = each_visit("folds=LLL&companions=15")
  for (number, distance) in [(1, 2000.0), (9, 0.0), (15, -2000.0)] {
    visit.tab.focus("Copy {number}")
    visit.scroll(distance)
    visit.tab.press("enter")
    expect visit.picked() == ["{number}"]
    expect visit.shows(css(picked_row)) and visit.shows("Not this one")
    visit.tab.press("enter")
    expect visit.picked().is_empty() and visit.tab.is_disabled("Undo")
  }
}

// In the last of these nests, the first press adds a line about a copy that lost its place.
test "however often Not this one is pressed, it stays put, and the picked row stays in sight" {
  set_time_limit(3m)
  (query, number) = each(
    ("folds=LLL&companions=1", 1),
    ("folds=LLL&companions=15", 12),
    ("folds=LLLL&companions=7&reach=tips&hand=6.0.0.-3", 7),
  )
  visit = each_visit(query)
  row = visit.tab.bounding_box("Copy {number}")
  visit.scroll(bottom(row) + 10.0 - visit.height)
  visit.tab.click("Copy {number}")
  box = visit.tab.bounding_box("Not this one")
  for presses in 1..=3 {
    visit.press(box.x + box.width / 2.0, box.y + box.height / 2.0)
    expect in_address(visit.tab, "out").split('_').list().size == presses
      and visit.picked() == ["{number}"]
    expect visit.tab.bounding_box("Not this one") == box and visit.shows(css(picked_row))
  }
}
