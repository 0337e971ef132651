import test_tabs { BoundingBox, BrowserTab, css, open_tab, wait }
import ./browsing { press, rows, saved }
import ./drawing
import ./search { Reach }
import ./style { Style }
import ./unfolding { Motion }

with test_tabs

// picture.tests and shared_prints.tests compare the whole file with the screen.
test "after a change, Save SVG gives one file, of the new print and named for its recipe" {
  tab = open_tab("/?folds=LLLLLLLLL&companions=7")
  press(tab, "Fold 3: left")
  file = saved(tab)
  expect tab.downloads().map(download => download.name) == ["dragon-LLRLLLLLL.svg"]
  expect file.contains(">LLRLLLLLL · 8 dragons of 512 segments</text>")
  expect drawing.in_file(file) == drawing.on_screen(tab)
  expect drawing.first_attribute(file, "transform")
    == drawing.attribute(tab, ".framed", "transform")
}

test "a link that's copied straight after a change has that change" {
  tab = open_tab("/?folds=LLL&companions=0")
  tab.click("Fold 1: left")
  tab.click("Copy link")
  expect tab.is_visible("The link to this print is copied.")

  link = tab.copied() else panic("nothing was copied")
  expect link.starts_with("http")
  friend = open_tab("/?{link.cut('?').1 else ""}", browser: "friend")
  expect friend.texts(css(".print text")) == ["RLL · 1 dragon of 8 segments"]
}

test "new inks or a new nest leave the zoom alone, but new paper shows the whole sheet" {
  tab = open_tab("/?folds=LLL")
  whole = tab.bounding_box(css(".print rect")).width
  press(tab, "Zoom in")
  for control in ["Color", "Sorbet", "Nest", "Tip to tip"] {
    tab.click(control)
    wait(1s)
    expect tab.bounding_box(css(".print rect")).width.is_near(2.0 * whole, 1.0)
  }

  for control in ["Paper", "A4"] { tab.click(control) }
  wait(1s)
  (frame, sheet) = (tab.bounding_box(css(".paper")), tab.bounding_box(css(".print rect")))
  expect sheet.width < frame.width and sheet.height < frame.height and is_centered(tab)
}

test "unfolding, or flipping a fold, zooms back out" {
  tab = open_tab("/?folds=LLL")
  whole = tab.bounding_box(css(".print")).width
  tab.click("Zoom in")
  wait(1s)
  expect tab.bounding_box(css(".print")).width > whole
  tab.click(each("Unfold", "Fold 1: left"))
  wait(1s)
  expect tab.bounding_box(css(".print")).width == whole
}

// Everything that's drawn and said, partway through the unfolding and at its end.
fn showing(tab: BrowserTab) -> List<Text> {
  ["60", "200"].map(step => {
    tab.type("How far unfolded", step)
    strips = drawing.on_screen(tab).flat_map(dragon => {
      dragon.bands.map(band => "{dragon.transform} {band.path} {band.color}")
    })

    pen = drawing.attribute(tab, ".framed", "stroke-width")
    (strips + [pen] + tab.texts(css(".print text"))).join("\n")
  })
}

test "whatever is chosen, the link shows a friend the same unfolding and the same print" {
  (style, reach) = each(
    (Style {}, Reach.nearby),
    (Style { theme: :lagoon, coloring: :flat, rounding: 0, width: 10 }, Reach.tips),
    (Style { theme: :sorbet, coloring: :rainbow, rounding: 35, width: 100 }, Reach.anywhere),
  )

  tab = open_tab("/?folds=L&companions=0")
  for control in ["Fold 1: left", "Nest", reach.label] { tab.click(control) }
  tab.type("Companions", "1")
  for control in ["Color", style.theme.label, style.coloring.label] { tab.click(control) }
  tab.type("Rounded corners", "{style.rounding}")
  tab.type("Strip width", "{style.width}")
  wait(1s)
  tab.type("How the creases open", each(Motion.all).label)

  if each(true, false) { tab.click("Copy link") } else { wait(1s) }
  link = tab.copied() else tab.address()
  friend = open_tab("/?{link.cut('?').1 else ""}", browser: "friend")
  expect showing(friend) == showing(tab)
}

test "a link's folds may be in either case, and are copied as capitals" {
  tab = open_tab("/?folds=llRl&companions=2")
  expect tab.texts(css(".print text")) == ["LLRL · 3 dragons of 16 segments"]
  tab.click("Copy link")
  expect (tab.copied() else "").contains("?folds=LLRL&")
}

test "if a link names a companion twice, the later copy is used" {
  (earlier, later, row) =
    each(("1.2.1.-1", "1.0.-1.0", "0° 5 1 1"), ("1.0.-1.0", "1.2.1.-1", "180° 5 1 2"))
  tab = open_tab("/?folds=L&companions=1&reach=tips&hand={earlier}_{later}")
  for control in ["Nest", "Copy link"] { tab.click(control) }
  expect rows(tab) == [row]
  expect tab.has_text("Copy 1", "yours") and (tab.copied() else "").contains("&hand={later}&")
}

test "a link's kept copy for companion 0 is dropped" {
  tab = open_tab("/?folds=L&companions=1&hand=0.2.1.-1")
  tab.click("Copy link")
  expect (tab.copied() else "").contains("&hand=&")
}

fn middle(box: BoundingBox) -> (F64, F64) { (box.x + box.width / 2.0, box.y + box.height / 2.0) }

// Within a pixel, so that the room on two sides differs by two at most.
fn is_centered(tab: BrowserTab) -> Bool {
  (x, y) = middle(tab.bounding_box(css(".print rect")))
  (frame_x, frame_y) = middle(tab.bounding_box(css(".paper")))
  x.is_near(frame_x, 1.0) and y.is_near(frame_y, 1.0)
}

test "the usual print is in the middle of a wide window, and Zoom in shows its dragons" {
  set_time_limit(2m)
  (width, height, sheet_height) = each((844, 390, 312.0), (1366, 650, 593.0), (1920, 950, 893.0))
  tab = open_tab("/")
  tab.resize(width, height)
  expect tab.bounding_box(css(".print rect")).height.is_near(sheet_height, 1.0) and is_centered(tab)

  for _ in 0..3 { press(tab, "Zoom in") }
  frame = tab.bounding_box(css(".paper"))
  expect is_centered(tab) and tab.bounding_boxes(css(".dragon path")).any(it => it.overlaps(frame))
}

test "in any window, every sheet is as large as fits, and in the middle however far it's zoomed" {
  set_time_limit(2m)
  (paper, border) = each(("screen", 0.0), ("a4", 24.0), ("letter&orientation=landscape", 24.0))
  tab = open_tab("/?folds=LLL&paper={paper}")
  for (width, height) in [
    (340, 260), (390, 844), (700, 1000), (844, 390), (900, 1400), (1366, 650), (1920, 950),
    (3440, 1000),
  ] {
    tab.resize(width, height)
    (frame, sheet) = (tab.bounding_box(css(".paper")), tab.bounding_box(css(".print rect")))
    expect min(frame.width - sheet.width, frame.height - sheet.height).is_near(border, 1.0)
    expect is_centered(tab)
    for presses in 1..=3 {
      press(tab, "Zoom in")
      scale = tab.bounding_box(css(".print rect")).width / sheet.width
      expect scale.is_near(F64(1 << presses), 0.01) and is_centered(tab)
    }

    tab.click("Show all")
    wait(1s)
  }
}
