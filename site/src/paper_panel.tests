import test_tabs { BrowserTab, css, open_tab, wait }
import ./drawing

with test_tabs

fn open_paper(query: Str) -> BrowserTab {
  tab = open_tab("/?{query}")
  tab.click("Paper")
  tab
}

fn report(tab: BrowserTab) -> List<Text> { tab.texts(css(".report p")) }

fn saved(tab: BrowserTab) -> Text {
  tab.click("Save SVG")
  (tab.downloads().last() else panic("nothing was saved")).text()
}

test "the tab gives a segment's length, as the paper is turned and loses its caption" {
  tab = open_paper("paper=a4")
  expect report(tab) == ["A segment is 2.8 mm long."]
  tab.click("Landscape")
  expect report(tab) == ["A segment is 3.1 mm long."]
  expect saved(tab).contains(">LRRRRRRRRR · 4 dragons of 1,024 segments</text>")
  tab.click("Caption")
  expect report(tab) == ["A segment is 3.2 mm long."]

  file = saved(tab)
  expect file.contains(` width="297mm" height="210mm"`) and not file.contains("<text")
  tab.type("How far unfolded", "100")
  expect tab.count(css(".print text")) == 0
}

test "the file has the paper's size, and the nest is fitted inside the margins, as on the screen" {
  (name, short, long) =
    each(("a4", "210", "297"), ("a3", "297", "420"), ("letter", "215.9", "279.4"))
  (orientation, width, height) = each(("portrait", short, long), ("landscape", long, short))
  (caption, foot) = each(("on", 20.0), ("off", 10.0))
  tab = open_tab(
    "/?folds=LLLL&companions=2&paper={name}&orientation={orientation}&caption={caption}"
  )
  file = saved(tab)
  expect file.contains(" width=\"{width}mm\" height=\"{height}mm\"")
  expect drawing.in_file(file) == drawing.on_screen(tab)
  for (selector, part) in [(".print", "viewBox"), (".framed", "transform")] {
    expect drawing.attribute(tab, selector, part) == drawing.first_attribute(file, part)
  }

  // The widest strip has the same room on both sides, and has none to spare one way.
  (size, ink) = (drawing.paper_size(file), drawing.widest_ink(file))
  (left, top) = (ink.low.x - 10.0, ink.low.y - 10.0)
  expect left.is_near(size.x - 10.0 - ink.high.x, 0.01)
    and top.is_near(size.y - foot - ink.high.y, 0.01)
  expect min(left, top).abs() < 0.01
}

test "all four edges of real paper are in sight, and the longest caption is in its band" {
  tab = open_tab(
    "/?folds=RRRRRRRRRRRR&companions=0&paper=a4&orientation={each("portrait", "landscape")}"
  )
  (width, height) = each((340, 700), (800, 380), (1280, 800))
  tab.resize(width, height)
  (desk, leaf) = (tab.bounding_box(css(".desk")), tab.bounding_box(css(".print rect")))
  expect leaf.x > desk.x + 5.0 and leaf.x + leaf.width < desk.x + desk.width - 5.0
  expect leaf.y > desk.y + 5.0 and leaf.y + leaf.height < desk.y + desk.height - 5.0
  expect (leaf.x + leaf.width / 2.0).is_near(desk.x + desk.width / 2.0, 1.0)

  (words, mm) = (tab.bounding_box(css(".print text")), min(leaf.width, leaf.height) / 210.0)
  foot = leaf.y + leaf.height
  expect words.y > foot - 20.0 * mm and words.y + words.height < foot - 9.0 * mm
  expect words.width < 190.0 * mm
}

test "Screen ignores the other settings, and remembers them" {
  tab = open_paper("folds=LLL&paper=napkin&orientation=landscape&caption=off")
  expect saved(tab) == saved(open_tab("/?folds=LLL", browser: "plain"))
  expect tab.is_disabled("Portrait") and tab.is_disabled("Caption") and tab.count(css(".desk")) == 0
  tab.click("Copy link")
  expect (tab.copied() else "").contains("&paper=screen&orientation=landscape&caption=off")

  tab.click("Letter")
  wait(1s)
  tab.reload()
  expect drawing.attribute(tab, ".print", "viewBox") == "0 0 2794 2159"
}

test "the paper is outside Undo, and leaves a held copy alone" {
  tab = open_tab("/?folds=LLL&companions=1&paper=a4")
  for control in ["Nest", "Fit the next one by hand"] { tab.click(control) }
  before = (tab.attribute(css(".held"), "transform"), tab.attribute(css(".framed"), "transform"))
  for control in ["Paper", "A3", "Landscape", "Caption"] { tab.click(control) }
  wait(1s)
  expect (tab.attribute(css(".held"), "transform"), tab.attribute(css(".framed"), "transform"))
    == before
  expect not tab.is_visible("Undo")
  tab.click("Nest")
  expect tab.is_disabled("Undo")
}
