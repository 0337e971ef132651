import test_tabs { BrowserTab, css, open_tab, wait }
import ./browsing { open_on, open_workbench, saved }
import ./drawing { place }
import ./helpers { art_of, blocked_tips, paper_in, plan_in }
import ./model
import ./plane { Vector }
import ./style { Style }
import ./svg_file

with test_tabs

fn report(tab: BrowserTab) -> List<Text> { tab.texts(css(".report p")) }

test "the tab gives a segment's length, as the paper is turned and loses its caption" {
  tab = open_on("Paper", "paper=a4")
  expect report(tab) == ["A segment is 2.8 mm long."]
  tab.click("Landscape")
  expect report(tab) == ["A segment is 3.1 mm long."]
  expect saved(tab).contains(">LRRRRRRRRR · 4 dragons of 1,024 segments</text>")
  tab.click("Caption")
  expect report(tab) == ["A segment is 3.2 mm long."]

  file = saved(tab)
  expect file.contains(` width="297mm" height="210mm"`) and not file.contains("<text")
  tab.type("How far unfolded", "100")
  expect tab.count(css(".print text")) == 0
}

test "the file has the paper's size, and the nest is fitted inside the margins, as on the screen" {
  (name, short, long) =
    each(("a4", "210", "297"), ("a3", "297", "420"), ("letter", "215.9", "279.4"))
  (orientation, width, height) = each(("portrait", short, long), ("landscape", long, short))
  (caption, foot) = each(("on", 20.0), ("off", 10.0))
  tab = open_tab(
    "/?folds=LLLL&companions=2&paper={name}&orientation={orientation}&caption={caption}"
  )
  file = saved(tab)
  expect file.contains(" width=\"{width}mm\" height=\"{height}mm\"")
  expect drawing.in_file(file) == drawing.on_screen(tab)
  for (selector, part) in [(".print", "viewBox"), (".framed", "transform")] {
    expect drawing.attribute(tab, selector, part) == drawing.first_attribute(file, part)
  }

  // The widest strip has the same room on both sides, and has none to spare one way.
  (size, ink) = (drawing.paper_size(file), drawing.widest_ink(file))
  (left, top) = (ink.low.x - 10.0, ink.low.y - 10.0)
  expect left.is_near(size.x - 10.0 - ink.high.x, 0.01)
    and top.is_near(size.y - foot - ink.high.y, 0.01)
  expect min(left, top).abs() < 0.01
}

test "all four edges of real paper are in sight, and the longest caption is in its band" {
  tab = open_tab(
    "/?folds=RRRRRRRRRRRR&companions=0&paper=a4&orientation={each("portrait", "landscape")}"
  )
  (width, height) = each((340, 700), (800, 380), (1280, 800))
  tab.resize(width, height)
  (desk, leaf) = (tab.bounding_box(css(".desk")), tab.bounding_box(css(".print rect")))
  expect leaf.x > desk.x + 5.0 and leaf.x + leaf.width < desk.x + desk.width - 5.0
  expect leaf.y > desk.y + 5.0 and leaf.y + leaf.height < desk.y + desk.height - 5.0
  expect (leaf.x + leaf.width / 2.0).is_near(desk.x + desk.width / 2.0, 1.0)

  (words, mm) = (tab.bounding_box(css(".print text")), min(leaf.width, leaf.height) / 210.0)
  foot = leaf.y + leaf.height
  expect words.y > foot - 20.0 * mm and words.y + words.height < foot - 9.0 * mm
  expect words.width < 190.0 * mm
}

test "Screen ignores the other settings, and remembers them" {
  tab = open_on(
    "Paper",
    "folds=LLL&paper=napkin&orientation=landscape&caption=off&fill=on&segment=99",
  )
  expect saved(tab) == saved(open_tab("/?folds=LLL", browser: "plain"))
  expect tab.is_disabled("Portrait") and tab.is_disabled("Caption") and tab.count(css(".desk")) == 0
  tab.click("Copy link")
  expect (tab.copied() else "").ends_with(
    "&paper=screen&orientation=landscape&caption=off&fill=on&segment=3"
  )

  tab.click("Letter")
  wait(1s)
  tab.reload()
  expect drawing.attribute(tab, ".print", "viewBox") == "0 0 2794 2159"
}

test "the paper is outside Undo, and leaves a held copy alone" {
  tab = open_workbench("folds=LLL&companions=1&paper=a4")
  before = (tab.attribute(css(".held"), "transform"), tab.attribute(css(".framed"), "transform"))
  for control in ["Paper", "A3", "Landscape", "Caption", "Fill the sheet"] { tab.click(control) }
  wait(1s)
  expect (tab.attribute(css(".held"), "transform"), tab.attribute(css(".framed"), "transform"))
    == before
  expect not tab.is_visible("Undo")
  tab.click("Nest")
  expect tab.is_disabled("Undo")
}

test "a full sheet is counted in the tab and the caption, and its field is centered" {
  tab = open_on("Paper", "folds=LLL&companions=0&paper=a4&fill=on&segment=20")
  expect report(tab) == ["A segment is 20.0 mm long.", "The sheet is full: 17 fillers."]
  expect tab.texts(css(".print text")) == ["LLL · 18 dragons of 8 segments"]
  expect [1, 2, 3, 17].map(i => place(tab, i)) == ["2.-2.-2", "2.-2.-4", "0.0.-2", "0.3.5"]

  file = saved(tab)
  expect file.contains(">LLL · 18 dragons of 8 segments<")
  expect drawing.in_file(file) == drawing.on_screen(tab)
  for (x, y, across, down) in [(0.0, 0.0, 105.0, 163.5), (4.0, -7.0, 185.0, 23.5)] {
    at = drawing.on_paper(Vector { x, y }, file)
    expect at.x.is_near(across, 0.001) and at.y.is_near(down, 0.001)
  }

  tab.click("Landscape")
  wait(100ms)
  expect report(tab)[1] == "The sheet is full: 17 fillers." and place(tab, 17) == "0.-4.3"
}

test "fillers are whole, inside the margins and on their own edges, and leave the nest as it was" {
  set_time_limit(120s)
  (query, segments, foot, fillers, last) = each(
    ("folds=LLLLLL&paper=a4&segment=4", 64, 20.0, 76, "2.20.-20"),
    (
      "folds=LLLLLL&paper=letter&orientation=landscape&caption=off&segment=4",
      64,
      10.0,
      72,
      "3.-20.20",
    ),
  )

  tab = open_on("Nest", "{query}")
  (nest, winners) = (drawing.in_file(saved(tab)), tab.texts(css("tbody tr")))
  for control in ["Paper", "Fill the sheet", "Nest"] { tab.click(control) }
  wait(1s)
  expect tab.texts(css("tbody tr")) == winners and winners.size == 3
  expect place(tab, 3 + fillers) == last

  file = saved(tab)
  dragons = drawing.in_file(file)
  expect dragons.size == 4 + fillers and dragons[..4] == nest
  strips = dragons.map(dragon => dragon.corners())
  expect strips.all(strip => strip.size == segments + 1)
  expect Set.of(strips.flat_map(strip => model.edges(strip))).size == strips.size * segments

  (size, ink) = (drawing.paper_size(file), drawing.widest_ink(file))
  expect min(ink.low.x, ink.low.y) > 9.999
  expect ink.high.x < size.x - 9.999 and ink.high.y < size.y - foot + 0.001

  tab.reload()
  wait(100ms)
  expect saved(tab) == file
}

test "the fill follows the nest and Undo, and stays out of the workbench" {
  tab = open_on("Nest", "{blocked_tips}&reach=tips&paper=a4&fill=on&segment=15")
  for (control, yours, fillers, first) in [
    ("Nest", 3, 33, "2.-3.-5"),
    ("Nearby", 0, 32, "0.2.-1"),
    ("Undo", 3, 33, "2.-3.-5"),
  ] {
    tab.click(control)
    wait(100ms)
    expect tab.count(css(".badge")) == yours and tab.count(css(".lost p")) == 3 - yours
    expect tab.count(css(".dragon")) == 4 + fillers and place(tab, 4) == first
  }

  for control in ["Fit the next one by hand", "Paper", "A3"] {
    tab.click(control)
    wait(100ms)
    expect tab.count(css(".dragon")) == 4 and tab.count(css(".held")) == 1
  }
}

test "if my length doesn't suit, the nearest is used and mine is remembered" {
  set_time_limit(120s)
  tab = open_on("Paper", "paper=a4&fill=on")
  expect report(tab) == [
    "A segment is 2.0 mm long.",
    "The nest doesn't fit at 3 mm, so 2 mm is used.",
    "The sheet is full: 10 fillers.",
  ]
  expect tab.address().ends_with("&segment=3") and tab.value("Segment length") == "3"

  for control in ["Landscape", "Caption"] { tab.click(control) }
  wait(100ms)
  expect report(tab) == ["A segment is 3.0 mm long.", "The sheet is full: 2 fillers."]
}

test "a short strip gets a longer segment" {
  expect report(open_on("Paper", "folds=L&companions=0&paper=a4&fill=on")) == [
    "A segment is 12.0 mm long.",
    "At 3 mm the field would have over 400 squares, which is too many for this strip, so 12 mm is used.",
    "The sheet is full: 304 fillers.",
  ]
}

test "a nest that fits at no length is left unfilled, until there's a larger sheet" {
  set_time_limit(120s)
  tab = open_on("Paper", "companions=15&paper=a4")
  plain = saved(tab)
  tab.click("Fill the sheet")
  expect saved(tab) == plain
  expect report(tab)[1..]
    == ["The nest doesn't fit this paper, even at 2 mm, so the print is left unfilled."]

  tab.click("A3")
  wait(100ms)
  expect report(tab)[1..]
    == ["The nest doesn't fit at 3 mm, so 2 mm is used.", "The sheet is full: 16 fillers."]
  expect place(tab, 16) == "1.80.-16"
}

// The hooks make a staircase that's 17 points wide. That needs 11 mm, which gives 408 squares.
test "a long nest of short strips is left unfilled, for a different reason" {
  steps = List.filled_by(15, i => "{i + 1}.0.{i + 1}.{-i - 1}").join("_")
  expect report(
    open_on("Paper", "folds=L&companions=15&reach=tips&hand={steps}&paper=a4&fill=on")
  )[1..]
    == [
      "At every length that the nest fits, the field would have over 400 squares, which is too many for this strip, so the print is left unfilled.",
    ]
}

test "until the fill is ready, the sheet isn't called full, and can't be saved or printed" {
  tab = open_on("Paper", "folds=LL&companions=1&paper=a4&fill=on&segment=20")
  for control in each("Letter", "Caption", "Fold/Fold 1: left/Paper").split('/') {
    tab.click(control)
  }

  expect tab.is_disabled("Save SVG")
    and tab.is_disabled("Print")
    and report(tab)[1..] == ["Filling…"]
  wait(100ms)
  expect tab.is_enabled("Save SVG") and tab.is_enabled("Print")
  expect report(tab)[1].starts_with("The sheet is full")
}

type Change = format | turn | caption | switch | segment | flip | undo | pause
type Changes = List<Change> where it.size <= 6

// Without a pause, each change comes while the work for the one before is still going on.
test "however the changes overlap, the print ends up as its link gives it" (changes: Changes) {
  tab = open_on("Paper", "folds=LLLL&companions=1&paper=a4&fill=on&segment=20")
  for i, change in changes {
    match change {
      :format => tab.click(if i % 2 == 0 { "Letter" } else { "A4" })
      :turn => tab.click(if i % 2 == 0 { "Landscape" } else { "Portrait" })
      :caption => tab.click("Caption")
      :switch => tab.click("Fill the sheet")
      :segment => tab.type("Segment length", "{19 - i}")
      :flip => for control in ["Fold", css(".round:first-child"), "Paper"] { tab.click(control) }
      :undo => {
        tab.click("Fold")
        if tab.is_enabled("Undo") { tab.click("Undo") }
        tab.click("Paper")
      }
      :pause => wait(10ms)
    }
  }

  wait(1s)
  art = art_of(plan_in(tab.address()), paper: paper_in(tab.address()))
  expect saved(tab) == svg_file.write(art, Style {})
}
