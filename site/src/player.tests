import test_tabs { BrowserTab, css, open_tab, wait }
import ./browsing { open_on }
import ./drawing

with test_tabs

test "the unfolding starts from one strip, and ends on the same print" {
  tab = open_tab("/?folds=LRL&companions=2")
  tab.set_frame_rate(10)
  framing = tab.attribute(css(".framed"), "transform")

  tab.click("Unfold")
  expect tab.count(css(".dragon")) == 1 and tab.is_visible("Opening fold 3 of 3")
  wait(1.5s)
  expect tab.is_visible("Opening fold 2 of 3")
  wait(2s)
  expect tab.count(css(".dragon")) == 2 and tab.is_visible("Companion 1 of 2 joins in")
  wait(2s)
  expect tab.is_visible("LRL · 3 dragons of 8 segments") and tab.is_visible("Unfold")
  expect tab.attribute(css(".framed"), "transform") == framing
}

test "a pause holds the picture, and playing goes on from there" {
  tab = open_tab("/?folds=LRL&companions=0")
  tab.set_frame_rate(10)
  tab.click("Unfold")
  wait(1.5s)
  tab.click("Pause")
  wait(10s)
  expect tab.is_visible("Opening fold 2 of 3")
  tab.click("Unfold")
  wait(1s)
  expect tab.is_visible("Opening fold 1 of 3")
}

test "the slider stops the playing, and holds a crease at its angle" {
  tab = open_tab("/?folds=L&companions=0&round=0")
  tab.click("Unfold")
  tab.type("How far unfolded", "100")
  wait(1s)
  expect tab.attribute(css(".dragon path"), "d") == "M0 0L1000 0L293 -707"

  tab.type("How the creases open", "All at once")
  expect tab.is_visible("Every crease is open to 79°")
  expect tab.attribute(css(".dragon path"), "d") == "M0 0L1000 0L805 -981"
}

test "a new ink lets the unfolding go on, but a new recipe shows its print" {
  tab = open_tab("/?folds=LRL&companions=2")
  tab.click("Unfold")
  tab.click("Color")
  tab.click("Sorbet")
  expect tab.is_visible("Pause")
  tab.click("Fold")
  tab.click("One fold fewer")
  wait(100ms)
  expect tab.is_visible("LR · 3 dragons of 4 segments") and tab.is_visible("Unfold")
}

test "companions open in their own places, with the whole nest in view" {
  tab = open_tab("/?folds=LRLL&companions=2")
  parts = [css(".framed"), css(".dragon:nth-child(2)"), css(".dragon:nth-child(3)")]
  finished = parts.map(part => tab.attribute(part, "transform"))
  tab.type("How far unfolded", "190")
  expect tab.is_visible("Companion 2 of 2 joins in")
  expect parts.map(part => tab.attribute(part, "transform")) == finished
}

test "the unfolding goes on when opening another tab drops a winner's marks" {
  tab = open_tab("/?folds=LRL&companions=2")
  for control in ["Nest", "Copy 1", "Unfold", "Color"] { tab.click(control) }
  expect tab.is_visible("Pause")
}

type Step = scrub | recolor | pick | unpick | replan | rest
type Steps = List<Step> where it.size <= 8

test "only a new plan or a pick takes the unfolding from where it was left" (steps: Steps) {
  tab = open_on("Nest", "folds=L&companions=2")

  var left_at = "200"
  for step in steps {
    picked = css(`.row-link[aria-pressed="true"]`)
    match step {
      :scrub => {
        left_at = "50"
        tab.type("How far unfolded", left_at)
      }
      :recolor => for control in ["Color", "Sorbet", "Nest"] { tab.click(control) }
      :unpick => if tab.count(picked) > 0 { tab.click(picked) }
      :rest => wait(1s)
      :pick => tab.click(
        if tab.attribute("Copy 1", "aria-pressed") == "true" { "Copy 2" } else { "Copy 1" }
      )
      :replan => tab.type("Companions", if tab.value("Companions") == "2" { "3" } else { "2" })
    }

    if step is :pick | :replan { left_at = "200" }
    expect tab.value("How far unfolded") == left_at
  }
}

test "a reload keeps All at once" {
  tab = open_tab("/?folds=L&companions=0")
  tab.type("How the creases open", "All at once")
  wait(1s)
  tab.reload()
  expect tab.value("How the creases open") == "all_at_once"
  expect tab.address().contains("&motion=all_at_once")
}

test "a link with no motion, or an unknown one, unfolds fold by fold" {
  tab = open_tab("/?folds=L&companions=0{each("", "&motion=", "&motion=sideways")}")
  wait(1s)
  expect tab.value("How the creases open") == "by_fold"
  expect tab.address().contains("&motion=by_fold")
}

test "fillers unfold after the companions, each with its outline, and end as the print" {
  tab = open_tab("/?folds=LLL&companions=0&paper=a4&fill=on&segment=20")
  tab.set_frame_rate(4)
  wait(100ms)
  finished = drawing.on_screen(tab)

  tab.click("Unfold")
  wait(4s)
  expect tab.count(css(".dragon")) == 1 and tab.is_visible("The nest is complete")
  wait(3.5s)
  expect tab.is_visible("Filler 3 of 17 joins in")
  expect drawing.on_screen(tab)[..2] == finished[..2] and tab.count(css(".dragon")) == 4
  expect drawing.destinations(tab) == finished[2..4].map(dragon => dragon.corners())
  wait(14s)
  expect tab.is_visible("Unfold") and drawing.on_screen(tab) == finished
}

test "new paper lets the unfolding go on, but a new fill shows its print" {
  tab = open_tab("/?folds=LLL&companions=0&segment=20")
  for control in ["Unfold", "Paper", "A4"] { tab.click(control) }
  expect tab.is_visible("Pause")
  tab.click("Fill the sheet")
  wait(100ms)
  expect tab.is_visible("LLL · 18 dragons of 8 segments") and tab.is_visible("Unfold")
}

// This unfolding is planned to take 29 seconds, and each of its frames takes half of one.
fn unfold_slowly() -> BrowserTab {
  tab = open_tab("/?folds=LRLRLR&companions=15&paper=a4&fill=on&segment=2")
  tab.set_frame_rate(2)
  wait(1s)
  tab.click("Unfold")
  tab
}

// From 0 to 200.
fn how_far(tab: BrowserTab) -> Int {
  tab.value("How far unfolded").to_int() else panic("no number")
}

test "a dense sheet unfolds on time, even at two frames a second" {
  tab = unfold_slowly()
  wait(28.9s)
  expect tab.is_visible("Pause")
  wait(0.7s)
  expect tab.is_visible("Unfold") and how_far(tab) == 200
}

test "after a minute that's hidden or paused, it goes on from where it was" {
  tab = unfold_slowly()
  is_hidden = each(true, false)
  wait(5s)
  if is_hidden { tab.hide() } else { tab.click("Pause") }
  wait(1m)
  if is_hidden { tab.show() } else { tab.click("Unfold") }

  // Five and six seconds are 34 and 41 of the 200, and the slider may be a frame behind.
  expect 31 <= how_far(tab) <= 35
  wait(1s)
  expect 38 <= how_far(tab) <= 42
}

type FrameRate = Int where 1 <= it <= 12
type Tenths = Int where 0 <= it <= 25

// After the stretch has been played, the page is left for a while in one of these ways.
type Break = hidden | paused | paused_and_hidden
data Stretch { frame_rate: FrameRate, played: Tenths, then: Break?, away: Tenths }
type Stretches = List<Stretch> where it.size <= 5

test "at any frame rate, the unfolding is as far on as the time that it's been played in view" (
  stretches: Stretches,
) {
  // Two folds and two companions take 4.025 seconds.
  tab = open_tab("/?folds=LR&companions=2")
  tab.set_frame_rate(1)
  tab.click("Unfold")
  var seconds = 0.0
  for stretch in stretches {
    tab.set_frame_rate(stretch.frame_rate)
    wait(100ms * stretch.played)
    seconds += F64(stretch.played) / 10.0
    if not tab.is_visible("Pause") { break }

    then = stretch.then else continue
    if then != :hidden { tab.click("Pause") }
    if then != :paused { tab.hide() }
    wait(1s * stretch.away)
    if then != :paused { tab.show() }
    if how_far(tab) == 200 { break }
    if then != :hidden { tab.click("Unfold") }
  }

  // However slow the earlier frames were, one that comes now has caught up with the clock.
  tab.set_frame_rate(50)
  wait(1s)
  expect F64(how_far(tab)).is_near(200.0 * min((seconds + 1.0) / 4.025, 1.0), 2.0)
}
