import test_tabs { BrowserTab, css, wait }
import ./browsing { open_on }
import ./drawing
import ./helpers { pose_at, recipe_of }
import ./model
import ./plan { CompanionCount }
import ./search { Reach }

with test_tabs

// A slide passes through some numbers, and may come back to where it began. It's a drag, or else
// it's made with the keys, coming from another control.
data Slide { counts: List<CompanionCount>, comes_back: Bool, is_drag: Bool } where counts.size <= 3

type Step = flip | slide(Slide) | look_for(Reach) | undo | redo | pick | turn_down | allow | pause
type Steps = List<Step> where it.size <= 12

// Every plan that's been asked for, as Undo and Redo should find them.
data Session { plans: List<Plan>, at: Int = 0 }

fn Session.ask(edit self, change: fn(edit Plan)) {
  var next = @plans[@at]
  change(edit next)
  if next != @plans[@at] {
    @at += 1
    @plans.truncate(@at)
    @plans.push(next)
  }
}

fn Session.travel(edit self, tab: BrowserTab, button: Str, distance: Int) {
  can_go = 0 <= @at + distance < @plans.size
  expect tab.is_enabled(button) == can_go
  if not can_go { return }

  tab.click(button)
  @at += distance
}

// Takes a step both on the page and in the session.
fn Session.follow(edit self, tab: BrowserTab, step: Step) {
  match step {
    :flip => {
      for control in ["Fold", css(".round:first-child"), "Nest"] { tab.click(control) }
      @ask(it => {
        it.recipe.flip(0)
        it.kept.clear()
        it.ruled_out = []
      })
    }
    :slide(slide) => {
      var counts = copy slide.counts
      if slide.comes_back { counts.push(@plans[@at].companions) }
      if slide.is_drag { tab.fire_event("Companions", "pointerdown") } else { tab.focus("Nest") }
      for count in counts { tab.type("Companions", "{count}") }
      @ask(it => it.companions = counts.last() else it.companions)
    }
    :look_for(reach) => {
      tab.click(reach.label)
      @ask(it => it.reach = reach)
    }
    :undo => @travel(tab, "Undo", -1)
    :redo => @travel(tab, "Redo", 1)
    :pick => if tab.count(css(".row-link")) > 0 { tab.click(css("tr:last-child .row-link")) }
    :turn_down => {
      if not tab.is_visible("Not this one") { @follow(tab, :pick) }
      if not tab.is_visible("Not this one") or tab.is_disabled("Not this one") { return }

      // It's always the last row that's picked.
      tab.click("Not this one")
      @ask(it => it.ruled_out = it.ruled_out + [it.arrange().nest.poses[it.companions]])
    }
    :allow => {
      expect tab.is_visible("Allow them again") == not @plans[@at].ruled_out.is_empty()
      if tab.is_visible("Allow them again") { tab.click("Allow them again") }
      @ask(it => it.ruled_out = [])
    }
    :pause => wait(1s)
  }
}

// Without a pause, each step comes while the search for the one before is still running.
test "however the changes overlap the searches, the print is of the last plan" (steps: Steps) {
  tab = open_on("Nest", "folds=L&companions=3&reach=tips&hand=2.0.1.-1")
  var first = Plan { recipe: recipe_of("L"), companions: 3, reach: :tips }
  first.kept[2] = pose_at(:unturned, 1, -1)

  var session = Session { plans: [first] }
  for step in steps { session.follow(tab, step) }
  wait(1s)

  last = session.plans[session.at]
  shape = model.strip(last.recipe)
  expect drawing.on_screen(tab).map(dragon => dragon.corners())
    == last.arrange().nest.poses.map(pose => shape.map(point => pose.apply(point)))
  expect tab.address() == "/{link.address(last, Style {}, :by_fold, Paper {}).text()}"
}

test "a print that's about to be replaced can't be saved, or have a copy fitted to it" {
  tab = open_on("Nest", "folds=LLL&companions=2")
  tab.click("Tip to tip")
  expect tab.is_disabled("Save SVG") and tab.is_disabled("Fit the next one by hand")
  wait(1s)
  expect tab.is_enabled("Save SVG") and tab.is_enabled("Fit the next one by hand")
}
