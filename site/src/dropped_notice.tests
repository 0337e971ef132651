import test_tabs { BrowserTab, open_tab, wait }
import ./browsing { open_on }
import ./helpers { blocked_tips }

with test_tabs

fn notices(tab: BrowserTab) -> List<Text> {
  tab.screen()
    .lines()
    .filter(line => line.contains("dropped"))
    .map(line => Text(line.cut_text(" [OK]").0))
}

test "copies that were fitted by hand are dropped just when the recipe changes, and it says so" {
  tab = open_tab("/?folds=LL&companions=1&reach=tips&hand=1.0.1.0")
  (control, is_kept) = each(
    ("Classic", true),
    ("Triangle", false),
    ("Fold 2: left", false),
    ("One fold more", false),
    ("One fold fewer", false),
    ("Shuffle", false),
  )

  tab.click(control)
  wait(1s)
  expect tab.address().contains(if is_kept { "&hand=1.0.1.0&" } else { "&hand=&" })
  notice = "The new recipe dropped 1 copy fitted by hand. Undo brings it back."
  expect notices(tab).join("") == if is_kept { "" } else { notice }
}

test "dropped copies are counted even if they aren't in the print, and Undo and Redo say nothing" {
  tab = open_on("Nest", "{blocked_tips}&reach=tips")
  tab.type("Companions", "1")
  for control in ["Fold", "Fold 1: left"] { tab.click(control) }
  expect notices(tab) == ["The new recipe dropped 3 copies fitted by hand. Undo brings them back."]

  for control in ["Undo", "Redo", "Undo", "Undo", "Nest"] {
    tab.click(control)
    wait(1s)
    expect notices(tab).is_empty()
  }

  expect [1, 2, 3].all(number => tab.has_text("Copy {number}", "yours"))
}

test "OK takes the notice down, and Undo still brings the copies back" {
  tab = open_tab("/?{blocked_tips}&reach=tips")
  tab.click("Fold 1: left")
  expect notices(tab) == ["The new recipe dropped 3 copies fitted by hand. Undo brings them back."]
  tab.click("OK")
  wait(1s)
  expect notices(tab).is_empty()

  for control in ["Undo", "Nest"] { tab.click(control) }
  wait(1s)
  expect [1, 2, 3].all(number => tab.has_text("Copy {number}", "yours"))
}

test "a second change of recipe neither repeats the notice nor cuts it short" {
  tab = open_tab("/?{blocked_tips}&reach=tips")
  for _ in 0..2 { tab.click("One fold more") }
  wait(1s)
  expect notices(tab).size == 1
  wait(10s)
  tab.click("One fold more")
  expect notices(tab).is_empty()
}

test "nothing is said if the link had no copy that could be kept" {
  tab = open_tab("/?folds=L&companions=1&hand={each("", "0.2.1.-1")}")
  tab.click("Fold 1: left")
  expect notices(tab).is_empty()
}
