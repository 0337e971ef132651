import test_tabs { css, open_tab, wait }

with test_tabs

test "pressing a fold flips that one alone, and pressing it again flips it back" {
  tab = open_tab("/?folds=LLLLLLLLL&companions=7")
  tab.click("Fold 2: left")
  wait(1s)
  expect tab.texts(css(".print text")) == ["LRLLLLLLL · 8 dragons of 512 segments"]
  tab.click("Fold 2: right")
  wait(1s)
  expect tab.texts(css(".print text")) == ["LLLLLLLLL · 8 dragons of 512 segments"]
}

test "each fold doubles the segments, from one fold to twelve" {
  set_time_limit(120s)
  tab = open_tab("/?folds=LLLLLLLLL&companions=7")
  for _ in 0..8 { tab.click("One fold fewer") }
  expect tab.is_disabled("One fold fewer")
    and tab.texts(css(".count strong, .count b")) == ["1 fold", "2"]
  expect tab.attribute(css("polyline"), "points") == "0 0 707 707 1414 0"

  for segments in ["4", "8", "16", "32", "64", "128", "256", "512", "1,024", "2,048", "4,096"] {
    tab.click("One fold more")
    expect tab.texts(css(".count b")) == [segments]
  }

  expect tab.is_disabled("One fold more") and tab.count(css(".round")) == 12
}

test "after several quick changes, the print shows the last" {
  tab = open_tab("/?folds=LLLLLLLLL&companions=7")
  tab.click("Fern")
  tab.click("Triangle")
  expect tab.is_visible("Finding companions…")
  wait(1s)
  expect tab.texts(css(".print text")) == ["LRLRLRLRL · 8 dragons of 512 segments"]
  expect not tab.is_visible("Finding companions…")
}

test "a shuffle always changes the recipe, and can be undone and redone" {
  tab = open_tab("/?folds=LLLLLLLLL&companions=7")
  expect tab.is_disabled("Undo")
  for _ in 0..8 { tab.click("One fold fewer") }
  for side in ["right", "left", "right", "left", "right"] {
    tab.click("Shuffle")
    expect tab.is_visible("Fold 1: {side}")
  }

  tab.click("Undo")
  expect tab.is_visible("Fold 1: left")
  tab.click("Redo")
  expect tab.is_visible("Fold 1: right") and tab.is_disabled("Redo")
}

test "a shuffle can flip any of the folds" {
  tab = open_tab("/?folds=LLLL&companions=0")
  var flipped = Set<Int>()
  for _ in 0..20 {
    tab.click("Shuffle")
    flipped.extend([1, 2, 3, 4].filter(number => tab.is_visible("Fold {number}: right")))
  }

  expect flipped.size == 4
}

test "the picture on fold n has 2ⁿ segments" {
  tab = open_tab("/?folds=LRRLRLLLRLRR&companions=0")
  for number in 1..=12 {
    points = tab.attribute(css(".round:nth-child({number}) polyline"), "points") else ""
    expect points.words().list().size == 2 * ((1 << number) + 1)
  }
}
