import test_tabs { css, open_tab, wait }
import ./drawing

with test_tabs

test "whatever is on the screen, only the finished print is printed" {
  tab = open_tab("/?folds=LLR&companions=2&paper={each("screen", "a4")}")
  finished = drawing.on_screen(tab)
  framing = drawing.attribute(tab, ".framed", "transform")
  tab.click("Nest")
  tab.click(each("Zoom in", "Unfold", "Copy 1", "Fit the next one by hand"))
  wait(100ms)

  tab.set_printing(true)
  expect drawing.on_screen(tab, inside: ".printout") == finished
  expect drawing.attribute(tab, ".printout .framed", "transform") == framing
  expect tab.count(css(".printout :is(.touches, .earlier, .later, .held)")) == 0
  expect tab.is_visible("LLR · 3 dragons of 8 segments") and not tab.is_visible("Nest")

  tab.set_printing(false)
  wait(100ms)
  expect tab.count(css(".printout")) == 0 and tab.is_visible("Nest")
}

test "the Print button waits for a search, and the browser's Print finishes it" {
  tab = open_tab("/?folds=LLL&companions=2")
  tab.click("Fold 1: left")
  expect tab.is_disabled("Print")
  tab.set_printing(true)
  expect tab.texts(css(".printout text")) == ["RLL · 3 dragons of 8 segments"]
  tab.set_printing(false)
  expect tab.is_enabled("Print")
}

test "the browser's Print finishes a fill" {
  tab = open_tab("/?folds=LLL&companions=0&paper=a4&segment=20")
  for control in ["Paper", "Fill the sheet"] { tab.click(control) }
  expect tab.is_disabled("Print")
  tab.set_printing(true)
  expect tab.count(css(".printout .dragon")) == 18
}
