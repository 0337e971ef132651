import test_tabs { css }
import ./browsing { open_on }

with test_tabs

test "the sliders round the corners and widen the strip" {
  tab = open_on("Color", "folds=L&companions=0")
  tab.type("Rounded corners", "0")
  expect tab.attribute(css(".dragon path"), "d") == "M0 0L1000 0L1000 -1000"
  tab.type("Rounded corners", "40")
  expect tab.attribute(css(".dragon path"), "d") == "M0 0L800 0Q1000 0 1000 -200L1000 -1000"
  tab.type("Strip width", "65")
  expect tab.attribute(css(".framed"), "stroke-width") == "650"
  expect tab.texts(css(".panel output")) == ["40%", "65%"]
}

test "the color follows the distance along the strip, unless it's flat" {
  tab = open_on("Color", "folds=LL&companions=1")
  tab.click("Woodblock")
  expect tab.attribute(css(".print rect"), "fill") == "#f6eedc"
  expect tab.texts(css(".legend span")) == ["Segment 1", "Segment 4"]

  // There are three bands, and only the middle one has its ink's middle color.
  (red, blue) = (css(`.dragon [stroke="#d9402aff"]`), css(`.dragon [stroke="#2a66a3ff"]`))
  expect (tab.count(red), tab.count(blue)) == (1, 1)
  expect tab.attribute(css(".dragon:first-child path:nth-child(2)"), "stroke") == "#d9402aff"
  tab.click("Flat")
  expect (tab.count(red), tab.count(blue)) == (3, 3)
  tab.click("Rainbow")
  expect tab.count(css(`.dragon :nth-child(2)[stroke="#a84577ff"]`)) == 2
}

test "nothing is offered that doesn't apply to the colors" {
  tab = open_on("Nest", "folds=LL&companions=2")
  expect tab.is_visible("Undo") and tab.count(css("tbody i")) == 2
  tab.click("Color")
  expect not tab.is_visible("Undo")
  tab.click("Rainbow")
  tab.click("Nest")
  expect tab.count(css("tbody i")) == 0
}

test "the legend has the first dragon's ink, and the table has each companion's" {
  tab = open_on("Color", "folds=LL&companions=1&theme=woodblock&color=flat")
  expect (tab.attribute(css(".legend i:first-child"), "style") else "").contains("rgb(217, 64, 42)")
  tab.click("Nest")
  expect (tab.attribute(css("tbody i"), "style") else "").contains("rgb(42, 102, 163)")
}
