import test_tabs { css }
import ./browsing { open_on }

with test_tabs

test "each slider has its limits, and its heading gives its value" {
  (step, heading, least, most, shown) = each(
    ("Nest", "Companions", "0", "15", "2"),
    ("Color", "Rounded corners", "0", "100", "40%"),
    ("Color", "Strip width", "10", "100", "55%"),
    ("Paper", "Segment length", "2", "20", "7 mm"),
  )

  tab = open_on(step, "folds=L&companions=2&round=40&width=55&segment=7")
  expect tab.attribute(heading, "min") == least and tab.attribute(heading, "max") == most
  expect tab.texts(css("h2:has(+ [aria-label=\"{heading}\"]) output")) == [shown]
  expect tab.is_disabled(heading) == (step == "Paper")
}

test "in each row of options, just the one that was chosen is pressed" {
  (step, id, usual, other) = each(
    ("Nest", "reach", "Nearby", "Tip to tip"),
    ("Color", "coloring", "Shaded", "Rainbow"),
    ("Paper", "format", "A4", "Letter"),
    ("Paper", "orientation", "Portrait", "Landscape"),
  )

  tab = open_on(step, "folds=L&paper=a4")
  pressed = css("h2#{id} + [aria-labelledby=\"{id}\"] [aria-pressed=\"true\"]")
  expect tab.texts(pressed) == [usual]
  tab.click(other)
  expect tab.texts(pressed) == [other]
}
