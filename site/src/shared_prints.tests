// Links have been shared, so each has to go on giving the print that it gives today.
import test_tabs { open_tab }
import ./drawing

test "a link that leaves out the width has the same inks, paper and width as ever" with test_tabs {
  tab = open_tab("/?folds=L&companions=1&theme=lagoon&color=flat")
  tab.click("Save SVG")
  file = tab.downloads()[0].text()
  for dragons in [drawing.on_screen(tab), drawing.in_file(file)] {
    expect dragons.flat_map(dragon => dragon.bands.map(band => band.color))
      == ["#58efc4", "#ff9f7d"]
  }

  expect drawing.attribute(tab, ".print rect", "fill") == "#06242b"
  expect drawing.first_attribute(file, "fill") == "#06242b"

  // A segment is 1,000 long.
  expect drawing.attribute(tab, ".framed", "stroke-width") == "300"
  expect drawing.first_attribute(file, "stroke-width") == "300"
}
