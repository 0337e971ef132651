// Works the page as a visitor would, for the tests that open it.
import test_tabs { BrowserTab, css, open_blank_tab, wait }
import ./helpers { parameter }

pub data Device { width: Int, height: Int, has_touch: Bool = false }

// Opens a link on its Fold, Nest, Color or Paper tab, once any fill is ready.
pub fn open_on(step: Str, query: Str, device: Device? = none) -> BrowserTab {
  tab = open_blank_tab()
  if device is some(it) {
    if it.has_touch { tab.add_touch_screen() }
    tab.resize(it.width, it.height)
  }

  tab.visit("/?{query}")
  tab.click(step)
  wait(100ms)
  tab
}

pub fn open_workbench(query: Str) -> BrowserTab {
  tab = open_on("Nest", query)
  tab.click("Fit the next one by hand")
  tab
}

// Clicks a control, and waits for the search, the fill and the address to catch up.
pub fn press(tab: BrowserTab, control: Str) {
  tab.click(control)
  wait(1s)
}

// Presses Save SVG, and gives the file's text.
pub fn saved(tab: BrowserTab) -> Text {
  tab.click("Save SVG")
  (tab.downloads().last() else panic("nothing was saved")).text()
}

pub fn in_address(tab: BrowserTab, name: Str) -> Text { parameter(tab.address(), name) }

// Each row's turn, tried, refused and corners, in the Winners table.
pub fn rows(tab: BrowserTab) -> List<Text> {
  tab.texts(css("tbody td:not(:first-child)")).chunks(4).map(cells => cells.join(" "))
}
