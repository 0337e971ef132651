import test_tabs { css, open_tab, wait }
import ./browsing { in_address, open_on }

with test_tabs

test "a reload keeps the print" {
  tab = open_tab("/?folds=LLL&companions=1&theme=woodblock")
  tab.click("Fold 3: left")
  wait(1s)
  tab.reload()
  expect tab.texts(css(".print text")) == ["LLR · 2 dragons of 8 segments"]
  expect tab.attribute(css(".print rect"), "fill") == "#f6eedc"
}

test "a reload straight after a change keeps that change" {
  tab = open_tab("/?folds=LLL&companions=1")
  wait(1s)
  tab.click("Fold 3: left")
  wait(100ms)
  tab.reload()
  expect tab.texts(css(".print text")) == ["LLR · 2 dragons of 8 segments"]
}

// In each tenth of a second, the strip is widened or it's left alone.
type Ticks = List<Bool> where it.size <= 40

test "at any pace, the address keeps up, without changing too often for a browser" (ticks: Ticks) {
  tab = open_on("Color", "folds=L&companions=0&width=10")
  wait(1s)

  var asked = List.filled(8, 10), written = List.filled(8, 10)
  for is_widened in ticks {
    now = asked.size
    asked.push(asked[now - 1] + if is_widened { 1 } else { 0 })
    if is_widened { tab.type("Strip width", "{asked[now]}") }
    wait(100ms)
    written.push(in_address(tab, "width").to_int() else panic("no width"))

    // It's never half a second behind, and the first change after a rest doesn't wait at all.
    expect written[now] >= asked[now - 3]
    if asked[now - 1] == asked[now - 8] { expect written[now] == asked[now] }
    expect Set.of(written[now - 3..]).size <= 2
  }
}
