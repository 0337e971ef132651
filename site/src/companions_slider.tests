import test_tabs { BrowserTab, open_tab }
import ./browsing { open_on }

with test_tabs

test "one undo takes back a whole slide" {
  tab = open_on("Nest", "folds=LLL&companions=2")
  for count in 3..=9 { tab.type("Companions", "{count}") }
  tab.click("Undo")
  expect tab.value("Companions") == "2" and tab.is_disabled("Undo")
  tab.type("Companions", "5")
  expect tab.is_disabled("Redo") and not tab.is_disabled("Undo")
}

test "a slide that ends where it began leaves nothing to undo, and keeps what there is to redo" {
  tab = open_tab("/?folds=LLL&companions=2")
  for control in ["Nest", "Tip to tip", "Undo"] { tab.click(control) }
  for count in [3, 2] { tab.type("Companions", "{count}") }
  expect tab.is_disabled("Undo") and tab.is_enabled("Redo")
}

// These presses leave the focus on the slider, as a screen reader's may.
test "any other edit of the plan ends a slide, even one that leaves the plan as it was" {
  tab = open_on("Nest", "folds=L")
  tab.type("Companions", "5")
  for control in each("Nearby", "Undo/Redo").split('/') { tab.fire_event(control, "click") }
  expect tab.is_focused("Companions")
  tab.type("Companions", "7")
  expect tab.value("Companions") == "7"
  for count in ["5", "3"] {
    tab.click("Undo")
    expect tab.value("Companions") == count
  }
}

test "two drags of the slider are two steps to undo" {
  tab = open_on("Nest", "folds=L&companions=2")
  slider = tab.bounding_box("Companions")
  for end in [slider.width - 2.0, 2.0] {
    tab.point_at("Companions", slider.width / 2.0, slider.height / 2.0)
    tab.pointer_down()
    tab.point_at("Companions", end, slider.height / 2.0)
    tab.pointer_up()
  }

  for count in ["15", "2"] {
    tab.click("Undo")
    expect tab.value("Companions") == count
  }
}

// Where the slider's thumb is for this many companions. It's 16 pixels across.
fn thumb(tab: BrowserTab, count: Int) -> (F64, F64) {
  slider = tab.bounding_box("Companions")
  (8.0 + (slider.width - 16.0) * F64(count) / 15.0, slider.height / 2.0)
}

fn point_at_count(tab: BrowserTab, count: Int) {
  (x, y) = thumb(tab, count)
  tab.point_at("Companions", x, y)
}

fn companions(tab: BrowserTab) -> Int { tab.value("Companions").to_int() else panic("no number") }

fn drag_to(tab: BrowserTab, count: Int) {
  from = companions(tab)
  point_at_count(tab, from)
  tab.pointer_down()
  for passed in [(from + count) / 2, count] { point_at_count(tab, passed) }
  tab.pointer_up()
}

// Presses Undo or Redo for as long as it can be, and gives the companions after each press.
fn retrace(tab: BrowserTab, button: Str) -> List<Int> {
  var counts = List<Int>()
  while tab.is_enabled(button) {
    tab.click(button)
    counts.push(companions(tab))
  }

  counts
}

test "keys that are pressed after a drag are a step of their own" {
  (key, presses, last) = each(("right", 1, 9), ("left", 5, 3))
  tab = open_on("Nest", "folds=LLLL")
  drag_to(tab, 8)
  for _ in 0..presses { tab.press(key) }
  expect companions(tab) == last
  expect retrace(tab, "Undo") == [8, 3]
  expect retrace(tab, "Redo") == [8, last]
}

test "a drag that comes after keys is a step of its own" {
  tab = open_on("Nest", "folds=LLLL")
  for _ in 0..2 { tab.press_in("Companions", "right") }
  drag_to(tab, 8)
  expect companions(tab) == 8 and retrace(tab, "Undo") == [5, 3]
}

test "a change with no key, such as a screen reader's, doesn't join the drag before it" {
  tab = open_on("Nest", "folds=LLLL")
  drag_to(tab, 8)
  tab.type("Companions", "9")
  expect retrace(tab, "Undo") == [8, 3]
}

type Gesture = drag | click | swipe | canceled_swipe | keys | held_key | key_in_drag

// Adds two companions, and gives the number that each of its steps began with.
fn Gesture.make(self, tab: BrowserTab) -> List<Int> {
  from = companions(tab)
  match self {
    :drag => drag_to(tab, from + 2)
    :click => {
      point_at_count(tab, from + 2)
      tab.pointer_down()
      tab.pointer_up()
    }
    :swipe | :canceled_swipe => {
      ((start, y), (end, _)) = (thumb(tab, from), thumb(tab, from + 2))
      tab.finger_down("Companions", start, y)
      tab.finger_move("Companions", end, y)
      if self == :swipe { tab.finger_up() } else { tab.cancel_touch() }
    }

    // A mouse that only passes over the slider doesn't end a run of keys.
    :keys => for key in ["right", "up"] {
      tab.press_in("Companions", key)
      point_at_count(tab, companions(tab))
    }
    :held_key => {
      tab.focus("Companions")
      tab.key_down("right")
      tab.key_repeat("right")
      tab.key_up("right")
    }
    :key_in_drag => {
      point_at_count(tab, from + 3)
      tab.pointer_down()
      tab.press("right")
      point_at_count(tab, from + 2)
      tab.pointer_up()
    }
  }

  expect companions(tab) == from + 2
  if self == :key_in_drag { [from, from + 3, from + 4] } else { [from] }
}

test "however the slider is moved and then moved again, Undo takes back one drag or run of keys" {
  set_time_limit(2m)
  first = each(Gesture.all)
  tab = open_on("Nest", "folds=L")
  for second in Gesture.all {
    var steps = first.make(tab)
    later = second.make(tab)
    is_one_run = [first, second].all(gesture => gesture is :keys | :held_key)
    if not is_one_run { steps.append(later) }
    expect (second, retrace(tab, "Undo")) == (second, steps.reversed())
  }
}
