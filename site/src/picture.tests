import test_tabs { BrowserTab, css, open_tab }
import ./browsing { saved }
import ./drawing { DrawnDragon }
import ./helpers { numbered_recipe, recipe_of }
import ./link
import ./model
import ./paper { Paper }
import ./plan { CompanionCount, Plan }
import ./search { Reach }
import ./style { Style, Theme, assign_inks }
import ./unfolding { Motion, Timeline }

with test_tabs

// These run from the smallest print to the largest, with each search and each coloring.
fn each_print() -> (Plan, Style) {
  each(
    (Plan { recipe: recipe_of("R"), companions: 0 }, Style {}),
    (
      Plan { recipe: recipe_of("LRL"), companions: 15, reach: :tips },
      Style { coloring: :flat, rounding: 0 },
    ),
    (
      Plan { recipe: recipe_of("RLLRLRR"), companions: 7, reach: :anywhere },
      Style { coloring: :rainbow, rounding: 1 },
    ),
    (
      Plan { recipe: recipe_of("LRRLRLLLRLRR"), companions: 15 },
      Style { theme: :sorbet, rounding: 65 },
    ),
  )
}

fn open_print(wanted: Plan, style: Style) -> BrowserTab {
  open_tab("/{link.address(wanted, style, :by_fold, Paper {}).text()}")
}

fn expect_the_rules(dragons: [DrawnDragon], wanted: Plan) {
  strips = dragons.map(dragon => dragon.corners())
  segments = 1 << wanted.recipe.folds.size
  expect strips.map(strip => strip.size - 1) == List.filled(wanted.companions + 1, segments)
  expect Set.of(strips.flat_map(strip => model.edges(strip))).size == strips.size * segments

  // Each is the recipe's dragon, in the place that won.
  shape = model.strip(wanted.recipe)
  for i, pose in wanted.arrange().nest.poses {
    expect strips[i] == shape.map(point => pose.apply(point))
  }
}

test "on the screen and in the file, every dragon has its 2ⁿ segments, and no edge is shared" {
  set_time_limit(120s)
  (wanted, style) = each_print()
  tab = open_print(wanted, style)
  shown = drawing.on_screen(tab)
  expect_the_rules(shown, wanted)
  for i, ink in assign_inks(wanted.arrange().nest) {
    strokes = shown[i].bands.map(band => band.color)
    expect strokes == style.band_colors(ink, strokes.size).map(color => "{color}")
  }

  in_file = drawing.in_file(saved(tab))
  expect_the_rules(in_file, wanted)
  expect in_file == shown
}

test "while they unfold, the dragons keep their creases, places and inks" {
  tab = open_print(Plan { recipe: recipe_of("LRLL"), companions: 15 }, Style { rounding: 60 })
  finished = drawing.on_screen(tab)
  tab.type("How the creases open", each("Fold by fold", "All at once"))
  for step in [0, 30, 100, 150, 199] {
    tab.type("How far unfolded", "{step}")
    opening = drawing.on_screen(tab)
    for i, dragon in opening {
      expect dragon.transform == finished[i].transform
      expect dragon.bands.map(band => band.color) == finished[i].bands.map(band => band.color)
      expect dragon.bands.sum(band => band.path.bytes.count(byte => byte == 'Q')) == 15
    }

    // The newest is still opening, and so may be the one before it.
    (newest, settled) = (opening.size - 1, max(opening.size - 2, 0))
    expect opening[..settled] == finished[..settled] and opening[newest] != finished[newest]
  }

  expect drawing.on_screen(tab).size == 16
}

test "the place that a copy is heading for is faintly outlined, just while it opens" {
  tab = open_print(Plan { recipe: recipe_of("LRL"), companions: 3 }, Style {})
  places = drawing.on_screen(tab).map(dragon => dragon.corners())
  for (step, opening) in [
    (60, List<Int>()),
    (110, [1]),
    (130, [1, 2]),
    (160, [2, 3]),
    (199, [3]),
    (200, []),
  ] {
    tab.type("How far unfolded", "{step}")
    expect drawing.destinations(tab) == opening.map(copy_number => places[copy_number])
  }

  tab.type("How far unfolded", "110")
  expect drawing.attribute(tab, "g:has(> .destination)", "stroke-opacity") == "0.2"
}

test "whether it's tall or wide, a nest fills the sheet and stays inside the margins" {
  var shapes = Set<Text>()
  for (letters, companions) in [("LLLL", 2), ("LRLR", 5), ("RRL", 9), ("LLLLL", 0)] {
    tab = open_print(Plan { recipe: recipe_of(letters), companions, reach: :anywhere }, Style {})
    framing = drawing.attribute(tab, ".framed", "transform")
    corners = drawing.on_screen(tab).flat_map(dragon => dragon.corners())
    xs = corners.map(corner => drawing.on_sheet(corner, framing).0).sorted()
    ys = corners.map(corner => drawing.on_sheet(corner, framing).1).sorted()
    (left, right, top, bottom) = (xs[0], xs[xs.size - 1], ys[0], ys[ys.size - 1])
    expect left > 50.0 and right < 1150.0 and top > 50.0 and bottom < 910.0

    (across, down) = ((right - left) / 1100.0, (bottom - top) / 860.0)
    expect max(across, down) > 0.8
    shapes.add(if across > down { "wide" } else { "tall" })
  }

  expect shapes.size == 2
}

test "the file's sheet, pen and caption are the screen's, and its tags are closed" {
  tab = open_print(Plan { recipe: recipe_of("L"), companions: 1 }, Style { theme: each(Theme.all) })
  expect drawing.attribute(tab, ".print", "viewBox") == "0 0 1200 1000"
  expect drawing.attribute(tab, ".framed", "fill") == "none"

  tags = saved(tab).split('<').list()[1..].map(rest => Text(rest.cut('>').0))
  expect tags.map(tag => "{tag.cut(' ').0}{if tag.ends_with("/") { "/" } else { "" }}").join(" ")
    == "svg rect/ g g path/ /g g path/ /g /g text /text /svg"
  expect drawing.first_attribute(tags[0], "xmlns") == "http://www.w3.org/2000/svg"

  for (tag, selector, names) in [
    (0, ".print", "viewBox"),
    (1, ".print rect", "width height fill"),
    (2, ".framed", "transform fill stroke-width stroke-linecap stroke-miterlimit"),
    (10, ".print text", "x y text-anchor letter-spacing font-family font-size fill"),
  ] {
    for name in names.words() {
      expect drawing.first_attribute(tags[tag], name) == drawing.attribute(tab, selector, name)
    }
  }
}

test "at each of the slider's positions, the browser draws every strip on the sheet" {
  set_time_limit(120s)
  tab = open_tab(
    each(
      "/?folds=RLRRLL&companions=1&reach=anywhere",
      "/?folds=LRLRLRRLLR&companions=3&reach=nearby",
    )
  )

  tab.type("How the creases open", each("Fold by fold", "All at once"))
  paper = tab.bounding_box(css(".print rect"))
  for step in 0..=200 {
    tab.type("How far unfolded", "{step}")
    for box in tab.bounding_boxes(css(".dragon")) {
      expect box.x > paper.x and box.x + box.width < paper.x + paper.width
      expect box.y > paper.y and box.y + box.height < paper.y + paper.height
    }
  }
}

type Folds = Int where 1 <= it <= 8

test "whatever the plan, each dragon that's unfolding is wholly on the sheet" (
  folds: Folds,
  number: u8,
  companions: CompanionCount,
  reach: Reach,
  motion: Motion,
) {
  wanted = Plan { recipe: numbered_recipe(folds, number), companions, reach }
  poses = wanted.arrange().nest.poses
  tab = open_print(wanted, Style {})
  tab.type("How the creases open", motion.label)
  for step in Int(number) % 40..200 by 40 {
    tab.type("How far unfolded", "{step}")
    framing = drawing.attribute(tab, ".framed", "transform")
    for i in 0..tab.count(css(".dragon")) {
      progress = Timeline { folds, companions }.progress(i, F64(step) / 200.0)
      strip = unfolding.strip(wanted.recipe, motion, progress)
      expect drawing.fits_sheet(model.placed(strip, poses[i]), framing)
    }
  }
}
