import test_tabs { BrowserTab, open_tab }
import ./drawing { DrawnDragon }
import ./helpers { recipe_of }
import ./link
import ./model
import ./plan { Plan }
import ./style { Style, assign_inks }

with test_tabs

// These run from the smallest print to the largest, with each search and each coloring.
fn each_print() -> (Plan, Style) {
  each(
    (Plan { recipe: recipe_of("R"), companions: 0 }, Style {}),
    (
      Plan { recipe: recipe_of("LRL"), companions: 15, reach: :tips },
      Style { coloring: :flat, rounding: 0 },
    ),
    (
      Plan { recipe: recipe_of("RLLRLRR"), companions: 7, reach: :anywhere },
      Style { coloring: :rainbow, rounding: 1 },
    ),
    (
      Plan { recipe: recipe_of("LRRLRLLLRLRR"), companions: 15 },
      Style { theme: :sorbet, rounding: 65 },
    ),
  )
}

fn open_print(wanted: Plan, look: Style) -> BrowserTab {
  open_tab("/{link.address(wanted, look).text()}")
}

fn expect_the_rules(dragons: [DrawnDragon], wanted: Plan) {
  strips = dragons.map(dragon => dragon.corners())
  segments = 1 << wanted.recipe.folds.size
  expect strips.map(strip => strip.size - 1) == List.filled(wanted.companions + 1, segments)
  expect Set.of(strips.flat_map(strip => model.edges(strip))).size == strips.size * segments

  // Each is the recipe's dragon, in the place that won.
  shape = model.strip(wanted.recipe)
  for i, pose in wanted.arrange().nest.poses {
    expect strips[i] == shape.map(point => pose.apply(point))
  }
}

test "on the screen and in the file, every dragon has its 2ⁿ segments, and no edge is shared" {
  set_time_limit(120s)
  (wanted, look) = each_print()
  tab = open_print(wanted, look)
  shown = drawing.on_screen(tab)
  expect_the_rules(shown, wanted)
  for i, ink in assign_inks(wanted.arrange().nest) {
    strokes = shown[i].bands.map(band => band.color)
    expect strokes == look.band_colors(ink, strokes.size).map(color => "{color}")
  }

  tab.click("Save SVG")
  saved = drawing.in_file(tab.downloads()[0].text())
  expect_the_rules(saved, wanted)
  expect saved == shown
}

test "while they unfold, the dragons keep their creases, places and inks" {
  tab = open_print(Plan { recipe: recipe_of("LRLL"), companions: 15 }, Style { rounding: 60 })
  finished = drawing.on_screen(tab)
  tab.type("How the creases open", each("Fold by fold", "All at once"))
  for step in [0, 30, 100, 150, 199] {
    tab.type("How far unfolded", "{step}")
    opening = drawing.on_screen(tab)
    for i, dragon in opening {
      expect dragon.transform == finished[i].transform
      expect dragon.bands.map(band => band.color) == finished[i].bands.map(band => band.color)
      expect dragon.bands.sum(band => band.path.bytes.count(byte => byte == 'Q')) == 15
    }

    // The newest is still opening, and so may be the one before it.
    (newest, settled) = (opening.size - 1, max(opening.size - 2, 0))
    expect opening[..settled] == finished[..settled] and opening[newest] != finished[newest]
  }

  expect drawing.on_screen(tab).size == 16
}
