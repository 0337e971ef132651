import ./artwork { Artwork }
import ./drawing
import ./helpers { numbered_recipe, recipe_of }
import ./model
import ./plan { CompanionCount, Plan }
import ./search { Reach }
import ./sheet

type Folds = Int where 1 <= it <= 6

fn art_of(wanted: Plan) -> Artwork { Artwork(wanted.arrange().nest, sheet.screen) }

fn expect_all_on_the_sheet(art: Artwork, motion: Motion, steps: Int) {
  for step in 0..=steps {
    position = F64(step) / F64(steps)
    framing = sheet.screen.framing(shot(art, motion, position))
    for i, pose in art.poses {
      progress = art.timeline().progress(i, position)
      if i > 0 and progress == 0.0 { continue }
      strip = unfolding.strip(art.dragon.recipe, motion, progress)
      expect drawing.fits_sheet(model.placed(strip, pose), framing)
    }
  }
}

test "between the slider's positions too, every dragon is on the sheet" (
  folds: Folds,
  number: u8,
  companions: CompanionCount,
  reach: Reach,
  motion: Motion,
) {
  art = art_of(Plan { recipe: numbered_recipe(folds, number), companions, reach })
  expect_all_on_the_sheet(art, motion, 601)
}

test "the longest strips stay on the sheet" {
  set_time_limit(120s)
  recipe = recipe_of(each("LLLLLLLLLLLL", "LRLRLRRLLRRL"))
  art = art_of(Plan { recipe, companions: each(1, 3) })
  expect_all_on_the_sheet(art, each(Motion.all), 200)
}

// How far what's at a corner of the sheet goes, when one view gives way to another.
fn movement(from: Bounds, to: Bounds) -> F64 {
  (old_origin, old_side) = drawing.read_framing(sheet.screen.framing(from))
  (new_origin, new_side) = drawing.read_framing(sheet.screen.framing(to))
  [Vector {}, Vector { x: 1200.0, y: 1000.0 }]
      .map(corner => {
        way = new_origin + (corner - old_origin) * (new_side / old_side) - corner
        way.x.hypot(way.y)
      })
      .max()
    else panic("no corners")
}

// The quickest pull back moves the picture by some 3 of the sheet's 1,200 units in a millisecond.
test "the view never jumps, from the first moment to the finished print" (
  folds: Folds,
  number: u8,
  companions: CompanionCount,
  reach: Reach,
  motion: Motion,
) {
  art = art_of(Plan { recipe: numbered_recipe(folds, number), companions, reach })
  steps = (art.timeline().seconds() * 500.0).to_int() else panic("not a time")
  var last = shot(art, motion, 0.0)
  for step in 1..=steps {
    next = shot(art, motion, F64(step) / F64(steps))
    expect movement(last, next) < 8.0
    last = next
  }

  expect movement(last, Bounds.around_copies(art.dragon.points, art.poses)) < 0.05
}

test "until a companion is about to appear, the view stays close to the first dragon" {
  art = art_of(Plan { recipe: recipe_of("LRLRLRRL"), companions: 15 })
  motion = each(Motion.all)
  for position in [0.0, 0.1, 0.2] {
    strip = unfolding.strip(art.dragon.recipe, motion, art.timeline().progress(0, position))
    expect movement(shot(art, motion, position), Bounds.around(strip)) < 0.05
  }
}
