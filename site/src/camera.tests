import ./artwork { Artwork }
import ./drawing
import ./helpers { numbered_recipe, recipe_of }
import ./model
import ./paper { Format, Orientation, Paper }
import ./plan { CompanionCount, Plan }
import ./search { Reach }

type Folds = Int where 1 <= it <= 6

fn art_of(wanted: Plan, stock: Paper = Paper {}) -> Artwork {
  Artwork(wanted.arrange().nest, stock.layout())
}

fn size_of(art: Artwork) -> Vector {
  Vector { x: F64(art.layout.width), y: F64(art.layout.height) }
}

fn expect_all_on_the_sheet(art: Artwork, motion: Motion, steps: Int) {
  outline = art.dragon.points.map(Vector.of)
  for step in 0..=steps {
    position = F64(step) / F64(steps)
    framing = art.layout.framing(shot(art, motion, position))
    for i, pose in art.poses {
      progress = art.timeline().progress(i, position)
      if i > 0 and progress == 0.0 { continue }
      strip = unfolding.strip(art.dragon.recipe, motion, progress)
      expect drawing.fits_sheet(model.placed(strip, pose), framing, size: size_of(art))
      if i > 0 {
        expect drawing.fits_sheet(model.placed(outline, pose), framing, size: size_of(art))
      }
    }
  }
}

test "between the slider's positions too, every dragon is on the sheet" (
  folds: Folds,
  number: u8,
  companions: CompanionCount,
  reach: Reach,
  motion: Motion,
  stock: Paper,
) {
  art = art_of(Plan { recipe: numbered_recipe(folds, number), companions, reach }, stock: stock)
  expect_all_on_the_sheet(art, motion, 601)
}

test "the longest strips stay on the sheet" {
  set_time_limit(120s)
  recipe = recipe_of(each("LLLLLLLLLLLL", "LRLRLRRLLRRL"))
  art = art_of(Plan { recipe, companions: each(1, 3) })
  expect_all_on_the_sheet(art, each(Motion.all), 200)
}

// How far what's at a corner of the sheet goes, when one view gives way to another. It's scaled to
// a sheet with the Screen's diagonal.
fn movement(art: Artwork, from: Bounds, to: Bounds) -> F64 {
  (old_origin, old_side) = drawing.read_framing(art.layout.framing(from))
  (new_origin, new_side) = drawing.read_framing(art.layout.framing(to))
  [Vector {}, size_of(art)]
      .map(corner => {
        way = new_origin + (corner - old_origin) * (new_side / old_side) - corner
        way.x.hypot(way.y) * 1200.0.hypot(1000.0) / size_of(art).x.hypot(size_of(art).y)
      })
      .max()
    else panic("no corners")
}

// The quickest pull back moves the picture by some 3 of the sheet's 1,200 units in a millisecond.
fn expect_no_jump(art: Artwork, motion: Motion) {
  steps = (art.timeline().seconds() * 500.0).to_int() else panic("not a time")
  var last = shot(art, motion, 0.0)
  for step in 1..=steps {
    next = shot(art, motion, F64(step) / F64(steps))
    expect movement(art, last, next) < 8.0
    last = next
  }

  expect movement(art, last, Bounds.around_copies(art.dragon.points, art.poses)) < 0.05
}

test "the view never jumps, from the first moment to the finished print" (
  folds: Folds,
  number: u8,
  companions: CompanionCount,
  reach: Reach,
  motion: Motion,
  stock: Paper,
) {
  art = art_of(Plan { recipe: numbered_recipe(folds, number), companions, reach }, stock: stock)
  expect_no_jump(art, motion)
}

// Their squares are so large that the margin is only a small part of one.
test "on real paper, the smallest prints stay on the sheet, and the view doesn't jump" {
  stock = Paper { format: each(Format.all), orientation: each(Orientation.all), has_caption: false }
  art = art_of(
    Plan { recipe: recipe_of(each("LL", "LLL", "LRL")), companions: each(0, 1) },
    stock: stock,
  )
  motion = each(Motion.all)
  expect_all_on_the_sheet(art, motion, 601)
  expect_no_jump(art, motion)
}

test "until a companion is about to appear, the view stays close to the first dragon" {
  art = art_of(Plan { recipe: recipe_of("LRLRLRRL"), companions: 15 })
  motion = each(Motion.all)
  for position in [0.0, 0.1, 0.2] {
    strip = unfolding.strip(art.dragon.recipe, motion, art.timeline().progress(0, position))
    expect movement(art, shot(art, motion, position), Bounds.around(strip)) < 0.05
  }
}
