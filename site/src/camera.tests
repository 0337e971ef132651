import ./artwork { Artwork }
import ./drawing
import ./helpers { art_of, numbered_recipe, recipe_of }
import ./model
import ./paper { Format, Orientation, Paper }
import ./plan { CompanionCount, Plan }
import ./search { Reach }

type Folds = Int where 1 <= it <= 6

fn size_of(art: Artwork) -> Vector {
  Vector { x: F64(art.layout.width), y: F64(art.layout.height) }
}

fn expect_all_on_the_sheet(art: Artwork, motion: Motion, steps: Int) {
  camera = Camera(art, motion)
  outline = art.dragon.points.map(Vector.of)
  for step in 0..=steps {
    position = F64(step) / F64(steps)
    framing = art.layout.framing(camera.shot(position))
    for i, pose in art.poses {
      progress = art.timeline().progress(i, position)
      if i > 0 and progress == 0.0 { continue }
      strip = unfolding.strip(art.dragon.recipe, motion, progress)
      expect drawing.fits_sheet(model.placed(strip, pose), framing, size: size_of(art))
      if i > 0 {
        expect drawing.fits_sheet(model.placed(outline, pose), framing, size: size_of(art))
      }
    }
  }
}

test "between the slider's positions too, every dragon is on the sheet" (
  folds: Folds,
  number: u8,
  companions: CompanionCount,
  reach: Reach,
  motion: Motion,
  paper: Paper,
) {
  art = art_of(Plan { recipe: numbered_recipe(folds, number), companions, reach }, paper: paper)
  expect_all_on_the_sheet(art, motion, 601)
}

test "the longest strips stay on the sheet" {
  set_time_limit(120s)
  recipe = recipe_of(each("LLLLLLLLLLLL", "LRLRLRRLLRRL"))
  art = art_of(Plan { recipe, companions: each(1, 3) })
  expect_all_on_the_sheet(art, each(Motion.all), 200)
}

// How far what's at a corner of the sheet goes, when one view gives way to another. It's scaled to
// a sheet with the Screen's diagonal.
fn movement(art: Artwork, from: Bounds, to: Bounds) -> F64 {
  (old_origin, old_side) = drawing.read_framing(art.layout.framing(from))
  (new_origin, new_side) = drawing.read_framing(art.layout.framing(to))
  [Vector {}, size_of(art)]
      .map(corner => {
        way = new_origin + (corner - old_origin) * (new_side / old_side) - corner
        way.x.hypot(way.y) * 1200.0.hypot(1000.0) / size_of(art).x.hypot(size_of(art).y)
      })
      .max()
    else panic("no corners")
}

// The quickest pull back moves the picture by some 3 of the sheet's 1,200 units in a millisecond.
fn expect_no_jump(art: Artwork, motion: Motion) {
  steps = (art.timeline().seconds() * 500.0).to_int() else panic("not a time")
  camera = Camera(art, motion)
  var last = camera.shot(0.0)
  for step in 1..=steps {
    next = camera.shot(F64(step) / F64(steps))
    expect movement(art, last, next) < 8.0
    last = next
  }

  expect movement(art, last, art.bounds) < 0.05
}

test "the view never jumps, from the first moment to the finished print" (
  folds: Folds,
  number: u8,
  companions: CompanionCount,
  reach: Reach,
  motion: Motion,
  paper: Paper,
) {
  art = art_of(Plan { recipe: numbered_recipe(folds, number), companions, reach }, paper: paper)
  expect_no_jump(art, motion)
}

// Their squares are so large that the margin is only a small part of one.
test "on real paper, the smallest prints stay on the sheet, and the view doesn't jump" {
  paper = Paper { format: each(Format.all), orientation: each(Orientation.all), has_caption: false }
  art = art_of(
    Plan { recipe: recipe_of(each("LL", "LLL", "LRL")), companions: each(0, 1) },
    paper: paper,
  )
  motion = each(Motion.all)
  expect_all_on_the_sheet(art, motion, 601)
  expect_no_jump(art, motion)
}

test "until a companion is about to appear, the view stays close to the first dragon" {
  art = art_of(Plan { recipe: recipe_of("LRLRLRRL"), companions: 15 })
  motion = each(Motion.all)
  camera = Camera(art, motion)
  for position in [0.0, 0.1, 0.2] {
    strip = unfolding.strip(art.dragon.recipe, motion, art.timeline().progress(0, position))
    expect movement(art, camera.shot(position), Bounds.around(strip)) < 0.05
  }
}

test "the fullest sheets, and one with no room for a filler, are never cut off and never jump" {
  set_time_limit(120s)
  (letters, companions, format, segment, fillers) = each(
    ("LLLLLL", 3, Format.a4, 4, 76),
    ("LRRRRRRR", 3, :a3, 2, 164),
    ("LLLLLLLLLLLL", 0, :a3, 2, 6),
    ("L", 0, :a4, 3, 304),
    ("LLLLLLL", 0, :a4, 20, 0),
  )

  paper = Paper { format, has_fill: true, segment }
  art = art_of(Plan { recipe: recipe_of(letters), companions }, paper: paper)
  expect art.has_field and art.fillers == fillers
  motion = each(Motion.all)
  expect_all_on_the_sheet(art, motion, 200)
  if letters.size <= 7 { expect_no_jump(art, motion) }
}

test "the view holds still while fillers open" {
  paper = Paper { format: :a4, has_fill: true, segment: 4 }
  art = art_of(Plan { recipe: recipe_of("LLLLLL"), companions: 3 }, paper: paper)
  camera = Camera(art, each(Motion.all))
  for step in 100..=190 {
    expect art.timeline().caption(:by_fold, F64(step) / 200.0).starts_with("Filler")
    expect movement(art, camera.shot(0.5), camera.shot(F64(step) / 200.0)) < 1.0
  }
}

test "the view doesn't jump for a long strip either, whose outline needs much more room" {
  set_time_limit(120s)
  paper = Paper { format: each(Format.screen, :a3), has_fill: true }
  wanted = Plan { recipe: recipe_of("LRRRRRRRR"), companions: each(1, 15), reach: :tips }
  expect_no_jump(art_of(wanted, paper: paper), each(Motion.all))
}
