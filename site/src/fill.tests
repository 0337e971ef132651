import ./field { Measurements }
import ./grid { Point }
import ./helpers { blocked_tips, nest_of, numbered_recipe, paper_in, place_text, plan_in }
import ./model
import ./plan { Plan }
import ./search { Reach }
import ./style { assign_inks }

// The nest that a link gives once it's filled, and how many dragons it had before.
fn filled(query: Str) -> (Nest, Int) {
  nest = plan_in(query).arrange().nest
  paper = paper_in(query)
  chosen = Measurements(nest, paper.layout()).field(paper.segment) else panic("no length suits")
  (fill(nest, chosen.points), nest.poses.size)
}

test "the first fillers of a small dragon, and the corners that they touch" {
  (full, _) = filled("folds=LLL&companions=0&paper=a4&segment=20")
  expect full.poses[1..4].map(place_text) == ["2.-2.-2", "2.-2.-4", "0.0.-2"]
  expect [1, 2, 3].map(i => full.first(i).corners_touched(full.poses[i])) == [5, 3, 5]
}

test "the first filler of the longest dragon touches 419 corners" {
  set_time_limit(120s)
  (full, _) = filled("folds=LLLLLLLLLLLL&companions=0&paper=a3&segment=2")
  expect full.poses.size == 7 and place_text(full.poses[1]) == "2.-64.0"
  expect full.first(1).corners_touched(full.poses[1]) == 419
}

test "sheets have the fillers that were worked out for them" {
  set_time_limit(120s)
  (query, count, first, last) = each(
    ("folds=LLL&companions=0&paper=a4&segment=20", 17, "2.-2.-2", "0.3.5"),
    ("folds=LLL&companions=0&paper=a4&orientation=landscape&segment=20", 17, "", "0.-4.3"),
    ("folds=LLLLLL&paper=a4&segment=4", 76, "1.4.-4", "2.20.-20"),
    ("folds=LLLLLL&paper=letter&orientation=landscape&caption=off&segment=4", 72, "", "3.-20.20"),
    ("{blocked_tips}&reach=tips&paper=a4&segment=15", 33, "2.-3.-5", ""),
    ("{blocked_tips}&reach=nearby&paper=a4&segment=15", 32, "0.2.-1", ""),
    ("paper=a4", 10, "", ""),
    ("paper=a4&orientation=landscape&caption=off", 2, "", ""),
    ("folds=L&companions=0&paper=a4", 304, "", ""),
    ("companions=15&paper=a3", 16, "1.80.-16", ""),
    ("folds=LRRRRRRR&paper=a3&segment=2", 164, "", "0.-40.88"),
  )

  (full, before) = filled(query)
  fillers = full.poses[before..].map(place_text)
  expect fillers.size == count
  expect (first == "" or fillers[0] == first) and (last == "" or fillers[count - 1] == last)
}

type Folds = Int where 1 <= it <= 5
type Few = Int where 0 <= it <= 4

test "the fillers are those of a slow search, and the nest keeps its places and inks" (
  folds: Folds,
  number: u8,
  companions: Few,
  reach: Reach,
  spare: (Few, Few, Few, Few),
) {
  recipe = numbered_recipe(folds, number)
  nest = Plan { recipe, companions, reach }.arrange().nest
  own = nest.span()
  low = Point { x: own.low.x - spare.0, y: own.low.y - spare.1 }
  high = Point { x: own.high.x + spare.2, y: own.high.y + spare.3 }

  full = fill(nest, Span { low, high })
  expect full.poses == nest.poses + model.slow_fill(recipe, nest.poses, low, high)
  expect assign_inks(full)[..nest.poses.size] == assign_inks(nest)
}

test "a field that only the dragon itself fits has no fillers" {
  nest = nest_of("LLLL")
  expect fill(nest, nest.span()).poses == nest.poses
}
