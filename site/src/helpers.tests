// What the tests share, apart from working the page, which is in browsing.tests.
import ./artwork { Artwork }
import ./dragon { Dragon }
import ./field { Measurements }
import ./grid { Point, Pose, Turn }
import ./link
import ./nest { Nest }
import ./paper { Paper }
import ./plan { Plan }
import ./recipe { Recipe, Side }

// Each of these three kept copies wins fairly with Tip to tip, and together they leave no room at
// any tip. The query ends with them, so that a test can add a fourth.
pub const blocked_tips = "folds=LLL&hand=1.1.-2.1_2.3.-1.-2_3.2.-3.-1"

pub fn recipe_of(letters: Str) -> Recipe { Recipe.parse(letters) else panic("not a recipe") }

// The numbers below two to the power `folds` give every recipe of that length.
pub fn numbered_recipe(folds: Int, number: Int) -> Recipe {
  Recipe { folds: List.filled_by(folds, i => Side.all[(number >> i) & 1]) }
}

pub fn nest_of(letters: Str) -> Nest { Nest(Dragon(recipe_of(letters))) }

pub fn pose_at(turn: Turn, x: Int, y: Int) -> Pose { Pose { turn, shift: Point { x, y } } }

// A place as a link gives it. This isn't link.stet's own, since the tests check that by this.
pub fn place_text(pose: Pose) -> Text { "{Int(pose.turn)}.{pose.shift.x}.{pose.shift.y}" }

// Every turn, with every shift of up to `distance` squares each way.
pub fn poses_within(distance: Int) -> List<Pose> {
  var poses = List<Pose>()
  for x in -distance..=distance {
    for y in -distance..=distance { poses.append(Turn.all.map(turn => pose_at(turn, x, y))) }
  }

  poses
}

// One part of an address, or of just its query.
pub fn parameter(address: Str, name: Str) -> Text {
  query = address.cut('?').1 else address
  query.split('&').list().filter_map(part => part.strip_prefix("{name}=")).first() else ""
}

pub fn plan_in(address: Str) -> Plan { link.read_plan(name => parameter(address, name)) }

pub fn paper_in(address: Str) -> Paper { link.read_paper(name => parameter(address, name)) }

// The finished print, worked out in one go with none of the page's state.
pub fn art_of(wanted: Plan, paper: Paper = Paper {}) -> Artwork {
  (nest, layout) = (wanted.arrange().nest, paper.layout())
  if paper.has_fill
      and layout.is_real
      and Measurements(nest, layout).field(paper.segment) is some(chosen) {
    return Artwork.filled(nest, layout, chosen)
  }

  Artwork(nest, layout)
}
