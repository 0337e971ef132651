import ./dragon { Dragon }
import ./grid { Point, Pose, Turn }
import ./nest { Nest }
import ./recipe { Recipe, Side }

pub fn recipe_of(letters: Str) -> Recipe { Recipe.parse(letters) else panic("not a recipe") }

// The numbers below two to the power `folds` give every recipe of that length.
pub fn numbered_recipe(folds: Int, number: Int) -> Recipe {
  Recipe { folds: List.filled_by(folds, i => Side.all[(number >> i) & 1]) }
}

pub fn nest_of(letters: Str) -> Nest { Nest(Dragon(recipe_of(letters))) }

pub fn pose_at(turn: Turn, x: Int, y: Int) -> Pose { Pose { turn, shift: Point { x, y } } }

// Every turn, with every shift of up to `distance` squares each way.
pub fn poses_within(distance: Int) -> List<Pose> {
  var poses = List<Pose>()
  for x in -distance..=distance {
    for y in -distance..=distance { poses.append(Turn.all.map(turn => pose_at(turn, x, y))) }
  }

  poses
}

pub fn parameter(link: Str, name: Str) -> Text {
  link[1..].split('&').list().filter_map(part => part.strip_prefix("{name}=")).first() else ""
}
