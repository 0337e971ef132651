import ./dragon { Dragon }
import ./grid { Point, Pose, Turn }
import ./nest { Nest }
import ./recipe { Recipe }

pub fn recipe_of(letters: Str) -> Recipe { Recipe.parse(letters) else panic("not a recipe") }

pub fn nest_of(letters: Str) -> Nest { Nest(Dragon(recipe_of(letters))) }

pub fn pose_at(turn: Turn, x: Int, y: Int) -> Pose { Pose { turn, shift: Point { x, y } } }

// Every turn, with every shift of up to `distance` squares each way.
pub fn poses_within(distance: Int) -> List<Pose> {
  var poses = List<Pose>()
  for x in -distance..=distance {
    for y in -distance..=distance { poses.append(Turn.all.map(turn => pose_at(turn, x, y))) }
  }

  poses
}
