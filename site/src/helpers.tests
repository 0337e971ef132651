import ./dragon { Dragon }
import ./grid { Point, Pose, Turn }
import ./nest { Nest }
import ./recipe { Recipe }

pub fn recipe_of(letters: Str) -> Recipe { Recipe.parse(letters) else panic("not a recipe") }

pub fn nest_of(letters: Str) -> Nest { Nest(Dragon(recipe_of(letters))) }

pub fn pose_at(turn: Turn, x: Int, y: Int) -> Pose { Pose { turn, shift: Point { x, y } } }
