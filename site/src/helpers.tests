import ./recipe { Recipe }

pub fn recipe_of(letters: Str) -> Recipe { Recipe.parse(letters) else panic("not a recipe") }
