// A plan is what someone asks for, and an arrangement is the nest that comes of it.
import ./dragon { Dragon }
import ./nest { Choice, Nest }
import ./recipe { Recipe }
import ./search { Reach }

pub const max_companions = 15

pub type CompanionCount = Int where 0 <= it <= max_companions

pub data Plan { recipe: Recipe, companions: CompanionCount, reach: Reach = :nearby }

pub type Arrangement {
  pub readonly plan: Plan,
  pub readonly nest: Nest,
  pub readonly choices: List<Choice>,
}
  // Each choice describes the companion that's really there.
  claim @nest.poses.size == @choices.size + 1
  claim every i, choice in @choices { choice.pose == @nest.poses[i + 1] }

pub fn Plan.arrange(self) -> Arrangement {
  claim result.nest.dragon.recipe == @recipe

  var nest = Nest(Dragon(@recipe))
  var choices = List<Choice>()
  for _ in 0..@companions {
    choice = nest.add_companion(search.candidates(nest, @reach)) else break
    choices.push(choice)
  }

  Arrangement { plan: self, nest, choices }
}
