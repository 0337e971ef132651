// What's being made: the plan, the arrangement that was found for it, and the style.
import ./plan { Plan }
import ./recipe { Recipe, Side }
import ./style { Style, assign_inks }

pub var wanted = Plan { recipe: Recipe { folds: List.filled(9, Side.left) }, companions: 7 }
pub var look = Style {}

pub var arrangement = @wanted.arrange()

pub live inks = assign_inks(@arrangement.nest)
