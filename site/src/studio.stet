// What's being made: the plan, the arrangement that was found for it, and the style.
import worker
import extra/undo
import ./plan { Plan }
import ./recipe { Recipe, Side }
import ./style { Style, assign_inks }

pub var wanted = Plan { recipe: Recipe { folds: List.filled(9, Side.left) }, companions: 7 }
pub var look = Style {}
pub var history = undo.History<Plan>.new()

// This lags behind `wanted` while a search is running.
pub var arrangement = @wanted.arrange()

pub live is_searching = @arrangement.plan != @wanted
pub live inks = assign_inks(@arrangement.nest)

// The largest plans take about a second, so a worker keeps the controls responsive.
task search {
  restart on @wanted

  if not @is_searching { return }
  asked = @wanted
  @arrangement = await worker.run(() => asked.arrange()) else asked.arrange()
}

pub fn change_recipe(change: fn(edit Recipe)) {
  @history.change(edit @wanted, it => change(edit it.recipe))
}

pub fn shuffle() {
  // At least one bit is set, so the recipe always changes.
  count = @wanted.recipe.folds.size
  flips = 1 + Random.below((1 << count) - 1)
  change_recipe(it => {
    for round in 0..count {
      if (flips >> round) & 1 == 1 { it.flip(round) }
    }
  })
}

pub fn go_back() { @history.undo(edit @wanted) }

pub fn go_forward() { @history.redo(edit @wanted) }
