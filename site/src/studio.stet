// What's being made: the plan, the arrangement that was found for it, and the style.
import router
import worker
import extra/undo
import ./link
import ./plan { Plan }
import ./recipe { Recipe }
import ./style { Style, assign_inks }

pub var wanted = link.read_plan(name => router.query(name) else "")
pub var look = link.read_style(name => router.query(name) else "")
pub var history = undo.History<Plan>.new()

// This lags behind `wanted` while a search is running.
pub var arrangement = @wanted.arrange()

pub live is_searching = @arrangement.plan != @wanted
pub live inks = assign_inks(@arrangement.nest)

// The largest plans take about a second, so a worker keeps the controls responsive.
task search {
  restart on @wanted

  if not @is_searching { return }
  asked = @wanted
  @arrangement = await worker.run(() => asked.arrange()) else asked.arrange()
}

// Browsers limit how often the address may change, so this waits for a slider to come to rest.
task keep_address {
  restart on @wanted, @look

  await sleep(300ms)
  update_address()
}

pub fn update_address() { router.replace(link.address(@wanted, @look)) }

pub fn change_look(change: fn(edit Style)) { change(edit @look) }

pub fn change_recipe(change: fn(edit Recipe)) {
  @history.change(edit @wanted, it => change(edit it.recipe))
}

pub fn shuffle() {
  // At least one bit is set, so the recipe always changes.
  count = @wanted.recipe.folds.size
  flips = 1 + Random.below((1 << count) - 1)
  change_recipe(it => {
    for round in 0..count {
      if (flips >> round) & 1 == 1 { it.flip(round) }
    }
  })
}

pub fn go_back() { @history.undo(edit @wanted) }

pub fn go_forward() { @history.redo(edit @wanted) }
