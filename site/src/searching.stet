// Finds the nest for the plan that's wanted.
import worker
import ./pick
import ./plan { Arrangement }
import ./studio

// This lags behind the plan that's wanted while a search is running.
pub var arrangement = studio.wanted.arrange()

pub live is_running = @arrangement.plan != studio.wanted

// The largest plans take about a second, so a worker keeps the controls responsive.
task search {
  restart on studio.wanted

  if not @is_running { return }
  asked = studio.wanted
  show(await worker.run(() => asked.arrange()) else asked.arrange())
}

pub fn finish_now() {
  if @is_running { show(studio.wanted.arrange()) }
}

fn show(found: Arrangement) {
  @arrangement = found
  pick.follow(found.plan)
}
