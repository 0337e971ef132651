// Keeps the browser's address up with the design.
import router
import ./link
import ./studio

// Browsers limit how often the address may change, so it rests after each time.
const rest = 350ms
var rests_until = Clock.monotonic()

task keep_up {
  restart on studio.wanted, studio.style, studio.motion, studio.paper

  await sleep(max(@rests_until - Clock.monotonic(), 0s))
  update()
  @rests_until = Clock.monotonic() + rest
}

pub fn update() {
  router.replace(link.address(studio.wanted, studio.style, studio.motion, studio.paper))
}
