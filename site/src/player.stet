// Plays the unfolding, and has its controls.
import icons { Icon }
import ./filling
import ./pick
import ./shown
import ./studio
import ./unfolding { Motion }

const slider_steps = 200

// This runs from 0, where the strip is folded flat, to 1 for the finished print.
pub var position = 1.0
var is_playing = false

pub live timeline = shown.art.timeline()

// The time up to which `position` has been counted. It's none while that time doesn't count.
var counted_until: MonotonicTime? = none

// Moves the unfolding on by all the time that it has been playing in view, however slow the frames.
fn keep_time() {
  now = Clock.monotonic()
  if @counted_until is some(then) {
    @position = min(@position + (now - then).float_seconds() / @timeline.seconds(), 1.0)
  }

  if @position == 1.0 { @is_playing = false }
  @counted_until = if @is_playing and Window.is_visible() { now } else { none }
}

task play {
  run while @is_playing

  loop {
    _ = await Window.next_frame()
    keep_time()
  }
}

task stop_the_clock_while_hidden {
  loop {
    await Window.wait_for(["visibilitychange"])
    keep_time()
  }
}

// Someone who changes the plan or the fill, or picks a companion, wants to see the result.
task skip_to_the_print {
  restart on studio.wanted, filling.field, filling.is_running

  seek(slider_steps)
}

task skip_to_the_marks {
  restart on pick.companion

  if pick.companion is not none { seek(slider_steps) }
}

fn play_or_pause() {
  if @position == 1.0 { @position = 0.0 }
  @is_playing = not @is_playing
  keep_time()
}

fn seek(step: Int) {
  @position = F64(step) / F64(slider_steps)
  (@is_playing, @counted_until) = (false, none)
}

pub view Player() {
  live step = (@position * F64(slider_steps)).round().to_int_clamped(0, slider_steps)

  <div class="player">
    <button class="primary" on.click={play_or_pause()}>
      <Icon name={if @is_playing { icons.pause } else { icons.play }}/>
      if @is_playing { "Pause" } else { "Unfold" }
    </button>
    <input
      type="range"
      aria-label="How far unfolded"
      min="0"
      max={slider_steps}
      value={@step}
      on.input={seek(value)}
    />
  </div>
  <select
    aria-label="How the creases open"
    value={studio.motion}
    on.change={studio.set_motion(value)}
  >
    for choice in Motion.all { <option value={choice.name}>{choice.label}</option> }
  </select>
}
