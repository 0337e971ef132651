// The state of the copy that's being fitted by hand, if there is one.
import ./nest { Choice }
import ./pick
import ./plan { CompanionNumber, Place, max_companions }
import ./plane { Vector }
import ./search
import ./searching
import ./studio
import ./trial { Trial }

pub var held: Trial? = none

pub live can_begin =
  not searching.is_running and searching.arrangement.choices.size < max_companions

// The companion that the copy would become. There's none after the last.
live next_number = CompanionNumber.of(searching.arrangement.choices.size + 1)

// The number of the kept copy that this one would replace, if there is one.
pub live replaces = if @next_number is some(number) and studio.wanted.kept.has(number) {
  number
} else {
  none
}

// The companion that the search would choose.
var rival: Choice? = none
var shows_hint = false

pub live corners_to_match = @rival?.corners else 0
pub live hint = if @shows_hint { @rival?.pose } else { none }

// A new plan changes the nest that the copy was being fitted to.
task give_up_on_a_change {
  restart on studio.wanted

  give_up()
}

pub fn begin() {
  if @held is not none { return }

  nest = searching.arrangement.nest
  @rival = nest.choose(search.candidates(nest, studio.wanted.reach, studio.wanted.ruled_out))
  @shows_hint = false
  @held = Trial(nest)
  pick.end()
}

pub fn toggle_hint() { @shows_hint = not @shows_hint }

pub fn give_up() { @held = none }

pub fn adjust(change: fn(edit Trial)) {
  if edit @held is some(held) { change(edit held) }
}

pub fn nudge(x: F64, y: F64) { adjust(it => it.move_to(Vector.of(it.at) + Vector { x, y })) }

// Asks for one more companion, with the held copy among the poses to try.
pub fn keep() {
  held_copy = @held.take() else return
  number = @next_number else panic("the nest is full")
  place = Place.of(held_copy.pose()) else panic("the copy is off the sheet")
  studio.change_plan(it => {
    it.companions = number
    it.kept[number] = place
  })
}
