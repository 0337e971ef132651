// The rule for fillers, in the words that the fill's claims use. None of this is ever run.
//
// The code accepts, counts and ranks copies in faster ways of its own, and is proved to agree with
// these. The two are kept apart, so that one slip can't change both the rule and the code.
import ./dragon { Dragon }
import ./grid { Pose, Span }
import ./nest { fits, is_reached }

// The number of corners at which a copy touches the dragons that are `placed`.
pub spec fn touched(dragon: Dragon, placed: [Pose], pose: Pose) -> Int {
  dragon.corners.count(own => is_reached(dragon, placed, pose.exactly(own)))
}

// Whether a copy lies wholly in the field, shares no edge and touches a dragon.
pub spec fn is_open(dragon: Dragon, placed: [Pose], field: Span, pose: Pose) -> Bool {
  dragon.lies_in(field, pose) and fits(dragon, placed, pose) and touched(dragon, placed, pose) > 0
}

// The most corners win. A tie goes to the highest start, then the leftmost, then the least turn.
pub spec fn goes_first(dragon: Dragon, placed: [Pose], a: Pose, b: Pose) -> Bool {
  (-touched(dragon, placed, a), a.shift.y, a.shift.x, a.turn.degrees)
    <= (-touched(dragon, placed, b), b.shift.y, b.shift.x, b.turn.degrees)
}

// Whether `winner` is the filler that the rule picks, after the dragons that are `placed`.
pub spec fn is_next(dragon: Dragon, placed: [Pose], field: Span, winner: Pose) -> Bool {
  is_open(dragon, placed, field, winner) and every pose: Pose {
    if is_open(dragon, placed, field, pose) { goes_first(dragon, placed, winner, pose) }
  }
}
