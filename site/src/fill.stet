// Fills a field with copies of a nest's dragon, by the rule in fill_rule.stet.
import ./fill_rule { goes_first, is_next, is_open, touched }
import ./grid { Pose, Span, Turn }
import ./nest { Nest, fits, is_reached }
import ./tally { Candidate, Tally }

// The nest, with fillers after its own dragons.
pub fn fill(start: Nest, field: Span) -> Nest {
  // No dragon of the nest is moved or displaced.
  claim result.dragon == start.dragon
    and result.poses.size >= start.poses.size
    and result.poses[..start.poses.size] == start.poses

  // Each filler lies wholly in the field, and won its place by the rule.
  claim every i in start.poses.size..result.poses.size {
    result.dragon.lies_in(field, result.poses[i])
      and is_next(result.dragon, result.poses[..i], field, result.poses[i])
  }

  // The sheet is full: no further copy could lie in the field, touch a dragon and share no edge.
  claim every pose: Pose {
    if start.dragon.lies_in(field, pose) and fits(start.dragon, result.poses, pose) {
      every point in start.dragon.points {
        not is_reached(start.dragon, result.poses, pose.exactly(point))
      }
    }
  }

  var nest = copy start
  var tallies = Turn.all.map(turn => tally_of(start, turn, field))
  loop {
    invariant are_for(tallies, nest, field) and nest.dragon == start.dragon
    invariant nest.poses.size >= start.poses.size and nest.poses[..start.poses.size] == start.poses
    invariant every i in start.poses.size..nest.poses.size {
      is_next(nest.dragon, nest.poses[..i], field, nest.poses[i])
    }

    winner = next(edit tallies, nest, field) else return nest
    _ = nest.add_companion([winner]) else panic("a winner is accepted")
    for edit tally in tallies { tally.add(winner) }
  }
}

// Whether there is a tally for each turn, in order, and all are up to date with `nest`.
spec fn are_for(tallies: [Tally], nest: Nest, field: Span) -> Bool {
  tallies.size == 4 and every i, tally in tallies {
    Int(tally.turn) == i
      and tally.dragon == nest.dragon
      and tally.field == field
      and tally.placed == nest.poses
  }
}

fn tally_of(nest: Nest, turn: Turn, field: Span) -> Tally {
  claim result.turn == turn
    and result.dragon == nest.dragon
    and result.field == field
    and result.placed == nest.poses

  var tally = Tally(nest.dragon, turn, field)
  for pose in nest.poses { tally.add(pose) }
  tally
}

// The best of the four turns' best. They're in order, so a tie goes to the least.
fn next(edit tallies: List<Tally>, nest: Nest, field: Span) -> Pose? {
  proved require are_for(tallies, nest, field)
  claim are_for(tallies, nest, field)
  claim match result {
    some(winner) => is_next(nest.dragon, nest.poses, field, winner)
    none => every pose: Pose { not is_open(nest.dragon, nest.poses, field, pose) }
  }

  var best: Candidate? = none
  for done, edit tally in tallies {
    invariant are_for(tallies, nest, field)
    invariant if best is some(it) {
      Int(it.pose.turn) < done
        and is_open(nest.dragon, nest.poses, field, it.pose)
        and it.corners == touched(nest.dragon, nest.poses, it.pose)
    }

    invariant every pose: Pose {
      if Int(pose.turn) < done and is_open(nest.dragon, nest.poses, field, pose) {
        best is some(it) and goes_first(nest.dragon, nest.poses, it.pose, pose)
      }
    }

    found = tally.best(nest) else continue
    if best is some(leader) and rank(leader) <= rank(found) { continue }
    best = found
  }

  best?.pose
}

// The code's side of `goes_first`, which is kept apart so that the proof checks one by the other.
fn rank(candidate: Candidate) -> (Int, Int, Int) {
  (-candidate.corners, candidate.pose.shift.y, candidate.pose.shift.x)
}
