// Chooses the part of the grid that the sheet shows while the dragons unfold.
import ./artwork { Artwork }
import ./plane { Bounds, Vector }
import ./sheet
import ./unfolding { Motion }

// A strip that's folded flat lies along its first segment.
const folded = Bounds { low: Vector {}, high: Vector { x: 1.0 } }

// The view starts close to the first dragon, and ends on the finished print's bounds. Each box here
// changes gradually with `position`, and so the view never jumps.
pub fn shot(art: Artwork, motion: Motion, position: F64) -> Bounds {
  (recipe, timeline) = (art.dragon.recipe, art.timeline())
  opened = Bounds.around(art.dragon.points.map(Vector.of))
  boxes = List.filled_by(art.poses.size, dragon => {
    progress = timeline.progress(dragon, position)
    if progress == 0.0 { return folded }
    if progress == 1.0 { return opened }
    Bounds.around(unfolding.strip(recipe, motion, progress))
  })

  inked = List.filled_by(art.poses.size, dragon => {
    slant = unfolding.slant(timeline.folds, motion, timeline.progress(dragon, position))
    strip = boxes[dragon].grown(sheet.ink_reach(slant))

    // A copy also has the outline of the place that it's heading for.
    if dragon == 0 { strip } else { strip.joined(opened.grown(sheet.ink_reach(0.0))) }
  })

  first = boxes[0]
  var close_up = first, drawn = inked[0], finished = opened
  for companion in 1..art.poses.size {
    // A companion appears from nowhere, so the view has to start making room for it beforehand.
    (pose, approach) = (art.poses[companion], timeline.approach(companion, position))
    close_up = close_up.joined(first.toward(folded.in_pose(pose), approach))
    drawn = drawn.joined(inked[0].toward(inked[companion].in_pose(pose), approach))
    finished = finished.joined(opened.in_pose(pose))
  }

  // On its way open, a strip can swing out even beyond the finished nest.
  art.layout.widened(close_up.toward(finished, timeline.pull_back(position)), drawn)
}
