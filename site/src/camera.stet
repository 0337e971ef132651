// Chooses the part of the grid that the sheet shows while the dragons unfold.
import ./artwork { Artwork }
import ./plane { Bounds, Vector }
import ./sheet
import ./unfolding { Motion }

// A strip that's folded flat lies along its first segment.
const folded = Bounds { low: Vector {}, high: Vector { x: 1.0 } }

// A filler's swing is measured at this many moments.
const swing_samples = 100

// `opened` is the box round the first dragon, and `fill_view` is what's shown while fillers open.
pub type Camera { art: Artwork, motion: Motion, opened: Bounds, fill_view: Bounds }

pub fn Camera.new(art: Artwork, motion: Motion) -> Camera {
  opened = Bounds.around(art.dragon.points.map(Vector.of))
  var camera = Camera { art, motion, opened, fill_view: art.bounds }
  fillers = art.poses[art.timeline().companions + 1..]
  if fillers.is_empty() { return camera }

  // Following each of so many would shake the view, so it has room for all their swings at once.
  var swing = camera.inked(0.0)
  for step in 1..=swing_samples {
    swing = swing.joined(camera.inked(F64(step) / F64(swing_samples)))
  }

  var reached = opened
  for pose in fillers { reached = reached.joined(swing.in_pose(pose)) }
  camera.fill_view = art.layout.widened(art.bounds, reached)
  camera
}

// The box round a strip's points.
fn Camera.shape(self, progress: F64) -> Bounds {
  if progress == 0.0 { return folded }
  if progress == 1.0 { return @opened }
  Bounds.around(unfolding.strip(@art.dragon.recipe, @motion, progress))
}

fn Camera.ink_reach(self, progress: F64) -> F64 {
  sheet.ink_reach(unfolding.slant(@art.dragon.recipe.folds.size, @motion, progress))
}

// The box round a copy's ink, with the outline of the place that it's heading for.
fn Camera.inked(self, progress: F64) -> Bounds {
  @shape(progress).grown(@ink_reach(progress)).joined(@opened.grown(@ink_reach(1.0)))
}

// The view starts close to the first dragon, and ends on the finished print's bounds. Each box here
// changes gradually with `position`, and so the view never jumps.
pub fn Camera.shot(self, position: F64) -> Bounds {
  timeline = @art.timeline()
  solo = timeline.progress(0, position)
  first = @shape(solo)
  first_ink = first.grown(@ink_reach(solo))

  var close_up = first, drawn = first_ink, finished = @opened
  for companion in 1..=timeline.companions {
    // A companion appears from nowhere, so the view has to start making room for it beforehand.
    (pose, approach) = (@art.poses[companion], timeline.approach(companion, position))
    ink = @inked(timeline.progress(companion, position))
    close_up = close_up.joined(first.toward(folded.in_pose(pose), approach))
    drawn = drawn.joined(first_ink.toward(ink.in_pose(pose), approach))
    finished = finished.joined(@opened.in_pose(pose))
  }

  // A filler may swing a little further between the moments that were measured.
  for filler in timeline.companions + 1..@art.poses.size {
    progress = timeline.progress(filler, position)
    if 0.0 < progress < 1.0 {
      drawn = drawn.joined(@inked(progress).in_pose(@art.poses[filler]))
    }
  }

  aim = close_up
    .toward(finished, timeline.pull_back(position))
    .toward(@fill_view, timeline.draw_back(position))
    .toward(@art.bounds, timeline.settle(position))

  // On its way open, a strip can swing out even beyond the finished nest.
  @art.layout.widened(aim, drawn)
}
