// All that is on the finished print, apart from its style. The screen and the file both draw it.
import ./dragon { Dragon }
import ./grid { Pose }
import ./nest { Nest }
import ./plane { Bounds }
import ./sheet { Layout }
import ./style { assign_inks }
import ./unfolding { Timeline }

// `bounds` is the part of the grid that's fitted to the picture.
pub data Artwork {
  layout: Layout,
  bounds: Bounds,
  dragon: Dragon,
  poses: List<Pose>,
  inks: List<Int>,
}

pub fn Artwork.new(nest: Nest, layout: Layout) -> Artwork {
  Artwork {
    layout,
    bounds: Bounds.around_copies(nest.dragon.points, nest.poses),
    dragon: nest.dragon,
    poses: nest.poses,
    inks: assign_inks(nest),
  }
}

pub fn Artwork.caption(self) -> Text {
  dragons = @poses.size.with_noun("dragon", "dragons")
  "{@dragon.recipe.letters()} · {dragons} of {@dragon.segment_count().with_commas()} segments"
}

pub fn Artwork.timeline(self) -> Timeline {
  Timeline { folds: @dragon.recipe.folds.size, companions: @poses.size - 1 }
}
