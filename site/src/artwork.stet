// All that is on the finished print, apart from its style. The screen and the file both draw it.
import ./dragon { Dragon }
import ./field { Field }
import ./fill { fill }
import ./grid { Pose }
import ./nest { Nest }
import ./plane { Bounds, Vector }
import ./sheet { Layout, units_per_mm }
import ./style { assign_inks }
import ./unfolding { Timeline }

// `bounds` is the part of the grid that's fitted to the picture. The last `fillers` of the poses
// aren't the nest's.
pub data Artwork {
  layout: Layout,
  bounds: Bounds,
  dragon: Dragon,
  poses: List<Pose>,
  inks: List<Int>,
  has_field: Bool = false,
  fillers: Int = 0,
} where has_field or fillers == 0

pub fn Artwork.new(nest: Nest, layout: Layout) -> Artwork {
  Artwork {
    layout,
    bounds: Bounds.around_copies(nest.dragon.points, nest.poses),
    dragon: nest.dragon,
    poses: nest.poses,
    inks: assign_inks(nest),
  }
}

// The nest alone, where it will lie once `chosen` is filled.
pub fn Artwork.in_field(nest: Nest, layout: Layout, chosen: Field) -> Artwork {
  middle = Vector.of(chosen.points.low).toward(Vector.of(chosen.points.high), 0.5)
  bounds = layout.showing(middle, F64(chosen.length * units_per_mm))
  Artwork { ..Artwork(nest, layout), bounds, has_field: true }
}

pub fn Artwork.filled(nest: Nest, layout: Layout, chosen: Field) -> Artwork {
  full = fill(nest, chosen.points)
  Artwork { ..Artwork.in_field(full, layout, chosen), fillers: full.poses.size - nest.poses.size }
}

pub fn Artwork.caption(self) -> Text {
  dragons = @poses.size.with_noun("dragon", "dragons")
  "{@dragon.recipe.letters()} · {dragons} of {@dragon.segment_count().with_commas()} segments"
}

pub fn Artwork.timeline(self) -> Timeline {
  companions = @poses.size - 1 - @fillers
  Timeline {
    folds: @dragon.recipe.folds.size,
    companions,
    has_field: @has_field,
    fillers: @fillers,
  }
}
