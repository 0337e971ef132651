// Proposes turned and shifted copies for a nest to choose from. Nothing here has to be trusted,
// since the nest judges every proposal.
import ./dragon { Dragon }
import ./grid { Point, Pose, Turn }
import ./nest { Nest }

// The first five folds divide a strip into this many parts.
const main_parts = 32

// A search near the middle works outward, and stops once this many poses have been accepted.
const nearby_fits = 8

// Which places are tried. The same rule picks the winner, but the nests look quite different.
pub table Reach | label: Str   | note: Str {
  nearby        | "Nearby"     | "Only the places nearest the middle, so dragons huddle."
  anywhere      | "All around" | "Places on every side. The best fits often form a frieze."
  tips          | "Tip to tip" | "Copies turned about a dragon's tip, which makes pinwheels."
}

pub fn candidates(nest: Nest, reach: Reach) -> List<Pose> {
  match reach {
    :nearby => nearest(nest)
    :anywhere => crease_to_crease(nest)
    :tips => tip_to_tip(nest)
  }
}

fn nearest(nest: Nest) -> List<Pose> {
  var poses = List<Pose>(), fits = 0
  for pose in crease_to_crease(nest) {
    poses.push(pose)
    if nest.accepts(pose) { fits += 1 }
    if fits == nearby_fits { break }
  }

  poses
}

// The four turns about the earliest tip that still has room for a copy.
fn tip_to_tip(nest: Nest) -> List<Pose> {
  points = nest.dragon.points
  for placed in nest.poses {
    for tip in [points[0], points[points.size - 1]] {
      poses = Turn.all.map(turn => Pose.pinning(turn, tip, placed.apply(tip)))
      if poses.any(pose => nest.accepts(pose)) { return poses }
    }
  }

  []
}

// Every pose that puts a main crease of the copy on a main crease of a placed dragon.
//
// Between its main creases, a dragon is the same smaller dragon over and over. So when those
// creases line up, the fine teeth of the two outlines do too, and a few hundred tries find a close
// fit.
fn crease_to_crease(nest: Nest) -> List<Pose> {
  creases = main_creases(nest.dragon)
  targets = Set.of(nest.poses.flat_map(pose => creases.map(crease => pose.apply(crease))))

  var poses = Set<Pose>()
  for target in targets {
    for turn in Turn.all {
      for crease in creases { poses.add(Pose.pinning(turn, crease, target)) }
    }
  }

  // Those nearest to the first dragon come first, and so they win ties.
  middle = middle_of(nest.dragon)
  poses.into_list().sorted_by(pose => distance_squared(pose.apply(middle), middle))
}

// The ends of the strip, and the creases of its first five folds.
fn main_creases(dragon: Dragon) -> List<Point> {
  parts = min(main_parts, dragon.segment_count())
  List.filled_by(parts + 1, part => dragon.points[part * dragon.segment_count() / parts])
}

fn middle_of(dragon: Dragon) -> Point {
  count = dragon.points.size
  Point {
    x: dragon.points.sum(point => point.x) / count,
    y: dragon.points.sum(point => point.y) / count,
  }
}

fn distance_squared(a: Point, b: Point) -> Int { (a.x - b.x).pow(2) + (a.y - b.y).pow(2) }
