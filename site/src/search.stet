// Proposes turned and shifted copies for a nest to choose from. The nest judges every proposal, so
// all that it needs from here is one that fits and touches.
import ./dragon { Dragon }
import ./grid { Point, Pose, Turn }
import ./nest { Nest }

// The first five folds divide a strip into this many parts.
const main_parts = 32

// A search near the middle works outward, and stops once this many poses have been accepted.
const nearby_fits = 8

// Which places are tried. The same rule picks the winner, but the nests look quite different.
pub table Reach | label: Str   | note: Str {
  nearby        | "Nearby"     | "Only the places nearest the middle, so dragons huddle."
  anywhere      | "All around" | "Places on every side. The best fits often form a frieze."
  tips          | "Tip to tip" | "Copies turned about a dragon's tip, which makes pinwheels."
}

pub fn candidates(nest: Nest, reach: Reach) -> List<Pose> {
  claim has_room(nest, result)

  var poses = match reach {
    :nearby => nearest(nest)
    :anywhere => crease_to_crease(nest)
    :tips => tip_to_tip(nest) else nearest(nest)
  }

  // Copies that were fitted by hand can lie anywhere, and so might block every place that's tried.
  if has_room(nest, poses) { return poses }

  poses.push(alongside(nest))
  if not has_room(nest, poses) { panic("there's always room alongside a nest") }
  poses
}

fn has_room(nest: Nest, poses: [Pose]) -> Bool {
  poses.any(pose => nest.accepts(pose) and nest.corners_touched(pose) > 0)
}

// Reading the grid column by column, this copy begins where the nest ends. So they meet at just
// that corner, and can't share an edge.
fn alongside(nest: Nest) -> Pose {
  points = nest.dragon.points
  placed = nest.poses.flat_map(pose => points.map(point => pose.apply(point)))
  first = points.min_by(point => (point.x, point.y)) else panic("a dragon has points")
  last = placed.max_by(point => (point.x, point.y)) else panic("a nest has a dragon")
  Pose.pinning(:unturned, first, last)
}

fn nearest(nest: Nest) -> List<Pose> {
  var poses = List<Pose>(), fits = 0
  for pose in crease_to_crease(nest) {
    poses.push(pose)
    if nest.accepts(pose) { fits += 1 }
    if fits == nearby_fits { break }
  }

  poses
}

// The four turns about the earliest tip that still has room for a copy, if any has.
fn tip_to_tip(nest: Nest) -> List<Pose>? {
  points = nest.dragon.points
  for placed in nest.poses {
    for tip in [points[0], points[points.size - 1]] {
      poses = Turn.all.map(turn => Pose.pinning(turn, tip, placed.apply(tip)))
      if poses.any(pose => nest.accepts(pose)) { return poses }
    }
  }

  none
}

// Every pose that puts a main crease of the copy on a main crease of a placed dragon.
//
// Between its main creases, a dragon is the same smaller dragon over and over. So when those
// creases line up, the fine teeth of the two outlines do too, and a few hundred tries find a close
// fit.
fn crease_to_crease(nest: Nest) -> List<Pose> {
  creases = main_creases(nest.dragon)
  targets = Set.of(nest.poses.flat_map(pose => creases.map(crease => pose.apply(crease))))

  var poses = Set<Pose>()
  for target in targets {
    for turn in Turn.all {
      for crease in creases { poses.add(Pose.pinning(turn, crease, target)) }
    }
  }

  // Those nearest to the first dragon come first, and so they win ties.
  middle = middle_of(nest.dragon)
  poses.into_list().sorted_by(pose => distance_squared(pose.apply(middle), middle))
}

// The ends of the strip, and the creases of its first five folds.
fn main_creases(dragon: Dragon) -> List<Point> {
  parts = min(main_parts, dragon.segment_count())
  List.filled_by(parts + 1, part => dragon.points[part * dragon.segment_count() / parts])
}

fn middle_of(dragon: Dragon) -> Point {
  count = dragon.points.size
  Point {
    x: dragon.points.sum(point => point.x) / count,
    y: dragon.points.sum(point => point.y) / count,
  }
}

fn distance_squared(a: Point, b: Point) -> Int { (a.x - b.x).pow(2) + (a.y - b.y).pow(2) }
