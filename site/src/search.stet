// Proposes turned and shifted copies for a nest to choose from. The nest judges every proposal, so
// all that it needs from here is one that fits and touches.
import ./dragon { Dragon }
import ./grid { Point, Pose, Turn }
import ./nest { Nest }

// The first five folds divide a strip into this many parts.
const main_parts = 32

// A search near the middle works outward, and stops once this many poses have been accepted.
const nearby_fits = 8

// Which places are tried. The same rule picks the winner, but the nests look quite different.
pub table Reach | label: Str   | note: Str {
  nearby        | "Nearby"     | "Only the places nearest the middle, so dragons huddle."
  anywhere      | "All around" | "Places on every side. The best fits often form a frieze."
  tips          | "Tip to tip" | "Copies turned about a dragon's tip, which makes pinwheels."
}

pub fn candidates(nest: Nest, reach: Reach, ruled_out: [Pose]) -> List<Pose> {
  claim has_room(nest, result)
  claim every pose in result { not ruled_out.has(pose) }

  var poses = match reach {
    :nearby => nearest(nest)
    :anywhere => crease_to_crease(nest)
    :tips => tip_to_tip(nest, ruled_out) else nearest(nest)
  }

  poses.retain(pose => not ruled_out.has(pose))

  // Every place that fits may have been ruled out, or blocked by copies that were fitted by hand.
  if has_room(nest, poses) { return poses }

  poses.push(alongside(nest, ruled_out) else panic("too many places are ruled out"))
  if not has_room(nest, poses) { panic("there's always room alongside a nest") }
  poses
}

fn has_room(nest: Nest, poses: [Pose]) -> Bool {
  poses.any(pose => nest.accepts(pose) and nest.corners_touched(pose) > 0)
}

// Reading the grid column by column, this copy begins where the nest ends. So they meet at just
// that corner, and can't share an edge.
//
// The same goes for any turn of the copy, and for reading toward any side, with its lines read
// either way. Each turn has at least three such places, so ten that are ruled out leave some over.
fn alongside(nest: Nest, ruled_out: [Pose]) -> Pose? {
  points = nest.dragon.points
  placed = nest.poses.flat_map(pose => points.map(point => pose.apply(point)))
  for side in Turn.all {
    for way in [1, -1] {
      last = placed.max_by(point => reading_order(point, side, way)) else panic("a nest has points")
      for turn in Turn.all {
        first = points.min_by(point => reading_order(turn.apply(point), side, way))
          else panic("a dragon has points")
        pose = Pose.pinning(turn, first, last)
        if not ruled_out.has(pose) { return pose }
      }
    }
  }

  none
}

// `side` turns the side that's read last to the right, and `way` is 1 to read down its columns.
fn reading_order(point: Point, side: Turn, way: Int) -> (Int, Int) {
  turned = side.apply(point)
  (turned.x, turned.y * way)
}

fn nearest(nest: Nest) -> List<Pose> {
  var poses = List<Pose>(), fits = 0
  for pose in crease_to_crease(nest) {
    poses.push(pose)
    if nest.accepts(pose) { fits += 1 }
    if fits == nearby_fits { break }
  }

  poses
}

// The four turns about the earliest tip that still has room for a copy, if any has. A place that's
// ruled out isn't room, or the search would never get past its tip.
fn tip_to_tip(nest: Nest, ruled_out: [Pose]) -> List<Pose>? {
  points = nest.dragon.points
  for placed in nest.poses {
    for tip in [points[0], points[points.size - 1]] {
      poses = Turn.all.map(turn => Pose.pinning(turn, tip, placed.apply(tip)))
      if poses.any(pose => not ruled_out.has(pose) and nest.accepts(pose)) { return poses }
    }
  }

  none
}

// Every pose that puts a main crease of the copy on a main crease of a placed dragon.
//
// Between its main creases, a dragon is the same smaller dragon over and over. So when those
// creases line up, the fine teeth of the two outlines do too, and a few hundred tries find a close
// fit.
fn crease_to_crease(nest: Nest) -> List<Pose> {
  creases = main_creases(nest.dragon)
  targets = Set.of(nest.poses.flat_map(pose => creases.map(crease => pose.apply(crease))))

  var poses = Set<Pose>()
  for target in targets {
    for turn in Turn.all {
      for crease in creases { poses.add(Pose.pinning(turn, crease, target)) }
    }
  }

  // Those nearest to the first dragon come first, and so they win ties.
  middle = middle_of(nest.dragon)
  poses.into_list().sorted_by(pose => distance_squared(pose.apply(middle), middle))
}

// The ends of the strip, and the creases of its first five folds.
fn main_creases(dragon: Dragon) -> List<Point> {
  parts = min(main_parts, dragon.segment_count())
  List.filled_by(parts + 1, part => dragon.points[part * dragon.segment_count() / parts])
}

fn middle_of(dragon: Dragon) -> Point {
  count = dragon.points.size
  Point {
    x: dragon.points.sum(point => point.x) / count,
    y: dragon.points.sum(point => point.y) / count,
  }
}

fn distance_squared(a: Point, b: Point) -> Int { (a.x - b.x).pow(2) + (a.y - b.y).pow(2) }
