// Proposes turned and shifted copies for a nest to choose from. Nothing here has to be trusted,
// since the nest judges every proposal.
import ./dragon { Dragon }
import ./grid { Point, Pose, Turn }
import ./nest { Nest }

// The first five folds divide a strip into this many parts.
const main_parts = 32

// Every pose that puts a main crease of the copy on a main crease of a placed dragon.
//
// Between its main creases, a dragon is the same smaller dragon over and over. So when those
// creases line up, the fine teeth of the two outlines do too, and a few hundred tries find a close
// fit.
pub fn candidates(nest: Nest) -> List<Pose> {
  creases = main_creases(nest.dragon)
  targets = Set.of(nest.poses.flat_map(pose => creases.map(crease => pose.apply(crease))))

  var poses = Set<Pose>()
  for target in targets {
    for turn in Turn.all {
      for crease in creases {
        turned = turn.apply(crease)
        poses.add(Pose { turn, shift: Point { x: target.x - turned.x, y: target.y - turned.y } })
      }
    }
  }

  // A tie goes to the pose that's tried first, so this order keeps a nest round.
  middle = middle_of(nest.dragon)
  poses.into_list().sorted_by(pose => distance_squared(pose.apply(middle), middle))
}

// The ends of the strip, and the creases of its first five folds.
fn main_creases(dragon: Dragon) -> List<Point> {
  parts = min(main_parts, dragon.segment_count())
  List.filled_by(parts + 1, part => dragon.points[part * dragon.segment_count() / parts])
}

fn middle_of(dragon: Dragon) -> Point {
  count = dragon.points.size
  Point {
    x: dragon.points.sum(point => point.x) / count,
    y: dragon.points.sum(point => point.y) / count,
  }
}

fn distance_squared(a: Point, b: Point) -> Int { (a.x - b.x).pow(2) + (a.y - b.y).pow(2) }
