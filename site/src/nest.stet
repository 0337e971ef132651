// A nest is a dragon and the copies of it that have been placed beside it. This file decides which
// copies are accepted, and which of them wins.
import ./dragon { Dragon }
import ./grid { Edge, Point, Pose, Span }

// The spec functions say what the rules mean, by looking at every dragon. The code asks its sets
// the same questions, and the two are kept apart so that the proofs check one by the other.

spec fn share_an_edge(dragon: Dragon, a: Pose, b: Pose) -> Bool {
  any i in 0..dragon.points.size - 1 {
    any j in 0..dragon.points.size - 1 { dragon.edge(a, i) == dragon.edge(b, j) }
  }
}

// Whether one of the dragons that are `placed` reaches this corner of the grid.
pub spec fn is_reached(dragon: Dragon, placed: [Pose], corner: (Int, Int)) -> Bool {
  any other in placed {
    any point in dragon.points { other.exactly(point) == corner }
  }
}

spec fn is_under_a_dragon(edge: Edge, dragon: Dragon, poses: [Pose]) -> Bool {
  any pose in poses {
    any i in 0..dragon.points.size - 1 { dragon.edge(pose, i) == edge }
  }
}

// What `Nest.accepts` says, for any dragons that are `placed`.
pub spec fn fits(dragon: Dragon, placed: [Pose], pose: Pose) -> Bool {
  every other in placed { not share_an_edge(dragon, pose, other) }
}

pub type Nest {
  pub readonly dragon: Dragon,
  pub readonly poses: List<Pose>,
  taken_edges: Set<Edge>,
  taken_corners: Set<Point>,
}
  // The first dragon lies where it was unfolded.
  claim @poses.size >= 1 and @poses[0] == Pose {}
  // No two dragons ever share a grid edge.
  claim every later in 0..@poses.size {
    every earlier in 0..later { not share_an_edge(@dragon, @poses[later], @poses[earlier]) }
  }
  // The sets are only there for speed, and hold just what the dragons cover.
  claim every edge: Edge {
    @taken_edges.has(edge) == is_under_a_dragon(edge, @dragon, @poses)
  }
  claim every corner: Point {
    @taken_corners.has(corner) == is_reached(@dragon, @poses, (corner.x, corner.y))
  }

// How a companion was chosen. Of the poses that were `tried`, `refused` shared an edge.
pub data Choice { pose: Pose, corners: Int, tried: Int, refused: Int }

// A nest that has only the first dragon.
pub fn Nest.new(dragon: Dragon) -> Nest {
  claim result.dragon == dragon and result.poses == [Pose {}]

  taken_edges = Set.of(List.filled_by(dragon.segment_count(), i => dragon.edge(Pose {}, i)))
  taken_corners = Set.of(dragon.points)
  Nest { dragon, poses: [Pose {}], taken_edges, taken_corners }
}

pub fn Nest.accepts(self, pose: Pose) -> Bool {
  claim result == every placed in @poses { not share_an_edge(@dragon, pose, placed) }

  // Copies that overlap mostly do so for a long stretch, so a sample refuses them sooner.
  for segment in 0..@dragon.segment_count() by 37 {
    if @taken_edges.has(@dragon.edge(pose, segment)) { return false }
  }

  for segment in 0..@dragon.segment_count() {
    if @taken_edges.has(@dragon.edge(pose, segment)) { return false }
  }

  true
}

// Whether a dragon that's already placed passes through this corner of the grid, or ends there.
fn Nest.reaches(self, corner: Point) -> Bool {
  claim result == is_reached(@dragon, @poses, (corner.x, corner.y))

  @taken_corners.has(corner)
}

// The number of corners at which a copy would touch the dragons that are already placed.
pub fn Nest.corners_touched(self, pose: Pose) -> Int {
  claim result == Set.of(@dragon.points).keys().count(corner => @reaches(pose.apply(corner)))

  @dragon.corners.count(corner => @reaches(pose.apply(corner)))
}

// Where those corners are: each one that's on both the copy and the nest, once.
pub fn Nest.touches(self, pose: Pose) -> List<Point> {
  claim result.size == @corners_touched(pose)
  claim every corner: Point {
    result.has(corner)
      == (is_reached(@dragon, [pose], (corner.x, corner.y))
        and is_reached(@dragon, @poses, (corner.x, corner.y)))
  }

  claim result.all_distinct(corner => corner)

  touching = @dragon.corners.filter(corner => @reaches(pose.apply(corner)))
  prove touching.all_distinct(corner => corner)
  prove every point in touching { @dragon.points.has(point) }
  prove every point in @dragon.points { @dragon.corners.has(point) }
  prove every point in @dragon.points {
    if @reaches(pose.apply(point)) { touching.has(point) }
  }

  corners = touching.map(corner => pose.apply(corner))
  prove every corner in corners { is_reached(@dragon, [pose], (corner.x, corner.y)) }
  prove every point in touching { corners.has(pose.apply(point)) }
  corners
}

// The edges for which a copy would be refused: those that are under both it and the nest.
pub fn Nest.shared_edges(self, pose: Pose) -> List<Edge> {
  claim result.is_empty() == @accepts(pose)
  claim every edge: Edge {
    result.has(edge)
      == (is_under_a_dragon(edge, @dragon, [pose]) and is_under_a_dragon(edge, @dragon, @poses))
  }

  if @accepts(pose) { return [] }

  edges = List.filled_by(@dragon.segment_count(), i => @dragon.edge(pose, i))
  prove every edge: Edge { edges.has(edge) == is_under_a_dragon(edge, @dragon, [pose]) }
  edges.filter(edge => @taken_edges.has(edge))
}

pub fn Nest.span(self) -> Span {
  claim every pose in @poses { @dragon.lies_in(result, pose) }

  Span.around(@poses.flat_map(pose => @dragon.points.map(point => pose.apply(point))))
}

// The nest as it was when it had only `count` dragons.
pub fn Nest.first(self, count: Int) -> Nest {
  require 1 <= count <= @poses.size
  claim result.dragon == @dragon and result.poses == @poses[..count]

  var earlier = Nest(@dragon)
  for next in 1..count {
    invariant earlier.dragon == @dragon and earlier.poses == @poses[..next]

    earlier.place(@poses[next])
  }

  earlier
}

// Whether `choice` is what the rules make of `tried`.
pub spec fn Nest.is_winner(self, choice: Choice, tried: [Pose]) -> Bool {
  has_most_corners = every pose in tried {
    if @accepts(pose) { @corners_touched(pose) <= choice.corners }
  }

  is_first_of_its_ties = any at in 0..tried.size {
    tried[at] == choice.pose and every pose in tried[..at] {
      if @accepts(pose) { @corners_touched(pose) < choice.corners }
    }
  }

  is_counted_right = choice.corners == @corners_touched(choice.pose)
    and choice.tried == tried.size
    and choice.refused == tried.count(pose => not @accepts(pose))

  @accepts(choice.pose) and has_most_corners and is_first_of_its_ties and is_counted_right
}

// Finds the accepted pose that touches at the most corners. A tie goes to the one tried first.
pub fn Nest.choose(self, tried: [Pose]) -> Choice? {
  claim (result is none) == every pose in tried { not @accepts(pose) }
  claim if result is some(choice) { @is_winner(choice, tried) }

  var best: (Pose, Int)? = none
  var refused = 0
  for pose in tried {
    if not @accepts(pose) {
      refused += 1
      continue
    }

    corners = @corners_touched(pose)
    if best is some((_, most)) and most >= corners { continue }
    best = (pose, corners)
  }

  (pose, corners) = try best
  Choice { pose, corners, tried: tried.size, refused }
}

// Places the winner among `tried`. This is the only way for a companion to join a nest.
pub fn Nest.add_companion(edit self, tried: [Pose]) -> Choice? {
  claim result == (old self).choose(tried)
  claim @dragon == old @dragon
  claim if result is some(choice) {
    @poses == old @poses + [choice.pose]
  } else {
    identical(self, old self)
  }

  choice = try @choose(tried)
  @place(choice.pose)
  choice
}

fn Nest.place(edit self, pose: Pose) {
  proved require every placed in @poses { not share_an_edge(@dragon, pose, placed) }
  claim @dragon == old @dragon and @poses == old @poses + [pose]

  @taken_edges.extend(List.filled_by(@dragon.segment_count(), i => @dragon.edge(pose, i)))
  @taken_corners.extend(@dragon.points.map(point => pose.apply(point)))
  @poses.push(pose)
}
