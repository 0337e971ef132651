import ./helpers { nest_of, pose_at }

// "LL" goes through (0, 0), (1, 0), (1, -1), (0, -1) and (0, -2).

test "a copy may share corners, but not an edge in either direction" {
  nest = nest_of("LL")
  expect not nest.accepts(Pose {})
  expect not nest.accepts(pose_at(:half, 2, -1))
  expect nest.accepts(pose_at(:unturned, 1, 0))
  expect nest.corners_touched(pose_at(:unturned, 1, 0)) == 2
}

test "a corner that a strip comes to twice counts once" {
  // Four folds make 17 points, and close one square.
  expect nest_of("LLLL").corners_touched(Pose {}) == 16
}

test "the most corners win among the accepted poses, and a tie goes to the first" {
  var nest = nest_of("LL")
  (apart, one_corner) = (pose_at(:unturned, 9, 9), pose_at(:unturned, 0, 2))
  (winner, tie) = (pose_at(:unturned, 1, 0), pose_at(:unturned, -1, 0))

  expect nest.add_companion([Pose {}, apart, winner, tie, one_corner])
    == Choice { pose: winner, corners: 2, tried: 5, refused: 1 }
  expect nest.poses == [Pose {}, winner]
}

test "a companion's edges and corners count for those that come after it" {
  var nest = nest_of("LL")
  beside = pose_at(:unturned, 1, 0)
  expect nest.add_companion([beside]) is not none
  expect nest.add_companion([beside, Pose {}]) is none
  expect nest.add_companion([]) is none
  expect nest.poses.size == 2
  expect nest.corners_touched(pose_at(:unturned, 2, 0)) == 2
}

test "the marks are where the copy meets the nest, and not where the rest of it lies" {
  nest = nest_of("LL")
  expect nest.touches(pose_at(:unturned, 1, 0)) == [Point { x: 1 }, Point { x: 1, y: -1 }]
  expect nest.shared_edges(pose_at(:half, 2, -1)) == [Edge(Point { x: 1 }, Point { x: 1, y: -1 })]
}

test "an earlier nest has none of the later dragons' edges or corners" {
  var nest = nest_of("LL")
  (second, third) = (pose_at(:unturned, 1, 0), pose_at(:unturned, 2, 0))
  for pose in [second, third] { expect nest.add_companion([pose]) is not none }

  earlier = nest.first(2)
  expect earlier.poses == [Pose {}, second]
  expect earlier.accepts(third) and earlier.corners_touched(third) == 2
  expect nest.first(1) == nest_of("LL") and nest.first(3) == nest
}
