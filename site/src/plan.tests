import ./grid { Point, Pose, Turn }
import ./helpers { numbered_recipe, pose_at, poses_within, recipe_of }
import ./model { slow_score }
import ./plane { Bounds }

test "for a small dragon, no pose at all beats the one that's found" {
  recipe = numbered_recipe(4, each(0..16))
  Arrangement { nest, choices, .. } = Plan { recipe, companions: 3, reach: :anywhere }.arrange()
  expect choices.size == 3

  for i, choice in choices {
    placed = nest.poses[..i + 1]
    expect slow_score(nest.dragon, placed, choice.pose) == choice.corners

    scores = poses_within(16).filter_map(pose => slow_score(nest.dragon, placed, pose))
    expect scores.max() == choice.corners
  }
}

test "every recipe of up to six folds has room for all its companions, and each one touches" {
  set_time_limit(120s)
  (folds, reach) = (each(1..=6), each(Reach.all))
  for number in 0..(1 << folds) {
    choices = Plan {
      recipe: numbered_recipe(folds, number),
      reach,
      companions: max_companions,
    }.arrange().choices

    expect choices.size == max_companions and choices.all(choice => choice.corners > 0)
  }
}

test "the largest plans get all their companions" {
  set_time_limit(120s)
  reach = each(Reach.all)
  plan = Plan {
    recipe: recipe_of(each("LLLLLLLLLLLL", "LRRLRLLLRLRR")),
    reach,
    companions: max_companions,
  }

  expect plan.arrange().choices.size == max_companions
}

test "asking for more companions doesn't move the earlier ones" {
  recipe = recipe_of("LLRLRRL")
  expect Plan { recipe, companions: 6 }.arrange().choices[..3]
    == Plan { recipe, companions: 3 }.arrange().choices
}

fn longest_side(reach: Reach) -> F64 {
  nest = Plan { recipe: recipe_of("LLLLLLL"), companions: 15, reach }.arrange().nest
  extent = Bounds.around_copies(nest.dragon.points, nest.poses).extent()
  max(extent.x, extent.y)
}

test "searching nearby keeps a nest from growing into a frieze" {
  expect longest_side(:nearby) < longest_side(:anywhere) * 0.75
}

test "tip to tip, the first four dragons make a pinwheel about their start" {
  poses = Plan { recipe: recipe_of("LRRLLRL"), companions: 3, reach: :tips }.arrange().nest.poses
  expect poses.sorted_by(pose => pose.turn.degrees) == Turn.all.map(turn => Pose { turn })
}

test "a kept copy wins a tie, but not if it shares an edge or touches fewer corners" {
  plain = Plan { recipe: recipe_of("L"), companions: 1, reach: :tips }
  found = plain.arrange().choices[0].pose
  tie = pose_at(:half, 0, 0)
  expect found != tie

  for (place, winner) in [(tie, tie), (Pose {}, found), (pose_at(:half, 9, 9), found)] {
    var by_hand = copy plain
    by_hand.kept[1] = place
    expect by_hand.arrange().choices[0].pose == winner
  }
}

// A pose that only just does as well as the search's choice of a companion, and its corners. It's a
// different pose, unless no other is as good.
fn match_for(found: Arrangement, number: Int) -> (Pose, Int) {
  (placed, choice) = (found.nest.poses[..number], found.choices[number - 1])
  matches = poses_within(8)
    .filter_map(pose => (pose, try slow_score(found.nest.dragon, placed, pose)))
    .filter(((pose, corners)) => pose != choice.pose and corners >= choice.corners)
  matches.min_by(((_, corners)) => corners) else (choice.pose, choice.corners)
}

test "a kept copy competes to be its own companion, and no other" {
  var wanted = Plan { recipe: recipe_of("LR"), companions: max_companions, reach: each(Reach.all) }
  found = wanted.arrange()
  number = each(1..=max_companions)
  (pose, corners) = match_for(found, number)

  wanted.kept[number] = pose
  by_hand = wanted.arrange()
  searched = found.choices[number - 1]
  expect by_hand.choices[..number - 1] == found.choices[..number - 1]
  expect by_hand.choices[number - 1]
    == Choice { ..searched, pose, corners, tried: searched.tried + 1 }
  for other in 1..=max_companions { expect by_hand.is_by_hand(other) == (other == number) }

  // One that lies on the dragon before it, or touches nothing, changes only that row's counts.
  for (loser, refused) in [(found.nest.poses[number - 1], 1), (pose_at(:half, 99, 99), 0)] {
    wanted.kept[number] = loser
    var expected = copy found.choices
    expected[number - 1].tried += 1
    expected[number - 1].refused += refused
    lost = wanted.arrange()
    expect lost.choices == expected and not lost.is_by_hand(number)
  }
}

test "every companion can be fitted by hand, and a copy beyond the last one waits" {
  var wanted = Plan { recipe: recipe_of("L"), companions: max_companions, reach: :tips }
  var poses: List<Pose> = [Pose {}]
  for number in 1..=max_companions {
    poses.push(match_for(wanted.arrange(), number).0)
    wanted.kept[number] = poses[number]
  }

  expect wanted.arrange().nest.poses == poses
  expect Plan { ..wanted, kept: Map() }.arrange().nest.poses != poses
  wanted.companions = 4
  expect wanted.arrange().nest.poses == poses[..5]
}

test "however often a winner is ruled out, every companion is placed, touches and keeps clear" {
  set_time_limit(120s)
  (folds, reach) = (each(1..=4), each(Reach.all))
  (companions, turned_down) = each((1, 1), (6, 1), (6, 4))
  for number in 0..(1 << folds) {
    var plan = Plan { recipe: numbered_recipe(folds, number), companions, reach }
    var found = plan.arrange()
    for _ in 0..10 {
      earlier = found.choices[..turned_down - 1].map(choice => choice.pose)
      plan.ruled_out = plan.ruled_out + [found.choices[turned_down - 1].pose]
      found = plan.arrange()

      poses = found.nest.poses
      expect poses.size == companions + 1 and poses[1..turned_down] == earlier
      for i in 1..poses.size {
        expect not plan.ruled_out.has(poses[i])
        expect slow_score(found.nest.dragon, poses[..i], poses[i]) is some(1..)
      }
    }
  }
}

test "a kept copy is tried in a place that's ruled out, and the search's try there isn't counted" {
  var plan = Plan { recipe: recipe_of("LLLL"), companions: 1, reach: each(Reach.all) }
  usual = plan.arrange().choices[0]
  plan.ruled_out = [usual.pose]
  plan.kept[1] = usual.pose
  found = plan.arrange()
  expect found.choices == [usual] and found.is_by_hand(1)
}
