import ./helpers { paper_in, parameter, plan_in, pose_at }

test "any design reads back from its link" (
  wanted: Plan,
  style: Style,
  motion: Motion,
  paper: Paper,
) {
  link = address(wanted, style, motion, paper).text()
  expect plan_in(link) == wanted
  expect read_style(name => parameter(link, name)) == style
  expect read_motion(name => parameter(link, name)) == motion
  expect paper_in(link) == paper
}

test "the parts of a link that make no sense are ignored, and the rest are kept" {
  link = "?folds=LLLLLLLLLLLLL&companions=16&reach=tips&theme=plaid&round=-1&width=55"
  expect plan_in(link) == Plan { ..usual_plan, reach: :tips }
  expect read_style(name => parameter(link, name)) == Style { width: 55 }
}

test "kept copies that are broken, or out of all reach, are dropped" {
  link = "?hand=1.2.-3.4_2.4.0.0_3.0.1_x_0.0.0.0_16.0.0.0_4.0.9007199254740991.0_5.0.0.-99999999999999999999"
  kept = plan_in(link).kept
  expect kept.keys() == [1] and kept.get(1) == pose_at(:half, -3, 4)
}

fn ruled_out(places: Str) -> List<Pose> { plan_in("out={places}").ruled_out }

test "ruled-out places keep their order, and senseless ones and repeats are skipped" {
  expect ruled_out("").is_empty() and read_plan(_ => "").ruled_out.is_empty()
  expect ruled_out("4.0.0_3.-1.2_x__0.2_1.1.1.1_-1.0.0_0.9007199254740991.0_0.2.2_3.-1.02")
    == [pose_at(:three_quarters, -1, 2), pose_at(:unturned, 2, 2)]
}

test "of the rest, the first ten are used" {
  places = List.filled_by(12, i => "x_1.{-i}.0_1.0.0").join("_")
  expect ruled_out(places) == List.filled_by(10, i => pose_at(:quarter, -i, 0))
}
