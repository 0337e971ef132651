import ./helpers { parameter, pose_at }

test "any design reads back from its link" (
  wanted: Plan,
  look: Style,
  motion: Motion,
  stock: Paper,
) {
  link = address(wanted, look, motion, stock).text()
  expect read_plan(name => parameter(link, name)) == wanted
  expect read_style(name => parameter(link, name)) == look
  expect read_motion(name => parameter(link, name)) == motion
  expect read_paper(name => parameter(link, name)) == stock
}

test "the parts of a link that make no sense are ignored, and the rest are kept" {
  link = "?folds=LLLLLLLLLLLLL&companions=16&reach=tips&theme=plaid&round=-1&width=55"
  expect read_plan(name => parameter(link, name)) == Plan { ..usual_plan, reach: :tips }
  expect read_style(name => parameter(link, name)) == Style { width: 55 }
}

test "entries that are broken, or out of all reach, are dropped" {
  link = "?hand=1.2.-3.4_2.4.0.0_3.0.1_x_0.0.0.0_16.0.0.0_4.0.9007199254740991.0_5.0.0.-99999999999999999999"
  entries = read_plan(name => parameter(link, name)).entries
  expect entries.keys() == [1] and entries.get(1) == pose_at(:half, -3, 4)
}
