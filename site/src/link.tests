fn parameter(link: Str, name: Str) -> Text {
  link[1..].split('&').list().filter_map(part => part.strip_prefix("{name}=")).first() else ""
}

test "any print reads back from its link" (wanted: Plan, look: Style) {
  link = address(wanted, look).text()
  expect read_plan(name => parameter(link, name)) == wanted
  expect read_style(name => parameter(link, name)) == look
}

test "the parts of a link that make no sense are ignored, and the rest are kept" {
  link = "?folds=LLLLLLLLLLLLL&companions=16&reach=tips&theme=plaid&round=-1&width=55"
  expect read_plan(name => parameter(link, name)) == Plan { ..usual_plan, reach: :tips }
  expect read_style(name => parameter(link, name)) == Style { width: 55 }
}
