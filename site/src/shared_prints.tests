// Links have been shared, so each has to go on giving the print that it gives today.
import codec
import sha256
import test_tabs { open_tab, wait }
import ./browsing { saved }
import ./drawing
import ./helpers { numbered_recipe }
import ./plan { Plan }
import ./search { Reach }
import ./style { assign_inks }

const recorded: Str = embed "shared_prints.txt"

fn fingerprint(text: Str) -> Text { codec.hex(sha256.sha256(text)).first_bytes(12) }

test "a link that leaves out the width has the same inks, paper and width as ever" with test_tabs {
  tab = open_tab("/?folds=L&companions=1&theme=lagoon&color=flat")
  file = saved(tab)
  for dragons in [drawing.on_screen(tab), drawing.in_file(file)] {
    expect dragons.flat_map(dragon => dragon.bands.map(band => band.color))
      == ["#58efc4", "#ff9f7d"]
  }

  expect drawing.attribute(tab, ".print rect", "fill") == "#06242b"
  expect drawing.first_attribute(file, "fill") == "#06242b"

  // A segment is 1,000 long.
  expect drawing.attribute(tab, ".framed", "stroke-width") == "300"
  expect drawing.first_attribute(file, "stroke-width") == "300"
}

test "each recorded link gives the same print, in the file and on the screen" with test_tabs {
  set_time_limit(120s)
  line = each(recorded.lines().filter(line => not line.is_blank() and not line.starts_with("#")))
  [expected, link] = line.words().list() else panic("not a fingerprint and a link")
  tab = open_tab("/{link}")
  if link.contains("fill=on") { wait(100ms) }
  file = saved(tab)
  expect fingerprint(file) == expected

  expect drawing.on_screen(tab) == drawing.in_file(file)
  for (selector, name) in [
    (".print", "viewBox"),
    (".print rect", "fill"),
    (".framed", "transform"),
    (".framed", "stroke-width"),
    (".framed", "stroke-linecap"),
    (".framed", "stroke-miterlimit"),
  ] {
    expect drawing.attribute(tab, selector, name) == drawing.first_attribute(file, name)
  }
}

// A change in how a rare tie is broken could slip between the recorded links.
test "every recipe of up to six folds gives its dragons the same places and inks as ever" {
  set_time_limit(120s)
  (reach, expected) =
    each((Reach.nearby, "044855a804f3"), (:anywhere, "5c02751eb27a"), (:tips, "da6977a538d8"))

  var dragons = ""
  for folds in 1..=6 {
    for number in 0..(1 << folds) {
      nest = Plan { recipe: numbered_recipe(folds, number), companions: 15, reach }.arrange().nest
      for i, ink in assign_inks(nest) {
        pose = nest.poses[i]
        dragons.add("{pose.turn.degrees} {pose.shift.x} {pose.shift.y} {ink}\n")
      }
    }
  }

  expect fingerprint(dragons) == expected
}

test "for every recipe of up to four folds, ten runners-up in a row give the same places as ever" {
  set_time_limit(120s)
  (reach, expected) =
    each((Reach.nearby, "5fe1f0a57d31"), (:anywhere, "78b1f181931f"), (:tips, "77d0d94bba7d"))

  var dragons = ""
  for folds in 1..=4 {
    for number in 0..(1 << folds) {
      var plan = Plan { recipe: numbered_recipe(folds, number), companions: 4, reach }
      loop {
        poses = plan.arrange().nest.poses
        for pose in poses {
          dragons.add("{pose.turn.degrees} {pose.shift.x} {pose.shift.y}\n")
        }

        if plan.ruled_out.size == 10 { break }
        plan.ruled_out = plan.ruled_out + [poses[1]]
      }
    }
  }

  expect fingerprint(dragons) == expected
}
