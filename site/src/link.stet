// Keeps a whole design in the page's address, so that it survives a reload and can be shared.
// A link may have been edited by hand, so each part that makes no sense gets its usual value.
// So does one that's left out, which is why changing a usual value would change shared prints.
import ./field { SegmentLength }
import ./grid { Point, Pose, Turn }
import ./paper { Format, Orientation, Paper }
import ./plan { CompanionCount, CompanionNumber, Place, Plan, RuledOut, max_ruled_out }
import ./recipe { Recipe, Side }
import ./search { Reach }
import ./style { Coloring, Rounding, Style, Theme, Width }
import ./unfolding { Motion }

const usual_plan = Plan {
  recipe: Recipe { folds: [Side.left] + List.filled(9, Side.right) },
  companions: 3,
}

const usual_style = Style {}
const usual_paper = Paper {}

pub fn address(wanted: Plan, style: Style, motion: Motion, paper: Paper) -> Href {
  (folds, count, reach) = (wanted.recipe.letters(), wanted.companions, wanted.reach.name)
  (theme, color, round, width) =
    (style.theme.name, style.coloring.name, style.rounding, style.width)
  hand = wanted.kept.map((number, place) => "{number}.{place_name(place)}").join("_")
  out = wanted.ruled_out.map(place => place_name(place)).join("_")
  (format, orientation) = (paper.format.name, paper.orientation.name)
  (caption, fill) = (switch_name(paper.has_caption), switch_name(paper.has_fill))
  "?folds={folds}&companions={count}&reach={reach}&hand={hand}&out={out}&theme={theme}&color={color}&round={round}&width={width}&motion={motion.name}&paper={format}&orientation={orientation}&caption={caption}&fill={fill}&segment={paper.segment}"
}

// `query` gives the text of the address's parameter that has a name.
pub fn read_plan(query: fn(Str) -> Text) -> Plan {
  Plan {
    recipe: Recipe.parse(query("folds")) else usual_plan.recipe,
    companions: read_count(query("companions")) else usual_plan.companions,
    reach: Reach.from_name(query("reach")) else usual_plan.reach,
    kept: Map.of(query("hand").split('_').list().filter_map(read_kept_copy), numbered => numbered),
    ruled_out: read_ruled_out(query("out")),
  }
}

pub fn read_style(query: fn(Str) -> Text) -> Style {
  Style {
    theme: Theme.from_name(query("theme")) else usual_style.theme,
    coloring: Coloring.from_name(query("color")) else usual_style.coloring,
    rounding: read_rounding(query("round")) else usual_style.rounding,
    width: read_width(query("width")) else usual_style.width,
  }
}

pub fn read_motion(query: fn(Str) -> Text) -> Motion {
  Motion.from_name(query("motion")) else :by_fold
}

pub fn read_paper(query: fn(Str) -> Text) -> Paper {
  Paper {
    format: Format.from_name(query("paper")) else usual_paper.format,
    orientation: Orientation.from_name(query("orientation")) else usual_paper.orientation,
    has_caption: read_switch(query("caption")) else usual_paper.has_caption,
    has_fill: read_switch(query("fill")) else usual_paper.has_fill,
    segment: read_segment(query("segment")) else usual_paper.segment,
  }
}

fn switch_name(is_on: Bool) -> Str {
  if is_on { "on" } else { "off" }
}

table read_switch(text: Str) -> Bool? {
  "on"  => true
  "off" => false
  else  => none
}

fn place_name(pose: Pose) -> Text { "{Int(pose.turn)}.{pose.shift.x}.{pose.shift.y}" }

fn read_place(text: Str) -> Place? {
  [turn, x, y] = text.split('.').list() else return none
  shift = Point { x: try x.to_int(), y: try y.to_int() }
  Place.of(Pose { turn: try Turn.all.get(try turn.to_int()), shift })
}

fn read_kept_copy(text: Str) -> (CompanionNumber, Place)? {
  (number, place) = text.cut('.')
  (try CompanionNumber.of(try number.to_int()), try read_place(try place))
}

fn read_ruled_out(text: Str) -> RuledOut {
  Set.of(text.split('_').list().filter_map(read_place)).into_list().first_items(max_ruled_out)
}

fn read_count(text: Str) -> CompanionCount? { CompanionCount.of(try text.to_int()) }

fn read_rounding(text: Str) -> Rounding? { Rounding.of(try text.to_int()) }

fn read_width(text: Str) -> Width? { Width.of(try text.to_int()) }

fn read_segment(text: Str) -> SegmentLength? { SegmentLength.of(try text.to_int()) }
