import ./grid { Point }
import ./helpers { numbered_recipe, recipe_of }
import ./plan { Plan }
import ./search { Reach }

test "every ink gets darker with distance along the strip" {
  shades = Style { theme: each(Theme.all) }.band_colors(each(0..inks_per_theme), 16)
  for i in 1..shades.size { expect shades[i].to_oklab().0 < shades[i - 1].to_oklab().0 }
}

test "the rainbow is the same on every dragon, and flat ink is the same on every band" {
  rainbow = Style { theme: each(Theme.all), coloring: :rainbow }
  expect rainbow.band_colors(0, 9) == rainbow.band_colors(3, 9)
  expect Style { coloring: :flat }.band_colors(1, 2).map(color => "{color}")
    == ["#22c8e6", "#22c8e6"]
}

test "dragons that lie side by side get different inks" {
  nest = Plan {
    recipe: recipe_of(each("LLLLLLLL", "LRLRLRLR", "LLRRLRL")),
    companions: 15,
  }.arrange().nest

  assigned = assign_inks(nest)
  corners = nest.poses.map(pose => Set.of(nest.dragon.points.map(point => pose.apply(point))))

  expect assigned[..6] == [0, 1, 2, 3, 4, 5]
  for later in 0..assigned.size {
    for earlier in 0..later {
      if corners[later].count(corner => corners[earlier].has(corner)) > 1 {
        expect assigned[later] != assigned[earlier]
      }
    }
  }
}

test "two dragons that meet end to end in a pinwheel don't look like one strip" {
  nest = Plan { recipe: recipe_of("LLL"), companions: 15, reach: :tips }.arrange().nest
  tips = [nest.dragon.points[0], nest.dragon.points[8]]
  var inked_tips = Set<(Point, Int)>()
  for i, ink in assign_inks(nest) {
    inked_tips.extend(tips.map(tip => (nest.poses[i].apply(tip), ink)))
  }

  expect inked_tips.size == 32
}

test "no other ink would touch a dragon at fewer corners than its own" (number: u8, reach: Reach) {
  recipe = numbered_recipe(each(1, 3, 5), number)
  nest = Plan { recipe, companions: 15, reach }.arrange().nest
  assigned = assign_inks(nest)
  strips = nest.poses.map(pose => Set.of(nest.dragon.points.map(point => pose.apply(point))))
  for later, strip in strips {
    earlier = List.filled_by(later, i => i)
    touches = List.filled_by(inks_per_theme, ink => {
      strip.count(corner => earlier.any(i => assigned[i] == ink and strips[i].has(corner)))
    })

    expect touches[assigned[later]] == touches.min()
  }
}
