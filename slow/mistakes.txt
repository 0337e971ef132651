# Mistakes for plant_mistakes.py, under the rule that they break. Each has a title, its file and the
# check that has to fail, the right code and the wrong code.

# A strip turns the way that its recipe says, and the Fold tab shows and changes that recipe.

Left folds turn right
dragon.stet, caught by dragon.tests
- crease.side == :left
+ crease.side == :right

Each fold's picture shows the whole dragon
fold_panel.stet, caught by fold_panel.tests
- leveled(Dragon(so_far))
+ leveled(Dragon(studio.wanted.recipe))

A shuffle only flips the first fold
fold_panel.stet, caught by fold_panel.tests
- { it.flip(round) }
+ { it.flip(0) }

# Each companion is the best of all the places that its search is meant to try.

No companion is placed
plan.stet, caught by prove arrange
- 1..=@companions
+ 1..=min(@companions, 0)

Only the first four places compete
plan.stet, caught by prove arrange
- add_companion(tried)
+ add_companion(tried[..min(tried.size, 4)])

Only the first four folds are lined up
search.stet, caught by search.tests
- main_parts = 32
+ main_parts = 16

Nearby stops at five
search.stet, caught by search.tests
- nearby_fits = 8
+ nearby_fits = 5

The last resort lies inside the nest
search.stet, caught by search.tests
- placed.max_by
+ placed.min_by

# The marks are on just the corners and edges that a copy shares with the dragons before it.

The dots aren't moved to the copy's place
nest.stet, caught by prove touches
- .map(corner => pose.apply(corner))
+ .map(corner => pose.turn.apply(corner))

All of a refused copy's edges are marked
nest.stet, caught by prove shared_edges
- edges.filter(edge => @taken_edges.has(edge))
+ edges

An earlier nest lacks its last dragon
nest.stet, caught by prove first
- 1..count {
+ 1..max(count - 1, 1) {

The dots' rims are somewhere else
picture.stet, caught by workbench.tests
- <path d={@dots} stroke="black"
+ <path d="M0 0h0" stroke="black"

# The screen and the file both show the whole nest, in its places and with the chosen style.

Companion 3 is drawn on top of the first dragon
picture.stet, caught by picture.tests
-         pose={pose}
+         pose={if i == 3 { Pose {} } else { pose }}

Companion 1 is saved on top of the first dragon
svg_file.stet, caught by picture.tests
- art.poses[i]
+ art.poses[if i == 1 { 0 } else { i }]

The file ignores the rounding
svg_file.stet, caught by picture.tests
- style.curve()
+ 1.0

The file ignores the width
svg_file.stet, caught by shared_prints.tests
- style.width
+ 30

The file ignores the paper
svg_file.stet, caught by picture.tests
- {style.theme.paper_color}
+ #14132b

A tall nest runs off the sheet
sheet.stet, caught by picture.tests
- max(needed.y, least_span)
+ max(needed.y / 2.0, least_span)

The file fills its strips
svg_file.stet, caught by picture.tests
- fill="none"
+ fill="black"

The screen fills its strips
picture.stet, caught by picture.tests
- fill="none"
+ fill="black"

The file's sheet is on its side
svg_file.stet, caught by picture.tests
- viewBox="0 0 {layout.width} {layout.height}"
+ viewBox="0 0 {layout.height} {layout.width}"

The file's last tag isn't closed
svg_file.stet, caught by picture.tests
-     </svg>
+     <svg>

The file's caption is the color of its paper
svg_file.stet, caught by picture.tests
- style.theme.lettering
+ style.theme.paper_color

# The legend and the table have the dragons' own inks.

The legend has another ink
color_panel.stet, caught by color_panel.tests
- shown.art.inks[0]
+ shown.art.inks[0] + 1

A row's swatch has the ink of the dragon before
nest_panel.stet, caught by color_panel.tests
- shown.art.inks.get(number)
+ shown.art.inks.get(number - 1)

# Any companion can be fitted by hand, and a kept copy competes fairly to be that one.

Every companion reads kept copy 1
plan.stet, caught by plan.tests
- @kept.get(number) is some(place)
+ @kept.get(min(number, 1)) is some(place)

Every companion reads kept copy 1, for the prover
plan.stet, caught by prove arrange
- @kept.get(number) is some(place)
+ @kept.get(min(number, 1)) is some(place)

The arrangement forgets its plan's kept copies
plan.stet, caught by prove arrange
- plan: self
+ plan: Plan { ..self, kept: Map() }

The last companion can't be fitted by hand
hand.stet, caught by workbench.tests
- < max_companions
+ < max_companions - 1

A hand can only reach the first four dragons
trial.stet, caught by trial.tests
- nest.dragon.points, nest.poses)
+ nest.dragon.points, nest.poses[..min(nest.poses.size, 4)])

The workbench lets a copy win with one corner too few
workbench.stet, caught by workbench.tests
- @corners >= hand.corners_to_match
+ @corners + 1 >= hand.corners_to_match

# What's said of a kept copy is true, and only a new recipe drops it.

A kept copy that lost is called yours
plan.stet, caught by plan.tests
- == Fate.won
+ != Fate.none_kept

A copy that lost is given the winner's corners
plan.stet, caught by prove arrange
- { :won } else { if_it_loses }
+ { :won } else { :touches_fewer(choice.corners) }

A line gives the corners of the first winner
nest_panel.stet, caught by lost_places.tests
- choices[i].corners
+ choices[0].corners

A preset that changes nothing drops the hand's copies
studio.stet, caught by dropped_notice.tests
- if it.recipe != before {
+ if it.recipe != before or it.companions > 0 {

Adding a fold keeps the hand's copies
studio.stet, caught by dropped_notice.tests
- if it.recipe != before {
+ if it.recipe != before and it.recipe.folds.size == before.folds.size {

Only the copies in the print are counted as dropped
studio.stet, caught by dropped_notice.tests
- dropped_notice.show(kept_before)
+ dropped_notice.show(min(kept_before, @wanted.companions))

# The search never uses a place that's ruled out, and only a current winner can be turned down.

Only the first companion keeps clear of the places
plan.stet, caught by prove arrange
- var tried = search.candidates(nest, @reach, @ruled_out)
+ var tried = search.candidates(nest, @reach, if number == 1 { @ruled_out } else { [] })

The right side is taken even if it's ruled out
search.stet, caught by plan.tests
- if not ruled_out.has(pose) { return pose }
+ if not ruled_out.has(pose) or way == 1 { return pose }

Tip to tip never gets past a tip whose places are ruled out
search.stet, caught by search.tests
- tip_to_tip(nest, ruled_out)
+ tip_to_tip(nest, [])

The workbench's rival is in a place that's ruled out
hand.stet, caught by ruled_out.tests
- studio.wanted.ruled_out
+ []

A winner of an earlier plan can be turned down
nest_panel.stet, caught by ruled_out.tests
- not searching.is_running and not @is_spent
+ not @is_spent

# A picked row stays in sight, and the pick ends with its nest.

A pick outlasts its row, on Undo to a plan that once kept one
pick.stet, caught by pick.tests
- (@companion, @runner_up_plan) = (none, none)
+ @companion = none

A row that's partly out of view is left so when it's picked
nest_panel.stet, caught by pick.tests
- Window.scroll_into_view("copy-{number}")
+ Window.focus("copy-{number}")

A new line about a lost place pushes the picked row down
nest_panel.stet, caught by pick.tests
- class.below={pick.nest_came_of_not_this_one}
+ class.below={pick.nest_came_of_not_this_one and searching.is_running}

# Undo takes back one drag or one run of keys.

The rest of a drag joins a key that was pressed during it
companions_slider.stet, caught by companions_slider.tests
-  on.pointermove={@means = :pointer}>
+ >

A slide goes on past another edit of the plan
companions_slider.stet, caught by companions_slider.tests
- last.edits == studio.edits
+ last.edits <= studio.edits

# A link gives the same print for good.

One of Lagoon's inks is pinker
style.stet, caught by shared_prints.tests
- #ff9f7d
+ #e07fb0

The usual strip is wider
style.stet, caught by shared_prints.tests
- width: Width = 30
+ width: Width = 45

The end of Sorbet's last ink is a shade bluer
style.stet, caught by shared_prints.tests
- #2748c2
+ #2748c3

Woodblock's rainbow is in another order
style.stet, caught by shared_prints.tests
- [2, 0, 4, 1, 3]
+ [2, 0, 4, 3, 1]

Lantern's paper is a shade lighter
style.stet, caught by shared_prints.tests
- #14132b
+ #14132c

The usual corner is less round
style.stet, caught by shared_prints.tests
- rounding: Rounding = 100
+ rounding: Rounding = 99

A link can ask for a thinner strip
style.stet, caught by shared_prints.tests
- thinnest = 10
+ thinnest = 5

A tie between inks goes to the last
style.stet, caught by shared_prints.tests
- ink => ink)
+ ink => inks_per_theme - 1 - ink)

The usual search is All around
plan.stet, caught by shared_prints.tests
- reach: Reach = :nearby
+ reach: Reach = :anywhere

The usual recipe is another
link.stet, caught by shared_prints.tests
- [Side.left]
+ [Side.right]

Places that are as far from the middle are tried in another order
search.stet, caught by shared_prints.tests
- poses.add(Pose.pinning(turn, crease, target))
+ poses.add(Pose.pinning(Turn.all[3 - Int(turn)], crease, target))

A strip has fewer bands of color
ribbon.stet, caught by shared_prints.tests
- max_bands = 64
+ max_bands = 60

The smallest dragon is framed more loosely
sheet.stet, caught by shared_prints.tests
- least_span = 4.0
+ least_span = 4.5

The screen alone has a narrower strip
picture.stet, caught by shared_prints.tests
- thickness: F64 = 1.0
+ thickness: F64 = 0.9

# The address doesn't change too often for a browser.

The address is written at every move of a slider
address.stet, caught by address.tests
- rest = 350ms
+ rest = 35ms

# Real paper has its margins, and the field is in the middle of what's left.

The margins are narrower
paper.stet, caught by shared_prints.tests
- margin = 10 *
+ margin = 9 *

The field is drawn half a square off center
artwork.stet, caught by shared_prints.tests
- layout.showing(middle,
+ layout.showing(middle + Vector { x: 0.5 },

The odd spare column goes on the left
field.stet, caught by prove Measurements.field
- (columns - @nest.columns()) / 2
+ (columns - @nest.columns() + 1) / 2

A field may have a square too many for each segment
field.stet, caught by prove misfit
- squares_per_segment = 200
+ squares_per_segment = 201

# Each filler is the best that's left, and the fill that's shown or printed is the current one.

A copy that touches at one corner is never a filler
tally.stet, caught by prove highest
- corners <= most or
+ corners <= max(most, 1) or

A tie between turns goes to the greatest
fill.stet, caught by fill.tests
- rank(leader) <= rank(found)
+ rank(leader) < rank(found)

A fill is kept for another sheet
filling.stet, caught by paper_panel.tests
- @order != @last_fill.map(done => done.0)
+ @last_fill is none

The browser's Print gets an unfinished print
shown.stet, caught by printout.tests
- filling.finish_now()
+ if not filling.is_running { filling.finish_now() }

# Dragons unfold in their own places, and the view neither cuts one off nor jumps.

Companions unfold unturned
picture.stet, caught by player.tests
- progress={progress} pose={pose}
+ progress={progress} pose={Pose { shift: pose.shift }}

The view doesn't pull back
camera.stet, caught by player.tests
- timeline.pull_back(position)
+ 0.0

The view doesn't follow a strip that swings wide
sheet.stet, caught by camera.tests
- if square == @square_size(bounds) {
+ if square <= @square_size(bounds) {

The view jumps when a companion appears
unfolding.stet, caught by camera.tests
- - appears) / pull_back_seconds)
+ - appears) / 0.001)

The view jumps at the end of a small print on real paper
sheet.stet, caught by camera.tests
- min(0.5 + slant, corner_reach)
+ min(0.71 + slant, corner_reach)

The view stays drawn back after the last filler
camera.stet, caught by camera.tests
- timeline.settle(position)
+ 0.0

# The unfolding keeps to the clock, and is over within 30 seconds.

The fillers take too long
unfolding.stet, caught by unfolding.tests
- most_seconds = 29.0
+ most_seconds = 31.0

The unfolding goes on while the page is hidden
player.stet, caught by player.tests
- @is_playing and Window.is_visible()
+ @is_playing

The time between the last frame and Pause isn't counted
player.stet, caught by test --scripts
- @is_playing = not @is_playing
+ (@is_playing, @counted_until) = (not @is_playing, none)
