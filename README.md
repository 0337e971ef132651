# The Folded Strip Dragon

Fold a paper strip in half again and again, open each crease to a right angle, and it makes a
dragon. This page lets you choose the folds, finds copies of the dragon that interlock with it, and
shows them unfolding. It's written in Stet, whose pages are experimental, and has only been tried in
Chromium.

    stet run                            # serves the page
    stet prove --thorough               # proves its claims
    stet test --thorough --scripts      # runs its tests, some of them in Chromium
    slow/plant_mistakes.py              # sees that the checks catch known mistakes, in about an hour
    stet release                        # writes the site to site/dist

## Using it

- **Fold.** Press a fold to flip it, add or remove folds (1 to 12), or try a preset.
- **Nest.** Ask for up to 15 companions, and choose where to look for them. Pick a row of the table
  to see the corners that it won with, or to turn it down. Or fit the next one by hand: drag and
  turn a copy until it does as well as the search.
- **Color.** Choose the inks and how they run along the strip, round the corners, and set the width.
- **Paper.** Choose the Screen's sheet or real paper, and fill that with dragons.
- **Unfold** plays the animation, and its slider stops it anywhere. While a copy opens, the place
  that it's heading for is faintly outlined. **Save SVG** downloads the finished print, and
  **Print** prints it. The address holds the whole design, with the motion and the paper, and **Copy
  link** shares it. In a run of quick changes the address may be 350 ms behind, but a copied link
  never is.
- **The unfolding keeps to the clock,** and skips ahead after a slow frame. Time spent paused or
  hidden doesn't count. It's planned to take 29 seconds at most, and can be late only by the time
  that its last two frames take to draw: the one that's under way when the time is up, and the
  finished print. So it's over within 30 seconds unless those two take more than a second.
- **The sheet is in the middle of its frame** both ways, in any window, and Zoom in goes toward its
  middle.
- **No dragon is cut off by the sheet's edge,** on any paper, unless you've zoomed in. The view
  makes room for a copy and its outline before they appear, draws back while one swings wide, and
  never jumps. The workbench shows all of every place that a copy can be moved to, and its
  instructions are ordinary text below it.
- **Picking a row, or ending the pick, never changes the nest.** The row that you pick stays in
  sight, and pressing the same spot again ends the pick. Not this one appears in the table's
  heading, which stays in view above a long table, and it stays put for repeated presses.
- **Undo** takes back a change to the recipe or the nest. A drag of the companions' slider is one
  step, and a run of keys on it is another, in either order. Undo never takes back more than one.

## Copies fitted by hand

1. **The latest kept copy replaces the earlier one** for its place, even if it's weaker. Whenever
   there is an earlier one, the workbench says so beforehand.
2. **A new recipe drops the kept copies, and says how many,** counting those that aren't in the
   print. Undo brings them back. Nothing is said if none was dropped, or on Undo or Redo. The
   notice stays for ten seconds, or until Undo.
3. **The page says when a kept copy has lost its place.** Within the number of companions, either
   its row says "yours", or a line on the Nest tab says why not: it shares an edge with an earlier
   dragon, or else it touches fewer corners than the winner. The lines are in order of number, are
   about the print that's shown, and are no part of it. They're above the table, or below it for a
   nest that came of Not this one, so that they don't push the picked row out of sight.
4. **A held copy outlasts a look at another tab,** with its hint, and follows changes of color. Keep
   it and Give up work from any tab. A change to the recipe or the nest puts the copy down, and so
   does a reload.
5. **R turns a held copy,** with or without Shift or Caps Lock. With Ctrl, Alt or Command, the key
   is left to the browser. On a keyboard that has no R, use Turn it.

## Places that are ruled out

1. **Not this one rules out the picked companion's place,** its turn and shift, and the nest is
   found again. The row stays picked. A row that says "yours" has no such button. It's disabled once
   ten places are ruled out, and while a nest is being found.
2. **The search doesn't try such a place for any companion,** so it counts as neither tried nor
   refused. A copy fitted by hand is tried wherever it lies.
3. **The Nest tab says how many there are,** and Allow them again clears them all. A press of either
   button is a change to the nest, and one step of Undo. The places outlast a change of the
   companions or the places to try. A new recipe clears them, with no notice.
4. ***Nearby* counts such places among its eight,** even when that leaves poor runners-up. If all
   eight are ruled out, the companion just touches the nest's right side.
5. **A ruled-out place on the right side gives way** to the other turns there, and then to the other
   sides. So you still get every companion.
6. **A tip whose free places are all ruled out has no room,** so *Tip to tip* goes on to the next.
   That's so even if an earlier copy that you fitted then loses its place.
7. **A filler may lie in a ruled-out place.**

## Paper

1. **The paper is Screen, A4, A3 or Letter.** Real paper is portrait or landscape, with the caption
   on or off, and its edges show. Screen ignores the other settings, and remembers them.
2. **Margins are 10 mm,** and a caption takes 10 mm more at the bottom. The rest is the picture,
   which the nest is fitted to. The tab gives a segment's length, to 0.1 mm. With the caption off,
   the unfolding has no words either.
3. **The saved file has the paper's size in millimeters.** Print, or the browser's own, gives one
   page of that paper at true size, with only the finished print, whatever is on the screen. Screen
   is scaled to one page.
4. **These settings are outside Undo,** and leave a held copy alone. The workbench is always on the
   Screen's sheet.

## Filling the sheet

1. **The field** is as many whole squares of the segment's length, 2 to 20 mm, as fit across and
   down the picture. It's centered there, with a grid point in the middle of each square. The nest
   goes in its middle, with any odd spare column on the right and any odd spare row below.
2. **A length suits** if the nest fits the field, and that has at most 200 squares for each segment
   of one strip. If yours doesn't, the nearest that does is used, the tab says so, and yours is
   remembered. If none does, the print is unfilled, and the tab says why.
3. **Fillers are added one at a time.** Every turn and shift is tried that lies wholly in the field
   and touches a dragon. Of those that share no edge, the one touching the most corners wins. A tie
   goes to the one whose strip starts highest, then leftmost, then to the least turn. Filling ends
   when none is accepted, and only then does the tab say that the sheet is full.
4. **Filling never moves, recolors or displaces a companion.** Fillers take their inks after the
   companions, by the same rule, and the caption counts them. They don't count toward the 15
   companions, and stay out of the Winners table and the workbench.
5. **They unfold after the companions,** in order, and within the unfolding's 29 seconds. A new fill
   shows the finished print, as a new nest does.
6. **The fill follows every change** to the recipe, the nest or the paper. Until it's ready, the
   nest is shown alone in its field, and Save SVG and Print are disabled. The browser's own Print
   can't be made to wait, so it holds up the page while the fill is finished.

## Links

**A link gives the same print for good:** the same dragons in the same places, with the same colors,
rounding, width and framing, on the screen and in the saved file. That includes a link that leaves
parts out. So the searches, the fill, the inks, the sheets and the usual values can't be changed. A
new one needs a new name in the link.

The paper's parts are `paper=screen|a4|a3|letter`, `orientation=portrait|landscape`,
`caption=on|off`, `fill=off|on` and `segment=2…20`. A missing or senseless value means the first one
listed, or 3 for the segment.

The places that are ruled out are `out=TURN.X.Y_TURN.X.Y…`, in the order that they were ruled out,
with turns and shifts as in `hand=`. If it's missing, there are none. Senseless entries and repeats
are skipped, and the first ten of the rest are used.

## The rules

These are proved for every recipe, about where the dragons lie on the grid. The proofs stop there.
It's only tested that the controls and the link ask for the right nest, and that the screen, the
table, the workbench, the saved file and the printout show it rightly. Nor is it proved that the
work always finishes without an error.

1. **After n folds, the strip has exactly 2ⁿ segments.** Each is one edge of the grid, and each
   crease is a right angle. Which way a crease turns is only tested.
2. **No two dragons share a grid edge,** in either direction. A copy is accepted exactly when it
   shares none with those already placed. It's never stretched or mirrored.
3. **Each companion touches the most corners of the accepted copies that were tried.** A tie goes to
   the one tried first. Your copy, if you fitted one, is tried first, and then all that the search
   proposes. Which places it proposes is only tested, and it may miss a better one.
4. **You get as many companions as you ask for,** and each touches an earlier dragon. Its counts of
   corners, tried copies and refused copies are right. That the search finds a place with room isn't
   proved, but is checked on every search.
5. **The right corners and edges are found for marking.** They're just the corners, each once, and
   the edges that a copy has in common with the dragons before it.
6. **The reason why a kept copy lost its place is true.** Within the number of companions, each kept
   copy has won, or shares an edge with an earlier dragon, or fits but touches fewer corners than
   the winner. In that last case, its count of corners is right.
7. **The field has the nearest segment length that suits,** and there's no field only if no length
   does. It has as many whole squares as fit in the picture, with the nest in its middle. Measuring
   the picture and the nest is only tested.
8. **A filled field is full:** no further copy could lie wholly in it, touch a dragon and share no
   edge. Each filler was the best such copy, by its corners and then by the fillers' rule for ties.
   The nest's own dragons keep their places and their order. That they keep their inks is only
   tested.
9. **The search never puts a companion in a place that's ruled out.** One is there only if you
   fitted that companion there by hand. A filler may lie there too.

The brief leaves a few things open, which are settled like this.

- A corner is a grid point that a strip reaches, including its two ends. It counts once, however
  many times the copy or the other dragons come to it.
- A copy fitted by hand is one more that's tried, even if the search tries the same place.
- The search doesn't try every place. *All around* tries each turn and shift that lines up an end or
  a crease of the first five folds with one on a placed dragon, from the middle outward. *Nearby*
  goes through those until eight have been accepted. *Tip to tip* tries four turns about the
  earliest tip that has room, or the places nearby if no tip has any.
- Should none of a search's places both fit and touch, it also tries a copy that just touches the
  nest's right side. Only a nest with places ruled out is known to need that.

## What's only tested

A plan, here, is all that's chosen on the Fold and Nest tabs.

- **Which way each crease turns,** and that a strip never runs along its own edge twice, for all
  8,190 recipes.
- **Which places are tried,** and in what order, against the description above. That a search finds
  room for 15 companions is tested for all recipes of up to six folds, and two of twelve. For all
  recipes of four folds, the first three companions that *All around* finds are compared with a slow
  search of every place. That the sides have room, with up to ten places there ruled out, is tested
  on nests of copies strewn at random.
- **That there's always a runner-up,** for ten presses of Not this one in a row, with each search
  and all recipes of up to four folds. A script in test/ does the same to the largest nest.
- **That what's drawn keeps the rules.** For prints from the smallest to the largest, every dragon
  is read back from the screen and from the saved file, to see that it has its 2ⁿ segments, lies
  where it won and shares no edge. The marks, the table's corners and the workbench's verdict, with
  its count of shared edges, are compared with the dragons that are drawn.
- **That the print is of the plan that was asked for,** in generated sessions whose changes, undos
  and searches overlap. Others test that the address keeps up, and what may stop the unfolding.
- **That a link gives the same print.** site/src/shared_prints.txt records the saved files of 87
  links, with every theme, coloring, search and paper, and the screen is compared with each. The
  places and inks of every recipe of up to six folds are recorded too, and so are ten runners-up for
  those of up to four. Never change a record to pass a test.
- **That no dragon is cut off,** at hundreds of moments in the unfolding of generated plans, and at
  the workbench's corners, and that the view never jumps. While dragons unfold they're off the grid,
  and may pass over each other.
- **That fillers are inside the margins,** read back from saved files in millimeters. The fill is
  also compared with a slow search, on small fields. In generated sessions whose changes overlap the
  work, the saved file is the one that the link gives.
- **That the unfolding is on time.** Its planned length is checked for generated numbers of dragons.
  It's compared with a simulated clock at generated frame rates, down to one a second, with pauses
  and while the page is hidden. A script in test/ pauses it between frames, on the real clock.
- **That a printout is one page at true size.** A script in test/ prints each paper to PDF and
  measures it, and another fills the largest sheets.
- **What's said of copies fitted by hand.** The rows that say "yours" and the lines about lost
  places are compared with the dragons that are drawn. The two warnings are tested by examples.
- **That a pick is in sight and leaves the nest alone,** by pressing spots all over the table in five
  windows, by mouse, touch and keys.
- **That the sheet is centered,** zoomed in or not, for three papers in eight windows.
- **That Undo takes back one drag or one run of keys,** for every pair of ways to move the slider.
- The colors, the controls, dragging, reading links, and the layout and the focus on a phone.
  Scripts in test/ see that Hint looks pressed, and try R with every set of modifiers.

It isn't proved that the page never panics. Arithmetic, indexes and limits such as 1 to 12 folds are
checked at run time, wherever the compiler hasn't proved them.

## The code

It's all in site/src, and a file's tests and styles are beside it.

| Part | Files |
|-|-|
| The rules, and their claims | recipe, grid, dragon, nest, plan, field, fill, tally, scores |
| Proposing copies | search, trial |
| Geometry, color and formats | plane, ribbon, unfolding, camera, style, paper, sheet, artwork, svg_file, link |
| State | studio, hand, player |
| Views | app, stage, picture, printout, workbench, fold_panel, nest_panel, color_panel, paper_panel |
| Shared by the tests | helpers, model (plain versions of the rules), drawing (reads SVG back) |

The page uses Stet's look, icons, tabs, toasts, tooltips, shortcuts, data_table, zoomable and undo.
It leaves out extra/gestures for the copy that's dragged by hand, since that pans and zooms a whole
view, and here one pointer moves one piece.
