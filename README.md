# The Folded Strip Dragon

Fold a paper strip in half again and again, open each crease to a right angle, and it makes a curve
called a dragon. This web page lets you choose the folds, finds copies of the dragon that interlock
with it, and shows them unfolding. You can color the result, and save or print it.

Every print keeps three rules.

1. After n folds, the strip has exactly 2ⁿ segments, and each is one edge of a square grid.
2. A copy is accepted only if it shares no grid edge with a dragon that's already placed.
3. Of the accepted copies that were tried, the one that touches at the most corners wins.

The page is written in Stet, whose pages are experimental, and has only been tried in Chromium.

## Make a print

With Stet and Node.js 22.15 or later installed, run this in the project's folder.

    stet run

Then open this link.

    http://127.0.0.1:8080/?folds=LLLLLL&companions=3&reach=tips&theme=woodblock&paper=a4

You'll see a pinwheel of four dragons, in red, blue, gold and green, on a cream sheet of A4. Its
caption is "LLLLLL · 4 dragons of 64 segments". The table on the Nest tab says that the three copies
won by touching 12, 12 and 23 corners. Press **Unfold** to watch them open.

Press **Save SVG**, and the browser downloads `dragon-LLLLLL.svg`. It has the finished print at its
true size, and begins with this line.

    <svg xmlns="http://www.w3.org/2000/svg" width="210mm" height="297mm"

To make a print of your own, go through the four tabs.

- On **Fold**, press a fold to flip it, choose from 1 to 12 folds, or try a preset.
- On **Nest**, ask for up to 15 copies, and choose where to look for them, or fit one by hand.
- On **Color**, choose the inks and how they run along the strip, round the corners, and set the
  strip's width.
- On **Paper**, choose the Screen's sheet or real paper, and fill that paper with dragons.

Then save it, press **Print**, or share it with **Copy link**.

## Words used here

- A **recipe** is the list of left and right folds, such as LLRL.
- A **tip** is either end of a strip.
- A **corner** is a grid point that a strip reaches, including its tips. Where a copy touches other
  dragons, each corner counts once, however many times any of them comes to it.
- A **place** is where a copy lies, which is a turn and a shift.
- A **companion** is a copy that has won a place beside the first dragon. They're numbered from 1.
- The **nest** is the first dragon together with its companions.
- The **pick** is the companion whose row you've pressed in the Nest tab's Winners table. You can
  **rule out** its place, so that the search has to find another.
- The **workbench** is shown in place of the print while you fit a copy by hand. That copy is
  **held** while you move it, and is a **kept copy** once you press Keep it.
- A **plan** is all that's chosen on the Fold and Nest tabs.
- A **filler** is a further copy that's added round the nest to fill real paper. The **field** is
  the part of the grid that fillers may lie in.

## What's proved

These are proved for every recipe, about where the dragons lie on the grid. The first three are the
rules above, in full.

1. **After n folds, the strip has exactly 2ⁿ segments.** Each is one edge of the grid, and each
   crease is a right angle. Which way a crease turns is only tested.
2. **No two dragons share a grid edge,** in either direction. A copy is accepted exactly when it
   shares none with those already placed. It's never stretched or mirrored.
3. **Each companion touches the most corners of the accepted copies that were tried.** A tie goes to
   the one tried first. Its kept copy, if it has one, is tried first, and then all that the search
   proposes. Which places it proposes is only tested, and it may miss a better one.
4. **You get as many companions as you ask for,** and each touches an earlier dragon. Its counts of
   corners, tried copies and refused copies are right. That the search finds a place with room isn't
   proved, but is checked on every search.
5. **The right corners and edges are found for marking.** They're just the corners, each once, and
   the edges that a copy has in common with the dragons before it.
6. **The reason why a kept copy lost its place is true.** Within the number of companions, each kept
   copy has won, or shares an edge with an earlier dragon, or fits but touches fewer corners than
   the winner. In that last case, its count of corners is right.
7. **The search never puts a companion in a place that's ruled out.** One is there only if you
   fitted that companion there by hand.
8. **The field has the nearest segment length that suits,** as [Filling the
   sheet](#filling-the-sheet) defines that, and there's no field only if no length does. It has as
   many whole squares as fit inside the margins, with the nest in its middle. Measuring that room
   and the nest is only tested.
9. **A filled field is full,** so no further copy could lie wholly in it, touch a dragon and share
   no edge. Each filler was the best such copy, by its corners and then by the fillers' rule for
   ties. The nest's own dragons keep their places and their order. That they keep their inks is only
   tested.

## What's only tested

The proofs stop at the grid. It's only tested that the controls and the link ask for the right nest,
and that the screen, the table, the workbench, the saved file and the printout show it rightly. Nor
is it proved that the work always finishes, or that the page never stops with an error. Arithmetic,
indexes and limits are checked as it runs, wherever the compiler hasn't proved them.

- **The creases turn the right way,** and a strip never runs along its own edge twice. That's tested
  for all 8,190 recipes.
- **Each search tries the places that it's said to,** in order. It finds room for 15 companions with
  every recipe of up to six folds, and two of twelve. For every recipe of four folds, the first
  three companions of *All around* are compared with a slow search of every place. Nests of copies
  strewn at random have room at their sides, with up to ten places there ruled out.
- **There's always a runner-up.** Ten winners in a row are ruled out, with each search and every
  recipe of up to four folds, and in the largest nest.
- **What's drawn keeps the rules.** For prints from the smallest to the largest, every dragon is
  read back from the screen and the saved file, to see that it has its 2ⁿ segments, lies where it
  won and shares no edge. The marks, the table, the workbench's verdict and what's said of kept
  copies are compared with the dragons that are drawn.
- **The print is of what was last asked for.** Generated sessions make changes and undo them while
  searches and fills are still running.
- **A link gives the same print.** site/src/shared_prints.txt records the saved files of 87 links,
  with every theme, coloring, search and paper, and the screen is compared with each. The places and
  inks of every recipe of up to six folds are recorded too, and so are ten runners-up for those of
  up to four. Never change a record to pass a test.
- **No dragon is cut off, and the view never jumps.** That's tested at hundreds of moments in the
  unfolding of generated plans, and at the workbench's corners.
- **The unfolding is on time.** Its planned length is checked for generated numbers of dragons. It's
  compared with a simulated clock at rates down to one frame a second, with pauses and while the
  page is hidden, and it's paused between frames on the real clock.
- **Fillers are inside the margins,** as read back from saved files in millimeters. The fill is
  compared with a slow search on small fields, and the largest sheets are filled in Chromium.
- **A printout is one page at true size.** Each paper is printed to PDF and measured.
- **The controls do as described below.** The pick is tried all over the table in five windows, by
  mouse, touch and keys. The sheet's centering is tried for three papers in eight windows, Undo for
  every pair of ways to move the companions' slider, and the R key with every set of modifiers. The
  colors, dragging, the notices, the address, and the layout and focus on a phone are tested too.

## How the page behaves

### Finding companions

The search doesn't try every place, and you choose which ones it does.

- *All around* tries each place that lines up a tip, or a crease of the first five folds, with one
  on a placed dragon. It works from the middle outward.
- *Nearby* goes through those same places until eight have been accepted. Places that are ruled out
  count among its eight, even when that leaves poor runners-up.
- *Tip to tip* tries four turns about the earliest tip that has room, or the places nearby if no tip
  has any. A tip whose free places are all ruled out has no room, even if an earlier kept copy then
  loses its place.

Should none of those places both fit and touch, the search also tries a copy that just touches the
nest's right side. That's only known to happen when places are ruled out, such as all of *Nearby*'s
eight. If that place is ruled out too, it gives way to the other turns there, and then to the other
sides, so you still get every companion.

### Picking a companion, and ruling out its place

Pick a row of the Winners table to see the corners that it won with. The other dragons are dimmed,
and fillers are dimmed as later companions are. The row stays in sight, and pressing the same spot
again ends the pick. Neither press changes the nest.

**Not this one** rules out the picked companion's place. The nest is found again, and the row stays
picked. The button is in the table's heading, which stays in view above a long table, and it stays
put for repeated presses. It's disabled while a nest is being found, and once ten places are ruled
out. A kept copy's row has no such button.

The search doesn't try a ruled-out place for any companion, so it counts as neither tried nor
refused. A kept copy or a filler may still lie there. The Nest tab says how many places are ruled
out, and **Allow them again** clears them all. They outlast a change of the companions or of the
search, but a new recipe clears them, with no notice.

### Fitting a copy by hand

**Fit the next one by hand** opens the workbench, which is always on the Screen's sheet and has its
instructions as ordinary text below it. Drag the copy with the left button or a finger, or use the
arrow keys, until it does as well as the search. Then press **Keep it**.

R turns the held copy, with or without Shift or Caps Lock. With Ctrl, Alt or Command, the key is
left to the browser. On a keyboard that has no R, use **Turn it**.

A held copy and its hint outlast a look at another tab, and a change of color or paper. The copy
follows changes of color, and Keep it and Give up work from any tab. A change to the plan puts it
down, and so does a reload.

A kept copy is one more that's tried for its companion, even if the search tries the same place. It
replaces any earlier one for that companion, even if it's weaker, and the workbench says so
beforehand.

Within the number of companions, either a kept copy's row says "yours", or a line on the Nest tab
says why it lost its place. It shares an edge with an earlier dragon, or else it touches fewer
corners than the winner. The lines are in order of number, and are about the print that's shown, but
are no part of it. They're above the table, or below it for a nest that came of Not this one, so
that they don't push the picked row out of sight.

A new recipe drops the kept copies, and a notice says how many, counting those that aren't in the
print. Undo brings them back. The notice stays for ten seconds, or until you press OK or Undo.
Nothing is said if none was dropped, or on Undo or Redo.

### Undo

Undo takes back one change to the plan, and never more. A press of Not this one or Allow them again
is one change. So is a drag of the companions' slider, and a run of keys on it is another, in either
order. The colors and the paper are outside Undo.

### Paper

The paper is Screen, A4, A3 or Letter. Real paper is portrait or landscape, has its caption on or
off, and shows its edges. Screen ignores those settings and the fill's, and remembers them. Every
sheet is in the middle of its frame both ways, in any window, and Zoom in goes toward its middle.

Real paper has margins of 10 mm, and a caption takes 10 mm more at the bottom. The rest is the
picture, which the nest is fitted to. The Paper tab gives a segment's length, to 0.1 mm.

The saved file has the paper's size in millimeters. Print, or the browser's own, gives one page of
that paper at true size, with only the finished print, whatever is on the screen. The Screen's sheet
is scaled to one page.

### Filling the sheet

You choose a segment's length, from 2 to 20 mm. The field is as many whole squares of that length as
fit across and down the picture. It's centered there, with a grid point in the middle of each
square. The nest goes in its middle, with any odd spare column on the right and any odd spare row
below.

A length suits if the nest fits the field, and that has at most 200 squares for each segment of one
strip. If yours doesn't, the nearest that does is used, the tab says so, and yours is remembered. If
none does, the print is left unfilled, and the tab says why.

Fillers are added one at a time. Every place is tried that lies wholly in the field and touches a
dragon. Of those that share no edge, the one touching the most corners wins. A tie goes to the one
whose strip starts highest, then leftmost, and then to the least turn. Filling ends when none is
accepted, and only then does the tab say that the sheet is full.

Filling never moves, recolors or displaces a companion. Fillers take their inks after the
companions, by the same rule, and the caption counts them. They don't count toward the 15
companions, and they stay out of the Winners table and the workbench.

The fill follows every change to the plan or the paper. Until it's ready, the nest is shown alone in
its field, and Save SVG and Print are disabled. The browser's own Print can't be made to wait, so it
holds up the page while the fill is finished.

### The unfolding

Unfold opens the first dragon, then the companions, and then the fillers, in order. Its slider stops
it anywhere, and a new nest or fill shows the finished print. While a copy opens, the place that
it's heading for is faintly outlined. Opening dragons are off the grid, and may pass over each
other. With the caption off, the unfolding has no words either.

The unfolding keeps to the clock, and skips ahead after a slow frame. Time spent paused or hidden
doesn't count. It's planned to take 29 seconds at most, and can be late only by the time that its
last two frames take to draw: the one that's under way when the time is up, and the finished print.
So it's over within 30 seconds unless those two take more than a second.

No dragon is cut off by the sheet's edge, on any paper, unless you've zoomed in. The view makes room
for a copy and its outline before they appear, draws back while one swings wide, and never jumps.
The workbench likewise shows all of every place that a copy can be moved to.

## Links

The address holds the whole design. In a run of quick changes it may be 350 ms behind, but a copied
link never is. If the browser refuses the clipboard, Copy link says that the same link is in the
address bar.

A part that's missing or makes no sense gets its usual value.

| Part | What it gives | Its form | Usual value |
|-|-|-|-|
| `folds=` | The recipe, first fold first | 1 to 12 letters `L` or `R`, in either case | `LRRRRRRRRR` |
| `companions=` | The number of companions | `0` to `15` | `3` |
| `reach=` | The search | `nearby`, `anywhere` (All around) or `tips` (Tip to tip) | `nearby` |
| `hand=` | The kept copies | `NUMBER.TURN.X.Y` for each, joined by `_` | none |
| `out=` | The places that are ruled out, in order | `TURN.X.Y` for each, joined by `_` | none |
| `theme=` | The inks and the paper's color | `lantern`, `woodblock`, `lagoon` or `sorbet` | `lantern` |
| `color=` | How color runs along a strip | `shaded`, `rainbow` or `flat` | `shaded` |
| `round=` | How round the corners are, in percent | `0` to `100` | `100` |
| `width=` | The strip's width, in percent of a segment | `10` to `100` | `30` |
| `motion=` | How the creases open | `by_fold` or `all_at_once` | `by_fold` |
| `paper=` | The paper | `screen`, `a4`, `a3` or `letter` | `screen` |
| `orientation=` | Which way up real paper is | `portrait` or `landscape` | `portrait` |
| `caption=` | Whether real paper has a caption | `on` or `off` | `on` |
| `fill=` | Whether real paper is filled | `on` or `off` | `off` |
| `segment=` | A segment's length for the fill, in mm | `2` to `20` | `3` |

`TURN.X.Y` is a place. The first dragon is given 0 to 3 quarter turns clockwise about its start, and
is then shifted X squares to the right and Y squares down, each from -69,632 to 69,632. `NUMBER` is
the companion that a kept copy is for, from 1 to 15. So `hand=1.2.1.-1` offers a copy for companion
1 that's turned halfway round, and shifted one square right and one up.

Both lists skip any item that makes no sense. If `hand=` names a companion twice, the later copy is
used. `out=` skips repeats, and uses the first ten of the rest.

**A link gives the same print for good,** even one that leaves parts out. It has the same dragons in
the same places, with the same colors, rounding, width and framing, on the screen and in the saved
file. So the searches, the fill, the inks, the sheets and the usual values can't be changed. A new
one needs a new name in the link.

## Working on the code

    stet prove --thorough               # proves its claims
    stet test --thorough --scripts      # runs its tests, some of them in Chromium
    slow/plant_mistakes.py              # sees that the checks catch known mistakes, in about an hour
    stet release                        # writes the site to site/dist

The code is all in site/src, and a file's tests and styles are beside it. The scripts in test/ try
what only a real browser shows.

| Part | Files |
|-|-|
| The rules, and their claims | recipe, grid, dragon, nest, plan, field, fill_rule |
| The fill, which is proved to keep its rule | fill, tally, scores |
| Proposing copies | search, trial |
| Geometry, color and formats | plane, ribbon, unfolding, camera, style, paper, sheet, artwork, svg_file, link |
| What's been asked for | studio, and address, which keeps it in the browser's address |
| What comes of that | searching, filling, shown |
| Other state | pick, hand, player, dropped_notice |
| Views | app, stage, picture, printout, workbench, fold_panel, nest_panel, companions_slider, color_panel, paper_panel, setting |
| Tests that span several files | ruled_out, lost_places, shared_prints |
| Shared by the tests | helpers, browsing (works the page), drawing (reads SVG back), model (plain versions of the rules) |

In the code, any turn and shift is a `Pose`, and a `Place` is one within a link's limits. Spec
functions and the tests' model repeat some of the code on purpose, so that one slip can't change
both a rule and its check.

The page uses Stet's look, icons, tabs, toasts, tooltips, shortcuts, data_table, zoomable and undo.
It leaves out extra/gestures for the copy that's dragged by hand, since that pans and zooms a whole
view, and here one pointer moves one piece.
