# The Folded Strip Dragon

Fold a paper strip in half again and again, open each crease to a right angle, and it makes a
dragon. This page lets you choose the folds, finds copies of the dragon that interlock with it, and
shows them unfolding. It's written in Stet, whose pages are experimental, and has only been tried in
Chromium.

    stet run                            # serves the page
    stet prove --thorough               # proves its claims
    stet test --thorough --scripts      # runs its tests, some of them in Chromium
    stet release                        # writes the site to site/dist

## Using it

- **Fold.** Press a fold to flip it, add or remove folds (1 to 12), or try a preset.
- **Nest.** Ask for up to 15 companions, and choose where to look for them. Pick a row of the table
  to see the corners that it won with. Or fit the next one by hand: drag and turn a copy until it
  does as well as the search.
- **Color.** Choose the inks and how they run along the strip, round the corners, and set the width.
- **Unfold** plays the animation, and its slider stops it anywhere. **Save SVG** downloads the
  finished print. The address holds the whole design, and **Copy link** shares it.

## The rules

These are proved for every recipe, in calls that return.

1. **After n folds, the strip has exactly 2ⁿ segments.** Each is one edge of the grid, and each
   crease is a right angle.
2. **No two dragons share a grid edge,** in either direction. A copy is accepted exactly when it
   shares none with those already placed. It's never stretched or mirrored.
3. **Of the accepted copies among those tried, the one placed touches at the most corners.** If any
   is accepted, one is placed.

The brief leaves a few things open, which are settled like this.

- A corner is a grid point that a strip reaches, including its two ends. It counts once, however
  many times the copy or the other dragons come to it.
- A tie goes to the copy that was tried first. One that's fitted by hand is tried first, and has to
  meet the same rules. Changing the recipe drops those copies, and Undo brings them back.
- The search doesn't try every place. *All around* tries each turn and shift that lines up an end or
  a crease of the first five folds with one on a placed dragon. *Nearby* goes through those from the
  middle outward, until eight have been accepted. *Tip to tip* tries four turns about one tip.
- If a search found no room, the print would have fewer dragons. No test has met that case.

## What's only tested

- Which way each crease turns, against a model that folds the strip layer by layer, and that a strip
  never runs along its own edge twice.
- Which places are tried, the tie rule, and the counts of tried and refused copies. For all recipes
  of four folds, the first three companions that *All around* finds are compared with a slow search
  of every place.
- All that's drawn: the paths, colors, animation, table and downloaded file.
- The controls, dragging, links, undo, and the layout on a phone.

## The code

It's all in site/src, and a file's tests and styles are beside it.

| Part | Files |
|-|-|
| The rules, and their claims | recipe, grid, dragon, nest, plan |
| Proposing copies | search, trial |
| Geometry, color and formats | plane, ribbon, unfolding, style, sheet, svg_file, link |
| State | studio, hand, player |
| Views | app, stage, picture, workbench, fold_panel, nest_panel, color_panel |

The page uses Stet's look, icons, tabs, toasts, tooltips, shortcuts, data_table, zoomable and undo.
It leaves out extra/gestures for the copy that's dragged by hand, since that pans and zooms a whole
view, and here one pointer moves one piece.
