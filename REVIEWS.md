# Reviews

## 2027-01-08, of 5445e8a

One small bug, in Undo. No break of SPEC.md's rules, or of those that README.md calls proved.

### Bug: keys pressed after a drag of the companions' slider join the drag's step of Undo

- **Input.** Open `?folds=LLLL` and the Nest tab. Drag Companions from 3 to 8 with the mouse, and let
  go. Wait three seconds, press the right arrow key for 9, and then press Undo.
- **Right answer.** 8 companions, and 3 after a second Undo. README.md says "A drag of the
  companions' slider is one step, and so is a run of keys on it."
- **What it did.** It went straight to 3, and Undo was then disabled. The nest of 8 isn't in the
  history. With five presses of the left arrow in place of that key, Undo and Redo are both disabled,
  after two changes. If the focus leaves the slider between the drag and the key, Undo gives 8.

### For the owner to decide

README.md allows each of these, or names it as a gap.

1. **With Tip to tip, turning down a copy can unseat an earlier one that was fitted by hand.** Open
   `?folds=LLLL&companions=7&reach=tips&hand=6.0.0.-3`, pick copy 7, and press Not this one. Copy 6
   was "yours", and now loses to 2.-4.-4, which wasn't tried for it before. The tab says so, and Undo
   brings it back. This follows README.md's rule that a tip whose free places are ruled out has no
   room, where the ticket says "Otherwise the searches are as today". Links will depend on it.
2. **A copy that was turned down can come straight back as a filler.** Open
   `?folds=LLLL&companions=1&paper=a4&fill=on&segment=12`, and turn down copy 1, at 2.-4.0. The first
   filler is then at 2.-4.0, so the print still has a dragon there.
3. **Nearby runs out of good runners-up before the ten presses do.** On the usual print, copy 1
   touches 32 corners after the seventh press of Not this one, and 1 after each of the last three.
   Nothing says that All around has more places to offer.
4. **A dense sheet can take over 30 seconds to unfold on a slow device.**
   `?folds=LRLRLR&companions=15&paper=a4&fill=on&segment=2` took 29.5 s, and 40.7 s with Chromium's
   processor slowed four times.

### What I tried

All of it was on the built page, in Chromium.

- 202 random links, of 1 to 12 folds, with each search, copies fitted by hand, up to 11 presses of
  Not this one, and small fills on each paper. The table, the screen and the saved file all agreed
  with a separate model of the rules, whose fill tries every place.
- 134 sessions that dragged a copy onto its hint and kept it, and then made 60 quick random changes,
  among them Undo, Redo and the browser's print event during searches. Each ended on the model's
  print, with no error, and its link saved the same file.
- Odd links: `-0`, signs, huge numbers, repeated parts, bad UTF-8, and 3,000 places in `out=`.
- Dropping kept copies by a new recipe, and getting them back.
- Sweeping the sliders on the largest nest and sheet, which settled within five seconds. Timing five
  long unfoldings. Looking at a phone's window, a short one and a wide one.

I didn't try another browser or a real printer, or measure printouts.

## 2027-01-08, a second review, of 83e4ace

It looked where the first didn't. Two small bugs, both in the layout. No lost work, no wrong print,
and no break of SPEC.md's rules or the proved ones. The code is the same, so the bug above is open.

### Bug: Not this one covers the row just picked, so pressing that row again turns its copy down

- **Input.** In a window of 1920 × 950, open `?companions=15` and the Nest tab. Click row 11, the
  lowest in view. A second later, click the same spot to put the marks away.
- **Right answer.** The picked row stays in sight, and the second click ends the pick and leaves the
  nest alone. That's what row 5 does, and what nest_panel.tests expects: "picking it again stops
  that".
- **What it did.** The button appeared under the pointer and hid all of row 11, so no row in view
  looked picked. The second click changed the nest, and the address gained `out=2.48.48`. It's an
  ordinary step of Undo. The same happened to row 4 of `?companions=8` at 1366 × 650, and to the
  lowest row by touch at 390 × 844. A quick double click didn't rule anything out.

### Bug: in a wide window the Screen's print is off to the left, and Zoom in can miss it altogether

- **Input.** Open the page with no link at 844 × 390, as on a phone held sideways. Press Zoom in three
  times.
- **Right answer.** The print is in the middle of its frame, and zooming shows the dragons larger.
  No rule says so, but real paper and the workbench are centered, and so is this print from top to
  bottom in a tall window.
- **What it did.** The print took the left 374 pixels of 844, and the rest was empty. Zoom in went
  toward the empty part, and after the third press no dragon was in view. It's off center on a
  desktop too: at 1920 × 950 the nest has 93 pixels to its left and 525 to its right. Printouts are
  centered.

### For the owner to decide

1. **Shift+R doesn't turn a held copy,** though the workbench says "R turns it". Nor does that key on
   a Russian layout. Plain r does, with or without Caps Lock, and so does the button.

### What I tried

All of it was on the built page, in Chromium. Touch and the windows' sizes were emulated.

- 219 random links of 5 to 12 folds, asking for a fill at 2 or 3 mm, on each paper. A separate model
  found no shared edge and no dragon apart from the others. The 177 that were filled, with up to 352
  dragons, were inside their fields and full. It didn't check the fillers' order. The slowest took
  five seconds. At eight random moments of each unfolding, no strip or outline left the sheet.
- 17 windows, from 320 × 256 to 3840 × 2160, with three sheets. Zooming, pinching, and panning to the
  sheet's corners. Forced colors, and reduced motion.
- Dragging a held copy by mouse and by touch, at four pixel densities. Letting go outside the
  workbench, and R, Escape or the right button during a drag. The workbench of the largest nests,
  which opened within half a second. Two drags of the companions' slider by touch.
- Leaving the page and coming Back, with and without the browser's cache of pages. Serving it from a
  subfolder, going offline, and a worker's file that's missing.
- Undoing 260 recipes to get a kept copy back. The notice's ten seconds, and other toasts beside it.
- Looking at six PDFs, among them from dark mode, and on a printer's paper of another size or shape.
  Each was one page, with the whole print.

I didn't try another browser, a real phone or printer, or a screen reader.
