# Reviews

## 2027-01-08, of 5445e8a

One small bug, in Undo. No break of SPEC.md's rules, or of those that README.md calls proved.

### Bug: keys pressed after a drag of the companions' slider join the drag's step of Undo

- **Input.** Open `?folds=LLLL` and the Nest tab. Drag Companions from 3 to 8 with the mouse, and let
  go. Wait three seconds, press the right arrow key for 9, and then press Undo.
- **Right answer.** 8 companions, and 3 after a second Undo. README.md says "A drag of the
  companions' slider is one step, and so is a run of keys on it."
- **What it did.** It went straight to 3, and Undo was then disabled. The nest of 8 isn't in the
  history. With five presses of the left arrow in place of that key, Undo and Redo are both disabled,
  after two changes. If the focus leaves the slider between the drag and the key, Undo gives 8.

### For the owner to decide

README.md allows each of these, or names it as a gap.

1. **With Tip to tip, turning down a copy can unseat an earlier one that was fitted by hand.** Open
   `?folds=LLLL&companions=7&reach=tips&hand=6.0.0.-3`, pick copy 7, and press Not this one. Copy 6
   was "yours", and now loses to 2.-4.-4, which wasn't tried for it before. The tab says so, and Undo
   brings it back. This follows README.md's rule that a tip whose free places are ruled out has no
   room, where the ticket says "Otherwise the searches are as today". Links will depend on it.
2. **A copy that was turned down can come straight back as a filler.** Open
   `?folds=LLLL&companions=1&paper=a4&fill=on&segment=12`, and turn down copy 1, at 2.-4.0. The first
   filler is then at 2.-4.0, so the print still has a dragon there.
3. **Nearby runs out of good runners-up before the ten presses do.** On the usual print, copy 1
   touches 32 corners after the seventh press of Not this one, and 1 after each of the last three.
   Nothing says that All around has more places to offer.
4. **A dense sheet can take over 30 seconds to unfold on a slow device.**
   `?folds=LRLRLR&companions=15&paper=a4&fill=on&segment=2` took 29.5 s, and 40.7 s with Chromium's
   processor slowed four times.

### What I tried

All of it was on the built page, in Chromium.

- 202 random links, of 1 to 12 folds, with each search, copies fitted by hand, up to 11 presses of
  Not this one, and small fills on each paper. The table, the screen and the saved file all agreed
  with a separate model of the rules, whose fill tries every place.
- 134 sessions that dragged a copy onto its hint and kept it, and then made 60 quick random changes,
  among them Undo, Redo and the browser's print event during searches. Each ended on the model's
  print, with no error, and its link saved the same file.
- Odd links: `-0`, signs, huge numbers, repeated parts, bad UTF-8, and 3,000 places in `out=`.
- Dropping kept copies by a new recipe, and getting them back.
- Sweeping the sliders on the largest nest and sheet, which settled within five seconds. Timing five
  long unfoldings. Looking at a phone's window, a short one and a wide one.

I didn't try another browser or a real printer, or measure printouts.
