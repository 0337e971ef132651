// The shape of a strip that's partly open, and when each dragon opens.
import math { pi }
import ./plane { Vector }
import ./recipe { Recipe }

pub table Motion | label: Str {
  by_fold        | "Fold by fold"
  all_at_once    | "All at once"
}

// The points of a strip, from folded flat at a `progress` of 0 to a dragon at 1.
pub fn strip(recipe: Recipe, motion: Motion, progress: F64) -> List<Vector> {
  folds = recipe.folds.size

  // A closed crease turns the strip right back on itself, and an open one by a right angle.
  turns = List.filled_by(folds, round => pi - openness(folds, round, motion, progress) * pi / 2.0)

  var heading = 0.0
  var points: List<Vector> = [Vector {}, Vector { x: 1.0 }]
  for crease in recipe.creases() {
    heading += if crease.side == :left { -turns[crease.round] } else { turns[crease.round] }
    points.push(points[points.size - 1] + Vector { x: heading.cos(), y: heading.sin() })
  }

  points
}

// No segment of such a strip is turned by more than this from the way that it will point in the
// end. A round's creases turn left and right by turns, so each round adds its error at most once.
pub fn slant(folds: Int, motion: Motion, progress: F64) -> F64 {
  List.filled_by(folds, round => 1.0 - openness(folds, round, motion, progress)).sum() * pi / 2.0
}

// How far the creases of one round have opened, from 0 to 1. The last fold is the first to open.
fn openness(folds: Int, round: Int, motion: Motion, progress: F64) -> F64 {
  match motion {
    :by_fold => ease(progress * F64(folds) - F64(folds - 1 - round))

    // Nearly all the growth comes in the last few degrees, so those get most of the time.
    :all_at_once => 1.0 - (1.0 - progress).powi(3)
  }
}

fn ease(progress: F64) -> F64 {
  part = progress.clamp(0.0, 1.0)
  part * part * (3.0 - 2.0 * part)
}

// The first dragon opens slowly, by itself. Then the view pulls back, and each companion opens in
// its place, starting when the one before is half done. If there's a field, the view then draws
// back for its fillers, which open in order, and settles on the finished print. A `position` runs
// from 0 to 1.
pub data Timeline { folds: Int, companions: Int, has_field: Bool = false, fillers: Int = 0 }
  where has_field or fillers == 0

const pull_back_seconds = 1.2
const draw_back_seconds = 2.5
const settle_seconds = 1.2

// The whole may take 30 seconds, and this leaves one for drawing the last two frames.
const most_seconds = 29.0

// A filler that opened any faster would only flicker.
const least_filler_seconds = 0.8

fn Timeline.solo_seconds(self) -> F64 { 1.0 + 0.65 * F64(@folds) }

// A crowd has to hurry, or the whole thing would drag.
fn Timeline.companion_seconds(self) -> F64 {
  min(@solo_seconds() / 2.0, 30.0 / F64(@companions + 1))
}

fn Timeline.nest_seconds(self) -> F64 {
  if @companions == 0 { return @solo_seconds() }

  @solo_seconds() + F64(@companions + 1) * @companion_seconds() / 2.0
}

fn Timeline.fill_begins(self) -> F64 { @nest_seconds() + draw_back_seconds }

// How long a filler takes to open, and how long after it the next one starts. Like companions, they
// go two at a time, unless there are too many for that.
fn Timeline.filler_pace(self) -> (F64, F64) {
  available = most_seconds - @fill_begins() - settle_seconds
  opening = (2.0 * available / F64(@fillers + 1)).clamp(least_filler_seconds, @solo_seconds() / 2.0)
  (opening, min(opening / 2.0, (available - opening) / F64(max(@fillers - 1, 1))))
}

pub fn Timeline.seconds(self) -> F64 {
  if not @has_field { return @nest_seconds() }
  if @fillers == 0 { return @fill_begins() }

  (opening, gap) = @filler_pace()
  @fill_begins() + F64(@fillers - 1) * gap + opening + settle_seconds
}

// How far one dragon has opened, from 0 to 1.
pub fn Timeline.progress(self, dragon: Int, position: F64) -> F64 {
  now = position * @seconds()
  if dragon == 0 { return min(now / @solo_seconds(), 1.0) }
  if dragon > @companions and @has_field {
    (opening, gap) = @filler_pace()
    appears = @fill_begins() + F64(dragon - @companions - 1) * gap
    return ((now - appears) / opening).clamp(0.0, 1.0)
  }

  ((now - @solo_seconds()) / @companion_seconds() - F64(dragon - 1) / 2.0).clamp(0.0, 1.0)
}

// This rises from 0 to 1 in the moments before a companion appears, and then stays there.
pub fn Timeline.approach(self, companion: Int, position: F64) -> F64 {
  appears = @solo_seconds() + F64(companion - 1) * @companion_seconds() / 2.0
  ease(1.0 + (position * @seconds() - appears) / pull_back_seconds)
}

// How far the view has moved from the first dragon to the whole nest, from 0 to 1.
pub fn Timeline.pull_back(self, position: F64) -> F64 {
  ease((position * @seconds() - @solo_seconds()) / min(pull_back_seconds, @companion_seconds()))
}

// How far it has moved on from the finished nest, to make room for the fillers.
pub fn Timeline.draw_back(self, position: F64) -> F64 {
  ease((position * @seconds() - @nest_seconds()) / draw_back_seconds)
}

// How far it has come in again, after the last of them.
pub fn Timeline.settle(self, position: F64) -> F64 {
  if @fillers == 0 { return 0.0 }

  ease(1.0 - (1.0 - position) * @seconds() / settle_seconds)
}

pub fn Timeline.caption(self, motion: Motion, position: F64) -> Text {
  if @has_field and @draw_back(position) > 0.0 {
    for filler in reverse 1..=@fillers {
      if @progress(@companions + filler, position) > 0.0 {
        return "Filler {filler} of {@fillers} joins in"
      }
    }

    return "The nest is complete"
  }

  for companion in reverse 1..=@companions {
    if @progress(companion, position) > 0.0 {
      return "Companion {companion} of {@companions} joins in"
    }
  }

  solo = @progress(0, position)
  folds_open = (solo * F64(@folds)).floor().to_int_clamped(0, @folds - 1)
  degrees = openness(@folds, 0, motion, solo) * 90.0
  match motion {
    :by_fold => "Opening fold {@folds - folds_open} of {@folds}"
    :all_at_once => "Every crease is open to {degrees.to_fixed(0)}°"
  }
}
