// Keeps a light on its old value until a new one has lasted. Nothing here goes into a message, so a
// dwell can't alter any field.

import ./message { Cell }
import ./same { Same }

// For how many rounds in a row a light has to have a value before it shows it.
pub type Dwell = Int where it >= 1

// A light that still shows an earlier cell of its look, since the present value has lasted for only
// `rounds`. A light with no Wait shows the present cell, so a dwell of 1 never needs one.
pub data Wait<Value: Owned> { shown: Cell<Value>, rounds: Int }

// A light's Wait after a round in which its look went from `before` to `now`.
pub fn next_wait<Value: Owned + Copy + Same>(
  wait: read Wait<Value>?,
  before: Cell<Value>,
  now: Cell<Value>,
  blank: Value,
  dwell: Dwell,
) -> Wait<Value>? {
  shown = shown_cell(wait, before)
  rounds = if wait is some(earlier) and look_alike(now, before, blank) {
    earlier.rounds + 1
  } else {
    1
  }

  if rounds >= dwell or look_alike(now, shown, blank) { return none }
  Wait { shown, rounds }
}

// The cell whose value a light shows.
pub fn shown_cell<Value: Owned>(wait: read Wait<Value>?, look: Cell<Value>) -> read Cell<Value> {
  if wait is some(waiting) { waiting.shown } else { look }
}

// Whether two cells of a look come to the same value. One that has none stands for the blank.
fn look_alike<Value: Owned + Same>(a: Cell<Value>, b: Cell<Value>, blank: Value) -> Bool {
  match a.reading {
    :value(ours) => if b.reading is :value(theirs) {
      ours.is_same(theirs)
    } else {
      ours.is_same(blank)
    }
    else => if b.reading is :value(theirs) { blank.is_same(theirs) } else { true }
  }
}
