// Keeps a light on its old value until a new one has lasted. Nothing here goes into a message, so a
// dwell can't alter any field.

import ./message { Cell }
import ./same { Same, is_consistent }

// For how many rounds in a row a light has to have a value before it shows it.
pub type Dwell = Int where it >= 1

// A light that still shows an earlier cell of its look, since the present value has lasted for only
// `rounds`. A light with no Wait shows the present cell, so a dwell of 1 never needs one.
pub data Wait<Value: Owned> { shown: Cell<Value>, rounds: Int }

// A light's Wait after a round in which its look went from `before` to `now`.
pub fn next_wait<Value: Owned + Copy + Same>(
  wait: read Wait<Value>?,
  before: Cell<Value>,
  now: Cell<Value>,
  blank: Value,
  dwell: Dwell,
) -> Wait<Value>? {
  claim is_next_wait(wait, before, result, now, blank, dwell)

  shown = shown_cell(wait, before)
  rounds = if wait is some(earlier) and look_alike(now, before, blank) {
    earlier.rounds + 1
  } else {
    1
  }

  if rounds >= dwell or look_alike(now, shown, blank) { return none }
  Wait { shown, rounds }
}

// The cell whose value a light shows.
pub fn shown_cell<Value: Owned>(wait: read Wait<Value>?, look: Cell<Value>) -> read Cell<Value> {
  if wait is some(waiting) { waiting.shown } else { look }
}

// Whether two cells of a look come to the same value. One that has none stands for the blank.
fn look_alike<Value: Owned + Same>(a: Cell<Value>, b: Cell<Value>, blank: Value) -> Bool {
  match a.reading {
    :value(ours) => if b.reading is :value(theirs) {
      ours.is_same(theirs)
    } else {
      ours.is_same(blank)
    }
    else => if b.reading is :value(theirs) { blank.is_same(theirs) } else { true }
  }
}

// The rest is for the claims, and is never compiled.

// What a light ought to show, if it has had these values after its rounds so far.
pub spec fn due<Value: Owned + Copy + Same>(past: [Value], blank: Value, dwell: Int) -> Value {
  latest = past.last() else return blank
  if has_lasted(past, dwell) { latest } else { due(past[..past.size - 1], blank, dwell) }
}

spec fn has_lasted<Value: Owned + Same>(past: [Value], rounds: Int) -> Bool {
  rounds <= past.size
    and every at in past.size - rounds..past.size { past[at].is_same(past[past.size - 1]) }
}

pub spec fn value_in<Value: Owned + Copy>(look: Cell<Value>, blank: Value) -> Value {
  if look.reading is :value(value) { value } else { blank }
}

// Whether a light's Wait and look are right for one that has had these values.
pub spec fn has_had<Value: Owned + Copy + Same>(
  wait: Wait<Value>?,
  look: Cell<Value>,
  past: [Value],
  blank: Value,
  dwell: Int,
) -> Bool {
  is_consistent<Value>() and value_in(look, blank).is_same(past.last() else blank) and match wait {
    none => value_in(look, blank).is_same(due(past, blank, dwell))
    some(Wait { shown, rounds }) => value_in(shown, blank).is_same(due(past, blank, dwell))
      and not value_in(shown, blank).is_same(value_in(look, blank))
      and 1 <= rounds < dwell
      and has_lasted(past, rounds)
      and not has_lasted(past, rounds + 1)
  }
}

// Whether a round adds just the light's new value to those that it has had, whatever they were.
pub spec fn is_next_wait<Value: Owned + Copy + Same>(
  wait: Wait<Value>?,
  before: Cell<Value>,
  next: Wait<Value>?,
  now: Cell<Value>,
  blank: Value,
  dwell: Int,
) -> Bool {
  opaque

  every past: List<Value> {
    if has_had(wait, before, past, blank, dwell) {
      has_had(next, now, past + [value_in(now, blank)], blank, dwell)
    }
  }
}

// A light that isn't waiting needs no Wait if its look stays as it is, or if its dwell is 1.
pub proof fn needs_no_wait<Value: Owned + Copy + Same>(
  before: Cell<Value>,
  now: Cell<Value>,
  blank: Value,
  dwell: Int,
) {
  require dwell == 1 or (dwell > 1 and identical(now, before))
  claim is_next_wait(none, before, none, now, blank, dwell)
}
