// Tells how a call was refused: for its field, by any panic, or with an error.
import runtime
import sim
import tasks

// A call that panics for any other reason fails the test.
pub fn is_refused<E: Copy>(call: concurrent fn() fails E) -> Bool {
  sim.allow_panics(1)
  tasks.isolated(call) catch tasks.StopReport(_) {
    expect runtime.last_stop()?.message == "this field isn't part of the recipe"
    return true
  }

  false
}

pub fn panics<E: Copy>(call: concurrent fn() fails E) -> Bool {
  sim.allow_panics(1)
  tasks.isolated(call) catch tasks.StopReport(_) { return true }
  false
}

// What a call's error says, or none if it succeeds.
pub fn error_text<E: Shown>(call: fn() fails E) -> Text? {
  call() catch e { return "{e}" }
  none
}
