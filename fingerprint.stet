// Sums up the calls that built a recipe, in a value that's small enough for each field to carry.
//
// Every packet carries this hash, so if the text that's hashed ever changes, updated devices will
// refuse those that haven't been. That text is more than the words in `describe` and in the calls
// of `Recipe.record`. It also has the names of `stripe_at` and `zone_at`, and the way that Spread,
// Corridor and Election print. tests/devices/packets.tests holds them all to that.

import sha256 { sha256 }
import ./node { Piece }

pub type Fingerprint { digest: [u8; 32] = [0; 32] }

// That of a recipe with no calls.
pub fn Fingerprint.new() -> Fingerprint { Fingerprint {} }

// That of the same calls, and then one more.
pub fn Fingerprint.after(self, call: Str) -> Fingerprint {
  Fingerprint { digest: sha256(concat([@digest, call])) }
}

// Enough of it to tell recipes apart on a small radio.
pub fn Fingerprint.short(self) -> u64 { @digest.le64(0) else never }

// Spells out all that makes one piece differ from another, apart from the user's values. Fields go
// by their slots, which mean the same in two recipes whose earlier calls were the same.
pub fn describe<Input: Owned, Value: Owned>(piece: Piece<Input, Value>) -> Text {
  match piece {
    :marked(is_marked) => "marked {name_in("{is_marked}")}"
    :measured(measure) => "measured {name_in("{measure}")}"
    :painted(paint) => "painted {name_in("{paint}")}"
    :constant(cell) => match cell.reading {
      :nothing => "nowhere"
      :inside => "everywhere"
      :number(number) => "constant {number}"
      :value(_) => "solid"
    }
    :own_id => "own_id"
    :calculate(a, b, combine) => "calculate {a} {b} {name_in("{combine}")}"
    :shade(amount, paint) => "shade {amount} {name_in("{paint}")}"
    :tint(base, amount, mix) => "tint {base} {amount} {name_in("{mix}")}"
    :select(amount, is_wanted) => "select {amount} {name_in("{is_wanted}")}"
    :choose(tested, if_present, if_absent) => "choose {tested} {if_present} {if_absent}"
    :border(field) => "border {field}"
    :distance(spread) => "distance {spread}"
    :copy_nearest(original, spread) => "copy_nearest {original} {spread}"
    :between(corridor) => "between {corridor}"
    :leaders(election) => "leaders {election}"
  }
}

// A function that has arguments filled in or left to their defaults is shown as `add(_, …)`. The
// name has no module or type arguments, and a trait's function has the trait's name for every type.
// `==` sees those, but can't go in a packet.
fn name_in(function: Str) -> Str { function.cut('(').0 }
