// Floats that the package can't see, so that it has only `==` to go by. README.md gives that limit,
// and the ways round it.
import bytes { Bytes }
import patterns { Device, Dwell, Network, NotSettled, Recipe, Same }
import sorted { SortedMap }
import ../helpers/lines { in_a_line }
import ../helpers/looks { shown }
import ../helpers/values { nan, own_value }

fn is_source(id: Int) -> Bool { id <= 1 }

// Lights 0 to 5 in a line, shaded by their depth from 0 and 1.
fn shaded_line<Value: Owned + Copy + Same>(
  take paint: fn(Int) -> Value,
  take blank: Value,
  dwell: Dwell,
) -> Network<Int, Value> {
  var recipe = Recipe<Int, Value>.new()
  look = recipe.shade(recipe.distance(recipe.marked(is_source), cap: 20), paint)
  in_a_line(Network.new(recipe, look, blank, dwell), [0, 1, 2, 3, 4, 5])
}

// It's a NaN at a source.
fn phase_at(depth: Int) -> F64 { F64(depth).sin() / F64(depth) }

fn wave(time: Int, phase: F64) -> F64 { (F64(time) + phase).sin() }

data Glow { wave: fn(Int) -> F64 }

fn glow_at(depth: Int) -> Glow { Glow { wave: wave(_, phase_at(depth)) } }

test "an animation with a NaN filled in never settles, and never lasts" {
  blank = Glow { wave: wave(_, 9.0) }
  dwell = each(1, 2)
  var lights = shaded_line(glow_at, blank, dwell)
  expect lights.settle(10_000) fails NotSettled { .. }
  expect lights.ids().filter(id => lights.value(id) == blank)
    == if dwell == 1 { [] } else { [0, 1] }
}

data OpenGlow { wave: fn(Int, F64) -> F64, phase: F64 }

fn open_glow_at(depth: Int) -> OpenGlow { OpenGlow { wave, phase: phase_at(depth) } }

test "an animation that keeps its phase in a field settles, and shows its NaN" {
  (dwell, rounds) = each((1, 5), (2, 6))
  var lights = shaded_line(open_glow_at, OpenGlow { wave, phase: 9.0 }, dwell)
  expect lights.settle(10_000) == rounds
  expect lights.ids().filter(id => lights.value(id).phase.is_nan()) == [0, 1]
}

// What comes of two linked lights that are both given a value, and then both given another.
data Outcome<Value: Owned> { settles: Bool, has_border: Bool, shown: Value }

fn after_change<Value: Owned + Copy + Same>(before: Value, after: Value) -> Outcome<Value> {
  var recipe = Recipe<Value, Value>.new()
  look = recipe.painted(own_value)
  edge = recipe.border(look)
  var lights = in_a_line(Network.new(recipe, look, before), [before, before])
  for _ in 0..9 { lights.step() }
  for id in 0..2 { lights.set_input(id, after) }
  for _ in 0..9 { lights.step() }
  Outcome {
    settles: lights.is_settled(),
    has_border: lights.is_in(edge, 0),
    shown: lights.value(0),
  }
}

// `hold` puts a float in a value, and `fetch` gets it back.
fn expect_floats<Value: Owned + Copy + Same>(
  are_seen: Bool,
  hold: fn(F64) -> Value,
  fetch: fn(Value) -> F64,
) {
  with_nan = after_change(hold(1.0), hold(nan))
  expect fetch(with_nan.shown).is_nan()
  expect with_nan.settles == are_seen and with_nan.has_border != are_seen

  for zero in [0.0, -0.0] {
    flipped = after_change(hold(zero), hold(-zero))
    expect flipped.settles
    expect fetch(flipped.shown).bits() == (if are_seen { -zero } else { zero }).bits()
  }

  // Any other change is shown either way.
  for before in [nan, 0.0, 1.0] {
    changed = after_change(hold(before), hold(2.0))
    expect changed.settles and fetch(changed.shown) == 2.0
  }
}

fn steady(_time: Int, level: F64) -> F64 { level }
fn steady_bits(_time: Int, bits: u64) -> F64 { F64.from_bits(bits) }
fn looping(time: Int, levels: [F64]) -> F64 { levels[time % levels.size] }

type Sealed { level: F64 }
type Inner { internal level: F64 }
type Lent { level: F64 }
type LentGlow { wave: fn(Int) -> F64 }
data Open { level: F64 }

Sealed is Bytes
Lent is Same { may read }
LentGlow is Same { may read }

fn sorted_map_of<Item: Owned + Copy>(item: Item) -> SortedMap<Int, Item> {
  var map = SortedMap<Int, Item>()
  _ = map.put(0, item)
  map
}

fn only_item<Item: Owned + Copy>(map: SortedMap<Int, Item>) -> Item {
  map.get(0) else panic("the map has lost its item")
}

test "a float isn't seen in a stored function's arguments, at any depth" {
  expect_floats(are_seen: false, x => Glow { wave: steady(_, x) }, glow => glow.wave(0))
  expect_floats(are_seen: false, x => Glow { wave: looping(_, [x]) }, glow => glow.wave(0))
  expect_floats(are_seen: false, x => LentGlow { wave: steady(_, x) }, glow => glow.wave(0))
}

test "a float isn't seen in a record that hides a field, at any depth" {
  expect_floats(are_seen: false, x => Sealed { level: x }, value => value.level)
  expect_floats(are_seen: false, x => Inner { level: x }, value => value.level)
  expect_floats(are_seen: false, x => [Sealed { level: x }].list(), values => values[0].level)
  expect_floats(are_seen: false, x => sorted_map_of(x), map => only_item(map))
}

test "a float is seen in a field that's open or lent, or if it's kept as its bits" {
  expect_floats(are_seen: true, x => OpenGlow { wave: steady, phase: x }, glow => glow.phase)
  expect_floats(are_seen: true, x => Open { level: x }, value => value.level)
  expect_floats(are_seen: true, x => Lent { level: x }, value => value.level)
  expect_floats(are_seen: true, x => Glow { wave: steady_bits(_, x.bits()) }, glow => glow.wave(0))
  expect_floats(are_seen: true, x => sorted_map_of(x.bits()), map => F64.from_bits(only_item(map)))
}

test "a device with a NaN that can't be seen reports a change at every tick" {
  var recipe = Recipe<Int, Sealed>.new()
  look = recipe.solid(Sealed { level: nan })
  var light = Device.new(recipe, look, Sealed { level: 1.0 }, id: 0, input: 0, patience: 1)
  for _ in 0..9 { expect light.tick() }
}

// This is why two functions that each differ from themselves can't be taken for the same.
test "a change beside a NaN that's filled in is still shown" {
  glow = after_change(Glow { wave: looping(_, [nan, 1.0]) }, Glow { wave: looping(_, [nan, 2.0]) })
  expect glow.shown.wave(1) == 2.0
}

test "a value that isn't the same as itself never lasts, but having no look does" {
  (lit, odd) = (Sealed { level: 1.0 }, Sealed { level: nan })
  expect shown<Sealed>([odd, odd, odd], lit, 1).all(value => value.level.is_nan())
  expect shown<Sealed>([odd, odd, odd], lit, 2) == [lit, lit, lit]
  expect shown<Sealed>([lit, lit, none, none], odd, 2).map(value => value.level.is_nan())
    == [true, false, false, true]
}
