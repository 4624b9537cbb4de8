// A user's value arrives at another device exactly.
import bytes { Anywhere, Bytes }
import patterns { Device, Recipe, Same }
import ../helpers/coats { step }
import ../helpers/values { nan }

data Lamp<Value> { is_collar: Bool, value: Value }

fn is_collar<Value>(lamp: Lamp<Value>) -> Bool { lamp.is_collar }
fn value_of<Value: Copy>(lamp: Lamp<Value>) -> Value { lamp.value }

// Runs devices 10 to 15 until they rest, and returns what 15 shows. Only 10 paints `sent`.
fn carried<Value: Owned + Copy + Same + Bytes<Anywhere>>(sent: Value, other: Value) -> Value {
  var recipe = Recipe<Lamp<Value>, Value>.new()
  look = recipe.copy_nearest(recipe.painted(value_of), recipe.marked(is_collar), cap: 20)
  var line = List.filled_by(6, at => {
    lamp = Lamp { is_collar: at == 0, value: if at == 0 { sent } else { other } }
    Device.new(recipe, look, other, 10 + at, lamp, patience: 1)
  })

  for _ in 1..=6 { expect step(edit line) }
  shown = line[5].value()
  expect not step(edit line)
  shown
}

test "a list of floats arrives bit for bit, and comes to rest" {
  floats: List<F64> = [nan, -0.0, 1.5]
  expect carried(floats, []).map(float => float.bits()) == floats.map(float => float.bits())
}

test "any float arrives bit for bit" (long: u64, short: u32) {
  sent = (F64.from_bits(long), F32.from_bits(short))
  shown = carried(sent, (0.0, F32(0)))
  expect shown.0.bits() == sent.0.bits() and shown.1.bits() == sent.1.bits()
}

data Color is Bytes { name: Text, level: F64 = 0.0 }

test "a zero keeps its sign, even where the other zero is the default" {
  colors: List<Color> = [Color { name: "", level: -0.0 }]
  expect 1.0 / carried(colors, [])[0].level == -F64.infinity()
  expect 1.0 / carried(colors[0], Color { name: "" }).level == -F64.infinity()
}

type Glow =
  | off
  | letter(Char, Bool)
  | color(Color)
  | maybe(F64?)
  | numbers(Int, u64, [u8; 3])
  | set(Set<Text>)
  | deque(Deque<F32>)
  | map(Map<Int, List<F64>>)

Glow is Bytes

test "any value that's made of parts arrives" (glow: Glow) {
  expect Same.is_same(carried(glow, :off), glow)
}

test "a large value arrives" {
  frame = List.filled_by(100_000, at => F64(at) / 7.0)
  expect carried(frame, []) == frame
}

test "the order of hearing doesn't decide between an old value and a new one" {
  var recipe = Recipe<Lamp<Int>, Int>.new()
  look = recipe.copy_nearest(recipe.painted(value_of), recipe.marked(is_collar), cap: 20)
  plain = Lamp { is_collar: false, value: 0 }

  // Devices 1 and 2 are both beside the collar, and heard it at different times.
  var collar = Device.new(recipe, look, 0, 0, plain, patience: 1)
  packets = List.filled_by(2, at => {
    collar.set_input(Lamp { is_collar: true, value: 7 + at })
    _ = collar.tick()
    var relay = Device.new(recipe, look, 0, 1 + at, plain, patience: 1)
    relay.hear(collar.packet())
    _ = relay.tick()
    relay.packet()
  })

  var device = Device.new(recipe, look, 0, 3, plain, patience: 1)
  for packet in each(packets, packets.reversed()) { device.hear(packet) }
  expect device.tick() and device.value() == 7
}
