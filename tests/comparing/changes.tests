// Which changes to a user's value count. One anywhere in it is shown, however large the value and
// however small the change.
import patterns { Device, Network, Recipe, Same }
import ../helpers/values { own_value }

// Changes a settled light from one value to another, and back.
fn expect_shown<Value: Owned + Copy + Same>(before: Value, after: Value) {
  var recipe = Recipe<Value, Value>.new()
  look = recipe.painted(own_value)
  var light = Network.new(recipe, look, before)
  light.add(0, before)
  _ = light.settle(9)
  for value in [after, before] {
    light.set_input(0, value)
    expect not light.is_settled() and light.progress().changing(look) == [0]
    light.step()
    expect light.value(0) == value
  }
}

// Shows a value that's made from some zeros, and turns each of them to 1.0 in turn.
fn expect_each_shown<Value: Owned + Copy + Same>(size: Size, make: fn([F64]) -> Value) {
  zeros = List.filled(size, 0.0)
  for at in 0..size {
    var floats = copy zeros
    floats[at] = 1.0
    expect_shown(make(zeros), make(floats))
  }
}

fn numbered(floats: [F64]) -> Map<Int, F64> {
  Map.of_pairs(List.filled_by(floats.size, at => (at, floats[at])))
}

test "a change to any item of a collection is shown" {
  size = each(1, 3, 16, 131)
  expect_each_shown(size, floats => copy floats)
  expect_each_shown(size, floats => Deque.of(copy floats))
  expect_each_shown(size, numbered)
  expect_each_shown(size, floats => floats.map(float => "{float}").join(""))
  expect_each_shown(size, floats => Set.of(numbered(floats).map((at, float) => "{at} {float}")))
}

test "a collection that gains or loses an item is shown, and so is a new key" {
  size = each(0, 2, 16, 131)
  (short, long) = (List.filled(size, 0.0), List.filled(size + 1, 0.0))
  expect_shown(short, long)
  expect_shown(Deque.of(short), Deque.of(long))
  expect_shown(numbered(short), numbered(long))

  var renamed = numbered(short)
  renamed[-1] = 0.0
  expect_shown(numbered(long), renamed)
}

test "items that swap places are shown" {
  expect_shown([0.0, 1.0].list(), [1.0, 0.0].list())
  expect_shown(Deque.of([0.0, 1.0]), Deque.of([1.0, 0.0]))
  expect_shown(numbered([0.0, 1.0]), numbered([1.0, 0.0]))
}

data Wide { a: F64, b: F64, c: F64, d: F64, e: F64, f: F64, g: F64, h: F64, i: F64, j: F64 }

type Choice = one(F64) | other(F64) | wide(F64, F64, F64, F64, F64, F64, F64, F64, F64, F64)

test "a change to any part of an array, a record, a tuple or a case is shown" {
  expect_each_shown(10, x => [x[0], x[1], x[2], x[3], x[4], x[5], x[6], x[7], x[8], x[9]])
  expect_each_shown(10, x => (x[0], x[1], x[2], x[3], x[4], x[5], x[6], x[7], x[8], x[9]))
  expect_each_shown(
    10,
    x => Choice.wide(x[0], x[1], x[2], x[3], x[4], x[5], x[6], x[7], x[8], x[9]),
  )
  expect_each_shown(10, x => {
    Wide {
      a: x[0],
      b: x[1],
      c: x[2],
      d: x[3],
      e: x[4],
      f: x[5],
      g: x[6],
      h: x[7],
      i: x[8],
      j: x[9],
    }
  })

  expect_shown(Choice.one(0.0), Choice.other(0.0))
}

data Chain { level: F64, next: Box<Chain>? }

fn chain(levels: [F64]) -> Chain? {
  level = try levels.first()
  Chain { level, next: chain(levels[1..]).map(rest => Box.of(rest)) }
}

test "a change at any depth is shown" { expect_each_shown(40, chain) }

test "a change to any one bit of a float is shown" {
  for bit in 0..64 {
    expect_shown(3.0, F64.from_bits(F64(3).bits() ^ (u64(1) << bit)))
  }

  for bit in 0..32 {
    expect_shown(F32(3), F32.from_bits(F32(3).bits() ^ (u32(1) << bit)))
  }
}

test "a map whose entries only change their order hasn't changed, on a network or a device" {
  red_first = Map<Text, Int>.of_pairs([("red", 1), ("gold", 2)])
  gold_first = Map<Text, Int>.of_pairs([("gold", 2), ("red", 1)])
  var recipe = Recipe<Map<Text, Int>, Map<Text, Int>>.new()
  look = recipe.painted(own_value)

  var light = Network.new(recipe, look, Map())
  light.add(0, red_first)
  _ = light.settle(9)
  light.set_input(0, gold_first)
  expect light.is_settled()
  light.step()
  expect light.value(0).keys() == ["red", "gold"]

  var device = Device.new(recipe, look, Map(), id: 0, red_first, patience: 1)
  expect device.tick()
  device.set_input(gold_first)
  expect not device.tick() and device.value().keys() == ["red", "gold"]
}
