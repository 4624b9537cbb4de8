// Packets whose frames are intact, but whose contents no device wrote. They may be accepted, but
// they crash nothing, and leave no scar.
import bytes { Bytes }
import crc { crc32 }
import cursor
import leb128
import patterns { Device, Recipe }
import random
import ../helpers/plans { Plan, Settings, some_plans }
import ../helpers/swarms { Tiled, device_for, readings }
import ../helpers/trials { Trial, busy_trial }
import ../helpers/values { own_value }

const extremes: List<u64> = [0, 1, 2, 3, 127, 1 << 56, (1 << 56) + 1, 1 << 63, u64.max_value()]

fn contents_of(packet: [u8]) -> List<u8> {
  var input = cursor.new(packet)
  input.length_prefixed() catch _ { panic("the packet has no size") }
}

fn framed(contents: [u8]) -> List<u8> {
  var packet = List<u8>()
  cursor.put_length_prefixed(edit packet, contents)
  packet.put_le32(crc32(0, packet))
  packet
}

// Leaves the recipe's fingerprint alone, so that the rest is read.
fn forged(packet: [u8], edit rng: random.Rng) -> List<u8> {
  var contents = contents_of(packet)
  for _ in 0..=rng.below(3) {
    at = 8 + rng.below(contents.size - 7)
    var middle = List<u8>()
    match rng.below(4) {
      0 => {}
      1 => middle.push(u8(rng.below(256)))
      else => leb128.put(edit middle, extremes[rng.below(extremes.size)])
    }

    end = min(at + if rng.below(4) == 0 { rng.below(3) } else { 1 }, contents.size)
    contents = concat([contents[..at], middle, contents[end..]])
  }

  framed(contents)
}

// The two hear each other, and tick. Returns whether either changed.
fn exchange(edit a: Tiled, edit b: Tiled) -> Bool {
  a.hear(b.packet())
  b.hear(a.packet())
  [a.tick(), b.tick()].has(true)
}

// Whether no call could tell two devices apart, for longer than they hold a packet.
fn expect_alike(trial: Trial, take a: Tiled, take b: Tiled) {
  for _ in 0..4 {
    expect a.packet() == b.packet() and a.neighbors() == b.neighbors()
    expect readings(trial, a) == readings(trial, b)
    expect a.tick() == b.tick()
  }
}

// Two devices that are fed forgeries. Whatever they make of those, each can read the other.
fn pestered_pair(trial: Trial, edit rng: random.Rng) -> (Tiled, Tiled) {
  ids = trial.wall.ids()
  var a = device_for(trial, ids[0], patience: 3), b = device_for(trial, ids[1], patience: 3)
  for _ in 0..60 {
    before = copy a
    a.hear(forged(b.packet(), edit rng)) catch e {
      expect e == :damaged
      expect_alike(trial, a, before)
    }

    _ = a.tick()
    _ = exchange(edit a, edit b)
  }

  (a, b)
}

fn rest(edit a: Tiled, edit b: Tiled) {
  for _ in 0..200 { _ = exchange(edit a, edit b) }
  expect not exchange(edit a, edit b)
}

test "a forgery is refused with no change, or else is healed" (settings: Settings, seed: u32) {
  var rng = random.new(seed)
  for plan in some_plans(settings, edit rng) {
    trial = busy_trial(plan, edit rng)
    var (a, b) = pestered_pair(trial, edit rng)
    rest(edit a, edit b)

    ids = trial.wall.ids()
    var new_a = device_for(trial, ids[0], 3), new_b = device_for(trial, ids[1], 3)
    rest(edit new_a, edit new_b)
    expect readings(trial, a) == readings(trial, new_a)
    expect readings(trial, b) == readings(trial, new_b)
  }
}

test "forged hops overflow nothing, even with the largest caps" (seed: u32) {
  most = 1 << 56
  plan: Plan = [
    :starts,
    :ends,
    :own_id,
    :zones(0, 1, most, most),
    :between(0, 1, most, most),
    :leaders(0, most, 0),
    :copy_nearest(2, 5, most),
    :border(6),
    :stripes(6, most),
    :tint(8, 3),
  ]

  var rng = random.new(seed)
  _ = pestered_pair(busy_trial(plan, edit rng), edit rng)
}

data Empty is Bytes {}
data Show is Bytes { title: Text, steps: List<Empty>, levels: Map<Text, List<F64>>, tags: Set<u8> }

test "a forged value crashes nothing" (show: Show, seed: u32) {
  var recipe = Recipe<Show, Show>.new()
  own = recipe.painted(own_value)
  look = recipe.copy_nearest(own, recipe.leaders(recipe.everywhere(), 2), cap: 2)
  _ = recipe.border(own)
  var sender = Device.new(recipe, look, show, 0, show, patience: 1)
  var device = Device.new(recipe, look, show, 1, show, patience: 1)
  _ = sender.tick()

  var rng = random.new(seed)
  for _ in 0..100 {
    device.hear(forged(sender.packet(), edit rng)) catch e { expect e == :damaged }
    _ = device.tick()
    _ = device.packet()
  }
}

fn no_steps(_input: Int) -> List<Empty> { [] }

test "a count that's made up is refused at once, even of items that hold nothing" {
  var recipe = Recipe<Int, List<Empty>>.new()
  look = recipe.painted(no_steps)
  _ = recipe.border(look)
  var sender = Device.new(recipe, look, [], 0, 0, patience: 1)
  var device = Device.new(recipe, look, [], 1, 0, patience: 1)
  _ = sender.tick()

  // The last byte is the empty list. These start a list, and a table with no columns, of 2^48
  // items.
  var contents = contents_of(sender.packet())
  expect contents.pop() == 96
  count: List<u8> = [0, 0, 0, 0, 0, 0, 1]
  for kind in [u8(96 + 30), 160 + 30] {
    expect device.hear(framed(concat([contents, [kind], count, [0]]))) fails :damaged
  }
}

test "noise is refused as damaged" (noise: List<u8>) {
  var rng = random.new(0)
  trial = busy_trial([:starts, :distance(0, 9), :shade(1)], edit rng)
  var device = device_for(trial, trial.wall.ids()[0], patience: 1)
  expect device.hear(noise) fails :damaged
}
