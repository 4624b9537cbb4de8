// Values that hold floats, for which `==` doesn't say whether anything has changed.
import patterns { Network, Paint, Recipe, Same }
import random
import ../helpers/lines { in_a_line, settled }
import ../helpers/looks { shown }
import ../helpers/values { nan, own_value }

// A settled line of lights that show floats.
fn strip(take recipe: Recipe<F64, F64>, look: Paint, inputs: [F64]) -> Network<F64, F64> {
  settled(in_a_line(Network.new(recipe, look, blank: -1.0), inputs), max_rounds: 99)
}

fn is_lit(input: F64) -> Bool { input > 0.0 }
fn ripple(hops: Int) -> F64 { F64(hops).sin() / F64(hops) }

test "a ripple settles, though its formula gives a NaN under the collar" {
  var recipe = Recipe<F64, F64>.new()
  collar = recipe.marked(is_lit)
  look = recipe.choose(collar, recipe.solid(1.0), recipe.shade(recipe.distance(collar, 9), ripple))
  lights = strip(recipe, look, [1.0, 1.0, 0.0, 0.0])
  expect lights.ids().map(id => lights.value(id)) == [1.0, 1.0, ripple(1), ripple(2)]
  expect lights.is_settled() and lights.progress().is_settled(look)
}

test "a node shows the new sign of a zero" {
  var recipe = Recipe<F64, F64>.new()
  look = recipe.painted(own_value)
  var lights = strip(recipe, look, [0.0])
  lights.set_input(0, -0.0)
  _ = lights.settle(99)
  expect 1.0 / lights.value(0) == -F64.infinity()
}

test "there's no border between two NaNs, or between two zeros" {
  var recipe = Recipe<F64, F64>.new()
  look = recipe.painted(own_value)
  edge = recipe.border(look)
  lights = strip(recipe, look, [nan, nan, nan, 0.0, -0.0, 0.0])
  expect lights.ids().filter(id => lights.is_in(edge, id)) == [2, 3]
}

const six_zeros = [0.0; 6]

fn expect_solid_to_settle<Value: Owned + Copy + Same>(value: Value) {
  var recipe = Recipe<F64, Value>.new()
  look = recipe.solid(value)
  var plain = in_a_line(Network.new(recipe, look, value), six_zeros)
  expect plain.settle(1000) == 1

  edge = recipe.border(look)
  var edged = in_a_line(Network.new(recipe, look, value), six_zeros)
  _ = edged.settle(1000)
  expect not edged.ids().any(id => edged.is_in(edge, id))
}

fn red_channel(level: F64) -> Map<Text, F64> { Map.of_pairs([("red", level)]) }

test "a map with a NaN settles, and has no border" { expect_solid_to_settle(red_channel(nan)) }

test "a deque with a NaN settles, and has no border" { expect_solid_to_settle(Deque.of([nan])) }

test "a node shows the new sign of a zero in a map" {
  var recipe = Recipe<F64, Map<Text, F64>>.new()
  look = recipe.painted(red_channel)
  var lights = in_a_line(Network.new(recipe, look, Map()), six_zeros)
  _ = lights.settle(99)
  lights.set_input(1, -0.0)
  lights.step()
  expect 1.0 / lights.value(1)["red"] == -F64.infinity()
}

type Lux = distinct F64
data Color { name: Text, hue: F64, level: F64 }
type Dimmer { level: F64 }

Dimmer is Same { may read }

// The places where a user's value may keep its floats.
type Glow =
  | plain(F64, F32)
  | color(Color)
  | tuple((F64, F64))
  | array([F64; 2])
  | list(List<F64>)
  | maybe(F64?)
  | lux(Lux)
  | dimmer(Dimmer)
  | frozen(Frozen<F64>)
  | map(Map<Int, F64>)
  | deque(Deque<F64>)
  | nested(Map<Int, Deque<Glow>>)

const shapes = 12
const odd_floats: List<F64> = [nan, 0.0, -0.0, 1.0]

fn random_glow(shape: Int, edit rng: random.Rng) -> Glow {
  a = odd_floats[rng.below(odd_floats.size)]
  b = odd_floats[rng.below(odd_floats.size)]
  match shape {
    0 => :plain(a, F32(b))
    1 => :color(Color { name: "{rng.below(2)}", hue: a, level: b })
    2 => :tuple((a, b))
    3 => :array([a, b])
    4 => :list(copy [a, b][..rng.below(3)])
    5 => :maybe(if b == 1.0 { none } else { a })
    6 => :lux(Lux(a))
    7 => :dimmer(Dimmer { level: a })
    8 => :frozen(Frozen.of(a))
    9 => :map(Map.of([a, b][..rng.below(3)], float => (rng.below(3), float)))
    10 => :deque(deque_of([a, b][..rng.below(3)], is_from_back: rng.below(2) == 0))
    else => :nested(Map.of_pairs([(0, Deque.of([random_glow(rng.below(shapes), edit rng)]))]))
  }
}

// Where a deque keeps its items depends on which end they came in by.
fn deque_of(floats: [F64], is_from_back: Bool) -> Deque<F64> {
  var deque = Deque<F64>()
  for at, float in floats {
    if is_from_back {
      deque.push_front(floats[floats.size - 1 - at])
    } else {
      deque.push_back(float)
    }
  }

  deque
}

// Two glows are spelled alike just if no program could tell them apart, except by a map's order.
fn spelled(glow: Glow) -> Text {
  match glow {
    :plain(a, b) => "plain {a.bits()} {b.bits()}"
    :color(color) => "color {color.name} {color.hue.bits()} {color.level.bits()}"
    :tuple((a, b)) => "tuple {a.bits()} {b.bits()}"
    :array(floats) => "array {floats.map(a => a.bits())}"
    :list(floats) => "list {floats.map(a => a.bits())}"
    :maybe(a) => if a is some(float) { "some {float.bits()}" } else { "none" }
    :lux(a) => "lux {F64(a).bits()}"
    :dimmer(dimmer) => "dimmer {dimmer.level.bits()}"
    :frozen(a) => "frozen {a.bits()}"
    :map(floats) => "map {floats.map((key, a) => (key, a.bits())).sorted()}"
    :deque(floats) => "deque {floats.map(a => a.bits())}"
    :nested(glows) => "nested {glows.map((key, inner) => (key, inner.map(spelled))).sorted()}"
  }
}

data Lamp { is_source: Bool, glow: Glow }

fn is_source(lamp: Lamp) -> Bool { lamp.is_source }
fn own_glow(lamp: Lamp) -> Glow { lamp.glow }
fn own_spelling(lamp: Lamp) -> Text { spelled(lamp.glow) }

// Each lamp in a ring shows a source's value if one is near, and otherwise its own.
fn ring<Value: Owned + Copy + Same>(
  lamps: [Lamp],
  take paint: fn(Lamp) -> Value,
) -> (Network<Lamp, Value>, Paint) {
  blank = paint(lamps[0])
  var recipe = Recipe<Lamp, Value>.new()
  own = recipe.painted(paint)
  look = recipe.overlay(recipe.copy_nearest(own, recipe.marked(is_source), cap: 2), own)
  var network = in_a_line(Network.new(recipe, look, blank), lamps)
  network.link(lamps.size - 1, 0)
  (network, look)
}

// A lamp mostly keeps to one shape, so that its next glow differs in a single float, or not at all.
fn random_lamp(shape: Int, edit rng: random.Rng) -> Lamp {
  its_shape = if rng.below(8) == 0 { rng.below(shapes) } else { shape }
  Lamp { is_source: rng.below(4) == 0, glow: random_glow(its_shape, edit rng) }
}

test "values with floats spread and settle just as their spellings do" (seed: u32) {
  var rng = random.new(seed)
  for shape in 0..shapes {
    lamps = List.filled_by(8, _ => random_lamp(shape, edit rng))
    var (glows, glow_look) = ring(lamps, own_glow)
    var (texts, text_look) = ring(lamps, own_spelling)
    for _ in 0..30 {
      if rng.below(3) == 0 {
        (id, lamp) = (rng.below(lamps.size), random_lamp(shape, edit rng))
        glows.set_input(id, lamp)
        texts.set_input(id, lamp)
      }

      expect glows.is_settled() == texts.is_settled()
      expect glows.progress().changing(glow_look) == texts.progress().changing(text_look)
      expect glows.progress().settling(glow_look) == texts.progress().settling(text_look)
      glows.step()
      texts.step()
      for id in texts.ids() { expect spelled(glows.value(id)) == texts.value(id) }
    }

    expect glows.settle(99) == texts.settle(99)
  }
}

// Whether two neighbors that show these values have a border between them.
fn have_border<Value: Owned + Copy + Same>(a: Value, b: Value) -> Bool {
  var recipe = Recipe<Value, Value>.new()
  look = recipe.painted(own_value)
  edge = recipe.border(look)
  lights = settled(in_a_line(Network.new(recipe, look, a), [a, b]), max_rounds: 99)
  expect lights.is_in(edge, 0) == lights.is_in(edge, 1)
  lights.is_in(edge, 0)
}

test "two zeros have a border only in values that hold a NaN too" {
  expect have_border([nan, 0.0].list(), [nan, -0.0].list())
  expect not have_border([1.0, 0.0].list(), [1.0, -0.0].list())
}

test "maps and deques have a border just where lists of the same floats do" {
  var lists: List<List<F64>> = [[]]
  for first in odd_floats {
    lists.push([first])
    for second in odd_floats { lists.push([first, second]) }
  }

  for a in lists {
    for b in lists {
      forward = Map.of(List.filled_by(a.size, at => at), at => (at, a[at]))
      backward = Map.of(List.filled_by(b.size, at => at).reversed(), at => (at, b[at]))
      expect have_border(forward, backward) == have_border(a, b)
      expect have_border(deque_of(a, false), deque_of(b, true)) == have_border(a, b)
    }
  }
}

type Shades { levels: Set<Int> }

fn shades_of(lamp: Lamp) -> Shades {
  Shades { levels: Set.of([if lamp.is_source { 1 } else { 0 }]) }
}

test "a value that hides its parts is compared by its own ==" {
  dark = Lamp { is_source: false, glow: :maybe(none) }
  var (lights, _) = ring([dark, dark, dark], shades_of)
  expect lights.settle(99) == 1
  lights.set_input(0, Lamp { ..dark, is_source: true })
  expect lights.settle(99) == 2 and lights.value(2).levels.has(1)
}

test "a NaN lasts, and a zero that changes its sign doesn't" {
  expect shown<F64>([nan, nan, 0.0, -0.0, 0.0, 0.0], 1.0, 2).map(level => level.bits())
    == [1.0, nan, nan, nan, nan, 0.0].map(level => level.bits())
}
