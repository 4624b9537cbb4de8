// Which recipes own a field. It belongs to those that were built by the same calls, as far as the
// one that made it, and any other refuses it.
import patterns { Device, Hops, Network, Number, Paint, Recipe, Region }
import random
import ../helpers/coats { Coat, Light }
import ../helpers/letters { Letters, line }
import ../helpers/lines { in_a_line, settled }
import ../helpers/plans {
  AnyField, At, Built, Call, Plan, Tile, build, color_of, halved, is_end, is_even, is_start, make,
  mixed, random_plan, shade_of,
}
import ../helpers/refusals { is_refused }
import ../helpers/values { nan, own_value }

// A light's input is its id.
data Design { recipe: Recipe<Int, Int>, sources: Region, depth: Number, look: Paint }

fn Design.new(take is_source: fn(Int) -> Bool, cap: Hops = 20) -> Design {
  var recipe = Recipe<Int, Int>.new()
  sources = recipe.marked(is_source)
  depth = recipe.distance(sources, cap)
  look = recipe.stripes(depth, width: 2, values: [1, 2])
  Design { recipe, sources, depth, look }
}

// Lights 0 to 5 in a line, which have settled.
fn six_lights(take recipe: Recipe<Int, Int>, look: Paint) -> Network<Int, Int> {
  settled(in_a_line(Network.new(recipe, look, blank: -1), [0, 1, 2, 3, 4, 5]), max_rounds: 99)
}

fn is_collar(id: Int) -> Bool { Collar.is_at(id) }
fn is_hem(id: Int) -> Bool { Hem.is_at(id) }

test "a recipe of other pieces refuses the day's fields" {
  day = Design.new(is_collar)
  var night = Recipe<Int, Int>.new()
  _ = night.everywhere()
  look = night.shade(night.own_id(), own_value)
  lights = six_lights(night, look)
  expect is_refused(() => _ = lights.number(day.depth, 0))
  expect is_refused(() => _ = lights.is_in(day.sources, 0))
  expect is_refused(() => _ = lights.progress().settling(day.depth))
}

test "a recipe with another function refuses the day's fields" {
  (day, night) = (Design.new(is_collar), Design.new(is_hem))
  lights = six_lights(night.recipe, night.look)
  expect is_refused(() => _ = lights.number(day.depth, 0))
}

test "a recipe with another cap shares only the fields before it" {
  (day, night) = (Design.new(is_collar), Design.new(is_collar, cap: 3))
  lights = six_lights(night.recipe, night.look)
  expect is_refused(() => _ = lights.number(day.depth, 0))
  expect lights.is_in(day.sources, 0)
}

test "a recipe that's built again shares its fields, whatever is added later" {
  day = Design.new(is_collar)
  var night = Design.new(is_collar)
  _ = night.recipe.own_id()
  lights = six_lights(night.recipe, night.look)
  expect lights.ids().map(id => lights.number(day.depth, id)) == [0, 1, 2, 3, 4, 5]
}

test "a piece refuses a field from another recipe, and so does a new network" {
  day = Design.new(is_collar)
  expect is_refused(() => {
    var night = Recipe<Int, Int>.new()
    _ = night.solid(7)
    _ = night.distance(day.sources, cap: 20)
  })

  var night = Recipe<Int, Int>.new()
  _ = night.solid(7)
  _ = night.distance(night.marked(is_hem), cap: 20)
  expect is_refused(() => _ = Network.new(night, day.look, blank: -1))
}

test "a field that was added after the network was made is a mistake" {
  var recipe = Letters.new()
  look = recipe.solid('o')
  lights = line(recipe, look, "x")
  late = recipe.own_id()
  expect is_refused(() => _ = lights.number(late, 0))
  expect is_refused(() => _ = lights.progress().is_settled(late))
}

test "a device refuses a field from another recipe" {
  (coat, other) = (Coat.new(), Coat.new(cap: 19))
  var longer = Coat.new()
  region = longer.recipe.everywhere()
  expect is_refused(() => { _ = coat.light(10).number(other.depth) })
  expect is_refused(() => { _ = coat.light(10).is_in(region) })
  expect is_refused(() => { _ = Light.new(coat.recipe, other.look, :dark, 10, true, 1) })
}

// The next tests offer fields to recipes that differ from their own in every way that counts, and
// in some that don't. A field is accepted just if the two plans agree as far as the call that made
// it.

// Has two regions, two numbers and two paints, for another call to build on.
const base: Plan = [:starts, :ends, :measured, :own_id, :painted, :solid(0)]

// Every call that can follow `base`, with two choices for each setting, and the fields it's given.
fn next_calls() -> List<(Call, List<At>)> {
  var calls = List<(Call, List<At>)>()
  for call in base + [Call.everywhere] { calls.push((call, [])) }
  for field in 0..6 {
    calls.append([(:border(field), [field]), (:present(field), [field])])
    for other in [field, field ^ 1] {
      calls.push((:overlay(field, other), [field, other]))
      for mask in 0..2 {
        calls.push((:choose(mask, field, other), [mask, field, other]))
      }
    }

    for region in 0..2 {
      calls.push((:only_in(field, region), [field, region]))
      for cap in 1..=2 {
        calls.push((:copy_nearest(field, region, cap), [field, region]))
      }
    }
  }

  for region in 0..2 {
    calls.push((:outside(region), [region]))
    for cap in [1, 11] {
      calls.append([(:distance(region, cap), [region]), (:near(region, cap), [region])])
      for setting in [1, 11] {
        calls.push((:leaders(region, cap, setting), [region]))
        for ends in 0..2 {
          calls.push((:between(region, ends, setting, cap), [region, ends]))
          calls.push((:zones(region, ends, setting, cap), [region, ends]))
        }
      }
    }
  }

  for number in 2..4 {
    calls.append([(:select(number), [number]), (:shade(number), [number])])
    for width in 1..=2 { calls.push((:stripes(number, width), [number])) }
    for paint in 4..6 { calls.push((:tint(paint, number), [paint, number])) }
    for other in 2..4 { calls.push((:calculate(number, other), [number, other])) }
  }

  calls
}

fn accepts(recipe: Recipe<Tile, Int>, field: AnyField) -> Bool {
  not is_refused(() => {
    var longer = copy recipe
    _ = make(edit longer, :border(0), [field])
  })
}

fn expect_shared_while_alike(ours: [Call], theirs: [Call]) {
  recipe = build(ours).recipe
  for at, field in build(theirs).fields {
    expect accepts(recipe, field) == (at < ours.size and ours[..=at] == theirs[..=at])
  }
}

test "no two calls share a field, if they differ in their piece, a field or a setting" {
  calls = next_calls()
  (ours, _) = calls[each(0..calls.size)]
  recipe = build(base + [ours]).recipe
  for (theirs, _) in calls {
    expect accepts(recipe, build(base + [theirs]).fields[base.size]) == (ours == theirs)
  }
}

test "a piece that's made of others shares no field with them" {
  pairs: List<(Plan, Plan)> = [
    ([:near(0, 3)], [:distance(0, 3), :present(6)]),
    ([:between(0, 1, 0, 3)], [:distance(1, 3)]),
    ([:zones(0, 1, 2, 3)], [:distance(0, 3), :distance(1, 3), :calculate(6, 7)]),
    ([:present(2)], [:everywhere]),
    ([:outside(0)], [:everywhere, :everywhere]),
  ]

  for (whole, parts) in pairs {
    expect_shared_while_alike(base + whole, base + parts)
    expect_shared_while_alike(base + parts, base + whole)
  }
}

test "two recipes share their fields until their calls first differ" (seed: u32) {
  var rng = random.new(seed)
  plan = random_plan(edit rng)
  expect_shared_while_alike(plan, plan)
  expect_shared_while_alike(plan, plan[..rng.below(plan.size)])
  expect_shared_while_alike(plan[..rng.below(plan.size)], plan)

  // Every later call is the same, and may not even read the one that's replaced.
  var edited = copy plan
  at = rng.below(plan.size)
  edited[at] = match build(plan).fields[at] {
    :region(_) => if plan[at] == :starts { :ends } else { :starts }
    :number(_) => if plan[at] == :own_id { :measured } else { :own_id }
    :paint(_) => if plan[at] == :painted { :solid(0) } else { :painted }
  }

  expect_shared_while_alike(plan, edited)
}

test "a difference is remembered, however many calls follow it" {
  padding = List.filled(5000, Call.own_id)
  ours = build([Call.starts] + padding)
  expect accepts(ours.recipe, build([Call.starts] + padding).fields[5000])
  expect not accepts(ours.recipe, build([Call.ends] + padding).fields[5000])
}

test "a seed or a cap counts in every bit" (seed: Int) {
  leaders = build([:starts, :leaders(0, 2, seed)]).recipe
  for bit in 0..64 {
    expect not accepts(leaders, build([:starts, :leaders(0, 2, seed ^ (1 <<% bit))]).fields[1])
  }

  distance = build([:starts, :distance(0, 0)]).recipe
  for bit in 0..=56 {
    expect not accepts(distance, build([:starts, :distance(0, 1 << bit)]).fields[1])
  }
}

// Has a field of the same kind as `base` at each position.
const other_base: Plan = [:ends, :starts, :own_id, :measured, :solid(0), :painted]

test "every field that a piece is given is checked" {
  at = each(0..base.size)
  Built { recipe, fields } = build(base)
  var offered = copy fields
  offered[at] = build(other_base).fields[at]
  for (call, given) in next_calls() {
    expect given.has(at) == is_refused(() => {
      var longer = copy recipe
      _ = make(edit longer, call, offered)
    })
  }
}

test "every field that a network or a report is given is checked" {
  plan = each(base, other_base)
  is_foreign = plan != base
  recipe = build(base).recipe
  var wall = Network.new(recipe, build(base).fields[4].as_paint(), 0)
  wall.add(0, Tile { is_start: true, is_end: false, shade: 0 })
  progress = wall.progress()
  fields = build(plan).fields
  [:region(region), _, :number(number), _, :paint(paint), _] = fields else panic("not a base")
  expect is_refused(() => _ = Network.new(recipe, paint, 0)) == is_foreign
  expect is_refused(() => _ = wall.is_in(region, 0)) == is_foreign
  expect is_refused(() => _ = wall.number(number, 0)) == is_foreign
  expect is_refused(() => _ = wall.is_field_settled(number)) == is_foreign
  expect is_refused(() => _ = progress.is_settled(paint)) == is_foreign
  expect is_refused(() => _ = progress.settling(region)) == is_foreign
  expect is_refused(() => _ = progress.changing(number)) == is_foreign

  // The field is refused even if the node is missing too.
  expect is_refused(() => _ = wall.is_in(region, 7) catch _ {}) == is_foreign
  expect is_refused(() => _ = wall.number(number, 7) catch _ {}) == is_foreign
}

test "asking about another recipe's look is refused, even while a light waits to show its own" {
  Built { recipe, fields } = build(base)
  var wall = Network.new(recipe, fields[4].as_paint(), -1, dwell: 3)
  wall.add(0, Tile { is_start: true, is_end: false, shade: 0 })
  wall.step()
  expect not wall.is_field_settled(fields[4].as_paint())
  expect is_refused(() => _ = wall.is_field_settled(build(other_base).fields[4].as_paint()))
}

fn is_odd(number: Int) -> Bool { number % 2 != 0 }
fn doubled(number: Int) -> Int { number * 2 }
fn larger(a: Int, b: Int) -> Int { max(a, b) }

// Makes the same call of each piece that takes a function, with one function or with another.
fn with_function(piece: Int, is_other: Bool) -> (Recipe<Tile, Int>, AnyField) {
  var recipe = Recipe<Tile, Int>.new()
  (ids, plain) = (recipe.own_id(), recipe.solid(0))
  field: AnyField = match piece {
    0 => :region(recipe.marked(if is_other { is_end } else { is_start }))
    1 => :number(recipe.measured(if is_other { color_of } else { shade_of }))
    2 => :paint(recipe.painted(if is_other { color_of } else { shade_of }))
    3 => :region(recipe.select(ids, if is_other { is_odd } else { is_even }))
    4 => :paint(recipe.shade(ids, if is_other { doubled } else { halved }))
    5 => :paint(recipe.tint(plain, ids, if is_other { larger } else { mixed }))
    6 => :number(recipe.calculate(ids, ids, if is_other { larger } else { mixed }))
    else => :paint(recipe.shade(ids, if is_other { larger(_, 1) } else { mixed(_, 1) }))
  }

  (recipe, field)
}

test "every piece that takes a function goes by its name" {
  (piece, is_other) = (each(0..8), each(false, true))
  expect accepts(with_function(piece, false).0, with_function(piece, is_other).1) == not is_other
}

fn scaled(number: Int, factor: F64 = 1.0) -> F64 { F64(number) * factor }

test "a recipe that's built again shares its fields, whatever values and arguments it holds" {
  var ours = Recipe<Tile, F64>.new(), theirs = Recipe<Tile, F64>.new()
  _ = ours.solid(nan)
  _ = ours.stripes(ours.own_id(), 2, [nan])
  _ = ours.shade(ours.own_id(), scaled(_, nan))
  _ = theirs.solid(nan)
  _ = theirs.stripes(theirs.own_id(), 2, [nan])
  look = theirs.shade(theirs.own_id(), if each(false, true) { scaled } else { scaled(_, nan) })
  expect Network.new(ours, look, nan).is_settled()
}

// The rest are about functions that differ only in the type that they're used with. Stet gives them
// one name, so the check can't tell them apart. README.md gives that limit, and the way round it.

trait Landmark { is_at(id: Int) -> Bool uses nothing }

data Collar {}
data Hem {}

Collar is Landmark {
  fn is_at(id: Int) -> Bool { id == 0 }
}

Hem is Landmark {
  fn is_at(id: Int) -> Bool { id == 5 }
}

fn is_on<Place: Landmark>(id: Int) -> Bool { Place.is_at(id) }

data Band<Place: Landmark> {}

fn Band.has(id: Int) -> Bool { Place.is_at(id) }

fn is_on_collar(id: Int) -> Bool { is_on<Collar>(id) }
fn is_on_hem(id: Int) -> Bool { is_on<Hem>(id) }

// What this design's lights settle to, for a field that may be another's.
fn Design.numbers(self, field: Number) -> List<Int?> {
  lights = six_lights(@recipe, @look)
  lights.ids().map(id => lights.number(field, id))
}

// The neighbors of one of this design's devices, once it has heard one of another's.
fn Design.neighbors_after(self, other: Design) -> List<Int> {
  var ours = Device.new(@recipe, @look, 0, id: 1, input: 1, patience: 1)
  var theirs = Device.new(other.recipe, other.look, 0, id: 0, input: 0, patience: 1)
  _ = theirs.tick()
  ours.hear(theirs.packet())
  ours.neighbors()
}

// If Stet ever names these differently, this fails, and the limit can go.
test "recipes that differ only in the type behind a function are taken for one" {
  (collar, hem) = each(
    (Design.new(Collar.is_at), Design.new(Hem.is_at)),
    (Design.new(is_on<Collar>), Design.new(is_on<Hem>)),
    (Design.new(Band<Collar>.has), Design.new(Band<Hem>.has)),
  )

  expect hem.numbers(collar.depth) == [5, 4, 3, 2, 1, 0]
  expect hem.neighbors_after(collar) == [0]
}

test "they refuse each other's fields and packets once each has a plain function of its own" {
  (collar, hem) = each(
    (Design.new(is_collar), Design.new(is_hem)),
    (Design.new(is_on_collar), Design.new(is_on_hem)),
  )

  for (ours, theirs) in [(collar, hem), (hem, collar)] {
    expect is_refused(() => _ = ours.numbers(theirs.depth))
    expect ours.neighbors_after(theirs) fails :other_recipe
  }
}

test "recipes that use the same type's function share their fields and packets" {
  (ours, theirs) = each(
    (Design.new(Collar.is_at), Design.new(Collar.is_at)),
    (Design.new(is_on<Collar>), Design.new(is_on<Collar>)),
    (Design.new(is_collar), Design.new(is_collar)),
  )

  expect ours.numbers(theirs.depth) == [0, 1, 2, 3, 4, 5]
  expect ours.neighbors_after(theirs) == [0]
}
