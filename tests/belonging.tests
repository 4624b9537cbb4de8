// Offers fields to recipes that differ from their own in every way that counts, and in some that
// don't. A field is accepted just if the two plans agree as far as the call that made it.
import patterns { Network, Recipe }
import random
import ./helpers/plans {
  AnyField, At, Built, Call, Plan, Tile, build, color_of, halved, is_end, is_even, is_start, make,
  mixed, random_plan, shade_of,
}
import ./helpers/refusals { is_refused }
import ./helpers/values { nan }

// Has two regions, two numbers and two paints, for another call to build on.
const base: Plan = [:starts, :ends, :measured, :own_id, :painted, :solid(0)]

// Every call that can follow `base`, with two choices for each setting, and the fields it's given.
fn next_calls() -> List<(Call, List<At>)> {
  var calls = List<(Call, List<At>)>()
  for call in base + [Call.everywhere] { calls.push((call, [])) }
  for field in 0..6 {
    calls.append([(:border(field), [field]), (:present(field), [field])])
    for other in [field, field ^ 1] {
      calls.push((:overlay(field, other), [field, other]))
      for mask in 0..2 {
        calls.push((:choose(mask, field, other), [mask, field, other]))
      }
    }

    for region in 0..2 {
      calls.push((:only_in(field, region), [field, region]))
      for cap in 1..=2 {
        calls.push((:copy_nearest(field, region, cap), [field, region]))
      }
    }
  }

  for region in 0..2 {
    calls.push((:outside(region), [region]))
    for cap in [1, 11] {
      calls.append([(:distance(region, cap), [region]), (:near(region, cap), [region])])
      for setting in [1, 11] {
        calls.push((:leaders(region, cap, setting), [region]))
        for ends in 0..2 {
          calls.push((:between(region, ends, setting, cap), [region, ends]))
          calls.push((:zones(region, ends, setting, cap), [region, ends]))
        }
      }
    }
  }

  for number in 2..4 {
    calls.append([(:select(number), [number]), (:shade(number), [number])])
    for width in 1..=2 { calls.push((:stripes(number, width), [number])) }
    for paint in 4..6 { calls.push((:tint(paint, number), [paint, number])) }
    for other in 2..4 { calls.push((:calculate(number, other), [number, other])) }
  }

  calls
}

fn accepts(recipe: Recipe<Tile, Int>, field: AnyField) -> Bool {
  not is_refused(() => {
    var longer = copy recipe
    _ = make(edit longer, :border(0), [field])
  })
}

fn expect_shared_while_alike(ours: [Call], theirs: [Call]) {
  recipe = build(ours).recipe
  for at, field in build(theirs).fields {
    expect accepts(recipe, field) == (at < ours.size and ours[..=at] == theirs[..=at])
  }
}

test "no two calls share a field, if they differ in their piece, a field or a setting" {
  calls = next_calls()
  (ours, _) = calls[each(0..calls.size)]
  recipe = build(base + [ours]).recipe
  for (theirs, _) in calls {
    expect accepts(recipe, build(base + [theirs]).fields[base.size]) == (ours == theirs)
  }
}

test "a piece that's made of others shares no field with them" {
  pairs: List<(Plan, Plan)> = [
    ([:near(0, 3)], [:distance(0, 3), :present(6)]),
    ([:between(0, 1, 0, 3)], [:distance(1, 3)]),
    ([:zones(0, 1, 2, 3)], [:distance(0, 3), :distance(1, 3), :calculate(6, 7)]),
    ([:present(2)], [:everywhere]),
    ([:outside(0)], [:everywhere, :everywhere]),
  ]

  for (whole, parts) in pairs {
    expect_shared_while_alike(base + whole, base + parts)
    expect_shared_while_alike(base + parts, base + whole)
  }
}

test "two recipes share their fields until their calls first differ" (seed: u32) {
  var rng = random.new(seed)
  plan = random_plan(edit rng)
  expect_shared_while_alike(plan, plan)
  expect_shared_while_alike(plan, plan[..rng.below(plan.size)])
  expect_shared_while_alike(plan[..rng.below(plan.size)], plan)

  // Every later call is the same, and may not even read the one that's replaced.
  var edited = copy plan
  at = rng.below(plan.size)
  edited[at] = match build(plan).fields[at] {
    :region(_) => if plan[at] == :starts { :ends } else { :starts }
    :number(_) => if plan[at] == :own_id { :measured } else { :own_id }
    :paint(_) => if plan[at] == :painted { :solid(0) } else { :painted }
  }

  expect_shared_while_alike(plan, edited)
}

test "a difference is remembered, however many calls follow it" {
  padding = List.filled(5000, Call.own_id)
  ours = build([Call.starts] + padding)
  expect accepts(ours.recipe, build([Call.starts] + padding).fields[5000])
  expect not accepts(ours.recipe, build([Call.ends] + padding).fields[5000])
}

test "a seed or a cap counts in every bit" (seed: Int) {
  leaders = build([:starts, :leaders(0, 2, seed)]).recipe
  for bit in 0..64 {
    expect not accepts(leaders, build([:starts, :leaders(0, 2, seed ^ (1 <<% bit))]).fields[1])
  }

  distance = build([:starts, :distance(0, 0)]).recipe
  for bit in 0..=56 {
    expect not accepts(distance, build([:starts, :distance(0, 1 << bit)]).fields[1])
  }
}

// Has a field of the same kind as `base` at each position.
const other_base: Plan = [:ends, :starts, :own_id, :measured, :solid(0), :painted]

test "every field that a piece is given is checked" {
  at = each(0..base.size)
  Built { recipe, fields } = build(base)
  var offered = copy fields
  offered[at] = build(other_base).fields[at]
  for (call, given) in next_calls() {
    expect given.has(at) == is_refused(() => {
      var longer = copy recipe
      _ = make(edit longer, call, offered)
    })
  }
}

test "every field that a network or a report is given is checked" {
  plan = each(base, other_base)
  is_foreign = plan != base
  recipe = build(base).recipe
  var wall = Network.new(recipe, build(base).fields[4].as_paint(), 0)
  wall.add(0, Tile { is_start: true, is_end: false, shade: 0 })
  progress = wall.progress()
  fields = build(plan).fields
  [:region(region), _, :number(number), _, :paint(paint), _] = fields else panic("not a base")
  expect is_refused(() => _ = Network.new(recipe, paint, 0)) == is_foreign
  expect is_refused(() => _ = wall.is_in(region, 0)) == is_foreign
  expect is_refused(() => _ = wall.number(number, 0)) == is_foreign
  expect is_refused(() => _ = wall.is_field_settled(number)) == is_foreign
  expect is_refused(() => _ = progress.is_settled(paint)) == is_foreign
  expect is_refused(() => _ = progress.settling(region)) == is_foreign
  expect is_refused(() => _ = progress.changing(number)) == is_foreign

  // The field is refused even if the node is missing too.
  expect is_refused(() => _ = wall.is_in(region, 7) catch _ {}) == is_foreign
  expect is_refused(() => _ = wall.number(number, 7) catch _ {}) == is_foreign
}

test "asking about another recipe's look is refused, even while a light waits to show its own" {
  Built { recipe, fields } = build(base)
  var wall = Network.new(recipe, fields[4].as_paint(), -1, dwell: 3)
  wall.add(0, Tile { is_start: true, is_end: false, shade: 0 })
  wall.step()
  expect not wall.is_field_settled(fields[4].as_paint())
  expect is_refused(() => _ = wall.is_field_settled(build(other_base).fields[4].as_paint()))
}

fn is_odd(number: Int) -> Bool { number % 2 != 0 }
fn doubled(number: Int) -> Int { number * 2 }
fn larger(a: Int, b: Int) -> Int { max(a, b) }

// Makes the same call of each piece that takes a function, with one function or with another.
fn with_function(piece: Int, is_other: Bool) -> (Recipe<Tile, Int>, AnyField) {
  var recipe = Recipe<Tile, Int>.new()
  (ids, plain) = (recipe.own_id(), recipe.solid(0))
  field: AnyField = match piece {
    0 => :region(recipe.marked(if is_other { is_end } else { is_start }))
    1 => :number(recipe.measured(if is_other { color_of } else { shade_of }))
    2 => :paint(recipe.painted(if is_other { color_of } else { shade_of }))
    3 => :region(recipe.select(ids, if is_other { is_odd } else { is_even }))
    4 => :paint(recipe.shade(ids, if is_other { doubled } else { halved }))
    5 => :paint(recipe.tint(plain, ids, if is_other { larger } else { mixed }))
    6 => :number(recipe.calculate(ids, ids, if is_other { larger } else { mixed }))
    else => :paint(recipe.shade(ids, if is_other { larger(_, 1) } else { mixed(_, 1) }))
  }

  (recipe, field)
}

test "every piece that takes a function goes by its name" {
  (piece, is_other) = (each(0..8), each(false, true))
  expect accepts(with_function(piece, false).0, with_function(piece, is_other).1) == not is_other
}

fn scaled(number: Int, factor: F64 = 1.0) -> F64 { F64(number) * factor }

test "a recipe that's built again shares its fields, whatever values and arguments it holds" {
  var ours = Recipe<Tile, F64>.new(), theirs = Recipe<Tile, F64>.new()
  _ = ours.solid(nan)
  _ = ours.stripes(ours.own_id(), 2, [nan])
  _ = ours.shade(ours.own_id(), scaled(_, nan))
  _ = theirs.solid(nan)
  _ = theirs.stripes(theirs.own_id(), 2, [nan])
  look = theirs.shade(theirs.own_id(), if each(false, true) { scaled } else { scaled(_, nan) })
  expect Network.new(ours, look, nan).is_settled()
}
