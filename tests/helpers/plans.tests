// A recipe as plain data, so that the package and the model can each work from the same one.
import patterns { Count, Hops, Number, Paint, Recipe, Region }
import random

pub data Tile { is_start: Bool, is_end: Bool, shade: u8 }

pub const plain = Tile { is_start: false, is_end: false, shade: 0 }
pub const start = Tile { ..plain, is_start: true }
pub const end = Tile { ..plain, is_end: true }

// The position of an earlier call in a plan.
pub type At = Size

// A call of the Recipe method that has the same name. The first two are calls of `marked`.
pub type Call =
  | starts
  | ends
  | measured
  | painted
  | everywhere
  | own_id
  | solid(Int)
  | distance(At, Hops)
  | copy_nearest(At, At, Hops)
  | leaders(At, Count, Int)
  | between(At, At, Hops, Hops)
  | zones(At, At, Count, Hops)
  | near(At, Hops)
  | border(At)
  | select(At)
  | present(At)
  | outside(At)
  | choose(At, At, At)
  | only_in(At, At)
  | overlay(At, At)
  | stripes(At, Count)
  | shade(At)
  | tint(At, At)
  | calculate(At, At)

pub type Plan = List<Call>

// The user's own functions. Those with two arguments give another answer if they're swapped.
pub fn is_start(tile: Tile) -> Bool { tile.is_start }
pub fn is_end(tile: Tile) -> Bool { tile.is_end }
pub fn shade_of(tile: Tile) -> Int { tile.shade }
pub fn color_of(tile: Tile) -> Int { tile.shade % 3 }
pub fn is_even(number: Int) -> Bool { number % 2 == 0 }
pub fn halved(number: Int) -> Int { number / 2 }
pub fn mixed(a: Int, b: Int) -> Int { 3 * (a % 1000) - b % 1000 }
pub const stripe_colors: List<Int> = [10, 20, 30]

pub type AnyField = region(Region) | number(Number) | paint(Paint)

// A recipe, and the field that each of its plan's calls returned.
pub data Built { recipe: Recipe<Tile, Int>, fields: List<AnyField> = [] }

pub fn build(plan: [Call]) -> Built {
  var built = Built { recipe: Recipe.new() }
  for call in plan {
    built.fields.push(make(edit built.recipe, call, built.fields))
  }

  built
}

pub fn make(edit recipe: Recipe<Tile, Int>, call: Call, fields: [AnyField]) -> AnyField {
  match call {
    :starts => :region(recipe.marked(is_start))
    :ends => :region(recipe.marked(is_end))
    :measured => :number(recipe.measured(shade_of))
    :painted => :paint(recipe.painted(color_of))
    :everywhere => :region(recipe.everywhere())
    :own_id => :number(recipe.own_id())
    :solid(value) => :paint(recipe.solid(value))
    :distance(sources, cap) => :number(recipe.distance(fields[sources].as_region(), cap))
    :copy_nearest(at, sources, cap) => match fields[at] {
      :region(field) => :region(recipe.copy_nearest(field, fields[sources].as_region(), cap))
      :number(field) => :number(recipe.copy_nearest(field, fields[sources].as_region(), cap))
      :paint(field) => :paint(recipe.copy_nearest(field, fields[sources].as_region(), cap))
    }
    :leaders(at, spacing, seed) => :region(recipe.leaders(fields[at].as_region(), spacing, seed))
    :between(a, b, slack, cap) =>
      :region(recipe.between(fields[a].as_region(), fields[b].as_region(), slack, cap))
    :zones(a, b, count, cap) =>
      :number(recipe.zones(fields[a].as_region(), fields[b].as_region(), count, cap))
    :near(sources, radius) => :region(recipe.near(fields[sources].as_region(), radius))
    :border(at) => match fields[at] {
      :region(field) => :region(recipe.border(field))
      :number(field) => :region(recipe.border(field))
      :paint(field) => :region(recipe.border(field))
    }
    :select(at) => :region(recipe.select(fields[at].as_number(), is_even))
    :present(at) => match fields[at] {
      :region(field) => :region(recipe.present(field))
      :number(field) => :region(recipe.present(field))
      :paint(field) => :region(recipe.present(field))
    }
    :outside(at) => :region(recipe.outside(fields[at].as_region()))
    :choose(mask, a, b) => match fields[a] {
      :region(top) => :region(recipe.choose(fields[mask].as_region(), top, fields[b].as_region()))
      :number(top) => :number(recipe.choose(fields[mask].as_region(), top, fields[b].as_number()))
      :paint(top) => :paint(recipe.choose(fields[mask].as_region(), top, fields[b].as_paint()))
    }
    :only_in(at, mask) => match fields[at] {
      :region(field) => :region(recipe.only_in(field, fields[mask].as_region()))
      :number(field) => :number(recipe.only_in(field, fields[mask].as_region()))
      :paint(field) => :paint(recipe.only_in(field, fields[mask].as_region()))
    }
    :overlay(a, b) => match fields[a] {
      :region(top) => :region(recipe.overlay(top, fields[b].as_region()))
      :number(top) => :number(recipe.overlay(top, fields[b].as_number()))
      :paint(top) => :paint(recipe.overlay(top, fields[b].as_paint()))
    }
    :stripes(at, width) => :paint(recipe.stripes(fields[at].as_number(), width, stripe_colors))
    :shade(at) => :paint(recipe.shade(fields[at].as_number(), halved))
    :tint(a, b) => :paint(recipe.tint(fields[a].as_paint(), fields[b].as_number(), mixed))
    :calculate(a, b) =>
      :number(recipe.calculate(fields[a].as_number(), fields[b].as_number(), mixed))
  }
}

fn AnyField.as_region(self) -> Region {
  :region(field) = self else panic("the plan needs a region here")
  field
}

fn AnyField.as_number(self) -> Number {
  :number(field) = self else panic("the plan needs a number here")
  field
}

pub fn AnyField.as_paint(self) -> Paint {
  :paint(field) = self else panic("the plan needs a paint here")
  field
}

pub type Small = Int where 0 <= it <= 6
pub type Spacing = Int where 1 <= it <= 7
pub data Settings { cap: Small, slack: Small, spacing: Spacing, seed: Int }

// Has every kind of call. Its last paint is built from all its other paints.
pub fn full_plan(settings: Settings) -> Plan {
  Settings { cap, slack, spacing, seed } = settings
  var plan = Plan()
  starts = add(edit plan, :starts)
  ends = add(edit plan, :ends)
  from_start = add(edit plan, :distance(starts, cap))
  end_shade = add(edit plan, :copy_nearest(add(edit plan, :measured), ends, cap))
  end_depth = add(edit plan, :copy_nearest(from_start, ends, cap))
  seams = add(edit plan, :border(end_depth))
  halo = add(edit plan, :near(ends, cap))
  plan.push(:only_in(halo, add(edit plan, :outside(starts))))
  corridor = add(edit plan, :between(starts, ends, slack, cap))
  leaders = add(edit plan, :leaders(add(edit plan, :outside(ends)), spacing, seed))
  own_leader = add(edit plan, :copy_nearest(add(edit plan, :own_id), leaders, cap))
  zone = add(edit plan, :zones(starts, ends, spacing, cap))
  plan.push(:select(add(edit plan, :calculate(zone, end_shade))))
  plan.push(:choose(seams, add(edit plan, :present(zone)), add(edit plan, :everywhere)))

  tinted = add(edit plan, :tint(add(edit plan, :painted), zone))
  ribbon = add(edit plan, :choose(corridor, tinted, add(edit plan, :solid(7))))
  rings = add(edit plan, :overlay(add(edit plan, :stripes(from_start, 2)), ribbon))
  plan.push(:choose(halo, add(edit plan, :shade(own_leader)), rings))
  plan
}

fn add(edit plan: Plan, call: Call) -> At {
  plan.push(call)
  plan.size - 1
}

// A recipe that a user might compose, with its own cap for each piece.
pub fn random_plan(edit rng: random.Rng) -> Plan {
  var plan: Plan = [:starts, :ends, :measured, :painted]
  rng.shuffle(edit plan)
  for _ in 0..=rng.below(12) { plan.push(random_call(build(plan).fields, edit rng)) }
  plan
}

// The pieces that listen to neighbors come up most often.
fn random_call(fields: [AnyField], edit rng: random.Rng) -> Call {
  region = pick(fields, edit rng, field => field is :region(_))
  other_region = pick(fields, edit rng, field => field is :region(_))
  number = pick(fields, edit rng, field => field is :number(_))
  field = pick(fields, edit rng, _ => true)
  same_kind = pick(fields, edit rng, other => other.kind() == fields[field].kind())
  cap = rng.below(8)
  match rng.below(30) {
    0..=2 => :distance(region, cap)
    3..=5 => :copy_nearest(field, region, cap)
    6..=8 => :leaders(region, cap + 1, rng.below(9))
    9..=12 => :between(region, other_region, rng.below(5), cap)
    13..=14 => :border(field)
    15 => :zones(region, other_region, 1 + rng.below(9), cap)
    16 => :near(region, cap)
    17 => :select(number)
    18 => :present(field)
    19 => :outside(region)
    20 => :choose(region, field, same_kind)
    21 => :only_in(field, region)
    22 => :overlay(field, same_kind)
    23 => :stripes(number, 1 + rng.below(3))
    24 => :shade(number)
    25 => :tint(pick(fields, edit rng, other => other is :paint(_)), number)
    26 => :calculate(number, pick(fields, edit rng, other => other is :number(_)))
    27 => :everywhere
    28 => :own_id
    else => :solid(rng.below(3))
  }
}

fn pick(fields: [AnyField], edit rng: random.Rng, fits: fn(AnyField) -> Bool) -> At {
  positions = List.filled_by(fields.size, at => at).filter(at => fits(fields[at]))
  rng.choice(positions) else panic("a plan starts with a field of each kind")
}

fn AnyField.kind(self) -> Str {
  match self {
    :region(_) => "region"
    :number(_) => "number"
    :paint(_) => "paint"
  }
}

// The full plan, and some random ones.
pub fn some_plans(settings: Settings, edit rng: random.Rng) -> List<Plan> {
  var plans: List<Plan> = [full_plan(settings)]
  for _ in 0..4 { plans.push(random_plan(edit rng)) }
  plans
}
