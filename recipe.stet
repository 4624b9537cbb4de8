// Builds a pattern from pieces. Each call adds to the recipe, and returns a field for later pieces
// to build on.

import ./fingerprint { Fingerprint, describe }
import ./message { Cell, Hops }
import ./node { Corridor, Election, Piece, Slot, Spread }

// Something that each node works out for itself. It belongs to any recipe that was built by the
// same calls as its own, as far as the one that made it. Giving it to any other is a panic.
pub type Field<Kind> { internal readonly slot: Slot, fingerprint: Fingerprint }

pub type RegionKind {}
pub type NumberKind {}
pub type PaintKind {}

// Each node is inside it or outside it.
pub type Region = Field<RegionKind>

// Each node has an Int, or has none.
pub type Number = Field<NumberKind>

// Each node has a value of the user's type, or has none.
pub type Paint = Field<PaintKind>

// A count of at least 1.
pub type Count = Size where it >= 1

// `Input` is what a node knows about itself, and `Value` is what it shows.
pub type Recipe<Input: Owned, Value: Owned + Copy + Equal> {
  internal readonly pieces: List<Piece<Input, Value>>,

  // For each piece, the calls up to the one that added it.
  internal readonly fingerprints: List<Fingerprint>,

  // All the calls so far.
  internal readonly history: Fingerprint,
}
  // A field goes on meaning the same piece, whatever is added later.
  claim every method {
    (old @pieces).size <= @pieces.size and identical(@pieces[..(old @pieces).size], old @pieces)
  }

  // And it goes on being accepted.
  claim every method { @fingerprints.starts_with(old @fingerprints) }

pub fn Recipe.new() -> Recipe<Input, Value> {
  Recipe { pieces: [], fingerprints: [], history: Fingerprint.new() }
}

// The nodes whose input passes a test.
pub fn Recipe.marked(edit self, take is_marked: fn(Input) -> Bool) -> Region {
  claim @pieces[result.slot] is :marked(its) and identical(its, is_marked)

  @add(:marked(is_marked))
}

// A number that each node takes from its input.
pub fn Recipe.measured(edit self, take measure: fn(Input) -> Int) -> Number {
  @add(:measured(measure))
}

// A value that each node takes from its input.
pub fn Recipe.painted(edit self, take paint: fn(Input) -> Value) -> Paint { @add(:painted(paint)) }

// The same value at every node.
pub fn Recipe.solid(edit self, take value: Value) -> Paint {
  @add(:constant(Cell { reading: :value(value) }))
}

// Each node's id. Copy it from the nearest source to tell the sources' territories apart.
pub fn Recipe.own_id(edit self) -> Number { @add(:own_id) }

// All the nodes.
pub fn Recipe.everywhere(edit self) -> Region { @add(:constant(Cell { reading: :inside })) }

// The number of hops to the nearest source, or none if that's more than `cap`. A lost source takes
// up to `cap` rounds to be forgotten, so choose a cap that's no larger than the pattern needs.
pub fn Recipe.distance(edit self, sources: Region, cap: Hops) -> Number {
  claim @pieces[result.slot] is :distance(spread)
    and spread == Spread { sources: sources.slot, cap }

  @add(:distance(Spread { sources: @slot_of(sources), cap }))
}

// Broadcasts a field from the sources: each node gets what the field is at its nearest source, or
// nothing if that's more than `cap` hops away. Of equally near sources, the lowest id wins.
pub fn Recipe.copy_nearest<Input, Value, Kind>(
  edit self,
  field: Field<Kind>,
  sources: Region,
  cap: Hops,
) -> Field<Kind> {
  spread = Spread { sources: @slot_of(sources), cap }
  @add(:copy_nearest(@slot_of(field), spread))
}

// Chooses leaders from the candidates, so that any two are at least `spacing` hops apart, and every
// candidate is less than `spacing` hops from one. Another seed gives another such choice.
pub fn Recipe.leaders(edit self, candidates: Region, spacing: Count, seed: Int = 0) -> Region {
  claim @pieces[result.slot] is :leaders(vote)
    and vote == Election { candidates: candidates.slot, spacing, seed }

  @add(:leaders(Election { candidates: @slot_of(candidates), spacing, seed }))
}

// The nodes that lie between two landmarks: those on a route from a start to an end that's at most
// `slack` hops longer than that start's shortest, and at most `cap` hops in all. A route may double
// back, so 2 more of slack takes in the next nodes on every side, if the cap allows.
pub fn Recipe.between(edit self, starts: Region, ends: Region, slack: Hops, cap: Hops) -> Region {
  @record("between")
  corridor = Corridor { starts: @slot_of(starts), to_end: @distance(ends, cap).slot, slack, cap }
  @add(:between(corridor))
}

// Divides the way from one landmark to another into zones, numbered from 0 to `count - 1`, that
// keep their proportions as the network grows or shrinks. A node needs both landmarks within `cap`
// hops.
pub fn Recipe.zones(edit self, starts: Region, ends: Region, count: Count, cap: Hops) -> Number {
  @record("zones {count}")
  @calculate(@distance(starts, cap), @distance(ends, cap), zone_at(_, _, count))
}

// A route has one more node than it has hops, and those nodes are shared out evenly.
//
// Don't rename this. Its name is in the hash that packets carry (see fingerprint.stet).
fn zone_at(from_start: Int, to_end: Int, count: Count) -> Int {
  count.mul_div(from_start, from_start + to_end + 1, :floor) else panic("a distance is negative")
}

// The nodes that are at most `radius` hops from a source.
pub fn Recipe.near(edit self, sources: Region, radius: Hops) -> Region {
  @record("near")
  @present(@distance(sources, radius))
}

// The nodes that have a number, and whose number passes a test.
pub fn Recipe.select(edit self, amount: Number, take is_wanted: fn(Int) -> Bool) -> Region {
  @add(:select(@slot_of(amount), is_wanted))
}

// The nodes that have a number or a value for a field.
pub fn Recipe.present<Input, Value, Kind>(edit self, field: Field<Kind>) -> Region {
  @record("present")
  @add(:choose(@slot_of(field), @everywhere().slot, @nowhere<RegionKind>().slot))
}

// The nodes that have a field, and a neighbor at which it's different or missing. For a region,
// that's its inner edge.
pub fn Recipe.border<Input, Value, Kind>(edit self, field: Field<Kind>) -> Region {
  @add(:border(@slot_of(field)))
}

// One field inside a region, and another outside it.
pub fn Recipe.choose<Input, Value, Kind>(
  edit self,
  region: Region,
  inside: Field<Kind>,
  outside: Field<Kind>,
) -> Field<Kind> {
  @add(:choose(@slot_of(region), @slot_of(inside), @slot_of(outside)))
}

// A field inside a region, and nothing outside it. For two regions, that's their overlap.
pub fn Recipe.only_in<Input, Value, Kind>(
  edit self,
  field: Field<Kind>,
  region: Region,
) -> Field<Kind> {
  @record("only_in")
  @choose(region, field, @nowhere())
}

// `top` at the nodes that have it, and `bottom` at the rest. For two regions, that's their union.
pub fn Recipe.overlay<Input, Value, Kind>(
  edit self,
  top: Field<Kind>,
  bottom: Field<Kind>,
) -> Field<Kind> {
  @record("overlay")
  @add(:choose(@slot_of(top), @slot_of(top), @slot_of(bottom)))
}

// The nodes that aren't in a region.
pub fn Recipe.outside(edit self, region: Region) -> Region {
  @record("outside")
  @choose(region, @nowhere(), @everywhere())
}

// Combines two numbers, at the nodes that have both.
pub fn Recipe.calculate(
  edit self,
  a: Number,
  b: Number,
  take combine: fn(Int, Int) -> Int,
) -> Number {
  @add(:calculate(@slot_of(a), @slot_of(b), combine))
}

// Turns a number into a value, at the nodes that have one.
pub fn Recipe.shade(edit self, amount: Number, take paint: fn(Int) -> Value) -> Paint {
  @add(:shade(@slot_of(amount), paint))
}

// Changes a value by a number, at the nodes that have both, as when a color fades with distance.
pub fn Recipe.tint(
  edit self,
  base: Paint,
  amount: Number,
  take mix: fn(Value, Int) -> Value,
) -> Paint {
  @add(:tint(@slot_of(base), @slot_of(amount), mix))
}

// Gives the numbers from 0 the first value, the next `width` numbers the second, and so on,
// starting over when the values run out. On a distance, that makes rings around the sources.
pub fn Recipe.stripes(
  edit self,
  position: Number,
  width: Count,
  take values: List<Value>,
) -> Paint {
  require not values.is_empty()

  @record("stripes {width}")
  @shade(position, stripe_at(_, width, values))
}

// Don't rename this. Its name is in the hash that packets carry (see fingerprint.stet).
fn stripe_at<Value: Copy>(position: Int, width: Count, values: [Value]) -> Value {
  values[position.floor_div(width).floor_mod(values.size)]
}

fn Recipe.nowhere<Input, Value, Kind>(edit self) -> Field<Kind> { @add(:constant(Cell {})) }

fn Recipe.add<Input, Value, Kind>(edit self, take piece: Piece<Input, Value>) -> Field<Kind> {
  @record(describe(piece))
  @pieces.push(piece)
  @fingerprints.push(@history)
  Field { slot: @pieces.size - 1, fingerprint: @history }
}

// A call that's made of other pieces records itself before it adds any, so that it isn't taken for
// those pieces. It includes any setting that it fills in to a function, where `describe` can't see.
// Packets carry a hash of that text, so keep it as it is, even if the call is renamed.
fn Recipe.record(edit self, call: Str) { @history = @history.after(call) }

internal fn Recipe.slot_of<Input, Value, Kind>(self, field: Field<Kind>) -> Slot {
  field.slot_in(@fingerprints)
}

// Finds a field in the recipe that has these fingerprints.
internal fn Field.slot_in(self, fingerprints: [Fingerprint]) -> Slot {
  if fingerprints.get(@slot) != @fingerprint { panic("this field isn't part of the recipe") }
  @slot
}
