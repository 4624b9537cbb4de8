// Builds a pattern from pieces. Each call adds to the recipe, and returns a field for later pieces
// to build on.

import ./message { Cell, Hops }
import ./node { Piece, Slot, Spread }

// Something that each node works out for itself. Use it only with the recipe that it came from.
pub type Field<Kind> { internal readonly slot: Slot }

pub type RegionKind {}
pub type NumberKind {}

// Each node is inside it or outside it.
pub type Region = Field<RegionKind>

// Each node has an Int, or has none.
pub type Number = Field<NumberKind>

// `Input` is what a node knows about itself, and `Value` is what it shows.
pub type Recipe<Input: Owned, Value: Owned + Copy + Equal> {
  internal readonly pieces: List<Piece<Input, Value>>,
}

pub fn Recipe.new() -> Recipe<Input, Value> { Recipe { pieces: [] } }

// The nodes whose input passes a test.
pub fn Recipe.marked(edit self, take is_marked: fn(Input) -> Bool) -> Region {
  Region { slot: @add(:marked(is_marked)) }
}

// All the nodes.
pub fn Recipe.everywhere(edit self) -> Region {
  Region { slot: @add(:constant(Cell { reading: :inside })) }
}

// The number of hops to the nearest source, or none if that's more than `cap`. A lost source takes
// up to `cap` rounds to be forgotten, so choose a cap that's no larger than the pattern needs.
pub fn Recipe.distance(edit self, sources: Region, cap: Hops) -> Number {
  Number { slot: @add(:distance(Spread { sources: @slot_of(sources), cap })) }
}

fn Recipe.add(edit self, take piece: Piece<Input, Value>) -> Slot {
  @pieces.push(piece)
  @pieces.size - 1
}

internal fn Recipe.slot_of<Input, Value, Kind>(self, field: Field<Kind>) -> Slot {
  if field.slot >= @pieces.size { panic("this field isn't part of the recipe") }
  field.slot
}
