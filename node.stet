// What one node does in one round. Nothing here can see the network: a node is given its own id and
// input, and the messages that it heard.

import ./message { Cell, Hops, Message }

// A piece's position in its recipe, and so its cell's position in a message.
pub type Slot = Size

// A piece refers only to the pieces before it.
pub type Piece<Input: Owned, Value: Owned> =
  | marked(fn(Input) -> Bool)
  | constant(Cell<Value>)
  | distance(Spread)

// Something that travels out from a region, for at most `cap` hops.
pub data Spread { sources: Slot, cap: Hops }

// Works out a node's next message.
pub fn update<Input: Owned, Value: Owned + Copy>(
  pieces: [Piece<Input, Value>],
  input: Input,
  heard: [[Cell<Value>]],
) -> Message<Value> {
  var own = Message<Value>()
  own.reserve(pieces.size)
  for slot, piece in pieces {
    cell: Cell<Value> = match piece {
      :marked(is_marked) => region_cell(is_marked(input))
      :constant(fixed) => fixed
      :distance(Spread { sources, cap }) => {
        distance_cell(own[sources].is_present(), heard, slot, cap)
      }
    }

    own.push(cell)
  }

  own
}

fn region_cell<Value: Owned>(is_inside: Bool) -> Cell<Value> {
  Cell { reading: if is_inside { :inside } else { :nothing } }
}

// A node is one hop further than its nearest neighbor. When a source is lost, the nodes that it
// leaves behind count each other upward until they pass the cap, and then fall silent.
fn distance_cell<Value: Owned>(
  is_source: Bool,
  heard: [[Cell<Value>]],
  slot: Slot,
  cap: Hops,
) -> Cell<Value> {
  if is_source { return Cell { reading: :number(0), note: :hops(0) } }

  var least = cap
  for theirs in heard {
    if theirs[slot].hops() is some(hops) and hops < least { least = hops }
  }

  if least == cap { return Cell {} }
  Cell { reading: :number(least + 1), note: :hops(least + 1) }
}
