// What a node tells its neighbors in each round.

import ./graph { NodeId }
import ./same { Same }

// A count of links.
pub type Hops = Size

// What one piece of a recipe comes to at one node. Outside a region, that's `nothing`.
pub type Reading<Value: Owned> = nothing | inside | number(Int) | value(Value)

// What the same piece at a neighbor needs to know, to work out its own reading.
pub type Note = blank | hops(Hops) | route(Route) | budget(Hops) | rivals(List<Rival>)

// The way to a source. The nearer of two routes is the lesser, and then the one with the lower id.
pub data Route { hops: Hops, source: NodeId }

Route is Ordered

// A leader that a node knows of. A lower rank is better.
pub data Rival { hops: Hops, rank: u64 }

Rival is Ordered

pub data Cell<Value: Owned> { reading: Reading<Value> = :nothing, note: Note = :blank }

// A message has a cell for each piece of the recipe, in the same order.
pub type Message<Value: Owned> = List<Cell<Value>>

pub fn Cell.is_present(self) -> Bool { @reading is not :nothing }

pub fn Cell.number(self) -> Int? {
  if @reading is :number(number) { number } else { none }
}

pub fn Cell.value<Value: Owned + Copy>(self) -> Value? {
  if @reading is :value(value) { value } else { none }
}

pub fn Cell.hops(self) -> Hops? {
  if @note is :hops(hops) { hops } else { none }
}

// Whether a cell has nothing new to say.
pub fn Cell.repeats<Value: Owned + Same>(self, last: Cell<Value>) -> Bool {
  @note == last.note and @reading.repeats(last.reading)
}

fn Reading.repeats<Value: Owned + Same>(self, last: Reading<Value>) -> Bool {
  if self is :value(now) and last is :value(before) { now.is_same(before) } else { self == last }
}

// Whether there's a border between two readings. There's none between NaNs, or from 0.0 to -0.0.
pub fn Reading.contrasts_with<Value: Owned + Same>(self, other: Reading<Value>) -> Bool {
  self != other and not @repeats(other)
}

// Whether a message has nothing new to say.
pub fn repeats<Value: Owned + Same>(message: [Cell<Value>], last: [Cell<Value>]) -> Bool {
  claim result
    == (message.size == last.size and every slot, cell in message { cell.repeats(last[slot]) })

  if message.size != last.size { return false }
  for slot, cell in message {
    if not cell.repeats(last[slot]) { return false }
  }

  true
}
