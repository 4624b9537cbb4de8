// Runs one node by itself. Its user carries its packets, and decides when it ticks.

import bytes { Anywhere, Bytes }
import ./graph { NodeId }
import ./message { Cell, Message, repeats }
import ./node { Slot, update }
import ./packet { Layout, PacketError }
import ./recipe { Number, Paint, Recipe, Region }
import ./same { Same }

// How many of a device's ticks a packet counts in.
pub type Patience = Int where it >= 1

// A neighbor's packet. It was made after `ticks` of the sender's ticks, and counts in `ticks_left`
// more of the holder's.
type Held<Value: Owned> { ticks: u64, message: Message<Value>, ticks_left: Patience }

pub type Device<Input: Owned, Value: Owned + Copy + Same + Bytes<Anywhere>> {
  recipe: Recipe<Input, Value>,
  layout: Layout,
  look: Slot,
  blank: Value,
  id: NodeId,
  input: Input,
  patience: Patience,
  ticks: u64 = 0,
  message: Message<Value>,
  held: Map<NodeId, Held<Value>> = Map(),
}

// Makes a device that has heard nothing. Until its first tick, it's blank and in no region. It will
// show its value of `look`, or `blank` if it has none.
pub fn Device.new(
  take recipe: Recipe<Input, Value>,
  look: Paint,
  take blank: Value,
  id: NodeId,
  take input: Input,
  patience: Patience,
) -> Device<Input, Value> {
  slot = recipe.slot_of(look)
  layout = Layout.new(recipe)
  message = List.filled(recipe.pieces.size, Cell<Value> {})
  Device { recipe, layout, look: slot, blank, id, input, patience, message }
}

// Changes what the device knows about itself. That shows after the next tick.
pub fn Device.set_input(edit self, take input: Input) { @input = input }

// Runs one round, from the device's input and the packets that it holds. Returns whether anything
// that it works out has changed.
pub fn Device.tick(edit self) -> Bool {
  // These are in order of id, since the first wins where two tell different news of one source.
  heard = @neighbors().map(sender => @held[sender].message[..])
  message = update(@recipe.pieces, @id, @input, heard)
  has_changed = not repeats(message, @message)
  if has_changed { @message = message }

  @ticks += 1
  @held.retain((_, held) => held.ticks_left > 1)
  for _, edit held in @held { held.ticks_left -= 1 }
  has_changed
}

// The bytes for all the device's neighbors, as of its last tick.
pub fn Device.packet(self) -> List<u8> { @layout.write(@id, @ticks, @message) }

// Holds a packet for the next `patience` ticks, in place of its sender's last. It's ignored if it
// has the device's own id, or was made after fewer ticks than the one that's held.
pub fn Device.hear(edit self, packet: [u8]) fails PacketError {
  news = @layout.read<Value>(packet)
  if news.sender == @id { return }
  if @held.get(news.sender) is some(held) and news.ticks < held.ticks { return }
  @held[news.sender] = Held { ticks: news.ticks, message: news.message, ticks_left: @patience }
}

// The senders whose packets the device holds, in order.
pub fn Device.neighbors(self) -> List<NodeId> { @held.keys().sorted() }

// What the device shows, as of its last tick.
pub fn Device.value(self) -> Value { @message[@look].value() else @blank }

// Whether the device took itself to be in a region, as of its last tick.
pub fn Device.is_in(self, region: Region) -> Bool { @message[@recipe.slot_of(region)].is_present() }

// The device's number as of its last tick.
pub fn Device.number(self, field: Number) -> Int? { @message[@recipe.slot_of(field)].number() }
