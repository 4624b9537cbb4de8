// Runs one node by itself. Its user carries its packets, and decides when it ticks.

import bytes { Anywhere, Bytes }
import ./dwell { Dwell, Wait, due, has_had, needs_no_wait, next_wait, shown_cell, value_in }
import ./frame
import ./graph { NodeId }
import ./message { Cell, Message, repeats }
import ./node { Slot, has_reading, number_in, obeys, update }
import ./packet { Layout, Packet, PacketError, is_foreign }
import ./recipe { Number, Paint, Recipe, Region }
import ./same { Same, is_consistent }

// How many of a device's ticks a packet counts in.
pub type Patience = Int where it >= 1

// A neighbor's packet. It was made after `ticks` of the sender's ticks, and counts in `ticks_left`
// more of the holder's.
type Held<Value: Owned> { ticks: u64, message: Message<Value>, ticks_left: Patience }

pub type Device<Input: Owned, Value: Owned + Copy + Same + Bytes<Anywhere>> {
  recipe: Recipe<Input, Value>,
  layout: Layout,
  look: Slot,
  blank: Value,
  id: NodeId,
  input: Input,
  patience: Patience,
  dwell: Dwell,
  ticks: u64 = 0,
  message: Message<Value>,
  held: Map<NodeId, Held<Value>> = Map(),
  wait: Wait<Value>? = none,
}
  claim not @held.has(@id)
  claim @dwell > 1 or @wait is none
  claim @layout.recipe_hash == @recipe.history.short()

  // No call changes what the device was made with, apart from its input.
  claim every pub method {
    identical(
      (@recipe, @layout, @look, @blank, @id, @patience, @dwell),
      old (@recipe, @layout, @look, @blank, @id, @patience, @dwell),
    )
  }

  // Only a tick alters a field, the device's packet or what it shows.
  claim every pub method except [tick] {
    identical((@message, @ticks, @wait), old (@message, @ticks, @wait))
  }

// Makes a device that has heard nothing. Until its first tick, it's blank and in no region. It will
// show its value of `look`, or `blank` if it has none, once that has been the same for `dwell`
// ticks.
pub fn Device.new(
  take recipe: Recipe<Input, Value>,
  look: Paint,
  take blank: Value,
  id: NodeId,
  take input: Input,
  patience: Patience,
  dwell: Dwell = 1,
) -> Device<Input, Value> {
  claim identical((result.recipe, result.input), (recipe, input))
  claim result.id == id and result.patience == patience and result.dwell == dwell
  claim result.look == look.slot and identical(result.blank, blank)
  claim if is_consistent<Value>() { result.has_had([]) }
  claim result.ticks == 0 and result.held.is_empty()
  claim every cell in result.message { identical(cell, Cell<Value> {}) }

  slot = recipe.slot_of(look)
  layout = Layout.new(recipe)
  message = List.filled(recipe.pieces.size, Cell<Value> {})
  Device { recipe, layout, look: slot, blank, id, input, patience, dwell, message }
}

// Changes what the device knows about itself. That shows after the next tick.
pub fn Device.set_input(edit self, take input: Input) {
  claim identical(self, Device { ..old self, input })

  @input = input
}

// Runs one round, from the device's input and the packets that it holds. Returns whether anything
// that it works out or shows has changed.
pub fn Device.tick(edit self) -> Bool {
  claim every slot, piece in @recipe.pieces {
    obeys(piece, @id, @input, @message, (old self).heard(), slot)
  }

  claim if result {
    not repeats(@message, old @message) or ((old @wait) is not none and @wait is none)
  } else {
    identical(@message, old @message)
  }

  claim @ticks == old @ticks + 1 and identical(@input, old @input)

  // Every tick counts toward the dwell, and one that shows a new value says so.
  claim every past: List<Value> {
    if (old self).has_had(past) { @has_had(past + [value_in(@look_cell(), @blank)]) }
  }

  claim result or identical(@shown(), (old self).shown())

  // Each packet has one tick fewer left, and is dropped just if that was its last.
  claim every sender: NodeId {
    @held.has(sender) == ((old @held).get(sender) is some(before) and before.ticks_left > 1)
  }

  claim every sender, held in @held {
    identical((old @held)[sender], Held { ..held, ticks_left: held.ticks_left + 1 })
  }

  news = @next_news()
  ends_wait = @advance_dwell(news)
  has_news = news is not none
  if take news is some(message) { @message = message }
  @age_packets()
  @ticks += 1
  has_news or ends_wait
}

// The device's next message, or none if it only repeats the last. A repeat can still differ in a
// way that doesn't count, such as the order of a map. The device keeps its old message then, as a
// network's node does, so that a tick which reports no change makes none.
fn Device.next_news(self) -> Message<Value>? {
  claim if result is some(message) { not repeats(message, @message) }
  claim every slot, piece in @recipe.pieces {
    obeys(piece, @id, @input, result else @message, @heard(), slot)
  }

  // These are in order of id, since the first wins where two tell different news of one source.
  heard = @neighbors().map(sender => @held[sender].message[..])
  prove identical(heard[..], @heard())
  message = update(@recipe.pieces, @id, @input, heard)
  if repeats(message, @message) { none } else { message }
}

// Counts a tick toward the dwell, and returns whether that ended a wait. It compares the new look
// with the last, so call it before the news replaces the device's message.
fn Device.advance_dwell(edit self, news: Message<Value>?) -> Bool {
  // With a dwell of 1 the light never waits, so there's nothing to count.
  if @dwell == 1 { return false }

  was_waiting = @wait is not none
  now = if news is some(message) { message[@look] } else { @message[@look] }
  @wait = next_wait(@wait, @message[@look], now, @blank, @dwell)
  was_waiting and @wait is none
}

// Drops the packets whose last tick this was, and takes a tick from the others.
fn Device.age_packets(edit self) {
  @held.retain((_, held) => held.ticks_left > 1)
  for _, edit held in @held { held.ticks_left -= 1 }
}

// The bytes for all the device's neighbors, as of its last tick.
pub fn Device.packet(self) -> List<u8> {
  claim frame.is_intact(result)

  @layout.write(@id, @ticks, @message)
}

// Holds a packet for the next `patience` ticks, in place of its sender's last. It's ignored if it
// has the device's own id, or was made after fewer ticks than the one that's held.
pub fn Device.hear(edit self, packet: [u8]) fails PacketError {
  claim if fails { identical(self, old self) }
  claim if not frame.is_intact(packet) { fails :damaged }
  claim (fails :other_recipe) == is_foreign(packet, @layout.recipe_hash)
  claim identical(@input, old @input)
  claim if @layout.read<Value>(packet) returns news { succeeds and @has_heard(news, old self) }

  news = @layout.read<Value>(packet)
  if news.sender == @id { return }
  if @held.get(news.sender) is some(held) and news.ticks < held.ticks { return }
  @held[news.sender] = Held { ticks: news.ticks, message: news.message, ticks_left: @patience }
}

// The senders whose packets the device holds, in order.
pub fn Device.neighbors(self) -> List<NodeId> {
  claim result.is_sorted() and every sender: NodeId { result.has(sender) == @held.has(sender) }

  @held.keys().sorted()
}

// What the device shows, as of its last tick.
pub fn Device.value(self) -> Value {
  claim identical(result, @shown())
  claim every past: List<Value> {
    if @has_had(past) { result.is_same(due(past, @blank, @dwell)) }
  }

  shown_cell(@wait, @message[@look]).value() else @blank
}

// Whether the device took itself to be in a region, as of its last tick.
pub fn Device.is_in(self, region: Region) -> Bool {
  claim result == has_reading(@message, region.slot)

  @message[@recipe.slot_of(region)].is_present()
}

// The device's number as of its last tick.
pub fn Device.number(self, field: Number) -> Int? {
  claim result == number_in(@message, field.slot)

  @message[@recipe.slot_of(field)].number()
}

// The rest is for the claims above, and is never compiled.

// Whether the device is as it should be, if it has had these values after its ticks so far.
spec fn Device.has_had(self, past: [Value]) -> Bool {
  has_had(@wait, @look_cell(), past, @blank, @dwell)
}

spec fn Device.shown(self) -> Value {
  value_in(if @wait is some(wait) { wait.shown } else { @look_cell() }, @blank)
}

spec fn Device.look_cell(self) -> Cell<Value> { @message.get(@look) else Cell {} }

spec fn Device.heard(self) -> [[Cell<Value>]] {
  @held.keys().sorted().map(sender => @held[sender].message[..])
}

// Whether a packet is now held for the whole patience, unless it's the device's own or is older
// than the one that was held, and every other is as it was.
spec fn Device.has_heard(self, news: Packet<Value>, before: Device<Input, Value>) -> Bool {
  is_older = before.held.get(news.sender) is some(held) and news.ticks < held.ticks
  every sender: NodeId {
    if sender == news.sender and sender != @id and not is_older {
      @held.get(sender) is some(held)
        and held.ticks == news.ticks
        and held.ticks_left == @patience
        and identical(held.message, news.message)
    } else {
      identical(@held.get(sender), before.held.get(sender))
    }
  }
}
