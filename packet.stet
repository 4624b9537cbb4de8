// Turns a device's message into bytes and back. Inside its frame, a packet has the recipe's hash
// (its short fingerprint), the sender's id, its count of ticks, and then each cell that a neighbor
// reads.

import bytes { Anywhere, Bytes }
import cursor { Cursor }
import leb128
import ./frame
import ./graph { NodeId }
import ./message { Cell, Hops, Message, Reading, Rival, Route }
import ./node { Piece }
import ./recipe { Recipe }

// Why a device refused a packet.
pub type PacketError = damaged | other_recipe

PacketError is Shown {
  fn text(self) -> Text {
    match self {
      :damaged => "the packet is damaged"
      :other_recipe => "the packet is from another recipe"
    }
  }
}

// A packet that has been read. The cells that weren't sent are empty.
pub data Packet<Value: Owned> { sender: NodeId, ticks: u64, message: Message<Value> }

// How a recipe's packets are written. It has a form for each piece.
pub type Layout { pub readonly recipe_hash: u64, forms: List<Form> }

// What's sent of a piece's cell. Each number is the most hops that the piece ever tells of.
type Form = unsent | reading | hops(Hops) | route(Hops) | budget(Hops) | rivals(Hops)

pub fn Layout.new<Input: Owned, Value: Owned + Copy + Equal>(
  recipe: Recipe<Input, Value>,
) -> Layout {
  claim result.recipe_hash == recipe.history.short() and result.forms.size == recipe.pieces.size
  claim every slot, form in result.forms { (form is not :unsent) == is_heard(recipe.pieces, slot) }

  var forms = recipe.pieces.map(piece => form_of(piece))

  // A border reads its field at the neighbors. Any form that's sent gives the reading already.
  for piece in recipe.pieces {
    if piece is :border(field) and forms[field] is :unsent { forms[field] = :reading }
  }

  Layout { recipe_hash: recipe.history.short(), forms }
}

// What a piece needs of its own cell at the neighbors.
fn form_of<Input: Owned, Value: Owned>(piece: Piece<Input, Value>) -> Form {
  match piece {
    :marked(_) | :measured(_) | :painted(_) | :constant(_) | :own_id | :border(_) => :unsent
    :calculate(_, _, _) | :shade(_, _) | :tint(_, _, _) | :select(_, _) | :choose(_, _, _) =>
      :unsent
    :distance(spread) => :hops(spread.cap)
    :copy_nearest(_, spread) => :route(spread.cap)
    :between(corridor) => :budget(corridor.cap)
    :leaders(election) => :rivals(election.spacing - 1)
  }
}

pub fn Layout.write<Value: Owned + Bytes<Anywhere>>(
  self,
  sender: NodeId,
  ticks: u64,
  message: [Cell<Value>],
) -> List<u8> {
  claim frame.is_intact(result)

  var out = List<u8>()
  out.put_le64(@recipe_hash)
  leb128.put_zigzag(edit out, sender)
  leb128.put(edit out, ticks)
  for slot, form in @forms {
    match form {
      :unsent => {}
      :reading => put_reading(edit out, message[slot].reading)
      :hops(_) | :route(_) | :budget(_) | :rivals(_) => put_note(edit out, message[slot])
    }
  }

  frame.wrap(out)
}

// A note starts with a number that's 0 just if it's blank. Only a route needs the reading too,
// since the other notes imply it.
fn put_note<Value: Owned + Bytes<Anywhere>>(edit out: List<u8>, cell: Cell<Value>) {
  match cell.note {
    :blank => out.push(0)
    :hops(hops) | :budget(hops) => leb128.put(edit out, u64(hops + 1))
    :route(route) => {
      leb128.put(edit out, u64(route.hops + 1))
      leb128.put_zigzag(edit out, route.source)
      put_reading(edit out, cell.reading)
    }
    :rivals(rivals) => {
      leb128.put(edit out, u64(rivals.size))
      for rival in rivals {
        leb128.put(edit out, u64(rival.hops))
        out.put_le64(rival.rank)
      }
    }
  }
}

fn put_reading<Value: Owned + Bytes<Anywhere>>(edit out: List<u8>, reading: Reading<Value>) {
  match reading {
    :nothing => out.push(0)
    :inside => out.push(1)
    :number(number) => {
      out.push(2)
      leb128.put_zigzag(edit out, number)
    }
    :value(value) => {
      out.push(3)

      // This doesn't compile for a type that contains itself, so no packet can overflow the stack.
      bytes.encode_to(value, edit out)
    }
  }
}

pub fn Layout.read<Value: Owned + Bytes<Anywhere>>(self, packet: [u8]) -> Packet<Value>
    fails PacketError {
  claim if not frame.is_intact(packet) { fails :damaged }
  claim (fails :other_recipe) == is_foreign(packet, @recipe_hash)

  contents = frame.unwrap(packet) else fail :damaged
  @read_contents<Value>(contents) catch cursor.Error(_) { fail :damaged }
}

fn Layout.read_contents<Value: Owned + Bytes<Anywhere>>(self, contents: [u8]) -> Packet<Value> {
  var input = cursor.new(contents)
  if input.le64() != @recipe_hash { fail PacketError.other_recipe }
  sender = input.zigzag_varint()
  ticks = input.varint()
  var message = Message<Value>()
  for form in @forms { message.push(read_cell(edit input, form)) }
  if not input.is_at_end() { fail PacketError.damaged }
  Packet { sender, ticks, message }
}

fn read_cell<Value: Owned + Bytes<Anywhere>>(edit input: Cursor, form: Form) -> Cell<Value> {
  match form {
    :unsent => Cell {}
    :reading => Cell { reading: read_reading(edit input) }
    :hops(most) => {
      hops = read_hops(edit input, most) else return Cell {}
      Cell { reading: :number(hops), note: :hops(hops) }
    }
    :route(most) => {
      hops = read_hops(edit input, most) else return Cell {}
      source = input.zigzag_varint()
      Cell { reading: read_reading(edit input), note: :route(Route { hops, source }) }
    }
    :budget(most) => {
      left = read_hops(edit input, most) else return Cell {}
      Cell { reading: :inside, note: :budget(left) }
    }
    :rivals(most) => {
      var rivals = List<Rival>()
      for _ in 0..input.varint_size() {
        rivals.push(Rival { hops: at_most(input.varint(), most), rank: input.le64() })
      }

      // Only a leader tells of one that's no hops away.
      nearest = rivals.first() else return Cell {}
      Cell { reading: if nearest.hops == 0 { :inside } else { :nothing }, note: :rivals(rivals) }
    }
  }
}

// Reads the start of a note, or returns none if the note is blank.
fn read_hops(edit input: Cursor, most: Hops) -> Hops? {
  start = input.varint()
  if start == 0 { none } else { at_most(start - 1, most) }
}

// No device counts past its cap. If a larger budget were let in, it could take for ever to run
// down.
fn at_most(hops: u64, most: Hops) -> Hops {
  if hops > most { fail PacketError.damaged }
  Int(hops)
}

fn read_reading<Value: Owned + Bytes<Anywhere>>(edit input: Cursor) -> Reading<Value> {
  match input.u8() {
    0 => :nothing
    1 => :inside
    2 => :number(input.zigzag_varint())
    3 => {
      var size = 0
      value = bytes.try_decode_at<Value>(input.rest, edit size) else fail PacketError.damaged
      _ = input.bytes(size)
      :value(value)
    }
    else => fail PacketError.damaged
  }
}

// The rest is for the claims above, and is never compiled.

// Whether a piece spreads from node to node, or has its border taken.
spec fn is_heard<Input: Owned, Value: Owned>(pieces: [Piece<Input, Value>], slot: Int) -> Bool {
  pieces[slot] is :distance(_) | :copy_nearest(_, _) | :between(_) | :leaders(_)
    or any piece in pieces { piece is :border(field) and field == slot }
}

// Whether a packet is intact, and starts with another recipe's hash.
pub spec fn is_foreign(packet: [u8], recipe_hash: u64) -> Bool {
  frame.is_intact(packet) and frame.contents_of(packet).le64(0) is some(its) and its != recipe_hash
}
