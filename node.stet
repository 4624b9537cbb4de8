// What one node does in one round. Nothing here can see the network: a node is given its own id and
// input, and the messages that it heard.

import ./election { beats, covers, is_news, is_one_further, rank_of, rivals_of }
import ./graph { NodeId }
import ./message { Cell, Hops, Message, Rival, Route }
import ./same { Same }

// A piece's position in its recipe, and so its cell's position in a message.
pub type Slot = Size

// A piece refers only to the pieces before it.
pub type Piece<Input: Owned, Value: Owned> =
  | marked(fn(Input) -> Bool)
  | measured(fn(Input) -> Int)
  | painted(fn(Input) -> Value)
  | constant(Cell<Value>)
  | own_id
  | calculate(Slot, Slot, fn(Int, Int) -> Int)
  | shade(Slot, fn(Int) -> Value)
  | tint(Slot, Slot, fn(Value, Int) -> Value)
  | select(Slot, fn(Int) -> Bool)

  // The second field where the first is present, and the third elsewhere. The first can be of any
  // kind, since a region is just a field that's present at the nodes inside it.
  | choose(Slot, Slot, Slot)
  | border(Slot)
  | distance(Spread)
  | copy_nearest(Slot, Spread)
  | between(Corridor)
  | leaders(Election)

// These three are printed into the hash that packets carry (see fingerprint.stet). So don't rename
// them, give them a line for Shown, or rename, add or reorder their fields.

// Something that travels out from a region, for at most `cap` hops.
pub data Spread { sources: Slot, cap: Hops }

// The routes from a region down a distance to its sources, with detours of up to `slack` hops.
pub data Corridor { starts: Slot, to_end: Slot, slack: Hops, cap: Hops }

// A choice of leaders from a region.
pub data Election { candidates: Slot, spacing: Hops, seed: Int } where spacing >= 1

// Works out a node's next message.
pub fn update<Input: Owned, Value: Owned + Copy + Same>(
  pieces: [Piece<Input, Value>],
  id: NodeId,
  input: Input,
  heard: [[Cell<Value>]],
) -> Message<Value> {
  claim result.size == pieces.size
  claim every slot, piece in pieces { obeys(piece, id, input, result, heard, slot) }

  var own = Message<Value>()
  own.reserve(pieces.size)
  for piece in pieces {
    own.push(next_cell(piece, id, input, own, heard) else Cell {})
  }

  own
}

// `own` has this round's cells for the pieces before this one. Returns none if the node has nothing
// to say about the piece.
pub fn next_cell<Input: Owned, Value: Owned + Copy + Same>(
  piece: Piece<Input, Value>,
  id: NodeId,
  input: Input,
  own: [Cell<Value>],
  heard: [[Cell<Value>]],
) -> Cell<Value>? {
  claim obeys(piece, id, input, own + [result else Cell {}], heard, own.size)

  slot = own.size
  match piece {
    :marked(is_marked) => region_cell(is_marked(input))
    :measured(measure) => number_cell(measure(input))
    :painted(paint) => value_cell(paint(input))
    :constant(fixed) => fixed
    :own_id => number_cell(id)
    :calculate(a, b, combine) => number_cell(combine(try own[a].number(), try own[b].number()))
    :shade(amount, paint) => value_cell(paint(try own[amount].number()))
    :tint(base, amount, mix) => value_cell(mix(try own[base].value(), try own[amount].number()))
    :select(amount, is_wanted) => region_cell(is_wanted(try own[amount].number()))
    :choose(tested, if_present, if_absent) => {
      Cell { reading: own[if own[tested].is_present() { if_present } else { if_absent }].reading }
    }
    :border(field) => {
      differs = heard.any(theirs => theirs[field].reading.contrasts_with(own[field].reading))
      region_cell(own[field].is_present() and differs)
    }
    :distance(Spread { sources, cap }) => {
      hops = if own[sources].is_present() { 0 } else { try hops_via_neighbors(heard, slot, cap) }
      Cell { reading: :number(hops), note: :hops(hops) }
    }
    :copy_nearest(original, Spread { sources, cap }) => if own[sources].is_present() {
      Cell { reading: own[original].reading, note: :route(Route { hops: 0, source: id }) }
    } else {
      copy_via_neighbors(heard, slot, cap)
    }
    :between(corridor) => Cell { reading: :inside, note: :budget(try budget(corridor, own, heard)) }
    :leaders(Election { candidates, spacing, seed }) => {
      rank = rank_of(id, seed)
      election.elect(own[candidates].is_present(), rank, spacing, rivals_heard(heard, slot))
    }
  }
}

fn region_cell<Value: Owned>(is_inside: Bool) -> Cell<Value> {
  Cell { reading: if is_inside { :inside } else { :nothing } }
}

fn number_cell<Value: Owned>(number: Int) -> Cell<Value> { Cell { reading: :number(number) } }

fn value_cell<Value: Owned>(take value: Value) -> Cell<Value> { Cell { reading: :value(value) } }

// A node is one hop further than its nearest neighbor. When a source is lost, the nodes that it
// leaves behind count each other upward until they pass the cap, and then fall silent.
fn hops_via_neighbors<Value: Owned>(heard: [[Cell<Value>]], slot: Slot, cap: Hops) -> Hops? {
  claim if result is some(hops) {
    1 <= hops <= cap and any theirs in heard { hops_in(theirs, slot) == hops - 1 }
  }

  claim every theirs in heard {
    if hops_in(theirs, slot) is some(hops) and hops < cap {
      result is some(own) and own <= hops + 1
    }
  }

  var least = cap
  for theirs in heard {
    if theirs[slot].hops() is some(hops) and hops < least { least = hops }
  }

  if least < cap { least + 1 } else { none }
}

// Passes on the reading of the neighbor that has the best route. A route carries its source's id so
// that a tie is broken in the same way, whatever order the links were made in.
fn copy_via_neighbors<Value: Owned + Copy>(
  heard: [[Cell<Value>]],
  slot: Slot,
  cap: Hops,
) -> Cell<Value>? {
  var best: Route? = none, teller = 0
  for at, theirs in heard {
    :route(route) = theirs[slot].note else continue
    if best is some(known) and known <= route { continue }
    (best, teller) = (route, at)
  }

  Route { hops, source } = try best
  if hops >= cap { return none }
  Cell { reading: heard[teller][slot].reading, note: :route(Route { hops: hops + 1, source }) }
}

// Each start hands out a budget of hops that's enough to reach the end with `slack` to spare, and
// each link uses one up. A node is on a route if the best budget to arrive can still reach the end.
//
// The usual way is to broadcast the gap between the landmarks and compare it with the sum of a
// node's two distances. With several starts, that cuts a route where it passes nearer another.
fn budget<Value: Owned>(corridor: Corridor, own: [Cell<Value>], heard: [[Cell<Value>]]) -> Hops? {
  Corridor { starts, to_end, slack, cap } = corridor
  needed = try own[to_end].hops()
  var best = if own[starts].is_present() { min(needed + slack, cap) } else { -1 }
  for theirs in heard {
    if theirs[own.size].note is :budget(left) { best = max(best, left - 1) }
  }

  if best >= needed { best } else { none }
}

fn rivals_heard<Value: Owned>(heard: [[Cell<Value>]], slot: Slot) -> List<Rival> {
  claim every rival in result {
    any theirs in heard { rivals_in(theirs, slot).has(rival) }
  }

  claim every theirs in heard {
    every rival in rivals_in(theirs, slot) { result.has(rival) }
  }

  var rivals = List<Rival>()
  for theirs in heard {
    if theirs[slot].note is :rivals(known) { rivals.extend(known) }
  }

  rivals
}

// Whether a message's cell for a piece keeps that piece's rule. The other pieces are only tested.
pub spec fn obeys<Input: Owned, Value: Owned>(
  piece: Piece<Input, Value>,
  id: NodeId,
  input: Input,
  own: [Cell<Value>],
  heard: [[Cell<Value>]],
  slot: Int,
) -> Bool {
  match piece {
    :marked(is_marked) => has_reading(own, slot) == is_marked(input)
    :distance(spread) => obeys_distance(own, heard, slot, spread)
    :leaders(vote) => obeys_leaders(own, heard, slot, vote, rank_of(id, vote.seed))
    else => true
  }
}

// The rule for a distance: a source is at 0, and any other node is one past its nearest neighbor,
// unless that's over the cap.
pub spec fn obeys_distance<Value: Owned>(
  own: [Cell<Value>],
  heard: [[Cell<Value>]],
  slot: Int,
  spread: Spread,
) -> Bool {
  spread.sources < slot < own.size
    and number_in(own, slot) == hops_in(own, slot)
    and if has_reading(own, spread.sources) {
      hops_in(own, slot) == 0
    } else {
      (if hops_in(own, slot) is some(hops) {
        1 <= hops <= spread.cap and any theirs in heard { hops_in(theirs, slot) == hops - 1 }
      })
        and every theirs in heard {
          if hops_in(theirs, slot) is some(hops) and hops < spread.cap {
            hops_in(own, slot) is some(mine) and mine <= hops + 1
          }
        }
    }
}

// The rule for leaders: a candidate leads unless it hears of a better leader within the spacing. A
// leader tells of itself. Any other node tells only of leaders that it heard of, and leaves one out
// only for another that's as near and as good.
pub spec fn obeys_leaders<Value: Owned>(
  own: [Cell<Value>],
  heard: [[Cell<Value>]],
  slot: Int,
  vote: Election,
  rank: u64,
) -> Bool {
  is_beaten = any theirs in heard {
    any rival in rivals_in(theirs, slot) { beats(rival, rank, vote.spacing) }
  }

  told = rivals_in(own, slot)
  vote.candidates < slot < own.size
    and has_reading(own, slot) == (has_reading(own, vote.candidates) and not is_beaten)
    and if has_reading(own, slot) {
      told == [Rival { hops: 0, rank }]
    } else {
      (every mine in told {
        any theirs in heard {
          any rival in rivals_in(theirs, slot) { is_one_further(mine, rival) }
        }
      })
        and every theirs in heard {
          every rival in rivals_in(theirs, slot) {
            if is_news(rival, rank, vote.spacing) { covers(told, rival.hops + 1, rival.rank) }
          }
        }
    }
}

pub spec fn rivals_in<Value: Owned>(message: [Cell<Value>], slot: Int) -> [Rival] {
  if message.get(slot) is some(cell) { rivals_of(cell) } else { [] }
}

pub spec fn hops_in<Value: Owned>(message: [Cell<Value>], slot: Int) -> Int? {
  if message.get(slot) is some(cell) and cell.note is :hops(hops) { hops } else { none }
}

pub spec fn has_reading<Value: Owned>(message: [Cell<Value>], slot: Int) -> Bool {
  message.get(slot) is some(cell) and cell.reading is not :nothing
}

pub spec fn number_in<Value: Owned>(message: [Cell<Value>], slot: Int) -> Int? {
  if message.get(slot) is some(cell) and cell.reading is :number(number) { number } else { none }
}
