// Says which fields are still settling, and where. This is the view of someone who can see the
// whole network, and no node is told any of it.

import ./fingerprint { Fingerprint }
import ./graph { Graph, NodeId }
import ./message { Cell }
import ./node { Corridor, Piece, Slot, Spread, next_cell }
import ./recipe { Field, Recipe }
import ./same { Same }

// A report on one moment. What it calls settled stays as it is until the network is changed.
pub type Progress { pieces: List<Activity>, fingerprints: List<Fingerprint> }

type Activity { changing: Set<NodeId>, settling: Set<NodeId> }

// For each piece, `changing` has the nodes whose cell will be different after the next round.
internal fn report<Input: Owned, Value: Owned + Copy + Equal>(
  recipe: Recipe<Input, Value>,
  graph: Graph,
  changing: [Set<NodeId>],
) -> Progress {
  // A piece is settling as far as it reaches from its own news, and from wherever a field that it
  // reads is settling.
  claim result.pieces.size == recipe.pieces.size
  claim every slot, piece in recipe.pieces {
    allows_for(result.pieces[slot].settling, piece, graph, changing[slot], result.pieces[..slot])
  }

  // It's settled everywhere just if there's no news under it.
  claim every slot, activity in result.pieces {
    activity.settling.is_empty() == field_has_no_news(recipe.pieces, changing, slot)
  }

  var activities = List<Activity>()
  for slot, piece in recipe.pieces {
    invariant activities.size == slot
    invariant every earlier, activity in activities {
      activity.settling.is_empty() == field_has_no_news(recipe.pieces, changing, earlier)
    }

    invariant every earlier in 0..slot {
      allows_for(
        activities[earlier].settling,
        recipe.pieces[earlier],
        graph,
        changing[earlier],
        activities[..earlier],
      )
    }

    // A node that has no news now can still be disturbed, by a change within the piece's reach.
    var disturbed = copy changing[slot]
    read_slots = operands(piece)
    for at, operand in read_slots {
      invariant disturbed.has_all(changing[slot])
      invariant every done in read_slots[..at] {
        done < slot and disturbed.has_all(activities[done].settling)
      }

      invariant disturbed.is_empty()
        == (changing[slot].is_empty()
          and every done in read_slots[..at] { activities[done].settling.is_empty() })

      disturbed.add_all(activities[operand].settling)
    }

    spec origins = disturbed
    settling = graph.around(disturbed, reach(piece))
    prove has_all_in_reach(settling, piece, graph, origins)
    prove has_all_in_reach(settling, piece, graph, changing[slot])
    prove allows_for(settling, piece, graph, changing[slot], activities)
    activities.push(Activity { changing: changing[slot], settling })
  }

  Progress { pieces: activities, fingerprints: recipe.fingerprints }
}

// Whether `report` would find a piece settling nowhere. That's so if neither it nor any that it's
// built from has news, so there's no need to see how far the news could reach. Like `report`, it
// knows nothing of waiting lights.
internal fn finds_no_field_news<Input: Owned, Value: Owned>(
  pieces: [Piece<Input, Value>],
  changing: [Set<NodeId>],
  wanted: Slot,
) -> Bool {
  claim result == field_has_no_news(pieces, changing, wanted)

  var answers = List<Bool>()
  for slot, piece in pieces[..=wanted] {
    invariant answers.size == slot
    invariant every earlier, answer in answers {
      answer == field_has_no_news(pieces, changing, earlier)
    }

    answers.push(changing[slot].is_empty() and operands(piece).all(operand => answers[operand]))
  }

  answers[wanted]
}

// Has the look settling at a node that doesn't show it yet, and changing there if the next round
// ends that wait.
internal fn Progress.add_wait(edit self, look: Slot, id: NodeId, is_ending: Bool) {
  claim every slot: Int, other: NodeId {
    @is_settling(slot, other)
      == ((old self).is_settling(slot, other) or (slot == look and other == id))
  }

  claim every slot: Int {
    @field_has_no_news_or_waits(slot)
      == ((old self).field_has_no_news_or_waits(slot) and slot != look)
  }

  @pieces[look].settling.add(id)
  if is_ending { @pieces[look].changing.add(id) }
}

// Whether a field, and all that it's built from, has stopped changing at every node.
pub fn Progress.is_settled<Kind>(self, field: Field<Kind>) -> Bool {
  claim result == @field_has_no_news_or_waits(field.slot)

  @of(field).settling.is_empty()
}

// The nodes at which a field may still change, in order. It's final at all the others.
pub fn Progress.settling<Kind>(self, field: Field<Kind>) -> List<NodeId> {
  claim result.is_sorted()
  claim every id: NodeId { result.has(id) == @pieces[field.slot].settling.has(id) }

  @of(field).settling.keys().sorted()
}

// The nodes that will have something new to say about a field in the next round, in order. They are
// the front of a wave that's passing, so they show where the work is now. For a network's look,
// they include those that will show a new value.
pub fn Progress.changing<Kind>(self, field: Field<Kind>) -> List<NodeId> {
  claim result.is_sorted()
  claim every id: NodeId { result.has(id) == @pieces[field.slot].changing.has(id) }

  @of(field).changing.keys().sorted()
}

fn Progress.of<Kind>(self, field: Field<Kind>) -> read Activity {
  @pieces[field.slot_in(@fingerprints)]
}

// The earlier pieces that one reads.
fn operands<Input: Owned, Value: Owned>(piece: Piece<Input, Value>) -> List<Slot> {
  match piece {
    :marked(_) | :measured(_) | :painted(_) | :constant(_) | :own_id => []
    :shade(a, _) | :select(a, _) | :border(a) => [a]
    :calculate(a, b, _) | :tint(a, b, _) => [a, b]
    :choose(tested, if_present, if_absent) => [tested, if_present, if_absent]
    :distance(spread) => [spread.sources]
    :copy_nearest(original, spread) => [original, spread.sources]
    :between(corridor) => [corridor.starts, corridor.to_end]
    :leaders(election) => [election.candidates]
  }
}

// A piece reads no field of its node but its operands.
pub proof fn reads_only_operands<Input: Owned, Value: Owned + Copy + Same>(
  piece: Piece<Input, Value>,
  id: NodeId,
  input: Input,
  a: List<Cell<Value>>,
  b: List<Cell<Value>>,
  heard: [[Cell<Value>]],
) {
  require a.size == b.size, every slot in operands(piece) { identical(a.get(slot), b.get(slot)) }
  claim if next_cell(piece, id, input, a, heard) returns one {
    if next_cell(piece, id, input, b, heard) returns other { identical(one, other) }
  }
}

// How many hops a piece can carry a change.
fn reach<Input: Owned, Value: Owned>(piece: Piece<Input, Value>) -> Int {
  match piece {
    :marked(_) | :measured(_) | :painted(_) | :constant(_) | :own_id => 0
    :calculate(_, _, _) | :shade(_, _) | :tint(_, _, _) | :select(_, _) | :choose(_, _, _) => 0
    :border(_) => 1
    :distance(spread) | :copy_nearest(_, spread) => spread.cap
    :between(corridor) => corridor.cap

    // A leader that steps down can free another, which displaces a third, and so on without limit.
    :leaders(_) => Int.max_value()
  }
}

// The rest is for the claims above, and is never compiled.

internal spec fn Progress.is_settling(self, slot: Int, id: NodeId) -> Bool {
  @pieces.get(slot) is some(activity) and activity.settling.has(id)
}

// Whether a report has a field settled: there's no news of it, and no light waits to show it.
internal spec fn Progress.field_has_no_news_or_waits(self, slot: Int) -> Bool {
  @pieces.get(slot) is some(activity) and activity.settling.is_empty()
}

// Whether a piece has no news, and nor has any that it's built from. A light may still be waiting.
internal spec fn field_has_no_news<Input: Owned, Value: Owned>(
  pieces: [Piece<Input, Value>],
  changing: [Set<NodeId>],
  slot: Int,
) -> Bool {
  decreases slot

  piece = pieces.get(slot) else return false
  changing.get(slot) is some(news) and news.is_empty() and every operand in operands(piece) {
    operand < slot and field_has_no_news(pieces, changing, operand)
  }
}

spec fn allows_for<Input: Owned, Value: Owned>(
  settling: Set<NodeId>,
  piece: Piece<Input, Value>,
  graph: Graph,
  news: Set<NodeId>,
  earlier: [Activity],
) -> Bool {
  has_all_in_reach(settling, piece, graph, news) and every slot, activity in earlier {
    if operands(piece).has(slot) { has_all_in_reach(settling, piece, graph, activity.settling) }
  }
}

// Whether `settling` has every node that a piece's own settings let it reach from some changes.
spec fn has_all_in_reach<Input: Owned, Value: Owned>(
  settling: Set<NodeId>,
  piece: Piece<Input, Value>,
  graph: Graph,
  changes: Set<NodeId>,
) -> Bool {
  graph.has_all_within(settling, changes, match piece {
    :distance(Spread { cap, .. }) | :copy_nearest(_, Spread { cap, .. }) => cap
    :between(Corridor { cap, .. }) => cap
    :leaders(_) => Int.max_value()
    :border(_) => 1
    else => 0
  })
}
