// Runs a recipe on a network, while nodes and links come and go. This file has the network's state,
// and the calls that change it or read a node. network/rounds.stet runs it.

part network/rounds, network/waits, network/reports, network/specs
part proofs/distances, proofs/leaders

import ./contest { Contest, more_hops_reach_too, rank_tells_who, winners_are_well_spaced }
import ./dwell {
  Dwell, Wait, due, has_had, is_next_wait, needs_no_wait, next_wait, shown_cell, value_in,
}
import ./election { beats, covers, is_one_further }
import ./graph { Graph, NodeError, NodeId }
import ./message { Cell, Message, Rival, repeats }
import ./node {
  Election, Piece, Slot, Spread, has_reading, hops_in, number_in, obeys, obeys_distance,
  obeys_leaders, rivals_in, update,
}
import ./progress { Progress, field_has_no_news }
import ./recipe { Field, Number, Paint, Recipe, Region }
import ./same { Same, is_consistent }

type Node<Input: Owned, Value: Owned> { input: Input, message: Message<Value> }

pub type Network<Input: Owned, Value: Owned + Copy + Same> {
  recipe: Recipe<Input, Value>,
  look: Slot,
  blank: Value,
  dwell: Dwell,
  graph: Graph,
  nodes: Map<NodeId, Node<Input, Value>>,

  // The nodes that have something new to go on. Any other would only repeat its last message, so a
  // round skips it.
  awake: Set<NodeId>,

  // The nodes that don't show their look yet. Every round counts for them, awake or not.
  waits: Map<NodeId, Wait<Value>> = Map(),
}
  claim every id: NodeId { @nodes.has(id) == @graph.neighbors.has(id) }
  claim every id in @awake { @nodes.has(id) }
  claim every id, _ in @waits { @nodes.has(id) and @dwell > 1 }

  // No call changes the recipe, or what the nodes show of it.
  claim every pub method {
    identical((@recipe, @look, @blank, @dwell), old (@recipe, @look, @blank, @dwell))
  }

  // Only a round alters what a node says or shows, so a change can't show early or send news ahead.
  claim every pub method except [step, settle, outlast_cap, outlast_election] {
    @keeps_messages(old self)
  }

  // Skipping a node never leaves a marked region, a distance or an election out of date.
  claim every id, node in @nodes {
    @awake.has(id)
      or follows(
        @recipe.pieces,
        id,
        node.input,
        node.message,
        heard_from(@graph.neighbors[id], @nodes),
      )
  }

// Makes a network with no nodes. Each node will show its value of `look`, or `blank` if it has
// none, once that has been the same for `dwell` rounds.
pub fn Network.new(
  take recipe: Recipe<Input, Value>,
  look: Paint,
  take blank: Value,
  dwell: Dwell = 1,
) -> Network<Input, Value> {
  claim identical(result.recipe, recipe) and result.nodes.is_empty()
  claim result.look == look.slot and identical(result.blank, blank) and result.dwell == dwell

  slot = recipe.slot_of(look)
  Network { recipe, look: slot, blank, dwell, graph: Graph.new(), nodes: Map(), awake: Set() }
}

// Adds a node with no links. Until its first round, it's blank and in no region.
pub fn Network.add(edit self, id: NodeId, take input: Input) fails NodeError {
  claim fails == (old self).has(id)
  claim if fails { identical(self, old self) }
  claim if succeeds { identical(@input_of(id), some(input)) }
  claim if succeeds {
    every cell in said(@nodes, id) { identical(cell, Cell<Value> {}) }
  }

  claim if succeeds and is_consistent<Value>() { @has_had(id, []) }
  claim @keeps_inputs(old self, but: id)
  claim every x: NodeId, y: NodeId { @graph.links(x, y) == (old @graph).links(x, y) }

  @graph.add(id)
  @nodes[id] = Node { input, message: List.filled(@recipe.pieces.size, Cell<Value> {}) }
  @awake.add(id)
}

// Removes a node and its links.
pub fn Network.remove(edit self, id: NodeId) fails NodeError {
  claim fails == not (old self).has(id)
  claim if fails { identical(self, old self) }
  claim not @has(id) and @keeps_inputs(old self, but: id)
  claim every x: NodeId, y: NodeId {
    @graph.links(x, y) == ((old @graph).links(x, y) and x != id and y != id)
  }

  @awake.add_all(@graph.remove(id))
  @awake.swap_remove(id)
  _ = @waits.swap_remove(id)
  _ = @nodes.swap_remove(id)
  prove every other, linked in @graph.neighbors {
    if not @awake.has(other) {
      identical(heard_from(linked, @nodes), heard_from((old @graph).neighbors[other], old @nodes))
    }
  } by {
    hears_the_same(linked, @nodes, old @nodes)
  }
}

// Changes what a node knows about itself, as when a switch on it is pressed.
pub fn Network.set_input(edit self, id: NodeId, take input: Input) fails NodeError {
  claim fails == not @has(id)
  claim if fails { identical(self, old self) }
  claim if succeeds { identical(@input_of(id), some(input)) }
  claim @keeps_inputs(old self, but: id) and identical(@graph, old @graph)

  @graph.expect_node(id)
  @nodes[id].input = input
  @awake.add(id)
}

// Lets two nodes hear each other, if they don't already.
pub fn Network.link(edit self, a: NodeId, b: NodeId) fails NodeError {
  claim fails == not (@has(a) and @has(b))
  claim if fails { identical(self, old self) }
  claim @keeps_inputs(old self, but: none)
  claim if succeeds {
    every x: NodeId, y: NodeId {
      @graph.links(x, y) == ((old @graph).links(x, y) or (a != b and is_pair(x, y, a, b)))
    }
  }

  @graph.link(a, b)
  @awake.add(a)
  @awake.add(b)
}

// Cuts the link between two nodes, if they have one.
pub fn Network.unlink(edit self, a: NodeId, b: NodeId) fails NodeError {
  claim fails == not (@has(a) and @has(b))
  claim if fails { identical(self, old self) }
  claim @keeps_inputs(old self, but: none)
  claim every x: NodeId, y: NodeId {
    @graph.links(x, y) == ((old @graph).links(x, y) and not is_pair(x, y, a, b))
  }

  @graph.unlink(a, b)
  @awake.add(a)
  @awake.add(b)
}

pub fn Network.has(self, id: NodeId) -> Bool { @graph.has(id) }

// All the nodes, in order.
pub fn Network.ids(self) -> List<NodeId> {
  claim result.is_sorted() and every id: NodeId { result.has(id) == @has(id) }

  @nodes.keys().sorted()
}

// The nodes that one is linked to, in order.
pub fn Network.neighbors(self, id: NodeId) -> List<NodeId> fails NodeError {
  claim fails == not @has(id)
  claim if succeeds {
    result.is_sorted() and every other: NodeId { result.has(other) == @graph.links(id, other) }
  }

  @graph.expect_node(id)
  @graph.neighbors[id].keys().sorted()
}

// What a node shows, as of the last round.
pub fn Network.value(self, id: NodeId) -> Value fails NodeError {
  claim fails == not @has(id)
  claim if succeeds {
    every past: List<Value> {
      if @has_had(id, past) { result.is_same(due(past, @blank, @dwell)) }
    }
  }

  // No node is left on an old value, once the network has settled or if it has no dwell.
  claim if succeeds and (@has_no_news_or_waits() or @dwell == 1) {
    identical(result, value_in(@look_at(id), @blank))
  }

  look = @cell(@look, id)

  // Callers read every node in every round, so this spares a lookup when none is waiting.
  if @waits.is_empty() { return look.value() else @blank }
  shown_cell(@waits.get(id), look).value() else @blank
}

// Whether a node took itself to be in a region, as of the last round.
pub fn Network.is_in(self, region: Region, id: NodeId) -> Bool fails NodeError {
  claim fails == not @has(id)
  claim if succeeds { result == @is_member(region.slot, id) }

  @cell(@recipe.slot_of(region), id).is_present()
}

// A node's number as of the last round. A distance is none where no source is within its cap.
pub fn Network.number(self, field: Number, id: NodeId) -> Int? fails NodeError {
  claim fails == not @has(id)
  claim if succeeds { result == @number_at(field.slot, id) }

  @cell(@recipe.slot_of(field), id).number()
}

fn Network.cell(self, slot: Slot, id: NodeId) -> read Cell<Value> {
  @graph.expect_node(id)
  @nodes[id].message[slot]
}
