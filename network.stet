// Runs a recipe on a network, in rounds, while nodes and links come and go.

import ./graph { Graph, NodeError, NodeId }
import ./message { Cell, Message }
import ./node
import ./progress { Progress }
import ./recipe { Field, Number, Paint, Recipe, Region }

type Node<Input: Owned, Value: Owned> { input: Input, message: Message<Value> }

pub type Network<Input: Owned, Value: Owned + Copy + Equal> {
  recipe: Recipe<Input, Value>,
  look: Paint,
  blank: Value,
  graph: Graph,
  nodes: Map<NodeId, Node<Input, Value>>,

  // The nodes that have something new to go on. Any other would only repeat its last message, so a
  // round skips it.
  awake: Set<NodeId>,
}

// `settle` ran all the rounds that it was allowed, and the network was still changing.
pub data NotSettled { max_rounds: Size }

NotSettled is Shown {
  fn text(self) -> Text {
    "the network is still settling after max_rounds, which is {@max_rounds}"
  }
}

// Makes a network with no nodes. Each node will show its value of `look`, or `blank` if it has
// none.
pub fn Network.new(
  take recipe: Recipe<Input, Value>,
  look: Paint,
  take blank: Value,
) -> Network<Input, Value> {
  recipe.expect_field(look)
  Network { recipe, look, blank, graph: Graph.new(), nodes: Map(), awake: Set() }
}

// Adds a node with no links. Until its first round, it's blank and in no region.
pub fn Network.add(edit self, id: NodeId, take input: Input) fails NodeError {
  @graph.add(id)
  @nodes[id] = Node { input, message: List.filled(@recipe.pieces.size, Cell<Value> {}) }
  @awake.add(id)
}

// Removes a node and its links.
pub fn Network.remove(edit self, id: NodeId) fails NodeError {
  @awake.add_all(@graph.remove(id))
  @awake.swap_remove(id)
  _ = @nodes.swap_remove(id)
}

// Changes what a node knows about itself, as when a switch on it is pressed.
pub fn Network.set_input(edit self, id: NodeId, take input: Input) fails NodeError {
  @graph.expect_node(id)
  @nodes[id].input = input
  @awake.add(id)
}

// Lets two nodes hear each other, if they don't already.
pub fn Network.link(edit self, a: NodeId, b: NodeId) fails NodeError {
  @graph.link(a, b)
  @awake.add(a)
  @awake.add(b)
}

// Cuts the link between two nodes, if they have one.
pub fn Network.unlink(edit self, a: NodeId, b: NodeId) fails NodeError {
  @graph.unlink(a, b)
  @awake.add(a)
  @awake.add(b)
}

// Runs one round, in which all the nodes hear their neighbors' last messages and then update.
pub fn Network.step(edit self) { @send(@next_changes()) }

// Runs rounds until one more would change nothing, and returns how many it ran. If it fails, it has
// still run those rounds, and another call carries on from there.
pub fn Network.settle(edit self, max_rounds: Size) -> Size fails NotSettled {
  var rounds: Size = 0
  loop {
    decreases max_rounds - rounds

    changes = @next_changes()
    if changes.is_empty() { break }
    if rounds >= max_rounds { fail NotSettled { max_rounds } }
    @send(changes)
    rounds += 1
  }

  @awake.clear()
  rounds
}

// Whether another round would change nothing.
pub fn Network.is_settled(self) -> Bool {
  @awake.all(id => @next_message(id) == @nodes[id].message)
}

// Finds which fields are still settling, and at which nodes.
pub fn Network.progress(self) -> Progress {
  var changing = List.filled(@recipe.pieces.size, Set<NodeId>())
  for id, message in @next_changes() {
    for slot, cell in @nodes[id].message {
      if message[slot] != cell { changing[slot].add(id) }
    }
  }

  progress.report(@recipe.pieces, @graph, changing)
}

pub fn Network.has(self, id: NodeId) -> Bool { @graph.has(id) }

// All the nodes, in order.
pub fn Network.ids(self) -> List<NodeId> { @nodes.keys().sorted() }

// The nodes that one is linked to, in order.
pub fn Network.neighbors(self, id: NodeId) -> List<NodeId> fails NodeError {
  @graph.expect_node(id)
  @graph.neighbors[id].keys().sorted()
}

// What a node shows, as of the last round.
pub fn Network.value(self, id: NodeId) -> Value fails NodeError {
  @cell(@look, id).value() else @blank
}

// Whether a node took itself to be in a region, as of the last round.
pub fn Network.is_in(self, region: Region, id: NodeId) -> Bool fails NodeError {
  @cell(region, id).is_present()
}

// A node's number as of the last round. A distance is none where no source is within its cap.
pub fn Network.number(self, field: Number, id: NodeId) -> Int? fails NodeError {
  @cell(field, id).number()
}

fn Network.cell<Input, Value, Kind>(self, field: Field<Kind>, id: NodeId) -> read Cell<Value> {
  @graph.expect_node(id)
  @nodes[id].message[@recipe.slot_of(field)]
}

fn Network.next_message(self, id: NodeId) -> Message<Value> {
  var heard = List<[Cell<Value>]>()
  for other in @graph.neighbors[id] { heard.push(@nodes[other].message) }
  node.update(@recipe.pieces, id, @nodes[id].input, heard)
}

// The next round's messages, for the nodes that have something different to say.
fn Network.next_changes(self) -> Map<NodeId, Message<Value>> {
  var changes = Map<NodeId, Message<Value>>()
  for id in @awake {
    message = @next_message(id)
    if message != @nodes[id].message { changes[id] = message }
  }

  changes
}

fn Network.send(edit self, take changes: Map<NodeId, Message<Value>>) {
  @awake.clear()
  for id, message in take changes {
    @nodes[id].message = message
    @awake.add_all(@graph.neighbors[id])
  }
}
