// The terms that the network's claims use, and two lemmas about them. None of this is compiled.

part of network

spec fn Network.input_of(self, id: NodeId) -> Input? {
  if @nodes.get(id) is some(node) { node.input } else { none }
}

// Whether the same nodes are there as before, with the same inputs, apart from the one that's
// named.
spec fn Network.keeps_inputs(self, before: Network<Input, Value>, but: NodeId?) -> Bool {
  every id: NodeId { id == but or identical(@input_of(id), before.input_of(id)) }
}

// Whether each node that was there before, and still is, has the same last message and wait.
spec fn Network.keeps_messages(self, before: Network<Input, Value>) -> Bool {
  every id, node in @nodes {
    if before.nodes.get(id) is some(earlier) {
      identical(node.message, earlier.message) and identical(@waits.get(id), before.waits.get(id))
    }
  }
}

// Whether all that the user set up is as it was before.
spec fn Network.is_unchanged(self, before: Network<Input, Value>) -> Bool {
  identical(@recipe, before.recipe)
    and identical(@graph, before.graph)
    and @keeps_inputs(before, but: none)
}

spec fn is_pair(x: NodeId, y: NodeId, a: NodeId, b: NodeId) -> Bool {
  (x == a and y == b) or (x == b and y == a)
}

// Whether each marked region is just the nodes whose input passes its test.
spec fn Network.has_exact_marks(self) -> Bool {
  every slot, piece in @recipe.pieces {
    if piece is :marked(is_marked) {
      every id, node in @nodes { @is_member(slot, id) == is_marked(node.input) }
    }
  }
}

// Whether each distance is, at every node, the shortest hop count to a source within its cap.
spec fn Network.has_exact_distances(self) -> Bool {
  every slot, piece in @recipe.pieces {
    if piece is :distance(spread) { @is_exact(slot, @members(spread.sources), spread.cap) }
  }
}

spec fn Network.is_exact(self, slot: Int, sources: [NodeId], cap: Int) -> Bool {
  every id, _ in @nodes { @graph.is_shortest(id, sources, cap, @number_at(slot, id)) }
}

// Whether each region of leaders is right, for its candidates as they now are.
spec fn Network.has_exact_leaders(self) -> Bool {
  every slot, piece in @recipe.pieces {
    if piece is :leaders(vote) { @has_winners(slot, @contest_for(vote)) }
  }
}

spec fn Network.contest_for(self, vote: Election) -> Contest {
  Contest { graph: @graph, candidates: @members(vote.candidates), vote }
}

// Whether the leaders are just the winners of a contest, and so are well spaced.
spec fn Network.has_winners(self, slot: Int, contest: Contest) -> Bool {
  contest.is_well_spaced(@members(slot))
    and every id, _ in @nodes { @is_member(slot, id) == contest.wins(id) }
}

spec fn Network.members(self, slot: Int) -> [NodeId] {
  @nodes.keys().filter(id => @is_member(slot, id))
}

spec fn Network.is_member(self, slot: Int, id: NodeId) -> Bool {
  has_reading(said(@nodes, id), slot)
}

spec fn Network.number_at(self, slot: Int, id: NodeId) -> Int? { number_in(said(@nodes, id), slot) }

// Whether some changes leave every node with a message that it may say in the next round.
spec fn Network.are_next_changes(self, changes: [Change<Value>]) -> Bool {
  (every change in changes { @may_say(change.id, change.message) }) and every id, node in @nodes {
    @may_say(id, node.message) or any change in changes { change.id == id }
  }
}

spec fn Network.may_say(self, id: NodeId, message: [Cell<Value>]) -> Bool {
  @graph.neighbors.get(id) is some(linked)
    and @nodes.get(id) is some(node)
    and follows(@recipe.pieces, id, node.input, message, heard_from(linked, @nodes))
}

// Whether a message keeps the rules in `obeys`, given the node's input and what it heard.
spec fn follows<Input: Owned, Value: Owned>(
  pieces: [Piece<Input, Value>],
  id: NodeId,
  input: Input,
  own: [Cell<Value>],
  heard: [[Cell<Value>]],
) -> Bool {
  opaque

  every slot, piece in pieces { obeys(piece, id, input, own, heard, slot) }
}

spec fn heard_from<Input: Owned, Value: Owned>(
  linked: Set<NodeId>,
  nodes: Map<NodeId, Node<Input, Value>>,
) -> [[Cell<Value>]] {
  linked.keys().map(other => said(nodes, other))
}

spec fn said<Input: Owned, Value: Owned>(
  nodes: Map<NodeId, Node<Input, Value>>,
  id: NodeId,
) -> [Cell<Value>] {
  if nodes.get(id) is some(node) { node.message } else { [] }
}

spec fn said_after<Input: Owned, Value: Owned>(
  nodes: Map<NodeId, Node<Input, Value>>,
  changes: [Change<Value>],
  id: NodeId,
) -> [Cell<Value>] {
  change = changes.last() else return said(nodes, id)
  if change.id == id { change.message } else { said_after(nodes, changes[..changes.size - 1], id) }
}

proof fn hears_the_same<Input: Owned, Value: Owned>(
  linked: Set<NodeId>,
  a: Map<NodeId, Node<Input, Value>>,
  b: Map<NodeId, Node<Input, Value>>,
) {
  require every id in linked { identical(said(a, id), said(b, id)) }
  claim identical(heard_from(linked, a), heard_from(linked, b))
}

proof fn round_makes_marks_exact<Input: Owned, Value: Owned + Copy + Same>(
  before: Network<Input, Value>,
  after: Network<Input, Value>,
) {
  require after.is_unchanged(before)
  require every id, node in after.nodes { before.may_say(id, node.message) }
  claim after.has_exact_marks()

  prove every slot, piece in after.recipe.pieces {
    if piece is :marked(is_marked) {
      every id, node in after.nodes { after.is_member(slot, id) == is_marked(node.input) }
    }
  } by {
    if piece is :marked(is_marked) {
      prove every id, node in after.nodes {
        after.is_member(slot, id) == is_marked(node.input)
      } by {
        prove identical(after.input_of(id), before.input_of(id))
        prove identical(node.input, before.nodes[id].input)
        prove before.may_say(id, node.message)
        prove has_reading(node.message, slot) == is_marked(before.nodes[id].input)
      }
    }
  }
}
