// Which nodes there are, and which of them can hear each other.

// The user numbers the nodes. Any Int will do, and the numbers needn't be consecutive.
pub type NodeId = Int

// Why a call on a network was refused.
pub type NodeError = unknown_node(NodeId) | duplicate_node(NodeId)

NodeError is Shown {
  fn text(self) -> Text {
    match self {
      :unknown_node(id) => "the network has no node {id}"
      :duplicate_node(id) => "the network already has a node {id}"
    }
  }
}

pub type Graph { pub readonly neighbors: Map<NodeId, Set<NodeId>> = Map() }
  // Every link goes both ways, between two nodes that are there.
  claim every id, linked in @neighbors {
    every other in linked {
      other != id and @neighbors.has(other) and @neighbors[other].has(id)
    }
  }

pub fn Graph.new() -> Graph { Graph {} }

pub fn Graph.has(self, id: NodeId) -> Bool { @neighbors.has(id) }

pub fn Graph.add(edit self, id: NodeId) fails NodeError {
  if @has(id) { fail :duplicate_node(id) }
  @neighbors[id] = Set()
}

// Removes a node with all its links, and returns the nodes that were its neighbors.
pub fn Graph.remove(edit self, id: NodeId) -> Set<NodeId> fails NodeError {
  claim fails == not (old self).has(id)
  claim if fails { identical(self, old self) }
  claim if succeeds { identical(result, (old @neighbors)[id]) }
  claim every other: NodeId { @has(other) == ((old self).has(other) and other != id) }
  claim every other, linked in @neighbors {
    (old @neighbors)[other].has(id) or identical(linked, (old @neighbors)[other])
  }

  claim every x: NodeId, y: NodeId {
    @links(x, y) == ((old self).links(x, y) and x != id and y != id)
  }

  @expect_node(id)
  linked = copy @neighbors[id]
  for neighbor in linked {
    invariant every other: NodeId { @has(other) == (old self).has(other) }
    invariant every other, now in @neighbors {
      other == id or linked.has(other) or identical(now, (old @neighbors)[other])
    }

    invariant every x: NodeId, y: NodeId {
      x == id or y == id or @links(x, y) == (old self).links(x, y)
    }

    invariant every left in @neighbors[id] { _rest.has(left) }

    @unlink(id, neighbor)
  }

  @neighbors.swap_remove(id)
  linked
}

// A node is never its own neighbor, so linking one to itself does nothing.
pub fn Graph.link(edit self, a: NodeId, b: NodeId) fails NodeError {
  @expect_node(a)
  @expect_node(b)
  if a == b { return }
  @neighbors[a].add(b)
  @neighbors[b].add(a)
}

pub fn Graph.unlink(edit self, a: NodeId, b: NodeId) fails NodeError {
  @expect_node(a)
  @expect_node(b)
  @neighbors[a].swap_remove(b)
  @neighbors[b].swap_remove(a)
}

// Some nodes, and all the others that are at most `radius` hops from one of them.
pub fn Graph.around(self, take centers: Set<NodeId>, radius: Int) -> Set<NodeId> {
  claim if radius >= 0 { @has_all_within(result, old centers, radius) }
  claim result.is_empty() == (old centers).is_empty()

  var found = centers, searched = 0
  for hops in 0..radius {
    // Each pass takes in the nodes that are one hop further out.
    invariant @has_all_within(found, old centers, hops)
    invariant every at in 0..searched { found.has_all(@neighbors[found.key_at(at)]) }

    // A Set keeps its order, so the nodes that the last pass found are at its end.
    known = found.size
    if searched == known {
      proof nothing_is_further(self, found, old centers, radius)
      break
    }

    spec before = found
    for at in searched..known {
      invariant every earlier in 0..known { found.key_at(earlier) == before.key_at(earlier) }
      invariant every earlier in 0..at { found.has_all(@neighbors[before.key_at(earlier)]) }

      found.add_all(@neighbors[found.key_at(at)])
    }

    proof one_hop_wider(self, before, found, old centers, hops)
    searched = known
  }

  found
}

pub fn Graph.expect_node(self, id: NodeId) fails NodeError {
  if not @has(id) { fail :unknown_node(id) }
}

pub spec fn Graph.links(self, a: NodeId, b: NodeId) -> Bool {
  @neighbors.get(a) is some(linked) and linked.has(b)
}

// Whether some path of at most `hops` links leads from a node to one of the sources.
pub spec fn Graph.reaches(self, id: NodeId, sources: [NodeId], hops: Int) -> Bool {
  decreases hops

  if hops < 0 or not @neighbors.has(id) { return false }
  sources.has(id)
    or (hops > 0 and any other in @neighbors[id] { @reaches(other, sources, hops - 1) })
}

// Whether an answer is the length of the shortest such path, or is none and no path fits the cap.
pub spec fn Graph.is_shortest(self, id: NodeId, sources: [NodeId], cap: Int, answer: Int?) -> Bool {
  match answer {
    some(hops) =>
      hops <= cap and @reaches(id, sources, hops) and not @reaches(id, sources, hops - 1)
    none => not @reaches(id, sources, cap)
  }
}

// Whether `found` has every node that's at most `radius` hops from one of the centers.
pub spec fn Graph.has_all_within(
  self,
  found: Set<NodeId>,
  centers: Set<NodeId>,
  radius: Int,
) -> Bool {
  every center in centers {
    every id, _ in @neighbors {
      if @reaches(id, [center], radius) { found.has(id) }
    }
  }
}

spec fn Graph.has_neighbors_of(self, found: Set<NodeId>, inner: Set<NodeId>) -> Bool {
  every id, linked in @neighbors {
    if inner.has(id) {
      every other in linked { found.has(other) }
    }
  }
}

proof fn one_hop_wider(
  graph: Graph,
  inner: Set<NodeId>,
  found: Set<NodeId>,
  centers: Set<NodeId>,
  hops: Int,
) {
  require hops >= 0, found.has_all(centers)
  require graph.has_all_within(inner, centers, hops), graph.has_neighbors_of(found, inner)
  claim graph.has_all_within(found, centers, hops + 1)
}

proof fn nothing_is_further(graph: Graph, found: Set<NodeId>, centers: Set<NodeId>, radius: Int) {
  require radius >= 0, found.has_all(centers), graph.has_neighbors_of(found, found)
  claim graph.has_all_within(found, centers, radius)
  decreases radius

  if radius > 0 { nothing_is_further(graph, found, centers, radius - 1) }
}
