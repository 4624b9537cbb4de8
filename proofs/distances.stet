// Why distances become exact, whatever the nodes believed when the changes stopped.
//
// After one round, the nodes that say 0 are just the sources. If the nodes that say at most k are
// just those within k hops of a source, then the next round makes the same true of k + 1.

part of network

// Nothing calls this. It runs one more round than a distance's cap, and returns true if the
// distance's region was `sources` in each.
internal fn Network.outlast_cap(
  edit self,
  distance: Number,
  sources: [NodeId],
  spread: Spread,
) -> ProofOnly<Bool> {
  require @recipe.pieces[distance.slot] is :distance(its) and its == spread
  claim @is_unchanged(old self)
  claim if result { @is_exact(distance.slot, sources, spread.cap) }

  // A marked region is the nodes whose input passes its test, from the first round on.
  claim if (old self).marks(spread.sources, sources) { result }

  spec var is_steady = true
  for round in 0..spread.cap + 1 {
    invariant if is_steady { @is_right_below(distance.slot, sources, round) }
    invariant if is_steady and round > spread.cap { @is_exact(distance.slot, sources, spread.cap) }

    spec before = self
    @step()
    prove is_round(before, self, distance.slot, spread) by {
      rule_for_slot(before, self, distance.slot, spread)
    }

    spec is_steady = is_steady and @has_members(spread.sources, sources)
    proof if is_steady {
      one_hop_further(before, self, distance.slot, spread, sources, round)
    }
  }

  proof_only(is_steady)
}

// Whether a piece is a marked region, whose test is passed by the inputs of just these nodes.
spec fn Network.marks(self, slot: Int, members: [NodeId]) -> Bool {
  @recipe.pieces.get(slot) is some(:marked(is_marked))
    and every id, node in @nodes { is_marked(node.input) == members.has(id) }
}

spec fn Network.has_members(self, slot: Int, members: [NodeId]) -> Bool {
  every id, _ in @nodes { @is_member(slot, id) == members.has(id) }
}

// Whether, for each count below `limit`, the nodes that say at most that are the ones that should.
spec fn Network.is_right_below(self, slot: Int, sources: [NodeId], limit: Int) -> Bool {
  every id, _ in @nodes {
    every hops in 0..limit {
      @says_within(slot, id, hops) == @graph.reaches(id, sources, hops)
    }
  }
}

spec fn Network.says_within(self, slot: Int, id: NodeId, hops: Int) -> Bool {
  hops_in(said(@nodes, id), slot) is some(own) and own <= hops
}

// Whether `after` could be the result of one round, as far as one distance goes.
spec fn is_round<Input: Owned, Value: Owned + Copy + Same>(
  before: Network<Input, Value>,
  after: Network<Input, Value>,
  slot: Int,
  spread: Spread,
) -> Bool {
  identical(after.graph, before.graph) and every id, linked in before.graph.neighbors {
    obeys_distance(said(after.nodes, id), heard_from(linked, before.nodes), slot, spread)
  }
}

proof fn rule_for_slot<Input: Owned, Value: Owned + Copy + Same>(
  before: Network<Input, Value>,
  after: Network<Input, Value>,
  slot: Int,
  spread: Spread,
) {
  require identical(after.graph, before.graph)
  require before.recipe.pieces.get(slot) is some(:distance(its)) and its == spread
  require every id, node in after.nodes { before.may_say(id, node.message) }
  claim is_round(before, after, slot, spread)
}

proof fn one_hop_further<Input: Owned, Value: Owned + Copy + Same>(
  before: Network<Input, Value>,
  after: Network<Input, Value>,
  slot: Int,
  spread: Spread,
  sources: [NodeId],
  limit: Int,
) {
  require is_round(before, after, slot, spread), after.has_members(spread.sources, sources)
  require 0 <= limit <= spread.cap, before.is_right_below(slot, sources, limit)
  claim after.is_right_below(slot, sources, limit + 1)
  claim if limit == spread.cap { after.is_exact(slot, sources, spread.cap) }

  prove every id, _ in after.nodes {
    every hops in 0..limit + 1 {
      after.says_within(slot, id, hops) == after.graph.reaches(id, sources, hops)
    }
  } by {
    one_node(before, after, slot, spread, sources, id, hops)
  }
}

proof fn one_node<Input: Owned, Value: Owned + Copy + Same>(
  before: Network<Input, Value>,
  after: Network<Input, Value>,
  slot: Int,
  spread: Spread,
  sources: [NodeId],
  id: NodeId,
  hops: Int,
) {
  require is_round(before, after, slot, spread), after.has_members(spread.sources, sources)
  require 0 <= hops <= spread.cap, before.is_right_below(slot, sources, hops), after.nodes.has(id)
  claim after.says_within(slot, id, hops) == after.graph.reaches(id, sources, hops)

  spec linked = before.graph.neighbors[id]
  prove obeys_distance(said(after.nodes, id), heard_from(linked, before.nodes), slot, spread)
  prove after.says_within(slot, id, hops)
    == (sources.has(id) or any other in linked { before.says_within(slot, other, hops - 1) })
}

// A network that a round wouldn't change has, in effect, run for as many rounds as are needed.
proof fn no_news_means_exact_distances<Input: Owned, Value: Owned + Copy + Same>(
  network: Network<Input, Value>,
) {
  require every id, node in network.nodes { network.may_say(id, node.message) }
  claim network.has_exact_distances()

  prove every slot, piece in network.recipe.pieces {
    if piece is :distance(spread) {
      network.is_exact(slot, network.members(spread.sources), spread.cap)
    }
  } by {
    if piece is :distance(spread) {
      no_news_is_right_up_to(network, slot, spread, network.members(spread.sources), spread.cap)
    }
  }
}

proof fn no_news_is_right_up_to<Input: Owned, Value: Owned + Copy + Same>(
  network: Network<Input, Value>,
  slot: Int,
  spread: Spread,
  sources: [NodeId],
  limit: Int,
) {
  require is_round(network, network, slot, spread), network.has_members(spread.sources, sources)
  require 0 <= limit <= spread.cap
  claim network.is_right_below(slot, sources, limit + 1)
  claim if limit == spread.cap { network.is_exact(slot, sources, spread.cap) }
  decreases limit

  if limit > 0 {
    no_news_is_right_up_to(network, slot, spread, sources, limit - 1)
  }

  one_hop_further(network, network, slot, spread, sources, limit)
}
