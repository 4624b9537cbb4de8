// Who ought to lead, as someone who can see the whole network would work it out. This is only for
// claims, and is never compiled.

import ./election { rank_of, ranks_differ }
import ./graph { Graph, NodeId }
import ./node { Election }

pub spec data Contest { graph: Graph, candidates: List<NodeId>, vote: Election }

// A candidate wins unless a better winner is nearer than the spacing. That leaves no choice, and
// takes no account of what happened earlier.
pub spec fn Contest.wins(self, id: NodeId) -> Bool {
  decreases @rank(id)

  @graph.neighbors.has(id) and @candidates.has(id) and every other, _ in @graph.neighbors {
    not (@rank(other) < @rank(id) and @are_close(id, other) and @wins(other))
  }
}

pub spec fn Contest.are_close(self, a: NodeId, b: NodeId) -> Bool {
  @graph.reaches(a, [b], @vote.spacing - 1)
}

pub spec fn Contest.rank(self, id: NodeId) -> u64 {
  opaque

  rank_of(id, @vote.seed)
}

// Whether some leaders are candidates, no two are close, and no candidate is far from them all.
pub spec fn Contest.is_well_spaced(self, leaders: [NodeId]) -> Bool {
  (every a in leaders {
    @candidates.has(a) and every b in leaders { a == b or not @are_close(a, b) }
  })
    and every id, _ in @graph.neighbors {
      if @candidates.has(id) {
        any leader in leaders { @are_close(id, leader) }
      }
    }
}

pub proof fn winners_are_well_spaced(contest: Contest, leaders: [NodeId]) {
  require every id: NodeId { leaders.has(id) == contest.wins(id) }
  claim contest.is_well_spaced(leaders)

  prove every a in leaders {
    every b in leaders { a == b or not contest.are_close(a, b) }
  } by {
    rank_tells_who(contest, a, b)
    way_back(contest.graph, a, b, contest.vote.spacing - 1)
  }
}

pub proof fn rank_tells_who(contest: Contest, a: NodeId, b: NodeId) {
  claim (contest.rank(a) == contest.rank(b)) == (a == b)

  ranks_differ(a, b, contest.vote.seed)
}

// A path can be walked in the other direction.
proof fn way_back(graph: Graph, a: NodeId, b: NodeId, hops: Int) {
  claim if graph.reaches(a, [b], hops) { graph.reaches(b, [a], hops) }
  decreases hops

  if hops > 0 and graph.neighbors.has(a) {
    prove every next in graph.neighbors[a] {
      if graph.reaches(next, [b], hops - 1) { graph.reaches(b, [a], hops) }
    } by {
      way_back(graph, next, b, hops - 1)
      one_link_on(graph, b, next, a, hops - 1)
    }
  }
}

proof fn one_link_on(graph: Graph, from: NodeId, to: NodeId, beyond: NodeId, hops: Int) {
  require graph.links(to, beyond)
  claim if graph.reaches(from, [to], hops) { graph.reaches(from, [beyond], hops + 1) }
  decreases hops

  if hops > 0 and graph.neighbors.has(from) {
    prove every next in graph.neighbors[from] {
      if graph.reaches(next, [to], hops - 1) { graph.reaches(next, [beyond], hops) }
    } by {
      one_link_on(graph, next, to, beyond, hops - 1)
    }
  }
}

pub proof fn more_hops_reach_too(graph: Graph, from: NodeId, to: NodeId, hops: Int, more: Int) {
  require hops <= more
  claim if graph.reaches(from, [to], hops) { graph.reaches(from, [to], more) }
  decreases hops

  if hops > 0 and graph.neighbors.has(from) {
    prove every next in graph.neighbors[from] {
      if graph.reaches(next, [to], hops - 1) { graph.reaches(next, [to], more - 1) }
    } by {
      more_hops_reach_too(graph, next, to, hops - 1, more - 1)
    }
  }
}
