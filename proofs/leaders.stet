// Why the right nodes come to lead, whatever they all believed when the changes stopped.
//
// The nodes make up their minds in order of rank, and each has a turn of `spacing` rounds. In that
// time, true news of it travels as far as it needs to, and false news runs out of hops. So the next
// node hears the truth about all that are better than it, and decides rightly too.

part of network

// Nothing calls this. It runs some rounds, and returns true if the region of candidates was
// `candidates` in each.
internal fn Network.outlast_election(
  edit self,
  leaders: Region,
  candidates: [NodeId],
  vote: Election,
  rounds: Size,
) -> ProofOnly<Bool> {
  require @recipe.pieces[leaders.slot] is :leaders(its) and its == vote
  require rounds > vote.spacing * @graph.neighbors.size
  claim @is_unchanged(old self)
  claim if result {
    @has_winners(leaders.slot, Contest { graph: @graph, candidates, vote })
  }

  claim if (old self).marks(vote.candidates, candidates) { result }

  spec contest = Contest { graph: @graph, candidates, vote }
  spec var is_steady = true
  for round in 0..rounds {
    invariant if is_steady { @is_right_after(leaders.slot, contest, round) }

    spec before = self
    @step()
    spec is_steady = is_steady and @has_members(vote.candidates, candidates)
    proof if is_steady {
      vote_for_slot(before, self, leaders.slot, contest)
      one_round_later(before, self, leaders.slot, contest, round)
    }
  }

  proof if is_steady { all_have_had_a_turn(self, leaders.slot, contest, rounds) }
  proof_only(is_steady)
}

// The round in which a rank's turn starts.
spec fn turn(contest: Contest, rank: u64) -> Int {
  opaque

  claim result >= 0

  contest.vote.spacing * contest.graph.neighbors.keys().count(id => contest.rank(id) <= rank)
}

proof fn turns_are_in_order(contest: Contest, rank: u64, id: NodeId) {
  require contest.graph.neighbors.has(id)
  claim 0 <= turn(contest, rank) <= contest.vote.spacing * contest.graph.neighbors.size
  claim if rank <= contest.rank(id) { turn(contest, rank) <= turn(contest, contest.rank(id)) }
  claim if rank < contest.rank(id) {
    turn(contest, rank) + contest.vote.spacing <= turn(contest, contest.rank(id))
  }
}

// What holds after some rounds, of the ranks whose turn has come and the hops that news has gone.
spec fn Network.is_right_after(self, slot: Int, contest: Contest, rounds: Int) -> Bool {
  every id, _ in @nodes {
    @has_decided(slot, contest, rounds, id)
      and @tells_the_truth(slot, contest, rounds, id)
      and @knows_the_winners(slot, contest, rounds, id)
  }
}

spec fn Network.has_decided(self, slot: Int, contest: Contest, rounds: Int, id: NodeId) -> Bool {
  turn(contest, contest.rank(id)) >= rounds or @is_member(slot, id) == contest.wins(id)
}

spec fn Network.tells_the_truth(
  self,
  slot: Int,
  contest: Contest,
  rounds: Int,
  id: NodeId,
) -> Bool {
  every rival in @rivals_at(slot, id) {
    turn(contest, rival.rank) + rival.hops >= rounds or is_true(contest, id, rival)
  }
}

spec fn Network.knows_the_winners(
  self,
  slot: Int,
  contest: Contest,
  rounds: Int,
  id: NodeId,
) -> Bool {
  every winner, _ in contest.graph.neighbors {
    every hops in 0..contest.vote.spacing {
      if is_due(contest, rounds, id, winner, hops) {
        covers(@rivals_at(slot, id), hops, contest.rank(winner))
      }
    }
  }
}

// Whether there really is a winner of that rank, within that many hops of a node.
spec fn is_true(contest: Contest, id: NodeId, rival: Rival) -> Bool {
  any winner, _ in contest.graph.neighbors {
    contest.wins(winner)
      and contest.rank(winner) == rival.rank
      and contest.graph.reaches(id, [winner], rival.hops)
  }
}

// Whether news of a winner has had time to come to a node, by a path of that many hops.
spec fn is_due(contest: Contest, rounds: Int, id: NodeId, winner: NodeId, hops: Int) -> Bool {
  contest.wins(winner)
    and contest.graph.reaches(id, [winner], hops)
    and turn(contest, contest.rank(winner)) + hops < rounds
}

spec fn Network.rivals_at(self, slot: Int, id: NodeId) -> [Rival] {
  rivals_in(said(@nodes, id), slot)
}

// Whether `after` could be the result of one round, as far as one election goes.
spec fn is_vote<Input: Owned, Value: Owned + Copy + Same>(
  before: Network<Input, Value>,
  after: Network<Input, Value>,
  slot: Int,
  contest: Contest,
) -> Bool {
  identical(before.graph, contest.graph)
    and identical(after.graph, contest.graph)
    and after.has_members(contest.vote.candidates, contest.candidates)
    and every id, linked in contest.graph.neighbors {
      obeys_leaders(
        said(after.nodes, id),
        heard_from(linked, before.nodes),
        slot,
        contest.vote,
        contest.rank(id),
      )
    }
}

proof fn vote_for_slot<Input: Owned, Value: Owned + Copy + Same>(
  before: Network<Input, Value>,
  after: Network<Input, Value>,
  slot: Int,
  contest: Contest,
) {
  require identical(before.graph, contest.graph), identical(after.graph, contest.graph)
  require before.recipe.pieces.get(slot) is some(:leaders(vote)) and vote == contest.vote
  require after.has_members(contest.vote.candidates, contest.candidates)
  require every id, node in after.nodes { before.may_say(id, node.message) }
  claim is_vote(before, after, slot, contest)
}

proof fn one_round_later<Input: Owned, Value: Owned + Copy + Same>(
  before: Network<Input, Value>,
  after: Network<Input, Value>,
  slot: Int,
  contest: Contest,
  rounds: Int,
) {
  require is_vote(before, after, slot, contest), before.is_right_after(slot, contest, rounds)
  claim after.is_right_after(slot, contest, rounds + 1)

  prove every id, _ in after.nodes {
    after.has_decided(slot, contest, rounds + 1, id)
      and after.tells_the_truth(slot, contest, rounds + 1, id)
      and after.knows_the_winners(slot, contest, rounds + 1, id)
  } by {
    decides_rightly(before, after, slot, contest, rounds, id)
    passes_on_truth(before, after, slot, contest, rounds, id)
    learns_of_winners(before, after, slot, contest, rounds, id)
  }
}

proof fn decides_rightly<Input: Owned, Value: Owned + Copy + Same>(
  before: Network<Input, Value>,
  after: Network<Input, Value>,
  slot: Int,
  contest: Contest,
  rounds: Int,
  id: NodeId,
) {
  require is_vote(before, after, slot, contest), before.is_right_after(slot, contest, rounds)
  require after.nodes.has(id)
  claim after.has_decided(slot, contest, rounds + 1, id)

  spec linked = contest.graph.neighbors[id]
  spec rank = contest.rank(id)
  spec spacing = contest.vote.spacing
  spec is_beaten = any other in linked {
    any rival in before.rivals_at(slot, other) { beats(rival, rank, spacing) }
  }

  prove obeys_leaders(
    said(after.nodes, id),
    heard_from(linked, before.nodes),
    slot,
    contest.vote,
    rank,
  )
  prove after.is_member(slot, id) == (contest.candidates.has(id) and not is_beaten)
  if turn(contest, rank) <= rounds {
    // A better leader that it hears of is a real one.
    prove every other in linked {
      every rival in before.rivals_at(slot, other) {
        if beats(rival, rank, spacing) { not contest.wins(id) }
      }
    } by {
      turns_are_in_order(contest, rival.rank, id)
      prove before.tells_the_truth(slot, contest, rounds, other)
      prove every winner, _ in contest.graph.neighbors {
        if contest.graph.reaches(other, [winner], rival.hops) { contest.are_close(id, winner) }
      } by {
        more_hops_reach_too(contest.graph, other, winner, rival.hops, spacing - 2)
      }
    }

    // It hears of any real one, or of one that's better still.
    prove every winner, _ in contest.graph.neighbors {
      if contest.rank(winner) < rank and contest.are_close(id, winner) and contest.wins(winner) {
        is_beaten
      }
    } by {
      turns_are_in_order(contest, contest.rank(winner), id)
      prove every other in linked {
        if contest.graph.reaches(other, [winner], spacing - 2) { is_beaten }
      } by {
        prove before.knows_the_winners(slot, contest, rounds, other)
        prove covers(before.rivals_at(slot, other), spacing - 2, contest.rank(winner))
      }
    }
  }
}

proof fn passes_on_truth<Input: Owned, Value: Owned + Copy + Same>(
  before: Network<Input, Value>,
  after: Network<Input, Value>,
  slot: Int,
  contest: Contest,
  rounds: Int,
  id: NodeId,
) {
  require is_vote(before, after, slot, contest), before.is_right_after(slot, contest, rounds)
  require after.nodes.has(id), after.has_decided(slot, contest, rounds + 1, id)
  claim after.tells_the_truth(slot, contest, rounds + 1, id)

  spec linked = contest.graph.neighbors[id]
  prove obeys_leaders(
    said(after.nodes, id),
    heard_from(linked, before.nodes),
    slot,
    contest.vote,
    contest.rank(id),
  )
  if not after.is_member(slot, id) {
    prove every told in after.rivals_at(slot, id) {
      if turn(contest, told.rank) + told.hops <= rounds { is_true(contest, id, told) }
    } by {
      prove any other in linked {
        any rival in before.rivals_at(slot, other) { is_one_further(told, rival) }
      }

      prove every other in linked {
        every rival in before.rivals_at(slot, other) {
          if is_one_further(told, rival) { is_true(contest, id, told) }
        }
      } by {
        prove before.tells_the_truth(slot, contest, rounds, other)
        prove is_true(contest, other, rival)
      }
    }
  }
}

proof fn learns_of_winners<Input: Owned, Value: Owned + Copy + Same>(
  before: Network<Input, Value>,
  after: Network<Input, Value>,
  slot: Int,
  contest: Contest,
  rounds: Int,
  id: NodeId,
) {
  require is_vote(before, after, slot, contest), before.is_right_after(slot, contest, rounds)
  require after.nodes.has(id), after.has_decided(slot, contest, rounds + 1, id)
  claim after.knows_the_winners(slot, contest, rounds + 1, id)

  spec linked = contest.graph.neighbors[id]
  spec rank = contest.rank(id)
  spec told = after.rivals_at(slot, id)
  prove obeys_leaders(
    said(after.nodes, id),
    heard_from(linked, before.nodes),
    slot,
    contest.vote,
    rank,
  )
  prove every winner, _ in contest.graph.neighbors {
    every hops in 0..contest.vote.spacing {
      if is_due(contest, rounds + 1, id, winner, hops) { covers(told, hops, contest.rank(winner)) }
    }
  } by {
    if winner != id {
      prove every other in linked {
        if contest.graph.reaches(other, [winner], hops - 1) {
          covers(told, hops, contest.rank(winner))
        }
      } by {
        prove before.knows_the_winners(slot, contest, rounds, other)
        prove is_due(contest, rounds, other, winner, hops - 1)
        prove covers(before.rivals_at(slot, other), hops - 1, contest.rank(winner))
        prove every rival in before.rivals_at(slot, other) {
          if rival.hops < hops and rival.rank <= contest.rank(winner) {
            covers(told, hops, contest.rank(winner))
          }
        } by {
          // It drops an echo of itself. But by now an echo is true, so it leads and says so.
          if rival.rank == rank {
            turns_are_in_order(contest, rank, winner)
            prove before.tells_the_truth(slot, contest, rounds, other)
            prove is_true(contest, other, rival)
            prove every same, _ in contest.graph.neighbors {
              if contest.rank(same) == rank { same == id }
            } by {
              rank_tells_who(contest, same, id)
            }

            prove after.is_member(slot, id)
          }
        }
      }
    }
  }
}

proof fn all_have_had_a_turn<Input: Owned, Value: Owned + Copy + Same>(
  network: Network<Input, Value>,
  slot: Int,
  contest: Contest,
  rounds: Int,
) {
  require identical(network.graph, contest.graph), network.is_right_after(slot, contest, rounds)
  require rounds > contest.vote.spacing * contest.graph.neighbors.size
  claim network.has_winners(slot, contest)

  // Even the worst rank's turn has started.
  prove every id, _ in network.nodes { network.is_member(slot, id) == contest.wins(id) } by {
    // No turn starts later than the spacing times the number of nodes.
    turns_are_in_order(contest, contest.rank(id), id)
  }

  winners_are_well_spaced(contest, network.members(slot))
}

// A network that a round wouldn't change has, in effect, run for as many rounds as are needed.
proof fn no_news_means_exact_leaders<Input: Owned, Value: Owned + Copy + Same>(
  network: Network<Input, Value>,
) {
  require every id, node in network.nodes { network.may_say(id, node.message) }
  claim network.has_exact_leaders()

  prove every slot, piece in network.recipe.pieces {
    if piece is :leaders(vote) { network.has_winners(slot, network.contest_for(vote)) }
  } by {
    if piece is :leaders(vote) {
      spec contest = network.contest_for(vote)
      spec rounds = vote.spacing * network.graph.neighbors.size + 1
      vote_for_slot(network, network, slot, contest)
      no_news_is_right_after(network, slot, contest, rounds)
      all_have_had_a_turn(network, slot, contest, rounds)
    }
  }
}

proof fn no_news_is_right_after<Input: Owned, Value: Owned + Copy + Same>(
  network: Network<Input, Value>,
  slot: Int,
  contest: Contest,
  rounds: Int,
) {
  require is_vote(network, network, slot, contest)
  claim network.is_right_after(slot, contest, rounds)
  decreases rounds

  if rounds > 0 {
    no_news_is_right_after(network, slot, contest, rounds - 1)
    one_round_later(network, network, slot, contest, rounds - 1)
  }
}
