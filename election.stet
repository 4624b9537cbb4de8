// Spaces leaders out, with no coordinator.
//
// Every node has a fixed rank. A candidate leads unless it hears of a better leader that's nearer
// than the spacing. So the best candidate always leads, the second best depends only on the best,
// and so on down. That has one outcome, whatever the nodes believed at the start.

part proofs/ranks

import ./graph { NodeId }
import ./message { Cell, Hops, Rival }

// Decides whether a node leads, from what its neighbors last said about the leaders near them.
pub fn elect<Value: Owned>(
  is_candidate: Bool,
  rank: u64,
  spacing: Hops,
  take heard: List<Rival>,
) -> Cell<Value> {
  claim (result.reading is not :nothing)
    == (is_candidate and every rival in old heard { not beats(rival, rank, spacing) })
  claim if result.reading is not :nothing {
    rivals_of(result) == [Rival { hops: 0, rank }]
  } else {
    (every told in rivals_of(result) {
      any rival in old heard { is_one_further(told, rival) }
    })
      and every rival in old heard {
        if is_news(rival, rank, spacing) { covers(rivals_of(result), rival.hops + 1, rival.rank) }
      }
  }

  // News of the node itself is only an echo, which may be out of date.
  heard.retain(rival => rival.rank != rank and rival.hops + 1 < spacing)
  if is_candidate and heard.all(rival => rival.rank > rank) {
    return Cell { reading: :inside, note: :rivals([Rival { hops: 0, rank }]) }
  }

  // A leader is passed on unless a better one is as near. Passing on only the best wouldn't do: its
  // news may run out here, while a worse one's has further to go.
  heard.sort()
  var rivals = List<Rival>()
  for at, rival in heard {
    invariant every told in rivals {
      any earlier in heard[..at] { is_one_further(told, earlier) }
    }

    invariant every earlier in heard[..at] { covers(rivals, earlier.hops + 1, earlier.rank) }

    if rivals.last() is some(nearer) and nearer.rank <= rival.rank { continue }
    rivals.push(Rival { hops: rival.hops + 1, rank: rival.rank })
  }

  if rivals.is_empty() { Cell {} } else { Cell { note: :rivals(rivals) } }
}

// Ranking by the id itself would make a line of consecutive ids decide one leader at a time, from
// one end.
pub fn rank_of(id: NodeId, seed: Int) -> u64 { scramble(scramble(u64.wrap(seed)) +% u64.wrap(id)) }

// This is SplitMix64's mixing function.
fn scramble(bits: u64) -> u64 {
  first = bits +% 0x9e37_79b9_7f4a_7c15
  second = (first ^ (first >> 30)) *% 0xbf58_476d_1ce4_e5b9
  third = (second ^ (second >> 27)) *% 0x94d0_49bb_1331_11eb
  third ^ (third >> 31)
}

// Whether a leader that a neighbor told of is another node, and nearer than the spacing.
pub spec fn is_news(rival: Rival, rank: u64, spacing: Int) -> Bool {
  rival.rank != rank and rival.hops + 1 < spacing
}

pub spec fn beats(rival: Rival, rank: u64, spacing: Int) -> Bool {
  is_news(rival, rank, spacing) and rival.rank < rank
}

pub spec fn is_one_further(told: Rival, heard: Rival) -> Bool {
  told.rank == heard.rank and told.hops == heard.hops + 1
}

// Whether one of some leaders is at least this near, and at least this good.
pub spec fn covers(rivals: [Rival], hops: Int, rank: u64) -> Bool {
  any rival in rivals { rival.hops <= hops and rival.rank <= rank }
}

pub spec fn rivals_of<Value: Owned>(cell: Cell<Value>) -> [Rival] {
  if cell.note is :rivals(rivals) { rivals } else { [] }
}

// No two nodes have the same rank, so one never takes news of another for its own echo.
pub proof fn ranks_differ(a: NodeId, b: NodeId, seed: Int) {
  claim (rank_of(a, seed) == rank_of(b, seed)) == (a == b)

  spec offset = scramble(u64.wrap(seed))

  // Each rank gives back its own id.
  scrambling_is_undone(offset +% u64.wrap(a))
  scrambling_is_undone(offset +% u64.wrap(b))
}
