// Spaces leaders out, with no coordinator.
//
// Every node has a fixed rank. A candidate leads unless it hears of a better leader that's nearer
// than the spacing. So the best candidate always leads, the second best depends only on the best,
// and so on down. That has one outcome, whatever the nodes believed at the start.

part proofs/ranks

import ./graph { NodeId }
import ./message { Cell, Hops, Rival }

// Decides whether a node leads, from what its neighbors last said about the leaders near them.
pub fn elect<Value: Owned>(
  is_candidate: Bool,
  rank: u64,
  spacing: Hops,
  take heard: List<Rival>,
) -> Cell<Value> {
  // News of the node itself is only an echo, which may be out of date.
  heard.retain(rival => rival.rank != rank and rival.hops + 1 < spacing)
  if is_candidate and heard.all(rival => rival.rank > rank) {
    return Cell { reading: :inside, note: :rivals([Rival { hops: 0, rank }]) }
  }

  // A leader is passed on unless a better one is as near. Passing on only the best wouldn't do: its
  // news may run out here, while a worse one's has further to go.
  heard.sort()
  var rivals = List<Rival>()
  for rival in heard {
    if rivals.last() is some(nearer) and nearer.rank <= rival.rank { continue }
    rivals.push(Rival { hops: rival.hops + 1, rank: rival.rank })
  }

  if rivals.is_empty() { Cell {} } else { Cell { note: :rivals(rivals) } }
}

// Ranking by the id itself would make a line of consecutive ids decide one leader at a time, from
// one end.
pub fn rank_of(id: NodeId, seed: Int) -> u64 { scramble(scramble(u64.wrap(seed)) +% u64.wrap(id)) }

// This is SplitMix64's mixing function.
fn scramble(bits: u64) -> u64 {
  first = bits +% 0x9e37_79b9_7f4a_7c15
  second = (first ^ (first >> 30)) *% 0xbf58_476d_1ce4_e5b9
  third = (second ^ (second >> 27)) *% 0x94d0_49bb_1331_11eb
  third ^ (third >> 31)
}

// No two nodes have the same rank, so one never takes news of another for its own echo.
pub proof fn ranks_differ(a: NodeId, b: NodeId, seed: Int) {
  claim (rank_of(a, seed) == rank_of(b, seed)) == (a == b)

  spec offset = scramble(u64.wrap(seed))
  scrambling_is_undone(offset +% u64.wrap(a))
  scrambling_is_undone(offset +% u64.wrap(b))
}
