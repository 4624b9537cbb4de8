// What the small random networks never have: long distances, busy junctions and huge ids.
import random
import ../election { rank_of }
import ./helpers/model { members }
import ./helpers/plans { At, Plan, Tile }
import ./helpers/trials { Trial }

const plain = Tile { is_start: false, is_end: false, shade: 0 }
const start = Tile { ..plain, is_start: true }
const end = Tile { ..plain, is_end: true }

// In `electing`, the leaders are chosen from the starts.
const leaders: At = 1

fn electing(spacing: Int, seed: Int = 0) -> Trial {
  Trial.new([:starts, :leaders(0, spacing, seed), :painted])
}

// The ids below `count`, with the best claim to lead first.
fn by_rank(count: Size) -> List<Int> {
  List.filled_by(count, id => id).sorted_by(id => rank_of(id, 0))
}

// Adds a line of plain nodes that leads away from one, and returns the last. Their ids are
// negative.
fn Trial.add_tail(edit self, from: Int, length: Int) -> Int {
  var last = from
  for _ in 0..length {
    id = -1 - @world.tiles.size
    @apply(:put(id, plain))
    @apply(:link(last, id))
    last = id
  }

  last
}

test "linked nodes don't both lead, whichever bit their ids differ in" (id: Int, seed: Int) {
  for bit in 0..64 {
    other = id ^ (1 <<% bit)
    var trial = electing(3, seed)
    for node in [id, other] { trial.apply(:put(node, start)) }
    trial.apply(:link(id, other))
    _ = trial.wall.settle(10)
    expect trial.answers(leaders).size == 1
  }
}

// Each leader is better than the one before and further from the junction, so the junction has to
// pass on all of them. A candidate behind it is beaten only by the last.
test "a junction passes on every leader that may matter" {
  count = each(2, 4, 5, 9, 33)
  ids = by_rank(count + 2)
  (latecomer, junction) = (ids[1], ids[count + 1])
  spacing = 2 * count + 1
  var trial = electing(spacing)
  trial.apply(:put(junction, plain))
  chosen = ids[2..=count].reversed() + [ids[0]]
  for at, leader in chosen {
    trial.apply(:put(leader, start))
    trial.apply(:link(trial.add_tail(leader, count + at - 1), junction))
  }

  _ = trial.wall.settle(1000)
  expect members(trial.answers(leaders)) == chosen.sorted()

  // It never leads, even for a round, so it displaces nobody.
  trial.apply(:put(latecomer, start))
  trial.apply(:link(latecomer, junction))
  while not trial.wall.is_settled() {
    trial.wall.step()
    expect members(trial.answers(leaders)) == chosen.sorted()
  }
}

test "one lost leader can change every other, and the report says so" {
  ids = by_rank(300)
  var trial = electing(2)
  for at, id in ids {
    trial.apply(:put(id, start))
    if at > 0 { trial.apply(:link(ids[at - 1], id)) }
  }

  _ = trial.wall.settle(1000)
  for at, id in ids {
    expect (trial.reading(leaders, id) is not none) == (at % 2 == 0)
  }

  trial.apply(:remove(ids[0]))
  expect trial.settling(trial.wall.progress(), leaders) == ids[1..].sorted()
  _ = trial.wall.settle(1000)
  for at in 1..ids.size {
    expect (trial.reading(leaders, ids[at]) is not none) == (at % 2 == 1)
  }
}

fn far_plan(cap: Int, seed: Int) -> Plan {
  [
    :starts,
    :ends,
    :own_id,
    :leaders(0, cap + 1, seed),
    :copy_nearest(2, 3, cap),
    :between(0, 1, 3, cap),
    :zones(0, 1, 5, cap),
    :distance(1, cap),
    :stripes(7, 2),
  ]
}

test "a large cap is kept to the hop" {
  var trial = Trial.new(far_plan(each(259, 260), 0))
  trial.apply(:put(0, start))
  trial.apply(:put(trial.add_tail(0, 260), end))
  _ = trial.wall.settle(1000)
  trial.expect_model()
}

test "a node hears all of its many neighbors" {
  var trial = Trial.new(far_plan(2, 0))
  for id in 0..=300 {
    trial.apply(:put(id, if id == 300 { end } else if id >= 290 { start } else { plain }))
    trial.apply(:link(0, id))
  }

  _ = trial.wall.settle(1000)
  trial.expect_model()
}

type FarCap = Int where 5 <= it <= 40

test "a branching network with ids of any size heals" (cap: FarCap, seed: u32) {
  var rng = random.new(seed)
  var trial = Trial.new(far_plan(cap, seed))
  var ids: List<Int> = [Int.min_value(), Int.max_value()]
  for _ in 0..100 { ids.push_unique((rng.below(2001) - 1000) <<% rng.below(54)) }
  for at, id in ids {
    trial.apply(:put(id, Tile {
      is_start: rng.below(4) == 0,
      is_end: rng.below(30) == 0,
      shade: 0,
    }))

    if at > 0 {
      trial.apply(:link(id, ids[if rng.below(6) == 0 { rng.below(at) } else { at - 1 }]))
    }
  }

  for _ in 0..2 {
    _ = trial.wall.settle(10_000)
    trial.expect_model()
    trial.apply(:link(ids[rng.below(ids.size)], ids[rng.below(ids.size)]))
    trial.apply(:remove(rng.choice(members(trial.answers(3))) else ids[0]))
  }
}
