// Runs recipes through random damage, and compares them with the model. One recipe has every kind
// of piece, and the others are composed at random.
import random
import ../helpers/model { members }
import ../helpers/plans { Plan, Settings, Tile, end, full_plan, plain, some_plans, start }
import ../helpers/trials { Event, Trial, busy_trial, random_event }

// An Event with so few ids that generated ones often name the same node.
type Id = Int where -2 <= it < 22
type CloseEvent = put(Id, Tile) | remove(Id) | link(Id, Id) | unlink(Id, Id) | round

fn CloseEvent.widened(self) -> Event {
  match self {
    :put(id, tile) => :put(id, tile)
    :remove(id) => :remove(id)
    :link(a, b) => :link(a, b)
    :unlink(a, b) => :unlink(a, b)
    :round => :round
  }
}

test "any history settles to the model's pattern" (
  settings: Settings,
  seed: u32,
  events: List<CloseEvent>,
) {
  var rng = random.new(seed)
  for plan in some_plans(settings, edit rng) {
    var trial = Trial.new(plan)
    for event in events { trial.apply(event.widened()) }
    _ = trial.wall.settle(1000)
    trial.expect_model()
  }
}

test "a busy network heals after each burst of damage" (settings: Settings, seed: u32) {
  var rng = random.new(seed)
  for plan in some_plans(settings, edit rng) {
    var trial = busy_trial(plan, edit rng)
    for _ in 0..3 {
      for _ in 0..=rng.below(8) { trial.apply(random_event(edit rng)) }
      _ = trial.wall.settle(1000)
      trial.expect_model()
    }
  }
}

test "distances are exact one round after their cap" (settings: Settings, seed: u32) {
  var rng = random.new(seed)
  var trial = busy_trial(full_plan(settings), edit rng)
  for _ in 0..=settings.cap { trial.wall.step() }
  starts = trial.world.marked(tile => tile.is_start)
  from_start = trial.plan.find_where(call => call is :distance(_, _)) else panic("no distance")
  expect trial.answers(from_start) == trial.world.distances(starts, settings.cap)
}

// The rest have what the small random networks never do: long distances, busy junctions and huge
// ids.

fn far_plan(cap: Int, seed: Int) -> Plan {
  [
    :starts,
    :ends,
    :own_id,
    :leaders(0, cap + 1, seed),
    :copy_nearest(2, 3, cap),
    :between(0, 1, 3, cap),
    :zones(0, 1, 5, cap),
    :distance(1, cap),
    :stripes(7, 2),
  ]
}

test "a large cap is kept to the hop" {
  var trial = Trial.new(far_plan(each(259, 260), 0))
  trial.apply(:put(0, start))
  trial.apply(:put(trial.add_tail(0, 260), end))
  _ = trial.wall.settle(1000)
  trial.expect_model()
}

test "a node hears all of its many neighbors" {
  var trial = Trial.new(far_plan(2, 0))
  for id in 0..=300 {
    trial.apply(:put(id, if id == 300 { end } else if id >= 290 { start } else { plain }))
    trial.apply(:link(0, id))
  }

  _ = trial.wall.settle(1000)
  trial.expect_model()
}

type FarCap = Int where 5 <= it <= 40

test "a branching network with ids of any size heals" (cap: FarCap, seed: u32) {
  var rng = random.new(seed)
  var trial = Trial.new(far_plan(cap, seed))
  var ids: List<Int> = [Int.min_value(), Int.max_value()]
  for _ in 0..100 { ids.push_unique((rng.below(2001) - 1000) <<% rng.below(54)) }
  for at, id in ids {
    trial.apply(:put(id, Tile {
      is_start: rng.below(4) == 0,
      is_end: rng.below(30) == 0,
      shade: 0,
    }))

    if at > 0 {
      trial.apply(:link(id, ids[if rng.below(6) == 0 { rng.below(at) } else { at - 1 }]))
    }
  }

  for _ in 0..2 {
    _ = trial.wall.settle(10_000)
    trial.expect_model()
    trial.apply(:link(ids[rng.below(ids.size)], ids[rng.below(ids.size)]))
    trial.apply(:remove(rng.choice(members(trial.answers(3))) else ids[0]))
  }
}
