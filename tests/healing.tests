// Runs recipes through random damage, and compares them with the model. One recipe has every kind
// of piece, and the others are composed at random.
import patterns { NotSettled }
import random
import ./helpers/plans { Settings, Tile, full_plan, some_plans }
import ./helpers/trials { Event, Trial, busy_trial, random_event }

// An Event with so few ids that generated ones often name the same node.
type Id = Int where -2 <= it < 22
type CloseEvent = put(Id, Tile) | remove(Id) | link(Id, Id) | unlink(Id, Id) | round

fn CloseEvent.widened(self) -> Event {
  match self {
    :put(id, tile) => :put(id, tile)
    :remove(id) => :remove(id)
    :link(a, b) => :link(a, b)
    :unlink(a, b) => :unlink(a, b)
    :round => :round
  }
}

test "any history settles to the model's pattern" (
  settings: Settings,
  seed: u32,
  events: List<CloseEvent>,
) {
  var rng = random.new(seed)
  for plan in some_plans(settings, edit rng) {
    var trial = Trial.new(plan)
    for event in events { trial.apply(event.widened()) }
    _ = trial.wall.settle(1000)
    trial.expect_model()
  }
}

test "a busy network heals after each burst of damage" (settings: Settings, seed: u32) {
  var rng = random.new(seed)
  for plan in some_plans(settings, edit rng) {
    var trial = busy_trial(plan, edit rng)
    for _ in 0..3 {
      for _ in 0..=rng.below(8) { trial.apply(random_event(edit rng)) }
      _ = trial.wall.settle(1000)
      trial.expect_model()
    }
  }
}

test "distances are exact one round after their cap" (settings: Settings, seed: u32) {
  var rng = random.new(seed)
  var trial = busy_trial(full_plan(settings), edit rng)
  for _ in 0..=settings.cap { trial.wall.step() }
  starts = trial.world.marked(tile => tile.is_start)
  from_start = trial.plan.find_where(call => call is :distance(_, _)) else panic("no distance")
  expect trial.answers(from_start) == trial.world.distances(starts, settings.cap)
}

test "news travels at most one hop in a round" (settings: Settings, seed: u32, tile: Tile) {
  var rng = random.new(seed)
  for plan in some_plans(settings, edit rng) {
    var trial = busy_trial(plan, edit rng)
    changed = rng.choice(trial.world.ids()) else continue
    var twin = copy trial
    twin.apply(:put(changed, tile))
    for hops in 0..6 {
      trial.wall.step()
      twin.wall.step()
      reached = trial.world.distances([changed], hops)
      for id in trial.world.ids() {
        expect reached.has(id) or twin.readings(id) == trial.readings(id)
      }
    }
  }
}

test "damage shows after a round, and then spreads a hop at a time" (
  settings: Settings,
  seed: u32,
) {
  var rng = random.new(seed)
  for plan in some_plans(settings, edit rng) {
    var trial = busy_trial(plan, edit rng)
    damaged = rng.choice(trial.world.ids()) else continue
    other = rng.choice(trial.world.ids()) else continue
    neighbors = trial.world.neighbors(damaged)
    cut_off = rng.choice(neighbors) else continue
    var twin = copy trial
    (event, touched): (Event, List<Int>) = match rng.below(3) {
      0 => (:link(damaged, other), [damaged, other])
      1 => (:unlink(damaged, cut_off), [damaged, cut_off])
      else => (:remove(damaged), neighbors)
    }

    twin.apply(event)
    for id in twin.world.ids() { expect twin.readings(id) == trial.readings(id) }
    for hops in 0..4 {
      trial.wall.step()
      twin.wall.step()
      reached = twin.world.distances(touched, hops)
      for id in twin.world.ids() {
        expect reached.has(id) or twin.readings(id) == trial.readings(id)
      }
    }
  }
}

test "skipping quiet nodes makes no difference in any round" (settings: Settings, seed: u32) {
  var rng = random.new(seed)
  for plan in some_plans(settings, edit rng) {
    var trial = busy_trial(plan, edit rng)
    var restless = copy trial
    for _ in 0..40 {
      event: Event = if rng.below(2) == 0 { :round } else { random_event(edit rng) }

      // Setting a node's input makes it update in the next round, even if the input is the same.
      for id, tile in trial.world.tiles { restless.wall.set_input(id, tile) }
      trial.apply(event)
      restless.apply(event)
      for id in trial.world.ids() { expect restless.readings(id) == trial.readings(id) }
    }
  }
}

test "settle runs the rounds that step would, up to its limit" (settings: Settings, seed: u32) {
  var rng = random.new(seed)
  for plan in some_plans(settings, edit rng) {
    var trial = busy_trial(plan, edit rng)
    var stepped = copy trial
    max_rounds = rng.below(30)
    var rounds = 0
    while rounds < max_rounds and not stepped.wall.is_settled() {
      stepped.wall.step()
      rounds += 1
    }

    if stepped.wall.is_settled() {
      expect trial.wall.settle(max_rounds) == rounds
    } else {
      expect trial.wall.settle(max_rounds) fails NotSettled { max_rounds }
    }

    expect trial.wall.is_settled() == stepped.wall.is_settled()
    for id in trial.world.ids() { expect trial.readings(id) == stepped.readings(id) }
  }
}
