// What one round does, and how `settle` runs them.
import patterns { NotSettled }
import random
import ../helpers/letters { Letters, line, measuring, numbers, picture }
import ../helpers/plans { Settings, Tile, some_plans }
import ../helpers/trials { Event, busy_trial, random_event }
import ../helpers/values { own_value }

test "a node is blank until its first round" {
  var recipe = Letters.new()
  look = recipe.painted(own_value)
  var lights = line(recipe, look, "abc")
  expect picture(lights) == "..."
  lights.step()
  expect picture(lights) == "abc"
  expect lights.value(3) fails :unknown_node(3)
}

test "settle stops at its limit, and can carry on" {
  var (lights, distance) = measuring("S....", 1 << 56)
  expect lights.settle(2) fails NotSettled { max_rounds: 2 }
  expect numbers(lights, distance) == "01---"
  expect lights.settle(3) == 3 and lights.settle(0) == 0
}

test "settle runs the rounds that step would, up to its limit" (settings: Settings, seed: u32) {
  var rng = random.new(seed)
  for plan in some_plans(settings, edit rng) {
    var trial = busy_trial(plan, edit rng)
    var stepped = copy trial
    max_rounds = rng.below(30)
    var rounds = 0
    while rounds < max_rounds and not stepped.wall.is_settled() {
      stepped.wall.step()
      rounds += 1
    }

    if stepped.wall.is_settled() {
      expect trial.wall.settle(max_rounds) == rounds
    } else {
      expect trial.wall.settle(max_rounds) fails NotSettled { max_rounds }
    }

    expect trial.wall.is_settled() == stepped.wall.is_settled()
    for id in trial.world.ids() { expect trial.readings(id) == stepped.readings(id) }
  }
}

test "news travels at most one hop in a round" (settings: Settings, seed: u32, tile: Tile) {
  var rng = random.new(seed)
  for plan in some_plans(settings, edit rng) {
    var trial = busy_trial(plan, edit rng)
    changed = rng.choice(trial.world.ids()) else continue
    var twin = copy trial
    twin.apply(:put(changed, tile))
    for hops in 0..6 {
      trial.wall.step()
      twin.wall.step()
      reached = trial.world.distances([changed], hops)
      for id in trial.world.ids() {
        expect reached.has(id) or twin.readings(id) == trial.readings(id)
      }
    }
  }
}

test "damage shows after a round, and then spreads a hop at a time" (
  settings: Settings,
  seed: u32,
) {
  var rng = random.new(seed)
  for plan in some_plans(settings, edit rng) {
    var trial = busy_trial(plan, edit rng)
    damaged = rng.choice(trial.world.ids()) else continue
    other = rng.choice(trial.world.ids()) else continue
    neighbors = trial.world.neighbors(damaged)
    cut_off = rng.choice(neighbors) else continue
    var twin = copy trial
    (event, touched): (Event, List<Int>) = match rng.below(3) {
      0 => (:link(damaged, other), [damaged, other])
      1 => (:unlink(damaged, cut_off), [damaged, cut_off])
      else => (:remove(damaged), neighbors)
    }

    twin.apply(event)
    for id in twin.world.ids() { expect twin.readings(id) == trial.readings(id) }
    for hops in 0..4 {
      trial.wall.step()
      twin.wall.step()
      reached = twin.world.distances(touched, hops)
      for id in twin.world.ids() {
        expect reached.has(id) or twin.readings(id) == trial.readings(id)
      }
    }
  }
}

test "skipping quiet nodes makes no difference in any round" (settings: Settings, seed: u32) {
  var rng = random.new(seed)
  for plan in some_plans(settings, edit rng) {
    var trial = busy_trial(plan, edit rng)
    var restless = copy trial
    for _ in 0..40 {
      event: Event = if rng.below(2) == 0 { :round } else { random_event(edit rng) }

      // Setting a node's input makes it update in the next round, even if the input is the same.
      for id, tile in trial.world.tiles { restless.wall.set_input(id, tile) }
      trial.apply(event)
      restless.apply(event)
      for id in trial.world.ids() { expect restless.readings(id) == trial.readings(id) }
    }
  }
}
