// Runs recipes with a dwell through random damage. The model remembers every value that each light
// has had on a network with no dwell, and looks back over them.
import patterns { NotSettled }
import random
import ./helpers/plans { Settings, Spacing, some_plans }
import ./helpers/swarms { Swarm, readings }
import ./helpers/trials { Event, Trial, blank, busy_trial, random_event, random_line }

data Memory { values: List<Int> = [], shown: Int = blank }

fn Memory.add(edit self, value: Int, dwell: Spacing) {
  @values.push(value)
  if @values.last_items(dwell).count(had => had == value) == dwell { @shown = value }
}

// A network with no dwell, and a network and some devices that have one.
data Triplets {
  dwell: Spacing,
  prompt: Trial,
  delayed: Trial,
  swarm: Swarm,
  memories: Map<Int, Memory> = Map(),
}

fn Triplets.apply(edit self, event: Event, edit rng: random.Rng) {
  earlier = copy @delayed
  had_news = not @prompt.wall.is_settled()
  @prompt.apply(event)
  @delayed.apply(event)
  has_changed = @swarm.follow(@prompt, event, edit rng)
  match event {
    :put(id, _) => if not @memories.has(id) { @memories[id] = Memory {} }
    :remove(id) => @memories.swap_remove(id)
    :link(_, _) | :unlink(_, _) => {}
    :round => {
      for id, edit memory in @memories { memory.add(@prompt.wall.value(id), @dwell) }
      shows_more = @memories.any((id, memory) => memory.shown != earlier.wall.value(id))
      expect has_changed == (had_news or shows_more)
    }
  }

  @expect_memories()
}

fn Triplets.expect_memories(self) {
  for id, memory in @memories {
    var expected = @prompt.readings(id)
    expected[@prompt.look] = if memory.shown == blank { none } else { memory.shown }
    expect @delayed.readings(id) == expected and readings(@prompt, @swarm.devices[id]) == expected
  }

  waiting = @prompt.wall.ids().filter(id => @memories[id].shown != @prompt.wall.value(id))
  expect @delayed.wall.is_settled() == (@prompt.wall.is_settled() and waiting.is_empty())

  (report, plain) = (@delayed.wall.progress(), @prompt.wall.progress())
  for at in 0..@prompt.plan.size {
    settling = @prompt.settling(plain, at)
    if at == @prompt.look {
      expect Set.of(@delayed.settling(report, at)) == Set.of(settling + waiting)
    } else {
      expect @delayed.settling(report, at) == settling
      expect @delayed.changing(report, at) == @prompt.changing(plain, at)
    }
  }
}

test "lights take just the values that last, and nothing else is delayed" (
  settings: Settings,
  seed: u32,
  dwell: Spacing,
) {
  var rng = random.new(seed)
  plan = rng.choice(some_plans(settings, edit rng)) else panic("there are no plans")
  (prompt, delayed) = (Trial.new(plan), Trial.new(plan, dwell))
  var all = Triplets { dwell, prompt, delayed, swarm: Swarm { dwell } }
  for event in random_line(edit rng) { all.apply(event, edit rng) }
  for _ in 0..80 {
    event: Event = if rng.below(3) == 0 { :round } else { random_event(edit rng) }
    all.apply(event, edit rng)
  }

  while not all.delayed.wall.is_settled() { all.apply(:round, edit rng) }
  all.apply(:round, edit rng)
  all.delayed.expect_model()
}

test "with a dwell, settle runs the rounds that step would, and leaves no scar" (
  settings: Settings,
  seed: u32,
  dwell: Spacing,
) {
  var rng = random.new(seed)
  for plan in some_plans(settings, edit rng) {
    var trial = busy_trial(plan, edit rng, dwell)
    var stepped = copy trial, rounds = 0
    while not stepped.wall.is_settled() {
      stepped.wall.step()
      rounds += 1
    }

    max_rounds = rng.below(rounds + 1)
    if max_rounds < rounds {
      expect trial.wall.settle(max_rounds) fails NotSettled { max_rounds }
      expect trial.wall.settle(1000) == rounds - max_rounds
    } else {
      expect trial.wall.settle(max_rounds) == rounds
    }

    trial.expect_model()
  }
}
