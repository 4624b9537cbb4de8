// A light shows a new value only once it has lasted, on a network or a device.
import patterns { Dwell, Network, NotSettled }
import random
import ../helpers/coats { Coat, Light, colors, device_colors, run, step }
import ../helpers/looks { shown }
import ../helpers/plans { Settings, Spacing, some_plans }
import ../helpers/swarms { Swarm, readings }
import ../helpers/trials { Event, Trial, blank, busy_trial, random_event, random_line }

test "a coat's stripes show later than its depths" {
  coat = Coat.new()
  var lights = coat.network(dwell: 3)
  run(edit lights, 2)
  expect colors(lights) == "dark dark dark dark dark dark"
  run(edit lights, 1)
  expect colors(lights) == "red dark dark dark dark dark"
  expect lights.ids().map(id => lights.number(coat.depth, id)) == [0, 1, 2, none, none, none]
  run(edit lights, 2)
  expect colors(lights) == "red red gold dark dark dark"
  run(edit lights, 3)
  expect colors(lights) == "red red gold gold red red"
}

test "a cut coat keeps its stripes until it goes dark" {
  coat = Coat.new()
  var lights = coat.network(dwell: 3)
  run(edit lights, 10)
  lights.unlink(12, 13)
  for round in 1..=30 {
    lights.step()
    if round == 1 {
      expect lights.ids().map(id => lights.number(coat.depth, id)) == [0, 1, 2, 5, 4, 5]
    }

    expect colors(lights) == match round {
      1..=18 => "red red gold gold red red"
      19 => "red red gold dark red dark"
      else => "red red gold dark dark dark"
    }
  }
}

// Takes and returns words. A dash is a look of none, and the blank is dark.
fn words_shown(looks: Str, dwell: Dwell) -> Text {
  inputs: List<Text?> = looks.words().map(word => if word == "-" { none } else { "{word}" })
  shown<Text>(inputs, "dark", dwell).join(" ")
}

test "a value that's interrupted starts its count again" {
  expect words_shown("red red red gold gold red gold gold gold", 3)
    == "dark dark red red red red red red gold"

  expect words_shown("red red red gold blue blue gold gold blue blue blue", 3)
    == "dark dark red red red red red red red red blue"
}

test "no look is the same as a look of the blank" {
  expect words_shown("red red red - dark -", 3) == "dark dark red red red dark"
}

test "a light that's removed and added again waits like a new one" {
  var lights = Coat.new().network(dwell: 3)
  run(edit lights, 10)
  lights.remove(15)
  lights.add(15, false)
  lights.link(14, 15)
  for _ in 0..3 {
    expect colors(lights) == "red red gold gold red dark"
    lights.step()
  }

  expect colors(lights) == "red red gold gold red red"
}

test "a light that's removed while it waits takes its count and its old value with it" {
  var lights = Coat.new().network(dwell: 3)
  run(edit lights, 10)
  lights.set_input(12, true)
  run(edit lights, 2)
  expect lights.value(12) == :gold
  lights.remove(12)
  lights.add(12, true)
  for _ in 0..3 {
    expect lights.value(12) == :dark
    lights.step()
  }

  expect lights.value(12) == :red
}

test "a network isn't settled until its lights show their values" {
  var lights = Coat.new().network(dwell: 3)
  expect lights.settle(7) fails NotSettled { max_rounds: 7 }
  expect colors(lights) == "red red gold gold red dark" and not lights.is_settled()
  expect lights.settle(1) == 1
  expect colors(lights) == "red red gold gold red red" and lights.is_settled()
}

test "a light whose value goes back to the one that it shows has nothing to wait for" {
  coat = Coat.new()
  var light = Network.new(coat.recipe, coat.look, :dark, dwell: Int.max_value())
  light.add(10, true)
  expect light.settle(100) fails NotSettled { .. }
  light.set_input(10, false)
  expect light.settle(100) == 1 and light.value(10) == :dark
}

test "a line with a dwell shows what a network does, and sends what it would with none" {
  coat = Coat.new()
  var line = coat.line(dwell: 3), lights = coat.network(dwell: 3)
  var plain = List.filled_by(6, at => Light.new(coat.recipe, coat.look, :dark, 10 + at, at == 0, 1))
  for round in 1..=40 {
    cut = if round > 10 { some(3) } else { none }
    if round == 11 { lights.unlink(12, 13) }
    _ = step(edit line, cut)
    _ = step(edit plain, cut)
    lights.step()
    for at, light in line {
      expect light.value() == lights.value(10 + at)
      expect light.number(coat.depth) == lights.number(coat.depth, 10 + at)
      expect light.packet() == plain[at].packet()
    }
  }

  expect device_colors(line) == "red red gold dark dark dark"
}

test "devices with different dwells hear each other" {
  coat = Coat.new()
  var line = coat.line(dwell: 3)
  line[5] = coat.light(15, dwell: 1)
  for _ in 0..6 { _ = step(edit line) }
  expect device_colors(line) == "red red gold gold dark red"
}

test "a tick reports that a value is shown, and not that one is waiting" {
  var light = Coat.new().light(10, is_collar: true, dwell: 4)
  expect List.filled_by(5, _ => (light.tick(), light.value()))
    == [(true, :dark), (false, :dark), (false, :dark), (true, :red), (false, :red)]
}

// The rest run recipes with a dwell through random damage. The model remembers every value that
// each light has had on a network with no dwell, and looks back over them.

data Memory { values: List<Int> = [], shown: Int = blank }

fn Memory.add(edit self, value: Int, dwell: Spacing) {
  @values.push(value)
  if @values.last_items(dwell).count(had => had == value) == dwell { @shown = value }
}

// A network with no dwell, and a network and some devices that have one.
data Triplets {
  dwell: Spacing,
  prompt: Trial,
  delayed: Trial,
  swarm: Swarm,
  memories: Map<Int, Memory> = Map(),
}

fn Triplets.apply(edit self, event: Event, edit rng: random.Rng) {
  earlier = copy @delayed
  had_news = not @prompt.wall.is_settled()
  @prompt.apply(event)
  @delayed.apply(event)
  has_changed = @swarm.follow(@prompt, event, edit rng)
  match event {
    :put(id, _) => if not @memories.has(id) { @memories[id] = Memory {} }
    :remove(id) => @memories.swap_remove(id)
    :link(_, _) | :unlink(_, _) => {}
    :round => {
      for id, edit memory in @memories { memory.add(@prompt.wall.value(id), @dwell) }
      shows_more = @memories.any((id, memory) => memory.shown != earlier.wall.value(id))
      expect has_changed == (had_news or shows_more)
    }
  }

  @expect_memories()
}

fn Triplets.expect_memories(self) {
  for id, memory in @memories {
    var expected = @prompt.readings(id)
    expected[@prompt.look] = if memory.shown == blank { none } else { memory.shown }
    expect @delayed.readings(id) == expected and readings(@prompt, @swarm.devices[id]) == expected
  }

  waiting = @prompt.wall.ids().filter(id => @memories[id].shown != @prompt.wall.value(id))
  expect @delayed.wall.is_settled() == (@prompt.wall.is_settled() and waiting.is_empty())

  (report, plain) = (@delayed.wall.progress(), @prompt.wall.progress())
  for at in 0..@prompt.plan.size {
    settling = @prompt.settling(plain, at)
    if at == @prompt.look {
      expect Set.of(@delayed.settling(report, at)) == Set.of(settling + waiting)
    } else {
      expect @delayed.settling(report, at) == settling
      expect @delayed.changing(report, at) == @prompt.changing(plain, at)
    }
  }
}

test "lights take just the values that last, and nothing else is delayed" (
  settings: Settings,
  seed: u32,
  dwell: Spacing,
) {
  var rng = random.new(seed)
  plan = rng.choice(some_plans(settings, edit rng)) else panic("there are no plans")
  (prompt, delayed) = (Trial.new(plan), Trial.new(plan, dwell))
  var all = Triplets { dwell, prompt, delayed, swarm: Swarm { dwell } }
  for event in random_line(edit rng) { all.apply(event, edit rng) }
  for _ in 0..80 {
    event: Event = if rng.below(3) == 0 { :round } else { random_event(edit rng) }
    all.apply(event, edit rng)
  }

  while not all.delayed.wall.is_settled() { all.apply(:round, edit rng) }
  all.apply(:round, edit rng)
  all.delayed.expect_model()
}

test "with a dwell, settle runs the rounds that step would, and leaves no scar" (
  settings: Settings,
  seed: u32,
  dwell: Spacing,
) {
  var rng = random.new(seed)
  for plan in some_plans(settings, edit rng) {
    var trial = busy_trial(plan, edit rng, dwell)
    var stepped = copy trial, rounds = 0
    while not stepped.wall.is_settled() {
      stepped.wall.step()
      rounds += 1
    }

    max_rounds = rng.below(rounds + 1)
    if max_rounds < rounds {
      expect trial.wall.settle(max_rounds) fails NotSettled { max_rounds }
      expect trial.wall.settle(1000) == rounds - max_rounds
    } else {
      expect trial.wall.settle(max_rounds) == rounds
    }

    trial.expect_model()
  }
}
