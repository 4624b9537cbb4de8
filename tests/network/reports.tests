// What a report, or `is_field_settled`, says is still settling.
import patterns { Progress }
import random
import ../helpers/coats { Coat, colors, run }
import ../helpers/letters { Letters, is_letter, line, members, settled_line }
import ../helpers/plans { Settings, Spacing, some_plans }
import ../helpers/trials { Trial, busy_trial, random_event }

test "a field settles before those that are built on it, and apart from the others" {
  var recipe = Letters.new()
  sources = recipe.marked(is_letter(_, 'S'))
  short = recipe.distance(sources, 1)
  long = recipe.distance(sources, 9)
  look = recipe.stripes(long, 9, ['o'])
  var lights = line(recipe, look, "S....")
  expect not lights.progress().is_settled(sources)

  for _ in 0..2 { lights.step() }
  progress = lights.progress()
  expect progress.is_settled(sources) and progress.is_settled(short)
  expect not progress.is_settled(long) and not progress.is_settled(look)
  expect progress.changing(long) == [2] and not lights.is_settled()

  for _ in 0..3 { lights.step() }
  expect lights.is_settled() and lights.progress().is_settled(look)
}

test "a field that looks still is settling while the numbers under it count up" {
  var recipe = Letters.new()
  look = recipe.stripes(recipe.distance(recipe.marked(is_letter(_, 'S')), 9), 1, ['o'])
  var lights = settled_line(recipe, look, "S..")
  lights.remove(0)
  progress = lights.progress()
  expect progress.changing(look).is_empty() and progress.settling(look) == [1, 2]
}

test "a change unsettles only the nodes that it can reach" {
  var recipe = Letters.new()
  sources = recipe.marked(is_letter(_, 'S'))
  depth = recipe.distance(sources, 2)
  leaders = recipe.leaders(sources, 2)
  look = recipe.solid('o')
  var lights = settled_line(recipe, look, ".........")
  lights.unlink(1, 2)
  expect lights.is_settled()

  lights.set_input(3, 'S')
  progress = lights.progress()
  expect progress.settling(sources) == [3]
  expect progress.settling(depth) == [2, 3, 4, 5]
  expect progress.settling(leaders) == [2, 3, 4, 5, 6, 7, 8]
  expect progress.is_settled(look)
}

test "a network with no nodes is settled" {
  var recipe = Letters.new()
  look = recipe.solid('o')
  lights = line(recipe, look, "")
  expect lights.is_settled() and lights.progress().is_settled(look)
}

test "a border is settling beside a node that's about to change" {
  var recipe = Letters.new()
  edge = recipe.border(recipe.marked(is_letter(_, 'S')))
  look = recipe.solid('o')
  var lights = settled_line(recipe, look, "SSSSS")
  lights.set_input(2, '.')
  progress = lights.progress()
  expect progress.changing(edge).is_empty() and progress.settling(edge) == [1, 2, 3]
}

fn first_number(a: Int, _b: Int) -> Int { a }
fn untinted(letter: Char, _amount: Int) -> Char { letter }
fn is_any(_number: Int) -> Bool { true }

test "a local piece is settling wherever any field that it reads is" {
  var recipe = Letters.new()
  all = recipe.everywhere()
  still = recipe.own_id()
  moving = recipe.distance(recipe.marked(is_letter(_, 'S')), 9)
  numbers = [
    recipe.calculate(moving, still, first_number),
    recipe.calculate(still, moving, first_number),
    recipe.choose(recipe.select(moving, is_any), still, still),
    recipe.choose(all, moving, still),
    recipe.choose(all, still, moving),
  ]

  paints = [
    recipe.tint(recipe.stripes(moving, 1, ['o']), still, untinted),
    recipe.tint(recipe.solid('o'), moving, untinted),
  ]

  var lights = settled_line(recipe, paints[0], "S...")
  lights.remove(0)
  progress = lights.progress()
  for field in numbers { expect progress.settling(field) == [1, 2, 3] }
  for field in paints { expect progress.settling(field) == [1, 2, 3] }
  expect progress.is_settled(still)
}

test "a piece that listens to neighbors is settling while a field that it reads looks still" {
  var recipe = Letters.new()
  all = recipe.everywhere()
  still = recipe.marked(is_letter(_, 'B'))
  moving = recipe.near(recipe.marked(is_letter(_, 'S')), 9)
  regions = [
    recipe.border(recipe.overlay(moving, still)),
    recipe.near(moving, 5),
    recipe.copy_nearest(moving, still, 5),
    recipe.copy_nearest(all, moving, 5),
    recipe.between(moving, still, 0, 5),
    recipe.between(still, moving, 0, 5),
    recipe.leaders(moving, 2),
  ]

  look = recipe.solid('o')
  var lights = settled_line(recipe, look, "S...B")
  lights.remove(0)
  earlier = copy lights
  progress = lights.progress()
  _ = lights.settle(99)
  for region in regions {
    expect progress.changing(region).is_empty() and progress.settling(region) == [1, 2, 3, 4]
    expect members(lights, region) != members(earlier, region)
  }
}

test "a route is settling as far as its cap from a new start" {
  var recipe = Letters.new()
  route = recipe.between(recipe.marked(is_letter(_, 'A')), recipe.marked(is_letter(_, 'B')), 0, 3)
  look = recipe.solid('o')
  var lights = settled_line(recipe, look, "...B..")
  lights.set_input(0, 'A')
  expect lights.progress().settling(route) == [0, 1, 2, 3]
  _ = lights.settle(99)
  expect members(lights, route) == "####.."
}

test "a broadcast is settling as far as its cap from a new source" {
  var recipe = Letters.new()
  owner = recipe.copy_nearest(recipe.own_id(), recipe.marked(is_letter(_, 'S')), 2)
  look = recipe.solid('o')
  var lights = settled_line(recipe, look, ".........")
  lights.set_input(4, 'S')
  progress = lights.progress()
  expect progress.changing(owner) == [4] and progress.settling(owner) == [2, 3, 4, 5, 6]
}

test "a piece is settling as far as its cap, however far that is" {
  length = each(300, 1100)
  cap = each(length - 1, 1 << 56)
  var recipe = Letters.new()
  starts = recipe.marked(is_letter(_, 'A'))
  ends = recipe.marked(is_letter(_, 'B'))
  numbers = [
    recipe.distance(starts, cap),
    recipe.copy_nearest(recipe.own_id(), starts, cap),
    recipe.zones(starts, ends, 3, cap),
  ]

  regions = [recipe.between(starts, ends, 0, cap), recipe.near(starts, cap)]
  look = recipe.solid('o')
  var lights = line(recipe, look, ".".repeat(length - 1) + "B")
  _ = lights.settle(length)
  lights.set_input(0, 'A')
  earlier = copy lights
  progress = lights.progress()
  _ = lights.settle(length)
  for field in numbers {
    expect progress.settling(field) == lights.ids()
    expect lights.ids().all(id => lights.number(field, id) != earlier.number(field, id))
  }

  for region in regions {
    expect progress.settling(region) == lights.ids()
    expect lights.ids().all(id => lights.is_in(region, id) != earlier.is_in(region, id))
  }
}

test "a report lists its nodes in order, whichever changed first" {
  var recipe = Letters.new()
  marks = recipe.marked(is_letter(_, 'S'))
  look = recipe.solid('o')
  var lights = settled_line(recipe, look, ".....")
  for id in [3, 1] { lights.set_input(id, 'S') }
  progress = lights.progress()
  expect progress.changing(marks) == [1, 3] and progress.settling(marks) == [1, 3]
}

test "the look is settling where a light waits, and what's built on it isn't" {
  var coat = Coat.new()
  edge = coat.recipe.border(coat.look)
  var lights = coat.network(dwell: 9)
  run(edit lights, 10)
  expect colors(lights) == "red red dark dark dark dark"
  progress = lights.progress()
  expect progress.settling(coat.look) == [12, 13, 14, 15] and progress.changing(coat.look) == [12]
  expect not progress.is_settled(coat.look)
  expect progress.is_settled(coat.depth) and progress.is_settled(edge)
  expect lights.ids().filter(id => lights.is_in(edge, id)) == [11, 12, 13, 14]

  run(edit lights, 4)
  expect lights.progress().is_settled(coat.look)
}

test "asked about one at a time, a coat's fields settle in turn" {
  var coat = Coat.new()
  halo = coat.recipe.near(coat.collar, 1)
  var lights = coat.network(dwell: 3)
  for round in 0..=10 {
    expect lights.is_field_settled(halo) == (round >= 2)
    expect lights.is_field_settled(coat.depth) == (round >= 6)
    expect lights.is_field_settled(coat.look) == (round >= 8)
    lights.step()
  }

  lights.unlink(12, 13)
  for round in 0..=22 {
    expect lights.is_field_settled(halo)
    expect lights.is_field_settled(coat.depth) == (round >= 18)
    expect lights.is_field_settled(coat.look) == (round >= 20)
    lights.step()
  }
}

// The rest run random recipes through random damage.

// Compares each field with an earlier copy of the trial, at the nodes where it was reported final.
fn Trial.expect_final(self, earlier: Trial, progress: Progress) {
  for at in 0..@plan.size {
    settling = @settling(progress, at)
    for id in @world.ids() {
      expect settling.has(id) or @reading(at, id) == earlier.reading(at, id)
    }
  }
}

test "what is reported final doesn't change in any later round" (settings: Settings, seed: u32) {
  var rng = random.new(seed)
  for plan in some_plans(settings, edit rng) {
    var trial = busy_trial(plan, edit rng)
    for _ in 0..rng.below(30) { trial.wall.step() }
    for _ in 0..rng.below(3) { trial.apply(random_event(edit rng)) }

    earlier = copy trial
    progress = trial.wall.progress()
    while not trial.wall.is_settled() {
      trial.wall.step()
      trial.expect_final(earlier, progress)
    }

    trial.expect_model()
    for at in 0..trial.plan.size { expect trial.settling(trial.wall.progress(), at).is_empty() }
  }
}

// On a busy network, nearly every node is settling for some reason, which hides a reason that the
// report overlooks. So this makes one change to a network at rest.
test "each round's report on a lone change is kept" (settings: Settings, seed: u32) {
  var rng = random.new(seed)
  for plan in some_plans(settings, edit rng) {
    var trial = busy_trial(plan, edit rng)
    _ = trial.wall.settle(1000)
    for _ in 0..8 {
      trial.apply(random_event(edit rng))
      var reports = List<(Trial, Progress)>()
      while not trial.wall.is_settled() {
        expect reports.size < 1000
        reports.push((trial, trial.wall.progress()))
        trial.wall.step()
        for (earlier, progress) in reports { trial.expect_final(earlier, progress) }
      }
    }
  }
}

test "a report's three answers agree, and foretell the next round" (settings: Settings, seed: u32) {
  var rng = random.new(seed)
  for plan in some_plans(settings, edit rng) {
    var trial = busy_trial(plan, edit rng)
    for _ in 0..12 {
      earlier = copy trial
      progress = trial.wall.progress()
      trial.wall.step()
      for at in 0..trial.plan.size {
        (changing, settling) = (trial.changing(progress, at), trial.settling(progress, at))
        expect trial.is_settled(progress, at) == settling.is_empty()
        expect changing.is_sorted() and settling.is_sorted()
        expect changing.all(id => settling.has(id))
        for id in trial.world.ids() {
          expect changing.has(id) or trial.reading(at, id) == earlier.reading(at, id)
        }
      }
    }
  }
}

test "a light shows nothing new once it's reported final, or in a round that wasn't foretold" (
  settings: Settings,
  seed: u32,
  dwell: Spacing,
) {
  var rng = random.new(seed)
  for plan in some_plans(settings, edit rng) {
    var trial = busy_trial(plan, edit rng, dwell)
    var finals = Map<Int, Int>()
    for _ in 0..30 {
      before = copy trial.wall
      progress = trial.wall.progress()
      settling = trial.settling(progress, trial.look)
      changing = trial.changing(progress, trial.look)
      expect changing.all(id => settling.has(id))
      trial.wall.step()
      for id in trial.wall.ids() {
        if not settling.has(id) { _ = finals.get_or_insert(id, before.value(id)) }
        if finals.get(id) is some(final) { expect trial.wall.value(id) == final }
        expect changing.has(id) or trial.wall.value(id) == before.value(id)
      }
    }
  }
}

test "asking about one field always agrees with a report" (
  settings: Settings,
  seed: u32,
  dwell: Spacing,
) {
  var rng = random.new(seed)
  for plan in some_plans(settings, edit rng) {
    var trial = busy_trial(plan, edit rng, dwell)

    // The changes are rare, so that some fields settle while others are still busy.
    for _ in 0..40 {
      progress = trial.wall.progress()
      for at in 0..trial.plan.size {
        expect trial.is_field_settled(at) == trial.is_settled(progress, at)
      }

      trial.apply(if rng.below(6) == 0 { random_event(edit rng) } else { :round })
    }
  }
}
