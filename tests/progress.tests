import ./helpers/letters { Letters, is_letter, line, members, settled_line }

test "a field settles before those that are built on it, and apart from the others" {
  var recipe = Letters.new()
  sources = recipe.marked(is_letter(_, 'S'))
  short = recipe.distance(sources, 1)
  long = recipe.distance(sources, 9)
  look = recipe.stripes(long, 9, ['o'])
  var lights = line(recipe, look, "S....")
  expect not lights.progress().is_settled(sources)

  for _ in 0..2 { lights.step() }
  progress = lights.progress()
  expect progress.is_settled(sources) and progress.is_settled(short)
  expect not progress.is_settled(long) and not progress.is_settled(look)
  expect progress.changing(long) == [2] and not lights.is_settled()

  for _ in 0..3 { lights.step() }
  expect lights.is_settled() and lights.progress().is_settled(look)
}

test "a field that looks still is settling while the numbers under it count up" {
  var recipe = Letters.new()
  look = recipe.stripes(recipe.distance(recipe.marked(is_letter(_, 'S')), 9), 1, ['o'])
  var lights = settled_line(recipe, look, "S..")
  lights.remove(0)
  progress = lights.progress()
  expect progress.changing(look).is_empty() and progress.settling(look) == [1, 2]
}

test "a change unsettles only the nodes that it can reach" {
  var recipe = Letters.new()
  sources = recipe.marked(is_letter(_, 'S'))
  depth = recipe.distance(sources, 2)
  leaders = recipe.leaders(sources, 2)
  look = recipe.solid('o')
  var lights = settled_line(recipe, look, ".........")
  lights.unlink(1, 2)
  expect lights.is_settled()

  lights.set_input(3, 'S')
  progress = lights.progress()
  expect progress.settling(sources) == [3]
  expect progress.settling(depth) == [2, 3, 4, 5]
  expect progress.settling(leaders) == [2, 3, 4, 5, 6, 7, 8]
  expect progress.is_settled(look)
}

test "a network with no nodes is settled" {
  var recipe = Letters.new()
  look = recipe.solid('o')
  lights = line(recipe, look, "")
  expect lights.is_settled() and lights.progress().is_settled(look)
}

test "a border is settling beside a node that's about to change" {
  var recipe = Letters.new()
  edge = recipe.border(recipe.marked(is_letter(_, 'S')))
  look = recipe.solid('o')
  var lights = settled_line(recipe, look, "SSSSS")
  lights.set_input(2, '.')
  progress = lights.progress()
  expect progress.changing(edge).is_empty() and progress.settling(edge) == [1, 2, 3]
}

fn first_number(a: Int, _b: Int) -> Int { a }
fn untinted(letter: Char, _amount: Int) -> Char { letter }
fn is_any(_number: Int) -> Bool { true }

test "a local piece is settling wherever any field that it reads is" {
  var recipe = Letters.new()
  all = recipe.everywhere()
  still = recipe.own_id()
  moving = recipe.distance(recipe.marked(is_letter(_, 'S')), 9)
  numbers = [
    recipe.calculate(moving, still, first_number),
    recipe.calculate(still, moving, first_number),
    recipe.choose(recipe.select(moving, is_any), still, still),
    recipe.choose(all, moving, still),
    recipe.choose(all, still, moving),
  ]

  paints = [
    recipe.tint(recipe.stripes(moving, 1, ['o']), still, untinted),
    recipe.tint(recipe.solid('o'), moving, untinted),
  ]

  var lights = settled_line(recipe, paints[0], "S...")
  lights.remove(0)
  progress = lights.progress()
  for field in numbers { expect progress.settling(field) == [1, 2, 3] }
  for field in paints { expect progress.settling(field) == [1, 2, 3] }
  expect progress.is_settled(still)
}

test "a piece that listens to neighbors is settling while a field that it reads looks still" {
  var recipe = Letters.new()
  all = recipe.everywhere()
  still = recipe.marked(is_letter(_, 'B'))
  moving = recipe.near(recipe.marked(is_letter(_, 'S')), 9)
  regions = [
    recipe.border(recipe.overlay(moving, still)),
    recipe.near(moving, 5),
    recipe.copy_nearest(moving, still, 5),
    recipe.copy_nearest(all, moving, 5),
    recipe.between(moving, still, 0, 5),
    recipe.between(still, moving, 0, 5),
    recipe.leaders(moving, 2),
  ]

  look = recipe.solid('o')
  var lights = settled_line(recipe, look, "S...B")
  lights.remove(0)
  earlier = copy lights
  progress = lights.progress()
  _ = lights.settle(99)
  for region in regions {
    expect progress.changing(region).is_empty() and progress.settling(region) == [1, 2, 3, 4]
    expect members(lights, region) != members(earlier, region)
  }
}

test "a route is settling as far as its cap from a new start" {
  var recipe = Letters.new()
  route = recipe.between(recipe.marked(is_letter(_, 'A')), recipe.marked(is_letter(_, 'B')), 0, 3)
  look = recipe.solid('o')
  var lights = settled_line(recipe, look, "...B..")
  lights.set_input(0, 'A')
  expect lights.progress().settling(route) == [0, 1, 2, 3]
  _ = lights.settle(99)
  expect members(lights, route) == "####.."
}

test "a broadcast is settling as far as its cap from a new source" {
  var recipe = Letters.new()
  owner = recipe.copy_nearest(recipe.own_id(), recipe.marked(is_letter(_, 'S')), 2)
  look = recipe.solid('o')
  var lights = settled_line(recipe, look, ".........")
  lights.set_input(4, 'S')
  progress = lights.progress()
  expect progress.changing(owner) == [4] and progress.settling(owner) == [2, 3, 4, 5, 6]
}

test "a piece is settling as far as its cap, however far that is" {
  length = each(300, 1100)
  cap = each(length - 1, 1 << 56)
  var recipe = Letters.new()
  starts = recipe.marked(is_letter(_, 'A'))
  ends = recipe.marked(is_letter(_, 'B'))
  numbers = [
    recipe.distance(starts, cap),
    recipe.copy_nearest(recipe.own_id(), starts, cap),
    recipe.zones(starts, ends, 3, cap),
  ]

  regions = [recipe.between(starts, ends, 0, cap), recipe.near(starts, cap)]
  look = recipe.solid('o')
  var lights = line(recipe, look, ".".repeat(length - 1) + "B")
  _ = lights.settle(length)
  lights.set_input(0, 'A')
  earlier = copy lights
  progress = lights.progress()
  _ = lights.settle(length)
  for field in numbers {
    expect progress.settling(field) == lights.ids()
    expect lights.ids().all(id => lights.number(field, id) != earlier.number(field, id))
  }

  for region in regions {
    expect progress.settling(region) == lights.ids()
    expect lights.ids().all(id => lights.is_in(region, id) != earlier.is_in(region, id))
  }
}

test "a report lists its nodes in order, whichever changed first" {
  var recipe = Letters.new()
  marks = recipe.marked(is_letter(_, 'S'))
  look = recipe.solid('o')
  var lights = settled_line(recipe, look, ".....")
  for id in [3, 1] { lights.set_input(id, 'S') }
  progress = lights.progress()
  expect progress.changing(marks) == [1, 3] and progress.settling(marks) == [1, 3]
}
