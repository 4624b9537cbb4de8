import patterns { Hops, NotSettled, Number }
import ./helpers/refusals { error_text }
import ./helpers/letters { Letters, Lights, is_letter, line, numbers }

// A line of nodes that measure their distance from an S.
fn measuring(letters: Str, cap: Hops) -> (Lights, Number) {
  var recipe = Letters.new()
  distance = recipe.distance(recipe.marked(is_letter(_, 'S')), cap)
  look = recipe.solid('o')
  (line(recipe, look, letters), distance)
}

test "a distance spreads by one hop in each round, as far as its cap" {
  var (lights, distance) = measuring("S....", 3)
  for expected in ["-----", "0----", "01---", "012--", "0123-", "0123-"] {
    expect numbers(lights, distance) == expected
    lights.step()
  }
}

test "the nearest source counts, and a shortcut brings it nearer" {
  var (lights, distance) = measuring("S.......S", 9)
  expect lights.settle(99) == 5 and numbers(lights, distance) == "012343210"
  lights.link(0, 4)
  expect lights.settle(99) == 2 and numbers(lights, distance) == "012212210"
}

test "nodes that are cut off report no source" {
  var (lights, distance) = measuring("S....", 9)
  _ = lights.settle(99)
  match each(0..3) {
    0 => lights.unlink(1, 0)
    1 => lights.remove(0)
    else => lights.set_input(0, '.')
  }

  _ = lights.settle(10)
  expect numbers(lights, distance).ends_with("----")
}

test "a lost source takes as many rounds to forget as its cap, however many that is" {
  var (lights, distance) = measuring("S..", 100_000)
  _ = lights.settle(99)
  lights.remove(0)
  expect lights.settle(100_000) == 100_000 and numbers(lights, distance) == "--"
}

test "with a cap of 0, only sources have a distance" {
  var (lights, distance) = measuring(".S.", 0)
  expect lights.settle(99) == 1 and numbers(lights, distance) == "-0-"
}

test "settle stops at its limit, and can carry on" {
  var (lights, distance) = measuring("S....", 1 << 56)
  expect lights.settle(2) fails NotSettled { max_rounds: 2 }
  expect numbers(lights, distance) == "01---"
  expect lights.settle(3) == 3 and lights.settle(0) == 0
}

test "a call about a node that isn't there is refused" {
  var (lights, distance) = measuring("S.", 9)
  _ = lights.settle(99)
  expect lights.add(0, '.') fails :duplicate_node(0)
  expect lights.remove(7) fails :unknown_node(7)
  expect lights.set_input(7, 'S') fails :unknown_node(7)
  expect lights.link(0, 7) fails :unknown_node(7)
  expect lights.unlink(7, 0) fails :unknown_node(7)
  expect lights.number(distance, 7) fails :unknown_node(7)
  expect lights.neighbors(7) fails :unknown_node(7)
  expect lights.has(1) and not lights.has(7) and lights.neighbors(0) == [1]
  expect lights.settle(0) == 0 and numbers(lights, distance) == "01"
}

test "a network's errors say what was wrong" {
  var (lights, _) = measuring("S.....", 20)
  expect error_text(() => lights.remove(7)) == "the network has no node 7"
  expect error_text(() => lights.add(0, '.')) == "the network already has a node 0"
  expect error_text(() => _ = lights.settle(2))
    == "the network is still settling after max_rounds, which is 2"
}
