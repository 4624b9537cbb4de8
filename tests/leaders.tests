import patterns { Count }
import ./helpers/letters { Letters, Lights, is_letter, line, picture }

// Shows an L at each leader, on a line whose candidates are marked c.
fn electing(letters: Str, spacing: Count, seed: Int = 0) -> Lights {
  var recipe = Letters.new()
  leaders = recipe.leaders(recipe.marked(is_letter(_, 'c')), spacing, seed)
  look = recipe.only_in(recipe.solid('L'), leaders)
  var lights = line(recipe, look, letters)
  _ = lights.settle(100)
  lights
}

fn leaders(lights: Lights) -> List<Int> { lights.ids().filter(id => lights.value(id) == 'L') }

test "candidates both lead only if they're at least the spacing apart" {
  expect picture(electing("c..c", 3)) == "L..L"
  expect leaders(electing("c..c", 4)).size == 1
  expect picture(electing("ccc.c", 1)) == "LLL.L"
  expect picture(electing("....", 2)) == "...."
}

test "a long line of consecutive ids is spaced out in far fewer rounds than it has nodes" {
  chosen = leaders(electing("c".repeat(1000), 5))
  expect chosen[0] < 5 and chosen[chosen.size - 1] >= 995
  for at in 1..chosen.size { expect 5 <= chosen[at] - chosen[at - 1] <= 9 }
}

test "another seed chooses other leaders" {
  expect leaders(electing("c".repeat(60), 4, 1)) != leaders(electing("c".repeat(60), 4, 2))
}

test "each half of a torn network gets a leader, and one steps down when they're joined" {
  var lights = electing("cccccc", 20)
  whole = leaders(lights)
  expect whole.size == 1

  lights.unlink(2, 3)
  _ = lights.settle(100)
  [left, right] = leaders(lights) else panic("each half should have one leader")
  expect left <= 2 and right >= 3

  lights.link(2, 3)
  _ = lights.settle(100)
  expect leaders(lights) == whole
}

test "a lost leader is replaced" {
  var lights = electing("cccccc", 20)
  lights.link(0, 5)
  lights.remove(leaders(lights)[0])
  _ = lights.settle(100)
  expect leaders(lights).size == 1
}

// Lights 1 to 3 are candidates too, until they hear that they're near light 0.
fn electing_away_from_the_end(seed: Int) -> Lights {
  var recipe = Letters.new()
  candidates = recipe.outside(recipe.near(recipe.marked(is_letter(_, 'S')), 3))
  look = recipe.only_in(recipe.solid('L'), recipe.leaders(candidates, spacing: 1000, seed))
  line(recipe, look, "S.........")
}

test "a large spacing can delay a new network's first leader" {
  var lights = electing_away_from_the_end(seed: 3)
  for _ in 0..500 { lights.step() }
  expect leaders(lights).is_empty()
  expect 500 + lights.settle(1000) == 1009 and leaders(lights) == [6]

  var luckier = electing_away_from_the_end(seed: 0)
  expect luckier.settle(1000) == 6 and leaders(luckier) == [5]
}
