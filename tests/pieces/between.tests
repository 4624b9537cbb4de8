// The routes that `between` finds.
import patterns { Hops }
import ../helpers/letters { Letters, Lights, grid, grid_picture, is_letter, picture }

// Shows a # at each node between an A and a B.
fn joining(rows: [Str], slack: Hops, cap: Hops) -> Lights {
  var recipe = Letters.new()
  a = recipe.marked(is_letter(_, 'A'))
  b = recipe.marked(is_letter(_, 'B'))
  look = recipe.only_in(recipe.solid('#'), recipe.between(a, b, slack, cap))
  var lights = grid(recipe, look, rows)
  _ = lights.settle(99)
  lights
}

test "slack widens the region, and the cap limits a route's whole length" {
  expect picture(joining(["..A...B.."], 0, 20)) == "..#####.."
  expect picture(joining(["..A...B.."], 2, 20)) == ".#######."
  expect picture(joining(["..A...B.."], 2, 5)) == "..#####.."
  expect picture(joining(["..A...B.."], 2, 3)) == "........."
  expect picture(joining(["..A...B.."], 1 << 56, 1 << 56)) == "#########"
}

test "a route goes round a hole, and vanishes when there's no way through" {
  var lights = joining([".....", "A...B", "....."], 0, 20)
  expect grid_picture(lights, 5, 3) == [".....", "#####", "....."]

  for id in [2, 102] { lights.remove(id) }
  _ = lights.settle(99)
  expect grid_picture(lights, 5, 3) == [".. ..", "## ##", "#####"]

  lights.remove(202)
  _ = lights.settle(99)
  expect grid_picture(lights, 5, 3) == [".. ..", ".. ..", ".. .."]
}

test "a route isn't cut where it passes near another start" {
  lights = joining(["A.....B", "     A "], 0, 20)
  expect grid_picture(lights, 7, 2) == ["#######", "     # "]
}
