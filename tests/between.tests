import patterns { Count, Hops }
import ./helpers/letters {
  Letters, Lights, grid, grid_picture, is_letter, numbers, picture, settled_line,
}

// Shows a # at each node between an A and a B.
fn joining(rows: [Str], slack: Hops, cap: Hops) -> Lights {
  var recipe = Letters.new()
  a = recipe.marked(is_letter(_, 'A'))
  b = recipe.marked(is_letter(_, 'B'))
  look = recipe.only_in(recipe.solid('#'), recipe.between(a, b, slack, cap))
  var lights = grid(recipe, look, rows)
  _ = lights.settle(99)
  lights
}

test "slack widens the region, and the cap limits a route's whole length" {
  expect picture(joining(["..A...B.."], 0, 20)) == "..#####.."
  expect picture(joining(["..A...B.."], 2, 20)) == ".#######."
  expect picture(joining(["..A...B.."], 2, 5)) == "..#####.."
  expect picture(joining(["..A...B.."], 2, 3)) == "........."
  expect picture(joining(["..A...B.."], 1 << 56, 1 << 56)) == "#########"
}

test "a route goes round a hole, and vanishes when there's no way through" {
  var lights = joining([".....", "A...B", "....."], 0, 20)
  expect grid_picture(lights, 5, 3) == [".....", "#####", "....."]

  for id in [2, 102] { lights.remove(id) }
  _ = lights.settle(99)
  expect grid_picture(lights, 5, 3) == [".. ..", "## ##", "#####"]

  lights.remove(202)
  _ = lights.settle(99)
  expect grid_picture(lights, 5, 3) == [".. ..", ".. ..", ".. .."]
}

test "a route isn't cut where it passes near another start" {
  lights = joining(["A.....B", "     A "], 0, 20)
  expect grid_picture(lights, 7, 2) == ["#######", "     # "]
}

fn zones(letters: Str, count: Count) -> Text {
  var recipe = Letters.new()
  a = recipe.marked(is_letter(_, 'A'))
  zone = recipe.zones(a, recipe.marked(is_letter(_, 'B')), count, 20)
  look = recipe.solid('o')
  numbers(settled_line(recipe, look, letters), zone)
}

test "zones keep their proportions at any length" {
  expect zones("A.B", 3) == "012"
  expect zones("A....B", 3) == "001122"
  expect zones("A..........B", 3) == "000011112222"
  expect zones("A..B", 1) == "0000"
  expect zones("A...", 3) == "----"
}

test "zones drift back behind a landmark, unless the route masks them" {
  var recipe = Letters.new()
  starts = recipe.marked(is_letter(_, 'A'))
  ends = recipe.marked(is_letter(_, 'B'))
  bands = recipe.zones(starts, ends, count: 3, cap: 30)
  masked = recipe.only_in(bands, recipe.between(starts, ends, slack: 0, cap: 30))
  look = recipe.solid('o')
  lights = settled_line(recipe, look, "........A....B........")
  expect numbers(lights, bands) == "1110000000112222211111"
  expect numbers(lights, masked) == "--------001122--------"
}

test "a node that is both landmarks is between them, and in the first zone" {
  var recipe = Letters.new()
  both = recipe.marked(is_letter(_, 'X'))
  zone = recipe.zones(both, both, 1 << 56, 0)
  look = recipe.only_in(recipe.solid('#'), recipe.between(both, both, 0, 9))
  lights = settled_line(recipe, look, ".X.")
  expect picture(lights) == ".#." and numbers(lights, zone) == "-0-"
}
