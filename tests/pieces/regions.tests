// The pieces that make regions, masks and layers, such as `near`, `border` and `overlay`.
import ../helpers/letters { Letters, is_letter, members, picture, settled_line }
import ../helpers/plans { is_even }
import ../helpers/values { own_value }

test "regions overlap, join and invert" {
  var recipe = Letters.new()
  near_a = recipe.near(recipe.marked(is_letter(_, 'A')), 2)
  near_b = recipe.near(recipe.marked(is_letter(_, 'B')), 1)
  both = recipe.only_in(near_a, near_b)
  either = recipe.overlay(near_a, near_b)
  neither = recipe.outside(either)
  look = recipe.choose(near_b, recipe.solid('b'), recipe.solid('o'))
  lights = settled_line(recipe, look, "...A.B...")
  expect members(lights, near_a) == ".#####..."
  expect members(lights, near_b) == "....###.."
  expect members(lights, both) == "....##..."
  expect members(lights, either) == ".######.."
  expect members(lights, neither) == "#......##"
  expect picture(lights) == "oooobbboo"
}

test "a node with no number isn't selected" {
  var recipe = Letters.new()
  even = recipe.select(recipe.distance(recipe.marked(is_letter(_, 'S')), 4), is_even)
  look = recipe.only_in(recipe.solid('e'), even)
  expect picture(settled_line(recipe, look, "S.......")) == "e.e.e..."
}

test "a lower layer shows where the upper one has nothing" {
  var recipe = Letters.new()
  rings = recipe.stripes(recipe.distance(recipe.marked(is_letter(_, 'S')), 2), 1, ['a', 'b'])
  look = recipe.overlay(rings, recipe.solid('o'))
  expect picture(settled_line(recipe, look, "S....")) == "abaoo"
}

test "a region's border is inside it, and a border between values has two sides" {
  var recipe = Letters.new()
  look = recipe.painted(own_value)
  edge = recipe.border(recipe.marked(is_letter(_, 'b')))
  seams = recipe.border(look)
  lights = settled_line(recipe, look, "aabbbcc")
  expect members(lights, edge) == "..#.#.." and members(lights, seams) == ".##.##."
}
