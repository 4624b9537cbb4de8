// The bands that `zones` lays between two landmarks.
import patterns { Count }
import ../helpers/letters { Letters, is_letter, numbers, picture, settled_line }

fn zones(letters: Str, count: Count) -> Text {
  var recipe = Letters.new()
  a = recipe.marked(is_letter(_, 'A'))
  zone = recipe.zones(a, recipe.marked(is_letter(_, 'B')), count, 20)
  look = recipe.solid('o')
  numbers(settled_line(recipe, look, letters), zone)
}

test "zones keep their proportions at any length" {
  expect zones("A.B", 3) == "012"
  expect zones("A....B", 3) == "001122"
  expect zones("A..........B", 3) == "000011112222"
  expect zones("A..B", 1) == "0000"
  expect zones("A...", 3) == "----"
}

test "zones drift back behind a landmark, unless the route masks them" {
  var recipe = Letters.new()
  starts = recipe.marked(is_letter(_, 'A'))
  ends = recipe.marked(is_letter(_, 'B'))
  bands = recipe.zones(starts, ends, count: 3, cap: 30)
  masked = recipe.only_in(bands, recipe.between(starts, ends, slack: 0, cap: 30))
  look = recipe.solid('o')
  lights = settled_line(recipe, look, "........A....B........")
  expect numbers(lights, bands) == "1110000000112222211111"
  expect numbers(lights, masked) == "--------001122--------"
}

test "a node that is both landmarks is between them, and in the first zone" {
  var recipe = Letters.new()
  both = recipe.marked(is_letter(_, 'X'))
  zone = recipe.zones(both, both, 1 << 56, 0)
  look = recipe.only_in(recipe.solid('#'), recipe.between(both, both, 0, 9))
  lights = settled_line(recipe, look, ".X.")
  expect picture(lights) == ".#." and numbers(lights, zone) == "-0-"
}
