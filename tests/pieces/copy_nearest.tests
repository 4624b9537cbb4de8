// What `copy_nearest` broadcasts from its sources.
import patterns { Hops }
import ../helpers/letters { Letters, Lights, is_letter, members, numbers, picture, settled_line }
import ../helpers/values { own_value }

fn is_capital(letter: Char) -> Bool { letter is 'A'..='Z' }

// Each node shows the nearest capital letter.
fn copying(letters: Str, cap: Hops) -> Lights {
  var recipe = Letters.new()
  look = recipe.copy_nearest(recipe.painted(own_value), recipe.marked(is_capital), cap)
  settled_line(recipe, look, letters)
}

test "a node copies from its nearest source within the cap" {
  expect picture(copying("Axxxxxx", 2)) == "AAA...."
  expect picture(copying("xAxxBxx", 9)) == "AAABBBB"
}

test "a tie goes to the source with the lower id, whichever link is older" {
  var lights = copying("BxA", 9)
  expect picture(lights) == "BBA"
  lights.unlink(0, 1)
  _ = lights.settle(99)
  expect picture(lights) == "BAA"
  lights.link(0, 1)
  _ = lights.settle(99)
  expect picture(lights) == "BBA"
}

test "a source's new value follows the old one outward" {
  var lights = copying("Axxx", 9)
  lights.set_input(0, 'B')
  for expected in ["BAAA", "BBAA", "BBBA", "BBBB"] {
    lights.step()
    expect picture(lights) == expected
  }
}

test "a lost source's value is forgotten, even in a loop" {
  var lights = copying("Axxx", 9)
  lights.link(1, 3)
  lights.remove(0)
  _ = lights.settle(10)
  expect picture(lights) == "..."
}

test "ids and regions can be copied too" {
  var recipe = Letters.new()
  capitals = recipe.marked(is_capital)
  owner = recipe.copy_nearest(recipe.own_id(), capitals, 9)
  owned_by_b = recipe.copy_nearest(recipe.marked(is_letter(_, 'B')), capitals, 9)
  look = recipe.solid('o')
  lights = settled_line(recipe, look, "xAxxBxxC")
  expect numbers(lights, owner) == "11144477" and members(lights, owned_by_b) == "...###.."
}
