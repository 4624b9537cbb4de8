// The pieces that run a user's function on other fields: `shade`, `tint` and `calculate`.
import patterns { Network, Recipe }
import ../helpers/letters { Letters, Lights, is_letter, numbers, picture, settled_line }
import ../helpers/refusals { panics }

fn later_letter(letter: Char, steps: Int) -> Char { Char(u8(Int(letter) + steps)) }
fn minus(a: Int, b: Int) -> Int { a - b }

test "a tint needs both a value and a number" {
  var recipe = Letters.new()
  depth = recipe.distance(recipe.marked(is_letter(_, 'S')), 2)
  look = recipe.tint(recipe.solid('a'), depth, later_letter)
  expect picture(settled_line(recipe, look, "...S.")) == ".cbab"
}

test "a calculation needs both numbers" {
  var recipe = Letters.new()
  from_a = recipe.distance(recipe.marked(is_letter(_, 'A')), 4)
  from_b = recipe.distance(recipe.marked(is_letter(_, 'B')), 3)
  gap = recipe.calculate(from_a, from_b, minus)
  look = recipe.solid('o')
  expect numbers(settled_line(recipe, look, "B.A..."), gap) == "20-2-2--"
}

data Label { text: Text }

fn label(hops: Int) -> Label { Label { text: "{hops} away" } }
fn is_zero(input: Int) -> Bool { input == 0 }

test "a value can be a record that owns text" {
  var recipe = Recipe<Int, Label>.new()
  look = recipe.shade(recipe.distance(recipe.marked(is_zero), 5), label)
  var signs = Network.new(recipe, look, Label { text: "lost" })
  for id in 0..3 { signs.add(id, id) }
  signs.link(0, 1)
  _ = signs.settle(99)
  expect signs.ids().map(id => signs.value(id).text) == ["0 away", "1 away", "lost"]
}

const six_letters: List<Char> = ['a', 'b', 'c', 'd', 'e', 'f']

fn letter_at(depth: Int) -> Char { six_letters[depth] }

// Six settled lights, whose link from 2 to 3 has just been cut. A 9 hides each one's letter.
fn cut_under_a_solid(is_masked: Bool) -> Lights {
  var recipe = Letters.new()
  source = recipe.marked(is_letter(_, 'S'))
  depth = recipe.distance(source, cap: 20)
  position = if is_masked { recipe.only_in(depth, recipe.near(source, 5)) } else { depth }
  look = recipe.overlay(recipe.solid('9'), recipe.shade(position, letter_at))
  var lights = settled_line(recipe, look, "S.....")
  lights.unlink(2, 3)
  lights
}

test "a function is given the passing numbers of a healing distance, even where it's hidden" {
  var lights = cut_under_a_solid(is_masked: false)
  lights.step()
  expect panics(() => {
    var later = copy lights
    later.step()
  })
}

test "a mask keeps those numbers from it" {
  var lights = cut_under_a_solid(is_masked: true)
  _ = lights.settle(30)
  expect picture(lights) == "999999"
}
