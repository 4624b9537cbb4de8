// Small networks for the examples in the other tests. Each node's input is a letter.
import patterns { Network, Number, Recipe, Region }

pub type Letters = Recipe<Char, Char>
pub type Lights = Network<Char, Char>

pub fn is_letter(input: Char, letter: Char) -> Bool { input == letter }

// Adds a node for each letter, numbered from 0, and links each to the next.
pub fn add_line(edit lights: Lights, letters: Str) {
  for id, letter in letters.char_list() {
    lights.add(id, letter)
    if id > 0 { lights.link(id - 1, id) }
  }
}

// Shows each node's number, with a dash where it has none.
pub fn numbers(lights: Lights, field: Number) -> Text {
  lights.ids().map(id => lights.number(field, id).map(number => "{number}") else "-").join("")
}

// Shows a # for each node that's in the region.
pub fn members(lights: Lights, region: Region) -> Text {
  lights.ids().map(id => if lights.is_in(region, id) { "#" } else { "." }).join("")
}
