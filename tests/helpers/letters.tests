// Small networks for the examples in the other tests. Each node's input is a letter.
import patterns { Dwell, Hops, Network, Number, Paint, Recipe, Region }
import ./lines { in_a_line, settled }

pub type Letters = Recipe<Char, Char>
pub type Lights = Network<Char, Char>

pub fn is_letter(input: Char, letter: Char) -> Bool { input == letter }

// Has a node for each letter, numbered from 0, and each linked to the next. A blank node shows a
// dot.
pub fn line(take recipe: Letters, look: Paint, letters: Str, dwell: Dwell = 1) -> Lights {
  in_a_line(Lights.new(recipe, look, '.', dwell), letters.char_list())
}

pub fn settled_line(take recipe: Letters, look: Paint, letters: Str, dwell: Dwell = 1) -> Lights {
  settled(line(recipe, look, letters, dwell), max_rounds: 1000)
}

// A line of nodes that measure their distance from an S.
pub fn measuring(letters: Str, cap: Hops) -> (Lights, Number) {
  var recipe = Letters.new()
  distance = recipe.distance(recipe.marked(is_letter(_, 'S')), cap)
  look = recipe.solid('o')
  (line(recipe, look, letters), distance)
}

// Has a node for each letter that isn't a space, linked to those beside, above and below it. A
// node's id is 100 times its row, plus its column.
pub fn grid(take recipe: Letters, look: Paint, rows: [Str]) -> Lights {
  var lights = Lights.new(recipe, look, '.')
  for y, row in rows {
    for x, letter in row.char_list() {
      if letter == ' ' { continue }
      id = 100 * y + x
      lights.add(id, letter)
      for other in [id - 1, id - 100] {
        if lights.has(other) { lights.link(id, other) }
      }
    }
  }

  lights
}

pub fn grid_picture(lights: Lights, width: Int, height: Size) -> List<Text> {
  List.filled_by(height, y => {
    var row = ""
    for id in 100 * y..100 * y + width {
      row.push_char(if lights.has(id) { lights.value(id) } else { ' ' })
    }

    row
  })
}

pub fn picture(lights: Lights) -> Text { lights.ids().map(id => "{lights.value(id)}").join("") }

// Shows each node's number, with a dash where it has none.
pub fn numbers(lights: Lights, field: Number) -> Text {
  lights.ids().map(id => lights.number(field, id).map(number => "{number}") else "-").join("")
}

// Shows a # for each node that's in the region.
pub fn members(lights: Lights, region: Region) -> Text {
  lights.ids().map(id => if lights.is_in(region, id) { "#" } else { "." }).join("")
}
