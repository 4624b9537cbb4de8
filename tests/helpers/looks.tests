// Gives one light a series of looks, to see which it shows.
import patterns { Dwell, Network, Recipe, Same }

fn has_look<Value: Owned + Copy>(input: Value?) -> Bool { input is not none }
fn look_of<Value: Owned + Copy>(input: Value?, blank: Value) -> Value { input else blank }

// What one light shows after each round, if its input is set to its look before each.
pub fn shown<Value: Owned + Copy + Same>(
  looks: [Value?],
  blank: Value,
  dwell: Dwell,
) -> List<Value> {
  var recipe = Recipe<Value?, Value>.new()
  look = recipe.only_in(recipe.painted(look_of(_, blank)), recipe.marked(has_look))
  var light = Network.new(recipe, look, blank, dwell)
  light.add(0, none)
  looks.map(input => {
    light.set_input(0, input)
    light.step()
    light.value(0)
  })
}
