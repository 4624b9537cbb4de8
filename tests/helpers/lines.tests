// Puts lights of any type in a line.
import patterns { Network, Same }

// Adds a light for each input, numbered from `first_id`, and links each to the next.
pub fn in_a_line<Input: Owned + Copy, Value: Owned + Copy + Same>(
  take empty: Network<Input, Value>,
  inputs: [Input],
  first_id: Int = 0,
) -> Network<Input, Value> {
  var lights = empty
  for at, input in inputs {
    id = first_id + at
    lights.add(id, input)
    if at > 0 { lights.link(id - 1, id) }
  }

  lights
}

pub fn settled<Input: Owned, Value: Owned + Copy + Same>(
  take unsettled: Network<Input, Value>,
  max_rounds: Size,
) -> Network<Input, Value> {
  var lights = unsettled
  _ = lights.settle(max_rounds)
  lights
}
