import ./node { update }

fn is_odd(input: Int) -> Bool { input % 2 != 0 }
fn spelled(input: Int) -> Text { "{input}" }

// Has a piece of each form. Its cells are the sources, their names, the distance, the copied name,
// the distance to the ends, the route, the leaders, the id and the border of that.
fn every_form(cap: Hops) -> Recipe<Int, Text> {
  var recipe = Recipe<Int, Text>.new()
  sources = recipe.marked(is_odd)
  names = recipe.painted(spelled)
  _ = recipe.distance(sources, cap)
  _ = recipe.copy_nearest(names, sources, cap)
  _ = recipe.between(sources, sources, slack: cap, cap)
  _ = recipe.leaders(sources, spacing: max(cap, 1))
  _ = recipe.border(recipe.own_id())
  recipe
}

test "a packet gives back the cells that neighbors read, and no others" (id: Int, ticks: u64) {
  recipe = every_form(each(0, 1, 2, 200, 1 << 56))
  layout = Layout.new(recipe)
  at_source = update(recipe.pieces, id, 7, [])
  beside_it = update(recipe.pieces, id ^ 1, 8, [at_source[..]])
  for message in [at_source, beside_it, List.filled(recipe.pieces.size, Cell<Text> {})] {
    packet = layout.read<Text>(layout.write(id, ticks, message))
    expect packet.sender == id and packet.ticks == ticks
    expect packet.message == [Cell<Text> {}, Cell {}].list() + message[2..8] + [Cell<Text> {}]
  }
}

test "a packet with one distance fits in 32 bytes, after any number of ticks" {
  var recipe = Recipe<Int, Text>.new()
  _ = recipe.distance(recipe.marked(is_odd), cap: 65_535)
  furthest: Message<Text> = [Cell {}, Cell { reading: :number(65_535), note: :hops(65_535) }]
  expect Layout.new(recipe).write(65_535, 1_000_000_000, furthest).size == 24
  expect Layout.new(recipe).write(65_535, u64.max_value(), furthest).size == 29
}

test "a border adds its field once, and only if that isn't sent already" {
  var recipe = Recipe<Int, Text>.new()
  sources = recipe.marked(is_odd)
  depth = recipe.distance(sources, cap: 9)
  _ = recipe.border(depth)
  expect Layout.new(recipe).forms == [:unsent, :hops(9), :unsent]

  for _ in 0..2 { _ = recipe.border(sources) }
  expect Layout.new(recipe).forms == [:reading, :hops(9), :unsent, :unsent, :unsent]
}

test "hops past the cap are refused, though the frame is intact" {
  layout = Layout.new(every_form(9))
  cells: List<(Int, Cell<Text>)> = [
    (2, Cell { note: :hops(10) }),
    (3, Cell { note: :route(Route { hops: 10, source: 0 }) }),
    (5, Cell { note: :budget(10) }),
    (6, Cell { note: :rivals([Rival { hops: 9, rank: 0 }]) }),
  ]

  for (slot, cell) in cells {
    var message = List.filled(layout.forms.size, Cell<Text> {})
    message[slot] = cell
    expect layout.read<Text>(layout.write(1, 1, message)) fails :damaged
  }
}

test "contents that are too short or too long are refused, though the frame is intact" {
  recipe = every_form(9)
  layout = Layout.new(recipe)
  packet = layout.write(1, 1, update(recipe.pieces, 1, 7, []))
  contents = frame.unwrap(packet) else panic("the frame is damaged")
  for size in 0..contents.size {
    expect layout.read<Text>(frame.wrap(contents[..size])) fails :damaged
  }

  expect layout.read<Text>(frame.wrap(concat([contents, "\0"]))) fails :damaged
}
