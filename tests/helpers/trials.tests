// Runs a plan on a network and on the model, side by side.
import patterns { Dwell, Network, Progress }
import random
import ./model { Answers, World, members }
import ./plans { AnyField, At, Built, Plan, Tile, build, plain }

pub const blank = 1 << 40  // No plan paints this.

// The network shows the plan's last paint, which is at `look`.
pub data Trial {
  plan: Plan,
  fields: List<AnyField>,
  look: At,
  wall: Network<Tile, Int>,
  world: World = World {},
}

pub fn Trial.new(take plan: Plan, dwell: Dwell = 1) -> Trial {
  Built { recipe, fields } = build(plan)
  look = fields.find_last_where(field => field is :paint(_)) else panic("a plan needs a paint")
  Trial { plan, fields, look, wall: Network.new(recipe, fields[look].as_paint(), blank, dwell) }
}

// What a node has for a field. A user can't read any paint but the look, so that's none here.
pub fn Trial.reading(self, at: At, id: Int) -> Int? {
  match @fields[at] {
    :region(region) => if @wall.is_in(region, id) { 1 } else { none }
    :number(number) => @wall.number(number, id)
    :paint(_) => if at == @look and @wall.value(id) != blank { @wall.value(id) } else { none }
  }
}

pub fn Trial.readings(self, id: Int) -> List<Int?> {
  List.filled_by(@fields.size, at => @reading(at, id))
}

pub fn Trial.answers(self, at: At) -> Answers {
  Map.of_pairs(@wall.ids().filter_map(id => (id, try @reading(at, id))))
}

pub fn Trial.settling(self, progress: Progress, at: At) -> List<Int> {
  match @fields[at] {
    :region(field) => progress.settling(field)
    :number(field) => progress.settling(field)
    :paint(field) => progress.settling(field)
  }
}

pub fn Trial.changing(self, progress: Progress, at: At) -> List<Int> {
  match @fields[at] {
    :region(field) => progress.changing(field)
    :number(field) => progress.changing(field)
    :paint(field) => progress.changing(field)
  }
}

pub fn Trial.is_settled(self, progress: Progress, at: At) -> Bool {
  match @fields[at] {
    :region(field) => progress.is_settled(field)
    :number(field) => progress.is_settled(field)
    :paint(field) => progress.is_settled(field)
  }
}

pub fn Trial.is_field_settled(self, at: At) -> Bool {
  match @fields[at] {
    :region(field) => @wall.is_field_settled(field)
    :number(field) => @wall.is_field_settled(field)
    :paint(field) => @wall.is_field_settled(field)
  }
}

pub fn Trial.expect_model(self) {
  expect @wall.ids() == @world.ids()
  for id in @world.ids() { expect @wall.neighbors(id) == @world.neighbors(id) }

  fresh = @rebuilt()
  var expected = List<Answers>()
  for at, call in @plan {
    if call is :leaders(candidates, spacing, _) {
      expected.push(fresh.answers(at))
      expect @world.are_spaced(members(expected[at]), members(expected[candidates]), spacing)
    } else {
      expected.push(@world.settled(call, expected))
    }

    if at == @look or @fields[at] is not :paint(_) { expect @answers(at) == expected[at] }
  }
}

// A network of the same shape that was never damaged, and was put together in another order.
fn Trial.rebuilt(self) -> Trial {
  var fresh = Trial.new(@plan)
  for id in reverse @world.ids() { fresh.apply(:put(id, @world.tiles[id])) }
  for (a, b) in @world.links.keys().sorted() { fresh.apply(:link(b, a)) }
  _ = fresh.wall.settle(1000)
  fresh
}

pub type Event = put(Int, Tile) | remove(Int) | link(Int, Int) | unlink(Int, Int) | round

// An event that names a missing node is refused by the network, and ignored by the world.
pub fn Trial.apply(edit self, event: Event) {
  match event {
    :put(id, tile) => {
      if @world.tiles.has(id) { @wall.set_input(id, tile) } else { @wall.add(id, tile) }
      @world.tiles[id] = tile
    }
    :remove(id) => {
      @wall.remove(id) catch _ { expect not @world.tiles.has(id) }
      @world.tiles.swap_remove(id)
      @world.links.retain(((a, b)) => a != id and b != id)
    }
    :link(a, b) => if @world.tiles.has(a) and @world.tiles.has(b) {
      @wall.link(a, b)
      @world.links.add((a, b))
    } else {
      expect @wall.link(a, b) fails :unknown_node(_)
    }
    :unlink(a, b) => {
      @wall.unlink(a, b) catch _ { expect not (@world.tiles.has(a) and @world.tiles.has(b)) }
      @world.links.retain(link => link != (a, b) and link != (b, a))
    }
    :round => @wall.step()
  }
}

// Adds a line of plain nodes that leads away from one, and returns the last. Their ids are
// negative.
pub fn Trial.add_tail(edit self, from: Int, length: Int) -> Int {
  var last = from
  for _ in 0..length {
    id = -1 - @world.tiles.size
    @apply(:put(id, plain))
    @apply(:link(last, id))
    last = id
  }

  last
}

pub fn random_tile(edit rng: random.Rng) -> Tile {
  Tile { is_start: rng.below(7) == 0, is_end: rng.below(7) == 0, shade: u8(rng.below(256)) }
}

// Links mostly join nodes whose ids are close, which makes long paths with some loops.
pub fn random_event(edit rng: random.Rng) -> Event {
  id = rng.below(20) - 2
  near = id + 1 + rng.below(3)
  match rng.below(12) {
    0..=1 => :put(id, random_tile(edit rng))
    2 => :remove(id)
    3..=5 => :link(id, near)
    6 => :link(id, rng.below(24) - 2)
    7..=8 => :unlink(near, id)
    else => :round
  }
}

// The events that put 24 random tiles in a line.
pub fn random_line(edit rng: random.Rng) -> List<Event> {
  var events = List<Event>()
  for id in -2..22 { events.push(:put(id, random_tile(edit rng))) }
  for id in -2..21 { events.push(:link(id, id + 1)) }
  events
}

// A network that is partway through settling.
pub fn busy_trial(take plan: Plan, edit rng: random.Rng, dwell: Dwell = 1) -> Trial {
  var trial = Trial.new(plan, dwell)
  for event in random_line(edit rng) { trial.apply(event) }
  for _ in 0..30 { trial.apply(random_event(edit rng)) }
  trial
}
