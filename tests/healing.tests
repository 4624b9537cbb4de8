// Runs a recipe that has every kind of piece through random damage, and compares it with the model.
import patterns { Network, Number, Progress, Recipe, Region }
import random
import ./model { Answers, Tile, World }

type Small = Int where 0 <= it <= 6
type Spacing = Int where 1 <= it <= 7
data Settings { cap: Small, slack: Small, spacing: Spacing, seed: Int }

data Fields {
  starts: Region,
  from_start: Number,
  end_shade: Number,
  end_depth: Number,
  seams: Region,
  halo: Region,
  corridor: Region,
  leaders: Region,
  own_leader: Number,
}

fn Fields.regions(self) -> List<Region> { [@starts, @seams, @halo, @corridor, @leaders] }
fn Fields.numbers(self) -> List<Number> { [@from_start, @end_shade, @end_depth, @own_leader] }

data Trial { settings: Settings, fields: Fields, wall: Network<Tile, Int>, world: World }

fn is_start(tile: Tile) -> Bool { tile.is_start }
fn is_end(tile: Tile) -> Bool { tile.is_end }
fn shade(tile: Tile) -> Int { tile.shade }

fn Trial.new(settings: Settings) -> Trial {
  var recipe = Recipe<Tile, Int>.new()
  starts = recipe.marked(is_start)
  ends = recipe.marked(is_end)
  from_start = recipe.distance(starts, settings.cap)
  end_depth = recipe.copy_nearest(from_start, ends, settings.cap)
  leaders = recipe.leaders(recipe.outside(ends), settings.spacing, settings.seed)
  fields = Fields {
    starts,
    from_start,
    end_shade: recipe.copy_nearest(recipe.measured(shade), ends, settings.cap),
    end_depth,
    seams: recipe.border(end_depth),
    halo: recipe.only_in(recipe.near(ends, settings.cap), recipe.outside(starts)),
    corridor: recipe.between(starts, ends, settings.slack, settings.cap),
    leaders,
    own_leader: recipe.copy_nearest(recipe.own_id(), leaders, settings.cap),
  }

  look = recipe.stripes(fields.from_start, 2, [10, 20])
  Trial { settings, fields, wall: Network.new(recipe, look, -1), world: World {} }
}

fn Trial.expect_model(self) {
  Settings { cap, slack, spacing, .. } = @settings
  starts = @world.marked(tile => tile.is_start)
  expect @wall.ids() == @world.ids()
  expect @members(@fields.starts) == starts
  from_start = @world.distances(starts, cap)
  expect @numbers(@fields.from_start) == from_start
  for id in @world.ids() {
    expect @wall.value(id) == match from_start.get(id) {
      none => -1
      some(hops) => if hops % 4 < 2 { 10 } else { 20 }
    }
  }

  ends = @world.marked(tile => tile.is_end)
  shades = Map.of(@world.ids(), id => (id, Int(@world.tiles[id].shade)))
  expect @numbers(@fields.end_shade) == @world.copied(shades, ends, cap)
  end_depth = @world.copied(from_start, ends, cap)
  expect @numbers(@fields.end_depth) == end_depth
  expect @members(@fields.seams) == @world.border(end_depth)
  expect @members(@fields.corridor) == @world.between(starts, ends, slack, cap)

  from_end = @world.distances(ends, cap)
  expect @members(@fields.halo)
    == @world.ids().filter(id => from_end.has(id) and not starts.has(id))

  leaders = @members(@fields.leaders)
  expect @world.are_spaced(leaders, @world.marked(tile => not tile.is_end), spacing)
  expect leaders == @rebuilt().members(@fields.leaders)
  ids = Map.of(@world.ids(), id => (id, id))
  expect @numbers(@fields.own_leader) == @world.copied(ids, leaders, cap)
}

// A network of the same shape that was never damaged, and was put together in another order.
fn Trial.rebuilt(self) -> Trial {
  var fresh = Trial.new(@settings)
  for id in reverse @world.ids() { fresh.apply(:put(id, @world.tiles[id])) }
  for (a, b) in @world.links.keys().sorted() { fresh.apply(:link(b, a)) }
  _ = fresh.wall.settle(1000)
  fresh
}

fn Trial.members(self, region: Region) -> List<Int> {
  @wall.ids().filter(id => @wall.is_in(region, id))
}

fn Trial.numbers(self, field: Number) -> Answers {
  Map.of_pairs(@wall.ids().filter_map(id => (id, try @wall.number(field, id))))
}

type Id = Int where -2 <= it < 22
type Event = put(Id, Tile) | remove(Id) | link(Id, Id) | unlink(Id, Id) | round

// An event that names a missing node is refused by the network, and ignored by the world.
fn Trial.apply(edit self, event: Event) {
  match event {
    :put(id, tile) => {
      if @world.tiles.has(id) { @wall.set_input(id, tile) } else { @wall.add(id, tile) }
      @world.tiles[id] = tile
    }
    :remove(id) => {
      @wall.remove(id) catch _ { expect not @world.tiles.has(id) }
      @world.tiles.swap_remove(id)
      @world.links.retain(((a, b)) => a != id and b != id)
    }
    :link(a, b) => if @world.tiles.has(a) and @world.tiles.has(b) {
      @wall.link(a, b)
      @world.links.add((a, b))
    } else {
      expect @wall.link(a, b) fails :unknown_node(_)
    }
    :unlink(a, b) => {
      @wall.unlink(a, b) catch _ { expect not (@world.tiles.has(a) and @world.tiles.has(b)) }
      @world.links.retain(link => link != (a, b) and link != (b, a))
    }
    :round => @wall.step()
  }
}

fn random_tile(edit rng: random.Rng) -> Tile {
  Tile { is_start: rng.below(7) == 0, is_end: rng.below(7) == 0, shade: u8(rng.below(256)) }
}

// Links mostly join nodes whose ids are close, which makes long paths with some loops.
fn random_event(edit rng: random.Rng) -> Event {
  id = rng.below(20) - 2
  near = id + 1 + rng.below(3)
  match rng.below(12) {
    0..=1 => :put(id, random_tile(edit rng))
    2 => :remove(id)
    3..=5 => :link(id, near)
    6 => :link(id, rng.below(24) - 2)
    7..=8 => :unlink(near, id)
    else => :round
  }
}

// A network that is partway through settling.
fn busy_trial(settings: Settings, edit rng: random.Rng) -> Trial {
  var trial = Trial.new(settings)
  for id in -2..22 { trial.apply(:put(id, random_tile(edit rng))) }
  for id in -2..21 { trial.apply(:link(id, id + 1)) }
  for _ in 0..30 { trial.apply(random_event(edit rng)) }
  trial
}

test "any history settles to the model's pattern" (settings: Settings, events: List<Event>) {
  var trial = Trial.new(settings)
  for event in events { trial.apply(event) }
  _ = trial.wall.settle(1000)
  trial.expect_model()
}

test "a busy network heals after each burst of damage" (settings: Settings, seed: u32) {
  var rng = random.new(seed)
  var trial = busy_trial(settings, edit rng)
  for _ in 0..3 {
    for _ in 0..=rng.below(8) { trial.apply(random_event(edit rng)) }
    _ = trial.wall.settle(1000)
    trial.expect_model()
  }
}

test "distances are exact one round after their cap" (settings: Settings, seed: u32) {
  var rng = random.new(seed)
  var trial = busy_trial(settings, edit rng)
  for _ in 0..=settings.cap { trial.wall.step() }
  starts = trial.world.marked(tile => tile.is_start)
  expect trial.numbers(trial.fields.from_start) == trial.world.distances(starts, settings.cap)
}

// What a node has for each field, with 1 for being in a region.
fn Trial.readings(self, id: Int) -> List<Int?> {
  in_regions = @fields.regions().map(region => some(Int(@wall.is_in(region, id))))
  in_regions + @fields.numbers().map(field => @wall.number(field, id))
}

test "news travels at most one hop in a round" (settings: Settings, seed: u32, tile: Tile) {
  var rng = random.new(seed)
  var trial = busy_trial(settings, edit rng)
  changed = try rng.choice(trial.world.ids())
  var twin = copy trial
  twin.apply(:put(changed, tile))
  for hops in 0..6 {
    trial.wall.step()
    twin.wall.step()
    reached = trial.world.distances([changed], hops)
    for id in trial.world.ids() {
      expect reached.has(id) or twin.readings(id) == trial.readings(id)
    }
  }
}

test "skipping quiet nodes makes no difference in any round" (settings: Settings, seed: u32) {
  var rng = random.new(seed)
  var trial = busy_trial(settings, edit rng)
  var restless = copy trial
  for _ in 0..40 {
    event: Event = if rng.below(2) == 0 { :round } else { random_event(edit rng) }

    // Setting a node's input makes it update in the next round, even if the input is the same.
    for id, tile in trial.world.tiles { restless.wall.set_input(id, tile) }
    trial.apply(event)
    restless.apply(event)
    for id in trial.world.ids() { expect restless.readings(id) == trial.readings(id) }
  }
}

// Compares each field with an earlier copy of the trial, at the nodes where it was reported final.
fn Trial.expect_final(self, earlier: Trial, progress: Progress) {
  for region in @fields.regions() {
    settling = progress.settling(region)
    for id in @world.ids() {
      expect settling.has(id) or @wall.is_in(region, id) == earlier.wall.is_in(region, id)
    }
  }

  for field in @fields.numbers() {
    settling = progress.settling(field)
    for id in @world.ids() {
      expect settling.has(id) or @wall.number(field, id) == earlier.wall.number(field, id)
    }
  }
}

test "what is reported final doesn't change in any later round" (settings: Settings, seed: u32) {
  var rng = random.new(seed)
  var trial = busy_trial(settings, edit rng)
  for _ in 0..rng.below(30) { trial.wall.step() }
  for _ in 0..rng.below(3) { trial.apply(random_event(edit rng)) }

  earlier = copy trial
  progress = trial.wall.progress()
  while not trial.wall.is_settled() {
    trial.wall.step()
    trial.expect_final(earlier, progress)
  }

  trial.expect_model()
  expect trial.wall.progress().is_settled(trial.fields.own_leader)
}
