// Functions that differ only in the type that they're used with. Stet gives them one name, so the
// check of recipes can't tell them apart. README.md gives that limit, and the way round it.
import patterns { Device, Network, Number, Paint, Recipe }
import ./helpers/lines { in_a_line, settled }
import ./helpers/refusals { is_refused }

trait Landmark { is_at(id: Int) -> Bool uses nothing }

data Collar {}
data Hem {}

Collar is Landmark {
  fn is_at(id: Int) -> Bool { id == 0 }
}

Hem is Landmark {
  fn is_at(id: Int) -> Bool { id == 5 }
}

fn is_on<Place: Landmark>(id: Int) -> Bool { Place.is_at(id) }

data Band<Place: Landmark> {}

fn Band.has(id: Int) -> Bool { Place.is_at(id) }

// A light's input is its id.
data Design { recipe: Recipe<Int, Int>, depth: Number, look: Paint }

fn Design.new(take is_source: fn(Int) -> Bool) -> Design {
  var recipe = Recipe<Int, Int>.new()
  depth = recipe.distance(recipe.marked(is_source), cap: 20)
  look = recipe.stripes(depth, width: 2, values: [1, 2])
  Design { recipe, depth, look }
}

// What lights 0 to 5 in a line settle to, for a field that may be another design's.
fn Design.numbers(self, field: Number) -> List<Int?> {
  lights = settled(in_a_line(Network.new(@recipe, @look, 0), [0, 1, 2, 3, 4, 5]), max_rounds: 100)
  lights.ids().map(id => lights.number(field, id))
}

// The neighbors of one of this design's devices, once it has heard one of another's.
fn Design.neighbors_after(self, other: Design) -> List<Int> {
  var ours = Device.new(@recipe, @look, 0, id: 1, input: 1, patience: 1)
  var theirs = Device.new(other.recipe, other.look, 0, id: 0, input: 0, patience: 1)
  _ = theirs.tick()
  ours.hear(theirs.packet())
  ours.neighbors()
}

fn is_collar(id: Int) -> Bool { Collar.is_at(id) }
fn is_hem(id: Int) -> Bool { Hem.is_at(id) }
fn is_on_collar(id: Int) -> Bool { is_on<Collar>(id) }
fn is_on_hem(id: Int) -> Bool { is_on<Hem>(id) }

// If Stet ever names these differently, this fails, and the limit can go.
test "recipes that differ only in the type behind a function are taken for one" {
  (collar, hem) = each(
    (Design.new(Collar.is_at), Design.new(Hem.is_at)),
    (Design.new(is_on<Collar>), Design.new(is_on<Hem>)),
    (Design.new(Band<Collar>.has), Design.new(Band<Hem>.has)),
  )

  expect hem.numbers(collar.depth) == [5, 4, 3, 2, 1, 0]
  expect hem.neighbors_after(collar) == [0]
}

test "they refuse each other's fields and packets once each has a plain function of its own" {
  (collar, hem) = each(
    (Design.new(is_collar), Design.new(is_hem)),
    (Design.new(is_on_collar), Design.new(is_on_hem)),
  )

  for (ours, theirs) in [(collar, hem), (hem, collar)] {
    expect is_refused(() => _ = ours.numbers(theirs.depth))
    expect ours.neighbors_after(theirs) fails :other_recipe
  }
}

test "recipes that use the same type's function share their fields and packets" {
  (ours, theirs) = each(
    (Design.new(Collar.is_at), Design.new(Collar.is_at)),
    (Design.new(is_on<Collar>), Design.new(is_on<Collar>)),
    (Design.new(is_collar), Design.new(is_collar)),
  )

  expect ours.numbers(theirs.depth) == [0, 1, 2, 3, 4, 5]
  expect ours.neighbors_after(theirs) == [0]
}
