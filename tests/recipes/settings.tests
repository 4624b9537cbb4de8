// A setting that makes no sense is a mistake, and panics.
import patterns { Network }
import ../helpers/coats { Coat, Light }
import ../helpers/letters { Letters }
import ../helpers/refusals { panics }

test "a cap, width, spacing or count that makes no sense is a mistake, and so are no stripes" {
  mistake = each(0..5)
  expect panics(() => misuse(mistake, 0))
  misuse(mistake, 1)
}

// Each call is right if `least` is 1.
fn misuse(mistake: Int, least: Int) {
  var recipe = Letters.new()
  all = recipe.everywhere()
  match mistake {
    0 => _ = recipe.distance(all, least - 1)
    1 => _ = recipe.leaders(all, least)
    2 => _ = recipe.zones(all, all, least, 9)
    3 => _ = recipe.stripes(recipe.own_id(), least, ['o'])
    else => _ = recipe.stripes(recipe.own_id(), 1, List.filled(least, 'o'))
  }
}

test "a cap above 2^56 is a mistake" {
  cap = each(1 << 56, (1 << 56) + 1)
  expect panics(() => {
    var recipe = Letters.new()
    _ = recipe.distance(recipe.everywhere(), cap)
  }) == (cap > 1 << 56)
}

test "a network with a dwell below 1 panics" {
  coat = Coat.new()
  dwell = each(1, 0, -1)
  expect panics(() => { _ = Network.new(coat.recipe, coat.look, :dark, dwell) }) == (dwell < 1)
}

test "a device with a dwell below 1 panics" {
  coat = Coat.new()
  dwell = each(1, 0, -1)
  expect panics(() => {
    _ = Light.new(coat.recipe, coat.look, :dark, 10, true, 1, dwell)
  }) == (dwell < 1)
}

test "a device with a patience below 1 panics" {
  coat = Coat.new()
  patience = each(1, 0)
  expect panics(() => {
    _ = Light.new(coat.recipe, coat.look, :dark, 10, true, patience)
  }) == (patience < 1)
}
