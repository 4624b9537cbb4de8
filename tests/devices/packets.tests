// What a device's packets hold, and which of them it refuses.
import codec
import patterns { Device, Recipe }
import ../helpers/coats { Coat, depths_in_next, packet_after, step }
import ../helpers/refusals { error_text }

// Devices are updated one at a time, so these bytes must never change. They start with the hash of
// the recipe, which depends on some private names. See fingerprint.stet.
test "a packet has the bytes that devices already in use expect" {
  var coat = Coat.new()
  expect codec.hex(first_packet(coat)) == "0b8a3b447db583cf99140101d17d668f"

  _ = coat.recipe.zones(coat.collar, coat.collar, count: 3, cap: 20)
  _ = coat.recipe.between(coat.collar, coat.collar, slack: 1, cap: 20)
  chiefs = coat.recipe.leaders(coat.collar, spacing: 4)
  _ = coat.recipe.copy_nearest(coat.look, chiefs, cap: 20)
  expect codec.hex(first_packet(coat))
    == "1ffc0b23c4214ec1e91401010101010201009fe9e83c70622d96011403c028c01d44d975"
}

fn first_packet(coat: Coat) -> List<u8> { packet_after(1, coat.light(10, is_collar: true)) }

fn is_positive(number: Int) -> Bool { number > 0 }
fn negated(number: Int) -> Int { -number }
fn added(a: Int, b: Int) -> Int { a + b }

test "so does a packet from a recipe of all the other calls" {
  var recipe = Recipe<Int, Int>.new()
  ids = recipe.own_id()
  total = recipe.calculate(recipe.measured(negated), ids, added)
  halo = recipe.near(recipe.select(ids, is_positive), radius: 2)
  tinted = recipe.tint(recipe.painted(negated), total, added)
  layers = recipe.overlay(recipe.only_in(tinted, recipe.outside(halo)), recipe.solid(7))
  look = recipe.choose(recipe.present(total), layers, recipe.shade(ids, negated))
  _ = recipe.copy_nearest(recipe.border(look), recipe.everywhere(), cap: 3)
  var device = Device.new(recipe, look, blank: 0, id: 10, input: 4, patience: 1)
  _ = device.tick()
  expect codec.hex(device.packet()) == "10328a6c156ac0d8761401010307011400104bfc42"
}

test "a coat's packets are small, and no longer for 50 more pieces of stripes" {
  var striped = Coat.new()
  for _ in 0..50 { _ = striped.recipe.stripes(striped.depth, 2, [:red, :gold]) }
  var plain_line = Coat.new().line(), striped_line = striped.line()
  for round in 0..30 {
    sizes = plain_line.map(light => light.packet().size)
    expect sizes.all(size => size <= 32)
    expect striped_line.map(light => light.packet().size) == sizes

    cut = if round >= 7 { some(3) } else { none }
    _ = step(edit plain_line, cut)
    _ = step(edit striped_line, cut)
  }
}

test "damaged and foreign packets are refused, and a device's own is ignored" {
  coat = Coat.new()
  packet = packet_after(1, coat.light(10, is_collar: true))
  var light = coat.light(11)
  for at in 0..packet.size {
    for flipped in 1..=255 {
      var changed = copy packet
      changed[at] ^= u8(flipped)
      expect light.hear(changed) fails :damaged
    }

    expect light.hear(packet[..at]) fails :damaged
  }

  for byte in 0..=255 { expect light.hear(packet + [u8(byte)]) fails :damaged }

  var longer = Coat.new()
  _ = longer.recipe.everywhere()
  for other in [Coat.new(cap: 19), longer] {
    for id in [10, 11] {
      expect light.hear(packet_after(1, other.light(id, is_collar: true))) fails :other_recipe
    }

    var theirs = other.light(12)
    expect theirs.hear(packet) fails :other_recipe
  }

  light.hear(light.packet())
  light.hear(packet_after(1, coat.light(11, is_collar: true)))
  expect light.neighbors().is_empty()
  expect depths_in_next(1, edit light, coat) == [none]
}

test "a device hears one with another look, blank and patience, from a recipe that's built again" {
  var ours = Coat.new(), theirs = Coat.new()
  _ = ours.recipe.solid(:gold)
  look = theirs.recipe.solid(:gold)
  var light = ours.light(11)
  light.hear(packet_after(1, Device.new(theirs.recipe, look, :red, 10, true, patience: 9)))
  expect depths_in_next(1, edit light, ours) == [1]
}

test "a refused packet's error says what was wrong with it" {
  var light = Coat.new().light(11)
  expect error_text(() => light.hear([])) == "the packet is damaged"
  expect error_text(() => light.hear(first_packet(Coat.new(cap: 19))))
    == "the packet is from another recipe"
}
