// What a device makes of the packets that it hears, and when.
import patterns { Device, Recipe }
import ../helpers/coats { Coat, depths_in_next, device_colors, packet_after, step }

test "a line of devices grows its stripes, and heals after a cut" {
  coat = Coat.new()
  var line = coat.line()
  for _ in 1..=3 { expect step(edit line) }
  expect device_colors(line) == "red red gold dark dark dark"
  for _ in 4..=6 { expect step(edit line) }
  expect device_colors(line) == "red red gold gold red red"
  expect not step(edit line)

  for round in 1..=30 {
    expect step(edit line, cut: 3) == (round <= 18)
    if round == 1 {
      expect line.map(light => light.number(coat.depth)) == [0, 1, 2, 5, 4, 5]
    }

    expect (device_colors(line) == "red red gold dark dark dark") == (round >= 18)
  }
}

test "a new device is blank, and a new input shows after a tick" {
  coat = Coat.new()
  var light = coat.light(10, is_collar: true)
  expect light.value() == :dark and not light.is_in(coat.collar)
  expect light.number(coat.depth) is none and light.neighbors().is_empty()
  expect light.tick() and light.value() == :red and light.is_in(coat.collar)

  light.set_input(false)
  expect light.value() == :red and light.is_in(coat.collar)
  expect light.tick() and light.value() == :dark and not light.is_in(coat.collar)
  expect not light.tick()
}

test "a device that hasn't ticked is a neighbor with nothing to say" {
  coat = Coat.new()
  var light = coat.light(11)
  light.hear(coat.light(10, is_collar: true).packet())
  expect light.neighbors() == [10]
  expect not light.tick() and light.number(coat.depth) is none
}

test "a packet counts for as many ticks as the patience" {
  coat = Coat.new()
  var light = coat.light(11, patience: 3)
  light.hear(packet_after(1, coat.light(10, is_collar: true)))
  expect light.number(coat.depth) is none
  expect depths_in_next(2, edit light, coat) == [1, 1] and light.neighbors() == [10]
  expect depths_in_next(1, edit light, coat) == [1] and light.neighbors().is_empty()
  expect depths_in_next(1, edit light, coat) == [none]
}

test "a repeat starts the count again" {
  coat = Coat.new()
  packet = packet_after(1, coat.light(10, is_collar: true))
  var light = coat.light(11, patience: 3)
  light.hear(packet)
  expect depths_in_next(2, edit light, coat) == [1, 1]
  light.hear(packet)
  expect depths_in_next(4, edit light, coat) == [1, 1, 1, none]
}

test "the greatest patience keeps a packet too" {
  coat = Coat.new()
  var light = coat.light(11, patience: Int.max_value())
  _ = light.tick()
  light.hear(packet_after(1, coat.light(10, is_collar: true)))
  expect depths_in_next(1000, edit light, coat).all(depth => depth == 1)
}

test "the later of two packets counts, whichever comes first" {
  coat = Coat.new()
  var sender = coat.light(10, is_collar: true)
  _ = sender.tick()
  a = sender.packet()
  sender.set_input(false)
  b = packet_after(1, sender)

  cases: List<(List<List<u8>>, Int?)> = [([b, a], none), ([a, b], none), ([a], 1)]
  for (packets, depth) in cases {
    var light = coat.light(11)
    for packet in packets { light.hear(packet) }
    expect depths_in_next(1, edit light, coat) == [depth]
  }
}

test "a different packet from as many ticks replaces the one that's held" {
  coat = Coat.new()
  var light = coat.light(11)
  for is_collar in [false, true] { light.hear(packet_after(5, coat.light(10, is_collar))) }
  expect depths_in_next(1, edit light, coat) == [1]
}

test "a restarted sender is heard once its old packet is dropped" {
  coat = Coat.new()
  var light = coat.light(11, patience: 3)
  light.hear(packet_after(100, coat.light(10)))
  var restarted = coat.light(10, is_collar: true)
  for tick in 1..=4 {
    _ = restarted.tick()
    light.hear(restarted.packet())
    expect depths_in_next(1, edit light, coat) == [if tick == 4 { some(1) } else { none }]
  }
}

test "neighbors are listed in order, once each, and are forgotten one by one" {
  coat = Coat.new()
  var light = coat.light(11, patience: 2)
  for id in [12, Int.max_value(), -3, 12, 11] { light.hear(coat.light(id).packet()) }
  _ = light.tick()
  for id in [0, Int.min_value(), 12] { light.hear(coat.light(id).packet()) }
  expect light.neighbors() == [Int.min_value(), -3, 0, 12, Int.max_value()]
  _ = light.tick()
  expect light.neighbors() == [Int.min_value(), 0, 12]
}

test "a link that's heard only one way can leave two leaders side by side" {
  (hearer, leading) = each((0, [false, true]), (1, [true, true]))
  var recipe = Recipe<Int, Int>.new()
  leaders = recipe.leaders(recipe.everywhere(), spacing: 2)
  look = recipe.solid(1)
  var pair = List.filled_by(2, id => Device.new(recipe, look, 0, id, input: 0, patience: 1))
  for _ in 0..10 {
    pair[hearer].hear(pair[1 - hearer].packet())
    for edit device in pair { _ = device.tick() }
  }

  expect pair.map(device => device.is_in(leaders)) == leading
}
