// A network's lights show a new value only once it has lasted.
import patterns { Dwell, Network, NotSettled }
import ./helpers/coats { Coat, colors, run }
import ./helpers/looks { shown }

test "a coat's stripes show later than its depths" {
  coat = Coat.new()
  var lights = coat.network(dwell: 3)
  run(edit lights, 2)
  expect colors(lights) == "dark dark dark dark dark dark"
  run(edit lights, 1)
  expect colors(lights) == "red dark dark dark dark dark"
  expect lights.ids().map(id => lights.number(coat.depth, id)) == [0, 1, 2, none, none, none]
  run(edit lights, 2)
  expect colors(lights) == "red red gold dark dark dark"
  run(edit lights, 3)
  expect colors(lights) == "red red gold gold red red"
}

test "a cut coat keeps its stripes until it goes dark" {
  coat = Coat.new()
  var lights = coat.network(dwell: 3)
  run(edit lights, 10)
  lights.unlink(12, 13)
  for round in 1..=30 {
    lights.step()
    if round == 1 {
      expect lights.ids().map(id => lights.number(coat.depth, id)) == [0, 1, 2, 5, 4, 5]
    }

    expect colors(lights) == match round {
      1..=18 => "red red gold gold red red"
      19 => "red red gold dark red dark"
      else => "red red gold dark dark dark"
    }
  }
}

// Takes and returns words. A dash is a look of none, and the blank is dark.
fn words_shown(looks: Str, dwell: Dwell) -> Text {
  inputs: List<Text?> = looks.words().map(word => if word == "-" { none } else { "{word}" })
  shown<Text>(inputs, "dark", dwell).join(" ")
}

test "a value that's interrupted starts its count again" {
  expect words_shown("red red red gold gold red gold gold gold", 3)
    == "dark dark red red red red red red gold"

  expect words_shown("red red red gold blue blue gold gold blue blue blue", 3)
    == "dark dark red red red red red red red red blue"
}

test "no look is the same as a look of the blank" {
  expect words_shown("red red red - dark -", 3) == "dark dark red red red dark"
}

test "a light that's removed and added again waits like a new one" {
  var lights = Coat.new().network(dwell: 3)
  run(edit lights, 10)
  lights.remove(15)
  lights.add(15, false)
  lights.link(14, 15)
  for _ in 0..3 {
    expect colors(lights) == "red red gold gold red dark"
    lights.step()
  }

  expect colors(lights) == "red red gold gold red red"
}

test "a light that's removed while it waits takes its count and its old value with it" {
  var lights = Coat.new().network(dwell: 3)
  run(edit lights, 10)
  lights.set_input(12, true)
  run(edit lights, 2)
  expect lights.value(12) == :gold
  lights.remove(12)
  lights.add(12, true)
  for _ in 0..3 {
    expect lights.value(12) == :dark
    lights.step()
  }

  expect lights.value(12) == :red
}

test "a network isn't settled until its lights show their values" {
  var lights = Coat.new().network(dwell: 3)
  expect lights.settle(7) fails NotSettled { max_rounds: 7 }
  expect colors(lights) == "red red gold gold red dark" and not lights.is_settled()
  expect lights.settle(1) == 1
  expect colors(lights) == "red red gold gold red red" and lights.is_settled()
}

test "a light whose value goes back to the one that it shows has nothing to wait for" {
  coat = Coat.new()
  var light = Network.new(coat.recipe, coat.look, :dark, dwell: Int.max_value())
  light.add(10, true)
  expect light.settle(100) fails NotSettled { .. }
  light.set_input(10, false)
  expect light.settle(100) == 1 and light.value(10) == :dark
}
