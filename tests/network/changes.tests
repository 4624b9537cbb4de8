// Which changes to a network are refused, and what the errors say. graph.tests has more on links.
import ../helpers/letters { measuring, numbers }
import ../helpers/refusals { error_text }

test "a call about a node that isn't there is refused" {
  var (lights, distance) = measuring("S.", 9)
  _ = lights.settle(99)
  expect lights.add(0, '.') fails :duplicate_node(0)
  expect lights.remove(7) fails :unknown_node(7)
  expect lights.set_input(7, 'S') fails :unknown_node(7)
  expect lights.link(0, 7) fails :unknown_node(7)
  expect lights.unlink(7, 0) fails :unknown_node(7)
  expect lights.number(distance, 7) fails :unknown_node(7)
  expect lights.neighbors(7) fails :unknown_node(7)
  expect lights.has(1) and not lights.has(7) and lights.neighbors(0) == [1]
  expect lights.settle(0) == 0 and numbers(lights, distance) == "01"
}

test "a network's errors say what was wrong" {
  var (lights, _) = measuring("S.....", 20)
  expect error_text(() => lights.remove(7)) == "the network has no node 7"
  expect error_text(() => lights.add(0, '.')) == "the network already has a node 0"
  expect error_text(() => _ = lights.settle(2))
    == "the network is still settling after max_rounds, which is 2"
}
