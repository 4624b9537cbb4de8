fn triangle() -> Graph {
  var graph = Graph.new()
  for id in 1..=3 { graph.add(id) }
  for (a, b) in [(1, 2), (2, 3), (3, 1)] { graph.link(a, b) }
  graph
}

test "a link is made and cut in both directions" {
  var graph = triangle()
  expect graph.neighbors[1] == Set.of([2, 3])
  graph.unlink(2, 1)
  expect graph.neighbors[1] == Set.of([3]) and graph.neighbors[2] == Set.of([3])
}

test "a removed node takes its links with it" {
  var graph = triangle()
  expect graph.remove(1) == Set.of([2, 3])
  graph.add(1)
  expect graph.neighbors[1].is_empty() and graph.neighbors[2] == Set.of([3])
}

test "a repeated link, or one from a node to itself, adds nothing" {
  var graph = triangle()
  graph.link(2, 1)
  graph.link(1, 1)
  expect graph == triangle()
}

test "a refused change leaves the graph as it was" {
  var graph = triangle()
  expect graph.add(1) fails :duplicate_node(1)
  expect graph.remove(4) fails :unknown_node(4)
  expect graph.link(1, 4) fails :unknown_node(4)
  expect graph.link(4, 4) fails :unknown_node(4)
  expect graph.unlink(4, 1) fails :unknown_node(4)
  expect graph == triangle()
}
