// Runs a recipe on a network, in rounds, while nodes and links come and go.

part proofs/distances, proofs/leaders

import ./contest { Contest, more_hops_reach_too, rank_tells_who, winners_are_well_spaced }
import ./dwell {
  Dwell, Wait, counts_round, due, has_had, needs_no_wait, next_wait, shown_cell, value_in,
}
import ./election { beats, covers, is_one_further }
import ./graph { Graph, NodeError, NodeId }
import ./message { Cell, Message, Rival, repeats }
import ./node {
  Election, Piece, Slot, Spread, counts_from, elects_from, has_reading, hops_in, number_in, obeys,
  rivals_in, update,
}
import ./progress { Progress, has_no_news }
import ./recipe { Field, Number, Paint, Recipe, Region }
import ./same { Same, is_consistent }

type Node<Input: Owned, Value: Owned> { input: Input, message: Message<Value> }
type Change<Value: Owned> { id: NodeId, message: Message<Value> }

pub type Network<Input: Owned, Value: Owned + Copy + Same> {
  recipe: Recipe<Input, Value>,
  look: Slot,
  blank: Value,
  dwell: Dwell,
  graph: Graph,
  nodes: Map<NodeId, Node<Input, Value>>,

  // The nodes that have something new to go on. Any other would only repeat its last message, so a
  // round skips it.
  awake: Set<NodeId>,

  // The nodes that don't show their look yet. Every round counts for them, awake or not.
  waits: Map<NodeId, Wait<Value>> = Map(),
}
  claim every id: NodeId { @nodes.has(id) == @graph.neighbors.has(id) }
  claim every id in @awake { @nodes.has(id) }
  claim every id, _ in @waits { @nodes.has(id) and @dwell > 1 }

  // No call changes the recipe, or what the nodes show of it.
  claim every pub method {
    identical((@recipe, @look, @blank, @dwell), old (@recipe, @look, @blank, @dwell))
  }

  // Only a round alters what a node says or shows, so a change can't show early or send news ahead.
  claim every pub method except [step, settle, outlast_cap, outlast_election] {
    @keeps_messages(old self)
  }

  // Skipping a node never leaves a marked region, a distance or an election out of date.
  claim every id, node in @nodes {
    @awake.has(id)
      or follows(
        @recipe.pieces,
        id,
        node.input,
        node.message,
        heard_from(@graph.neighbors[id], @nodes),
      )
  }

// `settle` ran all the rounds that it was allowed, and the network was still changing.
pub data NotSettled { max_rounds: Size }

NotSettled is Shown {
  fn text(self) -> Text {
    "the network is still settling after max_rounds, which is {@max_rounds}"
  }
}

// Makes a network with no nodes. Each node will show its value of `look`, or `blank` if it has
// none, once that has been the same for `dwell` rounds.
pub fn Network.new(
  take recipe: Recipe<Input, Value>,
  look: Paint,
  take blank: Value,
  dwell: Dwell = 1,
) -> Network<Input, Value> {
  claim identical(result.recipe, recipe) and result.nodes.is_empty()
  claim result.look == look.slot and identical(result.blank, blank) and result.dwell == dwell

  slot = recipe.slot_of(look)
  Network { recipe, look: slot, blank, dwell, graph: Graph.new(), nodes: Map(), awake: Set() }
}

// Adds a node with no links. Until its first round, it's blank and in no region.
pub fn Network.add(edit self, id: NodeId, take input: Input) fails NodeError {
  claim fails == (old self).has(id)
  claim if fails { identical(self, old self) }
  claim if succeeds { identical(@input_of(id), some(input)) }
  claim if succeeds {
    every cell in said(@nodes, id) { identical(cell, Cell<Value> {}) }
  }

  claim if succeeds and is_consistent<Value>() { @has_had(id, []) }
  claim @keeps_inputs(old self, but: id)
  claim every x: NodeId, y: NodeId { @graph.links(x, y) == (old @graph).links(x, y) }

  @graph.add(id)
  @nodes[id] = Node { input, message: List.filled(@recipe.pieces.size, Cell<Value> {}) }
  @awake.add(id)
}

// Removes a node and its links.
pub fn Network.remove(edit self, id: NodeId) fails NodeError {
  claim fails == not (old self).has(id)
  claim if fails { identical(self, old self) }
  claim not @has(id) and @keeps_inputs(old self, but: id)
  claim every x: NodeId, y: NodeId {
    @graph.links(x, y) == ((old @graph).links(x, y) and x != id and y != id)
  }

  @awake.add_all(@graph.remove(id))
  @awake.swap_remove(id)
  _ = @waits.swap_remove(id)
  _ = @nodes.swap_remove(id)
  prove every other, linked in @graph.neighbors {
    if not @awake.has(other) {
      identical(heard_from(linked, @nodes), heard_from((old @graph).neighbors[other], old @nodes))
    }
  } by {
    hears_the_same(linked, @nodes, old @nodes)
  }
}

// Changes what a node knows about itself, as when a switch on it is pressed.
pub fn Network.set_input(edit self, id: NodeId, take input: Input) fails NodeError {
  claim fails == not @has(id)
  claim if fails { identical(self, old self) }
  claim if succeeds { identical(@input_of(id), some(input)) }
  claim @keeps_inputs(old self, but: id) and identical(@graph, old @graph)

  @graph.expect_node(id)
  @nodes[id].input = input
  @awake.add(id)
}

// Lets two nodes hear each other, if they don't already.
pub fn Network.link(edit self, a: NodeId, b: NodeId) fails NodeError {
  claim fails == not (@has(a) and @has(b))
  claim if fails { identical(self, old self) }
  claim @keeps_inputs(old self, but: none)
  claim if succeeds {
    every x: NodeId, y: NodeId {
      @graph.links(x, y) == ((old @graph).links(x, y) or (a != b and is_pair(x, y, a, b)))
    }
  }

  @graph.link(a, b)
  @awake.add(a)
  @awake.add(b)
}

// Cuts the link between two nodes, if they have one.
pub fn Network.unlink(edit self, a: NodeId, b: NodeId) fails NodeError {
  claim fails == not (@has(a) and @has(b))
  claim if fails { identical(self, old self) }
  claim @keeps_inputs(old self, but: none)
  claim every x: NodeId, y: NodeId {
    @graph.links(x, y) == ((old @graph).links(x, y) and not is_pair(x, y, a, b))
  }

  @graph.unlink(a, b)
  @awake.add(a)
  @awake.add(b)
}

// Runs one round, in which all the nodes hear their neighbors' last messages and then update.
pub fn Network.step(edit self) {
  claim @is_unchanged(old self)
  claim every id, node in @nodes { (old self).may_say(id, node.message) }
  claim @has_exact_marks()

  // Every round counts toward every node's dwell, even one that skips the node.
  claim every id, _ in @nodes {
    every past: List<Value> {
      if (old self).has_had(id, past) { @has_had(id, past + [value_in(@look_at(id), @blank)]) }
    }
  }

  // Settled fields stay as they are, and so does a settled network.
  claim if (old self).is_quiet() { identical(@nodes, old @nodes) and @is_quiet() }
  claim if (old self).is_at_rest() { @is_at_rest() }

  @send(@next_changes())
}

// Runs rounds until no more would change a field or what a node shows, and returns how many it ran.
// If it fails, it has still run those rounds, and another call carries on from there.
pub fn Network.settle(edit self, max_rounds: Size) -> Size fails NotSettled {
  claim @is_unchanged(old self)
  claim if (old self).is_at_rest() { succeeds and result == 0 and identical(@nodes, old @nodes) }
  claim succeeds == @is_at_rest()
  claim if succeeds {
    @has_exact_marks() and @has_exact_distances() and @has_exact_leaders()
  }

  var rounds: Size = 0
  loop {
    decreases max_rounds - rounds

    changes = @next_changes()
    if changes.is_empty() and @waits.is_empty() { break }
    if rounds >= max_rounds { fail NotSettled { max_rounds } }
    @send(changes)
    rounds += 1
  }

  @awake.clear()
  proof stillness_is_exact(self)
  proof stillness_has_winners(self)
  rounds
}

// Whether no more rounds would change a field or what a node shows.
pub fn Network.is_settled(self) -> Bool {
  claim result == @is_at_rest()
  claim if result {
    @has_exact_marks() and @has_exact_distances() and @has_exact_leaders()
  }

  if not @waits.is_empty() { return false }
  for id in @awake {
    invariant every other, node in @nodes { _rest.has(other) or @may_say(other, node.message) }

    if not repeats(@next_message(id), @nodes[id].message) { return false }
  }

  proof stillness_is_exact(self)
  proof stillness_has_winners(self)
  true
}

// Whether a field, and all that it's built from, has stopped changing at every node. It's the
// answer that a report would give, for about the cost of a round.
pub fn Network.is_field_settled<Input, Value, Kind>(self, field: Field<Kind>) -> Bool {
  claim if @progress() returns report { result == report.is_final(field.slot) }

  slot = @recipe.slot_of(field)
  if slot == @look and not @waits.is_empty() { return false }
  progress.is_calm(@recipe.pieces, @changing_by_piece(@next_changes()), slot)
}

// Finds which fields are still settling, and at which nodes. For each piece, it visits every node
// that a change could reach, which can cost far more than a round.
pub fn Network.progress(self) -> Progress {
  claim every id, _ in @waits { result.is_settling(@look, id) }
  claim every slot, _ in @recipe.pieces {
    result.is_final(slot)
      == (has_no_news(@recipe.pieces, @changing_by_piece(@next_changes()), slot)
        and (slot != @look or @waits.is_empty()))
  }

  changes = @next_changes()
  var report = progress.report(@recipe, @graph, @changing_by_piece(changes))
  if not @waits.is_empty() {
    // This comes last, since the pieces that build on the look don't wait for it to be shown.
    next = @next_waits(changes)
    for id, _ in @waits { report.add_wait(@look, id, is_ending: not next.has(id)) }
  }

  report
}

pub fn Network.has(self, id: NodeId) -> Bool { @graph.has(id) }

// All the nodes, in order.
pub fn Network.ids(self) -> List<NodeId> {
  claim result.is_sorted() and every id: NodeId { result.has(id) == @has(id) }

  @nodes.keys().sorted()
}

// The nodes that one is linked to, in order.
pub fn Network.neighbors(self, id: NodeId) -> List<NodeId> fails NodeError {
  claim fails == not @has(id)
  claim if succeeds {
    result.is_sorted() and every other: NodeId { result.has(other) == @graph.links(id, other) }
  }

  @graph.expect_node(id)
  @graph.neighbors[id].keys().sorted()
}

// What a node shows, as of the last round.
pub fn Network.value(self, id: NodeId) -> Value fails NodeError {
  claim fails == not @has(id)
  claim if succeeds {
    every past: List<Value> {
      if @has_had(id, past) { result.is_same(due(past, @blank, @dwell)) }
    }
  }

  // No node is left on an old value, once the network has settled or if it has no dwell.
  claim if succeeds and (@is_at_rest() or @dwell == 1) {
    identical(result, value_in(@look_at(id), @blank))
  }

  look = @cell(@look, id)

  // Callers read every node in every round, so this spares a lookup when none is waiting.
  if @waits.is_empty() { return look.value() else @blank }
  shown_cell(@waits.get(id), look).value() else @blank
}

// Whether a node took itself to be in a region, as of the last round.
pub fn Network.is_in(self, region: Region, id: NodeId) -> Bool fails NodeError {
  claim fails == not @has(id)
  claim if succeeds { result == @is_member(region.slot, id) }

  @cell(@recipe.slot_of(region), id).is_present()
}

// A node's number as of the last round. A distance is none where no source is within its cap.
pub fn Network.number(self, field: Number, id: NodeId) -> Int? fails NodeError {
  claim fails == not @has(id)
  claim if succeeds { result == @number_at(field.slot, id) }

  @cell(@recipe.slot_of(field), id).number()
}

fn Network.cell(self, slot: Slot, id: NodeId) -> read Cell<Value> {
  @graph.expect_node(id)
  @nodes[id].message[slot]
}

fn Network.next_message(self, id: NodeId) -> Message<Value> {
  claim @nodes.has(id)
    and follows(
      @recipe.pieces,
      id,
      @nodes[id].input,
      result,
      heard_from(@graph.neighbors[id], @nodes),
    )

  heard = @graph.neighbors[id].map(other => @nodes[other].message[..])
  prove identical(heard[..], heard_from(@graph.neighbors[id], @nodes))
  update(@recipe.pieces, id, @nodes[id].input, heard)
}

// The next round's messages, for the nodes that have something different to say.
fn Network.next_changes(self) -> List<Change<Value>> {
  claim @is_next(result)
  claim result.is_empty() == @is_quiet()

  var changes = List<Change<Value>>()
  for id in @awake {
    invariant every other, node in @nodes {
      _rest.has(other)
        or @may_say(other, node.message)
        or any change in changes { change.id == other }
    }

    message = @next_message(id)
    if not repeats(message, @nodes[id].message) { changes.push(Change { id, message }) }
  }

  changes
}

// For each piece, the nodes whose cell these changes alter.
fn Network.changing_by_piece(self, changes: [Change<Value>]) -> List<Set<NodeId>> {
  var changing = List.filled(@recipe.pieces.size, Set<NodeId>())
  for change in changes {
    for slot, cell in @nodes[change.id].message {
      if not change.message[slot].repeats(cell) { changing[slot].add(change.id) }
    }
  }

  changing
}

// The nodes that will be waiting after a round that makes these changes.
fn Network.next_waits(self, changes: [Change<Value>]) -> Map<NodeId, Wait<Value>> {
  claim every id, _ in result { @nodes.has(id) }
  claim if changes.is_empty() and @waits.is_empty() { result.is_empty() }
  claim @counts_changes(changes, result)

  var waits = Map<NodeId, Wait<Value>>()
  for id, _ in @waits {
    invariant every other, _ in waits { @waits.has(other) and not _rest.has(other) }
    invariant every other, _ in @waits {
      _rest.has(other) or @counts(other, waits.get(other), said(@nodes, other))
    }

    if @wait_after(id, @nodes[id].message) is some(wait) { waits[id] = wait }
  }

  prove every id, _ in @nodes { @counts(id, waits.get(id), said(@nodes, id)) } by {
    needs_no_wait(@look_at(id), @look_at(id), @blank, @dwell)
  }

  for at, change in changes {
    invariant @counts_changes(changes[..at], waits)

    match @wait_after(change.id, change.message) {
      some(wait) => waits[change.id] = wait
      none => _ = waits.swap_remove(change.id)
    }
  }

  waits
}

fn Network.wait_after(self, id: NodeId, message: [Cell<Value>]) -> Wait<Value>? {
  claim @nodes.has(id) and @counts(id, result, message)

  next_wait(@waits.get(id), @nodes[id].message[@look], message[@look], @blank, @dwell)
}

fn Network.send(edit self, take changes: List<Change<Value>>) {
  proved require @is_next(changes)
  claim if (old changes).is_empty() { identical(@nodes, old @nodes) and @awake.is_empty() }
  claim if (old changes).is_empty() and (old @waits).is_empty() { @waits.is_empty() }
  claim every id, _ in @nodes { (old self).counts(id, @waits.get(id), said(@nodes, id)) }
  claim @is_unchanged(old self)
  claim every id, node in @nodes { (old self).may_say(id, node.message) }

  if @dwell > 1 { @waits = @next_waits(changes) }
  @awake.clear()
  for at, change in take changes {
    invariant @is_unchanged(old self)
    invariant every id: NodeId { @nodes.has(id) == (old @nodes).has(id) }
    invariant every id in @awake { @nodes.has(id) }
    invariant every id, node in @nodes {
      identical(node.message[..], said_after(old @nodes, (old changes)[..at], id))
    }

    invariant every id, node in @nodes {
      (old self).may_say(id, node.message)
        or any later in at..(old changes).size { (old changes)[later].id == id }
    }

    invariant every id, node in @nodes {
      identical(node.message, (old @nodes)[id].message)
        or every other in @graph.neighbors[id] { @awake.has(other) }
    }

    invariant every id, node in @nodes {
      identical(node.message, (old @nodes)[id].message) or (old self).may_say(id, node.message)
    }

    @awake.add_all(@graph.neighbors[change.id])
    @nodes[change.id].message = change.message
  }

  prove every id, _ in @nodes { (old self).counts(id, @waits.get(id), said(@nodes, id)) } by {
    if @dwell == 1 {
      needs_no_wait((old self).look_at(id), @look_at(id), @blank, 1)
    }
  }

  prove every id, linked in @graph.neighbors {
    if not @awake.has(id) {
      identical(heard_from(linked, @nodes), heard_from(linked, old @nodes))
    }
  } by {
    hears_the_same(linked, @nodes, old @nodes)
  }
}

// The rest is for the claims above, and is never compiled.

spec fn Network.input_of(self, id: NodeId) -> Input? {
  if @nodes.get(id) is some(node) { node.input } else { none }
}

// Whether the same nodes are there as before, with the same inputs, apart from the one that's
// named.
spec fn Network.keeps_inputs(self, before: Network<Input, Value>, but: NodeId?) -> Bool {
  every id: NodeId { id == but or identical(@input_of(id), before.input_of(id)) }
}

// Whether each node that was there before, and still is, has the same last message and wait.
spec fn Network.keeps_messages(self, before: Network<Input, Value>) -> Bool {
  every id, node in @nodes {
    if before.nodes.get(id) is some(earlier) {
      identical(node.message, earlier.message) and identical(@waits.get(id), before.waits.get(id))
    }
  }
}

// Whether all that the user set up is as it was before.
spec fn Network.is_unchanged(self, before: Network<Input, Value>) -> Bool {
  identical(@recipe, before.recipe)
    and identical(@graph, before.graph)
    and @keeps_inputs(before, but: none)
}

spec fn is_pair(x: NodeId, y: NodeId, a: NodeId, b: NodeId) -> Bool {
  (x == a and y == b) or (x == b and y == a)
}

// Whether a node is as it should be, if it has had these values after its rounds so far.
spec fn Network.has_had(self, id: NodeId, past: [Value]) -> Bool {
  has_had(@waits.get(id), @look_at(id), past, @blank, @dwell)
}

spec fn Network.look_at(self, id: NodeId) -> Cell<Value> {
  said(@nodes, id).get(@look) else Cell {}
}

// Whether a node's next wait is right for its next message.
spec fn Network.counts(self, id: NodeId, next: Wait<Value>?, message: [Cell<Value>]) -> Bool {
  counts_round(@waits.get(id), @look_at(id), next, message.get(@look) else Cell {}, @blank, @dwell)
}

spec fn Network.counts_changes(
  self,
  changes: [Change<Value>],
  next: Map<NodeId, Wait<Value>>,
) -> Bool {
  every id, _ in @nodes { @counts(id, next.get(id), said_after(@nodes, changes, id)) }
}

spec fn said_after<Input: Owned, Value: Owned>(
  nodes: Map<NodeId, Node<Input, Value>>,
  changes: [Change<Value>],
  id: NodeId,
) -> [Cell<Value>] {
  change = changes.last() else return said(nodes, id)
  if change.id == id { change.message } else { said_after(nodes, changes[..changes.size - 1], id) }
}

spec fn Network.is_at_rest(self) -> Bool { @is_quiet() and @waits.is_empty() }

// Whether the nodes that a round would visit would only repeat their last messages.
spec fn Network.is_quiet(self) -> Bool {
  every id in @awake { repeats(@next_message(id), @nodes[id].message) }
}

// Whether each marked region is just the nodes whose input passes its test.
spec fn Network.has_exact_marks(self) -> Bool {
  every slot, piece in @recipe.pieces {
    if piece is :marked(is_marked) {
      every id, node in @nodes { @is_member(slot, id) == is_marked(node.input) }
    }
  }
}

// Whether each distance is, at every node, the shortest hop count to a source within its cap.
spec fn Network.has_exact_distances(self) -> Bool {
  every slot, piece in @recipe.pieces {
    if piece is :distance(spread) { @is_exact(slot, @members(spread.sources), spread.cap) }
  }
}

spec fn Network.is_exact(self, slot: Int, sources: [NodeId], cap: Int) -> Bool {
  every id, _ in @nodes { @graph.is_shortest(id, sources, cap, @number_at(slot, id)) }
}

// Whether each region of leaders is right, for its candidates as they now are.
spec fn Network.has_exact_leaders(self) -> Bool {
  every slot, piece in @recipe.pieces {
    if piece is :leaders(vote) { @has_winners(slot, @contest_for(vote)) }
  }
}

spec fn Network.contest_for(self, vote: Election) -> Contest {
  Contest { graph: @graph, candidates: @members(vote.candidates), vote }
}

// Whether the leaders are just the winners of a contest, and so are well spaced.
spec fn Network.has_winners(self, slot: Int, contest: Contest) -> Bool {
  contest.is_well_spaced(@members(slot))
    and every id, _ in @nodes { @is_member(slot, id) == contest.wins(id) }
}

spec fn Network.members(self, slot: Int) -> [NodeId] {
  @nodes.keys().filter(id => @is_member(slot, id))
}

spec fn Network.is_member(self, slot: Int, id: NodeId) -> Bool {
  has_reading(said(@nodes, id), slot)
}

spec fn Network.number_at(self, slot: Int, id: NodeId) -> Int? { number_in(said(@nodes, id), slot) }

// Whether some changes leave every node with a message that it may say in the next round.
spec fn Network.is_next(self, changes: [Change<Value>]) -> Bool {
  (every change in changes { @may_say(change.id, change.message) }) and every id, node in @nodes {
    @may_say(id, node.message) or any change in changes { change.id == id }
  }
}

spec fn Network.may_say(self, id: NodeId, message: [Cell<Value>]) -> Bool {
  @graph.neighbors.get(id) is some(linked)
    and @nodes.get(id) is some(node)
    and follows(@recipe.pieces, id, node.input, message, heard_from(linked, @nodes))
}

// Whether a message keeps the rules in `obeys`, given the node's input and what it heard.
spec fn follows<Input: Owned, Value: Owned>(
  pieces: [Piece<Input, Value>],
  id: NodeId,
  input: Input,
  own: [Cell<Value>],
  heard: [[Cell<Value>]],
) -> Bool {
  opaque

  every slot, piece in pieces { obeys(piece, id, input, own, heard, slot) }
}

spec fn heard_from<Input: Owned, Value: Owned>(
  linked: Set<NodeId>,
  nodes: Map<NodeId, Node<Input, Value>>,
) -> [[Cell<Value>]] {
  linked.keys().map(other => said(nodes, other))
}

spec fn said<Input: Owned, Value: Owned>(
  nodes: Map<NodeId, Node<Input, Value>>,
  id: NodeId,
) -> [Cell<Value>] {
  if nodes.get(id) is some(node) { node.message } else { [] }
}

proof fn hears_the_same<Input: Owned, Value: Owned>(
  linked: Set<NodeId>,
  a: Map<NodeId, Node<Input, Value>>,
  b: Map<NodeId, Node<Input, Value>>,
) {
  require every id in linked { identical(said(a, id), said(b, id)) }
  claim identical(heard_from(linked, a), heard_from(linked, b))
}
