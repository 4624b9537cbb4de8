// Says whether a network has settled. For a field or a report, it finds the news and the waiting
// lights, and progress.stet works out the rest.
//
// A node has *news* if its next message differs from its last, and a light *waits* until it shows
// its look. *Settled* always means that there's neither. The claims' terms say which they rule out,
// and those about one field, which are in progress.stet, begin with `field`.

part of network

// Whether no more rounds would change a field or what a node shows.
pub fn Network.is_settled(self) -> Bool {
  claim result == @has_no_news_or_waits()
  claim if result {
    @has_exact_marks() and @has_exact_distances() and @has_exact_leaders()
  }

  if not @waits.is_empty() { return false }
  for id in @awake {
    invariant every other, node in @nodes { _rest.has(other) or @may_say(other, node.message) }

    if not repeats(@next_message(id), @nodes[id].message) { return false }
  }

  proof no_news_means_exact_distances(self)
  proof no_news_means_exact_leaders(self)
  true
}

// Whether a field, and all that it's built from, has stopped changing at every node. It's the
// answer that a report would give, for about the cost of a round.
pub fn Network.is_field_settled<Input, Value, Kind>(self, field: Field<Kind>) -> Bool {
  claim if @progress() returns report { result == report.field_has_no_news_or_waits(field.slot) }

  slot = @recipe.slot_of(field)
  if slot == @look and not @waits.is_empty() { return false }
  progress.finds_no_field_news(@recipe.pieces, @changing_by_piece(@next_changes()), slot)
}

// Finds which fields are still settling, and at which nodes. For each piece, it visits every node
// that a change could reach, which can cost far more than a round.
pub fn Network.progress(self) -> Progress {
  claim every id, _ in @waits { result.is_settling(@look, id) }
  claim every slot, _ in @recipe.pieces {
    result.field_has_no_news_or_waits(slot)
      == (field_has_no_news(@recipe.pieces, @changing_by_piece(@next_changes()), slot)
        and (slot != @look or @waits.is_empty()))
  }

  changes = @next_changes()
  var report = progress.report(@recipe, @graph, @changing_by_piece(changes))
  if not @waits.is_empty() {
    // This comes last, since the pieces that build on the look don't wait for it to be shown.
    next = @next_waits(changes)
    for id, _ in @waits { report.add_wait(@look, id, is_ending: not next.has(id)) }
  }

  report
}

// For each piece, the nodes whose cell these changes alter.
fn Network.changing_by_piece(self, changes: [Change<Value>]) -> List<Set<NodeId>> {
  var changing = List.filled(@recipe.pieces.size, Set<NodeId>())
  for change in changes {
    for slot, cell in @nodes[change.id].message {
      if not change.message[slot].repeats(cell) { changing[slot].add(change.id) }
    }
  }

  changing
}

// The rest is for the claims, and is never compiled.

spec fn Network.has_no_news_or_waits(self) -> Bool { @has_no_news() and @waits.is_empty() }

// Whether the nodes that a round would visit would only repeat their last messages. A light may
// still be waiting.
spec fn Network.has_no_news(self) -> Bool {
  every id in @awake { repeats(@next_message(id), @nodes[id].message) }
}
