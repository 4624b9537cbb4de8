// Runs a network's rounds. A round works out every change from the last round's messages, and only
// then sends them, so news moves one hop at a time.

part of network

type Change<Value: Owned> { id: NodeId, message: Message<Value> }

// Runs one round, in which all the nodes hear their neighbors' last messages and then update.
pub fn Network.step(edit self) {
  claim @is_unchanged(old self)
  claim every id, node in @nodes { (old self).may_say(id, node.message) }
  claim @has_exact_marks()

  // Every round counts toward every node's dwell, even one that skips the node.
  claim every id, _ in @nodes {
    every past: List<Value> {
      if (old self).has_had(id, past) { @has_had(id, past + [value_in(@look_at(id), @blank)]) }
    }
  }

  // Fields stay as they are once there's no news, and a settled network stays settled.
  claim if (old self).has_no_news() { identical(@nodes, old @nodes) and @has_no_news() }
  claim if (old self).has_no_news_or_waits() { @has_no_news_or_waits() }

  @finish_round(@next_changes())
  proof round_makes_marks_exact(old self, self)
}

// The next round's messages, for the nodes that have something different to say.
fn Network.next_changes(self) -> List<Change<Value>> {
  claim @are_next_changes(result)
  claim result.is_empty() == @has_no_news()

  var changes = List<Change<Value>>()
  for id in @awake {
    invariant every other, node in @nodes {
      _rest.has(other)
        or @may_say(other, node.message)
        or any change in changes { change.id == other }
    }

    message = @next_message(id)
    if not repeats(message, @nodes[id].message) { changes.push(Change { id, message }) }
  }

  changes
}

fn Network.next_message(self, id: NodeId) -> Message<Value> {
  claim @nodes.has(id)
    and follows(
      @recipe.pieces,
      id,
      @nodes[id].input,
      result,
      heard_from(@graph.neighbors[id], @nodes),
    )

  heard = @graph.neighbors[id].map(other => @nodes[other].message[..])
  prove identical(heard[..], heard_from(@graph.neighbors[id], @nodes))
  update(@recipe.pieces, id, @nodes[id].input, heard)
}

// The second half of a round, which `settle` runs only once it has seen that there's work to do.
fn Network.finish_round(edit self, take changes: List<Change<Value>>) {
  proved require @are_next_changes(changes)
  claim if (old changes).is_empty() { identical(@nodes, old @nodes) and @awake.is_empty() }
  claim if (old changes).is_empty() and (old @waits).is_empty() { @waits.is_empty() }
  claim every id, _ in @nodes {
    (old self).is_next_wait(id, @waits.get(id), said(@nodes, id))
  }

  claim @is_unchanged(old self)
  claim every id, node in @nodes { (old self).may_say(id, node.message) }

  // The dwells go first, since they compare each new look with the one that `send` replaces.
  @advance_dwells(changes)
  @send(changes)
}

// Makes each change its node's last message, and wakes just the nodes that will hear one.
fn Network.send(edit self, take changes: List<Change<Value>>) {
  proved require @are_next_changes(changes)
  claim if (old changes).is_empty() { identical(@nodes, old @nodes) and @awake.is_empty() }
  claim @is_unchanged(old self)
  claim every id, node in @nodes { (old self).may_say(id, node.message) }
  claim every id, node in @nodes {
    identical(node.message[..], said_after(old @nodes, old changes, id))
  }

  @awake.clear()
  for at, change in take changes {
    invariant @is_unchanged(old self)
    invariant every id: NodeId { @nodes.has(id) == (old @nodes).has(id) }
    invariant every id in @awake { @nodes.has(id) }
    invariant every id, node in @nodes {
      identical(node.message[..], said_after(old @nodes, (old changes)[..at], id))
    }

    invariant every id, node in @nodes {
      (old self).may_say(id, node.message)
        or any later in at..(old changes).size { (old changes)[later].id == id }
    }

    invariant every id, node in @nodes {
      identical(node.message, (old @nodes)[id].message)
        or every other in @graph.neighbors[id] { @awake.has(other) }
    }

    invariant every id, node in @nodes {
      identical(node.message, (old @nodes)[id].message) or (old self).may_say(id, node.message)
    }

    @awake.add_all(@graph.neighbors[change.id])
    @nodes[change.id].message = change.message
  }

  prove every id, linked in @graph.neighbors {
    if not @awake.has(id) {
      identical(heard_from(linked, @nodes), heard_from(linked, old @nodes))
    }
  } by {
    hears_the_same(linked, @nodes, old @nodes)
  }
}

// `settle` ran all the rounds that it was allowed, and the network was still changing.
pub data NotSettled { max_rounds: Size }

NotSettled is Shown {
  fn text(self) -> Text {
    "the network is still settling after max_rounds, which is {@max_rounds}"
  }
}

// Runs rounds until no more would change a field or what a node shows, and returns how many it ran.
// If it fails, it has still run those rounds, and another call carries on from there.
pub fn Network.settle(edit self, max_rounds: Size) -> Size fails NotSettled {
  claim @is_unchanged(old self)
  claim if (old self).has_no_news_or_waits() {
    succeeds and result == 0 and identical(@nodes, old @nodes)
  }

  claim succeeds == @has_no_news_or_waits()
  claim if succeeds {
    @has_exact_marks() and @has_exact_distances() and @has_exact_leaders()
  }

  var rounds: Size = 0
  loop {
    decreases max_rounds - rounds

    changes = @next_changes()
    if changes.is_empty() and @waits.is_empty() { break }
    if rounds >= max_rounds { fail NotSettled { max_rounds } }
    @finish_round(changes)
    rounds += 1
  }

  @awake.clear()
  proof no_news_means_exact_distances(self)
  proof no_news_means_exact_leaders(self)
  rounds
}
