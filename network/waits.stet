// Keeps count of the dwell at each of a network's lights. dwell.stet has the rule for one light.

part of network

// Counts a round that makes these changes toward every light's dwell.
fn Network.advance_dwells(edit self, changes: [Change<Value>]) {
  claim identical(self, Network { ..old self, waits: @waits })
  claim if changes.is_empty() and (old @waits).is_empty() { @waits.is_empty() }
  claim (old self).are_next_waits(changes, @waits)

  // With a dwell of 1 no light ever waits, so this spares a lookup for every change.
  if @dwell > 1 { @waits = @next_waits(changes) }
}

// The nodes that will be waiting after a round that makes these changes.
fn Network.next_waits(self, changes: [Change<Value>]) -> Map<NodeId, Wait<Value>> {
  claim every id, _ in result { @nodes.has(id) }
  claim if changes.is_empty() and @waits.is_empty() { result.is_empty() }
  claim @are_next_waits(changes, result)

  var waits = Map<NodeId, Wait<Value>>()
  for id, _ in @waits {
    invariant every other, _ in waits { @waits.has(other) and not _rest.has(other) }
    invariant every other, _ in @waits {
      _rest.has(other) or @is_next_wait(other, waits.get(other), said(@nodes, other))
    }

    if @wait_after(id, @nodes[id].message) is some(wait) { waits[id] = wait }
  }

  prove every id, _ in @nodes { @is_next_wait(id, waits.get(id), said(@nodes, id)) } by {
    needs_no_wait(@look_at(id), @look_at(id), @blank, @dwell)
  }

  for at, change in changes {
    invariant @are_next_waits(changes[..at], waits)

    match @wait_after(change.id, change.message) {
      some(wait) => waits[change.id] = wait
      none => _ = waits.swap_remove(change.id)
    }
  }

  waits
}

fn Network.wait_after(self, id: NodeId, message: [Cell<Value>]) -> Wait<Value>? {
  claim @nodes.has(id) and @is_next_wait(id, result, message)

  next_wait(@waits.get(id), @nodes[id].message[@look], message[@look], @blank, @dwell)
}

// The rest is for the claims, and is never compiled.

// Whether a node is as it should be, if it has had these values after its rounds so far.
spec fn Network.has_had(self, id: NodeId, past: [Value]) -> Bool {
  has_had(@waits.get(id), @look_at(id), past, @blank, @dwell)
}

spec fn Network.look_at(self, id: NodeId) -> Cell<Value> {
  said(@nodes, id).get(@look) else Cell {}
}

// Whether a node's next wait is right for its next message.
spec fn Network.is_next_wait(self, id: NodeId, next: Wait<Value>?, message: [Cell<Value>]) -> Bool {
  is_next_wait(@waits.get(id), @look_at(id), next, message.get(@look) else Cell {}, @blank, @dwell)
}

// Whether every node's next wait is right for a round that makes these changes.
spec fn Network.are_next_waits(
  self,
  changes: [Change<Value>],
  next: Map<NodeId, Wait<Value>>,
) -> Bool {
  every id, _ in @nodes {
    @is_next_wait(id, next.get(id), said_after(@nodes, changes, id))
  }
}
