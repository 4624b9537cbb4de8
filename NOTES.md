# Notes

## Open questions about the spec
- **Should `border` ignore a zero's sign in a value that also holds a NaN?** Today `[NaN, 0.0]` and
  `[NaN, -0.0]` have a border, in a list, a deque or a map, though `[1.0, 0.0]` and `[1.0, -0.0]`
  have none. Ignoring it would take a second comparison, part by part, and would change an answer.

## Rules that must always hold
1. A node acts only on its own id and input, and on what its neighbors said in the last round.
2. Once changes stop, every distance becomes the exact shortest hop count, up to its cap.
3. A node with no source within the cap ends up saying that it has none.
4. Damage leaves no scar: a network settles to the pattern that a new one of the same shape would.
5. Settled leaders are never closer than their spacing, and no candidate is left without one near.
6. What is reported as settled doesn't change until the network is changed.
7. A change that is refused leaves the network as it was.
8. A field from a recipe that was built by other calls is refused, and one from the same calls never
   is.
9. A value with floats in a map or a deque comes to rest, and no change to them is lost.

## Other rules that a user would notice
- One program runs all the nodes, in step. There's no wire format.
- A link always goes both ways.
- The "parts" that are still settling are both fields and nodes.
- Forgetting a lost source or leader may take as many rounds as the cap or spacing, however small
  the network. A node shows its passing values meanwhile.
- Linking a node to itself, repeating a link and cutting one that isn't there all do nothing.
- A removed node's links go with it. Its id can be used again, for a node that remembers nothing.
- A change shows only after a round, and a new node is blank and in no region until then.
- In one round a node works through its whole recipe, so local pieces add no delay.
- Which candidates lead depends only on the ids, the links and the seed. So a new node may displace
  a leader, and a node that returns brings back the old pattern.
- A route in `between` may double back, so slack also widens the region behind its landmarks.
- If a route has fewer nodes than `zones` has bands, some are skipped, and the last is one of them.
- `border` sees no difference between two NaNs. It sees none between 0.0 and -0.0 either, unless the
  values hold a NaN too.
- A map whose entries only change their order hasn't changed, so a node may show the old order.
- `stripes` carries on evenly through negative numbers.
- A field from another recipe panics even if the node that's asked about is missing too.
- A `settle` that fails keeps the rounds that it ran.
