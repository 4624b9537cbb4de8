# Notes

## Open questions about the spec
- **Does the package run on the lights themselves?** The spec says that the package runs the rounds,
  so it runs a whole network in one program, with all nodes in step. It has no wire format.
- **Can a link work in one direction only?** Taken as no: neighbors hear each other.
- **Are "the parts still settling" pieces of the recipe, or areas of the network?** Taken as both.
- **May forgetting take as long as the cap or spacing, however small the network?**
  Taken as yes. With a spacing of 1,000, a network of 22 nodes that loses its leader has none for
  about 1,000 rounds. With a huge cap, "eventually" never comes. Nodes could be told the most nodes
  that there can be, and stop counting there, but that isn't something a neighbor knows.
- **What should `zones` give behind a landmark?** Today the bands drift back toward the middle one,
  so three zones on a line read `1110000000112222211111`, with landmarks at 8 and 13. They could
  stay at the first and last, or be none. `only_in` with `between` gives none.
- **Should a node hold its value while a field heals?** Today it shows every passing value, and can
  flicker. To hold it, a node would need `progress`, which sees the whole network.

## Rules that must always hold
1. A node acts only on its own id and input, and on what its neighbors said in the last round.
2. Once changes stop, every distance becomes the exact shortest hop count, up to its cap.
3. A node with no source within the cap ends up saying that it has none.
4. Damage leaves no scar: a network settles to the pattern that a new one of the same shape would.
5. Settled leaders are never closer than their spacing, and no candidate is left without one near.
6. What is reported as settled doesn't change until the network is changed.
7. A change that is refused leaves the network as it was.
8. A field from a recipe that was built by other calls is refused, and one from the same calls never
   is.
9. A value with floats in a map or a deque comes to rest, and no change to them is lost.

## Other rules that a user would notice
- Linking a node to itself, repeating a link and cutting one that isn't there all do nothing.
- A removed node's links go with it. Its id can be used again, for a node that remembers nothing.
- A change shows only after a round, and a new node is blank and in no region until then.
- In one round a node works through its whole recipe, so local pieces add no delay.
- Which candidates lead depends only on the ids, the links and the seed. So a new node may displace
  a leader, and a node that returns brings back the old pattern.
- A route in `between` may double back, so slack also widens the region behind its landmarks.
- If a route has fewer nodes than `zones` has bands, some are skipped, and the last is one of them.
- `border` sees no difference between two NaNs, or between 0.0 and -0.0.
- A map whose entries only change their order hasn't changed, so a node may show the old order.
- `stripes` carries on evenly through negative numbers.
- A field from another recipe panics even if the node that's asked about is missing too.
- A `settle` that fails keeps the rounds that it ran.
