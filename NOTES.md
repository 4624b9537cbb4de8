# Notes

## Open questions about the spec
None.

## Rules that must always hold
README.md explains the words that these use, and gives the limits that they name.

1. A node acts only on its own id and input, and on what its neighbors said in the last round. For
   a device, that's the packets that it holds.
2. Once changes stop, every distance becomes the exact shortest hop count, up to its cap. A node
   with no source within the cap ends up saying that it has none.
3. Damage leaves no scar: a network settles to the pattern that a new one of the same shape would.
4. Settled leaders are never closer than their spacing, and no candidate is left without one near.
5. What is reported as settled doesn't change until the network is changed. That includes what the
   lights show, so neither a network nor its look is settled while a value waits out its dwell.
   Asking about one field always gives the answer that a report would, and costs about a round.
6. A refused change leaves a network as it was, and a refused packet leaves a device as it was.
7. A field or an intact packet from a recipe that was built by other calls is refused, and one from
   the same calls never is. For a field, that's the calls up to the one that made it, and for a
   packet, it's all of them. The limit is under "Recipes that can't be told apart".
8. A value with floats, even in a map or a deque, comes to rest, and no change to them is lost. The
   limit, here and in every other rule, is under "Floats that can't be seen".
9. Once inputs and two-way links stop changing, devices that keep ticking and don't forget their
   neighbors come to rest on the pattern of a settled network of that shape. That's so at any pace,
   whatever was lost, late, repeated, garbled or restarted.
10. With a patience of 1, devices that all hear their neighbors' current packets and then all tick
    match a network round for round, in every field, through any changes. With the same dwell, they
    show the same values too.
11. A packet that's cut short, extended or changed in any one byte is refused as damaged, and no
    bytes make the package panic or hang.
12. Values arrive at another device exactly, floats bit for bit.
13. A piece that uses only a node's own input and fields adds nothing to a packet. With one distance
    besides, and a cap and id from 0 to 65,535, a packet is at most 32 bytes.
14. A light never takes a value that hasn't lasted for its whole dwell, and always takes one that
    has. Its value after a round is its look, or the blank if it has none. A dwell delays nothing
    else: numbers, regions, packets and the pieces that build on the look are the same with any.
15. On a settled strip with just one source and the dwell that README.md advises for its stripes,
    cutting links changes each light at most once. That's so for any width and any list of colors.

## Other rules that a user would notice
- Linking a node to itself, repeating a link and cutting one that isn't there all do nothing.
- A removed node's links go with it. Its id can be used again, for a node that remembers nothing.
- In one round a node works through its whole recipe, so local pieces add no delay.
- A new node may displace a leader, and a node that returns brings back the old pattern.
- A route in `between` may double back, so slack also widens the region behind its landmarks.
- If a route has fewer nodes than `zones` has bands, some are skipped, and the last is one of them.
- `border` sees no difference between two NaNs that can be seen. It sees none between 0.0 and -0.0
  either, unless the values hold a NaN too, so `[NaN, 0.0]` and `[NaN, -0.0]` have a border.
- A map whose entries only change their order hasn't changed, so a node may show the old order.
- `stripes` carries on evenly through negative numbers.
- A field from another recipe panics even if the node that's asked about is missing too.
- A light whose value goes back to the one that it shows has nothing to wait for, so it's settled.
- A `settle` that fails keeps the rounds that it ran.
- A packet is checked for damage, then for its recipe, and only then for its sender and its age. So
  one from another recipe is refused even if it has the device's own id.
- A packet whose checksum is right is still damaged if it can't be read, or counts hops past a cap.
- A tick reports a change in what a device passes on, even if no field changed. Gaining or losing a
  neighbor isn't a change in itself.
- The order in which a device heard its neighbors makes no difference to a tick.
