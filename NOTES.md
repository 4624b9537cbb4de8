# Notes

## Open questions about the spec
None.

## Rules that must always hold
1. A node acts only on its own id and input, and on what its neighbors said in the last round. For
   a device, that's the packets that it holds.
2. Once changes stop, every distance becomes the exact shortest hop count, up to its cap.
3. A node with no source within the cap ends up saying that it has none.
4. Damage leaves no scar: a network settles to the pattern that a new one of the same shape would.
5. Settled leaders are never closer than their spacing, and no candidate is left without one near.
6. What is reported as settled doesn't change until the network is changed. That includes what the
   lights show, so neither a network nor its look is settled while a value waits out its dwell.
7. A change that is refused leaves the network as it was.
8. A field from a recipe that was built by other calls is refused, and one from the same calls never
   is. Functions are compared by name alone. So the check can't see the user's values, filled-in
   arguments, a function's module, or which type a trait's function or a generic function is used
   with. A plain function with a name of its own, which calls the other, tells such recipes apart.
9. A value with floats in a map or a deque comes to rest, and no change to them is lost. The limit
   is floats that are hidden, at any depth, in a stored function's filled-in arguments or in a
   record with a private or `internal` field, a library's included. Those are compared by `==`, here
   and in every other rule. So a NaN there always looks new: it can keep a network unsettled, and
   never lasts for a dwell above 1. A change between 0.0 and -0.0 there may never be shown, and
   isn't reported. The way round is to keep the float in an open field, to keep its bits, or for the
   user's own record to say `is Same { may read }`.
10. Once inputs and two-way links stop changing, devices that keep ticking and don't forget their
    neighbors come to rest on the pattern of a settled network of that shape. That's so at any pace,
    whatever was lost, late, repeated, garbled or restarted.
11. With a patience of 1, devices that all hear their neighbors' current packets and then all tick
    match a network round for round, in every field, through any changes. With the same dwell, they
    show the same values too.
12. A refused packet leaves the device as it was, and no bytes make the package panic or hang.
13. A packet that's cut short, extended or changed in any one byte is refused as damaged. An intact
    one is refused as from another recipe, unless both whole recipes were built by the same calls.
    That check has the limits in rule 8, and the same way round them.
14. Values arrive at another device exactly, floats bit for bit.
15. A piece that uses only a node's own input and fields adds nothing to a packet. With one distance
    besides, and a cap and id from 0 to 65,535, a packet is at most 32 bytes.
16. A light never takes a value that hasn't lasted for its whole dwell, and always takes one that
    has. Its value after a round is its look, or the blank if it has none.
17. A dwell delays only what a light shows. Numbers, regions, packets and the pieces that build on
    the look are the same with any dwell.
18. On a settled strip with one source and the dwell that README.md advises for its stripes, cutting
    links changes each light at most once. That's so for any width and any list of colors. It isn't
    promised on any other network, such as a strip with two sources.
19. Asking whether one field is settled always gives the answer that a report would, and costs about
    as much as a round.

## Other rules that a user would notice
- A network's links always go both ways.
- The "parts" that are still settling are both fields and nodes.
- Forgetting a lost source or leader may take as many rounds as the cap or spacing, however small
  the network. A node shows those of its passing values that last for its dwell.
- Linking a node to itself, repeating a link and cutting one that isn't there all do nothing.
- A removed node's links go with it. Its id can be used again, for a node that remembers nothing.
- A change reaches the fields only after a round, and a new node is in no region until then.
- In one round a node works through its whole recipe, so local pieces add no delay.
- Which candidates lead depends only on the ids, the links and the seed. So a new node may displace
  a leader, and a node that returns brings back the old pattern.
- A route in `between` may double back, so slack also widens the region behind its landmarks.
- If a route has fewer nodes than `zones` has bands, some are skipped, and the last is one of them.
- `border` sees no difference between two NaNs, unless they're hidden as in rule 9. It sees none
  between 0.0 and -0.0 either, unless the values hold a NaN too, so `[NaN, 0.0]` and `[NaN, -0.0]`
  have a border.
- A map whose entries only change their order hasn't changed, so a node may show the old order.
- `stripes` carries on evenly through negative numbers.
- A field from another recipe panics even if the node that's asked about is missing too.
- A light whose value goes back to the one that it shows has nothing to wait for, so it's settled.
- A `settle` that fails keeps the rounds that it ran.
- A packet is checked for damage, then for its recipe, and only then for its sender and its age. So
  one from another recipe is refused even if it has the device's own id.
- A packet whose checksum is right is still damaged if it can't be read, or counts hops past a cap.
- Once a sender's packet is dropped, its next one is taken, however old that is.
- A tick reports a change in what a device passes on or shows, even if no field changed. Gaining or
  losing a neighbor isn't a change in itself, and nor is waiting out a dwell: the tick that shows
  the new value reports it.
- The order in which a device heard its neighbors makes no difference to a tick.
