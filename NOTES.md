# Notes

## Open questions about the spec
- **Does the package run on the lights themselves?** The spec says that the package runs the rounds,
  so it runs a whole network in one program, with all nodes in step. It has no wire format.
- **Can a link work in one direction only?** Taken as no: neighbors hear each other.
- **Are "the parts still settling" pieces of the recipe, or areas of the network?** Taken as both.

## Rules that must always hold
1. A node acts only on its own id and input, and on what its neighbors said in the last round.
2. Once changes stop, every distance becomes the exact shortest hop count, up to its cap.
3. A node with no source within the cap ends up saying that it has none.
4. Damage leaves no scar: a network settles to the pattern that a new one of the same shape would.
5. Settled leaders are never closer than their spacing, and no candidate is left without one near.
6. What is reported as settled doesn't change until the network is changed.
7. A change that is refused leaves the network as it was.
