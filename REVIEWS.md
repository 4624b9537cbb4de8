# Reviews

## 2027-01-09, of commit 0d99e4b
Two bugs were seen, both in what README.md promises under "Choosing a dwell for stripes". The dwell
itself kept the ticket's rule in everything that was tried.

### Bugs, worst first
**1. Stripes 1 wide still strobe with the advised dwell, if a color comes again two places later.**
- Input: lights 0 to 299 in a line, with 0 the source and a cap of 300. The look is
  `stripes(depth, width: 1, values: [:red, :white, :red, :white, :blue, :gold, :blue, :gold])`, the
  blank is dark, and the dwell is 3, the width plus 2. Settle, `unlink(19, 20)`, and step until it's
  settled.
- Right answer: each of the lights 20 to 299 changes once, to dark. README.md says "Each light that's
  cut off from a strip then changes just once, to the blank", and no color here comes twice in a row.
- What it did: 276 lights changed more than once. Light 20 changed 70 times, between red and blue,
  in rounds 5, 9, 13, 17 and so on. That's the strobing that the ticket set out to stop.
- Shorter lists show one passing color. With `[:red, :white, :blue, :white, :green]` and a dwell of
  3, 165 lights changed twice: light 20 went from red to white in round 7, and dark in round 283.
- The advice for a color that does come twice in a row fails too. `[:red, :red, :blue]`, 1 wide,
  counts as 2 wide, for a dwell of 4. Then 93 lights changed twice: light 20 went from blue to red in
  round 4, and dark in round 284.

**2. A strip with two sources shows a passing stripe with the advised dwell.**
- Input: lights 0 to 59 in a line, with sources at 0 and 59, like two cuffs, and a cap of 60. The
  stripes are red and gold, 3 wide, the blank is dark, and the dwell is 5. Settle, `unlink(0, 1)` and
  `unlink(40, 41)`, and step until it's settled.
- Right answer: each of the lights 1 to 40 changes once, to dark, by the same sentence. README.md
  makes an exception only "on a loop or a wall".
- What it did: 11 lights changed twice. Light 30 went from gold to red in round 15, and dark in
  round 64.

### Known gaps that could hurt a user, for the owner to decide
README.md or NOTES.md names each of these, and each was seen.
- **A NaN in a record with private fields,** which is what a plain `type Color { level: F64 }` has.
  Two linked lights hadn't settled after 10,000 rounds, and with a dwell of 2 they never showed it.
- **A tick reports no change while a value waits.** So `while device.tick() {}` leaves a lone source
  with a dwell of 3 dark. This is the open question in NOTES.md.
- **On a radio that loses a third of its packets at random,** stripes need several times the dwell.
  A cut strip of 60 devices with stripes 3 wide changed up to 13 times with a dwell of 5, 4 times
  with 10, twice with 15, and once with 25. README.md says to multiply, and calls that an estimate.
- **Mistakes in setting devices up give a wrong pattern with no warning.** Two with one id ignore
  each other. A one-way link left two leaders side by side. Recipes that differ only in an argument
  that's filled in accept each other's packets.
- **A forged packet with a right checksum is believed.** One lit a device that had no source.

### What else was tried, with no bug found
All of it ran from a separate project that added the package as README.md says.
- Both of README.md's programs, its line of zones, and a release of a program that uses devices.
- 5,000 random histories on 30 nodes, with dwells of 1 to 5. Networks and devices showed what a model
  of the ticket's rule did in every round, and no light changed once a report had called it final.
- A strip of 30 with one source and three colors, cut at every one or two places, with widths of 1
  to 7 and five caps. The advised dwell hid every passing stripe.
- About 25 types of value on networks and devices, such as optionals, records with defaults, lists
  of empty records, decimals, NaN, -0.0 and 3 MB of bytes, with the least and greatest ids.
- Caps, slack, widths and counts of 2^56. A packet has the same bytes under `stet run` and `stet build`.
- Speed on a line of 300,000, a hub with 200,000 links, 1,000 nodes that are all linked, ids that are
  far apart, 100,000 colors and a spacing of a million. Each grew its pattern in under a second.

## 2027-01-09, a second review, of commit 6bf09a4
This looked where the first didn't, and saw three more bugs. Each needs an unusual recipe or a large
network. The code hasn't changed since the first review, so its two bugs are still open.

### Bugs, worst first
**1. Recipes that use two different types' trait functions accept each other's fields and packets.**
- Input: two recipes, each with `depth = distance(marked(f), cap: 20)` and red and gold stripes on
  it. One has `Collar.is_at` for `f`, and the other has `Hem.is_at`.
  ```stet
  trait Landmark { is_at(id: Int) -> Bool uses nothing }
  data Collar {}
  data Hem {}
  Collar is Landmark { fn is_at(id: Int) -> Bool { id == 0 } }
  Hem is Landmark { fn is_at(id: Int) -> Bool { id == 5 } }
  ```
  Settle lights 0 to 5 in a line with the hem's recipe, and ask for the collar's `depth`. Then run
  six devices in a line, three with each recipe.
- Right answer: `number` panics with "this field isn't part of the recipe", and `hear` fails with
  `:other_recipe`, by rules 8 and 13 in NOTES.md. That's what happens with plain functions. Ordinary
  methods that differ only in their type, such as `A.test` and `B.test`, are told apart too.
  README.md's list of what the check can't see has only values, filled-in arguments and modules.
- What it did: it gave the collar's depths as 5 4 3 2 1 0, which are the hem's, with no warning. The
  devices refused none of the 60 packets that passed between the two recipes.
- One generic function with two types, as in `at<Collar>` and `at<Hem>`, does the same.

**2. A value that holds a stored function with a NaN filled in keeps a network unsettled for ever.**
- Input: each light gets an animation to play, whose formula gives a NaN at a source.
  ```stet
  data Glow { wave: fn(Int) -> F64 }
  fn wave(t: Int, phase: F64) -> F64 { (F64(t) + phase).sin() }
  fn glow_at(depth: Int) -> Glow { Glow { wave: wave(_, F64(depth).sin() / F64(depth)) } }
  ```
  Lights 0 to 5 are in a line, with sources at 0 and 1 and a cap of 20. The look is
  `shade(depth, glow_at)`. Call `settle(10_000)`.
- Right answer: it settles in a few rounds. README.md says that a value can be of any type that has
  `==`, and that "a NaN settles like any other". It excepts only a record with private fields, and
  advises `data`, which this is.
- What it did: `settle` failed. With a dwell of 2 it failed with just one source too, and light 0
  still showed the blank after the 10,000 rounds.

**3. Waiting for one field takes minutes on a long strip that settles in a blink.**
- Input: 50,000 lights in a line, with stripes on the distance from 0 and a cap of 50,001. Run
  `while not strip.progress().is_settled(depth) { strip.step() }`, built with `stet build`.
- Right answer: seconds at most. Only a few lights have news in each round, and the same rounds take
  0.02 s when the loop asks `strip.is_settled()`. A report is the only way to ask about one field,
  and README.md doesn't warn that it costs more than a round.
- What it did: it took 143 s. A strip of 10,000 took 4.4 s, and one of 20,000 took 20 s. A square
  wall of 100,000 took 15 s, against 0.09 s. A strip of 300 took only 6 ms.

### Known gaps that could hurt a user, for the owner to decide
README.md names the rule behind each of these, and each was seen.
- **A large spacing can leave a new, undamaged network with no leader for that many rounds.** Ten
  lights in a line, with 0 marked, ran `leaders(outside(near(marked, 3)), 1_000_000, seed: 3)`. They
  had no leader after 1,000 rounds, and settled after 1,000,009. Five other seeds had settled within
  1,000. README.md's reason for small spacings speaks only of a lost source.
- **A cap that's meant as "no limit" stops a cut from healing.** Six lights with a cap of a million
  took 999,998 rounds. With 2^56, which is allowed, they hadn't settled after 10 million.
- **A function that suits every real distance can panic when a wire breaks.** Six lights with a cap
  of 20 were shaded from a list of six colors, by depth. They settled, and then the program panicked
  in the second round after `unlink(2, 3)`.

### What else was tried, with no bug found
- 1,500 random recipes with caps up to 39 and slack up to 29, which is more than the random plans in
  tests/ use. They ran on 48 nodes in lines, tubes and square, brick and triangular walls, with three
  bursts of damage and dwells of 1 to 4. Each settled to the tests' model, no field changed once a
  report had called it final, and devices matched the network in every round.
- Values that the first review doesn't list: Box, Frozen, distinct floats, F16, i128, big integers,
  Stet's colors and vectors, a record with its own `equals`, and README.md's `Same { may read }`.
- Those values and a packet's bytes came out the same in native code, JavaScript and Wasm. A packet
  that's made in a constant has the same bytes too.
- Restarting the source, its neighbor or the middle of 60 devices, with a dwell of 5 and a patience
  of 1, 3 or 24. Each time, just one light changed, once.
- Growing leaders and losing one, on a wall and a strip of 10,000, with spacings from 2 to 3,000.
  None took much over 2 s. The benchmark's rounds are as README.md says, and both demos run.
- Bad caps, slack, radii, counts, spacings, widths and dwells that are known only at run time. Each
  panicked at the caller's line.
