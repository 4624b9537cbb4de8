# Reviews

## 2027-01-09, of commit 0d99e4b
Two bugs were seen, both in what README.md promises under "Choosing a dwell for stripes". The dwell
itself kept the ticket's rule in everything that was tried.

### Bugs, worst first
**1. Stripes 1 wide still strobe with the advised dwell, if a color comes again two places later.**
- Input: lights 0 to 299 in a line, with 0 the source and a cap of 300. The look is
  `stripes(depth, width: 1, values: [:red, :white, :red, :white, :blue, :gold, :blue, :gold])`, the
  blank is dark, and the dwell is 3, the width plus 2. Settle, `unlink(19, 20)`, and step until it's
  settled.
- Right answer: each of the lights 20 to 299 changes once, to dark. README.md says "Each light that's
  cut off from a strip then changes just once, to the blank", and no color here comes twice in a row.
- What it did: 276 lights changed more than once. Light 20 changed 70 times, between red and blue,
  in rounds 5, 9, 13, 17 and so on. That's the strobing that the ticket set out to stop.
- Shorter lists show one passing color. With `[:red, :white, :blue, :white, :green]` and a dwell of
  3, 165 lights changed twice: light 20 went from red to white in round 7, and dark in round 283.
- The advice for a color that does come twice in a row fails too. `[:red, :red, :blue]`, 1 wide,
  counts as 2 wide, for a dwell of 4. Then 93 lights changed twice: light 20 went from blue to red in
  round 4, and dark in round 284.

**2. A strip with two sources shows a passing stripe with the advised dwell.**
- Input: lights 0 to 59 in a line, with sources at 0 and 59, like two cuffs, and a cap of 60. The
  stripes are red and gold, 3 wide, the blank is dark, and the dwell is 5. Settle, `unlink(0, 1)` and
  `unlink(40, 41)`, and step until it's settled.
- Right answer: each of the lights 1 to 40 changes once, to dark, by the same sentence. README.md
  makes an exception only "on a loop or a wall".
- What it did: 11 lights changed twice. Light 30 went from gold to red in round 15, and dark in
  round 64.

### Known gaps that could hurt a user, for the owner to decide
README.md or NOTES.md names each of these, and each was seen.
- **A NaN in a record with private fields,** which is what a plain `type Color { level: F64 }` has.
  Two linked lights hadn't settled after 10,000 rounds, and with a dwell of 2 they never showed it.
- **A tick reports no change while a value waits.** So `while device.tick() {}` leaves a lone source
  with a dwell of 3 dark. This is the open question in NOTES.md.
- **On a radio that loses a third of its packets at random,** stripes need several times the dwell.
  A cut strip of 60 devices with stripes 3 wide changed up to 13 times with a dwell of 5, 4 times
  with 10, twice with 15, and once with 25. README.md says to multiply, and calls that an estimate.
- **Mistakes in setting devices up give a wrong pattern with no warning.** Two with one id ignore
  each other. A one-way link left two leaders side by side. Recipes that differ only in an argument
  that's filled in accept each other's packets.
- **A forged packet with a right checksum is believed.** One lit a device that had no source.

### What else was tried, with no bug found
All of it ran from a separate project that added the package as README.md says.
- Both of README.md's programs, its line of zones, and a release of a program that uses devices.
- 5,000 random histories on 30 nodes, with dwells of 1 to 5. Networks and devices showed what a model
  of the ticket's rule did in every round, and no light changed once a report had called it final.
- A strip of 30 with one source and three colors, cut at every one or two places, with widths of 1
  to 7 and five caps. The advised dwell hid every passing stripe.
- About 25 types of value on networks and devices, such as optionals, records with defaults, lists
  of empty records, decimals, NaN, -0.0 and 3 MB of bytes, with the least and greatest ids.
- Caps, slack, widths and counts of 2^56. A packet has the same bytes under `stet run` and `stet build`.
- Speed on a line of 300,000, a hub with 200,000 links, 1,000 nodes that are all linked, ids that are
  far apart, 100,000 colors and a spacing of a million. Each grew its pattern in under a second.
