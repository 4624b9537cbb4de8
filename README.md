# patterns
This Stet package makes patterns that heal themselves, for lights on a costume or tiles on a wall
that know only their neighbors. You describe a pattern, such as stripes around a collar, and the
package grows it from messages between neighbors. If you add, remove or rewire lights, it grows
again to fit. You can preview a pattern on a *network*, which holds all the lights in one program,
and then run it on *devices*, which each keep their own time.

## Growing a pattern
Make a project somewhere else, and add the package to it. Here, DIR is the path of this folder.

```sh
stet new coat tool empty
cd coat
stet add DIR lights/patterns
```

Put this program in src/main.stet. It grows stripes along six lights, and then breaks a wire.

```stet
import lights/patterns { Network, Recipe }

data Light { is_collar: Bool }  // What a node knows about itself.
type Color = dark | red | gold  // What it shows.

fn is_collar(light: Light) -> Bool { light.is_collar }

fn main() {
  var recipe = Recipe<Light, Color>.new()
  depth = recipe.distance(recipe.marked(is_collar), cap: 20)
  look = recipe.stripes(depth, width: 2, values: [:red, :gold])

  var coat = Network.new(recipe, look, blank: :dark)
  for id in 0..6 {
    coat.add(id, Light { is_collar: id == 0 })
    if id > 0 { coat.link(id - 1, id) }
  }

  _ = coat.settle(max_rounds: 100)
  Console.print(coat.ids().map(id => coat.value(id).name).join(" "))

  coat.unlink(2, 3)  // A wire breaks.
  coat.step()
  Console.print("settled: {coat.is_field_settled(depth)}")

  _ = coat.settle(max_rounds: 100)
  Console.print(coat.ids().map(id => coat.value(id).name).join(" "))
}
```

`stet run` then prints this. The lights beyond the break can't hear the collar, so they go dark.

```text
red red gold gold red red
settled: false
red red gold dark dark dark
```

demo/main.stet is a larger example, in which a wall grows spots and a ribbon, is torn, and heals. To
see it, run `stet build demo/main.stet -o tmp/demo` in this folder, and then `tmp/demo`.

### The words that this page uses
- A *node* is one light or tile. It has an id, and an *input*, which is what it knows about itself.
  Its *neighbors* are the nodes that it's linked to, and a *hop* is one step along a link.
- A *recipe* describes a pattern, and is built from *pieces* such as `distance` and `stripes`. Each
  piece gives a *field*, which is something that every node works out for itself, such as `depth`.
- A *source* is a node that a distance is measured from, and the *cap* is the most hops that count.
- A *value* is what a node shows. It has a type of your own, such as `Color`.
- The *look* is the field that you choose for the nodes to show. The *blank* is the value that a
  node shows while the look gives it none, as when it's new or is cut off from every source.
- In a *round*, every node works out its fields from its input and its neighbors' last messages, and
  makes a new message. It has *news* if that message will differ from its last.
- A network is *settled* when no node has news and every node shows its look, or else the blank. It
  then stays as it is until you change it. Until then, it's *settling*.

## The network
A network has these calls.

| To | Call |
|-|-|
| Change it, between any two rounds | `add(id, input)`, `remove(id)`, `link(a, b)`, `unlink(a, b)`, `set_input(id, input)` |
| Run it | `step()` for one round, or `settle(max_rounds)`, which fails if those aren't enough |
| Read a node | `value(id)`, `number(field, id)`, `is_in(region, id)`, `neighbors(id)`, `has(id)`, `ids()` |
| Ask whether it's settled | `is_settled()` for all of it, or `is_field_settled(field)` for one field |
| See what's settling, and where | `progress()`, which returns a *report* |

A report answers three questions about any field.

- `is_settled(field)` says whether the field and all that it's built from have stopped changing.
- `settling(field)` lists the nodes where it may still change. It's final at all the others. A
  change of leaders can travel any distance, so for them that's every node connected to a change.
- `changing(field)` lists the nodes that will have news of it in the next round.

To wait for one field, ask `is_field_settled`. It gives the answer that a report would, and is much
cheaper, since it costs about as much as a round. This loop crosses a strip of 50,000 in 0.03 s.

```stet
while not strip.is_field_settled(depth) { strip.step() }
```

A round visits only the nodes that have something new to go on, or are waiting to show a value. In
bench/main.stet, a wall of 10,000 tiles grows its pattern in about 0.2 s (200 rounds). One of
100,000 takes 2.5 s (630 rounds).

A value can be of any type that has `==`. Its floats are compared by their bits to see whether it
changed, so a NaN settles like any other, in a List, a Map or a Deque too. The exceptions are under
"Floats that can't be seen". Code that's generic in a network's value, or in a part of it, asks for
`Owned + Copy + Same`.

## The pieces
Each piece is a method of `Recipe`, and returns one of three kinds of field. A `Region` is a set of
nodes, a `Number` gives each node an Int or none, and a `Paint` gives each a value or none. A look
is a Paint.

| Piece | Gives | What it is |
|-|-|-|
| `marked(f)`, `measured(f)`, `painted(f)` | Region, Number, Paint | A function of the node's own input |
| `everywhere()`, `own_id()`, `solid(value)` | Region, Number, Paint | All nodes, each one's id, one value |
| `distance(sources, cap)` | Number | Hops to the nearest source, or none beyond the cap |
| `copy_nearest(field, sources, cap)` | The same kind | The field at the nearest source. The lowest id wins a tie |
| `leaders(candidates, spacing, seed)` | Region | Candidates at least `spacing` hops apart, with no room for another |
| `between(starts, ends, slack, cap)` | Region | The routes from each start to the ends, at most `slack` hops longer than its shortest and `cap` in all |
| `zones(starts, ends, count, cap)` | Number | Bands from 0 to `count - 1`, which stretch to fit between two landmarks |
| `near(sources, radius)` | Region | The nodes within `radius` hops |
| `border(field)` | Region | The nodes that have the field, beside one where it differs |
| `select(number, f)`, `present(field)`, `outside(region)` | Region | Where a test passes, where a field isn't none, the other nodes |
| `choose(region, a, b)`, `only_in(field, region)`, `overlay(top, bottom)` | The same kind | Masks and layers. On regions, the last two are overlap and union |
| `stripes(number, width, values)` | Paint | The values in turn, each for `width` numbers |
| `shade(number, f)`, `tint(paint, number, f)`, `calculate(a, b, f)` | Paint, Paint, Number | Your own function of other fields |

Each `f` is a named function, or one with some arguments filled in, as in `is_kind(_, :pin)`. To
give each leader a territory in its own color, write
`recipe.copy_nearest(recipe.painted(color_of), recipe.leaders(recipe.everywhere(), 6), cap: 6)`.

A field belongs to any recipe that was built by the same calls in the same order, up to and
including the one that made it. So a copy of a recipe, or one that's built again, shares its fields,
whatever is added later. Calls are the same if they name the same piece, with the same fields, the
same settings and functions of the same names. Any other field panics at once, with "this field
isn't part of the recipe". What that check misses is under "Recipes that can't be told apart".

## Stopping flicker
While a pattern heals, a light's value can change many times. Give a network or a device a *dwell*,
and a light takes a value only once it has had the same one after each of its last `dwell` rounds,
or on a device, ticks. Until then it *waits*, and goes on showing what it showed. A dwell is at
least 1, which is the default.

```stet
var coat = Network.new(recipe, look, blank: :dark, dwell: 3)
var light = Device.new(recipe, look, blank: :dark, id, input, patience: 1, dwell: 3)
```

With that, the lights beyond the broken wire in the first example keep their stripes until they go
dark, 19 or 20 rounds later.

- Only `value` is delayed. Numbers, regions, packets and the pieces that build on the look aren't.
- Having no look counts as having the blank. A new light shows the blank, and its first value waits
  like any other. Changing an input or a link doesn't start the count again, unless it changes the
  value. A NaN is the same as a NaN, and 0.0 isn't the same as -0.0, except in the values under
  "Floats that can't be seen".
- `settle`, `is_settled` and `is_field_settled(look)` wait for the lights to show their values, so
  allow `dwell - 1` more rounds. In a report, the look is settling where a light waits, and changing
  where one is about to show a new value. Other fields are reported as they are with no dwell.
- A device's `tick` reports a change when it shows a new value, but not while one is only waiting.
  So keep ticking after a tick with no change.

### Choosing a dwell for stripes
This rule covers **a strip with just one source**, and stripes on the distance from it. A strip is a
single line of lights, with no loop or branch, and the source may be anywhere along it. Once it has
settled, cutting any links, together or one after another, changes each light at most once, to the
blank.

Lights that lose their source count up by 2 in every second round, so each passes through every
second color of the pattern. The dwell has to outlast the longest run of one color among those.

1. Write out your values as they lie on the strip: each one `width` times, and the list over and
   over.
2. Read every second one, starting from the first. Then do the same, starting from the second.
3. Find the longest run of one color in either reading. One that never changes color counts as 0.
4. Make the dwell **twice that run, plus 1**.

| Values | Width | A reading with the longest run | Dwell |
|-|-|-|-|
| red, gold | 2 | **red**, gold, red, gold, … | 3 |
| red, gold | 3 | **red, red**, gold, red, red, gold, … | 5 |
| red, red, blue | 1 | red, blue, **red, red**, blue, … | 5 |
| red, white, red, white, blue, gold, blue, gold | 1 | **red, red**, blue, blue, … | 5 |
| red, gold, blue, red | 2 | red, gold, blue, **red, red**, gold, … | 5 |

If your colors all differ, that's never more than the width plus 2, or plus 1 for an even width.

- A device counts its own ticks. If news can take several of them to cross a link, multiply by that
  many.
- Keep it no larger than you need. Every real change shows `dwell - 1` rounds late, and a value that
  never lasts that long, as in a fast animation, is never shown.

For any other shape, see "Stripes on other networks".

## Devices
A `Device` is one node that runs by itself. A *tick* is one round of that node alone, and a
*packet* is its message as bytes. Your program decides when it ticks, and carries its packets. A
device holds each packet that it hears for a number of ticks, which is its *patience*. Here's the
same coat, on a radio that loses every third packet.

```stet
import bytes { Bytes }
import lights/patterns { Device, Recipe }

data Light { is_collar: Bool }
type Color = dark | red | gold

Color is Bytes  // A device's values have to be able to go in a packet.

fn is_collar(light: Light) -> Bool { light.is_collar }

fn main() {
  var recipe = Recipe<Light, Color>.new()
  depth = recipe.distance(recipe.marked(is_collar), cap: 20)
  look = recipe.stripes(depth, width: 2, values: [:red, :gold])

  // On a costume, each light makes just its own device.
  var coat = List.filled_by(6, id => {
    Device.new(recipe, look, blank: :dark, id, Light { is_collar: id == 0 }, patience: 3)
  })

  for moment in 0..60 {
    for id in 0..6 {
      _ = coat[id].tick()
      packet = coat[id].packet()
      for other in [id - 1, id + 1] {
        if 0 <= other < 6 and (moment + id) % 3 != 0 {
          coat[other].hear(packet) catch e { Log.line("light {other}: {e}") }
        }
      }
    }
  }

  Console.print(coat.map(light => light.value().name).join(" "))  // red red gold gold red red
}
```

demo/devices.stet goes on to move two of the lights out of each other's range.

| Call | What it does |
|-|-|
| `tick()` | Runs one round, from the device's input and the packets that it holds. Returns whether anything that it works out or shows has changed |
| `packet()` | The bytes for all its neighbors. Send them after every tick, even one with no change |
| `hear(packet)` | Holds a packet for the next `patience` ticks, in place of its sender's last |
| `neighbors()` | The senders whose packets it holds, in order |
| `set_input(input)`, `value()`, `number(field)`, `is_in(region)` | As on a network. Only a tick changes a field |

`hear` ignores a packet with the device's own id, and one that was made after fewer ticks than the
one that it holds from that sender. It fails with a `PacketError`, and changes nothing, if a packet
is `:damaged` (cut short, extended or garbled) or is from an `:other_recipe`. Both whole recipes
have to be built by the same calls, as for fields. Look, blank, patience and dwell may differ.

Once inputs and two-way links stop changing, devices that keep ticking and don't forget their
neighbors come to rest on a settled network's pattern, at any pace. A device can't see that from
where it is, so a tick with no change doesn't mean that more news isn't on its way.

### Choosing a patience
Make it **more than the most ticks that a device can make between two packets that it takes from one
neighbor**, and add a margin. Say that the slowest light sends every 3 moments, 2 packets in a row
may be lost, and one may be 6 moments late. The gap can be 3 × 3 + 6 = 15 moments, so a light that
ticks every moment needs more than 15, and 24 is comfortable.

- With too little, it forgets live neighbors, and the pattern flickers and may never rest.
- With more, it takes that many ticks to notice that a neighbor has gone. It can take as long to
  hear one that restarted, whose packets look old until the one that's held is dropped.
- A patience of 1 suits devices that all hear and then all tick. They match a network round for
  round.

### Packets
A packet has 15 bytes of its own at first, and grows a little with the id and the count of ticks.
Pieces that use only a node's own input and fields add nothing. With one distance, and a cap and id
from 0 to 65,535, it's at most 24 bytes after a billion ticks, and never over 29.

| Piece | What it adds |
|-|-|
| `distance`, `near` | A count of hops, which is 1 byte up to 126, and 3 for 65,535 |
| `between`, `zones` | Two counts |
| `copy_nearest` | A count, the source's id and the copied field |
| `leaders` | A byte, and about 9 for each leader that's passed on |
| `border` | Its field, unless that's sent already |

Your values are written by Stet's `bytes` format, and arrive exactly, floats bit for bit. (Stet has
only one NaN.) Numbers, text and collections of them need nothing. A type of your own needs the line
`Color is Bytes`, with no field skipped. One that contains itself is refused when you compile, since
a packet could nest it without limit, so use a flat one such as a list of nodes. Code that's generic
in a device's value asks for `Owned + Copy + Same + Bytes<Anywhere>`.

## Limits
### Large caps and spacings are slow
Keep caps and spacings no larger than you need, since each of these can take that many rounds,
however small the network is.

- **Forgetting a lost source or leader takes time.** Nodes that lose their source count each other
  up to the cap before they report none, and those that lose a leader count up to the spacing. A
  wall of 100,000 takes 22 s to forget a source whose cap is 632, and with a cap that's meant as "no
  limit", a cut never heals in practice.
- **A large spacing can delay a new network's first leaders too.** A node that leads for a moment,
  and then stops being a candidate, has to be forgotten like any lost leader. Take lights 0 to 9 in
  a line, with 0 marked, and `leaders(outside(near(marked, 3)), spacing: 1000, seed: 3)`. They have
  no leader after 500 rounds, and settle in 1,009. With a seed of 0, they settle in 6.

### A report can cost far more than a round
For each piece, a report visits every node within that piece's cap of a change, which may be the
whole network. While a distance grows along a strip of 50,000, each report takes about 3 ms, or as
long as 10,000 rounds. Use `is_field_settled` if that answers your question.

### Your functions see numbers that are never shown
Your functions run at every node that has the fields that they read, even where `choose` or
`overlay` hides the result. They also run on the passing numbers of a healing distance, which go as
high as its cap. So one that suits every real distance can still panic when a wire breaks. To keep a
number from a function, mask it first. `shade(only_in(depth, near(sources, 5)), f)` gives `f`
nothing above 5, and `shade(only_in(depth, outside(sources)), f)` never gives it 0.

### Zones drift behind a landmark
The bands of `zones` drift back toward the middle one behind a landmark. That suits the long way
round a loop, but on a line with landmarks at 8 and 13, three zones read `1110000000112222211111`.
To get `--------001122--------`, mask them with the route:
`recipe.only_in(bands, recipe.between(starts, ends, slack: 0, cap: 30))`. On a wall, more slack
keeps a wider strip, and 1 more node behind each landmark for every 2.

### Stripes on other networks
The rule for choosing a dwell promises nothing on a loop, a wall, a strip with two sources, or any
other network but a strip with one. A light there may change more than once.

- A part that's cut off at two different depths can pause in its count, and show a passing stripe.
  Take lights 0 to 59 with a source at each end, a cap of 60, red and gold 3 wide, and the rule's
  dwell of 5. If the links from 0 to 1 and from 40 to 41 are cut together, lights 30 to 40 change
  twice. Light 30 goes from gold to red in round 15, and dark in round 64. A dwell of 22 hides that.
- A light that still has a way to a source takes the stripe for its new distance, and not the blank.
- A part that has a loop of an odd number of lights can count up by 1, and so pass through colors
  that the rule skips. Its lights may then strobe until they go dark.
- On any settled network, a dwell of `cap + 1` changes each light at most once, for cuts that are
  made together. It does that by showing nothing new until the distance has healed.

### Mistakes that a device can't detect
- **Forgery isn't detected.** The checksum is a CRC-32, which anyone can make. It misses about one
  in 4 billion packets with several bytes garbled. A forger can make devices show anything, and pass
  any number or value to your functions. If that matters, sign the packets that you carry.
- **Each device needs its own id.** Two with one id ignore each other, and a neighbor of both takes
  them for one, mostly hearing whichever has ticked more. Even far apart, they can confuse
  `leaders` and `copy_nearest`. Nothing reports this.
- **Hearing has to go both ways.** A device counts any sender that it hears, and can't tell whether
  it's heard in turn. While a link stays one-way, news crosses it in just that direction, so the
  pattern may be one that no network has, such as two leaders side by side.

### Recipes that can't be told apart
The check that refuses another recipe's fields and packets goes by the names of functions. It can't
see any of these:

- your own values, as in `solid` and `stripes`, or their type;
- the arguments that you fill in, so `is_kind(_, :pin)` is the same to it as `is_kind(_, :hem)`;
- which module a function is from;
- which type a trait's function or a generic function is used with, since Stet gives them all one
  name. `Collar.is_at` and `Hem.is_at` are the same to it if `is_at` is a trait's, and so are
  `at<Collar>` and `at<Hem>`, or `Band<Collar>.has` and `Band<Hem>.has`.

Recipes that differ only in those ways accept each other's fields and packets, with no warning. If
you ask the hem's network about the collar's field, it answers for the hem. So keep those things the
same on all devices. Where two recipes should refuse each other, give each a plain function with a
name of its own, and use that in place of the other:

```stet
fn is_collar(id: Int) -> Bool { Collar.is_at(id) }
fn is_hem(id: Int) -> Bool { Hem.is_at(id) }
```

### Floats that can't be seen
Two kinds of value hide their floats from the package, so they're compared by `==`. That's so at any
depth, as when one is in a List or in a `data` record.

| The value | The way round |
|-|-|
| **A stored function with arguments filled in,** such as `wave(_, phase)` | Keep the float in a field of its own, beside a function with nothing filled in: `data Glow { wave: fn(Int, F64) -> F64, phase: F64 }`. Or fill in `phase.bits()`, and have the function call `F64.from_bits` |
| **A record with a private or `internal` field,** such as `type Color { level: F64 }`, or a library's, such as a SortedMap | Declare yours as `data`, or write `Color is patterns.Same { may read }`. In a library's, keep `level.bits()` in place of the float |

`==` is wrong about such a value in two ways, and any other change to it is shown.

- **A NaN in it always looks new.** Two linked nodes that have one keep a network unsettled for
  ever, even if it isn't in the look, and a device that has one reports a change at every tick. It
  never lasts for a dwell above 1, so the light keeps what it showed. `border` finds an edge between
  two copies of it.
- **A change between 0.0 and -0.0 isn't noticed.** It may never be shown, or may come along with
  some other change at that node, though the field was reported as settled.

## What's proved
These hold on a network of any shape, with any ids, after any history of changes and rounds. The
proofs are about the code that runs, for calls that don't panic. They're checked with a few sample
types of input and value, such as Int, and not with your own types or functions.

**Sources.** After any round, a `marked` region is just the nodes whose input passes its test.

**Distances** (proofs/distances.stet)
- If the network is left alone for `cap + 1` rounds, a distance from a `marked` region is the exact
  shortest hop count at each node, or none if no source is within the cap. So a node that's cut off
  from every source reports none.
- The same goes for any other region of sources that holds still for those rounds.
- After a round, a node's distance is fixed by whether it's a source and by its neighbors' last
  messages, even if the round skipped it.

**Leaders** (contest.stet, proofs/leaders.stet)
- If the network is left alone, and the candidates are `marked` or otherwise hold still, the right
  nodes lead in every round after the first `spacing` × the number of nodes. That's a worst case.
- The right leaders are candidates, no two are nearer than the spacing, and every candidate is less
  than the spacing from one.
- They're fixed by the candidates, the links, the ids, the spacing and the seed, so damage leaves no
  trace in who leads. No two ids tie for a place.

**Settling**
- Whenever `settle` returns or the network's `is_settled` is true, every `marked` region, distance
  and choice of leaders is right in those ways, for its sources or candidates as they then are.
- Every node then shows its look, or the blank if it has none, whatever the dwell.
- From then on, rounds change no field or value at any node, until you change the network.
- `settle` fails just when it leaves the network unsettled.

**Reports** (progress.stet)
- Where a report finds news of a field, it has that field settling at every node within the piece's
  cap, or at any distance for leaders. Finding the news is only tested.
- It does the same around the nodes where a field that the piece reads is settling, unless that's
  just a wait for a dwell. No field that a piece reads at its own node is overlooked.
- The look is settling at every light that's waiting out its dwell.
- `is_field_settled` gives the same answer as a report's `is_settled`. What it costs, and that it
  refuses another recipe's field, are only tested.
- `settling` and `changing` list their nodes in order. So do the network's `ids` and `neighbors`,
  which have just the nodes that exist, or are linked.

**Changes**
- `add`, `remove`, `link`, `unlink` and `set_input` change the nodes, links and inputs that they
  name, and no others. Rounds change none. Links go both ways, between nodes that exist.
- A change alters no field or value until the next round, and a new node starts with no field.
- A change is refused just when it names a missing node or adds one twice, and then it changes
  nothing.

**Values** (same.stet)
- To see whether a list, an array, a deque or a map has changed, its size and every one of its items
  are compared, and so are a map's keys.

**Dwells** (dwell.stet)
- After any changes and any calls of `step` or `tick`, `value` gives the latest value that the light
  has had for a whole dwell in a row, or the blank if there's been none. So it never takes one that
  hasn't lasted, and always takes one that has. A node that's added again starts afresh.
- That assumes that values compare sensibly: each is the same as itself, and two that are the same
  as a third are the same as each other. Int, F32 and F64 are proved to. A value with a NaN that
  can't be seen, in a private field or a stored function, doesn't.
- With a dwell of 1, a network's node always shows its look, or the blank if it has none.
- A tick that reports no change leaves the device showing what it did.

**Devices** (device.stet, packet.stet, frame.stet)
- A device's packet with any one byte changed, or cut short, or extended, is refused as damaged.
- A packet is refused as from another recipe just if it's intact, and the hash of the recipe that it
  carries isn't the device's. A refused packet leaves the device as it was.
- A packet that's accepted takes the place of its sender's last, unless it has the device's own id
  or was made after fewer ticks. No other sender's packet is touched. That a good packet is accepted
  is only tested.
- A packet is held for exactly `patience` ticks, unless it's replaced. `neighbors` lists the senders
  of those that are held, in order.
- After a tick, `marked` regions, distances and leaders follow from the device's input and the
  packets that it held, by the same rules as in a network. Nothing but a tick changes a field.
- The fields that are chosen to go in a packet are just those that spread from node to node, or are
  given to `border`.
- No bytes make `hear` panic or run for ever. That's proved for the value in demo/devices.stet.

## What's only tested
- What all the other pieces settle to, and that damage leaves no trace in them. That includes
  `near`, `between` and `zones`, though they're built on distances. So if one of those pieces gives
  the sources or the candidates, it's only tested that they come to hold still.
- That the whole network settles, so that `settle` returns. Even for leaders, the proof says
  who leads, and not that their messages stop changing.
- That `settle` runs the same rounds as `step`, counts them truly, and doesn't give up before
  `max_rounds`. The numbers of rounds above, and dwells, are proved for calls of `step`.
- That a report can be trusted: that a field which it calls settled, at one node or at all of them,
  doesn't change while the rest of the network is settling. Only the network's own `is_settled()` is
  proved to be right.
- That news of any piece moves at most one hop in a round, and that skipping the nodes that have
  nothing new to go on can't be seen in any piece.
- How floats, records and variants are compared. So it's only tested that a change to one of your
  values is always shown, and that one with a NaN comes to rest, apart from the floats that can't be
  seen.
- That a field is accepted just by the recipes that it belongs to, within the limits under
  "Recipes that can't be told apart". Their calls are compared by a SHA-256 hash.
- That a dwell changes no field or packet, and nothing in a report but what it says of the look.
- The rule for choosing a dwell, on strips with one source and random colors, widths, caps and cuts.
  The dwell of `cap + 1` is tested on random networks. The advice for devices at different paces is
  only an estimate.
- That a packet is read as it was written, with your values exact, and how large it is. That its
  bytes stay the same from one version to the next is tested on three sample packets.
- That devices in step match a network, in every field and in what they show, and that some tick
  reports a change just when the network's round makes one.
- That devices come to rest on a network's pattern, though packets are lost, late, repeated or
  garbled and devices restart.
- That a forged packet can't crash a later tick, or `hear` with other types of value.
- That packets from different recipes carry different hashes, within the check's limits. A packet
  has 64 bits of its recipe's.

The tests compose recipes at random, run them on networks of 24 nodes with random damage, and
compare them with a model that sees the whole network. A few fixed recipes also run on 100 to 1,600
nodes, with long distances, busy junctions and ids of any size.

## What's checked at run time
A cap below 0 or above 2^56, a width, spacing, count, patience or dwell below 1, and stripes with no
values all panic. So does a field from another recipe, whether it's given to a piece, a network, a
device or a report.
