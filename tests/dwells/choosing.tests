// Which dwell hides the stripes that pass over a light after a cut. Each color is a letter, and the
// blank is a dot.
import patterns { Count, Dwell, Hops }
import random
import ../helpers/letters { Letters, Lights, is_letter, settled_line }

// Stripes on the distance from the sources.
data Stripes { colors: Text, width: Count, cap: Hops }

// The round in which a light changed, and what it then showed.
type Change = (Int, Char)

// Lights in a line, numbered from 0, that have settled.
fn Stripes.strip(self, length: Size, dwell: Dwell, sources: [Int] = [0]) -> Lights {
  var recipe = Letters.new()
  depth = recipe.distance(recipe.marked(is_letter(_, 'S')), @cap)
  look = recipe.stripes(depth, @width, @colors.char_list())
  letters = List.filled_by(length, id => if sources.has(id) { "S" } else { "." }).join("")
  settled_line(recipe, look, letters, dwell)
}

// Cuts some links, `gap` rounds apart, and returns each light's changes until they all settle.
fn changes_after(take lights: Lights, cuts: [(Int, Int)], gap: Size = 0) -> List<List<Change>> {
  var changes = lights.ids().map(_ => List<Change>()), round = 0
  while round <= gap * cuts.size or not lights.is_settled() {
    for at, (a, b) in cuts {
      if round == gap * at { lights.unlink(a, b) }
    }

    before = List.filled_by(changes.size, id => lights.value(id))
    lights.step()
    round += 1
    for id, shown in before {
      if lights.value(id) != shown { changes[id].push((round, lights.value(id))) }
    }
  }

  changes
}

// Grows stripes from one end of a strip, and cuts off the lights from 20 on.
fn changes_after_cut(length: Size, colors: Str, width: Count, dwell: Dwell) -> List<List<Change>> {
  changes_after(Stripes { colors, width, cap: length }.strip(length, dwell), [(19, 20)])
}

test "each light that's cut off from a strip of 300 changes just once" {
  for id, changes in changes_after_cut(length: 300, "rg", width: 3, dwell: 5) {
    expect if id < 20 { changes.is_empty() } else { changes is [(284 | 285, '.')] }
  }
}

// That isn't enough for every list of colors. `advised_dwell` has the general rule.
test "on a strip of two colors in turn, a dwell of the width plus 2 hides the passing stripes" {
  width = each(1..=8)
  for id, changes in changes_after_cut(length: 60, "rg", width, dwell: width + 2) {
    expect if id < 20 { changes.is_empty() } else { changes is [(_, '.')] }
  }
}

test "with two colors in turn, a passing stripe lasts for its width, rounded up to an even number" {
  width = each(2..=8)
  longest = width.round_up(2)
  expect changes_after_cut(60, "rg", width, dwell: longest).any(changes => changes.size > 1)
  expect changes_after_cut(60, "rg", width, dwell: longest + 1).all(changes => changes.size <= 1)
}

// The rule in README.md, worked out as a reader would.
fn advised_dwell(colors: Str, width: Count) -> Dwell {
  // A reading comes round after two repeats at most, so four hold each of its runs whole.
  laid_out = colors.repeat(4).char_list().flat_map(color => List.filled(width, color))
  var longest = 0
  for start in 0..2 {
    reading = laid_out.chunks(2).map(pair => pair[start])
    for run in reading.chunks_by(color => color) {
      if run.size < reading.size { longest = max(longest, run.size) }
    }
  }

  2 * longest + 1
}

test "the advised dwell stops the strobing of colors that come again two places later" {
  for id, changes in changes_after_cut(300, "rwrwbgbg", 1, advised_dwell("rwrwbgbg", 1)) {
    expect if id < 20 { changes.is_empty() } else { changes is [(284 | 285, '.')] }
  }
}

test "a shorter dwell lets those colors strobe" {
  expect changes_after_cut(300, "rwrwbgbg", width: 1, dwell: each(3, 4))[20].size == 70
}

test "the advised dwell is the least that's enough for these stripes" {
  (colors, width, least) =
    each(("rrb", 1, 5), ("rwbwg", 1, 5), ("rwrwrwbg", 1, 7), ("rgbr", 2, 5), ("rg", 3, 5))

  expect changes_after_cut(300, colors, width, least - 1).any(changes => changes.size > 1)
  expect changes_after_cut(300, colors, width, least).all(changes => changes.size <= 1)
  expect advised_dwell(colors, width) == least
}

// They're drawn from just a few of the palette's first, so that they often come again.
fn random_colors(palette: Str, edit rng: random.Rng) -> Text {
  count = 1 + rng.below(palette.size)
  List.filled_by(1 + rng.below(9), _ => "{Char(palette[rng.below(count)])}").join("")
}

fn random_width(edit rng: random.Rng) -> Count {
  if rng.below(2) == 0 { 1 } else { 2 + rng.below(4) }
}

test "with the advised dwell, no cuts change a light twice on a strip with one source" (seed: u32) {
  var rng = random.new(seed)
  for _ in 0..5 {
    (colors, width) = (random_colors("rgb.", edit rng), random_width(edit rng))
    length = 2 + rng.below(24)
    stripes = Stripes { colors, width, cap: rng.below(100) }
    strip = stripes.strip(length, advised_dwell(colors, width), sources: [rng.below(length)])
    cuts = List.filled_by(1 + rng.below(4), _ => rng.below(length - 1)).map(id => (id, id + 1))
    for changes in changes_after(strip, cuts, gap: rng.below(8)) {
      expect changes is [] | [(_, '.')]
    }
  }
}

test "on a long strip, no dwell that's shorter than the advised one will do" (seed: u32) {
  var rng = random.new(seed)
  (colors, width) = (random_colors("rgb", edit rng), random_width(edit rng))
  (dwell, repeat) = (advised_dwell(colors, width), colors.size * width)
  if dwell == 1 { return }
  strip = Stripes { colors, width, cap: 4 * repeat + 4 }.strip(repeat + 3, dwell - 1)
  expect changes_after(strip, [(0, 1)]).any(changes => changes.size > 1)
}

test "where the colors all differ, the advice is at most the width plus 2, or 1 if that's even" {
  (count, width) = (each(1..=6), each(1..=20))
  expect advised_dwell("rgbwyp"[..count], width)
    <= if width % 2 == 0 { width + 1 } else { width + 2 }
}

test "a passing stripe can last longer on a part that's cut off at two different depths" {
  var ring = Stripes { colors: "rg", width: 3, cap: 60 }.strip(60, dwell: 5)
  ring.link(59, 0)
  _ = ring.settle(100)
  expect ring.value(40) == 'r'
  expect changes_after(ring, [(0, 1), (40, 41)])[40] is [(_, 'g'), (_, '.')]
}

fn two_cuffs(dwell: Dwell) -> List<List<Change>> {
  strip = Stripes { colors: "rg", width: 3, cap: 60 }.strip(60, dwell, sources: [0, 59])
  changes_after(strip, [(0, 1), (40, 41)])
}

test "a strip with two sources can show a passing stripe with the advised dwell" {
  changes = two_cuffs(advised_dwell("rg", 3))
  for id in 1..=40 {
    expect changes[id].size == if id < 30 { 1 } else { 2 }
  }

  expect changes[30] == [(15, 'r'), (64, '.')]
}

test "a dwell of 22 hides that stripe" {
  for changes in two_cuffs(dwell: 22)[1..=40] { expect changes is [(_, '.')] }
}

test "lights that are cut off with an odd loop among them can strobe with the advised dwell" {
  var lights = Stripes { colors: "rg", width: 1, cap: 60 }.strip(4, advised_dwell("rg", 1))
  lights.link(1, 3)
  _ = lights.settle(100)
  expect changes_after(lights, [(0, 1)])[1].size > 50
}

test "with a dwell over the cap, one set of cuts changes no light twice on any network" (
  seed: u32,
) {
  var rng = random.new(seed)
  (length, cap) = (2 + rng.below(24), rng.below(30))
  stripes = Stripes { colors: random_colors("rgb.", edit rng), width: random_width(edit rng), cap }
  sources = List.filled_by(1 + rng.below(3), _ => rng.below(length))
  var lights = stripes.strip(length, cap + 1, sources)
  var links = List.filled_by(length - 1, id => (id, id + 1))
  for _ in 0..rng.below(8) { links.push((rng.below(length), rng.below(length))) }
  for (a, b) in links { lights.link(a, b) }
  _ = lights.settle(1000)
  cuts = List.filled_by(1 + rng.below(6), _ => links[rng.below(links.size)])
  for changes in changes_after(lights, cuts) { expect changes.size <= 1 }
}
