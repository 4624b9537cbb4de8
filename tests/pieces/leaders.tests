// Which candidates `leaders` chooses. This needs the private `rank_of`, so it can't import
// patterns, which would let it see only what a user does.
import ../../election { rank_of }
import ../helpers/letters { Letters, Lights, is_letter, line, picture }
import ../helpers/model { members }
import ../helpers/plans { At, plain, start }
import ../helpers/trials { Trial }

// Shows an L at each leader, on a line whose candidates are marked c.
fn electing(letters: Str, spacing: Int, seed: Int = 0) -> Lights {
  var recipe = Letters.new()
  leaders = recipe.leaders(recipe.marked(is_letter(_, 'c')), spacing, seed)
  look = recipe.only_in(recipe.solid('L'), leaders)
  var lights = line(recipe, look, letters)
  _ = lights.settle(100)
  lights
}

fn leaders(lights: Lights) -> List<Int> { lights.ids().filter(id => lights.value(id) == 'L') }

test "candidates both lead only if they're at least the spacing apart" {
  expect picture(electing("c..c", 3)) == "L..L"
  expect leaders(electing("c..c", 4)).size == 1
  expect picture(electing("ccc.c", 1)) == "LLL.L"
  expect picture(electing("....", 2)) == "...."
}

test "a long line of consecutive ids is spaced out in far fewer rounds than it has nodes" {
  chosen = leaders(electing("c".repeat(1000), 5))
  expect chosen[0] < 5 and chosen[chosen.size - 1] >= 995
  for at in 1..chosen.size { expect 5 <= chosen[at] - chosen[at - 1] <= 9 }
}

test "another seed chooses other leaders" {
  expect leaders(electing("c".repeat(60), 4, 1)) != leaders(electing("c".repeat(60), 4, 2))
}

test "each half of a torn network gets a leader, and one steps down when they're joined" {
  var lights = electing("cccccc", 20)
  whole = leaders(lights)
  expect whole.size == 1

  lights.unlink(2, 3)
  _ = lights.settle(100)
  [left, right] = leaders(lights) else panic("each half should have one leader")
  expect left <= 2 and right >= 3

  lights.link(2, 3)
  _ = lights.settle(100)
  expect leaders(lights) == whole
}

test "a lost leader is replaced" {
  var lights = electing("cccccc", 20)
  lights.link(0, 5)
  lights.remove(leaders(lights)[0])
  _ = lights.settle(100)
  expect leaders(lights).size == 1
}

// Lights 1 to 3 are candidates too, until they hear that they're near light 0.
fn electing_away_from_the_end(seed: Int) -> Lights {
  var recipe = Letters.new()
  candidates = recipe.outside(recipe.near(recipe.marked(is_letter(_, 'S')), 3))
  look = recipe.only_in(recipe.solid('L'), recipe.leaders(candidates, spacing: 1000, seed))
  line(recipe, look, "S.........")
}

test "a large spacing can delay a new network's first leader" {
  var lights = electing_away_from_the_end(seed: 3)
  for _ in 0..500 { lights.step() }
  expect leaders(lights).is_empty()
  expect 500 + lights.settle(1000) == 1009 and leaders(lights) == [6]

  var luckier = electing_away_from_the_end(seed: 0)
  expect luckier.settle(1000) == 6 and leaders(luckier) == [5]
}

// The rest choose their ids by rank, or by their bits, to make networks that random ones never are.

// In `electing_trial`, the leaders are chosen from the starts.
const leaders_at: At = 1

fn electing_trial(spacing: Int, seed: Int = 0) -> Trial {
  Trial.new([:starts, :leaders(0, spacing, seed), :painted])
}

// The ids below `count`, with the best claim to lead first.
fn by_rank(count: Size) -> List<Int> {
  List.filled_by(count, id => id).sorted_by(id => rank_of(id, 0))
}

test "linked nodes don't both lead, whichever bit their ids differ in" (id: Int, seed: Int) {
  for bit in 0..64 {
    other = id ^ (1 <<% bit)
    var trial = electing_trial(3, seed)
    for node in [id, other] { trial.apply(:put(node, start)) }
    trial.apply(:link(id, other))
    _ = trial.wall.settle(10)
    expect trial.answers(leaders_at).size == 1
  }
}

// Each leader is better than the one before and further from the junction, so the junction has to
// pass on all of them. A candidate behind it is beaten only by the last.
test "a junction passes on every leader that may matter" {
  count = each(2, 4, 5, 9, 33)
  ids = by_rank(count + 2)
  (latecomer, junction) = (ids[1], ids[count + 1])
  spacing = 2 * count + 1
  var trial = electing_trial(spacing)
  trial.apply(:put(junction, plain))
  chosen = ids[2..=count].reversed() + [ids[0]]
  for at, leader in chosen {
    trial.apply(:put(leader, start))
    trial.apply(:link(trial.add_tail(leader, count + at - 1), junction))
  }

  _ = trial.wall.settle(1000)
  expect members(trial.answers(leaders_at)) == chosen.sorted()

  // It never leads, even for a round, so it displaces nobody.
  trial.apply(:put(latecomer, start))
  trial.apply(:link(latecomer, junction))
  while not trial.wall.is_settled() {
    trial.wall.step()
    expect members(trial.answers(leaders_at)) == chosen.sorted()
  }
}

test "one lost leader can change every other, and the report says so" {
  ids = by_rank(300)
  var trial = electing_trial(2)
  for at, id in ids {
    trial.apply(:put(id, start))
    if at > 0 { trial.apply(:link(ids[at - 1], id)) }
  }

  _ = trial.wall.settle(1000)
  for at, id in ids {
    expect (trial.reading(leaders_at, id) is not none) == (at % 2 == 0)
  }

  trial.apply(:remove(ids[0]))
  expect trial.settling(trial.wall.progress(), leaders_at) == ids[1..].sorted()
  _ = trial.wall.settle(1000)
  for at in 1..ids.size {
    expect (trial.reading(leaders_at, ids[at]) is not none) == (at % 2 == 1)
  }
}
