// What each piece should settle to, worked out slowly from a view of the whole network. It calls
// nothing of the package's.
import ./plans { Call, Tile, color_of, halved, is_even, mixed, shade_of, stripe_colors }

pub data World { tiles: Map<Int, Tile> = Map(), links: Set<(Int, Int)> = Set() }

// A piece's answer at each node that has one. A region's is 1 at the nodes that are in it.
pub type Answers = Map<Int, Int>

// What a call settles to, given what the calls before it did. For leaders, see `are_spaced`.
pub fn World.settled(self, call: Call, earlier: [Answers]) -> Answers {
  match call {
    :starts => region(@marked(tile => tile.is_start))
    :ends => region(@marked(tile => tile.is_end))
    :measured => @at_each(id => shade_of(@tiles[id]))
    :painted => @at_each(id => color_of(@tiles[id]))
    :everywhere => region(@ids())
    :own_id => @at_each(id => id)
    :solid(value) => @at_each(_ => value)
    :distance(sources, cap) => @distances(members(earlier[sources]), cap)
    :copy_nearest(field, sources, cap) => @copied(earlier[field], members(earlier[sources]), cap)
    :leaders(_, _, _) => panic("the model doesn't choose leaders")
    :between(starts, ends, slack, cap) =>
      region(@between(members(earlier[starts]), members(earlier[ends]), slack, cap))
    :zones(starts, ends, count, cap) =>
      @zones(members(earlier[starts]), members(earlier[ends]), count, cap)
    :near(sources, radius) => region(members(@distances(members(earlier[sources]), radius)))
    :border(field) => region(@border(earlier[field]))
    :select(number) => region(members(earlier[number]).filter(id => is_even(earlier[number][id])))
    :present(field) => region(members(earlier[field]))
    :outside(mask) => region(@ids().filter(id => not earlier[mask].has(id)))
    :choose(mask, a, b) =>
      @at_each(id => earlier[if earlier[mask].has(id) { a } else { b }].get(id))
    :only_in(field, mask) =>
      @at_each(id => if earlier[mask].has(id) { earlier[field].get(id) } else { none })
    :overlay(top, bottom) => @at_each(id => earlier[top].get(id) else earlier[bottom].get(id))
    :stripes(number, width) => @at_each(id => {
      stripe_colors[(try earlier[number].get(id)).floor_mod(width * stripe_colors.size) / width]
    })
    :shade(number) => @at_each(id => halved(try earlier[number].get(id)))
    :tint(a, b) | :calculate(a, b) =>
      @at_each(id => mixed(try earlier[a].get(id), try earlier[b].get(id)))
  }
}

pub fn World.at_each(self, answer: fn(Int) -> Int?) -> Answers {
  Map.of_pairs(@ids().filter_map(id => (id, try answer(id))))
}

fn region(ids: [Int]) -> Answers { Map.of(ids, id => (id, 1)) }

pub fn members(answers: Answers) -> List<Int> { answers.keys().sorted() }

pub fn World.ids(self) -> List<Int> { @tiles.keys().sorted() }

pub fn World.marked(self, is_marked: fn(Tile) -> Bool) -> List<Int> {
  @ids().filter(id => is_marked(@tiles[id]))
}

pub fn World.neighbors(self, id: Int) -> List<Int> {
  @ids().filter(other => other != id and (@links.has((id, other)) or @links.has((other, id))))
}

// A breadth-first search from all the sources at once.
pub fn World.distances(self, sources: [Int], cap: Int) -> Answers {
  var found = Map.of(sources, source => (source, 0)), edge = copy sources, hops = 0
  while hops < cap and not edge.is_empty() {
    hops += 1
    edge = Set.of(edge.flat_map(id => @neighbors(id))).keys().filter(id => not found.has(id))
    for id in edge { found[id] = hops }
  }

  found
}

// Each node gets the answer of its nearest source. The sources are in order, so the lowest id wins.
fn World.copied(self, answers: Answers, sources: [Int], cap: Int) -> Answers {
  var nearest = Answers(), least = Answers()
  for source in sources {
    for id, hops in @distances([source], cap) {
      if least.get(id) is some(known) and known <= hops { continue }
      least[id] = hops
      nearest[id] = source
    }
  }

  Map.of_pairs(nearest.filter_map((id, source) => (id, try answers.get(source))))
}

fn World.border(self, answers: Answers) -> List<Int> {
  @ids().filter(id => {
    answers.has(id) and @neighbors(id).any(other => answers.get(other) != answers.get(id))
  })
}

fn World.between(self, starts: [Int], ends: [Int], slack: Int, cap: Int) -> List<Int> {
  to_end = @distances(ends, cap)
  var inside = Set<Int>()
  for start in starts {
    shortest = to_end.get(start) else continue
    for id, hops in @distances([start], cap) {
      length = hops + (to_end.get(id) else continue)
      if length <= shortest + slack and length <= cap { inside.add(id) }
    }
  }

  inside.keys().sorted()
}

// The shortest route through a node is cut into equal parts, and the node is in one of them.
fn World.zones(self, starts: [Int], ends: [Int], count: Int, cap: Int) -> Answers {
  from_start = @distances(starts, cap)
  to_end = @distances(ends, cap)
  @at_each(id => {
    behind = try from_start.get(id)
    nodes_on_route = behind + 1 + try to_end.get(id)
    var zone = 0
    while (zone + 1) * nodes_on_route <= behind * count { zone += 1 }
    zone
  })
}

// Many choices of leaders are right, so this judges one and doesn't make its own.
pub fn World.are_spaced(self, leaders: [Int], candidates: [Int], spacing: Int) -> Bool {
  is_alone = leaders.all(leader => {
    near = @distances([leader], spacing - 1)
    candidates.has(leader) and leaders.count(other => near.has(other)) == 1
  })

  covered = @distances(leaders, spacing - 1)
  is_alone and candidates.all(id => covered.has(id))
}
