// What each piece should settle to, worked out slowly from a view of the whole network. It calls
// nothing of the package's.

pub data Tile { is_start: Bool, is_end: Bool, shade: u8 }

pub data World { tiles: Map<Int, Tile> = Map(), links: Set<(Int, Int)> = Set() }

// A piece's answer at each node that has one.
pub type Answers = Map<Int, Int>

pub fn World.ids(self) -> List<Int> { @tiles.keys().sorted() }

pub fn World.marked(self, is_marked: fn(Tile) -> Bool) -> List<Int> {
  @ids().filter(id => is_marked(@tiles[id]))
}

pub fn World.neighbors(self, id: Int) -> List<Int> {
  @ids().filter(other => other != id and (@links.has((id, other)) or @links.has((other, id))))
}

// A breadth-first search from all the sources at once.
pub fn World.distances(self, sources: [Int], cap: Int) -> Answers {
  var found = Map.of(sources, source => (source, 0)), edge = copy sources, hops = 0
  while hops < cap and not edge.is_empty() {
    hops += 1
    edge = Set.of(edge.flat_map(id => @neighbors(id))).keys().filter(id => not found.has(id))
    for id in edge { found[id] = hops }
  }

  found
}

// Each node gets the answer of its nearest source. The sources are in order, so the lowest id wins.
pub fn World.copied(self, answers: Answers, sources: [Int], cap: Int) -> Answers {
  var nearest = Answers(), least = Answers()
  for source in sources {
    for id, hops in @distances([source], cap) {
      if least.get(id) is some(known) and known <= hops { continue }
      least[id] = hops
      nearest[id] = source
    }
  }

  Map.of_pairs(nearest.filter_map((id, source) => (id, try answers.get(source))))
}

pub fn World.border(self, answers: Answers) -> List<Int> {
  @ids().filter(id => {
    answers.has(id) and @neighbors(id).any(other => answers.get(other) != answers.get(id))
  })
}

pub fn World.between(self, starts: [Int], ends: [Int], slack: Int, cap: Int) -> List<Int> {
  to_end = @distances(ends, cap)
  var inside = Set<Int>()
  for start in starts {
    shortest = to_end.get(start) else continue
    for id, hops in @distances([start], cap) {
      length = hops + (to_end.get(id) else continue)
      if length <= shortest + slack and length <= cap { inside.add(id) }
    }
  }

  inside.keys().sorted()
}

// Many choices of leaders are right, so this judges one and doesn't make its own.
pub fn World.are_spaced(self, leaders: [Int], candidates: [Int], spacing: Int) -> Bool {
  is_alone = leaders.all(leader => {
    near = @distances([leader], spacing - 1)
    candidates.has(leader) and leaders.count(other => near.has(other)) == 1
  })

  covered = @distances(leaders, spacing - 1)
  is_alone and candidates.all(id => covered.has(id))
}
