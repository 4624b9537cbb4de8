// Tells whether a user's value has changed. `==` can't: it says that a NaN differs from itself, and
// that 0.0 is -0.0.

import type_parts { Array }

// Any type that has `==` meets this. Floats are compared by their bits, wherever they can be seen.
// A record with private fields can let them be seen, with the line `Color is Same { may read }`.
// Nothing can see a stored function's arguments.
pub trait Same: Equal reads { is_same(self, other: Self) -> Bool uses nothing }

// Whether each value is the same as itself, and two that are the same match the same others. A
// value with a NaN that can't be seen isn't even the same as itself.
pub spec fn is_consistent<T: Same>() -> Bool {
  (every a: T { a.is_same(a) }) and every a: T, b: T, c: T {
    if a.is_same(b) { a.is_same(c) == b.is_same(c) }
  }
}

pub proof fn numbers_are_consistent() {
  claim is_consistent<Int>() and is_consistent<F32>() and is_consistent<F64>()
}

F64 is Same {
  fn is_same(self, other: Self) -> Bool { @bits() == other.bits() }
}

F32 is Same {
  fn is_same(self, other: Self) -> Bool { @bits() == other.bits() }
}

List<T: Same> is Same {
  fn is_same(self, other: Self) -> Bool {
    claim result == match_throughout(self, other)

    are_same(self, other)
  }
}

Array<T: Same, n> is Same {
  fn is_same(self, other: Self) -> Bool {
    claim result == match_throughout(self, other)

    are_same(self, other)
  }
}

fn are_same<T: Same>(a: [T], b: [T]) -> Bool {
  if a.size != b.size { return false }
  for at, item in a {
    if not item.is_same(b[at]) { return false }
  }

  true
}

spec fn match_throughout<T: Same>(a: [T], b: [T]) -> Bool {
  a.size == b.size and every at, item in a { item.is_same(b[at]) }
}

Deque<T: Same> is Same {
  fn is_same(self, other: Self) -> Bool {
    claim result == (@size == other.size and every at in 0..@size { self[at].is_same(other[at]) })

    if @size != other.size { return false }
    for at, item in self {
      if not item.is_same(other[at]) { return false }
    }

    true
  }
}

// As with `==`, the order of the entries doesn't count.
Map<K: Key, V: Same> is Same {
  fn is_same(self, other: Self) -> Bool {
    claim result
      == (@size == other.size
        and every key, value in self { other.has(key) and value.is_same(other[key]) })

    @size == other.size
      and @all((key, value) => other.get(key) is some(theirs) and value.is_same(theirs))
  }
}

every record of Same is Same {
  fn is_same(self, other: Self) -> Bool {
    for part in Self {
      if not self[part].is_same(other[part]) { return false }
    }

    true
  }
}

every variant of Same is Same {
  fn is_same(self, other: Self) -> Bool {
    match self {
      for case(values) => {
        case(others) = other else return false
        for part in case {
          if not values[part].is_same(others[part]) { return false }
        }

        true
      }
    }
  }
}

// This is for a Box, a Frozen, or a distinct or refined type. It has to repeat the code for
// records, since Stet lets neither a block nor a function take both shapes. Change the two
// together.
every wrapper of Same is Same {
  fn is_same(self, other: Self) -> Bool {
    for part in Self {
      if not self[part].is_same(other[part]) { return false }
    }

    true
  }
}

// That leaves numbers, text, Sets, which can't hold a float, and whatever else hides its parts,
// such as a stored function. Two that each hold a NaN have to count as different, since they may
// differ in another part.
every other type is Same {
  fn is_same(self, other: Self) -> Bool { self == other }
}
