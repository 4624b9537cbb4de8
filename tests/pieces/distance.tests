// The hops that `distance` counts.
import ../helpers/letters { measuring, numbers }

test "a distance spreads by one hop in each round, as far as its cap" {
  var (lights, distance) = measuring("S....", 3)
  for expected in ["-----", "0----", "01---", "012--", "0123-", "0123-"] {
    expect numbers(lights, distance) == expected
    lights.step()
  }
}

test "the nearest source counts, and a shortcut brings it nearer" {
  var (lights, distance) = measuring("S.......S", 9)
  expect lights.settle(99) == 5 and numbers(lights, distance) == "012343210"
  lights.link(0, 4)
  expect lights.settle(99) == 2 and numbers(lights, distance) == "012212210"
}

test "nodes that are cut off report no source" {
  var (lights, distance) = measuring("S....", 9)
  _ = lights.settle(99)
  match each(0..3) {
    0 => lights.unlink(1, 0)
    1 => lights.remove(0)
    else => lights.set_input(0, '.')
  }

  _ = lights.settle(10)
  expect numbers(lights, distance).ends_with("----")
}

test "a lost source takes as many rounds to forget as its cap, however many that is" {
  var (lights, distance) = measuring("S..", 100_000)
  _ = lights.settle(99)
  lights.remove(0)
  expect lights.settle(100_000) == 100_000 and numbers(lights, distance) == "--"
}

test "with a cap of 0, only sources have a distance" {
  var (lights, distance) = measuring(".S.", 0)
  expect lights.settle(99) == 1 and numbers(lights, distance) == "-0-"
}
