import ./focus { stack_of, unnamed }

test "frames spread out from the best plane, over the clear interval" {
  stack = stack_of([[0, 50, 60, 70, 80, 90, 80, 70, 60, 50, 0]])
  expect frames(stack, unnamed([0]), 1) == [5]
  expect frames(stack, unnamed([0]), 3) == [1, 5, 9]
  expect frames(stack, unnamed([0]), 5) == [1, 3, 5, 7, 9]
  expect frames(stack, unnamed([0]), 16) == [1, 2, 3, 4, 5, 6, 7, 8, 9]
}

test "frames are spread by depth, and not by position in the stack" {
  var stack = stack_of([[90, 60, 60, 60, 60, 60]])
  for at, depth in [0, 900, 1700, 1800, 1900, 2000] { stack.planes[at].depth = depth }
  expect frames(stack, unnamed([0]), 3).map(at => stack.depth(at)) == [0, 900, 2000]
  expect frames(stack, unnamed([0]), 4).map(at => stack.depth(at)) == [0, 900, 1700, 2000]
}

test "no feature is left out to keep a sequence short" {
  expect frames(stack_of([[90, 0, 0], [0, 0, 80]]), unnamed([0, 1]), 1) == [0, 2]
}

test "a specimen that's sharp nowhere has just its best plane" {
  expect frames(stack_of([[10, 40, 20]]), unnamed([0]), 5) == [1]
  expect frames(stack_of([[]]), unnamed([0]), 5) == []
}

test "frames are chosen and spread among the planes that are kept" {
  wide = stack_of([[0, 50, 60, 70, 80, 90, 80, 70, 60, 50, 0]], removed: [1, 5, 9])
  expect frames(wide, unnamed([0]), 3) == [2, 4, 8]

  // The last two features had only a removed plane in common, so now each needs its own.
  curves: List<List<u16>> = [[900, 0, 0, 0], [0, 60, 60, 0], [0, 0, 60, 60]]
  expect frames(stack_of(curves), unnamed([0, 1, 2]), 1) == [0, 2]
  expect frames(stack_of(curves, removed: [2]), unnamed([0, 1, 2]), 1) == [0, 1, 3]

  expect frames(stack_of([[900, 0, 0, 0], [0, 60, 90, 70]], removed: [2]), unnamed([0, 1]), 1)
    == [0, 3]
}

test "two features in one patch may need a frame each" {
  targets = [0, 4].map(depth => Target { patch: 0, depth })
  expect frames(stack_of([[50, 70, 10, 95, 55]]), targets, 1) == [1, 3]
}
