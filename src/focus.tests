// A stack whose patches are sharp from a score of 50. Each list is one patch's scores, by depth.
pub fn stack_of(curves: List<List<u16>>, removed: List<Int> = []) -> Stack {
  planes = List.filled_by(curves[0].size, at => Plane {
    depth: at,
    scores: curves.map(curve => curve[at]),
    is_kept: not removed.has(at),
  })

  Stack { threshold: 50, planes }
}

// A feature that names no depth in each of these patches.
pub fn unnamed(patches: [Size]) -> List<Target> {
  patches.map(patch => Target { patch, depth: none })
}

fn clear_in(curve: List<u16>, depth: Int? = none) -> (Int, Int, Int)? {
  Clear { peak, span } = try stack_of([curve]).clear(Target { patch: 0, depth })
  (span.first, peak, span.last)
}

expect clear_in([10, 50, 90, 60, 49]) == (1, 2, 3)
expect clear_in([50]) == (0, 0, 0)
expect clear_in([49, 49]) is none
expect clear_in([]) is none

test "of two sharp runs, the one with the sharpest plane counts, or else the first" {
  expect clear_in([60, 60, 10, 70, 55]) == (3, 3, 4)
  expect clear_in([70, 10, 70]) == (0, 0, 0)
}

test "a feature that names a depth has the run around it, with that run's own peak" {
  expect clear_in([50, 70, 10, 95, 55], depth: each(0, 1)) == (0, 1, 1)
  expect clear_in([50, 70, 10, 95, 55], depth: each(3, 4)) == (3, 3, 4)
  expect clear_in([95, 10, 60, 70, 70], depth: 4) == (2, 3, 4)
}

test "the best plane shows the most features, and then the highest total" {
  expect stack_of([[900, 50, 60], [0, 50, 55]]).best(unnamed([0, 1])) == 2
  expect stack_of([[10, 40, 20]]).best(unnamed([0])) == 1
  expect stack_of([[70, 70]]).best(unnamed([0])) == 0
  expect stack_of([[]]).best(unnamed([0])) is none
}

test "the best plane is a kept one, judged by the intervals that were photographed" {
  expect stack_of([[90, 60, 10, 70]], removed: [0, 2]).best(unnamed([0])) == 1
  expect stack_of([[10, 40, 20]], removed: [1]).best(unnamed([0])) == 2
  expect stack_of([[10, 40]], removed: [0, 1]).best(unnamed([0])) is none
}
