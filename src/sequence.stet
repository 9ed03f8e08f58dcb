// Chooses a short focus sequence for reviewing one specimen.
import ./fewest
import ./focus { Stack, Target }

// A plane that's worth a frame.
spec fn is_useful(stack: Stack, at: Int, targets: [Target]) -> Bool {
  stack.is_kept(at) and any target in targets { stack.shows(at, target) }
}

// In nanometres, since planes needn't be evenly spaced.
spec fn gap(stack: Stack, a: Int, b: Int) -> Int {
  if stack.is_kept(a) and stack.is_kept(b) {
    (stack.planes[a].depth - stack.planes[b].depth).abs()
  } else {
    0
  }
}

spec fn is_within(stack: Stack, at: Int, frames: [Size], distance: Int) -> Bool {
  any frame in frames { gap(stack, at, frame) <= distance }
}

spec fn has_no_repeats(planes: [Size]) -> Bool { planes.all_distinct(at => at) }

// The plane at `at` is no farther from its nearest frame than any spare frame is from another
// frame. So it couldn't have spread them wider.
spec fn is_covered(stack: Stack, at: Int, frames: [Size], needed: [Size]) -> Bool {
  every spare in frames {
    every other in frames {
      if not needed.has(spare) and other != spare {
        is_within(stack, at, frames, gap(stack, spare, other))
      }
    }
  }
}

// Returns up to `length` kept planes, in order of depth. The best plane and one that shows each
// feature always come first, even if they take more than that. The rest are spread over the planes
// that show some feature.
pub fn frames(stack: Stack, targets: [Target], length: Int) -> List<Size> {
  claim every at in result { stack.is_kept(at) }
  claim if stack.best(targets) is some(best) { result.has(best) }
  claim every target in targets {
    if stack.can_show(target) {
      any at in result { stack.shows(at, target) }
    }
  }

  // The frames are in the stack's order, and none comes twice.
  claim fewest.is_rising(result)

  // It's shorter than was asked only if it has every plane that shows a feature, and longer only if
  // no shorter one could have the best plane and show each feature.
  claim if result.size < length {
    every at in 0..stack.planes.size {
      if is_useful(stack, at, targets) { result.has(at) }
    }
  }

  claim if result.size > length and stack.best(targets) is some(best) {
    every other: [Size] {
      if fewest.is_enough(other, stack, targets, [best]) { result.size <= other.size }
    }
  }

  // The frames beyond those that it needs are spread by depth.
  claim if stack.best(targets) is some(best) {
    needed = fewest.planes(stack, targets, [best])
    every at in 0..stack.planes.size {
      if is_useful(stack, at, targets) and not result.has(at) {
        is_covered(stack, at, result, needed)
      }
    }
  }

  // The harm: a reviewer is given a frame of some other object, though the specimen could be shown.
  claim if any target in targets { stack.can_show(target) } {
    every at in result {
      any target in targets { stack.shows(at, target) }
    }
  }

  best = stack.best(targets) else return []
  needed = fewest.planes(stack, targets, pinned: [best])
  spread(stack, needed, spare_planes(stack, targets, needed), length)
}

fn spare_planes(stack: Stack, targets: [Target], needed: [Size]) -> List<Size> {
  claim has_no_repeats(result)
  claim every at in result { is_useful(stack, at, targets) and not needed.has(at) }
  claim every at in 0..stack.planes.size {
    if is_useful(stack, at, targets) { needed.has(at) or result.has(at) }
  }

  spans = stack.intervals(targets)
  spare = stack.kept().filter(at => not needed.has(at) and spans.any(span => span.has(at)))
  prove every at in spare { stack.shown_count(at, targets) > 0 }
  prove every at in 0..stack.planes.size {
    if is_useful(stack, at, targets) {
      stack.shown_count(at, targets) > 0 and spans.any(span => span.first <= at <= span.last)
    }
  }

  spare
}

// Adds planes from `spare` until there are `length`, each time the one that's farthest from the
// rest.
fn spread(stack: Stack, needed: [Size], spare: [Size], length: Int) -> List<Size> {
  proved require fewest.is_rising(needed) and has_no_repeats(spare)
  proved require every at in needed { stack.is_kept(at) }
  proved require every at in spare { stack.is_kept(at) and not needed.has(at) }
  claim fewest.is_rising(result)
  claim result.size == max(needed.size, min(length, needed.size + spare.size))
  claim every at in needed { result.has(at) }
  claim every at in result { needed.has(at) or spare.has(at) }
  claim every at in spare {
    result.has(at) or (result.size >= length and is_covered(stack, at, result, needed))
  }

  var chosen = copy needed, left = copy spare
  while chosen.size < length {
    invariant has_no_repeats(chosen) and has_no_repeats(left)
    invariant every at in left { spare.has(at) and not chosen.has(at) }
    invariant every at in spare { chosen.has(at) or left.has(at) }
    invariant every at in left { is_covered(stack, at, chosen, needed) }

    farthest = left.find_max_by(at => distance_to_nearest(stack, at, chosen)) else break

    // The new frame is at least as far from the others as any plane that's left.
    prove every at in left { is_covered(stack, at, chosen + [left[farthest]], needed) } by {
      stays_covered(stack, at, chosen, needed, left[farthest])
    }

    chosen.push(left.remove(farthest))
  }

  chosen.sort()
  prove every at in left { is_covered(stack, at, chosen, needed) }

  chosen
}

proof fn stays_covered(stack: Stack, at: Size, frames: [Size], needed: [Size], added: Size) {
  require is_covered(stack, at, frames, needed)
  require every other in frames { is_within(stack, at, frames, gap(stack, added, other)) }
  claim is_covered(stack, at, frames + [added], needed)
}

fn distance_to_nearest(stack: Stack, at: Size, chosen: [Size]) -> Int {
  claim if stack.is_kept(at) and every other in chosen { stack.is_kept(other) } {
    is_within(stack, at, chosen, result)
      and every other in chosen { result <= gap(stack, at, other) }
  }

  distances = chosen.map(other => (stack.depth(other) - stack.depth(at)).abs())
  distances.min() else panic("the best plane is among them")
}
