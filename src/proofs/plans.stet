// Why the fewest positions in a slide's stack are also the fewest depths for its stored rows.
part of plans

spec fn is_sharp_between(stack: Stack, a: Int, b: Int, patch: Size) -> Bool {
  every at in min(a, b)..=max(a, b) { stack.is_sharp(at, patch) }
}

// The ends of the sharp run that `at` lies in.
spec fn run_start(stack: Stack, at: Int, patch: Size) -> Int {
  decreases at
  claim if at >= 0 { 0 <= result <= at and not stack.is_sharp(result - 1, patch) }
  claim every i in result..at { stack.is_sharp(i, patch) }

  if at > 0 and stack.is_sharp(at - 1, patch) { run_start(stack, at - 1, patch) } else { at }
}

spec fn run_end(stack: Stack, at: Int, patch: Size) -> Int {
  decreases stack.planes.size - at
  claim if at < stack.planes.size {
    at <= result < stack.planes.size and not stack.is_sharp(result + 1, patch)
  }

  claim every i in at + 1..=result { stack.is_sharp(i, patch) }

  if at < stack.planes.size and stack.is_sharp(at + 1, patch) {
    run_end(stack, at + 1, patch)
  } else {
    at
  }
}

proof fn run_is_clear(stack: Stack, at: Size, anchor: Size, target: Target) {
  require stack.is_anchor(anchor, target), is_sharp_between(stack, at, anchor, target.patch)
  claim stack.shows(at, target)

  first = run_start(stack, anchor, target.patch)
  last = run_end(stack, anchor, target.patch)
  prove stack.is_interval(Span { first, last }, target)
}

proof fn anchors_agree(stored: Evidence, stack: Stack, anchor: Size, target: Target) {
  require stored.has_stack(stack), anchor < stack.planes.size
  claim stack.is_anchor(anchor, target) == stored.is_anchor(stack.planes[anchor].depth, target)
}

// The position of a plane in the stack.
spec fn position(stack: Stack, depth: Int) -> Size {
  claim if any plane in stack.planes { plane.depth == depth } {
    result < stack.planes.size and stack.planes[result].depth == depth
  }

  stack.planes.find_where(plane => plane.depth == depth) else 0
}

proof fn intervals_agree(stored: Evidence, stack: Stack, at: Size, target: Target) {
  require stored.has_stack(stack), at < stack.planes.size
  claim stack.shows(at, target) == stored.shows(stack.planes[at].depth, target)

  depth = stack.planes[at].depth
  prove every anchor: Size {
    if stack.is_anchor(anchor, target) and is_sharp_between(stack, at, anchor, target.patch) {
      stored.shows(depth, target)
    }
  } by {
    anchors_agree(stored, stack, anchor, target)
  }

  prove every anchor: Int {
    if stored.is_anchor(anchor, target) and stored.is_sharp_between(depth, anchor, target.patch) {
      stack.shows(at, target)
    }
  } by {
    run_is_clear(stack, at, position(stack, anchor), target)
  }
}

// The arguments for `fewest.planes` are all of the slide's planes, marks and citations.
spec fn are_inputs(stored: Evidence, stack: Stack, targets: [Target], cited: [Size]) -> Bool {
  stored.has_stack(stack)
    and (every plane in stack.planes { plane.is_kept })
    and (every target: Target { targets.has(target) == stored.is_marked(target) })
    and every at: Size {
      cited.has(at) == (at < stack.planes.size and stored.is_cited(stack.planes[at].depth))
    }
}

proof fn depths_are_enough(
  stored: Evidence,
  stack: Stack,
  targets: [Target],
  cited: [Size],
  chosen: [Size],
  depths: [Int],
) {
  require are_inputs(stored, stack, targets, cited), fewest.is_enough(chosen, stack, targets, cited)
  require every at in chosen {
    at < stack.planes.size and depths.has(stack.planes[at].depth)
  }

  claim stored.is_enough(depths)

  prove every target: Target {
    if stored.is_marked(target) and any depth: Int { stored.shows(depth, target) } {
      any depth in depths { stored.shows(depth, target) }
    }
  } by {
    prove every at in chosen {
      stack.shows(at, target) == stored.shows(stack.planes[at].depth, target)
    } by {
      intervals_agree(stored, stack, at, target)
    }
  }
}

proof fn positions_are_enough(
  stored: Evidence,
  stack: Stack,
  targets: [Target],
  cited: [Size],
  chosen: [Size],
  depths: [Int],
) {
  require are_inputs(stored, stack, targets, cited), stored.is_enough(depths)
  require every depth in depths { chosen.has(position(stack, depth)) }
  claim fewest.is_enough(chosen, stack, targets, cited)

  prove every target in targets {
    if stack.can_show(target) {
      any at in chosen { stack.is_kept(at) and stack.shows(at, target) }
    }
  } by {
    prove every at in 0..stack.planes.size {
      stack.shows(at, target) == stored.shows(stack.planes[at].depth, target)
    } by {
      intervals_agree(stored, stack, at, target)
    }

    prove stored.is_marked(target)
  }
}

proof fn fewest_is_answer(
  stored: Evidence,
  stack: Stack,
  targets: [Target],
  cited: [Size],
  kept: [Size],
  plan: Plan,
) {
  require are_inputs(stored, stack, targets, cited), fewest.is_enough(kept, stack, targets, cited)
  require every other: [Size] {
    if fewest.is_enough(other, stack, targets, cited) { kept.size <= other.size }
  }

  require splits(plan, stack, kept)
  claim stored.is_answer(plan)

  depths_are_enough(stored, stack, targets, cited, kept, plan.keep)
  prove every other: [Int] {
    if stored.is_enough(other) { plan.keep.size <= other.size }
  } by {
    positions = other.map(depth => position(stack, depth))
    positions_are_enough(stored, stack, targets, cited, positions, other)
  }
}

// The plan keeps the planes at these positions, and removes the others.
spec fn splits(plan: Plan, stack: Stack, kept: [Size]) -> Bool {
  plan.keep.size == kept.size
    and (every at in kept {
      at < stack.planes.size and plan.keep.has(stack.planes[at].depth)
    })
    and (every depth in plan.keep {
      any at in kept { at < stack.planes.size and stack.planes[at].depth == depth }
    })
    and (every at in 0..stack.planes.size {
      kept.has(at) or plan.remove.has(stack.planes[at].depth)
    })
    and every depth in plan.remove {
      any at in 0..stack.planes.size { not kept.has(at) and stack.planes[at].depth == depth }
    }
}
