// Why the fewest positions in a slide's stack are also the fewest depths for its stored rows.
part of plans

spec fn is_sharp_between(stack: Stack, a: Int, b: Int, patch: Size) -> Bool {
  every at in min(a, b)..=max(a, b) { stack.is_sharp(at, patch) }
}

// The ends of the sharp run that `at` lies in.
spec fn run_start(stack: Stack, at: Int, patch: Size) -> Int {
  decreases at
  claim if at >= 0 { 0 <= result <= at and not stack.is_sharp(result - 1, patch) }
  claim every i in result..at { stack.is_sharp(i, patch) }

  if at > 0 and stack.is_sharp(at - 1, patch) { run_start(stack, at - 1, patch) } else { at }
}

spec fn run_end(stack: Stack, at: Int, patch: Size) -> Int {
  decreases stack.planes.size - at
  claim if at < stack.planes.size {
    at <= result < stack.planes.size and not stack.is_sharp(result + 1, patch)
  }

  claim every i in at + 1..=result { stack.is_sharp(i, patch) }

  if at < stack.planes.size and stack.is_sharp(at + 1, patch) {
    run_end(stack, at + 1, patch)
  } else {
    at
  }
}

proof fn run_is_clear(stack: Stack, at: Size, peak: Size, patch: Size) {
  require stack.is_peak(peak, patch), is_sharp_between(stack, at, peak, patch)
  claim stack.shows(at, patch)

  first = run_start(stack, peak, patch)
  last = run_end(stack, peak, patch)
  prove stack.is_clear(Clear { peak, span: Span { first, last } }, patch)
}

proof fn peaks_agree(slide: Evidence, stack: Stack, peak: Size, patch: Size) {
  require slide.has_stack(stack), peak < stack.planes.size
  claim stack.is_peak(peak, patch) == slide.is_peak(stack.planes[peak].depth, patch)
}

proof fn runs_agree(slide: Evidence, stack: Stack, a: Size, b: Size, patch: Size) {
  require slide.has_stack(stack), a < stack.planes.size, b < stack.planes.size
  claim is_sharp_between(stack, a, b, patch)
    == slide.is_sharp_between(stack.planes[a].depth, stack.planes[b].depth, patch)
}

// The position of a plane in the stack.
spec fn position(stack: Stack, depth: Int) -> Size {
  claim if any plane in stack.planes { plane.depth == depth } {
    result < stack.planes.size and stack.planes[result].depth == depth
  }

  stack.planes.find_where(plane => plane.depth == depth) else 0
}

proof fn intervals_agree(slide: Evidence, stack: Stack, at: Size, patch: Size) {
  require slide.has_stack(stack), at < stack.planes.size
  claim stack.shows(at, patch) == slide.shows(stack.planes[at].depth, patch)

  depth = stack.planes[at].depth
  prove every clear: Clear {
    if stack.is_clear(clear, patch) and clear.span.first <= at <= clear.span.last {
      slide.shows(depth, patch)
    }
  } by {
    peaks_agree(slide, stack, clear.peak, patch)
    runs_agree(slide, stack, at, clear.peak, patch)
  }

  prove every peak: Int {
    if slide.is_peak(peak, patch) and slide.is_sharp_between(depth, peak, patch) {
      stack.shows(at, patch)
    }
  } by {
    run_is_clear(stack, at, position(stack, peak), patch)
  }
}

// The arguments for `fewest.planes` are all of the slide's planes, marks and citations.
spec fn are_inputs(slide: Evidence, stack: Stack, patches: [Size], cited: [Size]) -> Bool {
  slide.has_stack(stack)
    and (every plane in stack.planes { plane.is_kept })
    and (every patch: Size { patches.has(patch) == slide.is_marked(patch) })
    and every at: Size {
      cited.has(at) == (at < stack.planes.size and slide.is_cited(stack.planes[at].depth))
    }
}

proof fn depths_are_enough(
  slide: Evidence,
  stack: Stack,
  patches: [Size],
  cited: [Size],
  chosen: [Size],
  depths: [Int],
) {
  require are_inputs(slide, stack, patches, cited), fewest.is_enough(chosen, stack, patches, cited)
  require every at in chosen {
    at < stack.planes.size and depths.has(stack.planes[at].depth)
  }

  claim slide.is_enough(depths)

  prove every patch: Size {
    if slide.is_marked(patch) and any depth: Int { slide.shows(depth, patch) } {
      any depth in depths { slide.shows(depth, patch) }
    }
  } by {
    prove patches.has(patch) and stack.can_show(patch)
    prove every at in chosen {
      stack.shows(at, patch) == slide.shows(stack.planes[at].depth, patch)
    } by {
      intervals_agree(slide, stack, at, patch)
    }
  }
}

proof fn positions_are_enough(
  slide: Evidence,
  stack: Stack,
  patches: [Size],
  cited: [Size],
  chosen: [Size],
  depths: [Int],
) {
  require are_inputs(slide, stack, patches, cited), slide.is_enough(depths)
  require every depth in depths { chosen.has(position(stack, depth)) }
  claim fewest.is_enough(chosen, stack, patches, cited)

  prove every patch in patches {
    if stack.can_show(patch) {
      any at in chosen { stack.is_kept(at) and stack.shows(at, patch) }
    }
  } by {
    prove every at in 0..stack.planes.size {
      stack.shows(at, patch) == slide.shows(stack.planes[at].depth, patch)
    } by {
      intervals_agree(slide, stack, at, patch)
    }

    prove slide.is_marked(patch)
  }
}

proof fn fewest_is_answer(
  slide: Evidence,
  stack: Stack,
  patches: [Size],
  cited: [Size],
  kept: [Size],
  plan: Plan,
) {
  require are_inputs(slide, stack, patches, cited), fewest.is_enough(kept, stack, patches, cited)
  require every other: [Size] {
    if fewest.is_enough(other, stack, patches, cited) { kept.size <= other.size }
  }

  require splits(plan, stack, kept)
  claim slide.is_answer(plan)

  depths_are_enough(slide, stack, patches, cited, kept, plan.keep)
  prove every other: [Int] {
    if slide.is_enough(other) { plan.keep.size <= other.size }
  } by {
    positions = other.map(depth => position(stack, depth))
    positions_are_enough(slide, stack, patches, cited, positions, other)
  }
}

// The plan keeps the planes at these positions, and removes the others.
spec fn splits(plan: Plan, stack: Stack, kept: [Size]) -> Bool {
  plan.keep.size == kept.size
    and (every at in kept {
      at < stack.planes.size and plan.keep.has(stack.planes[at].depth)
    })
    and (every depth in plan.keep {
      any at in kept { at < stack.planes.size and stack.planes[at].depth == depth }
    })
    and (every at in 0..stack.planes.size {
      kept.has(at) or plan.remove.has(stack.planes[at].depth)
    })
    and every depth in plan.remove {
      any at in 0..stack.planes.size { not kept.has(at) and stack.planes[at].depth == depth }
    }
}
