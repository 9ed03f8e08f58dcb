// Why the fewest positions in a slide's stack are also the fewest depths for its stored rows.
part of plans

spec fn is_sharp_between(stack: Stack, a: Int, b: Int, patch: Size) -> Bool {
  every at in min(a, b)..=max(a, b) { stack.is_sharp(at, patch) }
}

// The ends of the sharp run that `at` lies in.
spec fn run_start(stack: Stack, at: Int, patch: Size) -> Int {
  decreases at
  claim if at >= 0 { 0 <= result <= at and not stack.is_sharp(result - 1, patch) }
  claim every i in result..at { stack.is_sharp(i, patch) }

  if at > 0 and stack.is_sharp(at - 1, patch) { run_start(stack, at - 1, patch) } else { at }
}

spec fn run_end(stack: Stack, at: Int, patch: Size) -> Int {
  decreases stack.planes.size - at
  claim if at < stack.planes.size {
    at <= result < stack.planes.size and not stack.is_sharp(result + 1, patch)
  }

  claim every i in at + 1..=result { stack.is_sharp(i, patch) }

  if at < stack.planes.size and stack.is_sharp(at + 1, patch) {
    run_end(stack, at + 1, patch)
  } else {
    at
  }
}

proof fn run_is_clear(stack: Stack, at: Size, peak: Size, patch: Size) {
  require stack.is_peak(peak, patch), is_sharp_between(stack, at, peak, patch)
  claim stack.shows(at, patch)

  prove stack.is_sharp(peak, patch) and stack.is_sharp(at, patch)

  first = run_start(stack, peak, patch)
  last = run_end(stack, peak, patch)
  prove first <= at <= last
  prove stack.is_clear(Clear { peak, span: Span { first, last } }, patch)
}

proof fn peaks_agree(slide: Evidence, stack: Stack, peak: Size, patch: Size) {
  require slide.has_stack(stack), peak < stack.planes.size
  claim stack.is_peak(peak, patch) == slide.is_peak(stack.planes[peak].depth, patch)

  prove every at in 0..stack.planes.size {
    slide.has_plane(stack.planes[at].depth)
      and slide.score(stack.planes[at].depth, patch) == stack.score(at, patch)
  }
}

proof fn runs_agree(slide: Evidence, stack: Stack, a: Size, b: Size, patch: Size) {
  require slide.has_stack(stack), a < stack.planes.size, b < stack.planes.size
  claim is_sharp_between(stack, a, b, patch)
    == slide.is_sharp_between(stack.planes[a].depth, stack.planes[b].depth, patch)

  prove every at in 0..stack.planes.size {
    slide.has_plane(stack.planes[at].depth)
      and slide.is_sharp(stack.planes[at].depth, patch) == stack.is_sharp(at, patch)
  }
}

// The position of a plane in the stack.
spec fn position(stack: Stack, depth: Int) -> Size {
  claim if any plane in stack.planes { plane.depth == depth } {
    result < stack.planes.size and stack.planes[result].depth == depth
  }

  stack.planes.find_where(plane => plane.depth == depth) else 0
}

proof fn intervals_agree(slide: Evidence, stack: Stack, at: Size, patch: Size) {
  require slide.has_stack(stack), at < stack.planes.size
  claim stack.shows(at, patch) == slide.shows(stack.planes[at].depth, patch)

  depth = stack.planes[at].depth
  prove slide.has_plane(depth)
  prove every clear: Clear {
    if stack.is_clear(clear, patch) and clear.span.first <= at <= clear.span.last {
      slide.shows(depth, patch)
    }
  } by {
    peaks_agree(slide, stack, clear.peak, patch)
    runs_agree(slide, stack, at, clear.peak, patch)
    prove is_sharp_between(stack, at, clear.peak, patch)
  }

  prove every peak: Int {
    if slide.is_peak(peak, patch) and slide.is_sharp_between(depth, peak, patch) {
      stack.shows(at, patch)
    }
  } by {
    peaks_agree(slide, stack, position(stack, peak), patch)
    runs_agree(slide, stack, at, position(stack, peak), patch)
    run_is_clear(stack, at, position(stack, peak), patch)
  }
}

// The arguments for `fewest.planes` are all of the slide's planes, marks and citations.
spec fn are_inputs(slide: Evidence, stack: Stack, patches: [Size], cited: [Size]) -> Bool {
  slide.has_stack(stack)
    and (every plane in stack.planes { plane.is_kept })
    and (every patch: Size { patches.has(patch) == slide.is_marked(patch) })
    and every at: Size {
      cited.has(at) == (at < stack.planes.size and slide.is_cited(stack.planes[at].depth))
    }
}

proof fn shown_plane(slide: Evidence, stack: Stack, depth: Int, patch: Size) {
  require slide.has_stack(stack), slide.shows(depth, patch)
  claim position(stack, depth) < stack.planes.size
    and stack.planes[position(stack, depth)].depth == depth
  claim stack.shows(position(stack, depth), patch)

  prove slide.has_plane(depth)

  intervals_agree(slide, stack, position(stack, depth), patch)
}

proof fn depths_are_enough(
  slide: Evidence,
  stack: Stack,
  patches: [Size],
  cited: [Size],
  chosen: [Size],
  depths: [Int],
) {
  require are_inputs(slide, stack, patches, cited), fewest.is_enough(chosen, stack, patches, cited)
  require every at in chosen {
    at < stack.planes.size and depths.has(stack.planes[at].depth)
  }

  claim slide.is_enough(depths)

  prove every depth: Int {
    if slide.has_plane(depth) and slide.is_cited(depth) { depths.has(depth) }
  } by {
    prove cited.has(position(stack, depth))
  }

  prove every patch: Size {
    if slide.is_marked(patch) and any depth: Int { slide.shows(depth, patch) } {
      any depth in depths { slide.shows(depth, patch) }
    }
  } by {
    prove every depth: Int {
      if slide.shows(depth, patch) { stack.can_show(patch) }
    } by {
      shown_plane(slide, stack, depth, patch)
      prove stack.is_kept(position(stack, depth))
    }

    prove patches.has(patch) and stack.can_show(patch)
    prove every at in chosen {
      stack.shows(at, patch) == slide.shows(stack.planes[at].depth, patch)
    } by {
      intervals_agree(slide, stack, at, patch)
    }
  }
}

proof fn positions_are_enough(
  slide: Evidence,
  stack: Stack,
  patches: [Size],
  cited: [Size],
  chosen: [Size],
  depths: [Int],
) {
  require are_inputs(slide, stack, patches, cited), slide.is_enough(depths)
  require every depth in depths { chosen.has(position(stack, depth)) }
  claim fewest.is_enough(chosen, stack, patches, cited)

  prove every at in cited { chosen.has(at) } by {
    prove at < stack.planes.size and slide.has_plane(stack.planes[at].depth)
    prove depths.has(stack.planes[at].depth)
    prove position(stack, stack.planes[at].depth) == at
  }

  prove every patch in patches {
    if stack.can_show(patch) {
      any at in chosen { stack.is_kept(at) and stack.shows(at, patch) }
    }
  } by {
    prove every at in 0..stack.planes.size {
      stack.shows(at, patch) == slide.shows(stack.planes[at].depth, patch)
    } by {
      intervals_agree(slide, stack, at, patch)
    }

    prove slide.is_marked(patch)
    prove any depth in depths { slide.shows(depth, patch) }
    prove every depth in depths {
      if slide.shows(depth, patch) {
        stack.is_kept(position(stack, depth)) and stack.shows(position(stack, depth), patch)
      }
    } by {
      shown_plane(slide, stack, depth, patch)
    }
  }
}

proof fn fewest_is_answer(
  slide: Evidence,
  stack: Stack,
  patches: [Size],
  cited: [Size],
  kept: [Size],
  plan: Plan,
) {
  require are_inputs(slide, stack, patches, cited), fewest.is_enough(kept, stack, patches, cited)
  require every other: [Size] {
    if fewest.is_enough(other, stack, patches, cited) { kept.size <= other.size }
  }

  require splits(plan, stack, kept)
  claim slide.is_answer(plan)

  depths_are_enough(slide, stack, patches, cited, kept, plan.keep)
  prove every other: [Int] {
    if slide.is_enough(other) { plan.keep.size <= other.size }
  } by {
    positions = other.map(depth => position(stack, depth))
    positions_are_enough(slide, stack, patches, cited, positions, other)
    prove kept.size <= positions.size
  }

  prove every depth in plan.keep { slide.has_plane(depth) }
  prove every depth: Int {
    plan.remove.has(depth) == (slide.has_plane(depth) and not plan.keep.has(depth))
  } by {
    prove if slide.has_plane(depth) {
      position(stack, depth) < stack.planes.size
        and stack.planes[position(stack, depth)].depth == depth
    }
  }
}

// The plan keeps the planes at these positions, and removes the others.
spec fn splits(plan: Plan, stack: Stack, kept: [Size]) -> Bool {
  plan.keep.size == kept.size
    and (every at in kept {
      at < stack.planes.size and plan.keep.has(stack.planes[at].depth)
    })
    and (every depth in plan.keep {
      any at in kept { at < stack.planes.size and stack.planes[at].depth == depth }
    })
    and (every at in 0..stack.planes.size {
      kept.has(at) or plan.remove.has(stack.planes[at].depth)
    })
    and every depth in plan.remove {
      any at in 0..stack.planes.size { not kept.has(at) and stack.planes[at].depth == depth }
    }
}
