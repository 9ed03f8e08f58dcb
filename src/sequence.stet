// Chooses a short focus sequence for reviewing one specimen.
import ./fewest
import ./focus { Stack }

// Returns up to `length` kept planes, in order of depth. The best plane and one that shows each
// feature always come first, even if they take more than that. The rest are spread over the planes
// that show some feature.
pub fn frames(stack: Stack, patches: [Size], length: Int) -> List<Size> {
  claim every at in result { stack.is_kept(at) }
  claim if stack.best(patches) is some(best) { result.has(best) }
  claim every patch in patches {
    if stack.can_show(patch) {
      any at in result { stack.shows(at, patch) }
    }
  }

  // The harm: a reviewer is given a frame of some other object, though the specimen could be shown.
  claim if any patch in patches { stack.can_show(patch) } {
    every at in result {
      any patch in patches { stack.shows(at, patch) }
    }
  }

  best = stack.best(patches) else return []
  var chosen = fewest.planes(stack, patches, pinned: [best])
  spans = stack.intervals(patches)
  var spare = stack.kept().filter(at => not chosen.has(at) and spans.any(span => span.has(at)))

  prove every at in spare { stack.shown_count(at, patches) > 0 }
  while chosen.size < length {
    invariant every at in spare { stack.is_kept(at) }
    invariant every at in spare {
      any patch in patches { stack.shows(at, patch) }
    }

    farthest = spare.find_max_by(at => distance_to_nearest(stack, at, chosen)) else break
    chosen.push(spare.remove(farthest))
  }

  chosen.sorted()
}

fn distance_to_nearest(stack: Stack, at: Size, chosen: [Size]) -> Int {
  distances = chosen.map(other => (stack.depth(other) - stack.depth(at)).abs())
  distances.min() else panic("the best plane is among them")
}
