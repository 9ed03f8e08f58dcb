// Chooses a short focus sequence for reviewing one specimen.
import ./fewest
import ./focus { Stack }

// Returns up to `length` planes, in order of depth. The best plane and a sharp view of each feature
// always come first, even if they take more than that. The rest are spread over the planes in which
// some feature is clear.
pub fn frames(stack: Stack, patches: [Size], length: Int) -> List<Size> {
  claim every patch in patches {
    if stack.is_ever_sharp(patch) {
      any at in result { stack.is_sharp(at, patch) }
    }
  }

  best = stack.best(patches) else return []
  var chosen = fewest.planes(stack, patches, pinned: [best])
  spans = patches.filter_map(patch => stack.clear(patch)?.span)
  all_planes = List.filled_by(stack.planes.size, at => Size(at))
  var spare = all_planes.filter(at => not chosen.has(at) and spans.any(span => span.has(at)))

  while chosen.size < length {
    farthest = spare.find_max_by(at => distance_to_nearest(stack, at, chosen)) else break
    chosen.push(spare.remove(farthest))
  }

  chosen.sorted()
}

fn distance_to_nearest(stack: Stack, at: Size, chosen: [Size]) -> Int {
  distances = chosen.map(other => (stack.depth(other) - stack.depth(at)).abs())
  distances.min() else panic("the best plane is among them")
}
