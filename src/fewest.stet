// Finds the fewest planes that keep a set of features clear.
import ./focus { Clear, Span, Stack }

spec fn hits(picks: [Size], span: Span) -> Bool {
  any at in picks { span.first <= at <= span.last }
}

spec fn hits_all(picks: [Size], spans: [Span]) -> Bool {
  every span in spans { hits(picks, span) }
}

pub spec fn is_rising(picks: [Size]) -> Bool {
  every i in 1..picks.size { picks[i - 1] < picks[i] }
}

spec fn are_apart(spans: [Span]) -> Bool {
  every i in 1..spans.size { spans[i - 1].last < spans[i].first }
}

// Spans that don't overlap need a pick each.
proof fn one_each(spans: [Span], picks: [Size], end: Int) {
  require are_apart(spans), hits_all(picks, spans)
  require spans.size == 0 or spans[spans.size - 1].last < end
  claim spans.size <= picks.count(at => at < end)

  if spans.last() is some(span) { one_each(spans[..spans.size - 1], picks, span.first) }
}

// Returns the fewest planes that include one from every span. `merit` has a number for each plane.
//
// The span that ends first needs a plane, and every span that has begun by then can share it. Those
// spans may have several planes in common. The usual choice is the last, where one of them is only
// just sharp, so this takes the one with the most merit.
fn pierce(spans: [Span], merit: [Int]) -> List<Size> {
  claim hits_all(result, spans)
  claim is_rising(result) and every at in result { at < merit.size }
  claim every other: [Size] {
    if hits_all(other, spans) { result.size <= other.size }
  }

  var picks = List<Size>(), left = copy spans
  spec var anchors: List<Span> = []
  loop {
    // Each pick is made for one span, its anchor. No two anchors overlap, so fewer picks won't do.
    invariant anchors.size == picks.size and are_apart(anchors) and is_rising(picks)
    invariant every span in anchors { spans.has(span) }
    invariant every span in left { spans.has(span) }
    invariant every span in spans { left.has(span) or hits(picks, span) }
    invariant picks.size == 0 or picks[picks.size - 1] <= anchors[picks.size - 1].last
    invariant picks.size == 0 or every span in left { anchors[picks.size - 1].last < span.first }

    anchor = left.min_by(span => span.last) else break
    end = anchor.last
    sharing = left.filter(span => span.first <= end)
    start = (sharing.max_by(span => span.first) else panic("the anchor is among them")).first
    best = merit[start..end + 1].find_max_by(it => it) else panic("they have a plane in common")
    picks.push(start + best)
    spec anchors += [anchor]
    left.retain(span => span.first > end)
  }

  // Every position is below 1 << 57, so this counts all of the other picks.
  prove every other: [Size] {
    if hits_all(other, spans) { picks.size <= other.size }
  } by {
    if hits_all(other, spans) { one_each(anchors, other, 1 << 57) }
  }

  picks
}

// A feature's patch, and the planes in which it's clear.
data Need { patch: Size, span: Span }

// For each plane, the total score of the features that are clear in it.
fn merits(stack: Stack, needs: [Need]) -> List<Int> {
  claim result.size == stack.planes.size

  var merit = List.filled(stack.planes.size, 0)
  for need in needs {
    Need { patch, span } = need
    for at in span.first..=span.last { merit[at] += stack.planes[at].scores[patch] }
  }

  merit
}

// Whether `kept` has each pinned plane, and a plane from each feature's clear interval.
spec fn is_enough(kept: [Size], stack: Stack, patches: [Size], pinned: [Size]) -> Bool {
  (every at in pinned { kept.has(at) }) and every patch in patches {
    every clear: Clear {
      if stack.is_clear(clear, patch) { hits(kept, clear.span) }
    }
  }
}

// Returns the fewest planes that keep the features in these patches clear and include `pinned`.
pub fn planes(stack: Stack, patches: [Size], pinned: [Size]) -> List<Size> {
  claim is_rising(result) and every at in result { at < stack.planes.size }
  claim is_enough(result, stack, patches, pinned)
  claim every other: [Size] {
    if is_enough(other, stack, patches, pinned) { result.size <= other.size }
  }

  // The harm, however the intervals are drawn: no feature loses its last sharp plane.
  claim every patch in patches {
    if stack.is_ever_sharp(patch) {
      any at in result { stack.is_sharp(at, patch) }
    }
  }

  // A feature that a pinned plane serves has no say in the choice of the others.
  needs = patches
    .filter_map(patch => Need { patch, span: (try stack.clear(patch)).span })
    .filter(need => not pinned.any(at => need.span.has(at)))
  spans = needs.map(need => need.span) + pinned.map(at => Span { first: at, last: at })
  pierce(spans, merits(stack, needs))
}
