// Finds the fewest planes that keep a set of features clear. It takes two steps:
//
// 1. `starting_picks` settles how many planes are needed, and makes a first guess at sharp ones. It
//    judges each plane by itself, so a feature counts in every pick that shows it.
// 2. `sharpen`, in swaps.stet, then swaps one pick at a time while that raises the total, in which
//    a feature counts only in its sharpest pick.
//
// Both prefer sharp planes, and the first isn't a leftover. The swaps stop at a set that no single
// swap improves, and there may be several, so where they start can decide which planes are kept.
part proofs/fewest, swaps

import ./focus { Span, Stack, Target }

spec fn hits(picks: [Size], span: Span) -> Bool {
  any at in picks { span.first <= at <= span.last }
}

spec fn hits_all(picks: [Size], spans: [Span]) -> Bool {
  every span in spans { hits(picks, span) }
}

pub spec fn is_rising(picks: [Size]) -> Bool {
  every i in 1..picks.size { picks[i - 1] < picks[i] }
}

spec fn are_apart(spans: [Span]) -> Bool {
  every i in 1..spans.size { spans[i - 1].last < spans[i].first }
}

// Spans that don't overlap need a pick each.
proof fn one_each(spans: [Span], picks: [Size], end: Int) {
  require are_apart(spans), hits_all(picks, spans)
  require spans.size == 0 or spans[spans.size - 1].last < end
  claim spans.size <= picks.count(at => at < end)

  if spans.last() is some(span) { one_each(spans[..spans.size - 1], picks, span.first) }
}

// Step 1. Returns the fewest planes that include one from every span, for the swaps to start from.
// `merit` has a number for each plane.
//
// The span that ends first needs a plane, and every span that has begun by then can share it. Those
// spans may have several planes in common. The usual choice is the last, where one of them is only
// just sharp, so this starts from the one with the most merit.
fn starting_picks(spans: [Span], merit: [Int]) -> List<Size> {
  claim hits_all(result, spans)
  claim is_rising(result) and every at in result { at < merit.size }

  // Each pick lies in some span, and has no less merit than the usual choice from that span.
  claim every at in result {
    any span in spans {
      span.first <= at <= span.last < merit.size and merit[span.last] <= merit[at]
    }
  }

  claim every other: [Size] {
    if hits_all(other, spans) { result.size <= other.size }
  }

  var picks = List<Size>(), left = copy spans
  spec var witnesses: List<Span> = []
  loop {
    // Each pick is made for one span, its witness. No two of those overlap, so fewer won't do.
    invariant witnesses.size == picks.size and are_apart(witnesses) and is_rising(picks)
    invariant every span in witnesses { spans.has(span) }
    invariant every span in left { spans.has(span) }
    invariant every span in spans { left.has(span) or hits(picks, span) }
    invariant picks.size == 0 or picks[picks.size - 1] <= witnesses[picks.size - 1].last
    invariant picks.size == 0 or every span in left { witnesses[picks.size - 1].last < span.first }

    first_to_end = left.min_by(span => span.last) else break
    end = first_to_end.last
    sharing = left.filter(span => span.first <= end)
    start = (sharing.max_by(span => span.first) else panic("the first to end is among them")).first
    best = merit[start..end + 1].find_max_by(it => it) else panic("they have a plane in common")
    picks.push(start + best)
    spec witnesses += [first_to_end]
    left.retain(span => span.first > end)
  }

  // Every position is below 1 << 57, so this counts all of the other picks.
  prove every other: [Size] {
    if hits_all(other, spans) { picks.size <= other.size }
  } by {
    if hits_all(other, spans) { one_each(witnesses, other, 1 << 57) }
  }

  picks
}

// A feature, and its clear interval as far as the last plane of it that's kept.
data Need { target: Target, span: Span }

spec fn is_need(stack: Stack, need: Need) -> Bool {
  stack.is_kept(need.span.last) and every at: Int {
    if stack.is_kept(at) {
      stack.shows(at, need.target) == (need.span.first <= at <= need.span.last)
    }
  }
}

// Returns none if no kept plane shows the feature.
fn need_of(stack: Stack, target: Target) -> Need? {
  claim (result is not none) == stack.can_show(target)
  claim if result is some(need) { need.target == target and is_need(stack, need) }

  Span { first, last } = (try stack.clear(target)).span
  last_kept = try stack.planes[first..last + 1].find_last_where(plane => plane.is_kept)
  Need { target, span: Span { first, last: first + last_kept } }
}

// A Need for each feature that a kept plane shows.
fn needs_of(stack: Stack, targets: [Target]) -> List<Need> {
  claim every need in result {
    targets.has(need.target) and is_need(stack, need) and stack.can_show(need.target)
  }

  claim every target in targets {
    if stack.can_show(target) {
      any need in result { need.target == target }
    }
  }

  claim every target in targets {
    if stack.planes.all(plane => plane.is_kept) and stack.is_ever_sharp(target) {
      stack.can_show(target)
    }
  }

  claim have_same_totals(result, stack, targets)

  var needs = List<Need>()
  for target in targets {
    if need_of(stack, target) is some(need) {
      prove every chosen: [Size] {
        if are_kept(chosen, stack) { need.top(chosen, stack) == best_score(chosen, stack, target) }
      }

      needs.push(need)
    }
  }

  needs
}

// Step 1's measure, which for a kept plane is the sum of the scores of the features that are clear
// in it. A removed plane has less merit than any of those, and each span ends on a kept one, so
// it's never picked.
fn starting_merits(stack: Stack, needs: [Need]) -> List<Int> {
  claim result.size == stack.planes.size
  claim every at in 0..result.size { (result[at] >= 0) == stack.is_kept(at) }

  var merit = stack.planes.map(plane => if plane.is_kept { 0 } else { -1 })
  for need in needs {
    Need { target, span } = need
    for at in span.first..=span.last {
      if stack.planes[at].is_kept { merit[at] += stack.planes[at].scores[target.patch] }
    }
  }

  merit
}

// Whether `chosen` has each pinned plane, and a kept plane from each feature's clear interval,
// unless all of that interval has been removed.
pub spec fn is_enough(chosen: [Size], stack: Stack, targets: [Target], pinned: [Size]) -> Bool {
  (every at in pinned { chosen.has(at) }) and every target in targets {
    if stack.can_show(target) {
      any at in chosen { stack.is_kept(at) and stack.shows(at, target) }
    }
  }
}

// The feature's highest score in a chosen plane that's kept and shows it, or 0 if none does.
spec fn best_score(chosen: [Size], stack: Stack, target: Target) -> Int {
  claim result >= 0 and every at in chosen {
    if stack.is_kept(at) and stack.shows(at, target) { stack.score(at, target.patch) <= result }
  }

  claim result == 0 or any at in chosen {
    stack.is_kept(at) and stack.shows(at, target) and stack.score(at, target.patch) == result
  }

  at = chosen.last() else return 0
  own = if stack.is_kept(at) and stack.shows(at, target) {
    stack.score(at, target.patch)
  } else {
    0
  }

  max(own, best_score(chosen[..chosen.size - 1], stack, target))
}

spec fn total(chosen: [Size], stack: Stack, targets: [Target]) -> Int {
  targets.sum(target => best_score(chosen, stack, target))
}

// Returns the fewest kept planes that show these features and include `pinned`. A feature counts
// toward the total each time that it's listed.
pub fn planes(stack: Stack, targets: [Target], pinned: [Size]) -> List<Size> {
  require pinned.all(at => stack.planes[at].is_kept)
  claim is_rising(result) and every at in result { stack.is_kept(at) }
  claim is_enough(result, stack, targets, pinned)
  claim every other: [Size] {
    if is_enough(other, stack, targets, pinned) { result.size <= other.size }
  }

  // No swap of one plane for another leaves enough of them, and raises the total.
  claim every i in 0..result.size {
    every at: Size {
      swapped = result.with_item_at(i, at)
      if stack.is_kept(at) and is_enough(swapped, stack, targets, pinned) {
        total(swapped, stack, targets) <= total(result, stack, targets)
      }
    }
  }

  claim every at in result {
    pinned.has(at) or any target in targets { stack.shows(at, target) }
  }

  // The harm, however the intervals are drawn: a proposal, which is made while every plane is kept,
  // takes away a feature's last sharp plane.
  claim every target in targets {
    if stack.planes.all(plane => plane.is_kept) and stack.is_ever_sharp(target) {
      any at in result { stack.is_sharp(at, target.patch) }
    }
  }

  // A feature that a pinned plane serves needs no other, so step 1 leaves it out. It may still be
  // sharper in another, so step 2 counts it.
  all_needs = needs_of(stack, targets)
  needs = all_needs.filter(need => not pinned.any(at => need.span.has(at)))
  spans = needs.map(need => need.span) + pinned.map(at => Span { first: at, last: at })
  start = starting_picks(spans, starting_merits(stack, needs))
  picks = sharpen(stack, all_needs, spans, start)
  prove every at in pinned { picks.has(at) }
  prove every need in needs { hits(picks, need.span) }

  prove every span in spans {
    (any need in needs { need.span == span })
      or (span.first == span.last and pinned.has(span.first))
  }

  prove every other: [Size] {
    if is_enough(other, stack, targets, pinned) { hits_all(other, spans) }
  }

  prove every at in picks {
    any span in spans { span.has(at) }
  } by {
    has_own_span(picks, spans, picks.find(at) else 0)
  }

  prove every i in 0..picks.size {
    every at: Size {
      swapped = picks.with_item_at(i, at)
      if stack.is_kept(at) and hits_all(swapped, spans) {
        total(swapped, stack, targets) <= total(picks, stack, targets)
      }
    }
  } by {
    swap_gains_nothing(picks, i, at, stack, targets, all_needs, spans)
  }

  picks
}
