// The terms that swaps.stet is proved in, and why its answer is one that no swap improves.
part of fewest

spec fn are_fewest(picks: [Size], spans: [Span]) -> Bool {
  hits_all(picks, spans) and every other: [Size] {
    if hits_all(other, spans) { picks.size <= other.size }
  }
}

// Each of the fewest picks is some span's only one.
proof fn has_own_span(picks: [Size], spans: [Span], i: Size) {
  require are_fewest(picks, spans), i < picks.size
  claim any span in spans { span.has(picks[i]) and not hits(picks.without(i), span) }

  prove not hits_all(picks.without(i), spans)
}

spec fn Need.score(self, at: Int, stack: Stack) -> Int {
  if @span.first <= at <= @span.last { stack.score(at, @target.patch) } else { 0 }
}

// The feature's highest score in any of the picks.
spec fn Need.top(self, picks: [Size], stack: Stack) -> Int {
  claim result >= 0 and every at in picks { @score(at, stack) <= result }
  claim result == 0 or any at in picks { @score(at, stack) == result }

  at = picks.last() else return 0
  max(@score(at, stack), @top(picks[..picks.size - 1], stack))
}

spec fn Sharpest.is_among(self, picks: [Size], stack: Stack, need: Need) -> Bool {
  (every at in picks { need.score(at, stack) <= @score })
    and (@score == 0 or (@at is some(at) and picks.has(at) and need.score(at, stack) == @score))
}

spec fn are_sharpest(sharpest: [Sharpest], picks: [Size], stack: Stack, needs: [Need]) -> Bool {
  sharpest.size == needs.size
    and every j in 0..needs.size { sharpest[j].is_among(picks, stack, needs[j]) }
}

// What one more plane adds to the total of the others.
spec fn added(at: Int, others: [Size], stack: Stack, needs: [Need]) -> Int {
  needs.sum(need => max(need.score(at, stack) - need.top(others, stack), 0))
}

// No plane that can stand in for pick `i` adds more than it does.
spec fn is_settled(i: Int, picks: [Size], stack: Stack, needs: [Need], spans: [Span]) -> Bool {
  opaque
  0 <= i < picks.size and every at: Size {
    if stack.is_kept(at) and hits_all(picks.with_item_at(i, at), spans) {
      added(at, picks.without(i), stack, needs) <= added(picks[i], picks.without(i), stack, needs)
    }
  }
}

spec fn are_kept(picks: [Size], stack: Stack) -> Bool {
  every at in picks { stack.is_kept(at) }
}

// Whichever kept planes are chosen, these Needs add up as the features do.
spec fn have_same_totals(needs: [Need], stack: Stack, targets: [Target]) -> Bool {
  every chosen: [Size] {
    if are_kept(chosen, stack) {
      total(chosen, stack, targets) == needs.sum(need => need.top(chosen, stack))
    }
  }
}

// The total is that of the other picks, and what pick `i` adds.
proof fn total_splits(picks: [Size], i: Size, stack: Stack, needs: [Need]) {
  require i < picks.size

  spec others = picks.without(i)
  claim needs.sum(need => need.top(picks, stack))
    == needs.sum(need => need.top(others, stack)) + added(picks[i], others, stack, needs)

  if needs.size > 0 { total_splits(picks, i, stack, needs[..needs.size - 1]) }
}

proof fn swap_gains_nothing(
  picks: [Size],
  i: Size,
  at: Size,
  stack: Stack,
  targets: [Target],
  needs: [Need],
  spans: [Span],
) {
  require i < picks.size, are_kept(picks, stack), have_same_totals(needs, stack, targets)
  require is_settled(i, picks, stack, needs, spans)

  spec swapped = picks.with_item_at(i, at)
  claim if stack.is_kept(at) and hits_all(swapped, spans) {
    total(swapped, stack, targets) <= total(picks, stack, targets)
  }

  total_splits(picks, i, stack, needs)
  total_splits(swapped, i, stack, needs)
}
