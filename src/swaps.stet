// Step 2 of fewest.stet, which swaps the starting picks for sharper planes, one at a time, until no
// swap raises the total.
part of fewest

// The sharpest of some planes in a feature's clear interval. With none, `score` is 0.
data Sharpest { at: Size?, score: u16 }

fn Sharpest.among(picks: [Size], stack: Stack, need: Need) -> Sharpest {
  claim result.is_among(picks, stack, need)

  var sharpest = Sharpest { at: none, score: 0 }
  for at in picks { sharpest.see(at, stack, need) }
  sharpest
}

// Counts one more plane. A tie changes nothing, so that a flat curve is seldom looked over again.
fn Sharpest.see(edit self, at: Size, stack: Stack, need: Need) {
  if not need.span.has(at) { return }
  score = stack.planes[at].scores[need.target.patch]
  if score > @score { self = Sharpest { at, score } }
}

// Where pick `i` may go, which is what the spans that have no other pick have in common.
fn leeway(spans: [Span], picks: [Size], i: Size, plane_count: Size) -> Span {
  proved require is_rising(picks), i < picks.size, picks[i] < plane_count
  proved require are_fewest(picks, spans), every span in spans { span.last < plane_count }
  claim result.has(picks[i]) and result.last < plane_count
  claim every at: Size { hits_all(picks.with_item_at(i, at), spans) == result.has(at) }

  claim i == 0 or picks[i - 1] < result.first
  claim i + 1 == picks.size or result.last < picks[i + 1]

  low = if i > 0 { picks[i - 1] + 1 } else { 0 }
  high = if i + 1 < picks.size { picks[i + 1] - 1 } else { plane_count - 1 }
  var first = low, last = high
  for done, span in spans {
    invariant low <= first <= picks[i] <= last <= high
    invariant every at: Int {
      (first <= at <= last)
        == (low <= at <= high and every seen in spans[..done] {
          if low <= seen.first and seen.last <= high { seen.has(at) }
        })
    }

    if low <= span.first and span.last <= high {
      (first, last) = (max(first, span.first), min(last, span.last))
    }
  }

  proof has_own_span(picks, spans, i)
  prove every span in spans {
    hits(picks.without(i), span) == not (low <= span.first and span.last <= high)
  }

  Span { first, last }
}

// For each plane in `room`, how much it would add to the total of the picks other than `i`.
// `sharpest` has each feature's sharpest pick, so only those that lose theirs need another found.
fn gains(
  stack: Stack,
  needs: [Need],
  sharpest: [Sharpest],
  picks: [Size],
  i: Size,
  room: Span,
) -> List<Int> {
  proved require i < picks.size, are_sharpest(sharpest, picks, stack, needs)
  claim result.size == stack.planes.size
  claim every at in room.first..=room.last {
    if at < result.size { result[at] == added(at, picks.without(i), stack, needs) }
  }

  others = picks[..i] + picks[i + 1..]
  var gain = List.filled(stack.planes.size, 0)
  for j, need in needs {
    invariant every at in room.first..=room.last {
      if at < gain.size { gain[at] == added(at, others, stack, needs[..j]) }
    }

    (first, last) = (max(need.span.first, room.first), min(need.span.last, room.last))
    if first > last { continue }

    rest = if sharpest[j].at == picks[i] {
      Sharpest.among(others, stack, need)
    } else {
      sharpest[j]
    }

    spec before = gain
    for at in first..last + 1 {
      invariant gain.size == before.size and every k in 0..gain.size {
        gain[k]
          == before[k] + if first <= k < at { max(need.score(k, stack) - rest.score, 0) } else { 0 }
      }

      gain[at] += max(Int(stack.planes[at].scores[need.target.patch]) - rest.score, 0)
    }
  }

  gain
}

// Moves pick `i` to another plane, and keeps `sharpest` up to date.
fn move_pick(
  edit picks: List<Size>,
  edit sharpest: List<Sharpest>,
  stack: Stack,
  needs: [Need],
  i: Size,
  to: Size,
) {
  proved require i < picks.size, are_sharpest(sharpest, picks, stack, needs)
  claim picks == (old picks).with_item_at(i, to)
  claim are_sharpest(sharpest, picks, stack, needs)

  dropped = picks[i]
  picks[i] = to
  for j, need in needs {
    invariant sharpest.size == needs.size and every k in 0..needs.size {
      sharpest[k].is_among(if k < j { picks } else { old picks }, stack, needs[k])
    }

    if sharpest[j].at == dropped {
      sharpest[j] = Sharpest.among(picks, stack, need)
    } else {
      sharpest[j].see(to, stack, need)
    }
  }
}

// `picks` are the fewest planes that include one from every span, and so is the result. Each move
// raises the total, so this ends.
fn sharpen(stack: Stack, needs: [Need], spans: [Span], take picks: List<Size>) -> List<Size> {
  proved require is_rising(picks), are_fewest(picks, spans), every at in picks { stack.is_kept(at) }
  proved require every span in spans { span.last < stack.planes.size }
  claim is_rising(result) and are_fewest(result, spans) and every at in result { stack.is_kept(at) }
  claim every i in 0..result.size { is_settled(i, result, stack, needs, spans) }

  var sharpest = needs.map(need => Sharpest.among(picks, stack, need))
  var order = List.filled_by(picks.size, i => Size(i))
  loop {
    invariant is_rising(picks)
      and are_fewest(picks, spans)
      and every at in picks { stack.is_kept(at) }
    invariant are_sharpest(sharpest, picks, stack, needs)

    var has_moved = false
    for done, i in order {
      invariant is_rising(picks)
        and are_fewest(picks, spans)
        and every at in picks { stack.is_kept(at) }
      invariant every k: Size { order.has(k) == (k < picks.size) }
      invariant has_moved or every k in order[..done] { is_settled(k, picks, stack, needs, spans) }

      best = best_place(stack, needs, spans, sharpest, picks, i)
      if best != picks[i] {
        move_pick(edit picks, edit sharpest, stack, needs, i, best)
        has_moved = true
      }
    }

    if not has_moved { return picks }

    // One move often makes room for its neighbour's, and such a chain may run either way.
    order.reverse()
  }
}

// Returns the plane that does most for the total in place of pick `i`, which stays on a tie.
fn best_place(
  stack: Stack,
  needs: [Need],
  spans: [Span],
  sharpest: [Sharpest],
  picks: [Size],
  i: Size,
) -> Size {
  proved require is_rising(picks), are_fewest(picks, spans), i < picks.size, stack.is_kept(picks[i])
  proved require every span in spans { span.last < stack.planes.size }
  proved require are_sharpest(sharpest, picks, stack, needs)
  spec moved = picks.with_item_at(i, result)
  claim stack.is_kept(result) and is_rising(moved) and are_fewest(moved, spans)
  claim if result == picks[i] { is_settled(i, picks, stack, needs, spans) }

  var best = picks[i]
  room = leeway(spans, picks, i, stack.planes.size)
  if room.first == room.last { return best }

  gain = gains(stack, needs, sharpest, picks, i, room)
  for at in room.first..room.last + 1 {
    invariant every seen in room.first..at {
      if stack.is_kept(seen) { gain[seen] <= gain[best] }
    }

    if stack.planes[at].is_kept and gain[at] > gain[best] { best = at }
  }

  best
}
