// What is in focus in a slide's planes. Here a plane is named by its position in the stack, and a
// patch by its position in a plane's scores.

// A plane is kept until its image is removed.
pub data Plane { depth: Int, scores: List<u16>, is_kept: Bool }

// Every plane that was photographed and not withdrawn, in order of depth. Leaving out those that an
// approval removed would move peaks and join separate runs, so that another grain could pass for
// the fossil.
pub data Stack { threshold: u16, planes: List<Plane> }

pub fn Stack.depth(self, at: Size) -> Int { @planes[at].depth }

pub fn Stack.kept(self) -> List<Size> {
  claim every at in result { @is_kept(at) }
  claim every at in 0..@planes.size {
    if @is_kept(at) { result.has(at) }
  }

  claim every i in 0..result.size {
    every j in i + 1..result.size { result[i] < result[j] }
  }

  List.filled_by(@planes.size, at => Size(at)).filter(at => @planes[at].is_kept)
}

// The planes from `first` through `last`.
pub data Span { first: Size, last: Size } where first <= last

pub fn Span.has(self, at: Int) -> Bool { @first <= at <= @last }

// A feature's patch, and the depth at which it was seen, if its mark names one.
pub data Target { patch: Size, depth: Int? }

// A whole unbroken run of planes in which a patch is sharp, and the sharpest of them.
pub data Clear { peak: Size, span: Span }

// The terms that the claims use. A plane or a patch that isn't there is never sharp.
pub spec fn Stack.score(self, at: Int, patch: Int) -> Int {
  if 0 <= at < @planes.size and 0 <= patch < @planes[at].scores.size {
    Int(@planes[at].scores[patch])
  } else {
    -1
  }
}

pub spec fn Stack.is_kept(self, at: Int) -> Bool { 0 <= at < @planes.size and @planes[at].is_kept }

pub spec fn Stack.is_sharp(self, at: Int, patch: Int) -> Bool { @score(at, patch) >= @threshold }

pub spec fn Stack.is_at_depth(self, at: Int, depth: Int) -> Bool {
  0 <= at < @planes.size
    and @planes[at].depth == depth
    and every earlier in 0..at { @planes[earlier].depth != depth }
}

// Whether the feature is sharp in the plane that it names, or in any plane if it names none.
pub spec fn Stack.is_ever_sharp(self, target: Target) -> Bool {
  any at in 0..@planes.size {
    @is_sharp(at, target.patch) and if target.depth is some(depth) { @is_at_depth(at, depth) }
  }
}

// Of planes that are equally sharp, the first is the peak.
pub spec fn Stack.is_peak(self, peak: Int, patch: Int) -> Bool {
  0 <= peak < @planes.size
    and (every at in 0..@planes.size { @score(at, patch) <= @score(peak, patch) })
    and (every at in 0..peak { @score(at, patch) < @score(peak, patch) })
}

// The plane that says which run is the feature's: the one that it names, or else its patch's peak.
pub spec fn Stack.is_anchor(self, at: Int, target: Target) -> Bool {
  if target.depth is some(depth) { @is_at_depth(at, depth) } else { @is_peak(at, target.patch) }
}

pub spec fn Stack.is_run(self, span: Span, patch: Int) -> Bool {
  span.last < @planes.size
    and (every at in span.first..=span.last { @is_sharp(at, patch) })
    and not @is_sharp(span.first - 1, patch)
    and not @is_sharp(span.last + 1, patch)
}

pub spec fn Stack.is_run_with_peak(self, run: Clear, patch: Int) -> Bool {
  @is_run(run.span, patch)
    and run.span.first <= run.peak <= run.span.last
    and (every at in run.span.first..=run.span.last {
      @score(at, patch) <= @score(run.peak, patch)
    })
    and (every at in run.span.first..run.peak { @score(at, patch) < @score(run.peak, patch) })
}

// A feature's clear interval is the run that its anchor lies in.
pub spec fn Stack.is_interval(self, span: Span, target: Target) -> Bool {
  @is_run(span, target.patch) and any at in span.first..=span.last { @is_anchor(at, target) }
}

// A plane shows a feature only inside its clear interval. Another sharp run is some other object.
pub spec fn Stack.shows(self, at: Int, target: Target) -> Bool {
  any span: Span { @is_interval(span, target) and span.first <= at <= span.last }
}

pub spec fn Stack.can_show(self, target: Target) -> Bool {
  any at in 0..@planes.size { @is_kept(at) and @shows(at, target) }
}

// Returns the feature's clear interval, or none if it's never sharp.
pub fn Stack.clear(self, target: Target) -> Clear? {
  claim (result is not none) == @is_ever_sharp(target)
  claim if result is some(clear) {
    @is_interval(clear.span, target) and @is_run_with_peak(clear, target.patch)
  }

  claim if result is some(clear) and target.depth is none { @is_peak(clear.peak, target.patch) }
  claim every at: Int {
    @shows(at, target) == (result is some(clear) and clear.span.first <= at <= clear.span.last)
  }

  curve = @curve(target.patch)
  if target.depth is some(depth) {
    named = try @planes.find_where(plane => plane.depth == depth)
    return with_peak(curve, try run_around(curve, @threshold, named))
  }

  peak = try curve.find_max_by(score => score)
  Clear { peak, span: try run_around(curve, @threshold, peak) }
}

// The highest threshold at which the feature has a clear interval, which is its anchor's score.
pub fn Stack.anchor_score(self, target: Target) -> u16? {
  claim every threshold: u16 {
    Stack { ..self, threshold }.is_ever_sharp(target)
      == (result is some(score) and threshold <= score)
  }

  depth = target.depth else return @curve(target.patch).max()
  named = try @planes.find_where(plane => plane.depth == depth)
  @planes[named].scores[target.patch]
}

// The patch's score in each plane. A copy is faster to search than the planes are.
fn Stack.curve(self, patch: Size) -> List<u16> { @planes.map(plane => plane.scores[patch]) }

// Returns none if the patch isn't sharp in this plane.
fn run_around(curve: [u16], threshold: u16, at: Size) -> Span? {
  claim (result is not none) == (at < curve.size and curve[at] >= threshold)
  claim if result is some(span) {
    span.first <= at <= span.last < curve.size
      and (every i in span.first..=span.last { curve[i] >= threshold })
      and (span.first == 0 or curve[span.first - 1] < threshold)
      and (span.last + 1 == curve.size or curve[span.last + 1] < threshold)
  }

  if curve[at] < threshold { return none }

  var first = at, last = at
  while first > 0 and curve[first - 1] >= threshold { first -= 1 }
  while last + 1 < curve.size and curve[last + 1] >= threshold { last += 1 }
  Span { first, last }
}

fn with_peak(curve: [u16], span: Span) -> Clear {
  sharpest = curve[span.first..span.last + 1].find_max_by(score => score)
  Clear { peak: span.first + (sharpest else panic("a run has a plane")), span }
}

// All of a patch's runs, in order of depth.
pub fn Stack.runs(self, patch: Size) -> List<Clear> {
  claim every run in result { @is_run_with_peak(run, patch) }
  claim every i in 1..result.size { result[i - 1].span.last < result[i].span.first }
  claim every at in 0..@planes.size {
    if @is_sharp(at, patch) {
      any run in result { run.span.first <= at <= run.span.last }
    }
  }

  curve = @curve(patch)
  var runs = List<Clear>(), next: Size = 0
  while next < @planes.size {
    invariant every run in runs { @is_run_with_peak(run, patch) and run.span.last < next }

    // The runs so far are in order.
    invariant every i in 1..runs.size { runs[i - 1].span.last < runs[i].span.first }

    // They cover each sharp plane that has been passed.
    invariant every at in 0..next {
      if @is_sharp(at, patch) {
        any run in runs { run.span.first <= at <= run.span.last }
      }
    }

    if run_around(curve, @threshold, next) is some(span) {
      runs.push(with_peak(curve, span))
      next = span.last
    }

    next += 1
  }

  runs
}

// The positions, in `targets`, of the features that this plane shows.
pub fn Stack.shown_in(self, at: Size, targets: [Target]) -> List<Int> {
  claim every i: Int {
    result.has(i) == (0 <= i < targets.size and @shows(at, targets[i]))
  }

  List
    .filled_by(targets.size, i => i)
    .filter(i => @clear(targets[i]) is some(clear) and clear.span.has(at))
}

pub spec fn Stack.shown_count(self, at: Int, targets: [Target]) -> Int {
  claim (result > 0) == any target in targets { @shows(at, target) }

  targets.count(target => @shows(at, target))
}

spec fn Stack.total_score(self, at: Int, targets: [Target]) -> Int {
  targets.sum(target => @score(at, target.patch))
}

// The best plane is the kept one that shows the most features. Ties go to the highest total score,
// and then to the lowest depth.
pub spec fn Stack.is_best(self, best: Int, targets: [Target]) -> Bool {
  @is_kept(best) and every at in 0..@planes.size {
    if @is_kept(at) {
      shown = @shown_count(best, targets) - @shown_count(at, targets)
      score = @total_score(best, targets) - @total_score(at, targets)
      shown > 0 or (shown == 0 and (score > 0 or (score == 0 and best <= at)))
    }
  }
}

// The clear intervals of those features that have one.
pub fn Stack.intervals(self, targets: [Target]) -> List<Span> {
  claim every at: Int {
    result.count(span => span.first <= at <= span.last) == @shown_count(at, targets)
  }

  var spans = List<Span>()
  for target in targets {
    if @clear(target) is some(clear) { spans.push(clear.span) }
  }

  spans
}

// How well a plane shows a specimen: first how many of its clear intervals the plane lies in, and
// then the total score of all its features.
fn Stack.quality(self, at: Size, spans: [Span], targets: [Target]) -> (Int, Int) {
  claim result.0 == spans.count(span => span.first <= at <= span.last)
  claim result.1 == @total_score(at, targets)

  (spans.count(span => span.has(at)), targets.sum(target => Int(@planes[at].scores[target.patch])))
}

// The best focus plane for a specimen that has these features.
pub fn Stack.best(self, targets: [Target]) -> Size? {
  claim (result is not none) == any at in 0..@planes.size { @is_kept(at) }
  claim if result is some(best) { @is_best(best, targets) }

  // The harm: the best plane is of some other object, though the specimen could be shown.
  claim if result is some(best) and any target in targets { @can_show(target) } {
    any target in targets { @shows(best, target) }
  }

  spans = @intervals(targets)
  @kept().max_by(at => @quality(at, spans, targets))
}
