// What is in focus in a slide's planes. Here a plane is named by its position in the stack, and a
// feature by the position of its patch in a plane's scores.

// A plane is kept until its image is removed.
pub data Plane { depth: Int, scores: List<u16>, is_kept: Bool }

// Every plane that was photographed and not withdrawn, in order of depth. Leaving out those that an
// approval removed would move peaks and join separate runs, so that another grain could pass for
// the fossil.
pub data Stack { threshold: u16, planes: List<Plane> }

pub fn Stack.depth(self, at: Size) -> Int { @planes[at].depth }

pub fn Stack.kept(self) -> List<Size> {
  claim every at in result { @is_kept(at) }
  claim every at in 0..@planes.size {
    if @is_kept(at) { result.has(at) }
  }

  claim every i in 0..result.size {
    every j in i + 1..result.size { result[i] < result[j] }
  }

  List.filled_by(@planes.size, at => Size(at)).filter(at => @planes[at].is_kept)
}

// The planes from `first` through `last`.
pub data Span { first: Size, last: Size } where first <= last

pub fn Span.has(self, at: Int) -> Bool { @first <= at <= @last }

// Where a feature is clear: its sharpest plane, and the unbroken run of sharp planes around that.
pub data Clear { peak: Size, span: Span }

// The terms that the claims use. A plane or a patch that isn't there is never sharp.
pub spec fn Stack.score(self, at: Int, patch: Int) -> Int {
  if 0 <= at < @planes.size and 0 <= patch < @planes[at].scores.size {
    Int(@planes[at].scores[patch])
  } else {
    -1
  }
}

pub spec fn Stack.is_kept(self, at: Int) -> Bool { 0 <= at < @planes.size and @planes[at].is_kept }

pub spec fn Stack.is_sharp(self, at: Int, patch: Int) -> Bool { @score(at, patch) >= @threshold }

pub spec fn Stack.is_ever_sharp(self, patch: Int) -> Bool {
  any at in 0..@planes.size { @is_sharp(at, patch) }
}

// Of planes that are equally sharp, the first is the peak.
pub spec fn Stack.is_peak(self, peak: Int, patch: Int) -> Bool {
  0 <= peak < @planes.size
    and (every at in 0..@planes.size { @score(at, patch) <= @score(peak, patch) })
    and (every at in 0..peak { @score(at, patch) < @score(peak, patch) })
}

pub spec fn Stack.is_clear(self, clear: Clear, patch: Int) -> Bool {
  @is_peak(clear.peak, patch)
    and clear.span.first <= clear.peak <= clear.span.last
    and clear.span.last < @planes.size
    and (every at in clear.span.first..=clear.span.last { @is_sharp(at, patch) })
    and not @is_sharp(clear.span.first - 1, patch)
    and not @is_sharp(clear.span.last + 1, patch)
}

// A plane shows a feature only inside its clear interval. Another sharp run is some other object.
pub spec fn Stack.shows(self, at: Int, patch: Int) -> Bool {
  any clear: Clear {
    @is_clear(clear, patch) and clear.span.first <= at <= clear.span.last
  }
}

pub spec fn Stack.can_show(self, patch: Int) -> Bool {
  any at in 0..@planes.size { @is_kept(at) and @shows(at, patch) }
}

// Returns none if the patch is sharp in no plane.
pub fn Stack.clear(self, patch: Size) -> Clear? {
  claim (result is not none) == @is_ever_sharp(patch)
  claim if result is some(clear) { @is_clear(clear, patch) }
  claim every at: Int {
    @shows(at, patch) == (result is some(clear) and clear.span.first <= at <= clear.span.last)
  }

  curve = @planes.map(plane => plane.scores[patch])
  peak = try curve.find_max_by(score => score)
  if curve[peak] < @threshold { return none }

  var first = peak, last = peak
  while first > 0 and curve[first - 1] >= @threshold { first -= 1 }
  while last + 1 < curve.size and curve[last + 1] >= @threshold { last += 1 }
  Clear { peak, span: Span { first, last } }
}

// The positions, in `patches`, of the features that this plane shows.
pub fn Stack.shown_in(self, at: Size, patches: [Size]) -> List<Int> {
  claim every i: Int {
    result.has(i) == (0 <= i < patches.size and @shows(at, patches[i]))
  }

  List
    .filled_by(patches.size, i => i)
    .filter(i => @clear(patches[i]) is some(clear) and clear.span.has(at))
}

pub spec fn Stack.shown_count(self, at: Int, patches: [Size]) -> Int {
  claim (result > 0) == any patch in patches { @shows(at, patch) }

  patches.count(patch => @shows(at, patch))
}

spec fn Stack.total_score(self, at: Int, patches: [Size]) -> Int {
  patches.sum(patch => @score(at, patch))
}

// The best plane is the kept one that shows the most features. Ties go to the highest total score,
// and then to the lowest depth.
pub spec fn Stack.is_best(self, best: Int, patches: [Size]) -> Bool {
  @is_kept(best) and every at in 0..@planes.size {
    if @is_kept(at) {
      shown = @shown_count(best, patches) - @shown_count(at, patches)
      score = @total_score(best, patches) - @total_score(at, patches)
      shown > 0 or (shown == 0 and (score > 0 or (score == 0 and best <= at)))
    }
  }
}

// The clear intervals of those features that have one.
pub fn Stack.intervals(self, patches: [Size]) -> List<Span> {
  claim every at: Int {
    result.count(span => span.first <= at <= span.last) == @shown_count(at, patches)
  }

  var spans = List<Span>()
  for patch in patches {
    if @clear(patch) is some(clear) { spans.push(clear.span) }
  }

  spans
}

// How well a plane shows a specimen: first how many of its clear intervals the plane lies in, and
// then the total score of all its features.
fn Stack.quality(self, at: Size, spans: [Span], patches: [Size]) -> (Int, Int) {
  claim result.0 == spans.count(span => span.first <= at <= span.last)
  claim result.1 == @total_score(at, patches)

  (spans.count(span => span.has(at)), patches.sum(patch => Int(@planes[at].scores[patch])))
}

// The best focus plane for a specimen whose features lie in these patches.
pub fn Stack.best(self, patches: [Size]) -> Size? {
  claim (result is not none) == any at in 0..@planes.size { @is_kept(at) }
  claim if result is some(best) { @is_best(best, patches) }

  // The harm: the best plane is of some other object, though the specimen could be shown.
  claim if result is some(best) and any patch in patches { @can_show(patch) } {
    any patch in patches { @shows(best, patch) }
  }

  spans = @intervals(patches)
  @kept().max_by(at => @quality(at, spans, patches))
}
