// What is in focus in a slide's planes. Here a plane is named by its position in the stack, and a
// feature by the position of its patch in a plane's scores.

pub data Plane { depth: Int, scores: List<u16> }

// The planes are in order of depth.
pub data Stack { threshold: u16, planes: List<Plane> }

pub fn Stack.depth(self, at: Size) -> Int { @planes[at].depth }

pub fn Stack.shows(self, plane: Plane, patch: Size) -> Bool { plane.scores[patch] >= @threshold }

// The planes from `first` through `last`.
pub data Span { first: Size, last: Size } where first <= last

pub fn Span.has(self, at: Int) -> Bool { @first <= at <= @last }

// Where a feature is clear: its sharpest plane, and the unbroken run of sharp planes around that.
pub data Clear { peak: Size, span: Span }

// The terms that the claims use. A plane or a patch that isn't there is never sharp.
pub spec fn Stack.score(self, at: Int, patch: Int) -> Int {
  if 0 <= at < @planes.size and 0 <= patch < @planes[at].scores.size {
    Int(@planes[at].scores[patch])
  } else {
    -1
  }
}

pub spec fn Stack.is_sharp(self, at: Int, patch: Int) -> Bool { @score(at, patch) >= @threshold }

pub spec fn Stack.is_ever_sharp(self, patch: Int) -> Bool {
  any at in 0..@planes.size { @is_sharp(at, patch) }
}

// Of planes that are equally sharp, the first is the peak.
pub spec fn Stack.is_peak(self, peak: Int, patch: Int) -> Bool {
  0 <= peak < @planes.size
    and (every at in 0..@planes.size { @score(at, patch) <= @score(peak, patch) })
    and (every at in 0..peak { @score(at, patch) < @score(peak, patch) })
}

pub spec fn Stack.is_clear(self, clear: Clear, patch: Int) -> Bool {
  @is_peak(clear.peak, patch)
    and clear.span.first <= clear.peak <= clear.span.last
    and clear.span.last < @planes.size
    and (every at in clear.span.first..=clear.span.last { @is_sharp(at, patch) })
    and not @is_sharp(clear.span.first - 1, patch)
    and not @is_sharp(clear.span.last + 1, patch)
}

// Returns none if the patch is sharp in no plane.
pub fn Stack.clear(self, patch: Size) -> Clear? {
  claim (result is not none) == @is_ever_sharp(patch)
  claim if result is some(clear) { @is_clear(clear, patch) }

  curve = @planes.map(plane => plane.scores[patch])
  peak = try curve.find_max_by(score => score)
  if curve[peak] < @threshold { return none }

  var first = peak, last = peak
  while first > 0 and curve[first - 1] >= @threshold { first -= 1 }
  while last + 1 < curve.size and curve[last + 1] >= @threshold { last += 1 }
  Clear { peak, span: Span { first, last } }
}

// How well a plane shows a specimen: first how many of its features are sharp, and then their total
// score.
fn Stack.quality(self, plane: Plane, patches: [Size]) -> (Int, Int) {
  (patches.count(patch => @shows(plane, patch)), patches.sum(patch => Int(plane.scores[patch])))
}

pub spec fn Stack.sharp_count(self, at: Int, patches: [Size]) -> Int {
  patches.count(patch => @is_sharp(at, patch))
}

pub spec fn Stack.total_score(self, at: Int, patches: [Size]) -> Int {
  patches.sum(patch => @score(at, patch))
}

// The best focus plane for a specimen whose features lie in these patches.
pub fn Stack.best(self, patches: [Size]) -> Size? {
  claim (result is none) == @planes.is_empty()
  claim if result is some(best) {
    best < @planes.size and every at in 0..@planes.size {
      @sharp_count(at, patches) < @sharp_count(best, patches)
        or (@sharp_count(at, patches) == @sharp_count(best, patches)
          and @total_score(at, patches) <= @total_score(best, patches))
    }
  }

  @planes.find_max_by(plane => @quality(plane, patches))
}
