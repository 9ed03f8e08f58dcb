// What a slide's plan has to be, in terms of the rows that are stored for it. Only claims use this.
// It names planes by depth, and shares no definition with the code that makes plans.
import server/private_rows { Private }
import server/store
import ./focus { Stack, Target }
import ./state {
  cites, Feature, inside, Plan, PlaneKey, Report, ReportIndexes, Slide, Specimen, State,
}

// One slide, and the tables that its plan is worked out from.
pub data Evidence {
  project: Text,
  slide: Text,
  slide_record: Slide?,
  scores: store.Table<PlaneKey, Private<List<u16>>>,
  specimens: store.Table<(Text, Text, Text), Private<Specimen>>,
  reports: store.Table<(Text, Text), Private<Report>, store.InMemory, ReportIndexes>,
}

pub spec fn Evidence.of(state: State, project: Str, slide: Str) -> Evidence {
  Evidence {
    project,
    slide,
    slide_record: inside(state.slides.row((project, slide))),
    scores: state.scores,
    specimens: state.specimens,
    reports: state.reports,
  }
}

pub spec fn Evidence.scores_at(self, depth: Int) -> List<u16>? {
  inside(@scores.row((@project, @slide, depth)))
}

pub spec fn Evidence.has_plane(self, depth: Int) -> Bool { @scores_at(depth) is not none }

pub spec fn Evidence.score(self, depth: Int, patch: Size) -> Int {
  if @scores_at(depth) is some(scores) and patch < scores.size { Int(scores[patch]) } else { -1 }
}

pub spec fn Evidence.is_sharp(self, depth: Int, patch: Size) -> Bool {
  @slide_record is some(slide_record) and @score(depth, patch) >= slide_record.threshold
}

// Of planes that are equally sharp, the one with the lowest depth is the peak.
pub spec fn Evidence.is_peak(self, peak: Int, patch: Size) -> Bool {
  @has_plane(peak) and every depth: Int {
    if @has_plane(depth) {
      @score(depth, patch) < @score(peak, patch)
        or (@score(depth, patch) == @score(peak, patch) and peak <= depth)
    }
  }
}

pub spec fn Evidence.is_sharp_between(self, a: Int, b: Int, patch: Size) -> Bool {
  every depth: Int {
    if @has_plane(depth) and (a <= depth <= b or b <= depth <= a) { @is_sharp(depth, patch) }
  }
}

// The plane that the feature names, or else its patch's peak.
pub spec fn Evidence.is_anchor(self, depth: Int, target: Target) -> Bool {
  if target.depth is some(named) {
    @has_plane(depth) and depth == named
  } else {
    @is_peak(depth, target.patch)
  }
}

// A plane is in a feature's clear interval if there's no blur between it and the anchor.
pub spec fn Evidence.shows(self, depth: Int, target: Target) -> Bool {
  opaque
  @has_plane(depth) and any anchor: Int {
    @is_anchor(anchor, target) and @is_sharp_between(depth, anchor, target.patch)
  }
}

pub spec fn Evidence.has_feature(self, id: Str, target: Target) -> Bool {
  @slide_record is some(slide_record)
    and inside(@specimens.row((@project, @slide, id))) is some(specimen)
    and any feature in specimen.features {
      feature.row * slide_record.columns + feature.column == target.patch
        and feature.depth == target.depth
    }
}

// Whether the feature is sharp in a plane at the depth that it names, if it names one.
pub spec fn Evidence.is_sharp_as_named(self, feature: Feature) -> Bool {
  if feature.depth is some(depth) {
    @slide_record is some(slide_record)
      and @is_sharp(depth, feature.row * slide_record.columns + feature.column)
  }
}

// Whether the feature is sharp in the plane that it names, or in any plane if it names none.
pub spec fn Evidence.is_ever_sharp(self, target: Target) -> Bool {
  opaque
  any depth: Int {
    @is_sharp(depth, target.patch) and (target.depth is none or target.depth == depth)
  }
}

// The same slide, with another threshold.
pub spec fn Evidence.with_threshold(self, threshold: u16) -> Evidence {
  Evidence {
    ..self,
    slide_record: if @slide_record is some(slide_record) {
      some(Slide { ..slide_record, threshold })
    } else {
      none
    },
  }
}

// Whether each marked feature that's ever sharp would still be, with this threshold.
pub spec fn Evidence.allows_threshold(self, threshold: u16) -> Bool {
  opaque
  every target: Target {
    if @is_marked(target) and @is_ever_sharp(target) {
      @with_threshold(threshold).is_ever_sharp(target)
    }
  }
}

pub spec fn Evidence.is_marked(self, target: Target) -> Bool {
  opaque
  any id: Text { @has_feature(id, target) }
}

pub spec fn Evidence.is_cited(self, depth: Int) -> Bool {
  opaque
  any id: Text { cites(@reports.row((@project, id)), @slide, depth) }
}

// Whether a marked feature names this plane, or is sharp in it and in no other.
pub spec fn Evidence.is_needed(self, depth: Int) -> Bool {
  opaque
  any target: Target {
    is_only_sharp = @is_sharp(depth, target.patch)
      and every other: Int { other == depth or not @is_sharp(other, target.patch) }
    @is_marked(target) and (target.depth == depth or is_only_sharp)
  }
}

// Whether `depths` has each cited plane, and a plane of each marked feature's clear interval.
pub spec fn Evidence.is_enough(self, depths: [Int]) -> Bool {
  has_cited = every depth: Int {
    if @has_plane(depth) and @is_cited(depth) { depths.has(depth) }
  }

  has_cited and every target: Target {
    if @is_marked(target) and any depth: Int { @shows(depth, target) } {
      any depth in depths { @shows(depth, target) }
    }
  }
}

// The plan keeps as few planes as are enough, and lists all the others for removal.
pub spec fn Evidence.is_answer(self, plan: Plan) -> Bool {
  opaque
  @is_enough(plan.keep)
    and (every other: [Int] {
      if @is_enough(other) { plan.keep.size <= other.size }
    })
    and (every depth in plan.keep { @has_plane(depth) })
    and every depth: Int {
      plan.remove.has(depth) == (@has_plane(depth) and not plan.keep.has(depth))
    }
}

// Whether the stack has just this slide's planes, in order of depth.
pub spec fn Evidence.has_stack(self, stack: Stack) -> Bool {
  @slide_record is some(slide_record)
    and stack.threshold == slide_record.threshold
    and (every j in 0..stack.planes.size {
      every i in 0..j { stack.planes[i].depth < stack.planes[j].depth }
    })
    and (every plane in stack.planes { @scores_at(plane.depth) == plane.scores })
    and every depth: Int {
      if @has_plane(depth) {
        any plane in stack.planes { plane.depth == depth }
      }
    }
}

pub spec fn has_every_image(state: State, project: Str, slide: Str) -> Bool {
  every depth: Int {
    if state.scores.row((project, slide, depth)) is not none {
      state.is_kept((project, slide, depth))
    }
  }
}

// Whether the two say the same of this slide, whatever their tables have for others.
pub spec fn Evidence.agrees_with(self, other: Evidence) -> Bool {
  @has_same_focus(other) and every id: Text {
    every depth: Int {
      cites(@reports.row((@project, id)), @slide, depth)
        == cites(other.reports.row((@project, id)), @slide, depth)
    }
  }
}

// The same, apart from citations.
pub spec fn Evidence.has_same_focus(self, other: Evidence) -> Bool {
  @project == other.project
    and @slide == other.slide
    and @slide_record == other.slide_record
    and (every depth: Int {
      identical(@scores.row((@project, @slide, depth)), other.scores.row((@project, @slide, depth)))
    })
    and every id: Text {
      identical(@specimens.row((@project, @slide, id)), other.specimens.row((@project, @slide, id)))
    }
}

pub proof fn same_features(a: Evidence, b: Evidence) {
  require a.has_same_focus(b)
  claim every depth: Int { a.has_plane(depth) == b.has_plane(depth) }
  claim every target: Target { a.is_marked(target) == b.is_marked(target) }
  claim every target: Target {
    every depth: Int { a.shows(depth, target) == b.shows(depth, target) }
  }

  prove every patch: Size {
    every depth: Int { a.is_peak(depth, patch) == b.is_peak(depth, patch) }
  }

  prove every patch: Size {
    every depth: Int {
      every peak: Int {
        a.is_sharp_between(depth, peak, patch) == b.is_sharp_between(depth, peak, patch)
      }
    }
  }
}

pub proof fn same_answers(a: Evidence, b: Evidence, plan: Plan) {
  require a.agrees_with(b), a.is_answer(plan)
  claim b.is_answer(plan)

  same_features(a, b)
}

pub proof fn sharpness_agrees(stored: Evidence, stack: Stack, target: Target) {
  require stored.has_stack(stack)
  claim stack.is_ever_sharp(target) == stored.is_ever_sharp(target)
}
