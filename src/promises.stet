// What every route is proved to keep to, in terms of the stored rows. None of this runs.
// `State.rules` names each promise, so a route that's added later has to keep them too.
part of state

// What's in a row, whoever owns it.
pub spec fn inside<T: Copy>(row: Private<T>?) -> T? {
  stored = try row
  stored.read(private_rows.read_as(stored.owner))
}

pub spec fn State.stage_of(self, project: Str) -> Stage? { inside(@projects.row(project))?.stage }

pub spec fn State.number_of(self, project: Str) -> Int {
  inside(@projects.row(project))?.proposal else 0
}

pub spec fn State.role_of(self, project: Str, member: Str) -> Role? {
  inside(@team.row((project, member)))?.role
}

pub spec fn State.is_kept(self, plane: PlaneKey) -> Bool { @images.row(plane) is not none }

// Whether the latest proposal lists this plane for removal.
pub spec fn State.is_listed(self, plane: PlaneKey) -> Bool {
  inside(@plans.row((plane.0, plane.1))) is some(plan) and plan.remove.has(plane.2)
}

spec fn is_approval(before: State, after: State, project: Str) -> Bool {
  before.stage_of(project) == :closed and after.stage_of(project) == :archived
}

// An approval leaves a plane's scores, so a plane that loses them has been withdrawn.
spec fn is_withdrawn(before: State, after: State, plane: PlaneKey) -> Bool {
  before.scores.row(plane) is not none and after.scores.row(plane) is none
}

// A report never changes, and nor does a slide, apart from its threshold. Nor do a plane's scores
// or its image, for as long as they stay, though the same image may be given a new file.
spec fn keeps_records(before: State, after: State) -> Bool {
  slides = every key: (Text, Text) {
    if before.slides.row(key) is some(earlier) {
      after.slides.row(key) is some(later)
        and later.owner == earlier.owner
        and inside(some(earlier)) is some(was)
        and inside(some(later)) is some(now)
        and now == Slide { ..was, threshold: now.threshold }
    }
  }

  reports = every key: (Text, Text) {
    before.reports.row(key) is none or identical(after.reports.row(key), before.reports.row(key))
  }

  planes = every key: PlaneKey {
    if before.scores.row(key) is not none and not is_withdrawn(before, after, key) {
      identical(after.scores.row(key), before.scores.row(key))
    }
  }

  images = every key: PlaneKey {
    if after.is_kept(key) and (before.is_kept(key) or before.scores.row(key) is not none) {
      after.images.row(key)?.owner == before.images.row(key)?.owner
        and inside(before.images.row(key)) is some(was)
        and inside(after.images.row(key)) is some(now)
        and now.file.sha256 == was.file.sha256
        and now.format == was.format
    }
  }

  slides and reports and planes and images
}

// Unless its plane is withdrawn, an image goes when its project is approved, if the proposal listed
// it, and at no other time.
spec fn removes_as_approved(before: State, after: State) -> Bool {
  every plane: PlaneKey {
    if before.is_kept(plane) and not is_withdrawn(before, after, plane) {
      (not after.is_kept(plane))
        == (is_approval(before, after, plane.0) and before.is_listed(plane))
    }
  }
}

// Only a curator withdraws a plane, from an open project. Its image goes too, and nothing else
// changes.
spec fn withdraws_one_plane(before: State, after: State, user: Str) -> Bool {
  every plane: PlaneKey {
    if is_withdrawn(before, after, plane) {
      before.role_of(plane.0, user) == :curator
        and before.stage_of(plane.0) == :open
        and not after.is_kept(plane)
        and after.scores.differs_only_at(before.scores, plane)
        and after.images.differs_only_at(before.images, plane)
        and identical(after, State { ..before, scores: after.scores, images: after.images })
    }
  }
}

// A withdrawn plane isn't cited or named by a marked feature, and isn't the only one in which such
// a feature is sharp.
spec fn withdraws_no_evidence(before: State, after: State) -> Bool {
  every plane: PlaneKey {
    if is_withdrawn(before, after, plane) {
      stored = Evidence.of(before, plane.0, plane.1)
      not stored.is_cited(plane.2) and not stored.is_needed(plane.2)
    }
  }
}

// Only a curator changes a threshold, and it leaves every marked feature sharp that was. No other
// slide changes with it, and nor does any plane, mark or report.
spec fn changes_one_threshold(before: State, after: State, user: Str) -> Bool {
  every key: (Text, Text) {
    if before.slides.row(key) is not none
        and not identical(after.slides.row(key), before.slides.row(key)) {
      before.role_of(key.0, user) == :curator
        and inside(after.slides.row(key)) is some(slide_record)
        and Evidence.of(before, key.0, key.1).allows_threshold(slide_record.threshold)
        and after.slides.differs_only_at(before.slides, key)
        and identical(after, State {
          ..before,
          slides: after.slides,
          projects: after.projects,
          plans: after.plans,
        })
    }
  }
}

// Whether the project has the same slides, scores, marks and plans in both.
spec fn same_work(before: State, after: State, project: Str) -> Bool {
  every slide: Text {
    key = (project, slide)
    identical(after.slides.row(key), before.slides.row(key))
      and identical(after.plans.row(key), before.plans.row(key))
      and (every depth: Int {
        identical(
          after.scores.row((project, slide, depth)),
          before.scores.row((project, slide, depth)),
        )
      })
      and every id: Text {
        identical(
          after.specimens.row((project, slide, id)),
          before.specimens.row((project, slide, id)),
        )
      }
  }
}

spec fn same_reports(before: State, after: State, project: Str) -> Bool {
  every id: Text {
    identical(after.reports.row((project, id)), before.reports.row((project, id)))
  }
}

// A number never goes back, and it goes up unless its project stays closed with nothing changed.
// So no number stands for two proposals, or for one that a mark, a report or a threshold has
// overtaken.
spec fn renumbers(before: State, after: State) -> Bool {
  every project: Text {
    before.number_of(project) <= after.number_of(project)
      and if after.stage_of(project) == :closed
          and after.number_of(project) == before.number_of(project) {
            before.stage_of(project) == :closed
              and same_work(before, after, project)
              and same_reports(before, after, project)
          }
  }
}

// Only a closed project is archived, with its proposal as it stood, and it then stays that way.
spec fn archives_for_good(before: State, after: State) -> Bool {
  every project: Text {
    if before.stage_of(project) == :archived or after.stage_of(project) == :archived {
      after.stage_of(project) == :archived
        and (before.stage_of(project) == :closed or before.stage_of(project) == :archived)
        and after.number_of(project) == before.number_of(project)
        and same_work(before, after, project)
    }
  }
}

// New scores come with their image, a new plan is for a slide that exists, and a new report cites
// only planes that are kept.
spec fn adds_whole_rows(before: State, after: State) -> Bool {
  planes = every plane: PlaneKey {
    if before.scores.row(plane) is none and after.scores.row(plane) is not none {
      after.is_kept(plane)
    }
  }

  plans = every key: (Text, Text) {
    if before.plans.row(key) is none and after.plans.row(key) is not none {
      after.slides.row(key) is not none
    }
  }

  reports = every plane: PlaneKey {
    every id: Text {
      key = (plane.0, id)
      if before.reports.row(key) is none and cites(after.reports.row(key), plane.1, plane.2) {
        after.is_kept(plane)
      }
    }
  }

  planes and plans and reports
}

spec fn State.is_well_named(self, mark: (Text, Text, Text)) -> Bool {
  if inside(@specimens.row(mark)) is some(specimen) {
    every feature in specimen.features {
      Evidence.of(self, mark.0, mark.1).is_sharp_as_named(feature)
    }
  }
}

// Each feature of a new or corrected mark is sharp in any plane that it names.
spec fn names_sharp_planes(before: State, after: State) -> Bool {
  every mark: (Text, Text, Text) {
    identical(after.specimens.row(mark), before.specimens.row(mark)) or after.is_well_named(mark)
  }
}

pub spec fn State.is_planned(self, project: Str, slide: Str) -> Bool {
  inside(@plans.row((project, slide))) is some(plan)
    and Evidence.of(self, project, slide).is_answer(plan)
}

// In a closed project, a slide gets a new plan unless its evidence and its plan stay as they were.
spec fn replans(before: State, after: State) -> Bool {
  every project: Text {
    every slide: Text {
      key = (project, slide)
      if after.stage_of(project) == :closed
          and after.slides.row(key) is not none
          and has_every_image(after, project, slide) {
        after.is_planned(project, slide)
          or (before.stage_of(project) == :closed
            and identical(after.plans.row(key), before.plans.row(key))
            and Evidence.of(before, project, slide).agrees_with(Evidence.of(after, project, slide)))
      }
    }
  }
}

// Someone who isn't on a project's team changes none of its rows, unless they're creating it.
spec fn keeps_outsiders_out(before: State, after: State, user: Str) -> Bool {
  every project: Text {
    if before.projects.row(project) is not none and before.role_of(project, user) is none {
      identical(after.projects.row(project), before.projects.row(project))
        and same_work(before, after, project)
        and same_reports(before, after, project)
        and every slide: Text {
          every depth: Int {
            key = (project, slide, depth)
            identical(after.images.row(key), before.images.row(key))
          }
        }
    }
  }
}

// Only a curator closes, reopens or approves a project, changes its team, or changes another's
// mark.
spec fn needs_a_curator(before: State, after: State, user: Str) -> Bool {
  every project: Text {
    if before.projects.row(project) is not none and before.role_of(project, user) != :curator {
      same_team = every member: Text {
        identical(after.team.row((project, member)), before.team.row((project, member)))
      }

      after.stage_of(project) == before.stage_of(project) and same_team and every slide: Text {
        every id: Text {
          key = (project, slide, id)
          if inside(before.specimens.row(key)) is some(mark) and mark.marked_by != user {
            identical(after.specimens.row(key), before.specimens.row(key))
          }
        }
      }
    }
  }
}

// A mark that's gone protects nothing, and the promises above would all still hold. So none is lost
// along the way: a change that edits or removes one leaves the rest of the project's work alone.
spec fn changes_marks_singly(before: State, after: State) -> Bool {
  every mark: (Text, Text, Text) {
    if before.specimens.row(mark) is not none
        and not identical(after.specimens.row(mark), before.specimens.row(mark)) {
      after.specimens.differs_only_at(before.specimens, mark)
        and after.stage_of(mark.0) == before.stage_of(mark.0)
        and identical(after.team, before.team)
        and identical(after.slides, before.slides)
        and identical(after.scores, before.scores)
        and identical(after.reports, before.reports)
    }
  }
}

// ## What's true after any history of changes

// Until a project is approved, each of its planes has its image.
spec fn State.is_whole(self) -> Bool {
  every plane: PlaneKey {
    if @scores.row(plane) is not none and @stage_of(plane.0) != :archived { @is_kept(plane) }
  }
}

// A closed project has a plan for just its slides, and each is the answer for what's stored now.
spec fn State.is_up_to_date(self) -> Bool {
  every project: Text {
    every slide: Text {
      if @slides.row((project, slide)) is none {
        @plans.row((project, slide)) is none
      } else {
        @stage_of(project) != :closed or @is_planned(project, slide)
      }
    }
  }
}

// The harm to a report's reader: a plane that it cites has no image.
spec fn State.keeps_cited_planes(self) -> Bool {
  every plane: PlaneKey {
    every id: Text {
      if cites(@reports.row((plane.0, id)), plane.1, plane.2) { @is_kept(plane) }
    }
  }
}

// The harm to a specialist: a marked feature has a clear interval, and no plane of it has an image.
spec fn State.keeps_features_of(self, project: Str, slide: Str) -> Bool {
  stored = Evidence.of(self, project, slide)
  every target: Target {
    if stored.is_marked(target) and any depth: Int { stored.shows(depth, target) } {
      any depth: Int {
        stored.shows(depth, target) and @is_kept((project, slide, depth))
      }
    }
  }
}

spec fn State.keeps_features(self) -> Bool {
  every project: Text {
    every slide: Text { @keeps_features_of(project, slide) }
  }
}

spec fn State.has_named_planes(self) -> Bool {
  every mark: (Text, Text, Text) { @is_well_named(mark) }
}

spec fn State.is_valid(self) -> Bool {
  opaque
  @is_whole()
    and @is_up_to_date()
    and @keeps_cited_planes()
    and @keeps_features()
    and @has_named_planes()
}

// The harm to a specialist who named a depth: the plane that they saw is gone, and so is every
// plane that no blur separates from it.
pub proof fn named_run_is_kept(state: State, mark: (Text, Text, Text), patch: Size, named: Int) {
  spec stored = Evidence.of(state, mark.0, mark.1)
  spec target = Target { patch, depth: named }

  require state.is_valid(), stored.has_feature(mark.2, target)

  claim stored.is_sharp(named, patch) and any depth: Int {
    state.is_kept((mark.0, mark.1, depth))
      and stored.is_sharp(depth, patch)
      and stored.is_sharp_between(depth, named, patch)
  }

  prove stored.is_marked(target) and stored.shows(named, target)
}

// The harm to any specialist: their feature was sharp, and some change has left it sharp nowhere,
// so that no proposal has to keep a plane for it.
pub proof fn sharp_feature_stays_sharp(
  before: State,
  after: State,
  user: Text,
  project: Text,
  slide: Text,
  target: Target,
) {
  spec was = Evidence.of(before, project, slide)

  require keeps_records(before, after),
    withdraws_one_plane(before, after, user),
    withdraws_no_evidence(before, after),
    changes_one_threshold(before, after, user)
  require was.is_marked(target), was.is_ever_sharp(target)

  claim Evidence.of(after, project, slide).is_ever_sharp(target)
}

pub proof fn new_state_is_valid() { claim State {}.is_valid() }
