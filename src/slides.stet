// The routes for slides.
part proofs/slides

import error
import json { Json }
import server/http { Created, Reply, Request, Response, SignedIn }
import server/private_rows { Private }
import server/verbs { Verbs }
import ./access { Viewer }
import ./evidence { Evidence }
import ./focus { Stack, Target }
import ./paging { Page, Wanted }
import ./plans
import ./quotas
import ./state { database, Feature, GridSize, inside, Name, Slide, State }

pub fn add_routes(edit router: http.Router<Text>) {
  router.write("POST /projects/:project/slides", create)
  router.read("GET /projects/:project/slides", list)
  router.read("GET /projects/:project/slides/:slide", show)
  router.with(plans.route_cpu_limit, group => {
    group.write("PUT /projects/:project/slides/:slide/threshold", change_threshold)
  })
}

data NewSlide is Json { name: Name, columns: GridSize, rows: GridSize, threshold: u16 }
data SlideView is Json { id: Text, name: Text, columns: Int, rows: Int, threshold: u16 }

fn view(id: Str, slide_record: Slide) -> SlideView {
  Slide { name, columns, rows, threshold } = slide_record
  SlideView { id, name, columns, rows, threshold }
}

fn create(caller: SignedIn<Text>, request: Request, project: Str, new: NewSlide) -> Response {
  database.write(request, caller, (state, tx) => {
    access.writer_for(state, tx, project).project(state).check_stage([:open])
    used = state.slides.count_under(project)
    quotas.check_room(used, quotas.slides_per_project, "The project has too many slides.")

    id = tx.new_id()
    NewSlide { name, columns, rows, threshold } = new
    slide_record = Slide { name, columns, rows, threshold }
    state.slides.insert((project, id), Private(project, slide_record))
    Created(view(id, slide_record)).respond()
  })
}

fn list(caller: SignedIn<Text>, request: Request, project: Str, wanted: Wanted) -> Page<SlideView> {
  database.read(request, state => {
    viewer = access.viewer_for(state, caller, project)
    slides = state.slides.all().under(project)
    page = slides.page(wanted.from, wanted.limit, ((_, id), row) => view(id, viewer.open(row)))
    Page { items: page.items, next: page.next }
  })
}

fn show(caller: SignedIn<Text>, request: Request, project: Str, slide: Str) -> SlideView {
  database.read(
    request,
    state => view(slide, access.viewer_for(state, caller, project).slide(state, slide)),
  )
}

data NewThreshold is Json { threshold: u16 }

fn change_threshold(
  caller: SignedIn<Text>,
  request: Request,
  project: Str,
  slide: Str,
  new: NewThreshold,
) -> Response {
  claim before set_threshold(_, _, _, _, threshold) { threshold == new.threshold }

  database.write(request, caller, (state, tx) => {
    viewer = access.writer_for(state, tx, project)
    set_threshold(edit state, viewer, project, slide, new.threshold)
    plans.recalculate(edit state, viewer, project, [slide])
    http.json_of(200, view(slide, viewer.slide(state, slide)))
  })
}

fn set_threshold(edit state: State, viewer: Viewer, project: Str, slide: Str, threshold: u16) {
  proved require viewer.is_for(project)
  spec stored = Evidence.of(old state, project, slide)
  claim succeeds
    == (viewer.is_curator()
      and (old state).stage_of(project) != :archived
      and stored.slide_record is not none
      and stored.allows_threshold(threshold))
  claim if succeeds and stored.slide_record is some(slide_record) {
    state.slides.row((project, slide))?.owner == project
      and inside(state.slides.row((project, slide))) == Slide { ..slide_record, threshold }
  }

  claim state.slides.differs_only_at((old state).slides, (project, slide))
  claim identical(state, State { ..old state, slides: state.slides })
  claim if fails { identical(state, old state) }

  viewer.check_curator()
  viewer.project(state).check_stage([:open, :closed])
  slide_record = viewer.slide(state, slide)
  if ceiling_of(state, viewer, project, slide) is some(ceiling) and threshold > ceiling.threshold {
    fail ceiling.refusal()
  }

  state.slides.put((project, slide), Private(project, Slide { ..slide_record, threshold }))
}

// The highest threshold that a slide may have, and a marked feature that any higher one would leave
// without a clear interval. An approval could then remove every plane that shows it.
data Ceiling { threshold: u16, specimen: Text, position: Size, feature: Feature }

fn Ceiling.refusal(self) -> error.Error {
  Feature { column, row, .. } = @feature
  mark: LogLine = "feature {@position} of specimen {@specimen} at column {column}, row {row}"
  message: LogLine = "The threshold may be at most {@threshold}, or {mark} would be blurred."

  // The only text in it is a specimen's id, which is the server's own.
  error.conflict(error.any_text(message), code: "not_sharp")
}

// Whether the feature is marked as the Ceiling says, and is sharp up to just that threshold.
spec fn Ceiling.is_set_by_its_feature(self, stored: Evidence) -> Bool {
  stored.slide_record is some(slide_record)
    and inside(stored.specimens.row((stored.project, stored.slide, @specimen))) is some(mark)
    and @position < mark.features.size
    and mark.features[@position] == @feature
    and stored.is_ever_sharp(slide_record.target_of(@feature))
    and every threshold: u16 {
      stored.with_threshold(threshold).is_ever_sharp(slide_record.target_of(@feature))
        == (threshold <= @threshold)
    }
}

// Returns none if no marked feature has a clear interval.
fn ceiling_of(state: State, viewer: Viewer, project: Str, slide: Str) -> Ceiling? {
  proved require viewer.is_for(project)
  spec stored = Evidence.of(state, project, slide)
  claim succeeds == (stored.slide_record is not none)
  claim if succeeds {
    every threshold: u16 {
      stored.allows_threshold(threshold)
        == if result is some(ceiling) { threshold <= ceiling.threshold }
    }
  }

  claim if succeeds and result is some(ceiling) { ceiling.is_set_by_its_feature(stored) }

  (slide_record, stack) = (viewer.slide(state, slide), viewer.stack(state, slide))
  prove every threshold: u16 {
    every target: Target {
      Stack { ..stack, threshold }.is_ever_sharp(target)
        == stored.with_threshold(threshold).is_ever_sharp(target)
    }
  } by {
    evidence.sharpness_agrees(
      stored.with_threshold(threshold),
      Stack { ..stack, threshold },
      target,
    )
  }

  prove every target: Target { stack.is_ever_sharp(target) == stored.is_ever_sharp(target) } by {
    evidence.sharpness_agrees(stored, stack, target)
  }

  var lowest: Ceiling? = none
  for row in state.specimens.all().under((project, slide)) {
    invariant if lowest is some(ceiling) { ceiling.is_set_by_its_feature(stored) }
    invariant every id: Text {
      _rest.rows_left().has((project, slide, id)) or every target: Target {
        if stored.has_feature(id, target) { protects(lowest, stored, target) }
      }
    }

    spec before = lowest
    features = viewer.open(row.value()).features
    for position, feature in features {
      invariant if lowest is some(ceiling) { ceiling.is_set_by_its_feature(stored) }
      invariant if before is some(earlier) {
        lowest is some(ceiling) and ceiling.threshold <= earlier.threshold
      }

      invariant every seen in features[..position] {
        protects(lowest, stored, slide_record.target_of(seen))
      }

      score = stack.anchor_score(slide_record.target_of(feature)) else continue
      if score < slide_record.threshold
          or (lowest is some(ceiling) and ceiling.threshold <= score) {
        continue
      }

      lowest = Ceiling { threshold: score, specimen: row.key().2, position, feature }
    }
  }

  proof is_the_limit(lowest, stored)
  lowest
}
