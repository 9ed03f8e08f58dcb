// The routes for slides.
import error
import json { Json }
import server/http { Created, Reply, Request, Response, SignedIn }
import server/private_rows { Private }
import server/verbs { Verbs }
import ./access { Viewer }
import ./evidence { Evidence }
import ./focus { Stack, Target }
import ./paging { Page, Wanted }
import ./plans
import ./quotas
import ./state { database, GridSize, inside, Name, Slide, State }

pub fn add_routes(edit router: http.Router<Text>) {
  router.write("POST /projects/:project/slides", create)
  router.read("GET /projects/:project/slides", list)
  router.read("GET /projects/:project/slides/:slide", show)
  router.with(plans.slow, group => {
    group.write("PUT /projects/:project/slides/:slide/threshold", correct)
  })
}

data NewSlide is Json { name: Name, columns: GridSize, rows: GridSize, threshold: u16 }
data SlideView is Json { id: Text, name: Text, columns: Int, rows: Int, threshold: u16 }

fn view(id: Str, slide: Slide) -> SlideView {
  Slide { name, columns, rows, threshold } = slide
  SlideView { id, name, columns, rows, threshold }
}

fn create(caller: SignedIn<Text>, request: Request, project: Str, new: NewSlide) -> Response {
  database.write(request, caller, (state, tx) => {
    access.writer_for(state, tx, project).project(state).check_stage([:open])
    used = state.slides.count_under(project)
    quotas.check_room(used, quotas.slides_per_project, "The project has too many slides.")

    id = tx.new_id()
    NewSlide { name, columns, rows, threshold } = new
    slide = Slide { name, columns, rows, threshold }
    state.slides.insert((project, id), Private(project, slide))
    Created(view(id, slide)).respond()
  })
}

fn list(caller: SignedIn<Text>, request: Request, project: Str, wanted: Wanted) -> Page<SlideView> {
  database.read(request, state => {
    viewer = access.viewer_for(state, caller, project)
    slides = state.slides.all().under(project)
    page = slides.page(wanted.from, wanted.limit, ((_, id), row) => view(id, viewer.open(row)))
    Page { items: page.items, next: page.next }
  })
}

fn show(caller: SignedIn<Text>, request: Request, project: Str, slide: Str) -> SlideView {
  database.read(
    request,
    state => view(slide, access.viewer_for(state, caller, project).slide(state, slide)),
  )
}

data Correction is Json { threshold: u16 }

fn correct(
  caller: SignedIn<Text>,
  request: Request,
  project: Str,
  slide: Str,
  correction: Correction,
) -> Response {
  claim before set_threshold(_, _, _, _, threshold) { threshold == correction.threshold }

  database.write(request, caller, (state, tx) => {
    viewer = access.writer_for(state, tx, project)
    set_threshold(edit state, viewer, project, slide, correction.threshold)
    plans.recalculate(edit state, viewer, project, [slide])
    http.json_of(200, view(slide, viewer.slide(state, slide)))
  })
}

fn set_threshold(edit state: State, viewer: Viewer, project: Str, slide: Str, threshold: u16) {
  proved require viewer.is_for(project)
  spec stored = Evidence.of(old state, project, slide)
  claim succeeds
    == (viewer.is_curator()
      and (old state).stage_of(project) != :archived
      and stored.grid is not none
      and stored.allows_threshold(threshold))
  claim if succeeds and stored.grid is some(grid) {
    state.slides.row((project, slide))?.owner == project
      and inside(state.slides.row((project, slide))) == Slide { ..grid, threshold }
  }

  claim state.slides.differs_only_at((old state).slides, (project, slide))
  claim identical(state, State { ..old state, slides: state.slides })
  claim if fails { identical(state, old state) }

  viewer.check_curator()
  viewer.project(state).check_stage([:open, :closed])
  grid = viewer.slide(state, slide)
  check_features_stay_sharp(state, viewer, project, slide, threshold)
  state.slides.put((project, slide), Private(project, Slide { ..grid, threshold }))
}

// Fails with 409 if this threshold would take away a marked feature's clear interval, since an
// approval could then remove every plane that shows it.
fn check_features_stay_sharp(
  state: State,
  viewer: Viewer,
  project: Str,
  slide: Str,
  threshold: u16,
) {
  proved require viewer.is_for(project)
  spec stored = Evidence.of(state, project, slide)
  claim succeeds == (stored.grid is not none and stored.allows_threshold(threshold))

  now = viewer.stack(state, slide)
  later = Stack { ..now, threshold }
  prove stored.with_threshold(threshold).has_stack(later)
  prove every target: Target {
    now.is_ever_sharp(target) == stored.is_ever_sharp(target)
      and later.is_ever_sharp(target) == stored.with_threshold(threshold).is_ever_sharp(target)
  } by {
    evidence.sharpness_agrees(stored, now, target)
    evidence.sharpness_agrees(stored.with_threshold(threshold), later, target)
  }

  targets = plans.marked_targets(state, viewer, project, slide)
  for done, target in targets {
    invariant every seen in targets[..done] {
      if now.is_ever_sharp(seen) { later.is_ever_sharp(seen) }
    }

    if later.clear(target) is none and now.clear(target) is not none {
      columns = viewer.slide(state, slide).columns
      (column, row) = (target.patch % columns, target.patch / columns)
      fail error.conflict(
        "A marked feature at column {column}, row {row} would no longer be sharp.",
        code: "not_sharp",
      )
    }
  }
}
