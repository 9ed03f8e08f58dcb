// The routes for marking specimens, and for seeing where they're in focus.
import error
import json { Json }
import server/http { Created, Reply, Request, Response, SignedIn }
import server/private_rows { Private }
import server/verbs { Verbs }
import ./access { Viewer }
import ./evidence { Evidence }
import ./focus { Clear, Stack }
import ./paging { Page, Wanted }
import ./planes
import ./plans
import ./quotas
import ./sequence
import ./state { database, Feature, Features, inside, Name, Slide, Specimen, State }

pub fn add_routes(edit router: http.Router<Text>) {
  router.with(plans.route_cpu_limit, group => {
    group.write("POST /projects/:project/slides/:slide/specimens", create)
    group.write("DELETE /projects/:project/slides/:slide/specimens/:id", withdraw)
    group.write("PUT /projects/:project/slides/:slide/specimens/:id/features/:position", correct)
  })

  router.read("GET /projects/:project/slides/:slide/specimens", list)
  router.read("GET /projects/:project/slides/:slide/specimens/:id", show)
  router.stream("GET /projects/:project/slides/:slide/specimens/:id/best", show_best)
  router.read("GET /projects/:project/slides/:slide/specimens/:id/sequence", show_sequence)
}

pub data ClearView { from: Int, to: Int, peak: Int }
data FeatureView { name: Text, column: Int, row: Int, depth: Int?, clear: ClearView? }
data SpecimenView { id: Text, taxon: Text, best_depth: Int?, features: List<FeatureView> }
FeatureView is Json { writes_null = true }
SpecimenView is Json { writes_null = true }

pub fn clear_view(stack: Stack, clear: Clear) -> ClearView {
  ClearView {
    from: stack.depth(clear.span.first),
    to: stack.depth(clear.span.last),
    peak: stack.depth(clear.peak),
  }
}

// A slide and its planes.
data Loaded { slide_record: Slide, stack: Stack }

fn load(state: State, viewer: Viewer, slide: Str) -> Loaded {
  Loaded { slide_record: viewer.slide(state, slide), stack: viewer.stack(state, slide) }
}

fn Loaded.feature_view(self, feature: Feature) -> FeatureView {
  clear = @stack.clear(@slide_record.target_of(feature)).map(found => clear_view(@stack, found))
  Feature { name, column, row, depth } = feature
  FeatureView { name, column, row, depth, clear }
}

fn Loaded.view(self, id: Str, specimen: Specimen) -> SpecimenView {
  SpecimenView {
    id,
    taxon: specimen.taxon,
    best_depth: @stack.best(@slide_record.targets_of(specimen)).map(at => @stack.depth(at)),
    features: specimen.features.map(feature => @feature_view(feature)),
  }
}

// Fails with 409 unless each feature that names a depth is sharp in a plane there.
fn check_depths(state: State, viewer: Viewer, project: Str, slide: Str, features: [Feature]) {
  proved require viewer.is_for(project)
  spec stored = Evidence.of(state, project, slide)
  claim succeeds
    == (stored.slide_record is not none
      and every feature in features { stored.is_sharp_as_named(feature) })

  slide_record = viewer.slide(state, slide)
  var are_sharp = true
  for feature in features {
    depth = feature.depth else continue
    scores = state.scores.read((project, slide, depth), row => viewer.open(row))
      else fail error.conflict("A feature's depth has no plane.", code: "no_such_plane")
    if scores[slide_record.patch_of(feature)] < slide_record.threshold { are_sharp = false }
  }

  // A missing plane is the first refusal, even if it's a later feature's.
  if not are_sharp {
    fail error.conflict("A feature isn't sharp at its depth.", code: "not_sharp")
  }
}

data NewSpecimen is Json { taxon: Name, features: Features }

fn create(
  caller: SignedIn<Text>,
  request: Request,
  project: Str,
  slide: Str,
  new: NewSpecimen,
) -> Response {
  database.write(request, caller, (state, tx) => {
    viewer = access.writer_for(state, tx, project)
    viewer.project(state).check_stage([:open, :closed])
    slide_record = viewer.slide(state, slide)
    fits = new.features.all(
      feature => feature.column < slide_record.columns and feature.row < slide_record.rows
    )
    error.check(fits, "A feature is outside the slide's grid.", code: "outside_grid")

    on_slide = state.specimens.count_under((project, slide))
    quotas.check_room(on_slide, quotas.specimens_per_slide, "The slide has too many specimens.")
    in_project = state.specimens.count_under(project)
    quotas.check_room(
      in_project,
      quotas.specimens_per_project,
      "The project has too many specimens.",
    )

    check_depths(state, viewer, project, slide, new.features)

    id = tx.new_id()
    specimen = Specimen { taxon: new.taxon, features: new.features, marked_by: tx.user_id }
    state.specimens.insert((project, slide, id), Private(project, specimen))
    plans.recalculate(edit state, viewer, project, [slide])
    Created(load(state, viewer, slide).view(id, specimen)).respond()
  })
}

fn list(
  caller: SignedIn<Text>,
  request: Request,
  project: Str,
  slide: Str,
  wanted: Wanted,
) -> Page<SpecimenView> {
  database.read(request, state => {
    viewer = access.viewer_for(state, caller, project)
    loaded = load(state, viewer, slide)
    specimens = state.specimens.all().under((project, slide))
    page = specimens.page(
      wanted.from,
      wanted.limit,
      ((_, _, id), row) => loaded.view(id, viewer.open(row)),
    )
    Page { items: page.items, next: page.next }
  })
}

fn show(
  caller: SignedIn<Text>,
  request: Request,
  project: Str,
  slide: Str,
  id: Str,
) -> SpecimenView {
  database.read(request, state => {
    viewer = access.viewer_for(state, caller, project)
    load(state, viewer, slide).view(id, viewer.specimen(state, slide, id))
  })
}

fn withdraw(
  caller: SignedIn<Text>,
  request: Request,
  project: Str,
  slide: Str,
  id: Str,
) -> Response {
  database.write(request, caller, (state, tx) => {
    viewer = access.writer_for(state, tx, project)
    viewer.check_may_change(viewer.specimen(state, slide, id))
    viewer.project(state).check_stage([:open, :closed])
    state.specimens.remove((project, slide, id))
    plans.recalculate(edit state, viewer, project, [slide])
    http.empty(204)
  })
}

// The depth has to be sent, and null clears it.
data Correction is Json { depth: Int?? }

// The position is any Int, so that one out of range is refused in the same order as any other.
fn correct(
  caller: SignedIn<Text>,
  request: Request,
  project: Str,
  slide: Str,
  id: Str,
  position: Int,
  correction: Correction,
) -> Response {
  depth = error.check_field("depth", correction.depth, "is needed, and may be null")
  database.write(request, caller, (state, tx) => {
    viewer = access.writer_for(state, tx, project)
    set_depth(edit state, viewer, project, slide, id, position, depth)
    plans.recalculate(edit state, viewer, project, [slide])

    // A specimen can be thousands of times the size of this request, so it isn't stored for a
    // retry.
    tx.mark_response_secret()
    http.json_of(200, load(state, viewer, slide).view(id, viewer.specimen(state, slide, id)))
  }) catch error.Error { code: "already_done", .. } {
    http.json_of(200, show(caller, request, project, slide, id))
  }
}

// What feature `i` should be, once the one at `position` has been given this depth.
spec fn corrected(mark: Specimen, i: Int, position: Int, depth: Int?) -> Feature {
  require 0 <= i < mark.features.size

  if i == position { Feature { ..mark.features[i], depth } } else { mark.features[i] }
}

fn set_depth(
  edit state: State,
  viewer: Viewer,
  project: Str,
  slide: Str,
  id: Str,
  position: Int,
  depth: Int?,
) {
  proved require viewer.is_for(project)
  spec stored = Evidence.of(old state, project, slide)
  spec before = inside((old state).specimens.row((project, slide, id)))
  claim succeeds
    == (before is some(mark)
      and (viewer.is_curator() or viewer.is_member(mark.marked_by))
      and (old state).stage_of(project) != :archived
      and stored.slide_record is not none
      and 0 <= position < mark.features.size
      and every i in 0..mark.features.size {
        stored.is_sharp_as_named(corrected(mark, i, position, depth))
      })

  claim if succeeds and before is some(mark) {
    inside(state.specimens.row((project, slide, id))) is some(saved)
      and saved.taxon == mark.taxon
      and saved.marked_by == mark.marked_by
      and saved.features.size == mark.features.size
      and every i in 0..mark.features.size {
        saved.features[i] == corrected(mark, i, position, depth)
      }
  }

  claim state.specimens.differs_only_at((old state).specimens, (project, slide, id))
  claim identical(state, State { ..old state, specimens: state.specimens })

  var specimen = viewer.specimen(state, slide, id)
  viewer.check_may_change(specimen)
  viewer.project(state).check_stage([:open, :closed])
  if not (0 <= position < specimen.features.size) { fail error.not_found() }

  specimen.features[position].depth = depth
  check_depths(state, viewer, project, slide, specimen.features)
  state.specimens.put((project, slide, id), Private(project, specimen))
}

fn show_best(
  caller: SignedIn<Text>,
  edit out: http.Stream,
  request: Request,
  project: Str,
  slide: Str,
  id: Str,
) {
  planes.send_image(request, edit out, state => {
    viewer = access.viewer_for(state, caller, project)
    targets = viewer.slide(state, slide).targets_of(viewer.specimen(state, slide, id))
    stack = viewer.stack(state, slide)
    best =
      stack.best(targets) else fail error.new(404, "The slide has no planes.", code: "no_planes")
    viewer.image(state, slide, stack.depth(best))
  })
}

type FrameCount = Int where 1 <= it <= 32
data WantedSequence is http.Query { frames: FrameCount = 5 }

// `sharp` has the positions, in the specimen's list, of the features that this frame shows.
data FrameView { depth: Int, image: Text, sharp: List<Int> }
data SequenceView is Json { frames: List<FrameView> }

fn show_sequence(
  caller: SignedIn<Text>,
  request: Request,
  project: Str,
  slide: Str,
  id: Str,
  wanted: WantedSequence,
) -> SequenceView {
  database.read(request, state => {
    viewer = access.viewer_for(state, caller, project)
    targets = viewer.slide(state, slide).targets_of(viewer.specimen(state, slide, id))
    stack = viewer.stack(state, slide)
    frames = sequence.frames(stack, targets, wanted.frames).map(at => FrameView {
      depth: stack.depth(at),
      image: "/projects/{project}/slides/{slide}/planes/{stack.depth(at)}/image",
      sharp: stack.shown_in(at, targets),
    })

    SequenceView { frames }
  })
}
