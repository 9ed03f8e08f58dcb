// The routes for a slide's focus planes. A plane is named by its depth in nanometres.
import error
import json { Json }
import multipart
import server/attachments
import server/http { Request, Response, SignedIn }
import server/marks
import server/private_rows { Private }
import server/rules
import server/verbs { Verbs }
import ./access { Viewer }
import ./evidence { Evidence }
import ./focus { Target }
import ./image_files
import ./image_format { ImageFormat }
import ./plans
import ./quotas
import ./state { database, Depth, Image, PlaneKey, Slide, State }

pub fn add_routes(edit router: http.Router<Text>) {
  router.with(http.Options { max_body: quotas.upload_bytes, time_limit: 5m }, group => {
    group.write("PUT /projects/:project/slides/:slide/planes/:depth", upload)
  })

  router.write("DELETE /projects/:project/slides/:slide/planes/:depth", withdraw)
  router.read("GET /projects/:project/slides/:slide/planes", list)
  router.read("GET /projects/:project/slides/:slide/planes/:depth/scores", show_scores)
  router.stream("GET /projects/:project/slides/:slide/planes/:depth/image", show_image)
}

data PlaneView is Json { depth: Int, bytes: Int, sha256: Text, cited: Bool }
data PlanesView is Json { items: List<PlaneView> }

fn view(state: State, key: PlaneKey, image: Image) -> PlaneView {
  file = image.file
  PlaneView { depth: key.2, bytes: file.blob.size, sha256: file.sha256, cited: state.is_cited(key) }
}

// The image and its scores come in one request and are saved in one change, so that no plane can
// count as sharp while it has no image.
fn upload(
  caller: SignedIn<Text>,
  request: Request,
  project: Str,
  slide: Str,
  depth: Depth,
  body: http.Later<http.Body>,
  sent: http.Later<multipart.Form>,
) -> Response {
  key = (copy project, copy slide, Int(depth))
  destination = database.read(
    request,
    state => Destination.of(state, access.viewer_for(state, caller, project), key),
  )

  // This comes before the form is parsed, which takes memory too.
  if destination.takes_new_plane { quotas.check_memory_for_plane(body.read().bytes.size) }
  form = sent.read()
  scores = scores_in(form, destination.slide_record)
  (content, format) = picture_in(form)
  lost_image = destination.lost_image()

  attachments.create_many(
    rules.caller(caller),
    project,
    database.upload_folder(),
    [content],
    database,
    (state, tx, files) => {
      viewer = access.writer_for(state, tx, project)
      image = Image { file: files[0], format }
      if state.scores.has(key) and state.images.has(key) {
        repeat_plane(edit state, viewer, key, scores, image, lost_image)
        http.json_of(200, view(state, key, image))
      } else {
        add_plane(edit state, viewer, key, scores, image)
        http.json_of(201, view(state, key, image))
      }
    },
  )
}

// What an upload finds at its address before its change. Another request may come between the two,
// so the change looks for itself whether the plane is new.
data Destination { slide_record: Slide, takes_new_plane: Bool, image: Image? }

fn Destination.of(state: State, viewer: Viewer, key: PlaneKey) -> Destination {
  Destination {
    slide_record: viewer.slide(state, key.1),
    takes_new_plane: viewer.project(state).stage is :open and not state.scores.has(key),
    image: state.images.get(key).map(row => viewer.open(row)),
  }
}

// The image that's on record there, if its file can't be read.
fn Destination.lost_image(self) -> Image? {
  image = try @image
  if image_files.is_readable(image) { none } else { image }
}

// Reads the scores, which are sent as a list of rows, into one list.
fn scores_in(form: multipart.Form, slide_record: Slide) -> List<u16> {
  text = error.check_field("scores", form.fields.get("scores"), "is needed, as a text field")
  rows = error.check_field(
    "scores",
    json.try_decode<List<List<u16>>>(text),
    "must be rows of whole numbers from 0 to 65535",
  )
  fits = rows.size == slide_record.rows and rows.all(row => row.size == slide_record.columns)
  error.check(fits, "The scores don't match the slide's grid.", code: "wrong_grid")
  rows.flat_map(row => row)
}

fn picture_in(form: multipart.Form) -> ([u8], ImageFormat) {
  content = error.check_field("image", form.file("image"), "is needed, as a file").content
  format = image_format.recognize(content)
    else fail error.new(415, "The image has to be a PNG, a JPEG or a TIFF.", code: "bad_type")
  (content, format)
}

fn add_plane(edit state: State, viewer: Viewer, key: PlaneKey, scores: List<u16>, image: Image) {
  (project, slide, _) = key
  viewer.project(state).check_stage([:open])
  check_room_for_plane(state, project, slide)
  state.scores.insert(key, Private(project, scores))
  state.images.insert(key, Private(project, image))
}

fn check_room_for_plane(state: State, project: Str, slide: Str) {
  on_slide = state.scores.count_under((project, slide))
  quotas.check_room(on_slide, quotas.planes_per_slide, "The slide has too many planes.")
  in_project = state.scores.count_under(project)
  quotas.check_room(in_project, quotas.planes_per_project, "The project has too many planes.")
}

// A client may send a kept plane again, if its reply or the stored file was lost. That saves
// nothing unless it mends the file, and `create_many` deletes a new file that no row refers to.
fn repeat_plane(
  edit state: State,
  viewer: Viewer,
  key: PlaneKey,
  scores: List<u16>,
  image: Image,
  lost_image: Image?,
) {
  (project, slide, depth) = key
  stored_image = viewer.image(state, slide, depth)
  stored_scores = viewer.open(state.scores.get(key) else panic("a kept plane has scores"))
  if stored_scores != scores or not stored_image.is_same_picture(image) {
    fail error.conflict("The slide has another plane at that depth.", code: "depth_taken")
  }

  // Images are equal only if they're in the same file. So this asks whether the row still has the
  // very file that couldn't be read, and not one that another upload has saved since.
  if stored_image == lost_image { state.images.put(key, Private(project, image)) }
}

// The depth is any Int, so that one out of range is refused in the same order as any missing plane.
fn withdraw(
  caller: SignedIn<Text>,
  request: Request,
  project: Str,
  slide: Str,
  depth: Int,
) -> Response {
  database.write(request, caller, (state, tx) => {
    viewer = access.writer_for(state, tx, project)
    remove_plane(edit state, viewer, project, slide, depth)
    tx.allow_when_full()  // This is how an open project gives room back.
    http.empty(204)
  })
}

// The scores go with the image, so that the plane has no more say in any clear interval.
fn remove_plane(edit state: State, viewer: Viewer, project: Str, slide: Str, depth: Int) {
  proved require viewer.is_for(project)
  spec stored = Evidence.of(old state, project, slide)
  claim succeeds
    == (viewer.is_curator()
      and (old state).stage_of(project) == :open
      and stored.slide_record is not none
      and stored.has_plane(depth)
      and not stored.is_cited(depth)
      and not stored.is_needed(depth))
  claim if succeeds {
    state.scores.row((project, slide, depth)) is none and not state.is_kept((project, slide, depth))
  }

  claim state.scores.differs_only_at((old state).scores, (project, slide, depth))
  claim state.images.differs_only_at((old state).images, (project, slide, depth))
  claim identical(state, State { ..old state, scores: state.scores, images: state.images })
  claim if fails { identical(state, old state) }

  viewer.check_curator()
  viewer.project(state).check_stage([:open])

  key = (copy project, copy slide, depth)
  if not state.scores.has(key) { fail error.not_found() }
  if state.is_cited(key) {
    fail error.conflict("A report cites this plane.", code: "plane_cited")
  }

  if is_needed(state, viewer, project, slide, depth) {
    fail error.conflict(
      "A marked feature names this plane, or is sharp in no other.",
      code: "plane_needed",
    )
  }

  state.scores.remove(key)
  state.images.remove(key)
}

// This has to work when memory is short, so it reads one plane at a time and not the whole stack.
fn is_needed(state: State, viewer: Viewer, project: Str, slide: Str, depth: Int) -> Bool {
  proved require viewer.is_for(project)
  spec stored = Evidence.of(state, project, slide)
  claim succeeds == (stored.slide_record is not none and stored.has_plane(depth))
  claim if succeeds { result == stored.is_needed(depth) }

  threshold = viewer.slide(state, slide).threshold
  own = viewer.open(error.found(state.scores.get((project, slide, depth))))
  var only_here = plans.marked_targets(state, viewer, project, slide)
  if only_here.any(target => target.depth == depth) { return true }

  only_here.retain(target => own[target.patch] >= threshold)
  for row in state.scores.all().under((project, slide)) {
    invariant every target: Target {
      only_here.has(target)
        == (stored.is_marked(target) and stored.is_sharp(depth, target.patch) and every seen: Int {
          seen == depth
            or _rest.rows_left().has((project, slide, seen))
            or not stored.is_sharp(seen, target.patch)
        })
    }

    if row.key().2 == depth { continue }
    other = viewer.open(row.value())
    only_here.retain(target => other[target.patch] < threshold)
  }

  prove every other: Int {
    if not stored.has_plane(other) {
      every target: Target { not stored.is_sharp(other, target.patch) }
    }
  }

  prove every target in only_here {
    stored.is_marked(target)
      and stored.is_sharp(depth, target.patch)
      and every other: Int { other == depth or not stored.is_sharp(other, target.patch) }
  }

  prove if only_here.size > 0 { stored.is_needed(depth) } by {
    prove stored.is_marked(only_here[0])
  }

  not only_here.is_empty()
}

fn list(caller: SignedIn<Text>, request: Request, project: Str, slide: Str) -> PlanesView {
  database.read(request, state => {
    viewer = access.viewer_for(state, caller, project)
    _ = viewer.slide(state, slide)
    images = state.images.all().under((project, slide))
    PlanesView { items: images.map(row => view(state, row.key(), viewer.open(row.value()))) }
  })
}

data ScoresView is Json { scores: List<List<u16>> }

fn show_scores(
  caller: SignedIn<Text>,
  request: Request,
  project: Str,
  slide: Str,
  depth: Depth,
) -> ScoresView {
  database.read(request, state => {
    viewer = access.viewer_for(state, caller, project)
    columns = viewer.slide(state, slide).columns
    scores = viewer.open(error.found(state.scores.get((project, slide, depth))))
    ScoresView { scores: scores.chunks(columns).map(row => copy row) }
  })
}

fn show_image(
  caller: SignedIn<Text>,
  edit out: http.Stream,
  request: Request,
  project: Str,
  slide: Str,
  depth: Depth,
) {
  send_image(
    request,
    edit out,
    state => access.viewer_for(state, caller, project).image(state, slide, depth),
  )
}

// Sends the image that `choose` picks. An approval or a withdrawal may delete its file before
// that's opened, and `choose` is then asked again. If it picks the same image, the file is really
// lost.
pub fn send_image(
  request: Request,
  edit out: http.Stream,
  choose: pure fn(State) -> Image fails error.Error allowing marks.Rows,
) {
  var failed: Image? = none
  loop {
    image = database.read(request, choose)
    return send_file(request, image, edit out) catch e {
      if e.status != 503 or out.status() != 0 or failed == image { fail e }
      failed = image
      continue
    }
  }
}

fn send_file(request: Request, image: Image, edit out: http.Stream) {
  attachments.show(request, database.upload_folder(), image.file, image.format.media_type, edit out)
}
