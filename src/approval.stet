// The route that approves a proposal, which removes the images that it lists.
//
// A change can't read the disk or measure memory, so an approval has two parts. The prechecks run
// first, and save nothing. `commit_approval` then runs inside the change that removes the images.
import error
import json { Json }
import server/http { Request, Response, SignedIn }
import server/private_rows { Private }
import server/store
import server/verbs { Verbs }
import ./access { Viewer }
import ./closing
import ./image_files
import ./plans
import ./proposals
import ./quotas
import ./state { database, Image, inside, PlaneKey, State }

pub fn add_routes(edit router: http.Router<Text>) {
  // An approval may have all of a project's 256 GiB of images to read.
  router.with(http.Options { ..plans.route_cpu_limit, time_limit: 24h }, group => {
    group.write("POST /projects/:project/approve", approve)
  })
}

data Approval is Json { proposal: Int }

fn approve(caller: SignedIn<Text>, request: Request, project: Str, approval: Approval) -> Response {
  claim before commit_approval(_, _, approved_project, number, refusal) {
    number == approval.proposal
      and (refusal is not none
        or (precheck_images(project: approved_project, number: number) returned _
          and quotas.check_memory_for_approval returned _))
  }

  refusal = precheck_refusal(caller, request, project, approval.proposal)
  database.write(request, caller, (state, tx) => {
    viewer = access.writer_for(state, tx, project)
    commit_approval(edit state, viewer, project, approval.proposal, refusal)
    tx.allow_when_full()  // This is how a full disk gets its room back.
    proposals.respond(proposals.view(state, viewer, project), edit tx)
  }) catch error.Error { code: "already_done", .. } {
    http.json_of(200, proposals.show(caller, request, project))
  }
}

// Fails unless a curator gave the latest number of a closed project. Both parts ask this, the
// prechecks so that no file is read in vain, and the change because the answer may have changed.
fn check_may_approve(state: State, viewer: Viewer, project: Str, number: Int) {
  proved require viewer.is_for(project)
  claim succeeds
    == (viewer.is_curator()
      and state.stage_of(project) == :closed
      and number == state.number_of(project))

  viewer.check_curator()
  current = viewer.project(state)
  current.check_stage([:closed])
  if number != current.proposal {
    fail error.conflict("That isn't the latest proposal. Review it again.", code: "stale_proposal")
  }
}

// ## Before the change

// Returns what the prechecks found wrong, if anything. The refusal is left to the change, since
// that first answers a retry, and refuses a proposal that has been overtaken meanwhile.
fn precheck_refusal(
  caller: SignedIn<Text>,
  request: Request,
  project: Str,
  number: Int,
) -> error.Error? {
  precheck(caller, request, project, number) catch e { return e }
  none
}

fn precheck(caller: SignedIn<Text>, request: Request, project: Str, number: Int) {
  quotas.check_memory_for_approval()
  precheck_images(caller, request, project, number)
  quotas.check_memory_for_approval()  // It may have filled while the images were read.
}

// Fails unless this proposal can be approved, and each image that it keeps can be read. A number
// always stands for the same images, so the change that approves it needn't look at them again.
fn precheck_images(caller: SignedIn<Text>, request: Request, project: Str, number: Int) {
  claim if succeeds { check_may_approve(_, _, project, number) returned _ }
  claim if succeeds {
    any images_to_precheck(_, _, listed) returned found {
      listed == project and precheck_files(found) returned _
    }
  }

  images = database.read(request, state => {
    viewer = access.viewer_for(state, caller, project)
    check_may_approve(state, viewer, project, number)
    images_to_precheck(state, viewer, project)
  })

  precheck_files(images)
}

data KeptImage { slide: Text, depth: Int, image: Image }

// Each image that an approval would leave.
fn images_to_precheck(state: State, viewer: Viewer, project: Str) -> List<KeptImage> {
  proved require viewer.is_for(project)
  claim every plane: PlaneKey {
    if plane.0 == project and state.is_kept(plane) and not state.is_listed(plane) {
      any kept in result { inside(state.images.row(plane)) == kept.image }
    }
  }

  state.images.keys_in(:under(project)).filter_map(key => {
    (_, slide, depth) = key
    plan = viewer.open(state.plans.get((project, slide)) else panic("each slide has a plan"))
    if plan.remove.has(depth) { return none }
    image = viewer.open(state.images.get(key) else panic("its key was just listed"))
    KeptImage { slide, depth, image }
  })
}

fn precheck_files(images: [KeptImage]) {
  claim if succeeds {
    every kept in images { image_files.is_readable(kept.image) returned true }
  }

  for kept in images {
    if image_files.is_readable(kept.image) { continue }

    // A slide's id is the server's own text.
    message = error.any_text(
      "The image at depth {kept.depth} of slide {kept.slide} can't be read. Upload it again."
    )
    fail error.conflict(message, code: "image_lost")
  }
}

// ## Inside the change

// The number is checked in the same change that removes the images, so no mark can come between.
// `refusal` is what the prechecks found wrong.
fn commit_approval(
  edit state: State,
  viewer: Viewer,
  project: Str,
  number: Int,
  refusal: error.Error?,
) {
  proved require viewer.is_for(project)
  claim succeeds
    == (viewer.is_curator()
      and (old state).stage_of(project) == :closed
      and number == (old state).number_of(project)
      and refusal is none)
  claim if succeeds { state.stage_of(project) == :archived }

  check_may_approve(state, viewer, project, number)
  if refusal is some(e) { fail e }

  closing.move_stage(edit state, viewer, project, from: :closed, to: :archived)
  remove_listed(edit state, viewer, project)
}

fn remove_listed(edit state: State, viewer: Viewer, project: Str) {
  claim identical(state, State { ..old state, images: state.images })
  claim every plane: PlaneKey {
    if plane.0 == project and state.is_listed(plane) {
      not state.is_kept(plane)
    } else {
      identical(state.images.row(plane), (old state).images.row(plane))
    }
  }

  slides = state.plans.keys_in(:under(project))
  for done, key in slides {
    invariant every plane: PlaneKey {
      if slides[..done].has((plane.0, plane.1)) and state.is_listed(plane) {
        not state.is_kept(plane)
      } else {
        identical(state.images.row(plane), (old state).images.row(plane))
      }
    }

    plan = viewer.open(state.plans.get(key) else panic("its key was just listed"))
    remove_images(edit state.images, project, key.1, plan.remove)
  }
}

fn remove_images(
  edit images: store.Table<PlaneKey, Private<Image>>,
  project: Str,
  slide: Str,
  depths: [Int],
) {
  claim every plane: PlaneKey {
    if plane.0 == project and plane.1 == slide and depths.has(plane.2) {
      images.row(plane) is none
    } else {
      identical(images.row(plane), (old images).row(plane))
    }
  }

  for depth in depths { images.remove((project, slide, depth)) }
}
