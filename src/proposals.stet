// The routes that close a project, show which planes it would keep, and remove the rest.
import error
import json { Json }
import server/http { Request, Response, SignedIn }
import server/private_rows { Private }
import server/verbs { Verbs }
import ./access { Viewer }
import ./plans
import ./state { database, Plan, Stage, State }

pub fn add_routes(edit router: http.Router<Text>) {
  router.read("GET /projects/:project/proposal", show)
  router.with(plans.slow, group => {
    group.write("POST /projects/:project/close", close)
    group.write("POST /projects/:project/reopen", reopen)
    group.write("POST /projects/:project/approve", approve)
  })
}

data PlanView {
  slide: Text,
  name: Text,
  keep: List<Int>,
  remove: List<Int>,
  features: Int,
  never_sharp: Int,
}

data ProposalView is Json {
  number: Int,
  stage: Stage,
  keeps: Int,
  removes: Int,
  slides: List<PlanView>,
}

fn view(state: State, viewer: Viewer, project: Str) -> ProposalView {
  current = viewer.project(state)
  var slides = List<PlanView>()
  for row in state.plans.all().under(project) {
    slide = row.key().1
    Plan { keep, remove, features, never_sharp } = viewer.open(row.value())
    name = viewer.slide(state, slide).name
    slides.push(PlanView { slide, name, keep, remove, features, never_sharp })
  }

  ProposalView {
    number: current.proposal,
    stage: current.stage,
    keeps: slides.sum(plan => plan.keep.size),
    removes: slides.sum(plan => plan.remove.size),
    slides,
  }
}

fn show(caller: SignedIn<Text>, request: Request, project: Str) -> ProposalView {
  database.read(request, state => {
    viewer = access.viewer_for(state, caller, project)
    if viewer.project(state).stage is :open {
      fail error.new(404, "An open project has no proposal.", code: "project_open")
    }

    view(state, viewer, project)
  })
}

fn move_stage(edit state: State, viewer: Viewer, project: Str, from: Stage, to: Stage) {
  viewer.check_curator()
  var row = viewer.project(state)
  row.check_stage([from])
  row.stage = to
  state.projects.put(project, Private(project, row))
}

fn close(caller: SignedIn<Text>, request: Request, project: Str) -> Response {
  database.write(request, caller, (state, _) => {
    viewer = access.viewer_for(state, caller, project)
    move_stage(edit state, viewer, project, from: :open, to: :closed)
    slides = state.slides.all().under(project).map(row => row.key().1)
    plans.recalculate(edit state, viewer, project, slides)
    http.json_of(200, view(state, viewer, project))
  })
}

fn reopen(caller: SignedIn<Text>, request: Request, project: Str) -> Response {
  database.write(request, caller, (state, _) => {
    viewer = access.viewer_for(state, caller, project)
    move_stage(edit state, viewer, project, from: :closed, to: :open)
    _ = state.plans.remove_range(:under(project))
    http.empty(204)
  })
}

data Approval is Json { proposal: Int }

// The number is checked in the same change that removes the images, so no mark can come between.
fn approve(caller: SignedIn<Text>, request: Request, project: Str, approval: Approval) -> Response {
  database.write(request, caller, (state, tx) => {
    viewer = access.viewer_for(state, caller, project)
    move_stage(edit state, viewer, project, from: :closed, to: :archived)
    if approval.proposal != viewer.project(state).proposal {
      fail error.conflict(
        "That isn't the latest proposal. Review it again.",
        code: "stale_proposal",
      )
    }

    approved = view(state, viewer, project)
    for plan in approved.slides {
      for depth in plan.remove { state.images.remove((project, plan.slide, depth)) }
    }

    tx.allow_when_full()  // This is how a full disk gets its room back.
    http.json_of(200, approved)
  })
}
