// The routes that close a project, and show which planes it would keep.
import error
import json { Json }
import server/http { Request, Response, SignedIn }
import server/private_rows { Private }
import server/verbs { Verbs }
import ./access { Viewer }
import ./plans
import ./state { database, Plan, Stage, State }

pub fn add_routes(edit router: http.Router<Text>) {
  router.read("GET /projects/:project/proposal", show)
  router.with(plans.slow, group => {
    group.write("POST /projects/:project/close", close)
    group.write("POST /projects/:project/reopen", reopen)
  })
}

data PlanView {
  slide: Text,
  name: Text,
  keep: List<Int>,
  remove: List<Int>,
  features: Int,
  never_sharp: Int,
}

data ProposalView is Json {
  number: Int,
  stage: Stage,
  keeps: Int,
  removes: Int,
  slides: List<PlanView>,
}

fn view(state: State, viewer: Viewer, project: Str) -> ProposalView {
  current = viewer.project(state)
  var slides = List<PlanView>()
  for row in state.plans.all().under(project) {
    slide = row.key().1
    Plan { keep, remove, features, never_sharp } = viewer.open(row.value())
    name = viewer.slide(state, slide).name
    slides.push(PlanView { slide, name, keep, remove, features, never_sharp })
  }

  ProposalView {
    number: current.proposal,
    stage: current.stage,
    keeps: slides.sum(plan => plan.keep.size),
    removes: slides.sum(plan => plan.remove.size),
    slides,
  }
}

fn show(caller: SignedIn<Text>, request: Request, project: Str) -> ProposalView {
  database.read(request, state => {
    viewer = access.viewer_for(state, caller, project)
    if viewer.project(state).stage is :open {
      fail error.new(404, "An open project has no proposal.", code: "project_open")
    }

    view(state, viewer, project)
  })
}

fn move_stage(edit state: State, viewer: Viewer, project: Str, from: Stage, to: Stage) {
  viewer.check_curator()
  var row = viewer.project(state)
  row.check_stage([from])
  row.stage = to
  state.projects.put(project, Private(project, row))
}

fn close(caller: SignedIn<Text>, request: Request, project: Str) -> Response {
  database.write(request, caller, (state, _) => {
    viewer = access.viewer_for(state, caller, project)
    move_stage(edit state, viewer, project, from: :open, to: :closed)
    slides = state.slides.all().under(project).map(row => row.key().1)
    plans.recalculate(edit state, viewer, project, slides)
    http.json_of(200, view(state, viewer, project))
  })
}

fn reopen(caller: SignedIn<Text>, request: Request, project: Str) -> Response {
  database.write(request, caller, (state, _) => {
    viewer = access.viewer_for(state, caller, project)
    move_stage(edit state, viewer, project, from: :closed, to: :open)
    _ = state.plans.remove_range(:under(project))
    http.empty(204)
  })
}
