// The routes that close a project, which makes its proposal, and that reopen it.
import error
import server/http { Request, Response, SignedIn }
import server/private_rows { Private }
import server/verbs { Verbs }
import ./access { Viewer }
import ./plans
import ./proposals
import ./state { database, Stage, State }

pub fn add_routes(edit router: http.Router<Text>) {
  router.with(plans.route_cpu_limit, group => {
    group.write("POST /projects/:project/close", close)
    group.write("POST /projects/:project/reopen", reopen)
  })
}

pub fn move_stage(edit state: State, viewer: Viewer, project: Str, from: Stage, to: Stage) {
  proved require viewer.is_for(project)
  claim succeeds == (viewer.is_curator() and (old state).stage_of(project) == from)
  claim identical(state, State { ..old state, projects: state.projects })
  claim state.projects.differs_only_at((old state).projects, project)
  claim every other: Text {
    state.number_of(other) == (old state).number_of(other)
      and state.stage_of(other)
        == if succeeds and other == project { some(to) } else { (old state).stage_of(other) }
  }

  viewer.check_curator()
  var row = viewer.project(state)
  row.check_stage([from])
  row.stage = to
  state.projects.put(project, Private(project, row))
}

fn slides_of(state: State, project: Str) -> List<Text> {
  claim every slide: Text {
    result.has(slide) == (state.slides.row((project, slide)) is not none)
  }

  state.slides.keys_in(:under(project)).map(key => key.1)
}

fn close(caller: SignedIn<Text>, request: Request, project: Str) -> Response {
  database.write(request, caller, (state, tx) => {
    viewer = access.writer_for(state, tx, project)
    move_stage(edit state, viewer, project, from: :open, to: :closed)
    plans.recalculate(edit state, viewer, project, slides_of(state, project))
    tx.allow_when_full()  // An open project can only give room back by way of a proposal.
    proposals.respond(proposals.view(state, viewer, project), edit tx)
  }) catch error.Error { code: "already_done", .. } {
    http.json_of(200, proposals.show(caller, request, project))
  }
}

fn reopen(caller: SignedIn<Text>, request: Request, project: Str) -> Response {
  database.write(request, caller, (state, tx) => {
    viewer = access.writer_for(state, tx, project)
    move_stage(edit state, viewer, project, from: :closed, to: :open)
    _ = state.plans.remove_range(:under(project))
    http.empty(204)
  })
}
