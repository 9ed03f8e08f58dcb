// The route that shows which planes a project would keep. plans.stet works that out, closing.stet
// asks for it, and approval.stet carries it out.
import error
import json { Json }
import server/http { Request, Response, SignedIn }
import server/saved_state { Tx }
import server/verbs { Verbs }
import ./access { Viewer }
import ./state { database, inside, Plan, Stage, State }

pub fn add_routes(edit router: http.Router<Text>) {
  router.read("GET /projects/:project/proposal", show)
}

pub data PlanView {
  slide: Text,
  name: Text,
  keep: List<Int>,
  remove: List<Int>,
  features: Int,
  never_sharp: Int,
}

pub data ProposalView is Json {
  number: Int,
  stage: Stage,
  keeps: Int,
  removes: Int,
  slides: List<PlanView>,
}

spec fn is_as_stored(sent: PlanView, state: State, project: Str) -> Bool {
  inside(state.plans.row((project, sent.slide))) is some(plan)
    and sent.keep == plan.keep
    and sent.remove == plan.remove
}

// What a curator reads is what an approval of its number would carry out.
pub fn view(state: State, viewer: Viewer, project: Str) -> ProposalView {
  proved require viewer.is_for(project)
  claim if succeeds { result.number == state.number_of(project) }
  claim if succeeds {
    every sent in result.slides { is_as_stored(sent, state, project) }
  }

  claim if succeeds {
    every slide: Text {
      if state.plans.row((project, slide)) is not none {
        any sent in result.slides { sent.slide == slide }
      }
    }
  }

  current = viewer.project(state)
  var slides = List<PlanView>()
  for row in state.plans.all().under(project) {
    invariant every sent in slides { is_as_stored(sent, state, project) }
    invariant every other: Text {
      if state.plans.row((project, other)) is not none {
        _rest.rows_left().has((project, other)) or any sent in slides { sent.slide == other }
      }
    }

    slide = row.key().1
    Plan { keep, remove, features, never_sharp } = viewer.open(row.value())
    name = viewer.slide(state, slide).name
    slides.push(PlanView { slide, name, keep, remove, features, never_sharp })
  }

  ProposalView {
    number: current.proposal,
    stage: current.stage,
    keeps: slides.sum(plan => plan.keep.size),
    removes: slides.sum(plan => plan.remove.size),
    slides,
  }
}

pub fn show(caller: SignedIn<Text>, request: Request, project: Str) -> ProposalView {
  database.read(request, state => {
    viewer = access.viewer_for(state, caller, project)
    if viewer.project(state).stage is :open {
      fail error.new(404, "An open project has no proposal.", code: "project_open")
    }

    view(state, viewer, project)
  })
}

// A proposal can be thousands of times the size of the request that it answers, so it isn't stored
// for a retry. That then fails with already_done, which the route answers with the latest proposal.
pub fn respond(proposal: ProposalView, edit tx: Tx) -> Response {
  tx.mark_response_secret()
  http.json_of(200, proposal)
}
