// The routes for reports. A report is permanent, and so are the planes that it cites.
import error
import json { Json }
import server/http { Created, Reply, Request, Response, SignedIn }
import server/private_rows { Private }
import server/verbs { Verbs }
import ./access { Viewer }
import ./paging { Page, Wanted }
import ./plans
import ./quotas
import ./state { Citation, Citations, database, Name, Report }

pub fn add_routes(edit router: http.Router<Text>) {
  router.with(
    plans.route_cpu_limit,
    group => group.write("POST /projects/:project/reports", create),
  )
  router.read("GET /projects/:project/reports", list)
  router.read("GET /projects/:project/reports/:id", show)
}

data NewReport is Json { title: Name, cites: Citations }
data ReportView is Json { id: Text, title: Text, cites: List<Citation> }

fn view(id: Str, report: Report) -> ReportView {
  ReportView { id, title: report.title, cites: report.cites }
}

fn slides_of(cites: [Citation]) -> List<Text> {
  claim every cited in cites { result.has(cited.slide) }

  Set.of(cites.map(cited => Text(cited.slide))).keys()
}

fn check_room_for_report(viewer: Viewer, used: Int) {
  claim succeeds == (used < if viewer.is_curator() { 1_100 } else { 1_000 })

  quotas.check_room(used, viewer.report_quota(), "The project has too many reports.")
}

fn create(caller: SignedIn<Text>, request: Request, project: Str, new: NewReport) -> Response {
  database.write(request, caller, (state, tx) => {
    viewer = access.writer_for(state, tx, project)
    check_room_for_report(viewer, used: state.reports.count_under(project))
    if not new.cites.all(cited => state.images.has((project, cited.slide, cited.depth))) {
      fail error.conflict("The project has no image of a cited plane.", code: "no_such_plane")
    }

    id = tx.new_id()
    report = Report { title: new.title, cites: new.cites, filed_by: tx.user_id }
    state.reports.insert((project, id), Private(project, report))
    plans.recalculate(edit state, viewer, project, slides_of(new.cites))
    Created(view(id, report)).respond()
  })
}

fn list(
  caller: SignedIn<Text>,
  request: Request,
  project: Str,
  wanted: Wanted,
) -> Page<ReportView> {
  database.read(request, state => {
    viewer = access.viewer_for(state, caller, project)
    reports = state.reports.all().under(project)
    page = reports.page(wanted.from, wanted.limit, ((_, id), row) => view(id, viewer.open(row)))
    Page { items: page.items, next: page.next }
  })
}

fn show(caller: SignedIn<Text>, request: Request, project: Str, id: Str) -> ReportView {
  database.read(request, state => {
    viewer = access.viewer_for(state, caller, project)
    view(id, viewer.open(error.found(state.reports.get((project, id)))))
  })
}
