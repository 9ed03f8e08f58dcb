// The routes for slides.
import json { Json }
import server/http { Created, Reply, Request, Response, SignedIn }
import server/private_rows { Private }
import server/verbs { Verbs }
import ./access
import ./paging { Page, Wanted }
import ./quotas
import ./state { database, GridSize, Name, Slide }

pub fn add_routes(edit router: http.Router<Text>) {
  router.write("POST /projects/:project/slides", create)
  router.read("GET /projects/:project/slides", list)
  router.read("GET /projects/:project/slides/:slide", show)
}

data NewSlide is Json { name: Name, columns: GridSize, rows: GridSize, threshold: u16 }
data SlideView is Json { id: Text, name: Text, columns: Int, rows: Int, threshold: u16 }

fn view(id: Str, slide: Slide) -> SlideView {
  Slide { name, columns, rows, threshold } = slide
  SlideView { id, name, columns, rows, threshold }
}

fn create(caller: SignedIn<Text>, request: Request, project: Str, new: NewSlide) -> Response {
  database.write(request, caller, (state, tx) => {
    access.writer_for(state, tx, project).project(state).check_stage([:open])
    used = state.slides.count_under(project)
    quotas.check_room(used, quotas.slides_per_project, "The project has too many slides.")

    id = tx.new_id()
    NewSlide { name, columns, rows, threshold } = new
    slide = Slide { name, columns, rows, threshold }
    state.slides.insert((project, id), Private(project, slide))
    Created(view(id, slide)).respond()
  })
}

fn list(caller: SignedIn<Text>, request: Request, project: Str, wanted: Wanted) -> Page<SlideView> {
  database.read(request, state => {
    viewer = access.viewer_for(state, caller, project)
    slides = state.slides.all().under(project)
    page = slides.page(wanted.from, wanted.limit, ((_, id), row) => view(id, viewer.open(row)))
    Page { items: page.items, next: page.next }
  })
}

fn show(caller: SignedIn<Text>, request: Request, project: Str, slide: Str) -> SlideView {
  database.read(
    request,
    state => view(slide, access.viewer_for(state, caller, project).slide(state, slide)),
  )
}
