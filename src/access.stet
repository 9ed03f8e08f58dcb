// Who may do what. A handler can only look inside a project's rows through a Viewer.
import error
import server/http
import server/private_rows { Private, Reader }
import server/saved_state
import ./evidence { Evidence }
import ./focus { Plane, Stack }
import ./quotas
import ./state { Image, Project, Role, Slide, Specimen, State }

// Someone on a project's team. Any of them may read all of the project.
pub check Viewer { reader: Reader, id: Text, role: Role }

pub spec fn Viewer.is_for(self, project: Str) -> Bool { @reader.owner == project }

pub spec fn Viewer.is_member(self, member: Str) -> Bool { @id == member }

pub spec fn Viewer.is_curator(self) -> Bool { @role is :curator }

// For a read. Anyone else gets 404, as if the project didn't exist.
pub fn viewer_for(state: State, caller: http.SignedIn<Text>, project: Str) -> Viewer {
  claim if succeeds {
    result.reader.owner == project and state.team.has((project, caller.id))
  }

  admit(state, caller.id, project)
}

// For a change. It goes by the user whom the change is made for, as the rules on a change do.
pub fn writer_for(state: State, tx: saved_state.Tx, project: Str) -> Viewer {
  claim if succeeds {
    result.reader.owner == project and state.role_of(project, tx.user_id) == result.role
  }

  admit(state, tx.user_id, project)
}

fn admit(state: State, member: Str, project: Str) -> Viewer {
  claim succeeds == (state.team.row((project, member))?.owner == project)

  reader = private_rows.read_as(project)
  seat = error.found(state.team.get((project, member)))
  role = error.found(seat.read(reader)).role
  Viewer { reader, id: member, role }
}

pub fn Viewer.open<T: Copy>(self, stored: Private<T>) -> T {
  stored.read(@reader) else panic("a row's key begins with the project that owns it")
}

pub fn Viewer.project(self, state: State) -> Project {
  @open(state.projects.get(@reader.owner) else panic("a team's project is never deleted"))
}

pub fn Viewer.slide(self, state: State, id: Str) -> Slide {
  @open(error.found(state.slides.get((@reader.owner, id))))
}

pub fn Viewer.image(self, state: State, slide: Str, depth: Int) -> Image {
  key = (@reader.owner, slide, depth)
  if state.images.get(key) is some(stored) { return @open(stored) }
  if not state.scores.has(key) { fail error.not_found() }
  fail error.new(410, "A curator approved removing this plane.", code: "removed")
}

pub fn Viewer.specimen(self, state: State, slide: Str, id: Str) -> Specimen {
  @open(error.found(state.specimens.get((@reader.owner, slide, id))))
}

// Every plane of the slide, including those whose images an approval has removed.
pub fn Viewer.stack(self, state: State, slide: Str) -> Stack {
  spec project = @reader.owner
  claim succeeds == (state.slides.row((project, slide)) is not none)
  claim if succeeds { Evidence.of(state, project, slide).has_stack(result) }
  claim if succeeds {
    every plane in result.planes {
      plane.is_kept == state.is_kept((project, slide, plane.depth))
    }
  }

  keys = state.scores.keys_in(:under((@reader.owner, slide)))
  planes = keys.map(key => Plane {
    depth: key.2,
    scores: state.scores.read(key, row => @open(row)) else panic("its key was just listed"),
    is_kept: state.images.has(key),
  })

  prove every i in 1..planes.size { planes[i - 1].depth < planes[i].depth }
  prove every depth: Int {
    if state.scores.row((project, slide, depth)) is not none { keys.has((project, slide, depth)) }
  }

  prove every j in 0..planes.size {
    every i in 0..j { planes[i].depth < planes[j].depth }
  }

  prove every plane in planes {
    Evidence.of(state, project, slide).scores_at(plane.depth) == plane.scores
  }

  prove every depth: Int {
    if Evidence.of(state, project, slide).has_plane(depth) {
      any plane in planes { plane.depth == depth }
    }
  }

  Stack { threshold: @slide(state, slide).threshold, planes }
}

pub fn Viewer.check_curator(self) {
  claim succeeds == (@role is :curator)

  if @role is not :curator {
    fail error.forbidden("Only a curator may do that.", code: "not_curator")
  }
}

// A report can't be withdrawn, so the last of a project's are left for its curators.
pub fn Viewer.report_quota(self) -> Int {
  extra = if @role is :curator { quotas.reports_left_for_curators } else { 0 }
  quotas.report_limit_for_specialists + extra
}

pub fn Viewer.check_may_change(self, specimen: Specimen) {
  claim succeeds == (@role is :curator or specimen.marked_by == @id)

  if @role is not :curator and specimen.marked_by != @id {
    fail error.forbidden("Only its author or a curator may change a mark.", code: "not_yours")
  }
}
