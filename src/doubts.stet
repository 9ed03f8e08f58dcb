// The route that lists the features whose clear interval may be another grain's, or is missing.
import json { Json }
import server/http { Request, SignedIn }
import server/verbs { Verbs }
import ./access { Viewer }
import ./paging { Page, Wanted }
import ./specimens { ClearView, clear_view }
import ./state { database, State }

pub fn add_routes(edit router: http.Router<Text>) {
  router.read("GET /projects/:project/doubts", list)
}

data Doubt is Json { slide: Text, specimen: Text, feature: Int, runs: List<ClearView> }

// A feature's place in the list. A page can end partway through a specimen, so the store's cursors
// won't do.
data Place { slide: Text, specimen: Text, feature: Int }

fn Doubt.cursor(self) -> Text { "{@slide}.{@specimen}.{@feature}" }

// Returns none unless the cursor is for one of this project's slides.
fn place_of(cursor: Str, state: State, project: Str) -> Place? {
  [slide, specimen, feature] = cursor.split('.').list() else return none
  if not state.slides.has((project, slide)) { return none }
  Place { slide, specimen, feature: try feature.to_int() }
}

// Returns the first `count` doubts on `start`'s slide that don't come before it.
fn doubts_from(
  state: State,
  viewer: Viewer,
  project: Str,
  start: Place,
  count: Int,
) -> List<Doubt> {
  slide = start.slide
  if state.specimens.count_under((project, slide)) == 0 { return [] }

  (slide_record, stack) = (viewer.slide(state, slide), viewer.stack(state, slide))
  var doubts = List<Doubt>()
  for row in state.specimens.all().under((project, slide)).from((project, slide, start.specimen)) {
    specimen = row.key().2
    for position, feature in viewer.open(row.value()).features {
      is_earlier = specimen == start.specimen and position < start.feature
      if is_earlier or feature.depth is not none { continue }

      runs = stack.runs(slide_record.patch_of(feature)).map(run => clear_view(stack, run))
      if runs.size != 1 {
        doubts.push(Doubt { slide, specimen, feature: position, runs })
      }

      if doubts.size == count { return doubts }
    }
  }

  doubts
}

fn list(caller: SignedIn<Text>, request: Request, project: Str, wanted: Wanted) -> Page<Doubt> {
  database.read(request, state => {
    viewer = access.viewer_for(state, caller, project)
    first = place_of(wanted.from, state, project) else Place { slide: "", specimen: "", feature: 0 }
    var items = List<Doubt>()
    for (_, slide) in state.slides.all().under(project).from((project, first.slide)).keys() {
      start = if slide == first.slide { first } else { Place { slide, specimen: "", feature: 0 } }

      // One more than the page holds says where the next begins.
      items.append(doubts_from(state, viewer, project, start, wanted.limit + 1 - items.size))
      if items.size > wanted.limit { break }
    }

    next = if items.size > wanted.limit { items.pop()?.cursor() } else { none }
    Page { items, next }
  })
}
