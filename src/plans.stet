// Keeps a closed project's proposal up to date. A proposal is a number, and a plan for each slide.
part proofs/plans

import server/http
import server/private_rows { Private }
import ./access { Viewer }
import ./evidence { Evidence, has_every_image }
import ./fewest
import ./focus { Span, Stack, Target }
import ./state { Plan, State }

// For the routes that may recalculate plans, which goes over each slide several times.
pub const route_cpu_limit = http.Options { cpu: 30s }

// Each feature that's marked on the slide.
pub fn marked_targets(state: State, viewer: Viewer, project: Str, slide: Str) -> List<Target> {
  proved require viewer.is_for(project)
  spec stored = Evidence.of(state, project, slide)
  claim succeeds == (stored.slide_record is not none)
  claim if succeeds {
    every target: Target { result.has(target) == stored.is_marked(target) }
  }

  slide_record = viewer.slide(state, slide)
  var targets = List<Target>()
  for row in state.specimens.all().under((project, slide)) {
    invariant every target in targets { stored.is_marked(target) }
    invariant every id: Text {
      _rest.rows_left().has((project, slide, id)) or every target: Target {
        if stored.has_feature(id, target) { targets.has(target) }
      }
    }

    found = slide_record.targets_of(viewer.open(row.value()))
    prove every target: Target { found.has(target) == stored.has_feature(row.key().2, target) }
    targets.append(found)
  }

  targets
}

fn plan_for(state: State, viewer: Viewer, project: Str, slide: Str) -> Plan {
  proved require viewer.is_for(project)
  spec stored = Evidence.of(state, project, slide)
  claim if succeeds { stored.slide_record is not none }
  claim if succeeds and has_every_image(state, project, slide) { stored.is_answer(result) }

  stack = viewer.stack(state, slide)
  targets = marked_targets(state, viewer, project, slide)
  all_planes = List.filled_by(stack.planes.size, at => Size(at))
  cited = all_planes.filter(at => state.is_cited((project, slide, stack.depth(at))))
  prove every at: Size {
    cited.has(at) == (at < stack.planes.size and stored.is_cited(stack.planes[at].depth))
  }

  kept = fewest.planes(stack, targets, pinned: cited)

  plan = Plan {
    keep: kept.map(at => stack.depth(at)),
    remove: all_planes.filter(at => not kept.has(at)).map(at => stack.depth(at)),
    features: targets.size,
    never_sharp: targets.count(target => stack.clear(target) is none),
  }

  prove splits(plan, stack, kept)
  prove if has_every_image(state, project, slide) { stored.is_answer(plan) } by {
    fewest_is_answer(stored, stack, targets, cited, kept, plan)
  }

  plan
}

// Call this in any change to these slides' marks, citations or thresholds. If the project is
// closed, it makes a new proposal, so that the one a curator may be reading can no longer be
// approved.
pub fn recalculate(edit state: State, viewer: Viewer, project: Str, slides: [Text]) {
  proved require viewer.is_for(project)
  claim identical(state, State { ..old state, projects: state.projects, plans: state.plans })
  claim if (old state).stage_of(project) != :closed { identical(state, old state) }
  claim state.projects.differs_only_at((old state).projects, project)
  claim every other: Text { state.stage_of(other) == (old state).stage_of(other) }
  claim every other: Text {
    is_renumbered = succeeds and other == project and state.stage_of(project) == :closed
    state.number_of(other) == (old state).number_of(other) + if is_renumbered { 1 } else { 0 }
  }

  claim every key: (Text, Text) {
    if key.0 != project or not slides.has(key.1) {
      identical(state.plans.row(key), (old state).plans.row(key))
    }
  }

  claim if succeeds and state.stage_of(project) == :closed {
    every slide in slides {
      state.slides.row((project, slide)) is not none
        and (state.is_planned(project, slide) or not has_every_image(state, project, slide))
    }
  }

  var row = viewer.project(state)
  if row.stage is not :closed { return }

  for done, slide in slides {
    invariant every earlier in slides[..done] {
      state.slides.row((project, earlier)) is not none
        and (state.is_planned(project, earlier) or not has_every_image(state, project, earlier))
    }

    state.plans.put((project, slide), Private(project, plan_for(state, viewer, project, slide)))
  }

  row.proposal += 1
  state.projects.put(project, Private(project, row))
}
