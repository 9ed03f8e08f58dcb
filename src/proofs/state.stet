// Why a change that keeps the promises leaves the State valid.
part of state

proof fn stays_whole(before: State, after: State) {
  require keeps_records(before, after), removes_as_approved(before, after)
  require archives_for_good(before, after), adds_whole_rows(before, after), before.is_whole()
  claim after.is_whole()
}

proof fn stays_up_to_date(before: State, after: State) {
  require keeps_records(before, after), adds_whole_rows(before, after), replans(before, after)
  require before.is_up_to_date(), after.is_whole()
  claim after.is_up_to_date()

  prove every project: Text {
    every slide: Text {
      if after.stage_of(project) == :closed and after.slides.row((project, slide)) is not none {
        after.is_planned(project, slide)
      }
    }
  } by {
    prove has_every_image(after, project, slide)
    if not after.is_planned(project, slide) {
      prove before.is_planned(project, slide)
      if inside(before.plans.row((project, slide))) is some(plan) {
        evidence.same_answers(
          Evidence.of(before, project, slide),
          Evidence.of(after, project, slide),
          plan,
        )
      }
    }
  }
}

// An up-to-date plan lists no cited plane.
proof fn listed_is_uncited(state: State, plane: PlaneKey, id: Text) {
  require state.is_up_to_date(), state.stage_of(plane.0) == :closed, state.is_listed(plane)
  claim not cites(state.reports.row((plane.0, id)), plane.1, plane.2)

  prove state.is_planned(plane.0, plane.1)
  prove not Evidence.of(state, plane.0, plane.1).is_cited(plane.2)
}

proof fn cited_planes_stay(before: State, after: State) {
  require keeps_records(before, after),
    removes_as_approved(before, after),
    adds_whole_rows(before, after)
  require before.is_up_to_date(), before.keeps_cited_planes()
  claim after.keeps_cited_planes()

  prove every plane: PlaneKey {
    every id: Text {
      if cites(after.reports.row((plane.0, id)), plane.1, plane.2) { after.is_kept(plane) }
    }
  } by {
    if before.stage_of(plane.0) == :closed and before.is_listed(plane) {
      listed_is_uncited(before, plane, id)
    }
  }
}

proof fn features_stay(before: State, after: State, project: Text, slide: Text) {
  require removes_as_approved(before, after), archives_for_good(before, after), after.is_whole()
  require before.is_whole(), before.is_up_to_date(), before.keeps_features_of(project, slide)
  claim after.keeps_features_of(project, slide)

  was = Evidence.of(before, project, slide)
  now = Evidence.of(after, project, slide)
  prove every patch: Size {
    every depth: Int {
      if now.shows(depth, patch) { now.has_plane(depth) }
    }
  }

  if after.stage_of(project) != :archived {
    prove every depth: Int {
      if now.has_plane(depth) { after.is_kept((project, slide, depth)) }
    }
  } else {
    prove same_work(before, after, project)
    prove was.has_same_focus(now)
    evidence.same_features(was, now)
    if before.stage_of(project) == :archived {
      prove every depth: Int {
        if before.is_kept((project, slide, depth)) { after.is_kept((project, slide, depth)) }
      }
    } else if inside(before.plans.row((project, slide))) is some(plan) {
      prove was.is_answer(plan)
      prove was.is_enough(plan.keep)
      prove every depth in plan.keep { was.has_plane(depth) and not plan.remove.has(depth) }
      prove every depth in plan.keep { after.is_kept((project, slide, depth)) }
    } else {
      prove was.grid is none
      prove every patch: Size { not was.is_marked(patch) }
    }
  }
}

proof fn stays_valid(before: State, after: State) {
  claim if before.is_valid()
      and keeps_records(before, after)
      and removes_as_approved(before, after)
      and archives_for_good(before, after)
      and adds_whole_rows(before, after)
      and replans(before, after) {
    after.is_valid()
  } by {
    stays_whole(before, after)
    stays_up_to_date(before, after)
    cited_planes_stay(before, after)
    prove every project: Text {
      every slide: Text { after.keeps_features_of(project, slide) }
    } by {
      features_stay(before, after, project, slide)
    }
  }
}
