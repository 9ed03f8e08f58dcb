// Why a change that keeps the promises leaves the State valid.
part of state

proof fn stays_up_to_date(before: State, after: State) {
  require keeps_records(before, after), adds_whole_rows(before, after), replans(before, after)
  require before.is_up_to_date(), after.is_whole()
  claim after.is_up_to_date()

  prove every project: Text {
    every slide: Text {
      if after.stage_of(project) == :closed and after.slides.row((project, slide)) is not none {
        after.is_planned(project, slide)
      }
    }
  } by {
    // A slide that got no new plan has the same evidence, so its old plan is still the answer.
    if not after.is_planned(project, slide) {
      if inside(before.plans.row((project, slide))) is some(plan) {
        evidence.same_answers(
          Evidence.of(before, project, slide),
          Evidence.of(after, project, slide),
          plan,
        )
      }
    }
  }
}

// A new report cites only kept planes, and no cited plane is withdrawn or is listed for removal by
// an up-to-date plan.
proof fn cited_planes_stay(before: State, after: State) {
  require keeps_records(before, after),
    removes_as_approved(before, after),
    withdraws_no_evidence(before, after),
    adds_whole_rows(before, after)
  require before.is_up_to_date(), before.keeps_cited_planes()
  claim after.keeps_cited_planes()
}

proof fn features_stay(before: State, after: State, project: Text, slide: Text) {
  require removes_as_approved(before, after), archives_for_good(before, after), after.is_whole()
  require before.is_whole(), before.is_up_to_date(), before.keeps_features_of(project, slide)
  claim after.keeps_features_of(project, slide)

  // Before approval every plane has its image. From then on the marks and the scores are fixed, and
  // the approval itself leaves what its plan keeps, which is enough for them.
  if after.stage_of(project) == :archived {
    was = Evidence.of(before, project, slide)
    evidence.same_features(was, Evidence.of(after, project, slide))
    if is_approval(before, after, project)
        and inside(before.plans.row((project, slide))) is some(plan) {
      prove was.is_answer(plan)
      prove every depth in plan.keep { after.is_kept((project, slide, depth)) }
    }
  }
}

// A mark names only sharp planes when it's saved, and none of them is then withdrawn, changed or
// blurred by a new threshold.
proof fn named_planes_stay(before: State, after: State, user: Text, mark: (Text, Text, Text)) {
  require keeps_records(before, after),
    withdraws_one_plane(before, after, user),
    changes_one_threshold(before, after, user),
    withdraws_no_evidence(before, after),
    names_sharp_planes(before, after)
  require before.is_well_named(mark)
  claim after.is_well_named(mark)

  was = Evidence.of(before, mark.0, mark.1)
  if inside(before.specimens.row(mark)) is some(specimen)
      and was.slide_record is some(slide_record) {
    prove every feature in specimen.features {
      if feature.depth is some(depth) {
        was.is_needed(depth) and Evidence.of(after, mark.0, mark.1).is_sharp_as_named(feature)
      }
    } by {
      target = Target {
        patch: feature.row * slide_record.columns + feature.column,
        depth: feature.depth,
      }

      sharp_feature_stays_sharp(before, after, user, mark.0, mark.1, target)
    }
  }
}

proof fn stays_valid(before: State, after: State, user: Text) {
  claim if before.is_valid()
      and keeps_records(before, after)
      and removes_as_approved(before, after)
      and withdraws_one_plane(before, after, user)
      and withdraws_no_evidence(before, after)
      and changes_one_threshold(before, after, user)
      and archives_for_good(before, after)
      and adds_whole_rows(before, after)
      and names_sharp_planes(before, after)
      and replans(before, after) {
    after.is_valid()
  } by {
    stays_up_to_date(before, after)
    cited_planes_stay(before, after)  // The prover can do without this, but it says why.
    prove every mark: (Text, Text, Text) { after.is_well_named(mark) } by {
      named_planes_stay(before, after, user, mark)
    }

    prove every project: Text {
      every slide: Text { after.keeps_features_of(project, slide) }
    } by {
      features_stay(before, after, project, slide)
    }
  }
}
