// Why a change that keeps the promises leaves the State valid.
part of state

proof fn stays_whole(before: State, after: State) {
  require keeps_records(before, after), removes_as_approved(before, after)
  require archives_for_good(before, after), adds_whole_rows(before, after), before.is_whole()
  claim after.is_whole()
}

proof fn stays_up_to_date(before: State, after: State) {
  require keeps_records(before, after), adds_whole_rows(before, after), replans(before, after)
  require before.is_up_to_date(), after.is_whole()
  claim after.is_up_to_date()

  prove every project: Text {
    every slide: Text {
      if after.stage_of(project) == :closed and after.slides.row((project, slide)) is not none {
        after.is_planned(project, slide)
      }
    }
  } by {
    prove has_every_image(after, project, slide)
    if not after.is_planned(project, slide) {
      prove before.is_planned(project, slide)
      if inside(before.plans.row((project, slide))) is some(plan) {
        evidence.same_answers(
          Evidence.of(before, project, slide),
          Evidence.of(after, project, slide),
          plan,
        )
      }
    }
  }
}

proof fn stays_valid(before: State, after: State) {
  claim if before.is_valid()
      and keeps_records(before, after)
      and removes_as_approved(before, after)
      and archives_for_good(before, after)
      and adds_whole_rows(before, after)
      and replans(before, after) {
    after.is_valid()
  } by {
    stays_whole(before, after)
    stays_up_to_date(before, after)
  }
}
