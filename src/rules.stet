// The rules on a change. A change that breaks one isn't saved. Routes refuse such requests
// themselves, so these only act on the day that a route has a bug.
part of state

fn guard_project(before: State, after: State, reader: private_rows.Reader, edit tx: Tx) {
  project = reader.owner
  is_new = not before.projects.has(project)
  role = before.team.get((project, tx.user_id))?.read(reader)?.role

  tx.guard_rule("only its team can change a project", is_new or role is not none)
  tx.guard_rule("a project is never deleted", after.projects.has(project))
  tx.guard_rule("a project has a curator", after.has_curator(project))

  same_team = after.team.all_changes(before.team, ((owner, _), _, _) => owner != project)
  tx.guard_rule("only a curator can change the team", is_new or same_team or role == :curator)

  // A mark that's gone no longer protects its planes.
  own_marks = after.specimens.all_old_rows(
    before.specimens,
    row => row.owner != project or row.read(reader)?.marked_by == tx.user_id,
  )
  tx.guard_rule("only its author or a curator can withdraw a mark", own_marks or role == :curator)

  cited_exist = after.reports.all_changes(before.reports, (_, _, row) => {
    report = row?.read(reader) else return true
    report.cites.all(cited => after.images.has((project, cited.slide, cited.depth)))
  })

  tx.guard_rule("a report cites only planes that are kept", cited_exist)

  earlier = before.projects.get(project)?.read(reader) else return
  later = after.projects.get(project)?.read(reader) else return
  tx.guard_rule(
    "only a curator can change the stage",
    later.stage == earlier.stage or role == :curator,
  )
  guard_proposal(before, after, project, earlier, later, edit tx)
}

// A proposal's number stands for its plans, and for everything that they were worked out from.
fn guard_proposal(
  before: State,
  after: State,
  project: Str,
  earlier: Project,
  later: Project,
  edit tx: Tx,
) {
  same_inputs = after.slides.all_changes(before.slides, (key, _, _) => key.0 != project)
    and after.scores.all_changes(before.scores, (key, _, _) => key.0 != project)
    and after.specimens.all_changes(before.specimens, (key, _, _) => key.0 != project)
    and after.reports.all_changes(before.reports, (key, _, _) => key.0 != project)
  same_plans = after.plans.all_changes(before.plans, (key, _, _) => key.0 != project)
  is_same = earlier.stage is :closed and same_inputs and same_plans

  is_current = later.stage is not :closed or is_same or later.proposal > earlier.proposal
  tx.guard_rule("a change to a closed project makes a new proposal", is_current)
  tx.guard_rule("a proposal's number never goes back", later.proposal >= earlier.proposal)
}

// What was recorded stays as it is, since the choice of planes rests on it.
fn guard_records(before: State, after: State, edit tx: Tx) {
  tx.guard_rule("a slide never changes", after.slides.all_old_rows(before.slides, _ => false))
  tx.guard_rule("a report never changes", after.reports.all_old_rows(before.reports, _ => false))

  planes_are_whole = after.scores.all_changes(
    before.scores,
    (key, earlier, _) => earlier is none and after.images.has(key),
  )
  tx.guard_rule("a plane's scores come with its image, and never change", planes_are_whole)
  tx.guard_rule("an image never changes", after.images.all_old_rows(before.images, _ => false))
}
