// The rules on a change. A change that breaks one isn't saved. Routes refuse such
// requests themselves, so these only act on the day that a route has a bug.
part of state

fn guard_project(before: State, after: State, reader: private_rows.Reader, edit tx: Tx) {
  project = reader.owner
  is_new = not before.projects.has(project)
  role = before.team.get((project, tx.user_id))?.read(reader)?.role

  tx.guard_rule("only its team can change a project", is_new or role is not none)
  tx.guard_rule("a project is never deleted", after.projects.has(project))
  tx.guard_rule("a project has a curator", after.has_curator(project))

  same_team = after.team.all_changes(before.team, ((owner, _), _, _) => owner != project)
  tx.guard_rule("only a curator can change the team", is_new or same_team or role == :curator)

  // A mark that's gone no longer protects its planes.
  own_marks = after.specimens.all_old_rows(
    before.specimens,
    row => row.owner != project or row.read(reader)?.marked_by == tx.user_id,
  )
  tx.guard_rule("only its author or a curator can withdraw a mark", own_marks or role == :curator)

  cited_exist = after.reports.all_changes(before.reports, (_, _, row) => {
    report = row?.read(reader) else return true
    report.cites.all(cited => after.images.has((project, cited.slide, cited.depth)))
  })

  tx.guard_rule("a report cites only planes that are kept", cited_exist)
}

// What was recorded stays as it is, since the choice of planes rests on it.
fn guard_records(before: State, after: State, edit tx: Tx) {
  tx.guard_rule("a slide never changes", after.slides.all_old_rows(before.slides, _ => false))
  tx.guard_rule("a report never changes", after.reports.all_old_rows(before.reports, _ => false))

  planes_are_whole = after.scores.all_changes(
    before.scores,
    (key, earlier, _) => earlier is none and after.images.has(key),
  )
  tx.guard_rule("a plane's scores come with its image, and never change", planes_are_whole)
  tx.guard_rule("an image never changes", after.images.all_old_rows(before.images, _ => false))
}
