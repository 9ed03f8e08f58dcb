// The rules on a change. A change that breaks one isn't saved. Routes refuse such
// requests themselves, so these only act on the day that a route has a bug.
part of state

fn guard_project(before: State, after: State, reader: private_rows.Reader, edit tx: Tx) {
  project = reader.owner
  is_new = not before.projects.has(project)
  role = before.team.get((project, tx.user_id))?.read(reader)?.role

  tx.guard_rule("only its team can change a project", is_new or role is not none)
  tx.guard_rule("a project is never deleted", after.projects.has(project))
  tx.guard_rule("a project has a curator", after.has_curator(project))

  same_team = after.team.all_changes(before.team, ((owner, _), _, _) => owner != project)
  tx.guard_rule("only a curator can change the team", is_new or same_team or role == :curator)
}

// What was recorded stays as it is, since the choice of planes rests on it.
fn guard_records(before: State, after: State, edit tx: Tx) {
  tx.guard_rule("a slide never changes", after.slides.all_old_rows(before.slides, _ => false))
}
