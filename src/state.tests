// These tests break each rule in rules.stet on purpose. The routes never do, so nothing else would
// notice if a rule were weakened.

fn State.seat(edit self, member: Str, role: Role) {
  @team.put(("p", member), Private("p", Seat { name: member, role }))
}

// Project p, which Ann curates and Bo works on.
fn sample() -> State {
  var state = State {}
  state.projects.put("p", Private("p", Project { name: "Well 7", created_by: "ann" }))
  state.seat("ann", :curator)
  state.seat("bo", :specialist)
  state.slides.put(("p", "s"), Private("p", Slide {
    name: "1",
    columns: 1,
    rows: 1,
    threshold: 50,
  }))

  state
}

// Returns the first rule that `user` would break by making this edit, or "" if there is none.
fn broken(before: State, user: Str, make_edit: fn(edit State)) -> Text {
  var after = copy before, tx = saved_state.fake_tx(user, Moment.epoch())
  make_edit(edit after)
  saved_state.run_rules(before, after, edit tx)
  if tx.broken_rule is some(rule) { "{rule.text()}" } else { "" }
}

test "the rules on a team" {
  expect broken(sample(), "ann", state => state.seat("cy", :curator)) == ""
  expect broken(sample(), "cy", state => state.seat("cy", :curator))
    == "only its team can change a project"
  expect broken(sample(), "bo", state => state.seat("bo", :curator))
    == "only a curator can change the team"
  expect broken(sample(), "ann", state => state.seat("ann", :specialist))
    == "a project has a curator"
  expect broken(sample(), "ann", state => state.projects.remove("p"))
    == "a project is never deleted"
}

test "what was recorded never changes" {
  expect broken(sample(), "ann", state => state.slides.remove(("p", "s")))
    == "a slide never changes"
}
