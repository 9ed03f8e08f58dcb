// These tests break each rule in rules.stet on purpose. The routes never do, so nothing else would
// notice if a rule were weakened.

fn State.seat(edit self, member: Str, role: Role) {
  @team.put(("p", member), Private("p", Seat { name: member, role }))
}

fn State.store_image(edit self, depth: Int, contents: Str, format: ImageFormat) {
  image = Image { file: attachments.fake_file(contents), format }
  @images.put(("p", "s", depth), Private("p", image))
}

fn State.add_plane(edit self, depth: Int, score: u16) {
  @scores.put(("p", "s", depth), Private<List<u16>>("p", [score]))
  @store_image(depth, "{depth} {score}", :png)
}

fn State.add_mark(edit self, id: Str, marked_by: Str, depth: Int? = none) {
  specimen = Specimen {
    taxon: "a",
    features: [Feature { name: "a", column: 0, row: 0, depth }],
    marked_by,
  }

  @specimens.put(("p", "s", id), Private("p", specimen))
}

fn State.add_report(edit self, depth: Depth, id: Str = "r") {
  report = Report { title: "a", cites: [Citation { slide: "s", depth }], filed_by: "bo" }
  @reports.put(("p", id), Private("p", report))
}

fn State.set_stage(edit self, stage: Stage, proposal: Int) {
  @projects.put("p", Private("p", Project { name: "Well 7", created_by: "ann", stage, proposal }))
}

fn State.plan_removal(edit self, remove: List<Int>) {
  keep = [0, 1, 2].filter(depth => not remove.has(depth))
  @plans.put(("p", "s"), Private("p", Plan { keep, remove, features: 0, never_sharp: 0 }))
}

const sample_slide = Slide { name: "1", columns: 1, rows: 1, threshold: 50 }

fn State.set_threshold(edit self, threshold: u16) {
  @slides.put(("p", "s"), Private("p", Slide { ..sample_slide, threshold }))
}

// Project p, which Ann curates and Bo works on. Of its slide's planes, only the first is sharp.
fn sample() -> State {
  var state = State {}
  state.set_stage(:open, 0)
  state.seat("ann", :curator)
  state.seat("bo", :specialist)
  state.set_threshold(50)
  for depth, score in [90, 10, 10] { state.add_plane(depth, u16(score)) }
  state
}

// Returns the first rule that `user` would break by making this edit, or "" if there is none.
fn broken(before: State, user: Str, make_edit: fn(edit State)) -> Text {
  var after = copy before, tx = saved_state.fake_tx(user, Moment.epoch())
  make_edit(edit after)
  saved_state.run_rules(before, after, edit tx)
  if tx.broken_rule is some(rule) { "{rule.text()}" } else { "" }
}

test "the rules on a team" {
  expect broken(sample(), "ann", state => state.seat("cy", :curator)) == ""
  expect broken(sample(), "cy", state => state.seat("cy", :curator))
    == "only its team can change a project"
  expect broken(sample(), "bo", state => state.seat("bo", :curator))
    == "only a curator can change the team"
  expect broken(sample(), "ann", state => state.seat("ann", :specialist))
    == "a project has a curator"
  expect broken(sample(), "ann", state => state.projects.remove("p"))
    == "a project is never deleted"
}

const same_picture_only =
  "an image is replaced only by the same picture, and never after its removal"

test "what was recorded never changes" {
  expect broken(sample(), "ann", state => state.slides.remove(("p", "s")))
    == "a slide stays, and only its threshold changes"

  whole = "a plane's scores come and go with its image, and never change"
  expect broken(sample(), "ann", state => state.add_plane(3, 5)) == ""
  expect broken(sample(), "ann", state => state.add_plane(0, 5)) == whole
  expect broken(sample(), "ann", state => {
    state.add_plane(3, 5)
    state.images.remove(("p", "s", 3))
  }) == whole

  expect broken(sample(), "ann", state => state.scores.remove(("p", "s", 0))) == whole

  other = Private("p", Image { file: attachments.fake_file("other"), format: :png })
  expect broken(sample(), "ann", state => state.images.put(("p", "s", 0), other))
    == same_picture_only
}

test "an image's file is replaced only by the same picture, and never after its removal" {
  var archived = proposing([2])
  archived.approve_removing(2)
  for before in [sample(), proposing([2]), copy archived] {
    expect broken(before, "bo", state => state.store_image(0, "0 90", :png)) == ""
    expect broken(before, "bo", state => state.store_image(0, "0 91", :png)) == same_picture_only
    expect broken(before, "bo", state => state.store_image(0, "0 90", :jpeg)) == same_picture_only
  }

  expect broken(archived, "bo", state => state.store_image(2, "2 10", :png)) == same_picture_only
}

test "only its author or a curator can change a mark" {
  var marked = sample()
  for author in ["ann", "bo"] { marked.add_mark(author, author) }
  expect broken(marked, "ann", state => state.specimens.remove(("p", "s", "bo"))) == ""
  expect broken(marked, "bo", state => state.specimens.remove(("p", "s", "bo"))) == ""
  expect broken(marked, "bo", state => state.specimens.remove(("p", "s", "ann")))
    == "only its author or a curator can change a mark"

  expect broken(marked, each("ann", "bo"), state => state.add_mark("bo", "bo", depth: 0)) == ""
  expect broken(marked, "bo", state => state.add_mark("ann", each("ann", "bo"), depth: 0))
    == "only its author or a curator can change a mark"
}

test "a feature names only a plane in which it's sharp" {
  expect broken(sample(), "bo", state => state.add_mark("m", "bo", depth: 0)) == ""
  expect broken(sample(), "bo", state => state.add_mark("m", "bo", depth: each(1, 7)))
    == "a feature names only a plane in which it's sharp"
}

test "a report cites planes that are there, and stays as it was filed" {
  expect broken(sample(), "bo", state => state.add_report(1)) == ""
  expect broken(sample(), "bo", state => state.add_report(7))
    == "a report cites only planes that are kept"

  var cited = sample()
  cited.add_report(1)
  expect broken(cited, "ann", state => state.add_report(2)) == "a report never changes"
  expect broken(cited, "ann", state => state.reports.remove(("p", "r"))) == "a report never changes"
}

test "only a curator files a report once a project has 1,000" {
  var state = sample()
  for id in 0..999 { state.add_report(1, "{id}") }
  expect broken(state, "bo", after => after.add_report(1)) == ""

  state.add_report(1, "999")
  expect broken(state, "ann", after => after.add_report(1)) == ""
  expect broken(state, "bo", after => after.add_report(1))
    == "a project's last reports are left for curators"

  state.add_report(1)
  expect broken(state, "bo", after => after.add_mark("m", "bo")) == ""
}

test "the rules on a proposal" {
  outdated = "a change to a closed project makes a new proposal"
  expect broken(sample(), "ann", state => state.set_stage(:closed, 1)) == ""
  expect broken(sample(), "bo", state => state.set_stage(:closed, 1))
    == "only a curator can change the stage"
  expect broken(sample(), "ann", state => state.set_stage(:closed, 0)) == outdated

  var closed = sample()
  closed.set_stage(:closed, 1)
  expect broken(closed, "bo", state => state.add_mark("m", "bo")) == outdated
  expect broken(proposing([]), "bo", state => state.add_mark("m", "bo", depth: 0)) == outdated
  expect broken(closed, "bo", state => state.add_report(1)) == outdated
  expect broken(closed, "bo", state => state.add_plane(3, 90)) == outdated
  expect broken(closed, "bo", state => state.plan_removal([1])) == outdated
  expect broken(closed, "ann", state => state.set_stage(:open, 0))
    == "a proposal's number never goes back"
}

// The sample, closed with a mark, a report that cites depth 1, and a plan to remove these depths.
fn proposing(remove: List<Int>) -> State {
  var state = sample()
  state.add_mark("m", "bo")
  state.add_report(1)
  state.set_stage(:closed, 1)
  state.plan_removal(remove)
  state
}

fn State.approve_removing(edit self, depth: Int) {
  @set_stage(:archived, 1)
  @images.remove(("p", "s", depth))
}

test "an image is removed only by a curator's approval of a plan that lists it" {
  unapproved = "an image is removed only as a curator approved"
  expect broken(proposing([2]), "ann", state => state.approve_removing(2)) == ""
  expect broken(proposing([]), "ann", state => state.approve_removing(2)) == unapproved
  expect broken(proposing([2]), "ann", state => state.images.remove(("p", "s", 2))) == unapproved
  expect broken(proposing([2]), "bo", state => state.approve_removing(2))
    == "only a curator can change the stage"
}

test "even an approved plan can't remove a cited plane, or a feature's last sharp one" {
  expect broken(proposing([1]), "ann", state => state.approve_removing(1))
    == "a cited plane is never removed"
  expect broken(proposing([0]), "ann", state => state.approve_removing(0))
    == "a marked feature that was sharp stays sharp"
}

test "another grain's plane doesn't excuse removing a feature's clear interval" {
  var state = proposing([0])
  state.add_plane(3, 70)
  expect broken(state, "ann", after => after.approve_removing(0))
    == "a marked feature that was sharp stays sharp"
}

test "an approval is refused just when it removes all of a feature's clear interval" {
  var state = sample()
  named: Int? = each(none, some(0), some(1), some(2), some(3))
  state.add_mark("m", "bo", named)
  state.set_stage(:closed, 1)

  depths = [0, 1, 2, 3]
  curve = depths.map(_ => u16(each(49, 50, 51)))
  for depth in depths { state.add_plane(depth, curve[depth]) }
  peak = curve.find(curve.max() else panic("it has scores")) else panic("it has its maximum")
  seen = named else peak
  clear = depths.filter(at => curve[min(at, seen)..max(at, seen) + 1].all(score => score >= 50))

  for mask in 0..16 {
    remove = depths.filter(depth => (mask >> depth) & 1 == 1)
    state.plan_removal(remove)
    rule = broken(state, "ann", after => {
      after.set_stage(:archived, 1)
      for depth in remove { after.images.remove(("p", "s", depth)) }
    })

    is_lost = not clear.is_empty() and clear.all(depth => remove.has(depth))
    expect rule == if is_lost { "a marked feature that was sharp stays sharp" } else { "" }
  }
}

test "an archived project stays as it was approved" {
  final = "only a closed project can be archived, and that's final"
  expect broken(sample(), "ann", state => state.set_stage(:archived, 0)) == final

  var archived = proposing([2])
  archived.approve_removing(2)
  expect broken(archived, "ann", state => state.set_stage(:open, 1)) == final
  expect broken(archived, "bo", state => state.add_mark("late", "bo"))
    == "an archived project's work is fixed"
}

fn State.withdraw_plane(edit self, depth: Int) {
  @scores.remove(("p", "s", depth))
  @images.remove(("p", "s", depth))
}

test "only a curator withdraws a plane, one at a time, and from an open project" {
  refused = "only a curator can withdraw a plane, from an open project"
  expect broken(sample(), "ann", state => state.withdraw_plane(0)) == ""
  expect broken(sample(), "bo", state => state.withdraw_plane(0)) == refused
  expect broken(proposing([2]), "ann", state => {
    state.withdraw_plane(2)
    state.set_stage(each(:open, :closed), 2)
  }) == refused

  expect broken(sample(), "ann", state => {
    for depth in [1, 2] { state.withdraw_plane(depth) }
  }) == "planes are withdrawn one at a time"

  expect broken(sample(), "ann", state => state.images.remove(("p", "s", 2)))
    == "an image is removed only as a curator approved"
}

test "a withdrawal can't take a cited plane, or a feature's only sharp one" {
  var state = proposing([])
  state.set_stage(:open, 1)
  expect broken(state, "ann", after => after.withdraw_plane(1)) == "a cited plane is never removed"

  other_score = u16(each(49, 50))
  state.add_plane(3, other_score)
  expect broken(state, "ann", after => after.withdraw_plane(0))
    == if other_score == 50 { "" } else { "a marked feature's only sharp plane isn't withdrawn" }
}

test "a withdrawal can't take a plane that a feature names" {
  var state = sample()
  state.add_plane(-1, 60)
  state.add_mark("m", "bo", depth: -1)
  expect broken(state, "ann", after => after.withdraw_plane(0)) == ""
  expect broken(state, "ann", after => after.withdraw_plane(-1))
    == "a plane that a feature names isn't withdrawn"
}

test "only a curator changes a threshold, and nothing else of a slide changes" {
  expect broken(sample(), "ann", state => state.set_threshold(60)) == ""
  expect broken(sample(), "bo", state => state.set_threshold(60))
    == "only a curator can change a threshold"

  other = each(
    Slide { ..sample_slide, name: "2" },
    Slide { ..sample_slide, columns: 2 },
    Slide { ..sample_slide, rows: 2, threshold: 60 },
  )
  expect broken(sample(), "ann", state => state.slides.put(("p", "s"), Private("p", other)))
    == "a slide stays, and only its threshold changes"
}

test "a threshold doesn't change under a proposal's number, or after approval" {
  var state = proposing([2])
  expect broken(state, "ann", after => after.set_threshold(60))
    == "a change to a closed project makes a new proposal"

  state.approve_removing(2)
  expect broken(state, "ann", after => after.set_threshold(60))
    == "an archived project's work is fixed"
}

test "a new threshold can't take away a feature's clear interval" {
  lost = "a new threshold takes away no feature's clear interval"
  var state = sample()
  state.add_mark("m", "bo")
  expect broken(state, "ann", after => after.set_threshold(90)) == ""
  expect broken(state, "ann", after => after.set_threshold(91)) == lost

  var never_sharp = copy state
  never_sharp.set_threshold(91)
  expect broken(never_sharp, "ann", after => after.set_threshold(92)) == ""

  // The sharper plane next to it doesn't stand in for the one that's named.
  state.add_plane(-1, 60)
  state.add_mark("n", "bo", depth: -1)
  expect broken(state, "ann", after => after.set_threshold(60)) == ""
  expect broken(state, "ann", after => after.set_threshold(61)) == lost
}
