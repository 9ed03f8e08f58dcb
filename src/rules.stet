// The rules on a change. A change that breaks one isn't saved. Routes refuse such requests
// themselves, so these only act on the day that a route has a bug.
part of state

fn guard_projects(before: State, after: State, edit tx: Tx) {
  // A new table won't compile until it's listed here.
  State { projects, team, slides, scores, images, specimens, reports, plans } = after

  // Each project that the change touches is checked once, with a Reader for just its rows.
  var touched = Set<Text>()
  for_each_change(before.projects, projects, (project, _) => touched.add(project))
  for_each_change(before.team, team, (key, _) => touched.add(key.0))
  for_each_change(before.slides, slides, (key, _) => touched.add(key.0))
  for_each_change(before.scores, scores, (key, _) => touched.add(key.0))
  for_each_change(before.images, images, (key, _) => touched.add(key.0))
  for_each_change(before.specimens, specimens, (key, _) => touched.add(key.0))
  for_each_change(before.reports, reports, (key, _) => touched.add(key.0))
  for_each_change(before.plans, plans, (key, _) => touched.add(key.0))
  for project in touched {
    guard_project(before, after, private_rows.read_as(project), edit tx)
  }
}

// Calls `visit` with each row that was added, edited or removed, which is none if it's gone. The
// store has no loop that reads just a change's rows, so this gives `all_changes` a rule that always
// holds.
fn for_each_change<K: store.SavedKey, V: Copy + Owned + Equal, By: store.Indexes<K, V>>(
  before: store.Table<K, V, store.InMemory, By>,
  after: store.Table<K, V, store.InMemory, By>,
  visit: fn(K, V?),
) {
  _ = after.all_changes(before, (key, _, row) => {
    visit(key, row)
    true
  })
}

// The log names the first rule that a change breaks.
fn guard_project(before: State, after: State, reader: private_rows.Reader, edit tx: Tx) {
  project = reader.owner
  role = before.team.get((project, tx.user_id))?.read(reader)?.role
  guard_team(before, after, project, role, edit tx)
  guard_marks(before, after, reader, role, edit tx)
  guard_reports(before, after, reader, role, edit tx)

  // The rest compare the project with what it was. A new one has no past, and `guard_team` has
  // refused to delete one.
  if before.projects.get(project)?.read(reader) is some(earlier)
      and after.projects.get(project)?.read(reader) is some(later) {
    guard_stage(earlier, later, role, edit tx)
    guard_proposal(before, after, project, earlier, later, edit tx)
    guard_approval(before, after, reader, earlier, later, edit tx)
    guard_withdrawals(before, after, reader, role, earlier, later, edit tx)
    guard_thresholds(before, after, reader, role, edit tx)
  }
}

fn guard_team(before: State, after: State, project: Str, role: Role?, edit tx: Tx) {
  is_new = not before.projects.has(project)
  tx.guard_rule("only its team can change a project", is_new or role is not none)
  tx.guard_rule("a project is never deleted", after.projects.has(project))
  tx.guard_rule("a project has a curator", after.has_curator(project))

  same_team = after.team.all_changes(before.team, ((owner, _), _, _) => owner != project)
  tx.guard_rule("only a curator can change the team", is_new or same_team or role == :curator)
}

fn guard_marks(before: State, after: State, reader: private_rows.Reader, role: Role?, edit tx: Tx) {
  project = reader.owner

  // A mark that's gone or corrected no longer protects its planes.
  own_marks = after.specimens.all_old_rows(
    before.specimens,
    row => row.owner != project or row.read(reader)?.marked_by == tx.user_id,
  )
  tx.guard_rule("only its author or a curator can change a mark", own_marks or role == :curator)

  depths_are_sharp = after.specimens.all_changes(before.specimens, ((_, slide, _), _, row) => {
    specimen = row?.read(reader) else return true
    specimen.features.all(feature => is_sharp_as_named(after, reader, slide, feature))
  })

  tx.guard_rule("a feature names only a plane in which it's sharp", depths_are_sharp)
}

fn is_sharp_as_named(
  state: State,
  reader: private_rows.Reader,
  slide: Str,
  feature: Feature,
) -> Bool {
  depth = feature.depth else return true
  slide_record = state.slides.get((reader.owner, slide))?.read(reader) else return false
  scores = state.scores.get((reader.owner, slide, depth))?.read(reader) else return false
  Spot.of(feature).score_in(scores, slide_record) >= slide_record.threshold
}

fn guard_reports(
  before: State,
  after: State,
  reader: private_rows.Reader,
  role: Role?,
  edit tx: Tx,
) {
  project = reader.owner
  cited_exist = after.reports.all_changes(before.reports, (_, _, row) => {
    report = row?.read(reader) else return true
    report.cites.all(cited => after.images.has((project, cited.slide, cited.depth)))
  })

  tx.guard_rule("a report cites only planes that are kept", cited_exist)

  filed = after.reports.count_under(project)
  leaves_room =
    filed <= quotas.report_limit_for_specialists or filed == before.reports.count_under(project)
  tx.guard_rule("a project's last reports are left for curators", leaves_room or role == :curator)
}

fn guard_stage(earlier: Project, later: Project, role: Role?, edit tx: Tx) {
  same_stage = later.stage == earlier.stage
  tx.guard_rule("only a curator can change the stage", same_stage or role == :curator)
}

// A proposal's number stands for its plans, and for everything that they were worked out from.
fn guard_proposal(
  before: State,
  after: State,
  project: Str,
  earlier: Project,
  later: Project,
  edit tx: Tx,
) {
  same_work = after.slides.all_changes(before.slides, (key, _, _) => key.0 != project)
    and after.scores.all_changes(before.scores, (key, _, _) => key.0 != project)
    and after.specimens.all_changes(before.specimens, (key, _, _) => key.0 != project)
    and after.plans.all_changes(before.plans, (key, _, _) => key.0 != project)
  tx.guard_rule("an archived project's work is fixed", later.stage is not :archived or same_work)

  same_reports = after.reports.all_changes(before.reports, (key, _, _) => key.0 != project)
  is_same = earlier.stage is :closed and same_work and same_reports
  is_current = later.stage is not :closed or is_same or later.proposal > earlier.proposal
  tx.guard_rule("a change to a closed project makes a new proposal", is_current)
  tx.guard_rule("a proposal's number never goes back", later.proposal >= earlier.proposal)
}

fn guard_approval(
  before: State,
  after: State,
  reader: private_rows.Reader,
  earlier: Project,
  later: Project,
  edit tx: Tx,
) {
  is_approval = earlier.stage is :closed and later.stage is :archived
  stays_archived = (later.stage is :archived) == (earlier.stage is :archived) or is_approval
  tx.guard_rule("only a closed project can be archived, and that's final", stays_archived)

  as_approved = after.images.all_changes(before.images, ((project, slide, depth), _, image) => {
    is_withdrawn = not after.scores.has((project, slide, depth))
    if project != reader.owner or image is not none or is_withdrawn { return true }
    is_approval
      and before.plans.get((project, slide))?.read(reader) is some(plan)
      and plan.remove.has(depth)
  })

  tx.guard_rule("an image is removed only as a curator approved", as_approved)

  if is_approval {
    slides = after.slides.all().under(reader.owner)
    keeps_intervals =
      slides.keys().all(((_, slide)) => keeps_a_plane_of_each_interval(after, reader, slide))
    tx.guard_rule("a marked feature that was sharp stays sharp", keeps_intervals)
  }
}

// A plane is withdrawn when its scores go.
fn guard_withdrawals(
  before: State,
  after: State,
  reader: private_rows.Reader,
  role: Role?,
  earlier: Project,
  later: Project,
  edit tx: Tx,
) {
  var withdrawn = List<PlaneKey>()
  for_each_change(before.scores, after.scores, (key, scores) => {
    if key.0 == reader.owner and scores is none { withdrawn.push(key) }
  })

  (_, slide, depth) = withdrawn.first() else return
  may_withdraw = role == :curator and earlier.stage is :open and later.stage is :open
  tx.guard_rule("only a curator can withdraw a plane, from an open project", may_withdraw)
  tx.guard_rule("planes are withdrawn one at a time", withdrawn.size == 1)

  is_named = marked_spots(after, reader, slide).any(spot => spot.depth == depth)
  tx.guard_rule("a plane that a feature names isn't withdrawn", not is_named)

  sharp_after = ever_sharp_spots(after, reader, slide)
  stays_sharp = sharp_after.has_all(ever_sharp_spots(before, reader, slide))
  tx.guard_rule("a marked feature's only sharp plane isn't withdrawn", stays_sharp)
}

fn guard_thresholds(
  before: State,
  after: State,
  reader: private_rows.Reader,
  role: Role?,
  edit tx: Tx,
) {
  var changed = List<Text>()
  only_thresholds = after.slides.all_changes(before.slides, ((_, slide), old_row, new_row) => {
    earlier = old_row?.read(reader) else return true
    later = new_row?.read(reader) else return false
    if later.threshold != earlier.threshold { changed.push(slide) }
    later == Slide { ..earlier, threshold: later.threshold }
  })

  tx.guard_rule("a slide stays, and only its threshold changes", only_thresholds)
  tx.guard_rule("only a curator can change a threshold", changed.is_empty() or role == :curator)

  stays_sharp = changed.all(slide => {
    ever_sharp_spots(after, reader, slide).has_all(ever_sharp_spots(before, reader, slide))
  })

  tx.guard_rule("a new threshold takes away no feature's clear interval", stays_sharp)
}

// Where a feature is marked.
data Spot { column: Int, row: Int, depth: Int? }

fn Spot.of(feature: Feature) -> Spot {
  Spot { column: feature.column, row: feature.row, depth: feature.depth }
}

// This doesn't call `Slide.patch_of`, since a slip there would then fool the routes and these rules
// alike.
fn Spot.score_in(self, scores: [u16], slide_record: Slide) -> u16 {
  scores[@row * slide_record.columns + @column]
}

// Each marked feature that's sharp in the plane that it names, or in any plane if it names none.
// It goes by scores alone, whether or not those planes are kept.
fn ever_sharp_spots(state: State, reader: private_rows.Reader, slide: Str) -> Set<Spot> {
  project = reader.owner
  slide_record =
    state.slides.get((project, slide))?.read(reader) else panic("a plane is on a slide")
  var blurred = marked_spots(state, reader, slide), sharp = Set<Spot>()
  for plane in state.scores.all().under((project, slide)) {
    scores = plane.value().read(reader) else panic("a project owns the rows under its id")
    depth = plane.key().2
    blurred.retain(spot => {
      is_sharp = (spot.depth is none or spot.depth == depth)
        and spot.score_in(scores, slide_record) >= slide_record.threshold
      if is_sharp { sharp.add(spot) }
      not is_sharp
    })
  }

  sharp
}

// Each feature that's marked on the slide, none twice.
fn marked_spots(state: State, reader: private_rows.Reader, slide: Str) -> List<Spot> {
  var marked = Set<Spot>()
  for row in state.specimens.all().under((reader.owner, slide)) {
    specimen = row.value().read(reader) else panic("a project owns the rows under its id")
    for feature in specimen.features { marked.add(Spot.of(feature)) }
  }

  marked.keys()
}

// What's known of one feature, from the planes so far in order of depth. Only the sharp run around
// its anchor counts, which is the plane that it names or else its peak. `is_lost` says that no
// plane of that run is kept.
type Watch {
  named: Int?,
  peak: Int = -1,
  run_has_anchor: Bool = false,
  run_has_kept: Bool = false,
  is_lost: Bool = false,
}

fn Watch.see(edit self, depth: Int, score: u16, threshold: u16, is_kept: Bool) {
  is_sharp = score >= threshold
  is_anchor = if @named is some(named) { depth == named } else { score > @peak }
  @run_has_anchor = is_sharp and (@run_has_anchor or is_anchor)
  @run_has_kept = is_sharp and (@run_has_kept or is_kept)
  @peak = max(@peak, Int(score))
  if @run_has_anchor { @is_lost = not @run_has_kept }
}

// Whether each marked feature that has a clear interval has a kept plane in it. This goes by the
// stored rows alone, and shares no code with the proposal that it checks.
fn keeps_a_plane_of_each_interval(state: State, reader: private_rows.Reader, slide: Str) -> Bool {
  project = reader.owner
  slide_record = state.slides.get((project, slide))?.read(reader) else return false
  spots = marked_spots(state, reader, slide)
  var watches = spots.map(spot => Watch { named: spot.depth })
  for plane in state.scores.all().under((project, slide)) {
    scores = plane.value().read(reader) else return false
    (depth, is_kept) = (plane.key().2, state.images.has(plane.key()))
    for i, spot in spots {
      score = spot.score_in(scores, slide_record)
      watches[i].see(depth, score, slide_record.threshold, is_kept)
    }
  }

  not watches.any(watch => watch.is_lost)
}

// What was recorded stays as it is, since the choice of planes rests on it.
fn guard_records(before: State, after: State, edit tx: Tx) {
  tx.guard_rule("a report never changes", after.reports.all_old_rows(before.reports, _ => false))

  planes_are_whole = after.scores.all_changes(before.scores, (key, earlier, later) => {
    if after.images.has(key) { earlier is none } else { later is none }
  })

  tx.guard_rule("a plane's scores come and go with its image, and never change", planes_are_whole)

  // An upload may give a plane a new file in place of a lost one.
  same_pictures = after.images.all_changes(before.images, (key, old_row, new_row) => {
    if new_row is none or not before.scores.has(key) { return true }
    reader = private_rows.read_as(key.0)
    old_row?.read(reader) is some(earlier)
      and new_row?.read(reader) is some(later)
      and later.is_same_picture(earlier)
  })

  tx.guard_rule(
    "an image is replaced only by the same picture, and never after its removal",
    same_pictures,
  )

  cited_stay = after.images.all_changes(
    before.images,
    (key, _, image) => image is not none or not after.is_cited(key),
  )
  tx.guard_rule("a cited plane is never removed", cited_stay)
}
