// Plays generated histories of a project through the routes, and compares each reply with a plain
// model. It goes by what was sent, and calls none of the server's code.
import json { Json }
import server/scenarios { Reply, kill, start }
import ./lab {
  Lab, Spot, id_of, is_refused, mark_spots, new_lab, picture, put_form, report, specimen_address,
  with_server,
}

// The slides differ in their grids and their thresholds, so that one can't pass for another.
table Sample | columns: Int | rows: Int | threshold: Int {
  wide       | 3            | 2         | 50
  tall       | 2            | 3         | 52
}

const patch_count = 6
const depths = [-700, -1, 0, 40, 41, 5000]

type Level = Int where 0 <= it < 6
type Patch = Int where 0 <= it < patch_count

// A score, counted from its slide's first threshold. Ties are common, and so are several sharp
// runs.
table Focus | margin: Int {
  blurred   | -2
  nearly    | -1
  just      | 0
  sharp     | 1
  sharpest  | 2
}

// A threshold, counted in the same way. Every score reaches the lowest, and none the highest.
type Bar = Int where -2 <= it <= 3

type Scores = [Focus; patch_count]
type Patches = List<Patch> where 1 <= it.size <= 3
type Sightings = List<(Patch, Level?)> where 1 <= it.size <= 3
type Cites = List<(Sample, Level)> where 1 <= it.size <= 3

type Step =
  | upload(Sample, Level, Scores)
  | mark(Sample, Patches)
  | mark_at(Sample, Sightings)
  | correct(Sample, Int, Int, Level?)
  | withdraw(Sample, Int)
  | withdraw_plane(Sample, Level)
  | set_threshold(Sample, Bar)
  | cite(Cites)
  | close
  | reopen
  | read_proposal
  | approve_last_read
  | crash

type Stage = open | closed | archived

data Feature { patch: Patch, depth: Int? }
data Mark { id: Text, features: List<Feature> }

data ModelSlide {
  path: Text,
  bar: Bar = 0,
  planes: Map<Int, Scores> = Map(),
  marks: List<Mark> = [],
  cited: Set<Int> = Set(),
  removed: List<Int> = [],
}

fn ModelSlide.depths(self) -> List<Int> { @planes.keys().sorted() }

fn ModelSlide.kept(self) -> List<Int> { @depths().filter(depth => not @removed.has(depth)) }

fn ModelSlide.features(self) -> List<Feature> { @marks.flat_map(mark => mark.features) }

fn ModelSlide.is_sharp(self, depth: Int, patch: Patch) -> Bool {
  @planes[depth][patch].margin >= @bar
}

fn ModelSlide.peak_among(self, among: [Int], patch: Patch) -> Int? {
  among.max_by(depth => (@planes[depth][patch].margin, -depth))
}

// The depths from which `seen` can be reached without crossing any blur.
fn ModelSlide.run_at(self, seen: Int, patch: Patch) -> List<Int> {
  all = @depths()
  all.filter(depth => {
    between = all.filter(other => min(depth, seen) <= other <= max(depth, seen))
    between.all(other => @is_sharp(other, patch))
  })
}

fn ModelSlide.clear_depths(self, feature: Feature) -> List<Int> {
  seen = (feature.depth else @peak_among(@depths(), feature.patch)) else return []
  @run_at(seen, feature.patch)
}

// Each marked feature's clear depths.
fn ModelSlide.intervals(self) -> List<List<Int>> {
  @features().map(feature => @clear_depths(feature))
}

// Whether a marked feature names this depth, or is sharp at it and at no other.
fn ModelSlide.needs(self, depth: Int) -> Bool {
  @features().any(feature => {
    feature.depth == depth or @depths().filter(other => @is_sharp(other, feature.patch)) == [depth]
  })
}

data SentRun { from: Int, to: Int, peak: Int }
data SentFeature { depth: Int?, clear: SentRun? }
data SentSpecimen { id: Text, features: List<SentFeature> }
data SentSpecimens is Json { items: List<SentSpecimen> }
data SentDoubt { slide: Text, specimen: Text, feature: Int, runs: List<SentRun> }
data SentDoubts is Json { items: List<SentDoubt>, next: Text? }

fn ModelSlide.as_sent(self, run: [Int], patch: Patch) -> SentRun? {
  SentRun { from: try run.first(), to: try run.last(), peak: try @peak_among(run, patch) }
}

fn ModelSlide.specimens(self) -> List<SentSpecimen> {
  @marks.map(mark => SentSpecimen {
    id: mark.id,
    features: mark.features.map(feature => SentFeature {
      depth: feature.depth,
      clear: @as_sent(@clear_depths(feature), feature.patch),
    }),
  })
}

fn ModelSlide.doubts(self) -> List<SentDoubt> {
  var doubts = List<SentDoubt>()
  for mark in @marks {
    for position, feature in mark.features {
      var runs =
        @depths().filter_map(depth => @as_sent(@run_at(depth, feature.patch), feature.patch))
      runs.dedup()
      if feature.depth is none and runs.size != 1 {
        doubts.push(SentDoubt { slide: id_of(@path), specimen: mark.id, feature: position, runs })
      }
    }
  }

  doubts
}

// Every set of planes that has the cited ones and one from each clear interval.
fn ModelSlide.choices(self) -> List<List<Int>> {
  (all, intervals) = (@depths(), @intervals())
  var subsets: List<List<Int>> = [[]]
  for depth in all { subsets += subsets.map(subset => subset + [depth]) }
  subsets.filter(subset => {
    @cited.all(depth => subset.has(depth))
      and intervals.all(clear => clear.is_empty() or clear.any(depth => subset.has(depth)))
  })
}

// The sum of each marked feature's highest score among the chosen planes of its clear interval.
// Every choice shows the same features, so their margins compare as their scores do.
fn ModelSlide.total(self, chosen: [Int]) -> Int {
  @features().sum(feature => {
    shown = @clear_depths(feature).filter(depth => chosen.has(depth))
    shown.map(depth => @planes[depth][feature.patch].margin).max() else 0
  })
}

data SentPlan { slide: Text, keep: List<Int>, remove: List<Int>, features: Int, never_sharp: Int }
data SentProposal is Json { number: Int, keeps: Int, removes: Int, slides: List<SentPlan> }

fn ModelSlide.check_plan(self, plan: SentPlan) {
  choices = @choices()
  expect plan.slide == id_of(@path)
  expect choices.has(plan.keep) and choices.all(choice => choice.size >= plan.keep.size)
  swaps = choices.filter(choice => {
    choice.size == plan.keep.size and choice.count(depth => not plan.keep.has(depth)) == 1
  })

  expect swaps.all(choice => @total(choice) <= @total(plan.keep))
  expect plan.remove == @depths().filter(depth => not plan.keep.has(depth))
  expect plan.features == @intervals().size
  expect plan.never_sharp == @intervals().count(clear => clear.is_empty())
}

// `last_read` is the proposal that the curator saw last, which may be out of date.
type Model {
  team: Lab,
  slides: List<ModelSlide>,
  stage: Stage = :open,
  number: Int = 0,
  last_read: SentProposal? = none,
}

fn Model.new(take team: Lab) -> Model {
  slides = Sample.all.map(sample => ModelSlide {
    path: team.add_slide(sample.columns, sample.rows, sample.threshold),
  })

  Model { team, slides }
}

// Expects this status if the model allows the request, and otherwise a 409.
fn is_accepted(reply: Reply, is_allowed: Bool, status: Int) -> Bool {
  expect reply.status() == if is_allowed { status } else { 409 }
  is_allowed
}

fn Model.renumber(edit self) {
  if @stage is :closed { @number += 1 }
}

fn Model.upload(edit self, sample: Sample, depth: Int, scores: Scores) {
  edit slide = @slides[Int(sample)]
  values = scores.map(focus => sample.threshold + focus.margin)
  grid = json.encode(values.chunks(sample.columns).map(row => copy row))
  reply = put_form(@team.specialist, "{slide.path}/planes/{depth}", grid, picture(depth))
  if slide.kept().has(depth) {
    _ = is_accepted(reply, slide.planes[depth] == scores, 200)
  } else if is_accepted(reply, @stage is :open, 201) {
    slide.planes[depth] = scores
  }
}

// Expects the first refusal that applies to a mark or a correction, and otherwise this status.
fn Model.accepts(self, reply: Reply, sample: Sample, features: [Feature], status: Int) -> Bool {
  slide = @slides[Int(sample)]
  if @stage is :archived {
    expect is_refused(reply, 409, "project_archived")
  } else if features.any(it => it.depth is some(depth) and not slide.planes.has(depth)) {
    expect is_refused(reply, 409, "no_such_plane")
  } else if features.any(it => it.depth is some(depth) and not slide.is_sharp(depth, it.patch)) {
    expect is_refused(reply, 409, "not_sharp")
  } else {
    expect reply.status() == status
  }

  reply.status() == status
}

fn Model.mark(edit self, sample: Sample, features: List<Feature>) {
  spots = features.map(feature => Spot {
    column: feature.patch % sample.columns,
    row: feature.patch / sample.columns,
    depth: feature.depth,
  })

  reply = mark_spots(@team.specialist, @slides[Int(sample)].path, spots)
  if not @accepts(reply, sample, features, 201) { return }
  @slides[Int(sample)].marks.push(Mark { id: reply.text_at("id"), features })
  @renumber()
}

fn Model.correct(edit self, sample: Sample, mark_choice: Int, feature_choice: Int, depth: Int?) {
  slide = @slides[Int(sample)]
  if slide.marks.is_empty() { return }
  at = mark_choice.floor_mod(slide.marks.size)
  Mark { id, features } = slide.marks[at]
  position = feature_choice.floor_mod(features.size)
  corrected = Feature { ..features[position], depth }
  reply = lab.correct(@team.specialist, specimen_address(slide.path, id), position, depth)
  if not @accepts(reply, sample, [corrected], 200) { return }
  @slides[Int(sample)].marks[at].features[position] = corrected
  @renumber()
}

fn Model.withdraw(edit self, sample: Sample, choice: Int) {
  edit slide = @slides[Int(sample)]
  if slide.marks.is_empty() { return }
  at = choice.floor_mod(slide.marks.size)
  reply = @team.specialist.delete(specimen_address(slide.path, slide.marks[at].id))
  if not is_accepted(reply, @stage is not :archived, 204) { return }
  slide.marks.remove(at)
  @renumber()
}

fn Model.withdraw_plane(edit self, sample: Sample, depth: Int) {
  edit slide = @slides[Int(sample)]
  reply = lab.withdraw_plane(@team.curator, slide.path, depth)
  if @stage is not :open {
    expect is_refused(reply, 409, "project_{@stage.name}")
  } else if not slide.planes.has(depth) {
    expect reply.status() == 404
  } else if slide.cited.has(depth) {
    expect is_refused(reply, 409, "plane_cited")
  } else if slide.needs(depth) {
    expect is_refused(reply, 409, "plane_needed")
  } else {
    expect reply.status() == 204
    _ = slide.planes.swap_remove(depth)
  }
}

// Whether this threshold would take away the feature's clear interval.
fn ModelSlide.loses(self, feature: Feature, bar: Bar) -> Bool {
  changed = ModelSlide { ..self, bar }
  changed.clear_depths(feature).is_empty() and not @clear_depths(feature).is_empty()
}

fn ModelSlide.refuses(self, bar: Bar) -> Bool { @features().any(feature => @loses(feature, bar)) }

// The refusal has to give the threshold just below the first that's refused, and a feature for
// which that one is.
fn ModelSlide.check_refusal(self, reply: Reply, sample: Sample) {
  bars = [-2, -1, 0, 1, 2, 3].map(bar => Bar(bar))
  first = bars.first_where(bar => @refuses(bar)) else panic("one was just refused")
  var is_explained = false
  for mark in @marks {
    for position, feature in mark.features {
      (column, row) = (feature.patch % sample.columns, feature.patch / sample.columns)
      is_named = lab.is_held_to(reply, sample.threshold + first - 1, mark.id, position, column, row)
      if is_named and @loses(feature, first) { is_explained = true }
    }
  }

  expect is_explained
}

fn Model.set_threshold(edit self, sample: Sample, bar: Bar) {
  edit slide = @slides[Int(sample)]
  reply = lab.put_threshold(@team.curator, slide.path, sample.threshold + bar)
  if @stage is :archived {
    expect is_refused(reply, 409, "project_archived")
  } else if slide.refuses(bar) {
    slide.check_refusal(reply, sample)
  } else {
    expect reply.status() == 200 and reply.body == @team.specialist.get(slide.path).body
    slide.bar = bar
    @renumber()
  }
}

fn Model.cite(edit self, cites: Cites) {
  planes = cites.map(((sample, level)) => (@slides[Int(sample)].path, depths[level]))
  are_kept = cites.all(((sample, level)) => @slides[Int(sample)].kept().has(depths[level]))
  if not is_accepted(report(@team.specialist, @team.path, planes), are_kept, 201) { return }
  for (sample, level) in cites { @slides[Int(sample)].cited.add(depths[level]) }
  @renumber()
}

fn Model.close(edit self) {
  reply = @team.close()
  if not is_accepted(reply, @stage is :open, 200) { return }
  @stage = :closed
  @renumber()
  expect reply.body == @team.proposal().body
  @last_read = json.decode<SentProposal>(reply.body)
}

fn Model.approve_last_read(edit self) {
  seen = copy @last_read else return
  reply = @team.approve(seen.number)
  if not is_accepted(reply, @stage is :closed and seen.number == @number, 200) { return }
  expect json.decode<SentProposal>(reply.body) == seen
  @stage = :archived
  for i, plan in seen.slides { @slides[i].removed = plan.remove }
}

fn Model.take_step(edit self, step: Step) {
  match step {
    :upload(sample, level, scores) => @upload(sample, depths[level], scores)
    :mark(sample, patches) => @mark(sample, patches.map(patch => Feature { patch, depth: none }))
    :mark_at(sample, sightings) => @mark(sample, sightings.map(((patch, level)) => Feature {
      patch,
      depth: level.map(it => depths[it]),
    }))
    :correct(sample, mark, feature, level) =>
      @correct(sample, mark, feature, level.map(it => depths[it]))
    :withdraw(sample, choice) => @withdraw(sample, choice)
    :withdraw_plane(sample, level) => @withdraw_plane(sample, depths[level])
    :set_threshold(sample, bar) => @set_threshold(sample, bar)
    :cite(cites) => @cite(cites)
    :close => @close()
    :reopen => if is_accepted(@team.reopen(), @stage is :closed, 204) { @stage = :open }
    :read_proposal => if @stage is not :open {
      @last_read = json.decode<SentProposal>(@team.proposal().body)
    }
    :approve_last_read => @approve_last_read()
    :crash => {
      kill()
      start([])
    }
  }
}

// Reads the doubts in pages of three, of which only the last may be short.
fn Model.check_doubts(self) {
  var left = @slides.flat_map(slide => slide.doubts()), cursor = ""
  loop {
    reply = @team.specialist.get("{@team.path}/doubts?limit=3&from={cursor}")
    page = json.decode<SentDoubts>(reply.body)
    expect page.items == left.first_items(3) and (page.next is none) == (left.size <= 3)
    cursor = page.next else break
    left.remove_range(0, 3)
  }
}

fn Model.check(self) {
  for sample in Sample.all {
    slide = @slides[Int(sample)]
    expect @team.specialist.get(slide.path).int_at("threshold") == sample.threshold + slide.bar
    expect @team.kept(slide.path) == slide.kept()
    listed = @team.specialist.get("{slide.path}/specimens")
    expect json.decode<SentSpecimens>(listed.body).items == slide.specimens()
  }

  @check_doubts()
  if @stage is :open {
    expect @team.proposal().status() == 404
    return
  }

  proposal = json.decode<SentProposal>(@team.proposal().body)
  expect proposal.number == @number and proposal.slides.size == @slides.size
  for i, slide in @slides { slide.check_plan(proposal.slides[i]) }
  expect proposal.keeps == proposal.slides.sum(plan => plan.keep.size)
  expect proposal.removes == proposal.slides.sum(plan => plan.remove.size)
}

// The harm, judged by the images that can still be fetched.
fn Model.check_survivors(self) {
  for slide in @slides {
    survivors = slide.depths().filter(depth => {
      @team.specialist.get("{slide.path}/planes/{depth}/image").bytes() == picture(depth)
    })

    expect slide.cited.all(depth => survivors.has(depth))
    for clear in slide.intervals() {
      expect clear.is_empty() or clear.any(depth => survivors.has(depth))
    }

    for feature in slide.features() {
      seen = feature.depth else continue
      expect slide.run_at(seen, feature.patch).any(depth => survivors.has(depth))
    }

    expect slide.choices().all(choice => choice.size >= survivors.size)
  }
}

// An approval ends most of what can happen, so `closed_steps` has its own turn before the last one.
test "whatever the order, the fewest planes are kept, and features and citations survive" (
  first_planes: [[Scores; 5]; 2],
  first_marks: [Patches; 2],
  first_sightings: [[(Patch, Level); 3]; 2],
  steps: List<Step>,
  closed_steps: List<Step>,
  late_steps: List<Step>,
) with scenarios {
  set_time_limit(5m)
  var history = List<Step>()
  for sample in Sample.all {
    for i, level in [3, 0, 5, 1, 4] {
      history.push(:upload(sample, Level(level), first_planes[Int(sample)][i]))
    }

    history.push(:mark(sample, first_marks[Int(sample)]))
    for (patch, level) in first_sightings[Int(sample)] {
      history.push(:mark_at(sample, [(patch, level)]))
    }
  }

  history.extend(steps.first_items(20))
  history.push(:close)
  history.extend(closed_steps.first_items(12))
  history.extend([:close, :read_proposal, :approve_last_read])
  history.extend(late_steps.first_items(4))

  with_server(() => {
    var model = Model.new(new_lab())
    for step in history {
      model.take_step(step)
      model.check()
    }

    expect model.stage is :archived
    model.check_survivors()
  })
}
