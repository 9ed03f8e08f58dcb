// Plays generated histories of a project through the routes, and compares each reply with a plain
// model. It goes by what was sent, and calls none of the server's code.
import json { Json }
import server/scenarios { Reply, kill, start }
import ./lab { Lab, id_of, is_refused, new_lab, picture, put_form, report, with_server }

// The slides differ in their grids and their thresholds, so that one can't pass for another.
table Sample | columns: Int | rows: Int | threshold: Int {
  wide       | 3            | 2         | 50
  tall       | 2            | 3         | 52
}

const patch_count = 6
const depths = [-700, -1, 0, 40, 41, 5000]

type Level = Int where 0 <= it < 6
type Patch = Int where 0 <= it < patch_count

// A score, counted from its slide's threshold. Ties are common, and so are several sharp runs.
table Focus | margin: Int {
  blurred   | -2
  nearly    | -1
  just      | 0
  sharp     | 1
  sharpest  | 2
}

type Scores = [Focus; patch_count]
type Patches = List<Patch> where 1 <= it.size <= 3
type Cites = List<(Sample, Level)> where 1 <= it.size <= 3

type Step =
  | upload(Sample, Level, Scores)
  | mark(Sample, Patches)
  | withdraw(Sample, Int)
  | withdraw_plane(Sample, Level)
  | cite(Cites)
  | close
  | reopen
  | read_proposal
  | approve_last_read
  | crash

type Stage = open | closed | archived

data Mark { id: Text, patches: List<Patch> }

data ModelSlide {
  path: Text,
  planes: Map<Int, Scores> = Map(),
  marks: List<Mark> = [],
  cited: Set<Int> = Set(),
  removed: List<Int> = [],
}

fn ModelSlide.depths(self) -> List<Int> { @planes.keys().sorted() }

fn ModelSlide.kept(self) -> List<Int> { @depths().filter(depth => not @removed.has(depth)) }

// The depths from which the peak can be reached without crossing any blur.
fn ModelSlide.clear_depths(self, patch: Patch) -> List<Int> {
  all = @depths()
  peak = all.max_by(depth => (@planes[depth][patch].margin, -depth)) else return []
  all.filter(depth => {
    between = all.filter(other => min(depth, peak) <= other <= max(depth, peak))
    between.all(other => @planes[other][patch].margin >= 0)
  })
}

// Each marked feature's clear depths.
fn ModelSlide.intervals(self) -> List<List<Int>> {
  @marks.flat_map(mark => mark.patches.map(patch => @clear_depths(patch)))
}

// Whether a marked feature is sharp at this depth and at no other.
fn ModelSlide.needs(self, depth: Int) -> Bool {
  @marks.any(mark => mark.patches.any(patch => {
    @depths().filter(other => @planes[other][patch].margin >= 0) == [depth]
  }))
}

// Every set of planes that has the cited ones and one from each clear interval.
fn ModelSlide.choices(self) -> List<List<Int>> {
  (all, intervals) = (@depths(), @intervals())
  var subsets: List<List<Int>> = [[]]
  for depth in all { subsets += subsets.map(subset => subset + [depth]) }
  subsets.filter(subset => {
    @cited.all(depth => subset.has(depth))
      and intervals.all(clear => clear.is_empty() or clear.any(depth => subset.has(depth)))
  })
}

data SentPlan { slide: Text, keep: List<Int>, remove: List<Int>, features: Int, never_sharp: Int }
data SentProposal is Json { number: Int, keeps: Int, removes: Int, slides: List<SentPlan> }

fn ModelSlide.check_plan(self, plan: SentPlan) {
  choices = @choices()
  expect plan.slide == id_of(@path)
  expect choices.has(plan.keep) and choices.all(choice => choice.size >= plan.keep.size)
  expect plan.remove == @depths().filter(depth => not plan.keep.has(depth))
  expect plan.features == @intervals().size
  expect plan.never_sharp == @intervals().count(clear => clear.is_empty())
}

// `last_read` is the proposal that the curator saw last, which may be out of date.
type Model {
  team: Lab,
  slides: List<ModelSlide>,
  stage: Stage = :open,
  number: Int = 0,
  last_read: SentProposal? = none,
}

fn Model.new(take team: Lab) -> Model {
  slides = Sample.all.map(sample => {
    grid = json.object().put("columns", sample.columns).put("rows", sample.rows)
    body = grid.put("name", sample.name).put("threshold", sample.threshold).finish()
    id = team.specialist.post("{team.path}/slides", body).text_at("id")
    ModelSlide { path: "{team.path}/slides/{id}" }
  })

  Model { team, slides }
}

// Expects this status if the model allows the request, and otherwise a 409.
fn is_accepted(reply: Reply, is_allowed: Bool, status: Int) -> Bool {
  expect reply.status() == if is_allowed { status } else { 409 }
  is_allowed
}

fn Model.renumber(edit self) {
  if @stage is :closed { @number += 1 }
}

fn Model.upload(edit self, sample: Sample, depth: Int, scores: Scores) {
  edit slide = @slides[Int(sample)]
  values = scores.map(focus => sample.threshold + focus.margin)
  grid = json.encode(values.chunks(sample.columns).map(row => copy row))
  reply = put_form(@team.specialist, "{slide.path}/planes/{depth}", grid, picture(depth))
  if slide.kept().has(depth) {
    _ = is_accepted(reply, slide.planes[depth] == scores, 200)
  } else if is_accepted(reply, @stage is :open, 201) {
    slide.planes[depth] = scores
  }
}

data Spot is Json { name: Text, column: Int, row: Int }

fn Model.mark(edit self, sample: Sample, patches: Patches) {
  features = patches.map(patch => Spot {
    name: "spine",
    column: patch % sample.columns,
    row: patch / sample.columns,
  })

  body = json.object().put("taxon", "a").put("features", features).finish()
  reply = @team.specialist.post("{@slides[Int(sample)].path}/specimens", body)
  if not is_accepted(reply, @stage is not :archived, 201) { return }
  @slides[Int(sample)].marks.push(Mark { id: reply.text_at("id"), patches })
  @renumber()
}

fn Model.withdraw(edit self, sample: Sample, choice: Int) {
  edit slide = @slides[Int(sample)]
  if slide.marks.is_empty() { return }
  at = choice.floor_mod(slide.marks.size)
  reply = @team.specialist.delete("{slide.path}/specimens/{slide.marks[at].id}")
  if not is_accepted(reply, @stage is not :archived, 204) { return }
  slide.marks.remove(at)
  @renumber()
}

fn Model.withdraw_plane(edit self, sample: Sample, depth: Int) {
  edit slide = @slides[Int(sample)]
  reply = lab.withdraw_plane(@team.curator, slide.path, depth)
  if @stage is not :open {
    expect is_refused(reply, 409, "project_{@stage.name}")
  } else if not slide.planes.has(depth) {
    expect reply.status() == 404
  } else if slide.cited.has(depth) {
    expect is_refused(reply, 409, "plane_cited")
  } else if slide.needs(depth) {
    expect is_refused(reply, 409, "plane_needed")
  } else {
    expect reply.status() == 204
    _ = slide.planes.swap_remove(depth)
  }
}

fn Model.cite(edit self, cites: Cites) {
  planes = cites.map(((sample, level)) => (@slides[Int(sample)].path, depths[level]))
  are_kept = cites.all(((sample, level)) => @slides[Int(sample)].kept().has(depths[level]))
  if not is_accepted(report(@team.specialist, @team.path, planes), are_kept, 201) { return }
  for (sample, level) in cites { @slides[Int(sample)].cited.add(depths[level]) }
  @renumber()
}

fn Model.close(edit self) {
  reply = @team.close()
  if not is_accepted(reply, @stage is :open, 200) { return }
  @stage = :closed
  @renumber()
  expect reply.body == @team.proposal().body
  @last_read = json.decode<SentProposal>(reply.body)
}

fn Model.approve_last_read(edit self) {
  seen = copy @last_read else return
  reply = @team.approve(seen.number)
  if not is_accepted(reply, @stage is :closed and seen.number == @number, 200) { return }
  expect json.decode<SentProposal>(reply.body) == seen
  @stage = :archived
  for i, plan in seen.slides { @slides[i].removed = plan.remove }
}

fn Model.take_step(edit self, step: Step) {
  match step {
    :upload(sample, level, scores) => @upload(sample, depths[level], scores)
    :mark(sample, patches) => @mark(sample, patches)
    :withdraw(sample, choice) => @withdraw(sample, choice)
    :withdraw_plane(sample, level) => @withdraw_plane(sample, depths[level])
    :cite(cites) => @cite(cites)
    :close => @close()
    :reopen => if is_accepted(@team.reopen(), @stage is :closed, 204) { @stage = :open }
    :read_proposal => if @stage is not :open {
      @last_read = json.decode<SentProposal>(@team.proposal().body)
    }
    :approve_last_read => @approve_last_read()
    :crash => {
      kill()
      start([])
    }
  }
}

fn Model.check(self) {
  for slide in @slides { expect @team.kept(slide.path) == slide.kept() }
  if @stage is :open {
    expect @team.proposal().status() == 404
    return
  }

  proposal = json.decode<SentProposal>(@team.proposal().body)
  expect proposal.number == @number and proposal.slides.size == @slides.size
  for i, slide in @slides { slide.check_plan(proposal.slides[i]) }
  expect proposal.keeps == proposal.slides.sum(plan => plan.keep.size)
  expect proposal.removes == proposal.slides.sum(plan => plan.remove.size)
}

// The harm, judged by the images that can still be fetched.
fn Model.check_survivors(self) {
  for slide in @slides {
    survivors = slide.depths().filter(depth => {
      @team.specialist.get("{slide.path}/planes/{depth}/image").bytes() == picture(depth)
    })

    expect slide.cited.all(depth => survivors.has(depth))
    for clear in slide.intervals() {
      expect clear.is_empty() or clear.any(depth => survivors.has(depth))
    }

    expect slide.choices().all(choice => choice.size >= survivors.size)
  }
}

// An approval ends most of what can happen, so `closed_steps` has its own turn before the last one.
test "whatever the order, the fewest planes are kept, and features and citations survive" (
  first_planes: [[Scores; 5]; 2],
  first_marks: [Patches; 2],
  steps: List<Step>,
  closed_steps: List<Step>,
  late_steps: List<Step>,
) with scenarios {
  set_time_limit(5m)
  var history = List<Step>()
  for sample in Sample.all {
    for i, level in [3, 0, 5, 1, 4] {
      history.push(:upload(sample, Level(level), first_planes[Int(sample)][i]))
    }

    history.push(:mark(sample, first_marks[Int(sample)]))
  }

  history.extend(steps.first_items(20))
  history.push(:close)
  history.extend(closed_steps.first_items(12))
  history.extend([:close, :read_proposal, :approve_last_read])
  history.extend(late_steps.first_items(4))

  with_server(() => {
    var model = Model.new(new_lab())
    for step in history {
      model.take_step(step)
      model.check()
    }

    expect model.stage is :archived
    model.check_survivors()
  })
}
