// The stored data. rules.stet has the rules that every change to it has to pass as it runs, and
// promises.stet has what's proved of every route.
part promises, proofs/state, rules

import error
import json
import server/attachments
import server/private_rows { Private }
import server/saved_state { Tx }
import server/store
import ./evidence { Evidence, has_every_image }
import ./focus { Target }
import ./image_format { ImageFormat }
import ./quotas

pub type Name = Text where 1 <= it.size <= 400 and not it.is_blank(), "needs 1 to 400 bytes of text"

// A project is archived for good once a curator approves its proposal.
pub type Stage = open | closed | archived
pub Stage is json.Json

// `proposal` is the number of the latest proposal. No number is used twice.
pub data Project { name: Name, created_by: Text, stage: Stage = :open, proposal: Int = 0 }

// Fails with 409 unless the project is at one of these stages.
pub fn Project.check_stage(self, allowed: [Stage]) {
  claim succeeds == allowed.has(@stage)

  if allowed.has(@stage) { return }
  fail match @stage {
    :open => error.conflict("The project is still open.", code: "project_open")
    :closed => error.conflict("The project is closed.", code: "project_closed")
    :archived => error.conflict("The project is archived.", code: "project_archived")
  }
}

pub data ProjectIndexes { creator: store.Index<Text> }

pub ProjectIndexes is store.Indexes<Text, Private<Project>> {
  fn add_keys(edit self, _id: Text, stored: Private<Project>) {
    @creator.add(stored.read_for_index(@creator).created_by)
  }
}

pub type Role = specialist | curator
pub Role is json.Json

// A place on a project's team.
pub data Seat { name: Text, role: Role }

pub data SeatIndexes { member: store.Index<Text>, curated: store.Index<Text> }

pub SeatIndexes is store.Indexes<(Text, Text), Private<Seat>> {
  fn add_keys(edit self, key: (Text, Text), stored: Private<Seat>) {
    (project, member) = key
    @member.add(member)
    if stored.read_for_index(@curated).role is :curator { @curated.add(project) }
  }
}

pub type GridSize = Int where 1 <= it <= 100

// All of a slide's planes are scored on the same grid of patches. A patch is sharp in a plane if
// its score there is at least `threshold`.
//
// The code calls one of these a `slide_record`, since `slide` is always an id, as in the routes.
pub data Slide { name: Name, columns: GridSize, rows: GridSize, threshold: u16 }

// In nanometres, from any origin that the slide's planes share.
pub type Depth = Int where -1_000_000_000 <= it <= 1_000_000_000

// A project, a slide and a depth.
pub type PlaneKey = (Text, Text, Int)

pub data Image { file: attachments.File, format: ImageFormat }

// Whether the two were uploaded with the same bytes, whichever files they're stored in.
pub fn Image.is_same_picture(self, other: Image) -> Bool {
  @file.sha256 == other.file.sha256 and @format == other.format
}

pub type GridIndex = Int where 0 <= it < 100

// A part of a specimen that has to stay sharp, the patch that it lies in, and the plane in which it
// was seen. That's any Int, so that one out of range is refused like any missing plane.
pub data Feature is json.Json { name: Name, column: GridIndex, row: GridIndex, depth: Int? = none }
pub type Features = List<Feature> where 1 <= it.size <= 16

pub data Specimen { taxon: Name, features: Features, marked_by: Text }

// The position of the feature's score among a plane's scores.
pub fn Slide.patch_of(self, feature: Feature) -> Size { feature.row * @columns + feature.column }

pub fn Slide.target_of(self, feature: Feature) -> Target {
  Target { patch: @patch_of(feature), depth: feature.depth }
}

pub fn Slide.targets_of(self, specimen: Specimen) -> List<Target> {
  specimen.features.map(feature => @target_of(feature))
}

pub type SlideId = Text where it.size <= 64
pub data Citation is json.Json { slide: SlideId, depth: Depth }
pub type Citations = List<Citation> where 1 <= it.size <= 500

pub data Report { title: Name, cites: Citations, filed_by: Text }

pub spec fn cites(row: Private<Report>?, slide: Str, depth: Int) -> Bool {
  inside(row) is some(report)
    and any cited in report.cites { cited.slide == slide and cited.depth == depth }
}

pub data ReportIndexes { cited: store.Index<PlaneKey> }

pub ReportIndexes is store.Indexes<(Text, Text), Private<Report>> {
  fn add_keys(edit self, key: (Text, Text), stored: Private<Report>) {
    claim every plane: PlaneKey {
      @cited.has(plane)
        == ((old @cited).has(plane) or (plane.0 == key.0 and cites(stored, plane.1, plane.2)))
    }

    spec all = stored.read_for_index(@cited).cites
    spec var done = 0
    for citation in stored.read_for_index(@cited).cites {
      invariant every plane: PlaneKey {
        is_seen = any cited in all[..done] { cited.slide == plane.1 and cited.depth == plane.2 }
        @cited.has(plane) == ((old @cited).has(plane) or (plane.0 == key.0 and is_seen))
      }

      @cited.add((key.0, citation.slide, citation.depth))
      spec done += 1
    }
  }
}

// One slide's part of a proposal: the depths to keep and to remove, how many features are marked,
// and how many of those are sharp in no plane.
pub data Plan { keep: List<Int>, remove: List<Int>, features: Int, never_sharp: Int }

// Each `Private` row is owned by its project, whose id begins its key.
pub type State {
  pub projects: store.Table<Text, Private<Project>, store.InMemory, ProjectIndexes> = store.Table(),

  // By project and member.
  pub team: store.Table<(Text, Text), Private<Seat>, store.InMemory, SeatIndexes> = store.Table(),

  // By project and id.
  pub slides: store.Table<(Text, Text), Private<Slide>> = store.Table(),

  // Each plane's scores, row by row, and its image. An approval removes just the image, and a
  // withdrawal removes both.
  pub scores: store.Table<PlaneKey, Private<List<u16>>> = store.Table(),
  pub images: store.Table<PlaneKey, Private<Image>> = store.Table(),

  // By project, slide and id.
  pub specimens: store.Table<(Text, Text, Text), Private<Specimen>> = store.Table(),

  // By project and id.
  pub reports: store.Table<(Text, Text), Private<Report>, store.InMemory, ReportIndexes> =
    store.Table(),

  // By project and slide. An open project has none.
  pub plans: store.Table<(Text, Text), Private<Plan>> = store.Table(),
}

pub State is store.Tables

pub const database = saved_state.Database<State>.new()

pub fn State.has_curator(self, project: Str) -> Bool {
  @team.count_by(it => it.curated, project) > 0
}

pub fn State.is_cited(self, plane: PlaneKey) -> Bool {
  claim result == any id: Text { cites(@reports.row((plane.0, id)), plane.1, plane.2) }

  @reports.count_by(it => it.cited, plane) > 0
}

pub State is saved_state.Stored {
  keeps_members = true
  keeps_files = true

  fn rules(before: State, after: State, edit tx: Tx) {
    guard_projects(before, after, edit tx)
    guard_records(before, after, edit tx)

    // Only the tests that break a rule on purpose skip these.
    if not tx.skips_proof {
      proved require keeps_records(before, after)
      proved require removes_as_approved(before, after)
      proved require withdraws_one_plane(before, after, tx.user_id)
      proved require withdraws_no_evidence(before, after)
      proved require changes_one_threshold(before, after, tx.user_id)
      proved require renumbers(before, after)
      proved require archives_for_good(before, after)
      proved require adds_whole_rows(before, after)
      proved require names_sharp_planes(before, after)
      proved require replans(before, after)
      proved require keeps_outsiders_out(before, after, tx.user_id)
      proved require needs_a_curator(before, after, tx.user_id)
      proved require changes_marks_singly(before, after)

      // This follows from the lines above, so the prover calls it empty. It's what carries them
      // from one change to a whole history.
      proof stays_valid(before, after, tx.user_id)
      proved require if before.is_valid() { after.is_valid() }
    }
  }
}
