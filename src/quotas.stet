// How much may be stored. These bound one project's size, and the time that one change can take.
// Any member may add projects, so only `check_memory_for_plane` bounds the planes of them all.
import error
import runtime

pub const projects_per_creator = 1_000
pub const team_size = 1_000
pub const slides_per_project = 1_000
pub const planes_per_slide = 256
pub const planes_per_project = 20_000
pub const specimens_per_slide = 2_000
pub const specimens_per_project = 50_000
pub const upload_bytes = 64 << 20
pub const image_bytes_per_project = 256 << 30

// A specialist can't file a report once the project has this many, whoever filed them. Curators may
// go on for some more.
pub const report_limit_for_specialists = 1_000
pub const reports_left_for_curators = 100

// Fails with 409 if there's no room for one more.
pub fn check_room(used: Int, limit: Int, take message: error.Sentence) {
  claim succeeds == (used < limit)

  if used >= limit { fail error.conflict(message, code: "over_quota") }
}

// Fails with 507 if the server's data, plus twice this upload, comes to half of its memory limit.
// The store refuses other additions at three quarters, so marks, reports and proposals have the
// room in between. An upload counts because it's copied in memory while it's saved.
pub fn check_memory_for_plane(body_bytes: Size) {
  limit = runtime.read(:memory_limit) else return
  used = runtime.read(:memory_long_lived) else return
  if used + 2 * body_bytes >= limit / 2 {
    fail error.new(507, "The server has no memory for this plane.", code: "memory")
  }
}

// Fails with 507 once the server's data and code come to 68% of its memory limit, so that nothing
// is removed while a team can't mark it. The store refuses marks from 75%, or from 70% if their
// sender has many idempotency keys, and what's measured wavers a little.
pub fn check_memory_for_approval() {
  limit = runtime.read(:memory_limit) else return
  data = runtime.read(:memory_long_lived) else return
  code = runtime.read(:code_memory) else 0
  if data + code >= limit / 100 * 68 {
    fail error.new(507, "The server's memory is too full for an approval.", code: "memory")
  }
}
