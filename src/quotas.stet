// How much may be stored. These bound one project's size, and the time that one change can take.
// They don't keep the server's memory from filling, since anyone may add projects.
import error

pub const projects_per_creator = 1_000
pub const team_size = 1_000
pub const slides_per_project = 1_000
pub const planes_per_slide = 256
pub const planes_per_project = 20_000
pub const specimens_per_slide = 2_000
pub const specimens_per_project = 50_000
pub const reports_per_project = 1_000
pub const upload_bytes = 64 << 20
pub const image_bytes_per_project = 256 << 30

// Fails with 409 if there's no room for one more.
pub fn check_room(used: Int, limit: Int, take message: error.Sentence) {
  claim succeeds == (used < limit)

  if used >= limit { fail error.conflict(message, code: "over_quota") }
}
