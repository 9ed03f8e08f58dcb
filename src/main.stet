// A store for microscope focus stacks, which finds the fewest planes that keep every marked fossil
// sharp. NOTES.md lists what must always hold, and README.md says how each of those is checked.

import cores
import settings
import system
import server/account
import server/attachments
import server/auth
import server/config
import server/http
import server/members
import server/private_rows
import server/saved_state
import ./access
import ./accounts
import ./approval
import ./closing
import ./doubts
import ./planes
import ./projects
import ./proposals
import ./quotas
import ./reports
import ./slides
import ./specimens
import ./state { database }
import ./team

// A project's rows can only be read for someone on its team, or by the rules on a change.
claim never uses private_rows.read_as except [
  access.viewer_for,
  access.writer_for,
  state.State.rules,
]

// Only the route that asks for the join key may sign anyone up.
claim never uses account.sign_up_with_rules except [accounts.join]

fn add_routes(edit router: http.Router<Text>) {
  accounts.add_routes(edit router)
  projects.add_routes(edit router)
  team.add_routes(edit router)
  slides.add_routes(edit router)
  planes.add_routes(edit router)
  specimens.add_routes(edit router)
  doubts.add_routes(edit router)
  reports.add_routes(edit router)
  proposals.add_routes(edit router)
  closing.add_routes(edit router)
  approval.add_routes(edit router)
  router.health("/healthz", () => true)
}

fn sign_in(request: http.SignInRequest) -> auth.SignIn<Text> {
  members.identify_caller(request, database.members())
}

// HOSTS lists the names that the server answers to, and DATA is the folder for its data. JOIN_KEY
// keeps out those who don't know it.
fn main() {
  system.private_file_modes()  // so that this machine's other users can't read what it saves
  host = settings.host("HOST") else "127.0.0.1"
  port = settings.port("PORT") else 8080
  join_key = accounts.JoinKey.from_settings()

  http_config = http.Config { max_body: 65_536, logged_params: ["project"] }

  files = attachments.Options { max_bytes_per_owner: quotas.image_bytes_per_project }

  // Check the settings first, since opening the data may upgrade it, and that can't be undone.
  http_config.validate(host)
  with settings.Given = settings.give(join_key),
      saved_state.Store = database.open(saved_state.Options { files }) {
    cores.each(config.core_count(port), _ => {
      http.serve(
        host,
        port,
        http_config,
        sign_in,
        http.coded_errors,
        add_routes,
        store: database.upkeep(),
      )
    })
  }
}
