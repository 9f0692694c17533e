// A classroom drop box that passes each team's dataset to classmates for checking.
//
// What must never happen, and what stops it. NOTES.md has the rules in full.
// - Someone gets their own or a teammate's work, or the same file twice, or two teams or students
//   swap. exchange.stet keeps those from the planner, and `State.rules`, in rules.stet, refuses any
//   change that has one. It's proved that no route tries, since each leaves the rows as valid.stet
//   describes them. old_data.stet takes back any unopened ones that an earlier release allowed.
// - Moving a student does one of those, or loses work. teams.stet records whom a team has lost, and
//   refuses a move that clashes with what's been opened. It has claims about both.
// - An opened assignment changes, or a check comes loose from its version. `State.rules` refuses
//   those too, and it's proved that no route tries.
// - Someone is given the work of an author whom they read recently. exchange.stet keeps that from
//   the planner, which is only tested.
// - A short dataset goes unreported, or an extra goes to one that isn't short. report.stet and
//   extras.stet both count by `deadline.readers`, and have claims about that.
// - A file that nobody reads goes unreported. report.stet has claims about that too.
// - An old password of the teacher's still works. teacher.stet replaces it before anything is
//   served.
// - A student sees what isn't theirs. Handlers find rows through access.stet, which has claims.
// - A student learns who is at the other end. Replies have their own types, and only the one in
//   report.stet names both ends.

import cores
import settings
import system
import server/auth
import server/config
import server/http
import server/members
import server/saved_state
import ./accounts
import ./assignments
import ./checks
import ./datasets
import ./extras
import ./marks
import ./old_data
import ./report
import ./rounds
import ./state { database }
import ./teacher
import ./teams

fn add_routes(edit router: http.Router<Text>) {
  accounts.add_routes(edit router)
  rounds.add_routes(edit router)
  teams.add_routes(edit router)
  datasets.add_routes(edit router)
  assignments.add_routes(edit router)
  extras.add_routes(edit router)
  checks.add_routes(edit router)
  report.add_routes(edit router)
  marks.add_routes(edit router)
  router.health("/healthz", () => true)
}

fn sign_in(request: http.SignInRequest) -> auth.SignIn<Text> {
  members.identify_caller(request, database.members())
}

fn main() {
  system.private_file_modes()  // so that this machine's other users can't read what it saves
  host = settings.host("HOST") else "127.0.0.1"
  port = settings.port("PORT") else 8080
  http_config = http.Config {
    max_body: 65_536,
    cpu: 2s,  // Most writes run the planner, which can come close to the usual 250 ms.
    staff_role: accounts.teacher_role,
  }

  // Keeping the reply for each idempotency key would let one student fill the memory with repeats.
  store_options = saved_state.Options { idempotency_key_ttl: 0s }

  // Check the settings first, since opening the data may upgrade it, and that can't be undone.
  http_config.validate(host)
  with saved_state.Store = database.open(store_options) {
    teacher.apply_settings()
    old_data.take_back_barred_assignments()
    cores.each(config.core_count(port), _ => {
      http.serve(
        host,
        port,
        http_config,
        sign_in,
        http.coded_errors,
        add_routes,
        store: database.upkeep(),
      )
    })
  }
}
