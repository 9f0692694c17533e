// Readers' checks, which go back to the dataset's team. No reply here says who wrote one.
import error
import json { Json }
import multipart
import server/http { Request, Response, SignedIn }
import server/verbs { Verbs }
import ./access { Viewer }
import ./assignments
import ./balance
import ./deadline
import ./state { database, Check, State }
import ./uploads { Upload }

const max_checks = 20

pub fn add_routes(edit router: http.Router<Text>) {
  router.read("GET /assignments/:name/checks", list_mine)
  router.read("GET /rounds/:round/teams/:team/checks", list_for_team)
  router.stream("GET /checks/:id", download)
  router.with(uploads.route_options, group => group.write("POST /assignments/:name/checks", upload))
}

// Adds a check of the version that the viewer received, and returns its id. Their earlier checks
// are kept. Sending the latest one again returns that one's id, so a retry is safe.
pub fn add(edit state: State, viewer: Viewer, name: Str, sent: Upload, new_id: Str) -> Text {
  claim if succeeds and (old state).is_valid() { state.is_valid() }

  // The check is there, with this file, under the viewer's assignment that has this name.
  claim if succeeds {
    state.checks.row(result) is some(check)
      and check.upload.file.sha256 == sent.file.sha256
      and check.assignment.1 == viewer.id
      and (old state).assignments.row(check.assignment)?.name == name
  }

  (key, assignment) = viewer.assignment(state, name)
  version = assignments.receipt_of(assignment).version
  earlier = state.checks_of(key)
  if earlier.last() is some((id, latest)) and latest.upload.is_same_file(sent) { return id }
  if earlier.size >= max_checks {
    fail error.conflict("an assignment has at most {max_checks} checks", code: "too_many")
  }

  was_counted = deadline.counts_as_reader(state, key, sent.at)
  state.checks.insert(new_id, Check {
    assignment: key,
    version,
    upload: sent,
    replaces: earlier.last()?.0,
  })

  // Without this step, the claim about `is_valid` takes a long search.
  prove if (old state).is_valid() { state.is_valid() and state.is_valid_outside(key.0) }
  if not was_counted { balance.rebalance(edit state, key.0, sent.at) }
  new_id
}

data CheckView is Json {
  id: Text,
  file_name: Text,
  bytes: Int,
  uploaded_at: Moment,
  replaces: Text?,
  dataset_sha256: Text,
  dataset_version: Int? = none,  // only for the team, as a reader isn't told of other versions
}

data CheckList is Json { checks: List<CheckView> }

fn download_name(id: Str) -> Text { "check-{id}" }

fn view(state: State, id: Str, check: Check) -> CheckView {
  (round, _, team) = check.assignment
  CheckView {
    id,
    file_name: check.upload.file_name(download_name(id)),
    bytes: check.upload.file.blob.size,
    uploaded_at: check.upload.at,
    replaces: check.replaces,
    dataset_sha256: state.version((round, team, check.version)).upload.file.sha256,
  }
}

fn view_for_team(state: State, id: Str, check: Check) -> CheckView {
  CheckView { ..view(state, id, check), dataset_version: check.version }
}

// A reader's view of their check is the same whichever team, and whichever of its versions, had the
// file that they received.
pub proof fn view_hides_the_team(
  state: State,
  id: Text,
  check: Check,
  other_state: State,
  other: Check,
) {
  require identical(check.upload, other.upload) and check.replaces == other.replaces
  require state.file_of((check.assignment.0, check.assignment.2, check.version)) is some(file)
    and other_state.file_of((other.assignment.0, other.assignment.2, other.version)) == file
  claim if view(state, id, check) returns seen and view(other_state, id, other) returns other_seen {
    seen == other_seen
  }
}

// A team's view of a check is the same whoever wrote it.
pub proof fn view_hides_the_reader(state: State, id: Text, check: Check, other_reader: Text) {
  require state.file_of((check.assignment.0, check.assignment.2, check.version)) is not none
  claim view_for_team(state, id, check) == view_for_team(state, id, Check {
    ..check,
    assignment: (check.assignment.0, other_reader, check.assignment.2),
  })
}

fn upload(caller: SignedIn<Text>, name: Str, form: multipart.Form) -> Response {
  viewer = access.viewer_for(caller)
  _ = viewer.assignment(database.state(), name)  // so that a stranger's file isn't written
  uploads.receive(caller, form, "check", (state, tx, sent) => {
    id = add(edit state, viewer, name, sent, tx.new_id())
    http.json_of(201, view(state, id, viewer.check(state, id)))
  })
}

fn list_mine(caller: SignedIn<Text>, request: Request, name: Str) -> CheckList {
  database.read(request, state => {
    (key, _) = access.viewer_for(caller).assignment(state, name)
    CheckList { checks: state.checks_of(key).map(((id, check)) => view(state, id, check)) }
  })
}

fn list_for_team(caller: SignedIn<Text>, request: Request, round: Int, team: Str) -> CheckList {
  database.read(request, state => {
    key = access.viewer_for(caller).team(state, round, team)
    rows = state.checks.all_with_key(it => it.team, key).to_list()
    CheckList { checks: rows.map(((id, check)) => view_for_team(state, id, check)) }
  })
}

fn download(caller: SignedIn<Text>, edit out: http.Stream, request: Request, id: Str) {
  check = database.read(request, state => access.viewer_for(caller).check(state, id))
  check.upload.send_as(download_name(id), request, edit out)
}
