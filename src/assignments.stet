// What a student has been given to read. No reply here says which team a dataset is from.
//
// A download begins with `open`, which fixes the assignment and returns the notes. Nothing about a
// dataset is shown before that has been saved.
import error
import json { Json }
import server/http { Request, Response, SignedIn }
import server/verbs { Verbs }
import ./access { Viewer }
import ./balance
import ./deadline { Status }
import ./lapses
import ./state { database, Assignment, AssignmentKey, Receipt, State, Version, stays_fair }

pub fn add_routes(edit router: http.Router<Text>) {
  router.write("GET /assignments", list)
  router.write("POST /assignments/:name/open", open)
  router.stream("GET /assignments/:name/data", download)
}

// Fixes an unopened assignment to its team's latest version. Extras are opened by this too.
pub fn add_receipt(edit state: State, key: AssignmentKey, assignment: Assignment, now: Moment) {
  proved require identical(state.assignments.row(key), some(assignment)) and state.is_waiting(key)
  claim state.assignments.differs_only_at((old state).assignments, key) and state.is_opened(key)
  claim if (old state).is_ready(key) { state.is_fair_opening(key) }
  claim if (old state).is_valid() { state.is_valid_outside(key.0) }

  // The other assignments are still safe, unless one makes a student swap with this one.
  claim if (old state).is_valid() {
    state.is_valid() or any other: AssignmentKey {
      state.assignments.row(other) is not none and state.is_student_swap(key, other)
    }
  }

  (round, reader, team) = key
  (number, version) = state.latest_version((round, team))
  receipt = Receipt { version: number, sha256: version.upload.file.sha256, at: now }
  prove if state.is_ready(key) {
    state.is_not_received(reader, receipt.sha256)
      and state.assignments.rows_with(it => it.received, (receipt.sha256, reader)).size() == 0
  }

  state.assignments.put(key, Assignment { ..assignment, receipt })
}

// Opening an assignment again changes nothing.
fn mark_opened(edit state: State, viewer: Viewer, name: Str, now: Moment) {
  claim if succeeds and (old state).is_valid() {
    state.is_valid() and state.has_opened_fairly(old state)
  }

  claim every key: AssignmentKey {
    if (old state).is_opened(key) {
      identical(state.assignments.row(key), (old state).assignments.row(key))
    }
  }

  (key, assignment) = viewer.assignment(state, name)
  if assignment.receipt is not none { return }
  add_receipt(edit state, key, assignment, now)

  // One of this dataset's authors may have been waiting for the reader's work, which is now barred.
  if state.student_swaps_with(key).is_empty() { return }
  spec opened = state
  balance.rebalance(edit state, key.0, now)
  proof stays_fair(opened, state, key)
}

pub fn receipt_of(assignment: Assignment) -> Receipt {
  assignment.receipt else fail error.conflict("open the assignment first", code: "not_opened")
}

// The version that the viewer got when they opened this assignment.
pub fn received(state: State, viewer: Viewer, name: Str) -> Version {
  claim if succeeds {
    any key: AssignmentKey {
      key.1 == viewer.id
        and state.assignments.row(key)?.name == name
        and state.assignments.row(key)?.receipt is some(receipt)
        and state.versions.row((key.0, key.2, receipt.version)) is some(version)
        and identical(version, result)
    }
  }

  ((round, _, team), assignment) = viewer.assignment(state, name)
  state.version((round, team, receipt_of(assignment).version))
}

data AssignmentView { name: Text, round: Int, opened_at: Moment?, status: Status, is_extra: Bool }
data AssignmentList is Json { assignments: List<AssignmentView> }

fn list(caller: SignedIn<Text>, request: Request) -> AssignmentList {
  now = lapses.save_catch_up(caller)
  database.read(request, state => AssignmentList { assignments: views_for(state, caller.id, now) })
}

fn views_for(state: State, reader: Str, now: Moment) -> List<AssignmentView> {
  // The rows are in the order of their teams' names, which the list mustn't show.
  claim every at in 1..result.size {
    result[at - 1].round < result[at].round
      or (result[at - 1].round == result[at].round and result[at - 1].name <= result[at].name)
  }

  views = state.rounds.all().keys().flat_map(round => {
    state.assignments.all().under((round, reader)).to_list().map(((key, assignment)) => {
      AssignmentView {
        name: assignment.name,
        round,
        opened_at: assignment.receipt?.at,
        status: deadline.status(state, key, now),
        is_extra: assignment.is_extra,
      }
    })
  })

  views.sorted_by(view => (view.round, view.name[..]))
}

// The version's number and time are left out, since classmates may know who was late.
pub data Opened is Json { file_name: Text, notes: Text, bytes: Int, sha256: Text }

pub fn opened_view(name: Str, version: Version) -> Opened {
  Version { upload, notes } = version
  Opened {
    file_name: upload.file_name(name),
    notes,
    bytes: upload.file.blob.size,
    sha256: upload.file.sha256,
  }
}

// Opening shows nothing of a version but its notes, and its file's contents and ending.
pub proof fn opening_shows_only_contents(name: Text, one: Version, other: Version) {
  require one.notes == other.notes and one.upload.format == other.upload.format
  require one.upload.file.sha256 == other.upload.file.sha256
  require one.upload.file.blob.size == other.upload.file.blob.size
  claim opened_view(name, one) == opened_view(name, other)
}

fn open(caller: SignedIn<Text>, request: Request, name: Str) -> Response {
  database.write(request, caller, (state, tx) => {
    viewer = access.viewer_for(caller)
    if viewer.assignment(state, name).1.receipt is none { lapses.catch_up(edit state, tx.now) }
    mark_opened(edit state, viewer, name, tx.now)
    http.json_of(200, opened_view(name, received(state, viewer, name)))
  })
}

fn download(caller: SignedIn<Text>, edit out: http.Stream, request: Request, name: Str) {
  version = database.read(request, state => received(state, access.viewer_for(caller), name))
  version.upload.send_as(name, request, edit out)
}
