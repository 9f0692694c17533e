// These tests break each rule in `State.rules` on purpose. The routes never do, so nothing else
// would notice if a rule were weakened or removed.
import server/attachments { fake_file }

// Returns the name of the rule that refuses this edit, or none if it's allowed.
fn refusal(before: State, make_edit: fn(edit State)) -> Text? {
  var after = copy before, tx = saved_state.fake_tx("anyone", Moment.epoch())
  make_edit(edit after)
  saved_state.run_rules(before, after, edit tx)
  tx.broken_rule.map(broken => "{broken.text()}")
}

fn round_in(phase: Phase) -> Round { Round { settings: Settings { title: "Heights" }, phase } }

test "only the latest round is open, and a closed one stays closed" {
  rule = "only the latest round is open, and a closed one stays closed"
  var before = State {}
  before.rounds.put(1, round_in(:exchanging))
  expect refusal(before, state => state.rounds.put(2, round_in(:collecting))) == rule
  expect refusal(before, state => state.rounds.put(1, round_in(:closed))) is none

  before.rounds.put(1, round_in(:closed))
  expect refusal(before, state => state.rounds.put(2, round_in(:collecting))) is none
  expect refusal(before, state => state.rounds.put(1, round_in(:exchanging))) == rule
}

fn upload_of(contents: Str) -> Upload {
  Upload { file: fake_file(contents), format: :csv, at: Moment.epoch() }
}

fn hand_in(edit state: State, round: Int, team: Str, number: Int, contents: Str) {
  state.datasets.put((round, team), Dataset { latest_version: number, lot: 0 })
  state.versions.put((round, team, number), Version { upload: upload_of(contents), notes: "" })
}

fn seat(edit state: State, round: Int, student: Str, team: Str) {
  state.seats.put((round, student), Seat { student_name: student, team })
}

// Ann's owls and Bo's wrens have handed in, and Cy's larks haven't.
fn class() -> State {
  var state = State {}
  for (student, team) in [("ann", "owls"), ("bo", "wrens"), ("cy", "larks")] {
    seat(edit state, 1, student, team)
  }

  hand_in(edit state, 1, "owls", 1, "owl data")
  hand_in(edit state, 1, "wrens", 1, "wren data")
  state
}

fn move_off(edit state: State, student: Str, from: Str, to: Str) {
  state.departures.put((1, from, student), ())
  seat(edit state, 1, student, to)
}

test "whoever leaves a team that has handed in stays its author" {
  rule = "whoever leaves a team that has handed in stays its author"
  expect refusal(class(), state => seat(edit state, 1, "cy", "owls")) is none
  var before = class()
  seat(edit before, 1, "al", "owls")
  expect refusal(before, state => seat(edit state, 1, "ann", "larks")) == rule
  expect refusal(before, state => state.seats.remove((1, "ann"))) == rule
  expect refusal(before, state => move_off(edit state, "ann", "owls", "larks")) is none

  move_off(edit before, "ann", "owls", "larks")
  expect refusal(before, state => state.departures.remove((1, "owls", "ann"))) == rule
}

test "a team that has handed in keeps a student" {
  expect refusal(class(), state => move_off(edit state, "ann", "owls", "larks"))
    == "a team that has handed in keeps a student"
}

test "a team that has handed in has a dataset" {
  rule = "a team that has handed in has a dataset"
  version = Version { upload: upload_of("lark data"), notes: "" }
  expect refusal(class(), state => hand_in(edit state, 1, "larks", 1, "lark data")) is none
  expect refusal(class(), state => state.versions.put((1, "larks", 1), version)) == rule
  expect refusal(class(), state => state.datasets.remove((1, "owls"))) == rule
}

test "a version never changes" {
  rule = "a version never changes"
  expect refusal(class(), state => hand_in(edit state, 1, "owls", 2, "better")) is none
  expect refusal(class(), state => hand_in(edit state, 1, "owls", 1, "better")) == rule
  expect refusal(class(), state => state.versions.remove((1, "owls", 1))) == rule
}

fn assign(edit state: State, round: Int, reader: Str, reader_team: Str, team: Str) {
  state.assignments.put((round, reader, team), Assignment { name: "{round}{reader}", reader_team })
}

test "a reader is on another team, which has handed in" {
  rule = "a reader is on another team, which has handed in"
  expect refusal(class(), state => assign(edit state, 1, "ann", "owls", "wrens")) is none
  expect refusal(class(), state => assign(edit state, 1, "ann", "owls", "owls")) == rule
  expect refusal(class(), state => assign(edit state, 1, "ann", "wrens", "owls")) == rule
  expect refusal(class(), state => assign(edit state, 1, "cy", "larks", "owls")) == rule
}

fn open(edit state: State, key: AssignmentKey, version: Int, contents: Str) {
  receipt = Receipt { version, sha256: fake_file(contents).sha256, at: Moment.epoch() }
  expect state.assignments.update(key, assignment => assignment.receipt = receipt)
}

const ann_reads_wrens: AssignmentKey = (1, "ann", "wrens")

test "an opened assignment never changes" {
  rule = "an opened assignment never changes"
  var before = class()
  hand_in(edit before, 1, "wrens", 2, "better")
  assign(edit before, 1, "ann", "owls", "wrens")
  expect refusal(before, state => state.assignments.remove(ann_reads_wrens)) is none

  open(edit before, ann_reads_wrens, 1, "wren data")
  expect refusal(before, state => state.assignments.remove(ann_reads_wrens)) == rule
  expect refusal(before, state => open(edit state, ann_reads_wrens, 2, "better")) == rule
  expect refusal(before, state => assign(edit state, 1, "ann", "owls", "wrens")) == rule
}

test "a receipt names a stored version of that team's dataset" {
  rule = "a receipt names a stored version of that team's dataset"
  var before = class()
  assign(edit before, 1, "ann", "owls", "wrens")
  expect refusal(before, state => open(edit state, ann_reads_wrens, 1, "wren data")) is none
  expect refusal(before, state => open(edit state, ann_reads_wrens, 2, "wren data")) == rule
  expect refusal(before, state => open(edit state, ann_reads_wrens, 1, "other data")) == rule
}

test "no two teams read each other" {
  var before = class()
  assign(edit before, 1, "ann", "owls", "wrens")
  expect refusal(before, state => assign(edit state, 1, "bo", "wrens", "owls"))
    == "no two teams read each other"
}

test "as the teams are now, none reads itself or its reader" {
  rule = "as the teams are now, none reads itself or its reader"
  var before = class()
  seat(edit before, 1, "al", "owls")
  hand_in(edit before, 1, "larks", 1, "lark data")
  assign(edit before, 1, "ann", "owls", "wrens")
  open(edit before, ann_reads_wrens, 1, "wren data")
  expect refusal(before, state => move_off(edit state, "ann", "owls", "wrens")) == rule
  expect refusal(before, state => move_off(edit state, "ann", "owls", "larks")) is none

  var moved = copy before
  move_off(edit moved, "ann", "owls", "larks")
  expect refusal(moved, state => assign(edit state, 1, "bo", "wrens", "larks")) == rule

  assign(edit before, 1, "bo", "wrens", "larks")
  expect refusal(before, state => move_off(edit state, "ann", "owls", "larks")) == rule
}

fn check_version(edit state: State, version: Int) {
  upload = upload_of("looks right")
  state.checks.put("id", Check { assignment: ann_reads_wrens, version, upload, replaces: none })
}

test "a check is of the version that its reader received, and never changes" {
  rule = "a check is of the version that its reader received"
  var before = class()
  hand_in(edit before, 1, "wrens", 2, "better")
  assign(edit before, 1, "ann", "owls", "wrens")
  expect refusal(before, state => check_version(edit state, 1)) == rule

  open(edit before, ann_reads_wrens, 1, "wren data")
  expect refusal(before, state => check_version(edit state, 1)) is none
  expect refusal(before, state => check_version(edit state, 2)) == rule

  check_version(edit before, 1)
  expect refusal(before, state => state.checks.remove("id")) == "a check never changes"
}

test "a file that comes back in a later round doesn't go to its author or its reader" {
  var before = class()
  assign(edit before, 1, "ann", "owls", "wrens")
  open(edit before, ann_reads_wrens, 1, "wren data")
  seat(edit before, 2, "ann", "jays")
  hand_in(edit before, 2, "jays", 1, "jay data")
  assign(edit before, 2, "ann", "jays", "larks")
  for at, contents in ["lark data", "owl data", "wren data"] {
    hand_in(edit before, 2, "larks", at + 1, contents)
  }

  key: AssignmentKey = (2, "ann", "larks")
  expect refusal(before, state => open(edit state, key, 1, "lark data")) is none
  expect refusal(before, state => open(edit state, key, 2, "owl data"))
    == "nobody receives a file that a team of theirs handed in"
  expect refusal(before, state => open(edit state, key, 3, "wren data"))
    == "nobody receives the same file twice"

  move_off(edit before, "ann", "owls", "larks")
  expect refusal(before, state => open(edit state, key, 2, "owl data"))
    == "nobody receives a file that a team of theirs handed in"
}

test "nobody receives the work of someone on their team" {
  var before = class()
  seat(edit before, 1, "al", "wrens")
  assign(edit before, 1, "ann", "owls", "wrens")
  move_off(edit before, "al", "wrens", "larks")
  expect refusal(before, state => open(edit state, ann_reads_wrens, 1, "wren data")) is none

  seat(edit before, 1, "al", "owls")
  expect refusal(before, state => open(edit state, ann_reads_wrens, 1, "wren data"))
    == "nobody receives the work of someone on their team"
}

test "nobody opens the work of someone who has opened theirs" {
  var before = class()
  seat(edit before, 1, "al", "owls")
  hand_in(edit before, 1, "larks", 1, "lark data")
  move_off(edit before, "ann", "owls", "larks")
  assign(edit before, 1, "ann", "larks", "wrens")
  assign(edit before, 1, "bo", "wrens", "owls")
  expect refusal(before, state => open(edit state, ann_reads_wrens, 1, "wren data")) is none

  open(edit before, (1, "bo", "owls"), 1, "owl data")
  expect refusal(before, state => open(edit state, ann_reads_wrens, 1, "wren data"))
    == "nobody opens the work of someone who has opened theirs"
}
