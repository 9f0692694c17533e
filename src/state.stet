// The stored tables, and the lookups that several modules share. rules.stet has the rules that
// every change to them has to pass, and valid.stet has what the proofs know about them.
import error
import json { Json }
import time
import server/saved_state { Tx }
import server/store
import ./uploads { Upload }

part rules, valid

pub type Title = Text where 1 <= it.size <= 200
pub type Notes = Text where it.size <= 20_000
pub type ReadsPerStudent = Int where 1 <= it <= 5
pub type ReadersWanted = Int where 1 <= it <= 100
pub type RecentRounds = Int where 0 <= it <= 10
pub type GraceSeconds = Int where 1 <= it <= 2_592_000

// What the teacher chooses for a round.
pub data Settings is Json {
  title: Title,
  reads_per_student: ReadsPerStudent = 1,
  readers_wanted: ReadersWanted = 2,  // A dataset that has fewer is short of readers.
  recent_rounds: RecentRounds = 1,    // A pairing from this many rounds back isn't repeated.
  checks_due: time.Timestamp? = none,
  grace_seconds: GraceSeconds = 86_400,  // how long an opening counts for, past the deadline
}

// Datasets are handed out only while a round is `exchanging`.
pub type Phase = collecting | exchanging | closed

pub data Round {
  settings: Settings,
  phase: Phase = :collecting,
  is_best_possible: Bool = true,  // false if the planner's latest search was cut short
  balanced_at: Moment? = none,    // the time for which the planner last counted the readers
}

pub type TeamKey = (Int, Text)  // a round, and the team's name
pub type SeatKey = (Int, Text)  // a round, and the student's id

// A student's place in a round. It's kept when they withdraw, as they may have worked on the data.
pub data Seat {
  student_name: Text,
  team: Text,
  is_withdrawn: Bool = false,
  dropped_at_closing: Int = 0,  // See dropped.stet.
}

pub Seat is store.Row { dropped_at_closing as "dropped" }

pub data SeatIndexes { team: store.Index<TeamKey> }

pub SeatIndexes is store.Indexes<SeatKey, Seat> {
  fn add_keys(edit self, key: SeatKey, seat: Seat) { @team.add((key.0, seat.team)) }
}

// A round, a team, and the id of a student who was moved off it after it had handed in. They know
// its data, so they stay one of its authors. That gives them no access.
pub type DepartureKey = (Int, Text, Text)

pub type VersionKey = (Int, Text, Int)  // a round, a team, and the version's number from 1

// One dataset and its notes, exactly as a team handed them in.
pub data Version { upload: Upload, notes: Notes }
pub data VersionIndexes { sha256: store.Index<Text> }

pub VersionIndexes is store.Indexes<VersionKey, Version> {
  fn add_keys(edit self, _key: VersionKey, version: Version) {
    @sha256.add(version.upload.file.sha256)
  }
}

// A team has one of these from its first upload on.
pub data Dataset {
  latest_version: Int,
  is_withdrawn: Bool = false,
  // A random number that orders the teams for the planner. If names or times did, a student could
  // work out whom they read.
  lot: Int,
}

pub type AssignmentKey = (Int, Text, Text)  // a round, the reader's id, and the team that they read

// What a reader got when they opened their assignment.
pub data Receipt { version: Int, sha256: Text, at: Moment }

// `name` is random, and is all that the reader knows it by. Until it has a receipt, an assignment
// may be moved to another team, and follows its team's latest version. An extra is one that its
// reader volunteered for, and has a receipt from the start. `reader_team` is the team that its
// reader was on when they opened it, or until then the one that they're on now.
pub data Assignment {
  name: Text,
  reader_team: Text,
  receipt: Receipt? = none,
  is_extra: Bool = false,
}

pub data AssignmentIndexes {
  name: store.Index<Text>,
  received: store.Index<(Text, Text)>,   // a file's hash, and the reader who opened it
  link: store.Index<(Int, Text, Text)>,  // a round, the reader's team, and the team that they read
  team: store.Index<TeamKey>,            // the team that's read
}

pub AssignmentIndexes is store.Indexes<AssignmentKey, Assignment> {
  fn add_keys(edit self, key: AssignmentKey, assignment: Assignment) {
    (round, reader, team) = key
    @name.add_unique(assignment.name)
    @link.add((round, assignment.reader_team, team))
    @team.add((round, team))
    if assignment.receipt is some(receipt) { @received.add((receipt.sha256, reader)) }
  }
}

// `replaces` is the id of the same reader's previous check of that assignment.
pub data Check { assignment: AssignmentKey, version: Int, upload: Upload, replaces: Text? }
pub data CheckIndexes { assignment: store.Index<AssignmentKey>, team: store.Index<TeamKey> }

pub CheckIndexes is store.Indexes<Text, Check> {
  fn add_keys(edit self, _id: Text, check: Check) {
    (round, _, team) = check.assignment
    @assignment.add(check.assignment)
    @team.add((round, team))
  }
}

pub type State {
  pub rounds: store.Table<Int, Round> = store.Table(),  // numbered from 1
  pub seats: store.Table<SeatKey, Seat, store.InMemory, SeatIndexes> = store.Table(),
  pub departures: store.Table<DepartureKey, ()> = store.Table(),
  pub datasets: store.Table<TeamKey, Dataset> = store.Table(),
  pub versions: store.Table<VersionKey, Version, store.InMemory, VersionIndexes> = store.Table(),
  pub assignments: store.Table<AssignmentKey, Assignment, store.InMemory, AssignmentIndexes> =
    store.Table(),
  pub checks: store.Table<Text, Check, store.InMemory, CheckIndexes> = store.Table(),
  pub dropped_at_withdrawal: store.Table<SeatKey, Int> = store.Table(),  // See dropped.stet.

  // For each teacher's id, a hash of the password that the settings last gave them.
  pub teacher_passwords: store.Table<Text, Text> = store.Table(),
}

pub State is store.Tables { dropped_at_withdrawal as "forfeits" }

pub const database = saved_state.Database<State>.new()

// The round that hasn't been closed, which can only be the latest.
pub fn State.current_round(self) -> Int? {
  latest = @rounds.size()
  round = try @rounds.get(latest)
  if round.phase is :closed { none } else { latest }
}

// Fails unless the round's teams and datasets may still change.
pub fn State.open_round(self, number: Int) -> Round {
  round = error.found(@rounds.get(number))
  if round.phase is :closed {
    fail error.conflict("the round is closed", code: "round_closed")
  }

  round
}

pub fn State.settings(self, round: Int) -> Settings {
  @rounds.get(round)?.settings else panic("a row refers to a round that isn't stored")
}

pub fn State.seats_of(self, team: TeamKey) -> List<(SeatKey, Seat)> {
  @seats.all_with_key(it => it.team, team).to_list()
}

// The ids of those who are on a team now, including any who have withdrawn.
pub fn State.members(self, team: TeamKey) -> List<Text> {
  claim every id: Text { result.has(id) == (@seats.row((team.0, id))?.team == team.1) }

  @seats.all_with_key(it => it.team, team).keys().map(key => key.1)
}

// The ids of a dataset's authors, who are its team and anyone who left that after it had handed in.
pub fn State.authors(self, team: TeamKey) -> List<Text> {
  claim every id: Text { result.has(id) == @worked_on(team.0, id, team.1) }

  @members(team) + @departures.all().under(team).keys().map(key => key.2)
}

// `authors` for every team in a round, as pairs of a team and an id. One pass over a large round is
// much faster than asking about each of its teams.
pub fn State.authors_in_round(self, round: Int) -> List<(Text, Text)> {
  claim every pair: (Text, Text) { result.has(pair) == @worked_on(round, pair.1, pair.0) }

  members = @seats.all().under(round).to_list().map(((key, seat)) => (seat.team, key.1))
  members + @departures.all().under(round).keys().map(key => (key.1, key.2))
}

// The assignments in which an author of this one's dataset reads the work of this one's reader.
pub fn State.student_swaps_with(self, key: AssignmentKey) -> List<AssignmentKey> {
  claim every other: AssignmentKey {
    result.has(other) == (@assignments.row(other) is not none and @is_student_swap(key, other))
  }

  (round, reader, team) = key
  var found = List<AssignmentKey>()
  authors = @authors((round, team))
  for at, author in authors {
    invariant every other in found {
      @assignments.row(other) is not none and @is_student_swap(key, other)
    }

    invariant every other: AssignmentKey {
      if @assignments.row(other) is not none and @is_student_swap(key, other) {
        found.has(other) or any later in at..authors.size { authors[later] == other.1 }
      }
    }

    theirs = @assignments.all().under((round, author)).keys()
    prove every other: AssignmentKey {
      theirs.has(other)
        == (other.0 == round and other.1 == author and @assignments.row(other) is not none)
    }

    found.append(theirs.filter(other => {
      @seats.get((round, reader))?.team == other.2 or @departures.has((round, other.2, reader))
    }))
  }

  found
}

// The assignments of one team's dataset whose readers are on the team `reading` now.
pub fn State.readings(self, round: Int, reading: Str, team: Str) -> List<Assignment> {
  claim every id: Text {
    if @seats.row((round, id))?.team == reading
        and @assignments.row((round, id, team)) is some(row) {
      any found in result { identical(found, row) }
    }
  }

  claim every found in result {
    any id: Text {
      @seats.row((round, id))?.team == reading
        and identical(@assignments.row((round, id, team)), some(found))
    }
  }

  members = @seats.all_with_key(it => it.team, (round, reading)).keys()
  members.filter_map(((_, id)) => @assignments.get((round, id, team)))
}

// Rows only refer to versions that exist, and a version is never removed.
pub fn State.version(self, key: VersionKey) -> Version {
  @versions.get(key) else panic("a row refers to a version that isn't stored")
}

// The number and the row of the latest version, for a team that has handed in.
pub fn State.latest_version(self, team: TeamKey) -> (Int, Version) {
  dataset = @datasets.get(team) else panic("the team hasn't handed in")
  (dataset.latest_version, @version((team.0, team.1, dataset.latest_version)))
}

// Every version, in any round, whose file has these bytes.
pub fn State.versions_with(self, sha256: Str) -> List<VersionKey> {
  claim every key: VersionKey { result.has(key) == (@file_of(key) == sha256) }

  @versions.all_with_key(it => it.sha256, sha256).keys()
}

// An assignment's checks and their ids, oldest first.
pub fn State.checks_of(self, key: AssignmentKey) -> List<(Text, Check)> {
  @checks.all_with_key(it => it.assignment, key).to_list()
}
