// What's true of the rows between any two changes. `State.rules` has every route prove that it
// keeps this true, and so that none can break a rule that depends on what the planner did earlier.
//
// Only proofs use these. They read the rows directly, and not through an index or a route's helper.
//
// Two assignments can be a swap in three senses, which only differ once a student has been moved.
// Names here and in rules.stet say which one they mean.
// - In a recorded swap, each one's `reader_team` is the team that the other reads.
// - In a present swap, each one's reader is now on the team that the other reads.
// - In a student swap, each one's reader is an author of the dataset that the other reads. Unlike
//   the others, it's allowed while both assignments are unopened.
part of state

// The hash of a version's file.
pub spec fn State.file_of(self, key: VersionKey) -> Text? { @versions.row(key)?.upload.file.sha256 }

// The file that a reader of this team would get if they opened their assignment now.
pub spec fn State.offered_file(self, round: Int, team: Text) -> Text? {
  dataset = try @datasets.row((round, team))
  @file_of((round, team, dataset.latest_version))
}

// The student is an author of this team's dataset: they're on it, or left after it had handed in.
pub spec fn State.worked_on(self, round: Int, student: Text, team: Text) -> Bool {
  @seats.row((round, student))?.team == team or @departures.row((round, team, student)) is not none
}

// This student isn't an author of this file in any round, on their present team or one they've
// left.
pub spec fn State.is_not_own(self, student: Text, file: Text) -> Bool {
  every key: VersionKey {
    if @file_of(key) == file { not @worked_on(key.0, student, key.1) }
  }
}

// Nobody who is now on this student's team is an author of this file, even if they've withdrawn.
pub spec fn State.is_not_teammates(self, round: Int, student: Text, file: Text) -> Bool {
  every mate: Text {
    if @seats.row((round, mate)) is some(seat) and @seats.row((round, student))?.team == seat.team {
      @is_not_own(mate, file)
    }
  }
}

// This student hasn't opened this file, in any round.
pub spec fn State.is_not_received(self, student: Text, file: Text) -> Bool {
  every key: AssignmentKey {
    if key.1 == student { @assignments.row(key)?.receipt?.sha256 != file }
  }
}

// Each of these readers is an author of the dataset that the other reads.
pub spec fn State.is_student_swap(self, one: AssignmentKey, other: AssignmentKey) -> Bool {
  one.0 == other.0 and @worked_on(one.0, one.1, other.2) and @worked_on(one.0, other.1, one.2)
}

// No author of this assignment's dataset has opened one that its reader is an author of.
pub spec fn State.completes_no_student_swap(self, key: AssignmentKey) -> Bool {
  every other: AssignmentKey {
    if @is_opened(other) { not @is_student_swap(key, other) }
  }
}

// This assignment's reader has no tie to the people behind this file.
pub spec fn State.is_impartial(self, key: AssignmentKey, file: Text) -> Bool {
  @is_not_own(key.1, file)
    and @is_not_teammates(key.0, key.1, file)
    and @completes_no_student_swap(key)
}

// Opening this assignment now would give its reader a new file, which they have no tie to.
pub spec fn State.is_safe_to_open(self, key: AssignmentKey) -> Bool {
  @offered_file(key.0, key.2) is some(file)
    and @is_impartial(key, file)
    and @is_not_received(key.1, file)
}

// In the proofs, a waiting assignment is one that's unopened.
pub spec fn State.is_waiting(self, key: AssignmentKey) -> Bool {
  @assignments.row(key) is some(assignment) and assignment.receipt is none
}

pub spec fn State.is_opened(self, key: AssignmentKey) -> Bool {
  @assignments.row(key)?.receipt is not none
}

// As the teams are now, each of these readers is on the team that the other reads. That's true of
// an assignment and itself if it's of its reader's own team.
pub spec fn State.is_present_swap(self, one: AssignmentKey, other: AssignmentKey) -> Bool {
  one.0 == other.0
    and @assignments.row(one) is not none
    and @assignments.row(other) is not none
    and @seats.row((one.0, one.1))?.team == other.2
    and @seats.row((other.0, other.1))?.team == one.2
}

// Someone who is on the team `reading` now has opened this team's dataset.
pub spec fn State.has_opened(self, round: Int, reading: Text, team: Text) -> Bool {
  any key: AssignmentKey {
    key.0 == round
      and key.2 == team
      and @is_opened(key)
      and @seats.row((round, key.1))?.team == reading
  }
}

// Something that this student has opened is in a present swap that no rearranging could end.
pub spec fn State.has_opened_present_swap(self, round: Int, student: Text) -> Bool {
  any one: AssignmentKey {
    any other: AssignmentKey {
      one.0 == round
        and one.1 == student
        and @is_opened(one)
        and @is_opened(other)
        and @is_present_swap(one, other)
    }
  }
}

// The student is on this team, and it has handed in.
pub spec fn State.is_seated_author(self, round: Int, student: Text, team: Text) -> Bool {
  @seats.row((round, student))?.team == team and @datasets.row((round, team)) is not none
}

pub spec fn State.has_rounds_in_order(self) -> Bool {
  (@rounds.size() == 0 or @rounds.row(@rounds.size()) is not none) and every number: Int {
    if @rounds.row(number) is some(round) { round.phase is :closed or number == @rounds.size() }
  }
}

// No two teams have handed in the same file in one round.
pub spec fn State.has_distinct_files(self) -> Bool {
  every one: VersionKey {
    every other: VersionKey {
      if one.0 == other.0 and @file_of(one) is some(file) and @file_of(other) == file {
        one.1 == other.1
      }
    }
  }
}

// Every reader has a seat, is an author for the team that their assignment records, and only waits
// in a round that's running.
pub spec fn State.has_seated_readers(self) -> Bool {
  every key: AssignmentKey {
    if @assignments.row(key) is some(assignment) {
      @seats.row((key.0, key.1)) is not none
        and @worked_on(key.0, key.1, assignment.reader_team)
        and @datasets.row((key.0, assignment.reader_team)) is not none
        and (assignment.receipt is not none or @rounds.row(key.0)?.phase == :exchanging)
    }
  }
}

// No two teams read each other in a round, going by the teams that the assignments record.
pub spec fn State.has_no_recorded_swap(self) -> Bool {
  every one: AssignmentKey {
    every other: AssignmentKey {
      if one.0 == other.0 and @assignments.row(one)?.reader_team == other.2 {
        @assignments.row(other)?.reader_team != one.2
      }
    }
  }
}

pub spec fn State.has_no_present_swap(self) -> Bool {
  every one: AssignmentKey {
    every other: AssignmentKey { not @is_present_swap(one, other) }
  }
}

// The part that holds all through a change, and not just once it has rebalanced.
pub spec fn State.is_consistent(self) -> Bool {
  @has_rounds_in_order()
    and @has_distinct_files()
    and @has_seated_readers()
    and @has_no_recorded_swap()
}

// This assignment records its reader's present team, and could be opened right now.
pub spec fn State.is_ready(self, key: AssignmentKey) -> Bool {
  @assignments.row(key) is some(assignment)
    and @is_seated_author(key.0, key.1, assignment.reader_team)
    and @is_safe_to_open(key)
}

// This holds even halfway through moving a round's students.
pub spec fn State.is_ready_outside(self, round: Int) -> Bool {
  @is_consistent() and every key: AssignmentKey {
    if key.0 != round and @is_waiting(key) { @is_ready(key) }
  }
}

// All that's missing is to rebalance this round.
pub spec fn State.is_valid_outside(self, round: Int) -> Bool {
  @is_ready_outside(round) and every one: AssignmentKey {
    every other: AssignmentKey {
      if @is_present_swap(one, other) {
        one.0 == round and (@is_waiting(one) or @is_waiting(other))
      }
    }
  }
}

// Every unopened assignment could be opened right now, and no move has made a swap.
pub spec fn State.is_valid(self) -> Bool {
  @is_consistent()
    and (every key: AssignmentKey {
      if @is_waiting(key) { @is_ready(key) }
    })
    and @has_no_present_swap()
}

// Since `before`, the open round's unopened assignments may have been rearranged, and that's all.
pub spec fn State.is_rearranged(self, before: State) -> Bool {
  identical(@seats, before.seats)
    and identical(@departures, before.departures)
    and identical(@datasets, before.datasets)
    and identical(@versions, before.versions)
    and identical(@checks, before.checks)
    and @rounds.size() == before.rounds.size()
    and (every number: Int {
      (was, now) = (before.rounds.row(number), @rounds.row(number))
      identical(now, was)
        or (was?.phase == :exchanging
          and now?.phase == :exchanging
          and now?.settings == was?.settings)
    })
    and every key: AssignmentKey {
      (was, now) = (before.assignments.row(key), @assignments.row(key))
      identical(now, was) or (was?.receipt is none and now?.receipt is none)
    }
}

// Since `before`, nobody has opened a file that they have a tie to.
pub spec fn State.has_opened_impartially(self, before: State) -> Bool {
  every key: AssignmentKey {
    if @assignments.row(key) is some(row) and row.receipt is some(receipt) {
      identical(before.assignments.row(key), some(row)) or @is_impartial(key, receipt.sha256)
    }
  }
}

// This assignment was opened from another team, by a reader who has no tie to its file, and it's
// their only receipt for that.
pub spec fn State.is_fair_opening(self, key: AssignmentKey) -> Bool {
  @assignments.row(key) is some(assignment)
    and assignment.receipt is some(receipt)
    and @is_seated_author(key.0, key.1, assignment.reader_team)
    and assignment.reader_team != key.2
    and @is_impartial(key, receipt.sha256)
    and @assignments.rows_with(it => it.received, (receipt.sha256, key.1)).size() <= 1
}

// Every assignment that has been opened since `before` was opened fairly.
pub spec fn State.has_opened_fairly(self, before: State) -> Bool {
  every key: AssignmentKey {
    if @is_opened(key) {
      identical(before.assignments.row(key), @assignments.row(key)) or @is_fair_opening(key)
    }
  }
}

pub proof fn stays_fair(before: State, after: State, key: AssignmentKey) {
  require after.is_rearranged(before)
  claim if before.is_fair_opening(key) { after.is_fair_opening(key) }

  if before.assignments.row(key)?.receipt is some(receipt) {
    same_receipts(before, after, receipt.sha256, key.1)
  }
}

// Rearranging gives nobody another receipt for a file.
proof fn same_receipts(before: State, after: State, file: Text, reader: Text) {
  require after.is_rearranged(before)
  claim after.assignments.rows_with(it => it.received, (file, reader)).size()
    == before.assignments.rows_with(it => it.received, (file, reader)).size()

  spec was = before.assignments.rows_with(it => it.received, (file, reader))
  spec now = after.assignments.rows_with(it => it.received, (file, reader))
  prove every key: AssignmentKey { was.has(key) == now.has(key) }
}

pub proof fn new_state_is_valid() { claim State {}.is_valid() }

// `State.rules` looks for a recorded swap in an index, and this says that it finds none.
proof fn reverse_links_are_empty(state: State) {
  claim every key: AssignmentKey {
    if state.has_no_recorded_swap() and state.assignments.row(key) is some(assignment) {
      state.assignments.rows_with(it => it.link, (key.0, key.2, assignment.reader_team)).size() == 0
    }
  } by {
    if state.assignments.row(key) is some(row) {
      link_is_empty(state, (key.0, key.2, row.reader_team))
    }
  }
}

proof fn link_is_empty(state: State, link: (Int, Text, Text)) {
  claim state.assignments.rows_with(it => it.link, link).size() == 0 or any key: AssignmentKey {
    key.0 == link.0 and state.assignments.row(key)?.reader_team == link.1 and key.2 == link.2
  }
}
