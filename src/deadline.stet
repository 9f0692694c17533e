// What a round's deadline means for one assignment. Nothing here is saved, so moving the deadline
// changes every answer at once.
import ./state { AssignmentKey, Settings, State, TeamKey }

pub type Status = on_time | late | overdue | pending

pub fn is_past_due(settings: Settings, time: Moment) -> Bool {
  settings.checks_due is some(due) and time > due.moment()
}

// Only the first check matters, so revising one never makes it late. An extra has no deadline.
pub fn status(state: State, key: AssignmentKey, now: Moment) -> Status {
  settings = state.settings(key.0)
  is_due = state.assignments.get(key)?.is_extra == false
  match state.checks_of(key).first() {
    some((_, first)) if is_due and is_past_due(settings, first.upload.at) => :late
    some(_) => :on_time
    none if is_due and is_past_due(settings, now) => :overdue
    none => :pending
  }
}

// The rule for who counts, as README.md words it. Only claims use this.
spec fn is_reader(state: State, key: AssignmentKey, now: Moment) -> Bool {
  settings = state.rounds.row(key.0)?.settings else return false
  has_checked = state.checks.rows_with(it => it.assignment, key).size() > 0
  has_stayed = state.seats.row((key.0, key.1)) is some(seat) and not seat.is_withdrawn
  is_in_grace = state.assignments.row(key)?.receipt is some(receipt)
    and now.micros() - receipt.at.micros() < settings.grace_seconds * 1_000_000
  if settings.checks_due is some(due) and due.moment() < now {
    has_checked or (is_in_grace and has_stayed)
  } else {
    has_checked or has_stayed
  }
}

// A check always counts. Without one, a student counts until they withdraw, or until both the
// deadline and the grace since their opening have passed.
pub fn counts_as_reader(state: State, key: AssignmentKey, now: Moment) -> Bool {
  claim if state.rounds.row(key.0) is not none { result == is_reader(state, key, now) }

  (round, reader, _) = key
  if state.checks.count_by(it => it.assignment, key) > 0 { return true }
  if state.seats.get((round, reader))?.is_withdrawn != false { return false }

  settings = state.settings(round)
  if not is_past_due(settings, now) { return true }
  receipt = state.assignments.get(key)?.receipt else return false
  now - receipt.at < 1s * settings.grace_seconds
}

// The assignments that count toward a dataset. It's short if there are fewer than `readers_wanted`.
pub fn readers(state: State, team: TeamKey, now: Moment) -> List<AssignmentKey> {
  claim if state.rounds.row(team.0) is not none {
    every key: AssignmentKey {
      result.has(key)
        == (state.assignments.row(key) is not none
          and (key.0, key.2) == team
          and is_reader(state, key, now))
    }
  }

  claim every at, key in result {
    every earlier in 0..at { result[earlier] != key }
  }

  keys = state.assignments.all_with_key(it => it.team, team).keys()
  keys.filter(key => counts_as_reader(state, key, now))
}

pub fn reader_count(state: State, team: TeamKey, now: Moment) -> Size {
  readers(state, team, now).size
}

pub spec fn is_short(state: State, team: TeamKey, now: Moment) -> Bool {
  state.rounds.row(team.0) is some(round)
    and reader_count(state, team, now) < round.settings.readers_wanted
}

// Everyone who counts as this team's reader has opened a file other than its present one.
pub spec fn is_unread(state: State, team: TeamKey, now: Moment) -> Bool {
  every key: AssignmentKey {
    if (key.0, key.2) == team
        and state.assignments.row(key) is some(row)
        and is_reader(state, key, now) {
      row.receipt is some(receipt) and state.offered_file(team.0, team.1) != receipt.sha256
    }
  }
}
