// What a round's deadline means for one assignment. Nothing here is saved, so moving the deadline
// changes every answer at once.
import ./state { AssignmentKey, Settings, State, TeamKey }

pub type Status = on_time | late | overdue | pending

pub fn is_past_due(settings: Settings, time: Moment) -> Bool {
  settings.checks_due is some(due) and time > due.moment()
}

// Only the first check matters, so revising one never makes it late. An extra has no deadline.
pub fn status(state: State, key: AssignmentKey, now: Moment) -> Status {
  settings = state.settings(key.0)
  is_due = state.assignments.get(key)?.is_extra == false
  match state.checks_of(key).first() {
    some((_, first)) if is_due and is_past_due(settings, first.upload.at) => :late
    some(_) => :on_time
    none if is_due and is_past_due(settings, now) => :overdue
    none => :pending
  }
}

// A check always counts. Without one, a student counts until they withdraw, or until both the
// deadline and the grace since their opening have passed.
pub fn counts_as_reader(state: State, key: AssignmentKey, now: Moment) -> Bool {
  (round, reader, _) = key
  if state.checks.count_by(it => it.assignment, key) > 0 { return true }
  if state.seats.get((round, reader))?.is_withdrawn != false { return false }

  settings = state.settings(round)
  if not is_past_due(settings, now) { return true }
  receipt = state.assignments.get(key)?.receipt else return false
  now - receipt.at < 1s * settings.grace_seconds
}

// A dataset is short if this is less than its round's `readers_wanted`.
pub fn reader_count(state: State, team: TeamKey, now: Moment) -> Size {
  keys = state.assignments.all_with_key(it => it.team, team).keys()
  keys.count(key => counts_as_reader(state, key, now))
}
