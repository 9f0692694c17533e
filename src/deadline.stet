// What a round's deadline means for one assignment. Nothing here is saved, so moving the deadline
// changes every answer at once.
import ./state { AssignmentKey, Settings, State }

pub type Status = on_time | late | overdue | pending

fn is_past_due(settings: Settings, time: Moment) -> Bool {
  settings.checks_due is some(due) and time > due.moment()
}

// Only the first check matters, so revising one never makes it late.
pub fn status(state: State, key: AssignmentKey, now: Moment) -> Status {
  settings = state.settings(key.0)
  match state.checks_of(key).first() {
    some((_, first)) => if is_past_due(settings, first.upload.at) { :late } else { :on_time }
    none => if is_past_due(settings, now) { :overdue } else { :pending }
  }
}
