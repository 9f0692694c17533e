// The marks' `dropped` column, which counts the unopened assignments that a student has lost.
// - Closing a round drops every unopened assignment, for good.
// - Withdrawing a dataset drops its own team's overdue ones, so that it can't clear a bad mark.
//   Those stop counting if the student takes part again, since they're then given a new share.
// Losing one in any other way doesn't count. The two counts are stored apart, as only one can be
// undone, and only this module reads or writes them.
import ./deadline
import ./exchange { Exchange }
import ./state { Seat, SeatKey, State, TeamKey }

pub fn count(state: State, student: SeatKey, seat: Seat) -> Int {
  seat.dropped_at_closing + (state.dropped_at_withdrawal.get(student) else 0)
}

// Call this for each unopened assignment that closing removes.
pub fn record_at_closing(edit state: State, student: SeatKey) {
  if not state.seats.update(student, seat => seat.dropped_at_closing += 1) {
    panic("a reader has no seat")
  }
}

// Call this before rebalancing takes back the team's unopened assignments. Withdrawing again finds
// none, and so leaves the counts as they are.
pub fn record_at_withdrawal(edit state: State, team: TeamKey, now: Moment) {
  for (student, _) in state.seats_of(team) {
    overdue = state.assignments.all().under(student).to_list().count(((key, assignment)) => {
      assignment.receipt is none and deadline.status(state, key, now) is :overdue
    })

    if overdue > 0 { state.dropped_at_withdrawal.put(student, overdue) }
  }
}

// A student can come back by a hand-in or by being put on a team, and both rebalance. So that's
// where this is called.
pub fn clear_for_returning_students(edit state: State, exchange: Exchange) {
  for student in state.dropped_at_withdrawal.all().under(exchange.round).keys() {
    if exchange.student_numbers.has(student.1) { state.dropped_at_withdrawal.remove(student) }
  }
}
