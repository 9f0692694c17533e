// Who may see and do what. Whatever isn't the viewer's gets 404, as if it didn't exist.
import error
import server/http
import ./accounts
import ./state { Assignment, AssignmentKey, Check, Seat, State, TeamKey }

// Who is asking.
pub check Viewer { pub readonly id: Text, pub readonly is_teacher: Bool }

pub fn viewer_for(caller: http.SignedIn<Text>) -> Viewer {
  Viewer { id: caller.id, is_teacher: caller.role >= accounts.teacher_role }
}

spec fn is_member(state: State, id: Str, round: Int, team: Str) -> Bool {
  state.seats.row((round, id)) is some(seat) and seat.team == team and not seat.is_withdrawn
}

// A team's dataset is for the teacher, and for its members until they withdraw.
pub fn Viewer.team(self, state: State, round: Int, name: Str) -> TeamKey {
  claim if succeeds {
    result == (round, name) and (@is_teacher or is_member(state, @id, round, name))
  }

  team: TeamKey = (round, name)
  may_see = if @is_teacher {
    state.seats.count_by(it => it.team, team) > 0
  } else {
    state.seats.get((round, @id)) is some(seat) and seat.team == name and not seat.is_withdrawn
  }

  if not may_see { fail error.not_found() }
  team
}

// A round is only open to those who have a place in it, which the teacher never does.
pub fn Viewer.seat(self, state: State, round: Int) -> Seat {
  error.found(state.seats.get((round, @id)))
}

// An assignment is for its reader alone. Not even the teacher can open it for them.
pub fn Viewer.assignment(self, state: State, name: Str) -> (AssignmentKey, Assignment) {
  claim if succeeds { result.0.1 == @id }
  claim if succeeds {
    state.assignments.row(result.0) is some(row) and identical(row, result.1)
  }

  (key, assignment) = error.found(state.assignments.find(it => it.name, name))
  if key.1 != @id { fail error.not_found() }
  (key, assignment)
}

// A check is for its writer, the team that it's about, and the teacher.
pub fn Viewer.check(self, state: State, id: Str) -> Check {
  claim if succeeds {
    @is_teacher
      or result.assignment.1 == @id
      or is_member(state, @id, result.assignment.0, result.assignment.2)
  }

  check = error.found(state.checks.get(id))
  (round, reader, team) = check.assignment
  if reader != @id { _ = @team(state, round, team) }
  check
}

// A student may withdraw themselves, and the teacher may withdraw anyone.
pub fn Viewer.may_withdraw(self, student: Str) -> Bool { @is_teacher or @id == student }
