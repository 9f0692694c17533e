// Who may see and do what. Whatever isn't the viewer's gets 404, as if it didn't exist.
import error
import server/http
import ./accounts
import ./state { State, TeamKey }

// Who is asking.
pub check Viewer { pub readonly id: Text, pub readonly is_teacher: Bool }

pub fn viewer_for(caller: http.SignedIn<Text>) -> Viewer {
  Viewer { id: caller.id, is_teacher: caller.role >= accounts.teacher_role }
}

// A team's dataset is for its members and the teacher.
pub fn Viewer.team(self, state: State, round: Int, name: Str) -> TeamKey {
  claim if succeeds {
    result == (round, name) and (@is_teacher or state.seats.row((round, @id))?.team == name)
  }

  team: TeamKey = (round, name)
  may_see = if @is_teacher {
    state.seats.count_by(it => it.team, team) > 0
  } else {
    state.seats.get((round, @id))?.team == name
  }

  if not may_see { fail error.not_found() }
  team
}
