// Who is on which team. Teams belong to one round, and exist as long as they have a seat.
import error
import json { Json }
import server/http { Request, Response, SignedIn, Staff }
import server/verbs { Verbs }
import ./access
import ./accounts
import ./exchange
import ./state { database, Seat, State, TeamKey }

// Each change works out the round's assignments again, and has to do so in well under a second.
const max_seats = 500

pub fn add_routes(edit router: http.Router<Text>) {
  router.write("POST /rounds/:round/teams", add_students)
  router.write("DELETE /rounds/:round/students/:name", remove_student)
}

// Puts a student on a team, and takes them off any other in that round. It undoes a withdrawal.
pub fn seat_student(edit state: State, team: TeamKey, student: Str, student_name: Str) {
  claim if succeeds and (old state).is_valid_outside(team.0) { state.is_valid_outside(team.0) }

  round = team.0
  _ = state.open_round(round)
  if state.seats.get((round, student)) is some(seat)
      and seat.team != team.1
      and state.datasets.has((round, seat.team)) {
    if state.seats.count_by(it => it.team, (round, seat.team)) == 1 {
      fail error.conflict(
        "a team that has handed in has to keep at least one student",
        code: "team_handed_in",
      )
    }

    state.departures.put((round, seat.team, student), ())
  }

  state.seats.put((round, student), Seat { student_name, team: team.1 })
  if state.seats.count_under(round) > max_seats {
    fail error.conflict("a round has at most {max_seats} students", code: "round_full")
  }
}

type Clash = own_team | mutual_swap

// The rule that's broken by what this student has opened, now that they're on this team. Unopened
// assignments don't matter, since rebalancing moves them out of the way.
fn clash(state: State, team: TeamKey, student: Str) -> Clash? {
  (round, own) = team
  rows = state.assignments.all().under((round, student)).to_list()
  opened = rows.filter(((_, assignment)) => assignment.receipt is not none).map(((key, _)) => key.2)
  if opened.has(own) { return :own_team }

  is_read_back =
    opened.any(other => state.readings(round, other, own).any(each => each.receipt is not none))
  if is_read_back { :mutual_swap } else { none }
}

pub fn withdraw_student(edit state: State, round: Int, student: Str, now: Moment) {
  claim if succeeds and (old state).is_valid() { state.is_valid() }

  _ = state.open_round(round)
  if not state.seats.update((round, student), seat => seat.is_withdrawn = true) {
    fail error.not_found()
  }

  exchange.rebalance(edit state, round, now)
}

fn is_team_name(name: Str) -> Bool {
  1 <= name.size <= 40 and name.bytes.all(byte => byte is 'a'..='z' | '0'..='9' | '-')
}

type TeamName = Text where is_team_name(it), "must be 1 to 40 of a-z, 0-9 and -"
type StudentNames = List<Text> where not it.is_empty(), "can't be empty"
data NewMembers is Json { team: TeamName, students: StudentNames }
data TeamView is Json { team: Text, students: List<Text> }

fn add_students(teacher: Staff<Text>, request: Request, round: Int, new: NewMembers) -> Response {
  database.write(request, teacher, (state, tx) => {
    team: TeamKey = (round, new.team)
    var seated = List<Text>()
    for index, name in new.students {
      student = accounts.find_student(tx.members, name)
        else fail error.bad_request("students[{index}] isn't in the class", code: "unknown_student")
      if student.disabled {
        fail error.conflict("students[{index}] has left the class", code: "left_class")
      }

      seat_student(edit state, team, student.id, student.name)
      seated.push(student.id)
    }

    // This comes second, so that a request that would empty a team is always told so.
    for index, student in seated {
      match clash(state, team, student) {
        some(:own_team) => fail error.conflict(
          "students[{index}] has opened this team's dataset, and nobody may read their own team's",
          code: "own_team",
        )
        some(:mutual_swap) => fail error.conflict(
          "students[{index}] has opened the dataset of a team that has opened this one's, so the two would read each other",
          code: "mutual_swap",
        )
        none => {}
      }
    }

    exchange.rebalance(edit state, round, tx.now)
    active = state.seats_of(team).filter(((_, seat)) => not seat.is_withdrawn)
    students = active.map(((_, seat)) => seat.student_name).sorted()
    http.json_of(200, TeamView { team: new.team, students })
  })
}

fn remove_student(caller: SignedIn<Text>, request: Request, round: Int, name: Str) -> Response {
  database.write(request, caller, (state, tx) => {
    student = error.found(accounts.find_student(tx.members, name))
    if not access.viewer_for(caller).may_withdraw(student.id) { fail error.not_found() }
    withdraw_student(edit state, round, student.id, tx.now)
    http.empty(204)
  })
}
