// Who is on which team. Teams belong to one round, and exist as long as they have a seat.
import error
import json { Json }
import server/http { Request, Response, SignedIn, Staff }
import server/members { Members }
import server/verbs { Verbs }
import ./access
import ./accounts
import ./balance
import ./state { database, AssignmentKey, DepartureKey, Seat, SeatKey, State, TeamKey }

part proofs/moving

// Each change works out the round's assignments again, and has to do so in well under a second.
const max_seats = 500

pub fn add_routes(edit router: http.Router<Text>) {
  router.write("POST /rounds/:round/teams", add_students)
  router.write("DELETE /rounds/:round/students/:name", remove_student)
}

// Puts a student on a team, and takes them off any other in that round. It undoes a withdrawal.
pub fn seat_student(edit state: State, team: TeamKey, student: Str, student_name: Str) {
  claim if succeeds and (old state).is_ready_outside(team.0) { state.is_ready_outside(team.0) }
  claim if succeeds { is_only_reseated(old state, state, team, [student]) }

  round = team.0
  _ = state.open_round(round)
  if state.seats.get((round, student)) is some(seat)
      and seat.team != team.1
      and state.datasets.has((round, seat.team)) {
    if state.seats.count_by(it => it.team, (round, seat.team)) == 1 {
      fail error.conflict(
        "a team that has handed in has to keep at least one student",
        code: "team_handed_in",
      )
    }

    state.departures.put((round, seat.team, student), ())
  }

  state.seats.put((round, student), Seat { student_name, team: team.1 })
  if state.seats.count_under(round) > max_seats {
    fail error.conflict("a round has at most {max_seats} students", code: "round_full")
  }
}

type Clash = own_team | mutual_swap

// The rule that's broken by what this student has opened, now that they're on this team. Unopened
// assignments don't matter, since rebalancing moves them out of the way.
fn clash(state: State, team: TeamKey, student: Str) -> Clash? {
  claim if state.seats.row((team.0, student))?.team == team.1 {
    (result is not none) == state.has_opened_present_swap(team.0, student)
  }

  (round, own) = team
  opened = teams_opened(state, round, student)
  prove every key: AssignmentKey {
    if key.0 == round
        and key.2 == own
        and state.is_opened(key)
        and state.seats.row((round, student))?.team == own
        and state.seats.row((round, key.1)) is some(seat)
        and opened.has(seat.team) {
      state.is_present_swap((round, student, seat.team), key)
    }
  }

  if opened.has(own) { return :own_team }
  if opened.any(other => is_opened_by(state, team, other)) { :mutual_swap } else { none }
}

fn teams_opened(state: State, round: Int, student: Str) -> List<Text> {
  claim every team: Text { result.has(team) == state.is_opened((round, student, team)) }

  keys = state.assignments.all().under((round, student)).keys()
  prove every key: AssignmentKey {
    keys.has(key)
      == (key.0 == round and key.1 == student and state.assignments.row(key) is not none)
  }

  keys.filter(key => state.assignments.get(key)?.receipt is not none).map(key => key.2)
}

// Whether anyone who is now on the team `reading` has opened this team's dataset.
fn is_opened_by(state: State, team: TeamKey, reading: Str) -> Bool {
  claim result == state.has_opened(team.0, reading, team.1)

  state.readings(team.0, reading, team.1).any(assignment => assignment.receipt is not none)
}

// Returns the students' ids.
fn seat_all(edit state: State, class: Members, team: TeamKey, names: [Text]) -> List<Text> {
  claim if succeeds and (old state).is_ready_outside(team.0) { state.is_ready_outside(team.0) }
  claim if succeeds { is_only_reseated(old state, state, team, result) }

  var seated = List<Text>()
  for index, name in names {
    invariant if (old state).is_ready_outside(team.0) { state.is_ready_outside(team.0) }
    invariant is_only_reseated(old state, state, team, seated)

    student = accounts.find_student(class, name)
      else fail error.bad_request("students[{index}] isn't in the class", code: "unknown_student")
    if student.disabled {
      fail error.conflict("students[{index}] has left the class", code: "left_class")
    }

    spec earlier = state
    seat_student(edit state, team, student.id, student.name)
    proof reseating_goes_on(old state, earlier, state, team, seated, student.id)
    seated.push(student.id)
  }

  seated
}

// A failure leaves some students moved, so it has to end the change.
fn put_on_team(edit state: State, class: Members, team: TeamKey, names: [Text], now: Moment) {
  claim if succeeds and (old state).is_valid() { state.is_valid() }

  // A move loses no work.
  claim identical(state.datasets, (old state).datasets)
    and identical(state.versions, (old state).versions)
    and identical(state.checks, (old state).checks)
  claim every key: AssignmentKey {
    if (old state).is_opened(key) {
      identical(state.assignments.row(key), (old state).assignments.row(key))
    }
  }

  // Everyone is seated first, so that a request that would empty a team is always told so.
  seated = seat_all(edit state, class, team, names)
  for index, student in seated {
    invariant every done in 0..index { not state.has_opened_present_swap(team.0, seated[done]) }

    if seated[..index].has(student) { continue }  // A request may repeat a name thousands of times.
    match clash(state, team, student) {
      some(:own_team) => fail error.conflict(
        "students[{index}] has opened this team's dataset, and nobody may read their own team's",
        code: "own_team",
      )
      some(:mutual_swap) => fail error.conflict(
        "students[{index}] has opened the dataset of a team that has opened this one's, so the two would read each other",
        code: "mutual_swap",
      )
      none => {}
    }
  }

  prove if (old state).is_valid() { state.is_valid_outside(team.0) }
  balance.rebalance(edit state, team.0, now)
}

pub fn withdraw_student(edit state: State, round: Int, student: Str, now: Moment) {
  claim if succeeds and (old state).is_valid() { state.is_valid() }

  _ = state.open_round(round)
  if not state.seats.update((round, student), seat => seat.is_withdrawn = true) {
    fail error.not_found()
  }

  balance.rebalance(edit state, round, now)
}

fn is_team_name(name: Str) -> Bool {
  1 <= name.size <= 40 and name.bytes.all(byte => byte is 'a'..='z' | '0'..='9' | '-')
}

type TeamName = Text where is_team_name(it), "must be 1 to 40 of a-z, 0-9 and -"
type StudentNames = List<Text> where not it.is_empty(), "can't be empty"
data NewMembers is Json { team: TeamName, students: StudentNames }
data TeamView is Json { team: Text, students: List<Text> }

fn add_students(teacher: Staff<Text>, request: Request, round: Int, new: NewMembers) -> Response {
  database.write(request, teacher, (state, tx) => {
    team: TeamKey = (round, new.team)
    put_on_team(edit state, tx.members, team, new.students, tx.now)
    active = state.seats_of(team).filter(((_, seat)) => not seat.is_withdrawn)
    students = active.map(((_, seat)) => seat.student_name).sorted()
    http.json_of(200, TeamView { team: new.team, students })
  })
}

fn remove_student(caller: SignedIn<Text>, request: Request, round: Int, name: Str) -> Response {
  database.write(request, caller, (state, tx) => {
    student = error.found(accounts.find_student(tx.members, name))
    if not access.viewer_for(caller).may_withdraw(student.id) { fail error.not_found() }
    withdraw_student(edit state, round, student.id, tx.now)
    http.empty(204)
  })
}
