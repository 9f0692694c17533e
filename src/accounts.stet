// Accounts. Nobody signs up by themselves: the teacher invites each student, who uses the
// invitation to choose a password.
import error
import json { Json }
import server/account
import server/auth
import server/http { Anyone, NoLimit, Request, Response, SignedIn, Staff }
import server/members { Member, Members }
import server/password_reset
import server/saved_state { Tx }
import server/verbs { Verbs }
import ./state { database }
import ./teams

pub const teacher_role = 1

pub fn add_routes(edit router: http.Router<Text>) {
  router.write("POST /logout", log_out)
  router.read("GET /students", list)
  router.write("POST /students", invite)
  router.write("POST /students/:name/invitation", invite_again)
  router.write("DELETE /students/:name", remove)

  // These hash a password, so they get a longer time limit.
  router.with(members.slow, group => {
    group.write("POST /join", join)
    group.write("POST /login", log_in)
  })
}

pub fn find_student(all: Members, name: Str) -> Member? {
  member = try all.by_name(name)
  if member.role < teacher_role { member } else { none }
}

type Standing = invited | joined | left
data StudentView { name: Text, standing: Standing }
data StudentList is Json { students: List<StudentView> }

fn standing_of(member: Member) -> Standing {
  if member.disabled { :left } else if member.invited { :invited } else { :joined }
}

fn list(_: Staff<Text>) -> StudentList {
  students = database.members().list().items.filter(member => member.role < teacher_role)
  StudentList {
    students: students.sorted_by(member => member.name[..]).map(member => {
      StudentView { name: member.name, standing: standing_of(member) }
    }),
  }
}

data NewStudent is Json { name: Text }

fn invite(teacher: Staff<Text>, request: Request, new: NewStudent) -> Response {
  database.write(request, teacher, (_, tx) => {
    if tx.members.by_name(new.name) is not none {
      fail error.conflict("that name is in use", code: "taken")
    }

    invitation(edit tx, teacher, new.name)
  })
}

// For a lost invitation, a forgotten password, or someone who comes back to the class. The old
// password and sessions stop working.
fn invite_again(teacher: Staff<Text>, request: Request, name: Str) -> Response {
  database.write(request, teacher, (_, tx) => {
    student = error.found(find_student(tx.members, name))
    permission = members.as_staff(teacher)
    members.enable(edit tx, student.id, permission, database)
    members.set_password(edit tx, student.id, members.no_password(), permission, database)
    invitation(edit tx, teacher, student.name)
  })
}

fn invitation(edit tx: Tx, teacher: Staff<Text>, name: Str) -> Response {
  token = auth.new_token()
  student = password_reset.invite_by_hand(edit tx, name, token, members.as_staff(teacher), database)
  http.json_of(201, NewStudent { name: student.name }).with_token("invitation", token)
}

// The account is shut and not deleted, since their seats and checks still refer to it.
fn remove(teacher: Staff<Text>, request: Request, name: Str) -> Response {
  database.write(request, teacher, (state, tx) => {
    student = error.found(find_student(tx.members, name))
    members.disable(edit tx, student.id, members.as_staff(teacher), database)
    if state.current_round() is some(round) and state.seats.has((round, student.id)) {
      teams.withdraw_student(edit state, round, student.id, tx.now)
    }

    http.empty(204)
  })
}

data Joining is Json { invitation: Text, password: account.Password }

// The library limits the attempts at this and the next.
fn join(_: Anyone<NoLimit>, request: Request, form: Joining) -> Response {
  password_reset.finish(
    request,
    form.invitation,
    form.password,
    database,
    (_, _) => http.empty(204),
  )
}

fn log_in(_: Anyone<NoLimit>, request: Request) -> Response {
  members.log_in_by_name(request, database)
}

fn log_out(caller: SignedIn<Text>, request: Request) -> Response {
  members.log_out(request, caller, database)
}
