// Helpers for the scenes, which run the real server on a simulated network, disk and clock. One
// that returns a Reply leaves it for the scene to test, and the others expect their requests to
// work.
import json
import multipart
import server/scenarios { Reply, TestClient, anonymous, as_user }
import ./main
import ./report { ReaderReport, Report }

pub const teacher_settings: List<Str> = [
  "TEACHER_NAME=teacher",
  "TEACHER_PASSWORD=teacher password",
]

pub fn with_server(scene: fn()) { scenarios.run(main.main, settings: teacher_settings, scene) }

pub fn send_login(name: Str, password: Str) -> Reply {
  anonymous().post("/login", json.object().put("name", name).put("password", password).finish())
}

// Everyone's password is "NAME password", unless a test has changed it.
pub fn log_in(name: Str, password: Str? = none) -> TestClient {
  as_user(name).with_login(send_login(name, password else "{name} password"))
}

pub fn join(invitation: Str, password: Str) -> Reply {
  form = json.object().put("invitation", invitation).put("password", password)
  anonymous().post("/join", form.finish())
}

pub fn invite(teacher: TestClient, name: Str) -> Reply {
  teacher.post("/students", json.object().put("name", name).finish())
}

// Returns a new student, who has joined and logged in.
pub fn enroll(teacher: TestClient, name: Str) -> TestClient {
  expect join(invite(teacher, name).text_at("invitation"), "{name} password").status() == 204
  log_in(name)
}

pub fn form_team(teacher: TestClient, round: Int, team: Str, students: [Str]) -> Reply {
  names: List<Text> = students.map(name => "{name}")
  teacher.post(
    "/rounds/{round}/teams",
    json.object().put("team", team).put("students", names).finish(),
  )
}

pub fn send_form(client: TestClient, method: Str, path: Str, parts: [multipart.Part]) -> Reply {
  form = multipart.encode(parts) catch _ { panic("the form can't be encoded") }
  client.with_header("content-type", form.content_type).call_with_bytes(method, path, form.body)
}

// The file is named after its sender, as students' files often are.
pub fn hand_in(client: TestClient, round: Int, team: Str, contents: Str, notes: Str = "") -> Reply {
  file_name = "{client.name} of the {team}.csv"
  send_form(client, "PUT", "/rounds/{round}/teams/{team}/dataset", [
    :file("data", file_name, "text/csv", contents),
    :field("notes", notes),
  ])
}

pub data Class { teacher: TestClient, students: Map<Text, TestClient> }

// Enrolls the teams' students, and seats them in a first round that has these settings.
pub fn Class.new(settings: Str, teams: [(Str, List<Str>)]) -> Class {
  var class = Class { teacher: log_in("teacher"), students: Map() }
  expect class.teacher.post("/rounds", settings).status() == 201
  for (team, names) in teams {
    for name in names { class.students[name] = enroll(class.teacher, name) }
    class.put_on(team, names)
  }

  class
}

pub fn Class.student(self, name: Str) -> TestClient {
  @students.get(name) else panic("no such student")
}

// Each of these students is a team, which has their name.
pub fn each_alone(settings: Str, names: [Str]) -> Class {
  Class(settings, names.map(name => (name, [name])))
}

pub fn four_alone(settings: Str = `{"title":"Heights","readers_wanted":1}`) -> Class {
  each_alone(settings, ["ann", "bo", "cy", "di"])
}

// Ann and Al are on red, Bo is on blue and Cy is on green. Each team has handed in "TEAM's data".
pub fn three_teams(settings: Str = `{"title":"Heights"}`) -> Class {
  class = Class(settings, [("red", ["ann", "al"]), ("blue", ["bo"]), ("green", ["cy"])])
  for (name, team) in [("ann", "red"), ("bo", "blue"), ("cy", "green")] {
    class.hand_in([name], team: team)
  }

  class
}

// Each of these students hands in "TEAM's data", for the team that has their own name unless
// another is given. After the first round the file ends with the round's number, so that it's a new
// one.
pub fn Class.hand_in(self, students: [Str], round: Int = 1, team: Str? = none) {
  for student in students {
    name = team else student
    contents = if round == 1 { "{name}'s data" } else { "{name}'s data {round}" }
    expect hand_in(@student(student), round, name, contents).status() == 200
  }
}

pub fn Class.put_on(self, team: Str, students: [Str], round: Int = 1) {
  expect form_team(@teacher, round, team, students).status() == 200
}

// Enrolls a new student, and puts them on this team.
pub fn Class.add_student(edit self, name: Str, team: Str, round: Int = 1) {
  @students[name] = enroll(@teacher, name)
  @put_on(team, [name], round)
}

pub fn Class.start(self, round: Int = 1) {
  expect @teacher.post("/rounds/{round}/start", "").status() == 200
}

pub fn Class.change_settings(self, patch: Str, round: Int = 1) {
  expect @teacher.patch("/rounds/{round}", patch).status() == 200
}

pub fn Class.close(self, round: Int = 1) {
  expect @teacher.post("/rounds/{round}/close", "").status() == 200
}

pub fn Class.withdraw_dataset(self, team: Str, caller: Str = "teacher", round: Int = 1) {
  expect @client(caller).delete("/rounds/{round}/teams/{team}/dataset").status() == 204
}

pub fn Class.withdraw_student(self, student: Str, caller: Str = "teacher", round: Int = 1) {
  expect @client(caller).delete("/rounds/{round}/students/{student}").status() == 204
}

fn Class.client(self, name: Str) -> TestClient {
  if name == "teacher" { @teacher } else { @student(name) }
}

// The names of a student's assignments.
pub fn Class.assignments(self, student: Str, round: Int = 1) -> List<Text> {
  listed = @student(student).get("/assignments")
  all = List.filled_by(listed.int_at("assignments.size"), at => "assignments.{at}")
  all.filter(at => listed.int_at("{at}.round") == round).map(at => listed.text_at("{at}.name"))
}

// Opens a student's first assignment, and returns what they download.
pub fn Class.download(self, student: Str, round: Int = 1) -> Text {
  name = @assignments(student, round)[0]
  expect @student(student).post("/assignments/{name}/open", "").status() == 200
  downloaded = @student(student).get("/assignments/{name}/data")
  expect downloaded.status() == 200
  downloaded.body
}

// Three teams read in a ring, whose direction is random. Ann's team reads the author's, which reads
// the reader's, which reads Ann's. The author and the reader are each alone on their team.
pub data Ring { author: Text, author_team: Text, reader: Text, reader_team: Text }

// Works out the direction, from the team that Ann reads. Bo and Cy are on the other two teams.
fn Ring.new(read_by_ann: Str, bos_team: Str, cys_team: Str) -> Ring {
  if read_by_ann == bos_team {
    return Ring { author: "bo", author_team: bos_team, reader: "cy", reader_team: cys_team }
  }

  expect read_by_ann == cys_team
  Ring { author: "cy", author_team: cys_team, reader: "bo", reader_team: bos_team }
}

// Starts the round of `three_teams`, and opens nothing.
pub fn Class.start_ring(self) -> Ring {
  @start()
  Ring(@team_read_by("ann"), bos_team: "blue", cys_team: "green")
}

// Ann, Bo and Cy hand in, the round starts, and only Ann opens her assignment. Simulations begin
// with this, and they try fewer faults for each request that's added to it.
pub fn Class.start_ring_of_three(self) -> Ring {
  @hand_in(["ann", "bo", "cy"])
  @start()
  Ring(@download("ann").trim_suffix("'s data"), bos_team: "bo", cys_team: "cy")
}

// Sends a check of the student's first assignment.
pub fn Class.send_check(self, student: Str, contents: Str, round: Int = 1) -> Reply {
  @send_check_of(student, @assignments(student, round)[0], contents)
}

pub fn Class.send_checks(self, students: [Str], round: Int = 1) {
  for student in students {
    expect @send_check(student, "looks right", round).status() == 201
  }
}

pub fn Class.send_check_of(self, student: Str, assignment: Str, contents: Str) -> Reply {
  path = "/assignments/{assignment}/checks"
  send_form(@student(student), "POST", path, [:file("check", "by {student}.pdf", "", contents)])
}

// Closes the round before this one, and seats each of these students alone in the new one.
pub fn Class.next_round(self, round: Int, settings: Str, names: [Str]) {
  @close(round - 1)
  expect @teacher.post("/rounds", settings).int_at("round") == round
  for name in names { @put_on(name, [name], round) }
}

// Sets a round's deadline to this long from now.
pub fn Class.set_deadline(self, ahead: Duration, grace_seconds: Int = 86_400, round: Int = 1) {
  patch =
    json.object().put("checks_due", "{Clock.now() + ahead}").put("grace_seconds", grace_seconds)
  @change_settings(patch.finish(), round)
}

pub fn Class.report(self, round: Int = 1) -> Report {
  json.decode<Report>(@teacher.get("/rounds/{round}/report").body)
}

// What the first round's report says of the assignment that has this name.
pub fn Class.reported(self, assignment: Str) -> ReaderReport {
  rows = @report().teams.flat_map(team => team.readers)
  rows.first_where(row => row.assignment == assignment) else panic("the report lacks an assignment")
}

// The status of each student's first assignment, on which their list and the report have to agree.
pub fn Class.statuses(self, students: [Str]) -> List<Text> {
  students.map(student => {
    listed = @student(student).get("/assignments")
    status = listed.text_at("assignments.0.status")
    expect @reported(listed.text_at("assignments.0.name")).status.name == status
    status
  })
}

// The teams whose datasets are short.
pub fn Class.short(self, round: Int = 1) -> List<Text> {
  @report(round).short_datasets.map(short => short.team)
}

// Ann, Bo and Cy hand in, and all three open. This returns the team that each of them reads.
pub fn Class.open_ring(self) -> Map<Text, Text> {
  _ = @start_ring_of_three()
  Map.of(["ann", "bo", "cy"], name => ("{name}", "{@download(name).cut('\'').0}"))
}

// Di joins the ring late, and is given the dataset of X, which she leaves unopened. X reads Y, who
// reads Z, who reads X. This returns those three.
pub fn Class.open_ring_with_di(self) -> (Text, Text, Text) {
  reads = @open_ring()
  expect hand_in(@student("di"), 1, "di", "di's data", "di's notes").status() == 200
  x = @team_read_by("di")
  (x, reads[x], reads[reads[x]])
}

// The one team that the first round's report has this student reading.
pub fn Class.team_read_by(self, student: Str) -> Text {
  teams = @report().teams.filter(team => team.readers.any(row => row.student == student))
  expect teams.size == 1
  teams[0].team
}

pub fn Class.volunteer(self, student: Str, round: Int = 1) -> Reply {
  @student(student).post("/rounds/{round}/extra", "")
}

// A student's row of the marks.
pub fn Class.marks_of(self, student: Str, round: Int = 1) -> Text {
  sheet = @teacher.get("/rounds/{round}/marks").body
  sheet.lines().first_where(row => row.starts_with("{student},")) else panic("they have no row")
}

// The reasons that the report gives for a short dataset, in the order of their names.
pub fn Class.why_not(self, team: Str, round: Int = 1) -> List<(Text, Int)> {
  short = @report(round).short_datasets.first_where(dataset => dataset.team == team)
    else panic("the dataset isn't short")
  short.why_not.map((reason, count) => (reason, count)).sorted()
}
