// Helpers for the scenes, which run the real server on a simulated network, disk and clock.
import json
import server/scenarios { Reply, TestClient, anonymous, as_user }
import ./main

pub fn with_server(scene: fn()) {
  settings = ["TEACHER_NAME=teacher", "TEACHER_PASSWORD=teacher password"]
  scenarios.run(main.main, settings: settings, scene)
}

pub fn log_in(name: Str) -> TestClient {
  as_user(name)
    .with_login(anonymous().post("/login", "name={name}&password={name}+password", :form))
}

pub fn join(invitation: Str, password: Str) -> Reply {
  form = json.object().put("invitation", invitation).put("password", password)
  anonymous().post("/join", form.finish())
}

pub fn invite(teacher: TestClient, name: Str) -> Reply {
  teacher.post("/students", json.object().put("name", name).finish())
}

// Returns a new student, who has joined and logged in.
pub fn enroll(teacher: TestClient, name: Str) -> TestClient {
  expect join(invite(teacher, name).text_at("invitation"), "{name} password").status() == 204
  log_in(name)
}

pub fn form_team(teacher: TestClient, round: Int, team: Str, students: [Str]) -> Reply {
  names: List<Text> = students.map(name => "{name}")
  teacher.post(
    "/rounds/{round}/teams",
    json.object().put("team", team).put("students", names).finish(),
  )
}
