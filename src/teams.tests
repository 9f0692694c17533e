import server/scenarios
import ./classroom { enroll, form_team, log_in, with_server }
import ./state { Round, Settings }

test "the teacher forms teams, and a student sees only their own" with scenarios {
  with_server(() => {
    teacher = log_in("teacher")
    (ann, bo) = (enroll(teacher, "ann"), enroll(teacher, "bo"))
    expect form_team(teacher, 1, "owls", ["ann"]).status() == 404
    expect teacher.post("/rounds", `{"title":"Heights"}`).status() == 201
    expect form_team(ann, 1, "owls", ["ann"]).status() == 403
    expect form_team(teacher, 1, "No/Slash", ["ann"]).status() == 400

    // One bad name refuses the whole list.
    expect form_team(teacher, 1, "owls", ["ann", "teacher"]).text_at("error") == "unknown_student"
    expect ann.get("/rounds").int_at("rounds.size") == 0

    expect form_team(teacher, 1, "owls", ["ann"]).status() == 200
    expect form_team(teacher, 1, "owls", ["BO"]).json_at("students") == `["ann","bo"]`
    expect form_team(teacher, 1, "wrens", ["bo"]).json_at("students") == `["bo"]`
    expect ann.get("/rounds").text_at("rounds.0.my_team") == "owls"
    expect bo.get("/rounds").text_at("rounds.0.my_team") == "wrens"
    expect teacher.get("/rounds").int_at("rounds.size") == 1
  })
}

test "a round has at most 500 students" {
  var state = State {}
  state.rounds.put(1, Round { settings: Settings { title: "Heights" } })
  for number in 0..500 {
    seat_student(edit state, (1, "owls"), "id-{number}", "a name")
  }

  seat_student(edit state, (1, "wrens"), "id-0", "a name")
  expect seat_student(edit state, (1, "owls"), "id-500", "a name") fails error.Error {
    status: 409,
    ..,
  }
}
