import tasks
import server/scenarios
import ./classroom { Class, enroll, form_team, four_alone, log_in, with_server }
import ./state { Round, Settings }

test "the teacher forms teams, and a student sees only their own" with scenarios {
  with_server(() => {
    teacher = log_in("teacher")
    (ann, bo) = (enroll(teacher, "ann"), enroll(teacher, "bo"))
    expect form_team(teacher, 1, "owls", ["ann"]).status() == 404
    expect teacher.post("/rounds", `{"title":"Heights"}`).status() == 201
    expect form_team(ann, 1, "owls", ["ann"]).status() == 403
    expect form_team(teacher, 1, "No/Slash", ["ann"]).status() == 400

    // One bad name refuses the whole list.
    expect form_team(teacher, 1, "owls", ["ann", "teacher"]).text_at("error") == "unknown_student"
    expect ann.get("/rounds").int_at("rounds.size") == 0

    expect form_team(teacher, 1, "owls", ["ann"]).status() == 200
    expect form_team(teacher, 1, "owls", ["BO"]).json_at("students") == `["ann","bo"]`
    expect form_team(teacher, 1, "wrens", ["bo"]).json_at("students") == `["bo"]`
    expect ann.get("/rounds").text_at("rounds.0.my_team") == "owls"
    expect bo.get("/rounds").text_at("rounds.0.my_team") == "wrens"
    expect teacher.get("/rounds").int_at("rounds.size") == 1
  })
}

test "a round has at most 500 students" {
  var state = State {}
  state.rounds.put(1, Round { settings: Settings { title: "Heights" } })
  for number in 0..500 {
    seat_student(edit state, (1, "owls"), "id-{number}", "a name")
  }

  seat_student(edit state, (1, "wrens"), "id-0", "a name")
  expect seat_student(edit state, (1, "owls"), "id-500", "a name") fails error.Error {
    status: 409,
    ..,
  }
}

test "a student withdraws from a round, and the teacher can seat them again" with scenarios {
  with_server(() => {
    class = four_alone()
    ann = class.student("ann")
    class.hand_in(["ann", "bo", "cy", "di"])
    class.start()
    expect ann.delete("/rounds/1/students/bo").status() == 404
    class.withdraw_student("ann", caller: "ann")
    expect ann.get("/rounds").json_at("rounds.0.is_withdrawn") == "true"
    expect class.assignments("ann").is_empty()
    expect ann.get("/rounds/1/teams/ann/dataset").status() == 404

    // Nobody is left on her team, so its dataset is out too.
    downloads = ["bo", "cy", "di"].map(name => class.download(name))
    expect downloads.sorted() == ["bo's data", "cy's data", "di's data"]

    expect form_team(class.teacher, 1, "bo", ["ann"]).text_at("error") == "team_handed_in"
    class.put_on("ann", ["ann"])
    expect class.assignments("ann").size == 1
  })
}

test "a reader who leaves without checking is replaced" with scenarios {
  with_server(() => {
    class = four_alone()
    class.hand_in(["ann", "bo", "cy", "di"])
    class.start()
    abandoned = class.download("ann")
    class.withdraw_student("ann")
    expect class.download("ann") == abandoned
    expect ["bo", "cy", "di"].map(name => class.download(name)).has(abandoned)
  })
}

test "checks from readers who have left free their replacement for another dataset" with scenarios {
  with_server(() => {
    teams: List<(Str, List<Str>)> = [
      ("ann", ["ann", "al", "amy"]),
      ("bo", ["bo"]),
      ("cy", ["cy"]),
      ("di", ["di"]),
    ]
    class = Class(`{"title":"Heights","readers_wanted":1}`, teams)
    class.hand_in(["ann", "bo"])
    class.start()
    for name in ["al", "amy"] {
      expect class.download(name) == "bo's data"
      class.withdraw_student(name)
    }

    class.hand_in(["cy", "di"])
    expect class.teacher.get("/rounds/1/report").int_at("teams.1.readers.size") == 3
    for name in ["al", "amy"] {
      expect class.send_check(name, "a parting gift").status() == 201
    }

    expect class.teacher.get("/rounds/1/report").int_at("teams.1.readers.size") == 2
  })
}

test "a student who is moved as they hand in is never given the file that they sent"
    with scenarios {
  with_server(() => {
    class = Class(`{"title":"Heights"}`, [("owls", ["ann", "al"]), ("wrens", ["bo"])])
    (handed_in, moved) = simulate(
      only: [],
      () => tasks.all(
        () => classroom.hand_in(class.student("ann"), 1, "owls", "ann's data"),
        () => form_team(class.teacher, 1, "wrens", ["ann"]),
      ),
    )

    expect (handed_in.status(), moved.status()) is (200, 200) | (404, 200)
    expect classroom.hand_in(class.student("bo"), 1, "wrens", "bo's data").status() == 200
    class.start()
    expect class.assignments("ann").is_empty()
    expect class.assignments("al").size + class.assignments("bo").size
      == if handed_in.status() == 200 { 1 } else { 0 }
  })
}

test "leaving the class ends a student's access and their place in the round" with scenarios {
  with_server(() => {
    class = four_alone()
    class.hand_in(["ann", "bo", "cy", "di"])
    class.start()
    expect class.teacher.delete("/students/ann").status() == 204
    expect class.student("ann").get("/assignments").status() == 401
    expect class.teacher.get("/students").text_at("students.0.standing") == "left"
    expect form_team(class.teacher, 1, "ann", ["ann"]).text_at("error") == "left_class"
    expect not ["bo", "cy", "di"].map(name => class.download(name)).has("ann's data")

    code = class.teacher.post("/students/ann/invitation", "").text_at("invitation")
    expect classroom.join(code, "ann password").status() == 204
    expect log_in("ann").get("/rounds").status() == 200
  })
}
