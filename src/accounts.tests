import tasks
import server/scenarios { Reply, anonymous }
import ./classroom { enroll, with_server }
import ./main

with scenarios

test "a student joins by an invitation, which works once" {
  with_server(() => {
    teacher = classroom.log_in("teacher")
    code = classroom.invite(teacher, "ann").text_at("invitation")
    expect teacher.get("/students").json_at("students") == `[{"name":"ann","standing":"invited"}]`
    expect classroom.invite(teacher, "Ann").text_at("error") == "taken"

    expect classroom.join("a guess", "ann password").status() == 403
    expect classroom.join(code, "ann password").status() == 204
    expect classroom.join(code, "another password").status() == 403
    expect teacher.get("/students").text_at("students.0.standing") == "joined"

    ann = classroom.log_in("ann")
    expect ann.get("/students").status() == 403
    expect classroom.invite(ann, "bo").status() == 403
  })
}

test "a new invitation replaces a forgotten password" {
  with_server(() => {
    teacher = classroom.log_in("teacher")
    ann = enroll(teacher, "ann")
    code = teacher.post("/students/ann/invitation", "").text_at("invitation")
    expect ann.post("/logout", "").status() == 401

    expect classroom.join(code, "a better password").status() == 204
    expect classroom.send_login("ann", "ann password").status() == 401
    expect classroom.send_login("ann", "a better password").status() == 200
    expect teacher.post("/students/teacher/invitation", "").status() == 404
  })
}

test "an invitation ends when it's replaced, or when its student leaves the class" {
  with_server(() => {
    teacher = classroom.log_in("teacher")
    first = classroom.invite(teacher, "ann").text_at("invitation")
    second = teacher.post("/students/ann/invitation", "").text_at("invitation")
    expect classroom.join(first, "ann password").status() == 403
    expect teacher.delete("/students/ann").status() == 204
    expect classroom.join(second, "ann password").status() == 403
  })
}

// What README.md says to set behind a proxy.
const proxy_settings: List<Str> = ["HOSTS=class.example.com", "STET_BEHIND_PROXY=https"]

fn log_in_by_proxy(address: Str, password: Str) -> Reply {
  anonymous()
    .with_host("class.example.com")
    .with_header("x-forwarded-for", address)
    .post("/login", "name=teacher&password={password}", :form)
}

test "behind a proxy, someone who guesses the teacher's password doesn't shut the teacher out" {
  scenarios.run(main.main, settings: classroom.teacher_settings + proxy_settings, () => {
    (_, teacher) = tasks.all(
      () => tasks.map_index(20, at => log_in_by_proxy("198.51.100.7", "guess+number+{at}")),
      () => {
        scenarios.wait(1s)
        log_in_by_proxy("203.0.113.9", "teacher+password")
      },
    )

    expect teacher.status() == 200
  })
}
