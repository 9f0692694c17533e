import server/scenarios { anonymous }
import ./classroom { enroll, with_server }

with scenarios

test "a student joins by an invitation, which works once" {
  with_server(() => {
    teacher = classroom.log_in("teacher")
    code = classroom.invite(teacher, "ann").text_at("invitation")
    expect teacher.get("/students").json_at("students") == `[{"name":"ann","standing":"invited"}]`
    expect classroom.invite(teacher, "Ann").text_at("error") == "taken"

    expect classroom.join("a guess", "ann password").status() == 403
    expect classroom.join(code, "ann password").status() == 204
    expect classroom.join(code, "another password").status() == 403
    expect teacher.get("/students").text_at("students.0.standing") == "joined"

    ann = classroom.log_in("ann")
    expect ann.get("/students").status() == 403
    expect classroom.invite(ann, "bo").status() == 403
  })
}

test "a new invitation replaces a forgotten password" {
  with_server(() => {
    teacher = classroom.log_in("teacher")
    ann = enroll(teacher, "ann")
    code = teacher.post("/students/ann/invitation", "").text_at("invitation")
    expect ann.post("/logout", "").status() == 401

    expect classroom.join(code, "a better password").status() == 204
    expect anonymous().post("/login", `{"name":"ann","password":"ann password"}`).status() == 401
    expect anonymous().post("/login", `{"name":"ann","password":"a better password"}`).status()
      == 200
    expect teacher.post("/students/teacher/invitation", "").status() == 404
  })
}

test "an invitation ends when it's replaced, or when its student leaves the class" {
  with_server(() => {
    teacher = classroom.log_in("teacher")
    first = classroom.invite(teacher, "ann").text_at("invitation")
    second = teacher.post("/students/ann/invitation", "").text_at("invitation")
    expect classroom.join(first, "ann password").status() == 403
    expect teacher.delete("/students/ann").status() == 204
    expect classroom.join(second, "ann password").status() == 403
  })
}
