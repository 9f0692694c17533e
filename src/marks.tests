import server/scenarios { kill, start, wait }
import ./classroom { Class, enroll, form_team, four_alone, with_server }

with scenarios

const header = "student,team,withdrawn,on_time,late,overdue,pending,dropped,extras"

test "the marks outlast closing and a restart, and are for the teacher alone" {
  with_server(() => {
    class = four_alone()
    _ = class.open_ring()
    class.send_checks(["ann"])
    class.set_deadline(2s, grace_seconds: 1)
    expect class.marks_of("bo") == "bo,bo,no,0,0,0,1,0,0"
    wait(3s)
    class.send_checks(["bo"])
    class.hand_in(["di"])
    ed = enroll(class.teacher, "ed")
    expect form_team(class.teacher, 1, "ed", ["ed"]).status() == 200
    expect ed.delete("/rounds/1/students/ed").status() == 204
    expect class.marks_of("di") == "di,di,no,0,0,1,0,0,0"
    expect class.teacher.post("/rounds/1/close", "").status() == 200
    kill()
    start([])

    expect class.student("ann").get("/rounds/1/marks").status() == 403
    expect class.teacher.get("/rounds/2/marks").status() == 404
    marks = class.teacher.get("/rounds/1/marks")
    expect marks.header("content-type") == "text/csv; charset=utf-8"
    expect marks.body == """
      {header}
      ann,ann,no,1,0,0,0,0,0
      bo,bo,no,0,1,0,0,0,0
      cy,cy,no,0,0,1,0,0,0
      di,di,no,0,0,0,0,1,0
      ed,ed,yes,0,0,0,0,0,0

      """
  })
}

test "the marks are sorted by name, and quoted where needed" {
  with_server(() => {
    class = Class(`{"title":"Heights"}`, [])
    expect class.teacher.get("/rounds/1/marks").body == "{header}\n"
    for name in ["zoë", "lee, bo", `al "ace" ng`] {
      expect classroom.invite(class.teacher, name).status() == 201
      expect form_team(class.teacher, 1, "-a", [name]).status() == 200
    }

    expect class.teacher.get("/rounds/1/marks").body.lines()[1..] == [
      `"al ""ace"" ng",-a,no,0,0,0,0,0,0`,
      `"lee, bo",-a,no,0,0,0,0,0,0`,
      `zoë,-a,no,0,0,0,0,0,0`,
    ]
  })
}
