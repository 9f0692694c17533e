import server/scenarios { kill, start, wait }
import ./classroom { Class, each_alone, four_alone, three_teams, with_server }

with scenarios

const header = "student,team,withdrawn,on_time,late,overdue,pending,dropped,extras"

test "the marks outlast closing and a restart, and are for the teacher alone" {
  with_server(() => {
    var class = four_alone()
    _ = class.open_ring()
    class.send_checks(["ann"])
    class.set_deadline(2s, grace_seconds: 1)
    expect class.marks_of("bo") == "bo,bo,no,0,0,0,1,0,0"
    wait(3s)
    class.send_checks(["bo"])
    class.hand_in(["di"])
    class.add_student("ed", team: "ed")
    class.withdraw_student("ed", caller: "ed")
    expect class.marks_of("di") == "di,di,no,0,0,1,0,0,0"
    class.close()
    kill()
    start([])

    expect class.student("ann").get("/rounds/1/marks").status() == 403
    expect class.teacher.get("/rounds/2/marks").status() == 404
    marks = class.teacher.get("/rounds/1/marks")
    expect marks.header("content-type") == "text/csv; charset=utf-8"
    expect marks.body == """
      {header}
      ann,ann,no,1,0,0,0,0,0
      bo,bo,no,0,1,0,0,0,0
      cy,cy,no,0,0,1,0,0,0
      di,di,no,0,0,0,0,1,0
      ed,ed,yes,0,0,0,0,0,0

      """
  })
}

test "the marks are sorted by name, and quoted where needed" {
  with_server(() => {
    class = Class(`{"title":"Heights"}`, [])
    expect class.teacher.get("/rounds/1/marks").body == "{header}\n"
    for name in ["zoë", "lee, bo", `al "ace" ng`] {
      expect classroom.invite(class.teacher, name).status() == 201
      class.put_on("-a", [name])
    }

    expect class.teacher.get("/rounds/1/marks").body.lines()[1..] == [
      `"al ""ace"" ng",-a,no,0,0,0,0,0,0`,
      `"lee, bo",-a,no,0,0,0,0,0,0`,
      `zoë,-a,no,0,0,0,0,0,0`,
    ]
  })
}

test "withdrawing a dataset doesn't erase an overdue assignment, nor count it twice" {
  with_server(() => {
    class = three_teams()
    class.start()
    is_due = each(true, false)
    if is_due { class.set_deadline(-1h) }
    (waiting, withdrawn) = if is_due {
      ("bo,blue,no,0,0,1,0,0,0", "bo,blue,no,0,0,0,0,1,0")
    } else {
      ("bo,blue,no,0,0,0,1,0,0", "bo,blue,no,0,0,0,0,0,0")
    }

    expect class.marks_of("bo") == waiting
    class.withdraw_dataset("blue", caller: "bo")
    expect class.marks_of("bo") == withdrawn and class.marks_of("cy") == "cy,green,no,0,0,0,0,0,0"
    class.hand_in(["bo"], team: "blue")
    expect class.marks_of("bo") == waiting

    for _ in 0..2 { class.withdraw_dataset("blue", caller: "bo") }
    kill()
    start([])
    class.close()
    expect class.marks_of("bo") == withdrawn
  })
}

test "an assignment that was dropped by a withdrawal counts until its student takes part again" {
  with_server(() => {
    class = three_teams()
    class.start()
    class.set_deadline(-1h)
    class.withdraw_dataset("red", caller: "ann")
    class.set_deadline(1h)
    class.put_on("red", ["al"])
    expect class.marks_of("al") == "al,red,no,0,0,0,0,1,0"
    class.put_on("pink", ["ann"])
    expect class.marks_of("ann") == "ann,pink,no,0,0,0,0,1,0"

    class.withdraw_student("ann", caller: "ann")
    expect classroom.hand_in(class.teacher, 1, "pink", "pink's data").status() == 200
    expect class.marks_of("ann") == "ann,pink,yes,0,0,0,0,1,0"
    class.put_on("pink", ["ann"])
    expect class.marks_of("ann") == "ann,pink,no,0,0,0,1,0,0"
    class.withdraw_student("ann", caller: "ann")
    expect class.marks_of("ann") == "ann,pink,yes,0,0,0,0,0,0"
    expect class.marks_of("al") == "al,red,no,0,0,0,0,1,0"
  })
}

// Bo has two overdue assignments when his dataset is first withdrawn, and one the second time.
fn class_with_two_withdrawals() -> Class {
  names = ["ann", "bo", "cy", "di", "ed"]
  class = each_alone(`{"title":"Heights","reads_per_student":2}`, names)
  class.hand_in(names)
  class.start()
  class.set_deadline(-1h)
  class.withdraw_dataset("bo")
  expect class.marks_of("bo") == "bo,bo,no,0,0,0,0,2,0"

  class.hand_in(["bo"])
  _ = class.download("bo")
  class.withdraw_dataset("bo")
  class
}

test "a second withdrawal drops only the assignments that are still unopened" {
  with_server(() => {
    class = class_with_two_withdrawals()
    expect class.marks_of("bo") == "bo,bo,no,0,0,1,0,1,0"
    class.close()
    expect class.marks_of("bo") == "bo,bo,no,0,0,1,0,1,0"
  })
}

test "what a withdrawal dropped outlasts a restart, and can still be made up" {
  with_server(() => {
    class = class_with_two_withdrawals()
    paths = ["/rounds/1/report", "/rounds/1/marks"]
    before = paths.map(path => class.teacher.get(path).body)
    start([])
    expect paths.map(path => class.teacher.get(path).body) == before
    class.hand_in(["bo"])
    expect class.marks_of("bo") == "bo,bo,no,0,0,2,0,0,0"
  })
}

// Al reads one team. Ann joins the other, and only one of those two may read the other. Until Al
// lapses, Ann's new team needs a reader more than his does, and after that it's the other way
// round.
test "a withdrawal drops the assignments as they stand after a lapse that nothing has noticed" {
  with_server(() => {
    class = three_teams()
    ring = class.start_ring()
    expect class.download("al") == "{ring.author_team}'s data"
    class.put_on(ring.reader_team, ["ann"])
    class.set_deadline(-1h, grace_seconds: 60)
    expect class.assignments(ring.reader).is_empty()
    expect class.team_read_by(ring.author) == ring.reader_team
    wait(2m)
    if each(false, true) {
      class.withdraw_dataset(ring.reader_team, caller: ring.reader)
      expect class.marks_of(ring.reader) == "{ring.reader},{ring.reader_team},no,0,0,0,0,1,0"
    } else {
      class.withdraw_dataset(ring.author_team, caller: ring.author)
      expect class.marks_of(ring.author) == "{ring.author},{ring.author_team},no,0,0,0,0,0,0"
    }
  })
}
