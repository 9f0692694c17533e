import time
import server/attachments { fake_file }
import server/scenarios { kill, start, stored_rows, wait }
import ./classroom { Class, four_alone, with_server }
import ./state { Assignment, Check, Receipt, Round, Seat }
import ./uploads { Upload }

with scenarios

test "a deadline is absent by default, and can be set, moved and cleared" {
  with_server(() => {
    teacher = four_alone().teacher
    usual = teacher.get("/rounds")
    expect not usual.contains("checks_due")
    expect usual.int_at("rounds.0.settings.grace_seconds") == 86_400

    for due in ["2027-03-05T17:00:00Z", "0000-01-01T00:00:00Z", "9999-12-31T23:59:59Z"] {
      expect teacher.patch("/rounds/1", "\{\"checks_due\":\"{due}\"}").status() == 200
      expect teacher.patch("/rounds/1", `{"title":"Heights"}`).text_at("settings.checks_due") == due
    }

    in_paris = teacher.patch("/rounds/1", `{"checks_due":"2027-03-05T18:00:00+01:00"}`)
    expect in_paris.text_at("settings.checks_due") == "2027-03-05T17:00:00Z"
    expect teacher.patch("/rounds/1", `{"checks_due":null}`).status() == 200
    expect teacher.get("/rounds").body == usual.body
  })
}

test "a bad deadline or grace is refused, and changes nothing" {
  with_server(() => {
    teacher = four_alone().teacher
    before = teacher.get("/rounds").body
    bad = [
      `"checks_due":"Friday"`,
      `"checks_due":"2027-03-05"`,
      `"checks_due":"9999-12-31T23:59:59-01:00"`,
      `"grace_seconds":0`,
      `"grace_seconds":2592001`,
      `"grace_seconds":null`,
    ]

    for setting in bad {
      body = "\{\"title\":\"Changed\",{setting}}"
      expect teacher.patch("/rounds/1", body).status() == 400
      expect teacher.post("/rounds", body).status() == 400
    }

    expect teacher.get("/rounds").body == before
    for grace in [1, 2_592_000] {
      expect teacher.patch("/rounds/1", "\{\"grace_seconds\":{grace}}")
          .int_at("settings.grace_seconds")
        == grace
    }
  })
}

test "a status goes by the first check, and by the deadline as it now stands" {
  with_server(() => {
    class = four_alone()
    ring = class.start_ring_of_three()
    names = ["ann", ring.author, ring.reader]
    expect class.send_check("ann", "a draft").status() == 201
    class.set_deadline(1m)
    expect class.statuses(names) == ["on_time", "pending", "pending"]

    wait(2m)
    expect class.statuses(names) == ["on_time", "overdue", "overdue"]
    expect class.download(ring.author) == "{ring.reader}'s data"
    for name in ["ann", ring.author] { expect class.send_check(name, "final").status() == 201 }
    expect class.statuses(names) == ["on_time", "late", "overdue"]
    expect not class.student(ring.reader)
      .get("/rounds/1/teams/{ring.reader}/checks")
      .contains("late")

    class.set_deadline(-1h)
    expect class.statuses(names) == ["late", "late", "overdue"]
    class.set_deadline(1h)
    expect class.statuses(names) == ["on_time", "on_time", "pending"]
  })
}

test "the deadline passes by itself, even while the server is down" {
  with_server(() => {
    class = four_alone()
    reads = class.open_ring()
    expect class.send_check("ann", "looks right").status() == 201
    class.set_deadline(2s, grace_seconds: 1)
    expect class.short().is_empty() and class.statuses(["bo", "cy"]) == ["pending", "pending"]

    kill()
    wait(3s)
    start([])
    expect class.short() == [reads["bo"], reads["cy"]].sorted()
    for short in class.report().short_datasets {
      expect short.readers == 0 and short.why_not.get("no_check") == 1
    }

    expect class.statuses(["ann", "bo", "cy"]) == ["on_time", "overdue", "overdue"]
    expect ["ann", "bo", "cy"].map(name => class.reported(class.assignments(name)[0]).is_counted)
      == [true, false, false]

    expect class.send_check("bo", "sorry").status() == 201
    expect class.statuses(["bo"]) == ["late"] and class.short() == [reads["cy"]]

    class.change_settings(`{"checks_due":null}`)
    expect class.statuses(["bo", "cy"]) == ["on_time", "pending"] and class.short().is_empty()
  })
}

test "past the deadline, an opening counts for its grace, even once the round is closed" {
  with_server(() => {
    class = four_alone()
    ring = class.start_ring_of_three()
    class.set_deadline(-1h, grace_seconds: 600)
    expect class.short() == ["ann", ring.reader]  // Only Ann has opened hers.
    for short in class.report().short_datasets { expect short.why_not.get("no_check") == 1 }

    wait(5m)
    expect class.download(ring.author) == "{ring.reader}'s data"
    class.close()
    expect class.short() == ["ann"]
    wait(6m)
    expect class.short() == ["ann", ring.author]
    wait(5m)
    expect class.short() == ["ann", "bo", "cy"]
    expect class.report().short_datasets.all(short => short.why_not.is_empty())
    expect class.send_check("ann", "at last").status() == 201
      and class.short() == ["ann", ring.reader]
  })
}

test "a reader who has withdrawn gets no grace, and isn't given as a reason" {
  with_server(() => {
    class = four_alone()
    reads = class.open_ring()
    class.set_deadline(-1h)
    class.withdraw_student("ann")
    expect class.short() == [reads["ann"]]
    expect not class.report().short_datasets[0].why_not.has("no_check")
  })
}

test "the deadline's own moment is in time, and the end of the grace isn't" {
  due = Moment.from_seconds(1_000)
  settings = Settings { title: "Heights", checks_due: time.Timestamp.of(due), grace_seconds: 60 }
  var state = State {}
  state.rounds.put(1, Round { settings })
  state.seats.put((1, "ann"), Seat { student_name: "ann", team: "owls" })
  key: AssignmentKey = (1, "ann", "wrens")
  state.assignments.put(key, Assignment { name: "a", reader_team: "owls" })
  expect status(state, key, due) is :pending and counts_as_reader(state, key, due)
  expect status(state, key, due + 1us) is :overdue and not counts_as_reader(state, key, due + 1us)

  receipt = Receipt { version: 1, sha256: "", at: due - 10s }
  expect state.assignments.update(key, assignment => assignment.receipt = receipt)
  expect counts_as_reader(state, key, due + 50s - 1us)
  expect not counts_as_reader(state, key, due + 50s)

  for (at, expected) in [(due, Status.on_time), (due + 1us, Status.late)] {
    upload = Upload { file: fake_file("looks right"), format: :txt, at }
    state.checks.put("id", Check { assignment: key, version: 1, upload, replaces: none })
    expect status(state, key, due + 1h) == expected and counts_as_reader(state, key, due + 1h)
  }
}

test "a straggler goes where she's needed, with no request in between" {
  with_server(() => {
    class = four_alone()
    (x, y, z) = class.open_ring_with_di()
    (di, name) = (class.student("di"), class.assignments("di")[0])
    for reader in [z, x] {
      expect class.send_check(reader, "looks right").status() == 201
    }

    class.set_deadline(2s, grace_seconds: 1)
    expect class.team_read_by("di") == x

    is_down = each(false, true)
    if is_down { kill() }
    wait(3s)
    if is_down { start([]) }
    if each(false, true) { expect class.team_read_by("di") == z }
    expect di.post("/assignments/{name}/open", "").status() == 200
    expect di.get("/assignments/{name}/data").body == "{z}'s data"

    // The reader who lapsed keeps what they opened, and their check doesn't move hers.
    expect class.download(y) == "{z}'s data" and class.send_check(y, "sorry").status() == 201
    expect class.download("di") == "{z}'s data"
  })
}

test "a straggler moves on when a lapsed reader counts again" {
  with_server(() => {
    class = four_alone()
    (x, y, z) = class.open_ring_with_di()
    expect class.send_check(z, "looks right").status() == 201
    class.set_deadline(-1h, grace_seconds: 60)
    wait(2m)
    (first, second) = if class.team_read_by("di") == y { (x, z) } else { (y, y) }
    expect class.team_read_by("di") != x
    expect class.send_check(first, "sorry").status() == 201
    expect class.team_read_by("di") == second
  })
}

test "looking saves nothing unless a reader has lapsed" {
  with_server(() => {
    class = four_alone()
    _ = class.open_ring_with_di()
    class.set_deadline(-1h, grace_seconds: 60)
    for has_lapsed in [false, true, false] {
      before = stored_rows()
      wait(if has_lapsed { 1m } else { 10s })
      expect class.statuses(["di"]) == ["overdue"]
      expect (stored_rows() != before) == has_lapsed
    }
  })
}

// Ann and Al are to read Bo. In a minute Ann's only reader will lapse, and it will be better for Bo
// to read her.
fn about_to_turn() -> Class {
  teams: List<(Str, List<Str>)> = [
    ("ann", ["ann"]),
    ("bo", ["bo"]),
    ("cy", ["cy", "cat", "cal"]),
    ("al", ["al"]),
  ]
  class = Class(`{"title":"Heights","readers_wanted":1}`, teams)
  class.hand_in(["ann", "cy"])
  class.start()
  expect class.download("cy") == "ann's data"
  class.withdraw_dataset("ann")
  class.hand_in(["bo"])
  for name in ["cat", "cal"] {
    expect class.download(name) == "bo's data" and class.send_check(name, "fine").status() == 201
  }

  class.put_on("ann", ["al"])
  class.hand_in(["ann"])
  class.set_deadline(1m, grace_seconds: 1)
  expect ["ann", "al", "bo"].map(name => class.assignments(name).size) == [1, 1, 0]
  class
}

test "when a lapse changes who has something to read, their lists show it" {
  with_server(() => {
    class = about_to_turn()
    name = class.assignments("ann")[0]
    wait(2m)
    expect class.student("ann").post("/assignments/{name}/open", "").status() == 404
    expect class.assignments("ann").is_empty() and class.download("bo") == "ann's data"
  })
}

test "the marks show a lapse, whether or not anyone looked before the round closed" {
  with_server(() => {
    class = about_to_turn()
    wait(2m)
    if each(false, true) { expect class.marks_of("bo") == "bo,bo,no,0,0,1,0,0,0" }
    class.close()
    expect class.marks_of("bo") == "bo,bo,no,0,0,0,0,1,0"
    expect class.marks_of("ann") == "ann,ann,no,0,0,0,0,0,0"
  })
}
