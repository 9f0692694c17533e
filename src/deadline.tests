import server/scenarios { wait }
import ./classroom { four_alone, with_server }

with scenarios

test "a deadline is absent by default, and can be set, moved and cleared" {
  with_server(() => {
    teacher = four_alone().teacher
    usual = teacher.get("/rounds")
    expect not usual.contains("checks_due")
    expect usual.int_at("rounds.0.settings.grace_seconds") == 86_400

    for due in ["2027-03-05T17:00:00Z", "0000-01-01T00:00:00Z", "9999-12-31T23:59:59Z"] {
      expect teacher.patch("/rounds/1", "\{\"checks_due\":\"{due}\"}").status() == 200
      expect teacher.patch("/rounds/1", `{"title":"Heights"}`).text_at("settings.checks_due") == due
    }

    in_paris = teacher.patch("/rounds/1", `{"checks_due":"2027-03-05T18:00:00+01:00"}`)
    expect in_paris.text_at("settings.checks_due") == "2027-03-05T17:00:00Z"
    expect teacher.patch("/rounds/1", `{"checks_due":null}`).status() == 200
    expect teacher.get("/rounds").body == usual.body
  })
}

test "a bad deadline or grace is refused, and changes nothing" {
  with_server(() => {
    teacher = four_alone().teacher
    before = teacher.get("/rounds").body
    bad = [
      `"checks_due":"Friday"`,
      `"checks_due":"2027-03-05"`,
      `"checks_due":"9999-12-31T23:59:59-01:00"`,
      `"grace_seconds":0`,
      `"grace_seconds":2592001`,
      `"grace_seconds":null`,
    ]

    for setting in bad {
      body = "\{\"title\":\"Changed\",{setting}}"
      expect teacher.patch("/rounds/1", body).status() == 400
      expect teacher.post("/rounds", body).status() == 400
    }

    expect teacher.get("/rounds").body == before
    for grace in [1, 2_592_000] {
      expect teacher.patch("/rounds/1", "\{\"grace_seconds\":{grace}}")
          .int_at("settings.grace_seconds")
        == grace
    }
  })
}

test "a status goes by the first check, and by the deadline as it now stands" {
  with_server(() => {
    class = four_alone()
    (author, third) = class.start_ring_of_three()
    names = ["ann", author, third]
    expect class.send_check("ann", "a draft").status() == 201
    class.set_deadline(1m)
    expect class.statuses(names) == ["on_time", "pending", "pending"]

    wait(2m)
    expect class.statuses(names) == ["on_time", "overdue", "overdue"]
    expect class.download(author) == "{third}'s data"
    for name in ["ann", author] { expect class.send_check(name, "final").status() == 201 }
    expect class.statuses(names) == ["on_time", "late", "overdue"]
    expect not class.student(third).get("/rounds/1/teams/{third}/checks").contains("late")

    class.set_deadline(-1h)
    expect class.statuses(names) == ["late", "late", "overdue"]
    class.set_deadline(1h)
    expect class.statuses(names) == ["on_time", "on_time", "pending"]
  })
}
