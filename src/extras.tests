import tasks
import server/scenarios { stored_rows, wait }
import ./classroom { Class, each_alone, enroll, four_alone, hand_in, with_server }

with scenarios

// The code with which a student is refused, which has to leave the store as it was.
fn Class.refusal(self, student: Str, round: Int = 1) -> Text {
  before = stored_rows()
  reply = @volunteer(student, round)
  expect reply.status() == 409 and stored_rows() == before
  reply.text_at("error")
}

test "a volunteer covers a late team" {
  with_server(() => {
    class = four_alone()
    (x, y, z) = class.open_ring_with_di()
    expect class.short() == ["di"] and class.refusal(y) == "unfinished"
    class.send_checks([x, y, z])
    expect class.refusal(x) == "nothing_needed"  // Di is to read X.

    given = class.volunteer(y)
    name = given.text_at("name")
    expect given.status() == 201 and given.text_at("notes") == "di's notes"
    expect class.student(y).get("/assignments/{name}/data").body == "di's data"
    expect class.short().is_empty()
    expect class.refusal(y) == "unfinished" and class.refusal(z) == "nothing_needed"

    opened = class.student(y).post("/assignments/{name}/open", "").body
    expect given.body == "\{\"name\":\"{name}\",{opened[1..]}"
    listed = class.student(y).get("/assignments")
    for at in 0..2 {
      assignment = listed.text_at("assignments.{at}.name")
      expect listed.json_at("assignments.{at}.is_extra") == "{assignment == name}"
      expect class.reported(assignment).is_extra == (assignment == name)
    }

    expect hand_in(class.student("di"), 1, "di", "a second try").int_at("version") == 2
    id = class.send_check_of(y, name, "row 3 is a typo").text_at("id")
    reached = class.student("di").get("/rounds/1/teams/di/checks")
    expect reached.text_at("checks.0.id") == id and reached.int_at("checks.0.dataset_version") == 1
  })
}

test "when two ask at once, only one gets the dataset" {
  with_server(() => {
    class = four_alone()
    (_, y, z) = class.open_ring_with_di()
    class.send_checks([y, z])
    (one, other) =
      simulate(only: [], () => tasks.all(() => class.volunteer(y), () => class.volunteer(z)))
    expect (one.status(), other.status()) is (201, 409) | (409, 201)
    expect (if one.status() == 409 { one } else { other }).text_at("error") == "nothing_needed"
    expect class.report().teams[3].readers.size == 1
  })
}

test "an extra lapses, but is never overdue or late" {
  with_server(() => {
    class = four_alone()
    (x, y, z) = class.open_ring_with_di()
    class.send_checks([x, y, z])
    name = class.volunteer(y).text_at("name")
    class.set_deadline(-1h, grace_seconds: 3_600)
    expect class.short().is_empty() and class.statuses(["di"]) == ["overdue"]

    class.set_deadline(-1h, grace_seconds: 1)
    wait(2s)
    if each(false, true) { expect class.short() == ["di"] }
    expect class.student(z).get("/assignments/{class.volunteer(z).text_at("name")}/data").body
      == "di's data"
    expect class.reported(name).status is :pending and not class.reported(name).is_counted
    expect class.student(y).get("/assignments/{name}/data").body == "di's data"
    expect class.marks_of(y) == "{y},{y},no,0,1,0,0,0,0"
    expect class.send_check_of(y, name, "at last").status() == 201
    expect class.reported(name).status is :on_time
  })
}

test "an extra is outside the share, and is a pairing" {
  with_server(() => {
    class = four_alone()
    (x, y, z) = class.open_ring_with_di()
    class.send_checks([x, y, z])
    expect class.send_check_of(y, class.volunteer(y).text_at("name"), "fine").status() == 201
    class.change_settings(`{"reads_per_student":2}`)
    expect class.report().short_students
      .any(short => short.student == y and short.datasets == 1 and short.wanted == 2)
    expect class.marks_of(y) == "{y},{y},no,1,0,0,0,0,1"

    class.next_round(2, `{"title":"Sleep","readers_wanted":1}`, [y, "di"])
    class.hand_in([y, "di"], 2)
    class.start(2)
    expect class.short(2) == ["di"] and class.refusal(y, 2) == "nothing_needed"
    expect class.report(2).short_datasets[0].why_not
      == Map.of_pairs<Text, Int>([("recent_pairing", 1), ("own_team", 1)])
    expect class.download("di", 2) == "{y}'s data 2"
  })
}

test "an extra is refused with the first code that applies" {
  with_server(() => {
    class = four_alone()
    ed = enroll(class.teacher, "ed")
    expect class.refusal("di") == "not_started"
    author = class.start_ring_of_three().author
    expect class.refusal("di") == "not_taking_part"
    expect class.refusal("ann") == "unfinished" and class.refusal(author) == "unfinished"
    expect class.student("ann").post("/rounds/2/extra", "").status() == 404

    class.put_on("ann", ["di"])
    class.withdraw_student("ann")
    expect class.refusal("ann") == "not_taking_part"
    class.withdraw_dataset(author)
    expect class.refusal(author) == "not_taking_part"

    for is_closed in [false, true] {
      if is_closed { class.close() }

      for stranger in [class.teacher, ed] {
        expect stranger.post("/rounds/1/extra", "").status() == 404
      }
    }

    expect class.refusal("ann") == "round_closed"
  })
}

test "the short dataset with the fewest counted readers comes first" {
  with_server(() => {
    names = ["ann", "bo", "cy", "di", "ed"]
    class = each_alone(`{"title":"Heights"}`, names)
    class.hand_in(names)
    class.start()
    for name in names { _ = class.download(name) }

    // Ann may read what either of the next two in the ring reads, and one of those two lapses.
    next = class.team_read_by("ann")
    idle = each(next, class.team_read_by(next))
    class.send_checks(names.filter(name => name != idle))
    class.set_deadline(1m, grace_seconds: 1)
    wait(2m)
    name = class.volunteer("ann").text_at("name")
    expect class.student("ann").get("/assignments/{name}/data").body == class.download(idle)
  })
}

test "a swap stops barring an extra once a lapse has moved the straggler" {
  with_server(() => {
    class = four_alone()
    (x, _, z) = class.open_ring_with_di()
    class.send_checks([x, z])
    class.set_deadline(1m, grace_seconds: 1)
    expect class.refusal(x) == "nothing_needed"
    wait(2m)
    expect class.volunteer(x).text_at("notes") == "di's notes" and class.team_read_by("di") == z
  })
}

// Of five in a ring, Ann may read two more, which have as many readers as each other. By chance
// alone, this would fail less than once in a million runs.
test "a tie goes by chance, and not by name or by the order of hand-ins" {
  with_server(() => {
    names = ["ann", "bo", "cy", "di", "ed"]
    class = each_alone(`{"title":"Heights"}`, names)
    var outcomes = Set<Bool>()
    for round in 2..=25 {
      class.next_round(round, `{"title":"The same again","recent_rounds":0}`, names)
      class.hand_in(names, round)
      class.start(round)
      for name in names { _ = class.download(name, round) }
      class.send_checks(["ann"], round)
      files = [1, 2].map(_ => {
        name = class.volunteer("ann", round).text_at("name")
        expect class.send_check_of("ann", name, "fine").status() == 201
        class.student("ann").get("/assignments/{name}/data").body
      })

      _ = outcomes.add(files[0] < files[1])
      if outcomes.size == 2 { break }
    }

    expect outcomes.size == 2
  })
}
