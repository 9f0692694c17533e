// Tests of the whole server: anonymity, access, failures, and what's stored.
import multipart
import tasks
import server/access_test { Customer }
import server/request_search
import server/scenarios { Reply, TestClient, checkpoint, stored_rows, wait }
import ./classroom { Class, enroll, form_team, four_alone, hand_in, log_in, with_server }

// All that a student can be sent about a round, including the headers.
fn everything_for(class: Class, student: Str, team: Str) -> List<Reply> {
  client = class.student(student)
  team_checks = client.get("/rounds/1/teams/{team}/checks")
  var replies: List<Reply> = [client.get("/rounds"), client.get("/assignments")]
  for name in class.assignments(student) {
    replies.push(client.post("/assignments/{name}/open", ""))
    replies.push(client.get("/assignments/{name}/data"))
    replies.push(client.get("/assignments/{name}/checks"))
  }

  for at in 0..team_checks.int_at("checks.size") {
    replies.push(client.get("/checks/{team_checks.text_at("checks.{at}.id")}"))
  }

  replies + [team_checks, client.get("/rounds/1/teams/{team}/dataset")]
}

test "no reply tells a student who is at the other end" with scenarios {
  with_server(() => {
    people = [("annika", "ospreys"), ("boris", "wrens"), ("cyrus", "larks")]
    class = Class(`{"title":"Heights"}`, people.map(((name, team)) => (team, [name])))
    since = checkpoint()
    for at, (name, team) in people {
      expect hand_in(class.student(name), 1, team, "file {at}", "private notes").status() == 200
    }

    class.start()
    wait(1m)
    for (name, _) in people {
      _ = class.download(name)
      expect class.send_check(name, "looks right").status() == 201
    }

    for (name, team) in people {
      replies = everything_for(class, name, team)
      expect replies.size == 8 and replies.all(reply => reply.status() == 200)
      for (other, other_team) in people.filter(person => person.0 != name) {
        id = classroom.send_login(other, "{other} password").text_at("id")
        for secret in [other, other_team, id] {
          expect not replies.any(reply => reply.contains(secret))
        }
      }

      // A file's date would show which team came late.
      expect not replies.any(reply => reply.header_text.lower_ascii().contains("last-modified"))
    }

    expect since.places_reached("private notes").is_empty()
  })
}

// `simulate` runs these many times, each with a different crash, power loss or disk fault.
test "whatever fails, a late submission is kept whole or not at all" with scenarios {
  with_server(() => {
    class = four_alone()
    author = class.start_ring_of_three().author
    di = class.student("di")
    reply = simulate(() => hand_in(di, 1, "di", "di's data"))

    is_saved = di.get("/rounds/1/teams/di/dataset").status() == 200
    expect is_saved or reply.end is not :status(200)
    expect class.assignments("di").size == if is_saved { 1 } else { 0 }

    expect hand_in(di, 1, "di", "di's data").int_at("version") == 1
    expect di.get("/rounds/1/teams/di/dataset/versions/1").body == "di's data"
    expect class.download("ann") == "{author}'s data"
  })
}

test "whatever fails, a reader keeps the version that they were shown, and their check of it"
    with scenarios {
  with_server(() => {
    class = four_alone()
    reader = class.start_ring_of_three().reader
    client = class.student(reader)
    path = "/assignments/{class.assignments(reader)[0]}"
    form: List<multipart.Part> = [:file("check", "check.txt", "", "looks right")]
    (opened, checked) = simulate(() => {
      (client.post("{path}/open", ""), classroom.send_form(client, "POST", "{path}/checks", form))
    })

    expect hand_in(class.student("ann"), 1, "ann", "a second try").status() == 200
    downloaded = class.download(reader)
    if opened.end is :status(200) { expect downloaded == "ann's data" }

    id = classroom.send_form(client, "POST", "{path}/checks", form).text_at("id")
    if checked.end is :status(201) { expect checked.text_at("id") == id }
    listed = class.student("ann").get("/rounds/1/teams/ann/checks")
    version = listed.int_at("checks.0.dataset_version")
    expect listed.int_at("checks.size") == 1 and client.get("/checks/{id}").body == "looks right"
    expect class.teacher.get("/rounds/1/teams/ann/dataset/versions/{version}").body == downloaded
  })
}

test "whatever fails, an extra is given whole or not at all" with scenarios {
  with_server(() => {
    class = four_alone()
    (_, y, _) = class.open_ring_with_di()
    class.send_checks([y])
    reply = simulate(() => class.volunteer(y))

    names = class.assignments(y)
    if reply.end is :status(201) { expect names.has(reply.text_at("name")) }
    files = names.map(name => class.student(y).get("/assignments/{name}/data").body)
    is_saved = names.size == 2
    expect files.has("di's data") == is_saved and class.short().is_empty() == is_saved
    expect class.volunteer(y).status() == if is_saved { 409 } else { 201 }
  })
}

test "whatever fails, a move is made whole or not at all, and loses no work" with scenarios {
  with_server(() => {
    class =
      Class(`{"title":"Heights"}`, [("ann", ["ann", "al", "amy"]), ("bo", ["bo"]), ("cy", ["cy"])])
    ring = class.start_ring_of_three()
    _ = class.download(ring.reader)
    ids = ["ann", ring.reader].map(name => class.send_check(name, "by {name}").text_at("id"))
    reply = simulate(() => form_team(class.teacher, 1, "pink", ["ann", "al"]))

    is_saved = class.student("ann").get("/rounds").text_at("rounds.0.my_team") == "pink"
    expect is_saved or reply.end is not :status(200)
    expect class.assignments("al").is_empty() == is_saved
    expect class.student("amy").get("/rounds/1/teams/ann/dataset/versions/1").body == "ann's data"
    expect class.student("amy").get("/checks/{ids[1]}").body == "by {ring.reader}"
    expect class.student(ring.author).get("/checks/{ids[0]}").body == "by ann"
    expect class.download("ann") == "{ring.author}'s data"
  })
}

test "when a reader opens as the team replaces its file, the notes and the file agree"
    with scenarios {
  with_server(() => {
    class = four_alone()
    reader = class.start_ring_of_three().reader
    path = "/assignments/{class.assignments(reader)[0]}"
    (opened, _) = simulate(
      only: [],
      () => tasks.all(
        () => class.student(reader).post("{path}/open", ""),
        () => hand_in(class.student("ann"), 1, "ann", "a second try", "new notes"),
      ),
    )

    expected = if opened.text_at("notes") == "new notes" { "a second try" } else { "ann's data" }
    expect class.download(reader) == expected
  })
}

// The number of rows in the whole store, including the library's own, and their bytes.
fn stored_size() -> (Int, Int) {
  rows = stored_rows()
  (rows.size, rows.sum(row => row.key.size + row.value.size))
}

// Every limit in README.md counts something new, so none of them would stop a flood of repeats.
test "a request that's sent again takes no more room, whatever its idempotency key" with scenarios {
  with_server(() => {
    class = four_alone()
    _ = class.start_ring_of_three()
    (ann, teacher) = (class.student("ann"), class.teacher)
    (assignment, dataset) =
      ("/assignments/{class.assignments("ann")[0]}", "/rounds/1/teams/ann/dataset")
    (client, method, path, body, form) = each<(TestClient, Text, Text, Text, List<multipart.Part>)>(
      (ann, "POST", "{assignment}/open", "", []),
      (ann, "POST", "{assignment}/checks", "", [:file("check", "a.txt", "", "looks right")]),
      (ann, "PUT", dataset, "", [:file("data", "a.csv", "", "new"), :field("notes", "in cm")]),
      (ann, "DELETE", dataset, "", []),
      (ann, "DELETE", "/rounds/1/students/ann", "", []),
      (teacher, "DELETE", "/students/ann", "", []),
      (teacher, "POST", "/rounds/1/start", "", []),
      (teacher, "PATCH", "/rounds/1", `{"reads_per_student":2}`, []),
      (teacher, "POST", "/rounds/1/teams", `{"team":"ann","students":["di"]}`, []),
    )

    sizes = ["first", "second", "third"].map(key => {
      keyed = client.with_header("idempotency-key", key)
      reply = if form.is_empty() {
        keyed.call(method, path, body)
      } else {
        classroom.send_form(keyed, method, path, form)
      }

      expect reply.status() < 300
      stored_size()
    })

    expect sizes.all(size => size == sizes[0])
  })
}

// Each customer's set-up closes the round before theirs, so the first needs one to close.
fn with_a_round(scene: fn()) {
  with_server(() => {
    expect log_in("teacher").post("/rounds", `{"title":"Warm-up"}`).status() == 201
    scene()
  })
}

// A customer here is one team, with a round of its own in which it both reads and is read.
fn set_up_customer(name: Str) -> Customer {
  teacher = log_in("teacher")
  earlier = teacher.get("/rounds").int_at("rounds.size")
  _ = teacher.post("/rounds/{earlier}/close", "")
  round = teacher.post("/rounds", `{"title":"Heights","readers_wanted":4}`).int_at("round")

  var class = Class { teacher, students: Map() }
  names: List<Text> = [name, "{name}-second", "{name}-third", "{name}-fourth"]
  for each in names { class.add_student(each, team: each, round: round) }

  (mate, spare) = (enroll(teacher, "{name}-mate"), enroll(teacher, "{name}-spare"))
  class.hand_in(names, round)
  class.withdraw_dataset(name, caller: name, round: round)
  class.hand_in([name], round)
  class.withdraw_student(name, caller: name, round: round)
  class.put_on(name, [name], round)
  class.start(round)
  for each in names {
    _ = class.download(each, round)
    expect class.send_check(each, "{name}'s check", round).status() == 201
  }

  // These two come late, so their assignments are still unopened.
  class.put_on(name, ["{name}-spare", "{name}-mate"], round)

  // The tests copy these, and would otherwise try them on someone whom they still need.
  expect classroom.invite(teacher, "{name}-gone").status() == 201
  expect teacher.post("/students/{name}-gone/invitation", "").status() == 201
  expect teacher.delete("/students/{name}-gone").status() == 204

  // In a ring of four, the team that's opposite is free to be read.
  expect class.volunteer(name, round).status() == 201
  Customer {
    people: [class.student(name), mate],
    staff: [teacher],
    staff_only: [
      "/students/*",
      "POST /rounds",
      "PATCH /rounds/:round",
      "/rounds/:round/start",
      "/rounds/:round/close",
      "/rounds/:round/report",
      "/rounds/:round/marks",
      "POST /rounds/:round/teams",
    ],
    leavers: [(spare, teacher.new_request("DELETE", "/students/{name}-spare", ""))],
  }
}

test "each route keeps students apart" with scenarios {
  set_time_limit(5m)

  // An invitation works for whoever holds it. accounts.tests shows that a leaver's own one doesn't.
  access_test.run(with_a_round, set_up_customer, [:shared_input("POST /join", "invitation")])
}

// The search can only open an assignment whose name it has seen. So more teams come late, there's
// more to read, and everyone lists what they've been given. All but a volunteer leave it unopened.
fn set_up_waiting_readers(name: Str) -> Customer {
  var customer = set_up_customer(name)
  teacher = customer.staff[0]
  round = teacher.get("/rounds").int_at("rounds.size")
  var class = Class { teacher, students: Map() }
  keen = "{name}-keen"
  for late in ["{name}-fifth", "{name}-sixth", keen] {
    class.add_student(late, team: late, round: round)
    class.hand_in([late], round)
    customer.people.push(class.student(late))
  }

  class.change_settings(`{"reads_per_student":2}`, round)
  for person in customer.people {
    expect person.get("/assignments").int_at("assignments.size") > 0
  }

  for assignment in class.assignments(keen, round) {
    expect class.student(keen).post("/assignments/{assignment}/open", "").status() == 200
    expect class.send_check_of(keen, assignment, "{name}'s check").status() == 201
  }

  customer
}

// This sends thousands of generated requests, and fails if one breaks a rule in rules.stet, causes
// a panic or gets a 500.
test "no sequence of requests breaks a rule" (seed: request_search.Seed) with scenarios {
  set_time_limit(5m)
  request_search.run(with_a_round, seed, set_up_waiting_readers)
}

test "a student is refused by each of the teacher's routes" with scenarios {
  with_server(() => {
    ann = four_alone().student("ann")
    refused = [
      ann.get("/students"),
      ann.post("/students", `{"name":"ed"}`),
      ann.post("/students/bo/invitation", ""),
      ann.delete("/students/bo"),
      ann.post("/rounds", `{"title":"Mine"}`),
      ann.patch("/rounds/1", `{"title":"Mine"}`),
      ann.post("/rounds/1/start", ""),
      ann.post("/rounds/1/close", ""),
      ann.get("/rounds/1/report"),
      ann.get("/rounds/1/marks"),
      form_team(ann, 1, "bo", ["ann"]),
    ]

    for reply in refused { expect reply.status() == 403 }
  })
}
