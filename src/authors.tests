// Who is kept from a dataset because of its authors, who needn't all be on its team now.
import random
import tasks
import server/rules
import server/saved_state
import server/scenarios { kill, run_command, start, stored_rows }
import ./classroom { Class, hand_in, three_teams, with_server }
import ./main
import ./state { database, Receipt, State }

with scenarios

// Opens and checks all of a student's assignments, takes and checks extras until there are none,
// and returns all the files that they have.
fn Class.read_everything(self, student: Str) -> List<Text> {
  client = @student(student)
  loop {
    name = @assignments(student).first_where(each => @reported(each).checks.is_empty()) else {
      extra = @volunteer(student)
      if extra.status() == 201 { continue }
      expect extra.text_at("error") == "nothing_needed"
      return @assignments(student).map(each => client.get("/assignments/{each}/data").body)
    }

    expect client.post("/assignments/{name}/open", "").status() == 200
    expect @send_check_of(student, name, "looks right").status() == 201
  }
}

test "a student isn't given the work of a new teammate, even one who withdraws" {
  with_server(() => {
    class = three_teams()
    ring = class.start_ring()
    expect class.download("al") == "{ring.author_team}'s data"
    class.put_on(ring.reader_team, ["ann"])
    expect class.assignments("ann").is_empty() and class.assignments(ring.reader).is_empty()
    expect class.team_read_by(ring.author) == ring.reader_team
    expect class.report().short_datasets.any(short => short.team == "red" and short.readers == 0)
    expect class.why_not("red") == [("mutual_swap", 1), ("own_team", 3)]

    class.withdraw_student("ann", caller: "ann")
    expect not class.read_everything(ring.reader).has("red's data")
  })
}

test "an extra isn't a teammate's work, and what was opened before they joined stays" {
  with_server(() => {
    var class = Class(`{"title":"Heights","readers_wanted":9}`, [
      ("red", ["ann", "al"]),
      ("green", ["cy"]),
      ("pink", ["di"]),
    ])

    senders = [("red", "ann"), ("green", "cy"), ("pink", "di")]
    for (team, name) in senders { class.hand_in([name], team: team) }
    class.start()
    for name in ["ann", "al", "cy", "di"] { _ = class.download(name) }

    // Which dataset Bo gets first would go by chance, so the others are withdrawn until he has it.
    first = each("red", "green", "pink")
    for team in ["red", "green", "pink"].filter(other => other != first) {
      class.withdraw_dataset(team)
    }

    class.add_student("bo", team: "blue")
    class.hand_in(["bo"], team: "blue")
    expect class.download("bo") == "{first}'s data"
    id = class.send_check("bo", "looks right").text_at("id")
    for (team, name) in senders { class.hand_in([name], team: team) }

    class.put_on("blue", ["ann"])
    files = class.read_everything("bo")
    expect files.has("green's data") and files.has("pink's data")
    expect files.has("red's data") == (first == "red")
    expect class.student("al").get("/rounds/1/teams/red/checks").contains(id) == (first == "red")
  })
}

test "a file that comes back in a later round isn't given to its author's teammate" {
  with_server(() => {
    var class = three_teams()
    class.start()
    settings = `{"title":"Again","reads_per_student":5,"readers_wanted":9}`
    class.next_round(2, settings, ["cy"])
    for name in ["di", "ed"] { class.add_student(name, team: name, round: 2) }
    class.put_on("red", ["al"], 2)
    class.put_on("blue", ["ann", "bo"], 2)
    expect hand_in(class.student("al"), 2, "red", "red's data").status() == 200
    class.hand_in(["bo"], 2, team: "blue")
    class.hand_in(["cy", "di", "ed"], 2)
    class.start(2)

    red = class.report(2).teams.first_where(team => team.team == "red") else panic("red is gone")
    expect not red.readers.any(row => ["ann", "bo"].has(row.student))
    expect class.why_not("red", 2).has(("own_team", 3))
  })
}

test "a moved student isn't given the work of someone who has opened theirs" {
  with_server(() => {
    class = three_teams()
    ring = class.start_ring()
    expect class.download(ring.reader) == "red's data"
    class.put_on("pink", ["ann"])
    class.hand_in(["ann"], team: "pink")
    if each(false, true) { class.withdraw_dataset("red") }

    class.change_settings(`{"reads_per_student":5}`)
    if each(false, true) { class.change_settings(`{"readers_wanted":9}`) }

    expect not class.read_everything("ann").has("{ring.reader_team}'s data")
  })
}

// Ann has left red for pink. Each dataset needs one reader, so she is given green's and Cy red's.
fn class_with_a_waiting_swap() -> Class {
  class =
    Class(`{"title":"Heights","readers_wanted":1}`, [("red", ["ann", "al"]), ("green", ["cy"])])
  class.hand_in(["ann"], team: "red")
  class.hand_in(["cy"], team: "green")
  class.put_on("pink", ["ann"])
  class.hand_in(["ann"], team: "pink")
  class.start()
  expect class.team_read_by("ann") == "green" and class.team_read_by("cy") == "red"
  class
}

test "two students may wait for each other's work, until one of them opens it" {
  with_server(() => {
    class = class_with_a_waiting_swap()
    (first, second) = each(("ann", "cy"), ("cy", "ann"))
    name = class.assignments(second)[0]
    _ = class.download(first)
    expect class.student(second).post("/assignments/{name}/open", "").status() == 404
    expect class.assignments(second).is_empty()
    if first == "ann" {
      expect class.why_not("red") == [("mutual_swap", 1), ("own_team", 2)]
    } else {
      expect class.why_not("green") == [("mutual_swap", 2), ("own_team", 1)]
    }
  })
}

test "when two students open each other's work at once, only one of them gets it" {
  with_server(() => {
    class = class_with_a_waiting_swap()
    (anns, cys) = (class.assignments("ann")[0], class.assignments("cy")[0])
    (one, other) = simulate(
      only: [],
      () => tasks.all(
        () => class.student("ann").post("/assignments/{anns}/open", ""),
        () => class.student("cy").post("/assignments/{cys}/open", ""),
      ),
    )

    expect (one.status(), other.status()) is (200, 404) | (404, 200)
  })
}

test "an extra takes back the assignment that it bars" {
  with_server(() => {
    var class = Class(`{"title":"Heights"}`, [("red", ["ann", "al"]), ("blue", ["bo"])])
    class.hand_in(["ann"], team: "red")
    class.hand_in(["bo"], team: "blue")
    class.put_on("pink", ["ann"])
    class.hand_in(["ann"], team: "pink")
    class.start()
    expect class.download("al") == "pink's data" and class.download("ann") == "blue's data"
    class.send_checks(["ann"])
    class.add_student("cy", team: "green")
    class.hand_in(["cy"], team: "green")
    expect class.team_read_by("cy") == "red" and class.team_read_by("bo") == "green"

    cys = class.assignments("cy")[0]
    extra = class.volunteer("ann").text_at("name")
    expect class.student("ann").get("/assignments/{extra}/data").body == "green's data"
    expect class.student("cy").post("/assignments/{cys}/open", "").status() == 404
    expect class.assignments("cy").is_empty()
    expect class.why_not("red") == [("mutual_swap", 2), ("own_team", 2)]
  })
}

test "a swap between students doesn't follow a file into a later round" {
  with_server(() => {
    var class = Class(`{"title":"Heights"}`, [("red", ["ann", "al"])])
    class.hand_in(["ann"], team: "red")
    class.next_round(2, `{"title":"Again"}`, [])
    class.put_on("red", ["al"], 2)
    class.put_on("pink", ["ann"], 2)
    class.add_student("cy", team: "green", round: 2)
    expect hand_in(class.student("al"), 2, "red", "red's data").status() == 200
    class.hand_in(["ann"], 2, team: "pink")
    class.hand_in(["cy"], 2, team: "green")
    class.start(2)
    expect class.download("ann", 2) == "green's data 2"
    expect class.download("cy", 2) == "red's data"
    expect class.download("al", 2) == "pink's data 2"
  })
}

test "in whatever order everyone opens, no two students get each other's work" (seed: u32) {
  with_server(() => {
    class = three_teams(`{"title":"Heights","reads_per_student":5}`)
    class.put_on("pink", ["ann"])
    class.hand_in(["ann"], team: "pink")
    class.start()

    var rng = random.new(seed), got = Set<(Text, Text)>()
    loop {
      waiting = class.report().teams
        .flat_map(team => { team.readers.filter(row => row.opened_version is none) })

      row = rng.choice(waiting) else break
      (client, path) = (class.student(row.student), "/assignments/{row.assignment}")
      expect client.post("{path}/open", "").status() == 200
      _ = got.add((row.student, client.get("{path}/data").body))
    }

    for (student, team) in [("cy", "green"), ("bo", "blue")] {
      if got.has(("ann", "{team}'s data")) {
        expect not got.has((student, "red's data")) and not got.has((student, "pink's data"))
      }
    }
  })
}

// What an earlier release saved when Ann was moved to the team that reads red: she has nothing to
// read, and her new teammate keeps red's dataset.
fn move_as_before(edit state: State, ann: Str) {
  team = state.assignments.all_with_key(it => it.team, (1, "red")).values()[0].reader_team
  for key in state.assignments.all().under((1, ann)).keys() { state.assignments.remove(key) }
  state.departures.put((1, "red", ann), ())
  _ = state.seats.update((1, ann), seat => seat.team = team)
}

// What it saved when Cy opened red's dataset: his receipt, with no other assignment moved.
fn open_as_before(edit state: State, cy: Str, now: Moment) {
  (number, version) = state.latest_version((1, "red"))
  receipt = Receipt { version: number, sha256: version.upload.file.sha256, at: now }
  expect state.assignments.update((1, cy, "red"), assignment => assignment.receipt = receipt)
}

fn save_as_before(step: Str) {
  with saved_state.Store = database.open() {
    database.change(rules.no_caller(), (state, tx) => {
      ann = tx.members.by_name("ann")?.id else panic("Ann has no account")
      cy = tx.members.by_name("cy")?.id else panic("Cy has no account")
      match step {
        "move-ann" => move_as_before(edit state, ann)
        "open-cys" => open_as_before(edit state, cy, tx.now)
        else => panic("there's no such step")
      }
    })
  }
}

fn earlier_release(step: Str) -> u8 {
  save_as_before(step) catch _ { return 1 }
  0
}

fn with_earlier_release(scene: fn()) {
  settings = classroom.teacher_settings
  scenarios.run(main.main, settings: settings, other_programs: earlier_release, scene)
}

// Has the earlier release take this step, and then starts today's on its data.
fn upgrade_after(step: Str) {
  kill()
  expect run_command("", program: step).exit_code == 0
  start([])
}

test "an unopened assignment that an earlier release saved obeys today's rules" {
  with_earlier_release(() => {
    class = three_teams()
    ring = class.start_ring()
    (name, als) = (class.assignments(ring.reader)[0], class.assignments("al")[0])
    _ = class.download("al")
    upgrade_after("move-ann")
    expect class.student(ring.reader).post("/assignments/{name}/open", "").status() == 404
    expect class.assignments(ring.reader).is_empty()
    expect class.student("al").get("/assignments/{als}/data").body == "{ring.author_team}'s data"
  })
}

test "a swap between students that an earlier release left half open is taken back" {
  with_earlier_release(() => {
    class = class_with_a_waiting_swap()
    (anns, cys) = (class.assignments("ann")[0], class.assignments("cy")[0])
    upgrade_after("open-cys")
    expect class.student("ann").post("/assignments/{anns}/open", "").status() == 404
    expect class.assignments("ann").is_empty()
    expect class.student("cy").get("/assignments/{cys}/data").body == "red's data"
  })
}

test "a restart leaves assignments that obey the rules alone" {
  with_server(() => {
    _ = class_with_a_waiting_swap()
    kill()  // A gentler stop would save when each session was last used.
    before = stored_rows()
    start([])
    expect stored_rows() == before
  })
}
