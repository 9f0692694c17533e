// A reply can give a classmate away without naming them, by an order, a number or a time.
// main.tests looks for names and ids, and these tests look for the rest.
import multipart
import server/scenarios { Reply, wait }
import server/two_worlds
import ./classroom { Class, each_alone, four_alone, hand_in, with_server }

with scenarios

fn check_everything(class: Class, student: Str, contents: Str) {
  client = class.student(student)
  for name in class.assignments(student) {
    form: List<multipart.Part> = [:file("check", "by {student}.pdf", "", contents)]
    expect client.post("/assignments/{name}/open", "").status() == 200
    expect classroom.send_form(client, "POST", "/assignments/{name}/checks", form).status() == 201
  }
}

// Ann's classmates hand in and send their checks. What each one sends depends only on their place
// in `cast`. A repeated draft adds no version, so the drafts decide the final file's number.
fn play_classmates(class: Class, cast: [Str], drafts: [Str; 2], late_by: Duration) -> Reply {
  began = Clock.now()
  wait(late_by)
  for kind in [drafts[0], drafts[1], "final"] {
    for part, name in cast {
      expect hand_in(class.student(name), 1, name, "{kind} {part}", "notes {part}").status() == 200
    }
  }

  class.start()
  for part, name in cast {
    wait(began + 1m * (2 + part) - Clock.now())  // A team is told when each check was sent.
    check_everything(class, name, "check {part}")
  }

  class.teacher.get("/rounds/1/report")
}

// Every reply to Ann has to be the same in both worlds, byte for byte.
test "Ann can't tell who sent which file or check, nor when or how often they handed in" {
  set_time_limit(5m)
  two_worlds.run(with_server, worlds => {
    names = ["ann", "bo", "cy", "di", "ed", "flo"]
    settings = `{"title":"Heights","reads_per_student":2,"readers_wanted":3}`
    class = each_alone(settings, names)
    ann = class.student("ann")
    class.hand_in(["ann"])
    _ = worlds.secretly_either(
      owner: class.teacher,
      outsiders: [ann],
      () => play_classmates(class, ["bo", "cy", "di", "ed", "flo"], ["draft", "draft"], 1s),
      () => play_classmates(class, ["flo", "ed", "di", "cy", "bo"], ["draft", "better"], 1m),
    )

    check_everything(class, "ann", "looks right")
    extra = class.volunteer("ann").text_at("name")
    expect class.send_check_of("ann", extra, "looks right").status() == 201
    expect class.volunteer("ann").text_at("error") == "nothing_needed"
    expect class.assignments("ann").size == 3
    for name in class.assignments("ann") {
      expect ann.get("/assignments/{name}/data").status() == 200
      expect ann.get("/assignments/{name}/checks").int_at("checks.size") == 1
    }

    listed = ann.get("/rounds/1/teams/ann/checks")
    expect listed.int_at("checks.size") == 2
    for at in 0..2 {
      expect ann.get("/checks/{listed.text_at("checks.{at}.id")}").status() == 200
    }
  })
}

// By chance alone, this would fail less than once in a million runs.
test "whom Ann reads doesn't follow from the teams' names, or from the order in which they hand in" {
  with_server(() => {
    (class, names) = (four_alone(), ["ann", "bo", "cy", "di"])
    var authors = Set<Text>()
    for round in 2..=41 {
      class.next_round(round, `{"title":"The same again","recent_rounds":0}`, names)
      class.hand_in(names, round)
      class.start(round)
      _ = authors.add(class.download("ann", round).cut('\'').0)
      if authors.size == 3 { break }
    }

    expect authors == Set.of<Text>(["bo", "cy", "di"])
  })
}
