import server/scenarios { anonymous, kill, start }
import ./classroom { form_team, four_alone, hand_in, log_in, with_server }

test "the teacher creates a round, which outlasts a crash and has to end before the next"
    with scenarios {
  with_server(() => {
    teacher = log_in("teacher")
    expect anonymous().post("/rounds", `{"title":"Heights"}`).status() == 401
    expect teacher.post("/rounds", `{"title":"Heights","reads_per_student":0}`).status() == 400

    created = teacher.post("/rounds", `{"title":"Heights"}`)
    expect created.status() == 201 and created.int_at("round") == 1
    expect created.text_at("phase") == "collecting"

    kill()
    start([])
    expect teacher.post("/rounds", `{"title":"Sleep"}`).text_at("error") == "round_still_open"
  })
}

test "closing drops what wasn't opened, and the rest can still be checked" with scenarios {
  with_server(() => {
    class = four_alone()
    author = class.start_ring_of_three().author
    expect class.teacher.post("/rounds/1/close", "").text_at("phase") == "closed"
    expect class.assignments(author).is_empty() and class.download("ann") == "{author}'s data"
    expect class.send_check("ann", "better late").status() == 201

    refused = [
      hand_in(class.student("di"), 1, "di", "too late"),
      class.student("ann").delete("/rounds/1/teams/ann/dataset"),
      form_team(class.teacher, 1, "jays", ["di"]),
      class.teacher.post("/rounds/1/start", ""),
      class.teacher.patch("/rounds/1", "\{}"),
    ]

    for reply in refused { expect reply.text_at("error") == "round_closed" }
  })
}

test "a recent pairing is avoided until the teacher allows it, even past a false start"
    with scenarios {
  with_server(() => {
    class = four_alone()
    author = class.start_ring_of_three().author
    class.next_round(2, `{"title":"A false start"}`, [])
    class.next_round(3, `{"title":"Sleep"}`, ["ann", author])
    class.put_on("ann", ["di"], 3)
    class.hand_in(["ann", author], 3)

    // Only one team can read the other, and it's Ann's if she may, as that gives more readers.
    class.start(3)
    expect class.assignments("ann", 3).is_empty()
    changed = class.teacher.patch("/rounds/3", `{"recent_rounds":0}`)
    expect changed.text_at("settings.title") == "Sleep"
    expect class.download("ann", 3) == "{author}'s data 3"
  })
}

test "a file that's handed in again goes to neither its author nor its reader" with scenarios {
  with_server(() => {
    class = four_alone()
    ring = class.start_ring_of_three()
    class.next_round(2, `{"title":"Again","recent_rounds":0}`, ["ann", "di"])
    class.put_on("ann", [ring.author, ring.reader], 2)
    expect hand_in(class.student("ann"), 2, "ann", "ann's data").status() == 200
    class.hand_in(["di"], 2)
    class.start(2)
    expect class.download(ring.reader, 2) == "di's data 2"
    expect class.assignments("ann", 2).size == 1 and class.assignments(ring.author, 2).size == 1

    expect hand_in(class.student("di"), 2, "di", "{ring.author}'s data").status() == 200
    expect class.assignments("ann", 2).is_empty() and class.assignments(ring.author, 2).is_empty()
  })
}

// Ann opens the author's data in round 1. After that, two kinds of round take turns: one that shows
// whether she may read the author again, and one that makes her pairing a round older.
test "a pairing is recent for exactly as many rounds as the teacher says" with scenarios {
  with_server(() => {
    class = four_alone()
    ring = class.start_ring_of_three()
    for age in 1..=11 {
      (trial, filler) = (2 * age, 2 * age + 1)
      class.next_round(trial, `{"title":"Nothing is opened"}`, ["ann", ring.author])

      // With Di, Ann's team has more readers to give, so it's the one that reads if she may.
      class.put_on("ann", ["di"], trial)
      class.hand_in(["ann", ring.author], trial)
      class.start(trial)
      for recent in 0..=10 {
        class.change_settings("\{\"recent_rounds\":{recent}}", trial)
        expect class.assignments("ann", trial).size == if age <= recent { 0 } else { 1 }
      }

      class.next_round(filler, `{"title":"One is opened","recent_rounds":0}`, [ring.reader, "di"])
      class.hand_in([ring.reader, "di"], filler)
      class.start(filler)
      _ = class.download(
        if class.assignments("di", filler).is_empty() { ring.reader } else { "di" },
        filler,
      )
    }
  })
}
