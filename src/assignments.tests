import tasks
import server/scenarios { power_loss, start, stored_rows }
import ./classroom { four_alone, with_server }

with scenarios

test "nothing is handed out until the teacher starts, and then only to teams that gave" {
  with_server(() => {
    class = four_alone()
    class.hand_in(["ann", "bo", "cy"])
    expect class.assignments("ann").is_empty()
    expect class.student("ann").post("/rounds/1/start", "").status() == 403

    class.start()
    expect ["ann", "bo", "cy", "di"].map(name => class.assignments(name).size) == [1, 1, 1, 0]
  })
}

test "a late team is woven in and a withdrawn one out, while the others' names stay the same" {
  with_server(() => {
    class = four_alone()
    class.hand_in(["ann", "bo", "cy"])
    class.start()
    names = ["ann", "bo"].map(name => class.assignments(name))

    class.hand_in(["di"])
    expect class.assignments("di").size == 1
    class.withdraw_dataset("cy", caller: "cy")
    expect class.assignments("cy").is_empty() and class.assignments("di").size == 1
    expect ["ann", "bo"].map(name => class.assignments(name)) == names
  })
}

test "only its reader can open an assignment, and the file waits for that" {
  with_server(() => {
    class = four_alone()
    class.hand_in(["ann", "bo", "cy"])
    class.start()
    (ann, name) = (class.student("ann"), class.assignments("ann")[0])
    expect ann.get("/assignments/{name}/data").text_at("error") == "not_opened"

    opened = ann.post("/assignments/{name}/open", "")
    expect opened.text_at("file_name") == "{name}.csv" and opened.int_at("bytes") == 9
    expect ann.post("/assignments/{name}/open", "").body == opened.body
    expect ann.get("/assignments/{name}/data").header("content-disposition").contains("{name}.csv")
    for other in [class.student("bo"), class.teacher] {
      expect other.post("/assignments/{name}/open", "").status() == 404
      expect other.get("/assignments/{name}/data").status() == 404
    }
  })
}

test "opening an assignment again doesn't store another copy of its notes" {
  with_server(() => {
    class = four_alone()
    for name in ["ann", "bo", "cy"] {
      expect classroom.hand_in(class.student(name), 1, name, name, "n".repeat(20_000)).status()
        == 200
    }

    class.start()
    path = "/assignments/{class.assignments("ann")[0]}/open"
    before = stored_rows().sum(row => row.value.size)
    for key in 0..10 {
      expect class.student("ann").with_header("idempotency-key", "{key}").post(path, "").status()
        == 200
    }

    expect stored_rows().sum(row => row.value.size) - before < 20_000
  })
}

test "an opened assignment outlasts a new version, a withdrawal and a power loss" {
  with_server(() => {
    class = four_alone()
    ring = class.start_ring_of_three()
    for name in [ring.author, ring.reader] {
      expect classroom.hand_in(class.student(name), 1, name, "{name}'s second try").status() == 200
    }

    // That one hadn't been opened.
    expect class.download(ring.author) == "{ring.reader}'s second try"
    class.withdraw_dataset(ring.author, caller: ring.author)
    power_loss()
    start([])
    expect class.download("ann") == "{ring.author}'s data" and class.assignments("ann").size == 1
  })
}

test "a late team goes to the one reader who hasn't opened theirs" {
  with_server(() => {
    class = four_alone()
    ring = class.start_ring_of_three()
    expect class.download(ring.author) == "{ring.reader}'s data"
    class.hand_in(["di"])
    expect class.download(ring.reader) == "di's data" and class.download("di") == "ann's data"
  })
}

test "readers who open during a late submission keep what they were first sent" {
  with_server(() => {
    class = four_alone()
    early = ["ann", "bo", "cy"]
    class.hand_in(early)
    class.start()
    (first, _) = simulate(
      only: [],
      () => tasks.all(
        () => tasks.map_index(3, at => class.download(early[at])),
        () => class.hand_in(["di"]),
      ),
    )

    expect early.map(name => class.download(name)) == first and Set.of(first).size == 3
    for at, name in early { expect first[at] != "{name}'s data" }
  })
}
