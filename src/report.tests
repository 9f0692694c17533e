import server/scenarios
import ./classroom { Class, four_alone, hand_in, three_teams, with_server }

with scenarios

const path = "/rounds/1/report"

test "the teacher sees who reads what, and nobody else does" {
  with_server(() => {
    class = four_alone()
    expect class.teacher.get(path).int_at("short_datasets.size") == 0
    author = class.start_ring_of_three().author
    id = class.send_check("ann", "looks right").text_at("id")

    seen = class.teacher.get(path)
    at = if author == "bo" { "teams.1" } else { "teams.2" }
    expect seen.text_at("{at}.readers.0.student") == "ann"
    expect seen.int_at("{at}.readers.0.opened_version") == 1
    expect seen.text_at("{at}.readers.0.checks.0") == id
    expect seen.text_at("teams.3.dataset") == "missing"
    expect seen.json_at("short_datasets") == "[]" and seen.json_at("short_students") == "[]"
    expect class.student("ann").get(path).status() == 403
  })
}

test "with two teams, one is short because they would swap" {
  with_server(() => {
    class = Class(`{"title":"Heights"}`, [("ann", ["ann", "al"]), ("bo", ["bo"])])
    class.hand_in(["ann", "bo"])
    class.start()
    seen = class.teacher.get(path)
    expect seen.json_at("short_students") == `[{"student":"bo","datasets":0,"wanted":1}]`
    expect seen.int_at("short_datasets.size") == 1
      and seen.text_at("short_datasets.0.team") == "ann"
    expect seen.int_at("short_datasets.0.readers") == 0
    expect seen.int_at("short_datasets.0.why_not.own_team") == 2
    expect seen.int_at("short_datasets.0.why_not.mutual_swap") == 1
  })
}

test "a team that comes after everyone has opened is short, until the teacher asks for more reading" {
  with_server(() => {
    class = four_alone()
    ring = class.start_ring_of_three()
    for name in [ring.author, ring.reader] { _ = class.download(name) }
    class.hand_in(["di"])

    seen = class.teacher.get(path)
    expect seen.int_at("short_datasets.size") == 1 and seen.text_at("short_datasets.0.team") == "di"
    expect seen.int_at("short_datasets.0.why_not.opened_their_share") == 2
    expect seen.int_at("short_datasets.0.why_not.mutual_swap") == 1

    class.change_settings(`{"reads_per_student":2}`)
    expect class.teacher.get(path).json_at("short_datasets") == "[]"

    // Nobody opened it in time.
    class.close()
    expect class.teacher.get(path).json_at("short_datasets")
      == `[{"team":"di","readers":0,"wanted":1,"why_not":{}}]`
  })
}

test "a reader who withdraws counts only once they have sent a check" {
  with_server(() => {
    class = Class(`{"title":"Heights"}`, [("ann", ["ann", "al"]), ("bo", ["bo"])])
    class.hand_in(["ann", "bo"])
    class.start()
    _ = class.download("al")
    class.withdraw_student("al", caller: "al")
    seen = class.teacher.get(path)
    expect seen.text_at("short_datasets.1.team") == "bo"
      and seen.int_at("short_datasets.1.readers") == 1
    expect seen.json_at("teams.0.withdrawn_students") == `["al"]`

    expect class.send_check("al", "a parting gift").status() == 201
    expect class.teacher.get(path).int_at("short_datasets.size") == 1
  })
}

// Ten students want 50 datasets, and there are only 45 pairs of teams.
test "the report says when the search for assignments was cut short" {
  with_server(() => {
    class = Class(`{"title":"Heights","reads_per_student":5}`, [])
    for name in List.filled_by(10, number => "student-{number}") {
      expect classroom.invite(class.teacher, name).status() == 201
      class.put_on(name, [name])
      expect classroom.hand_in(class.teacher, 1, name, name).status() == 200
    }

    class.start()
    expect class.teacher.get(path).json_at("is_best_possible") == "false"
    class.change_settings(`{"reads_per_student":1}`)
    expect class.teacher.get(path).json_at("is_best_possible") == "true"
  })
}

test "a student who could read a short dataset, but has another, is needed elsewhere" {
  with_server(() => {
    class = four_alone(`{"title":"Heights","readers_wanted":2}`)
    class.hand_in(["ann", "bo", "cy", "di"])
    class.start()

    // In a ring of four, one reads Ann, she reads one, and that leaves the one who is opposite her.
    expect class.why_not("ann") == [("mutual_swap", 1), ("needed_elsewhere", 1), ("own_team", 1)]
    for name in ["ann", "bo", "cy", "di"] { _ = class.download(name) }
    expect class.why_not("ann") == [("mutual_swap", 1), ("opened_their_share", 1), ("own_team", 1)]
  })
}

test "last round's reader is kept from a new file as a recent pairing, and from the old one for good" {
  with_server(() => {
    class = four_alone()
    author = class.start_ring_of_three().author
    class.next_round(2, `{"title":"Sleep"}`, ["ann", author])
    class.hand_in(["ann", author], 2)
    class.start(2)
    expect class.why_not(author, 2) == [("own_team", 1), ("recent_pairing", 1)]

    expect hand_in(class.student(author), 2, author, "{author}'s data").status() == 200
    expect class.why_not(author, 2) == [("already_received", 1), ("own_team", 1)]
    class.change_settings(`{"recent_rounds":0}`, 2)
    expect class.why_not(author, 2) == [("already_received", 1), ("own_team", 1)]
  })
}

test "a student is counted under the first reason that applies" {
  with_server(() => {
    class = three_teams()
    ring = class.start_ring()
    expect class.download(ring.reader) == "red's data"
    class.next_round(2, `{"title":"Again"}`, [])
    class.put_on("red", ["al"], 2)
    class.put_on("blue", [ring.reader], 2)
    expect hand_in(class.student("al"), 2, "red", "red's data").status() == 200
    class.hand_in([ring.reader], 2, team: "blue")
    class.start(2)
    expect class.why_not("red", 2) == [("already_received", 1), ("own_team", 1)]

    class.put_on("blue", ["ann"], 2)
    expect class.why_not("red", 2) == [("own_team", 3)]
  })
}

test "a withdrawn dataset has a latest version, a missing one has none, and neither is unread" {
  with_server(() => {
    var class = three_teams()
    expect hand_in(class.student("ann"), 1, "red", "a second try").status() == 200
    class.add_student("di", team: "pink")
    for team in ["red", "green"] { class.withdraw_dataset(team) }
    class.start()

    expect class.report().teams.map(team => (team.team, team.dataset, team.latest_version)) == [
      ("blue", :handed_in, some(1)),
      ("green", :withdrawn, some(1)),
      ("pink", :missing, none),
      ("red", :withdrawn, some(2)),
    ]

    seen = class.teacher.get(path)
    expect not seen.json_at("teams.2").contains("latest_version")
    expect seen.json_at("unread_datasets") == `["blue"]`
  })
}

// Red's latest version and the unread datasets, in a report that has no short ones.
fn version_and_unread(class: Class) -> (Int, Text) {
  seen = class.teacher.get(path)
  expect seen.text_at("teams.2.team") == "red" and seen.json_at("short_datasets") == "[]"
  (seen.int_at("teams.2.latest_version"), seen.json_at("unread_datasets"))
}

test "the report shows when a team's present file has no reader" {
  with_server(() => {
    class = three_teams(`{"title":"Heights","readers_wanted":1}`)
    expect version_and_unread(class) == (1, "[]")
    class.start()
    expect version_and_unread(class) == (1, "[]")
    for name in ["ann", "al", "bo", "cy"] {
      if class.download(name) == "red's data" { class.send_checks([name]) }
    }

    ann = class.student("ann")
    expect version_and_unread(class) == (1, "[]")
    expect hand_in(ann, 1, "red", "red's data", "new notes").status() == 200
    expect version_and_unread(class) == (2, "[]")
    expect hand_in(ann, 1, "red", "the right file").status() == 200
    expect version_and_unread(class) == (3, `["red"]`)
    expect hand_in(ann, 1, "red", "red's data").status() == 200
    expect version_and_unread(class) == (4, "[]")
    expect hand_in(ann, 1, "red", "the right file").status() == 200
    class.close()
    expect version_and_unread(class) == (5, `["red"]`)
  })
}
