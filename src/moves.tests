// Moving a student off a team that has handed in.
import tasks
import server/scenarios { Reply, kill, start, stored_rows }
import ./classroom { Class, form_team, hand_in, three_teams, with_server }

with scenarios

// The reply to a move that's refused, which has to leave the store as it was.
fn Class.refused_move(self, team: Str, students: [Str]) -> Reply {
  before = stored_rows()
  reply = form_team(@teacher, 1, team, students)
  expect reply.status() == 409 and stored_rows() == before
  reply
}

// What the first round's report says of each team's dataset and students.
fn Class.teams(self) -> List<Text> {
  @report().teams.map(team => "{team.team} {team.dataset.name}: {team.students.join(" ")}")
}

const red = "/rounds/1/teams/red"
const blue = "/rounds/1/teams/blue"

test "a student who is moved before the start has the new team's files, and not the old one's" {
  with_server(() => {
    class = three_teams()
    ann = class.student("ann")
    moved = form_team(class.teacher, 1, "blue", ["ann"])
    expect moved.status() == 200 and moved.body == `{"team":"blue","students":["ann","bo"]}`

    kill()
    start([])
    expect ann.get("/rounds").text_at("rounds.0.my_team") == "blue"
    expect ann.get("{blue}/dataset/versions/1").body == "blue's data"
    expect hand_in(ann, 1, "blue", "a second try").int_at("version") == 2
    for path in ["dataset", "dataset/versions/1", "checks"] {
      expect ann.get("{red}/{path}").status() == 404
    }

    expect hand_in(ann, 1, "red", "forged").status() == 404
      and ann.delete("{red}/dataset").status() == 404
    expect class.student("al").get("{red}/dataset/versions/1").body == "red's data"
    expect class.teams() == ["blue handed_in: ann bo", "green handed_in: cy", "red handed_in: al"]

    class.put_on("red", ["ann"])
    expect ann.get("{red}/dataset/versions/1").body == "red's data"
    expect ann.get("{blue}/dataset").status() == 404
  })
}

test "a student who is moved to a team that hasn't handed in is given nothing" {
  with_server(() => {
    class = three_teams()
    class.start()
    class.put_on("pink", ["ann"])
    expect ["ann", "al", "bo", "cy"].map(name => class.assignments(name).size) == [0, 1, 1, 1]
    expect class.volunteer("ann").text_at("error") == "not_taking_part"
    expect class.teams()[2..] == ["pink missing: ann", "red handed_in: al"]
  })
}

test "a team may be left with only a student who has withdrawn" {
  with_server(() => {
    class = three_teams()
    class.withdraw_student("al", caller: "al")
    class.put_on("pink", ["ann"])
    expect class.teams()[3] == "red withdrawn: "
    expect class.refused_move("pink", ["al"]).text_at("error") == "team_handed_in"
    class.put_on("red", ["al"])
    expect class.teams()[3] == "red handed_in: al"
  })
}

test "a request that can't be carried out in full moves nobody" {
  with_server(() => {
    class = three_teams()
    if each(false, true) { class.start() }
    before = class.teacher.get("/rounds/1/report").body
    expect class.refused_move("green", ["bo"]).text_at("error") == "team_handed_in"
    expect class.refused_move("green", ["ann", "al"]).text_at("error") == "team_handed_in"
    expect form_team(class.teacher, 1, "green", ["ann", "nobody"]).status() == 400
    expect class.teacher.get("/rounds/1/report").body == before

    class.close()
    expect class.refused_move("green", ["ann"]).text_at("error") == "round_closed"
  })
}

test "when a team's last two students are moved at once, one of them stays" {
  with_server(() => {
    class = three_teams()
    (one, other) = simulate(
      only: [],
      () => tasks.all(
        () => form_team(class.teacher, 1, "blue", ["ann"]),
        () => form_team(class.teacher, 1, "green", ["al"]),
      ),
    )

    expect (one.status(), other.status()) is (200, 409) | (409, 200)
    expect class.teams()[2] == "red handed_in: {if one.status() == 200 { "al" } else { "ann" }}"
  })
}

test "an unopened assignment keeps its name when its reader is moved, even to the team that it's of" {
  with_server(() => {
    var class = three_teams()
    class.put_on("pink", ["al"])
    class.hand_in(["al"], team: "pink")
    class.add_student("ed", team: "red")
    class.start()
    names = class.assignments("ann")
    team = each("blue", "green", "pink")
    class.put_on(team, ["ann"])
    expect class.assignments("ann") == names
    expect not ["red's data", "{team}'s data"].has(class.download("ann"))
  })
}

test "a moved student is never given a dataset of a team that they left, in any version or round" {
  with_server(() => {
    class = three_teams(`{"title":"Heights","reads_per_student":5,"readers_wanted":9}`)
    class.put_on("blue", ["ann"])
    class.put_on("pink", ["ann"])
    class.hand_in(["ann"], team: "pink")
    expect hand_in(class.student("al"), 1, "red", "a second try").status() == 200
    class.withdraw_student("cy", caller: "cy")
    class.start()
    expect class.assignments("ann").is_empty()
    expect class.volunteer("ann").text_at("error") == "nothing_needed"
    for team in ["red", "blue"] { expect class.why_not(team).has(("own_team", 2)) }

    class.next_round(2, `{"title":"Again"}`, ["ann", "al"])
    class.hand_in(["ann"], 2)
    expect hand_in(class.student("al"), 2, "al", each("red's data", "blue's data")).status() == 200
    class.start(2)
    expect class.assignments("ann", 2).is_empty() and class.why_not("al", 2) == [("own_team", 2)]
  })
}

test "opening a dataset is a pairing with an author who has left its team, then or now" {
  with_server(() => {
    var class = three_teams()
    reader = class.start_ring().reader
    expect class.download(reader) == "red's data"
    class.put_on("pink", ["ann"])

    class.next_round(2, `{"title":"Sleep"}`, ["ann", reader])
    class.add_student("ed", team: "ann", round: 2)
    class.hand_in(["ann", reader], 2)
    class.start(2)
    expect class.why_not("ann", 2) == [("own_team", 2), ("recent_pairing", 1)]

    class.put_on("pink", ["ann"], 2)
    expect class.why_not("ann", 2) == [("own_team", 1), ("recent_pairing", 1)]
  })
}

const everyone: List<Str> = ["ann", "al", "bo", "cy"]

test "a student's reading goes with them" {
  with_server(() => {
    var class = three_teams()
    ring = class.start_ring()
    files = everyone.map(name => class.download(name))
    (ann, author) = (class.student("ann"), class.student(ring.author))
    id = class.send_check("ann", "looks right").text_at("id")
    class.add_student("ed", team: "pink")
    class.hand_in(["ed"], team: "pink")

    listed = ann.get("/assignments").body
    class.put_on("pink", ["ann"])
    expect ann.get("/assignments").body == listed and class.download("ann") == files[0]
    expect author.get("/rounds/1/teams/{ring.author_team}/checks").text_at("checks.0.id") == id
    expect author.get("/checks/{id}").body == "looks right"
    expect class.team_read_by("ann") == ring.author_team
      and class.reported(class.assignments("ann")[0]).is_counted
    expect class.marks_of("ann") == "ann,pink,no,1,0,0,0,0,0"
    expect class.send_check("ann", "on second thoughts").text_at("replaces") == id
  })
}

test "the checks stay with the team" {
  with_server(() => {
    class = three_teams()
    reader = class.start_ring().reader
    expect class.download(reader) == "red's data"
    for name in everyone { _ = class.download(name) }
    first = class.send_check(reader, "check 0").text_at("id")
    class.put_on("pink", ["ann"])
    second = class.send_check(reader, "check 1").text_at("id")

    (ann, al) = (class.student("ann"), class.student("al"))
    expect ann.get("{red}/checks").status() == 404
    for at, id in [first, second] {
      expect al.get("{red}/checks").text_at("checks.{at}.id") == id
      expect al.get("/checks/{id}").body == "check {at}" and ann.get("/checks/{id}").status() == 404
    }
  })
}

test "a student can't be moved to a team whose dataset they've opened, even by way of another" {
  with_server(() => {
    class = three_teams()
    ring = class.start_ring()
    expect class.download("ann") == "{ring.author_team}'s data"
    expect class.refused_move(ring.author_team, ["ann", "al"]).text_at("error") == "team_handed_in"

    if each(false, true) { class.put_on("pink", ["ann"]) }
    if each(false, true) { class.withdraw_dataset(ring.author_team) }

    expect classroom.invite(class.teacher, "ed").status() == 201
    refused = class.refused_move(ring.author_team, ["ed", "ann"])
    expect refused.text_at("error") == "own_team"
    expect refused.text_at("message").starts_with("students[1] has opened this team's dataset")
  })
}

test "a move can't make two teams read each other, and an unopened assignment gives way to it" {
  with_server(() => {
    class = three_teams()
    ring = class.start_ring()
    expect class.download("ann") == "{ring.author_team}'s data"
    expect class.team_read_by(ring.author) == ring.reader_team
    if each(false, true) {
      class.put_on(ring.reader_team, ["ann"])
      expect class.assignments(ring.author).is_empty()
    } else {
      _ = class.download(ring.author)
      if each(false, true) { class.withdraw_student(ring.author) }

      refused = class.refused_move(ring.reader_team, ["ann"])
      expect refused.text_at("error") == "mutual_swap"
      expect refused.text_at("message").ends_with("the two would read each other")
    }
  })
}

test "the team that a moved student has read is given neither their old team's dataset nor their new one's" {
  with_server(() => {
    class = three_teams()
    ring = class.start_ring()
    expect class.download("ann") == "{ring.author_team}'s data"
    _ = class.download(ring.author)
    class.send_checks([ring.author])
    class.put_on("pink", ["ann"])
    class.hand_in(["ann"], team: "pink")
    expect class.volunteer(ring.author).text_at("error") == "nothing_needed"

    class.change_settings(`{"reads_per_student":5,"readers_wanted":9}`)
    expect class.assignments(ring.author).size == 1
    for team in ["red", "pink"] {
      expect class.why_not(team).any(((reason, _)) => reason == "mutual_swap")
    }
  })
}

test "when a student opens a dataset as they're moved to its team, they don't get both" {
  with_server(() => {
    class = three_teams()
    class.start()
    (team, name) = (class.team_read_by("ann"), class.assignments("ann")[0])
    (opened, moved) = simulate(
      only: [],
      () => tasks.all(
        () => class.student("ann").post("/assignments/{name}/open", ""),
        () => form_team(class.teacher, 1, team, ["ann"]),
      ),
    )

    expect (opened.status(), moved.status()) is (200, 409) | (200, 200) | (404, 200)
    received = class.student("ann").get("/assignments/{name}/data").body
    expect (received == "{team}'s data") == (moved.status() == 409)
  })
}
