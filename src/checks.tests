import server/scenarios
import ./classroom { four_alone, with_server }

with scenarios

test "a check goes back to its team, attached to the version that was received" {
  with_server(() => {
    class = four_alone()
    ring = class.start_ring_of_three()
    team = ring.author_team
    author = class.student(team)
    expect classroom.hand_in(author, 1, team, "a second try").int_at("version") == 2
    expect class.send_check(ring.reader, "too soon").text_at("error") == "not_opened"

    id = class.send_check("ann", "row 3 is a typo").text_at("id")
    listed = author.get("/rounds/1/teams/{team}/checks")
    expect listed.int_at("checks.size") == 1 and listed.int_at("checks.0.dataset_version") == 1
    expect listed.text_at("checks.0.file_name") == "check-{id}.pdf"
    expect listed.text_at("checks.0.dataset_sha256")
      == author.get("/rounds/1/teams/{team}/dataset").text_at("versions.0.sha256")

    for client in [author, class.student("ann"), class.teacher] {
      expect client.get("/checks/{id}").body == "row 3 is a typo"
    }

    expect class.student(ring.reader).get("/checks/{id}").status() == 404
    expect class.student("ann").get("/rounds/1/teams/{team}/checks").status() == 404
    expect author.get("/assignments/{class.assignments("ann")[0]}/checks").status() == 404
  })
}

test "a reader can revise a check 19 times, and a repeat isn't a revision" {
  with_server(() => {
    class = four_alone()
    _ = class.start_ring_of_three()
    first = class.send_check("ann", "draft 1").text_at("id")
    expect class.send_check("ann", "draft 1").text_at("id") == first
    expect class.send_check("ann", "draft 2").text_at("replaces") == first
    for draft in 3..=20 {
      expect class.send_check("ann", "draft {draft}").status() == 201
    }

    expect class.send_check("ann", "draft 21").text_at("error") == "too_many"

    ann = class.student("ann")
    expect ann.get("/assignments/{class.assignments("ann")[0]}/checks").int_at("checks.size") == 20
    expect ann.get("/checks/{first}").body == "draft 1"
  })
}
