import server/attachments { fake_file }
import server/scenarios { kill, start }
import ./classroom { Class, form_team, send_form, with_server }
import ./state { Round, Settings }

const owls = "/rounds/1/teams/owls/dataset"

fn two_teams() -> Class {
  Class(`{"title":"Heights"}`, [("owls", ["ann", "al"]), ("wrens", ["bo"])])
}

test "a team keeps every version, and a repeat adds none" with scenarios {
  with_server(() => {
    class = two_teams()
    (ann, al) = (class.student("ann"), class.student("al"))
    expect ann.get(owls).status() == 404 and ann.delete(owls).status() == 404
    expect classroom.hand_in(ann, 1, "owls", "first", "in cm").int_at("version") == 1
    expect classroom.hand_in(al, 1, "owls", "first", "in cm").int_at("version") == 1
    expect classroom.hand_in(al, 1, "owls", "first", "in mm").int_at("version") == 2
    expect classroom.hand_in(al, 1, "owls", "second", "in mm").int_at("version") == 3

    kill()
    start([])
    expect ann.get(owls).text_at("versions.0.notes") == "in cm"
    expect ann.get("{owls}/versions/1").body == "first"
    expect class.teacher.get("{owls}/versions/3").body == "second"
    expect ann.get("{owls}/versions/4").status() == 404

    expect ann.delete(owls).status() == 204
    expect al.get(owls).json_at("is_withdrawn") == "true"
    expect classroom.hand_in(al, 1, "owls", "second", "in mm").int_at("version") == 3
    expect al.get(owls).json_at("is_withdrawn") == "false"
  })
}

test "the same bytes under a corrected ending are a new version" with scenarios {
  with_server(() => {
    ann = two_teams().student("ann")
    expect classroom.hand_in(ann, 1, "owls", "a\tb").text_at("format") == "csv"
    corrected =
      send_form(ann, "PUT", owls, [:file("data", "a.tsv", "", "a\tb"), :field("notes", "")])
    expect corrected.int_at("version") == 2 and corrected.text_at("format") == "tsv"
  })
}

test "another team can't touch a dataset, hand in its file, or take all of its authors"
    with scenarios {
  with_server(() => {
    class = two_teams()
    bo = class.student("bo")
    expect classroom.hand_in(class.student("ann"), 1, "owls", "first").status() == 200
    expect bo.get(owls).status() == 404 and bo.delete(owls).status() == 404
    expect bo.get("{owls}/versions/1").status() == 404
    expect classroom.hand_in(bo, 1, "owls", "forged").status() == 404
    expect classroom.hand_in(class.teacher, 1, "nobody", "stray").status() == 404
    expect classroom.hand_in(bo, 1, "wrens", "first").text_at("error") == "same_file"
    expect form_team(class.teacher, 1, "wrens", ["ann", "al"]).text_at("error") == "team_handed_in"
  })
}

test "a form needs a file that isn't empty, and notes that fit" with scenarios {
  with_server(() => {
    ann = two_teams().student("ann")
    expect send_form(ann, "PUT", owls, [:field("notes", "")]).status() == 400
    expect send_form(ann, "PUT", owls, [:file("data", "a.csv", "", "1")]).status() == 400
    expect classroom.hand_in(ann, 1, "owls", "").status() == 400
    expect classroom.hand_in(ann, 1, "owls", "1", "n".repeat(20_001)).status() == 400
    expect classroom.hand_in(ann, 1, "owls", "1", "n".repeat(20_000)).status() == 200
  })
}

fn version_of(contents: Str) -> Version {
  received = uploads.Upload { file: fake_file(contents), format: :csv, at: Moment.epoch() }
  Version { upload: received, notes: "" }
}

test "a dataset has at most 100 versions" {
  var state = State {}
  state.rounds.put(1, Round { settings: Settings { title: "Heights" } })
  for number in 1..=100 {
    expect hand_in(edit state, (1, "owls"), version_of("{number}")) == number
  }

  expect hand_in(edit state, (1, "owls"), version_of("101")) fails error.Error { status: 409, .. }
}
