// Plays a random term through the routes, beside a plain record of what the people in it have
// done. The record is written from SPEC.md and NOTES.md, and calls none of the server's code.
import json { Json }
import multipart
import random { Rng }
import server/scenarios
import ./classroom { Class, form_team, with_server }

const students: List<Text> = ["ann", "bo", "cy", "di", "ed", "flo", "gus"]
const teams: List<Text> = ["owls", "wrens", "jays", "larks", "terns"]

data Row { student: Text, assignment: Text }
data TeamRows { team: Text, readers: List<Row> }
data Short { team: Text, readers: Int, wanted: Int, why_not: Map<Text, Int> }
data Waiting { student: Text, datasets: Int, wanted: Int }

data Seen is Json {
  teams: List<TeamRows>,
  short_datasets: List<Short>,
  short_students: List<Waiting>,
}

data Upload { round: Int, team: Text, contents: Text }
data Download { student: Text, upload: Upload, check: Text? = none }
data Pair { student: Text, team: Text, assignment: Text }

type Term {
  class: Class,
  rng: Rng,
  round: Int = 1,
  reads: Int = 1,
  readers_wanted: Int = 2,
  recent_rounds: Size = 1,
  seats: Map<(Int, Text), Text> = Map(),
  withdrawn: Set<Text> = Set(),      // students, in this round
  offered: Map<Text, Text> = Map(),  // each team's present file
  uploads: List<Upload> = [],
  downloads: Map<Text, Download> = Map(),  // by the assignment's name
}

fn Term.pick(edit self, names: [Text]) -> Text { names[@rng.below(names.size)] }

fn Term.team_of(self, student: Str) -> Text? { @seats.get((@round, student)) }

fn Term.is_in(self, team: Str) -> Bool {
  @offered.has(team) and students.any(each => @team_of(each) == team and not @withdrawn.has(each))
}

fn Term.seen(self) -> Seen {
  json.decode<Seen>(@class.teacher.get("/rounds/{@round}/report").body)
}

fn pairs_in(seen: Seen) -> List<Pair> {
  seen.teams.flat_map(rows => {
    rows.readers.map(row => Pair {
      student: row.student,
      team: rows.team,
      assignment: row.assignment,
    })
  })
}

fn Term.seat(edit self, student: Str) {
  team = if @rng.below(2) == 0 { @team_of(student) else @pick(teams) } else { @pick(teams) }
  is_tied = @uploads.any(upload => upload.round == @round and @team_of(student) == upload.team)
  status = form_team(@class.teacher, @round, team, [student]).status()
  expect status == if is_tied and @team_of(student) != team { 409 } else { 200 }
  if status == 200 {
    @seats[(@round, student)] = team
    _ = @withdrawn.swap_remove(student)
  }
}

// There are few files, so that they come back in later rounds.
fn Term.hand_in(edit self, student: Str) {
  team = @team_of(student) else return
  upload = Upload { round: @round, team, contents: "file {@rng.below(12)}" }
  is_taken = @uploads.any(
    other => other.round == @round and other.team != team and other.contents == upload.contents
  )
  status = classroom.hand_in(@class.student(student), @round, team, upload.contents).status()
  expect status == if @withdrawn.has(student) { 404 } else if is_taken { 409 } else { 200 }
  if status == 200 {
    @offered[team] = upload.contents
    @uploads.push(upload)
  }
}

fn Term.is_author(self, student: Str, contents: Str) -> Bool {
  @uploads.any(
    upload => upload.contents == contents and @seats.get((upload.round, student)) == upload.team
  )
}

fn Term.knows_file(self, student: Str, contents: Str) -> Bool {
  @is_author(student, contents)
    or @downloads.any((_, got) => got.student == student and got.upload.contents == contents)
}

fn Term.open(edit self, pair: Pair) {
  if @downloads.has(pair.assignment) { return }
  reader = @class.student(pair.student)
  expect reader.post("/assignments/{pair.assignment}/open", "").status() == 200
  contents = reader.get("/assignments/{pair.assignment}/data").body
  expect @offered.get(pair.team) == contents and not @knows_file(pair.student, contents)
  upload = Upload { round: @round, team: pair.team, contents }
  @downloads[pair.assignment] = Download { student: pair.student, upload }
}

fn Term.send_check(edit self, assignment: Str) {
  edit got = @downloads.get(assignment) else return
  path = "/assignments/{assignment}/checks"
  form: List<multipart.Part> = [:file("check", "check.txt", "", "about {assignment}")]
  got.check = classroom.send_form(@class.student(got.student), "POST", path, form).text_at("id")
}

fn Term.begin_round(edit self) {
  for student in students { @seat(student) }
  @class.start(@round)
  for student in students {
    if @rng.below(3) > 0 { @hand_in(student) }
  }
}

fn Term.next_round(edit self) {
  @round += 1
  @reads = 1
  @readers_wanted = 2
  @withdrawn = Set()
  @offered = Map()
  @recent_rounds = @rng.below(4)
  @class.next_round(@round, "\{\"title\":\"Next\",\"recent_rounds\":{@recent_rounds}}", [])
  @begin_round()
}

fn Term.step(edit self) {
  (student, pair) = (@pick(students), @rng.choice(pairs_in(@seen())))
  teacher = @class.teacher
  match @rng.below(13) {
    0 | 1 => @seat(student)
    2..=4 => @hand_in(student)
    5..=7 => if pair is some(chosen) { @open(chosen) }
    8 => if pair is some(chosen) { @send_check(chosen.assignment) }
    9 => {
      expect teacher.delete("/rounds/{@round}/students/{student}").status() == 204
      _ = @withdrawn.add(student)
    }
    10 => if @team_of(student) is some(team) and @offered.has(team) {
      expect teacher.delete("/rounds/{@round}/teams/{team}/dataset").status() == 204
      _ = @offered.swap_remove(team)
    }
    11 => {
      @recent_rounds = @rng.below(4)
      patch = "\{\"recent_rounds\":{@recent_rounds}}"
      expect teacher.patch("/rounds/{@round}", patch).status() == 200
    }
    else => {
      @reads = 1 + @rng.below(2)
      @readers_wanted = 1 + @rng.below(4)
      patch = json.object().put("reads_per_student", @reads).put("readers_wanted", @readers_wanted)
      expect teacher.patch("/rounds/{@round}", patch.finish()).status() == 200
    }
  }
}

fn Term.read_recently(self, student: Str, team: Str) -> Bool {
  rounds = Set.of(@downloads.values().map(got => got.upload.round))
  @downloads.values().any(got => {
    age = rounds.count(round => got.upload.round <= round < @round)
    got.student == student and 1 <= age <= @recent_rounds and students.any(author => {
      @seats.get((got.upload.round, author)) == got.upload.team and @team_of(author) == team
    })
  })
}

fn Term.may_read(self, pairs: [Pair], student: Str, team: Str) -> Bool {
  own = @team_of(student) else return false
  contents = @offered.get(team) else return false
  own != team
    and @is_in(own)
    and @is_in(team)
    and not @withdrawn.has(student)
    and not @knows_file(student, contents)
    and not @read_recently(student, team)
    and not pairs.any(pair => @team_of(pair.student) == team and pair.team == own)
}

fn Term.reader_count(self, pairs: [Pair], team: Str) -> Int {
  pairs.count(pair => {
    has_checked = @downloads.get(pair.assignment)?.check is not none
    pair.team == team and (has_checked or not @withdrawn.has(pair.student))
  })
}

fn Term.check_round(self) {
  seen = @seen()
  pairs = pairs_in(seen)
  for assignment, got in @downloads {
    if got.upload.round == @round {
      expect pairs.has(Pair { student: got.student, team: got.upload.team, assignment })
    }
  }

  for student in students {
    mine = pairs.filter(pair => pair.student == student)
    others =
      teams.filter(team => @may_read(pairs, student, team) and mine.all(pair => pair.team != team))
    expect mine.size >= @reads or others.is_empty()  // Nobody waits while there's work for them.
    for pair in mine.filter(each => not @downloads.has(each.assignment)) {
      expect @may_read(pairs, student, pair.team) and mine.size <= @reads

      // Nor would moving them make things more even.
      expect others.all(team => @reader_count(pairs, team) + 2 > @reader_count(pairs, pair.team))
    }
  }

  @check_shortages(seen, pairs)
}

// The reason that the report gives for a student who doesn't read this team.
fn Term.why_not(self, pairs: [Pair], student: Str, team: Str) -> Text {
  contents = @offered.get(team) else panic("only a dataset in the exchange can be short")
  swaps = pairs.filter(pair => @team_of(pair.student) == team and @team_of(student) == pair.team)
  opened = pairs.count(pair => pair.student == student and @downloads.has(pair.assignment))
  if @is_author(student, contents) { return "own_team" }
  if @knows_file(student, contents) { return "already_received" }
  if swaps.any(pair => @downloads.has(pair.assignment)) { return "mutual_swap" }
  if @read_recently(student, team) { return "recent_pairing" }
  if not swaps.is_empty() { return "mutual_swap" }
  if opened >= @reads { "opened_their_share" } else { "needed_elsewhere" }
}

fn Term.check_shortages(self, seen: Seen, pairs: [Pair]) {
  active = students.filter(student => {
    not @withdrawn.has(student) and @team_of(student) is some(team) and @is_in(team)
  })

  datasets = teams.sorted().filter(team => @is_in(team)).map(team => {
    var why_not = Map<Text, Int>()
    for student in active {
      if pairs.any(pair => pair.student == student and pair.team == team) { continue }
      why_not.increment(@why_not(pairs, student, team))
    }

    Short { team, readers: @reader_count(pairs, team), wanted: @readers_wanted, why_not }
  })

  shares = active.sorted().map(student => {
    Waiting { student, datasets: pairs.count(pair => pair.student == student), wanted: @reads }
  })

  expect seen.short_datasets == datasets.filter(dataset => dataset.readers < dataset.wanted)
  expect seen.short_students == shares.filter(share => share.datasets < share.wanted)
}

fn Term.check_downloads(self) {
  for assignment, got in @downloads {
    expect @class.student(got.student).get("/assignments/{assignment}/data").body
      == got.upload.contents
    id = got.check else continue
    team = "/rounds/{got.upload.round}/teams/{got.upload.team}"
    listed = @class.teacher.get("{team}/checks")
    places = List.filled_by(listed.int_at("checks.size"), at => "checks.{at}")
    at = places.first_where(place => listed.text_at("{place}.id") == id)
      else panic("a check is lost")
    version = listed.int_at("{at}.dataset_version")
    expect @class.teacher.get("{team}/dataset/versions/{version}").body == got.upload.contents
    expect @class.teacher.get("/checks/{id}").body == "about {assignment}"
  }
}

test "a random term keeps every rule" (seed: u32) with scenarios {
  set_time_limit(5m)
  with_server(() => {
    var term = Term { class: Class(`{"title":"First"}`, []), rng: random.new(seed) }
    for name in students {
      term.class.students[name] = classroom.enroll(term.class.teacher, name)
    }

    term.begin_round()
    for step in 1..80 {
      if step % 20 == 0 { term.next_round() } else { term.step() }
      term.check_round()
    }

    term.check_downloads()
  })
}
