// Plays a random term through the routes, beside a plain record of what the people in it have
// done. The record is written from SPEC.md, README.md and NOTES.md, and calls none of the server's
// code.
import json { Json }
import multipart
import random { Rng }
import server/scenarios { wait }
import ./classroom { Class, form_team, with_server }

const students: List<Text> = ["ann", "bo", "cy", "di", "ed", "flo", "gus"]
const teams: List<Text> = ["owls", "wrens", "jays", "larks", "terns"]

data Row { student: Text, assignment: Text, status: Text, is_extra: Bool, is_counted: Bool }
data TeamRows { team: Text, latest_version: Int?, readers: List<Row> }
data ShortDataset { team: Text, readers: Int, wanted: Int, why_not: Map<Text, Int> }
data ShortStudent { student: Text, datasets: Int, wanted: Int }

data Seen is Json {
  teams: List<TeamRows>,
  short_datasets: List<ShortDataset>,
  short_students: List<ShortStudent>,
  unread_datasets: List<Text>,
}

data Upload { round: Int, team: Text, contents: Text }

data Download {
  student: Text,
  upload: Upload,
  is_extra: Bool,
  opened_hour: Int,
  opened_on: Text?,  // the team that they were on
  check: Text? = none,
  checked_hour: Int? = none,
}

data Pair { student: Text, team: Text, assignment: Text }

type Term {
  class: Class,
  rng: Rng,
  round: Int = 1,
  reads: Int = 1,
  readers_wanted: Int = 2,
  recent_rounds: Size = 1,

  // Time passes in whole hours. A deadline and a grace each have half an hour more than these say,
  // so the time that requests take never matters.
  hour: Int = 0,
  due_hour: Int? = none,
  grace_hours: Int = 24,
  seats: Map<(Int, Text), Text> = Map(),
  left: Set<(Int, Text, Text)> = Set(),  // a round, a student, and a team that had handed in
  withdrawn: Set<Text> = Set(),  // students, in this round
  offered: Map<Text, Text> = Map(),  // each team's present file
  dropped: List<Text> = [],  // a student for each overdue assignment that a withdrawal took back
  uploads: List<Upload> = [],
  downloads: Map<Text, Download> = Map(),  // by the assignment's name
}

fn Term.pick(edit self, names: [Text]) -> Text { names[@rng.below(names.size)] }

fn Term.team_of(self, student: Str) -> Text? { @seats.get((@round, student)) }

fn Term.is_in(self, team: Str) -> Bool {
  @offered.has(team) and students.any(each => @team_of(each) == team and not @withdrawn.has(each))
}

fn Term.takes_part(self, student: Str) -> Bool {
  not @withdrawn.has(student) and @team_of(student) is some(team) and @is_in(team)
}

fn Term.is_extra(self, pair: Pair) -> Bool { @downloads.get(pair.assignment)?.is_extra == true }

fn Term.seen(self) -> Seen {
  json.decode<Seen>(@class.teacher.get("/rounds/{@round}/report").body)
}

fn pairs_in(seen: Seen) -> List<Pair> {
  seen.teams.flat_map(rows => {
    rows.readers.map(row => Pair {
      student: row.student,
      team: rows.team,
      assignment: row.assignment,
    })
  })
}

fn Term.seat(edit self, student: Str) {
  team = if @rng.below(2) == 0 { @team_of(student) else @pick(teams) } else { @pick(teams) }
  @put_on(team, student)
}

// Moves someone who has opened a dataset, where possible to a team that its authors are to read.
fn Term.move_reader(edit self, pair: Pair) {
  @open(pair)
  onward = pairs_in(@seen()).first_where(other => @team_of(other.student) == pair.team)
    else return @seat(pair.student)
  if @rng.below(2) == 0 { @open(onward) }
  @put_on(onward.team, pair.student)
}

fn Term.put_on(edit self, team: Str, student: Str) {
  reply = form_team(@class.teacher, @round, team, [student])
  if @refusal_to_seat(student, team) is some(code) {
    expect reply.status() == 409 and reply.text_at("error") == code
    return
  }

  expect reply.status() == 200
  if @team_of(student) is some(from) and @has_handed_in(from) {
    _ = @left.add((@round, student, from))
  }

  @seats[(@round, student)] = team
  _ = @withdrawn.swap_remove(student)
  @dropped = @dropped.filter(each => not @takes_part(each))
}

fn Term.has_handed_in(self, team: Str) -> Bool {
  @uploads.any(upload => upload.round == @round and upload.team == team)
}

fn Term.refusal_to_seat(self, student: Str, team: Str) -> Text? {
  from = try @team_of(student)
  if from == team { return none }
  if @has_handed_in(from) and students.count(each => @team_of(each) == from) == 1 {
    return "team_handed_in"
  }

  opened = @downloads.values().filter(got => got.upload.round == @round)
  theirs = opened.filter(got => got.student == student).map(got => got.upload.team)
  if theirs.has(team) { return "own_team" }
  is_swap = opened.any(
    got => got.upload.team == team and theirs.any(other => @team_of(got.student) == other)
  )
  if is_swap { "mutual_swap" } else { none }
}

fn Term.worked_on(self, round: Int, student: Str, team: Str) -> Bool {
  @seats.get((round, student)) == team or @left.has((round, student, team))
}

// There are few files, so that they come back in later rounds.
fn Term.hand_in(edit self, student: Str) {
  team = @team_of(student) else return
  upload = Upload { round: @round, team, contents: "file {@rng.below(12)}" }
  is_taken = @uploads.any(
    other => other.round == @round and other.team != team and other.contents == upload.contents
  )
  status = classroom.hand_in(@class.student(student), @round, team, upload.contents).status()
  expect status == if @withdrawn.has(student) { 404 } else if is_taken { 409 } else { 200 }
  if status == 200 {
    @offered[team] = upload.contents
    @uploads.push(upload)
    @dropped = @dropped.filter(each => not @takes_part(each))
  }
}

fn Term.withdraw_dataset(edit self, student: Str) {
  team = @team_of(student) else return
  if not @has_handed_in(team) { return }
  for pair in pairs_in(@seen()) {
    is_taken_back = @team_of(pair.student) == team and not @downloads.has(pair.assignment)
    if is_taken_back and @status(pair) == "overdue" { @dropped.push(pair.student) }
  }

  by_teacher = @withdrawn.has(student) or @rng.below(2) == 0
  @class.withdraw_dataset(team, if by_teacher { "teacher" } else { student }, @round)
  _ = @offered.swap_remove(team)
}

fn Term.is_author(self, student: Str, contents: Str) -> Bool {
  @uploads.any(
    upload => upload.contents == contents and @worked_on(upload.round, student, upload.team)
  )
}

// The student wrote this file, or someone who is on their team did.
fn Term.is_teams_work(self, student: Str, contents: Str) -> Bool {
  students.any(mate => @team_of(mate) == @team_of(student) and @is_author(mate, contents))
}

fn Term.knows_file(self, student: Str, contents: Str) -> Bool {
  @is_teams_work(student, contents)
    or @downloads.any((_, got) => got.student == student and got.upload.contents == contents)
}

fn Term.open(edit self, pair: Pair) {
  if @downloads.has(pair.assignment) { return }
  reader = @class.student(pair.student)
  expect reader.post("/assignments/{pair.assignment}/open", "").status() == 200
  @download(pair, is_extra: false)
}

fn Term.download(edit self, pair: Pair, is_extra: Bool) {
  contents = @class.student(pair.student).get("/assignments/{pair.assignment}/data").body
  expect @offered.get(pair.team) == contents and not @knows_file(pair.student, contents)
  upload = Upload { round: @round, team: pair.team, contents }
  @downloads[pair.assignment] = Download {
    student: pair.student,
    upload,
    is_extra,
    opened_hour: @hour,
    opened_on: @team_of(pair.student),
  }
}

fn Term.send_check(edit self, assignment: Str) {
  edit got = @downloads.get(assignment) else return
  path = "/assignments/{assignment}/checks"
  form: List<multipart.Part> = [:file("check", "check.txt", "", "about {assignment}")]
  got.check = classroom.send_form(@class.student(got.student), "POST", path, form).text_at("id")
  if got.checked_hour is none { got.checked_hour = @hour }
}

fn Term.move_deadline(edit self) {
  if @rng.below(4) == 0 {
    @class.change_settings(`{"checks_due":null}`, @round)
    @due_hour = none
    return
  }

  ahead = @rng.below(4) - 2
  @due_hour = @hour + ahead
  @grace_hours = @rng.below(2)
  @class.set_deadline(1h * ahead + 30m, 3_600 * @grace_hours + 1_800, @round)
}

// Most volunteers finish their work first, since they'd get no further otherwise.
fn Term.volunteer(edit self, student: Str) {
  if @rng.below(4) > 0 {
    for _ in 0..@reads + 1 {
      pair = @unfinished(pairs_in(@seen()), student) else break
      @open(pair)
      @send_check(pair.assignment)
    }
  }

  pairs = pairs_in(@seen())
  needy = teams.filter(team => {
    @may_read(pairs, student, team)
      and not pairs.any(pair => pair.student == student and pair.team == team)
      and @reader_count(pairs, team) < @readers_wanted
  })

  reply = @class.volunteer(student, @round)
  if not @takes_part(student) {
    expect reply.text_at("error") == "not_taking_part"
  } else if @unfinished(pairs, student) is not none {
    expect reply.text_at("error") == "unfinished"
  } else if needy.is_empty() {
    expect reply.text_at("error") == "nothing_needed"
  } else {
    given = pairs_in(@seen()).first_where(pair => pair.assignment == reply.text_at("name"))
      else panic("the report lacks the extra")
    expect given.student == student and needy.has(given.team)
    expect needy.all(team => @reader_count(pairs, team) >= @reader_count(pairs, given.team))
    @download(given, is_extra: true)
  }
}

fn Term.unfinished(self, pairs: [Pair], student: Str) -> Pair? {
  pairs.first_where(
    pair => pair.student == student and @downloads.get(pair.assignment)?.check is none
  )
}

fn Term.begin_round(edit self) {
  for student in students { @seat(student) }
  @class.start(@round)
  for student in students {
    if @rng.below(3) > 0 { @hand_in(student) }
  }
}

fn Term.next_round(edit self) {
  pairs = pairs_in(@seen())
  @class.close(@round)
  @check_marks(pairs, is_closed: true)
  @check_unread(@seen())

  @round += 1
  @due_hour = none
  @reads = 1
  @readers_wanted = 2
  @withdrawn = Set()
  @offered = Map()
  @dropped = []
  @recent_rounds = @rng.below(4)
  settings = json.object().put("title", "Next").put("recent_rounds", @recent_rounds)
  expect @class.teacher.post("/rounds", settings.finish()).int_at("round") == @round
  @begin_round()
}

fn Term.step(edit self) {
  (student, pair) = (@pick(students), @rng.choice(pairs_in(@seen())))
  match @rng.below(22) {
    0 | 1 => @seat(student)
    2..=4 => @hand_in(student)
    5..=7 => if pair is some(chosen) { @open(chosen) }
    8 => if pair is some(chosen) { @send_check(chosen.assignment) }
    9 => {
      @class.withdraw_student(student, round: @round)
      _ = @withdrawn.add(student)
    }
    10 => @withdraw_dataset(student)
    11 => {
      @recent_rounds = @rng.below(4)
      patch = "\{\"recent_rounds\":{@recent_rounds}}"
      @class.change_settings(patch, @round)
    }
    12 | 13 => @move_deadline()
    14 | 15 => {
      wait(1h, jumps: 1)
      @hour += 1
    }
    16..=18 => @volunteer(student)
    19 | 20 => if pair is some(chosen) { @move_reader(chosen) }
    else => {
      @reads = 1 + @rng.below(2)
      @readers_wanted = 1 + @rng.below(4)
      patch = json.object().put("reads_per_student", @reads).put("readers_wanted", @readers_wanted)
      @class.change_settings(patch.finish(), @round)
    }
  }
}

fn Term.read_recently(self, student: Str, team: Str) -> Bool {
  rounds = Set.of(@downloads.values().map(got => got.upload.round))
  @downloads.values().any(got => {
    age = rounds.count(round => got.upload.round <= round < @round)
    got.student == student and 1 <= age <= @recent_rounds and students.any(author => {
      @worked_on(got.upload.round, author, got.upload.team) and @worked_on(@round, author, team)
    })
  })
}

// Whether this pair's reader is on the team, or was when they opened it.
fn Term.reads_for(self, pair: Pair, team: Str) -> Bool {
  @team_of(pair.student) == team or @downloads.get(pair.assignment)?.opened_on == team
}

// One of this team's authors has opened a dataset of this round that the student is an author of.
fn Term.has_opened_work_of(self, team: Str, student: Str) -> Bool {
  @downloads.any((_, got) => {
    got.upload.round == @round
      and @worked_on(@round, got.student, team)
      and @worked_on(@round, student, got.upload.team)
  })
}

fn Term.may_read(self, pairs: [Pair], student: Str, team: Str) -> Bool {
  own = @team_of(student) else return false
  contents = @offered.get(team) else return false
  own != team
    and @is_in(own)
    and @is_in(team)
    and not @withdrawn.has(student)
    and not @knows_file(student, contents)
    and not @read_recently(student, team)
    and not @has_opened_work_of(team, student)
    and not pairs.any(pair => @reads_for(pair, team) and pair.team == own)
}

fn Term.is_after_deadline(self, hour: Int) -> Bool { @due_hour is some(due) and hour > due }

fn Term.is_counted(self, pair: Pair) -> Bool {
  got = @downloads.get(pair.assignment)
  is_in_grace = got is some(opened) and @hour - opened.opened_hour <= @grace_hours
  got?.check is not none
    or (not @withdrawn.has(pair.student) and (is_in_grace or not @is_after_deadline(@hour)))
}

fn Term.status(self, pair: Pair) -> Text {
  checked = @downloads.get(pair.assignment)?.checked_hour
  is_behind = not @is_extra(pair) and @is_after_deadline(checked else @hour)
  match (checked, is_behind) {
    (some(_), false) => "on_time"
    (some(_), true) => "late"
    (none, false) => "pending"
    (none, true) => "overdue"
  }
}

fn Term.reader_count(self, pairs: [Pair], team: Str) -> Int {
  pairs.count(pair => pair.team == team and @is_counted(pair))
}

// The same, if every unopened assignment were opened now.
fn Term.hoped_count(self, pairs: [Pair], team: Str) -> Int {
  pairs.count(
    pair => pair.team == team and (@is_counted(pair) or not @downloads.has(pair.assignment))
  )
}

fn Term.share(self, pairs: [Pair], student: Str) -> List<Pair> {
  pairs.filter(pair => pair.student == student and not @is_extra(pair))
}

fn Term.check_round(self) {
  seen = @seen()
  pairs = pairs_in(seen)
  for assignment, got in @downloads {
    if got.upload.round == @round {
      expect pairs.has(Pair { student: got.student, team: got.upload.team, assignment })
    }
  }

  for pair in pairs {  // No team reads itself, or a team that reads it.
    expect not pairs.any(
      other => @team_of(other.student) == pair.team and @team_of(pair.student) == other.team
    )
  }

  for student in students {
    mine = pairs.filter(pair => pair.student == student)
    others =
      teams.filter(team => @may_read(pairs, student, team) and mine.all(pair => pair.team != team))
    share = @share(pairs, student)

    // Nobody is short while there's work for them.
    expect share.size >= @reads or others.is_empty()
    for pair in mine.filter(each => not @downloads.has(each.assignment)) {
      expect @may_read(pairs, student, pair.team) and share.size <= @reads

      // Nor would moving them make things more even.
      expect others.all(team => @hoped_count(pairs, team) + 2 > @hoped_count(pairs, pair.team))
    }
  }

  for at, row in seen.teams.flat_map(rows => rows.readers) {
    expect row.status == @status(pairs[at]) and row.is_extra == @is_extra(pairs[at])
    expect row.is_counted == @is_counted(pairs[at])
  }

  @check_shortages(seen, pairs)
  @check_unread(seen)
  @check_marks(pairs, is_closed: false)
}

// For a closed round, `pairs` is from just before it closed.
fn Term.check_marks(self, pairs: [Pair], is_closed: Bool) {
  rows = students.map(student => {
    var statuses = @share(pairs, student).map(pair => {
      if is_closed and not @downloads.has(pair.assignment) { "dropped" } else { @status(pair) }
    })

    statuses.grow_by(@dropped.count(each => each == student), "dropped")
    counts = ["on_time", "late", "overdue", "pending", "dropped"].map(
      column => "{statuses.count(status => status == column)}"
    )
    extras = pairs.count(
      pair => pair.student == student and @is_extra(pair) and @status(pair) == "on_time"
    )
    team = @team_of(student) else panic("everyone is seated as a round begins")
    withdrawn = if @withdrawn.has(student) { "yes" } else { "no" }
    "{student},{team},{withdrawn},{counts.join(",")},{extras}"
  })

  expect @class.teacher.get("/rounds/{@round}/marks").body.lines()[1..].join(" ") == rows.join(" ")
}

// The reason that the report gives for a student who isn't counted as a reader of this team.
fn Term.why_not(self, pairs: [Pair], student: Str, team: Str) -> Text {
  contents = @offered.get(team) else panic("only a dataset in the exchange can be short")
  swaps = pairs.filter(pair => @reads_for(pair, team) and @team_of(student) == pair.team)
  opened = @share(pairs, student).count(pair => @downloads.has(pair.assignment))
  if pairs.any(pair => pair.student == student and pair.team == team) { return "no_check" }
  if @is_teams_work(student, contents) { return "own_team" }
  if @knows_file(student, contents) { return "already_received" }
  if swaps.any(pair => @downloads.has(pair.assignment)) { return "mutual_swap" }
  if @has_opened_work_of(team, student) { return "mutual_swap" }
  if @read_recently(student, team) { return "recent_pairing" }
  if not swaps.is_empty() { return "mutual_swap" }
  if opened >= @reads { "opened_their_share" } else { "needed_elsewhere" }
}

fn Term.check_shortages(self, seen: Seen, pairs: [Pair]) {
  active = students.filter(student => @takes_part(student))
  datasets = teams.sorted().filter(team => @is_in(team)).map(team => {
    var why_not = Map<Text, Int>()
    for student in active {
      if pairs.any(pair => pair.student == student and pair.team == team and @is_counted(pair)) {
        continue
      }

      why_not.increment(@why_not(pairs, student, team))
    }

    ShortDataset { team, readers: @reader_count(pairs, team), wanted: @readers_wanted, why_not }
  })

  shares = active.sorted().map(student => {
    ShortStudent { student, datasets: @share(pairs, student).size, wanted: @reads }
  })

  expect seen.short_datasets == datasets.filter(dataset => dataset.readers < dataset.wanted)
  expect seen.short_students == shares.filter(share => share.datasets < share.wanted)
}

fn Term.check_unread(self, seen: Seen) {
  pairs = pairs_in(seen)
  expect seen.unread_datasets == teams.sorted().filter(team => {
    @is_in(team) and not pairs.any(pair => {
      got = @downloads.get(pair.assignment)?.upload.contents
      pair.team == team and @is_counted(pair) and (got is none or got == @offered.get(team))
    })
  })

  // Sending the latest file again adds no version.
  for rows in seen.teams {
    var sent = @uploads.filter(upload => upload.round == @round and upload.team == rows.team)
    sent.dedup()
    expect rows.latest_version == if sent.is_empty() { none } else { some(sent.size) }
  }
}

fn Term.check_downloads(self) {
  for assignment, got in @downloads {
    expect @class.student(got.student).get("/assignments/{assignment}/data").body
      == got.upload.contents
    id = got.check else continue
    team = "/rounds/{got.upload.round}/teams/{got.upload.team}"
    listed = @class.teacher.get("{team}/checks")
    places = List.filled_by(listed.int_at("checks.size"), at => "checks.{at}")
    at = places.first_where(place => listed.text_at("{place}.id") == id)
      else panic("a check is lost")
    version = listed.int_at("{at}.dataset_version")
    expect @class.teacher.get("{team}/dataset/versions/{version}").body == got.upload.contents
    expect @class.teacher.get("/checks/{id}").body == "about {assignment}"
  }
}

test "a random term keeps every rule" (seed: u32) with scenarios {
  set_time_limit(5m)
  with_server(() => {
    var term = Term { class: Class(`{"title":"First"}`, []), rng: random.new(seed) }
    for name in students {
      term.class.students[name] = classroom.enroll(term.class.teacher, name)
    }

    term.begin_round()
    for step in 1..120 {
      if step % 30 == 0 { term.next_round() } else { term.step() }
      term.check_round()
    }

    term.check_downloads()
  })
}
