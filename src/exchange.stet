// Works out who takes part in a round, and which obstacles keep each student from each dataset. The
// planner, the report and extras all go by this. Nothing here changes a row.
import ./deadline
import ./plan { Problem, Reader }
import ./state { Assignment, AssignmentKey, Settings, State, VersionKey }

part proofs/obstacles

// Why a student may not be given a dataset, whatever else is rearranged. The order matters: if
// several apply, the report's `why_not` gives the one that comes first here.
pub type Obstacle = own_team | already_received | mutual_swap | recent_pairing

pub data Student {
  name: Text,
  team: Size,
  opened_count: Size = 0,  // This includes datasets that have since been withdrawn, but no extras.
  opened: List<Size> = [],
  unopened: List<Size> = [],
  obstacles: List<Obstacle?>,  // for each dataset
}

fn Student.bar(edit self, dataset: Size, obstacle: Obstacle) {
  if @obstacles[dataset] is some(found) and Int(found) <= Int(obstacle) { return }
  @obstacles[dataset] = obstacle
}

// Who takes part in a round now. Only a team that has a dataset to give gets any to read. A team's
// number is its position in `teams`.
pub type Exchange {
  pub readonly round: Int,
  settings: Settings,
  pub readonly teams: List<Text>,
  pub readonly team_numbers: Map<Text, Size>,
  pub readonly students: List<Student> = [],
  pub readonly student_numbers: Map<Text, Size> = Map(),
  fixed_readers: List<Size> = [],  // for each dataset, those who have opened it and still count
}

pub fn Exchange.new(state: State, round: Int, settings: Settings, now: Moment) -> Exchange {
  claim result.round == round and result.has_seats_of(state)
  claim result.numbers_each_team() and result.avoids_student_swaps(state)
  claim result.knows_assignments(state)
  claim every dataset in 0..result.teams.size { result.avoids_known_file(state, dataset) }

  teams = teams_taking_part(state, round)
  var exchange = Exchange { round, settings, teams, team_numbers: Map() }
  for number, team in teams { exchange.add_team(state, number, team) }

  // The order of the cases in `Obstacle` decides `why_not`, so these steps may come in any order.
  for dataset in 0..teams.size {
    invariant every done in 0..dataset { exchange.avoids_known_file(state, done) }

    exchange.bar_known_file(state, dataset)
  }

  exchange.add_assignments(state, now)
  datasets_by = exchange.datasets_by_author(state)
  exchange.bar_student_swaps(state, datasets_by)
  for earlier in recent_rounds(state, round, settings.recent_rounds) {
    exchange.bar_pairings(state, earlier, datasets_by)
  }

  exchange
}

pub fn Exchange.number_of(self, team: Str) -> Size? { @team_numbers.get(team) }

// The teams that no obstacle keeps this student from, or none if they aren't taking part.
pub fn teams_allowed(state: State, round: Int, id: Str, now: Moment) -> List<Text>? {
  claim if result is some(teams) {
    state.seats.row((round, id)) is some(seat)
      and state.is_seated_author(round, id, seat.team)
      and every team in teams {
        state.is_safe_to_open((round, id, team)) and not state.has_opened(round, team, seat.team)
      }
  }

  Exchange(state, round, state.settings(round), now).teams_allowed(id)
}

fn Exchange.teams_allowed(self, id: Str) -> List<Text>? {
  claim if result is some(teams) {
    every team in teams {
      any dataset in 0..@teams.size { @teams[dataset] == team and @allows(id, dataset) }
    }
  }

  student = @students[try @student_numbers.get(id)]
  var allowed = List<Text>()
  for dataset, team in @teams {
    if student.obstacles[dataset] is none { allowed.push(team) }
  }

  allowed
}

fn teams_taking_part(state: State, round: Int) -> List<Text> {
  claim every team in result { state.datasets.row((round, team)) is not none }
  claim every at, team in result {
    every earlier in 0..at { result[earlier] != team }
  }

  // The planner's ring follows this order, so it mustn't be one that a student could work out.
  claim every at in 1..result.size {
    state.datasets.row((round, result[at - 1])) is some(earlier)
      and state.datasets.row((round, result[at])) is some(later)
      and earlier.lot <= later.lot
  }

  var datasets = state.datasets.all().under(round).to_list()
  prove every (team, _) in datasets { team.0 == round and state.datasets.row(team) is not none }
  datasets.retain(((team, dataset)) => {
    not dataset.is_withdrawn and state.seats_of(team).any(((_, seat)) => not seat.is_withdrawn)
  })

  datasets.sort_by(((_, dataset)) => dataset.lot)
  datasets.map(((team, _)) => team.1)
}

fn Exchange.add_team(edit self, state: State, number: Size, team: Str) {
  proved require @has_seats_of(state) and @teams.get(number) == team
  proved require state.datasets.row((@round, team)) is not none
  claim @has_seats_of(state) and @team_numbers.get(team) == number
  claim every other: Text {
    other == team or @team_numbers.get(other) == (old @team_numbers).get(other)
  }

  @team_numbers[team] = number
  @fixed_readers.push(0)
  for ((_, id), seat) in state.seats_of((@round, team)) {
    invariant @has_seats_of(state)

    if seat.is_withdrawn { continue }
    var obstacles: List<Obstacle?> = List.filled(@teams.size, none)
    obstacles[number] = :own_team
    @student_numbers[id] = @students.size
    @students.push(Student { name: seat.student_name, team: number, obstacles })
  }
}

fn Exchange.add_assignments(edit self, state: State, now: Moment) {
  claim @narrows(old self) and @knows_assignments(state)

  rows = state.assignments.all().under(@round).to_list()
  for at, ((_, reader, team), assignment) in rows {
    invariant @narrows(old self)
    invariant every done in 0..at { @knows_of(rows[done].0, rows[done].1) }

    // Either may have stopped taking part.
    (student, dataset) = (@student_numbers.get(reader), @team_numbers.get(team))
    if assignment.receipt is none {
      if student is some(s) and dataset is some(d) { @students[s].unopened.push(d) }
      continue
    }

    if student is some(s) and not assignment.is_extra { @students[s].opened_count += 1 }
    if dataset is some(d) {
      if deadline.counts_as_reader(state, (@round, reader, team), now) { @fixed_readers[d] += 1 }
      if student is some(s) {
        @students[s].opened.push(d)
        @students[s].bar(d, :already_received)
      }
    }
  }
}

// Keeps the authors of an opened dataset from each one that its reader is an author of. That covers
// a swap between teams, since a reader is an author for both their present team and any they left.
fn Exchange.bar_student_swaps(edit self, state: State, datasets_by: DatasetsByAuthor) {
  proved require every dataset in 0..@teams.size { @lists_authors(state, datasets_by, dataset) }
  claim @narrows(old self) and @avoids_student_swaps(state)

  work = @readers_work(state, datasets_by)
  for team, datasets in work {
    invariant every done, barred in work {
      _rest.has(done) or @keeps_authors_from(state, done, barred)
    }

    @bar_authors(state, team, datasets)
  }
}

fn Exchange.bar_authors(edit self, state: State, team: Str, datasets: Set<Size>) {
  claim @narrows(old self) and @keeps_authors_from(state, team, datasets)

  authors = state.authors((@round, team))
  for dataset in datasets {
    invariant every done in datasets {
      _rest.has(done) or every id in authors { not @allows(id, done) }
    }

    @bar_all(authors, dataset, :mutual_swap)
  }
}

// For each team, the datasets in the exchange that have an author who has opened theirs.
fn Exchange.readers_work(
  self,
  state: State,
  datasets_by: DatasetsByAuthor,
) -> Map<Text, Set<Size>> {
  proved require every dataset in 0..@teams.size { @lists_authors(state, datasets_by, dataset) }
  claim every key: AssignmentKey {
    if key.0 == @round and state.is_opened(key) { @has_readers_work(state, result, key) }
  }

  var work = Map<Text, Set<Size>>()
  rows = state.assignments.all().under(@round).to_list()
  for at, ((_, reader, team), assignment) in rows {
    invariant every done in 0..at {
      rows[done].1.receipt is none or @has_readers_work(state, work, rows[done].0)
    }

    if assignment.receipt is not none and datasets_by.get(reader) is some(datasets) {
      work.get_or_insert(team, Set()).extend(datasets)
    }
  }

  work
}

// The datasets in the exchange that each student is an author of.
type DatasetsByAuthor = Map<Text, List<Size>>

fn Exchange.datasets_by_author(self, state: State) -> DatasetsByAuthor {
  claim every dataset in 0..@teams.size { @lists_authors(state, result, dataset) }

  var datasets_by = Map<Text, List<Size>>()
  for dataset, team in @teams {
    authors = state.authors((@round, team))
    for at, id in authors {
      invariant every done in 0..dataset { @lists_authors(state, datasets_by, done) }
      invariant every done in 0..at {
        datasets_by.get(authors[done]) is some(theirs) and theirs.has(dataset)
      }

      datasets_by.get_or_insert(id, []).push(dataset)
    }
  }

  datasets_by
}

fn Exchange.bar(edit self, id: Str, dataset: Size, obstacle: Obstacle) {
  claim @narrows(old self) and not @allows(id, dataset)

  if @student_numbers.get(id) is some(student) { @students[student].bar(dataset, obstacle) }
}

// A file may be handed in again in a later round, when the teams are different.
fn Exchange.bar_known_file(edit self, state: State, dataset: Size) {
  proved require @has_seats_of(state)
  claim @narrows(old self) and @avoids_known_file(state, dataset)

  sha256 = state.latest_version((@round, @teams[dataset])).1.upload.file.sha256
  @bar_all(teammates_of(state, @round, file_authors(state, sha256)), dataset, :own_team)
  @bar_all(file_recipients(state, sha256), dataset, :already_received)
}

fn Exchange.bar_all(edit self, ids: [Text], dataset: Size, obstacle: Obstacle) {
  claim @narrows(old self) and every id in ids { not @allows(id, dataset) }

  for id in ids { @bar(id, dataset, obstacle) }
}

// The authors of every dataset, in any round, that has had these bytes as a version.
fn file_authors(state: State, sha256: Str) -> List<Text> {
  claim every id: Text { result.has(id) or state.is_not_own(id, sha256) }

  teams = Set.of(state.versions_with(sha256).map(key => (key.0, key.1)))
  prove every key: VersionKey {
    if state.file_of(key) == sha256 { teams.has((key.0, key.1)) }
  }

  var authors = List<Text>()
  for team in teams {
    invariant every done in teams {
      _rest.has(done) or every id: Text {
        if state.worked_on(done.0, id, done.1) { authors.has(id) }
      }
    }

    authors.append(state.authors(team))
  }

  authors
}

// Everyone who is on a team with one of these students in this round, including themselves.
fn teammates_of(state: State, round: Int, ids: [Text]) -> List<Text> {
  claim every id in ids {
    every mate: Text {
      if state.seats.row((round, id)) is some(seat)
          and state.seats.row((round, mate))?.team == seat.team {
        result.has(mate)
      }
    }
  }

  teams = Set.of(ids.filter_map(id => state.seats.get((round, id))?.team))
  prove every id in ids {
    if state.seats.row((round, id)) is some(seat) { teams.has(seat.team) }
  }

  var mates = List<Text>()
  for team in teams {
    invariant every done in teams {
      _rest.has(done) or every id: Text {
        if state.seats.row((round, id))?.team == done { mates.has(id) }
      }
    }

    mates.append(state.members((round, team)))
  }

  mates
}

// Everyone who has opened these bytes in any round, whether or not they count as a reader.
fn file_recipients(state: State, sha256: Str) -> List<Text> {
  claim every id: Text { result.has(id) or state.is_not_received(id, sha256) }

  state.assignments.all_by(it => it.received).under(sha256).keys().map(key => key.1)
}

// A round in which nothing was opened doesn't count, so a false start doesn't clear the record.
// A closed round has only opened assignments.
fn recent_rounds(state: State, round: Int, count: Size) -> List<Int> {
  earlier = state.rounds.all().before(round).keys()
  copy earlier.filter(number => state.assignments.count_under(number) > 0).last_items(count)
}

// Keeps each student from any dataset that has an author whose data they opened in that round.
fn Exchange.bar_pairings(edit self, state: State, earlier: Int, datasets_by: DatasetsByAuthor) {
  claim @narrows(old self)

  var successors = Map<Text, Set<Size>>()  // the datasets that share an author with each old one
  for (team, id) in state.authors_in_round(earlier) {
    if datasets_by.get(id) is some(datasets) {
      successors.get_or_insert(team, Set()).extend(datasets)
    }
  }

  for (_, reader, team) in state.assignments.all().under(earlier).keys() {
    student = @student_numbers.get(reader) else continue
    datasets = successors.get(team) else continue
    for dataset in datasets { @students[student].bar(dataset, :recent_pairing) }
  }
}

// The same in numbers, for the planner.
pub fn Exchange.problem(self) -> Problem {
  readers = @students.map(student => Reader {
    team: student.team,
    room: max(@settings.reads_per_student - student.opened_count, 0),
    allowed: student.obstacles.map(obstacle => obstacle is none),
    holds: student.unopened,
  })

  Problem { readers, fixed_readers: @fixed_readers, readers_wanted: @settings.readers_wanted }
}
