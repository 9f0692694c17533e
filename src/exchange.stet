// Turns a round's rows into a problem for the planner, and saves its answer.
import codec
import ./plan { Problem, Reader }
import ./planner
import ./state { Assignment, Settings, State }

// Why a student may not be given a dataset, whatever else is rearranged.
pub type Obstacle = own_team | already_received | mutual_swap | recent_pairing

pub data Student {
  id: Text,
  name: Text,
  team: Size,
  opened_count: Size = 0,  // This includes datasets that have since been withdrawn.
  opened: List<Size> = [],
  unopened: List<Size> = [],
  obstacles: List<Obstacle?>,  // for each dataset
}

// The first obstacle that's found is the one that the teacher is told.
fn Student.bar(edit self, dataset: Size, obstacle: Obstacle) {
  if @obstacles[dataset] is none { @obstacles[dataset] = obstacle }
}

// Who takes part in a round now. Only a team that has a dataset to give gets any to read. A team's
// number is its position in `teams`.
pub type Exchange {
  round: Int,
  settings: Settings,
  pub readonly teams: List<Text>,
  team_numbers: Map<Text, Size>,
  pub readonly students: List<Student> = [],
  student_numbers: Map<Text, Size> = Map(),
  fixed_readers: List<Size> = [],  // for each dataset, its readers who have opened it
}

pub fn Exchange.new(state: State, round: Int, settings: Settings) -> Exchange {
  teams = teams_taking_part(state, round)
  var exchange = Exchange { round, settings, teams, team_numbers: Map() }
  for number, team in teams { exchange.add_team(state, number, team) }
  for dataset in 0..teams.size { exchange.bar_known_file(state, dataset) }
  exchange.add_assignments(state)
  for earlier in recent_rounds(state, round, settings.recent_rounds) {
    exchange.bar_pairings(state, earlier)
  }

  exchange
}

pub fn Exchange.number_of(self, team: Str) -> Size? { @team_numbers.get(team) }

fn teams_taking_part(state: State, round: Int) -> List<Text> {
  var datasets = state.datasets.all().under(round).to_list()
  datasets.retain(((team, dataset)) => {
    not dataset.is_withdrawn and state.seats_of(team).any(((_, seat)) => not seat.is_withdrawn)
  })

  datasets.sort_by(((_, dataset)) => dataset.lot)
  datasets.map(((team, _)) => team.1)
}

fn Exchange.add_team(edit self, state: State, number: Size, team: Str) {
  @team_numbers[team] = number
  @fixed_readers.push(0)
  for ((_, id), seat) in state.seats_of((@round, team)) {
    if seat.is_withdrawn { continue }
    var obstacles: List<Obstacle?> = List.filled(@teams.size, none)
    obstacles[number] = :own_team
    @student_numbers[id] = @students.size
    @students.push(Student { id, name: seat.student_name, team: number, obstacles })
  }
}

fn Exchange.add_assignments(edit self, state: State) {
  var fixed_links = Set<(Size, Size)>()
  for ((_, reader, team), assignment) in state.assignments.all().under(@round).to_list() {
    // Either may have stopped taking part.
    (student, dataset) = (@student_numbers.get(reader), @team_numbers.get(team))
    if assignment.receipt is none {
      if student is some(s) and dataset is some(d) { @students[s].unopened.push(d) }
      continue
    }

    if student is some(s) { @students[s].opened_count += 1 }
    if dataset is some(d) {
      if state.counts_as_reader((@round, reader, team)) { @fixed_readers[d] += 1 }
      if student is some(s) {
        @students[s].opened.push(d)
        @students[s].bar(d, :already_received)
      }

      if @team_numbers.get(assignment.reader_team) is some(t) { fixed_links.add((t, d)) }
    }
  }

  for (reading, read_team) in fixed_links {
    for edit student in @students {
      if student.team == read_team { student.bar(reading, :mutual_swap) }
    }
  }
}

fn Exchange.bar(edit self, id: Str, dataset: Size, obstacle: Obstacle) {
  if @student_numbers.get(id) is some(student) { @students[student].bar(dataset, obstacle) }
}

// A file may be handed in again in a later round, when the teams are different.
fn Exchange.bar_known_file(edit self, state: State, dataset: Size) {
  sha256 = state.latest_version((@round, @teams[dataset])).1.upload.file.sha256
  for (round, team) in Set.of(state.versions_with(sha256).map(key => (key.0, key.1))) {
    for ((_, author), _) in state.seats_of((round, team)) { @bar(author, dataset, :own_team) }
  }

  for (_, reader, _) in state.assignments.all_by(it => it.received).under(sha256).keys() {
    @bar(reader, dataset, :already_received)
  }
}

// A round in which nothing was opened doesn't count, so a false start doesn't clear the record.
// A closed round has only opened assignments.
fn recent_rounds(state: State, round: Int, count: Size) -> List<Int> {
  earlier = state.rounds.all().before(round).keys()
  copy earlier.filter(number => state.assignments.count_under(number) > 0).last_items(count)
}

// Keeps each student from any team that has someone whose data they opened in that round.
fn Exchange.bar_pairings(edit self, state: State, earlier: Int) {
  var teams_now = Map<Text, Set<Size>>()  // where each of that round's teams has gone
  for ((_, id), seat) in state.seats.all().under(earlier).to_list() {
    if state.seats.get((@round, id)) is some(now) and @team_numbers.get(now.team) is some(team) {
      _ = teams_now.get_or_insert(seat.team, Set()).add(team)
    }
  }

  for (_, reader, team) in state.assignments.all().under(earlier).keys() {
    student = @student_numbers.get(reader) else continue
    datasets = teams_now.get(team) else continue
    for dataset in datasets { @students[student].bar(dataset, :recent_pairing) }
  }
}

fn Exchange.problem(self) -> Problem {
  readers = @students.map(student => Reader {
    team: student.team,
    room: max(@settings.reads_per_student - student.opened_count, 0),
    allowed: student.obstacles.map(obstacle => obstacle is none),
    holds: student.unopened,
  })

  Problem { readers, fixed_readers: @fixed_readers, readers_wanted: @settings.readers_wanted }
}

// Call this in each change that affects who may read what.
pub fn rebalance(edit state: State, number: Int) {
  var round = state.rounds.get(number) else panic("a round that doesn't exist can't be rebalanced")
  if round.phase is not :exchanging { return }

  exchange = Exchange(state, number, round.settings)
  arranged = planner.arrange(exchange.problem())
  save(edit state, exchange, arranged.hands)
  round.is_best_possible = arranged.is_best_possible
  state.rounds.put(number, round)
}

// A new assignment takes the name of one that its reader lost. So their links keep working, and
// they can't tell from a change of name that they now read the team that came late.
fn save(edit state: State, exchange: Exchange, hands: [List<Size>]) {
  var freed_names = Map<Text, List<Text>>()
  for (key, assignment) in state.assignments.all().under(exchange.round).to_list() {
    if assignment.receipt is not none { continue }
    (_, reader, team) = key
    is_kept = exchange.student_numbers.get(reader) is some(student)
      and exchange.team_numbers.get(team) is some(dataset)
      and hands[student].has(dataset)

    if not is_kept {
      state.assignments.remove(key)
      freed_names.get_or_insert(reader, []).push(assignment.name)
    }
  }

  for number, student in exchange.students {
    for dataset in hands[number].filter(held => not student.unopened.has(held)) {
      name = freed_names.get_or_insert(student.id, []).pop() else neutral_name()
      assignment = Assignment { name, reader_team: exchange.teams[student.team] }
      state.assignments.insert((exchange.round, student.id, exchange.teams[dataset]), assignment)
    }
  }
}

// This isn't `tx.new_id()`, which would show when the assignment was made.
fn neutral_name() -> Text { "dataset-{codec.hex(Random.bytes(8))}" }
