// The teacher's view of a round: who reads what, and where the constraints left a gap. It's the
// only reply that names both ends of an assignment.
import error
import json { Json }
import server/http { Request, Staff }
import server/verbs { Verbs }
import ./deadline { Status }
import ./exchange { Exchange, Obstacle }
import ./lapses
import ./state { database, Phase, Round, Settings, State, TeamKey }

pub fn add_routes(edit router: http.Router<Text>) {
  router.write("GET /rounds/:round/report", show)
}

pub data Report is Json {
  phase: Phase,
  is_best_possible: Bool,
  short_datasets: List<ShortDataset>,
  short_students: List<ShortStudent>,
  unread_datasets: List<Text>,  // the teams whose present file has no reader
  teams: List<TeamReport>,
}

// `why_not` counts the students who aren't among its readers, by what's in their way.
pub data ShortDataset { team: Text, readers: Int, wanted: Int, why_not: Map<Text, Int> }
pub data ShortStudent { student: Text, datasets: Int, wanted: Int }
pub type DatasetStatus = missing | handed_in | withdrawn

pub data TeamReport {
  team: Text,
  dataset: DatasetStatus = :missing,
  latest_version: Int? = none,
  students: List<Text> = [],
  withdrawn_students: List<Text> = [],
  readers: List<ReaderReport> = [],
}

pub data ReaderReport {
  student: Text,
  assignment: Text,
  opened_version: Int?,
  checks: List<Text>,
  status: Status,
  is_extra: Bool,
  is_counted: Bool,  // false if they withdrew or lapsed without sending a check
}

fn show(teacher: Staff<Text>, request: Request, round: Int) -> Report {
  now = lapses.save_catch_up(teacher)
  database.read(request, state => report(state, round, now))
}

pub fn report(state: State, number: Int, now: Moment) -> Report {
  claim if succeeds { state.rounds.row(number)?.phase == result.phase }

  // Once the round has started, a dataset is reported as short exactly when it is.
  claim if succeeds and result.phase is not :collecting {
    every team in result.teams {
      if team.dataset is :handed_in and deadline.is_short(state, (number, team.team), now) {
        any short in result.short_datasets { short.team == team.team }
      }
    }
  }

  claim if succeeds {
    every short in result.short_datasets { deadline.is_short(state, (number, short.team), now) }
  }

  // Nor does a reader of a file that has been replaced hide that the present one has none.
  claim if succeeds and result.phase is not :collecting {
    every team in result.teams {
      if team.dataset is :handed_in and deadline.is_unread(state, (number, team.team), now) {
        result.unread_datasets.has(team.team)
      }
    }
  }

  claim if succeeds {
    every team in result.unread_datasets { deadline.is_unread(state, (number, team), now) }
  }

  round = error.found(state.rounds.get(number))
  exchange = Exchange(state, number, round.settings, now)
  teams = team_reports(state, number, exchange, now)
  Report {
    phase: round.phase,
    is_best_possible: round.is_best_possible,
    short_datasets: short_datasets(state, number, teams, exchange, now),
    short_students: if round.phase is :exchanging {
      short_students(exchange, round.settings)
    } else {
      []
    },
    unread_datasets: if round.phase is :collecting {
      []
    } else {
      unread_datasets(state, number, teams, now)
    },
    teams,
  }
}

fn team_reports(state: State, round: Int, exchange: Exchange, now: Moment) -> List<TeamReport> {
  var teams = Map<Text, TeamReport>()
  for seat in state.seats.all().under(round).values().sorted_by(seat => seat.student_name[..]) {
    edit team = teams.get_or_insert(seat.team, TeamReport { team: seat.team })
    edit names = if seat.is_withdrawn { team.withdrawn_students } else { team.students }
    names.push(seat.student_name)
  }

  for ((_, name), dataset) in state.datasets.all().under(round).to_list() {
    edit team = teams.get(name) else panic("a dataset has no team")
    team.dataset = if exchange.number_of(name) is none { :withdrawn } else { :handed_in }
    team.latest_version = dataset.latest_version
  }

  for (key, assignment) in state.assignments.all().under(round).to_list() {
    (_, reader, name) = key
    seat = state.seats.get((round, reader)) else panic("a reader has no seat")
    edit team = teams.get(name) else panic("an assignment has no team")
    team.readers.push(ReaderReport {
      student: seat.student_name,
      assignment: assignment.name,
      opened_version: assignment.receipt?.version,
      checks: state.checks_of(key).map(((id, _)) => id),
      status: deadline.status(state, key, now),
      is_extra: assignment.is_extra,
      is_counted: deadline.counts_as_reader(state, key, now),
    })
  }

  teams.values().sorted_by(team => team.team[..])
}

// The counts come from the saved assignments, and not from the planner. A closed round still shows
// what went unread, though nothing is in anyone's way any more.
fn short_datasets(
  state: State,
  round: Int,
  teams: [TeamReport],
  exchange: Exchange,
  now: Moment,
) -> List<ShortDataset> {
  Round { settings, phase, .. } = state.rounds.get(round) else panic("the round was found before")
  if phase is :collecting { return [] }
  teams.filter_map(team => {
    if team.dataset is not :handed_in { return none }
    dataset = exchange.number_of(team.team) else panic("a dataset that's handed in has a number")
    readers = deadline.reader_count(state, (round, team.team), now)
    if readers >= settings.readers_wanted { return none }
    why_not = if phase is :closed {
      Map<Text, Int>()
    } else {
      reasons(exchange, dataset, team.readers)
    }

    ShortDataset { team: team.team, readers, wanted: settings.readers_wanted, why_not }
  })
}

fn unread_datasets(state: State, round: Int, teams: [TeamReport], now: Moment) -> List<Text> {
  teams.filter_map(team => {
    if team.dataset is not :handed_in { return none }
    if has_reader_of_present_file(state, (round, team.team), now) { none } else { team.team }
  })
}

// An unopened assignment will get the present file.
fn has_reader_of_present_file(state: State, team: TeamKey, now: Moment) -> Bool {
  claim if state.rounds.row(team.0) is not none { result != deadline.is_unread(state, team, now) }

  sha256 = state.latest_version(team).1.upload.file.sha256
  deadline.readers(state, team, now).any(key => {
    receipt = state.assignments.get(key)?.receipt else return true
    receipt.sha256 == sha256
  })
}

fn reasons(exchange: Exchange, dataset: Size, readers: [ReaderReport]) -> Map<Text, Int> {
  counted = Set.of(readers.filter(reader => reader.is_counted).map(reader => reader.student))

  // A swap with an unopened assignment isn't an obstacle, since the planner could move that.
  on_team = exchange.students.filter(student => student.team == dataset)
  unopened_by_team = Set.of(on_team.flat_map(student => student.unopened))
  var counts = Map<Text, Int>()
  for student in exchange.students {
    if counted.has(student.name) { continue }
    counts.increment(match student.obstacles[dataset] {
      _ if student.opened.has(dataset) or student.unopened.has(dataset) => "no_check"
      some(obstacle) => obstacle.name
      none if unopened_by_team.has(student.team) => Obstacle.mutual_swap.name
      none if student.unopened.is_empty() => "opened_their_share"
      none => "needed_elsewhere"
    })
  }

  counts
}

fn short_students(exchange: Exchange, settings: Settings) -> List<ShortStudent> {
  all = exchange.students.map(student => ShortStudent {
    student: student.name,
    datasets: student.opened_count + student.unopened.size,
    wanted: settings.reads_per_student,
  })

  all.filter(each => each.datasets < each.wanted).sorted_by(each => each.student[..])
}
