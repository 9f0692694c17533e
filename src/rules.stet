// The rules that every change has to pass, each in a function of its own. They judge the rows that
// a change leaves, and don't ask exchange.stet, so they would catch an obstacle that it had missed.
part of state

pub State is saved_state.Stored {
  keeps_members = true
  keeps_files = true

  // This runs after every change. If a rule is broken, nothing is saved, and the log names the
  // first such rule. It's also proved that no route can break one.
  fn rules(before: State, after: State, edit tx: Tx) {
    // A new table won't compile until it's listed here, so that its rules aren't forgotten.
    State {
      rounds: _,
      seats: _,
      departures: _,
      datasets: _,
      versions: _,
      assignments: _,
      checks: _,
      dropped_at_withdrawal: _,
      teacher_passwords: _,
    } = after

    one_at_a_time = runs_one_round_at_a_time(before, after)
    tx.guard_rule("only the latest round is open, and a closed one stays closed", one_at_a_time)

    authors_stay = tx.keeps_rule(
      "whoever leaves a team that has handed in stays its author",
      keeps_authors(before, after),
    )
    proved require authors_stay

    teams_stay =
      tx.keeps_rule("a team that has handed in keeps a student", empties_no_team(before, after))
    proved require teams_stay

    datasets_stay =
      tx.keeps_rule("a team that has handed in has a dataset", keeps_datasets(before, after))
    proved require datasets_stay

    versions_stay = tx.keeps_rule("a version never changes", keeps_versions(before, after))
    proved require versions_stay

    from_other_teams = assigns_between_teams(before, after)
    tx.guard_rule("a reader is on another team, which has handed in", from_other_teams)

    no_recorded_swap = makes_no_recorded_swap(before, after)
    tx.guard_rule("no two teams read each other", no_recorded_swap)

    no_present_swap = makes_no_present_swap(before, after)
    tx.guard_rule("as the teams are now, none reads itself or its reader", no_present_swap)

    no_student_swap = opens_no_student_swap(before, after)
    tx.guard_rule("nobody opens the work of someone who has opened theirs", no_student_swap)

    opened_stay = tx.keeps_rule("an opened assignment never changes", keeps_opened(before, after))
    proved require opened_stay

    true_receipts = tx.keeps_rule(
      "a receipt names a stored version of that team's dataset",
      writes_true_receipts(before, after),
    )
    proved require true_receipts

    never_own_file = gives_no_own_file(before, after)
    tx.guard_rule("nobody receives a file that a team of theirs handed in", never_own_file)

    never_teammates_file = gives_no_teammates_file(before, after)
    tx.guard_rule("nobody receives the work of someone on their team", never_teammates_file)

    never_twice = gives_no_file_twice(before, after)
    tx.guard_rule("nobody receives the same file twice", never_twice)

    right_version = tx.keeps_rule(
      "a check is of the version that its reader received",
      attaches_checks_to_receipts(before, after),
    )
    proved require right_version

    checks_stay = tx.keeps_rule("a check never changes", keeps_checks(before, after))
    proved require checks_stay

    // A rule that uses `guard_rule` depends on what earlier changes saved, so it's proved from
    // `State.is_valid`.
    if not tx.skips_proof {
      proved require if before.is_valid() { after.is_valid() }
      proved require if before.is_valid() { one_at_a_time }
      proved require if before.is_valid() { from_other_teams }
      proof reverse_links_are_empty(after)
      proved require if before.is_valid() { no_recorded_swap }
      proved require if before.is_valid() { no_present_swap }
      proved require if before.is_valid() { no_student_swap }
      proved require if before.is_valid() { never_own_file }
      proved require if before.is_valid() { never_teammates_file }
      proved require if before.is_valid() { never_twice }
    }
  }
}

// Earlier rounds are then fixed history, which a hand-out can rely on.
fn runs_one_round_at_a_time(before: State, after: State) -> Bool {
  after.rounds.all_changes(before.rounds, (number, was, _) => match was {
    some(round) => round.phase is not :closed
    none => number == 1 or after.rounds.get(number - 1)?.phase == :closed
  })
}

// Otherwise a student could move away from their own file, and then be handed it.
fn keeps_authors(before: State, after: State) -> Bool {
  after.departures.all_old_rows(before.departures, _ => false)
    and after.seats.all_changes(before.seats, ((round, student), was, now) => {
      seat = was else return true
      now?.team == seat.team
        or not before.datasets.has((round, seat.team))
        or (now is not none and after.departures.has((round, seat.team, student)))
    })
}

fn empties_no_team(before: State, after: State) -> Bool {
  after.seats.all_changes(before.seats, ((round, _), was, now) => {
    team: TeamKey = (round, was?.team else return true)
    now?.team == team.1
      or not after.datasets.has(team)
      or after.seats.count_by(it => it.team, team) > 0
  })
}

// `keeps_authors` and `empties_no_team` know by its dataset's row that a team has handed in.
fn keeps_datasets(before: State, after: State) -> Bool {
  after.datasets.all_changes(before.datasets, (_, _, now) => now is not none)
    and after.versions.all_changes(before.versions, ((round, team, _), _, _) => {
      after.datasets.has((round, team))
    })
}

fn keeps_versions(before: State, after: State) -> Bool {
  after.versions.all_old_rows(before.versions, _ => false)
}

fn assigns_between_teams(before: State, after: State) -> Bool {
  after.assignments.all_changes(before.assignments, ((round, reader, team), _, now) => {
    assignment = now else return true
    after.seats.get((round, reader))?.team == assignment.reader_team
      and assignment.reader_team != team
      and after.datasets.has((round, assignment.reader_team))
  })
}

// This goes by the team that each reader was on when they opened their assignment.
fn makes_no_recorded_swap(before: State, after: State) -> Bool {
  after.assignments.all_changes(before.assignments, ((round, _, team), _, now) => {
    assignment = now else return true
    after.assignments.count_by(it => it.link, (round, team, assignment.reader_team)) == 0
  })
}

// This has a student's reading move with them to a new team.
fn makes_no_present_swap(before: State, after: State) -> Bool {
  claim if after.is_valid() { result }

  assigned = after.assignments.all_changes(before.assignments, (key, _, now) => {
    // This is slow with large teams, and until someone has moved, the recorded teams are the same.
    now is none or after.departures.count_under(key.0) == 0 or after.is_in_no_present_swap(key)
  })

  assigned and after.seats.all_changes(before.seats, (key, was, now) => {
    was?.team == now?.team
      or after.assignments.all().under(key).keys().all(each => after.is_in_no_present_swap(each))
  })
}

// Nobody who is now on the team that's read has been given the reader's present team's dataset.
fn State.is_in_no_present_swap(self, key: AssignmentKey) -> Bool {
  claim if @is_valid() and @assignments.row(key) is not none { result }

  (round, reader, team) = key
  @seats.get((round, reader)) is some(seat) and @readings(round, team, seat.team).is_empty()
}

// A moved student is an author for more than one team, so two students can swap when no teams do.
fn opens_no_student_swap(before: State, after: State) -> Bool {
  claim if after.has_opened_impartially(before) { result }

  after.assignments.all_changes(before.assignments, (key, _, now) => {
    now?.receipt is none
      or after.student_swaps_with(key).all(other => after.assignments.get(other)?.receipt is none)
  })
}

fn keeps_opened(before: State, after: State) -> Bool {
  after.assignments.all_old_rows(before.assignments, assignment => assignment.receipt is none)
}

fn writes_true_receipts(before: State, after: State) -> Bool {
  after.assignments.all_changes(before.assignments, ((round, _, team), _, now) => {
    receipt = now?.receipt else return true
    after.versions.get((round, team, receipt.version))?.upload.file.sha256 == receipt.sha256
  })
}

// This goes by the bytes, since a file can come back in a later round. `gives_no_teammates_file`
// covers it, as a reader is on their own team, but that shares `State.authors` with the obstacles.
// This reads the rows itself, so that the spec's first promise doesn't rest on that lookup.
fn gives_no_own_file(before: State, after: State) -> Bool {
  claim if after.has_opened_impartially(before) { result }

  after.assignments.all_changes(before.assignments, ((_, reader, _), _, now) => {
    receipt = now?.receipt else return true
    after.versions_with(receipt.sha256).all(((round, team, _)) => {
      after.seats.get((round, reader))?.team != team
        and not after.departures.has((round, team, reader))
    })
  })
}

fn gives_no_teammates_file(before: State, after: State) -> Bool {
  claim if after.has_opened_impartially(before) { result }

  after.assignments.all_changes(before.assignments, ((round, reader, _), _, now) => {
    receipt = now?.receipt else return true
    seat = after.seats.get((round, reader)) else return true
    after.versions_with(receipt.sha256).all(key => {
      after.authors((key.0, key.1)).all(id => after.seats.get((round, id))?.team != seat.team)
    })
  })
}

fn gives_no_file_twice(before: State, after: State) -> Bool {
  claim if after.has_opened_fairly(before) { result }

  after.assignments.all_changes(before.assignments, ((_, reader, _), _, now) => {
    receipt = now?.receipt else return true
    after.assignments.count_by(it => it.received, (receipt.sha256, reader)) == 1
  })
}

fn attaches_checks_to_receipts(before: State, after: State) -> Bool {
  after.checks.all_changes(before.checks, (_, _, now) => {
    check = now else return true
    after.assignments.get(check.assignment)?.receipt?.version == check.version
  })
}

fn keeps_checks(before: State, after: State) -> Bool {
  after.checks.all_old_rows(before.checks, _ => false)
}
