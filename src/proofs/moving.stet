// Why seating a request's students one by one keeps the rules about seats, which compare only the
// start of a change with its end.
part of teams

// These students are on the team, and nobody else's seat has changed. Any who left a team that has
// handed in are recorded as its authors, and it still has a student.
spec fn is_only_reseated(before: State, after: State, team: TeamKey, students: [Text]) -> Bool {
  identical(after.datasets, before.datasets)
    and (every student in students { after.seats.row((team.0, student))?.team == team.1 })
    and (every key: SeatKey {
      identical(after.seats.row(key), before.seats.row(key))
        or (key.0 == team.0 and students.has(key.1))
    })
    and (every key: DepartureKey {
      before.departures.row(key) is none or after.departures.row(key) is not none
    })
    and (every key: SeatKey {
      if before.seats.row(key) is some(seat)
          and before.datasets.row((key.0, seat.team)) is not none {
        after.seats.row(key)?.team == seat.team
          or (after.departures.row((key.0, seat.team, key.1)) is not none
            and has_student(after, (key.0, seat.team)))
      }
    })
    and every other: TeamKey {
      if before.datasets.row(other) is not none and has_student(before, other) {
        has_student(after, other)
      }
    }
}

spec fn has_student(state: State, team: TeamKey) -> Bool {
  state.seats.rows_with(it => it.team, team).size() > 0
}

proof fn reseating_goes_on(
  first: State,
  before: State,
  after: State,
  team: TeamKey,
  done: [Text],
  student: Text,
) {
  require is_only_reseated(first, before, team, done)
    and is_only_reseated(before, after, team, [student])
  claim is_only_reseated(first, after, team, done + [student])
}
