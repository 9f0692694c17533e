// Why saving the planner's answer leaves every unopened assignment safe to open.
part of balance

// This row is as it should be once `hands` has been saved.
spec fn is_saved(
  before: State,
  after: State,
  exchange: Exchange,
  hands: [List<Size>],
  key: AssignmentKey,
) -> Bool {
  (was, now) = (before.assignments.row(key), after.assignments.row(key))
  if key.0 != exchange.round or was?.receipt is not none { return identical(now, was) }
  assignment = now else return true
  assignment.receipt is none
    and exchange.is_planned(hands, key.1, key.2)
    and before.is_seated_author(key.0, key.1, assignment.reader_team)
}

// `after` is what `rebalance` has made of `before`, once it has saved these hands.
spec fn is_rebalanced(
  before: State,
  after: State,
  exchange: Exchange,
  hands: [List<Size>],
) -> Bool {
  before.is_valid_outside(exchange.round)
    and before.rounds.row(exchange.round)?.phase == :exchanging
    and exchange.has_seats_of(before)
    and exchange.numbers_each_team()
    and exchange.avoids_student_swaps(before)
    and (every dataset in 0..exchange.teams.size { exchange.avoids_known_file(before, dataset) })
    and exchange.accepts(hands)
    and identical(after.rounds, before.rounds)
    and identical(after.seats, before.seats)
    and identical(after.departures, before.departures)
    and identical(after.datasets, before.datasets)
    and identical(after.versions, before.versions)
    and every key: AssignmentKey { is_saved(before, after, exchange, hands, key) }
}

proof fn stays_ready(
  before: State,
  after: State,
  exchange: Exchange,
  hands: [List<Size>],
  key: AssignmentKey,
) {
  require is_rebalanced(before, after, exchange, hands)
  claim if after.is_waiting(key) { after.is_ready(key) }

  prove if after.is_waiting(key) { before.is_safe_to_open(key) }
}

proof fn saves_no_recorded_swap(
  before: State,
  after: State,
  exchange: Exchange,
  hands: [List<Size>],
  one: AssignmentKey,
  other: AssignmentKey,
) {
  require is_rebalanced(before, after, exchange, hands)
  claim if one.0 == other.0 and after.assignments.row(one)?.reader_team == other.2 {
    after.assignments.row(other)?.reader_team != one.2
  }

  if one.0 == exchange.round and after.is_waiting(one) {
    is_numbered(before, after, exchange, hands, one)
  }
}

proof fn saves_no_present_swap(
  before: State,
  after: State,
  exchange: Exchange,
  hands: [List<Size>],
  one: AssignmentKey,
  other: AssignmentKey,
) {
  require is_rebalanced(before, after, exchange, hands)
  claim not after.is_present_swap(one, other)

  if one.0 == exchange.round and after.is_waiting(one) {
    is_numbered(before, after, exchange, hands, one)
  }
}

// An unopened assignment is one that the planner made, between two different teams.
proof fn is_numbered(
  before: State,
  after: State,
  exchange: Exchange,
  hands: [List<Size>],
  key: AssignmentKey,
) {
  require is_rebalanced(before, after, exchange, hands)
    and key.0 == exchange.round
    and after.is_waiting(key)
  claim exchange.student_numbers.get(key.1) is some(number)
    and exchange.students.get(number) is some(student)
    and after.assignments.row(key) is some(assignment)
    and exchange.team_numbers.get(assignment.reader_team) == student.team
    and exchange.team_numbers.get(key.2) is some(dataset)
    and hands[number].has(dataset)
    and dataset != student.team

  prove before.is_safe_to_open(key)
}

proof fn saving_makes_valid(before: State, after: State, exchange: Exchange, hands: [List<Size>]) {
  require is_rebalanced(before, after, exchange, hands)
  claim after.is_valid()

  prove every key: AssignmentKey {
    if after.is_waiting(key) { after.is_ready(key) }
  } by {
    stays_ready(before, after, exchange, hands, key)
  }

  prove every one: AssignmentKey {
    every other: AssignmentKey {
      if one.0 == other.0 and after.assignments.row(one)?.reader_team == other.2 {
        after.assignments.row(other)?.reader_team != one.2
      }
    }
  } by {
    saves_no_recorded_swap(before, after, exchange, hands, one, other)
  }

  prove every one: AssignmentKey {
    every other: AssignmentKey { not after.is_present_swap(one, other) }
  } by {
    saves_no_present_swap(before, after, exchange, hands, one, other)
  }
}
