// Rearranges a round's unopened assignments, by asking the planner and saving its answer.
import codec
import ./dropped
import ./exchange { Exchange }
import ./planner
import ./state { Assignment, AssignmentKey, State }

part proofs/saving

// Call this in each change that affects who may read what.
pub fn rebalance(edit state: State, number: Int, now: Moment) {
  claim if (old state).is_valid_outside(number) { state.is_valid() }
  claim state.is_rearranged(old state)

  var round = state.rounds.get(number) else panic("a round that doesn't exist can't be rebalanced")
  if round.phase is not :exchanging { return }

  exchange = Exchange(state, number, round.settings, now)
  arranged = planner.arrange(exchange.problem())
  spec before = state
  prove exchange.accepts(arranged.hands)
  save(edit state, exchange, arranged.hands)
  prove if before.is_valid_outside(number) { state.is_valid() } by {
    saving_makes_valid(before, state, exchange, arranged.hands)
  }

  dropped.clear_for_returning_students(edit state, exchange)
  round.is_best_possible = arranged.is_best_possible
  round.balanced_at = now
  state.rounds.put(number, round)
}

// A new assignment takes the name of one that its reader lost. So their links keep working, and
// they can't tell from a change of name that they now read the team that came late.
fn save(edit state: State, exchange: Exchange, hands: [List<Size>]) {
  proved require exchange.has_seats_of(state) and exchange.numbers_each_team()
  proved require exchange.knows_assignments(state) and exchange.accepts(hands)
  claim every key: AssignmentKey { is_saved(old state, state, exchange, hands, key) }

  var freed_names = Map<Text, List<Text>>()
  rows = state.assignments.all().under(exchange.round).to_list()
  for at, (key, assignment) in rows {
    invariant every each: AssignmentKey {
      is_saved(old state, state, exchange, hands, each)
        or (identical(state.assignments.row(each), (old state).assignments.row(each))
          and any later in at..rows.size { rows[later].0 == each })
    }

    if assignment.receipt is not none { continue }
    (_, reader, team) = key
    if exchange.student_numbers.get(reader) is some(student)
        and exchange.team_numbers.get(team) is some(dataset)
        and hands[student].has(dataset) {
      reader_team = exchange.teams[exchange.students[student].team]  // They may have been moved.
      if reader_team != assignment.reader_team {
        state.assignments.put(key, Assignment { ..assignment, reader_team })
      }
    } else {
      state.assignments.remove(key)
      freed_names.get_or_insert(reader, []).push(assignment.name)
    }
  }

  for id, number in exchange.student_numbers {
    invariant every key: AssignmentKey { is_saved(old state, state, exchange, hands, key) }

    invariant every key: AssignmentKey {
      if _rest.has(key.1) and state.assignments.row(key) is not none {
        (old state).assignments.row(key) is not none
      }
    }

    student = exchange.students[number]
    spec earlier = state
    for at, dataset in hands[number] {
      invariant every key: AssignmentKey {
        if state.assignments.row(key) is not none and earlier.assignments.row(key) is none {
          key.1 == id and any done in 0..at { exchange.teams.get(hands[number][done]) == key.2 }
        }
      }

      invariant every key: AssignmentKey { is_saved(old state, state, exchange, hands, key) }

      if student.unopened.has(dataset) { continue }
      name = freed_names.get_or_insert(id, []).pop() else neutral_name()
      assignment = Assignment { name, reader_team: exchange.teams[student.team] }
      assign(edit state, (exchange.round, id, exchange.teams[dataset]), assignment)
    }
  }
}

// `insert` would panic on a reader who has this dataset already, and so refuse a valid request.
fn assign(edit state: State, key: AssignmentKey, take assignment: Assignment) {
  proved require state.assignments.row(key) is none

  state.assignments.insert(key, assignment)
}

// This isn't `tx.new_id()`, which would show when the assignment was made.
pub fn neutral_name() -> Text { "dataset-{codec.hex(Random.bytes(8))}" }
