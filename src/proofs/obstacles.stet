// The terms in which exchange.stet claims that it has found the obstacles that the rules need.
part of exchange

// Nothing found so far keeps this student from this dataset.
spec fn Exchange.allows(self, id: Text, dataset: Int) -> Bool {
  @student_numbers.get(id) is some(number)
    and @students.get(number) is some(student)
    and student.obstacles.get(dataset) == some(none)
}

// Each student's number leads to a record that has their team, and a place for each dataset.
spec fn Exchange.has_seats_of(self, state: State) -> Bool {
  (every team, number in @team_numbers { @teams.get(number) == team })
    and every id, number in @student_numbers {
      @students.get(number) is some(student)
        and student.obstacles.size == @teams.size
        and @teams.get(student.team) is some(team)
        and state.is_author(@round, id, team)
    }
}

// Everyone who may be given this dataset could safely open it.
spec fn Exchange.is_safe(self, state: State, dataset: Int) -> Bool {
  @teams.get(dataset) is some(team) and every id: Text {
    if @allows(id, dataset) { state.is_safe_to_open((@round, id, team)) }
  }
}

spec fn Exchange.numbers_each_team(self) -> Bool {
  every number, team in @teams { @team_numbers.get(team) == number }
}

// Nobody may be given the work of a student who has opened theirs.
spec fn Exchange.avoids_opened_swaps(self, state: State) -> Bool {
  every dataset, team in @teams {
    every id: Text {
      if @allows(id, dataset) { state.is_unreciprocated((@round, id, team)) }
    }
  }
}

// The student's record has this assignment: as one that they hold, or else as an obstacle. So they
// aren't given a later version of a dataset that they've opened.
spec fn Exchange.knows_of(self, key: AssignmentKey, assignment: Assignment) -> Bool {
  dataset = @team_numbers.get(key.2) else return true
  number = @student_numbers.get(key.1) else return true
  student = @students.get(number) else return false
  if assignment.receipt is none {
    student.unopened.has(dataset)
  } else {
    not @allows(key.1, dataset)
  }
}

spec fn Exchange.knows_assignments(self, state: State) -> Bool {
  every key: AssignmentKey {
    if key.0 == @round and state.assignments.row(key) is some(assignment) {
      @knows_of(key, assignment)
    }
  }
}

// The same people take part as in `earlier`, and none of its obstacles has been lifted.
spec fn Exchange.narrows(self, earlier: Exchange) -> Bool {
  @round == earlier.round
    and @teams == earlier.teams
    and identical(@team_numbers, earlier.team_numbers)
    and identical(@student_numbers, earlier.student_numbers)
    and @students.size == earlier.students.size
    and every number, student in @students { student.narrows(earlier.students[number]) }
}

spec fn Student.narrows(self, earlier: Student) -> Bool {
  @team == earlier.team
    and (every dataset in earlier.unopened { @unopened.has(dataset) })
    and @obstacles.size == earlier.obstacles.size
    and every dataset, obstacle in @obstacles {
      obstacle is not none or earlier.obstacles[dataset] is none
    }
}
