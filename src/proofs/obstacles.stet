// The terms in which exchange.stet claims that it has found the obstacles that the rules need, and
// in which balance.stet relies on that.
part of exchange

// Nothing found so far keeps this student from this dataset.
spec fn Exchange.allows(self, id: Text, dataset: Int) -> Bool {
  @student_numbers.get(id) is some(number)
    and @students.get(number) is some(student)
    and student.obstacles.get(dataset) == some(none)
}

// Each student's number leads to a record that has their team, and a place for each dataset.
pub spec fn Exchange.has_seats_of(self, state: State) -> Bool {
  (every team, number in @team_numbers { @teams.get(number) == team })
    and every id, number in @student_numbers {
      @students.get(number) is some(student)
        and student.obstacles.size == @teams.size
        and @teams.get(student.team) is some(team)
        and state.is_seated_author(@round, id, team)
    }
}

// This dataset's file is new to everyone who may be given it, and isn't their team's work.
pub spec fn Exchange.avoids_known_file(self, state: State, dataset: Int) -> Bool {
  @teams.get(dataset) is some(team) and every id: Text {
    if @allows(id, dataset) {
      state.offered_file(@round, team) is some(file)
        and state.is_not_own(id, file)
        and state.is_not_teammates(@round, id, file)
        and state.is_not_received(id, file)
    }
  }
}

pub spec fn Exchange.numbers_each_team(self) -> Bool {
  every number, team in @teams { @team_numbers.get(team) == number }
}

// Nobody may be given the work of a student who has opened theirs.
pub spec fn Exchange.avoids_student_swaps(self, state: State) -> Bool {
  every dataset, team in @teams {
    every id: Text {
      if @allows(id, dataset) { state.completes_no_student_swap((@round, id, team)) }
    }
  }
}

spec fn Exchange.keeps_authors_from(self, state: State, team: Text, datasets: Set<Size>) -> Bool {
  every dataset in datasets {
    every id: Text {
      if state.worked_on(@round, id, team) { not @allows(id, dataset) }
    }
  }
}

// The dataset is listed under each of its authors.
spec fn Exchange.lists_authors(
  self,
  state: State,
  datasets_by: DatasetsByAuthor,
  dataset: Int,
) -> Bool {
  team = @teams.get(dataset) else return true
  every id: Text {
    if state.worked_on(@round, id, team) {
      datasets_by.get(id) is some(theirs) and theirs.has(dataset)
    }
  }
}

// Each dataset that this assignment's reader is an author of is listed under the team that they
// read.
spec fn Exchange.has_readers_work(
  self,
  state: State,
  work: Map<Text, Set<Size>>,
  key: AssignmentKey,
) -> Bool {
  every dataset, team in @teams {
    if state.worked_on(@round, key.1, team) {
      work.get(key.2) is some(datasets) and datasets.has(dataset)
    }
  }
}

// The student's record has this assignment: as one that they hold, or else as an obstacle. So they
// aren't given a later version of a dataset that they've opened.
spec fn Exchange.knows_of(self, key: AssignmentKey, assignment: Assignment) -> Bool {
  dataset = @team_numbers.get(key.2) else return true
  number = @student_numbers.get(key.1) else return true
  student = @students.get(number) else return false
  if assignment.receipt is none {
    student.unopened.has(dataset)
  } else {
    not @allows(key.1, dataset)
  }
}

pub spec fn Exchange.knows_assignments(self, state: State) -> Bool {
  every key: AssignmentKey {
    if key.0 == @round and state.assignments.row(key) is some(assignment) {
      @knows_of(key, assignment)
    }
  }
}

// What the planner promises, in terms of students and obstacles.
pub spec fn Exchange.accepts(self, hands: [List<Size>]) -> Bool {
  hands.size == @students.size and every one, reader in @students {
    (every at, dataset in hands[one] {
      reader.obstacles.get(dataset) == some(none)
        and every earlier in 0..at { hands[one][earlier] != dataset }
    })
      and every other, author in @students {
        if reader.team != author.team and hands[one].has(author.team) {
          not hands[other].has(reader.team)
        }
      }
  }
}

// The planner gave this team's dataset to this student.
pub spec fn Exchange.is_planned(self, hands: [List<Size>], id: Text, team: Text) -> Bool {
  @student_numbers.get(id) is some(number)
    and hands.get(number) is some(hand)
    and any dataset in hand { @teams.get(dataset) == team }
}

// The same people take part as in `earlier`, and none of its obstacles has been lifted.
spec fn Exchange.narrows(self, earlier: Exchange) -> Bool {
  @round == earlier.round
    and @teams == earlier.teams
    and identical(@team_numbers, earlier.team_numbers)
    and identical(@student_numbers, earlier.student_numbers)
    and @students.size == earlier.students.size
    and every number, student in @students { student.narrows(earlier.students[number]) }
}

spec fn Student.narrows(self, earlier: Student) -> Bool {
  @team == earlier.team
    and (every dataset in earlier.unopened { @unopened.has(dataset) })
    and @obstacles.size == earlier.obstacles.size
    and every dataset, obstacle in @obstacles {
      obstacle is not none or earlier.obstacles[dataset] is none
    }
}
