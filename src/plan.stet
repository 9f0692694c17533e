// A draft of who reads what, for the planner to work on. Teams and readers are numbers here, and a
// dataset has its team's number. Only unopened assignments are in a plan, so it can't move others.

pub data Reader {
  team: Size,
  room: Size,           // how many unopened assignments they should have
  allowed: List<Bool>,  // for each dataset
  holds: List<Size>,    // the unopened assignments that they have now
}

pub data Problem {
  readers: List<Reader>,
  fixed_readers: List<Size>,  // for each dataset, the readers that it has from opened assignments
  readers_wanted: Size,
}

pub type Plan {
  pub readonly problem: Frozen<Problem>,
  pub readonly hands: List<List<Size>>,  // each reader's datasets
  pub readonly holders: List<List<Size>>,  // each dataset's readers
  links: List<u16>,  // for each team and dataset, how many of the one read the other
}

// Starts from what the readers hold, as far as that's still allowed.
pub fn Plan.new(problem: Problem) -> Plan {
  teams = problem.fixed_readers.size
  var plan = Plan {
    problem: Frozen.of(problem),
    hands: List.filled(problem.readers.size, List<Size>()),
    holders: List.filled(teams, List<Size>()),
    links: List.filled(teams * teams, u16(0)),
  }

  for number, reader in problem.readers {
    for dataset in reader.holds {
      if plan.has_room(number)
          and plan.may_take(number, dataset)
          and not plan.would_swap(number, dataset) {
        plan.give(number, dataset)
      }
    }
  }

  plan
}

pub fn Plan.team_count(self) -> Size { @holders.size }

pub fn Plan.team_of(self, reader: Size) -> Size { @problem.readers[reader].team }

fn Plan.cell(self, team: Size, dataset: Size) -> Size { team * @team_count() + dataset }

// How many of the team read this dataset.
pub fn Plan.link(self, team: Size, dataset: Size) -> Size { @links[@cell(team, dataset)] }

pub fn Plan.reader_count(self, dataset: Size) -> Size {
  @problem.fixed_readers[dataset] + @holders[dataset].size
}

pub fn Plan.has_room(self, reader: Size) -> Bool {
  @hands[reader].size < @problem.readers[reader].room
}

pub fn Plan.may_take(self, reader: Size, dataset: Size) -> Bool {
  @problem.readers[reader].allowed[dataset] and not @hands[reader].has(dataset)
}

// Whether the dataset's team already reads this reader's.
pub fn Plan.would_swap(self, reader: Size, dataset: Size) -> Bool {
  @link(dataset, @team_of(reader)) > 0
}

pub fn Plan.give(edit self, reader: Size, dataset: Size) {
  if not @has_room(reader) or not @may_take(reader, dataset) {
    panic("a reader was given a dataset that they can't take")
  }

  @hands[reader].push(dataset)
  @holders[dataset].push(reader)
  @links[@cell(@team_of(reader), dataset)] += 1
}

pub fn Plan.take_back(edit self, reader: Size, dataset: Size) {
  _ = @hands[reader].remove(@hands[reader].find(dataset) else panic("the reader doesn't hold it"))
  @holders[dataset].retain(holder => holder != reader)
  @links[@cell(@team_of(reader), dataset)] -= 1
}
