// A draft of who reads what, for the planner to work on. Teams and readers are numbers here, and a
// dataset has its team's number. Only unopened assignments are in a plan, so it can't move others.

pub data Reader {
  team: Size,
  room: Size,           // how many unopened assignments they should have
  allowed: List<Bool>,  // for each dataset
  holds: List<Size>,    // the unopened assignments that they have now
}

pub data Problem {
  readers: List<Reader>,
  fixed_readers: List<Size>,  // for each dataset, the readers that it has from opened assignments
  readers_wanted: Size,
}

pub spec fn Problem.allows(self, reader: Int, dataset: Int) -> Bool {
  0 <= reader < @readers.size
    and 0 <= dataset < @readers[reader].allowed.size
    and @readers[reader].allowed[dataset]
}

// Each reader has only datasets that they're allowed, none of them twice, and no more than their
// share.
pub spec fn Problem.is_met_by(self, hands: [List<Size>]) -> Bool {
  hands.size == @readers.size and every reader, hand in hands {
    hand.size <= @readers[reader].room and every at, dataset in hand {
      @allows(reader, dataset) and every earlier in 0..at { hand[earlier] != dataset }
    }
  }
}

pub type Plan {
  pub readonly problem: Frozen<Problem>,
  pub readonly hands: List<List<Size>>,    // each reader's datasets
  pub readonly holders: List<List<Size>>,  // each dataset's readers

  // For each team and dataset: how many of the team read it, and whether they've been forbidden to.
  links: List<u16>,
  forbidden: List<Bool>,
}
  claim @problem.is_met_by(@hands)
  claim every method { identical(@problem, old @problem) }

// Starts from what the readers hold, as far as that's still allowed.
pub fn Plan.new(problem: Problem) -> Plan {
  claim identical(result.problem, Frozen.of(problem))

  teams = problem.fixed_readers.size
  var plan = Plan {
    problem: Frozen.of(problem),
    hands: List.filled(problem.readers.size, List<Size>()),
    holders: List.filled(teams, List<Size>()),
    links: List.filled(teams * teams, u16(0)),
    forbidden: List.filled(teams * teams, false),
  }

  for number, reader in problem.readers {
    for dataset in reader.holds {
      if plan.has_room(number)
          and plan.may_take(number, dataset)
          and not plan.would_swap(number, dataset) {
        plan.give(number, dataset)
      }
    }
  }

  plan
}

pub fn Plan.team_count(self) -> Size { @holders.size }

pub fn Plan.team_of(self, reader: Size) -> Size { @problem.readers[reader].team }

fn Plan.cell(self, team: Size, dataset: Size) -> Size { team * @team_count() + dataset }

// How many of the team read this dataset.
pub fn Plan.link(self, team: Size, dataset: Size) -> Size { @links[@cell(team, dataset)] }

pub fn Plan.reader_count(self, dataset: Size) -> Size {
  @problem.fixed_readers[dataset] + @holders[dataset].size
}

pub fn Plan.has_room(self, reader: Size) -> Bool {
  @hands[reader].size < @problem.readers[reader].room
}

pub spec fn Plan.is_open_to(self, reader: Int, dataset: Int) -> Bool {
  @problem.allows(reader, dataset) and not @hands[reader].has(dataset)
}

pub fn Plan.may_take(self, reader: Size, dataset: Size) -> Bool {
  claim if result { @is_open_to(reader, dataset) }

  @problem.readers[reader].allowed[dataset]
    and not @forbidden[@cell(@team_of(reader), dataset)]
    and not @hands[reader].has(dataset)
}

// Whether the dataset's team already reads this reader's.
pub fn Plan.would_swap(self, reader: Size, dataset: Size) -> Bool {
  @link(dataset, @team_of(reader)) > 0
}

pub fn Plan.give(edit self, reader: Size, dataset: Size) {
  proved require @is_open_to(reader, dataset)
    and @hands[reader].size < @problem.readers[reader].room

  if not @has_room(reader) or not @may_take(reader, dataset) {
    panic("a reader was given a dataset that they can't take")
  }

  @hands[reader].push(dataset)
  @holders[dataset].push(reader)
  @links[@cell(@team_of(reader), dataset)] += 1
}

pub fn Plan.take_back(edit self, reader: Size, dataset: Size) {
  _ = @hands[reader].remove(@hands[reader].find(dataset) else panic("the reader doesn't hold it"))
  @holders[dataset].retain(holder => holder != reader)
  @links[@cell(@team_of(reader), dataset)] -= 1
}

// Takes the dataset from everyone on the team, and keeps it from them in this plan.
pub fn Plan.forbid(edit self, team: Size, dataset: Size) {
  @forbidden[@cell(team, dataset)] = true
  for reader in @holders[dataset].filter(holder => @team_of(holder) == team) {
    @take_back(reader, dataset)
  }
}

// Two teams that read each other.
pub fn Plan.find_swap(self) -> (Size, Size)? {
  for reader, hand in @hands {
    if hand.first_where(dataset => @would_swap(reader, dataset)) is some(other) {
      return (@team_of(reader), other)
    }
  }

  none
}

// Lower is better. First come the readers that datasets lack, then the datasets that readers lack,
// and then evenness. Squares make two small gaps better than one large one.
pub fn Plan.cost(self) -> (Int, Int, Int) {
  counts = List.filled_by(@team_count(), dataset => @reader_count(dataset))
  gaps = List.filled_by(@hands.size, reader => @problem.readers[reader].room - @hands[reader].size)
  (
    counts.sum(count => max(@problem.readers_wanted - count, 0).pow(2)),
    gaps.sum(gap => gap.pow(2)),
    counts.sum(count => count.pow(2)),
  )
}
