// A draft of who reads what, for the planner to work on. Teams and readers are numbers here, and a
// dataset has its team's number. Only unopened assignments are in a plan, so it can't move others.

part proofs/links

pub data Reader {
  team: Size,
  room: Size,           // how many unopened assignments they should have
  allowed: List<Bool>,  // for each dataset
  holds: List<Size>,    // the unopened assignments that they have now
}

pub data Problem {
  readers: List<Reader>,
  fixed_readers: List<Size>,  // for each dataset, the readers that it has from opened assignments
  readers_wanted: Size,
}

pub spec fn Problem.allows(self, reader: Int, dataset: Int) -> Bool {
  0 <= reader < @readers.size
    and 0 <= dataset < @readers[reader].allowed.size
    and @readers[reader].allowed[dataset]
}

// Each reader has only datasets that they're allowed, none of them twice, and no more than their
// share.
pub spec fn Problem.is_met_by(self, hands: [List<Size>]) -> Bool {
  hands.size == @readers.size and every reader, hand in hands {
    hand.size <= @readers[reader].room and every at, dataset in hand {
      @allows(reader, dataset) and every earlier in 0..at { hand[earlier] != dataset }
    }
  }
}

// Nobody reads a team that has someone who reads theirs.
pub spec fn Problem.has_no_swap(self, hands: [List<Size>]) -> Bool {
  hands.size == @readers.size and every one, reader in @readers {
    every other, author in @readers {
      if reader.team != author.team and hands[one].has(author.team) {
        not hands[other].has(reader.team)
      }
    }
  }
}

// The reader has their share, or has this dataset, or a constraint keeps them from it.
pub spec fn Problem.rules_out(self, hands: [List<Size>], reader: Int, dataset: Int) -> Bool {
  taker = @readers.get(reader) else return true
  hand = hands.get(reader) else return true
  hand.size >= taker.room
    or hand.has(dataset)
    or dataset == taker.team
    or not @allows(reader, dataset)
    or any other, author in @readers {
      author.team == dataset and other < hands.size and hands[other].has(taker.team)
    }
}

// Nobody goes without a dataset that they could be given.
pub spec fn Problem.has_no_idle_reader(self, hands: [List<Size>]) -> Bool {
  every reader in 0..@readers.size {
    every dataset in 0..@fixed_readers.size { @rules_out(hands, reader, dataset) }
  }
}

pub type Plan {
  pub readonly problem: Frozen<Problem>,
  pub readonly hands: List<List<Size>>,    // each reader's datasets
  pub readonly holders: List<List<Size>>,  // each dataset's readers

  // For each team and dataset: how many of the team read it, and whether they've been forbidden to.
  links: List<u16>,
  forbidden: List<Bool>,
}
  claim @problem.is_met_by(@hands) and @holders.size == @problem.fixed_readers.size
  claim every reader, hand in @hands {
    every dataset in hand {
      dataset < @holders.size and @problem.readers[reader].team < @holders.size
    }
  }
  claim @problem.are_counted(@hands, @links, @holders.size)
  claim every method { identical(@problem, old @problem) }

pub spec fn Plan.has_no_swap(self) -> Bool { @problem.has_no_swap(@hands) }

// Every team has its dataset in the plan, and nothing has been forbidden to it.
pub spec fn Plan.is_free(self) -> Bool {
  (every reader in @problem.readers { reader.team < @holders.size })
    and every is_forbidden in @forbidden { not is_forbidden }
}

// There's nothing more that this reader could be given.
pub spec fn Plan.is_served(self, reader: Int) -> Bool {
  every dataset in 0..@holders.size { @problem.rules_out(@hands, reader, dataset) }
}

// Nobody on the dataset's team reads this reader's.
pub spec fn Plan.is_one_way(self, reader: Int, dataset: Int) -> Bool {
  @problem.readers.get(reader) is some(taker) and every other, author in @problem.readers {
    if author.team == dataset { not @hands[other].has(taker.team) }
  }
}

// Starts from what the readers hold, as far as that's still allowed.
pub fn Plan.new(problem: Problem) -> Plan {
  claim identical(result.problem, Frozen.of(problem)) and result.has_no_swap()

  teams = problem.fixed_readers.size
  var plan = Plan {
    problem: Frozen.of(problem),
    hands: List.filled(problem.readers.size, List<Size>()),
    holders: List.filled(teams, List<Size>()),
    links: List.filled(teams * teams, u16(0)),
    forbidden: List.filled(teams * teams, false),
  }

  for number, reader in problem.readers {
    invariant plan.has_no_swap()

    for dataset in reader.holds {
      if plan.has_room(number)
          and plan.may_take(number, dataset)
          and not plan.would_swap(number, dataset) {
        plan.give(number, dataset)
      }
    }
  }

  plan
}

pub fn Plan.team_count(self) -> Size { @holders.size }

pub fn Plan.team_of(self, reader: Size) -> Size { @problem.readers[reader].team }

fn Plan.cell(self, team: Size, dataset: Size) -> Size { team * @team_count() + dataset }

// How many of the team read this dataset.
pub fn Plan.link(self, team: Size, dataset: Size) -> Size { @links[@cell(team, dataset)] }

pub fn Plan.reader_count(self, dataset: Size) -> Size {
  @problem.fixed_readers[dataset] + @holders[dataset].size
}

pub fn Plan.has_room(self, reader: Size) -> Bool {
  @hands[reader].size < @problem.readers[reader].room
}

pub spec fn Plan.is_open_to(self, reader: Int, dataset: Int) -> Bool {
  @problem.allows(reader, dataset) and not @hands[reader].has(dataset)
}

pub fn Plan.may_take(self, reader: Size, dataset: Size) -> Bool {
  claim if result { @is_open_to(reader, dataset) }

  @problem.readers[reader].allowed[dataset]
    and not @forbidden[@cell(@team_of(reader), dataset)]
    and not @hands[reader].has(dataset)
}

// Whether the dataset's team already reads this reader's.
pub fn Plan.would_swap(self, reader: Size, dataset: Size) -> Bool {
  claim result or @is_one_way(reader, dataset)
  claim if result and dataset < @holders.size and @team_of(reader) < @holders.size {
    not @is_one_way(reader, dataset)
  }

  team = @team_of(reader)
  prove every other, author in @problem.readers {
    if author.team == dataset and @hands[other].has(team) {
      dataset < @holders.size
        and team < @holders.size
        and @problem.link_count(@hands, dataset, team) > 0
    }
  }

  proof counted_link_has_reader(@problem, @hands, dataset, team)

  @link(dataset, team) > 0
}

pub fn Plan.give(edit self, reader: Size, dataset: Size) {
  proved require @is_open_to(reader, dataset)
    and @hands[reader].size < @problem.readers[reader].room
  claim @hands == (old @hands).with_item_at(reader, (old @hands)[reader] + [dataset])

  if not @has_room(reader) or not @may_take(reader, dataset) {
    panic("a reader was given a dataset that they can't take")
  }

  cell = @cell(@team_of(reader), dataset)
  @hands[reader].push(dataset)
  @holders[dataset].push(reader)
  @links[cell] += 1
  prove @problem.are_counted(@hands, @links, @holders.size) by {
    counts_follow(
      @problem,
      @holders.size,
      old @hands,
      old @links,
      @hands,
      @links,
      reader,
      dataset,
      1,
    )
  }
}

pub fn Plan.take_back(edit self, reader: Size, dataset: Size) {
  cell = @cell(@team_of(reader), dataset)
  _ = @hands[reader].remove(@hands[reader].find(dataset) else panic("the reader doesn't hold it"))
  @holders[dataset].retain(holder => holder != reader)
  @links[cell] -= 1
  prove @problem.are_counted(@hands, @links, @holders.size) by {
    counts_follow(
      @problem,
      @holders.size,
      old @hands,
      old @links,
      @hands,
      @links,
      reader,
      dataset,
      -1,
    )
  }
}

// Takes the dataset from everyone on the team, and keeps it from them in this plan.
pub fn Plan.forbid(edit self, team: Size, dataset: Size) {
  @forbidden[@cell(team, dataset)] = true
  for reader in @holders[dataset].filter(holder => @team_of(holder) == team) {
    @take_back(reader, dataset)
  }
}

pub fn Plan.forbid_nothing(edit self) { @forbidden = List.filled(@forbidden.size, false) }

// Two teams that read each other.
pub fn Plan.find_swap(self) -> (Size, Size)? {
  claim if result is none { @has_no_swap() }

  for reader, hand in @hands {
    if hand.first_where(dataset => @would_swap(reader, dataset)) is some(other) {
      return (@team_of(reader), other)
    }
  }

  none
}

// Lower is better. First come the readers that datasets lack, then the datasets that readers lack,
// and then evenness. Squares make two small gaps better than one large one.
pub fn Plan.cost(self) -> (Int, Int, Int) {
  counts = List.filled_by(@team_count(), dataset => @reader_count(dataset))
  gaps = List.filled_by(@hands.size, reader => @problem.readers[reader].room - @hands[reader].size)
  (
    counts.sum(count => max(@problem.readers_wanted - count, 0).pow(2)),
    gaps.sum(gap => gap.pow(2)),
    counts.sum(count => count.pow(2)),
  )
}
