// Why a plan's `links` always agree with its hands, so that a swap can't be missed.
part of plan

// How many of the team read this dataset.
spec fn Problem.link_count(self, hands: [List<Size>], team: Int, dataset: Int) -> Int {
  range_list(0, hands.size).count(reader => @is_link(reader, hands[reader], team, dataset))
}

spec fn Problem.is_link(self, reader: Int, hand: [Size], team: Int, dataset: Int) -> Bool {
  @readers.get(reader)?.team == team and any held in hand { held == dataset }
}

spec fn Problem.are_counted(self, hands: [List<Size>], links: [u16], teams: Int) -> Bool {
  links.size == teams * teams and every team in 0..teams {
    every dataset in 0..teams {
      links[team * teams + dataset] == @link_count(hands, team, dataset)
    }
  }
}

proof fn counted_link_has_reader(problem: Problem, hands: [List<Size>], team: Int, dataset: Int) {
  claim problem.link_count(hands, team, dataset) == 0
    or any reader, hand in hands { problem.is_link(reader, hand, team, dataset) }
}

proof fn cells_differ(teams: Int, team: Int, dataset: Int, other_team: Int, other_dataset: Int) {
  require 0 <= dataset < teams and 0 <= other_dataset < teams
  claim if team * teams + dataset == other_team * teams + other_dataset {
    team == other_team and dataset == other_dataset
  }
}

proof fn one_hand_changes(
  problem: Problem,
  before: [List<Size>],
  after: [List<Size>],
  reader: Int,
  team: Int,
  dataset: Int,
) {
  require before.size == after.size and 0 <= reader < before.size
  require every other in 0..before.size { other == reader or before[other] == after[other] }
  claim problem.link_count(after, team, dataset) - problem.link_count(before, team, dataset)
    == (if problem.is_link(reader, after[reader], team, dataset) { 1 } else { 0 })
      - (if problem.is_link(reader, before[reader], team, dataset) { 1 } else { 0 })
}

// The counts stay right when one reader gains or loses one dataset, and its cell moves with that.
proof fn counts_follow(
  problem: Problem,
  teams: Int,
  hands: [List<Size>],
  links: [u16],
  new_hands: [List<Size>],
  new_links: [u16],
  reader: Int,
  dataset: Size,
  change: Int,
) {
  require problem.are_counted(hands, links, teams)
  require hands.size == new_hands.size == problem.readers.size and 0 <= reader < hands.size
  require dataset < teams and problem.readers[reader].team < teams
  require every other in 0..hands.size { other == reader or hands[other] == new_hands[other] }
  require every other: Size {
    other == dataset or hands[reader].has(other) == new_hands[reader].has(other)
  }

  require change
    == (if new_hands[reader].has(dataset) { 1 } else { 0 })
      - (if hands[reader].has(dataset) { 1 } else { 0 })
  require links.size == new_links.size and every cell in 0..links.size {
    new_links[cell] - links[cell]
      == if cell == problem.readers[reader].team * teams + dataset { change } else { 0 }
  }

  claim problem.are_counted(new_hands, new_links, teams)

  prove every team in 0..teams {
    every other in 0..teams {
      new_links[team * teams + other] == problem.link_count(new_hands, team, other)
    }
  } by {
    cells_differ(teams, team, other, problem.readers[reader].team, dataset)
    one_hand_changes(problem, hands, new_hands, reader, team, other)
  }
}
