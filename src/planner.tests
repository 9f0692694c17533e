import sim { Sim }
import ./plan { Reader }

// A class in which nothing has been opened, and only one's own team is ruled out.
fn fresh(team_sizes: [Size], room: Size) -> Problem {
  var readers = List<Reader>()
  for team, size in team_sizes {
    allowed = List.filled_by(team_sizes.size, dataset => dataset != team)
    readers.grow_by(size, Reader { team, room, allowed, holds: [] })
  }

  Problem { readers, fixed_readers: List.filled(team_sizes.size, 0), readers_wanted: 2 }
}

fn reader_counts(problem: Problem, hands: [List<Size>]) -> List<Int> {
  List.filled_by(problem.fixed_readers.size, dataset => {
    problem.fixed_readers[dataset] + hands.count(hand => hand.has(dataset))
  })
}

fn is_valid(problem: Problem, hands: [List<Size>]) -> Bool {
  var links = Set<(Size, Size)>()
  for number, hand in hands {
    reader = problem.readers[number]
    if hand.size > reader.room or Set.of(hand).size < hand.size { return false }
    for dataset in hand {
      if not reader.allowed[dataset] or links.has((dataset, reader.team)) { return false }
      links.add((reader.team, dataset))
    }
  }

  true
}

test "equal teams get equal numbers of readers, even when every pair of teams is needed" {
  (teams, size) = (each(3..12), each(1..4))
  room = each(1..=min(5, (teams - 1) / 2))
  problem = fresh(List.filled(teams, size), room)
  hands = arrange(problem).hands
  expect is_valid(problem, hands)
  expect reader_counts(problem, hands) == List.filled(teams, size * room)
}

test "with no team or one nobody reads, and with two only one does" {
  expect arrange(fresh([], 1)).hands.is_empty()
  expect arrange(fresh([2], 1)).hands == [[], []]
  expect arrange(fresh([2, 2], 1)).hands == [[1], [1], [], []]
}

test "a late team takes the place of one assignment in a ring" {
  var problem = fresh([1, 1, 1, 1, 1], 1)
  for team in 0..4 { problem.readers[team].holds = [(team + 1) % 4] }
  expect arrange(problem).hands == [[1], [2], [3], [4], [0]]
}

type Few = Int where 0 <= it <= 4
type Room = Int where 0 <= it <= 2
data Sketch { team: Few, room: Room, barred: List<Few>, holds: List<Few> }

// Makes a problem of three to five teams and up to six readers from generated values.
fn problem_from(extra_teams: Room, sketches: [Sketch], fixed: [Room; 5], wanted: Room) -> Problem {
  teams = 3 + extra_teams
  readers = sketches.first_items(6).map(sketch => {
    team = sketch.team % teams
    allowed = List.filled_by(teams, dataset => {
      dataset != team and not sketch.barred.first_items(2).any(barred => barred == dataset)
    })

    Reader { team, room: sketch.room, allowed, holds: sketch.holds.map(held => Size(held % teams)) }
  })

  Problem {
    readers,
    fixed_readers: List.filled_by(teams, at => Size(fixed[at])),
    readers_wanted: 1 + wanted,
  }
}

test "a plan breaks no constraint" (
  extra: Room,
  sketches: List<Sketch>,
  fixed: [Room; 5],
  wanted: Room,
) {
  problem = problem_from(extra, sketches, fixed, wanted)
  expect is_valid(problem, arrange(problem).hands)
  expect is_valid(problem, arrange(problem, max_steps: Sim.below(2_000)).hands)
}

// The slow model: what a plan costs, worked out from its hands alone.
fn cost_of(problem: Problem, hands: [List<Size>]) -> (Int, Int, Int) {
  var lacking_readers = 0, lacking_datasets = 0, unevenness = 0
  for count in reader_counts(problem, hands) {
    if count < problem.readers_wanted { lacking_readers += (problem.readers_wanted - count).pow(2) }
    unevenness += count * count
  }

  for number, hand in hands {
    lacking_datasets += (problem.readers[number].room - hand.size).pow(2)
  }

  (lacking_readers, lacking_datasets, unevenness)
}

// Tries every hand for each reader who doesn't have one yet.
fn least_cost(problem: Problem, edit hands: List<List<Size>>) -> (Int, Int, Int)? {
  if not is_valid(problem, hands) { return none }
  if hands.size == problem.readers.size { return cost_of(problem, hands) }

  var costs = List<(Int, Int, Int)>(), choices: List<List<Size>> = [[]]
  for first in 0..problem.fixed_readers.size {
    choices.push([first])
    for second in 0..first { choices.push([first, second]) }
  }

  for choice in choices {
    hands.push(choice)
    if least_cost(problem, edit hands) is some(cost) { costs.push(cost) }
    _ = hands.pop()
  }

  costs.min()
}

test "no plan is better than the planner's" (
  extra: Room,
  sketches: [Sketch; 5],
  fixed: [Room; 5],
  wanted: Room,
) {
  problem = problem_from(extra, sketches, fixed, wanted)
  arranged = arrange(problem)
  var hands = List<List<Size>>()
  expect arranged.is_best_possible and is_valid(problem, arranged.hands)
  expect cost_of(problem, arranged.hands) == least_cost(problem, edit hands)
}

test "a best plan is left as it is" (extra: Room, sketches: List<Sketch>, fixed: [Room; 5]) {
  var problem = problem_from(extra, sketches, fixed, 1)
  hands = arrange(problem).hands
  for number, hand in hands { problem.readers[number].holds = hand }
  expect arrange(problem).hands == hands
}

test "the search gets out of a dead end, and says when it had no time to" {
  var problem = fresh([2, 2, 2], 1)
  for reader, dataset in [1, 2, 2, 2] { problem.readers[reader].holds = [Size(dataset)] }
  expect reader_counts(problem, arrange(problem).hands) == [2, 2, 2]
  expect not arrange(problem, max_steps: 0).is_best_possible
}

test "teams that come one at a time end up as even as if they had come together" {
  (size, room) = (each(1..=4), each(1..=3))
  var hands = List<List<Size>>()
  for teams in 1..=12 {
    var problem = fresh(List.filled(teams, size), room)
    for reader, hand in hands { problem.readers[reader].holds = hand }
    hands = arrange(problem, max_steps: 200_000).hands
    expect is_valid(problem, hands)
    if teams > 2 * room {
      expect reader_counts(problem, hands) == List.filled(teams, size * room)
    }
  }
}

fn has_idle_reader(problem: Problem, hands: [List<Size>]) -> Bool {
  for reader in 0..hands.size {
    for dataset in 0..problem.fixed_readers.size {
      var more = copy hands
      more[reader].push(dataset)
      if is_valid(problem, more) { return true }
    }
  }

  false
}

test "however soon the search is cut short, nobody waits while there's a dataset for them" (
  extra: Room,
  sketches: [Sketch; 6],
  fixed: [Room; 5],
) {
  problem = problem_from(extra, sketches, fixed, 1)
  for max_steps in 0..1_000 by 20 {
    expect not has_idle_reader(problem, arrange(problem, max_steps).hands)
  }
}

test "a reader takes a dataset that evening out has freed, with no steps left to search" {
  sketches = [
    Sketch { team: 0, room: 1, barred: [], holds: [] },
    Sketch { team: 2, room: 2, barred: [], holds: [0] },
    Sketch { team: 3, room: 1, barred: [], holds: [] },
    Sketch { team: 1, room: 2, barred: [], holds: [0, 3] },
  ]

  problem = problem_from(1, sketches, [0; 5], 1)
  for max_steps in 0..300 {
    expect not has_idle_reader(problem, arrange(problem, max_steps).hands)
  }
}

test "a reader takes a dataset that the search had forbidden to their team, when it's cut short" {
  sketches = [
    Sketch { team: 0, room: 0, barred: [], holds: [] },
    Sketch { team: 0, room: 1, barred: [3, 2], holds: [] },
    Sketch { team: 3, room: 1, barred: [], holds: [2] },
    Sketch { team: 0, room: 0, barred: [], holds: [] },
    Sketch { team: 0, room: 0, barred: [], holds: [] },
    Sketch { team: 1, room: 1, barred: [], holds: [0] },
  ]

  problem = problem_from(1, sketches, [1, 0, 0, 1, 0], 1)
  for max_steps in 0..1_000 {
    expect not has_idle_reader(problem, arrange(problem, max_steps).hands)
  }
}
