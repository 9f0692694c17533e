import ./plan { Reader }

// A class in which nothing has been opened, and only one's own team is ruled out.
fn fresh(team_sizes: [Size], room: Size) -> Problem {
  var readers = List<Reader>()
  for team, size in team_sizes {
    allowed = List.filled_by(team_sizes.size, dataset => dataset != team)
    readers.grow_by(size, Reader { team, room, allowed, holds: [] })
  }

  Problem { readers, fixed_readers: List.filled(team_sizes.size, 0), readers_wanted: 2 }
}

fn reader_counts(problem: Problem, hands: [List<Size>]) -> List<Int> {
  List.filled_by(problem.fixed_readers.size, dataset => {
    problem.fixed_readers[dataset] + hands.count(hand => hand.has(dataset))
  })
}

fn is_valid(problem: Problem, hands: [List<Size>]) -> Bool {
  var links = Set<(Size, Size)>()
  for number, hand in hands {
    reader = problem.readers[number]
    if hand.size > reader.room or Set.of(hand).size < hand.size { return false }
    for dataset in hand {
      if not reader.allowed[dataset] or links.has((dataset, reader.team)) { return false }
      links.add((reader.team, dataset))
    }
  }

  true
}

test "equal teams get equal numbers of readers, even when every pair of teams is needed" {
  (teams, size) = (each(3..12), each(1..4))
  room = each(1..=min(5, (teams - 1) / 2))
  problem = fresh(List.filled(teams, size), room)
  hands = arrange(problem)
  expect is_valid(problem, hands)
  expect reader_counts(problem, hands) == List.filled(teams, size * room)
}

test "with no team or one nobody reads, and with two only one does" {
  expect arrange(fresh([], 1)).is_empty()
  expect arrange(fresh([2], 1)) == [[], []]
  expect arrange(fresh([2, 2], 1)) == [[1], [1], [], []]
}

test "a late team takes the place of one assignment in a ring" {
  var problem = fresh([1, 1, 1, 1, 1], 1)
  for team in 0..4 { problem.readers[team].holds = [(team + 1) % 4] }
  expect arrange(problem) == [[1], [2], [3], [4], [0]]
}

type Few = Int where 0 <= it <= 4
type Room = Int where 0 <= it <= 2
data Sketch { team: Few, room: Room, barred: List<Few>, holds: List<Few> }

// Makes a problem of three to five teams and up to six readers from generated values.
fn problem_from(extra_teams: Room, sketches: [Sketch], fixed: [Room; 5], wanted: Room) -> Problem {
  teams = 3 + extra_teams
  readers = sketches.first_items(6).map(sketch => {
    team = sketch.team % teams
    allowed = List.filled_by(teams, dataset => {
      dataset != team and not sketch.barred.first_items(2).any(barred => barred == dataset)
    })

    Reader { team, room: sketch.room, allowed, holds: sketch.holds.map(held => Size(held % teams)) }
  })

  Problem {
    readers,
    fixed_readers: List.filled_by(teams, at => Size(fixed[at])),
    readers_wanted: 1 + wanted,
  }
}

test "a plan breaks no constraint" (
  extra: Room,
  sketches: List<Sketch>,
  fixed: [Room; 5],
  wanted: Room,
) {
  problem = problem_from(extra, sketches, fixed, wanted)
  expect is_valid(problem, arrange(problem))
}
