// Decides who reads what. It starts from the present assignments, gives each reader their share,
// and then evens out the datasets' readers.
import ./plan { Plan, Problem }

// Returns each reader's unopened datasets.
pub fn arrange(problem: Problem) -> List<List<Size>> {
  var plan = Plan(problem)
  settle(edit plan)
  plan.hands
}

fn settle(edit plan: Plan) {
  fill(edit plan)
  while find_chain(plan) is some(chain) {
    for Move { reader, from, to } in chain {
      plan.take_back(reader, from)
      plan.give(reader, to)
    }
  }
}

// Deals one dataset to each reader in turn, as cards are dealt, until nobody can take another.
fn fill(edit plan: Plan) {
  var waiting: List<Size> = List.filled_by(plan.hands.size, reader => reader)
  while not waiting.is_empty() {
    for reader in replace(edit waiting, []) {
      if plan.has_room(reader) and best_dataset(plan, reader) is some(dataset) {
        plan.give(reader, dataset)
        waiting.push(reader)
      }
    }
  }
}

// Picture the teams in a ring. If each reads only the half of the ring that's ahead of it, then no
// two read each other, and none is left with nobody to read. So that half is tried first.
fn best_dataset(plan: Plan, reader: Size) -> Size? {
  (team, teams) = (plan.team_of(reader), plan.team_count())
  var best: Size? = none, best_rank = (false, 0)
  for steps in 1..teams {
    dataset = (team + steps) % teams
    if not plan.may_take(reader, dataset) or plan.would_swap(reader, dataset) { continue }
    is_behind = 2 * steps > teams and plan.link(team, dataset) == 0
    rank = (is_behind, plan.reader_count(dataset))
    if best is none or rank < best_rank {
      best = dataset
      best_rank = rank
    }
  }

  best
}

data Move { reader: Size, from: Size, to: Size }

// Finds moves that take a reader from one dataset, and give one to a dataset that has at least two
// fewer. Each dataset in between loses one and gains one. It's a breadth-first search from the
// fullest datasets, and then from the fullest of those that it didn't reach.
fn find_chain(plan: Plan) -> List<Move>? {
  var unreached: List<Size> = List.filled_by(plan.team_count(), dataset => dataset)
  unreached.sort_by(dataset => plan.reader_count(dataset))
  var reached_by: List<Move?> = List.filled(plan.team_count(), none)
  while unreached.last() is some(fullest)
      and plan.reader_count(fullest) >= plan.reader_count(unreached[0]) + 2 {
    level = plan.reader_count(fullest)
    first = unreached.partition_point(dataset => plan.reader_count(dataset) < level)
    var queue = unreached.split_off(first), next = 0
    while queue.get(next) is some(from) {
      next += 1
      for reader in plan.holders[from] {
        for to in unreached {
          if not plan.may_take(reader, to) or would_swap(plan, reached_by, reader, to) { continue }
          reached_by[to] = Move { reader, from, to }
          if plan.reader_count(to) <= level - 2 { return chain_to(reached_by, to) }
          queue.push(to)
        }

        unreached.retain(dataset => reached_by[dataset] is none)
      }
    }
  }

  none
}

// A move can also make a swap with an earlier one in its own chain.
fn would_swap(plan: Plan, reached_by: [Move?], reader: Size, dataset: Size) -> Bool {
  plan.would_swap(reader, dataset)
    or (reached_by[plan.team_of(reader)] is some(earlier)
      and plan.team_of(earlier.reader) == dataset)
}

fn chain_to(reached_by: [Move?], end: Size) -> List<Move> {
  var chain = List<Move>(), at = end
  while reached_by[at] is some(move) {
    chain.push(move)
    at = move.from
  }

  chain
}
