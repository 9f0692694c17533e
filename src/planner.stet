// Decides who reads what. It starts from the present assignments, gives each reader their share,
// and then evens out the datasets' readers.
//
// If mutual swaps were allowed, those two steps would give a best plan. Ruling them out can lead
// them into a dead end, as when one team of three reads both of the others. So a search follows:
// it settles a plan that may have swaps, and for each swap tries forbidding one direction, and
// then the other.
import ./plan { Plan, Problem }

// Roughly a tenth of a second. Other writers wait for the planner, and the search can be
// exponential.
const usual_steps = 20_000_000

pub data Arrangement {
  hands: List<List<Size>>,  // each reader's unopened datasets
  is_best_possible: Bool,   // false if the search ran out of steps
}

pub fn arrange(problem: Problem, max_steps: Int = usual_steps) -> Arrangement {
  require problem.readers.all(reader => reader.team < problem.fixed_readers.size)
  claim problem.is_met_by(result.hands) and problem.has_no_swap(result.hands)
  claim problem.has_no_idle_reader(result.hands)

  var best = Plan(problem), steps_left = max_steps
  settle(edit best, :avoid, edit steps_left)
  search(copy best, edit best, edit steps_left)
  is_best_possible = steps_left >= 0

  // A search that was cut short can leave a reader waiting for a dataset that evening out has
  // freed, or that was forbidden to end a swap which has since gone.
  best.forbid_nothing()
  fill(edit best, :avoid, edit steps_left)
  Arrangement { hands: best.hands, is_best_possible }
}

type Swaps = avoid | tolerate

// Replaces `best` with any better plan that keeps to what `plan` forbids.
// allow(may-not-terminate): each call uses up steps, and forbids one more of finitely many links.
fn search(take plan: Plan, edit best: Plan, edit steps_left: Int) {
  proved require identical(plan.problem, best.problem)
  claim identical(best.problem, old best.problem)
  claim if (old best).has_no_swap() { best.has_no_swap() }

  steps_left -= plan.team_count().pow(2) + 20 * plan.hands.size  // for copying and scoring a plan
  if steps_left < 0 { return }

  // Going as far as possible without a swap leaves fewer to resolve.
  settle(edit plan, :avoid, edit steps_left)
  settle(edit plan, :tolerate, edit steps_left)
  if plan.cost() >= best.cost() { return }  // Forbidding more can't make it better.

  (one, other) = plan.find_swap() else {
    best = plan
    return
  }

  directions = [(one, other), (other, one)].sorted_by(((team, dataset)) => plan.link(team, dataset))
  for (team, dataset) in directions {
    var branch = copy plan
    branch.forbid(team, dataset)
    search(branch, edit best, edit steps_left)
  }
}

// Readers get their share however few steps are left. Only evening out can be cut short.
fn settle(edit plan: Plan, swaps: Swaps, edit steps_left: Int) {
  claim identical(plan.problem, old plan.problem)
  claim if swaps is :avoid and (old plan).has_no_swap() { plan.has_no_swap() }

  fill(edit plan, swaps, edit steps_left)
  while find_chain(plan, swaps, edit steps_left) is some(chain) {
    for done, Move { reader, from, to } in chain {
      invariant every at in done..chain.size { plan.is_open_to(chain[at].reader, chain[at].to) }
      invariant if swaps is :avoid {
        every at in done..chain.size { plan.is_one_way(chain[at].reader, chain[at].to) }
      }

      invariant if swaps is :avoid and (old plan).has_no_swap() { plan.has_no_swap() }

      plan.take_back(reader, from)
      plan.give(reader, to)
    }
  }
}

// Deals one dataset to each reader in turn, as cards are dealt, until nobody can take another.
fn fill(edit plan: Plan, swaps: Swaps, edit steps_left: Int) {
  claim identical(plan.problem, old plan.problem)
  claim if swaps is :avoid and (old plan).has_no_swap() { plan.has_no_swap() }
  claim if (old plan).is_free() { plan.problem.has_no_idle_reader(plan.hands) }

  var waiting: List<Size> = List.filled_by(plan.hands.size, reader => reader)
  while not waiting.is_empty() {
    invariant if (old plan).is_free() {
      plan.is_free()
        and every each in 0..plan.hands.size { waiting.has(each) or plan.is_served(each) }
    }

    turn = replace(edit waiting, [])
    for at, reader in turn {
      invariant if swaps is :avoid and (old plan).has_no_swap() { plan.has_no_swap() }
      invariant if (old plan).is_free() {
        plan.is_free() and every each in 0..plan.hands.size {
          waiting.has(each)
            or plan.is_served(each)
            or any later in at..turn.size { turn[later] == each }
        }
      }

      if not plan.has_room(reader) { continue }
      steps_left -= plan.team_count()
      if best_dataset(plan, reader, swaps) is some(dataset) {
        plan.give(reader, dataset)
        waiting.push(reader)
      }
    }
  }
}

// Picture the teams in a ring. If each reads only the half of the ring that's ahead of it, then no
// two read each other, and none is left with nobody to read. So that half is tried first.
fn best_dataset(plan: Plan, reader: Size, swaps: Swaps) -> Size? {
  claim if result is some(dataset) { fits(plan, swaps, reader, dataset) }
  claim if result is none and plan.is_free() { plan.is_served(reader) }

  (team, teams) = (plan.team_of(reader), plan.team_count())
  var best: Size? = none, best_rank = (false, 0)
  for distance in 1..teams {
    invariant if best is none and plan.is_free() {
      every other in 0..teams {
        plan.problem.rules_out(plan.hands, reader, other)
          or (if other > team { other - team } else { other + teams - team }) >= distance
      }
    }

    dataset = (team + distance) % teams
    if not plan.may_take(reader, dataset) { continue }
    if swaps is :avoid and plan.would_swap(reader, dataset) { continue }
    is_behind = 2 * distance > teams and plan.link(team, dataset) == 0
    rank = (is_behind, plan.reader_count(dataset))
    if best is none or rank < best_rank {
      best = dataset
      best_rank = rank
    }
  }

  best
}

data Move { reader: Size, from: Size, to: Size }

// The reader may be given this dataset now.
spec fn fits(plan: Plan, swaps: Swaps, reader: Int, dataset: Int) -> Bool {
  plan.is_open_to(reader, dataset) and (swaps is :tolerate or plan.is_one_way(reader, dataset))
}

// Making one of these moves doesn't rule out the other.
spec fn go_together(plan: Plan, swaps: Swaps, one: Move, other: Move) -> Bool {
  is_swap = plan.problem.readers.get(one.reader)?.team == other.to
    and plan.problem.readers.get(other.reader)?.team == one.to
  one.to != other.to and (swaps is :tolerate or not is_swap)
}

// These moves can be made one after another.
spec fn is_chain(plan: Plan, swaps: Swaps, moves: [Move]) -> Bool {
  every at, move in moves {
    fits(plan, swaps, move.reader, move.to)
      and every earlier in 0..at { go_together(plan, swaps, moves[earlier], move) }
  }
}

// The same, for moves that are stored under the dataset that they give.
spec fn are_open(plan: Plan, swaps: Swaps, reached_by: [Move?]) -> Bool {
  every dataset, reached in reached_by {
    if reached is some(move) {
      move.to == dataset
        and fits(plan, swaps, move.reader, dataset)
        and every earlier in 0..dataset {
          if reached_by[earlier] is some(other) { go_together(plan, swaps, other, move) }
        }
    }
  }
}

// Finds moves that take a reader from one dataset, and give one to a dataset that has at least two
// fewer. Each dataset in between loses one and gains one. It's a breadth-first search from the
// fullest datasets, and then from the fullest of those that it didn't reach.
fn find_chain(plan: Plan, swaps: Swaps, edit steps_left: Int) -> List<Move>? {
  claim if result is some(chain) { is_chain(plan, swaps, chain) }

  steps_left -= 10 * plan.team_count()  // for the sort
  var unreached: List<Size> = List.filled_by(plan.team_count(), dataset => dataset)
  unreached.sort_by(dataset => plan.reader_count(dataset))
  var reached_by: List<Move?> = List.filled(plan.team_count(), none)
  while unreached.last() is some(fullest)
      and plan.reader_count(fullest) >= plan.reader_count(unreached[0]) + 2 {
    invariant are_open(plan, swaps, reached_by)

    level = plan.reader_count(fullest)
    first = unreached.partition_point(dataset => plan.reader_count(dataset) < level)
    var queue = unreached.split_off(first), next = 0
    while queue.get(next) is some(from) {
      next += 1
      for reader in plan.holders[from] {
        steps_left -= 1 + unreached.size
        if steps_left < 0 { return none }
        for to in unreached {
          if not plan.may_take(reader, to) { continue }
          if swaps is :avoid and would_swap(plan, reached_by, reader, to) { continue }
          reached_by[to] = Move { reader, from, to }
          if plan.reader_count(to) <= level - 2 { return chain_to(reached_by, to) }
          queue.push(to)
        }

        unreached.retain(dataset => reached_by[dataset] is none)
      }
    }
  }

  none
}

// A move can also make a swap with an earlier one in its own chain.
fn would_swap(plan: Plan, reached_by: [Move?], reader: Size, dataset: Size) -> Bool {
  plan.would_swap(reader, dataset)
    or (reached_by[plan.team_of(reader)] is some(earlier)
      and plan.team_of(earlier.reader) == dataset)
}

// Each move is taken out as it's followed, so none can be in the chain twice.
fn chain_to(take reached_by: List<Move?>, end: Size) -> List<Move> {
  proved require every dataset, reached in reached_by { reached is none or reached?.to == dataset }
  claim every at, move in result {
    (old reached_by).get(move.to) == some(some(move))
      and every earlier in 0..at { result[earlier].to != move.to }
  }

  var chain = List<Move>(), at = end
  while reached_by[at].take() is some(move) {
    invariant every dataset, reached in reached_by {
      reached is none or reached == (old reached_by)[dataset]
    }

    invariant every done, made in chain {
      (old reached_by).get(made.to) == some(some(made))
        and reached_by[made.to] is none
        and every earlier in 0..done { chain[earlier].to != made.to }
    }

    chain.push(move)
    at = move.from
  }

  chain
}
