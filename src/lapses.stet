// A reader lapses as time passes, without any request. So the unopened assignments may be out of
// date, until a route that needs them catches up.
import server/saved_state
import ./balance
import ./deadline
import ./state { database, State }

// The open round, if one of its readers has lapsed since it was last rebalanced.
fn outdated_round(state: State, now: Moment) -> Int? {
  number = try state.current_round()
  round = try state.rounds.get(number)
  then = try round.balanced_at
  if not deadline.is_past_due(round.settings, max(then, now)) { return none }

  is_outdated = state.assignments.all().under(number).to_list().any(((key, assignment)) => {
    assignment.receipt is not none
      and deadline.counts_as_reader(state, key, then) != deadline.counts_as_reader(state, key, now)
  })

  if is_outdated { number } else { none }
}

// Call this before a change relies on where the unopened assignments are.
pub fn catch_up(edit state: State, now: Moment) {
  claim if (old state).is_valid() { state.is_valid() }
  claim state.is_rearranged(old state)

  if outdated_round(state, now) is some(number) { balance.rebalance(edit state, number, now) }
}

// The same, for a route that shows unopened assignments, which then has to be a `write`. This saves
// nothing unless a reader has lapsed, and returns the time that the route should go by.
pub fn save_catch_up(caller: any saved_state.Author) -> Moment {
  now = Clock.now()
  if outdated_round(database.state(), now) is none { return now }
  database.change(caller, (state, tx) => {
    catch_up(edit state, tx.now)
    tx.now
  })
}
