// An earlier release may have saved unopened assignments that this one bars. `State.rules` only
// looks at what a change edits, so it wouldn't notice one until its reader tried to open it.
import server/rules
import ./balance
import ./exchange { Exchange }
import ./state { database, State }

// The open round, if it has an unopened assignment that's barred to its reader.
fn round_with_barred_assignment(state: State, now: Moment) -> Int? {
  number = try state.current_round()
  has_barred = Exchange(state, number, state.settings(number), now).students.any(student => {
    student.unopened.any(dataset => student.obstacles[dataset] is not none)
  })

  if has_barred { number } else { none }
}

// Call this before serving. It saves nothing unless an assignment is barred.
pub fn take_back_barred_assignments() {
  number = round_with_barred_assignment(database.state(), Clock.now()) else return
  database.change(rules.no_caller(), (state, tx) => balance.rebalance(edit state, number, tx.now))
}
