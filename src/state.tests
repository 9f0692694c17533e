// These tests break each rule in `State.rules` on purpose. The routes never do, so nothing else
// would notice if a rule were weakened or removed.

// Returns the name of the rule that refuses this edit, or none if it's allowed.
fn refusal(before: State, make_edit: fn(edit State)) -> Text? {
  var after = copy before, tx = saved_state.fake_tx("anyone", Moment.epoch())
  make_edit(edit after)
  saved_state.run_rules(before, after, edit tx)
  tx.broken_rule.map(broken => "{broken.text()}")
}

fn round_in(phase: Phase) -> Round { Round { settings: Settings { title: "Heights" }, phase } }

test "only the latest round is open, and a closed one stays closed" {
  rule = "only the latest round is open, and a closed one stays closed"
  var before = State {}
  before.rounds.put(1, round_in(:exchanging))
  expect refusal(before, state => state.rounds.put(2, round_in(:collecting))) == rule
  expect refusal(before, state => state.rounds.put(1, round_in(:closed))) is none

  before.rounds.put(1, round_in(:closed))
  expect refusal(before, state => state.rounds.put(2, round_in(:collecting))) is none
  expect refusal(before, state => state.rounds.put(1, round_in(:exchanging))) == rule
}
