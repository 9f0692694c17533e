// A student who has finished can volunteer for one more dataset, which is short of readers.
import error
import format { Flat }
import json { Json }
import server/http { Request, Response, SignedIn }
import server/verbs { Verbs }
import ./access { Viewer }
import ./assignments { Opened }
import ./balance
import ./deadline { is_short, reader_count }
import ./exchange
import ./lapses
import ./state { database, Assignment, AssignmentKey, State, stays_fair }

pub fn add_routes(edit router: http.Router<Text>) {
  router.write("POST /rounds/:round/extra", volunteer)
}

// One of the short datasets that have the fewest readers, chosen by chance.
fn neediest(state: State, round: Int, teams: [Text], now: Moment) -> Text? {
  claim if result is some(chosen) { teams.has(chosen) and is_short(state, (round, chosen), now) }
  claim every team in teams {
    match result {
      some(chosen) =>
        reader_count(state, (round, chosen), now) <= reader_count(state, (round, team), now)
      none => not is_short(state, (round, team), now)
    }
  }

  fewest = try teams.map(team => reader_count(state, (round, team), now)).min()
  if fewest >= state.settings(round).readers_wanted { return none }
  tied = teams.filter(team => reader_count(state, (round, team), now) == fewest)
  tied[Random.below(tied.size)]
}

// The team whose dataset the viewer should get as an extra. This makes every refusal.
fn choose(state: State, viewer: Viewer, round: Int, now: Moment) -> Text {
  claim if succeeds {
    is_short(state, (round, result), now) and may_add(state, (round, viewer.id, result))
  }

  seat = viewer.seat(state, round)
  if state.open_round(round).phase is :collecting {
    fail error.conflict("the round hasn't started", code: "not_started")
  }

  allowed = exchange.teams_allowed(state, round, viewer.id, now)
    else fail error.conflict("you aren't taking part in the exchange", code: "not_taking_part")
  mine = state.assignments.all().under((round, viewer.id)).keys()
  if mine.any(key => state.checks_of(key).is_empty()) {
    fail error.conflict("send a check of each of your assignments first", code: "unfinished")
  }

  // The obstacles leave out a swap between teams with an unopened assignment, as the planner could
  // move that.
  without_swaps = allowed.filter(team => {
    state.assignments.count_by(it => it.link, (round, team, seat.team)) == 0
  })

  neediest(state, round, without_swaps, now)
    else fail error.conflict("there's nothing more for you to read", code: "nothing_needed")
}

// This could be an unopened assignment in a valid State.
spec fn may_add(state: State, key: AssignmentKey) -> Bool {
  seat = state.seats.row((key.0, key.1)) else return false
  state.rounds.row(key.0)?.phase == :exchanging
    and state.is_seated_author(key.0, key.1, seat.team)
    and state.is_safe_to_open(key)
    and not state.has_opened(key.0, key.2, seat.team)
    and every other: AssignmentKey {
      if other.0 == key.0 and other.2 == seat.team {
        state.assignments.row(other)?.reader_team != key.2
      }
    }
}

// Saves an extra as an unopened assignment, and opens it.
fn add(edit state: State, key: AssignmentKey, name: Str, now: Moment) {
  proved require may_add(state, key)
  claim if (old state).is_valid() { state.is_valid_outside(key.0) }
  claim state.assignments.differs_only_at((old state).assignments, key)
  claim state.is_fair_opening(key)

  seat = state.seats.get((key.0, key.1)) else panic("a reader has no seat")
  extra = Assignment { name, reader_team: seat.team, is_extra: true }
  state.assignments.insert(key, extra)
  assignments.add_receipt(edit state, key, extra, now)
}

// Gives the viewer an extra, and returns its name.
fn give(edit state: State, viewer: Viewer, round: Int, now: Moment) -> Text {
  claim if succeeds and (old state).is_valid() { state.is_valid() }
  claim if succeeds { state.has_opened_fairly(old state) }

  // The viewer now has a dataset that was short, under this name and at its latest version.
  claim if succeeds {
    any team: Text {
      is_short(old state, (round, team), now)
        and state.assignments.row((round, viewer.id, team)) is some(extra)
        and extra.name == result
        and extra.is_extra
        and extra.receipt?.version == state.datasets.row((round, team))?.latest_version
    }
  }

  key: AssignmentKey = (round, viewer.id, choose(state, viewer, round, now))
  name = balance.neutral_name()
  add(edit state, key, name, now)
  spec added = state
  balance.rebalance(edit state, round, now)
  proof stays_fair(added, state, key)
  name
}

data ExtraView is Json { name: Text, opened: Flat<Opened> }

fn volunteer(caller: SignedIn<Text>, request: Request, round: Int) -> Response {
  database.write(request, caller, (state, tx) => {
    viewer = access.viewer_for(caller)
    lapses.catch_up(edit state, tx.now)
    name = give(edit state, viewer, round, tx.now)
    opened = assignments.opened_view(name, assignments.received(state, viewer, name))
    http.json_of(201, ExtraView { name, opened: Flat(opened) })
  })
}
