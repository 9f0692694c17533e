// The routes for rounds. A round is one exercise, with its own teams, datasets and assignments.
import error
import json { Json }
import server/http { Created, Reply, Request, Response, SignedIn, Staff }
import server/verbs { Verbs }
import ./access
import ./balance
import ./dropped
import ./lapses
import ./state { database, AssignmentKey, Phase, Round, SeatKey, Settings, State }

pub fn add_routes(edit router: http.Router<Text>) {
  router.read("GET /rounds", list)
  router.write("POST /rounds", create)
  router.write("POST /rounds/:round/start", start_exchange)
  router.write("POST /rounds/:round/close", close)
  router.write("PATCH /rounds/:round", change_settings)
}

data RoundView is Json {
  round: Int,
  phase: Phase,
  settings: Settings,
  my_team: Text? = none,
  is_withdrawn: Bool? = none,
}

data RoundList is Json { rounds: List<RoundView> }

fn view(number: Int, round: Round) -> RoundView {
  RoundView { round: number, phase: round.phase, settings: round.settings }
}

// The teacher sees every round, and a student sees those that they have a seat in.
fn list(caller: SignedIn<Text>, request: Request) -> RoundList {
  database.read(request, state => RoundList {
    rounds: state.rounds.all().to_list().filter_map(((number, round)) => {
      seat = state.seats.get((number, caller.id))
      if seat is none and not access.viewer_for(caller).is_teacher { return none }
      RoundView { ..view(number, round), my_team: seat?.team, is_withdrawn: seat?.is_withdrawn }
    }),
  })
}

fn create(teacher: Staff<Text>, request: Request, settings: Settings) -> Response {
  database.write(request, teacher, (state, _) => {
    if state.current_round() is some(open) {
      fail error.conflict("close round {open} first", code: "round_still_open")
    }

    (number, round) = (state.rounds.size() + 1, Round { settings })
    state.rounds.insert(number, round)
    Created(view(number, round)).respond()
  })
}

// Hands out what has come in. From here on, each late submission is woven in as it arrives.
fn start_exchange(teacher: Staff<Text>, request: Request, round: Int) -> Response {
  database.write(request, teacher, (state, tx) => {
    started = Round { ..state.open_round(round), phase: :exchanging }
    state.rounds.put(round, started)
    balance.rebalance(edit state, round, tx.now)
    http.json_of(200, view(round, started))
  })
}

fn change_settings(
  teacher: Staff<Text>,
  request: Request,
  round: Int,
  patch: http.Patch<Settings>,
) -> Response {
  database.write(request, teacher, (state, tx) => {
    var changed = state.open_round(round)
    changed.settings = patch.applied_to(changed.settings)
    state.rounds.put(round, changed)
    balance.rebalance(edit state, round, tx.now)
    http.json_of(200, view(round, changed))
  })
}

// Drops the assignments that nobody has opened, and counts them for the marks. The rest can still
// be downloaded and checked.
pub fn close_round(edit state: State, number: Int) -> Round {
  claim if succeeds and (old state).is_valid() { state.is_valid() }

  closed = Round { ..state.open_round(number), phase: :closed }
  state.rounds.put(number, closed)
  keys = state.assignments.all().under(number).keys()
  for at, key in keys {
    invariant every place: SeatKey {
      state.seats.row(place)?.team == (old state).seats.row(place)?.team
    }

    invariant every each: AssignmentKey {
      state.assignments.row(each) is none
        or identical(state.assignments.row(each), (old state).assignments.row(each))
    }

    invariant every done in 0..at { not state.is_waiting(keys[done]) }

    if state.assignments.get(key)?.receipt is not none { continue }
    state.assignments.remove(key)
    dropped.record_at_closing(edit state, (number, key.1))
  }

  closed
}

fn close(teacher: Staff<Text>, request: Request, round: Int) -> Response {
  database.write(request, teacher, (state, tx) => {
    lapses.catch_up(edit state, tx.now)
    http.json_of(200, view(round, close_round(edit state, round)))
  })
}
