// A student who has finished can volunteer for one more dataset, which is short of readers.
import error
import format { Flat }
import json { Json }
import server/http { Request, Response, SignedIn }
import server/verbs { Verbs }
import ./access { Viewer }
import ./assignments { Opened }
import ./deadline
import ./exchange { Exchange }
import ./state { database, Assignment, State }

pub fn add_routes(edit router: http.Router<Text>) {
  router.write("POST /rounds/:round/extra", volunteer)
}

// One of the short datasets that have the fewest readers, chosen by chance.
fn neediest(state: State, round: Int, teams: [Text], now: Moment) -> Text? {
  fewest = try teams.map(team => deadline.reader_count(state, (round, team), now)).min()
  if fewest >= state.settings(round).readers_wanted { return none }
  tied = teams.filter(team => deadline.reader_count(state, (round, team), now) == fewest)
  tied[Random.below(tied.size)]
}

// Gives the viewer an extra that's already opened, and returns its name.
fn give(edit state: State, viewer: Viewer, number: Int, now: Moment) -> Text {
  claim if succeeds and (old state).is_valid() { state.is_valid() }

  seat = viewer.seat(state, number)
  round = state.open_round(number)
  if round.phase is :collecting {
    fail error.conflict("the round hasn't started", code: "not_started")
  }

  allowed = Exchange(state, number, round.settings, now).teams_allowed(viewer.id)
    else fail error.conflict("you aren't taking part in the exchange", code: "not_taking_part")
  mine = state.assignments.all().under((number, viewer.id)).keys()
  if mine.any(key => state.checks_of(key).is_empty()) {
    fail error.conflict("send a check of each of your assignments first", code: "unfinished")
  }

  // The obstacles leave out a swap with an unopened assignment, as the planner could move that.
  one_way = allowed.filter(
    team => state.assignments.count_by(it => it.link, (number, team, seat.team)) == 0
  )
  team = neediest(state, number, one_way, now)
    else fail error.conflict("there's nothing more for you to read", code: "nothing_needed")

  name = exchange.neutral_name()
  extra = Assignment { name, reader_team: seat.team, is_extra: true }
  state.assignments.insert((number, viewer.id, team), extra)
  assignments.mark_opened(edit state, viewer, name, now)
  exchange.rebalance(edit state, number, now)
  name
}

data ExtraView is Json { name: Text, opened: Flat<Opened> }

fn volunteer(caller: SignedIn<Text>, request: Request, round: Int) -> Response {
  database.write(request, caller, (state, tx) => {
    viewer = access.viewer_for(caller)
    exchange.catch_up(edit state, tx.now)
    name = give(edit state, viewer, round, tx.now)
    opened = assignments.opened_view(name, assignments.received(state, viewer, name))
    http.json_of(201, ExtraView { name, opened: Flat(opened) })
  })
}
