// The routes for rounds. A round is one exercise, with its own teams, datasets and assignments.
import error
import json { Json }
import server/http { Created, Reply, Request, Response, Staff }
import server/verbs { Verbs }
import ./state { database, Phase, Round, Settings }

pub fn add_routes(edit router: http.Router<Text>) { router.write("POST /rounds", create) }

data RoundView is Json { round: Int, phase: Phase, settings: Settings }

fn view(number: Int, round: Round) -> RoundView {
  RoundView { round: number, phase: round.phase, settings: round.settings }
}

fn create(teacher: Staff<Text>, request: Request, settings: Settings) -> Response {
  database.write(request, teacher, (state, _) => {
    if state.current_round() is some(open) {
      fail error.conflict("close round {open} first", code: "round_still_open")
    }

    (number, round) = (state.rounds.size() + 1, Round { settings })
    state.rounds.insert(number, round)
    Created(view(number, round)).respond()
  })
}
