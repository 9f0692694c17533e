// What a student has been given to read. No reply here says which team a dataset is from.
import json { Json }
import server/http { Request, SignedIn }
import server/verbs { Verbs }
import ./state { database }

pub fn add_routes(edit router: http.Router<Text>) { router.read("GET /assignments", list) }

data AssignmentView { name: Text, round: Int }
data AssignmentList is Json { assignments: List<AssignmentView> }

fn list(caller: SignedIn<Text>, request: Request) -> AssignmentList {
  database.read(request, state => {
    views = state.rounds.all().keys().flat_map(round => {
      state.assignments.all()
        .under((round, caller.id))
        .map(row => { AssignmentView { name: row.value().name, round } })
    })

    // The rows are in the order of their teams' names, which the list mustn't show.
    AssignmentList { assignments: views.sorted_by(view => (view.round, view.name[..])) }
  })
}
