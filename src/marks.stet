// The teacher's marking sheet: how much of their reading each student in a round has done.
import csv { Csv }
import error
import server/http { Request, Response, Staff }
import server/verbs { Verbs }
import ./deadline
import ./dropped
import ./lapses
import ./state { database, Seat, SeatKey, State }

pub fn add_routes(edit router: http.Router<Text>) { router.write("GET /rounds/:round/marks", show) }

data Marks is Csv {
  student: Text,
  team: Text,
  withdrawn: Text,
  on_time: Int = 0,
  late: Int = 0,
  overdue: Int = 0,
  pending: Int = 0,
  dropped: Int,
  extras: Int = 0,  // only those that have a check
}

fn marks_of(state: State, student: SeatKey, seat: Seat, now: Moment) -> Marks {
  var marks = Marks {
    student: seat.student_name,
    team: seat.team,
    withdrawn: if seat.is_withdrawn { "yes" } else { "no" },
    dropped: dropped.count(state, student, seat),
  }

  for (key, assignment) in state.assignments.all().under(student).to_list() {
    if assignment.is_extra {
      if not state.checks_of(key).is_empty() { marks.extras += 1 }
      continue
    }

    match deadline.status(state, key, now) {
      :on_time => marks.on_time += 1
      :late => marks.late += 1
      :overdue => marks.overdue += 1
      :pending => marks.pending += 1
    }
  }

  marks
}

// Only the teacher chooses names, so they're written exactly, with no marks against formulas.
fn sheet(state: State, round: Int, now: Moment) -> Text {
  _ = error.found(state.rounds.get(round))
  seats = state.seats.all().under(round).to_list()
  var writer = csv.Writer.for_programs(',', line_ending: :lf)
  writer.write_header<Marks>()
  for (key, seat) in seats.sorted_by(((_, seat)) => seat.student_name[..]) {
    writer.write_record(marks_of(state, key, seat, now)) catch _ {
      panic("texts and numbers can always be written")
    }
  }

  writer.take_text()
}

fn show(teacher: Staff<Text>, request: Request, round: Int) -> Response {
  now = lapses.save_catch_up(teacher)
  text = database.read(request, state => sheet(state, round, now))
  http.bytes(200, "text/csv; charset=utf-8", text.into_bytes()).as_attachment("marks-{round}.csv")
}
