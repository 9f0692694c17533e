import server/scenarios { anonymous, kill, start }
import ./classroom { log_in, with_server }

test "the teacher creates a round, which outlasts a crash and has to end before the next"
    with scenarios {
  with_server(() => {
    teacher = log_in("teacher")
    expect anonymous().post("/rounds", `{"title":"Heights"}`).status() == 401
    expect teacher.post("/rounds", `{"title":"Heights","reads_per_student":0}`).status() == 400

    created = teacher.post("/rounds", `{"title":"Heights"}`)
    expect created.status() == 201 and created.int_at("round") == 1
    expect created.text_at("phase") == "collecting"

    kill()
    start([])
    expect teacher.post("/rounds", `{"title":"Sleep"}`).text_at("error") == "round_still_open"
  })
}
