import server/scenarios
import ./classroom { four_alone, with_server }

with scenarios

test "nothing is handed out until the teacher starts, and then only to teams that gave" {
  with_server(() => {
    class = four_alone()
    class.hand_in(["ann", "bo", "cy"])
    expect class.assignments("ann").is_empty()
    expect class.student("ann").post("/rounds/1/start", "").status() == 403

    class.start()
    expect ["ann", "bo", "cy", "di"].map(name => class.assignments(name).size) == [1, 1, 1, 0]
  })
}

test "a late team is woven in and a withdrawn one out, while the others' names stay the same" {
  with_server(() => {
    class = four_alone()
    class.hand_in(["ann", "bo", "cy"])
    class.start()
    names = ["ann", "bo"].map(name => class.assignments(name))

    class.hand_in(["di"])
    expect class.assignments("di").size == 1
    expect class.student("cy").delete("/rounds/1/teams/cy/dataset").status() == 204
    expect class.assignments("cy").is_empty() and class.assignments("di").size == 1
    expect ["ann", "bo"].map(name => class.assignments(name)) == names
  })
}
