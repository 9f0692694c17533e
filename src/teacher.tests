// The teacher's account follows the settings that the server is started with.
import json
import server/scenarios { Reply, anonymous, as_user, kill, run_command, start }
import ./classroom { three_teams, with_server }

with scenarios

fn log_in(name: Str, password: Str) -> Reply {
  anonymous().post("/login", json.object().put("name", name).put("password", password).finish())
}

fn restart_as(name: Str, password: Str) {
  start(["TEACHER_NAME={name}", "TEACHER_PASSWORD={password}"])
}

const report = "/rounds/1/report"

test "a new password in the settings replaces the teacher's, and ends their sessions" {
  with_server(() => {
    class = three_teams()
    class.start()
    before = class.teacher.get(report).body
    start([])
    expect class.teacher.get(report).body == before

    restart_as("teacher", "a new password")
    expect class.teacher.get(report).status() == 401
    expect log_in("teacher", "teacher password").status() == 401
    teacher = as_user("teacher").with_login(log_in("teacher", "a new password"))
    expect teacher.get(report).body == before
    expect class.student("ann").get("/rounds").status() == 200

    restart_as("", "")
    expect teacher.get(report).status() == 200
    expect log_in("teacher", "a new password").status() == 200

    restart_as("ann", "a new password")
    expect log_in("ann", "a new password").status() == 401
    expect classroom.log_in("ann").get(report).status() == 403
    expect class.student("ann").get("/rounds").status() == 200
  })
}

test "with a password that isn't acceptable, the server says why and doesn't start" {
  with_server(() => {
    teacher = classroom.log_in("teacher")
    kill()
    (password, reason) =
      each(("short", "8 to 4096"), ("iloveyou", "common"), ("", "TEACHER_PASSWORD"))
    refused = run_command("TEACHER_NAME={each("teacher", "second")} TEACHER_PASSWORD={password}")
    expect refused.exit_code != 0 and refused.stderr.contains(reason)

    start([])
    expect teacher.get("/students").status() == 200
  })
}
