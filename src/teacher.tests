// The teacher's account follows the settings that the server is started with.
import random
import server/scenarios { TestClient, anonymous, kill, run_command, start }
import ./classroom { enroll, log_in, send_login, three_teams, with_server }

with scenarios

fn restart_as(name: Str, password: Str) {
  start(["TEACHER_NAME={name}", "TEACHER_PASSWORD={password}"])
}

const report = "/rounds/1/report"

test "a new password in the settings replaces the teacher's, and ends their sessions" {
  with_server(() => {
    class = three_teams()
    class.start()
    before = class.teacher.get(report).body
    start([])
    expect class.teacher.get(report).body == before

    restart_as("teacher", "a new password")
    expect class.teacher.get(report).status() == 401
    expect send_login("teacher", "teacher password").status() == 401
    teacher = log_in("teacher", "a new password")
    expect teacher.get(report).body == before
    expect class.student("ann").get("/rounds").status() == 200

    restart_as("", "")
    expect teacher.get(report).status() == 200
    expect send_login("teacher", "a new password").status() == 200

    restart_as("ann", "a new password")
    expect send_login("ann", "a new password").status() == 401
    expect log_in("ann").get(report).status() == 403
    expect class.student("ann").get("/rounds").status() == 200
  })
}

test "with a password that isn't acceptable, the server says why and doesn't start" {
  with_server(() => {
    teacher = log_in("teacher")
    kill()
    (password, reason) =
      each(("short", "8 to 4096"), ("iloveyou", "common"), ("", "TEACHER_PASSWORD"))
    refused = run_command("TEACHER_NAME={each("teacher", "second")} TEACHER_PASSWORD={password}")
    expect refused.exit_code != 0 and refused.stderr.contains(reason)

    start([])
    expect teacher.get("/students").status() == 200
  })
}

test "a password with no name changes nothing, and logging out ends only that session" {
  with_server(() => {
    first = log_in("teacher")
    restart_as("", "a new password")
    expect send_login("teacher", "a new password").status() == 401

    second = log_in("teacher")
    expect second.post("/logout", "").status() == 204
    expect second.get("/students").status() == 401 and first.get("/students").status() == 200
    expect anonymous().get("/healthz").status() == 200
  })
}

const passwords: List<Text> = ["teacher password", "ann password", "a third password"]

// `latest` is a plain record of each account's password, and `sessions` of who should be signed in.
test "after any series of starts, only each account's latest password and its sessions work" (
  seed: u32,
) {
  with_server(() => {
    teacher = log_in("teacher")
    var rng = random.new(seed), latest = Map<Text, Text>()
    var sessions: List<(Text, TestClient, Bool)> = [
      ("teacher", teacher, true),
      ("ann", enroll(teacher, "ann"), true),
    ]
    latest["teacher"] = "teacher password"
    latest["ann"] = "ann password"

    for _ in 0..5 {
      names: List<Text> = ["teacher", "Teacher", "second@example.com", "ann", ""]
      (name, password) = (names[rng.below(names.size)], passwords[rng.below(passwords.size)])
      if rng.below(2) == 0 { scenarios.power_loss() }
      restart_as(name, if name == "" { "" } else { password })

      account = name.lower_ascii()
      if not ["ann", ""].has(account) and latest.get(account) != password {
        latest[account] = password
        for edit session in sessions {
          if session.0 == account { session.2 = false }
        }
      }

      for (_, client, works) in sessions {
        expect client.get("/rounds").status() == if works { 200 } else { 401 }
      }

      for who, right in latest {
        for wrong in passwords.filter(each => each != right) {
          expect send_login(who, wrong).status() == 401
        }

        client = log_in(who, right)
        expect client.get("/students").status() == if who == "ann" { 403 } else { 200 }
        sessions.push((who, client, true))
      }
    }
  })
}
