#!/usr/bin/env python3
"""Runs the built server at its limits: 500 students in several shapes of team, a deadline that
most of them miss, hundreds of moves, and the largest file. It starts in an empty folder, with the
program in PROGRAM and a free port in PORT.
"""
import concurrent.futures
import csv
import http.client
import json
import os
import random
import subprocess
import time

STUDENTS = [f"s{number}" for number in range(500)]
READER_COUNT = 150  # Only these log in, since hashing passwords takes most of the time.
PASSWORD = "a long password"
slowest = {}


def start():
    settings = {**os.environ, "TEACHER_NAME": "teacher", "TEACHER_PASSWORD": PASSWORD}
    server = subprocess.Popen(
        [os.environ["PROGRAM"]], env=settings, stdout=subprocess.PIPE, stderr=open("log", "a")
    )
    assert server.stdout.readline(), "the server didn't start"
    return server


def call(token, method, path, body=None, kind="application/json", status=None):
    if isinstance(body, dict):
        body = json.dumps(body)
    headers = {"content-type": kind} if body else {}
    if token:
        headers["authorization"] = f"Bearer {token}"
    began = time.monotonic()
    connection = http.client.HTTPConnection("127.0.0.1", int(os.environ["PORT"]), timeout=60)
    connection.request(method, path, body, headers)
    reply = connection.getresponse()
    content = reply.read()
    connection.close()
    route = f"{method} {''.join(c for c in path.split('/')[-1] if not c.isdigit())[:12]}"
    slowest[route] = max(slowest.get(route, 0), time.monotonic() - began)
    assert reply.status == status if status else reply.status < 300, (path, reply.status, content)
    return json.loads(content) if "json" in reply.getheader("content-type", "") else content


def send_file(token, method, path, field, content, notes="", status=None):
    head = (
        f'--cut-here\r\ncontent-disposition: form-data; name="notes"\r\n\r\n{notes}\r\n'
        f'--cut-here\r\ncontent-disposition: form-data; name="{field}"; filename="a.csv"\r\n\r\n'
    )
    body = head.encode() + content + b"\r\n--cut-here--\r\n"
    return call(token, method, path, body, "multipart/form-data; boundary=cut-here", status)


def log_in(name):
    return call(None, "POST", "/login", {"name": name, "password": PASSWORD})["token"]


def hand_in(number, team, content=None, status=None):
    path = f"/rounds/{number}/teams/t{team}/dataset"
    content = content or f"{number},{team}".encode()
    send_file(teacher, "PUT", path, "data", content, "n" * 20_000, status)


def assignments(token, number):
    listed = call(token, "GET", "/assignments")["assignments"]
    return [each["name"] for each in listed if each["round"] == number]


def begin_round(team_count, reads, recent):
    settings = {"title": "Big", "reads_per_student": reads, "recent_rounds": recent}
    number = call(teacher, "POST", "/rounds", settings)["round"]
    order = random.sample(STUDENTS, len(STUDENTS))
    for team in range(team_count):
        members = {"team": f"t{team}", "students": order[team::team_count]}
        call(teacher, "POST", f"/rounds/{number}/teams", members)
    return number


def play_round(team_count, reads, recent):
    """Up to five teams are late, and come after half the readers have opened."""
    number = begin_round(team_count, reads, recent)
    late = min(5, team_count // 2)
    for team in range(late, team_count):
        hand_in(number, team)
    call(teacher, "POST", f"/rounds/{number}/start")
    for token in random.sample(readers, len(readers) // 2):
        for name in assignments(token, number):
            call(token, "POST", f"/assignments/{name}/open")
    for team in range(late):
        hand_in(number, team)

    report = call(teacher, "GET", f"/rounds/{number}/report")
    counts = [len(team["readers"]) for team in report["teams"]]
    print(f"{team_count} teams: {min(counts)} to {max(counts)} readers,", report["is_best_possible"])
    team_of = {name: team["team"] for team in report["teams"] for name in team["students"]}
    links = {
        (team_of[reader["student"]], team["team"])
        for team in report["teams"]
        for reader in team["readers"]
    }
    assert not any((read, reading) in links for reading, read in links), "a swap, or a team's own"
    assert len(report["short_datasets"]) == sum(count < 2 for count in counts)

    # With few teams, what was opened can rule out an even share.
    if team_count >= 100 and recent == 0:
        assert sum(counts) == 500 * reads and max(counts) - min(counts) <= 1, counts
    call(teacher, "POST", f"/rounds/{number}/close")


def volunteers_cover_a_missed_deadline():
    """Everyone who logs in opens all five, 40 send their checks, and those then ask at once."""
    number = begin_round(500, 5, 0)
    path = f"/rounds/{number}"
    for team in range(500):
        hand_in(number, team)
    call(teacher, "POST", f"{path}/start")
    keen = readers[:40]
    for token in readers:
        for name in assignments(token, number):
            call(token, "POST", f"/assignments/{name}/open")
            if token in keen:
                send_file(token, "POST", f"/assignments/{name}/checks", "check", b"fine")
    settings = {"checks_due": "2000-01-01T00:00:00Z", "grace_seconds": 1, "readers_wanted": 1}
    call(teacher, "PATCH", path, settings)
    time.sleep(1.1)
    short = {each["team"] for each in call(teacher, "GET", f"{path}/report")["short_datasets"]}
    assert len(short) >= 300

    def volunteer(token):
        name = call(token, "POST", f"{path}/extra", status=201)["name"]
        send_file(token, "POST", f"/assignments/{name}/checks", "check", b"fine")

    with concurrent.futures.ThreadPoolExecutor(len(keen)) as pool:
        list(pool.map(volunteer, keen))
    teams = call(teacher, "GET", f"{path}/report")["teams"]
    covered = [team["team"] for team in teams for each in team["readers"] if each["is_extra"]]
    assert len(covered) == len(keen) and short.issuperset(covered)

    # With every file replaced, no reader has the present one.
    for team in range(500):
        hand_in(number, team, f"{number},{team},again".encode())
    report = call(teacher, "GET", f"{path}/report")
    assert report["unread_datasets"] == sorted(f"t{team}" for team in range(500))
    assert all(team["latest_version"] == 2 for team in report["teams"])

    # These students' five overdue assignments are dropped now, and not again at closing.
    idle = set(STUDENTS[READER_COUNT:][:20])
    for team in report["teams"]:
        if idle.issuperset(team["students"]):
            call(teacher, "DELETE", f"{path}/teams/{team['team']}/dataset")

    call(teacher, "POST", f"{path}/close")
    rows = list(csv.DictReader(call(teacher, "GET", f"{path}/marks").decode().splitlines()))
    assert [row["student"] for row in rows] == sorted(STUDENTS)
    totals = {"late": 200, "overdue": 550, "dropped": 1750, "extras": 40, "on_time": 0, "pending": 0}
    assert {column: sum(int(row[column]) for row in rows) for column in totals} == totals


def most_of_the_class_is_moved():
    """Everyone who logs in opens all five. Then 400 are moved at once, and again, and 60 go back."""
    number = begin_round(100, 5, 10)
    path = f"/rounds/{number}"
    for team in range(100):
        hand_in(number, team)
    call(teacher, "POST", f"{path}/start")
    for token in readers:
        for name in assignments(token, number):
            call(token, "POST", f"/assignments/{name}/open")

    def teams():
        return call(teacher, "GET", f"{path}/report")["teams"]

    def readings(report):
        return [(each, team["team"]) for team in report for each in team["readers"]]

    def opened(report):
        return [row for row in readings(report) if "opened_version" in row[0]]

    def move(team, students, status=None):
        call(teacher, "POST", f"{path}/teams", {"team": team, "students": students}, status=status)

    before = teams()
    first_team = {name: team["team"] for team in before for name in team["students"]}
    movers = [name for team in before for name in team["students"][1:]]
    move("t100", STUDENTS, status=409)
    move("t0", movers, status=409)
    assert teams() == before
    for team, students in [(100, movers), (101, movers[1:])]:
        move(f"t{team}", students)
        hand_in(number, team)
    for name in random.sample(movers[1:], 60):
        move(first_team[name], [name])

    after = teams()
    team_of = {name: team["team"] for team in after for name in team["students"]}
    links = {(team_of[each["student"]], team) for each, team in readings(after)}
    assert not any((read, reading) in links for reading, read in links), "a swap, or a team's own"
    assert all(first_team[each["student"]] != team for each, team in readings(after))
    assert opened(before) == opened(after) != []

    # Nobody waits for a teammate's work, or for that of someone who has opened theirs.
    wrote = {name: {team} for name, team in first_team.items()}
    for team, students in [("t100", movers), ("t101", movers[1:])]:
        for name in students:
            wrote[name].add(team)
    teams_work = {(team_of[name], team) for name in STUDENTS for team in wrote[name]}
    checked = {(own, team) for each, team in opened(after) for own in wrote[each["student"]]}
    for each, team in readings(after):
        if "opened_version" not in each:
            assert (team_of[each["student"]], team) not in teams_work
            assert not any((team, own) in checked for own in wrote[each["student"]])
    call(teacher, "POST", f"{path}/close")


def largest_file_survives_a_kill():
    global server
    number = begin_round(3, 1, 0)
    largest = [random.randbytes(32 << 20) for _ in range(3)]
    for team in range(3):
        hand_in(number, team, largest[team])
    hand_in(number, 0, largest[0] + b"x", status=413)
    call(teacher, "POST", f"/rounds/{number}/start")
    reader = readers[0]
    path = f"/assignments/{assignments(reader, number)[0]}"
    call(reader, "POST", f"{path}/open")
    received = call(reader, "GET", f"{path}/data")
    check = send_file(reader, "POST", f"{path}/checks", "check", received[::-1])["id"]

    server.kill()
    server.wait()
    server = start()
    assert received in largest and call(reader, "GET", f"{path}/data") == received
    assert call(reader, "GET", f"/checks/{check}") == received[::-1]


random.seed(1)
server = start()
try:
    teacher = log_in("teacher")
    codes = [call(teacher, "POST", "/students", {"name": name})["invitation"] for name in STUDENTS]
    assert len(call(teacher, "GET", "/students")["students"]) == 500
    for code in codes[:READER_COUNT]:
        call(None, "POST", "/join", {"invitation": code, "password": PASSWORD})
    readers = [log_in(name) for name in STUDENTS[:READER_COUNT]]

    for team_count in [500, 125, 20, 10, 2]:
        play_round(team_count, reads=5, recent=0)
    for team_count in [250, 50]:
        play_round(team_count, reads=5, recent=10)
    volunteers_cover_a_missed_deadline()
    most_of_the_class_is_moved()
    largest_file_survives_a_kill()
    print({route: round(seconds, 2) for route, seconds in slowest.items() if seconds > 0.05})

    server.terminate()
    assert server.wait(30) == 0, "the server didn't stop cleanly"
finally:
    server.kill()
