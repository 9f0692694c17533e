# Dataset swap

An HTTP drop box for one statistics class. Each team hands in a dataset with notes, and classmates
get it under a neutral name to reanalyze. Their checks go back to the team, unsigned. Late teams
and withdrawals are woven in by moving only the assignments that nobody has opened, and the teacher
sees which datasets are short of readers, and why. After a deadline, readers who send no check stop
counting, and students who have finished can volunteer in their place. NOTES.md has the rules.

## Running it

    stet build
    TEACHER_NAME=teacher TEACHER_PASSWORD='a long password' tmp/main

It listens on `HOST` and `PORT` (127.0.0.1:8080), and keeps its data in the folder `DATA` (data).
The two settings add the teacher's account the first time that they name it. Starting with a
different password replaces that teacher's, and ends their sessions. If it isn't acceptable (under 8
characters, say, or a very common one), the server says why and doesn't start. Starting with the same
one, or with neither setting, changes nothing, except that the first start on an earlier release's
data signs the teacher out. The settings never change a student's account.

To serve other machines, put it behind a proxy with TLS that sends `X-Forwarded-For`. Set `HOSTS` to
its public name, and `STET_BEHIND_PROXY` to `https`. Without that, everyone counts as one address,
and anyone's wrong passwords can shut the teacher out.

## A round, with curl

```sh
URL=http://127.0.0.1:8080
field() { sed "s/.*\"$1\":\"\([^\"]*\)\".*/\1/"; }
as() { who=$1; shift; curl -sS -H "Authorization: Bearer $(cat $who.token)" "$@"; echo; }
log_in() { curl -s $URL/login -d "name=$1&password=a+long+password" | field token > $1.token; }

log_in teacher
as teacher $URL/rounds --json '{"title": "Heights", "readers_wanted": 1}'

# Three students join, each as a team of one, and hand in.
for name in ann bo cy; do
  code=$(as teacher $URL/students --json "{\"name\": \"$name\"}" | field invitation)
  curl -s $URL/join --json "{\"invitation\": \"$code\", \"password\": \"a long password\"}"
  log_in $name
  as teacher $URL/rounds/1/teams --json "{\"team\": \"$name-team\", \"students\": [\"$name\"]}"
  echo "height,$name" > $name.csv
  as $name -X PUT $URL/rounds/1/teams/$name-team/dataset -F data=@$name.csv -F 'notes=In cm.'
done
as teacher -X POST $URL/rounds/1/start

# Ann opens her assignment, downloads it and sends a check.
mine=$(as ann $URL/assignments | field name)
as ann -X POST $URL/assignments/$mine/open
as ann -OJ $URL/assignments/$mine/data
echo 'Row 3 looks like a typo.' > check.txt
as ann $URL/assignments/$mine/checks -F check=@check.txt

# It has reached one of the other teams.
as bo $URL/rounds/1/teams/bo-team/checks
as cy $URL/rounds/1/teams/cy-team/checks
as teacher $URL/rounds/1/report
as teacher $URL/rounds/1/marks
```

## Routes

Bodies are JSON, and uploads are multipart forms. An error has a code in `error`, and a `message`.

| Who | Route | What it does |
|-|-|-|
| Anyone | `POST /join` | Sets a password, given `invitation` and `password` |
| | `POST /login` | Returns a bearer `token`, given `name` and `password` |
| | `GET /healthz` | Says that the server is up |
| Signed in | `POST /logout`, `GET /rounds` | A student sees the rounds that they're in, with their team |
| Teacher | `GET /students`, `POST /students` | Lists the class, or returns an `invitation` for a `name` |
| | `POST /students/:name/invitation` | Invites again, as for a forgotten password |
| | `DELETE /students/:name` | Shuts the account, and withdraws them from the open round |
| | `POST /rounds`, `PATCH /rounds/:round` | Creates a round, or changes its settings |
| | `POST /rounds/:round/teams` | Puts or moves `students` onto a `team`, whose name has a-z, 0-9 and - |
| | `POST /rounds/:round/start` | Hands out what has come in, and from then on what comes late |
| | `POST /rounds/:round/close` | Ends submissions, and drops unopened assignments |
| | `GET /rounds/:round/report` | Shows who reads what, and what's short or unread |
| | `GET /rounds/:round/marks` | Downloads a CSV file that has a row for each student |
| Team or teacher | `PUT /rounds/:round/teams/:team/dataset` | Hands in a version: the file `data` and the text `notes` |
| | `GET`, `DELETE` on the same path | Lists the versions, or withdraws the dataset |
| | `GET …/dataset/versions/:number` | Downloads a version |
| | `GET /rounds/:round/teams/:team/checks` | Lists the checks, each with the version that it's about |
| Self or teacher | `DELETE /rounds/:round/students/:name` | Withdraws a student from the round |
| Student in the round | `POST /rounds/:round/extra` | Gives them one more dataset, already opened |
| Reader | `GET /assignments` | Lists their assignments, each with its `status` and `is_extra` |
| | `POST /assignments/:name/open` | Begins the download: fixes the assignment, and returns the notes |
| | `GET /assignments/:name/data` | Downloads the file, once it's opened |
| | `POST`, `GET /assignments/:name/checks` | Sends the file `check`, or lists those sent |
| Its reader, team or teacher | `GET /checks/:id` | Downloads a check |

A round has a `title`, and these settings:

| Setting | Default | Meaning |
|-|-|-|
| `reads_per_student` | 1 (1 to 5) | How many datasets each student is given |
| `readers_wanted` | 2 (1 to 100) | A dataset that has fewer readers is reported as short |
| `recent_rounds` | 1 (0 to 10) | How many rounds back a pairing counts as recent |
| `checks_due` | none | The deadline, such as `2027-03-05T17:00:00Z`. It may be past, and `null` clears it |
| `grace_seconds` | 86,400 (1 to 2,592,000) | Past the deadline, how long after opening a reader still counts |

For each short dataset, the report's `why_not` counts the other students who take part, by reason:
`no_check`, `own_team`, `already_received`, `mutual_swap`, `recent_pairing`, `opened_their_share` or
`needed_elsewhere`. Raising `reads_per_student` or lowering `recent_rounds` often closes the gap.
The search for assignments has a limit, which a round can reach when almost every pair of teams is
needed. The report's `is_best_possible` is then false, and the constraints still hold.

The report gives each team that has handed in its `latest_version`. `unread_datasets` has the sorted
names of the `handed_in` teams whose present file has no counted reader. A reader has that file if they
opened the same bytes, whatever the notes, or if their assignment is unopened. The list is empty before
the start, and is still given after closing. It doesn't affect what's short, or who is given what.

**Moves.** Until the round closes, the teacher can move a student, even off a team that has handed in.
The old team keeps its dataset and checks, and the student keeps what they've opened. They're never
given the dataset that they left, and are an `own_team` in its `why_not`. A request moves everyone
that it names or nobody. It gets 409 `team_handed_in` if it would empty a team that has handed in,
`own_team` if a student has opened the new team's dataset, and `mutual_swap` if what's been opened
would have two teams reading each other. For the last two, the message gives the student's position
in `students`, from 0.

**Authors.** A dataset's authors are its team, and anyone who left that after it had handed in. A file
that's barred to a student as their own work, from this round or an earlier one, is barred to everyone
who is now on their team, even if that student has withdrawn. They're all `own_team`. Once a student
has opened a dataset, none of its authors is given one of that round that this student is an author of,
and they're `mutual_swap`. Both rules cover extras, and can leave a dataset short. What's already opened
stays, and neither makes a move be refused.

**The deadline.** An assignment's first check makes it `on_time`, or `late` if it was sent after the
deadline as that now stands. Without a check it's `pending`, or `overdue` once the deadline has
passed. From then on a reader counts only if they've sent a check, or opened the dataset less than
`grace_seconds` ago and haven't withdrawn. Any other has lapsed, and is a `no_check` in `why_not`.
Unopened assignments then move to where they're needed. The report, the marks and a student's list
save that move if they're the first to notice it. So they can fail when the disk is full, and they
don't answer `HEAD`.

**Extras.** A volunteer gets the short dataset with the fewest counted readers, of those that the
constraints allow them, and ties go by chance. The reply has its `name` and what opening returns.
It's outside their share, and is never `overdue` or `late`. A refusal is 409, with the first of
these that applies: `round_closed`, `not_started`, `not_taking_part` (they've withdrawn, or their
team has no dataset in the exchange), `unfinished` (one of their assignments in the round has no
check) and `nothing_needed`.

**The marks** have the columns `student,team,withdrawn,on_time,late,overdue,pending,dropped,extras`.
The statuses count ordinary assignments, `dropped` those that were unopened at closing, and `extras`
the extras that have a check. `dropped` is 0 for a round that closed before there were marks. When a
dataset is withdrawn, each overdue assignment that this takes back from the team's own students is
`dropped` too, even if the deadline then changes. It stops counting if that student takes part again.

Limits: 500 students in a round, 32 MiB in a file, 20,000 bytes of notes, 100 versions of a dataset,
20 checks of an assignment, and 1 GiB of files from each person.

## What's proved, checked and tested

**Proved** of every route, including the one for extras, taking the store and sign-in libraries on trust:
- Nobody is assigned their own team's dataset, or is moved to a team whose dataset they've opened in
  that round.
- Nobody opens a file that their team in any round has handed in, or one that they've opened before.
  A team that they were moved off still counts as theirs, but only if it had handed in by then.
- Nobody opens a file that someone who is on their team at that moment is an author of, in any round.
- Nobody opens a dataset once one of its authors has opened, in that round, one that they're an author
  of. No assignment is left waiting whose opening would break this rule or the two above.
- In one round, no two teams read each other. That holds if every reader is counted on their present
  team, and also if every reader is counted on the team that they were on when they opened.
- In one round, nobody is assigned a team's dataset twice, even in another version.
- An opened assignment, a stored version and a check are never changed or removed.
- Opening fixes an assignment to one version of its dataset, and each check is saved with that
  version. That it's the latest version at the time is only tested.
- No move empties a team that has handed in. Only the latest round is open, and a closed one stays
  closed.

These are also checked on every change, but it's proved that no route tries to break one. So no
hand-in, opening or extra is refused by that check. The proofs stop here:
- The rules about authors go by the teams at the moment of opening. A later move can put a student on
  a team with someone whose work they've opened, or leave two students having opened each other's.
- They know a file by its stored SHA-256, so a copy with one byte changed is another file. That this
  is the hash of the bytes that are sent is only tested.
- They're about data that this server has saved, starting from an empty folder. That an earlier
  release's unopened assignments are brought under these rules at the start is only tested.
- They don't say that anyone is given anything, or that a request can't fail for another reason.
  That valid requests are accepted is only tested.

**Proved of the lookups that the routes use:** an assignment is found only for its reader, and the
version found for it is the one that it records. A team is found only for its current members and
the teacher, and a check only for those and its writer. That each route uses these lookups, lets in
those whom it should and sends the right bytes is only tested, and so is who counts as the teacher.

**Proved of the functions that save uploads:** once a hand-in is accepted, its file and notes are
the team's latest version. Once a check is accepted, its file is stored under the assignment that
its sender named.

**Proved of the functions that move students:** a move changes no dataset, version, check or opened
assignment. They find a reason to refuse with `own_team` or `mutual_swap` in exactly these cases:
- The student has opened the new team's dataset.
- The student has opened another team's dataset, and someone who is on that team now has opened the
  new team's.

Which code is sent, that a refusal saves nothing, and that any other valid request moves everyone whom
it names is only tested.

**Proved of the functions behind the report and extras,** for the time that they're given:
- A dataset's readers are exactly those who count by the rule above, each once.
- Once a round has started, a dataset that the report lists as handed in is reported short if it has
  too few of those, and no dataset that has enough is. Which ones it lists as handed in is only tested.
- Once a round has started, a dataset that the report lists as handed in is reported unread if none of
  those readers has its present file, and no dataset is if one of them has. The order of that list, and
  `latest_version`, are only tested.
- An extra is of a dataset that was short just before, and is saved as opened at its latest version.
  Of the datasets that were found to be allowed, none has fewer readers. That all of the allowed ones
  are found, and that ties go by chance, is only tested.
- Rebalancing, whether after a lapse or anything else, changes no opened assignment and no check.

That the routes pass the present time, and choose and save an extra in one change so that two
volunteers can't both fill one gap, is only tested.

**Proved of the functions that build a student's replies:**
- Their assignments are listed by round, and then by neutral name.
- Opening one shows nothing of the version but its notes, and its file's hash, size and ending.
- A reader's view of their check doesn't depend on which team or which version had the file, and
  a team's view of a check doesn't depend on which reader it's recorded under.

Each team draws a number when it first hands in, and it's proved that the teams are lined up for the
hand-out by those numbers. That the numbers and the neutral names are random, and that the routes send
these replies and no more, is only tested. So anonymity as a whole is only tested: one student's
replies are compared byte for byte in two classes, which differ in who sent each file and check, and
in when and how often they handed in. How long a reply takes isn't compared, and nor is when a check
was sent, which its team is told.

**Proved of the planner,** which decides who reads what: however soon its search stops, it leaves a
student short of their share only if every other dataset is barred to them or would make a swap.
That it's told the right shares and bars, and that all of its answer is saved, is only tested.

**Only tested:** that a withdrawn dataset isn't handed out and a withdrawn student is given nothing,
avoiding recent pairings, balance, statuses, an extra's refusals, the marks, the rest of the report,
replacing the teacher's password, and surviving crashes and disk faults. The planner is compared with
trying every plan on small classes. Random terms are compared with a plain record of the rules,
including each shortage and its reasons, each unread file, each status, each extra, each move and the
marks. So are random series of starts with different teachers' settings. A scene tries every value of
`recent_rounds`. test/largest.py runs 500 students, 40 volunteers at once, a move of 400 students and
the largest file through the built server.
