# Dataset swap

This is an HTTP drop box for a statistics teacher whose students reanalyze one another's data. One
server holds one class. In each round, every team hands in a dataset with notes, and individual
classmates get it under a neutral name. Their checks go back to the team, unsigned.

The server keeps students away from their own team's work, from swapping and from recent pairings.
When a team is late or withdraws, it moves only the assignments that nobody has opened. If that leaves
a dataset short of readers, the teacher is told why.

## Starting the server

    stet build
    TEACHER_NAME=teacher TEACHER_PASSWORD='a long password' tmp/main

It listens on `HOST` and `PORT` (127.0.0.1:8080), and keeps its data in the folder `DATA` (data).

The two settings add the teacher's account the first time that they name it. Starting with a different
password replaces that teacher's, and ends their sessions. If the password is missing or isn't
acceptable (under 8 characters, say, or a very common one), the server says why and doesn't start.
Starting with the same password, or with no name, changes nothing. The exception is the first start on
data from a release that couldn't replace passwords, which signs the named teacher out. The settings
never change a student's account.

To serve other machines, put it behind a proxy with TLS that sends `X-Forwarded-For`. Set `HOSTS` to
its public name, and `STET_BEHIND_PROXY` to `https`. Without that, everyone counts as one address,
and anyone's wrong passwords can shut the teacher out.

## Running a round

1. The teacher invites each student, who uses the invitation to choose a password.
2. The teacher creates a round, and puts the students on teams.
3. Each team hands in a dataset. It can replace that with a new version, or withdraw it.
4. The teacher starts the round, and each student whose team has a dataset is given others to read.
5. A student opens an assignment, which fixes it to the dataset's latest version. They download it,
   and send a check.
6. The teacher watches the report, closes the round and downloads the marks. Only then can the next
   round be created.

This script plays a round against a new server, started as above. Run it in an empty folder, since it
saves a few files.

```sh
URL=http://127.0.0.1:8080
field() { sed "s/.*\"$1\":\"\([^\"]*\)\".*/\1/"; }
as() { who=$1; shift; curl -sS -H "Authorization: Bearer $(cat $who.token)" "$@"; echo; }
log_in() { curl -s $URL/login -d "name=$1&password=a+long+password" | field token > $1.token; }

log_in teacher
as teacher $URL/rounds --json '{"title": "Heights", "readers_wanted": 1}'

# Three students join, each as a team of one, and hand in.
for name in ann bo cy; do
  code=$(as teacher $URL/students --json "{\"name\": \"$name\"}" | field invitation)
  curl -s $URL/join --json "{\"invitation\": \"$code\", \"password\": \"a long password\"}"
  log_in $name
  as teacher $URL/rounds/1/teams --json "{\"team\": \"$name-team\", \"students\": [\"$name\"]}"
  echo "height,$name" > $name.csv
  as $name -X PUT $URL/rounds/1/teams/$name-team/dataset -F data=@$name.csv -F 'notes=In cm.'
done
as teacher -X POST $URL/rounds/1/start

# Ann opens her assignment, downloads it and sends a check.
mine=$(as ann $URL/assignments | field name)
as ann -X POST $URL/assignments/$mine/open
as ann -OJ $URL/assignments/$mine/data
echo 'Row 3 looks like a typo.' > check.txt
as ann $URL/assignments/$mine/checks -F check=@check.txt

# It has reached one of the other teams.
as bo $URL/rounds/1/teams/bo-team/checks
as cy $URL/rounds/1/teams/cy-team/checks

# The teacher sees who read what, closes the round and gets the marks.
as teacher $URL/rounds/1/report
as teacher -X POST $URL/rounds/1/close
as teacher $URL/rounds/1/marks
```

Either Bo or Cy sees Ann's check, since the hand-out is random. In the marks, Ann has one assignment
`on_time`, and the other two each have one `dropped`, because they never opened theirs.

## How a round works

A round has a `title`, and these settings, which the teacher can change until it closes.

| Setting | Default | Meaning |
|-|-|-|
| `reads_per_student` | 1 (1 to 5) | How many datasets each student is given |
| `readers_wanted` | 2 (1 to 100) | A dataset that has fewer readers is reported as short |
| `recent_rounds` | 1 (0 to 10) | How many rounds back a pairing counts as recent |
| `checks_due` | none | The deadline, such as `2027-03-05T17:00:00Z`. It may be past, and `null` clears it |
| `grace_seconds` | 86,400 (1 to 2,592,000) | Past the deadline, how long after opening a reader still counts |

NOTES.md has the rules that must always hold, and the finer points that this page leaves out.

### Who is given what

A dataset's *authors* are its team, and anyone who left that team after it had handed in. The reasons
below keep a student from a dataset, whether as an ordinary assignment or as an extra. None of them
gives way so that a dataset gets a reader.

| Reason | Meaning |
|-|-|
| `own_team` | They're an author of the file, in this round or an earlier one. Or someone who is now on their team is, even if that student has withdrawn. |
| `already_received` | They've opened the same file before. |
| `mutual_swap` | Two teams would read each other. Or one of the dataset's authors has opened a dataset of this round that the student is an author of. |
| `recent_pairing` | In a recent round, they opened the data of one of its authors. |

### Moving a student

Until the round closes, the teacher can move a student, even off a team that has handed in. The old
team keeps its dataset and checks, and the student keeps what they've opened. A request moves everyone
that it names or nobody. It gets 409 `team_handed_in` if it would empty a team that has handed in,
`own_team` if a student has opened the new team's dataset, and `mutual_swap` if what's been opened
would have two teams reading each other. For the last two, the message gives the student's position
in `students`, from 0.

### The deadline

An assignment's first check makes it `on_time`, or `late` if it arrived after the deadline as that now
stands. Without a check it's `pending`, or `overdue` once the deadline has passed.

A reader who has sent a check always counts toward their dataset. One who hasn't counts until they
withdraw, but after the deadline only if they opened the dataset less than `grace_seconds` ago. Past
that they've *lapsed*, and unopened assignments move to where they're needed. The report, the marks
and a student's list save that move if they're the first to notice it. So they can fail when the disk
is full, and they don't answer `HEAD`.

### Extras

A student who has finished can volunteer for an *extra*. They get the short dataset with the fewest
counted readers, of those that they may read, and ties go by chance. The reply has its `name` and what
opening returns. An extra is outside their share, and is never `overdue` or `late`. A refusal is 409,
with the first of these codes that applies: `round_closed`, `not_started`, `not_taking_part` (they've
withdrawn, or their team has no dataset in the exchange), `unfinished` (one of their assignments in the
round has no check) and `nothing_needed`.

### The report

For each short dataset, `why_not` counts the other students who take part, by reason. The reasons are
`no_check` for a reader who has lapsed, then the four in the table above, and then `opened_their_share`
and `needed_elsewhere`. Raising `reads_per_student` or lowering `recent_rounds` often closes the gap.

The search for assignments has a limit, which a round can reach when almost every pair of teams is
needed. `is_best_possible` is then false, and the constraints still hold.

Each team that has handed in has a `latest_version`. `unread_datasets` has the sorted names of the
`handed_in` teams whose present file has no counted reader. A reader has that file if they opened the
same bytes, whatever the notes, or if their assignment is unopened. The list is empty before the start,
and is still given after closing. It doesn't affect what's short, or who is given what.

### The marks

The columns are `student,team,withdrawn,on_time,late,overdue,pending,dropped,extras`. The four statuses
count ordinary assignments, and `extras` counts the extras that have a check.

`dropped` counts two kinds of assignment, and no others. The first is one that was unopened at closing,
unless the round closed before there were marks. The second is an overdue one that was taken back
because the student's own team's dataset was withdrawn. That counts even if the deadline then changes,
but it stops counting if the student takes part again.

## Routes

Bodies are JSON, and uploads are multipart forms. An error has a code in `error`, and a `message`.

| Who | Route | What it does |
|-|-|-|
| Anyone | `POST /join` | Sets a password, given `invitation` and `password` |
| | `POST /login` | Returns a bearer `token`, given `name` and `password` |
| | `GET /healthz` | Says that the server is up |
| Signed in | `POST /logout`, `GET /rounds` | A student sees the rounds that they're in, with their team |
| Teacher | `GET /students`, `POST /students` | Lists the class, or returns an `invitation` for a `name` |
| | `POST /students/:name/invitation` | Invites again, as for a forgotten password |
| | `DELETE /students/:name` | Shuts the account, and withdraws them from the open round |
| | `POST /rounds`, `PATCH /rounds/:round` | Creates a round, or changes its settings |
| | `POST /rounds/:round/teams` | Puts or moves `students` onto a `team`, whose name has a-z, 0-9 and - |
| | `POST /rounds/:round/start` | Hands out what has come in, and from then on what comes late |
| | `POST /rounds/:round/close` | Ends submissions, and drops unopened assignments |
| | `GET /rounds/:round/report` | Shows who reads what, and what's short or unread |
| | `GET /rounds/:round/marks` | Downloads a CSV file that has a row for each student |
| Team or teacher | `PUT /rounds/:round/teams/:team/dataset` | Hands in a version: the file `data` and the text `notes` |
| | `GET`, `DELETE` on the same path | Lists the versions, or withdraws the dataset |
| | `GET …/dataset/versions/:number` | Downloads a version |
| | `GET /rounds/:round/teams/:team/checks` | Lists the checks, each with the version that it's about |
| Self or teacher | `DELETE /rounds/:round/students/:name` | Withdraws a student from the round |
| Student in the round | `POST /rounds/:round/extra` | Gives them one more dataset, already opened |
| Reader | `GET /assignments` | Lists their assignments, each with its `status` and `is_extra` |
| | `POST /assignments/:name/open` | Begins the download: fixes the assignment, and returns the notes |
| | `GET /assignments/:name/data` | Downloads the file, once it's opened |
| | `POST`, `GET /assignments/:name/checks` | Sends the file `check`, or lists those sent |
| Its reader, team or teacher | `GET /checks/:id` | Downloads a check |

A round can have 500 students, a dataset 100 versions, and an assignment 20 checks. A file can have
32 MiB, and notes 20,000 bytes. Each person can upload 1 GiB of files.

## What is proved

`stet prove` runs the proofs, which take the store and sign-in libraries on trust.

No route can break the following rules. The server also checks every change before saving it, and it's
proved that this check refuses no hand-in, opening or extra.
- Nobody is assigned their own team's dataset, or is moved to a team whose dataset they've opened in
  that round.
- Nobody opens a file that they've opened before. Nor do they open one whose authors, in any round,
  include themselves or someone who is now on their team.
- Nobody opens a dataset once one of its authors has opened, in that round, one that they're an author
  of.
- No unopened assignment is kept if opening it would break either of those two rules about opening.
- In one round, no two teams read each other. That holds if every reader is counted on their present
  team, and also if every reader is counted on the team that they were on when they opened.
- In one round, nobody is assigned a team's dataset twice, even in another version.
- An opened assignment, a stored version and a check are never changed or removed.
- Opening fixes an assignment to one version of its dataset, and each check is saved with that version.
- No move empties a team that has handed in.
- Only the latest round is open, and a closed one stays closed.

The remaining proofs are about single functions that the routes call, and not about whole requests.
- **Access.** An assignment is found only for its reader, and the version found for it is the one that
  it records. A team is found only for its current members and the teacher, and a check only for those
  and its writer.
- **Uploads.** Once a hand-in is accepted, its file and notes are the team's latest version. Once a
  check is accepted, its file is stored under the assignment that its sender named.
- **Moves.** A move changes no dataset, version, check or opened assignment. A reason to refuse with
  `own_team` or `mutual_swap` is found in exactly two cases. Either the student has opened the new
  team's dataset, or they've opened another team's, and someone who is on that team now has opened the
  new team's.
- **The planner,** which decides who reads what, leaves a student short of their share only if every
  other dataset is barred to them or would make a swap. That holds however soon its search stops.
  Rebalancing changes no opened assignment and no check.
- **The report.** A dataset's readers are exactly those who count by the rule under "The deadline",
  each once. Once a round has started, a dataset that's listed as handed in is reported short if it
  has too few readers, and unread if none of them has its present file. No dataset that has enough
  readers is reported short, and none is reported unread if one of them has that file.
- **Extras.** An extra is of a dataset that was short just before, and is saved as opened at its latest
  version. Of the datasets that were found to be allowed, none has fewer readers.
- **Anonymity.** A student's assignments are listed by round, and then by neutral name. Opening one
  shows nothing of the version but its notes, and its file's hash, size and ending. A reader's view of
  their check doesn't depend on which team or version had the file, and a team's view of a check doesn't
  depend on which reader it's recorded under. Teams are lined up for the hand-out by a number that
  each draws when it first hands in.

The proofs have these limits.
- The rules about authors go by the teams at the moment of opening. A later move can put a student on
  a team with someone whose work they've opened, or leave two students having opened each other's.
- A file is known by its stored SHA-256, so a copy with one byte changed is another file.
- The rules are proved of data that this server has saved, starting from an empty folder.
- The rules don't say that anyone is given anything, or that a request can't fail for another reason.
- The proofs about the report and extras hold for the time that those functions are given.

## What is only tested

Everything else is only tested, including the following.
- **Requests.** Valid requests are accepted, and a file's stored hash is that of the bytes that are
  sent. An ordinary assignment gets the version that's latest when it's opened.
- **Access.** Each route uses the proved lookups, lets in those whom it should and sends the right
  bytes. The right accounts count as the teacher, and a teacher's new password replaces the old one.
- **Moves.** A refusal has the right code and saves nothing. Any other valid request moves everyone
  whom it names.
- **The planner** is told the right shares and bars, and all of its answer is saved. The result is
  balanced, and avoids recent pairings. A withdrawn dataset isn't handed out, and a withdrawn student is
  given nothing.
- **The report** lists the right datasets as handed in, and is right in the rest of what it says,
  including `latest_version` and the order of `unread_datasets`. The statuses and the marks are right.
  The routes pass the present time to the report and to extras.
- **Extras.** All of the allowed datasets are found, ties go by chance, and refusals have the right
  codes. An extra is chosen and saved in one change, so two volunteers can't both fill one gap.
- **Anonymity** as a whole is only tested, since nothing proves that the teams' numbers and the neutral
  names are random, or that the routes send the proved replies and no more. One student's replies are
  compared byte for byte in two classes, which differ in who sent each file and check, and in when and
  how often they handed in. How long a reply takes isn't compared, and nor is when a check was sent,
  which its team is told.
- **Stored data** survives crashes and disk faults. An earlier release's unopened assignments are
  brought under today's rules at the start.

`stet test --scripts` runs the tests. Most are scenes, which run the real server on a simulated network,
disk and clock, and one of them tries every value of `recent_rounds`. The planner is compared with
trying every plan on small classes. Random terms are compared with a plain record of the rules,
including each shortage and its reasons, each unread file, each status, each extra, each move and the
marks. So are random series of starts with different teachers' settings. test/largest.py runs 500
students, 40 volunteers at once, a move of 400 students and the largest file through the built server.
