# Notes

## Rules that must always hold
1. I never receive my own work, even once I've been moved off the team that handed it in. Nor do I
   receive the work of someone who is on my team, even if they've withdrawn.
2. I never receive the same file twice.
3. Once I have begun to download an assignment, it never changes.
4. My check stays attached to the exact version that I received, and goes back to that team.
5. Nobody swaps. No two teams read each other in a round. I'm never given a dataset, and can't open
   one, once any of its authors has opened a dataset of that round that I'm an author of.
6. I don't read someone whom I read recently.
7. The service never tells me whose dataset I'm reading, or who read mine.
8. If a dataset is short of readers, or its present file has none, the teacher sees it. After the
   deadline, one that isn't reported short has enough readers who sent a check or are within their
   grace.
9. An extra keeps every promise of an ordinary assignment. It only goes to a dataset that's short at
   that moment, even when several students ask at once.
10. No deadline and no move changes what I opened, or loses a version or a check. A refused request
    moves nobody.
11. Of the teacher's passwords, only the latest one works.

## Other rules

### Who is given what
- Readers are spread over datasets as evenly as the constraints allow. Short datasets come first,
  then students who lack a dataset. An arrangement is left alone unless a better one is found.
  Unopened assignments are spread as if they'll be opened, leaving out readers who opened and lapsed.
- With only two teams, one of them goes unread.
- "The same file" is the same bytes, in any round, or two versions of one team's dataset in one round.
- A teammate is whoever is on your team in this round. You may read last round's teammates, or a team
  that you were moved off before it handed in, unless that file is your work or a teammate's.
- Two students may both have each other's work unopened, if it isn't a swap between teams. When one
  opens theirs, or takes it as an extra, the other's is moved or taken back at once.
- A swap goes by a dataset's authors in this round, and doesn't follow a file into a later one. So if
  Al hands in Ann's old file, and she opens Cy's, Cy may be given Al's.
- A recent pairing has a direction, so the author may read their reader. An extra makes a pairing too.
  Rounds in which nothing was opened don't count as recent ones.
- An unopened assignment keeps its name when it's moved.
- An opened ordinary assignment counts toward its reader's share, even if the dataset is withdrawn or
  replaced, or they've lapsed.
- There's no limit on extras, and any file counts as a check. So a student who sends junk can take
  each short dataset that they may read, and those then stop being reported short.

### Moves and withdrawals
- A student can join a team or be moved any number of times. They gain the new team's dataset and
  checks, and lose the old team's. They stay an author of every version of the old team's dataset, even
  those handed in after they left.
- What was opened before a move stays and counts as it did, even if it would now be a recent pairing, a
  teammate's work or a swap between students, or the student opened the new team's file in an earlier
  round. A move is judged only by the teams as they would then be, so late in a round some students
  can't go to some teams.
- Once a student who opened blue's dataset has left red, blue is given neither red's nor that of the
  student's present team.
- A student who withdraws from a round loses their unopened assignments, and their team's files and
  checks. They can still download and check what they opened. Putting them on any team undoes the
  withdrawal.
- A team that has handed in may be left with only students who have withdrawn. Its dataset is then out
  of the exchange.
- A student has unopened assignments only while their team has a dataset in the exchange. So
  withdrawing it takes those back, and handing it in again undoes that.
- Those who have opened a withdrawn dataset keep it. So a file that was handed in by mistake can't be
  recalled from them, or erased.

### Time
- A check is timed by its last byte, and one that arrives at the very moment of the deadline is on
  time. A reader lapses at the very moment that their grace ends.
- Openings and checks are accepted after the deadline, and checks after a round closes. A closed
  round's deadline can't be extended, so a check that missed it is late for good.
- An ordinary assignment that's given after the deadline is overdue at once.
- Every list of assignments, opening, extra, report, marking sheet, closing and withdrawal of a
  dataset reflects the present time, even if nothing else has happened or the server was down. So a
  lapse, like a late team, can now and then take an unopened assignment from one student, and give
  one to another.

### Files
- Two teams can't hand in the same file in one round, even if the first has replaced it. So a file
  that the teacher hands in for the wrong team can't go to the right one.
- Sending the latest version or check again adds nothing. A new check keeps the earlier ones.
- An `Idempotency-Key` header is ignored, so a retry runs again. One that comes after a teammate's
  newer version replaces it.
- A person's 1 GiB is for all rounds, and nothing frees it. Each version counts in full, even if only
  its notes changed, and the teacher's hand-ins count against the teacher. Past it, their uploads get
  403, including their checks.

### What people see
- A file's own name is dropped, apart from a well-known ending. What's inside files and notes is
  passed on untouched, so students have to keep their names out of those.
- Students can still guess who is at the other end, in a very small class or from timing. A team is
  told when each check was sent, though not its readers' statuses. The last student to open, or a
  volunteer, is likely to get a late team's dataset.
- The report's `why_not` counts each student once, under the first reason that README.md lists for
  them. But a swap that nobody has opened comes after `recent_pairing`, as it could be rearranged.
- The marks are sorted by the bytes of the names, so capitals come first, and their lines end in LF.
  Names are written exactly, so a spreadsheet may run one that starts with `=`, `+`, `-` or `@`.

### Accounts
- `TEACHER_NAME` without `TEACHER_PASSWORD` stops the start, because a missing password can't be told
  from an empty one, and starting would leave a leaked one working.
- A new `TEACHER_NAME` adds a second teacher, and leaves the first one's password working. So to end a
  leaked password, start with that teacher's name.
- The teacher sees everything. An invitation works once, for a week, for whoever holds it, so the
  teacher could also use one to sign in as a student.
- A student's name is never freed, even once they've left the class, so a newcomer needs another.
  Inviting the old name again hands over the old account, with its teams' datasets.
