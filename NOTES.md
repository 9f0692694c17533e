# Notes

## Rules that must always hold
1. I never receive my own team's file, even once I've been moved off that team.
2. I never receive the same file twice.
3. Once I have begun to download an assignment, it never changes.
4. My check stays attached to the exact version that I received, and goes back to that team.
5. No two teams read each other in a round, and I don't read someone whom I read recently.
6. The service never tells me whose dataset I'm reading, or who read mine.
7. If a dataset is short of readers, the teacher sees it. After the deadline, one that isn't
   reported short has enough readers who sent a check or are within their grace.
8. An extra only goes to a dataset that's short at that moment, even when several students ask at
   once.
9. An extra keeps every promise of an ordinary assignment, and no deadline changes what I opened or
   loses my check.
10. A move loses no work: every version and check is still there afterwards.
11. A refused request moves nobody.
12. I'm never given the work of someone who is on my team, even if they've withdrawn. That's any
    file that rule 1 keeps from them.
13. I'm never given a dataset, and can't open one, once any of its authors has opened a dataset of
    that round that I'm an author of.
14. Of the teacher's passwords, only the latest one works.
15. If a team's present file has no reader, the teacher sees it.

## Other rules
- One server is one class, and one round is open at a time.
- Teams hand in, and each student reads alone.
- No constraint gives way so that a dataset gets a reader. It stays short, and the teacher is told
  why. With only two teams, one of them goes unread.
- Withdrawing a dataset doesn't take it from those who have opened it. So a file that was handed in
  by mistake can't be recalled from them, or erased.
- "The same file" is the same bytes, in any round, or two versions of one team's dataset in one round.
- Two teams can't hand in the same file in one round, even if the first has replaced it. So a file
  that the teacher hands in for the wrong team can't go to the right one.
- A teammate is whoever is on your team in this round. You may read last round's teammates, or a team
  that you were moved off before it handed in, unless that file is your work or a teammate's.
- Timing may hint at who is at the other end. A team is told when each check was sent, and the last
  student to open, or a volunteer, is likely to get a late team's dataset.
- A person's 1 GiB is for all rounds, and nothing frees it. Each version counts in full, even if only
  its notes changed, and the teacher's hand-ins count against the teacher. Past it, their uploads get
  403, including their checks.
- Only students whose team has a dataset in the exchange are given any. Withdrawing it takes back
  their unopened assignments, and handing it in again undoes that.
- A dataset is out of the exchange once all of its team have withdrawn.
- Readers are spread over datasets as evenly as the constraints allow. Short datasets come first,
  then students who lack a dataset. An arrangement is left alone unless a better one is found.
  Unopened assignments are spread as if they'll be opened, leaving out readers who opened and lapsed.
- Two students may both have each other's work unopened, if it isn't a swap between teams. When one
  opens theirs, or takes it as an extra, the other's is moved or taken back at once.
- If an earlier release saved an unopened assignment that's now barred, the round is rebalanced as the
  server starts.
- An unopened assignment keeps its name when it's moved, and gets the latest version when it's opened.
- An opened assignment counts toward its reader's share, even if the dataset is withdrawn or replaced,
  or they've lapsed. An extra doesn't.
- A check that's sent at the very moment of the deadline is on time. A reader lapses at the very
  moment that their grace ends.
- Every list of assignments, opening, extra, report, marking sheet, closing and withdrawal of a
  dataset reflects the present time, even if nothing else has happened or the server was down. So a
  lapse, like a late team, can now and then take an unopened assignment from one student, and give
  one to another.
- A student who withdraws from the round, or is moved to a team that has no dataset, loses their
  unopened assignments with nothing `dropped`, even if those were overdue.
- An assignment that's given after the deadline is overdue at once. An extra is `pending` until it has
  a check, and then `on_time`.
- Teams aren't told their readers' statuses.
- A recent pairing is a student having opened the data of any of the other dataset's authors, even
  as an extra. It has a direction, so that author may read them. Rounds in which nothing was opened
  don't count. A dataset's authors are its team, and anyone who left that after it had handed in.
- A student who withdraws from a round loses their team's files and checks, but can still download
  and check what they opened. They count as a reader only once they've sent a check. Putting them
  on any team undoes the withdrawal.
- A student can join a team or be moved until the round closes, any number of times. What was opened
  before they joined stays, even if it would now be a recent pairing or a teammate's work, or they
  opened the same bytes in an earlier round.
- A moved student has the new team's dataset and checks, and loses the old team's, which keeps them
  all. What they opened stays theirs, and counts as it did.
- A student can't be moved to a team whose dataset they've opened, as they'd see whose it was. Nor can
  a move make two teams read each other if both have opened. A move is judged only by the teams as they
  would then be, so late in a round some students can't go to some teams. Rules 12 and 13 refuse none.
- A moved student is still an author of every version of the old team's dataset, even those handed in
  after they left. They're never given it, and reading it is a pairing with them.
- Once a student who opened blue's dataset has left red, blue is given neither red's nor that of the
  student's present team. That can leave a dataset short.
- A team that has handed in keeps at least one student, withdrawn or not.
- Sending the latest version or check again adds nothing. A new check keeps the earlier ones.
- An `Idempotency-Key` header is ignored, so a retry runs again. One that comes after a teammate's
  newer version replaces it.
- The report's `why_not` counts each student once, under the first reason that README.md lists for
  them. But a swap that nobody has opened comes after `recent_pairing`, as it could be rearranged.
- Openings and checks are still accepted after the deadline, and checks after a round closes.
- The deadline can't change once its round is closed, like every setting. So an extension has to be
  given before closing, or the marks show that check as late for good.
- There's no limit on extras, and any file counts as a check. So a student who sends junk can take
  each short dataset that they may read, and those then stop being reported short.
- The marks are sorted by the bytes of the names, so capitals come first, and their lines end in LF.
  Names are written exactly, so a spreadsheet may run one that starts with `=`, `+`, `-` or `@`.
- A file's own name is dropped, apart from a well-known ending. What's inside files and notes is
  passed on untouched, so students have to keep their names out of those. In a very small class,
  they can still guess.
- A new `TEACHER_NAME` adds a second teacher, and leaves the first one's password working. So to end a
  leaked password, start with that teacher's name.
- The teacher sees everything, and can hand in for a team. An invitation works once, for a week, for
  whoever holds it, so the teacher could also use one to sign in as a student.
- The server doesn't start if `TEACHER_NAME` is set and `TEACHER_PASSWORD` isn't. It can't tell a
  missing password from an empty one, and starting would leave a leaked password working.
- Rule 13 goes by a dataset's authors in this round, and doesn't follow a file into a later one. So
  if Al hands in Ann's old file, and she opens Cy's, Cy may be given Al's.
- A check is timed by its last byte, so an upload that's still going at the deadline is late.
- A student's name is never freed, even once they've left the class. Inviting that name again gives
  whoever holds the invitation the old account, with its teams' datasets.
