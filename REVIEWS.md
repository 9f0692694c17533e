# Reviews

## 2027-01-09, at 0f43db8

One bug was found. Everything here was seen through the built server.

### Bug: after a move, a student is handed the dataset that their own teammate handed in
**Input.** A new class, with the default settings.
1. Ann and al are on red, bo is on blue, and cy is on green. Ann hands in red's file, and bo and cy
   hand in theirs. The round starts.
2. Al opens his assignment. Say that it's green's. (If it's blue's, exchange bo with cy and blue with
   green below.) Nobody else opens anything.
3. The teacher puts ann on blue, and gets 200 with the students ann and bo.
4. Bo lists his assignments, opens the one that he has, and downloads it.

**The right answer.** Bo isn't given red's dataset, even if that leaves it short. SPEC.md has datasets
handed out "avoiding teammates". By NOTES.md, ann is now bo's teammate ("whoever is on your team in
this round"), and she is still an author of red's dataset ("reading it is a pairing with them").
NOTES.md lets no constraint give way, and none of its exceptions for teammates covers this. Bo's
assignment was unopened, so it could have been taken back.

**What it did.** Bo got the file that ann handed in, 20 times out of 20, and the report shows him as
an ordinary reader of red. So he checks his own teammate's work, and she can tell him whose it is.
It also happens in a fresh deal: with three more teams of one, and ann moved to blue before the
start, bo was given her file in 12 of 40 rounds. No claim rules this out, since red isn't bo's team.

### For the owner to decide
These fit the notes, but could hurt someone.
- **Two students can check each other's work after a move.** Cy opens red's dataset, which ann handed
  in. Ann is moved to a new team, hands in, and is given cy's (17 of 40 rounds). Only swaps between
  teams are barred.
- **A student can be moved in with someone who has opened their work.** Cy opens red's dataset, and
  putting ann on cy's team gets 200, with no warning.
- **A second move gets around `mutual_swap`.** Al has opened blue's dataset, and bo, on blue, has
  opened green's. Putting al on green is refused, but is accepted once bo has been moved off blue.
- **A student who was on the wrong list can't take their file along.** Ann hands in for red, and is
  moved to pink. Handing in the same file there gets 409 `same_file`, even after red has replaced it.
- **A student can clear their own bad mark.** Bo never opens his overdue assignment, and withdraws his
  team's dataset before the round closes. His row is `bo,blue,no,0,0,0,0,0,0`, with nothing dropped.
- **Junk checks hide shortages.** One student who took extras, and sent one byte for each, cut the
  report's short datasets from 5 to 2.
- **A student can be put on a team whose file they opened in an earlier round,** and so see whose it is.
- **Three things can't be undone.** A file that was handed in by mistake stays with whoever opened it.
  A closed round's deadline can't be extended. A person's 1 GiB is never freed, and 32 versions of the
  largest file fill it, even if only their notes differ.
- **A name such as `=1+1` goes into the marks as it is,** where a spreadsheet may run it.

### Tried, with nothing found
- About 2,500 random rounds (150,000 steps) against a separate model of the rules, with moves,
  withdrawals, reused files, past deadlines, extras and 500 kills. Where every plan could be tried,
  none was better than the server's. Only 49 extras were granted, and no grace ran out.
- 18 students opening, checking and volunteering during moves and new versions, in 60 rounds. A kill
  in 20 of them lost no accepted opening or check.
- 500 students in 3 to 500 teams, moves of 200 at once, and 7,000 names in one request. No start,
  move, late hand-in or report took over 0.1 s. A class list of 1,200 came back whole.
- Odd names, notes, file names, settings and deadlines (the years 0 and 9999), old invitations and
  sessions, other teams' checks, the headers of downloads, and README.md's example.
- A stored file that was cut short, or had a byte changed. Its download gets 503.

## 2027-01-09, a second review, at 2e8e2ec

No new bug was found. The one above is still open (20 of 20 tries), and an extra reaches it too.
Everything here was seen through the built server.

### The same bug, through an extra
**Input.** A new class, with the default settings.
1. Ann and al are on red, bo is on blue, cy is on green, and di is on pink. Ann, cy and di hand in.
   The round starts, and everyone but bo opens their assignment.
2. Bo hands in, opens his assignment, and sends a check. (If it's red's, start again.)
3. The teacher puts ann on blue, and gets 200.
4. Bo asks for an extra and checks it, until he's refused.

**The right answer.** He's never given red's dataset, for the reason above, and since an extra keeps
every promise of an ordinary assignment (NOTES.md, rule 9).

**What it did.** One of his extras was the file that ann handed in, 16 times out of 16.

### For the owner to decide
- **A teammate's earlier work can be handed out with no move.** Ann hands in a file for herself and al.
  In the next round al hands it in again, and ann is on bo's team. Ann never got it, but bo did in 14
  of 40 rounds. Whoever fixes the bug needs to know whether this is barred too.
- **The report doesn't show that a replaced dataset has gone unread.** Once her reader has sent a
  check, ann hands in a different file. The report is exactly as it was, nothing is short, and every
  volunteer gets `nothing_needed`. It has each reader's version, but not the team's latest.
- **A check is timed by its last byte.** One that began 2 s before the deadline, and finished half a
  second after it, is `late`. README.md goes by when it was "sent", and a file may have 32 MiB.
- **A teacher's password can't be changed, and a teacher can't be removed.** After a restart with a new
  `TEACHER_PASSWORD`, only the old one works. A new `TEACHER_NAME` adds a second teacher, who gets 404
  for removing the first. So a leaked password opens every name and file for good.
- **A name is never freed.** Once ann has left, inviting another Ann gets 409 `taken`. Inviting `ann`
  again instead gives the newcomer the first one's account, with her teams' old datasets.
- **Ordinary classes can reach the search's limit.** It was reached in 167 of 2,703 plans, for up to 60
  students in up to 15 teams with 1 to 4 reads each. A separate search beat 118 of those. In one, 34
  students in 11 teams had a dataset reported short of its 10 readers, where none had to be. In 96, the
  gain was only in students' shares. `is_best_possible` was false each time.

### Tried, with nothing found
- 371 random rounds on the real clock, against a separate model. Deadlines passed and grace ran out by
  themselves, among 1,229 granted extras, 3,902 moves and 681 kills. That covered each extra's choice
  or refusal, statuses, shortages and the marks. No report was out of date.
- The 2,536 plans above that were called the best possible. The separate search beat none.
- Data that e5630b2 and 24489bc had saved, upgraded in the middle of a round in 30 classes. Every file,
  check, session and invitation was kept. An old build refuses newer data, and leaves it whole.
- 14 rounds of 500 students with up to 10 recent rounds, where 50 opened at once and then 60 sent late
  checks at once. None got a server error, and the longest wait was 5.6 s.
- 40 uploads and downloads of 32 MiB at once, files that look like a form, and retries at the quota.
  With `STET_MEMORY=128M` such a file gets 413, and with 256M it's accepted.
- An upload that's half sent when its sender is moved, withdrawn, removed or signed out, or when the
  round closes or the server is killed. Writes that the disk refuses.
- A second server on one folder, a linked or copied folder, and the store's own files cut short or
  missing. It either served the same data or refused to start.
- Names that differ by case, spaces or how an accent is encoded, names in paths, huge numbers, and
  deadlines with offsets or a leap second. A download resumes with `If-Range`, but not by `curl -C -`.

## Since these reviews
The bug is fixed, through extras too. So are five of the points for the owner: a teammate's earlier
work, two students checking each other's, a cleared mark, the unread replacement and the teacher's
password. README.md and NOTES.md have the rules, and the other points stand.
