# Reviews

## 2027-01-09, at 0f43db8

One bug was found. Everything here was seen through the built server.

### Bug: after a move, a student is handed the dataset that their own teammate handed in
**Input.** A new class, with the default settings.
1. Ann and al are on red, bo is on blue, and cy is on green. Ann hands in red's file, and bo and cy
   hand in theirs. The round starts.
2. Al opens his assignment. Say that it's green's. (If it's blue's, exchange bo with cy and blue with
   green below.) Nobody else opens anything.
3. The teacher puts ann on blue, and gets 200 with the students ann and bo.
4. Bo lists his assignments, opens the one that he has, and downloads it.

**The right answer.** Bo isn't given red's dataset, even if that leaves it short. SPEC.md has datasets
handed out "avoiding teammates". By NOTES.md, ann is now bo's teammate ("whoever is on your team in
this round"), and she is still an author of red's dataset ("reading it is a pairing with them").
NOTES.md lets no constraint give way, and none of its exceptions for teammates covers this. Bo's
assignment was unopened, so it could have been taken back.

**What it did.** Bo got the file that ann handed in, 20 times out of 20, and the report shows him as
an ordinary reader of red. So he checks his own teammate's work, and she can tell him whose it is.
It also happens in a fresh deal: with three more teams of one, and ann moved to blue before the
start, bo was given her file in 12 of 40 rounds. No claim rules this out, since red isn't bo's team.

### For the owner to decide
These fit the notes, but could hurt someone.
- **Two students can check each other's work after a move.** Cy opens red's dataset, which ann handed
  in. Ann is moved to a new team, hands in, and is given cy's (17 of 40 rounds). Only swaps between
  teams are barred.
- **A student can be moved in with someone who has opened their work.** Cy opens red's dataset, and
  putting ann on cy's team gets 200, with no warning.
- **A second move gets around `mutual_swap`.** Al has opened blue's dataset, and bo, on blue, has
  opened green's. Putting al on green is refused, but is accepted once bo has been moved off blue.
- **A student who was on the wrong list can't take their file along.** Ann hands in for red, and is
  moved to pink. Handing in the same file there gets 409 `same_file`, even after red has replaced it.
- **A student can clear their own bad mark.** Bo never opens his overdue assignment, and withdraws his
  team's dataset before the round closes. His row is `bo,blue,no,0,0,0,0,0,0`, with nothing dropped.
- **Junk checks hide shortages.** One student who took extras, and sent one byte for each, cut the
  report's short datasets from 5 to 2.
- **A student can be put on a team whose file they opened in an earlier round,** and so see whose it is.
- **Three things can't be undone.** A file that was handed in by mistake stays with whoever opened it.
  A closed round's deadline can't be extended. A person's 1 GiB is never freed, and 32 versions of the
  largest file fill it, even if only their notes differ.
- **A name such as `=1+1` goes into the marks as it is,** where a spreadsheet may run it.

### Tried, with nothing found
- About 2,500 random rounds (150,000 steps) against a separate model of the rules, with moves,
  withdrawals, reused files, past deadlines, extras and 500 kills. Where every plan could be tried,
  none was better than the server's. Only 49 extras were granted, and no grace ran out.
- 18 students opening, checking and volunteering during moves and new versions, in 60 rounds. A kill
  in 20 of them lost no accepted opening or check.
- 500 students in 3 to 500 teams, moves of 200 at once, and 7,000 names in one request. No start,
  move, late hand-in or report took over 0.1 s. A class list of 1,200 came back whole.
- Odd names, notes, file names, settings and deadlines (the years 0 and 9999), old invitations and
  sessions, other teams' checks, the headers of downloads, and README.md's example.
- A stored file that was cut short, or had a byte changed. Its download gets 503.
