# Notes

## Open questions
SPEC.md is a brief, so these were decided here. Each is the owner's to overrule.
- **Is a reader a student or a team?** A student. Teams hand in, and each student reads alone.
- **May a constraint give way so that a dataset gets a reader?** Never. The dataset stays short, and
  the teacher is told why. With only two teams, one of them goes unread.
- **Does withdrawing a dataset take it from those who have opened it?** No, since their assignment
  may not change. So a file that was handed in by mistake can't be recalled from them, or erased.
- **What is "the same file"?** The same bytes, in any round. Two versions of one team's dataset in
  one round count as the same too.
- **May two teams hand in the same file in one round?** No, even if the first has replaced it. So
  only one team can use a public dataset unchanged, and a file that the teacher hands in for the
  wrong team can't go to the right one. The other way is to accept it, and keep it from both teams.
- **Who is a teammate?** Whoever is on your team in this round. You may read last round's teammates,
  or a team that you were moved off before it handed in, unless the file is one that a team of yours
  has handed in. The other way is to count those as recent pairings.
- **May timing hint at who is at the other end?** Yes. A team is told when each check was sent, and
  the last student to open is likely to get a late team's dataset. Holding checks until the round
  closes would hide the first. The second comes with weaving late teams in.
- **Is 1 GiB from each person enough?** It's for all rounds, and nothing frees it. Each version
  counts in full, even if only its notes changed, and the teacher's hand-ins count against the
  teacher. So after 32 of the largest files, a person's uploads get 403, including their checks.

## Rules that must always hold
1. I never receive my own team's file.
2. I never receive the same file twice.
3. Once I have begun to download an assignment, it never changes.
4. My check stays attached to the exact version that I received, and goes back to that team.
5. No two teams read each other in a round, and I don't read someone whom I read recently.
6. The service never tells me whose dataset I'm reading, or who read mine.
7. If a dataset is short of readers, the teacher sees it.

## Other rules
- One server is one class, and one round is open at a time.
- Only students whose team has a dataset in the exchange are given any. Withdrawing it takes back
  their unopened assignments, and handing it in again undoes that.
- A dataset is out of the exchange once all of its team have withdrawn.
- Readers are spread over datasets as evenly as the constraints allow. Short datasets come first,
  then students who lack a dataset. An arrangement is left alone unless a better one is found.
- An unopened assignment keeps its name when it's moved, and gets the latest version when it's opened.
- An opened assignment counts toward its reader's share, even if the dataset is withdrawn or replaced.
- A recent pairing is a student having opened the data of anyone who is now on the other team. It
  has a direction, so that author may read them. Rounds in which nothing was opened don't count.
- A student who withdraws from a round loses their team's files and checks, but can still download
  and check what they opened. They count as a reader only once they've sent a check. Putting them
  on their team again undoes the withdrawal.
- A student can change teams only until their team hands in, but can join a team at any time.
  What was opened before they joined stays, even if it would now be a recent pairing.
- Sending the latest version or check again adds nothing. A new check keeps the earlier ones.
- An `Idempotency-Key` header is ignored, so a retry runs again. One that comes after a teammate's
  newer version replaces it.
- The report's `why_not` counts each student once, under the first reason that README.md lists for
  them. But a swap that nobody has opened comes after `recent_pairing`, as it could be rearranged.
- Checks are still accepted after a round closes.
- A file's own name is dropped, apart from a well-known ending. What's inside files and notes is
  passed on untouched, so students have to keep their names out of those. In a very small class,
  they can still guess.
- The teacher sees everything, and can hand in for a team. An invitation works once, for a week, for
  whoever holds it, so the teacher could also use one to sign in as a student.
