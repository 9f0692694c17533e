# Notes

## Open questions
SPEC.md is a brief, so these were decided here. Each is the owner's to overrule.
- **Is a reader a student or a team?** A student. Teams hand in, and each student reads alone.
- **May a constraint give way so that a dataset gets a reader?** Never. The dataset stays short, and
  the teacher is told why. With only two teams, one of them goes unread.
- **Does withdrawing a dataset take it from those who have opened it?** No, since their assignment
  may not change. So a file that was handed in by mistake can't be recalled from them, or erased.
- **What is "the same file"?** The same bytes, in any round. Two versions of one team's dataset in
  one round count as the same too.

## Rules that must always hold
1. I never receive my own team's file.
2. I never receive the same file twice.
3. Once I have begun to download an assignment, it never changes.
4. My check stays attached to the exact version that I received, and goes back to that team.
5. No two teams read each other in a round, and I don't read someone whom I read recently.
6. The service never tells me whose dataset I'm reading, or who read mine.
7. If a dataset is short of readers, the teacher sees it.
