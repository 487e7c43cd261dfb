# Notes

## Open questions
- **What makes two questions the same?** The spec doesn't say, so the answer is strict: the same
  wording, name, kind of answer and assignee, in the same branch, loop item and function call. So even
  mending a typo in a step that's been answered needs a version branch.
- **Can a wrong answer be taken back?** No command does that, since a completed errand would then be
  requested again. The journal is text, and its last line can be deleted by hand.

## Rules that always hold
1. Nobody is asked again for an errand that's done, or a question that's answered.
2. A recorded answer never goes to a different question, however the procedure is edited.
3. If the procedure and the journal disagree, I'm told the first place where they do, and the journal
   is untouched.
4. What's in the journal is never changed or lost, even in a crash or when two of us answer at once.
5. An edit that's declared as a version branch doesn't strand a run, and a run never changes sides.
