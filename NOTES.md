# Notes

## Open questions
- **Should a branch be refused for changing a name that only versions have set?** It's only refused
  once that name is read without being set again. Such a procedure was accepted before, and refusing it
  could strand its runs.
- **Should notes be cut short when a loop's mistake comes in a `parallel` inside it?** They aren't, since
  they're from before that branch's `parallel`. So a mistyped loop around
  `parallel for x in [1, 2, 3] { say x }` can still print a million.

## Rules that always hold
1. Nobody is asked again for a step that's recorded, even one that a correction has set aside. The
   limit is that a journal which has lost whole lines from its end looks sound.
2. A recorded answer never goes to a different question, however the procedure is edited. The limits:
   - Rounds, repeated calls, and holes, choices or a `by` that come out the same are told apart only by
     counting.
   - A pair that rule 6 allows can still share an answer, even one that's set aside.
   - If a question is removed, as by retiring a version too early, an alike one that's left or is added
     can get its answer.
3. If the procedure and the journal disagree, I'm told the first place where they do, and the journal
   is untouched.
4. What's in the journal is never changed or lost, even by a correction, in a crash, or when two of us
   answer at once. A hard link to it isn't kept up to date.
5. An edit that's declared as a version branch doesn't strand a run, and a run never changes sides
   once it has recorded one, for as long as the procedure declares that version. Edits that a run
   followed before they were declared, and that only fit together, need one version name. A
   version's block counts toward the limit on nesting, so it can strand a run that's deep in a recursion.
6. Two alike questions are never run, unless one version name allows them: both stand within versions
   of that name, and at least one is on its old side.
7. Computing without end gives a mistake, never a hang or a crash, and the other branches go on. The
   limit is that a whole replay can take minutes, with many runaways or many alike versions declared late.
8. Correcting an answer, and then correcting it straight back, leaves the same steps done and the same
   ones open. The limit is a run whose branches were over the shared limit on computing beforehand.
9. A correction changes the side of no version that the run had reached. One that's first reached
   through a correction is new, and steps that are set aside never hold one on its old side.
10. While a run is stopped, nobody is asked for anything.
11. A new correction never moves to another question. If a line above it is deleted, the journal is
    damaged. The limit is that corrections which earlier releases wrote are read as before.
12. A procedure that's accepted never reads a name that isn't set.

## Other rules
- An errand can't be taken back, as the owner has settled. Only an answer can be corrected.
- Parallel branches share a limit on computing, as the owner has settled. So after two have run away, a
  third that needs more than its equal part is stopped too.
- A whole replay has no limit on computing, as the owner has settled. So if 100 branches each run away
  after a step of their own, reporting takes 100 times as long.
- A correction's search in runaway branches is bounded, as the owner has settled. Branches with a
  recorded step are let off the shared limit until five runaways' worth of work has found nothing. After
  that, a step whose branch needs more than its equal part is set aside.
- A step that an edit brought back gets no "Back:" line, as the owner has settled. It already counts as
  done, so a correction that takes it away again needs `--anyway`.
- The log calls such a step set aside until the next line is written, as the owner has settled.
- After a correction, steps keep the order of their numbers wherever the procedure allows it. The first
  disagreement is the first in that order, so it needn't have the lowest number.
- An edit can bring a step back between two that are done, and that's no disagreement. Versions'
  sides are chosen without the steps that are set aside, unless the rest only fit with such a step.
- A step that's set aside doesn't leave its branch out of the shared limit, unless it comes back.
- Replying to a recorded step is refused with its lines from the log, even if it's set aside.
- A STEP that isn't a whole number is a bad command line. A disagreement comes before any other refusal.
- The lines under a step in the log are indented by three spaces, however long its number is.
- Sameness is strict, as the owner has settled. Even mending a typo in a completed step needs a version.
  An edit that changes only what a question means, through a note or an `if` around it, can't be seen.
- Retiring a version too early isn't reported, as the owner has settled. Nor are late edits that only
  fit together tried under different names: that run is told of a disagreement.
- A missing, empty or damaged journal is an error, and never a run with nothing done. But one that has
  lost whole lines from its end, even all but its first, isn't seen as damaged.
- A line above a correction that's changed by hand, or swapped for another, isn't taken for a deleted
  one, so long as the correction's step is still its question.
- A code belongs to its request, so one that was read before an edit can't answer a changed question.
- A reply or a correction is kept even if the procedure then hits a mistake. The command says so, and
  exits with 3, unless another branch has stopped the run.
- A mistake that shows as the procedure runs stops only its own parallel branch. The exception is calls
  that nest too deeply within a `parallel` that a recursion has entered again. That one's later
  branches are then held back too, unless they have a completed step.
- The ten notes that a branch with a mistake shows are counted from its last step. Those of branches
  that it started, and that have all ended, count as its own. The same goes for the run as a whole.
- If a run followed an edit before it was declared as a version, it takes the new side, provided that
  switching that one version lets more of its history fit. One that makes all of it fit comes first,
  and the others are tried in turn. If none leads to a fit, the furthest disagreement is named.
- A recorded side stays with its version's name even after the statement is removed, so a later edit
  needs a new name.
- Steps that are added at the end of a procedure reopen a finished run.
- Only one pair of alike questions is named at a time. Brackets around a single value, and a backslash
  that isn't needed, count as layout. A function's questions count even if only an old side calls it,
  and don't stand within a version that's around the call.
- For the check on names, a path ends at a `return`, a `stop` or a `parallel` with a `branch` that
  always stops. What follows is still checked, as if it could run. But every name counts as set at a
  point that could only be reached by taking both sides of one version.
- Anything but `}` or a comment on the rest of a `return`'s line is read as its value, so
  `return do "x"` is a mistake. A bare CR ends that line too.
- The check on names doesn't look inside calls, as the owner has settled. So a path that calls a function
  which always stops has to set the name, or have a `stop` of its own.
- A `stop` sets nothing aside in other branches, as the owner has settled, even if a correction or an
  edit leads to it. Those steps stay done and are counted, and one that's set aside still comes back.
- `stop` isn't reserved, so a procedure that uses it as a name still works. A reason may be `""`.
- A run isn't stopped until its reason is worked out, so a hole may wait for a step or be a mistake. A
  branch that a limit holds back hasn't reached its `stop`.
- A note on the way to a `stop` still goes once a step after it is done, in any branch.
- An edit that puts a `stop` before a completed step is a disagreement, which names that `stop`.
- An answer is one line. Text can't be blank, `""` is an empty list, and `one of` gives text.
- An answer can't hold a tab, a control code or a direction mark, even to pick a choice that has one.
- An answer that looks like an option, such as `-x`, needs `--` before it.
- Numbers have 64 bits, and `/` rounds toward 0. Dates are in UTC.
- Blocks and brackets nest about 100 deep, and calls up to 1,000, counting the blocks that they're in.
  Expressions have a limit of 1,000 too, so a call in one, as in `return n + sum(n - 1)`, may reach only
  500 or fewer.
- A mistake in a `parallel for` doesn't name its item.
- A loop that comes back to the same values without a step is reported as never ending, unless it
  reaches the limit on computing first.
- Of the branches that the shared limit stops at one point in the procedure, only the first is reported.
- Declaring a `version` costs no work, so it can't take a run over the limit on computing.
