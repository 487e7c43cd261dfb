# Notes

## Rules that always hold
1. Nobody is asked again for a step that's recorded, even one that a correction has set aside. The
   limit is that a journal which has lost whole lines from its end, even all but its first, looks sound.
2. A recorded answer never goes to a different question, however the procedure is edited. The limits:
   - Rounds, repeated calls, and holes, choices or a `by` that come out the same are told apart only by
     counting.
   - A pair that rule 6 allows can still share an answer, even one that's set aside.
   - If a question is removed, as by retiring a version too early, an alike one that's left or is added
     can get its answer.
   - An edit that changes only what a question means, through a note or an `if` around it, can't be seen.
3. If the procedure and the journal disagree, I'm told the first place where they do, and the journal
   is untouched.
4. What's in the journal is never changed or lost, even by a correction, in a crash, or when two of us
   answer at once. A hard link to it isn't kept up to date.
5. An edit that's declared as a version doesn't strand a run. The limits:
   - Edits that a run followed before they were declared, and that only fit together, need one version
     name.
   - A version's block counts toward the limit on nesting, so it can strand a run that's deep in a
     recursion. It costs no work, so it can't take a run over the limit on computing.
6. Two alike questions are never run, unless one version name allows them: both stand within versions
   of that name, and at least one is on its old side.
7. Computing without end gives a mistake, never a hang or a crash, and the other branches go on. The
   limits:
   - A whole replay can take minutes, with many runaways or many alike versions declared late.
   - If calls nest too deeply within a `parallel` that a recursion has entered again, that one's later
     branches are held back too, unless they have a completed step.
8. Correcting an answer, and then correcting it straight back, leaves the same steps done and the same
   ones open. The limit is a run whose branches were over the shared limit on computing beforehand.
9. A run never changes a side that it has recorded, for as long as the procedure declares that version,
   and a correction changes the side of no version that the run had reached. One that's first reached
   through a correction is new, and steps that are set aside never hold one on its old side.
10. While a run is stopped, nobody is asked for anything.
11. A new correction never moves to another question. If a line above it is deleted, the journal is
    damaged. The limits:
    - Corrections that earlier releases wrote have no such guard.
    - A line above it that's changed by hand, or swapped for another, isn't noticed, so long as the
      correction's step is still its question.
12. A procedure that's accepted never reads a name that isn't set.

## Other rules

### Commands and answers
- A missing, empty or damaged journal is an error, and never a run with nothing done.
- A STEP that isn't a whole number is a bad command line. A disagreement comes before any other refusal.
- A code belongs to its request, so one that was read before an edit can't answer a changed question.
- Replying to a recorded step is refused with its lines from the log, even if it's set aside.
- A reply or a correction is kept even if the procedure then hits a mistake. The command says so, and
  exits with 3, unless another branch has stopped the run.
- An answer can't hold a tab, a control code or a direction mark, even to pick a choice that has one.
  Text can't be blank, and `""` is an empty list.
- An answer that looks like an option, such as `-x`, needs `--` before it.
- Dates are in UTC. The lines under a step in the log are indented by three spaces, however long its
  number is.

### Corrections
- After a correction, steps keep the order of their numbers wherever the procedure allows it. The first
  disagreement is the first in that order, so it needn't have the lowest number.
- An edit can bring a step back, even between two that are done, with no disagreement and no "Back:"
  line. That step counts as done at once, so a correction that takes it away again needs `--anyway`.
- A step that's set aside doesn't leave its branch out of the shared limit, unless it comes back. To
  find those that do, a correction lets branches with a recorded step off that limit, until five
  runaways' worth of work has found nothing. After that, a step whose branch needs more than its equal
  part is set aside.

### Edits and versions
- Steps that are added at the end of a procedure reopen a finished run.
- If a run followed an edit before it was declared as a version, it takes the new side, provided that
  switching that one version lets more of its history fit. One that makes all of it fit comes first,
  and the others are tried in turn. If none leads to a fit, the furthest disagreement is named.
- Sides are chosen without the steps that are set aside, unless the rest only fit with such a step.
- A recorded side stays with its version's name even after the statement is removed, so a later edit
  needs a new name.

### Reading and checking a procedure
- Blocks and brackets nest about 100 deep.
- Anything but `}` or a comment on the rest of a `return`'s line is read as its value, so
  `return do "x"` is a mistake. A bare CR ends that line too.
- `stop` isn't reserved, so it can be used as a name. A reason may be `""`.
- For the check on names, a path ends at a `return`, a `stop` or a `parallel` with a `branch` that
  always stops. What follows is still checked, as if it could run. But every name counts as set at a
  point that could only be reached by taking both sides of one version.
- Only one pair of alike questions is named at a time. Brackets around a single value, and a backslash
  that isn't needed, count as layout. A function's questions count even if only an old side calls it,
  and don't stand within a version that's around the call.

### Running a procedure
- Numbers have 64 bits, and `/` rounds toward 0.
- Expressions nest up to 1,000 deep, counting those of the calls that they're in.
- A mistake that shows as the procedure runs stops only its own parallel branch, apart from rule 7's
  limit. One in a `parallel for` doesn't name its item. Of the branches that the shared limit stops at
  one point in the procedure, only the first is reported.
- A loop that comes back to the same values without a step is reported as never ending, unless it
  reaches the limit on computing first.
- The ten notes that a branch with a mistake shows are counted from its last step. Those of branches
  that it started, and that have all ended, count as its own. The same goes for the run as a whole.
- A hole in a `stop`'s reason may wait for a step. A note on the way to a `stop` still goes once a step
  after it is done, in any branch.
- A `stop` sets nothing aside in other branches, even if a correction or an edit leads to it. Their
  steps are counted, and one that's set aside still comes back. But an edit that puts a `stop` before a
  completed step is a disagreement, which names that `stop`.
