# Reviews

## 2027-01-08, after `stop` was added (26bd1f7)

### What was tried
All of this was done with the built program, and only what's listed further down went wrong.
- `stop` in functions and nested branches, beside notes, mistakes, runaways, corrections and edits.
- About 4,900 random runs with recursion, notes, replies, corrections and declared edits. None crashed,
  asked twice, was stranded, asked while stopped, or differed after correcting straight back.
- Odd answers, names and wordings, the ends of the numbers, an 8 MB wording, and 50,000 branches.
- Journals that were cut short, doubled, piped, linked, or saved with CRLF or a byte-order mark, and
  120 replies at once, half of them repeats through a symbolic link.

### Bugs, worst first
**1. An answer goes to a different question, by way of an old side that the run never took.** This is
the pair of alike questions from an earlier ticket, with the second reworded as README.md advises:
```
say "About the bank account"
ask ok: yesno "Close it?"
version named { ask ok: yesno "Close the mailing list?" } else { ask ok: yesno "Close it?" }
if ok { do "Close the mailing list" }
```
Start a new run, and answer `yes` about the bank account. baton asks "Close the mailing list?". Now
delete the first two lines, and run `next`.
- Right: a disagreement at step 1 (exit 4), or else the procedure should have been refused. SPEC.md says
  that an answer is never handed to a different question after an edit. Rule 2's limits don't cover
  this, since there's no round, call or hole.
- Seen: exit 0, "This run keeps the steps from before version named.", and `do Close the mailing list`,
  which nobody agreed to. `done` then records that errand, and the old side.

**2. A call after a bare `return` still runs, and any other statement there is refused.**
```
function order() { do "Order food" return 1 }
function party() {
  do "Ask for the hall"
  return
  order()
}
party()
```
Start a run, and do "Ask for the hall".
- Right: "Finished after 1 step." README.md and the ticket say that statements may follow a `return`.
- Seen: exit 0, and `do Order food`. `check` finds no mistake. With `do "Order food"` in place of
  `order()`, it exits with 3: "expected a value, not the keyword `do`". `stop "x"` there fails too.

**3. A declared edit strands a run that's deep in a recursion.** Do 350 steps of
`function thank(n) { if n > 0 { do "Thank {n}" thank(n - 1) } } thank(400)`. Then replace the inside
of the `if` with `version card { do "Write to {n}" thank(n - 1) } else { do "Thank {n}" thank(n - 1) }`.
- Right: the run keeps the old side, and lists "Thank 50". Rule 5 says that a declared edit doesn't
  strand a run.
- Seen: exit 4, "first disagree at step 334 … calls are nested too deeply here", and advice to declare
  the edit.

**4. README.md's way of moving a step is refused for a question whose answer is used.**
```
version m { ask who: text "Who?" }
do "Book"
version m { } else { ask who: text "Who?" }
do "Tell {who}"
```
- Right: it's accepted. README.md says "to move a step, use one name in both places", and a run takes
  one side of both, so every run sets `who`.
- Seen: exit 3, "`who` isn't always set at this point". Setting `who = ""` first gets around it.

**5. Calls run out at half the depth that NOTES.md gives.**
`function sum(n) { if n == 0 { return 0 } return n + sum(n - 1) } say sum(600)`
- Right: "Note: 180300". NOTES.md allows calls 1,000 deep, counting their blocks, and this call is in
  no block but its function's. With `x = sum(n - 1) return n + x`, 990 deep works.
- Seen: exit 3, "calls are nested too deeply here", from `sum(499)` on.

### For the owner to decide
Each of these was seen. The notes allow or settle most of them, but they could hurt someone.
- **A slip in a `stop`'s reason leaves the party going.** If a branch reaches
  `stop "No hall on {days[2]}"` and `days` has one item, baton reports that mistake (exit 3), but still
  lists "Order food" in another branch, and records it. So it does if the shared limit holds back the
  branch with the `stop`. Should reaching a `stop` end the run even when its reason can't be worded?
- **Removing a version too early can hand an answer on.** A run answers "Close it?" about the bank. A
  version rewords that, and an alike "Close it?" about the mailing list is added after it. Delete the
  version, and the bank's `yes` closes the list, with exit 0. It's settled that early retiring isn't
  reported, but rule 2 doesn't give this limit.
- **One mistyped loop can take minutes to name.** If 100 branches have each done a step, and an edit
  turns `i + 1` into `i - 1` before that step, `next` takes 58 s to name the disagreement at step 1.
  With 20 branches it takes 12 s. It's settled that a whole replay has no limit.
- **Many alike versions that are declared late are slow to refuse.** With 18 of
  `version vN { do "Call the bank" }`, nine such calls done, and then a step that doesn't fit, `next`
  was given up after 100 s. With 14 and seven calls it takes 3 s. That's unlikely to happen.
- **A journal that loses whole lines from its end looks sound,** as after an old copy is put back, so
  those steps are asked for again. A hard link to a journal becomes such an old copy at the next reply.
