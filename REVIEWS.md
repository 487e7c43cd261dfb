# Reviews

## 2027-01-08, after `stop` was added (26bd1f7)

### What was tried
All of this was done with the built program, and only what's listed further down went wrong.
- `stop` in functions and nested branches, beside notes, mistakes, runaways, corrections and edits.
- About 4,900 random runs with recursion, notes, replies, corrections and declared edits. None crashed,
  asked twice, was stranded, asked while stopped, or differed after correcting straight back.
- Odd answers, names and wordings, the ends of the numbers, an 8 MB wording, and 50,000 branches.
- Journals that were cut short, doubled, piped, linked, or saved with CRLF or a byte-order mark, and
  120 replies at once, half of them repeats through a symbolic link.

### Bugs, worst first
**1. An answer goes to a different question, by way of an old side that the run never took.** This is
the pair of alike questions from an earlier ticket, with the second reworded as README.md advises:
```
say "About the bank account"
ask ok: yesno "Close it?"
version named { ask ok: yesno "Close the mailing list?" } else { ask ok: yesno "Close it?" }
if ok { do "Close the mailing list" }
```
Start a new run, and answer `yes` about the bank account. baton asks "Close the mailing list?". Now
delete the first two lines, and run `next`.
- Right: a disagreement at step 1 (exit 4), or else the procedure should have been refused. SPEC.md says
  that an answer is never handed to a different question after an edit. Rule 2's limits don't cover
  this, since there's no round, call or hole.
- Seen: exit 0, "This run keeps the steps from before version named.", and `do Close the mailing list`,
  which nobody agreed to. `done` then records that errand, and the old side.

**2. A call after a bare `return` still runs, and any other statement there is refused.**
```
function order() { do "Order food" return 1 }
function party() {
  do "Ask for the hall"
  return
  order()
}
party()
```
Start a run, and do "Ask for the hall".
- Right: "Finished after 1 step." README.md and the ticket say that statements may follow a `return`.
- Seen: exit 0, and `do Order food`. `check` finds no mistake. With `do "Order food"` in place of
  `order()`, it exits with 3: "expected a value, not the keyword `do`". `stop "x"` there fails too.

**3. A declared edit strands a run that's deep in a recursion.** Do 350 steps of
`function thank(n) { if n > 0 { do "Thank {n}" thank(n - 1) } } thank(400)`. Then replace the inside
of the `if` with `version card { do "Write to {n}" thank(n - 1) } else { do "Thank {n}" thank(n - 1) }`.
- Right: the run keeps the old side, and lists "Thank 50". Rule 5 says that a declared edit doesn't
  strand a run.
- Seen: exit 4, "first disagree at step 334 … calls are nested too deeply here", and advice to declare
  the edit.

**4. README.md's way of moving a step is refused for a question whose answer is used.**
```
version m { ask who: text "Who?" }
do "Book"
version m { } else { ask who: text "Who?" }
do "Tell {who}"
```
- Right: it's accepted. README.md says "to move a step, use one name in both places", and a run takes
  one side of both, so every run sets `who`.
- Seen: exit 3, "`who` isn't always set at this point". Setting `who = ""` first gets around it.

**5. Calls run out at half the depth that NOTES.md gives.**
`function sum(n) { if n == 0 { return 0 } return n + sum(n - 1) } say sum(600)`
- Right: "Note: 180300". NOTES.md allows calls 1,000 deep, counting their blocks, and this call is in
  no block but its function's. With `x = sum(n - 1) return n + x`, 990 deep works.
- Seen: exit 3, "calls are nested too deeply here", from `sum(499)` on.

### For the owner to decide
Each of these was seen. The notes allow or settle most of them, but they could hurt someone.
- **A slip in a `stop`'s reason leaves the party going.** If a branch reaches
  `stop "No hall on {days[2]}"` and `days` has one item, baton reports that mistake (exit 3), but still
  lists "Order food" in another branch, and records it. So it does if the shared limit holds back the
  branch with the `stop`. Should reaching a `stop` end the run even when its reason can't be worded?
- **Removing a version too early can hand an answer on.** A run answers "Close it?" about the bank. A
  version rewords that, and an alike "Close it?" about the mailing list is added after it. Delete the
  version, and the bank's `yes` closes the list, with exit 0. It's settled that early retiring isn't
  reported, but rule 2 doesn't give this limit.
- **One mistyped loop can take minutes to name.** If 100 branches have each done a step, and an edit
  turns `i + 1` into `i - 1` before that step, `next` takes 58 s to name the disagreement at step 1.
  With 20 branches it takes 12 s. It's settled that a whole replay has no limit.
- **Many alike versions that are declared late are slow to refuse.** With 18 of
  `version vN { do "Call the bank" }`, nine such calls done, and then a step that doesn't fit, `next`
  was given up after 100 s. With 14 and seven calls it takes 3 s. That's unlikely to happen.
- **A journal that loses whole lines from its end looks sound,** as after an old copy is put back, so
  those steps are asked for again. A hard link to a journal becomes such an old copy at the next reply.

## 2027-01-08, a second look at the same code (f0e5bf3)

### What was tried
This looked where the review above didn't, and doesn't repeat its findings. All of it was done with the
built program, and only what's listed further down went wrong.
- About 8,000 random runs with declared edits, in which each question checks that its answer was typed
  for that very statement. Without corrections none went astray. With them one did, as in bug 1.
- 6,000 random expressions against Python, 20,000 random procedures that try to read an unset name, and
  10,000 mangled procedures and journals. There was no wrong value and no crash.
- A write that fails, output that's full or closed, 300 replies killed at random moments, a journal's
  owner and mode, odd file names, and odd options and `--by` names.
- 50,000 mistakes or misfits at once, 150,000 open requests, and lists 1,000 deep in 980 calls.

### Bugs, worst first
Bugs 1 and 2 are kin to bug 1 above. But here every edit is declared, and no run changes sides.

**1. After a declared edit, an answer that's set aside comes back to a different question.**
```
ask venue: one of ["hall", "pub"] "Where?"
if venue == "hall" { ask deposit: number "Deposit?" do "Pay {deposit} to the hall" }
```
Answer `hall` and `500`, and then `correct` step 1 to `pub` with `--anyway`. Now replace line 2 with
this, and run `next`:
```
version pub { if venue == "pub" { ask deposit: number "Deposit?" do "Pay {deposit} to the pub" } }
else { if venue == "hall" { ask deposit: number "Deposit?" do "Pay {deposit} to the hall" } }
```
- Right: the pub's deposit is asked for, or the procedure is refused, since both questions stand in it.
  SPEC.md says that an answer is never handed to a different question after an edit, and there's no
  round, call or hole here for rule 2's limit to cover. The ticket on corrections does say that a step
  comes back whenever its request is made again, so the owner's two rules collide here.
- Seen: exit 0, "2 steps done", and `do Pay 500 to the pub`, with no warning and no "Back:" line. `done`
  records it, and the log then shows the hall's 500 as an ordinary step.

**2. A correction hands an old side's answer to a different question, without `--anyway`.**
```
ask bank: yesno "Is there a bank account?"
if bank { say "About the bank account" ask ok: yesno "Close it?" }
```
Answer `yes` twice. Then add a question about the mailing list, and reword the bank's as README.md
advises for alike questions:
```
ask bank: yesno "Is there a bank account?"
if bank {
  version named { ask ok: yesno "Close the account?" } else { ask ok: yesno "Close it?" }
}
say "About the mailing list"
ask ok: yesno "Close it?"
if ok { do "Close the mailing list" }
```
`next` rightly asks "Close it?" about the list. Now `correct` step 1 to `no`.
- Right: a refusal, because step 2 is in an arm that's no longer taken, and would be set aside. Nobody
  has answered about the list. The ticket lets a correction match by counting, but rule 2 and README.md
  limit that to rounds, repeated calls, holes and errands, and these are two `ask` statements.
- Seen: exit 0, no "Set aside:" or "Back:" line, and `do Close the mailing list`.

**3. A comment swallows the steps after it, if lines end in a bare CR.** Such files are rare. Save
`printf '# Party\rdo "Book the hall"\rdo "Order food"\r'` as the procedure, and start a run.
- Right: "Book the hall" is listed, as it is without the comment, or else the file is refused.
- Seen: exit 0, and "Finished after 0 steps." `check` says "No mistakes found."

### For the owner to decide
Each of these was seen.
- **Deleting a journal's line can move a correction to another question.** An errand can't be taken
  back, so someone may well delete its line. Do an errand in one branch. In another, answer `Zeo` for
  the chair and `Bo` for the treasurer, and correct the chair to `Zoë`. Delete the errand's line, and
  with exit 0 the chair is Zeo again and the treasurer is Zoë. Should that count as a damaged journal?
- **Questions whose `by` comes out the same are told apart only by counting.** Take
  `ask ok: yesno "Do you approve?" by chair`, and then the same `by treasurer`, when Ann is both. She
  answers the first, it's deleted, and the run is finished, though she was never asked the second. Rule
  2 gives this limit only for holes.
- **A `for` overwrites a name without a word.** After `chair = "Ann"` and
  `for chair in ["Old1", "Old2"] { … }`, `do "Give the keys to {chair}"` gives them to Old2. A
  `parallel for` can't do that. README.md doesn't say that the item's name outlasts its loop.
- **A mistake in a `parallel for` doesn't name its item.** `parallel for n in [3, 0, 2, 0]` with
  `60 / n` prints "this divides by 0" twice, with the same position. In a long list, that leaves no easy
  way to tell whose answer to correct.
- **A list that's built through a function stops before 5,000 items,** the size that a ticket asked
  for. With `xs = add(xs, i)` in place of `xs = xs + [i]`, 4,000 items work, and 4,500 go over the limit.
