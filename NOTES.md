# Notes

## Open questions about the spec
None.

## Rules that must always hold
1. A unit is accepted exactly when its own department describes it, its plain prerequisites are
   accepted, and an option of each choice is, all before it. So none in a circle with no way out
   ever is.
2. A failure costs only the units that depend on it. Everything else goes through.
3. The report has every unit that wasn't accepted, with its causes, in catalog order.
4. Nothing is imported from a half-written file, so long as each file is emptied before it's
   rewritten, or is renamed into place.
5. A file that's whole and readable by the deadline is imported, and no file keeps the worker
   waiting forever.
6. Stopping the worker, or a crash, never rejects a unit and never takes back an accepted one.
7. The departments' files are never changed.
8. Every withdrawn unit has a line of its own that names a failed file, which is its own or one that
   it depends on.
9. No title in `accepted.outline` has a control character.
10. `accepted.outline` names only accepted units, and never drops a choice. Every option that it
    drops is in the report.
11. The report and `accepted.outline` are the same whichever file finished first, and whether or not
    the run was interrupted.
12. Shortening loses no option. Each keeps its line or is named once in its unit's `more options`
    line, and never both. A line that says an option `isn't in the catalog` always stays.
13. No worker changes another import's files.
14. Each imported outline is one version that its department wrote, within the limits that README.md
    gives.
15. A whole file that answers isn't withdrawn for the worker's own delay, or for other files'
    hanging.

## Other rules
- The first whole, valid version of a file is the one that's imported. Later changes to it are
  ignored, even after an interruption.
- One mistake in a file, such as a line that can't be parsed or a unit that's described twice, makes
  the whole file invalid. Only the first mistake is reported, with up to 40 bytes of a code. A line
  that isn't UTF-8 or has a control character comes before any other mistake.
- A failed file's cause is the one that its last attempt met.
- Outlines and the catalog are UTF-8, in which CR LF and a byte-order mark are allowed. No line, not
  even a comment, can have a control character (U+0000 to U+001F, or U+007F to U+009F), apart from
  tabs, and from carriage returns and form feeds at its ends. A saved copy that has one is damaged.
- `end` with a control character on the same line isn't an `end` line. A file with no other is half
  written.
- The catalog has no `end` line, so it has to be finished before the worker starts.
- A unit's code has ASCII letters, digits, `-`, `_` and `.`, and its case matters. A department's
  name has a to z, digits, `-` and `_`. The catalog can't list a unit twice.
- A unit needs a title, in which runs of spaces become one. It may have several `requires` lines,
  and a prerequisite that's named twice counts once. So does an option that's named twice in a
  choice, and `B or B` is plain B.
- A `requires` line with the word `or`, in lower case, is a choice, and has to be exactly `requires
  CODE or CODE...`. That mistake comes before a bad code on the line, but after having no unit.
- `or` can't be a unit's code, in the catalog or in an outline, though a title may have the word. An
  earlier import that used it as a code is read by today's rules, so it may be refused.
- `accepted.outline` has a unit's plain prerequisites on one line, and then a line for each choice,
  in the file's order. That has the options that were accepted by the end, in their order, which can
  include the unit itself. Lines aren't merged, even if they're the same or have one option left.
- A description of a unit that isn't the department's own is reported as `ignored`, after the
  catalog's units, in the departments' order. It can't meet a prerequisite or a choice, and doesn't
  fail its file.
- A met choice plays no part in finding circles, tracing a fault, or telling withdrawn from rejected.
  It gets no lines if its unit wasn't accepted.
- A unit that wasn't accepted gets its plain prerequisites' lines, in order. Then each unmet choice
  gets `requires B or C, and none was accepted`, and an `option` line for each option. One that's the
  unit itself `leads back to it in a circle`. No unit gets the same line twice: the first stays.
- An accepted unit gets a `narrowed` line for each option that it lost, once, in the file's order.
  These take the unit's place in catalog order, among the rejections, and make the exit status 1.
- Those `option` lines are then shortened, in print and in `report.txt`. If a unit has five or more
  over all of its choices, not counting those that say `isn't in the catalog`, the first three stay.
  The rest become one line where the last of them stood, with their codes in order, as in `narrowed
  A: 2 more options weren't accepted: F G`. No other line is counted or replaced, and what the unit
  is called doesn't change.
- If that would leave a withdrawn unit with no line that names a failed file, the first `option` line
  that names one stays in its place too, and isn't in the `more options` line. If just one line is
  then left to replace, it stays as well.
- A unit that wasn't accepted and depends on a failed file is called withdrawn even if it has other
  causes. Where a prerequisite or an option has several faults behind it, the line names the first in
  catalog order, and failed files come before the rest.
- If none of a withdrawn unit's other lines names a failed file, one last line says `its circle
  depends on FILE, which failed`. Of the failed files' units that it depends on, directly or through
  a chain, that's the file of the first in catalog order.
- Each run prints every accepted unit after its plain prerequisites and an option of each choice,
  including those of earlier runs. The order is otherwise that in which the files finished.
- A link, a pipe, a folder, or a file over 1/512 of the worker's memory is unreadable. That's 2 MB
  for each GB that the machine, its container or `STET_MEMORY` gives it. The valid outlines also have
  to fit in memory together.
- If a file changes during a read, the attempt starts again, up to four times. One whose bytes still
  differ from read to read is then unreadable, as for a system error.
- Whatever `--jobs` says, it reads no more files at once than an eighth of its limit on open files.
- After the deadline, a system error is tried twice more, 0.1 s apart, in case it passes.
- A read that hangs, or finds its file busy, takes up one of `--jobs` until `--read-timeout`, so a
  run can outlast its deadline. That isn't a system error. Once the deadline has come, such a file
  gets the attempt that's under way or in line, and one more.
- It refuses to start if INBOX can't be opened, if INBOX or OUT is inside the other, if CATALOG is
  in OUT, or if those checks get no answer in `--read-timeout`. It also refuses if another worker is
  using OUT, if the import there began with another catalog, if a copy there is damaged, or if OUT
  has `received`, `accepted.outline` or `report.txt` but no `catalog.txt`.
- If a signal or a failed print comes once the report is saved, the import has still finished. The
  worker says that it stopped or failed, and the next run points to the report.
- A worker that loses OUT during a save finishes that save in its own folder, wherever that now is.
  If that was the report, it isn't printed, but the import in that folder has finished.
- OUT may be a link, but no link inside it is followed.
- If OUT hangs later, the worker waits for it. A signal then ends it after 10 s, as a crash would.
- A hold-up of over 30 s during a read of the catalog, or a call in OUT, may make that call fail. The
  worker then refuses to start or exits with 3, and no unit is lost.
