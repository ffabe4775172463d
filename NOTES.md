# Notes

## Open questions about the spec
None.

## Rules that must always hold
These hold within the limits that README.md gives.

1. A unit is accepted exactly when its own department describes it, its plain prerequisites are
   accepted, and an option of each choice is, all before it. So none in a circle with no way out
   ever is.
2. A failure costs only the units that depend on it. Everything else goes through.
3. The report has every unit that wasn't accepted, with its causes, in catalog order. A withdrawn
   unit has a line of its own that names a failed file, which is its own or one that it depends on.
4. Each imported outline is one whole version that its department wrote, and never a half-written
   file or a mix, so long as each file is emptied before it's rewritten, or is renamed into place.
5. A file that's whole and readable by the deadline is imported, even if the worker is delayed or
   other files hang. No file keeps the worker waiting forever.
6. Stopping the worker, or a crash, never rejects a unit and never takes back an accepted one. The
   report and `accepted.outline` are the same whether or not the run was interrupted, and whichever
   file finished first.
7. No worker changes the departments' files, or another import's.
8. No title in `accepted.outline` has a control character.
9. `accepted.outline` names only accepted units, and never drops a choice. Every option that it drops
   is in the report, and shortening leaves out no option of any unit. Each keeps its line or is named
   once in its unit's `more options` line, and never both. A line that says an option `isn't in the
   catalog` always stays.

## Other rules
**Outlines and the catalog**
- One mistake in a file, such as a line that can't be parsed or a unit that's described twice, makes
  the whole file invalid. Only the first mistake is reported, with up to 40 bytes of a code. A line
  that isn't UTF-8 or has a control character comes before any other mistake.
- No line of an outline or the catalog, not even a comment, can have a control character, apart from
  tabs, and from carriage returns and form feeds at its ends. A saved copy that has one is damaged.
- `end` with a control character on the same line isn't an `end` line.
- A unit's code has ASCII letters, digits, `-`, `_` and `.`, and its case matters. A department's
  name has a to z, digits, `-` and `_`. The catalog can't list a unit twice.
- `or` can't be a unit's code, in the catalog, an outline or a saved copy, though a title may have
  the word.
- A unit needs a title, in which runs of spaces become one. A prerequisite that's named twice counts
  once. So does an option that's named twice in a choice, and `B or B` is plain B.
- A choice's `or` is in lower case, and its line has to be exactly `requires CODE or CODE...`. That
  mistake comes before a bad code on the line, but after having no unit.

**The results**
- Each run prints every accepted unit, including those of earlier runs. Apart from following what
  they require, units are printed in the order in which the files finished.
- `accepted.outline` has a unit's plain prerequisites on one line, and then a line for each choice,
  in the file's order. A choice's accepted options can include the unit itself. Lines aren't merged,
  even if they're the same or have one option left.
- A description of a unit that isn't the department's own is reported as `ignored`, after the
  catalog's units, in the departments' order. It can't meet a prerequisite or a choice, and doesn't
  fail its file.
- A met choice plays no part in finding circles, tracing a fault, or telling withdrawn from rejected.
  It gets no lines if its unit wasn't accepted.
- A unit that wasn't accepted gets its plain prerequisites' lines, in order, and then those of each
  unmet choice. An option that's the unit itself `leads back to it in a circle`. A narrowed unit's
  lines are in the file's order. No unit gets the same line twice: the first stays.
- Where a prerequisite or an option has several faults behind it, the line names the first in catalog
  order, and failed files come before the rest.
- If none of a withdrawn unit's other lines names a failed file, one last line says `its circle
  depends on FILE, which failed`. Of the failed files' units that it depends on, directly or through
  a chain, that's the file of the first in catalog order.

**Reading INBOX**
- A link, a pipe or a folder is unreadable.
- If a file changes during a read, the attempt starts again, up to four times. One whose bytes still
  differ from read to read is then unreadable, as for a system error.
- Whatever `--jobs` says, the worker reads no more files at once than an eighth of its limit on open
  files.
- After the deadline, a system error is tried twice more, 0.1 s apart, in case it passes.
- A read that hangs, or finds its file busy, takes up one of `--jobs` until `--read-timeout`. That
  isn't a system error. Once the deadline has come, such a file gets the attempt that's under way or
  in line, and one more.

**Starting, and OUT**
- The worker refuses to start if INBOX can't be opened, if INBOX or OUT is inside the other, if
  CATALOG is in OUT, or if those checks get no answer in `--read-timeout`. It also refuses if another
  worker is using OUT, if the import there began with another catalog, if a copy there is damaged, or
  if OUT has `received` or `accepted.outline` but no `catalog.txt`.
- If a signal or a failed print comes once the report is saved, the import has still finished. The
  worker says that it stopped or failed, and the next run points to the report.
- A worker that loses OUT during a save finishes that save in its own folder, wherever that now is.
  If that was the report, it isn't printed, but the import in that folder has finished.
- OUT may be a link, but no link inside it is followed.
