# Reviews

## 2027-01-06, of c3cff3f
Tried on the built program, with no fault found:
- 5,000 random colleges against a new model of README.md and NOTES.md, of which 1,200 had shortened
  lines. The report, `accepted.outline` and the exit status all matched, and each unit was printed
  after what it needs.
- Chains, circles, hubs and choices of 200,000 units (under 1 s each), and 30,000 departments (7 s).
- 400 runs that were sent a signal or killed at a random moment, and then run again.
- Odd text, codes such as `end` and `unit`, extreme options, links, pipes, nested folders, a replaced
  INBOX, a damaged copy, two workers, full or stalled output, and importing its own result.

Hung mounts and power failures weren't tried.

### Bugs, worst first
**1. A worker whose OUT is replaced overwrites another import's finished results.** A registrar
starts with a wrong catalog, clears OUT and starts again, while the first worker is still waiting:

```sh
mkdir inbox
printf 'unit A Art\nend\n' > inbox/a.outline
printf 'unit B Bio\nrequires A\nend\n' > inbox/b.outline
printf 'A a\nB typo\n' > wrong
printf 'A a\nB b\n' > catalog
outline-import wrong inbox out --deadline 3s &
sleep 1; rm -r out
outline-import catalog inbox out    # accepts A and B, and exits with 0
wait; cat out/accepted.outline out/report.txt
```

- Right: A and B stay accepted, and the report stays empty. README.md says that a finished import is
  final, and that OUT is the import's own folder.
- Seen: at its deadline the first worker replaces both files, with no warning. B is gone from
  `accepted.outline`, and the report says `withdrawn B: typo.outline is missing`, beside a
  `catalog.txt` that says `B b`. Another run says that the import has finished. The same happens after
  `mv out old`, or if OUT is a link that's pointed at the next term's folder.

**2. Suspending the worker withdraws units whose files are whole.** Give 300 departments a valid file
each, on a local disk, and run with `--deadline 0s`. Send SIGSTOP 10 ms after the first `accepted`
line, and SIGCONT 31 s later.

- Right: all 300 units are accepted, since every file was whole and readable throughout (rule 5).
- Seen: in each of 10 runs, 2 to 7 units were lost, as in `withdrawn U49: d49.outline is unreadable
  (no answer in 30s)`, and the import was final. The pause has to fall in a file's last read, so it
  would be rare with a long deadline.

**3. With a very high `--jobs`, invalid files end the whole import.** Give 600 departments the file
`(yes x | head -260000; echo end)`, which is under the size limit, and one more a valid file with unit
A. Run with `STET_MEMORY=256M` and `--deadline 0s --jobs 600`.

- Right: A is accepted, the rest are withdrawn, and it exits with 1 (rule 2), as it does with `--jobs
  8`. NOTES.md only asks that the *valid* outlines fit in memory together.
- Seen: `task stopped: Memory`, exit status 101, and no result or report, in 5 runs of 5. It takes
  extreme input: 300 such files with 300 jobs got through.

### Gaps for the owner to decide
- **Two overlapping writes of one file can be imported as a mix,** though each emptied it first, as
  rule 4 asks. One writer writes `unit B Biology\n`. A second empties the file, and gets as far as
  `unit B Biochemi`. The first goes on with `  requires Z\nend\n`. B is accepted with the title
  `Biochemi requires Z` and no prerequisite. Overwriting in place does the same harm, which the owner
  has already accepted. Should rule 4 give this limit too?
- **An empty or unfinished catalog can look like success.** If the command that pipes it in fails, as
  in `outline-import <(false) inbox out`, the worker prints nothing and exits with 0. A catalog that's
  cut between two departments also gives 0, and the later department's file is never mentioned.
- **A correction is ignored without a word,** even well before the deadline. If a department adds a
  forgotten prerequisite once its file has been read, the unit stays accepted without it. Likewise,
  picking up with another INBOX keeps the first one's copies, so the result mixes the two.
- **A file that's whole only between two attempts is missed.** With an 11 s deadline, one that was
  whole from 7 s to 10 s, and then emptied, was withdrawn as half written. Rule 5 could be read as
  promising to import it.
- **Some finished files are called half written,** which points their departments at the wrong fault:
  those that end in `end # done`, that end their lines with CR alone, or that are UTF-16 with no mark.
- **Valid outlines that don't fit in memory together end the import** with a stack trace and exit
  status 101, which README.md doesn't list. It took 200 files of 500 KB with `STET_MEMORY=256M`.
- **A withdrawn unit can keep five `option` lines,** where the ticket says three. That's the open
  question in NOTES.md, and the program does what's described there.
