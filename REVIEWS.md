# Reviews
Bugs 1, 2 and 4 to 7 have since been fixed. Bug 3 is still open.

## 2027-01-06, of c3cff3f
Tried on the built program, with no fault found:
- 5,000 random colleges against a new model of README.md and NOTES.md, of which 1,200 had shortened
  lines. The report, `accepted.outline` and the exit status all matched, and each unit was printed
  after what it needs.
- Chains, circles, hubs and choices of 200,000 units (under 1 s each), and 30,000 departments (7 s).
- 400 runs that were sent a signal or killed at a random moment, and then run again.
- Odd text, codes such as `end` and `unit`, extreme options, links, pipes, nested folders, a replaced
  INBOX, a damaged copy, two workers, full or stalled output, and importing its own result.

Hung mounts and power failures weren't tried.

### Bugs, worst first
**1. A worker whose OUT is replaced overwrites another import's finished results.** A registrar
starts with a wrong catalog, clears OUT and starts again, while the first worker is still waiting:

```sh
mkdir inbox
printf 'unit A Art\nend\n' > inbox/a.outline
printf 'unit B Bio\nrequires A\nend\n' > inbox/b.outline
printf 'A a\nB typo\n' > wrong
printf 'A a\nB b\n' > catalog
outline-import wrong inbox out --deadline 3s &
sleep 1; rm -r out
outline-import catalog inbox out    # accepts A and B, and exits with 0
wait; cat out/accepted.outline out/report.txt
```

- Right: A and B stay accepted, and the report stays empty. README.md says that a finished import is
  final, and that OUT is the import's own folder.
- Seen: at its deadline the first worker replaces both files, with no warning. B is gone from
  `accepted.outline`, and the report says `withdrawn B: typo.outline is missing`, beside a
  `catalog.txt` that says `B b`. Another run says that the import has finished. The same happens after
  `mv out old`, or if OUT is a link that's pointed at the next term's folder.

**2. Suspending the worker withdraws units whose files are whole.** Give 300 departments a valid file
each, on a local disk, and run with `--deadline 0s`. Send SIGSTOP 10 ms after the first `accepted`
line, and SIGCONT 31 s later.

- Right: all 300 units are accepted, since every file was whole and readable throughout (rule 5).
- Seen: in each of 10 runs, 2 to 7 units were lost, as in `withdrawn U49: d49.outline is unreadable
  (no answer in 30s)`, and the import was final. The pause has to fall in a file's last read, so it
  would be rare with a long deadline.

**3. With a very high `--jobs`, invalid files end the whole import.** Give 600 departments the file
`(yes x | head -260000; echo end)`, which is under the size limit, and one more a valid file with unit
A. Run with `STET_MEMORY=256M` and `--deadline 0s --jobs 600`.

- Right: A is accepted, the rest are withdrawn, and it exits with 1 (rule 2), as it does with `--jobs
  8`. NOTES.md only asks that the *valid* outlines fit in memory together.
- Seen: `task stopped: Memory`, exit status 101, and no result or report, in 5 runs of 5. It takes
  extreme input: 300 such files with 300 jobs got through.

### Gaps for the owner to decide
- **Two overlapping writes of one file can be imported as a mix,** though each emptied it first, as
  rule 4 asks. One writer writes `unit B Biology\n`. A second empties the file, and gets as far as
  `unit B Biochemi`. The first goes on with `  requires Z\nend\n`. B is accepted with the title
  `Biochemi requires Z` and no prerequisite. Overwriting in place does the same harm, which the owner
  has already accepted. Should rule 4 give this limit too?
- **An empty or unfinished catalog can look like success.** If the command that pipes it in fails, as
  in `outline-import <(false) inbox out`, the worker prints nothing and exits with 0. A catalog that's
  cut between two departments also gives 0, and the later department's file is never mentioned.
- **A correction is ignored without a word,** even well before the deadline. If a department adds a
  forgotten prerequisite once its file has been read, the unit stays accepted without it. Likewise,
  picking up with another INBOX keeps the first one's copies, so the result mixes the two.
- **A file that's whole only between two attempts is missed.** With an 11 s deadline, one that was
  whole from 7 s to 10 s, and then emptied, was withdrawn as half written. Rule 5 could be read as
  promising to import it.
- **Some finished files are called half written,** which points their departments at the wrong fault:
  those that end in `end # done`, that end their lines with CR alone, or that are UTF-16 with no mark.
- **Valid outlines that don't fit in memory together end the import** with a stack trace and exit
  status 101, which README.md doesn't list. It took 200 files of 500 KB with `STET_MEMORY=256M`.
- **A withdrawn unit can keep five `option` lines,** where the ticket says three. That's the open
  question in NOTES.md, and the program does what's described there.

## 2027-01-06, a second review, of bbc3142
The code hasn't changed since the review above, so this one looked elsewhere. Slow and failing disks
were played by `strace -e inject`. Tried on the built program, with no fault found:
- Eight kinds of error on a read, and 42 runs with an error aimed at a write, sync or rename in OUT,
  which all gave the same results once run again.
- A catalog from a late or slow pipe, and 150 runs that were signaled along with that pipe's writer.
- Some 30 spellings of OUT and INBOX, departments such as `con` and `-x`, `nohup`, closed standard
  streams, and 8 to 24 open files.
- 100,000 missing departments in 256 MB (13 s), and 90 s of retries, in which memory stayed level.

Real network mounts, power failures and running as a user other than root weren't tried.

### Bugs, worst first
**4. A file that's rewritten by `cp -p` can be imported as a mix of two versions.** One writer
switches between two versions of the same size, and empties the file each time:

```sh
mkdir inbox; seq 3000 | sed 's/.*/X& a/' > catalog
for v in old new; do (seq 3000 | sed "s/.*/unit X& $v/"; echo end) > $v; done
touch -d yesterday old
(while [ ! -e stop ]; do cp -p old inbox/a.outline; cp -p new inbox/a.outline; done) &
for i in $(seq 30000); do
  rm -rf out; outline-import catalog inbox out --deadline 10s > /dev/null 2>&1
  cmp -s out/accepted.outline old || cmp -s out/accepted.outline new || break
done; touch stop; cut -d' ' -f3 out/accepted.outline | uniq -c
```

- Right: every title is `old`, or every title is `new`. README.md says that emptying a file first, "as
  `cp` does", is enough, and so does rule 4.
- Seen: 592 units titled `new`, one titled `ned`, and 2,407 titled `old`, with exit status 0. It's
  rare, and took constant rewriting on a busy machine: 2 runs in 18,000. With 600 departments' files
  linked to the one that's rewritten, 8 runs of 20 saved a mixed copy, and 12 of 20 if both versions
  had the same date. With plain `cp`, none of 20 did.

**5. A stall in OUT withdraws units whose files are whole.** This does the harm of bug 2, but nobody
suspends the worker. Give 40 departments a valid file each, and make one rename in OUT take 31 s:

```sh
strace -f -o /dev/null -e trace=renameat -e inject=renameat:delay_enter=31s:when=8 \
  outline-import catalog inbox out --deadline 0s
```

- Right: all 40 are accepted. INBOX was never slow (rule 5), and NOTES.md says that if OUT hangs, the
  worker waits for it.
- Seen: in each of 5 runs, with `when` from 4 to 20, 1 to 6 units were lost, as in `withdrawn U9:
  d9.outline is unreadable (no answer in 30s)`, and the import was final. As in bug 2, the stall has
  to fall in a file's last read.

**6. Files whose reads stay hung can end the whole import.** Give 50 departments a valid file each,
and make every read of 40 of them hang, by `strace -f`, with `-P FILE` for each and `-e trace=preadv2
-e inject=preadv2:delay_enter=520s`. Run with `ulimit -n 1024` and `--jobs 50`.

- Right: at the deadline, the 10 are accepted and the 40 are withdrawn, and it exits with 1 (rules 2
  and 5). That's well within the eighth of its open files that NOTES.md allows for reads.
- Seen: its open files grew until, after 397 s, it said `inbox: too many files are open` and exited
  with 3, leaving no result or report. README.md lists that status, but here the hung files alone
  brought it about. The default `--jobs` failed likewise in 41 s with `--read-timeout 200ms`, and
  just one hung file did in 139 s with `ulimit -n 64` and `--read-timeout 1s`. It takes a low hard
  limit: with only the soft one at 1,024, the run finished, having held 2,299 files open.

**7. An import that never began is said to have finished.** With any valid catalog and inbox, run
`mkdir out; outline-import catalog inbox out > out/report.txt`.

- Right: it imports, or says that `report.txt` isn't from this import, as it does of a stray
  `accepted.outline`.
- Seen: `this import has finished: see out/report.txt`, then and on the next run. That file is empty,
  which reads as nothing rejected, but nothing was imported. The exit status is 2.

### Gaps for the owner to decide
- **A file with a second `end` can be imported while it's half written.** A department puts `end`
  after each unit, or joins two outlines. If it's read after `unit A Art\nend\n`, A is accepted and
  the report says `rejected B: m.outline doesn't describe it`. Read a second later, the file is invalid
  and both are withdrawn. The worker can't tell, so should rules 4 and 11 give this limit?
- **What follows a title can silently become part of it.** `unit A Art # ask Kim first` keeps the
  comment in the title. If U+2028, which some editors show as a line break, comes between `unit B Bio`
  and `requires Z`, B is accepted with no prerequisite. Both exit with 0.
- **The worker's own lack of memory is blamed on a department.** If the system answers a file's last
  reads with ENOMEM, it's withdrawn as `unreadable (the system reported an error)`, and that's final.
  A lack of open files exits with 3 instead, and can be picked up again.
- **A near miss in a file's name gets no hint.** With `C.outline` in INBOX, the report only says that
  `c.outline is missing`.
- **A department's name of 248 letters ends the whole import** with status 3, since no file can have
  its name. The catalog isn't refused for it. One of 247 works.
