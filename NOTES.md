# Notes

## Open questions about the spec
- **Should a late file be able to join an import that has finished?** Here it can't. The report is
  final, and the registrar starts a new import, in a new folder, on the same inbox.
- **Should the time before an interruption count toward the deadline?** Here it doesn't. Each run
  waits for the whole deadline, so no department loses its units because the worker was down.
- **Should a file fail for describing a unit that the catalog doesn't give to its department?** Here
  only that description is rejected, since the spec wants everything else to go through.

## Rules that must always hold
1. No unit is accepted before all of its prerequisites are, so none in a circle ever is.
2. A failure costs only the units that depend on it. Everything else goes through.
3. The report has every unit that wasn't accepted, with its causes, in catalog order, whichever file
   finished first.
4. Nothing is imported from a half-written file.
5. A file that's whole and readable by the deadline is imported, and no file keeps the worker
   waiting forever.
6. Stopping the worker, or a crash, never rejects a unit and never takes back an accepted one.
7. The departments' files are never changed.
