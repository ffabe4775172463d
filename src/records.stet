// The folder in which an import keeps its progress and its results:
//
//     catalog.txt        the catalog that the import began with
//     received/          a copy of each outline that has been read whole
//     accepted.outline   the accepted units
//     report.txt         the rejection report, which is written last and marks the import finished
//
// Failures aren't saved. Until the report is written, a file that has failed may yet be received.
import io
import ./catalog { Catalog }
import ./outline { Outline }

// The import can't begin until the registrar changes something.
pub data Refusal { message: Text }

// The system releases the lock however the process ends, so it's never left stale.
pub type Records { folder: Path, _lock: io.Lock }

// Begins an import of this catalog, or picks up the one that was interrupted.
pub fn Records.open(folder: Path, units: Catalog) -> Records {
  // What an earlier run left there is on the disk for good before this one can rely on it.
  claim if succeeds { io.sync_tree(folder) returned _ and result.folder == folder }

  io.make_folders(folder)
  lock = io.lock("{folder}/", 0s) catch io.Error { reason: :busy, .. } {
    fail Refusal { message: "another import is running in {folder.display()}" }
  }

  // A run that was killed may have left files that a power failure would still lose.
  io.sync_tree(folder)

  records = Records { folder, _lock: lock }
  if io.exists(records.report_file()) {
    fail Refusal {
      message: "this import has finished: see {records.report_file().display()}, or name a new folder",
    }
  }

  records.keep_catalog(units)
  io.make_folders(records.copies_folder())
  records
}

// With another catalog, the copies might be another term's, or an accepted unit might be lost.
fn Records.keep_catalog(self, units: Catalog) {
  file: Path = "{@folder}/catalog.txt"
  listing = units.format()
  if not io.exists(file) {
    @check_unused()
    io.save(file, listing)
  } else if io.read(file) != listing.bytes {
    fail Refusal {
      message: "this import began with another catalog: see {file.display()}, or name a new folder",
    }
  }
}

// An import saves its catalog first, so anything that's there ahead of it isn't the import's own.
fn Records.check_unused(self) {
  for path in [@copies_folder(), @accepted_file()] {
    if io.exists(path) {
      fail Refusal {
        message: "{path.display()} isn't from this import: move it, or name a new folder",
      }
    }
  }
}

fn Records.copies_folder(self) -> Path { "{@folder}/received" }

fn Records.copy_of(self, department: Str) -> Path {
  "{@copies_folder()}/{catalog.file_name(department)}"
}

// Whether the file has been saved in a way that survives a power failure.
spec fn is_saved_for_good(file: Path, contents: [u8]) -> Bool {
  any io.save(path, saved, durable) returned _ { path == file and saved == contents and durable }
}

pub fn Records.save_outline(self, department: Str, described: Outline) {
  claim if succeeds { is_saved_for_good(@copy_of(department), described.format()) }

  io.save(@copy_of(department), described.format())
}

// Returns the outline that an earlier run received from this department, if there's one.
pub fn Records.load_outline(self, department: Str) -> Outline? {
  claim if succeeds and result is some(described) {
    any io.read(path, _) returned bytes {
      path == @copy_of(department)
        and outline.parse(bytes) returns whole
        and identical(whole, described)
    }
  }

  // A copy that can't be read is never passed over, since its units may have been announced.
  claim if succeeds and result is none {
    any io.read(path, _) failed error { path == @copy_of(department) and error.reason is :missing }
  }

  file = @copy_of(department)
  contents = io.read(file) catch io.Error { reason: :missing, .. } { return none }
  outline.parse(contents) catch _ {
    fail Refusal { message: "{file.display()} is damaged: remove it, or name a new folder" }
  }
}

fn Records.accepted_file(self) -> Path { "{@folder}/accepted.outline" }
fn Records.report_file(self) -> Path { "{@folder}/report.txt" }

pub fn Records.finish(self, accepted: Outline, report: Str) {
  claim if succeeds { is_saved_for_good(@report_file(), report) }

  // The report marks the import as finished, so nothing is saved ahead of the accepted units.
  claim before io.save(file, _, _) {
    file == @accepted_file() or is_saved_for_good(@accepted_file(), accepted.format())
  }

  io.save(@accepted_file(), accepted.format())
  io.save(@report_file(), report)
}
