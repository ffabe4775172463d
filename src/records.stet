// The folder in which an import keeps its progress and its results:
//
//     catalog.txt        the catalog that the import began with
//     received/          a copy of each outline that has been read whole
//     accepted.outline   the accepted units
//     report.txt         the rejection report, which is written last and marks the import finished
//
// Failures aren't saved. Until the report is written, a file that has failed may yet be received.
import io
import ./catalog { Catalog }
import ./outline { Outline }

// The import can't begin until the registrar changes something.
pub data Refusal { message: Text }

// The path that the import was given no longer leads to its folder.
pub data Displaced { path: Text }

const catalog_file = "catalog.txt"
const copies_folder = "received"
const accepted_file = "accepted.outline"
const report_file = "report.txt"

// Files are only reached through `folder`, since `path` may come to name another import's. The
// system releases the lock however the process ends, so it's never left stale.
pub type Records { path: Path, folder: io.Folder, _lock: io.Lock }

// Begins an import of this catalog, or picks up the one that was interrupted.
pub fn Records.open(path: Path, units: Catalog) -> Records {
  // What an earlier run left there is on the disk for good before this one can rely on it.
  claim if succeeds {
    any io.Folder.sync_tree(folder, below) returned _ {
      identical(folder, result.folder) and below == ""
    }
  }

  folder = io.Folder.open_or_create(path)
  lock = folder.lock(0s) catch io.Error { reason: :busy, .. } {
    fail Refusal { message: "another import is running in {path.display()}" }
  }

  records = Records { path, folder, _lock: lock }
  records.while_in_place(() => {
    // A run that was killed may have left files that a power failure would still lose.
    records.folder.sync_tree()
    records.check_unfinished()
    records.keep_catalog(units)
    records.folder.make_folders(copies_folder)
  })

  records
}

// Makes a change in the folder, and fails if it has lost its name before or during that.
fn Records.while_in_place<E>(self, change: fn() fails E) {
  @check_in_place()
  change() catch e {
    @check_in_place()  // If the folder was removed, that's why the change failed.
    fail e
  }

  @check_in_place()
}

// While the folder is held open, no new one can be given its identity, even once it's removed.
fn Records.check_in_place(self) {
  if (io.stat(@path), @folder.stat()) is (some(named), some(own)) and named.is_same_file(own) {
    return
  }

  fail Displaced { path: @path.display() }
}

// A report is only the import's own if there's a catalog too, and `check_unused` refuses any other.
fn Records.check_unfinished(self) {
  if not (@folder.exists(report_file) and @folder.exists(catalog_file)) { return }
  report = @folder.name_of(report_file)
  fail Refusal {
    message: if @folder.exists(accepted_file) {
      "this import has finished: see {report}, or name a new folder"
    } else {
      "{report} has no {accepted_file} beside it: move it, or name a new folder"
    },
  }
}

// Another catalog might take back an accepted unit, or the copies might be another term's.
fn Records.keep_catalog(self, units: Catalog) {
  listing = units.format()
  if not @folder.exists(catalog_file) {
    @check_unused()
    @folder.save(catalog_file, listing)
  } else if @folder.read(catalog_file) != listing.bytes {
    file = @folder.name_of(catalog_file)
    fail Refusal {
      message: "this import began with another catalog: see {file}, or name a new folder",
    }
  }
}

// An import saves its catalog first, so anything that's there ahead of it isn't the import's own.
fn Records.check_unused(self) {
  for name in [copies_folder, accepted_file, report_file] {
    if @folder.exists(name) {
      fail Refusal {
        message: "{@folder.name_of(name)} isn't from this import: move it, or name a new folder",
      }
    }
  }
}

fn copy_of(department: Str) -> Text { "{copies_folder}/{catalog.file_name(department)}" }

// Whether the file has been saved in a way that survives a power failure.
spec fn is_saved_for_good(file: Str, contents: [u8]) -> Bool {
  any io.Folder.save(_, name, saved, _, durable) returned _ {
    name == file and saved == contents and durable
  }
}

pub fn Records.save_outline(self, department: Str, described: Outline) {
  claim if succeeds { is_saved_for_good(copy_of(department), described.format()) }

  // The only change is a save in the folder that was opened, whichever has its name by now.
  claim never uses files except [files.read, io.Folder.save]
  claim before io.Folder.save(folder, _, _, _, _) { identical(folder, @folder) }

  @while_in_place(() => @folder.save(copy_of(department), described.format()))
}

// Returns the outline that an earlier run received from this department, if there's one.
pub fn Records.load_outline(self, department: Str) -> Outline? {
  claim if succeeds and result is some(described) {
    any io.Folder.read(folder, name, _) returned bytes {
      identical(folder, @folder)
        and name == copy_of(department)
        and outline.parse(bytes) returns whole
        and identical(whole, described)
    }
  }

  // A copy that can't be read is never passed over, since its units may have been announced.
  claim if succeeds and result is none {
    any io.Folder.read(folder, name, _) failed error {
      identical(folder, @folder) and name == copy_of(department) and error.reason is :missing
    }
  }

  name = copy_of(department)
  contents = @folder.read(name) catch io.Error { reason: :missing, .. } { return none }
  outline.parse(contents) catch _ {
    fail Refusal { message: "{@folder.name_of(name)} is damaged: remove it, or name a new folder" }
  }
}

pub fn Records.finish(self, accepted: Outline, report: Str) {
  claim if succeeds { is_saved_for_good(report_file, report) }

  // The report marks the import as finished, so nothing is saved ahead of the accepted units.
  claim before io.Folder.save(_, name, _, _, _) {
    name == accepted_file or is_saved_for_good(accepted_file, accepted.format())
  }

  // The only changes are saves in the folder that was opened, whichever has its name by now.
  claim never uses files except [files.read, io.Folder.save]
  claim before io.Folder.save(folder, _, _, _, _) { identical(folder, @folder) }

  @while_in_place(() => @folder.save(accepted_file, accepted.format()))
  @while_in_place(() => @folder.save(report_file, report))
}
