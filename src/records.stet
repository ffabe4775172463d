// The folder in which an import keeps its results:
//
//     accepted.outline   the accepted units
//     report.txt         the rejection report, which is written last and marks the import finished
import io
import ./outline { Outline }

// The import can't begin until the registrar changes something.
pub data Refusal { message: Text }

// The system releases the lock however the process ends, so it's never left stale.
pub type Records { folder: Path, _lock: io.Lock }

pub fn Records.open(folder: Path) -> Records {
  io.make_folders(folder)
  lock = io.lock("{folder}/", 0s) catch io.Error { reason: :busy, .. } {
    fail Refusal { message: "another import is running in {folder.display()}" }
  }

  records = Records { folder, _lock: lock }
  if io.exists(records.report_file()) {
    fail Refusal {
      message: "this import has finished: see {records.report_file().display()}, or name a new folder",
    }
  }

  records
}

fn Records.report_file(self) -> Path { "{@folder}/report.txt" }

pub fn Records.finish(self, accepted: Outline, report: Str) {
  io.save("{@folder}/accepted.outline", accepted.format())
  io.save(@report_file(), report)
}
