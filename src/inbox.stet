// Reads the folder that the departments drop their files in.
import cores
import io
import tasks
import ./catalog
import ./outline
import ./term { Delivery }

// The worker was asked to stop. That says nothing about any department's file.
pub data Stopped {}

pub type Inbox { folder: Path, read_timeout: Duration }

pub fn Inbox.new(folder: Path, read_timeout: Duration) -> Inbox { Inbox { folder, read_timeout } }

// Makes one attempt to read a department's file.
pub fn Inbox.read(self, department: Str) -> Delivery {
  contents = tasks.limit_waits(@read_timeout, () => @read_file(department)) catch e {
    if tasks.is_canceled() { fail Stopped {} }
    return :failed(match e {
      io.Error { reason: :missing, .. } => :missing
      io.Error(error) => :unreadable("{error.reason}")
      cores.Interrupted(_) => :hung(@read_timeout)
    })
  }

  parsed = cores.compute(() => outline.parse(contents)) catch flaw { return :failed(:flawed(flaw)) }
  :received(parsed else fail Stopped {})
}

// Another thread does the reading, so a file on a mount that has hung holds up only this task. A
// Folder follows no links, so a department can't have the worker read a file outside the inbox.
fn Inbox.read_file(self, department: Str) -> List<u8> {
  cores.without_blocking(() => io.Folder.open_to_read(@folder).read(catalog.file_name(department)))
}
