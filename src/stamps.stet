// Records on a table when the run that saved it started.
//
// A stamp has one of two forms, and only this module knows which:
// - Normally it's an attribute of the file. That has the time since the machine booted, which
//   doesn't jump when the date is set.
// - If the file refuses the attribute, it's the modification time, by the wall clock. That's only
//   read back on a disk that has no attributes.
import file_details
import io
import system { Disk, FileTime }
import unix { FileControl, FileInfo, Process }

// A moment by the clock of each form, in nanoseconds.
pub type Instant { since_boot: Int, wall: Int }

pub fn now() -> Instant {
  Instant { since_boot: Process.read_clock(:since_boot), wall: Process.read_clock(:wall) }
}

const attribute = "user.splits.started"

// Says that the file was saved by a run that started later. A stamp from the future is no run's
// start. It's from before a restart, or from another machine.
pub fn is_overtaken(file: Path, started: Instant) -> Bool {
  saved = io.open(file) catch io.Error { reason: :missing, .. } { return false }
  match FileInfo.get_attribute(saved.handle, attribute) {
    :ok(digits) => digits.to_int() is some(other) and started.since_boot < other <= now().since_boot
    :failed(:missing) => false
    :failed(:unsupported) =>
      saved.stat().modified.to_nanos() is some(other) and started.wall < other <= now().wall
    :failed(reason) => fail saved.error(reason)
  }
}

type Form = attribute | modification_time

// A run's stamp, in the form that its draft takes.
pub type Stamp { started: Instant, form: Form }

// Begins to stamp an empty draft. Trying the attribute is how the form is found.
pub fn begin(draft: io.File, started: Instant) -> Stamp {
  form: Form = if try_attribute(draft, started) { :attribute } else { :modification_time }
  Stamp { started, form }
}

// This has to follow the draft's last write, which would reset a modification time.
pub fn Stamp.finish(self, draft: io.File) {
  if @form is :modification_time {
    file_details.set_metadata(draft, modified: FileTime.from_nanos(@started.wall))
  }
}

// Says that a table which is right already can take this stamp without being replaced.
pub fn Stamp.can_go_in_place(self) -> Bool { @form is :attribute }

pub fn Stamp.put_in_place(self, file: Path) {
  saved = match Disk.open(:path(file), :manage, :default) {
    :ok(handle) => io.File.of(handle, file.display())
    :failed(reason) => fail io.error(file, reason)
  }

  if not try_attribute(saved, @started) { fail saved.error(:denied) }
  saved.sync()
}

// Returns false if the file refuses it, because the disk has no attributes or because access is
// denied, as when a umask has made the file read-only.
fn try_attribute(file: io.File, started: Instant) -> Bool {
  match FileControl.set_attribute(file.handle, attribute, "{started.since_boot}") {
    :done => true
    :failed(:unsupported | :denied) => false
    :failed(reason) => fail file.error(reason)
  }
}
