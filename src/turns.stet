// Lets runs on one table take turns, so that none saves over the table of one that started later.
//
// Waiting runs get their turns in no order. So each table is stamped with the start of the run that
// saved it, and a run gives way to a later stamp. The stamp has to arrive with the table, or a run
// could slip in between them. `io.update` can't stamp its draft, so its steps are taken here.
import clock { Timer }
import file_details
import io
import system { Disk }
import unix { FileInfo }
import ./stamps { Instant, Stamp }

// A run that started later has saved the table.
pub data Overtaken {}

// A file's new text, and what its maker wants back once that's saved.
pub data Made<T> { text: List<u8>, value: T }

// Waits for a turn, passes `make` what the file holds, or none if it's missing, and saves the text
// that it makes. If another program changes the file meanwhile, this begins again.
pub fn update<T: Owned + Copy, E>(
  file: Path,
  started: Instant,
  make: fn([u8]?) -> Made<T> fails E | io.Error,
) -> T {
  claim if succeeds { last use_turn<T> returned some(_) }

  // Contents only change by a draft that's written and then published.
  claim never uses files except [
    files.read,
    locate,
    wait_for_turn,
    stamps.begin,
    file_details.set_metadata,
    Stamp.put_in_place,
    io.File.write_at,
    io.File.sync,
    publish,
    Disk.unlink,
    io.sync_parent,
  ]

  loop {
    turn = wait_for_turn(file)
    saved = use_turn(turn, started, make) catch e {
      _ = Disk.unlink(turn.draft.handle)
      fail e
    }

    _ = Disk.unlink(turn.draft.handle)  // It's gone already if it was published.
    value = take saved else continue
    io.sync_parent(turn.place.path)
    return value
  }
}

// Returns what `update` would pass to `make`, but takes no turn and writes nothing. It too fails if
// the file is missing because its folder is.
pub fn peek(file: Path) -> List<u8>? {
  contents = read_if_present(file)
  if contents is none { check_folder(file) }
  contents
}

// This can't call `locate`, which opens the folder in order to change it.
fn check_folder(file: Path) {
  if file_name(file) is none { fail io.error(file, :invalid) }

  // The limits only allow the table itself, so `io.stat` of its folder would be denied.
  if FileInfo.open_parent(file, :read) is :failed(reason) { fail io.error(file, reason) }

  // A save follows a link, and this fails in the same way if the link leads into a missing folder.
  if io.exists(file) { _ = file_details.resolve_link(file) }
}

// Where a table is saved, which is where it leads if it's a link.
type Place { path: Path, folder: io.File, name: List<u8> }

fn locate(file: Path) -> Place {
  path = file_details.resolve_link(file)
  name = file_name(path) else fail io.error(file, :invalid)
  match Disk.open_to_change(:path(path)) {
    :ok(folder) => Place { path, folder: io.File.of(folder, file.display()), name }
    :failed(reason) => fail io.error(file, reason)
  }
}

// Returns none if the path can only be a folder's, as one that ends in "/" or ".." is.
fn file_name(path: Path) -> List<u8>? {
  if path.display().ends_with("/") { return none }
  name = try path.name()
  name.bytes
}

fn Place.is_same(self, other: Place) -> Bool {
  @name == other.name and @folder.stat().is_same_file(other.folder.stat())
}

// To have the turn is to hold the draft of the next table. There's one at a time, and a dead run's
// doesn't count.
type Turn { file: Path, place: Place, draft: io.File }

fn wait_for_turn(file: Path) -> Turn {
  place = locate(file)
  began = Clock.monotonic()
  var has_said = false
  loop {
    match Disk.draft_in_turn(place.folder.handle, place.name, :writable, none) {
      :ok(draft) => return Turn { file, place, draft: io.File.of(draft, file.display()) }
      :failed(:busy) => if Timer.sleep(5ms) is not :woke { fail io.error(file, :busy) }
      :failed(reason) => fail io.error(file, reason)
    }

    if not has_said and Clock.monotonic() - began > 10s {
      io.print_error("waiting for the lock on {file}: end the run that has it")
      has_said = true
    }
  }
}

// Returns none, having saved nothing, if another program has changed the file.
fn use_turn<T: Owned + Copy, E>(
  turn: Turn,
  started: Instant,
  make: fn([u8]?) -> Made<T> fails E | io.Error,
) -> T? {
  // A run that finds a later stamp writes nothing, and leaves that stamp alone.
  claim before stamps.begin(_, _) { last stamps.is_overtaken returned false }
  claim before Disk.write_at(_, _, _) { last stamps.is_overtaken returned false }
  claim before publish(_) {
    last stamps.is_overtaken returned false and stamps.begin returned _
  }

  // A table counts as saved if its draft was written and published, or the file holds it already.
  claim if succeeds and result is not none { publish returned _ or Stamp.put_in_place returned _ }
  claim before publish(_) { io.File.write_at returned _ }

  if stamps.is_overtaken(turn.file, started) { fail Overtaken {} }
  contents = read_if_present(turn.file)
  made = make(contents)
  if turn.save(contents, made.text, started) { some(take made.value) } else { none }
}

// Saves `text` over `contents`. This and its two ways return false if the turn is disturbed.
fn Turn.save(self, contents: [u8]?, text: [u8], started: Instant) -> Bool {
  stamp = stamps.begin(@draft, started)
  if stamp.can_go_in_place() and contents == text {
    @restamp(contents, stamp)
  } else {
    @replace(contents, text, stamp)
  }
}

// Leaves a table that's right already in place.
fn Turn.restamp(self, contents: [u8]?, stamp: Stamp) -> Bool {
  if @is_disturbed(contents) { return false }
  stamp.put_in_place(@file)
  true
}

fn Turn.replace(self, contents: [u8]?, text: [u8], stamp: Stamp) -> Bool {
  @draft.write_at(0, text)
  stamp.finish(@draft)
  @draft.sync()

  // Writing is slow, so this comes after it, to leave another program the least time to slip in.
  if @is_disturbed(contents) { return false }
  publish(@draft)
  true
}

// Says that another program has edited the file since it held `contents`, or has pointed a link on
// the way to it elsewhere.
fn Turn.is_disturbed(self, contents: [u8]?) -> Bool {
  read_if_present(@file) != contents or not @place.is_same(locate(@file))
}

fn read_if_present(file: Path) -> List<u8>? {
  io.read(file) catch io.Error { reason: :missing, .. } { return none }
}

fn publish(draft: io.File) {
  claim if succeeds { Disk.publish returned :done }

  match Disk.publish(draft.handle, even_if_canceled: false, stays_open: false) {
    :done => {}
    :failed(reason) => fail draft.error(reason)

    // The disk gave no sure answer in time, so the table may be the old one or the new one. That
    // can't count as saved, and `:busy` is what `io` calls a file operation that timed out.
    :timed_out | :canceled | :malformed => fail draft.error(:busy)
  }
}
