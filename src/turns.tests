import system { FakeDisk, Fs }
import unix { FakeProcess, FileControl, Process }
import ./stamps

with Fs, Disk, FileInfo, FileControl = FakeDisk.new(), Process = FakeProcess.new()

// Starts a run a moment after the last.
fn start() -> Instant {
  _ = Timer.sleep(1s)
  stamps.now()
}

fn save(started: Instant, text: Str) {
  _ = update("table", started, _ => Made { text: copy text.bytes, value: 0 })
}

test "a run gives way to one that started later, and leaves no draft" {
  (first, second, third) = (start(), start(), start())
  save(second, "second")
  expect save(first, each("first", "second")) fails Overtaken {}
  expect io.list_names(".") == ["table"] and io.read_text("table") == "second"
  save(third, "third")
  expect io.read_text("table") == "third"
}

test "a table that's right already is stamped, and isn't replaced" {
  (first, second, third) = (start(), start(), start())
  save(first, "same")
  before = io.stat("table")
  save(third, "same")
  expect io.stat("table") == before and io.list_names(".") == ["table"]
  expect save(second, "other") fails Overtaken {}
}

data Refused {}

test "a later run that saves nothing doesn't stop an earlier one" {
  (first, second, third) = (start(), start(), start())
  save(first, "first")
  expect update<Int, Refused>("table", third, _ => fail Refused {}) fails Refused {}
  save(second, "second")
  expect io.list_names(".") == ["table"] and io.read_text("table") == "second"
}

test "a stamp from before a restart stops no run" {
  save(stamps.before_restart(start()), "old")
  save(start(), "new")
  expect io.read_text("table") == "new"
}

fn save_without_attributes(started: Instant, text: Str) {
  if io.exists("table") { FileInfo.get_attribute.answer_next(:failed(:unsupported)) }
  FileControl.set_attribute.answer_next(:failed(:unsupported))
  save(started, text)
}

test "on a disk that has no attributes, the modification time is the stamp" {
  (first, second, third) = (start(), start(), start())
  save_without_attributes(first, "first")
  text = each("first", "third")
  save_without_attributes(third, text)
  FileInfo.get_attribute.answer_next(:failed(:unsupported))
  expect save(second, "second") fails Overtaken {}
  expect io.read_text("table") == text
}

test "a table that another program changes in the turn is read again" {
  io.save("table", "old")
  var seen = List<Text>()
  saved_try = update("table", start(), contents => {
    seen.push((contents else []).utf8_lossy())
    if seen.size == 1 { Fs.write_file("table", "edited") }
    Made { text: concat([contents else [], " and saved"]), value: seen.size }
  })

  expect seen == ["old", "edited"] and io.read_text("table") == "edited and saved"
  expect saved_try == 2
}

test "a link that's pointed elsewhere in the turn is followed again" {
  for folder in ["blue", "green"] {
    io.make_folders("./{folder}")
    io.save("./{folder}/table", "old")
  }

  file_details.make_symlink("blue", "live")
  var calls = 0
  saved_try = update("live/table", start(), _ => {
    calls += 1
    if calls == 1 {
      io.remove("live")
      file_details.make_symlink("green", "live")
    }

    Made { text: copy "new".bytes, value: calls }
  })

  expect io.read_text("blue/table") == "old" and io.read_text("green/table") == "new"
  expect saved_try == 2
}
