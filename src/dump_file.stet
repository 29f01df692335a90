// Reads one whole version of a dump, though another program may be writing to it. README.md's
// "Changing a dump during a run" says what a user can rely on, and which changes can't be seen.

import file_details
import io
import system { FileTime }
import tasks

// The file was written to during the read, and not just at its end.
pub data DumpChanged {}

const chunk_size = 65_536

// This is longer than a tick of any disk's clock, so a write would move a time that's this old.
const time_to_settle = 3s

// An append sets the file's time just before its size. This is how long it gets to finish.
const time_to_append = 100ms

// This doesn't stop at the size that the file had at first, since that would cut short a longer
// dump that was written over it.
fn read_to_end(file: io.File, expected_size: Size) -> List<u8> {
  claim every held: List<u8> {
    if succeeds and io.holds(file.name, held) { result == held }
  }

  claim fails == (io.File.read_at failed _)

  var contents = List<u8>()
  contents.reserve(expected_size + chunk_size)
  loop {
    invariant every held: List<u8> {
      if io.holds(file.name, held) {
        contents.size <= held.size and contents == held[..contents.size]
      }
    }

    at = contents.size
    contents.grow_by(chunk_size, 0)
    count = file.read_at(at, edit contents[at..])
    contents.truncate(at + count)
    if count < chunk_size { return contents }
  }
}

// Reads the file again, and says whether it still begins with these bytes.
fn reread_matches(file: io.File, contents: [u8]) -> Bool {
  claim if succeeds and io.holds(file.name, contents) { result }
  claim fails == (io.File.read_exact failed _)

  for at in 0..contents.size by chunk_size {
    chunk = contents[at..].first_items(chunk_size)
    if file.read_exact(at, chunk.size) != chunk { return false }
  }

  true
}

// Waits for an append that may be under way, and says whether the file has then grown.
fn wait_for_growth(file: io.File, size_at_start: Int) -> Bool {
  if file.size() == size_at_start { _ = tasks.sleep(time_to_append) }
  file.size() > size_at_start
}

// Fails unless the file has been left alone since the read began, or has only been appended to.
fn refuse_if_overwritten(file: io.File, stat_at_start: io.Stat, contents: [u8]) {
  // A write may have left the size and the time as they were, so compare the bytes too.
  if not reread_matches(file, contents) { fail DumpChanged {} }
  if file.stat() == stat_at_start { return }

  // Something has written to the file. An append never cuts it short, and ends with it longer.
  if contents.size < stat_at_start.size { fail DumpChanged {} }
  if not wait_for_growth(file, stat_at_start.size) { fail DumpChanged {} }

  // An overwrite that had stalled halfway passes the first comparison, and may then go on to make
  // the file longer. By then it has rewritten the rest, so a second comparison tells it from an
  // append.
  if not reread_matches(file, contents) { fail DumpChanged {} }
}

// Unlike the time in a Stat, this one can't be put back.
fn last_change_time(file: io.File) -> FileTime { file_details.metadata_of(file).changed }

// File.read_all won't do for a regular file. After a change it starts again, and may then get a
// dump that's half written.
fn read_regular_file(file: io.File, stat_at_start: io.Stat) -> List<u8> {
  change_time_at_start = last_change_time(file)
  was_at_rest = change_time_at_start < FileTime.of(Clock.now() - time_to_settle)
  contents = read_to_end(file, Size(stat_at_start.size))

  // A dump that has stayed at rest needn't be read again.
  is_at_rest = was_at_rest and last_change_time(file) == change_time_at_start
  if not is_at_rest { refuse_if_overwritten(file, stat_at_start, contents) }

  contents
}

// A pipe or a device can't be read twice, so only a regular file is checked for a change.
fn read_one_version(file: io.File) -> List<u8> {
  // Unless the file changes, this is all of it.
  claim every held: List<u8> {
    if succeeds and io.holds(file.name, held) { result == held }
  }

  // A file that stays as it is never counts as changed.
  claim every held: List<u8>, stat: io.Stat {
    if io.holds(file.name, held) and every io.File.stat(_) returned seen { seen == stat } {
      never fails DumpChanged
    }
  }

  // Besides a change, only the system's refusal makes this fail.
  claim (fails io.Error)
    == (io.File.stat failed _
      or file_details.metadata_of failed _
      or io.File.size failed _
      or io.File.read_all failed _
      or io.File.read_at failed _
      or io.File.read_exact failed _)

  details = file.stat()
  if details.kind == :file { read_regular_file(file, details) } else { file.read_all() }
}

// With no path, this reads standard input, which may be a file too.
pub fn read(path: Path?) -> List<u8> {
  // The result is all that was read from the named file, or else from standard input.
  claim never uses files except [files.read]
  claim before io.open(opened) { path == opened }
  claim before read_one_version(file) {
    if path is none {
      any io.open_stdin() returned some(opened) { identical(file, opened) }
    } else {
      any io.open(_) returned opened { identical(file, opened) }
    }
  }

  claim if succeeds {
    (last read_one_version returned contents and result == contents)
      or (path is none and last io.read_stdin returned piped and result == piped)
  }

  claim fails
    == (io.open failed _
      or io.open_stdin failed _
      or io.read_stdin failed _
      or read_one_version failed _)

  if path is some(named) { return read_one_version(io.open(named)) }
  if io.open_stdin() is some(file) { read_one_version(file) } else { io.read_stdin() }
}
