// Reads one whole version of a dump, though another program may be writing to it.

import file_details
import io
import system { FileTime }
import tasks

// The file was written to during the read, and not just at its end.
pub data DumpChanged {}

const chunk_size = 65_536

// This is longer than a tick of any disk's clock, so a write would move a time that's this old.
const time_to_settle = 3s

// This doesn't stop at the size that the file had at first, since that would cut short a longer
// dump that was written over it.
fn read_to_end(file: io.File, expected_size: Size) -> List<u8> {
  claim every held: List<u8> {
    if succeeds and io.holds(file.name, held) { result == held }
  }

  var contents = List<u8>()
  contents.reserve(expected_size + chunk_size)
  loop {
    invariant every held: List<u8> {
      if io.holds(file.name, held) {
        contents.size <= held.size and contents == held[..contents.size]
      }
    }

    at = contents.size
    contents.grow_by(chunk_size, 0)
    count = file.read_at(at, edit contents[at..])
    contents.truncate(at + count)
    if count < chunk_size { return contents }
  }
}

fn begins_with(file: io.File, contents: [u8]) -> Bool {
  claim if succeeds and io.holds(file.name, contents) { result }

  for at in 0..contents.size by chunk_size {
    chunk = contents[at..].first_items(chunk_size)
    if file.read_exact(at, chunk.size) != chunk { return false }
  }

  true
}

// Whether the change since `before` was an append, and the contents are one whole version.
fn is_appended_to(file: io.File, before: io.Stat, contents: [u8]) -> Bool {
  // An append sets the file's time just before its size, so give it a moment to finish.
  if file.size() == before.size { _ = tasks.sleep(100ms) }

  contents.size >= before.size and file.size() > before.size and begins_with(file, contents)
}

// File.read_all won't do for a regular file. After a change it starts again, and may then get a
// dump that's half written.
fn read_one_version(file: io.File) -> List<u8> {
  // Unless the file changes, this is all of it.
  claim every held: List<u8> {
    if succeeds and io.holds(file.name, held) { result == held }
  }

  // A file that stays as it is never counts as changed.
  claim every held: List<u8>, stat: io.Stat {
    if io.holds(file.name, held) and every io.File.stat(_) returned seen { seen == stat } {
      never fails DumpChanged
    }
  }

  // Besides a change, only the system's refusal makes this fail.
  claim (fails io.Error)
    == (io.File.stat failed _
      or file_details.metadata_of failed _
      or io.File.size failed _
      or io.File.read_all failed _
      or io.File.read_at failed _
      or io.File.read_exact failed _)

  before = file.stat()
  if before.kind != :file { return file.read_all() }

  // Unlike a Stat's time, this one can't be put back.
  changed = file_details.metadata_of(file).changed
  is_settled = changed < FileTime.of(Clock.now() - time_to_settle)
  contents = read_to_end(file, Size(before.size))
  if is_settled and file_details.metadata_of(file).changed == changed { return contents }

  // A write may have left the size and the time as they were, so compare the bytes too.
  if not begins_with(file, contents) { fail DumpChanged {} }
  if file.stat() != before and not is_appended_to(file, before, contents) { fail DumpChanged {} }

  contents
}

// With no path, this reads standard input, which may be a file too.
pub fn read(path: Path?) -> List<u8> {
  // The result is all that was read from the named file, or else from standard input.
  claim never uses files except [files.read]
  claim before io.open(opened) { path == opened }
  claim before read_one_version(file) {
    if path is none {
      any io.open_stdin() returned some(opened) { identical(file, opened) }
    } else {
      any io.open(_) returned opened { identical(file, opened) }
    }
  }

  claim if succeeds {
    (last read_one_version returned contents and result == contents)
      or (path is none and last io.read_stdin returned piped and result == piped)
  }

  claim fails
    == (io.open failed _
      or io.open_stdin failed _
      or io.read_stdin failed _
      or read_one_version failed _)

  if path is some(named) { return read_one_version(io.open(named)) }
  if io.open_stdin() is some(file) { read_one_version(file) } else { io.read_stdin() }
}
