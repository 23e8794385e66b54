// Gives a job's bytes, all from one version of its file.
import io
import system

// The job's file has been written to since it was opened.
pub data Changed {}

// What a write alters, and renaming or deleting the file doesn't.
data Version { size: Int, modified: system.FileTime }

pub type Input {
  reader: io.Reader,
  file: io.File?,     // This is none if standard input can only be read in order.
  version: Version?,  // A pipe or a terminal has none.
}

// Opens standard input if there's no path.
pub fn Input.open(path: Path?) -> Input {
  file = if path is some(named) { some(io.open(named)) } else { io.open_stdin() }

  // This comes first, since a reader stops at the size that the file has when it's made.
  version = version_of(file)
  reader = if file is some(opened) { opened.reader() } else { io.stdin() }
  Input { reader, file, version }
}

// Returns the next bytes, or none at the job's end. The file is looked at after each read, even the
// last, since a write could come between an earlier look and the read.
pub fn Input.next(edit self) -> List<u8>? {
  bytes = @reader.next() catch e {
    @refuse_if_changed()  // A read fails if the file has become shorter.
    fail e
  }

  @refuse_if_changed()
  bytes
}

fn Input.refuse_if_changed(self) {
  if @version is not none and version_of(@file) != @version { fail Changed {} }
}

fn version_of(file: io.File?) -> Version? {
  // Standard input may still be a file, if it was partly read or is open for writing too.
  stat = if file is some(opened) { opened.stat() } else { try io.stat("/dev/stdin") }
  if stat.kind is :file { Version { size: stat.size, modified: stat.modified } } else { none }
}
