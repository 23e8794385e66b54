// Refuses an --out or a --held that the run has another use for, under any name. Saving replaces a
// file, which would lose whatever else the run has in it.
import file_details
import io
import ./failure { Failure }
import ./saving { Files, Output }

// The job is read from standard input if it has no path.
pub fn refuse_any(files: Files, job: Path?) {
  if files.held is some(path) {
    refuse_if_in_use(:held, path, job) catch io.Error(e) { fail Output.held.not_saved(e) }
  }

  if files.sheets is some(path) {
    refuse_if_in_use(:sheets, path, job) catch io.Error(e) { fail Output.sheets.not_saved(e) }
  }

  if files.sheets is some(sheets) and files.held is some(held) and is_saved_twice(sheets, held) {
    fail Failure.bad_input("--held is the same file as --out")
  }
}

fn refuse_if_in_use(output: Output, path: Path, job: Path?) {
  target = io.stat(path) else return
  if not can_clash(output, path, target) { return }

  is_job = leads_to(job else "/dev/stdin", target) catch e { fail Failure.bad_input("{e}") }
  if is_job { fail Failure.bad_input("{output.option} is the job itself") }
  if leads_to("/dev/stdout", target) or leads_to("/dev/stderr", target) {
    fail Failure.bad_input("{output.option} is where the report or its errors go")
  }
}

// Either option may be /dev/null, and neither can be saved to a pipe or a terminal. They differ in
// the error for one that the run is using. --held promises exit 2 for every clash, so it's refused
// here. --out only protects what's in a regular file, so its save fails instead, with exit 3.
fn can_clash(output: Output, path: Path, target: io.Stat) -> Bool {
  match output {
    :sheets => target.kind is :file
    :held => not is_null_device(path)
  }
}

// Neither file has to exist yet, and a save follows a link even to one that doesn't.
fn is_saved_twice(sheets: Path, held: Path) -> Bool {
  first = file_details.resolve_link(sheets) catch e { fail Output.sheets.not_saved(e) }
  {
    second = file_details.resolve_link(held)
    is_same_name = io.is_within(first, second) and io.is_within(second, first)
    (is_same_name or io.is_same_file(first, second)) and not is_null_device(second)
  } catch e {
    output: Output = if e.path == first.display() { :sheets } else { :held }
    fail output.not_saved(e)
  }
}

fn is_null_device(path: Path) -> Bool {
  io.stat(path)?.kind == :char_device and io.real_path(path) == "/dev/null"
}

fn leads_to(path: Path, file: io.Stat) -> Bool {
  io.stat(path) is some(found) and found.is_same_file(file)
}
