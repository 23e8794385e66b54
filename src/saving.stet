// Saves the files of --out and --held. Each is filled while the job runs, and replaced in one step
// when it ends.
import io
import ./failure { Failure }
import ./report { Totals }

// A file that the run replaces.
pub table Output | option: Str | contents: Str {
  sheets         | "--out"     | "the sheets"
  held           | "--held"    | "the held notices"
}

// Where each output is saved, if it's wanted.
pub data Files { sheets: Path?, held: Path? }

// How a run ended, and the files that it still replaces.
pub type Ending { failure: Failure?, outputs: List<Output> }

pub fn Ending.complete() -> Ending { Ending { failure: none, outputs: [:sheets, :held] } }

// A run that stops early saves what it finished. It leaves a file alone if it never got as far as
// a sheet or a notice, or if it stopped because it couldn't write to that file.
pub fn Ending.early(take failure: Failure, totals: Totals) -> Ending {
  var outputs = List<Output>()
  if totals.sheets > 0 and failure is not :lost_sheets(_) { outputs.push(:sheets) }
  if totals.notices + totals.held > 0 and failure is not :lost_held(_) { outputs.push(:held) }
  Ending { failure, outputs }
}

// Calls `run` with a function that adds to the sheets and one that adds to the held notices, and
// then replaces the files as its ending says. It fails if the run or a save did.
pub fn Files.save(self, run: fn(fn([u8]) fails Failure, fn([u8]) fails Failure) -> Ending) {
  // The held notices are finished first, so that if they fill the disk, the sheets get that room.
  ending = Output.sheets.save(@sheets, add_sheets => {
    Output.held.save(@held, add_held => run(add_sheets, add_held))
  })

  if ending.failure is some(failure) { fail failure }
}

// A failure is the only way to make `io.save_with` leave its file alone.
type Abandoned {}

// Returns the run's ending, with any failure to save this file added to it.
fn Output.save(self, file: Path?, run: fn(fn([u8]) fails Failure) -> Ending) -> Ending {
  path = file else return run(_ => {})
  var ending = Ending { failure: none, outputs: [] }
  io.save_with(path, add => {
    ending = run(bytes => add(bytes) catch e { fail @not_saved(e) })
    if not ending.outputs.has(self) { fail Abandoned {} }
  }) catch e {
    match e {
      Abandoned(_) => {}
      io.Error(reason) => ending.failure = if ending.outputs.has(self) {
        @perhaps_not_saved(reason, ending.failure)
      } else {
        @not_saved(reason)
      }
    }
  }

  ending
}

pub fn Output.not_saved(self, reason: io.Error) -> Failure {
  @lost("{@contents} weren't saved: {reason}")
}

// A save's last step is a sync, which can fail when the file has already been replaced.
fn Output.perhaps_not_saved(self, reason: io.Error, earlier: Failure?) -> Failure {
  also = if earlier is some(failure) { "{failure.message()}; and " } else { "" }
  @lost("{also}{@contents} may not have been saved: {reason}")
}

fn Output.lost(self, take message: Text) -> Failure {
  match self {
    :sheets => :lost_sheets(message)
    :held => :lost_held(message)
  }
}
