// What a run tells its user.
import printf
import system { FsError }

// Why a name was left as it was.
pub type Reason = failed(FsError) | changed | being_written

// `name` is the path, below the top of the tree, of the file that is at fault.
pub data Problem { name: Text, reason: Reason }

pub port Report {
  problem(name: Str, reason: Reason)
}

// Prints each problem as it comes, and keeps the totals.
pub type Printer { pub readonly problems: Int = 0 }

pub fn Printer.new() -> Printer { Printer {} }

pub Printer is Report {
  fn problem(edit self, name: Str, reason: Reason) {
    @problems += 1
    Log.line("samefile: {system.unquoted_line("{printable(name)}: {explain(reason)}")}")
  }
}

pub fn Printer.print_totals(self, files: Size) {
  Console.print("examined {files.with_noun("file", "files")}")
  if @problems > 0 {
    Console.print("{@problems.with_noun("problem", "problems")}")
  }
}

fn explain(reason: Reason) -> Text {
  match reason {
    :failed(cause) => "{cause}"
    :changed => "it changed during the run"
    :being_written => "a program has it open for writing"
  }
}

// Other people chose these names, so one mustn't be able to forge a line of the report.
fn printable(name: Str) -> Text { printf.replace_control_chars(name) }
