// samefile FOLDER
//
// Joins the identical files below a folder as hard links, and reports the space that this frees.
import cli
import io
import ./candidates
import ./report { Printer, Report }
import ./scan

// Joins identical files as hard links, and reports the space that is freed.
data Options { folder: cli.File }

Options is cli.Cli { folder as "FOLDER" }

fn run(options: Options) -> u8 {
  top = io.Folder.open_to_read(options.folder.path())
  var printer = Printer.new()
  files = with Report = edit printer { scan.scan(top) }
  sets = with Report = edit printer { candidates.narrow(top, files) }
  Console.print("{sets.size.with_noun("set", "sets")} of candidates")
  printer.print_totals(files.size)
  if printer.problems == 0 { 0 } else { 1 }
}

fn main() -> u8 {
  options = cli.read<Options>("samefile") catch e { return cli.report(e) }
  run(options) catch e { io.report(2, "samefile: {e}") }
}
