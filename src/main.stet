// samefile FOLDER
//
// Joins the identical files below a folder as hard links, and reports the space that this frees.
import cli
import io
import ./candidates
import ./groups
import ./report { Printer, Report }
import ./scan

// Joins identical files as hard links, and reports the space that is freed.
data Options { folder: cli.File }

Options is cli.Cli { folder as "FOLDER" }

fn run(options: Options) -> u8 {
  top = io.Folder.open_to_read(options.folder.path())
  var printer = Printer.new()
  examined = with Report = edit printer {
    files = scan.scan(top)
    count = files.size
    for set in candidates.narrow(top, files) { groups.join(top, set) }
    count
  }

  printer.print_totals(examined)
  if printer.problems == 0 { 0 } else { 1 }
}

fn main() -> u8 {
  options = cli.read<Options>("samefile") catch e { return cli.report(e) }
  run(options) catch e { io.report(2, "samefile: {e}") }
}
