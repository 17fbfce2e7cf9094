// samefile [--dry-run] FOLDER
//
// Joins the identical files below a folder as hard links, and reports the space that this frees.
import cli
import io
import ./candidates
import ./groups
import ./report { Printer, Report }
import ./scan

// Joins identical files as hard links, and reports the space that is freed.
data Options {
  folder: cli.File,
  is_dry_run: Bool,  // report what would be joined, and change nothing
}

Options is cli.Cli { folder as "FOLDER", is_dry_run as "-n --dry-run" }

fn run(options: Options) -> u8 {
  path = options.folder.path()
  top = if options.is_dry_run { io.Folder.open_to_read(path) } else { io.Folder.open_to_edit(path) }
  var printer = Printer.new(options.is_dry_run)
  examined = with Report = edit printer {
    files = scan.scan(top)
    count = files.size
    for set in candidates.narrow(top, files) { groups.join(top, set, options.is_dry_run) }
    count
  }

  printer.print_totals(examined)
  if printer.problems == 0 { 0 } else { 1 }
}

fn main() -> u8 {
  options = cli.read<Options>("samefile") catch e { return cli.report(e) }
  run(options) catch e { io.report(2, "samefile: {e}") }
}
