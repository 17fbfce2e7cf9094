// samefile [options] FOLDER...
//
// Joins the identical files below some folders as hard links, and reports the space that this
// frees.
import cli
import io
import sockets
import tasks
import unix { FileControl }
import ./candidates
import ./groups { Joiner }
import ./leftovers
import ./patterns { Pattern }
import ./places { Place }
import ./printer { Printer, print_left_out }
import ./relink
import ./report { Report }
import ./scan
import ./scope { ByteCount, DayCount, Scope }
import ./spares
import ./stuck_folders { StuckFolders }
import ./summary { Summary }
import ./syncing
import ./tops { Tops }
import ./totals { Totals }

// No real name is ever missing: only spare names are made, removed or renamed away, and a swap
// leaves both of its names in place.
claim before FileControl.link_in(_, _, _, made) { is_temporary(made) }
claim before FileControl.remove_in(_, removed) { is_temporary(removed) }
claim before io.Folder.rename(_, from, _, _, _) { is_temporary(from.bytes) }

spec fn is_temporary(name: [u8]) -> Bool {
  name.starts_with(".samefile-") and name.ends_with(".spare")
}

// Nothing else changes a file, so no file's bytes, owner or mode are ever written. No tree is
// synced name by name either, since that opens files which the run has no need to read.
claim never uses files except [
  files.read,
  io.Folder.open_to_edit,
  io.Folder.lock,
  io.File.sync,
  io.Folder.sync,
  FileControl.sync_filesystem,
  FileControl.check_write_access_in,
  FileControl.link_in,
  FileControl.swap_in,
  FileControl.remove_in,
  io.Folder.rename,
]

// A name can be replaced only by way of the comparison in `offer`.
claim never uses FileControl.swap_in except [relink.relink]
claim never uses io.Folder.rename except [relink.relink]
claim never uses relink.relink except [Joiner.offer]

// Names are only joined to a file that the run reached by a real name in the tree.
claim before relink.relink(survivor) { is_real(survivor.place.path) }

spec fn is_real(path: Str) -> Bool { not spares.is_spare(path.cut_last('/').1 else path) }

// These two prove that a removal loses no file.
claim never uses FileControl.remove_in except [relink.relink, relink.remove_if_extra]

// A folder is given up on only if the latest removal was in that folder and failed, and not just
// because the name had already gone.
claim before StuckFolders.add(_, path) {
  last FileControl.remove_in(folder) returned :failed(cause)
    and cause != :missing
    and any Place.find(_, asked) returned place {
      asked == path and place.folder().handle == folder
    }
}

// Joins identical files as hard links, and reports the space that is freed.
data Options {
  folders: Folders,
  is_dry_run: Bool,            // report what would be joined, and change nothing
  wants_summary: Bool,         // print a line for each FOLDER in place of the groups
  exclude: List<Pattern>,      // leave out each name that matches, or with a slash each path
  min_size: List<ByteCount>,   // leave out files under SIZE bytes, which may end in K, M or G
  older_than: List<DayCount>,  // leave out files modified in the last DAYS days
}

type Folders = List<cli.File> where it.size > 0

Options is cli.Cli {
  folders as "FOLDER",
  is_dry_run as "-n --dry-run",
  wants_summary as "--summary",
  exclude as "--exclude PATTERN",
  min_size as "--min-size SIZE",
  older_than as "--older-than DAYS"
}

// How long a run has to finish its current name and its report, after a signal.
const grace = 30s

fn join_tree(tops: Tops, take tree: scan.Tree, is_dry_run: Bool) {
  var joiner = Joiner.new(tops, is_dry_run)

  // The plan is made while the files still have all their names, since a folder has to be synced
  // even if all that it holds is a leftover.
  to_sync = syncing.Plan.of(tree.files)
  found = leftovers.sort_out(edit tree.files)

  // The extra links go first, or a copy that has one couldn't be freed.
  if not is_dry_run { leftovers.remove(tops, found.extra, edit joiner.stuck) }
  for set in candidates.narrow(tops, take tree.files) {
    if tasks.is_canceled() { return }
    joiner.join(set)
  }

  if is_dry_run or tasks.is_canceled() { return }
  leftovers.remove(tops, found.stranded, edit joiner.stuck)
  to_sync.sync(tops, tree.folders)
}

// Keeps a second run out of the same folder. It's a courtesy: each step checks what it acts on, so
// runs that overlap do no harm, and a file system without locks can go without.
fn lock(top: io.Folder) -> io.Lock? {
  top.lock(wait: 0s) catch io.Error { reason: :unsupported, .. } { none }
}

fn run(options: Options) -> u8 {
  claim if options.is_dry_run {
    FileControl.link_in never called
      and FileControl.swap_in never called
      and FileControl.remove_in never called
      and io.Folder.rename never called
  }

  // A dry run takes no lock, not even a shared one, so it can't turn a real run away.
  claim if options.is_dry_run {
    io.Folder.lock never called and FileControl.flock never called and Disk.lock never called
  }

  // The joining is only given files that the options cover.
  claim before join_tree(_, tree, _) {
    Clock.now.calls.first()?.result is some(began) and every file in tree.files {
      Scope {
        min_size: options.min_size.last(),
        older_than: options.older_than.last(),
        began,
      }.covers(file, tree.left_out.excluded)
    }
  }

  // Any file could gain an excluded name, so with a pattern each is held to what the scan saw.
  claim before join_tree(_, tree, _) {
    options.exclude.is_empty() or every file in tree.files { file.watch != :off }
  }

  // A refusal changes nothing.
  claim if fails { join_tree never called }

  // The last size and age count. They're lists so that a malformed earlier one is refused too.
  scope = Scope {
    patterns: options.exclude,
    min_size: options.min_size.last(),
    older_than: options.older_than.last(),
    began: Clock.now(),
  }

  tops = Tops.open(options.folders, options.is_dry_run)
  _locks = if options.is_dry_run { [] } else { tops.all.filter_map(top => lock(top.folder)) }
  summary = if options.wants_summary { some(Summary.new(tops)) } else { none }
  var printer = Printer.new(options.is_dry_run, Totals.new(summary))
  tree = with Report = edit printer { scan.scan(tops, scope) }
  (examined, left_out) = (tree.files.size, tree.left_out)

  // A signal stops the work between two names, so it leaves no spare name and a true report.
  (_, received) = sockets.until_signal([:int, :term, :hup], grace, () => {
    with Report = edit printer { join_tree(tops, tree, options.is_dry_run) }
  })

  printer.print_summary()
  if scope.has_options() { print_left_out(left_out) }
  printer.print_totals(examined, was_stopped: received is not none)
  if received is some(signal) { Signals.exit_with_signal(signal) }
  if printer.problems == 0 { 0 } else { 1 }
}

fn main() -> u8 {
  options = cli.read<Options>("samefile") catch e { return cli.report(e) }
  run(options) catch e { io.report(2, "samefile: {e}") }
}
