// Puts a run's report into words.
import printf
import system
import ./report { Group, Reason, Report }
import ./scope { LeftOut }
import ./totals { Totals }

// Prints each group and problem as it comes. With a summary, the groups are only added up.
pub type Printer { is_dry_run: Bool, totals: Totals, pub readonly problems: Int = 0 }

pub fn Printer.new(is_dry_run: Bool = false, take totals: Totals = Totals.new(none)) -> Printer {
  Printer { is_dry_run, totals }
}

pub Printer is Report {
  fn group(edit self, group: Group) {
    // The total grows by the copies that were freed, and by nothing for the others.
    claim @totals.freed == old @totals.freed + group.joined.sum(each => each.freed else 0)

    @totals.add(group)
    if @totals.summary is none { @print_group(@totals.groups, group) }
  }

  fn problem(edit self, name: Str, reason: Reason) {
    // A signal cut the call short. That's no fault of the file's, and the totals mention it.
    if reason is :failed(:canceled) | :unsynced_disk(:canceled) { return }
    @problems += 1
    Log.line("samefile: {system.unquoted_line("{printable(name)}: {explain(reason)}")}")
  }
}

fn Printer.print_group(self, number: Int, group: Group) {
  Console.print("group {number}: size {amount(group.size)}, {@savings(group.freed())}")
  for name in group.kept { Console.print("  keep  {printable(name)}") }
  for joined in group.joined.sorted_by(each => each.names) {
    note = if joined.freed is none { "  (not freed: this copy has other links)" } else { "" }
    for name in joined.names { Console.print("  link  {printable(name)}{note}") }
  }

  if group.is_full {
    Console.print("  full: the file system refused more links to this file")
  }
}

// Prints a line for each folder, if there's a summary.
pub fn Printer.print_summary(self) {
  summary = @totals.summary else return
  for share in summary.shares {
    folder = printable(share.label)
    Console.print("folder {folder}: {new_links(share.names)}, {@savings(share.freed)}")
  }
}

pub fn print_left_out(counts: LeftOut) {
  parts: List<Text> = [
    "{counts.excluded.with_commas()} excluded",
    "{counts.too_small.with_commas()} too small",
    "{counts.too_new.with_commas()} too new",
    "{counts.linked_elsewhere.with_commas()} linked elsewhere",
  ]

  Console.print("left out: {parts.join(", ")}")
}

pub fn Printer.print_totals(self, files: Size, was_stopped: Bool) {
  var parts: List<Text> = [
    "{files.with_noun("file", "files")} examined",
    @totals.groups.with_noun("group", "groups"),
    new_links(@totals.names),
    @savings(@totals.freed),
  ]

  if @problems > 0 { parts.push(@problems.with_noun("problem", "problems")) }
  if was_stopped { parts.push("stopped early") }
  Console.print("total: {parts.join(", ")}")
}

fn new_links(count: Int) -> Text { count.with_noun("new link", "new links") }

fn Printer.savings(self, bytes: Int) -> Text {
  "{if @is_dry_run { "would free" } else { "freed" }} {amount(bytes)}"
}

fn amount(bytes: Int) -> Text {
  exact = bytes.with_noun("byte", "bytes")
  if bytes < 1024 { exact } else { "{exact} ({printf.format_size(bytes, :binary)})" }
}

fn explain(reason: Reason) -> Text {
  match reason {
    // An attribute's name is all that this program has to read as text.
    :failed(:not_utf8) => "an attribute can't be compared, since its name isn't UTF-8"
    :failed(cause) => "{cause}"
    :changed => "it changed during the run"
    :being_written => "a program has it open for writing"
    :unlinkable =>
      "it can't be linked to: it's immutable or another user's, or its disk has no links"
    :spare_left(spare) => "the temporary name {spare} is still in its folder"
    :stuck_folder => "its folder won't let a temporary name be removed, so no more are made there"
    :unmatched_spare => "an earlier run left this, and it was kept because it has no other name"
    :unsynced_disk(cause) => "the disk that it's on couldn't be synced: {cause}"
  }
}

// Other people chose these names, so one mustn't be able to forge a line of the report.
fn printable(name: Str) -> Text {
  if name == "" { "." } else { printf.replace_control_chars(name) }
}
