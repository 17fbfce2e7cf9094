// Sorts a set of candidates into groups, each of which shares one survivor.
import io
import tasks
import unix { Metadata }
import ./candidates
import ./compare { Match, Opened }
import ./places { Place }
import ./relink
import ./report { Group, Joined, Problem, Report }
import ./stored { StoredFile, freed_by_unlinking, stored_bytes }
import ./stuck_folders { StuckFolders }
import ./survivors
import ./tops { Tops }

// What all of a run's groups share.
pub type Joiner { tops: read Tops, is_dry_run: Bool, pub stuck: StuckFolders }

pub fn Joiner.new(tops: Tops, is_dry_run: Bool) -> Joiner {
  Joiner { tops, is_dry_run, stuck: StuckFolders.new() }
}

// What came of offering a file to a survivor. With `turned_away`, the survivor can take no more,
// and the file has the names that are left for the next one.
type Outcome = finished | different | turned_away(StoredFile)

// Joins the identical files among `set`, and reports each group. It stops early if it's canceled.
pub fn Joiner.join(edit self, set: [StoredFile]) {
  var pending: List<List<StoredFile>> = [survivors.best_first(set)]
  while pending.pop() is some(ranked) {
    var queue = Deque.of(ranked), different = List<StoredFile>()
    while queue.size > 1 and different.is_empty() and tasks.yield_now() {
      different = @fill_group(edit queue)
    }

    // The set holds more than one kind of file, so all that's left is sorted out before going on.
    if not different.is_empty() {
      pending.append(candidates.divide(@tops, queue.into_list() + different.reversed()))
    }
  }
}

// Makes the first of `queue` a survivor, and joins the others to it until there are none or it can
// take no more. Returns those that turned out to be different, in the order that they were taken.
//
// Copies come from the back, so that the best survivors are left for any later groups.
fn Joiner.fill_group(edit self, edit queue: Deque<StoredFile>) -> List<StoredFile> {
  claim Report.group.calls.size <= 1

  best = queue.pop_front() else return []
  if not best.has_real_name() { return [] }

  survivor = compare.open(@tops, best) catch problem {
    problem.report()
    return []
  }

  var group = Group { size: best.seen.size, kept: best.names }, different = List<StoredFile>()
  while tasks.yield_now() and queue.pop_back() is some(file) {
    match @offer(survivor, file, edit group) {
      :finished => {}
      :different => different.push(file)
      :turned_away(rest) => {
        queue.push_back(rest)
        break
      }
    }
  }

  if not group.joined.is_empty() { Report.group(group) }
  different
}

// Joins `file` to the survivor if they're identical, and adds it to `group`.
fn Joiner.offer(edit self, survivor: Opened, file: StoredFile, edit group: Group) -> Outcome {
  claim before relink.relink(kept, _, compared) {
    last compare.find_match(first, second) returned some(_)
      and first.seen == kept.seen
      and second.seen == compared
  }

  claim before relink.relink(_, target, _) { file.names.has(target.path) }

  // The name that the copy's bytes go with is held to the latest match.
  claim before relink.relink(_, target, _, matched) {
    file.names[..file.names.size - 1].has(target.path)
      or (matched is not none and last compare.find_match returned matched)
  }

  // The survivor's bytes are on the disk before its group's first name depends on them.
  claim before relink.relink {
    not (old group).joined.is_empty()
      or (any io.File.sync(synced) returned _ { synced.handle == survivor.file.handle })
  }

  // A real run counts only a copy that lost its last link, and a dry run only a matching copy whose
  // links are all in the tree.
  claim if not old @is_dry_run { counts_only_a_last_link(old group, group) }
  claim if old @is_dry_run and group.freed() != (old group).freed() {
    compare.find_match returned some(_)
      and file.links <= file.names.size
      and group.freed() == (old group).freed() + file.seen.blocks * 512
  }

  matched = {
    // The copy is closed again after this line. NFS can't replace an open file in one step.
    found = compare.find_match(survivor, compare.open(@tops, file)) else return :different

    // If the survivor were only in memory, a power failure could take every copy's bytes with it.
    if not @is_dry_run and group.joined.is_empty() { survivor.sync() }
    found
  } catch problem {
    problem.report()
    return if is_about(problem, survivor) { :turned_away(file) } else { :finished }
  }

  if not @is_dry_run { return @move_names(survivor, file, matched, edit group) }

  group.joined.push(forecast(file))
  :finished
}

// Space is counted only for a file that had no link but the one that was taken from it.
spec fn counts_only_a_last_link(before: Group, after: Group) -> Bool {
  after.freed() == before.freed()
    or (any relink.relink returned last_seen {
      last_seen.links == 1 and after.freed() == before.freed() + last_seen.blocks * 512
    })
}

// What came of trying to give one of a copy's names to the survivor.
type Move =
  | moved(last_seen: Metadata)
  | name_left  // The trouble is with this name or its folder, so the next may still move.
  | copy_left  // The copy itself has changed, so its other names stay with it too.
  | turned_away(is_full: Bool)  // The survivor has all the links that it can, or is at fault.

// Gives each name of `file` to the survivor, and adds those that moved to `group`.
fn Joiner.move_names(
  edit self,
  survivor: Opened,
  file: StoredFile,
  matched: Match,
  edit group: Group,
) -> Outcome {
  claim counts_only_a_last_link(old group, group)

  var joined = Joined { names: [], freed: none }, outcome = Outcome.finished
  for index, name in file.names {
    invariant index == file.names.size or compare.find_match never called
    invariant if joined.freed is some(bytes) {
      any relink.relink returned last_seen {
        last_seen.links == 1 and bytes == last_seen.blocks * 512
      }
    }

    if not tasks.yield_now() { break }
    match @move_name(survivor, file, index, matched) {
      :moved(last_seen) => {
        joined.names.push(name)
        joined.freed = freed_by_unlinking(last_seen)
      }
      :name_left => {}
      :copy_left => break
      :turned_away(is_full) => {
        group.is_full = is_full
        outcome = :turned_away(file.left_with(file.names[index..]))
        break
      }
    }
  }

  if not joined.names.is_empty() { group.joined.push(joined) }
  outcome
}

// Gives the name at `index` to the survivor, and reports it if there's a problem.
fn Joiner.move_name(
  edit self,
  survivor: Opened,
  file: StoredFile,
  index: Size,
  matched: Match,
) -> Move {
  (name, owner) = (file.names[index], file.seen.user)
  {
    if @stuck.has(name, owner) { fail Problem { name, reason: :stuck_folder } }
    latest = @match_for_name(survivor, file, index, matched)
    Move.moved(relink.relink(survivor, Place.find(@tops, name), file.seen, latest))
  } catch failure {
    match failure {
      relink.LinkLimit(_) => :turned_away(is_full: true)
      relink.Stuck(refusal) => {
        @stuck.give_up(refusal.problem, owner)
        :name_left
      }
      Problem(problem) => {
        problem.report()
        blame(problem, survivor)
      }
    }
  }
}

// The match that the name at `index` is held to, if any. `first` is from before any name moved.
//
// Moving a name changes the copy's status, which hides any edit by another program. So the copy is
// compared again before it loses its last name.
fn Joiner.match_for_name(
  self,
  survivor: Opened,
  file: StoredFile,
  index: Size,
  first: Match,
) -> Match? {
  if index == 0 { return first }
  if index < file.names.size - 1 { return none }

  name = file.names[index]
  again = compare.find_match(survivor, compare.open(@tops, file.left_with([name])))
    else fail Problem { name, reason: :changed }
  again
}

fn blame(problem: Problem, survivor: Opened) -> Move {
  if is_about(problem, survivor) { return :turned_away(is_full: false) }
  if problem.reason is :changed | :being_written { :copy_left } else { :name_left }
}

fn is_about(problem: Problem, survivor: Opened) -> Bool { problem.name == survivor.place.path }

// What joining a copy would achieve.
fn forecast(file: StoredFile) -> Joined {
  claim (result.freed is none) == (file.links > file.names.size)
  claim if result.freed is some(bytes) { bytes == file.seen.blocks * 512 }

  freed = if file.has_outside_link() { none } else { some(stored_bytes(file.seen)) }
  Joined { names: file.names, freed }
}
