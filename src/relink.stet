// The only code that changes the tree. A real name is never removed. The survivor is linked to a
// spare name beside it, and one atomic step then gives the real name to that link.
import file_details
import io
import system { FsError, raw_name_bytes }
import unix { FileControl, FileInfo, Metadata }
import ./compare { Match, Opened }
import ./places { Place }
import ./report { Problem }
import ./spares { SpareName }
import ./stored { is_still, is_unchanged }

const too_many_links = 31  // EMLINK

// The survivor has as many links as its file system allows.
pub data LinkLimit {}

// Removing a spare name was tried and failed, so it's still in its folder.
pub data Stuck { problem: Problem }

// Makes `target` a name of the survivor, if it still leads to the file that was `compared`.
// Returns that file's metadata from just before it lost this link.
//
// With `matched`, it also refuses if either file's status has changed since their comparison. That
// only works once, since a relink changes both.
pub fn relink(survivor: Opened, target: Place, compared: Metadata, matched: Match?) -> Metadata {
  // No name but the target's is replaced, and that one only after a look at what it leads to.
  claim before FileControl.swap_in(_, _, _, replaced) {
    replaced == raw_name_bytes(target.name) and Place.confirm(_, target.name, compared) returned _
  }

  claim before io.Folder.rename(_, _, replaced, _, _) {
    replaced == target.name and Place.confirm(_, target.name, compared) returned _
  }

  // The link that takes the target's name was seen to lead to the survivor, and the target's name
  // to the compared file, in the very folder where they're switched.
  claim before FileControl.swap_in(from_folder, from, to_folder, _) {
    from_folder == to_folder
      and was_seen_as(from_folder, from, survivor.seen)
      and was_seen_as(to_folder, target.name.bytes, compared)
  }

  claim before io.Folder.rename(folder, from, to, _, into) {
    into is none
      and was_seen_as(folder.handle, from.bytes, survivor.seen)
      and was_seen_as(folder.handle, to.bytes, compared)
  }

  // Each file was last seen as it was in the match, just before this program first touches it.
  claim before FileControl.link_in {
    if matched is some(times) {
      last Opened.confirm(examined) returned now
        and examined.file.handle == survivor.file.handle
        and now.changed == times.first
    }
  }

  claim before FileControl.swap_in {
    if matched is some(times) and FileControl.swap_in never called {
      was_last_seen_with(target, times.second)
    }
  }

  claim before io.Folder.rename {
    if matched is some(times) { was_last_seen_with(target, times.second) }
  }

  // A success means that the name was switched, and wasn't switched back.
  claim if succeeds {
    FileControl.swap_in.calls.size == 1
      and (FileControl.swap_in returned :done) != (io.Folder.rename returned _)
  }

  claim if succeeds { last Place.confirm(_, _, compared) returned result }
  claim if succeeds { last file_details.metadata_in returned some(result) }

  // No file loses its last name, but for the compared one once the survivor has taken its place.
  claim before FileControl.remove_in(folder, removed) {
    last file_details.metadata_in(asked_folder, asked_name) returned some(found)
      and asked_folder.handle == folder
      and asked_name.bytes == removed
      and (has_other_name(found)
        or (is_still(found, compared) and FileControl.swap_in returned :done))
  }

  claim before FileControl.remove_in {
    after FileControl.swap_in returned _ { file_details.metadata_in returned _ }
  }

  spare = spares.new_name()
  link_to_spare(survivor, target, spare, matched)
  (last_seen, was_swapped) = switch(survivor, target, spare, compared, matched) catch problem {
    clean_up_and_fail(target, spare, problem, was_refused: false)
  }

  // After a swap, the spare name leads to the copy.
  if was_swapped and FileControl.remove_in(target.folder().handle, spare) is :failed(cause) {
    clean_up_and_fail(target, spare, target.failure(cause), was_refused: cause != :missing)
  }

  last_seen
}

// Fails with `problem` once the spare name is gone. A spare name that stays is the worse problem,
// and takes its place. `was_refused` is whether the folder has already refused to remove it.
fn clean_up_and_fail(
  target: Place,
  spare: SpareName,
  problem: Problem,
  was_refused: Bool,
) -> never {
  // This keeps a spare name that's a file's only one, as it is if a swap couldn't be undone.
  removal = remove_if_extra(target, spare) catch _ { Removal.kept }
  if removal is :gone { fail problem }

  left = target.problem(:spare_left(spare))
  if was_refused or removal is :refused(_) { fail Stuck { problem: left } }
  fail left
}

// Whether the system has said that `name` in `folder` leads to `file`, and that it's unchanged.
spec fn was_seen_as(folder: system.OpenFile, name: [u8], file: Metadata) -> Bool {
  any file_details.metadata_in(asked_folder, asked_name) returned some(found) {
    asked_folder.handle == folder and asked_name.bytes == name and is_still(found, file)
  }
}

spec fn was_last_seen_with(place: Place, change_time: system.FileTime) -> Bool {
  last file_details.metadata_in(_, asked_name) returned some(found)
    and asked_name == place.name
    and found.changed == change_time
}

// A folder's links aren't other names for it.
spec fn has_other_name(file: Metadata) -> Bool { file.kind != :folder and file.links > 1 }

fn link_to_spare(survivor: Opened, target: Place, spare: SpareName, matched: Match?) {
  source = survivor.place
  folder = target.folder().handle
  from = raw_name_bytes(source.name)
  FileInfo.forget_causes()
  if matched is some(times) and survivor.confirm().changed != times.first {
    fail source.problem(:changed)
  }

  :failed(cause) = FileControl.link_in(source.folder().handle, from, folder, spare) else return
  if FileInfo.take_cause(cause)?.number == too_many_links { fail LinkLimit {} }

  // Either end may be at fault. If the folder can be written, a refusal is about the survivor.
  fail match cause {
    :missing if source.stat(source.name) is none => source.failure(cause)
    :denied | :unsupported if FileControl.check_write_access_in(folder, "", false) is :done =>
      source.problem(:unlinkable)
    else => target.failure(cause)
  }
}

// Gives the target's name to the link at `spare`. Returns the copy's metadata as it was last seen,
// and whether the two names were swapped. If they weren't, the spare name is gone.
fn switch(
  survivor: Opened,
  target: Place,
  spare: SpareName,
  compared: Metadata,
  matched: Match?,
) -> (Metadata, Bool) {
  // The link was made by name, and another file may have taken the survivor's name.
  linked = target.stat(spare) else fail target.problem(:changed)
  if not is_unchanged(linked, survivor.seen) { fail survivor.place.problem(:changed) }

  before = target.confirm(target.name, compared)
  if matched is some(times) and before.changed != times.second { fail target.problem(:changed) }
  if not swap(target, spare) {
    rename_over(target, spare)
    return (before, false)
  }

  // Unlike a rename, a swap keeps what it displaced. So if another program saved, opened or linked
  // that file since the last look, it's seen here, and nothing has been lost yet.
  displaced = target.confirm(spare, compared) catch problem {
    _ = swap(target, spare)
    fail problem
  }

  (displaced, true)
}

// Returns false if the file system can't swap names.
fn swap(target: Place, spare: SpareName) -> Bool {
  folder = target.folder().handle
  match FileControl.swap_in(folder, spare, folder, raw_name_bytes(target.name)) {
    :done => true
    :unsupported => false
    :failed(cause) => fail target.failure(cause)
  }
}

fn rename_over(target: Place, spare: SpareName) {
  target.folder().rename(spare, target.name, durable: false) catch e {
    fail target.failure(e.reason)
  }
}

// What became of a spare name. With `kept`, no removal was tried.
pub type Removal = gone | kept | refused(FsError)

// Removes a spare name in the folder of `place`, unless it's its file's last name.
pub fn remove_if_extra(place: Place, spare: SpareName) -> Removal {
  claim before FileControl.remove_in(folder, removed) {
    last file_details.metadata_in(asked_folder, asked_name) returned some(found)
      and asked_folder.handle == folder
      and asked_name.bytes == removed
      and has_other_name(found)
  }

  file = place.stat(spare) else return :gone
  if file.kind == :folder or file.links < 2 { return :kept }

  match FileControl.remove_in(place.folder().handle, spare) {
    :done | :failed(:missing) => :gone  // Another run may remove it first.
    :failed(cause) => :refused(cause)
  }
}
