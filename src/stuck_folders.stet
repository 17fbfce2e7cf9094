// The folders in which a spare name couldn't be removed, so that no more are made there.
import ./report { Problem }
import ./tops { folder_of }

// An append-only folder keeps every name, but a sticky one only other users', so the owner counts
// too.
pub type StuckFolders { entries: Set<(Text, Int)> }

pub fn StuckFolders.new() -> StuckFolders { StuckFolders { entries: Set() } }

// Reports that a folder refused to remove a spare name for one of `owner`'s files, and gives up on
// the folder for that owner. The problem may name anything in that folder.
pub fn StuckFolders.give_up(edit self, refusal: Problem, owner: Int) {
  refusal.report()
  @add(refusal.name, owner)
}

// For both of these, `path` is that of any name in the folder.
fn StuckFolders.add(edit self, path: Str, owner: Int) { _ = @entries.add((folder_of(path), owner)) }

pub fn StuckFolders.has(self, path: Str, owner: Int) -> Bool {
  @entries.has((folder_of(path), owner))
}
