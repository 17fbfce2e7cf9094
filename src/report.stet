// What a run has to tell its user. printer.stet puts it into words.
import system { FsError }

// Why a name was left as it was, or its change may not last.
pub type Reason =
  | failed(FsError)
  | changed
  | being_written
  | unlinkable
  | spare_left(Text)
  | stuck_folder
  | unmatched_spare
  | unsynced_disk(FsError)

// `name` is the path in the tree of the file that is at fault.
pub data Problem { name: Text, reason: Reason }

pub fn Problem.report(self) { Report.problem(@name, @reason) }

// A copy's names that now lead to the survivor. `freed` is in bytes, and is none if the copy still
// has a link.
pub data Joined { names: List<Text>, freed: Int? }

// A survivor, with the names that it had in the tree and the copies that were joined to it. It's
// full if the file system refused another link.
pub data Group { size: Int, kept: List<Text>, joined: List<Joined> = [], is_full: Bool = false }

pub fn Group.freed(self) -> Int { @joined.sum(each => each.freed else 0) }

pub port Report {
  group(group: Group)
  problem(name: Str, reason: Reason)
}
