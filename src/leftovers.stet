// Removes leftovers, which are the spare names that an earlier run left behind. A leftover is
// always a name, and never a file.
import ./places { Place }
import ./relink
import ./spares { SpareName, is_spare_path }
import ./stored { StoredFile }
import ./stuck_folders { StuckFolders }
import ./tops { Tops }

pub data Leftover { path: Text, owner: Int }

pub data Leftovers {
  // Extra links to a file that has a real name, or a link outside the tree. These can be removed
  // before any joining.
  extra: List<Leftover> = [],

  // The names of a file that has no others, such as a copy that had just been replaced. These have
  // to wait until the joining has made them links to an identical real file.
  stranded: List<Leftover> = [],
}

// Finds the leftovers in `files`, and takes the extra ones out of it, so that the joining sees the
// tree as it will be without them. A file that's left with no name in the tree is dropped.
pub fn sort_out(edit files: List<StoredFile>) -> Leftovers {
  var found = Leftovers { extra: files.filter(belongs_outside).flat_map(leftovers_of) }
  files.retain(file => not belongs_outside(file))
  for edit file in files {
    leftovers = leftovers_of(file)
    if not file.has_real_name() {
      found.stranded.append(leftovers)
    } else if not leftovers.is_empty() {
      file = file.left_with(file.names.filter(path => not is_spare_path(path)))
      found.extra.append(leftovers)
    }
  }

  found
}

fn belongs_outside(file: StoredFile) -> Bool {
  file.has_outside_link() and not file.has_real_name()
}

fn leftovers_of(file: StoredFile) -> List<Leftover> {
  file.names
    .filter(path => is_spare_path(path))
    .map(path => Leftover { path, owner: file.seen.user })
}

// A file that has no other name is kept and reported, since its bytes may be nowhere else.
pub fn remove(tops: Tops, leftovers: [Leftover], edit stuck: StuckFolders) {
  for leftover in leftovers {
    remove_one(tops, leftover, edit stuck) catch problem { problem.report() }
  }
}

fn remove_one(tops: Tops, leftover: Leftover, edit stuck: StuckFolders) {
  place = Place.find(tops, leftover.path)
  spare = SpareName.of(place.name) else panic("a leftover has a spare name")
  match relink.remove_if_extra(place, spare) {
    :gone => {}
    :kept => fail place.problem(:unmatched_spare)
    :refused(cause) => stuck.give_up(place.failure(cause), leftover.owner)
  }
}
