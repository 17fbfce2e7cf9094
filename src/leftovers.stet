// Removes the spare names that an earlier run left behind.
//
// Most are extra links to a file in the tree or outside it, and are removed before any joining. One
// may also be the last name of a copy that had just been replaced. That's joined to an identical
// real file, so that afterward it's an extra link too.
import unix { Metadata }
import ./places { Place }
import ./relink
import ./report { Problem, Report }
import ./spares { SpareName, StuckFolders, is_spare_path }
import ./stored { StoredFile }
import ./tops { Tops }

pub data Leftover { path: Text, owner: Int }

// Takes the spare names away from each file that has another name too, and returns them. A file
// whose other names are all outside the tree is dropped.
pub fn take_extra(edit files: List<StoredFile>) -> List<Leftover> {
  var extra = find(files.filter(belongs_outside))
  files.retain(file => not belongs_outside(file))
  for edit file in files {
    found = leftovers_of(file)
    if 0 < found.size < file.names.size {
      file = StoredFile {
        seen: Metadata { ..file.seen, links: file.seen.links - found.size },
        names: file.names.filter(path => not is_spare_path(path)),
      }

      extra.append(found)
    }
  }

  extra
}

fn belongs_outside(file: StoredFile) -> Bool {
  file.has_outside_link() and file.names.all(path => is_spare_path(path))
}

pub fn find(files: [StoredFile]) -> List<Leftover> { files.flat_map(leftovers_of) }

fn leftovers_of(file: StoredFile) -> List<Leftover> {
  file.names
    .filter(path => is_spare_path(path))
    .map(path => Leftover { path, owner: file.seen.user })
}

// A file that has no other name is kept and reported, since its bytes may be nowhere else.
pub fn remove(tops: Tops, leftovers: [Leftover], edit stuck: StuckFolders) {
  for leftover in leftovers {
    {
      place = Place.find(tops, leftover.path)
      spare = SpareName.of(place.name) else panic("a leftover has a spare name")
      if not relink.remove_if_extra(place, spare) { Report.problem(place.path, :unmatched_spare) }
    } catch failure {
      match failure {
        Problem(problem) => Report.problem(problem.name, problem.reason)
        relink.Stuck(refusal) => {
          Report.problem(leftover.path, refusal.reason)
          stuck.add(leftover.path, leftover.owner)
        }
      }
    }
  }
}
