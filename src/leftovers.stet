// Removes the spare names that a killed run left behind.
//
// One may be an extra link to a survivor, or the last name of a copy that had just been replaced.
// Both are scanned and joined like any other file, so that by now each is just an extra link.
import io
import ./places { Place }
import ./relink
import ./report { Report }
import ./spares { SpareName, is_spare }
import ./stored { StoredFile }

pub fn find(files: [StoredFile]) -> List<Text> {
  files.flat_map(file => file.names.filter(path => is_spare(last_part(path))))
}

// A file that has no other name is kept and reported, since its bytes may be nowhere else.
pub fn remove(top: io.Folder, paths: [Text]) {
  for path in paths {
    {
      place = Place.find(top, path)
      spare = SpareName.of(place.name) else panic("find only returns spare names")
      if not relink.remove_if_extra(place, spare) { fail place.problem(:unmatched_spare) }
    } catch problem {
      Report.problem(problem.name, problem.reason)
    }
  }
}

fn last_part(path: Str) -> Str { path.cut_last('/').1 else path }
