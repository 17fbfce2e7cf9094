// Chooses which of several identical files survives.
import ./stored { StoredFile }

// Orders files from the best survivor to the worst:
// 1. A file with a link outside the tree stays on the disk anyway, so keeping it costs nothing.
// 2. One with fewer blocks, such as a sparse file, leaves more to free.
// 3. One with more links leaves fewer names to replace.
// 4. The oldest is likeliest to be the original.
// A tie keeps the order of the scan. Files with no real name come last, since none may survive.
pub fn best_first(files: [StoredFile]) -> List<StoredFile> {
  claim is_permutation(result, files)

  // No other survivor would leave more to free.
  claim every file in files {
    if file.has_real_name() {
      result[0].has_real_name() and given_up_by_keeping(result[0]) <= given_up_by_keeping(file)
    }
  }

  files.sorted_by(file => {
    (
      not file.has_real_name(),
      not file.has_outside_link(),
      file.seen.blocks,
      -file.links,
      file.seen.modified,
    )
  })
}

// The blocks that could have been freed if another file had survived.
spec fn given_up_by_keeping(file: StoredFile) -> Int {
  if file.links > file.names.size { 0 } else { max(file.seen.blocks, 0) }
}
