// Narrows a tree's files to the sets that may be identical, while reading as little as it can.
import cores
import io
import system { FsError }
import tasks
import ./contents
import ./report { Report }
import ./stored { StoredFile, Traits, traits_of }
import ./tops { Tops }

type Reading = hashed(u64) | unreadable(FsError)

// Returns sets of two or more files that agree on their traits and on a sample of their bytes. A
// file whose traits no other has is never opened.
pub fn narrow(tops: Tops, take files: List<StoredFile>) -> List<List<StoredFile>> {
  var counts = Map<Traits, Int>()
  for file in files { counts.increment(traits_of(file.seen)) }
  files.retain(file => file.seen.size > 0 and counts[traits_of(file.seen)] > 1)

  readings = cores.map(files, file => read(tops, file, contents.fingerprint))
  sets_that_agree(files, readings)
}

// Divides files whose samples agreed by a hash of all that's in them, and keeps their order.
// Without this, a set of near copies would have each file compared with every other.
pub fn divide(tops: Tops, take files: List<StoredFile>) -> List<List<StoredFile>> {
  if files.size < 2 { return [] }
  readings = files.map(file => read(tops, file, contents.digest))
  sets_that_agree(files, readings)
}

fn read(tops: Tops, file: StoredFile, hash: fn(io.File) -> u64 fails io.Error) -> Reading {
  if not tasks.yield_now() { return :unreadable(:canceled) }
  (top, below) = tops.locate(file.name())
  Reading.hashed(hash(top.folder.open(below))) catch e { :unreadable(e.reason) }
}

fn sets_that_agree(take files: List<StoredFile>, readings: [Reading]) -> List<List<StoredFile>> {
  var sets = Map<(Traits, u64), List<StoredFile>>()
  for index, file in take files {
    match readings[index] {
      :hashed(hash) => sets.get_or_insert((traits_of(file.seen), hash), []).push(file)
      :unreadable(cause) => Report.problem(file.name(), :failed(cause))
    }
  }

  sets.retain((_, set) => set.size > 1)
  sets.values()
}
