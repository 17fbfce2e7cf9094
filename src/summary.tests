import io
import system { FakeDisk }
import unix { FileControl, FileInfo }
import ./trees

with Fs, Disk, FileInfo, FileControl = FakeDisk.new()

// The names and the bytes that the folders a and b get from `copies`.
fn shares_of(copies: [(List<Text>, Int?)]) -> List<(Int, Int)> {
  for folder in ["a", "b"] { io.make_folders("./{folder}") }
  tops = trees.open_to_read(["a", "b"])
  var summary = Summary.new(tops)
  for (names, freed) in copies { summary.add(Joined { names, freed }) }
  summary.shares.map(share => (share.names, share.freed))
}

test shares_of {
  []                                     => [(0, 0), (0, 0)]
  [(["a/x"], 512), (["a/deep/y"], 1024)] => [(2, 1536), (0, 0)]
  [(["b/x", "b/y"], 512)]                => [(0, 0), (2, 512)]
  [(["a/x", "a/y", "b/x"], 512)]         => [(2, 0), (1, 512)]
  [(["a/x", "b/x"], none)]               => [(1, 0), (1, 0)]
}
