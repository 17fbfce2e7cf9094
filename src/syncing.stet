// Makes a run's changes durable. Until then, a power failure could bring back the copies that were
// reported as freed.
import ./report { Report }
import ./scan { Tree }
import ./scope { LeftOut }
import ./tops { Tops }

// What to sync. Syncing a tree may enter all of its folders and open all of its files, so a run
// that has left something out only syncs the folders that it may have changed. Those are listed by
// their top's prefix and their disk.
pub type Plan = trees(List<Text>) | folders(Map<(Text, Int), Set<Text>>)

pub fn Plan.of(tops: Tops, tree: Tree) -> Plan {
  if tree.left_out == LeftOut {} { return :trees(tree.disks) }

  var folders = Map<(Text, Int), Set<Text>>()
  for file in tree.files {
    for name in file.names {
      (top, below) = tops.locate(name)
      _ = folders.get_or_insert((top.prefix, file.seen.device), Set())
        .add(below[..below.find_last('/') else 0])
    }
  }

  :folders(folders)
}

pub fn Plan.sync(self, tops: Tops) {
  match self {
    :trees(paths) => for path in paths {
      (top, below) = tops.locate(path)
      top.folder.sync_tree(below) catch e { Report.problem(path, :failed(e.reason)) }
    }
    :folders(by_disk) => for (prefix, _), folders in by_disk {
      (top, _) = tops.locate(prefix)
      top.folder.sync_all(folders.keys()) catch e { Report.problem(top.path(), :failed(e.reason)) }
    }
  }
}
