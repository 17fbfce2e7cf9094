// Makes a run's changes durable. Until then, a power failure could bring back the copies that were
// reported as freed.
import ./report { Report }
import ./scan { Tree }
import ./tops { Tops }

// The folders that a run may change, by their top's prefix and their disk.
pub type Plan { folders: Map<(Text, Int), Set<Text>> }

pub fn Plan.of(tops: Tops, tree: Tree) -> Plan {
  var folders = Map<(Text, Int), Set<Text>>()
  for file in tree.files {
    for name in file.names {
      (top, below) = tops.locate(name)
      _ = folders.get_or_insert((top.prefix, file.seen.device), Set())
        .add(below[..below.find_last('/') else 0])
    }
  }

  Plan { folders }
}

pub fn Plan.sync(self, tops: Tops) {
  for (prefix, _), folders in @folders {
    (top, _) = tops.locate(prefix)
    top.folder.sync_all(folders.keys()) catch e { Report.problem(top.path(), :failed(e.reason)) }
  }
}
