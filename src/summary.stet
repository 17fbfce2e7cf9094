// Divides what a run has joined among its folders.
import ./report { Joined }
import ./tops { Prefixes, Tops }

// A folder's part of the totals. `freed` is in bytes.
pub data Share { label: Text, names: Int = 0, freed: Int = 0 }

// `shares` has one for each folder, in the order given.
pub type Summary { prefixes: Prefixes, pub readonly shares: List<Share> }

pub fn Summary.new(tops: Tops) -> Summary {
  Summary { prefixes: tops.prefixes, shares: tops.all.map(top => Share { label: top.label }) }
}

// A copy may have had names in several folders, but it's freed only once, as it loses the last. So
// that name's folder gets the space.
pub fn Summary.add(edit self, joined: Joined) {
  for name in joined.names { @shares[@prefixes.index_of(name)].names += 1 }

  bytes = joined.freed else return
  last_name = joined.names.last() else panic("a copy is freed by losing a name")
  @shares[@prefixes.index_of(last_name)].freed += bytes
}
