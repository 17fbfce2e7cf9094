// Divides what a run has joined among its folders.
import ./report { Joined }
import ./tops { Tops }

// A folder's part of the totals. `freed` is in bytes.
pub data Share { names: Int = 0, freed: Int = 0 }

// `shares` has one for each of `tops`, in the same order.
pub type Summary { pub readonly tops: read Tops, pub readonly shares: List<Share> }

pub fn Summary.new(tops: Tops) -> Summary {
  Summary { tops, shares: List.filled(tops.all.size, Share {}) }
}

// A copy may have had names in several folders, but it's freed only once, as it loses the last. So
// that name's folder gets the space.
pub fn Summary.add(edit self, joined: Joined) {
  for name in joined.names { @shares[@tops.index_of(name)].names += 1 }

  bytes = joined.freed else return
  last_name = joined.names.last() else panic("a copy is freed by losing a name")
  @shares[@tops.index_of(last_name)].freed += bytes
}
