// Divides what a run has joined among its folders.
import ./report { Joined }
import ./tops { Prefixes, Tops }

// A folder's part of the totals. `freed` is in bytes.
pub data Share { label: Text, names: Int = 0, freed: Int = 0 }

// `shares` has one for each folder, in the order given.
pub type Summary { prefixes: Prefixes, pub readonly shares: List<Share> }

pub fn Summary.new(tops: Tops) -> Summary {
  Summary { prefixes: tops.prefixes, shares: tops.all.map(top => Share { label: top.label }) }
}

// A copy may have had names in several folders, but it's freed only once, as it loses the last. So
// that name's folder gets the space.
pub fn Summary.add(edit self, joined: Joined) {
  require not joined.names.is_empty()
  claim @names() == (old self).names() + joined.names.size
  claim @freed() == (old self).freed() + (joined.freed else 0)

  // A folder gets no space from a copy that gave it no new link.
  claim @shares.size == (old @shares).size and every index, share in @shares {
    share.freed == (old @shares)[index].freed or share.names > (old @shares)[index].names
  }

  for index, name in joined.names {
    invariant @freed()
      == (old self).freed() + (if index == joined.names.size { joined.freed else 0 } else { 0 })
    invariant @shares.size == (old @shares).size and every at, each in @shares {
      each == (old @shares)[at] or each.names > (old @shares)[at].names
    }

    edit share = @shares[@prefixes.index_of(name)]
    share.names += 1
    if index == joined.names.size - 1 { share.freed += joined.freed else 0 }
  }
}

pub spec fn Summary.names(self) -> Int { @shares.sum(share => share.names) }

pub spec fn Summary.freed(self) -> Int { @shares.sum(share => share.freed) }
