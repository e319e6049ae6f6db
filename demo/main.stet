// A list of peaks that can be looked up by name, though each name is stored only once.
import hashindex { HashIndex }
import xxh { xxh64 }

data Peak { name: Text, meters: Int }

// Keeping the list and its index in one type makes it easy to change them together.
type Atlas { peaks: List<Peak>, by_name: HashIndex<u32> }

fn Atlas.get(self, name: Str) -> read Peak? {
  @peaks[try @by_name.find(xxh64(name), at => @peaks[at].name == name)]
}

// Adds a peak, or replaces the one that has its name.
fn Atlas.put(edit self, take peak: Peak) {
  lookup = @by_name.find_or_reserve(
    xxh64(peak.name),
    u32(@peaks.size),
    at => @peaks[at].name == peak.name,
    at => xxh64(@peaks[at].name),
  )

  match lookup {
    :found(position) => @peaks[position] = peak
    :reserved => @peaks.push(peak)
  }
}

// The last peak fills the gap, so its entry is the only one to repair.
fn Atlas.remove(edit self, name: Str) {
  gap = @by_name.remove(xxh64(name), at => @peaks[at].name == name) else return
  _ = @peaks.swap_remove(gap)
  if gap < @peaks.size {
    @by_name.move(xxh64(@peaks[gap].name), u32(@peaks.size), gap)
  }
}

// Any peak may move, so the index is repaired in one pass.
fn Atlas.sort_highest_first(edit self) {
  var order = List.filled_by(@peaks.size, at => at), ranks = List.filled(@peaks.size, u32(0))
  order.sort_by(at => -@peaks[at].meters)
  for rank, at in order { ranks[at] = u32(rank) }

  @peaks.sort_by(peak => -peak.meters)
  @by_name.remap(at => ranks[at])
}

fn Atlas.print_height(self, name: Str) {
  match @get(name) {
    some(peak) => Console.print("{name}: {peak.meters} m")
    none => Console.print("{name}: not listed")
  }
}

fn main() {
  var atlas = Atlas { peaks: [], by_name: HashIndex<u32>.new() }
  atlas.put(Peak { name: "Ben Nevis", meters: 1345 })
  atlas.put(Peak { name: "Everest", meters: 8848 })
  atlas.put(Peak { name: "Aconcagua", meters: 6961 })
  atlas.put(Peak { name: "Fuji", meters: 3776 })
  atlas.put(Peak { name: "Everest", meters: 8849 })
  atlas.remove("Ben Nevis")
  atlas.sort_highest_first()

  Console.print(atlas.peaks.map(peak => peak.name).join(", "))
  for name in ["Everest", "Fuji", "Ben Nevis"] { atlas.print_height(name) }
}
