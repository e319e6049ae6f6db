// Stores a new name in every record of a large index, before it makes any call of `change_key`.
import hashindex { HashIndex }
import xxh { xxh64 }
import ./helpers { check, draft_name }

const capacity = 106_496

// The hasher gives the old hash for each record that's still waiting for its call.
fn rename_after_storing(records: Size, per_name: u32) {
  var names = List.filled_by(records, at => draft_name(u32(at) / per_name, 0))
  var index = HashIndex<u32>.new(), hashed_waiting = 0
  old_hashes = names.map(name => xxh64(name))
  for position, hash in old_hashes { index.insert_new(hash, u32(position), at => old_hashes[at]) }

  names = List.filled_by(records, at => draft_name(u32(at) / per_name, 1))
  for position, name in names {
    index.change_key(u32(position), old_hashes[position], xxh64(name), at => {
      hashed_waiting += Int(at > position)
      if at > position { old_hashes[at] } else { xxh64(names[at]) }
    })
  }

  check(hashed_waiting > 0, "a cleaning hashed records that were still waiting")
  check(index.size() == records and index.capacity() == capacity, "the table kept its size")
  for position, name in names {
    found = index.find(xxh64(name), at => at == position)
    check(found == u32(position), "each record is found under its new name")
  }
}

fn main() {
  rename_after_storing(100_000, per_name: 100)
  rename_after_storing(capacity, per_name: 1)
}
