// Renames every record of a full index ten times over, beside an index that's given a removal and
// then an addition for each. Then it stores every new name before it makes any of the calls.
import hashindex { HashIndex }
import xxh { xxh64 }
import ./helpers { check, counts }

const count: u32 = 106_496
const rounds = 10

fn name_for(position: u32, round: Int) -> Text { "draft {round} of {position}" }

fn check_names(index: HashIndex<u32>, names: [Text]) {
  for position in u32(0)..count {
    for round in 0..=rounds {
      name = name_for(position, round)
      found = index.find(xxh64(name), at => names[at] == name)
      check(found == if round == rounds { position } else { none }, "just the last name is found")
    }
  }
}

// The hasher gives the old hash for each record that's still waiting for its call.
fn rename_after_storing(records: Size, per_name: u32) {
  var names = List.filled_by(records, at => name_for(u32(at) / per_name, 0))
  var index = HashIndex<u32>.new(), hashed_waiting = 0
  old_hashes = names.map(name => xxh64(name))
  for position, hash in old_hashes { index.insert_new(hash, u32(position), at => old_hashes[at]) }

  names = List.filled_by(records, at => name_for(u32(at) / per_name, 1))
  for position, name in names {
    index.change_key(u32(position), old_hashes[position], xxh64(name), at => {
      hashed_waiting += Int(at > position)
      if at > position { old_hashes[at] } else { xxh64(names[at]) }
    })
  }

  check(hashed_waiting > 0, "a cleaning hashed records that were still waiting")
  check(index.size() == records and index.capacity() == count, "the table kept its size")
  for position, name in names {
    found = index.find(xxh64(name), at => at == position)
    check(found == u32(position), "each record is found under its new name")
  }
}

fn main() {
  var names = List.filled_by(count, at => name_for(u32(at), 0)), index = HashIndex<u32>.new()
  for position, name in names {
    index.insert_new(xxh64(name), u32(position), at => xxh64(names[at]))
  }

  var plain = copy index, cleanings = 0
  for round in 1..=rounds {
    for position in u32(0)..count {
      (old_hash, markers) = (xxh64(names[position]), index.deletion_markers())
      names[position] = name_for(position, round)
      new_hash = xxh64(names[position])
      index.change_key(position, old_hash, new_hash, at => {
        check(at != position, "the record that's renamed isn't hashed")
        xxh64(names[at])
      })

      check(plain.remove(old_hash, at => at == position) == position, "each old name is removed")
      plain.insert_new(new_hash, position, at => xxh64(names[at]))
      check(counts(index) == counts(plain), "both have the same size, capacity and markers")
      if index.deletion_markers() < markers - 1 { cleanings += 1 }
    }
  }

  check(index.size() == count and index.capacity() == count, "the table kept its size")
  check(cleanings > 0, "the table cleaned itself")
  check_names(index, names)
  check_names(plain, names)
  Console.print("{rounds * count} renames set off {cleanings} cleanings")

  rename_after_storing(100_000, per_name: 100)
  rename_after_storing(count, per_name: 1)
}
